// The news that a line has closed: how it comes to be owed, and how it's settled. The exports check
// who is asking, and then call these.
import server/backend { Tx }
import ./history
import ./records { AnimalId, HouseholdId, News, Note, Settlement }
import ./state { State }
import ./waitlist { Waiter }

// The news that a household is owed, oldest first.
pub fn owed_to(db: State, household: HouseholdId) -> List<(AnimalId, News)> {
  db.news.all()
    .under(household)
    .to_list()
    .map(((key, item)) => (key.1, item))
    .sorted_by(((_, item)) => item.order)
}

pub fn animals_owed(db: State, household: HouseholdId) -> List<AnimalId> {
  owed_to(db, household).map(((animal, _)) => animal)
}

// `waiters` are those who were left in the line that has just closed, from first to last.
pub fn owe(edit db: State, edit tx: Tx, animal: AnimalId, waiters: [Waiter]) {
  for waiter in waiters {
    invariant history.adds_no_edit(old db, db)

    db.news.insert((waiter.household, animal), News { order: tx.new_id(), closed: tx.now })
    history.record(edit db, edit tx, :line_closed, animal, waiter.household)
  }
}

// This is for a household that has stopped looking. Its card goes, so any call on it ends.
pub fn settle_all(edit db: State, edit tx: Tx, household: HouseholdId) {
  db.news_calls.remove(household)
  settle(edit db, edit tx, household, animals_owed(db, household), :no_longer_needed)
}

pub fn settle(
  edit db: State,
  edit tx: Tx,
  household: HouseholdId,
  animals: [AnimalId],
  how: Settlement,
  note: Note = "",
) {
  for animal in animals {
    invariant history.adds_no_edit(old db, db)

    db.news.remove((household, animal))
    history.record(edit db, edit tx, :news_settled(how), animal, household, note)
  }
}
