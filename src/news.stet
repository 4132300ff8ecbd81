// The news that a line has closed: how it comes to be owed, and how it's settled. The exports check
// who is asking, and then call these.
import server/backend { Tx }
import ./history
import ./records { AnimalId, HouseholdId, News, Note, Settlement }
import ./state { NewsKey, State }
import ./waitlist { Waiter }

// The news that a household is owed, oldest first.
pub fn owed_to(db: State, household: HouseholdId) -> List<(AnimalId, News)> {
  claim every owed in result { db.news.row((household, owed.0)) == owed.1 }
  claim every animal: AnimalId {
    if db.news.row((household, animal)) is not none {
      any owed in result { owed.0 == animal }
    }
  }

  db.news.all()
    .under(household)
    .to_list()
    .map(((key, item)) => (key.1, item))
    .sorted_by(((_, item)) => item.order)
}

pub fn animals_owed(db: State, household: HouseholdId) -> List<AnimalId> {
  claim every animal: AnimalId {
    result.has(animal) == (db.news.row((household, animal)) is not none)
  }

  owed_to(db, household).map(((animal, _)) => animal)
}

// `waiters` are those who were left in the line that has just closed, from first to last. Each is
// now owed news, and the history says that it was still waiting.
pub fn owe_and_record(edit db: State, edit tx: Tx, animal: AnimalId, waiters: [Waiter]) {
  for done, waiter in waiters {
    invariant every key: NewsKey {
      if key.1 == animal and (any i in 0..done { waiters[i].household == key.0 }) {
        (old db.news).row(key) is none and db.news.row(key)?.closed == tx.now
      } else {
        db.news.row(key) == (old db.news).row(key)
      }
    }

    db.news.insert((waiter.household, animal), News { order: tx.new_id(), closed: tx.now })
  }

  history.record_each(edit db, edit tx, :line_closed, waiters.map(it => (animal, it.household)))
}

// This is for a household that has stopped looking. Its card goes, so any call on it ends.
pub fn settle_all(edit db: State, edit tx: Tx, household: HouseholdId) {
  db.news_calls.remove(household)
  settle(edit db, edit tx, household, animals_owed(db, household), :no_longer_needed)
}

// Only news that's owed has anything to settle, so none is ever settled twice.
pub fn settle(
  edit db: State,
  edit tx: Tx,
  household: HouseholdId,
  animals: [AnimalId],
  how: Settlement,
  note: Note = "",
) {
  for done, animal in animals {
    // `history.record_each` won't do here, since the rules about news need to know which entry
    // settles which news. This also tells `recorded_edits_are_true` that none of them is an edit.
    invariant has_one_entry_each(old db, db)
    invariant every key: NewsKey {
      if key.0 == household and animals[..done].has(key.1) {
        db.news.row(key) is none
      } else {
        db.news.row(key) == (old db.news).row(key)
      }
    }

    if not db.news.has((household, animal)) { continue }
    db.news.remove((household, animal))
    history.record(edit db, edit tx, :news_settled(how), animal, household, note)
  }
}

// The history has gained one entry for each piece of news that has gone, and nothing else.
spec fn has_one_entry_each(before: State, after: State) -> Bool {
  (every key: NewsKey {
    if has_gone(before, after, key) {
      any id: Text {
        before.history.row(id) is none and after.history.row(id)?.news_settled() == key
      }
    }
  })
    and every id: Text {
      after.history.row(id) == before.history.row(id)
        or (before.history.row(id) is none
          and after.history.row(id)?.news_settled() is some(key)
          and has_gone(before, after, key)
          and every other: Text {
            other == id
              or before.history.row(other) is not none
              or after.history.row(other)?.news_settled() != key
          })
    }
}

spec fn has_gone(before: State, after: State, key: NewsKey) -> Bool {
  before.news.row(key) is not none and after.news.row(key) is none
}
