// What has happened to each animal and household, and who did it.
import server/backend { Tx, User }
import server/private_rows { Private }
import ./access { Permit }
import ./account
import ./records { AnimalId, Entry, Event, HouseholdId, Note, Rewrites }
import ./state { PlaceKey, State }
import ./tags { AnimalTag, HouseholdTag }

pub fn record(
  edit db: State,
  edit tx: Tx,
  event: Event,
  animal: AnimalId?,
  household: HouseholdId?,
  note: Note = "",
  rewrites: Private<Rewrites>? = none,
) {
  db.history.insert(tx.new_id(), Entry {
    at: tx.now,
    author: tx.user_id,
    event,
    animal,
    household,
    note,
    rewrites,
  })
}

// Records one event for each of these places, in order. Use this, and not a loop of your own.
pub fn record_each(edit db: State, edit tx: Tx, event: Event, places: [PlaceKey]) {
  for (animal, household) in places {
    // Some rules test every entry that a change adds, such as `recorded_edits_are_true` and
    // `news_is_settled_once`. Their proofs know nothing of a loop's entries but what this says.
    invariant every id: Text {
      db.history.row(id) == (old db.history).row(id)
        or ((old db.history).row(id) is none and db.history.row(id)?.event == event)
    }

    record(edit db, edit tx, event, animal, household)
  }
}

pub data ShownEntry {
  key id: Text,
  at: Moment,
  author: Text,
  event: Event,
  animal: AnimalTag?,
  household: HouseholdTag?,
  note: Text,
  rewrites: Rewrites?,
}

export query of_animal(user: User, db: State, animal: AnimalId) -> List<ShownEntry> {
  permit = access.to_read(user)
  newest_first(db, permit, db.history.all_with_key(it => it.animal, animal).to_list())
}

export query of_household(user: User, db: State, household: HouseholdId) -> List<ShownEntry> {
  permit = access.to_read(user)
  newest_first(db, permit, db.history.all_with_key(it => it.household, household).to_list())
}

fn newest_first(db: State, permit: Permit, entries: [(Text, Entry)]) -> List<ShownEntry> {
  entries.reversed().map(((id, entry)) => ShownEntry {
    id,
    at: entry.at,
    author: account.name_of(db, entry.author),
    event: entry.event,
    animal: entry.animal.map(animal => tags.animal(db, permit, animal)),
    household: entry.household.map(household => tags.household(db, permit, household)),
    note: entry.note,
    rewrites: permit.rewrites(entry),
  })
}
