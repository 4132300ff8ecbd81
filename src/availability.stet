// The ways besides adoption in which an animal or a household stops being available.
import calls
import server/backend { Tx }
import ./access
import ./history
import ./moves
import ./records { Animal, AnimalId, AnimalStatus, Household, HouseholdId, Note, Reason }
import ./state { State }
import ./waitlist

// Households can still join a paused line, as for a kitten that's too young to go home.
export mutation pause(edit db: State, edit tx: Tx, animal: AnimalId, reason: Reason) {
  pet = access.to_change(tx, :keep_records).animal(db, animal)
  moves.check_open_and_free(db, animal, pet)
  db.animals.put(animal, Animal { ..pet, status: :paused(reason) })
  history.record(edit db, edit tx, :paused, animal, none, reason)
}

export mutation resume(edit db: State, edit tx: Tx, animal: AnimalId) {
  pet = access.to_change(tx, :keep_records).animal(db, animal)
  if pet.status is not :paused(_) {
    fail calls.invalid("{pet.profile.name}'s meetings are no longer paused.")
  }

  db.animals.put(animal, Animal { ..pet, status: :ready })
  history.record(edit db, edit tx, :resumed, animal, none)
}

// This is for an animal that has been reclaimed or transferred, or has died.
export mutation mark_gone(edit db: State, edit tx: Tx, animal: AnimalId, reason: Reason) {
  _ = access.to_change(tx, :keep_records)
  disappointed = waitlist.line(db, animal)
  moves.close_line(edit db, animal, :gone(reason))
  for waiter in disappointed {
    history.record(edit db, edit tx, :line_closed, animal, waiter.household)
  }

  history.record(edit db, edit tx, :gone, animal, none, reason)
}

export mutation withdraw(edit db: State, edit tx: Tx, household: HouseholdId, reason: Reason) {
  _ = access.to_change(tx, :keep_records)
  wanted = waitlist.animals_wanted_by(db, household)
  moves.end_search(edit db, household, :withdrawn)
  for animal in wanted {
    history.record(edit db, edit tx, :left_line, animal, household)
  }

  history.record(edit db, edit tx, :withdrew, none, household, reason)
}

// The household starts afresh, in no line.
export mutation look_again(edit db: State, edit tx: Tx, household: HouseholdId) {
  family = access.to_change(tx, :keep_records).household(db, household)
  if family.status is :looking { return }
  db.households.put(household, Household { ..family, status: :looking })
  history.record(edit db, edit tx, :looking_again, none, household)
}
