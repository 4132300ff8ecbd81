// The ways besides adoption in which an animal or a household stops being available.
import calls { Seen }
import server/backend { Tx }
import ./access { Permit }
import ./history
import ./moves
import ./news
import ./records { Animal, AnimalId, AnimalStatus, Household, HouseholdId, Note, Reason }
import ./state { State }
import ./waitlist

// A decision names the revision that was on the screen, so a late one can't undo a newer one.
pub data AnimalRevision { animal: AnimalId, number: Int }
pub data HouseholdRevision { household: HouseholdId, number: Int }

fn animal_as_seen(db: State, permit: Permit, seen: Seen<AnimalRevision>) -> (AnimalId, Animal) {
  animal = seen.value.animal
  pet = permit.animal(db, animal)
  seen.check_unchanged(AnimalRevision { animal, number: pet.revision })
  (animal, pet)
}

fn household_as_seen(
  db: State,
  permit: Permit,
  seen: Seen<HouseholdRevision>,
) -> (HouseholdId, Household) {
  household = seen.value.household
  family = permit.household(db, household)
  seen.check_unchanged(HouseholdRevision { household, number: family.revision })
  (household, family)
}

// Households can still join a paused line, as for a kitten that's too young to go home.
export mutation pause(edit db: State, edit tx: Tx, seen: Seen<AnimalRevision>, reason: Reason) {
  (animal, pet) = animal_as_seen(db, access.to_change(tx, :keep_records), seen)
  moves.check_open_and_free(db, animal, pet)
  if pet.status is :paused(earlier) {
    fail calls.invalid("{pet.profile.name}'s meetings are already paused: {earlier}")
  }

  db.animals.put(animal, pet.with_status(:paused(reason)))
  history.record(edit db, edit tx, :paused, animal, none, reason)
}

export mutation resume(edit db: State, edit tx: Tx, seen: Seen<AnimalRevision>) {
  (animal, pet) = animal_as_seen(db, access.to_change(tx, :keep_records), seen)
  if pet.status is not :paused(_) {
    fail calls.invalid("{pet.profile.name}'s meetings are no longer paused.")
  }

  db.animals.put(animal, pet.with_status(:ready))
  history.record(edit db, edit tx, :resumed, animal, none)
}

// This is for an animal that has been reclaimed or transferred, or has died. That's so whether or
// not it has just been paused, so this takes no revision.
export mutation mark_gone(edit db: State, edit tx: Tx, animal: AnimalId, reason: Reason) {
  _ = access.to_change(tx, :keep_records)
  disappointed = waitlist.line(db, animal)
  moves.close_line(edit db, animal, :gone(reason))
  news.owe_and_record(edit db, edit tx, animal, disappointed)
  history.record(edit db, edit tx, :gone, animal, none, reason)
}

export mutation withdraw(
  edit db: State,
  edit tx: Tx,
  seen: Seen<HouseholdRevision>,
  reason: Reason,
) {
  (household, _) = household_as_seen(db, access.to_change(tx, :keep_records), seen)
  withdraw_household(edit db, edit tx, household, reason)
}

pub fn withdraw_household(edit db: State, edit tx: Tx, household: HouseholdId, reason: Reason) {
  places = waitlist.places_of(db, household)
  moves.end_search(edit db, household, :withdrawn)
  history.record_each(edit db, edit tx, :left_line, places)
  history.record(edit db, edit tx, :withdrew, none, household, reason)
  news.settle_all(edit db, edit tx, household)
}

// The household starts afresh, in no line.
export mutation look_again(edit db: State, edit tx: Tx, seen: Seen<HouseholdRevision>) {
  (household, family) = household_as_seen(db, access.to_change(tx, :keep_records), seen)
  if family.status is :looking { return }
  db.households.put(household, family.with_status(:looking))
  history.record(edit db, edit tx, :looking_again, none, household)
}
