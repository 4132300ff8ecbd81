// Every way in which the lines can change. The exports check who is asking, and then call these.
import calls
import ./records { AnimalId, Hold, HouseholdId, Place }
import ./state { PlaceKey, State }
import ./waitlist

// Every place is as it was, and each new one is behind all that were in its line.
pub spec fn only_grew_at_back(before: State, after: State) -> Bool {
  every key: PlaceKey {
    if before.places.row(key) is some(earlier) {
      after.places.row(key) == earlier and every other: HouseholdId {
        if before.places.row((key.0, other)) is none
            and after.places.row((key.0, other)) is some(added) {
          earlier.ticket < added.ticket
        }
      }
    }
  }
}

pub fn join(edit db: State, animal: AnimalId, household: HouseholdId, now: Moment) {
  if db.places.has((animal, household)) {
    fail calls.invalid("That household is already in this line.")
  }

  last_ticket = waitlist.line(db, animal).last()?.ticket else 0
  db.places.insert((animal, household), Place { ticket: last_ticket + 1, joined: now })
}

pub fn leave(edit db: State, animal: AnimalId, household: HouseholdId) {
  claim db.places.differs_only_at(old db.places, (animal, household))

  if db.holds.get(animal)?.household == household {
    fail calls.invalid("That household holds this animal. A counselor can record a pass instead.")
  }

  db.places.remove((animal, household))
}

pub type OfferRefusal = animal_held(HouseholdId) | household_busy(AnimalId) | not_next

pub fn offer(edit db: State, animal: AnimalId, hold: Hold) {
  claim if succeeds {
    (old db.holds).row(animal) is none
      and waitlist.is_first_free(old db, animal, hold.household)
      and db.holds.row(animal) == hold
  }

  // Being skipped costs a household nothing, since an offer leaves every line as it was.
  claim identical(db.places, old db.places)

  if db.holds.get(animal) is some(held) { fail OfferRefusal.animal_held(held.household) }
  if waitlist.considered_by(db, hold.household) is some(other) {
    fail OfferRefusal.household_busy(other)
  }

  if waitlist.next_to_call(db, animal) != hold.household { fail OfferRefusal.not_next }
  db.holds.insert(animal, hold)
}
