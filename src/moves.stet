// Every way in which the lines can change. The exports check who is asking, and then call these.
import calls
import ./records {
  Animal, AnimalId, AnimalStatus, Hold, Household, HouseholdId, HouseholdStatus, Place,
}
import ./state { PlaceKey, Places, State }
import ./waitlist

// Every place is as it was, and each new one is behind all that were in its line.
pub spec fn only_grew_at_back(before: State, after: State) -> Bool {
  every key: PlaceKey {
    if before.places.row(key) is some(earlier) {
      after.places.row(key) == earlier and every other: HouseholdId {
        if before.places.row((key.0, other)) is none
            and after.places.row((key.0, other)) is some(added) {
          earlier.ticket < added.ticket
        }
      }
    }
  }
}

pub spec fn others_are_untouched(before: State, after: State, household: HouseholdId) -> Bool {
  every key: PlaceKey {
    key.1 == household or after.places.row(key) == before.places.row(key)
  }
}

pub fn join(edit db: State, animal: AnimalId, household: HouseholdId, now: Moment) {
  claim succeeds
    == ((old db.animals).row(animal)?.status is some(:ready | :paused(_))
      and (old db.households).row(household)?.status == :looking
      and (old db.places).row((animal, household)) is none)
  claim if succeeds { db.places.row((animal, household))?.joined == now }
  claim db.places.differs_only_at(old db.places, (animal, household))

  pet = db.animals.get(animal) else fail calls.not_found("There's no such animal.")
  family = db.households.get(household) else fail calls.not_found("There's no such household.")
  if not pet.has_open_line() { fail calls.invalid("{pet.profile.name}'s line has closed.") }
  if family.status is not :looking { fail calls.invalid("{family.name} is no longer looking.") }
  if db.places.has((animal, household)) {
    fail calls.invalid("{family.name} is already in {pet.profile.name}'s line.")
  }

  last_ticket = waitlist.line(db, animal).last()?.ticket else 0
  db.places.insert((animal, household), Place { ticket: last_ticket + 1, joined: now })
}

pub fn leave(edit db: State, animal: AnimalId, household: HouseholdId) {
  claim fails == ((old db.holds).row(animal)?.household == household)
  claim if succeeds { db.places.row((animal, household)) is none }
  claim db.places.differs_only_at(old db.places, (animal, household))

  if db.holds.get(animal)?.household == household {
    fail calls.invalid("That household holds this animal. A counselor can record a pass instead.")
  }

  db.places.remove((animal, household))
}

// If several apply, the first of these is the one that's given.
pub type HoldRefusal =
  | paused
  | adopted
  | gone
  | animal_held(by: HouseholdId)
  | household_busy(considering: AnimalId)
  | not_in_line
  | free_household_ahead(HouseholdId)

// Every hold starts here. In a switch, its household passes on `given_up` in the same step.
pub fn start_hold(edit db: State, animal: AnimalId, hold: Hold, given_up: AnimalId?) {
  proved require if given_up is some(held) { db.holds.row(held)?.household == hold.household }

  claim if succeeds {
    (old db.holds).row(animal) is none and db.holds.row(animal) == hold
  }

  claim if succeeds and given_up is none {
    waitlist.is_first_free(old db, animal, hold.household)
      and waitlist.next_to_call(old db, animal) == hold.household
  }

  // An offer to the household that the app names is never refused.
  claim if waitlist.can_be_offered(old db, animal)
      and waitlist.next_to_call(old db, animal) == hold.household {
    succeeds
  }

  // Being skipped costs a household nothing, since an offer leaves every line as it was.
  claim if given_up is none {
    identical(db.places, old db.places) and db.holds.differs_only_at(old db.holds, animal)
  }

  check_can_hold(db, animal, hold.household, given_up is not none)
  if given_up is some(held) {
    pass(edit db, held)

    // The invariants rule this out, but a proof starts from any rows at all. Without this line, it
    // couldn't show that the household ends up with just one hold.
    if waitlist.considered_by(db, hold.household) is not none { panic("it had a second hold") }
  }

  db.holds.insert(animal, hold)
}

fn check_can_hold(db: State, animal: AnimalId, household: HouseholdId, is_switching: Bool) {
  pet = db.animals.get(animal) else fail calls.not_found("There's no such animal.")
  match pet.status {
    :ready => {}
    :paused(_) => fail HoldRefusal.paused
    :adopted(_) => fail HoldRefusal.adopted
    :gone(_) => fail HoldRefusal.gone
  }

  if db.holds.get(animal) is some(held) { fail HoldRefusal.animal_held(held.household) }
  if not is_switching and waitlist.considered_by(db, household) is some(other) {
    fail HoldRefusal.household_busy(other)
  }

  if not db.places.has((animal, household)) { fail HoldRefusal.not_in_line }
  if waitlist.free_ahead_of(db, animal, household) is some(next) {
    fail HoldRefusal.free_household_ahead(next)
  }
}

// Frees an animal and its household, which keeps its place.
pub fn release(edit db: State, animal: AnimalId) {
  claim db.holds.row(animal) is none and db.holds.differs_only_at(old db.holds, animal)
  claim identical(db.places, old db.places)

  db.holds.remove(animal)
}

// The household that holds this animal gives it up, and stays in its other lines.
pub fn pass(edit db: State, animal: AnimalId) {
  claim succeeds and db.holds.differs_only_at(old db.holds, animal)
  claim if succeeds and (old db.holds).row(animal) is some(ended) {
    db.holds.row(animal) is none
      and db.places.row((animal, ended.household)) is none
      and db.places.differs_only_at(old db.places, (animal, ended.household))
  }

  hold = db.holds.get(animal) else return
  db.holds.remove(animal)
  leave(edit db, animal, hold.household)
}

// The household that holds this animal takes it home.
pub fn adopt(edit db: State, animal: AnimalId) {
  // The animal's line and the household's places go, and everyone else's places are untouched.
  claim if succeeds and (old db.holds).row(animal) is some(ended) {
    every key: PlaceKey {
      if key.0 == animal or key.1 == ended.household {
        db.places.row(key) is none
      } else {
        db.places.row(key) == (old db.places).row(key)
      }
    }
  }

  claim db.holds.differs_only_at(old db.holds, animal)

  // The invariants make every hold sound, so the holder's adoption is never refused.
  claim if (old db.holds).row(animal) is some(ended) and is_sound(old db, animal, ended) {
    succeeds and db.animals.row(animal)?.status == :adopted(ended.household)
  }

  hold = db.holds.get(animal) else return
  db.holds.remove(animal)
  close_line(edit db, animal, :adopted(hold.household))
  end_search(edit db, hold.household, :adopted(animal))
}

pub spec fn is_sound(db: State, animal: AnimalId, hold: Hold) -> Bool {
  db.animals.row(animal)?.status == :ready
    and db.households.row(hold.household)?.status == :looking
    and every other: AnimalId {
      other == animal or db.holds.row(other)?.household != hold.household
    }
}

pub fn check_open_and_free(db: State, animal: AnimalId, pet: Animal) {
  if not pet.has_open_line() { fail calls.invalid("{pet.profile.name}'s line has closed.") }
  if db.holds.has(animal) {
    fail calls.invalid("{pet.profile.name} is on hold, so that hold has to end first.")
  }
}

pub fn close_line(edit db: State, animal: AnimalId, status: AnimalStatus) {
  pet = db.animals.get(animal) else fail calls.not_found("There's no such animal.")
  check_open_and_free(db, animal, pet)
  _ = db.places.remove_range(:under(animal))
  db.animals.put(animal, pet.with_status(status))
}

pub fn end_search(edit db: State, household: HouseholdId, status: HouseholdStatus) {
  family = db.households.get(household) else fail calls.not_found("There's no such household.")
  if family.status is not :looking { fail calls.invalid("{family.name} is no longer looking.") }
  if waitlist.considered_by(db, household) is not none {
    fail calls.invalid("{family.name} holds an animal, so that hold has to end first.")
  }

  leave_every_line(edit db.places, household)
  db.households.put(household, family.with_status(status))
}

fn leave_every_line(edit places: Places, household: HouseholdId) {
  claim every key: PlaceKey {
    if key.1 == household {
      places.row(key) is none
    } else {
      places.row(key) == (old places).row(key)
    }
  }

  claim places.count_by(it => it.household, household) == 0

  keys = places.all_with_key(it => it.household, household).keys()
  for done, gone in keys {
    invariant every key: PlaceKey {
      if keys[..done].has(key) {
        places.row(key) is none
      } else {
        places.row(key) == (old places).row(key)
      }
    }

    places.remove(gone)
  }
}
