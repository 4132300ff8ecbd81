// Every way in which the lines can change. The exports check who is asking, and then call these.
import calls
import ./records {
  Animal, AnimalId, AnimalStatus, Hold, Household, HouseholdId, HouseholdStatus, Place,
}
import ./state { PlaceKey, Places, State }
import ./waitlist

// Every place is as it was, and each new one is behind all that were in its line.
pub spec fn only_grew_at_back(before: State, after: State) -> Bool {
  every key: PlaceKey {
    if before.places.row(key) is some(earlier) {
      after.places.row(key) == earlier and every other: HouseholdId {
        if before.places.row((key.0, other)) is none
            and after.places.row((key.0, other)) is some(added) {
          earlier.ticket < added.ticket
        }
      }
    }
  }
}

pub spec fn others_are_untouched(before: State, after: State, household: HouseholdId) -> Bool {
  every key: PlaceKey {
    key.1 == household or after.places.row(key) == before.places.row(key)
  }
}

pub fn join(edit db: State, animal: AnimalId, household: HouseholdId, now: Moment) {
  claim succeeds
    == ((old db.animals).row(animal)?.status is some(:ready | :paused(_))
      and (old db.households).row(household)?.status == :looking
      and (old db.places).row((animal, household)) is none)
  claim if succeeds { db.places.row((animal, household))?.joined == now }
  claim db.places.differs_only_at(old db.places, (animal, household))

  pet = db.animals.get(animal) else fail calls.not_found("There's no such animal.")
  family = db.households.get(household) else fail calls.not_found("There's no such household.")
  if not pet.has_open_line() { fail calls.invalid("{pet.profile.name}'s line has closed.") }
  if family.status is not :looking { fail calls.invalid("{family.name} is no longer looking.") }
  if db.places.has((animal, household)) {
    fail calls.invalid("{family.name} is already in {pet.profile.name}'s line.")
  }

  last_ticket = waitlist.line(db, animal).last()?.ticket else 0
  db.places.insert((animal, household), Place { ticket: last_ticket + 1, joined: now })
}

pub fn leave(edit db: State, animal: AnimalId, household: HouseholdId) {
  claim fails == ((old db.holds).row(animal)?.household == household)
  claim if succeeds { db.places.row((animal, household)) is none }
  claim db.places.differs_only_at(old db.places, (animal, household))

  if db.holds.get(animal)?.household == household {
    fail calls.invalid("That household holds this animal. A counselor can record a pass instead.")
  }

  db.places.remove((animal, household))
}

pub type OfferRefusal = not_ready | animal_held(HouseholdId) | household_busy(AnimalId) | not_next

pub fn offer(edit db: State, animal: AnimalId, hold: Hold) {
  claim if succeeds {
    (old db.holds).row(animal) is none
      and waitlist.is_first_free(old db, animal, hold.household)
      and waitlist.next_to_call(old db, animal) == hold.household
      and db.holds.row(animal) == hold
  }

  claim db.holds.differs_only_at(old db.holds, animal)

  // An offer to the household that the app names is never refused.
  claim if waitlist.can_be_offered(old db, animal)
      and waitlist.next_to_call(old db, animal) == hold.household {
    succeeds
  }

  // Being skipped costs a household nothing, since an offer leaves every line as it was.
  claim identical(db.places, old db.places)

  if db.animals.get(animal)?.status != :ready { fail OfferRefusal.not_ready }
  if db.holds.get(animal) is some(held) { fail OfferRefusal.animal_held(held.household) }
  if waitlist.considered_by(db, hold.household) is some(other) {
    fail OfferRefusal.household_busy(other)
  }

  if waitlist.next_to_call(db, animal) != hold.household { fail OfferRefusal.not_next }
  db.holds.insert(animal, hold)
}

// Frees an animal and its household, which keeps its place.
pub fn release(edit db: State, animal: AnimalId) {
  claim db.holds.row(animal) is none and db.holds.differs_only_at(old db.holds, animal)
  claim identical(db.places, old db.places)

  db.holds.remove(animal)
}

// The household that holds this animal gives it up, and stays in its other lines.
pub fn pass(edit db: State, animal: AnimalId) {
  claim succeeds and db.holds.differs_only_at(old db.holds, animal)
  claim if succeeds and (old db.holds).row(animal) is some(ended) {
    db.holds.row(animal) is none
      and db.places.row((animal, ended.household)) is none
      and db.places.differs_only_at(old db.places, (animal, ended.household))
  }

  hold = db.holds.get(animal) else return
  db.holds.remove(animal)
  leave(edit db, animal, hold.household)
}

// The household that holds `given_up` passes on it, and holds `chosen` instead.
pub fn switch(edit db: State, given_up: AnimalId, chosen: AnimalId, hold: Hold) {
  require db.holds.get(given_up)?.household == hold.household

  check_can_switch_to(db, chosen, hold.household)
  pass(edit db, given_up)
  if waitlist.considered_by(db, hold.household) is not none { panic("a household has one hold") }
  db.holds.insert(chosen, hold)
}

fn check_can_switch_to(db: State, animal: AnimalId, household: HouseholdId) {
  pet = db.animals.get(animal) else fail calls.not_found("There's no such animal.")
  name = pet.profile.name
  match pet.status {
    :ready => {}
    :paused(_) => fail calls.invalid("Meetings with {name} are paused.")
    :adopted(_) => fail calls.invalid("{name} has been adopted.")
    :gone(_) => fail calls.invalid("{name} is no longer at the shelter.")
  }

  if db.holds.get(animal) is some(held) {
    fail calls.invalid("{name} is already on hold for {name_of(db, held.household)}.")
  }

  family = name_of(db, household)
  if not db.places.has((animal, household)) {
    fail calls.invalid("{family} isn't in {name}'s line.")
  }

  if waitlist.free_ahead_of(db, animal, household) is some(next) {
    fail calls.invalid("{name_of(db, next)} is ahead of {family} for {name}, and is next to call.")
  }
}

fn name_of(db: State, household: HouseholdId) -> Text {
  Text((db.households.get(household) else panic("a household is never deleted")).name)
}

// The household that holds this animal takes it home.
pub fn adopt(edit db: State, animal: AnimalId) {
  // The animal's line and the household's places go, and everyone else's places are untouched.
  claim if succeeds and (old db.holds).row(animal) is some(ended) {
    every key: PlaceKey {
      if key.0 == animal or key.1 == ended.household {
        db.places.row(key) is none
      } else {
        db.places.row(key) == (old db.places).row(key)
      }
    }
  }

  claim db.holds.differs_only_at(old db.holds, animal)

  // The invariants make every hold sound, so the holder's adoption is never refused.
  claim if (old db.holds).row(animal) is some(ended) and is_sound(old db, animal, ended) {
    succeeds and db.animals.row(animal)?.status == :adopted(ended.household)
  }

  hold = db.holds.get(animal) else return
  db.holds.remove(animal)
  close_line(edit db, animal, :adopted(hold.household))
  end_search(edit db, hold.household, :adopted(animal))
}

pub spec fn is_sound(db: State, animal: AnimalId, hold: Hold) -> Bool {
  db.animals.row(animal)?.status == :ready
    and db.households.row(hold.household)?.status == :looking
    and every other: AnimalId {
      other == animal or db.holds.row(other)?.household != hold.household
    }
}

pub fn check_open_and_free(db: State, animal: AnimalId, pet: Animal) {
  if not pet.has_open_line() { fail calls.invalid("{pet.profile.name}'s line has closed.") }
  if db.holds.has(animal) {
    fail calls.invalid("{pet.profile.name} is on hold, so that hold has to end first.")
  }
}

pub fn close_line(edit db: State, animal: AnimalId, status: AnimalStatus) {
  pet = db.animals.get(animal) else fail calls.not_found("There's no such animal.")
  check_open_and_free(db, animal, pet)
  _ = db.places.remove_range(:under(animal))
  db.animals.put(animal, pet.with_status(status))
}

pub fn end_search(edit db: State, household: HouseholdId, status: HouseholdStatus) {
  family = db.households.get(household) else fail calls.not_found("There's no such household.")
  if family.status is not :looking { fail calls.invalid("{family.name} is no longer looking.") }
  if waitlist.considered_by(db, household) is not none {
    fail calls.invalid("{family.name} holds an animal, so that hold has to end first.")
  }

  leave_every_line(edit db.places, household)
  db.households.put(household, family.with_status(status))
}

fn leave_every_line(edit places: Places, household: HouseholdId) {
  claim every key: PlaceKey {
    if key.1 == household {
      places.row(key) is none
    } else {
      places.row(key) == (old places).row(key)
    }
  }

  claim places.count_by(it => it.household, household) == 0

  keys = places.all_with_key(it => it.household, household).keys()
  for done, gone in keys {
    invariant every key: PlaceKey {
      if keys[..done].has(key) {
        places.row(key) is none
      } else {
        places.row(key) == (old places).row(key)
      }
    }

    places.remove(gone)
  }
}
