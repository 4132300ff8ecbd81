// Reading the lines. Nothing here changes them, or asks who is calling.
import ./records { AnimalId, HouseholdId }
import ./state { PlaceKey, State }

pub data Waiter { household: HouseholdId, ticket: Int, joined: Moment }

// The households that are waiting for an animal, from first to last.
pub fn line(db: State, animal: AnimalId) -> List<Waiter> {
  claim every waiter in result {
    db.places.row((animal, waiter.household))?.ticket == waiter.ticket
  }

  claim every household: HouseholdId {
    if db.places.row((animal, household)) is not none {
      any waiter in result { waiter.household == household }
    }
  }

  claim every i in 0..result.size {
    every j in i..result.size { result[i].ticket <= result[j].ticket }
  }

  claim every i in 0..result.size {
    every j in 0..i { result[i].household != result[j].household }
  }

  db.places.all()
    .under(animal)
    .to_list()
    .map(((key, place)) => Waiter { household: key.1, ticket: place.ticket, joined: place.joined })
    .sorted_by(waiter => waiter.ticket)
}

pub fn places_of(db: State, household: HouseholdId) -> List<PlaceKey> {
  db.places.all_with_key(it => it.household, household).keys()
}

pub fn animals_wanted_by(db: State, household: HouseholdId) -> List<AnimalId> {
  places_of(db, household).map(key => key.0)
}

// The first in line is at position 1.
pub fn position(db: State, animal: AnimalId, household: HouseholdId) -> Int? {
  1 + (try line(db, animal).find_where(waiter => waiter.household == household))
}

// A query may need thousands of positions in one line, so this puts each in order just once.
pub fn positions_in(db: State, animals: Set<AnimalId>) -> Map<PlaceKey, Int> {
  var positions = Map<PlaceKey, Int>()
  for animal in animals {
    for index, waiter in line(db, animal) { positions[(animal, waiter.household)] = index + 1 }
  }

  positions
}

pub fn can_be_offered(db: State, animal: AnimalId) -> Bool {
  db.animals.get(animal)?.status == :ready and not db.holds.has(animal)
}

// The animal that a household holds, if there is one.
pub fn considered_by(db: State, household: HouseholdId) -> AnimalId? {
  claim (result is not none) == is_busy(db, household)
  claim if result is some(animal) { db.holds.row(animal)?.household == household }

  db.holds.all_with_key(it => it.household, household).keys().first()
}

// The first household in an animal's line that isn't considering any animal. While this one is on
// hold, that's who would be called after a pass.
pub fn next_to_call(db: State, animal: AnimalId) -> HouseholdId? {
  claim if result is some(next) { is_first_free(db, animal, next) }

  // No line stands still while somebody in it is free.
  claim if result is none {
    every household: HouseholdId {
      if db.places.row((animal, household)) is not none { is_busy(db, household) }
    }
  }

  line(db, animal).first_where(waiter => considered_by(db, waiter.household) is none)?.household
}

// The first household that's ahead of this one in an animal's line, and isn't considering any.
pub fn free_ahead_of(db: State, animal: AnimalId, household: HouseholdId) -> HouseholdId? {
  claim if result is none {
    every other: HouseholdId {
      if is_ahead(db, animal, other, household) { is_busy(db, other) }
    }
  }

  claim if result is some(other) {
    other != household
      and is_first_free(db, animal, other)
      and not is_ahead(db, animal, household, other)
  }

  // The board names a household just when it's free, and in line with nobody free ahead of it.
  claim (next_to_call(db, animal) == household)
    == (result is none
      and db.places.row((animal, household)) is not none
      and not is_busy(db, household))

  first = try line(db, animal)
    .first_where(it => it.household == household or considered_by(db, it.household) is none)
  if first.household == household { none } else { first.household }
}

// The animals that each household could be offered now.
pub type NextFor = Map<HouseholdId, List<AnimalId>>

// This reads every line, so call it once for a whole query.
pub fn next_for(db: State) -> NextFor {
  var animals: NextFor = Map()
  for animal in db.animals.all().keys() {
    if can_be_offered(db, animal) and next_to_call(db, animal) is some(household) {
      animals.get_or_insert(household, []).push(animal)
    }
  }

  animals
}

// ## What the claims mean
// These are in terms of the saved rows alone, so that they share no mistake with the code above.

pub spec fn is_busy(db: State, household: HouseholdId) -> Bool {
  any animal: AnimalId { db.holds.row(animal)?.household == household }
}

pub spec fn is_ahead(db: State, animal: AnimalId, first: HouseholdId, second: HouseholdId) -> Bool {
  db.places.row((animal, first)) is some(ahead)
    and db.places.row((animal, second)) is some(behind)
    and ahead.ticket < behind.ticket
}

pub spec fn is_first_free(db: State, animal: AnimalId, household: HouseholdId) -> Bool {
  db.places.row((animal, household)) is some(place)
    and not is_busy(db, household)
    and every other: HouseholdId {
      if db.places.row((animal, other)) is some(ahead) and ahead.ticket < place.ticket {
        is_busy(db, other)
      }
    }
}
