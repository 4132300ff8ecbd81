// Reading the lines. Nothing here changes them, or asks who is calling.
import ./records { AnimalId, HouseholdId }
import ./state { State }

pub data Waiter { household: HouseholdId, ticket: Int, joined: Moment }

// The households that are waiting for an animal, from first to last.
pub fn line(db: State, animal: AnimalId) -> List<Waiter> {
  db.places.all()
    .under(animal)
    .to_list()
    .map(((key, place)) => Waiter { household: key.1, ticket: place.ticket, joined: place.joined })
    .sorted_by(waiter => waiter.ticket)
}

pub fn animals_wanted_by(db: State, household: HouseholdId) -> List<AnimalId> {
  db.places.all_with_key(it => it.household, household).keys().map(key => key.0)
}

// The first in line is at position 1.
pub fn position(db: State, animal: AnimalId, household: HouseholdId) -> Int? {
  1 + (try line(db, animal).find_where(waiter => waiter.household == household))
}
