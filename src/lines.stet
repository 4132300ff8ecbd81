// Who is waiting for which animal.
import calls { Seen }
import server/backend { Tx, User }
import ./access { Permit }
import ./history
import ./holds { HoldId }
import ./moves
import ./records { AnimalId, HouseholdId }
import ./state { State }
import ./tags { AnimalTag, HouseholdTag }
import ./waitlist

// A household that leaves a line and joins it again has a new place, which `joined` tells apart.
pub data PlaceId { animal: AnimalId, household: HouseholdId, joined: Moment }

pub type Turn = holding(HoldId) | busy(AnimalTag) | next | waiting

pub data ListedPlace {
  id: PlaceId,
  animal: AnimalTag,
  household: HouseholdTag,
  position: Int,
  line_size: Int,
  turn: Turn,
}

export query for_animal(user: User, db: State, animal: AnimalId) -> List<ListedPlace> {
  places_for(db, access.to_read(user), animal)
}

export query for_household(user: User, db: State, household: HouseholdId) -> List<ListedPlace> {
  permit = access.to_read(user)
  waitlist.animals_wanted_by(db, household)
    .flat_map(animal => places_for(db, permit, animal))
    .filter(place => place.household.id == household)
}

pub fn places_for(db: State, permit: Permit, animal: AnimalId) -> List<ListedPlace> {
  (line, next) = (waitlist.line(db, animal), waitlist.next_to_call(db, animal))
  var places = List<ListedPlace>()
  for index, waiter in line {
    places.push(ListedPlace {
      id: PlaceId { animal, household: waiter.household, joined: waiter.joined },
      animal: tags.animal(db, permit, animal),
      household: tags.household(db, permit, waiter.household),
      position: index + 1,
      line_size: line.size,
      turn: if db.holds.get(animal) is some(hold) and hold.household == waiter.household {
        :holding(HoldId { animal, id: hold.id })
      } else if waitlist.considered_by(db, waiter.household) is some(other) {
        :busy(tags.animal(db, permit, other))
      } else if next == waiter.household {
        :next
      } else {
        :waiting
      },
    })
  }

  places
}

export mutation join(edit db: State, edit tx: Tx, animal: AnimalId, household: HouseholdId) {
  _ = access.to_change(tx, :keep_records)
  moves.join(edit db, animal, household, tx.now)
  history.record(edit db, edit tx, :joined_line, animal, household)
}

pub fn join_each(edit db: State, edit tx: Tx, animals: [AnimalId], household: HouseholdId) {
  for done, animal in animals {
    invariant moves.only_grew_at_back(old db, db)
    invariant moves.others_are_untouched(old db, db, household)
    invariant every wanted: AnimalId {
      (was, now) = ((old db.places).row((wanted, household)), db.places.row((wanted, household)))
      if animals[..done].has(wanted) { was is none and now is not none } else { now == was }
    }

    moves.join(edit db, animal, household, tx.now)
  }

  history.record_each(edit db, edit tx, :joined_line, animals.map(animal => (animal, household)))
}

export mutation leave(edit db: State, edit tx: Tx, place: PlaceId) {
  _ = access.to_change(tx, :keep_records)
  PlaceId { animal, household, joined } = place
  if db.places.get((animal, household))?.joined != joined {
    fail calls.invalid("That household has already left this place in line.")
  }

  moves.leave(edit db, animal, household)
  history.record(edit db, edit tx, :left_line, animal, household)
}
