// The tests behind `State.rules` and `State.invariants`. Each compares the saved rows from before
// a change with those after it.
import ./state { State }
import ./waitlist

pub fn leaves_shelter_alone(before: State, after: State) -> Bool {
  // A new table won't compile until it's listed here.
  State { names: _, animals, households, contacts, places } = after
  animals.all_changes(before.animals, (_, _, _) => false)
    and households.all_changes(before.households, (_, _, _) => false)
    and contacts.all_changes(before.contacts, (_, _, _) => false)
    and places.all_changes(before.places, (_, _, _) => false)
}

pub fn no_place_moves(before: State, after: State) -> Bool {
  after.places.all_changes(before.places, (_, was, now) => was is none or now is none)
}

pub fn new_places_are_last(before: State, after: State) -> Bool {
  after.places.all_changes(before.places, (key, was, now) => {
    place = now else return true
    was is not none or waitlist.line(before, key.0).all(waiter => waiter.ticket < place.ticket)
  })
}
