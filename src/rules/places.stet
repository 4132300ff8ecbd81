// How a place in line is gained, kept and lost.
part of rules

pub fn about_places(before: State, after: State, edit tx: Tx) {
  var kept = tx.keeps_rule("no place is ever moved", no_place_moves(before, after))
  proved require kept

  kept = tx.keeps_rule("a new place is at the back", new_places_are_last(before, after))
  proved require kept

  kept = tx.keeps_rule("a skipped household keeps its place", offers_cost_no_place(before, after))
  proved require kept

  kept = tx.keeps_rule("a bystander keeps its place", bystanders_keep_places(before, after))
  proved require kept
}

fn no_place_moves(before: State, after: State) -> Bool {
  after.places.all_changes(before.places, (_, was, now) => was is none or now is none)
}

fn new_places_are_last(before: State, after: State) -> Bool {
  after.places.all_changes(before.places, (key, was, now) => {
    place = now else return true
    was is not none or waitlist.line(before, key.0).all(waiter => waiter.ticket < place.ticket)
  })
}

// The only place that may go with an offer is the one that a household gives up to switch.
fn offers_cost_no_place(before: State, after: State) -> Bool {
  has_no_offer(before, after) or after.places.all_changes(before.places, (key, was, _) => {
    was is none or is_switched_from(before, after, key)
  })
}

fn has_no_offer(before: State, after: State) -> Bool {
  claim if result and after.holds.has_same_origin(before.holds) {
    every animal: AnimalId {
      if before.holds.row(animal) is none { after.holds.row(animal) is none }
    }
  }

  after.holds.all_changes(before.holds, (_, was, _) => was is not none)
}

// The household held this animal, and now holds another instead.
fn is_switched_from(before: State, after: State, key: PlaceKey) -> Bool {
  (animal, household) = key
  before.holds.get(animal)?.household == household
    and not after.holds.has(animal)
    and waitlist.considered_by(after, household) is not none
}

// A household loses a place only through something that concerns that very place.
fn bystanders_keep_places(before: State, after: State) -> Bool {
  after.places.all_changes(before.places, (key, _, now) => {
    (animal, household) = key
    now is not none
      or (before.holds.get(animal)?.household == household and not after.holds.has(animal))
      or after.animals.get(animal)?.status is some(:adopted(_) | :gone(_))
      or after.households.get(household)?.status is some(:adopted(_) | :withdrawn)
      or is_taken_off(before, after, key)
  })
}

// Staff take a household off a line in a change that does nothing else, and the history says so.
fn is_taken_off(before: State, after: State, key: PlaceKey) -> Bool {
  is_unrecorded = after.history.all_changes(before.history, (_, _, now) => {
    entry = now else return true
    not (entry.event is :left_line and entry.animal == key.0 and entry.household == key.1)
  })

  not is_unrecorded
    and after.places.all_changes(before.places, (changed, _, _) => changed == key)
    and after.holds.all_changes(before.holds, (_, _, _) => false)
    and after.animals.all_changes(before.animals, (_, _, _) => false)
    and after.households.all_changes(before.households, (_, _, _) => false)
}

// ## Invariants
// `State.invariants` lists these, since they also run on all the saved rows as a release starts.

// This could be broken by adding a place, by closing a line, or by ending a household's search.
pub fn places_are_open(before: State, after: State) -> Bool {
  added_while_open = after.places.all_changes(before.places, (key, _, now) => {
    now is none
      or (after.animals.get(key.0)?.has_open_line() == true
        and after.households.get(key.1)?.status == :looking)
  })

  closed_lines_are_empty = after.animals.all_changes(before.animals, (animal, was, now) => {
    was?.has_open_line() != true
      or now?.has_open_line() == true
      or after.places.count_under(animal) == 0
  })

  leavers_are_gone = after.households.all_changes(before.households, (household, was, now) => {
    was?.status != :looking
      or now?.status == :looking
      or after.places.count_by(it => it.household, household) == 0
  })

  added_while_open and closed_lines_are_empty and leavers_are_gone
}

// Otherwise either of two households could be called first.
pub fn tickets_differ(before: State, after: State) -> Bool {
  after.places.all_changes(before.places, (key, _, now) => {
    place = now else return true
    waitlist.line(after, key.0).all(it => it.household == key.1 or it.ticket != place.ticket)
  })
}
