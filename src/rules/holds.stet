// Who gets a hold, and what a hold says. Who may change one at all is in rules/access.stet.
part of rules

pub fn about_holds(before: State, after: State, edit tx: Tx) {
  var kept = tx.keeps_rule("an animal has one hold", no_hold_is_replaced(before, after))
  proved require kept

  kept = tx.keeps_rule(
    "a hold says who offered it, and when",
    holds_say_who_and_when(before, after, tx.user_id, tx.now),
  )
  proved require kept

  kept = tx.keeps_rule(
    "a meeting is set ahead, within 14 days of the offer",
    meetings_are_soon(before, after, tx.now),
  )
  proved require kept

  kept = tx.keeps_rule("nobody jumps the line", holds_are_in_turn(before, after))
  proved require kept
}

fn no_hold_is_replaced(before: State, after: State) -> Bool {
  after.holds.all_changes(before.holds, (_, was, now) => {
    (some(first), some(second)) = (was, now) else return true
    first.id == second.id and first.household == second.household
  })
}

fn holds_say_who_and_when(before: State, after: State, author: Str, time: Moment) -> Bool {
  after.holds.all_changes(before.holds, (_, was, now) => match (was, now) {
    (none, some(made)) => made.counselor == author and made.offered == time
    (some(first), some(second)) =>
      first.counselor == second.counselor and first.offered == second.offered
    else => true
  })
}

// Since an offer's time is fixed, this keeps a hold from being put off until it never stalls.
fn meetings_are_soon(before: State, after: State, time: Moment) -> Bool {
  after.holds.all_changes(before.holds, (_, was, now) => {
    hold = now else return true
    meeting = hold.plan.meeting else return true
    was?.plan.meeting == meeting or time <= meeting <= hold.offered + 24h * 14
  })
}

// Everyone who is ahead of a new hold's household has a hold of their own.
fn holds_are_in_turn(before: State, after: State) -> Bool {
  after.holds.all_changes(before.holds, (animal, was, now) => {
    (none, some(hold)) = (was, now) else return true
    place = before.places.get((animal, hold.household)) else return false
    waitlist.line(before, animal).all(waiter => {
      waiter.ticket >= place.ticket or waitlist.considered_by(before, waiter.household) is not none
    })
  })
}

// ## Invariants
// `State.invariants` lists these, since they also run on all the saved rows as a release starts.

pub fn one_hold_each(before: State, after: State) -> Bool {
  after.holds.all_new_values(
    before.holds,
    hold => hold.household,
    household => after.holds.count_by(it => it.household, household) <= 1,
  )
}

pub fn holders_are_in_line(before: State, after: State) -> Bool {
  have_places = after.holds.all_changes(before.holds, (animal, was, now) => {
    hold = now else return true
    was?.household == hold.household or after.places.has((animal, hold.household))
  })

  have_places and after.places.all_changes(before.places, (key, _, now) => {
    now is not none or after.holds.get(key.0)?.household != key.1
  })
}

// This could be broken by making an offer, or by changing a held animal's status.
pub fn held_animals_are_ready(before: State, after: State) -> Bool {
  offered_while_ready = after.holds.all_changes(before.holds, (animal, was, _) => {
    was is not none or after.animals.get(animal)?.status == :ready
  })

  offered_while_ready and after.animals.all_changes(before.animals, (animal, was, now) => {
    was?.status != :ready or now?.status == :ready or not after.holds.has(animal)
  })
}
