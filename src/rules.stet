// The tests behind `State.rules` and `State.invariants`. Each compares the saved rows from before
// a change with those after it.
import server/members { Members }
import server/private_rows { Private }
import ../share/phones
import ./access
import ./records { AnimalId, Hold, HouseholdId, Rewrite, Skip }
import ./roles { Role }
import ./state { NewsKey, PlaceKey, State }
import ./waitlist

pub fn leaves_shelter_alone(before: State, after: State) -> Bool {
  // A new table won't compile until it's listed here.
  State {
    names: _,
    senders: _,
    animals,
    households,
    contacts,
    places,
    holds,
    history,
    skips,
    news,
    news_calls,
  } = after

  animals.all_changes(before.animals, (_, _, _) => false)
    and households.all_changes(before.households, (_, _, _) => false)
    and contacts.all_changes(before.contacts, (_, _, _) => false)
    and places.all_changes(before.places, (_, _, _) => false)
    and holds.all_changes(before.holds, (_, _, _) => false)
    and history.all_changes(before.history, (_, _, _) => false)
    and skips.all_changes(before.skips, (_, _, _) => false)
    and news.all_changes(before.news, (_, _, _) => false)
    and news_calls.all_changes(before.news_calls, (_, _, _) => false)
}

// A rule can't tell which accounts have changed, so this reads every open invitation.
pub fn senders_still_supervise(after: State, accounts: Members) -> Bool {
  after.senders.all().to_list().all(((invitee, id)) => {
    accounts.get(invitee)?.invited != true
      or (accounts.get(id) is some(sender)
        and sender.role >= Role.supervisor.rank()
        and not sender.disabled)
  })
}

pub fn no_place_moves(before: State, after: State) -> Bool {
  after.places.all_changes(before.places, (_, was, now) => was is none or now is none)
}

pub fn new_places_are_last(before: State, after: State) -> Bool {
  after.places.all_changes(before.places, (key, was, now) => {
    place = now else return true
    was is not none or waitlist.line(before, key.0).all(waiter => waiter.ticket < place.ticket)
  })
}

// Otherwise either of two households could be called first.
pub fn tickets_differ(before: State, after: State) -> Bool {
  after.places.all_changes(before.places, (key, _, now) => {
    place = now else return true
    waitlist.line(after, key.0).all(it => it.household == key.1 or it.ticket != place.ticket)
  })
}

pub fn no_hold_is_replaced(before: State, after: State) -> Bool {
  after.holds.all_changes(before.holds, (_, was, now) => {
    (some(first), some(second)) = (was, now) else return true
    first.id == second.id and first.household == second.household
  })
}

pub fn holds_say_who_and_when(before: State, after: State, author: Str, time: Moment) -> Bool {
  after.holds.all_changes(before.holds, (_, was, now) => match (was, now) {
    (none, some(made)) => made.counselor == author and made.offered == time
    (some(first), some(second)) =>
      first.counselor == second.counselor and first.offered == second.offered
    else => true
  })
}

// Since an offer's time is fixed, this keeps a hold from being put off until it never stalls.
pub fn meetings_are_soon(before: State, after: State, time: Moment) -> Bool {
  after.holds.all_changes(before.holds, (_, was, now) => {
    hold = now else return true
    meeting = hold.plan.meeting else return true
    was?.plan.meeting == meeting or time <= meeting <= hold.offered + 24h * 14
  })
}

// A pass and an adoption both take the holder out of the line, and a release doesn't.
pub fn no_hold_is_released(before: State, after: State) -> Bool {
  after.holds.all_changes(before.holds, (animal, was, now) => {
    (some(ended), none) = (was, now) else return true
    not after.places.has((animal, ended.household))
  })
}

// Everyone who is ahead of a new hold's household has a hold of their own.
pub fn holds_are_in_turn(before: State, after: State) -> Bool {
  after.holds.all_changes(before.holds, (animal, was, now) => {
    (none, some(hold)) = (was, now) else return true
    place = before.places.get((animal, hold.household)) else return false
    waitlist.line(before, animal).all(waiter => {
      waiter.ticket >= place.ticket or waitlist.considered_by(before, waiter.household) is not none
    })
  })
}

fn has_no_offer(before: State, after: State) -> Bool {
  claim if result and after.holds.has_same_origin(before.holds) {
    every animal: AnimalId {
      if before.holds.row(animal) is none { after.holds.row(animal) is none }
    }
  }

  after.holds.all_changes(before.holds, (_, was, _) => was is not none)
}

// The only place that may go with an offer is the one that a household gives up to switch.
pub fn offers_cost_no_place(before: State, after: State) -> Bool {
  has_no_offer(before, after) or after.places.all_changes(before.places, (key, was, _) => {
    was is none or is_switched_from(before, after, key)
  })
}

// The household held this animal, and now holds another instead.
fn is_switched_from(before: State, after: State, key: PlaceKey) -> Bool {
  (animal, household) = key
  before.holds.get(animal)?.household == household
    and not after.holds.has(animal)
    and waitlist.considered_by(after, household) is not none
}

// A household loses a place only through something that concerns that very place.
pub fn bystanders_keep_places(before: State, after: State) -> Bool {
  after.places.all_changes(before.places, (key, _, now) => {
    (animal, household) = key
    now is not none
      or (before.holds.get(animal)?.household == household and not after.holds.has(animal))
      or after.animals.get(animal)?.status is some(:adopted(_) | :gone(_))
      or after.households.get(household)?.status is some(:adopted(_) | :withdrawn)
      or is_taken_off(before, after, key)
  })
}

// Staff take a household off a line in a change that does nothing else, and the history says so.
fn is_taken_off(before: State, after: State, key: PlaceKey) -> Bool {
  is_unrecorded = after.history.all_changes(before.history, (_, _, now) => {
    entry = now else return true
    not (entry.event is :left_line and entry.animal == key.0 and entry.household == key.1)
  })

  not is_unrecorded
    and after.places.all_changes(before.places, (changed, _, _) => changed == key)
    and after.holds.all_changes(before.holds, (_, _, _) => false)
    and after.animals.all_changes(before.animals, (_, _, _) => false)
    and after.households.all_changes(before.households, (_, _, _) => false)
}

pub fn every_skip_is_recorded(before: State, after: State) -> Bool {
  after.holds.all_changes(before.holds, (animal, was, now) => {
    (none, some(hold)) = (was, now) else return true
    skips_due(before, animal, hold).all(due => {
      not after.skips.all_changes(before.skips, (_, _, added) => added != due)
    })
  })
}

// A skip is added only with an offer, and has to be one of that offer's own. So offers that skip
// anyone take one change each.
pub fn no_skip_is_made_up(before: State, after: State) -> Bool {
  if has_no_offer(before, after) {
    return after.skips.all_changes(before.skips, (_, _, now) => now is none)
  }

  after.holds.all_changes(before.holds, (animal, was, now) => {
    (none, some(hold)) = (was, now) else return true
    due = skips_due(before, animal, hold)
    after.skips.all_changes(before.skips, (_, _, added) => {
      skip = added else return true
      due.has(skip)
    })
  })
}

pub fn no_skip_is_repeated(before: State, after: State) -> Bool {
  after.skips.all_changes(before.skips, (id, _, skip) => {
    after.skips.all_changes(before.skips, (other, _, twin) => other == id or twin != skip)
  })
}

// The rows that this offer should add, one for each household that's ahead of its own. The rules
// compare whole rows, so they needn't be allowed to look inside one. This checks `skips.made_by`,
// so don't merge the two.
pub fn skips_due(before: State, animal: AnimalId, hold: Hold) -> List<Private<Skip>> {
  // Everyone who is ahead has a row.
  claim every household: HouseholdId {
    if waitlist.is_ahead(before, animal, household, hold.household) {
      any i in 0..result.size {
        result[i] == skip_due(before, animal, hold, household, i + 1)
      }
    }
  }

  // Nobody else has one.
  claim every i in 0..result.size {
    any household: HouseholdId {
      result[i] == skip_due(before, animal, hold, household, i + 1)
        and before.places.row((animal, household)) is not none
        and household != hold.household
        and not waitlist.is_ahead(before, animal, hold.household, household)
    }
  }

  line = waitlist.line(before, animal)
  ahead = line.find_where(waiter => waiter.household == hold.household) else 0
  List.filled_by(ahead, index => skip_due(before, animal, hold, line[index].household, index + 1))
}

// A household that holds nothing can't be skipped, and `holds_are_in_turn` refuses that first.
pub fn skip_due(
  before: State,
  animal: AnimalId,
  hold: Hold,
  household: HouseholdId,
  position: Int,
) -> Private<Skip> {
  Private(access.supervisors, Skip {
    at: hold.offered,
    counselor: hold.counselor,
    household,
    animal,
    position,
    considering: waitlist.considered_by(before, household) else animal,
    offered_to: hold.household,
  })
}

pub fn one_hold_each(before: State, after: State) -> Bool {
  after.holds.all_new_values(
    before.holds,
    hold => hold.household,
    household => after.holds.count_by(it => it.household, household) <= 1,
  )
}

pub fn holders_are_in_line(before: State, after: State) -> Bool {
  have_places = after.holds.all_changes(before.holds, (animal, was, now) => {
    hold = now else return true
    was?.household == hold.household or after.places.has((animal, hold.household))
  })

  have_places and after.places.all_changes(before.places, (key, _, now) => {
    now is not none or after.holds.get(key.0)?.household != key.1
  })
}

pub fn adopted_once_by_holder(before: State, after: State) -> Bool {
  after.animals.all_changes(before.animals, (animal, was, now) => match (was?.status, now?.status) {
    (some(:adopted(_)), _) => now?.status == was?.status
    (_, some(:adopted(household))) => before.holds.get(animal)?.household == household
    else => true
  })
}

pub fn adoptions_clear_lines(before: State, after: State) -> Bool {
  after.animals.all_changes(before.animals, (animal, was, now) => {
    some(:adopted(household)) = now?.status else return true
    now?.status == was?.status
      or (after.places.count_under(animal) == 0
        and after.places.count_by(it => it.household, household) == 0)
  })
}

// The two are marked in one change. They may differ later, since an adopter can look again.
pub fn adopters_are_marked(before: State, after: State) -> Bool {
  adopters = after.animals.all_changes(before.animals, (animal, was, now) => {
    some(:adopted(household)) = now?.status else return true
    now?.status == was?.status or after.households.get(household)?.status == :adopted(animal)
  })

  nobody_else = after.households.all_changes(before.households, (household, was, now) => {
    some(:adopted(animal)) = now?.status else return true
    now?.status == was?.status
      or (before.holds.get(animal)?.household == household
        and after.animals.get(animal)?.status == :adopted(household))
  })

  adopters and nobody_else
}

pub fn gone_is_final(before: State, after: State) -> Bool {
  after.animals.all_changes(before.animals, (_, was, now) => {
    was?.status is not some(:gone(_)) or now?.status == was?.status
  })
}

// Otherwise a decision from before a change of status could pass for one from after it.
pub fn statuses_have_revisions(before: State, after: State) -> Bool {
  of_animals = after.animals.all_changes(before.animals, (_, was, now) => {
    (some(first), some(second)) = (was, now) else return true
    if first.status == second.status {
      first.revision == second.revision
    } else {
      first.revision < second.revision
    }
  })

  of_animals and after.households.all_changes(before.households, (_, was, now) => {
    (some(first), some(second)) = (was, now) else return true
    if first.status == second.status {
      first.revision == second.revision
    } else {
      first.revision < second.revision
    }
  })
}

// A Phone that stays as it is isn't tested, since an earlier release may have saved it. Each new
// one takes a change of its own, so two of those can't clash.
pub fn new_phones_are_unknown(before: State, after: State) -> Bool {
  after.contacts.all_changes(before.contacts, (id, _, _) => {
    phone = phone_of(after, id) else return true
    phone_of(before, id) == phone
      or (may_be_given(before, id, phone)
        and after.contacts.all_changes(before.contacts, (changed, _, _) => changed == id))
  })
}

pub fn may_be_given(db: State, id: HouseholdId, phone: Str) -> Bool {
  number = phones.parse(phone) else return false
  db.households.all().keys().all(other => other == id or not has_number(db, other, number))
}

pub fn has_number(db: State, id: HouseholdId, number: phones.Number) -> Bool {
  phone_of(db, id) is some(phone) and number.is_in(phone)
}

pub fn phone_of(db: State, id: HouseholdId) -> Text? {
  stored = try db.contacts.get(id)
  Text((try stored.read(private_rows.read_as(stored.owner))).phone)
}

pub fn every_edit_is_recorded(before: State, after: State) -> Bool {
  after.households.all_changes(before.households, (id, _, _) => is_accounted_for(before, after, id))
    and after.contacts.all_changes(
      before.contacts,
      (id, _, _) => is_accounted_for(before, after, id),
    )
}

fn is_accounted_for(before: State, after: State, id: HouseholdId) -> Bool {
  is_unrecorded = after.history.all_changes(before.history, (_, _, added) => {
    not (added is some(entry) and entry.event is :edited and entry.household == id)
  })

  not is_unrecorded or not is_edited(before, after, id)
}

fn is_edited(before: State, after: State, id: HouseholdId) -> Bool {
  before.households.has(id)
    and (name_of(before, id) != name_of(after, id) or phone_of(before, id) != phone_of(after, id))
}

fn name_of(db: State, id: HouseholdId) -> Text? { Text((try db.households.get(id)).name) }

// An entry about an edit is its change's only one, so an edit can't be recorded twice.
pub fn recorded_edits_are_true(before: State, after: State, author: Str, time: Moment) -> Bool {
  after.history.all_changes(before.history, (key, _, added) => {
    entry = added else return true
    if entry.event is not :edited { return true }
    (some(id), some(stored)) = (entry.household, entry.rewrites) else return false
    rewrites = stored.read(private_rows.read_as(Str(id))) else return false
    entry.author == author
      and entry.at == time
      and is_edited(before, after, id)
      and describes(rewrites.name, name_of(before, id), name_of(after, id))
      and describes(rewrites.phone, phone_of(before, id), phone_of(after, id))
      and after.history.all_changes(before.history, (other, _, _) => other == key)
  })
}

fn describes(rewrite: Rewrite?, was: Text?, now: Text?) -> Bool {
  match rewrite {
    some(told) => was != now and was == told.was and now == told.now
    none => was == now
  }
}

pub fn nobody_is_deleted(before: State, after: State) -> Bool {
  after.animals.all_changes(before.animals, (_, _, now) => now is not none)
    and after.households.all_changes(before.households, (_, _, now) => now is not none)
    and after.contacts.all_changes(before.contacts, (_, _, now) => now is not none)
}

// This could be broken by making an offer, or by changing a held animal's status.
pub fn held_animals_are_ready(before: State, after: State) -> Bool {
  offered_while_ready = after.holds.all_changes(before.holds, (animal, was, _) => {
    was is not none or after.animals.get(animal)?.status == :ready
  })

  offered_while_ready and after.animals.all_changes(before.animals, (animal, was, now) => {
    was?.status != :ready or now?.status == :ready or not after.holds.has(animal)
  })
}

// This could be broken by adding a place, by closing a line, or by ending a household's search.
pub fn places_are_open(before: State, after: State) -> Bool {
  added_while_open = after.places.all_changes(before.places, (key, _, now) => {
    now is none
      or (after.animals.get(key.0)?.has_open_line() == true
        and after.households.get(key.1)?.status == :looking)
  })

  closed_lines_are_empty = after.animals.all_changes(before.animals, (animal, was, now) => {
    was?.has_open_line() != true
      or now?.has_open_line() == true
      or after.places.count_under(animal) == 0
  })

  leavers_are_gone = after.households.all_changes(before.households, (household, was, now) => {
    was?.status != :looking
      or now?.status == :looking
      or after.places.count_by(it => it.household, household) == 0
  })

  added_while_open and closed_lines_are_empty and leavers_are_gone
}

// A line that closes loses all its places, which `places_are_open` sees to.
pub fn everyone_left_is_owed_news(before: State, after: State) -> Bool {
  after.places.all_changes(before.places, (key, _, _) => {
    (animal, household) = key
    not is_left_waiting(before, after, household, animal) or after.news.has((household, animal))
  })
}

pub fn no_news_is_made_up(before: State, after: State, time: Moment) -> Bool {
  after.news.all_changes(before.news, (key, was, now) => match (was, now) {
    (none, some(added)) => is_left_waiting(before, after, key.0, key.1) and added.closed == time
    (some(first), some(second)) => first.order == second.order and first.closed == second.closed
    else => true
  })
}

fn is_left_waiting(before: State, after: State, household: HouseholdId, animal: AnimalId) -> Bool {
  before.places.has((animal, household))
    and before.animals.get(animal)?.has_open_line() == true
    and match after.animals.get(animal)?.status {
      some(:adopted(adopter)) => adopter != household
      some(:gone(_)) => true
      else => false
    }
}

pub fn news_stays_until_settled(before: State, after: State) -> Bool {
  after.news.all_changes(before.news, (key, _, now) => {
    now is not none or entries_settling(after, key).any(id => not before.history.has(id))
  })
}

// News arises only as its line closes, which happens once. So what has gone never comes back.
pub fn news_is_settled_once(before: State, after: State) -> Bool {
  after.history.all_changes(before.history, (id, _, added) => {
    key = added?.news_settled() else return true
    before.news.has(key)
      and not after.news.has(key)
      and entries_settling(after, key).all(other => other == id or before.history.has(other))
  })
}

fn entries_settling(db: State, key: NewsKey) -> List<Text> {
  claim every id: Text {
    result.has(id) == (db.history.row(id)?.news_settled() == key)
  }

  db.history.all_with_key(it => it.settled, key).keys()
}

pub fn settlements_are_true(before: State, after: State, author: Str, time: Moment) -> Bool {
  after.history.all_changes(before.history, (_, _, added) => {
    entry = added else return true
    :news_settled(how) = entry.event else return true
    (household, animal) = entry.news_settled() else return false
    entry.author == author and entry.at == time and match how {
      :no_longer_needed => after.households.get(household)?.status != :looking
      :told | :not_reached => before.news_calls.get(household) is some(call)
        and call.caller == author
        and call.animals.has(animal)
    }
  })
}

pub fn one_caller_each(before: State, after: State, author: Str, time: Moment) -> Bool {
  after.news_calls.all_changes(before.news_calls, (household, was, now) => match now {
    some(call) => {
      is_reserved = was is some(earlier) and earlier.caller != author and time < earlier.taken + 15m
      call.caller == author and call.taken == time and not is_reserved
    }
    none => was?.caller == author or after.households.get(household)?.status != :looking
  })
}

pub fn leavers_have_no_card(before: State, after: State) -> Bool {
  after.households.all_changes(before.households, (household, was, now) => {
    was?.status != :looking
      or now?.status == :looking
      or (after.news.count_under(household) == 0 and not after.news_calls.has(household))
  })
}

pub fn past_is_fixed(before: State, after: State) -> Bool {
  after.history.all_old_rows(before.history, _ => false)
    and after.skips.all_old_rows(before.skips, _ => false)
}
