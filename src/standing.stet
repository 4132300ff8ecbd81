// Where things stand for an animal or a household, as the screens show it.
import ./access { Permit }
import ./account
import ./holds { HoldId }
import ./records { AnimalId, Hold, HouseholdId, Plan }
import ./stalls
import ./state { State }
import ./tags { AnimalTag, HouseholdTag }
import ./waitlist { NextFor }

pub type Standing =
  | on_hold(ShownHold)
  | to_call(NextOffer)
  | all_busy
  | no_line
  | paused(reason: Text)
  | adopted(HouseholdTag)
  | gone(reason: Text)

// `next` is who would be called if this household passed.
pub data ShownHold {
  id: HoldId,
  animal: AnimalTag,
  household: HouseholdTag,
  counselor: Text,
  offered: Moment,
  plan: Plan,
  due: Moment,
  is_stalled: Bool,
  next: HouseholdTag?,
}

// The household that's next to be offered a meeting with an animal. It can be next for several, and
// can hold only one of them.
pub data NextOffer {
  animal: AnimalTag,
  household: HouseholdTag,
  position: Int,
  also_next_for: List<Text>,
  unnamed_count: Int,  // of the further animals that it's next for
}

pub fn of_animal(
  db: State,
  permit: Permit,
  next_for: NextFor,
  animal: AnimalId,
  now: Moment,
) -> Standing {
  if db.holds.get(animal) is some(hold) {
    return :on_hold(shown_hold(db, permit, animal, hold, now))
  }

  match permit.animal(db, animal).status {
    :adopted(household) => :adopted(tags.household(db, permit, household))
    :paused(reason) => :paused(reason)
    :gone(reason) => :gone(reason)
    :ready => match waitlist.next_to_call(db, animal) {
      some(household) => :to_call(next_offer(db, permit, next_for, animal, household))
      none => if db.places.count_under(animal) == 0 { :no_line } else { :all_busy }
    }
  }
}

pub type Search = considering(ShownHold) | waiting | in_no_line | adopted(AnimalTag) | withdrawn

pub fn of_household(db: State, permit: Permit, household: HouseholdId, now: Moment) -> Search {
  if waitlist.considered_by(db, household) is some(animal) and db.holds.get(animal) is some(hold) {
    return :considering(shown_hold(db, permit, animal, hold, now))
  }

  match permit.household(db, household).status {
    :adopted(animal) => :adopted(tags.animal(db, permit, animal))
    :withdrawn => :withdrawn
    :looking => if waitlist.animals_wanted_by(db, household).is_empty() {
      :in_no_line
    } else {
      :waiting
    }
  }
}

fn shown_hold(db: State, permit: Permit, animal: AnimalId, hold: Hold, now: Moment) -> ShownHold {
  // No meeting that the rules allow can hide a hold from supervisors for over 16 days.
  claim if succeeds
      and (hold.plan.meeting else hold.offered) <= hold.offered + 24h * 14
      and now >= hold.offered + 24h * 16 {
    result.is_stalled
  }

  // A household always has its two days to decide.
  claim if succeeds and now < (hold.plan.meeting else hold.offered) + 48h { not result.is_stalled }

  ShownHold {
    id: HoldId { animal, id: hold.id },
    animal: tags.animal(db, permit, animal),
    household: tags.household(db, permit, hold.household),
    counselor: account.name_of(db, hold.counselor),
    offered: hold.offered,
    plan: hold.plan,
    due: stalls.due(hold),
    is_stalled: now >= stalls.due(hold),
    next: waitlist.next_to_call(db, animal).map(id => tags.household(db, permit, id)),
  }
}

// A household that would take any animal can be next for hundreds.
const most_others_named = 5

fn next_offer(
  db: State,
  permit: Permit,
  next_for: NextFor,
  animal: AnimalId,
  household: HouseholdId,
) -> NextOffer {
  animals = next_for.get(household) else panic("it's next for this animal at least")
  var named = List<Text>()
  for other in animals {
    if named.size == most_others_named { break }
    if other != animal { named.push(permit.animal(db, other).profile.name) }
  }

  NextOffer {
    animal: tags.animal(db, permit, animal),
    household: tags.household(db, permit, household),
    position: waitlist.position(db, animal, household) else panic("whoever is next is in the line"),
    also_next_for: named,
    unnamed_count: animals.size - 1 - named.size,
  }
}
