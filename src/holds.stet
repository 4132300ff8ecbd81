// Starting a hold, by an offer or a switch, and recording how its meeting went.
import calls
import server/backend { Tx }
import ./access { Permit }
import ./history
import ./moves { HoldRefusal }
import ./news
import ./records { AnimalId, Hold, HouseholdId, Note, Phone }
import ./roles { Role }
import ./rules
import ./skips
import ./state { PlaceKey, State }
import ./waitlist

// The counselor names the household that they called. If the line has moved since their screen was
// drawn, the offer is refused, and never goes to a household that they didn't mean. Returns the
// Phone to call, which staff may have corrected since then.
export mutation offer(
  edit db: State,
  edit tx: Tx,
  animal: AnimalId,
  household: HouseholdId,
) -> Phone {
  claim if succeeds { rules.phone_of(db, household) == result }
  claim if succeeds {
    db.holds.row(animal) is some(made)
      and (made.household, made.counselor, made.offered) == (household, old tx.user_id, old tx.now)
      and skips.adds_just(old db.skips, db.skips, rules.skips_due(old db, animal, made))
  }

  claim succeeds
    == (old tx.role >= Role.counselor.rank()
      and (old db.animals).row(animal)?.status == :ready
      and (old db.holds).row(animal) is none
      and waitlist.next_to_call(old db, animal) == household)

  permit = access.to_change(tx, :counsel)
  give(edit db, edit tx, permit, animal, household, :offer)
  permit.contact(db, household).phone catch _ { panic("a household in a line has a contact") }
}

// In a switch, the household passes on the animal that it holds, with this note.
pub type Start = offer | switch(given_up: AnimalId, note: Note)

// Gives a household a hold from the caller, and records that and whom it skips.
pub fn give(
  edit db: State,
  edit tx: Tx,
  permit: Permit,
  animal: AnimalId,
  household: HouseholdId,
  how: Start,
) {
  proved require if how is :switch(held, _) { db.holds.row(held)?.household == household }

  hold = Hold { id: tx.new_id(), household, counselor: tx.user_id, offered: tx.now }
  skipped = skips.made_by(db, animal, hold)
  given_up = if how is :switch(held, _) { some(copy held) } else { none }
  moves.start_hold(edit db, animal, hold, given_up) catch HoldRefusal(refusal) {
    fail calls.invalid(explain(db, permit, refusal, how, animal, household))
  }

  prove skipped == rules.skips_due(old db, animal, hold)
  skips.record(edit db.skips, edit tx, skipped)
  if how is :switch(held, note) {
    history.record(edit db, edit tx, :passed, held, household, note)
  }

  history.record(edit db, edit tx, :offered, animal, household)
}

// The first arm that fits is used. An offer has shorter words for some refusals than a switch does.
fn explain(
  db: State,
  permit: Permit,
  refusal: HoldRefusal,
  how: Start,
  animal: AnimalId,
  household: HouseholdId,
) -> Text {
  (pet, family) = (permit.animal(db, animal).profile.name, permit.household(db, household).name)
  match (refusal, how) {
    (:paused | :adopted | :gone, :offer) => "{pet} isn't available for meetings."
    (:paused, _) => "Meetings with {pet} are paused."
    (:adopted, _) => "{pet} has been adopted."
    (:gone, _) => "{pet} is no longer at the shelter."
    (:animal_held(holder), _) => "{pet} is already on hold for {permit.household(db, holder).name}."
    (:household_busy(other), _) =>
      "{family} is already considering {permit.animal(db, other).profile.name}."
    (:not_in_line | :free_household_ahead(_), :offer) => "{family} isn't next in line for {pet}."
    (:not_in_line, _) => "{family} isn't in {pet}'s line."
    (:free_household_ahead(next), _) =>
      "{permit.household(db, next).name} is ahead of {family} for {pet}, and is next to call."
  }
}

// An outcome names its hold, so a screen that's out of date can't settle a later one.
pub data HoldId { animal: AnimalId, id: Text }

pub spec fn is_current(db: State, seen: HoldId) -> Bool { db.holds.row(seen.animal)?.id == seen.id }

pub fn current(db: State, seen: HoldId) -> Hold {
  if db.holds.get(seen.animal) is some(hold) and hold.id == seen.id { return hold }
  fail calls.invalid("That hold has already ended, so nothing was recorded.")
}

export mutation pass(edit db: State, edit tx: Tx, seen: HoldId, note: Note = "") {
  claim succeeds == (old tx.role >= Role.counselor.rank() and is_current(old db, seen))
  claim if succeeds and (old db.holds).row(seen.animal) is some(ended) {
    db.holds.row(seen.animal) is none
      and db.places.row((seen.animal, ended.household)) is none
      and db.places.differs_only_at(old db.places, (seen.animal, ended.household))
  }

  _ = access.to_change(tx, :counsel)
  hold = current(db, seen)
  moves.pass(edit db, seen.animal)
  history.record(edit db, edit tx, :passed, seen.animal, hold.household, note)
}

export mutation adopt(edit db: State, edit tx: Tx, seen: HoldId, note: Note = "") {
  claim if succeeds { is_current(old db, seen) }
  claim if old tx.role >= Role.counselor.rank()
      and is_current(old db, seen)
      and (old db.holds).row(seen.animal) is some(ended)
      and moves.is_sound(old db, seen.animal, ended) {
    succeeds
      and db.animals.row(seen.animal)?.status == :adopted(ended.household)
      and every key: PlaceKey {
        key.0 == seen.animal
          or key.1 == ended.household
          or db.places.row(key) == (old db.places).row(key)
      }
  }

  _ = access.to_change(tx, :counsel)
  (animal, adopter) = (seen.animal, current(db, seen).household)
  disappointed = waitlist.line(db, animal).filter(waiter => waiter.household != adopter)
  other_places = waitlist.places_of(db, adopter).filter(place => place.0 != animal)
  moves.adopt(edit db, animal)
  news.owe_and_record(edit db, edit tx, animal, disappointed)
  history.record_each(edit db, edit tx, :adopted_another, other_places)
  history.record(edit db, edit tx, :adopted, animal, adopter, note)
  news.settle_all(edit db, edit tx, adopter)
}
