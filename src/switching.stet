// Moving a household's hold to another animal that it's waiting for.
import text_search
import server/backend { Tx, User }
import ./access
import ./holds { HoldId }
import ./moves
import ./records { AnimalId, HouseholdId, Note, Profile }
import ./roles { Role }
import ./rules
import ./skips
import ./state { State }
import ./waitlist

// `behind` names a free household that's ahead in this animal's line, which a switch can't go past.
pub data Choice { key animal: AnimalId, profile: Profile, behind: Text? }

// The animals that a household is in line for, and that are ready and not on hold, by name.
export query choices(user: User, db: State, household: HouseholdId) -> List<Choice> {
  permit = access.to_read(user, :counsel)
  waitlist.animals_wanted_by(db, household)
    .filter(animal => waitlist.can_be_offered(db, animal))
    .map(animal => Choice {
      animal,
      profile: permit.animal(db, animal).profile,
      behind: waitlist.free_ahead_of(db, animal, household)
        .map(id => Text(permit.household(db, id).name)),
    })
    .sorted_by(choice => text_search.fold(choice.profile.name))
}

// This is a pass and an offer in one change, so no colleague can take `animal` in between.
export mutation switch_hold(
  edit db: State,
  edit tx: Tx,
  seen: HoldId,
  animal: AnimalId,
  note: Note = "",
) {
  claim if succeeds {
    old tx.role >= Role.counselor.rank() and holds.is_current(old db, seen)
  }

  claim if old tx.role >= Role.counselor.rank()
      and holds.is_current(old db, seen)
      and (old db.holds).row(seen.animal) is some(ended)
      and could_have(old db, ended.household, animal) {
    succeeds
  }

  // The household has left the one animal's line, and holds the other afresh.
  claim if succeeds and (old db.holds).row(seen.animal) is some(ended) {
    db.holds.row(seen.animal) is none
      and db.places.row((seen.animal, ended.household)) is none
      and db.places.differs_only_at(old db.places, (seen.animal, ended.household))
      and db.holds.row(animal) is some(made)
      and (made.household, made.counselor, made.offered)
        == (ended.household, old tx.user_id, old tx.now)
      and made.plan.meeting is none
      and made.plan.note == ""
  }

  claim if succeeds and db.holds.row(animal) is some(made) {
    skips.adds_just(old db.skips, db.skips, rules.skips_due(old db, animal, made))
  }

  claim if fails { identical(db, old db) }
  claim identical(db.news, old db.news) and identical(db.news_calls, old db.news_calls)

  // Whether or not it's accepted, no other household loses or gains a place or a hold.
  claim if (old db.holds).row(seen.animal) is some(ended) {
    moves.others_are_untouched(old db, db, ended.household) and every pet: AnimalId {
      (was, now) = ((old db.holds).row(pet), db.holds.row(pet))
      now == was
        or (was?.household == ended.household and now is none)
        or (was is none and now?.household == ended.household)
    }
  }

  permit = access.to_change(tx, :counsel)
  household = holds.current(db, seen).household
  holds.give(edit db, edit tx, permit, animal, household, :switch(seen.animal, note))
}

// The animal is ready and not on hold, and everyone in its line is busy or behind this household.
spec fn could_have(db: State, household: HouseholdId, animal: AnimalId) -> Bool {
  db.animals.row(animal)?.status == :ready
    and db.holds.row(animal) is none
    and db.places.row((animal, household)) is not none
    and every other: HouseholdId {
      db.places.row((animal, other)) is none
        or waitlist.is_busy(db, other)
        or waitlist.is_ahead(db, animal, household, other)
    }
}
