// Moving a household's hold to another animal that it's waiting for.
import text_search
import server/backend { Tx, User }
import ./access
import ./history
import ./holds { HoldId }
import ./moves
import ./records { AnimalId, Hold, HouseholdId, Note, Profile }
import ./skips
import ./state { State }
import ./waitlist

// `behind` names a free household that's ahead in this animal's line, which a switch can't go past.
pub data Choice { key animal: AnimalId, profile: Profile, behind: Text? }

// The animals that a household is in line for, and that are ready and not on hold, by name.
export query choices(user: User, db: State, household: HouseholdId) -> List<Choice> {
  permit = access.to_read(user, :counsel)
  waitlist.animals_wanted_by(db, household)
    .filter(animal => waitlist.can_be_offered(db, animal))
    .map(animal => Choice {
      animal,
      profile: permit.animal(db, animal).profile,
      behind: waitlist.free_ahead_of(db, animal, household)
        .map(id => Text(permit.household(db, id).name)),
    })
    .sorted_by(choice => text_search.fold(choice.profile.name))
}

// This is a pass and an offer in one change, so no colleague can take `animal` in between.
export mutation switch_hold(
  edit db: State,
  edit tx: Tx,
  seen: HoldId,
  animal: AnimalId,
  note: Note = "",
) {
  _ = access.to_change(tx, :counsel)
  household = holds.current(db, seen).household
  hold = Hold { id: tx.new_id(), household, counselor: tx.user_id, offered: tx.now }
  skipped = skips.made_by(db, animal, hold)
  moves.switch(edit db, seen.animal, animal, hold)
  skips.record(edit db.skips, edit tx, skipped)
  history.record(edit db, edit tx, :passed, seen.animal, household, note)
  history.record(edit db, edit tx, :offered, animal, household)
}
