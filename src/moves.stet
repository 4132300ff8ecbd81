// Every way in which the lines can change. The exports check who is asking, and then call these.
import calls
import ./records { AnimalId, HouseholdId, Place }
import ./state { State }
import ./waitlist

pub fn join(edit db: State, animal: AnimalId, household: HouseholdId, now: Moment) {
  claim db.places.differs_only_at(old db.places, (animal, household))

  if db.places.has((animal, household)) {
    fail calls.invalid("That household is already in this line.")
  }

  last_ticket = waitlist.line(db, animal).last()?.ticket else 0
  db.places.insert((animal, household), Place { ticket: last_ticket + 1, joined: now })
}

pub fn leave(edit db: State, animal: AnimalId, household: HouseholdId) {
  claim db.places.differs_only_at(old db.places, (animal, household))

  db.places.remove((animal, household))
}
