// The small shelter that most scenes start from, and short ways to act on it.
import calls { Seen }
import server/scenarios { TestClient }
import ./account { signed_in }
import ./animals
import ./availability { AnimalRevision, HouseholdRevision }
import ./holds { HoldId }
import ./households { Details }
import ./lines
import ./records { AnimalId, HouseholdId, Name, Phone, Profile, Species }

pub data Shelter {
  supervisor: TestClient,
  biscuit: AnimalId,
  mochi: AnimalId,
  abara: HouseholdId,
  berg: HouseholdId,
  chen: HouseholdId,
}

// Biscuit's line is Abara, Berg, Chen. Mochi's is Abara, Chen, Berg, which is neither the order of
// their names nor the one in which they were entered.
pub fn open_shelter() -> Shelter {
  supervisor = signed_in("admin")
  (biscuit, mochi) = (add_animal(supervisor, "Biscuit"), add_animal(supervisor, "Mochi", :cat))
  abara = add_household(supervisor, "Abara", "503-555-0101")
  berg = add_household(supervisor, "Berg", "503-555-0102")
  chen = add_household(supervisor, "Chen", "503-555-0103")
  for household in [abara, berg, chen] { supervisor.send(Server.lines.join(biscuit, household)) }
  for household in [abara, chen, berg] { supervisor.send(Server.lines.join(mochi, household)) }
  Shelter { supervisor, biscuit, mochi, abara, berg, chen }
}

pub fn add_animal(staff: TestClient, name: Name, species: Species = :dog) -> AnimalId {
  staff.send(Server.animals.add(Profile { name, species }))
}

pub fn add_household(staff: TestClient, name: Name, phone: Phone = "503-555-0100") -> HouseholdId {
  staff.send(Server.households.add(Details { name, phone }, []))
}

// What a screen that was opened just now would send with a decision.
pub fn seen_animal(staff: TestClient, id: AnimalId) -> Seen<AnimalRevision> {
  Seen.of(staff.send(Server.animals.file(id)).revision)
}

pub fn seen_household(staff: TestClient, id: HouseholdId) -> Seen<HouseholdRevision> {
  Seen.of(staff.send(Server.households.file(id)).revision)
}

pub fn Shelter.line(self, animal: AnimalId) -> List<Text> {
  @supervisor.send(Server.lines.for_animal(animal)).map(place => place.household.name)
}

// An animal's line, with a word after each household that isn't just waiting.
pub fn Shelter.turns(self, animal: AnimalId) -> List<Text> {
  @supervisor.send(Server.lines.for_animal(animal)).map(place => match place.turn {
    :holding(_) => "{place.household.name} holds"
    :busy(_) => "{place.household.name} busy"
    :next => "{place.household.name} next"
    :waiting => place.household.name
  })
}

pub fn Shelter.offer(self, animal: AnimalId, household: HouseholdId) {
  _ = @supervisor.send(Server.holds.offer(animal, household))
}

pub fn Shelter.hold_on(self, animal: AnimalId) -> HoldId { hold_on(@supervisor, animal) }

pub fn hold_on(staff: TestClient, animal: AnimalId) -> HoldId {
  for place in staff.send(Server.lines.for_animal(animal)) {
    if place.turn is :holding(id) { return id }
  }

  panic("that animal isn't on hold")
}

pub fn Shelter.pass(self, animal: AnimalId) {
  @supervisor.send(Server.holds.pass(@hold_on(animal)))
}

pub fn Shelter.adopt(self, animal: AnimalId) {
  @supervisor.send(Server.holds.adopt(@hold_on(animal)))
}
