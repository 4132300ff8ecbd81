// The shelter that scenes start from, and short ways to act on it and read it.
import calls { Seen }
import server/scenarios { TestClient }
import ./account { signed_in }
import ./animals
import ./availability { AnimalRevision, HouseholdRevision }
import ./holds { HoldId }
import ./households { Details }
import ./lines
import ./records { AnimalId, HouseholdId, Name, Note, Phone, Profile, Reason, Species }

// ## The cast
// A shelter has only those that its scene needs, since a race gets through fewer orders the more
// there is to set up.

pub table Pet | label: Str | species: Species {
  biscuit     | "Biscuit"  | :dog
  mochi       | "Mochi"    | :cat
  clover      | "Clover"   | :rabbit
  pip         | "Pip"      | :bird
}

pub table Family | label: Str | phone: Str     | notes: Str {
  alvarez        | "Alvarez"  | "503-555-0101" | "Call after 1"
  brooks         | "Brooks"   | "503-555-0102" | "Call after 2"
  chen           | "Chen"     | "503-555-0103" | "Call after 3"
  diaz           | "Diaz"     | "503-555-0104" | "Call after 4"
}

pub fn Family.details(self) -> Details {
  Details { name: Name(@label), phone: Phone(@phone), notes: Note(@notes) }
}

pub type Shelter {
  pub supervisor: TestClient,
  animals: Map<Pet, AnimalId> = Map(),
  households: Map<Family, HouseholdId> = Map(),
}

pub fn Shelter.animal(self, pet: Pet) -> AnimalId {
  copy (@animals.get(pet) else panic("that animal isn't in this scene"))
}

pub fn Shelter.household(self, family: Family) -> HouseholdId {
  copy (@households.get(family) else panic("that household isn't in this scene"))
}

// ## Where a scene can start

// Start here unless a scene needs more. There are two lines, and nothing has happened yet. Mochi's
// is in neither the order of the names nor the one in which they were entered.
pub fn open_shelter() -> Shelter {
  var shelter = empty_shelter()
  for family in [Family.alvarez, :brooks, :chen] { shelter.enter(family) }
  shelter.admit(:biscuit, [:alvarez, :brooks, :chen])
  shelter.admit(:mochi, [:alvarez, :chen, :brooks])
  shelter
}

fn empty_shelter() -> Shelter { Shelter { supervisor: signed_in("admin") } }

// ## Acting

pub fn Shelter.admit(edit self, pet: Pet, line: [Family] = []) {
  @animals[pet] = add_animal(@supervisor, Name(pet.label), pet.species)
  for family in line { @join(pet, family) }
}

pub fn Shelter.enter(edit self, family: Family, wanted: [Pet] = []) {
  adding = Server.households.add(family.details(), wanted.map(pet => @animal(pet)))
  @households[family] = @supervisor.send(adding)
}

pub fn Shelter.join(self, pet: Pet, family: Family) {
  @supervisor.send(Server.lines.join(@animal(pet), @household(family)))
}

pub fn Shelter.pause(self, pet: Pet, reason: Reason = "Ill") {
  @supervisor.send(Server.availability.pause(seen_animal(@supervisor, @animal(pet)), reason))
}

pub fn Shelter.offer(self, pet: Pet, family: Family) {
  _ = @supervisor.send(Server.holds.offer(@animal(pet), @household(family)))
}

pub fn Shelter.pass(self, pet: Pet) { @supervisor.send(Server.holds.pass(@hold_on(pet))) }
pub fn Shelter.adopt(self, pet: Pet) { @supervisor.send(Server.holds.adopt(@hold_on(pet))) }

// ## Reading

pub fn Shelter.line(self, pet: Pet) -> List<Text> { line_of(@supervisor, @animal(pet)) }

// An animal's line, with a word after each household that isn't just waiting.
pub fn Shelter.turns(self, pet: Pet) -> List<Text> {
  @supervisor.send(Server.lines.for_animal(@animal(pet))).map(place => match place.turn {
    :holding(_) => "{place.household.name} holds"
    :busy(_) => "{place.household.name} busy"
    :next => "{place.household.name} next"
    :waiting => place.household.name
  })
}

pub fn Shelter.places(self, family: Family) -> List<Text> {
  places_of(@supervisor, @household(family))
}

pub fn Shelter.hold_on(self, pet: Pet) -> HoldId { hold_on(@supervisor, @animal(pet)) }

// ## Records that aren't in the cast

pub fn add_animal(staff: TestClient, name: Name, species: Species = :dog) -> AnimalId {
  staff.send(Server.animals.add(Profile { name, species }))
}

pub fn add_household(staff: TestClient, name: Name, phone: Phone = "503-555-0100") -> HouseholdId {
  staff.send(Server.households.add(Details { name, phone }, []))
}

// What a screen that was opened just now would send with a decision.
pub fn seen_animal(staff: TestClient, id: AnimalId) -> Seen<AnimalRevision> {
  Seen.of(staff.send(Server.animals.file(id)).revision)
}

pub fn seen_household(staff: TestClient, id: HouseholdId) -> Seen<HouseholdRevision> {
  Seen.of(staff.send(Server.households.file(id)).revision)
}

pub fn line_of(staff: TestClient, animal: AnimalId) -> List<Text> {
  staff.send(Server.lines.for_animal(animal)).map(place => place.household.name)
}

// Each is an animal and the household's position in its line, such as "Mochi 2".
pub fn places_of(staff: TestClient, household: HouseholdId) -> List<Text> {
  staff.send(Server.lines.for_household(household)).map(it => "{it.animal.name} {it.position}")
}

pub fn hold_on(staff: TestClient, animal: AnimalId) -> HoldId {
  for place in staff.send(Server.lines.for_animal(animal)) {
    if place.turn is :holding(id) { return id }
  }

  panic("that animal isn't on hold")
}
