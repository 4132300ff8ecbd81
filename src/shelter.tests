// The shelter that scenes start from, and short ways to act on it and read it.
import calls { Edit, Seen }
import test_tabs { BrowserTab, css }
import server/scenarios { TestClient }
import ./account { signed_in }
import ./animals
import ./availability { AnimalRevision, HouseholdRevision }
import ./calling { CallId }
import ./history { ShownEntry }
import ./holds { HoldId }
import ./households { Details }
import ./lines
import ./people { invited }
import ./records { AnimalId, HouseholdId, Name, Note, Phone, Profile, Reason, Species }
import ./roles { Role }
import ./standing { ShownHold }
import ./to_tell { Card }

// ## The cast
// A shelter has only those that its scene needs, since a race gets through fewer orders the more
// there is to set up.

pub table Pet | label: Str | species: Species {
  biscuit     | "Biscuit"  | :dog
  mochi       | "Mochi"    | :cat
  clover      | "Clover"   | :rabbit
  pip         | "Pip"      | :bird
}

pub table Family | label: Str | phone: Str     | notes: Str {
  alvarez        | "Alvarez"  | "503-555-0101" | "Call after 1"
  brooks         | "Brooks"   | "503-555-0102" | "Call after 2"
  chen           | "Chen"     | "503-555-0103" | "Call after 3"
  diaz           | "Diaz"     | "503-555-0104" | "Call after 4"
  evans          | "Evans"    | "503-555-0105" | "Call after 5"
}

pub fn Family.details(self) -> Details {
  Details { name: Name(@label), phone: Phone(@phone), notes: Note(@notes) }
}

pub table User | role: Role {
  sam          | :staff
  kim          | :staff
  lee          | :counselor
  max          | :counselor
  supervisor   | :supervisor
}

pub type Shelter {
  pub supervisor: TestClient,
  colleagues: Map<User, TestClient> = Map(),
  animals: Map<Pet, AnimalId> = Map(),
  households: Map<Family, HouseholdId> = Map(),
}

pub fn Shelter.user(self, user: User) -> TestClient {
  if user is :supervisor { return @supervisor }
  copy (@colleagues.get(user) else panic("that colleague isn't in this scene"))
}

// Whoever enters and reads the records. That takes only staff, so it's Sam if the scene has Sam.
fn Shelter.clerk(self) -> TestClient {
  @user(if @colleagues.has(:sam) { :sam } else { :supervisor })
}

pub fn Shelter.animal(self, pet: Pet) -> AnimalId {
  copy (@animals.get(pet) else panic("that animal isn't in this scene"))
}

pub fn Shelter.household(self, family: Family) -> HouseholdId {
  copy (@households.get(family) else panic("that household isn't in this scene"))
}

// ## Where a scene can start

// Start here unless a scene needs more. There are two lines, and nothing has happened yet. Mochi's
// is in neither the order of the names nor the one in which they were entered.
pub fn open_shelter() -> Shelter {
  var shelter = empty_shelter()
  for family in [Family.alvarez, :brooks, :chen] { shelter.enter(family) }
  shelter.admit(:biscuit, [:alvarez, :brooks, :chen])
  shelter.admit(:mochi, [:alvarez, :chen, :brooks])
  shelter
}

// For what follows an offer. Lee, a counselor, has just offered Biscuit to Alvarez, who is first in
// two other lines. Brooks is free to be offered Pip. Sam is there as staff.
pub fn shelter_with_hold() -> Shelter {
  var shelter = empty_shelter([:sam, :lee])
  for family in [Family.alvarez, :brooks, :chen, :diaz] { shelter.enter(family) }
  shelter.admit(:biscuit, [:alvarez, :brooks, :chen])
  shelter.admit(:mochi, [:alvarez, :chen, :brooks])
  shelter.admit(:clover, [:alvarez, :diaz])
  shelter.admit(:pip, [:brooks])
  shelter.offer(:biscuit, :alvarez, by: :lee)
  shelter
}

// For the same hold when a scene needs no colleagues, and only short lines. Chen is free to be
// offered Mochi, and Brooks to be offered Pip.
pub fn small_shelter_with_hold() -> Shelter {
  var shelter = empty_shelter()
  for pet in [Pet.biscuit, :mochi, :pip] { shelter.admit(pet) }
  shelter.enter(:alvarez, [:biscuit, :mochi])
  shelter.enter(:brooks, [:biscuit, :pip])
  shelter.enter(:chen, [:mochi])
  shelter.offer(:biscuit, :alvarez)
  shelter
}

// For To tell. Alvarez has just adopted Biscuit, so Diaz, Brooks and Chen are owed news, in that
// order. Brooks holds Clover. Sam and Kim are there to phone.
pub fn shelter_with_news() -> Shelter {
  var shelter = empty_shelter([:sam, :kim])
  for family in Family.all { shelter.enter(family) }
  shelter.admit(:biscuit, [:alvarez, :diaz, :brooks, :chen])
  shelter.admit(:clover, [:brooks, :evans, :chen])
  shelter.admit(:mochi, [:evans, :chen])
  shelter.offer(:clover, :brooks)
  shelter.offer(:biscuit, :alvarez)
  shelter.adopt(:biscuit)
  shelter
}

fn empty_shelter(colleagues: [User] = []) -> Shelter {
  var shelter = Shelter { supervisor: signed_in("admin") }
  for user in colleagues { shelter.invite(user) }
  shelter
}

// ## Acting

pub fn Shelter.invite(edit self, user: User) { @colleagues[user] = invited(user.name, user.role).0 }

pub fn Shelter.admit(edit self, pet: Pet, line: [Family] = []) {
  @animals[pet] = add_animal(@clerk(), Name(pet.label), pet.species)
  for family in line { @join(pet, family) }
}

pub fn Shelter.enter(edit self, family: Family, wanted: [Pet] = []) {
  adding = Server.households.add(family.details(), wanted.map(pet => @animal(pet)))
  @households[family] = @clerk().send(adding)
}

pub fn Shelter.join(self, pet: Pet, family: Family) {
  @clerk().send(Server.lines.join(@animal(pet), @household(family)))
}

pub fn Shelter.take_off(self, pet: Pet, family: Family) {
  line = @clerk().send(Server.lines.for_animal(@animal(pet)))
  place = line.first_where(it => it.household.id == @household(family)) else panic("it isn't there")
  @clerk().send(Server.lines.leave(place.id))
}

pub fn Shelter.pause(self, pet: Pet, reason: Reason = "Ill") {
  @clerk().send(Server.availability.pause(seen_animal(@clerk(), @animal(pet)), reason))
}

pub fn Shelter.mark_gone(self, pet: Pet, reason: Reason = "Reclaimed") {
  @clerk().send(Server.availability.mark_gone(@animal(pet), reason))
}

pub fn Shelter.offer(self, pet: Pet, family: Family, by: User = :supervisor) {
  _ = @user(by).send(Server.holds.offer(@animal(pet), @household(family)))
}

pub fn Shelter.pass(self, pet: Pet, by: User = :supervisor) {
  @user(by).send(Server.holds.pass(@hold_on(pet)))
}

pub fn Shelter.adopt(self, pet: Pet, by: User = :supervisor) {
  @user(by).send(Server.holds.adopt(@hold_on(pet)))
}

pub fn Shelter.take_card(self, family: Family, by: User) -> CallId {
  @user(by).send(Server.calling.take_card(@household(family)))
}

// ## Reading

pub fn Shelter.line(self, pet: Pet) -> List<Text> { line_of(@clerk(), @animal(pet)) }

// An animal's line, with a word after each household that isn't just waiting.
pub fn Shelter.turns(self, pet: Pet) -> List<Text> {
  @clerk().send(Server.lines.for_animal(@animal(pet))).map(place => match place.turn {
    :holding(_) => "{place.household.name} holds"
    :busy(_) => "{place.household.name} busy"
    :next => "{place.household.name} next"
    :waiting => place.household.name
  })
}

pub fn Shelter.places(self, family: Family) -> List<Text> {
  places_of(@clerk(), @household(family))
}

pub fn Shelter.hold_on(self, pet: Pet) -> HoldId { hold_on(@clerk(), @animal(pet)) }

pub fn Shelter.shown_hold(self, pet: Pet) -> ShownHold {
  standing = @clerk().send(Server.animals.file(@animal(pet))).standing
  :on_hold(hold) = standing else panic("that animal isn't on hold")
  hold
}

pub fn Shelter.holds(self) -> List<Text> {
  @clerk().send(Server.animals.list()).filter_map(file => {
    :on_hold(hold) = file.standing else return none
    some(Text("{hold.household.name} holds {hold.animal.name}"))
  })
}

pub fn Shelter.history(self, family: Family) -> List<ShownEntry> {
  @clerk().send(Server.history.of_household(@household(family)))
}

pub fn Shelter.cards(self) -> List<Card> { @clerk().send(Server.to_tell.cards()) }
pub fn Shelter.to_tell(self) -> List<Text> { @cards().map(card => card.household.name) }
pub fn Shelter.count_to_tell(self) -> Int { @clerk().send(Server.to_tell.count()) }

pub fn Shelter.card(self, family: Family) -> Card {
  @cards().first_where(it => it.household.id == @household(family)) else panic("it has no card")
}

pub fn Shelter.news(self, family: Family) -> List<Text> {
  @card(family).news.map(it => it.animal.name)
}

// What a household's history says of how its news was settled, oldest first.
pub fn Shelter.settled(self, family: Family) -> List<Text> {
  @history(family).reversed().filter_map(entry => {
    :news_settled(how) = entry.event else return none
    some(Text("{try entry.animal?.name} {how.name} by {entry.author}"))
  })
}

// ## By id, for any record and any user

pub fn add_animal(staff: TestClient, name: Name, species: Species = :dog) -> AnimalId {
  staff.send(Server.animals.add(Profile { name, species }))
}

pub fn add_household(staff: TestClient, name: Name, phone: Phone = "503-555-0100") -> HouseholdId {
  staff.send(Server.households.add(Details { name, phone }, []))
}

// Saves these details over whatever is saved now.
pub fn edit_household(staff: TestClient, id: HouseholdId, details: Details) {
  saved = staff.send(Server.households.file(id)).details
  _ = staff.send(Server.households.update(id, Edit.of(saved, details)))
}

// What a screen that was opened just now would send with a decision.
pub fn seen_animal(staff: TestClient, id: AnimalId) -> Seen<AnimalRevision> {
  Seen.of(staff.send(Server.animals.file(id)).revision)
}

pub fn seen_household(staff: TestClient, id: HouseholdId) -> Seen<HouseholdRevision> {
  Seen.of(staff.send(Server.households.file(id)).revision)
}

pub fn line_of(staff: TestClient, animal: AnimalId) -> List<Text> {
  staff.send(Server.lines.for_animal(animal)).map(place => place.household.name)
}

// Each is an animal and the household's position in its line, such as "Mochi 2".
pub fn places_of(staff: TestClient, household: HouseholdId) -> List<Text> {
  staff.send(Server.lines.for_household(household)).map(it => "{it.animal.name} {it.position}")
}

pub fn hold_on(staff: TestClient, animal: AnimalId) -> HoldId {
  for place in staff.send(Server.lines.for_animal(animal)) {
    if place.turn is :holding(id) { return id }
  }

  panic("that animal isn't on hold")
}

// ## Reading the page

// Each animal in a part of the board, followed by the household that its card names.
pub fn names_in(tab: BrowserTab, group: Str) -> List<Text> { tab.texts(css("#{group} .name")) }

pub fn on_card(tab: BrowserTab, household: HouseholdId, part: Str) -> List<Text> {
  tab.texts(css("#card-{household} {part}"))
}
