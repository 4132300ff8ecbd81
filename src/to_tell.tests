import test_tabs { BrowserTab, css }
import server/scenarios { TestClient, becomes_true, kill, start, wait }
import ./account { joined, signed_in }
import ./availability
import ./calling
import ./history
import ./holds
import ./households { Details }
import ./lines
import ./main { play }
import ./people { invited }
import ./records { Name, Phone }
import ./shelter { add_animal, hold_on, seen_household }
import ./skips

with scenarios, test_tabs

// The shelter that the scenes about To tell start from. Sam and Kim are staff.
pub data Monday {
  supervisor: TestClient,
  sam: TestClient,
  kim: TestClient,
  biscuit: AnimalId,
  clover: AnimalId,
  mochi: AnimalId,
  brooks: HouseholdId,
  chen: HouseholdId,
  diaz: HouseholdId,
  evans: HouseholdId,
}

// Biscuit's line was Alvarez, Diaz, Brooks, Chen, and Alvarez has just adopted it. Clover's is
// Brooks, who holds it, Evans, Chen. Mochi's is Evans, Chen.
pub fn open_monday() -> Monday {
  (supervisor, sam, kim) = (signed_in("admin"), invited("sam").0, invited("kim").0)
  biscuit = add_animal(sam, "Biscuit")
  (clover, mochi) = (add_animal(sam, "Clover", :rabbit), add_animal(sam, "Mochi", :cat))
  (alvarez, brooks) = (enter(sam, "Alvarez", 1), enter(sam, "Brooks", 2))
  (chen, diaz, evans) = (enter(sam, "Chen", 3), enter(sam, "Diaz", 4), enter(sam, "Evans", 5))
  for household in [alvarez, diaz, brooks, chen] { sam.send(Server.lines.join(biscuit, household)) }
  for household in [brooks, evans, chen] { sam.send(Server.lines.join(clover, household)) }
  for household in [evans, chen] { sam.send(Server.lines.join(mochi, household)) }
  _ = supervisor.send(Server.holds.offer(clover, brooks))
  _ = supervisor.send(Server.holds.offer(biscuit, alvarez))
  day = Monday { supervisor, sam, kim, biscuit, clover, mochi, brooks, chen, diaz, evans }
  day.adopt(biscuit)
  day
}

fn enter(staff: TestClient, name: Name, digit: Int) -> HouseholdId {
  details = Details { name, phone: Phone("503-555-010{digit}"), notes: "Call after {digit}" }
  staff.send(Server.households.add(details, []))
}

pub fn Monday.adopt(self, animal: AnimalId) {
  @supervisor.send(Server.holds.adopt(hold_on(@supervisor, animal)))
}

pub fn Monday.lose_mochi(self) {
  @kim.send(Server.availability.mark_gone(@mochi, "Reclaimed by owner"))
}

pub fn Monday.cards(self) -> List<Card> { @sam.send(Server.to_tell.cards()) }
pub fn Monday.list(self) -> List<Text> { @cards().map(it => it.household.name) }
pub fn Monday.count(self) -> Int { @sam.send(Server.to_tell.count()) }

pub fn Monday.card(self, household: HouseholdId) -> Card {
  @cards().first_where(it => it.household.id == household) else panic("it has no card")
}

pub fn Monday.news(self, household: HouseholdId) -> List<Text> {
  @card(household).news.map(it => it.animal.name)
}

pub fn Monday.places(self, household: HouseholdId) -> List<Text> {
  @sam.send(Server.lines.for_household(household)).map(it => "{it.animal.name} {it.position}")
}

// What a household's history says of how its news was settled, oldest first.
pub fn Monday.settled(self, household: HouseholdId) -> List<Text> {
  @sam.send(Server.history.of_household(household)).reversed().filter_map(entry => {
    :news_settled(how) = entry.event else return none
    some(Text("{try entry.animal?.name} {how.name} by {entry.author}"))
  })
}

test "an adoption owes news to the rest of the line, in its order, and a restart loses none" {
  play(() => {
    day = open_monday()
    kill()
    start([])
    expect day.list() == ["Diaz", "Brooks", "Chen"] and day.count() == 3
    expect day.cards().all(it => it.news.map(item => item.fate) == [:adopted])
    expect not day.sam.post_call(Server.to_tell.cards()).body.contains("Alvarez")

    newcomer = joined("mal")
    expect newcomer.send(Server.to_tell.cards()) fails e and e.kind is :forbidden
    expect newcomer.send(Server.to_tell.count()) fails e and e.kind is :forbidden
  })
}

test "an animal that leaves owes news too, and a household has one card for all of its news" {
  play(() => {
    day = open_monday()
    day.lose_mochi()
    expect day.list() == ["Diaz", "Brooks", "Chen", "Evans"] and day.count() == 4
    expect day.news(day.chen) == ["Biscuit", "Mochi"]
    expect day.card(day.chen).news.map(it => it.fate) == [:adopted, :gone("Reclaimed by owner")]
  })
}

test "a household that adopts or withdraws needs no news, even if it looks again" {
  play(() => {
    day = open_monday()
    day.adopt(day.clover)
    expect day.list() == ["Diaz", "Chen", "Evans"]
    day.kim.send(Server.availability.withdraw(seen_household(day.kim, day.chen), "Moving house"))
    for household in [day.brooks, day.chen] {
      day.sam.send(Server.availability.look_again(seen_household(day.sam, household)))
    }

    expect day.list() == ["Diaz", "Evans"] and day.count() == 2
    expect day.settled(day.brooks) == ["Biscuit no_longer_needed by Supervisor"]
    expect day.settled(day.chen)
      == ["Biscuit no_longer_needed by kim", "Clover no_longer_needed by kim"]
  })
}

pub fn on_card(tab: BrowserTab, household: HouseholdId, part: Str) -> List<Text> {
  tab.texts(css("#card-{household} {part}"))
}

test "a card has what a caller needs, and doesn't name the adopter" {
  play(() => {
    day = open_monday()
    tab = day.sam.open_tab("/")
    tab.click("To tell 3")
    expect tab.texts(css("#due h3")) == ["Diaz", "Brooks", "Chen"]
    expect tab.texts(css(".news p")) == List.filled(3, Text("Biscuit · Adopted"))
    expect not tab.screen().contains("Alvarez")
    expect on_card(tab, day.diaz, "a.phone") == ["503-555-0104"]
    expect on_card(tab, day.diaz, "> .notes") == ["Call after 4"]
    expect on_card(tab, day.diaz, ".places li") == ["In no line"]
    expect on_card(tab, day.brooks, ".places li") == ["Holds Clover (No. 1 in line)"]
    expect on_card(tab, day.chen, ".places li") == ["No. 3 for Clover", "No. 2 for Mochi"]

    wait(1m)
    day.lose_mochi()
    expect becomes_true(5s, () => tab.is_visible("To tell 4") and tab.is_visible("Evans"))
    expect on_card(tab, day.chen, ".news p") == ["Biscuit · Adopted", "Mochi · Reclaimed by owner"]
    expect on_card(tab, day.chen, ".news small")
      == ["Line closed Mon, Mar 1, 9:00 AM", "Line closed Mon, Mar 1, 9:01 AM"]
  })
}

test "To tell says when it's empty, and isn't offered to a newcomer" {
  play(() => {
    tab = signed_in("admin").open_tab("/to-tell")
    expect tab.is_visible("Nobody is waiting for news.") and tab.is_visible("To tell 0")
    outside = joined("mal").open_tab("/account")
    expect outside.is_visible("Your account") and not outside.screen().contains("To tell")
    outside.visit("/to-tell")
    expect outside.is_visible("A supervisor has to give you a role first.")
  })
}

test "the board says what a holder is owed, and whoever is next if they pass" {
  play(() => {
    day = open_monday()
    tab = day.sam.open_tab("/")
    expect tab.texts(css(".owed")) == ["Brooks is owed news of Biscuit"]
    day.sam.send(Server.lines.join(day.mochi, day.brooks))
    day.lose_mochi()
    wait(5s)
    expect tab.texts(css(".owed"))
      == ["Brooks is owed news of Biscuit and Mochi", "Evans is owed news of Mochi"]
  })
}

test "the board links to the next household's card, and a call on it doesn't stop an offer" {
  play(() => {
    day = open_monday()
    day.adopt(day.clover)
    kims = day.kim.send(Server.calling.take_card(day.evans))
    tab = invited("cy", :counselor).0.open_tab("/")
    expect tab.texts(css("#to-call .name")) == ["Mochi", "Evans"]
    tab.click("Evans is owed news of Clover")
    expect tab.texts(css(".linked h3")) == ["Evans"]

    for step in ["Call board", "Offer a meeting with Mochi", "Place the hold"] { tab.click(step) }
    expect tab.texts(css("#on-hold .name")) == ["Mochi", "Evans"]
    expect day.supervisor.send(Server.skips.list()).is_empty()
    expect day.card(day.evans).call?.id == kims
  })
}

test "To tell and a supervisor's navigation fit a phone and a tablet" {
  set_time_limit(2m)
  play(() => {
    tab = open_monday().supervisor.open_tab("/to-tell")
    for width in [360, 769, 1024, 1088] {
      tab.resize(width, 740)
      expect not tab.overflows_horizontally(css(".shell"))
      expect not tab.bounding_box("People").overlaps(tab.bounding_box("Your account"))
    }
  })
}
