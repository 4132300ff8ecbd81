import calls { Edit }
import tasks
import test_tabs { BrowserTab, css }
import server/scenarios { TestClient, becomes_true, kill, start, wait }
import ./account { signed_in }
import ./animals
import ./availability
import ./calling
import ./households { Details }
import ./lines
import ./main { play }
import ./people { invited }
import ./records { HouseholdId, Name, Plan }
import ./shelter { add_animal, add_household, hold_on, seen_animal }
import ./stalls
import ./standing { ShownHold }
import ./to_tell

with scenarios, test_tabs

// Lee and Max are counselors, and Sam is staff. `hold` is Alvarez's, on Biscuit.
data Tuesday {
  supervisor: TestClient,
  lee: TestClient,
  max: TestClient,
  sam: TestClient,
  biscuit: AnimalId,
  mochi: AnimalId,
  clover: AnimalId,
  pip: AnimalId,
  alvarez: HouseholdId,
  brooks: HouseholdId,
  chen: HouseholdId,
  hold: HoldId,
}

// Biscuit's line is Alvarez, Brooks, Chen. Mochi's is Alvarez, Chen. Clover's is Alvarez, Diaz, and
// Pip's is Brooks. Lee offered Biscuit on Monday at 9:00, and they met today at 10:00. It's 10:30.
fn open_tuesday() -> Tuesday {
  (supervisor, sam) = (signed_in("admin"), invited("sam").0)
  (lee, max) = (invited("lee", :counselor).0, invited("max", :counselor).0)
  (biscuit, mochi) = (add_animal(sam, "Biscuit"), add_animal(sam, "Mochi", :cat))
  (clover, pip) = (add_animal(sam, "Clover", :rabbit), add_animal(sam, "Pip", :bird))
  alvarez = add_household(sam, "Alvarez", "503-555-0101")
  brooks = add_household(sam, "Brooks", "503-555-0102")
  chen = add_household(sam, "Chen", "503-555-0103")
  diaz = add_household(sam, "Diaz", "503-555-0104")
  for household in [alvarez, brooks, chen] { sam.send(Server.lines.join(biscuit, household)) }
  for household in [alvarez, chen] { sam.send(Server.lines.join(mochi, household)) }
  for household in [alvarez, diaz] { sam.send(Server.lines.join(clover, household)) }
  sam.send(Server.lines.join(pip, brooks))
  _ = lee.send(Server.holds.offer(biscuit, alvarez))
  hold = hold_on(lee, biscuit)
  _ = lee.send(Server.stalls.set_plan(hold, Edit.of(Plan {}, Plan { meeting: Clock.now() + 25h })))
  wait(25h + 30m)
  Tuesday { supervisor, lee, max, sam, biscuit, mochi, clover, pip, alvarez, brooks, chen, hold }
}

fn Tuesday.switch_to(self, animal: AnimalId) {
  @max.send(Server.switching.switch_hold(@hold, animal, "Fell for the cat"))
}

fn Tuesday.pause(self, animal: AnimalId) {
  @sam.send(Server.availability.pause(seen_animal(@sam, animal), "Ill"))
}

fn Tuesday.line(self, animal: AnimalId) -> List<Text> {
  @sam.send(Server.lines.for_animal(animal)).map(place => place.household.name)
}

fn Tuesday.places(self, household: HouseholdId) -> List<Text> {
  @sam.send(Server.lines.for_household(household)).map(it => "{it.animal.name} {it.position}")
}

fn Tuesday.shown_hold(self, animal: AnimalId) -> ShownHold {
  :on_hold(hold) = @sam.send(Server.animals.file(animal)).standing else panic("it isn't on hold")
  hold
}

// What the call board says of Biscuit, Mochi and Clover.
fn Tuesday.board(self) -> List<Text> {
  @sam.send(Server.animals.list())[..3].map(file => match file.standing {
    :on_hold(hold) => "{hold.household.name} holds"
    :to_call(call) => "call {call.household.name}"
    else => "nobody"
  })
}

// Oldest first.
fn latest(count: Size, entries: [history.ShownEntry]) -> List<(Text, records.Event, Text, Text)> {
  entries[..count].reversed().map(it => (it.author, it.event, it.animal?.name else "", it.note))
}

fn Tuesday.history(self) -> List<history.ShownEntry> {
  @sam.send(Server.history.of_household(@alvarez))
}

// Every animal's standing, line and history, and the record of skips.
fn Tuesday.everything(
  self,
) -> (
  List<(animals.AnimalFile, List<lines.ListedPlace>, List<history.ShownEntry>)>,
  List<skips.ShownSkip>,
) {
  files = [@biscuit, @mochi, @clover, @pip].map(
    id => (
      @sam.send(Server.animals.file(id)),
      @sam.send(Server.lines.for_animal(id)),
      @sam.send(Server.history.of_animal(id)),
    )
  )

  (files, @supervisor.send(Server.skips.list()))
}

fn Tuesday.expect_refusal(self, seen: HoldId, animal: AnimalId, why: Str) {
  before = @everything()
  expect @max.send(Server.switching.switch_hold(seen, animal, "A note")) fails e
    and e.message == why
  expect @everything() == before
}

const has_ended = "That hold has already ended, so nothing was recorded."

test "a switch gives up one animal and holds the other afresh, and a restart loses none of it" {
  play(() => {
    day = open_tuesday()
    asked = Clock.now().ms()  // A change's time is in whole milliseconds.
    day.switch_to(day.mochi)
    answered = Clock.now().ms()
    if each(false, true) {
      kill()
      start([])
    }

    hold = day.shown_hold(day.mochi)
    expect hold.counselor == "max" and hold.plan == Plan {}
    expect asked <= hold.offered.ms() <= answered and hold.due == hold.offered + 48h
    expect day.board() == ["call Brooks", "Alvarez holds", "call Diaz"]
    expect day.line(day.biscuit) == ["Brooks", "Chen"]
    expect day.line(day.mochi) == ["Alvarez", "Chen"]
    expect day.line(day.clover) == ["Alvarez", "Diaz"]
  })
}

test "the history shows a pass and then an offer, and only the new hold can be settled" {
  play(() => {
    day = open_tuesday()
    earlier = day.history().size
    day.switch_to(day.mochi)
    entries = latest(2, day.history())
    expect day.history().size == earlier + 2
    expect entries
      == [("max", :passed, "Biscuit", "Fell for the cat"), ("max", :offered, "Mochi", "")]
    expect latest(1, day.sam.send(Server.history.of_animal(day.biscuit))) == entries[..1]
    expect latest(1, day.sam.send(Server.history.of_animal(day.mochi))) == entries[1..]

    day.expect_refusal(day.hold, day.mochi, has_ended)
    expect day.lee.send(Server.holds.adopt(day.hold)) fails e and e.message == has_ended
    day.lee.send(Server.holds.adopt(hold_on(day.lee, day.mochi)))
    expect day.sam.send(Server.to_tell.cards()).map(card => card.household.name) == ["Chen"]
  })
}

table Mishap | refusal: Str {
  held       | "Mochi is already on hold for Chen."
  paused     | "Meetings with Mochi are paused."
  adopted    | "Mochi has been adopted."
  gone       | "Mochi is no longer at the shelter."
  taken_off  | "Alvarez isn't in Mochi's line."
}

fn Tuesday.befall_mochi(self, mishap: Mishap) {
  match mishap {
    :held => _ = @lee.send(Server.holds.offer(@mochi, @chen))
    :paused => @pause(@mochi)
    :adopted => {
      _ = @lee.send(Server.holds.offer(@mochi, @chen))
      @lee.send(Server.holds.adopt(hold_on(@lee, @mochi)))
    }
    :gone => @sam.send(Server.availability.mark_gone(@mochi, "Reclaimed"))
    :taken_off => @sam.send(Server.lines.leave(@sam.send(Server.lines.for_animal(@mochi))[0].id))
  }
}

test "a switch to an animal that can't be had says why, and changes nothing" {
  play(() => {
    (day, mishap) = (open_tuesday(), each(Mishap.all))
    day.befall_mochi(mishap)
    day.expect_refusal(day.hold, day.mochi, mishap.refusal)
    hold = day.shown_hold(day.biscuit)
    expect hold.id == day.hold and hold.counselor == "lee" and hold.plan.meeting is not none
  })
}

test "a switch is refused to staff, to a line that the household isn't in, and to its own animal" {
  play(() => {
    day = open_tuesday()
    expect day.sam.send(Server.switching.switch_hold(day.hold, day.mochi)) fails e
      and e.kind is :forbidden
    day.expect_refusal(day.hold, day.pip, "Alvarez isn't in Pip's line.")
    day.expect_refusal(day.hold, day.biscuit, "Biscuit is already on hold for Alvarez.")
    day.expect_refusal(day.hold, "nothing", "There's no such animal.")
  })
}

test "a screen that's out of date doesn't switch a later hold, even the same household's" {
  play(() => {
    day = open_tuesday()
    keeps_place = each(true, false)
    plan = calls.Seen.of(day.shown_hold(day.biscuit).plan)
    day.supervisor.send(Server.stalls.end_hold(day.hold, plan, keeps_place, "No answer"))
    _ = day.lee.send(
      Server.holds.offer(day.biscuit, if keeps_place { day.alvarez } else { day.brooks })
    )
    day.expect_refusal(day.hold, if keeps_place { day.mochi } else { day.pip }, has_ended)
  })
}

test "a switch doesn't jump the line" {
  play(() => {
    day = open_tuesday()
    day.sam.send(Server.lines.join(day.pip, day.alvarez))
    day.expect_refusal(
      day.hold,
      day.pip,
      "Brooks is ahead of Alvarez for Pip, and is next to call.",
    )
  })
}

test "a switch records a skip for a busy household that's ahead, and for nobody behind" {
  play(() => {
    day = open_tuesday()
    otto = add_animal(day.sam, "Otto")
    _ = day.lee.send(Server.holds.offer(day.pip, day.brooks))
    _ = day.lee.send(Server.holds.offer(day.mochi, day.chen))
    for household in [day.brooks, day.alvarez, day.chen] {
      day.sam.send(Server.lines.join(otto, household))
    }

    day.switch_to(otto)
    expect day.line(otto) == ["Brooks", "Alvarez", "Chen"]
    expect day.supervisor.send(Server.skips.list()).map(it => {
      who = "{it.household.name}, No. {it.position} for {it.animal.name}"
      Text("{who}, holding {it.considering.name}: to {it.offered_to.name} by {it.counselor}")
    })
      == [
        "Brooks, No. 1 for Otto, holding Pip: to Alvarez by max",
        "Alvarez, No. 1 for Mochi, holding Biscuit: to Chen by lee",
      ]
  })
}

// Returns whether Max's switch to Mochi was the one that was accepted.
fn Tuesday.race(self, lee_switches: Bool) -> Bool {
  statuses = simulate(only: [], () => tasks.map_index(2, i => {
    if i == 0 {
      return @max.post_call(Server.switching.switch_hold(@hold, @mochi)).status()
    }

    if lee_switches {
      return @lee.post_call(Server.switching.switch_hold(@hold, @clover)).status()
    }

    @lee.post_call(Server.holds.offer(@mochi, @chen)).status()
  }))

  expect statuses.sorted() == [200, 400]
  statuses[0] == 200
}

test "when a switch races with an offer of the same animal, just one is accepted" {
  play(() => {
    day = open_tuesday()
    if day.race(false) {
      expect day.board() == ["call Brooks", "Alvarez holds", "call Diaz"]
    } else {
      expect day.board() == ["Alvarez holds", "Chen holds", "call Diaz"]
    }
  })
}

test "when two switches of one hold race, just one is accepted" {
  play(() => {
    day = open_tuesday()
    if day.race(true) {
      expect day.board() == ["call Brooks", "Alvarez holds", "call Diaz"]
    } else {
      expect day.board() == ["call Brooks", "call Chen", "Alvarez holds"]
    }

    expect day.places(day.alvarez) == ["Mochi 1", "Clover 1"]
  })
}

type Rival = offer | pause | mark_gone | adopt

// With so little to set up, this race gets through more orders than those above.
test "when a switch races with a step that rules it out, just one succeeds" {
  play(() => {
    (rival, staff) = (each(Rival.all), signed_in("admin"))
    (biscuit, mochi) = (add_animal(staff, "Biscuit"), add_animal(staff, "Mochi"))
    details = Details { name: "Alvarez", phone: "503-555-0101" }
    alvarez = staff.send(Server.households.add(details, [biscuit, mochi]))
    _ = staff.send(Server.holds.offer(biscuit, alvarez))
    hold = hold_on(staff, biscuit)
    chen =
      staff.send(Server.households.add(Details { name: "Chen", phone: "503-555-0103" }, [mochi]))
    seen = seen_animal(staff, mochi)
    statuses = simulate(only: [], () => tasks.map([none, some(rival)], racer => match racer {
      none => staff.post_call(Server.switching.switch_hold(hold, mochi))
      some(:offer) => staff.post_call(Server.holds.offer(mochi, chen))
      some(:pause) => staff.post_call(Server.availability.pause(seen, "Ill"))
      some(:mark_gone) => staff.post_call(Server.availability.mark_gone(mochi, "Reclaimed"))
      some(:adopt) => staff.post_call(Server.holds.adopt(hold))
    })).map(reply => reply.status())

    expect statuses.sorted() == [200, 400]
    expect match staff.send(Server.households.file(alvarez)).search {
      :considering(held) => held.animal.id == if statuses[0] == 200 { mochi } else { biscuit }
      :adopted(animal) => animal.id == biscuit and rival is :adopt and statuses[1] == 200
      else => false
    }
  })
}

test "a switch is whole or not at all through crashes, and is made once if it's sent again" {
  play(() => {
    day = open_tuesday()
    earlier = day.history().size
    same_call = day.max.with_header("idempotency-key", "first-switch")
    switching = Server.switching.switch_hold(day.hold, day.mochi)
    _ = simulate(() => same_call.post_call(switching))
    if day.history().size == earlier {
      expect day.board() == ["Alvarez holds", "call Chen", "call Diaz"]
    } else {
      expect day.board() == ["call Brooks", "Alvarez holds", "call Diaz"]
    }

    same_call.send(switching)
    expect day.board() == ["call Brooks", "Alvarez holds", "call Diaz"]
    expect day.history().size == earlier + 2
  })
}

test "a switch leaves the household's news and its call alone, and makes no news" {
  play(() => {
    day = open_tuesday()
    day.sam.send(Server.availability.mark_gone(day.clover, "Reclaimed"))
    call = day.sam.send(Server.calling.take_card(day.alvarez))
    day.switch_to(day.mochi)
    cards = day.sam.send(Server.to_tell.cards())
    expect cards.map(card => card.household.name) == ["Alvarez", "Diaz"]
    for card in cards { expect card.news.map(item => item.animal.name) == ["Clover"] }
    expect cards[0].call?.id == call and cards[0].call?.caller == "sam"
    expect cards[0].places.map(place => (place.animal.name, place.is_held)) == [("Mochi", true)]
    expect to_tell.on_card(day.sam.open_tab("/to-tell"), day.alvarez, ".places li")
      == ["Holds Mochi (No. 1 in line)"]
  })
}

fn Tuesday.choices(self, household: HouseholdId) -> List<(Text, Text?)> {
  @max.send(Server.switching.choices(household)).map(it => (Text(it.profile.name), it.behind))
}

test "the choices are the household's other animals that are ready and not on hold" {
  play(() => {
    day = open_tuesday()
    expect day.choices(day.alvarez) == [("Clover", none), ("Mochi", none)]
    day.befall_mochi(each(Mishap.all))
    expect day.choices(day.alvarez) == [("Clover", none)]
    expect day.sam.send(Server.switching.choices(day.alvarez)) fails e and e.kind is :forbidden
  })
}

test "the choices are in order of name, whatever its case or accents, and say who is ahead" {
  play(() => {
    day = open_tuesday()
    for name in ["Éclair", "bean"] {
      day.sam.send(Server.lines.join(add_animal(day.sam, Name(name)), day.alvarez))
    }

    day.sam.send(Server.lines.join(day.pip, day.alvarez))
    expect day.choices(day.alvarez)
      == [("bean", none), ("Clover", none), ("Éclair", none), ("Mochi", none), ("Pip", "Brooks")]
  })
}

// ## The dialog

fn listed(tab: BrowserTab) -> List<Text> { tab.texts(css(".choices label")) }

// Each animal in a part of the board, followed by the household that its card names.
fn names_in(tab: BrowserTab, group: Str) -> List<Text> { tab.texts(css("#{group} .name")) }

test "a counselor switches a hold, and a supervisor switches it again" {
  play(() => {
    day = open_tuesday()
    tab = day.max.open_tab("/")
    tab.click("Switch from Biscuit")
    expect listed(tab) == ["Clover (Rabbit)", "Mochi (Cat)"]
    tab.click("Mochi (Cat)")
    tab.type("Note (optional)", "Fell for the cat")
    tab.click("Switch the hold")
    expect names_in(tab, "on-hold") == ["Mochi", "Alvarez"]
    expect tab.has_text(css("#on-hold"), "Offered by max") and tab.count(css(".meeting")) == 0
    expect tab.is_visible("Answer due Thu, Mar 4, 10:30 AM")
    expect names_in(tab, "to-call") == ["Biscuit", "Brooks", "Clover", "Diaz", "Pip", "Brooks"]

    file = day.supervisor.open_tab("/households/{day.alvarez}")
    expect file.texts(css(".history p"))[..3]
      == ["Mochi · Offered a meeting", "Biscuit · Passed", "“Fell for the cat”"]
    file.click("Switch from Mochi")
    expect listed(file) == ["Clover (Rabbit)"]
    file.click("Clover (Rabbit)")
    file.click("Switch the hold")
    expect day.places(day.alvarez) == ["Clover 1"]
    expect day.board() == ["call Brooks", "call Chen", "Alvarez holds"]
  })
}

test "there's Switch wherever there's Pass, and staff see neither" {
  play(() => {
    day = open_tuesday()
    wait(48h)
    for path in ["/", "/animals/{day.biscuit}", "/households/{day.alvarez}"] {
      expect day.max.open_tab(path).is_visible("Switch from Biscuit")
      tab = day.sam.open_tab(path)
      expect tab.has_text(css("main"), "Offered by lee") and not tab.screen().contains("Switch")
    }

    oversight = day.supervisor.open_tab("/oversight")
    oversight.click("Switch from Biscuit")
    expect listed(oversight) == ["Clover (Rabbit)", "Mochi (Cat)"]
  })
}

test "a dialog that a colleague has overtaken keeps its list, and says why it's refused" {
  play(() => {
    (day, mishap) = (open_tuesday(), each(Mishap.all))
    tab = day.max.open_tab("/")
    tab.click("Switch from Biscuit")
    day.befall_mochi(mishap)
    wait(5s)
    tab.click("Mochi (Cat)")
    tab.click("Switch the hold")
    expect tab.is_visible(mishap.refusal)

    tab.click("Cancel")
    tab.click("Switch from Biscuit")
    expect listed(tab) == ["Clover (Rabbit)"]
    day.lee.send(Server.holds.pass(day.hold))
    wait(5s)
    tab.click("Clover (Rabbit)")
    tab.click("Switch the hold")
    expect tab.is_visible(has_ended)
  })
}

test "the dialog says when there's no animal to switch to, and who is ahead for one" {
  play(() => {
    day = open_tuesday()
    for animal in [day.mochi, day.clover] { day.pause(animal) }
    tab = day.max.open_tab("/")
    tab.click("Switch from Biscuit")
    expect tab.is_visible("There's no animal to switch to.") and listed(tab).is_empty()
    expect not tab.is_visible("Switch the hold")

    tab.click("Close")
    day.sam.send(Server.lines.join(day.pip, day.alvarez))
    tab.click("Switch from Biscuit")
    expect tab.has_text(css(".choices label"), "Pip (Bird)")
    expect tab.is_visible("Brooks is ahead in line, and is next to call.")
    expect tab.is_disabled(css(".choices input")) and not tab.is_visible("Switch the hold")
  })
}

test "nothing is switched until an animal is picked, and a lost reply brings no complaint" {
  play(() => {
    day = open_tuesday()
    tab = day.max.open_tab("/")
    tab.click("Switch from Biscuit")
    tab.click("Switch the hold")
    expect tab.count(css(".field-error")) == 1 and day.shown_hold(day.biscuit).id == day.hold

    tab.click("Mochi (Cat)")
    tab.set_network(each(:lost_request(1), :lost_reply(1)), only: "/_calls/switching/switch_hold")
    tab.click("Switch the hold")
    expect becomes_true(45s, () => not tab.is_visible("Switch the hold"))
    expect names_in(tab, "on-hold") == ["Mochi", "Alvarez"]
  })
}
