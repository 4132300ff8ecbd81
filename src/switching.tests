import calls { Edit }
import tasks
import test_tabs { BrowserTab, css }
import server/scenarios { becomes_true, kill, start, wait }
import ./account { signed_in }
import ./animals
import ./availability
import ./history
import ./households { Details }
import ./lines
import ./main { play }
import ./records { Name, Plan }
import ./shelter {
  Family, Pet, Shelter, add_animal, hold_on, line_of, names_in, on_card, seen_animal,
  shelter_with_hold,
}
import ./stalls

with scenarios, test_tabs

// Lee offered Biscuit to Alvarez on Monday at 9:00, and they met today at 10:00. It's 10:30, and
// Max is on duty, so a switch's hold differs in every part from the one that this returns.
fn after_the_meeting() -> (Shelter, HoldId) {
  var shelter = shelter_with_hold()
  shelter.invite(:max)
  hold = shelter.hold_on(:biscuit)
  planning = Edit.of(Plan {}, Plan { meeting: Clock.now() + 25h })
  _ = shelter.user(:lee).send(Server.stalls.set_plan(hold, planning))
  wait(25h + 30m)
  (shelter, hold)
}

fn switch_to(shelter: Shelter, seen: HoldId, animal: AnimalId) {
  shelter.user(:max).send(Server.switching.switch_hold(seen, animal, "Fell for the cat"))
}

// What the call board says of Biscuit, Mochi and Clover.
fn board(shelter: Shelter) -> List<Text> {
  shelter.user(:sam).send(Server.animals.list())[..3].map(file => match file.standing {
    :on_hold(hold) => "{hold.household.name} holds"
    :to_call(offer) => "call {offer.household.name}"
    else => "nobody"
  })
}

// Oldest first.
fn latest(count: Size, entries: [history.ShownEntry]) -> List<(Text, records.Event, Text, Text)> {
  entries[..count].reversed().map(it => (it.author, it.event, it.animal?.name else "", it.note))
}

// Every animal's standing, line and history, and the record of skips.
fn everything(
  shelter: Shelter,
) -> (
  List<(animals.AnimalFile, List<lines.ListedPlace>, List<history.ShownEntry>)>,
  List<skips.ShownSkip>,
) {
  sam = shelter.user(:sam)
  files = [Pet.biscuit, :mochi, :clover, :pip].map(pet => {
    id = shelter.animal(pet)
    (
      sam.send(Server.animals.file(id)),
      sam.send(Server.lines.for_animal(id)),
      sam.send(Server.history.of_animal(id)),
    )
  })

  (files, shelter.supervisor.send(Server.skips.list()))
}

fn expect_refusal(shelter: Shelter, seen: HoldId, animal: AnimalId, why: Str) {
  before = everything(shelter)
  expect shelter.user(:max).send(Server.switching.switch_hold(seen, animal, "A note")) fails e
    and e.message == why
  expect everything(shelter) == before
}

const has_ended = "That hold has already ended, so nothing was recorded."

test "a switch gives up one animal and holds the other afresh, and a restart loses none of it" {
  play(() => {
    (shelter, hold) = after_the_meeting()
    asked = Clock.now().ms()  // A change's time is in whole milliseconds.
    switch_to(shelter, hold, shelter.animal(:mochi))
    answered = Clock.now().ms()
    if each(false, true) {
      kill()
      start([])
    }

    made = shelter.shown_hold(:mochi)
    expect made.counselor == "max" and made.plan == Plan {}
    expect asked <= made.offered.ms() <= answered and made.due == made.offered + 48h
    expect board(shelter) == ["call Brooks", "Alvarez holds", "call Diaz"]
    expect shelter.line(:biscuit) == ["Brooks", "Chen"]
    expect shelter.line(:mochi) == ["Alvarez", "Chen", "Brooks"]
    expect shelter.line(:clover) == ["Alvarez", "Diaz"]
  })
}

test "the history shows a pass and then an offer, and only the new hold can be settled" {
  play(() => {
    (shelter, hold) = after_the_meeting()
    earlier = shelter.history(:alvarez).size
    switch_to(shelter, hold, shelter.animal(:mochi))
    entries = latest(2, shelter.history(:alvarez))
    expect shelter.history(:alvarez).size == earlier + 2
    expect entries
      == [("max", :passed, "Biscuit", "Fell for the cat"), ("max", :offered, "Mochi", "")]
    expect latest(1, shelter.user(:sam).send(Server.history.of_animal(shelter.animal(:biscuit))))
      == entries[..1]
    expect latest(1, shelter.user(:sam).send(Server.history.of_animal(shelter.animal(:mochi))))
      == entries[1..]

    expect_refusal(shelter, hold, shelter.animal(:mochi), has_ended)
    expect shelter.user(:lee).send(Server.holds.adopt(hold)) fails e and e.message == has_ended
    shelter.adopt(:mochi, by: :lee)
    expect shelter.to_tell() == ["Chen", "Brooks"]
  })
}

table Mishap | refusal: Str {
  held       | "Mochi is already on hold for Chen."
  paused     | "Meetings with Mochi are paused."
  adopted    | "Mochi has been adopted."
  gone       | "Mochi is no longer at the shelter."
  taken_off  | "Alvarez isn't in Mochi's line."
}

fn befall_mochi(shelter: Shelter, mishap: Mishap) {
  match mishap {
    :held => shelter.offer(:mochi, :chen, by: :lee)
    :paused => shelter.pause(:mochi)
    :adopted => {
      shelter.offer(:mochi, :chen, by: :lee)
      shelter.adopt(:mochi, by: :lee)
    }
    :gone => shelter.mark_gone(:mochi)
    :taken_off => shelter.take_off(:mochi, :alvarez)
  }
}

test "a switch to an animal that can't be had says why, and changes nothing" {
  play(() => {
    ((shelter, hold), mishap) = (after_the_meeting(), each(Mishap.all))
    befall_mochi(shelter, mishap)
    expect_refusal(shelter, hold, shelter.animal(:mochi), mishap.refusal)
    kept = shelter.shown_hold(:biscuit)
    expect kept.id == hold and kept.counselor == "lee" and kept.plan.meeting is not none
  })
}

test "a switch is refused to staff, to a line that the household isn't in, and to its own animal" {
  play(() => {
    (shelter, hold) = after_the_meeting()
    expect shelter.user(:sam)
        .send(Server.switching.switch_hold(hold, shelter.animal(:mochi))) fails e
      and e.kind is :forbidden
    expect_refusal(shelter, hold, shelter.animal(:pip), "Alvarez isn't in Pip's line.")
    expect_refusal(
      shelter,
      hold,
      shelter.animal(:biscuit),
      "Biscuit is already on hold for Alvarez.",
    )
    expect_refusal(shelter, hold, "nothing", "There's no such animal.")
  })
}

test "a screen that's out of date doesn't switch a later hold, even the same household's" {
  play(() => {
    (shelter, hold) = after_the_meeting()
    keeps_place = each(true, false)
    plan = calls.Seen.of(shelter.shown_hold(:biscuit).plan)
    shelter.supervisor.send(Server.stalls.end_hold(hold, plan, keeps_place, "No answer"))
    shelter.offer(:biscuit, if keeps_place { :alvarez } else { :brooks }, by: :lee)
    expect_refusal(
      shelter,
      hold,
      shelter.animal(if keeps_place { :mochi } else { :pip }),
      has_ended,
    )
  })
}

test "a switch doesn't jump the line" {
  play(() => {
    (shelter, hold) = after_the_meeting()
    shelter.join(:pip, :alvarez)
    expect_refusal(
      shelter,
      hold,
      shelter.animal(:pip),
      "Brooks is ahead of Alvarez for Pip, and is next to call.",
    )
  })
}

test "a switch records a skip for a busy household that's ahead, and for nobody behind" {
  play(() => {
    (shelter, hold) = after_the_meeting()
    otto = add_animal(shelter.user(:sam), "Otto")
    shelter.offer(:pip, :brooks, by: :lee)
    shelter.offer(:mochi, :chen, by: :lee)
    for family in [Family.brooks, :alvarez, :chen] {
      shelter.user(:sam).send(Server.lines.join(otto, shelter.household(family)))
    }

    switch_to(shelter, hold, otto)
    expect line_of(shelter.user(:sam), otto) == ["Brooks", "Alvarez", "Chen"]
    expect shelter.supervisor.send(Server.skips.list()).map(it => {
      who = "{it.household.name}, No. {it.position} for {it.animal.name}"
      Text("{who}, holding {it.considering.name}: to {it.offered_to.name} by {it.counselor}")
    })
      == [
        "Brooks, No. 1 for Otto, holding Pip: to Alvarez by max",
        "Alvarez, No. 1 for Mochi, holding Biscuit: to Chen by lee",
      ]
  })
}

// Returns whether Max's switch to Mochi was the one that was accepted.
fn race(shelter: Shelter, hold: HoldId, lee_switches: Bool) -> Bool {
  (lee, max) = (shelter.user(:lee), shelter.user(:max))
  (mochi, clover) = (shelter.animal(:mochi), shelter.animal(:clover))
  statuses = simulate(only: [], () => tasks.map_index(2, i => {
    if i == 0 {
      return max.post_call(Server.switching.switch_hold(hold, mochi)).status()
    }

    if lee_switches {
      return lee.post_call(Server.switching.switch_hold(hold, clover)).status()
    }

    lee.post_call(Server.holds.offer(mochi, shelter.household(:chen))).status()
  }))

  expect statuses.sorted() == [200, 400]
  statuses[0] == 200
}

test "when a switch races with an offer of the same animal, just one is accepted" {
  play(() => {
    (shelter, hold) = after_the_meeting()
    if race(shelter, hold, false) {
      expect board(shelter) == ["call Brooks", "Alvarez holds", "call Diaz"]
    } else {
      expect board(shelter) == ["Alvarez holds", "Chen holds", "call Diaz"]
    }
  })
}

test "when two switches of one hold race, just one is accepted" {
  play(() => {
    (shelter, hold) = after_the_meeting()
    if race(shelter, hold, true) {
      expect board(shelter) == ["call Brooks", "Alvarez holds", "call Diaz"]
    } else {
      expect board(shelter) == ["call Brooks", "call Chen", "Alvarez holds"]
    }

    expect shelter.places(:alvarez) == ["Mochi 1", "Clover 1"]
  })
}

type Rival = offer | pause | mark_gone | adopt

// With so little to set up, this race gets through more orders than those above.
test "when a switch races with a step that rules it out, just one succeeds" {
  play(() => {
    (rival, staff) = (each(Rival.all), signed_in("admin"))
    (biscuit, mochi) = (add_animal(staff, "Biscuit"), add_animal(staff, "Mochi"))
    details = Details { name: "Alvarez", phone: "503-555-0101" }
    alvarez = staff.send(Server.households.add(details, [biscuit, mochi]))
    _ = staff.send(Server.holds.offer(biscuit, alvarez))
    hold = hold_on(staff, biscuit)
    chen =
      staff.send(Server.households.add(Details { name: "Chen", phone: "503-555-0103" }, [mochi]))
    seen = seen_animal(staff, mochi)
    statuses = simulate(only: [], () => tasks.map([none, some(rival)], racer => match racer {
      none => staff.post_call(Server.switching.switch_hold(hold, mochi))
      some(:offer) => staff.post_call(Server.holds.offer(mochi, chen))
      some(:pause) => staff.post_call(Server.availability.pause(seen, "Ill"))
      some(:mark_gone) => staff.post_call(Server.availability.mark_gone(mochi, "Reclaimed"))
      some(:adopt) => staff.post_call(Server.holds.adopt(hold))
    })).map(reply => reply.status())

    expect statuses.sorted() == [200, 400]
    expect match staff.send(Server.households.file(alvarez)).search {
      :considering(held) => held.animal.id == if statuses[0] == 200 { mochi } else { biscuit }
      :adopted(animal) => animal.id == biscuit and rival is :adopt and statuses[1] == 200
      else => false
    }
  })
}

test "a switch is whole or not at all through crashes, and is made once if it's sent again" {
  play(() => {
    (shelter, hold) = after_the_meeting()
    earlier = shelter.history(:alvarez).size
    same_call = shelter.user(:max).with_header("idempotency-key", "first-switch")
    switching = Server.switching.switch_hold(hold, shelter.animal(:mochi))
    _ = simulate(() => same_call.post_call(switching))
    if shelter.history(:alvarez).size == earlier {
      expect board(shelter) == ["Alvarez holds", "call Chen", "call Diaz"]
    } else {
      expect board(shelter) == ["call Brooks", "Alvarez holds", "call Diaz"]
    }

    same_call.send(switching)
    expect board(shelter) == ["call Brooks", "Alvarez holds", "call Diaz"]
    expect shelter.history(:alvarez).size == earlier + 2
  })
}

test "a switch leaves the household's news and its call alone, and makes no news" {
  play(() => {
    (shelter, hold) = after_the_meeting()
    shelter.mark_gone(:clover)
    call = shelter.take_card(:alvarez, by: :sam)
    switch_to(shelter, hold, shelter.animal(:mochi))
    cards = shelter.cards()
    expect cards.map(card => card.household.name) == ["Alvarez", "Diaz"]
    for card in cards { expect card.news.map(item => item.animal.name) == ["Clover"] }
    expect cards[0].call?.id == call and cards[0].call?.caller == "sam"
    expect cards[0].places.map(place => (place.animal.name, place.is_held)) == [("Mochi", true)]
    expect on_card(
      shelter.user(:sam).open_tab("/to-tell"),
      shelter.household(:alvarez),
      ".places li",
    ) == ["Holds Mochi (No. 1 in line)"]
  })
}

fn choices_of(shelter: Shelter, family: Family) -> List<(Text, Text?)> {
  shelter.user(:max)
    .send(Server.switching.choices(shelter.household(family)))
    .map(it => (Text(it.profile.name), it.behind))
}

test "the choices are the household's other animals that are ready and not on hold" {
  play(() => {
    (shelter, _) = after_the_meeting()
    expect choices_of(shelter, :alvarez) == [("Clover", none), ("Mochi", none)]
    befall_mochi(shelter, each(Mishap.all))
    expect choices_of(shelter, :alvarez) == [("Clover", none)]
    expect shelter.user(:sam).send(Server.switching.choices(shelter.household(:alvarez))) fails e
      and e.kind is :forbidden
  })
}

test "the choices are in order of name, whatever its case or accents, and say who is ahead" {
  play(() => {
    (shelter, _) = after_the_meeting()
    for name in ["Éclair", "bean"] {
      shelter.user(:sam).send(
        Server.lines.join(add_animal(shelter.user(:sam), Name(name)), shelter.household(:alvarez))
      )
    }

    shelter.join(:pip, :alvarez)
    expect choices_of(shelter, :alvarez)
      == [("bean", none), ("Clover", none), ("Éclair", none), ("Mochi", none), ("Pip", "Brooks")]
  })
}

// ## The dialog

fn listed(tab: BrowserTab) -> List<Text> { tab.texts(css(".choices label")) }

test "a counselor switches a hold, and a supervisor switches it again" {
  play(() => {
    (shelter, _) = after_the_meeting()
    tab = shelter.user(:max).open_tab("/")
    tab.click("Switch from Biscuit")
    expect listed(tab) == ["Clover (Rabbit)", "Mochi (Cat)"]
    tab.click("Mochi (Cat)")
    tab.type("Note (optional)", "Fell for the cat")
    tab.click("Switch the hold")
    expect names_in(tab, "on-hold") == ["Mochi", "Alvarez"]
    expect tab.has_text(css("#on-hold"), "Offered by max") and tab.count(css(".meeting")) == 0
    expect tab.is_visible("Answer due Thu, Mar 4, 10:30 AM")
    expect names_in(tab, "to-call") == ["Biscuit", "Brooks", "Clover", "Diaz", "Pip", "Brooks"]

    file = shelter.supervisor.open_tab("/households/{shelter.household(:alvarez)}")
    expect file.texts(css(".history p"))[..3]
      == ["Mochi · Offered a meeting", "Biscuit · Passed", "“Fell for the cat”"]
    file.click("Switch from Mochi")
    expect listed(file) == ["Clover (Rabbit)"]
    file.click("Clover (Rabbit)")
    file.click("Switch the hold")
    expect shelter.places(:alvarez) == ["Clover 1"]
    expect board(shelter) == ["call Brooks", "call Chen", "Alvarez holds"]
  })
}

test "there's Switch wherever there's Pass, and staff see neither" {
  play(() => {
    (shelter, _) = after_the_meeting()
    wait(48h)
    for path in [
      "/",
      "/animals/{shelter.animal(:biscuit)}",
      "/households/{shelter.household(:alvarez)}",
    ] {
      expect shelter.user(:max).open_tab(path).is_visible("Switch from Biscuit")
      tab = shelter.user(:sam).open_tab(path)
      expect tab.has_text(css("main"), "Offered by lee") and not tab.screen().contains("Switch")
    }

    oversight = shelter.supervisor.open_tab("/oversight")
    oversight.click("Switch from Biscuit")
    expect listed(oversight) == ["Clover (Rabbit)", "Mochi (Cat)"]
  })
}

test "a dialog that a colleague has overtaken keeps its list, and says why it's refused" {
  play(() => {
    ((shelter, hold), mishap) = (after_the_meeting(), each(Mishap.all))
    tab = shelter.user(:max).open_tab("/")
    tab.click("Switch from Biscuit")
    befall_mochi(shelter, mishap)
    wait(5s)
    tab.click("Mochi (Cat)")
    tab.click("Switch the hold")
    expect tab.is_visible(mishap.refusal)

    tab.click("Cancel")
    tab.click("Switch from Biscuit")
    expect listed(tab) == ["Clover (Rabbit)"]
    shelter.user(:lee).send(Server.holds.pass(hold))
    wait(5s)
    tab.click("Clover (Rabbit)")
    tab.click("Switch the hold")
    expect tab.is_visible(has_ended)
  })
}

test "the dialog says when there's no animal to switch to, and who is ahead for one" {
  play(() => {
    (shelter, _) = after_the_meeting()
    for pet in [Pet.mochi, :clover] { shelter.pause(pet) }
    tab = shelter.user(:max).open_tab("/")
    tab.click("Switch from Biscuit")
    expect tab.is_visible("There's no animal to switch to.") and listed(tab).is_empty()
    expect not tab.is_visible("Switch the hold")

    tab.click("Close")
    shelter.join(:pip, :alvarez)
    tab.click("Switch from Biscuit")
    expect tab.has_text(css(".choices label"), "Pip (Bird)")
    expect tab.is_visible("Brooks is ahead in line, and is next to call.")
    expect tab.is_disabled(css(".choices input")) and not tab.is_visible("Switch the hold")
  })
}

test "nothing is switched until an animal is picked, and a lost reply brings no complaint" {
  play(() => {
    (shelter, hold) = after_the_meeting()
    tab = shelter.user(:max).open_tab("/")
    tab.click("Switch from Biscuit")
    tab.click("Switch the hold")
    expect tab.count(css(".field-error")) == 1 and shelter.shown_hold(:biscuit).id == hold

    tab.click("Mochi (Cat)")
    tab.set_network(each(:lost_request(1), :lost_reply(1)), only: "/_calls/switching/switch_hold")
    tab.click("Switch the hold")
    expect becomes_true(45s, () => not tab.is_visible("Switch the hold"))
    expect names_in(tab, "on-hold") == ["Mochi", "Alvarez"]
  })
}
