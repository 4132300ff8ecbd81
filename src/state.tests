// These tests break each rule on purpose. The mutations never do, so nothing else would notice if
// one were weakened or removed.
import ./moves
import ./records { Rewrite, Rewrites, Settlement }

// The name of the rule that this change breaks, or "" if it's allowed.
fn broken_by(role: Role, change: fn(edit State)) -> Text {
  before = sample()
  var after = copy before, tx = saved_state.fake_tx("ann", Moment.epoch(), role.rank())
  change(edit after)
  saved_state.run_rules(before, after, edit tx)
  if tx.broken_rule is some(rule) { "{rule.text()}" } else { "" }
}

// Tries just one rule, on a change that an earlier one would refuse too.
fn allows(rule: fn(State, State) -> Bool, change: fn(edit State)) -> Bool {
  before = sample()
  var after = copy before
  change(edit after)
  rule(before, after)
}

// Abara, Berg and Diaz are waiting for both Biscuit and Mochi, and Abara holds Biscuit.
// Chen once adopted Rex, and isn't in a line. Kit is paused, and Otto is gone.
// Ito, Jung and Khan are being called about Otto, and Ito is owed news of Rex too.
fn sample() -> State {
  var db = State {}
  for id in ["abara", "berg", "chen", "diaz"] { enter_household(edit db, id, "503-555-0100") }

  for id in ["biscuit", "mochi"] {
    enter_animal(edit db, AnimalId(id))
    put_place(edit db, AnimalId(id), "abara", 10)
    put_place(edit db, AnimalId(id), "berg", 14)
    put_place(edit db, AnimalId(id), "diaz", 20)
  }

  put_hold(edit db, "biscuit", "abara")
  enter_animal(edit db, "kit", :paused("Too young"))
  put_place(edit db, "kit", "diaz", 1)
  enter_animal(edit db, "otto", :gone("Reclaimed"))
  enter_animal(edit db, "rex")
  mark_adopted(edit db, "rex", "chen")
  db.history.put("1", entry(:adopted))
  put_skip(edit db, "1", Skip { ..abaras_skip, animal: "rex", offered_to: "chen" })
  put_card(edit db, "ito", "ann", 0s)
  put_card(edit db, "jung", "bo", 15m - 1ms)
  put_card(edit db, "khan", "bo", 15m)
  db.news.put(("ito", "rex"), fresh_news)
  db
}

const fresh_news = News { order: "1", closed: Moment.epoch() }
const anns_call = NewsCall { id: "1", caller: "ann", taken: Moment.epoch(), animals: ["otto"] }

fn put_card(edit db: State, household: HouseholdId, caller: Str, call_age: Duration) {
  enter_household(edit db, Str(household), "503-555-0100")
  db.news.put((household, "otto"), fresh_news)
  db.news_calls.put(household, NewsCall { ..anns_call, caller, taken: Moment.epoch() - call_age })
}

fn adopt_biscuit(edit db: State) {
  moves.adopt(edit db, "biscuit") catch _ { panic("Abara holds Biscuit") }
  for household in ["berg", "diaz"] { db.news.put((HouseholdId(household), "biscuit"), fresh_news) }
}

fn mark_gone(edit db: State, animal: AnimalId) {
  for key in db.places.keys_in(:under(animal)) { db.news.put((key.1, animal), fresh_news) }
  moves.close_line(edit db, animal, :gone("Reclaimed")) catch _ { panic("its line can close") }
}

// What an offer of Mochi to Berg should record.
const abaras_skip = Skip {
  at: Moment.epoch(),
  counselor: "ann",
  household: "abara",
  animal: "mochi",
  position: 1,
  considering: "biscuit",
  offered_to: "berg",
}

fn put_skip(edit db: State, id: Str, skip: Skip, owner: Str = "supervisors") {
  db.skips.put(id, Private(owner, skip))
}

fn offer_mochi(edit db: State, skips: [Skip]) {
  put_hold(edit db, "mochi", "berg")
  for index, skip in skips { put_skip(edit db, "new {index}", skip) }
}

fn put_hold(edit db: State, animal: AnimalId, household: HouseholdId) {
  db.holds.put(animal, Hold { id: "1", household, counselor: "ann", offered: Moment.epoch() })
}

fn put_place(edit db: State, animal: AnimalId, household: HouseholdId, ticket: Int) {
  db.places.put((animal, household), Place { ticket, joined: Moment.epoch() })
}

fn enter_animal(edit db: State, id: AnimalId, status: records.AnimalStatus = :ready) {
  profile = records.Profile { name: "Pet" }
  animal = db.animals.get(id) else Animal { profile, entered: Moment.epoch() }
  db.animals.put(id, animal.with_status(status))
}

fn set_search(edit db: State, id: HouseholdId, status: records.HouseholdStatus) {
  _ = db.households.update(id, family => { family = family.with_status(status) })
}

test "only a supervisor sets someone else's name" {
  expect broken_by(:newcomer, db => db.names.put("ann", "Ann")) == ""
  expect broken_by(:supervisor, db => db.names.put("bo", "Bo")) == ""
  expect broken_by(:counselor, db => db.names.put("bo", "Bo")).contains("someone else's name")
}

test "no invitation outlasts its sender's role" {
  (role, is_disabled) = (each(Role.all), each(false, true))
  var db = State {}, tx = saved_state.fake_tx("ann", Moment.epoch(), Role.supervisor.rank())
  sender = members.add_account(edit tx, "bo", members.no_password(), database)
  invitee = members.add_account(edit tx, "cy", members.no_password(), database)
  db.senders.put(invitee.id, sender.id)
  members.set_role(edit tx, sender.id, role.rank(), members.allowed_by_app(), database)
  if is_disabled {
    members.disable(edit tx, sender.id, members.allowed_by_app(), database)
  }

  saved_state.run_rules(db, db, edit tx)
  expect (tx.broken_rule is none) == (role is :supervisor and not is_disabled)
}

test "a newcomer changes nothing about the shelter" {
  expect broken_by(:staff, db => enter_animal(edit db, "pip")) == ""
  expect broken_by(:newcomer, db => enter_animal(edit db, "pip")).contains("a newcomer")
  expect broken_by(:newcomer, db => db.news.remove(("ito", "rex"))).contains("a newcomer")
  expect broken_by(:newcomer, db => db.news_calls.remove("ito")).contains("a newcomer")
}

test "no place is ever moved" {
  ticket = each(5, 30)
  expect broken_by(:supervisor, db => put_place(edit db, "mochi", "berg", ticket)).contains("moved")
}

test "a new place is at the back" {
  expect broken_by(:staff, db => put_place(edit db, "mochi", "chen", 21)) == ""
  ticket = each(5, 15, 20)
  expect broken_by(:staff, db => put_place(edit db, "mochi", "chen", ticket)).contains("the back")
}

fn add_two_places(edit db: State, first_ticket: Int, second_ticket: Int) {
  put_place(edit db, "kit", "abara", first_ticket)
  put_place(edit db, "kit", "berg", second_ticket)
}

test "no two places in a line share a ticket" {
  // The other lines have a 10 and a 14 too.
  expect broken_by(:staff, db => add_two_places(edit db, 14, 10)) == ""
  expect broken_by(:staff, db => add_two_places(edit db, 2, 2)).contains("share a ticket")
}

test "only a counselor makes or ends a hold" {
  expect broken_by(:counselor, db => offer_mochi(edit db, [abaras_skip])) == ""
  expect broken_by(:staff, db => put_hold(edit db, "mochi", "berg")).contains("only a counselor")
  expect broken_by(:staff, db => db.holds.remove("biscuit")).contains("only a counselor")
}

test "only a supervisor puts a holder back in line" {
  expect broken_by(:supervisor, db => db.holds.remove("biscuit")) == ""
  expect broken_by(:counselor, db => db.holds.remove("biscuit")).contains("only a supervisor")
}

test "an animal has one hold" {
  expect broken_by(:supervisor, db => put_hold(edit db, "biscuit", "berg"))
    .contains("an animal has")
}

fn broken_by_editing_hold(change: fn(edit Hold)) -> Text {
  broken_by(:supervisor, db => { _ = db.holds.update("biscuit", change) })
}

test "a hold says who offered it, and when" {
  expect broken_by_editing_hold(hold => { hold.plan.note = "Left a voicemail" }) == ""
  expect broken_by_editing_hold(hold => { hold.offered += 1h }).contains("who offered")
  expect broken_by_editing_hold(hold => { hold.counselor = "bo" }).contains("who offered")

  is_misdated = each(true, false)
  broken = broken_by(:counselor, db => {
    offer_mochi(edit db, [abaras_skip])
    _ = db.holds.update("mochi", hold => {
      if is_misdated { hold.offered += 1h } else { hold.counselor = "bo" }
    })
  })

  expect broken.contains("who offered")
}

fn broken_by_meeting_in(delay: Duration) -> Text {
  broken_by_editing_hold(hold => { hold.plan.meeting = Moment.epoch() + delay })
}

test "a meeting is set ahead, within 14 days of the offer" {
  for delay in [0s, 336h] { expect broken_by_meeting_in(delay) == "" }
  for delay in [0s - 1ms, 336h + 1ms] { expect broken_by_meeting_in(delay).contains("14 days") }
}

test "a household has one hold" {
  expect broken_by(:supervisor, db => put_hold(edit db, "mochi", "abara"))
    .contains("a household has")
}

test "nobody jumps the line" {
  broken = broken_by(:supervisor, db => {
    put_place(edit db, "mochi", "chen", 30)
    put_hold(edit db, "mochi", "chen")
  })

  expect broken.contains("jumps")
  expect broken_by(:supervisor, db => put_hold(edit db, "mochi", "diaz")).contains("jumps")
}

test "a skipped household keeps its place" {
  broken = broken_by(:supervisor, db => {
    put_hold(edit db, "mochi", "berg")
    db.places.remove(("mochi", "abara"))
  })

  expect broken.contains("skipped")
}

fn switch_to_mochi(edit db: State) {
  db.holds.remove("biscuit")
  db.places.remove(("biscuit", "abara"))
  put_hold(edit db, "mochi", "abara")
}

test "an offer costs no place but the one that its own household switches from" {
  expect broken_by(:counselor, db => switch_to_mochi(edit db)) == ""
  lost: PlaceKey = each(("biscuit", "berg"), ("mochi", "abara"), ("mochi", "diaz"), ("kit", "diaz"))
  with_another = broken_by(:counselor, db => {
    switch_to_mochi(edit db)
    db.places.remove(lost)
  })

  with_anothers_pass = broken_by(:counselor, db => {
    make(edit db, :pass)
    offer_mochi(edit db, [abaras_skip])
  })

  expect with_another.contains("skipped") and with_anothers_pass.contains("skipped")
}

test "an offer records everyone that it skips" {
  expect broken_by(:counselor, db => offer_mochi(edit db, [])).contains("records everyone")
  wrong = each(
    Skip { ..abaras_skip, at: Moment.epoch() + 1h },
    Skip { ..abaras_skip, counselor: "bo" },
    Skip { ..abaras_skip, household: "diaz" },
    Skip { ..abaras_skip, animal: "biscuit" },
    Skip { ..abaras_skip, position: 10 },
    Skip { ..abaras_skip, considering: "mochi" },
    Skip { ..abaras_skip, offered_to: "diaz" },
  )

  expect broken_by(:counselor, db => offer_mochi(edit db, [wrong])).contains("records everyone")
}

test "a skip doesn't count as recorded unless supervisors can read it" {
  broken = broken_by(:counselor, db => {
    offer_mochi(edit db, [])
    put_skip(edit db, "2", abaras_skip, owner: "abara")
  })

  expect broken.contains("records everyone")
}

test "no skip is made up" {
  expect broken_by(:supervisor, db => put_skip(edit db, "2", abaras_skip)).contains("made up")
  behind = Skip { ..abaras_skip, household: "diaz", position: 3 }
  expect broken_by(:counselor, db => offer_mochi(edit db, [abaras_skip, behind]))
    .contains("made up")
}

test "no skip is recorded twice" {
  expect broken_by(:counselor, db => offer_mochi(edit db, [abaras_skip, abaras_skip]))
    .contains("twice")
}

fn take_off(edit db: State, animal: AnimalId, household: HouseholdId) {
  db.places.remove((animal, household))
  db.history.put("{animal} {household}", Entry { ..entry(:left_line), animal, household })
}

type Change = nothing | release | pass | adopt | pause | mark_gone | withdraw | join | take_off

fn make(edit db: State, change: Change) {
  {
    match change {
      :nothing => {}
      :release => moves.release(edit db, "biscuit")
      :pass => moves.pass(edit db, "biscuit")
      :adopt => adopt_biscuit(edit db)
      :pause => enter_animal(edit db, "mochi", :paused("Ill"))
      :mark_gone => mark_gone(edit db, "kit")
      :withdraw => moves.end_search(edit db, "diaz", :withdrawn)
      :join => moves.join(edit db, "mochi", "chen", Moment.epoch())
      :take_off => take_off(edit db, "mochi", "diaz")
    }
  } catch _ {
    panic("the sample allows each of these")
  }
}

test "a bystander keeps its place" {
  change = each(Change.all)
  expect broken_by(:supervisor, db => make(edit db, change)) == ""
  silently = broken_by(:supervisor, db => {
    make(edit db, change)
    db.places.remove(("mochi", "berg"))
  })

  on_record = broken_by(:supervisor, db => {
    make(edit db, change)
    take_off(edit db, "mochi", "berg")
  })

  expect silently.contains("bystander")
  expect on_record == if change is :nothing { "" } else { silently }
}

test "ending a hold costs its household no other place, and nobody else theirs" {
  change: Change = each(:release, :pass)
  lost: PlaceKey = each(("mochi", "abara"), ("biscuit", "berg"))
  broken = broken_by(:supervisor, db => {
    make(edit db, change)
    db.places.remove(lost)
  })

  expect broken.contains("bystander")
}

test "the entry for taking a household off a line has to say just that" {
  right = Entry { ..entry(:left_line), animal: "mochi", household: "berg" }
  wrong = each(
    Entry { ..right, event: :passed },
    Entry { ..right, animal: "biscuit" },
    Entry { ..right, household: "diaz" },
  )

  broken = broken_by(:staff, db => {
    db.places.remove(("mochi", "berg"))
    db.history.put("2", wrong)
  })

  expect broken.contains("bystander")
}

test "a holder is in the line" {
  expect broken_by(:staff, db => take_off(edit db, "mochi", "abara")) == ""
  expect broken_by(:staff, db => take_off(edit db, "biscuit", "abara")).contains("a holder")
}

fn mark_adopted(edit db: State, animal: AnimalId, household: HouseholdId) {
  _ = db.animals.update(animal, pet => { pet = pet.with_status(:adopted(household)) })
  if db.holds.get(animal) is some(hold) { db.places.remove((animal, hold.household)) }
  db.holds.remove(animal)
}

test "an animal is adopted once, by its holder" {
  expect broken_by(:counselor, db => adopt_biscuit(edit db)) == ""
  animal: AnimalId = each("biscuit", "mochi", "rex")
  expect broken_by(:counselor, db => mark_adopted(edit db, animal, "berg")).contains("once")
  expect broken_by(:supervisor, db => enter_animal(edit db, "rex")).contains("once")
}

test "an adoption takes both out of every line" {
  left_behind: PlaceKey = each(("biscuit", "berg"), ("mochi", "abara"))
  broken = broken_by(:counselor, db => {
    mark_adopted(edit db, "biscuit", "abara")
    for key in db.places.all().keys() {
      if key != left_behind { db.places.remove(key) }
    }
  })

  expect broken.contains("out of every line")
}

test "an adoption marks its adopter, and nobody else" {
  wrong: records.HouseholdStatus = each(:looking, :withdrawn, :adopted("mochi"))
  broken = broken_by(:counselor, db => {
    adopt_biscuit(edit db)
    set_search(edit db, "abara", wrong)
  })

  expect broken.contains("marks its adopter")
}

test "a household isn't marked as having adopted without an adoption" {
  animal: AnimalId = each("biscuit", "rex")
  expect broken_by(:supervisor, db => set_search(edit db, "chen", :adopted(animal)))
    .contains("marks its adopter")
}

test "an animal that's gone stays gone" {
  expect broken_by(:staff, db => mark_gone(edit db, "mochi")) == ""
  expect broken_by(:staff, db => {
    _ = db.animals.update("otto", it => { it.profile.age = "9" })
  }) == ""

  status: records.AnimalStatus = each(:ready, :paused("Ill"))
  expect broken_by(:supervisor, db => enter_animal(edit db, "otto", status)).contains("stays gone")
}

test "each change of status has a new revision" {
  broken = [
    broken_by(:staff, db => {
      _ = db.animals.update("kit", it => { it.status = :paused("Ill") })
    }),
    broken_by(:staff, db => {
      _ = db.animals.update("kit", it => { it.revision -= 1 })
    }),
    broken_by(:staff, db => {
      _ = db.households.update("chen", it => { it.status = :withdrawn })
    }),
    broken_by(:staff, db => {
      _ = db.households.update("chen", it => { it.revision += 1 })
    }),
  ]

  for rule in broken { expect rule.contains("new revision") }
}

fn enter_household(edit db: State, id: Str, phone: records.Phone) {
  db.households.put(HouseholdId(id), Household { name: "Someone", entered: Moment.epoch() })
  db.contacts.put(HouseholdId(id), Private(id, Contact { phone }))
}

test "a new Phone is one number that nobody else has" {
  expect broken_by(:staff, db => enter_household(edit db, "eze", "503-555-0199")) == ""
  expect broken_by(:staff, db => {
    for twin in ["eze", "fox"] { enter_household(edit db, twin, "503-555-0199") }
  }).contains("a new Phone")

  id = each("eze", "berg")
  phone: records.Phone = each("+1 503 555 0100", "503-555-0199 9-5")
  expect broken_by(:staff, db => enter_household(edit db, id, phone)).contains("a new Phone")
}

test "animals and households are never deleted" {
  expect broken_by(:supervisor, db => db.animals.remove("mochi")).contains("never deleted")
  expect broken_by(:supervisor, db => db.households.remove("chen")).contains("never deleted")
  expect broken_by(:supervisor, db => db.contacts.remove("chen")).contains("never deleted")
}

test "only an animal that's ready is on hold" {
  expect broken_by(:staff, db => enter_animal(edit db, "mochi", :paused("Ill"))) == ""
  expect broken_by(:staff, db => enter_animal(edit db, "biscuit", :paused("Ill"))).contains("ready")
  expect broken_by(:counselor, db => put_hold(edit db, "kit", "diaz")).contains("ready")
}

test "only those who are looking wait, in open lines" {
  expect broken_by(:staff, db => put_place(edit db, "rex", "berg", 1)).contains("open lines")
  expect broken_by(:staff, db => put_place(edit db, "mochi", "nobody", 30)).contains("open lines")
  expect broken_by(:staff, db => enter_animal(edit db, "mochi", :gone("Died")))
    .contains("open lines")
  expect broken_by(:staff, db => set_search(edit db, "berg", :withdrawn)).contains("open lines")
  expect not allows(rules.places_are_open, db => db.animals.remove("mochi"))
  expect not allows(rules.places_are_open, db => db.households.remove("berg"))
}

fn entry(event: records.Event) -> Entry {
  Entry { at: Moment.epoch(), author: "ann", event, animal: "rex", household: "chen", note: "" }
}

test "a change of name or Phone is in the history" {
  expect broken_by(:staff, db => rename(edit db, "berg")).contains("is in the history")
  expect broken_by(:staff, db => enter_household(edit db, "berg", "503-555-0199"))
    .contains("is in the history")
  expect broken_by(:staff, db => {
    rename(edit db, "berg")
    db.history.put("2", chens_edit(new_name))
  }).contains("is in the history")
}

fn rename(edit db: State, id: HouseholdId) {
  _ = db.households.update(id, family => { family.name = "Zimmer" })
}

const new_name = Rewrite { was: "Someone", now: "Zimmer" }

fn chens_edit(name: Rewrite?, phone: Rewrite? = none) -> Entry {
  Entry { ..entry(:edited), animal: none, rewrites: Private("chen", Rewrites { name, phone }) }
}

fn broken_by_renaming(entries: [Entry]) -> Text {
  broken_by(:staff, db => {
    rename(edit db, "chen")
    for index, added in entries { db.history.put("new {index}", added) }
  })
}

test "an edit has one entry, with who, when and what" {
  right = chens_edit(new_name)
  expect broken_by_renaming([right]) == ""
  expect broken_by_renaming([right, right]).contains("one entry")
  expect broken_by(:staff, db => db.history.put("2", chens_edit(none))).contains("one entry")
  wrong = each(
    Entry { ..right, author: "bo" },
    Entry { ..right, at: right.at + 1s },
    Entry { ..right, rewrites: none },
    chens_edit(none),
    chens_edit(Rewrite { ..new_name, was: "Chen" }),
    chens_edit(Rewrite { ..new_name, now: "Chen" }),
    chens_edit(new_name, phone: Rewrite { was: "503-555-0100", now: "503-555-0100" }),
  )

  expect broken_by_renaming([wrong]).contains("one entry")
}

test "everyone who is left in a closed line is owed news" {
  animal: AnimalId = each("biscuit", "mochi")
  broken = broken_by(:counselor, db => {
    if animal == "biscuit" { adopt_biscuit(edit db) } else { mark_gone(edit db, animal) }
    db.news.remove(("diaz", animal))
  })

  expect broken.contains("is owed news")
}

test "no news is made up" {
  (key, item): (NewsKey, News) = each(
    (("abara", "biscuit"), fresh_news),
    (("chen", "biscuit"), fresh_news),
    (("berg", "mochi"), fresh_news),
    (("berg", "biscuit"), News { ..fresh_news, closed: Moment.epoch() + 1s }),
    (("ito", "otto"), News { ..fresh_news, order: "2" }),
  )

  broken = broken_by(:counselor, db => {
    adopt_biscuit(edit db)
    db.news.put(key, item)
  })

  expect broken.contains("no news is made up")
}

fn settling(key: NewsKey, how: Settlement = :told) -> Entry {
  Entry { ..entry(:news_settled(how)), household: key.0, animal: key.1 }
}

fn broken_by_settling(key: NewsKey, entries: [Entry]) -> Text {
  broken_by(:staff, db => {
    db.news.remove(key)
    for index, added in entries { db.history.put("new {index}", added) }
  })
}

const itos_news: NewsKey = ("ito", "otto")

test "news stays until the history says how it was settled" {
  expect broken_by_settling(itos_news, [settling(itos_news)]) == ""
  wrong = each(
    Entry { ..settling(itos_news), event: :no_answer },
    settling(("ito", "rex")),
    settling(("jung", "otto")),
  )

  expect broken_by_settling(itos_news, [wrong]).contains("news stays")
}

test "news is settled just once" {
  second: NewsKey = each(itos_news, ("ito", "rex"), ("ito", "mochi"))
  expect broken_by_settling(itos_news, [settling(itos_news), settling(second)])
    .contains("just once")
}

test "a settlement says truly how, who and when" {
  wrong = each(
    Entry { ..settling(itos_news), author: "bo" },
    Entry { ..settling(itos_news), at: Moment.epoch() + 1s },
    settling(itos_news, :no_longer_needed),
    settling(("ito", "rex")),
    settling(("khan", "otto"), :not_reached),
  )

  key = wrong.news_settled() else panic("each of those settles news")
  expect broken_by_settling(key, [wrong]).contains("says truly")
}

test "a card has one caller" {
  expect broken_by(:staff, db => db.news_calls.put("khan", anns_call)) == ""
  expect broken_by(:staff, db => db.news_calls.remove("ito")) == ""
  early = NewsCall { ..anns_call, taken: Moment.epoch() - 1s }
  broken = [
    broken_by(:supervisor, db => db.news_calls.put("jung", anns_call)),
    broken_by(:supervisor, db => db.news_calls.put("khan", NewsCall { ..anns_call, caller: "cy" })),
    broken_by(:supervisor, db => db.news_calls.put("khan", early)),
    broken_by(:supervisor, db => db.news_calls.remove("khan")),
  ]

  for rule in broken { expect rule.contains("one caller") }
}

test "a household that stops looking has no card" {
  (settles, ends_call) = (each(false, true), each(false, true))
  broken = broken_by(:staff, db => {
    set_search(edit db, "jung", :withdrawn)
    if ends_call { db.news_calls.remove("jung") }
    if settles {
      db.news.remove(("jung", "otto"))
      db.history.put("2", settling(("jung", "otto"), :no_longer_needed))
    }
  })

  expect if settles and ends_call { broken == "" } else { broken.contains("has no card") }
}

test "the past is never changed" {
  expect broken_by(:staff, db => db.history.put("2", entry(:passed))) == ""
  expect broken_by(:supervisor, db => db.history.put("1", entry(:passed))).contains("the past")
  expect broken_by(:supervisor, db => db.history.remove("1")).contains("the past")
  expect broken_by(:supervisor, db => db.skips.remove("1")).contains("the past")
}
