import calls { Edit, Seen }
import server/access_test { Customer }
import server/scenarios { TestClient, anonymous }
import server/two_worlds
import ./account { joined, signed_in }
import ./availability
import ./calling
import ./holds
import ./households { Details }
import ./lines
import ./main { play }
import ./people { invited }
import ./photos { tiny_photo }
import ./records { AnimalId, HouseholdId, Phone, Plan }
import ./shelter { add_animal, add_household, seen_animal, seen_household }
import ./stalls
import ./switching

// This finds each export by itself, and fails if a role can use one that it shouldn't. Everyone
// who has a role works on the same records, so all routes are shared.
test "each route refuses the roles that it isn't for" with scenarios {
  set_time_limit(5m)
  access_test.run(play, set_up_users, [:shared("/*")])
}

// These list what a role may use after `except`, so that a route that's added later is refused too.
const own_account = "/_calls/account/* /_calls/reset/* /_calls/session /_calls/sign_out"
const record_keeping = """
  /_calls/animals/* /_calls/availability/* /_calls/history/* /_calls/households/* /_calls/lines/*
  /_calls/photos/* /photos/* /_calls/to_tell/* /_calls/calling/*
  """
const counseling = "/_calls/holds/* /_calls/stalls/set_plan /_calls/switching/*"

fn set_up_users(name: Str) -> Customer {
  (newcomer, signed_out, supervisor) = (joined(name), invited("old-{name}").0, signed_in("admin"))
  expect signed_out.post("/_calls/sign_out", "").status() == 204
  (clerk, _) = invited("clerk-{name}", :staff)
  (counselor, _) = invited("counselor-{name}", :counselor)
  (leaver, leaver_id) = invited("left-{name}", :supervisor)
  supervisor.send(Server.people.set_disabled(leaver_id, true))
  add_records(supervisor, name)
  Customer {
    people: [supervisor, copy counselor, copy clerk],
    refused: [
      (signed_out, "/* except {own_account}"),
      (leaver, "/* except {own_account}"),
      (newcomer, "/* except {own_account}"),
      (clerk, "/* except {own_account} {record_keeping}"),
      (counselor, "/* except {own_account} {record_keeping} {counseling}"),
    ],
  }
}

// Gives every route something to work on: a hold, a skip, an offer to make, a pause, a photo and
// some cards.
fn add_records(supervisor: TestClient, name: Str) {
  pets =
    ["Biscuit", "Mochi", "Clover", "Pip", "Otto"].map(pet => add_animal(supervisor, "{pet} {name}"))
  for number in 0..3 {
    details = Details { name: "{name} {number}", phone: "503-555-0{name.size}0{number}" }
    household = supervisor.send(Server.households.add(details, pets))
    if number < 2 {
      _ = supervisor.send(Server.holds.offer(pets[number], household))
    }
  }

  supervisor.send(Server.lines.leave(supervisor.send(Server.lines.for_animal(pets[3]))[0].id))
  supervisor.send(Server.availability.pause(seen_animal(supervisor, pets[3]), "Too young"))
  supervisor.send(Server.photos.set(pets[0], tiny_photo()))
  supervisor.send(Server.availability.mark_gone(pets[4], "Reclaimed"))
}

// two_worlds can't make up arguments for these writes, so each outsider tries them on real records.
// An outsider who may settle a hold has to come last.
fn try_writes(supervisor: TestClient, outsiders: [TestClient]) {
  household = copy supervisor.send(Server.households.list())[0].id
  pets = ["Biscuit", "Mochi", "Clover", "Otto"].map(name => add_animal(supervisor, "{name}"))
  for pet in pets { supervisor.send(Server.lines.join(pet, household)) }
  other =
    supervisor.send(Server.households.add(Details { name: "Berg", phone: "503-555-0303" }, pets))
  (to_pass, to_adopt) = (held(supervisor, pets[0], household), held(supervisor, pets[1], other))
  place = copy supervisor.send(Server.lines.for_animal(pets[2]))[1].id
  supervisor.send(Server.availability.mark_gone(pets[3], "Reclaimed"))

  for outsider in outsiders {
    _ = outsider.post_call(Server.calling.put_back(try_calling(outsider, household)))
    _ = outsider.post_call(Server.calling.no_answer(try_calling(outsider, household)))
    _ = outsider.post_call(Server.calling.told(try_calling(outsider, household), :nothing))
    _ = outsider.post_call(Server.photos.set(pets[0], tiny_photo()))
    _ = outsider.post_call(Server.lines.leave(place))
    _ = outsider.post_call(
      Server.availability.withdraw(seen_household(supervisor, household), "Moving house")
    )
    _ = outsider.post_call(Server.stalls.end_hold(to_pass, Seen.of(Plan {}), true, "No answer"))
    _ = outsider.post_call(Server.stalls.set_plan(to_pass, Edit.of(Plan {}, Plan { note: "Hi" })))
    _ = outsider.post_call(Server.switching.switch_hold(to_pass, pets[2]))
    _ = outsider.post_call(Server.holds.pass(hold_of(supervisor, household)))
    _ = outsider.post_call(Server.holds.adopt(to_adopt))
  }
}

// An outsider who is refused the card makes up a call.
fn try_calling(outsider: TestClient, household: HouseholdId) -> calling.CallId {
  outsider.send(Server.calling.take_card(household)) catch _ {
    calling.CallId { household, id: "1" }
  }
}

fn held(supervisor: TestClient, animal: AnimalId, household: HouseholdId) -> holds.HoldId {
  _ = supervisor.send(Server.holds.offer(animal, household))
  hold_of(supervisor, household)
}

fn hold_of(supervisor: TestClient, household: HouseholdId) -> holds.HoldId {
  search = supervisor.send(Server.households.file(household)).search
  :considering(hold) = search else panic("that household was offered a meeting")
  hold.id
}

// This plays a scene twice, changing only a secret, and fails if any route then sends an outsider
// something different.
test "only supervisors can tell what a colleague's email address is" with scenarios {
  set_time_limit(5m)
  two_worlds.run(play, worlds => {
    (supervisor, (counselor, _)) = (signed_in("admin"), invited("bo", :counselor))
    _ = worlds.secretly_either(
      owner: supervisor,
      outsiders: [counselor, anonymous()],
      () => supervisor.post_call(Server.people.invite("Ann", "ann@example.com", :staff)),
      () => supervisor.post_call(Server.people.invite("Ann", "amy@example.com", :staff)),
    )

    _ = add_household(supervisor, "Abara")
    try_writes(supervisor, [anonymous(), counselor])
  })
}

test "nobody without a role can tell what a household's phone number is" with scenarios {
  set_time_limit(5m)
  two_worlds.run(play, worlds => {
    (supervisor, newcomer) = (signed_in("admin"), joined("mal"))
    _ = invited("sam")  // This shows two_worlds how to set a password by a link.
    _ = worlds.secretly_either(
      owner: supervisor,
      outsiders: [newcomer, anonymous()],
      () => supervisor.post_call(Server.households.add(reached_at("503-555-0101"), [])),
      () => supervisor.post_call(Server.households.add(reached_at("503-555-0202"), [])),
    )

    // Staff would be told who has this number.
    _ = newcomer.post_call(Server.households.add(reached_at("503-555-0101"), []))
    try_writes(supervisor, [anonymous(), newcomer])
  })
}

fn reached_at(phone: Phone) -> Details { Details { name: "Abara", phone } }
