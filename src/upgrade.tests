// Starts the server on rows that an earlier release saved, and that this one never would.
import error
import test_tabs { css }
import server/members
import server/password_reset
import server/private_rows { Private }
import server/rules
import server/saved_state
import server/scenarios { Checkpoint, checkpoint, start }
import server/store
import ./account { mailed_code, signed_in }
import ./availability
import ./holds
import ./households { not_one_number }
import ./lines
import ./main { scene_settings }
import ./people { Removal, accept, id_of, invitation, invited, still_invited }
import ./records {
  Animal, AnimalId, Contact, Entry, Hold, Household, HouseholdId, Name, Phone, Place, Profile,
}
import ./shelter { add_animal, add_household, hold_on, line_of, seen_animal }
import ./state
import ./to_tell

with scenarios, test_tabs

// These are some of State's tables, without its rules.
type Earlier {
  names: store.Table<Text, Name> = store.Table(),
  animals: store.Table<AnimalId, Animal> = store.Table(),
  households: store.Table<HouseholdId, Household> = store.Table(),
  contacts: store.Table<HouseholdId, Private<Contact>> = store.Table(),
  places: state.Places = store.Table(),
  holds: store.Table<AnimalId, Hold, store.InMemory, state.HoldIndexes> = store.Table(),
  history: store.Table<Text, Entry, store.InMemory, state.EntryIndexes> = store.Table(),
}

Earlier is store.Tables

Earlier is saved_state.Stored {
  keeps_members = true
  keeps_jobs = true

  fn rules(_before: Earlier, _after: Earlier, edit _tx: saved_state.Tx) {}
}

const earlier = saved_state.Database<Earlier>.new()

// Starts the server on the rows that `add_rows` saves. The scene is given a checkpoint from just
// before that, to find the mail that went out as the server started.
fn play_upgraded(
  add_rows: concurrent fn(edit Earlier, edit saved_state.Tx) fails error.Error,
  scene: fn(Checkpoint),
) {
  scenarios.run(
    () => {
      save_earlier(add_rows) catch _ { panic("the earlier rows weren't saved") }
      main.main()
    },
    autostart: false,
    settings: scene_settings(),
    () => {
      before_start = checkpoint()
      start([])
      scene(before_start)
    },
  )
}

fn save_earlier(add_rows: concurrent fn(edit Earlier, edit saved_state.Tx) fails error.Error) {
  with saved_state.Store = earlier.open(state.store_options) {
    earlier.change(rules.no_caller(), (db, tx) => add_rows(edit db, edit tx))
    earlier.close()
  }
}

// Each earlier record has its name for an id.
fn put_animal(edit db: Earlier, name: Str, now: Moment) {
  db.animals.put(AnimalId(name), Animal { profile: Profile { name: Name(name) }, entered: now })
}

fn put_household(edit db: Earlier, name: Str, phone: Str, now: Moment) {
  db.households.put(HouseholdId(name), Household { name: Name(name), entered: now })
  db.contacts.put(HouseholdId(name), Private(name, Contact { phone: Phone(phone) }))
}

fn put_line(edit db: Earlier, animal: Str, line: [Str], now: Moment) {
  for i, name in line {
    db.places.put((AnimalId(animal), HouseholdId(name)), Place { ticket: i + 1, joined: now })
  }
}

// Alvarez is in Biscuit's line.
fn phone_as_free_text(edit db: Earlier, edit tx: saved_state.Tx) {
  put_animal(edit db, "Biscuit", tx.now)
  put_household(edit db, "Alvarez", "503-555-0141 after 5pm", tx.now)
  put_line(edit db, "Biscuit", ["Alvarez"], tx.now)
}

test "a Phone that was saved as free text is flagged and kept, until staff correct it" {
  play_upgraded(phone_as_free_text, _ => {
    staff = signed_in("admin")
    tab = staff.open_tab("/")
    expect tab.texts(css("#to-call .party .name")) == ["Alvarez"]
    for screen in ["/", "/animals/Biscuit", "/households", "/households/Alvarez"] {
      tab.visit(screen)
      expect tab.has_text(css(".phone"), "503-555-0141 after 5pm")
      expect tab.is_visible("Check this number") and tab.count(css("a[href^=tel]")) == 0
    }

    tab.click("Edit")
    tab.type("Notes about their home, and when to call", "After 5pm")
    tab.click("Save")
    expect tab.texts(css("p.notes")) == ["After 5pm"]
    expect add_household(staff, "Ngozi", "+1 503 555 0141") fails e
      and e.message == "Alvarez has already been entered with this number."

    tab.click("Edit")
    tab.type("Phone", "503-555-0141 after 6pm")
    tab.click("Save")
    expect tab.is_visible(not_one_number)
    tab.type("Phone", "503-555-0141")
    tab.click("Save")
    expect tab.attribute(css("a[href^=tel]"), "href") == "tel:5035550141"
    expect not tab.is_visible("Check this number")
  })
}

test "such a Phone is flagged after an offer too, and in the choice of households" {
  play_upgraded(phone_as_free_text, _ => {
    staff = signed_in("admin")
    tab = staff.open_tab("/")
    tab.click("Offer a meeting with Biscuit")
    tab.click("Place the hold")
    expect tab.is_visible("Biscuit is on hold. Call 503-555-0141 after 5pm (Check this number).")
    tab.visit("/animals/{add_animal(staff, "Clover")}")
    tab.type("Household to add", "Alv")
    expect tab.texts(css("[role=option]"))
      == ["Alvarez, 503-555-0141 after 5pm (Check this number)"]
  })
}

// Its link is mailed as the server starts.
fn invitation_with_no_sender(edit db: Earlier, edit tx: saved_state.Tx) {
  guest = password_reset.invite(edit tx, "early@example.com", members.allowed_by_app(), earlier)
  db.names.put(guest.id, "early")
}

test "an invitation that was saved with no sender says so, and still works" {
  play_upgraded(invitation_with_no_sender, before_start => {
    code = mailed_code("early", before_start)
    expect signed_in("admin").open_tab("/people").texts(css(".sender")) == ["Sender not recorded"]
    accept(code)
    expect signed_in("early").send(Server.account.me()).name == "early"
  })
}

test "an invitation that was saved with no sender goes when any supervisor does" {
  play_upgraded(invitation_with_no_sender, before_start => {
    code = mailed_code("early", before_start)
    (removal, admin) = (each(Removal.all), signed_in("admin"))
    ((_, ann), (_, sam)) = (invited("ann", :supervisor), invited("sam", :staff))
    _ = invitation(admin, "late", :supervisor)
    for id in [sam, id_of(admin, "late")] { removal.carry_out(admin, id) }
    admin.send(Server.people.set_role(ann, :supervisor))
    expect still_invited(admin) == ["early", "late"]

    removal.carry_out(admin, ann)
    expect still_invited(admin) == ["late"]
    expect accept(code) fails e and e.code == "bad-link"
  })
}

// Alvarez has adopted Biscuit while Diaz, Brooks and Chen were waiting, and Brooks holds Clover.
fn line_closed_with_no_news(edit db: Earlier, edit tx: saved_state.Tx) {
  now = tx.now
  for name in ["Biscuit", "Clover", "Mochi"] { put_animal(edit db, name, now) }
  for i, name in ["Alvarez", "Brooks", "Chen", "Diaz", "Evans"] {
    put_household(edit db, name, "503-555-010{i}", now)
  }

  put_line(edit db, "Clover", ["Brooks", "Evans", "Chen"], now)
  put_line(edit db, "Mochi", ["Evans", "Chen"], now)
  db.holds.put("Clover", Hold { id: "1", household: "Brooks", counselor: "", offered: now })
  _ = db.animals.update("Biscuit", it => { it = it.with_status(:adopted("Alvarez")) })
  _ = db.households.update("Alvarez", it => { it = it.with_status(:adopted("Biscuit")) })
  for i, name in ["Diaz", "Brooks", "Chen"] {
    db.history.put("00{i}", Entry {
      at: now,
      author: "",
      event: :line_closed,
      animal: "Biscuit",
      household: HouseholdId(name),
      note: "",
    })
  }
}

test "a line that closed under an earlier release owes no news, and only a new closing makes any" {
  play_upgraded(line_closed_with_no_news, _ => {
    staff = signed_in("admin")
    expect staff.send(Server.to_tell.cards()).is_empty()
    staff.send(Server.holds.pass(hold_on(staff, "Clover")))
    staff.send(Server.lines.leave(staff.send(Server.lines.for_animal("Clover"))[1].id))
    staff.send(Server.availability.pause(seen_animal(staff, "Mochi"), "Surgery"))
    expect staff.send(Server.to_tell.cards()).is_empty()
    staff.send(Server.availability.mark_gone("Mochi", "Reclaimed by owner"))
    expect staff.send(Server.to_tell.cards()).map(card => card.household.name) == ["Evans", "Chen"]
  })
}

// Dupont and Martin are both in Pip's line, and Martin's Phone is the same number as Dupont's.
fn one_number_twice(edit db: Earlier, edit tx: saved_state.Tx) {
  put_animal(edit db, "Pip", tx.now)
  put_household(edit db, "Dupont", "+33 1 23 45 67 89", tx.now)
  put_household(edit db, "Martin", "+33 ( 0 ) 1 23 45 67 89", tx.now)
  put_line(edit db, "Pip", ["Dupont", "Martin"], tx.now)
}

test "two households that were saved with one number both stay, dial it, and can be edited" {
  play_upgraded(one_number_twice, _ => {
    staff = signed_in("admin")
    for name in ["Dupont", "Martin"] {
      tab = staff.open_tab("/households/{name}")
      expect tab.attribute(css("a.phone"), "href") == "tel:+33123456789"
      tab.click("Edit")
      tab.type("Name", "{name} family")
      tab.type("Notes about their home, and when to call", "Entered twice")
      tab.click("Save")
      expect tab.texts(css(".facts + .notes")) == ["Entered twice"]
    }

    expect line_of(staff, "Pip") == ["Dupont family", "Martin family"]
  })
}
