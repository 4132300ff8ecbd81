// Starts the server on rows that an earlier release saved, and that this one never would.
import test_tabs { css }
import server/members
import server/password_reset
import server/private_rows { Private }
import server/rules
import server/saved_state
import server/scenarios { checkpoint, start }
import server/store
import ./account { mailed_code, signed_in }
import ./availability
import ./holds
import ./households { not_one_number }
import ./lines
import ./main { scene_settings }
import ./people { Removal, accept, id_of, invitation, invited, still_invited }
import ./records {
  Animal, AnimalId, Contact, Entry, Hold, Household, HouseholdId, Name, Phone, Place, Profile,
}
import ./shelter { add_animal, add_household, hold_on, seen_animal }
import ./state
import ./to_tell

with scenarios, test_tabs

// These are some of State's tables, without its rules.
type Earlier {
  names: store.Table<Text, Name> = store.Table(),
  animals: store.Table<AnimalId, Animal> = store.Table(),
  households: store.Table<HouseholdId, Household> = store.Table(),
  contacts: store.Table<HouseholdId, Private<Contact>> = store.Table(),
  places: state.Places = store.Table(),
  holds: store.Table<AnimalId, Hold, store.InMemory, state.HoldIndexes> = store.Table(),
  history: store.Table<Text, Entry, store.InMemory, state.EntryIndexes> = store.Table(),
}

Earlier is store.Tables

Earlier is saved_state.Stored {
  keeps_members = true
  keeps_jobs = true

  fn rules(_before: Earlier, _after: Earlier, edit _tx: saved_state.Tx) {}
}

const earlier = saved_state.Database<Earlier>.new()

fn upgraded_main() -> u8 {
  save_earlier_rows() catch _ { panic("the earlier rows weren't saved") }
  main.main()
}

// The scene is given the code of the earlier invitation, which is mailed as the server starts.
fn play_upgraded(scene: fn(Str)) {
  scenarios.run(upgraded_main, autostart: false, settings: scene_settings(), () => {
    since = checkpoint()
    start([])
    scene(mailed_code("early", since))
  })
}

fn save_earlier_rows() {
  with saved_state.Store = earlier.open(state.store_options) {
    earlier.change(rules.no_caller(), (db, tx) => {
      db.animals.put("biscuit", Animal { profile: Profile { name: "Biscuit" }, entered: tx.now })
      db.households.put("alvarez", Household { name: "Alvarez", entered: tx.now })
      db.contacts.put("alvarez", Private("alvarez", Contact { phone: "503-555-0141 after 5pm" }))
      db.places.put(("biscuit", "alvarez"), Place { ticket: 1, joined: tx.now })
      guest = password_reset.invite(edit tx, "early@example.com", members.allowed_by_app(), earlier)
      db.names.put(guest.id, "early")
    })

    earlier.close()
  }
}

test "a Phone that was saved as free text is flagged and kept, until staff correct it" {
  play_upgraded(_ => {
    staff = signed_in("admin")
    tab = staff.open_tab("/")
    expect tab.texts(css("#to-call .party .name")) == ["Alvarez"]
    for screen in ["/", "/animals/biscuit", "/households", "/households/alvarez"] {
      tab.visit(screen)
      expect tab.has_text(css(".phone"), "503-555-0141 after 5pm")
      expect tab.is_visible("Check this number") and tab.count(css("a[href^=tel]")) == 0
    }

    tab.click("Edit")
    tab.type("Notes about their home, and when to call", "After 5pm")
    tab.click("Save")
    expect tab.texts(css("p.notes")) == ["After 5pm"]
    expect add_household(staff, "Ngozi", "+1 503 555 0141") fails e
      and e.message == "Alvarez has already been entered with this number."

    tab.click("Edit")
    tab.type("Phone", "503-555-0141 after 6pm")
    tab.click("Save")
    expect tab.is_visible(not_one_number)
    tab.type("Phone", "503-555-0141")
    tab.click("Save")
    expect tab.attribute(css("a[href^=tel]"), "href") == "tel:5035550141"
    expect not tab.is_visible("Check this number")
  })
}

test "such a Phone is flagged after an offer too, and in the choice of households" {
  play_upgraded(_ => {
    staff = signed_in("admin")
    tab = staff.open_tab("/")
    tab.click("Offer a meeting with Biscuit")
    tab.click("Place the hold")
    expect tab.is_visible("Biscuit is on hold. Call 503-555-0141 after 5pm (Check this number).")
    tab.visit("/animals/{add_animal(staff, "Clover")}")
    tab.type("Household to add", "Alv")
    expect tab.texts(css("[role=option]"))
      == ["Alvarez, 503-555-0141 after 5pm (Check this number)"]
  })
}

test "an invitation that was saved with no sender says so, and still works" {
  play_upgraded(code => {
    expect signed_in("admin").open_tab("/people").texts(css(".sender")) == ["Sender not recorded"]
    accept(code)
    expect signed_in("early").send(Server.account.me()).name == "early"
  })
}

test "an invitation that was saved with no sender goes when any supervisor does" {
  play_upgraded(code => {
    (removal, admin) = (each(Removal.all), signed_in("admin"))
    ((_, ann), (_, sam)) = (invited("ann", :supervisor), invited("sam", :staff))
    _ = invitation(admin, "late", :supervisor)
    for id in [sam, id_of(admin, "late")] { removal.carry_out(admin, id) }
    admin.send(Server.people.set_role(ann, :supervisor))
    expect still_invited(admin) == ["early", "late"]

    removal.carry_out(admin, ann)
    expect still_invited(admin) == ["late"]
    expect accept(code) fails e and e.code == "bad-link"
  })
}

// Alvarez has adopted Biscuit while Diaz, Brooks and Chen were waiting, and Brooks holds Clover.
fn add_earlier_adoption(edit db: Earlier, now: Moment) {
  for name in ["Biscuit", "Clover", "Mochi"] {
    db.animals.put(AnimalId(name), Animal { profile: Profile { name: Name(name) }, entered: now })
  }

  for i, name in ["Alvarez", "Brooks", "Chen", "Diaz", "Evans"] {
    db.households.put(HouseholdId(name), Household { name: Name(name), entered: now })
    db.contacts.put(HouseholdId(name), Private(name, Contact { phone: Phone("503-555-010{i}") }))
  }

  for (animal, line) in [("Clover", "Brooks Evans Chen"), ("Mochi", "Evans Chen")] {
    for i, name in line.words().list() {
      db.places.put((AnimalId(animal), HouseholdId(name)), Place { ticket: i + 1, joined: now })
    }
  }

  db.holds.put("Clover", Hold { id: "1", household: "Brooks", counselor: "", offered: now })
  _ = db.animals.update("Biscuit", it => { it = it.with_status(:adopted("Alvarez")) })
  _ = db.households.update("Alvarez", it => { it = it.with_status(:adopted("Biscuit")) })
  for i, name in ["Diaz", "Brooks", "Chen"] {
    db.history.put("00{i}", Entry {
      at: now,
      author: "",
      event: :line_closed,
      animal: "Biscuit",
      household: HouseholdId(name),
      note: "",
    })
  }
}

fn main_after_adoption() -> u8 {
  save_earlier_adoption() catch _ { panic("the earlier rows weren't saved") }
  main.main()
}

fn save_earlier_adoption() {
  with saved_state.Store = earlier.open(state.store_options) {
    earlier.change(rules.no_caller(), (db, tx) => add_earlier_adoption(edit db, tx.now))
    earlier.close()
  }
}

test "a line that closed under an earlier release owes no news, and only a new closing makes any" {
  scenarios.run(main_after_adoption, settings: scene_settings(), () => {
    staff = signed_in("admin")
    expect staff.send(Server.to_tell.cards()).is_empty()
    staff.send(Server.holds.pass(hold_on(staff, "Clover")))
    staff.send(Server.lines.leave(staff.send(Server.lines.for_animal("Clover"))[1].id))
    staff.send(Server.availability.pause(seen_animal(staff, "Mochi"), "Surgery"))
    expect staff.send(Server.to_tell.cards()).is_empty()
    staff.send(Server.availability.mark_gone("Mochi", "Reclaimed by owner"))
    expect staff.send(Server.to_tell.cards()).map(card => card.household.name) == ["Evans", "Chen"]
  })
}

// Dupont and Martin are both in Pip's line, and Martin's Phone is the same number as Dupont's.
fn save_earlier_pair() {
  with saved_state.Store = earlier.open(state.store_options) {
    earlier.change(rules.no_caller(), (db, tx) => {
      db.animals.put("pip", Animal { profile: Profile { name: "Pip" }, entered: tx.now })
      pair = [("Dupont", "+33 1 23 45 67 89"), ("Martin", "+33 ( 0 ) 1 23 45 67 89")]
      for i, (name, phone) in pair {
        db.households.put(HouseholdId(name), Household { name: Name(name), entered: tx.now })
        db.contacts.put(HouseholdId(name), Private(name, Contact { phone: Phone(phone) }))
        db.places.put(("pip", HouseholdId(name)), Place { ticket: i + 1, joined: tx.now })
      }
    })

    earlier.close()
  }
}

fn main_after_pair() -> u8 {
  save_earlier_pair() catch _ { panic("the earlier rows weren't saved") }
  main.main()
}

test "two households that were saved with one number both stay, dial it, and can be edited" {
  scenarios.run(main_after_pair, settings: scene_settings(), () => {
    staff = signed_in("admin")
    for name in ["Dupont", "Martin"] {
      tab = staff.open_tab("/households/{name}")
      expect tab.attribute(css("a.phone"), "href") == "tel:+33123456789"
      tab.click("Edit")
      tab.type("Name", "{name} family")
      tab.type("Notes about their home, and when to call", "Entered twice")
      tab.click("Save")
      expect tab.texts(css(".facts + .notes")) == ["Entered twice"]
    }

    expect staff.send(Server.lines.for_animal("pip")).map(place => place.household.name)
      == ["Dupont family", "Martin family"]
  })
}
