// The households that hope to adopt.
import calls { Edit }
import server/backend { Now, Tx, User }
import server/private_rows { Private }
import ../share/phones
import ./access { Permit }
import ./availability { HouseholdRevision }
import ./history
import ./lines
import ./records {
  AnimalId, Contact, Email, Household, HouseholdId, Name, Note, Phone, Rewrite, Rewrites,
}
import ./rules
import ./standing { Search }
import ./state { State }
import ./waitlist

// The part of a household that staff type in.
pub data Details { name: Name, phone: Phone, email: Email = "", notes: Note = "" }

pub data HouseholdFile {
  key id: HouseholdId,
  details: Details,
  entered: Moment,
  is_looking: Bool,
  search: Search,
  revision: HouseholdRevision,
  waiting_for: List<Text>,
}

// The households that are looking, or else those that no longer are.
export query list(user: User, db: State, now: Now, past: Bool = false) -> List<HouseholdFile> {
  permit = access.to_read(user)
  permit.households(db)
    .filter(((_, household)) => (household.status is :looking) != past)
    .map(((id, _)) => file_for(db, permit, id, now))
}

export query file(user: User, db: State, now: Now, id: HouseholdId) -> HouseholdFile {
  file_for(db, access.to_read(user), id, now)
}

fn file_for(db: State, permit: Permit, id: HouseholdId, now: Moment) -> HouseholdFile {
  household = permit.household(db, id)
  HouseholdFile {
    id,
    details: details_of(db, permit, id),
    entered: household.entered,
    is_looking: household.status is :looking,
    search: standing.of_household(db, permit, id, now),
    revision: HouseholdRevision { household: id, number: household.revision },
    waiting_for: waitlist.animals_wanted_by(db, id)
      .map(animal => permit.animal(db, animal).profile.name),
  }
}

fn details_of(db: State, permit: Permit, id: HouseholdId) -> Details {
  Contact { phone, email, notes } = permit.contact(db, id)
  Details { name: permit.household(db, id).name, phone, email, notes }
}

export mutation add(
  edit db: State,
  edit tx: Tx,
  details: Details,
  animals: List<AnimalId>,
) -> HouseholdId {
  permit = access.to_change(tx, :keep_records)
  id = HouseholdId(tx.new_id())
  save_contact(edit db, permit, id, details)
  db.households.insert(id, Household { name: details.name, entered: tx.now })
  lines.join_each(edit db, edit tx, animals, id)

  // These are what `new_phones_are_unknown` asks.
  prove db.contacts.differs_only_at(old db.contacts, id)
  prove rules.phone_of(db, id) == details.phone
  prove rules.phone_of(old db, id) == details.phone or rules.may_be_given(old db, id, details.phone)
  id
}

export mutation update(
  edit db: State,
  edit tx: Tx,
  id: HouseholdId,
  change: Edit<Details>,
) -> Details {
  claim identical(db.places, old db.places) and identical(db.holds, old db.holds)

  permit = access.to_change(tx, :keep_records)
  household = permit.household(db, id)
  saved = details_of(db, permit, id)
  details = change.over(saved)
  save_contact(edit db, permit, id, details)
  db.households.put(id, Household { ..household, name: details.name })
  (name, phone) = (rewrite(saved.name, details.name), rewrite(saved.phone, details.phone))
  if name is not none or phone is not none {
    rewrites = Private(Str(id), Rewrites { name, phone })
    history.record(edit db, edit tx, :edited, none, id, rewrites: rewrites)
  }

  details
}

fn rewrite(was: Str, now: Str) -> Rewrite? {
  if was == now { none } else { Rewrite { was, now } }
}

// An earlier release may have saved a Phone that would now be refused, and the rest of that
// household's details can still be corrected.
fn save_contact(edit db: State, permit: Permit, id: HouseholdId, details: Details) {
  Details { phone, email, notes, .. } = details
  is_unchanged = db.contacts.has(id) and permit.contact(db, id).phone == phone
  if not is_unchanged { check_new_phone(db, permit, id, phone) }
  db.contacts.put(id, Private(Str(id), Contact { phone, email, notes }))
}

// This repeats the message of the type Phone, which can't name a constant.
const phone_advice = "Enter one full number, such as 503-555-0141 x12 or +61 412 345 678. Remarks and second numbers belong in the notes."

// A household that was entered twice could hold two animals, so a number that's known is refused.
fn check_new_phone(db: State, permit: Permit, id: HouseholdId, phone: Str) {
  claim if succeeds { rules.may_be_given(db, id, phone) }

  number = phones.parse(phone) else fail calls.invalid(phone_advice, field: "phone")
  everyone = permit.households(db)
  for done, (other, household) in everyone {
    invariant every i in 0..done {
      everyone[i].0 == id or not rules.has_number(db, everyone[i].0, number)
    }

    if other != id and number.matches(permit.contact(db, other).phone) {
      fail calls.invalid(
        "{household.name} has already been entered with this number.",
        field: "phone",
      )
    }
  }
}
