// An animal's or a household's own record: its status, its Phone, and that it lasts.
part of rules

pub fn about_records(before: State, after: State, edit tx: Tx) {
  var kept = tx.keeps_rule("an animal that's gone stays gone", gone_is_final(before, after))
  proved require kept

  kept = tx.keeps_rule(
    "each change of status has a new revision",
    statuses_have_revisions(before, after),
  )
  proved require kept

  kept = tx.keeps_rule(
    "a new Phone is one number that nobody else has",
    new_phones_are_unknown(before, after),
  )
  proved require kept

  kept = tx.keeps_rule("animals and households are never deleted", nobody_is_deleted(before, after))
  proved require kept
}

fn gone_is_final(before: State, after: State) -> Bool {
  after.animals.all_changes(before.animals, (_, was, now) => {
    was?.status is not some(:gone(_)) or now?.status == was?.status
  })
}

// Otherwise a decision from before a change of status could pass for one from after it.
fn statuses_have_revisions(before: State, after: State) -> Bool {
  of_animals = after.animals.all_changes(before.animals, (_, was, now) => {
    (some(first), some(second)) = (was, now) else return true
    if first.status == second.status {
      first.revision == second.revision
    } else {
      first.revision < second.revision
    }
  })

  of_animals and after.households.all_changes(before.households, (_, was, now) => {
    (some(first), some(second)) = (was, now) else return true
    if first.status == second.status {
      first.revision == second.revision
    } else {
      first.revision < second.revision
    }
  })
}

// A Phone that stays as it is isn't tested, since an earlier release may have saved it. Each new
// one takes a change of its own, so two of those can't clash.
fn new_phones_are_unknown(before: State, after: State) -> Bool {
  after.contacts.all_changes(before.contacts, (id, _, _) => {
    phone = phone_of(after, id) else return true
    phone_of(before, id) == phone
      or (may_be_given(before, id, phone)
        and after.contacts.all_changes(before.contacts, (changed, _, _) => changed == id))
  })
}

// This checks `households.check_new_phone`, so don't merge the two.
pub fn may_be_given(db: State, id: HouseholdId, phone: Str) -> Bool {
  number = phones.parse(phone) else return false
  db.households.all().keys().all(other => other == id or not has_number(db, other, number))
}

pub fn has_number(db: State, id: HouseholdId, number: phones.Number) -> Bool {
  phone_of(db, id) is some(phone) and number.matches(phone)
}

pub fn phone_of(db: State, id: HouseholdId) -> Text? {
  stored = try db.contacts.get(id)
  Text((try stored.read(private_rows.read_as(stored.owner))).phone)
}

fn nobody_is_deleted(before: State, after: State) -> Bool {
  after.animals.all_changes(before.animals, (_, _, now) => now is not none)
    and after.households.all_changes(before.households, (_, _, now) => now is not none)
    and after.contacts.all_changes(before.contacts, (_, _, now) => now is not none)
}
