// What the history says about edits, and that the past stays as it was written.
part of rules

pub fn about_history(before: State, after: State, edit tx: Tx) {
  var kept = tx.keeps_rule(
    "a change of name or Phone is in the history",
    every_edit_is_recorded(before, after),
  )
  proved require kept

  kept = tx.keeps_rule(
    "an edit has one entry, with who, when and what",
    recorded_edits_are_true(before, after, tx.user_id, tx.now),
  )
  proved require kept

  kept = tx.keeps_rule("the past is never changed", past_is_fixed(before, after))
  proved require kept
}

fn every_edit_is_recorded(before: State, after: State) -> Bool {
  after.households.all_changes(before.households, (id, _, _) => is_accounted_for(before, after, id))
    and after.contacts.all_changes(
      before.contacts,
      (id, _, _) => is_accounted_for(before, after, id),
    )
}

fn is_accounted_for(before: State, after: State, id: HouseholdId) -> Bool {
  is_unrecorded = after.history.all_changes(before.history, (_, _, added) => {
    not (added is some(entry) and entry.event is :edited and entry.household == id)
  })

  not is_unrecorded or not is_edited(before, after, id)
}

fn is_edited(before: State, after: State, id: HouseholdId) -> Bool {
  before.households.has(id)
    and (name_of(before, id) != name_of(after, id) or phone_of(before, id) != phone_of(after, id))
}

fn name_of(db: State, id: HouseholdId) -> Text? { Text((try db.households.get(id)).name) }

// An entry about an edit is its change's only one, so an edit can't be recorded twice.
fn recorded_edits_are_true(before: State, after: State, author: Str, time: Moment) -> Bool {
  after.history.all_changes(before.history, (key, _, added) => {
    entry = added else return true
    if entry.event is not :edited { return true }
    (some(id), some(stored)) = (entry.household, entry.rewrites) else return false
    rewrites = stored.read(private_rows.read_as(Str(id))) else return false
    entry.author == author
      and entry.at == time
      and is_edited(before, after, id)
      and describes(rewrites.name, name_of(before, id), name_of(after, id))
      and describes(rewrites.phone, phone_of(before, id), phone_of(after, id))
      and after.history.all_changes(before.history, (other, _, _) => other == key)
  })
}

fn describes(rewrite: Rewrite?, was: Text?, now: Text?) -> Bool {
  match rewrite {
    some(told) => was != now and was == told.was and now == told.now
    none => was == now
  }
}

fn past_is_fixed(before: State, after: State) -> Bool {
  after.history.all_old_rows(before.history, _ => false)
    and after.skips.all_old_rows(before.skips, _ => false)
}
