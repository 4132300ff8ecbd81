// Which role it takes to make a change, and how long an invitation lasts.
part of rules

pub fn about_access(before: State, after: State, edit tx: Tx) {
  is_counselor = tx.role >= Role.counselor.rank()
  is_supervisor = tx.role >= Role.supervisor.rank()

  // These two are only checked on every change, and aren't proved.
  tx.guard_rule(
    "only a supervisor sets someone else's name",
    is_supervisor or sets_only_own_name(before, after, tx.user_id),
  )
  tx.guard_rule(
    "no invitation outlasts its sender's role",
    senders_still_supervise(after, tx.members),
  )

  var kept = tx.keeps_rule(
    "only a counselor makes or ends a hold",
    is_counselor or leaves_holds_alone(before, after),
  )
  proved require kept

  kept = tx.keeps_rule(
    "only a supervisor puts a holder back in line",
    is_supervisor or no_hold_is_released(before, after),
  )
  proved require kept
}

fn sets_only_own_name(before: State, after: State, author: Str) -> Bool {
  after.names.all_changes(before.names, (member_id, _, _) => member_id == author)
}

// A rule can't tell which accounts have changed, so this reads every open invitation.
fn senders_still_supervise(after: State, accounts: Members) -> Bool {
  after.senders.all().to_list().all(((invitee, id)) => {
    accounts.get(invitee)?.invited != true
      or (accounts.get(id) is some(sender)
        and sender.role >= Role.supervisor.rank()
        and not sender.disabled)
  })
}

// `State.rules` requires this of anyone who has no role.
pub fn leaves_shelter_alone(before: State, after: State) -> Bool {
  // A new table won't compile until it's listed here.
  State {
    names: _,
    senders: _,
    animals,
    households,
    contacts,
    places,
    holds,
    history,
    skips,
    news,
    news_calls,
  } = after

  animals.all_changes(before.animals, (_, _, _) => false)
    and households.all_changes(before.households, (_, _, _) => false)
    and contacts.all_changes(before.contacts, (_, _, _) => false)
    and places.all_changes(before.places, (_, _, _) => false)
    and holds.all_changes(before.holds, (_, _, _) => false)
    and history.all_changes(before.history, (_, _, _) => false)
    and skips.all_changes(before.skips, (_, _, _) => false)
    and news.all_changes(before.news, (_, _, _) => false)
    and news_calls.all_changes(before.news_calls, (_, _, _) => false)
}

fn leaves_holds_alone(before: State, after: State) -> Bool {
  after.holds.all_changes(before.holds, (_, _, _) => false)
}

// A pass and an adoption both take the holder out of the line, and a release doesn't.
fn no_hold_is_released(before: State, after: State) -> Bool {
  after.holds.all_changes(before.holds, (animal, was, now) => {
    (some(ended), none) = (was, now) else return true
    not after.places.has((animal, ended.household))
  })
}
