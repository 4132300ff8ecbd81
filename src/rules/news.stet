// To tell: who is owed news of a closed line, who is calling them, and how it's settled.
part of rules

pub fn about_news(before: State, after: State, edit tx: Tx) {
  var kept = tx.keeps_rule(
    "everyone who is left in a closed line is owed news",
    everyone_left_is_owed_news(before, after),
  )
  proved require kept

  kept = tx.keeps_rule("no news is made up", no_news_is_made_up(before, after, tx.now))
  proved require kept

  kept = tx.keeps_rule(
    "news stays until the history says how it was settled",
    news_stays_until_settled(before, after),
  )
  proved require kept

  kept = tx.keeps_rule("news is settled just once", news_is_settled_once(before, after))
  proved require kept

  kept = tx.keeps_rule(
    "a settlement says truly how, who and when",
    settlements_are_true(before, after, tx.user_id, tx.now),
  )
  proved require kept

  kept = tx.keeps_rule("a card has one caller", one_caller_each(before, after, tx.user_id, tx.now))
  proved require kept

  kept =
    tx.keeps_rule("a household that stops looking has no card", leavers_have_no_card(before, after))
  proved require kept
}

// A line that closes loses all its places, which `places_are_open` sees to.
fn everyone_left_is_owed_news(before: State, after: State) -> Bool {
  after.places.all_changes(before.places, (key, _, _) => {
    (animal, household) = key
    not is_left_waiting(before, after, household, animal) or after.news.has((household, animal))
  })
}

fn no_news_is_made_up(before: State, after: State, time: Moment) -> Bool {
  after.news.all_changes(before.news, (key, was, now) => match (was, now) {
    (none, some(added)) => is_left_waiting(before, after, key.0, key.1) and added.closed == time
    (some(first), some(second)) => first.order == second.order and first.closed == second.closed
    else => true
  })
}

fn is_left_waiting(before: State, after: State, household: HouseholdId, animal: AnimalId) -> Bool {
  before.places.has((animal, household))
    and before.animals.get(animal)?.has_open_line() == true
    and match after.animals.get(animal)?.status {
      some(:adopted(adopter)) => adopter != household
      some(:gone(_)) => true
      else => false
    }
}

fn news_stays_until_settled(before: State, after: State) -> Bool {
  after.news.all_changes(before.news, (key, _, now) => {
    now is not none or entries_settling(after, key).any(id => not before.history.has(id))
  })
}

// News arises only as its line closes, which happens once. So what has gone never comes back.
fn news_is_settled_once(before: State, after: State) -> Bool {
  after.history.all_changes(before.history, (id, _, added) => {
    key = added?.news_settled() else return true
    before.news.has(key)
      and not after.news.has(key)
      and entries_settling(after, key).all(other => other == id or before.history.has(other))
  })
}

fn entries_settling(db: State, key: NewsKey) -> List<Text> {
  claim every id: Text {
    result.has(id) == (db.history.row(id)?.news_settled() == key)
  }

  db.history.all_with_key(it => it.settled, key).keys()
}

fn settlements_are_true(before: State, after: State, author: Str, time: Moment) -> Bool {
  after.history.all_changes(before.history, (_, _, added) => {
    entry = added else return true
    :news_settled(how) = entry.event else return true
    (household, animal) = entry.news_settled() else return false
    entry.author == author and entry.at == time and match how {
      :no_longer_needed => after.households.get(household)?.status != :looking
      :told | :not_reached => before.news_calls.get(household) is some(call)
        and call.caller == author
        and call.animals.has(animal)
    }
  })
}

fn one_caller_each(before: State, after: State, author: Str, time: Moment) -> Bool {
  after.news_calls.all_changes(before.news_calls, (household, was, now) => match now {
    some(call) => {
      is_reserved = was is some(earlier) and earlier.caller != author and time < earlier.taken + 15m
      call.caller == author and call.taken == time and not is_reserved
    }
    none => was?.caller == author or after.households.get(household)?.status != :looking
  })
}

fn leavers_have_no_card(before: State, after: State) -> Bool {
  after.households.all_changes(before.households, (household, was, now) => {
    was?.status != :looking
      or now?.status == :looking
      or (after.news.count_under(household) == 0 and not after.news_calls.has(household))
  })
}
