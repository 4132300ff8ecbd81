// Phoning a household that's owed news: taking its card, and recording how the call went.
import calls
import server/backend { Tx }
import ./access { Permit }
import ./account
import ./availability
import ./history
import ./lines
import ./news
import ./records { AnimalId, HouseholdId, News, NewsCall, Note, Reason }
import ./state { NewsKey, PlaceKey, State }

// An outcome names its call, so one that's late or is sent again can't settle a later call's news.
pub data CallId { household: HouseholdId, id: Text }

// From then on a colleague may take the card over. The call goes on until one does.
pub fn reserved_until(call: NewsCall) -> Moment { call.taken + 15m }

export mutation take_card(edit db: State, edit tx: Tx, household: HouseholdId) -> CallId {
  claim identical(db.places, old db.places) and identical(db.holds, old db.holds)
  claim identical(db.news, old db.news) and identical(db.history, old db.history)
  claim if succeeds {
    db.news_calls.row(household) is some(call) and every animal: AnimalId {
      call.animals.has(animal) == (db.news.row((household, animal)) is not none)
    }
  }

  name = access.to_change(tx, :keep_records).household(db, household).name
  animals = news.animals_owed(db, household)
  if animals.is_empty() { fail calls.invalid("{name} is no longer owed any news.") }
  if db.news_calls.get(household) is some(earlier)
      and earlier.caller != tx.user_id
      and tx.now < reserved_until(earlier) {
    fail calls.invalid("{account.name_of(db, earlier.caller)} is already calling {name}.")
  }

  id = tx.new_id()
  db.news_calls.put(household, NewsCall { id, caller: tx.user_id, taken: tx.now, animals })
  CallId { household, id }
}

export mutation put_back(edit db: State, edit tx: Tx, seen: CallId) {
  claim if succeeds { ends_own_call(old db, db, old tx.user_id, seen) }
  claim identical(db.places, old db.places) and identical(db.holds, old db.holds)
  claim identical(db.news, old db.news) and identical(db.history, old db.history)

  _ = own_call(db, access.to_change(tx, :keep_records), tx.user_id, seen)
  db.news_calls.remove(seen.household)
}

// What a household asks for, once it has heard the news.
pub type Wish = nothing | join(List<AnimalId>) | withdraw(Reason)

export mutation told(edit db: State, edit tx: Tx, seen: CallId, wish: Wish, note: Note = "") {
  claim if succeeds { ends_own_call(old db, db, old tx.user_id, seen) }
  claim if succeeds {
    identical(db.holds, old db.holds) and every key: PlaceKey {
      match wish {
        :join(animals) if key.1 == seen.household and animals.has(key.0) =>
          (old db.places).row(key) is none and db.places.row(key) is not none
        :withdraw(_) if key.1 == seen.household => db.places.row(key) is none
        else => db.places.row(key) == (old db.places).row(key)
      }
    }
  }

  call = own_call(db, access.to_change(tx, :keep_records), tx.user_id, seen)
  household = seen.household
  db.news_calls.remove(household)
  news.settle(edit db, edit tx, household, call.animals, :told, note)
  match wish {
    :nothing => {}
    :join(animals) => lines.join_each(edit db, edit tx, animals, household)
    :withdraw(reason) => availability.withdraw_household(edit db, edit tx, household, reason)
  }
}

export mutation no_answer(edit db: State, edit tx: Tx, seen: CallId, note: Note = "") {
  claim if succeeds { ends_own_call(old db, db, old tx.user_id, seen) }
  claim identical(db.places, old db.places) and identical(db.holds, old db.holds)

  call = own_call(db, access.to_change(tx, :keep_records), tx.user_id, seen)
  household = seen.household
  db.news_calls.remove(household)
  history.record(edit db, edit tx, :no_answer, none, household, note)

  var not_reached = List<AnimalId>()
  for (animal, item) in news.owed_to(db, household) {
    invariant every given_up in not_reached { call.animals.has(given_up) }
    invariant every key: NewsKey {
      db.news.row(key)?.order == (old db.news).row(key)?.order
        and db.news.row(key)?.closed == (old db.news).row(key)?.closed
    }

    var updated = News { ..item, waits_until: tx.now + 4h }
    if call.animals.has(animal) {
      updated.unanswered.push(tx.now)
      if have_tried_enough(updated.unanswered) { not_reached.push(animal) }
    }

    db.news.put((household, animal), updated)
  }

  news.settle(edit db, edit tx, household, not_reached, :not_reached, note)
}

fn have_tried_enough(unanswered: [Moment]) -> Bool {
  unanswered.size >= 3 and unanswered[unanswered.size - 1] >= unanswered[0] + 24h
}

fn own_call(db: State, permit: Permit, user_id: Str, seen: CallId) -> NewsCall {
  latest = db.news_calls.get(seen.household)
  if latest is some(call) and call.id == seen.id and call.caller == user_id { return call }

  name = permit.household(db, seen.household).name
  why: Text = if latest is some(call) and call.caller != user_id {
    "{account.name_of(db, call.caller)} has taken this card"
  } else if db.news.count_under(seen.household) == 0 {
    "That call has ended, and {name} is no longer owed any news"
  } else {
    "That call has already ended"
  }

  fail calls.invalid("{why}, so nothing was recorded.")
}

spec fn ends_own_call(before: State, after: State, user_id: Str, seen: CallId) -> Bool {
  before.news_calls.row(seen.household) is some(call)
    and call.id == seen.id
    and call.caller == user_id
    and after.news_calls.row(seen.household) is none
}
