// The households that are owed news, as the screens show them.
import server/backend { Now, User }
import ./access { Permit }
import ./account
import ./calling { CallId }
import ./news
import ./records { AnimalId, HouseholdId, News }
import ./state { NewsKey, PlaceKey, State }
import ./tags { AnimalTag, HouseholdTag }
import ./waitlist

pub data Card {
  household: HouseholdTag,
  notes: Text,
  places: List<CardPlace>,
  news: List<ShownNews>,
  call: ShownCall?,
  waits_until: Moment?,  // while it's under Try later
}

// `reserved_until` is none once a colleague may take the card over.
pub data ShownCall {
  id: CallId,
  caller: Text,
  is_mine: Bool,
  taken: Moment,
  reserved_until: Moment?,
  animals: List<AnimalId>,
}

pub data CardPlace { animal: AnimalTag, position: Int, is_held: Bool }
pub data ShownNews { animal: AnimalTag, closed: Moment, fate: Fate, unanswered: List<Moment> }

// This has no room for the adopter, whom a card never names.
pub type Fate = adopted | gone(reason: Text)

// The card with the oldest news comes first.
export query cards(user: User, db: State, now: Now) -> List<Card> {
  permit = access.to_read(user)
  households = Set.of(oldest_first(db).map(key => key.0)).into_list()
  wanted = Set.of(households.flat_map(household => waitlist.animals_wanted_by(db, household)))
  positions = waitlist.positions_in(db, wanted)
  households.map(household => card(db, permit, positions, household, user.id, now))
}

fn card(
  db: State,
  permit: Permit,
  positions: Map<PlaceKey, Int>,
  household: HouseholdId,
  user_id: Str,
  now: Moment,
) -> Card {
  owed = news.owed_to(db, household)
  is_waiting = owed.all(((_, item)) => item.is_waiting(now))
  held = waitlist.considered_by(db, household)
  Card {
    household: tags.household(db, permit, household),
    notes: permit.contact(db, household).notes,
    places: waitlist.animals_wanted_by(db, household).map(animal => CardPlace {
      animal: tags.animal(db, permit, animal),
      position: positions.get((animal, household)) else panic("each of its lines was read"),
      is_held: held == animal,
    }),
    waits_until: if is_waiting { owed[0].1.waits_until } else { none },
    news: owed.map(((animal, item)) => shown_news(db, permit, animal, item)),
    call: db.news_calls.get(household).map(call => ShownCall {
      id: CallId { household, id: call.id },
      caller: account.name_of(db, call.caller),
      is_mine: call.caller == user_id,
      taken: call.taken,
      reserved_until: if now < calling.reserved_until(call) {
        calling.reserved_until(call)
      } else {
        none
      },
      animals: call.animals,
    }),
  }
}

fn shown_news(db: State, permit: Permit, animal: AnimalId, item: News) -> ShownNews {
  ShownNews {
    animal: tags.animal(db, permit, animal),
    closed: item.closed,
    unanswered: item.unanswered,
    fate: match permit.animal(db, animal).status {
      :adopted(_) => :adopted
      :gone(reason) => :gone(reason)
      :ready | :paused(_) => panic("a line that has closed never reopens")
    },
  }
}

// The cards that aren't under Try later.
export query count(user: User, db: State, now: Now) -> Int {
  _ = access.to_read(user)
  due = db.news.all().to_list().filter(((_, item)) => not item.is_waiting(now))
  Set.of(due.map(((key, _)) => key.0)).size
}

// For each household that's owed news, the names of those animals.
pub type Owed = Map<HouseholdId, List<Text>>

// The call board may name one household for hundreds of animals, so this isn't in each one's file.
export query animals_owed(user: User, db: State) -> Owed {
  permit = access.to_read(user)
  var names: Owed = Map()
  for (household, animal) in oldest_first(db) {
    names.get_or_insert(household, []).push(permit.animal(db, animal).profile.name)
  }

  names
}

fn oldest_first(db: State) -> List<NewsKey> {
  db.news.all().to_list().sorted_by(((_, item)) => item.order).map(((key, _)) => key)
}
