// What the server saves. Rows are held in memory, and each change has to pass the rules in rules/,
// and is synced to a log on disk, before the reply is sent.
import server/members
import server/private_rows { Private }
import server/saved_state
import server/store
import ./records {
  Animal, AnimalId, Contact, Entry, Hold, Household, HouseholdId, Name, News, NewsCall, Place, Skip,
}
import ./roles { Role }
import ./rules

pub type State {
  pub names: store.Table<Text, Name> = store.Table(),  // by account id
  pub animals: store.Table<AnimalId, Animal> = store.Table(),
  pub households: store.Table<HouseholdId, Household> = store.Table(),
  pub contacts: store.Table<HouseholdId, Private<Contact>> = store.Table(),
  pub places: Places = store.Table(),

  // The key is the animal, so there's nowhere to save a second hold on it.
  pub holds: store.Table<AnimalId, Hold, store.InMemory, HoldIndexes> = store.Table(),
  pub history: store.Table<Text, Entry, store.InMemory, EntryIndexes> = store.Table(),
  pub skips: store.Table<Text, Private<Skip>> = store.Table(),

  // For each account that hasn't accepted, the one that invited it last. An invitation from an
  // earlier release has no row.
  pub senders: store.Table<Text, Text> = store.Table(),

  // Only the news that's still owed. A household has a card on To tell while it has a row here.
  pub news: store.Table<NewsKey, News> = store.Table(),

  // The key is the household, so there's nowhere to save a second caller for its card.
  pub news_calls: store.Table<HouseholdId, NewsCall> = store.Table(),
}

pub State is store.Tables

pub type NewsKey = (HouseholdId, AnimalId)
pub type PlaceKey = (AnimalId, HouseholdId)
pub type Places = store.Table<PlaceKey, Place, store.InMemory, PlaceIndexes>
pub data PlaceIndexes { household: store.Index<HouseholdId> }

pub PlaceIndexes is store.Indexes<PlaceKey, Place> {
  fn add_keys(edit self, key: PlaceKey, _place: Place) { @household.add(key.1) }
}

pub data HoldIndexes { household: store.Index<HouseholdId> }

pub HoldIndexes is store.Indexes<AnimalId, Hold> {
  fn add_keys(edit self, _animal: AnimalId, hold: Hold) { @household.add(hold.household) }
}

pub data EntryIndexes {
  animal: store.Index<AnimalId>,
  household: store.Index<HouseholdId>,
  settled: store.Index<NewsKey>,
}

pub EntryIndexes is store.Indexes<Text, Entry> {
  fn add_keys(edit self, _id: Text, entry: Entry) {
    if entry.animal is some(id) { @animal.add(id) }
    if entry.household is some(id) { @household.add(id) }
    if entry.news_settled() is some(key) { @settled.add(key) }
  }
}

pub const database = saved_state.Database<State>.new()

// Users sign in with an email address that they've shown is theirs. Their session is in a cookie.
pub const store_options: saved_state.Options = saved_state.Options {
  members: members.Options {
    token_transport: :cookie,
    names: :confirmed_emails,
    top_role: Role.supervisor.rank(),  // This lets one supervisor remove another who has left.
  },
}

pub State is saved_state.Stored {
  keeps_members = true
  keeps_jobs = true
  keeps_files = true

  // Stet's `Staff` are those who manage accounts. At a shelter, that's the supervisors.
  staff_role = Role.supervisor.rank()

  // This runs after every change, whatever made it. If a rule is broken, nothing is saved, and the
  // log names the first one.
  fn rules(before: State, after: State, edit tx: saved_state.Tx) {
    // This one is about every subject. Keep it here, since the prover passes the rules below on to
    // the routes only through a function that has a `proved require` of its own.
    by_staff = tx.role >= Role.staff.rank() or rules.leaves_shelter_alone(before, after)
    kept = tx.keeps_rule("a newcomer changes nothing about the shelter", by_staff)
    proved require kept

    rules.about_access(before, after, edit tx)
    rules.about_holds(before, after, edit tx)
    rules.about_adoption(before, after, edit tx)
    rules.about_places(before, after, edit tx)
    rules.about_skips(before, after, edit tx)
    rules.about_records(before, after, edit tx)
    rules.about_history(before, after, edit tx)
    rules.about_news(before, after, edit tx)
  }

  // These run after every change too, and on all the saved rows when a new release starts.
  fn invariants(before: State, after: State, edit checks: saved_state.Checks) {
    var kept = checks.keeps_rule("a household has one hold", rules.one_hold_each(before, after))
    proved require kept

    kept = checks.keeps_rule("a holder is in the line", rules.holders_are_in_line(before, after))
    proved require kept

    kept = checks.keeps_rule(
      "only an animal that's ready is on hold",
      rules.held_animals_are_ready(before, after),
    )
    proved require kept

    kept = checks.keeps_rule(
      "only those who are looking wait, in open lines",
      rules.places_are_open(before, after),
    )
    proved require kept

    kept = checks.keeps_rule(
      "no two places in a line share a ticket",
      rules.tickets_differ(before, after),
    )
    proved require kept
  }
}
