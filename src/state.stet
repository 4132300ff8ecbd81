// What the server saves, and the rules that every change has to follow. Rows are held in memory,
// and each change is synced to a log on disk before the reply is sent.
import server/members
import server/private_rows { Private }
import server/saved_state
import server/store
import ./records {
  Animal, AnimalId, Contact, Entry, Hold, Household, HouseholdId, Name, News, NewsCall, Place, Skip,
}
import ./roles { Role }
import ./rules

pub type State {
  pub names: store.Table<Text, Name> = store.Table(),  // by account id
  pub animals: store.Table<AnimalId, Animal> = store.Table(),
  pub households: store.Table<HouseholdId, Household> = store.Table(),
  pub contacts: store.Table<HouseholdId, Private<Contact>> = store.Table(),
  pub places: Places = store.Table(),

  // The key is the animal, so there's nowhere to save a second hold on it.
  pub holds: store.Table<AnimalId, Hold, store.InMemory, HoldIndexes> = store.Table(),
  pub history: store.Table<Text, Entry, store.InMemory, EntryIndexes> = store.Table(),
  pub skips: store.Table<Text, Private<Skip>> = store.Table(),

  // For each account that hasn't accepted, the one that invited it last. An invitation from an
  // earlier release has no row.
  pub senders: store.Table<Text, Text> = store.Table(),

  // Only the news that's still owed. A household has a card on To tell while it has a row here.
  pub news: store.Table<NewsKey, News> = store.Table(),

  // The key is the household, so there's nowhere to save a second caller for its card.
  pub news_calls: store.Table<HouseholdId, NewsCall> = store.Table(),
}

pub State is store.Tables

pub type NewsKey = (HouseholdId, AnimalId)
pub type PlaceKey = (AnimalId, HouseholdId)
pub type Places = store.Table<PlaceKey, Place, store.InMemory, PlaceIndexes>
pub data PlaceIndexes { household: store.Index<HouseholdId> }

pub PlaceIndexes is store.Indexes<PlaceKey, Place> {
  fn add_keys(edit self, key: PlaceKey, _place: Place) { @household.add(key.1) }
}

pub data HoldIndexes { household: store.Index<HouseholdId> }

pub HoldIndexes is store.Indexes<AnimalId, Hold> {
  fn add_keys(edit self, _animal: AnimalId, hold: Hold) { @household.add(hold.household) }
}

pub data EntryIndexes {
  animal: store.Index<AnimalId>,
  household: store.Index<HouseholdId>,
  settled: store.Index<NewsKey>,
}

pub EntryIndexes is store.Indexes<Text, Entry> {
  fn add_keys(edit self, _id: Text, entry: Entry) {
    if entry.animal is some(id) { @animal.add(id) }
    if entry.household is some(id) { @household.add(id) }
    if entry.news_settled() is some(key) { @settled.add(key) }
  }
}

pub const database = saved_state.Database<State>.new()

// Users sign in with an email address that they've shown is theirs. Their session is in a cookie.
pub const store_options: saved_state.Options = saved_state.Options {
  members: members.Options {
    token_transport: :cookie,
    names: :confirmed_emails,
    top_role: Role.supervisor.rank(),  // This lets one supervisor remove another who has left.
  },
}

pub State is saved_state.Stored {
  keeps_members = true
  keeps_jobs = true
  keeps_files = true

  // Stet's `Staff` are those who manage accounts. At a shelter, that's the supervisors.
  staff_role = Role.supervisor.rank()

  // This runs after every change, whatever made it. If a rule is broken, nothing is saved.
  fn rules(before: State, after: State, edit tx: saved_state.Tx) {
    is_staff = tx.role >= Role.staff.rank()
    is_counselor = tx.role >= Role.counselor.rank()
    is_supervisor = tx.role >= Role.supervisor.rank()

    only_own_name =
      after.names.all_changes(before.names, (member_id, _, _) => member_id == tx.user_id)
    tx.guard_rule("only a supervisor sets someone else's name", only_own_name or is_supervisor)

    are_backed = rules.senders_still_supervise(after, tx.members)
    tx.guard_rule("no invitation outlasts its sender's role", are_backed)

    by_staff = is_staff or rules.leaves_shelter_alone(before, after)
    kept_staff = tx.keeps_rule("a newcomer changes nothing about the shelter", by_staff)
    proved require kept_staff

    kept_places = tx.keeps_rule("no place is ever moved", rules.no_place_moves(before, after))
    proved require kept_places

    kept_back =
      tx.keeps_rule("a new place is at the back", rules.new_places_are_last(before, after))
    proved require kept_back

    by_counselor = is_counselor or after.holds.all_changes(before.holds, (_, _, _) => false)
    kept_counselor = tx.keeps_rule("only a counselor makes or ends a hold", by_counselor)
    proved require kept_counselor

    by_supervisor = is_supervisor or rules.no_hold_is_released(before, after)
    kept_supervisor = tx.keeps_rule("only a supervisor puts a holder back in line", by_supervisor)
    proved require kept_supervisor

    kept_holds = tx.keeps_rule("an animal has one hold", rules.no_hold_is_replaced(before, after))
    proved require kept_holds

    are_signed = rules.holds_say_who_and_when(before, after, tx.user_id, tx.now)
    kept_signed = tx.keeps_rule("a hold says who offered it, and when", are_signed)
    proved require kept_signed

    are_soon = rules.meetings_are_soon(before, after, tx.now)
    kept_soon = tx.keeps_rule("a meeting is set ahead, within 14 days of the offer", are_soon)
    proved require kept_soon

    kept_turns = tx.keeps_rule("nobody jumps the line", rules.holds_are_in_turn(before, after))
    proved require kept_turns

    are_kept = rules.offers_cost_no_place(before, after)
    kept_skipped = tx.keeps_rule("a skipped household keeps its place", are_kept)
    proved require kept_skipped

    by_holder = rules.adopted_once_by_holder(before, after)
    kept_adopter = tx.keeps_rule("an animal is adopted once, by its holder", by_holder)
    proved require kept_adopter

    are_cleared = rules.adoptions_clear_lines(before, after)
    kept_cleared = tx.keeps_rule("an adoption takes both out of every line", are_cleared)
    proved require kept_cleared

    are_marked = rules.adopters_are_marked(before, after)
    kept_marked = tx.keeps_rule("an adoption marks its adopter, and nobody else", are_marked)
    proved require kept_marked

    kept_gone =
      tx.keeps_rule("an animal that's gone stays gone", rules.gone_is_final(before, after))
    proved require kept_gone

    are_revised = rules.statuses_have_revisions(before, after)
    kept_revised = tx.keeps_rule("each change of status has a new revision", are_revised)
    proved require kept_revised

    are_unknown = rules.new_phones_are_unknown(before, after)
    kept_phones = tx.keeps_rule("a new Phone is one number that nobody else has", are_unknown)
    proved require kept_phones

    all_remain = rules.nobody_is_deleted(before, after)
    kept_records = tx.keeps_rule("animals and households are never deleted", all_remain)
    proved require kept_records

    are_recorded = rules.every_edit_is_recorded(before, after)
    kept_edits = tx.keeps_rule("a change of name or Phone is in the history", are_recorded)
    proved require kept_edits

    are_true = rules.recorded_edits_are_true(before, after, tx.user_id, tx.now)
    kept_true_edits = tx.keeps_rule("an edit has one entry, with who, when and what", are_true)
    proved require kept_true_edits

    are_spared = rules.bystanders_keep_places(before, after)
    kept_bystanders = tx.keeps_rule("a bystander keeps its place", are_spared)
    proved require kept_bystanders

    none_missed = rules.every_skip_is_recorded(before, after)
    kept_every_skip = tx.keeps_rule("an offer records everyone that it skips", none_missed)
    proved require kept_every_skip

    are_real = rules.no_skip_is_made_up(before, after)
    kept_real_skips = tx.keeps_rule("no skip is made up", are_real)
    proved require kept_real_skips

    are_single = rules.no_skip_is_repeated(before, after)
    kept_single_skips = tx.keeps_rule("no skip is recorded twice", are_single)
    proved require kept_single_skips

    are_owed = rules.everyone_left_is_owed_news(before, after)
    kept_owed = tx.keeps_rule("everyone who is left in a closed line is owed news", are_owed)
    proved require kept_owed

    is_real = rules.no_news_is_made_up(before, after, tx.now)
    kept_real_news = tx.keeps_rule("no news is made up", is_real)
    proved require kept_real_news

    has_stayed = rules.news_stays_until_settled(before, after)
    kept_news = tx.keeps_rule("news stays until the history says how it was settled", has_stayed)
    proved require kept_news

    is_once = rules.news_is_settled_once(before, after)
    kept_once = tx.keeps_rule("news is settled just once", is_once)
    proved require kept_once

    are_earned = rules.settlements_are_true(before, after, tx.user_id, tx.now)
    kept_earned = tx.keeps_rule("a settlement says truly how, who and when", are_earned)
    proved require kept_earned

    is_alone = rules.one_caller_each(before, after, tx.user_id, tx.now)
    kept_caller = tx.keeps_rule("a card has one caller", is_alone)
    proved require kept_caller

    are_cardless = rules.leavers_have_no_card(before, after)
    kept_cardless = tx.keeps_rule("a household that stops looking has no card", are_cardless)
    proved require kept_cardless

    kept_past = tx.keeps_rule("the past is never changed", rules.past_is_fixed(before, after))
    proved require kept_past
  }

  // These run after every change too, and on all the saved rows when a new release starts.
  fn invariants(before: State, after: State, edit checks: saved_state.Checks) {
    kept_one = checks.keeps_rule("a household has one hold", rules.one_hold_each(before, after))
    proved require kept_one

    kept_in_line =
      checks.keeps_rule("a holder is in the line", rules.holders_are_in_line(before, after))
    proved require kept_in_line

    are_ready = rules.held_animals_are_ready(before, after)
    kept_ready = checks.keeps_rule("only an animal that's ready is on hold", are_ready)
    proved require kept_ready

    are_open = rules.places_are_open(before, after)
    kept_open = checks.keeps_rule("only those who are looking wait, in open lines", are_open)
    proved require kept_open

    has_no_tie = rules.tickets_differ(before, after)
    kept_tickets = checks.keeps_rule("no two places in a line share a ticket", has_no_tie)
    proved require kept_tickets
  }
}
