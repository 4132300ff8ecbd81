// The rows that the server saves. A form shows the message that follows each `where`.
import server/backend_uploads { SavedFile }
import server/private_rows { Private }

pub type AnimalId = distinct Text
pub type HouseholdId = distinct Text

pub type Name = Text
  where not it.is_blank() and it.char_count() <= 60, "Enter a name of up to 60 characters."

pub type ShortText = Text where it.char_count() <= 60, "Keep this to 60 characters."
pub type Note = Text where it.char_count() <= 1_000, "Keep this to 1,000 characters."

pub type Reason = Text
  where not it.is_blank() and it.char_count() <= 1_000, "Give a reason, in up to 1,000 characters."

// ## Animals

pub type Species = dog | cat | rabbit | bird | other
pub type Sex = unknown | female | male

// The part of an animal that staff type in.
pub data Profile {
  name: Name,
  species: Species = :dog,
  breed: ShortText = "",
  sex: Sex = :unknown,
  age: ShortText = "",
  kennel: ShortText = "",
  notes: Note = "",
}

pub type AnimalStatus = ready | paused(reason: Text) | adopted(HouseholdId) | gone(reason: Text)

pub data Photo { id: Text, file: SavedFile }

// `revision` counts the changes of status, which tells one pause from a later one.
pub data Animal {
  profile: Profile,
  entered: Moment,
  status: AnimalStatus = :ready,
  photo: Photo? = none,
  revision: Int = 0,
}

pub fn Animal.with_status(self, status: AnimalStatus) -> Animal {
  Animal { ..self, status, revision: @revision + 1 }
}

pub fn Animal.has_open_line(self) -> Bool { @status is :ready | :paused(_) }

// ## Households

// This also fits the free text that an earlier release saved. A new one has to pass `phones.parse`.
pub type Phone = Text
  where it.size <= 60 and it.bytes.count(byte => byte.is_digit()) >= 5,
    "Enter one full number, such as 503-555-0141 x12 or +61 412 345 678. Remarks and second numbers belong in the notes."

pub type Email = Text where it.size <= 254, "That's too long for an email address."

pub data Contact { phone: Phone, email: Email = "", notes: Note = "" }
pub type HouseholdStatus = looking | adopted(AnimalId) | withdrawn

// `revision` counts the changes of status, as an animal's does.
pub data Household {
  name: Name,
  entered: Moment,
  status: HouseholdStatus = :looking,
  revision: Int = 0,
}

pub fn Household.with_status(self, status: HouseholdStatus) -> Household {
  Household { ..self, status, revision: @revision + 1 }
}

// ## Lines

// A line is in the order of its tickets. Those are never reissued to close a gap, so nothing that
// happens to other households can cost one its place.
pub data Place { ticket: Int, joined: Moment }

// ## Holds

pub data Plan { meeting: Moment? = none, note: Note = "" }

// `counselor` is the account that made the offer.
pub data Hold {
  id: Text,
  household: HouseholdId,
  counselor: Text,
  offered: Moment,
  plan: Plan = Plan {},
}

// ## News

// A household has yet to be told that an animal's line has closed. `order` sorts after that of all
// earlier news, including the news for those who were ahead in that line.
pub data News {
  order: Text,
  closed: Moment,
  unanswered: List<Moment> = [],
  waits_until: Moment? = none,
}

// A card is under Try later while all of its news is waiting, so fresh news brings it back.
pub fn News.is_waiting(self, now: Moment) -> Bool { @waits_until is some(until) and now < until }

pub type Settlement = told | not_reached | no_longer_needed

// `caller` is the account that has a household's card, and `animals` is the news that was owed when
// they took it.
pub data NewsCall { id: Text, caller: Text, taken: Moment, animals: List<AnimalId> }

// ## History

pub type Event =
  | joined_line
  | left_line
  | offered
  | planned(meeting: Moment?)
  | hold_ended(kept_place: Bool)
  | passed
  | adopted
  | adopted_another
  | line_closed
  | paused
  | resumed
  | gone
  | withdrew
  | looking_again
  | edited
  | news_settled(Settlement)
  | no_answer

pub data Rewrite { was: Text, now: Text }
pub data Rewrites { name: Rewrite?, phone: Rewrite? }

// Only `edited` has `rewrites`. They're private to the household, as its Contact is.
pub data Entry {
  at: Moment,
  author: Text,
  event: Event,
  animal: AnimalId?,
  household: HouseholdId?,
  note: Note,
  rewrites: Private<Rewrites>? = none,
}

pub fn Entry.news_settled(self) -> (HouseholdId, AnimalId)? {
  if @event is :news_settled(_) { (try @household, try @animal) } else { none }
}

// `household` was at `position` in `animal`'s line when a meeting went to someone behind it.
pub data Skip {
  at: Moment,
  counselor: Text,
  household: HouseholdId,
  animal: AnimalId,
  position: Int,
  considering: AnimalId,
  offered_to: HouseholdId,
}
