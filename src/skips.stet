// The supervisors' record of who has been skipped, and why.
import server/backend { Tx, User }
import server/private_rows { Private }
import ./access { Permit }
import ./account
import ./lines { ListedPlace }
import ./records { AnimalId, HouseholdId, Skip }
import ./state { State }
import ./tags { AnimalTag, HouseholdTag }
import ./waitlist

// Records everyone who is ahead of the household that has just been offered this animal.
pub fn record(edit db: State, edit tx: Tx, animal: AnimalId, offered_to: HouseholdId) {
  for index, waiter in waitlist.line(db, animal) {
    if waiter.household == offered_to { break }
    considering =
      waitlist.considered_by(db, waiter.household) else panic("only a busy household is skipped")
    skip = Skip {
      at: tx.now,
      counselor: tx.user_id,
      household: waiter.household,
      animal,
      position: index + 1,
      considering,
      offered_to,
    }

    db.skips.insert(tx.new_id(), Private(access.supervisors, skip))
  }
}

// What has become of a skipped household since.
pub type Sequel =
  | in_line(position: Int)
  | holding
  | adopted_it
  | adopted_another
  | missed_out
  | not_in_line

pub data ShownSkip {
  key id: Text,
  at: Moment,
  counselor: Text,
  household: HouseholdTag,
  animal: AnimalTag,
  position: Int,
  considering: AnimalTag,
  offered_to: HouseholdTag,
  sequel: Sequel,
}

// The newest come first.
export query list(user: User, db: State) -> List<ShownSkip> {
  permit = access.to_read(user, :supervise)
  permit.skips(db).reversed().map(((id, skip)) => ShownSkip {
    id,
    at: skip.at,
    counselor: account.name_of(db, skip.counselor),
    household: tags.household(db, permit, skip.household),
    animal: tags.animal(db, permit, skip.animal),
    position: skip.position,
    considering: tags.animal(db, permit, skip.considering),
    offered_to: tags.household(db, permit, skip.offered_to),
    sequel: sequel(db, permit, skip),
  })
}

fn sequel(db: State, permit: Permit, skip: Skip) -> Sequel {
  if db.holds.get(skip.animal)?.household == skip.household { return :holding }
  if waitlist.position(db, skip.animal, skip.household) is some(position) {
    return :in_line(position)
  }

  match (permit.animal(db, skip.animal).status, permit.household(db, skip.household).status) {
    (:adopted(adopter), _) if adopter == skip.household => :adopted_it
    (_, :adopted(_)) => :adopted_another
    (:adopted(_), _) => :missed_out
    else => :not_in_line
  }
}

// The busy households that a line has gone past, to its holder or else in search of someone to
// call.
export query at_present(user: User, db: State) -> List<ListedPlace> {
  permit = access.to_read(user, :supervise)
  ready = permit.animals(db).filter(((_, animal)) => animal.status is :ready)
  ready.flat_map(((id, _)) => {
    line = lines.places_for(db, permit, id)
    reached = line.find_where(place => place.turn is :holding(_))
      else line.find_where(place => place.turn is :next)
      else line.size
    line[..reached].filter(place => place.turn is :busy(_))
  })
}
