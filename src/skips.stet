// The supervisors' record of who has been skipped, and why.
import server/backend { Tx, User }
import server/private_rows { Private }
import server/store
import ./access { Permit }
import ./account
import ./lines { ListedPlace }
import ./records { AnimalId, Hold, Skip }
import ./rules
import ./state { State }
import ./tags { AnimalTag, HouseholdTag }
import ./waitlist

// The busy households at the front of an animal's line, which this offer is about to go past.
pub fn made_by(db: State, animal: AnimalId, offer: Hold) -> List<Private<Skip>> {
  // This covers every offer and switch that's accepted.
  claim if db.places.row((animal, offer.household)) is not none
      and waitlist.free_ahead_of(db, animal, offer.household) is none {
    result == rules.skips_due(db, animal, offer)
  }

  claim are_distinct(result)

  var skips = List<Private<Skip>>()
  line = waitlist.line(db, animal)
  for index, waiter in line {
    invariant skips.size == index
    invariant every i in 0..index {
      line[i].household != offer.household
        and waitlist.considered_by(db, line[i].household) is not none
        and skips[i] == rules.skip_due(db, animal, offer, line[i].household, i + 1)
    }

    // A household that's switching is busy too, but the offer goes no further back.
    if waiter.household == offer.household { break }
    considering = waitlist.considered_by(db, waiter.household) else break
    skip = Skip {
      at: offer.offered,
      counselor: offer.counselor,
      household: waiter.household,
      animal,
      position: index + 1,
      considering,
      offered_to: offer.household,
    }

    skips.push(Private(access.supervisors, skip))
  }

  skips
}

spec fn are_distinct(skips: [Private<Skip>]) -> Bool {
  every i in 0..skips.size {
    every j in 0..i { skips[i] != skips[j] }
  }
}

pub type Skips = store.Table<Text, Private<Skip>>

// `after` is `before`, and one new row for each of these skips.
pub spec fn adds_just(before: Skips, after: Skips, skips: [Private<Skip>]) -> Bool {
  after.has_same_origin(before)
    and (every id: Text {
      after.row(id) == before.row(id)
        or (before.row(id) is none and after.row(id) is some(added) and skips.has(added))
    })
    and (every skip in skips {
      any id: Text { before.row(id) is none and after.row(id) == skip }
    })
    and every id: Text {
      every other: Text {
        if before.row(id) is none and before.row(other) is none and after.row(id) is some(added) {
          id == other or after.row(other) != added
        }
      }
    }
}

pub fn record(edit saved: Skips, edit tx: Tx, skips: [Private<Skip>]) {
  proved require are_distinct(skips)
  claim adds_just(old saved, saved, skips)

  for done, skip in skips {
    invariant adds_just(old saved, saved, skips[..done])

    saved.insert(tx.new_id(), skip)
  }
}

// What has become of a skipped household since.
pub type Sequel =
  | in_line(position: Int)
  | holding
  | adopted_it
  | adopted_another
  | missed_out
  | not_in_line

pub data ShownSkip {
  key id: Text,
  at: Moment,
  counselor: Text,
  household: HouseholdTag,
  animal: AnimalTag,
  position: Int,
  considering: AnimalTag,
  offered_to: HouseholdTag,
  sequel: Sequel,
}

// The newest come first.
export query list(user: User, db: State) -> List<ShownSkip> {
  permit = access.to_read(user, :supervise)
  skips = permit.skips(db)
  positions = waitlist.positions_in(db, Set.of(skips.map(((_, skip)) => skip.animal)))
  skips.reversed().map(((id, skip)) => ShownSkip {
    id,
    at: skip.at,
    counselor: account.name_of(db, skip.counselor),
    household: tags.household(db, permit, skip.household),
    animal: tags.animal(db, permit, skip.animal),
    position: skip.position,
    considering: tags.animal(db, permit, skip.considering),
    offered_to: tags.household(db, permit, skip.offered_to),
    sequel: sequel(db, permit, skip, positions.get((skip.animal, skip.household))),
  })
}

fn sequel(db: State, permit: Permit, skip: Skip, position_now: Int?) -> Sequel {
  if db.holds.get(skip.animal)?.household == skip.household { return :holding }
  if position_now is some(position) { return :in_line(position) }

  match (permit.animal(db, skip.animal).status, permit.household(db, skip.household).status) {
    (:adopted(adopter), _) if adopter == skip.household => :adopted_it
    (_, :adopted(_)) => :adopted_another
    (:adopted(_), _) => :missed_out
    else => :not_in_line
  }
}

// The busy households that a line has gone past, to its holder or else in search of someone to
// call.
export query at_present(user: User, db: State) -> List<ListedPlace> {
  permit = access.to_read(user, :supervise)
  ready = permit.animals(db).filter(((_, animal)) => animal.status is :ready)
  ready.flat_map(((id, _)) => {
    line = lines.places_for(db, permit, id)
    reached = line.find_where(place => place.turn is :holding(_))
      else line.find_where(place => place.turn is :next)
      else line.size
    line[..reached].filter(place => place.turn is :busy(_))
  })
}
