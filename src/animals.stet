// The shelter's animals.
import calls { Edit }
import server/backend { Now, Tx, User }
import ./access { Permit }
import ./availability { AnimalRevision }
import ./records { Animal, AnimalId, Profile }
import ./standing { Standing }
import ./state { State }
import ./tags { AnimalTag }
import ./waitlist { NextFor }

pub data AnimalFile {
  key id: AnimalId,
  tag: AnimalTag,
  profile: Profile,
  entered: Moment,
  has_open_line: Bool,
  line_size: Int,
  standing: Standing,
  revision: AnimalRevision,
}

// The animals whose lines are open, or else those whose lines have closed, in the order that they
// were entered.
export query list(user: User, db: State, now: Now, past: Bool = false) -> List<AnimalFile> {
  permit = access.to_read(user)
  next_for = waitlist.next_for(db)
  permit.animals(db)
    .filter(((_, animal)) => animal.has_open_line() != past)
    .map(((id, _)) => file_for(db, permit, next_for, id, now))
}

export query file(user: User, db: State, now: Now, id: AnimalId) -> AnimalFile {
  file_for(db, access.to_read(user), waitlist.next_for(db), id, now)
}

fn file_for(db: State, permit: Permit, next_for: NextFor, id: AnimalId, now: Moment) -> AnimalFile {
  animal = permit.animal(db, id)
  AnimalFile {
    id,
    tag: tags.animal(db, permit, id),
    profile: animal.profile,
    entered: animal.entered,
    has_open_line: animal.has_open_line(),
    line_size: db.places.count_under(id),
    standing: standing.of_animal(db, permit, next_for, id, now),
    revision: AnimalRevision { animal: id, number: animal.revision },
  }
}

export mutation add(edit db: State, edit tx: Tx, profile: Profile) -> AnimalId {
  _ = access.to_change(tx, :keep_records)
  id = AnimalId(tx.new_id())
  db.animals.insert(id, Animal { profile, entered: tx.now })
  id
}

export mutation update(
  edit db: State,
  edit tx: Tx,
  id: AnimalId,
  change: Edit<Profile>,
) -> Profile {
  var animal = access.to_change(tx, :keep_records).animal(db, id)
  animal.profile = change.over(animal.profile)
  db.animals.put(id, animal)
  animal.profile
}
