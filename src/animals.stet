// The shelter's animals.
import calls { Edit }
import server/backend { Tx, User }
import ./access
import ./records { Animal, AnimalId, Profile }
import ./state { State }

pub data ListedAnimal { key id: AnimalId, profile: Profile }

export query list(user: User, db: State) -> List<ListedAnimal> {
  access.to_read(user)
    .animals(db)
    .map(((id, animal)) => ListedAnimal { id, profile: animal.profile })
}

pub data AnimalFile { id: AnimalId, profile: Profile, entered: Moment }

export query file(user: User, db: State, id: AnimalId) -> AnimalFile {
  animal = access.to_read(user).animal(db, id)
  AnimalFile { id, profile: animal.profile, entered: animal.entered }
}

export mutation add(edit db: State, edit tx: Tx, profile: Profile) -> AnimalId {
  _ = access.to_change(tx, :keep_records)
  id = AnimalId(tx.new_id())
  db.animals.insert(id, Animal { profile, entered: tx.now })
  id
}

export mutation update(
  edit db: State,
  edit tx: Tx,
  id: AnimalId,
  change: Edit<Profile>,
) -> Profile {
  var animal = access.to_change(tx, :keep_records).animal(db, id)
  animal.profile = change.over(animal.profile)
  db.animals.put(id, animal)
  animal.profile
}
