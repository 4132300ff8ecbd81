// The shelter's animals.
import server/backend { Tx, User }
import ./access
import ./records { Animal, AnimalId, Profile }
import ./state { State }

pub data ListedAnimal { key id: AnimalId, profile: Profile }

export query list(user: User, db: State) -> List<ListedAnimal> {
  access.to_read(user)
    .animals(db)
    .map(((id, animal)) => ListedAnimal { id, profile: animal.profile })
}

export mutation add(edit db: State, edit tx: Tx, profile: Profile) -> AnimalId {
  _ = access.to_change(tx, :keep_records)
  id = AnimalId(tx.new_id())
  db.animals.insert(id, Animal { profile, entered: tx.now })
  id
}
