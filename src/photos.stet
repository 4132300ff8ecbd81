// Each animal can have one photo.
import calls { Upload }
import server/backend { After, Request, Tx, User }
import server/backend_uploads { SavedFile }
import server/http
import ./access
import ./records { Animal, AnimalId, Photo }
import ./state { database, State }

export mutation set(user: User, animal: AnimalId, photo: Upload<5_000_000>) -> After<NewPhoto, ()> {
  run in background

  _ = access.to_read(user)  // A newcomer's file is refused before it reaches the disk.
  After(NewPhoto { animal, photo })
}

data NewPhoto { animal: AnimalId, photo: Upload<5_000_000> }

NewPhoto is backend_uploads.Change {
  fn save(self, _user: User, edit db: State, edit tx: Tx, file: SavedFile) {
    pet = access.to_change(tx, :keep_records).animal(db, @animal)
    if not file.is_picture() {
      fail calls.invalid("Choose a JPEG, PNG, GIF or WebP picture.")
    }

    db.animals.put(@animal, Animal { ..pet, photo: Photo { id: tx.new_id(), file } })
  }
}

// The address ends in the photo's id only so that a page shows a new one at once.
pub fn send(
  caller: http.SignedIn<Text>,
  edit out: http.Stream,
  request: Request,
  animal: Str,
  _photo: Str,
) {
  folder = database.upload_folder()
  backend_uploads.send(request, caller, database.state(), folder, edit out, (db, user) => {
    access.to_read(user).animal(db, AnimalId(animal)).photo?.file else fail calls.not_found()
  })
}
