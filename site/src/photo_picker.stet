// An animal's photo, and the button that changes it.
import icons { Icon }
import uploads
import ../../src/photos
import ../../src/records { AnimalId }
import ../../src/tags { AnimalTag }

action upload(animal: AnimalId, file: File) {
  queue if running

  _ = await uploads.send(file, () => await Server.photos.set(animal, file), group: Str(animal))
}

pub view PhotoPicker(animal: AnimalTag) {
  if animal.photo is some(photo) {
    <img class="photo" src="/photos/{animal.id}/{photo}" alt="Photo of {animal.name}"/>
  }
  <div>
    <uploads.FileButton
      accept="image/*"
      multiple={false}
      on.files={for file in value { upload(animal.id, file) }}
    >
      <Icon name={icons.camera}/>
      if animal.photo is none { "Add a photo" } else { "Change the photo" }
    </uploads.FileButton>
    <uploads.UploadList group={Str(animal.id)}/>
  </div>
}
