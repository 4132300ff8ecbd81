// The dialogs that enter an animal and change it.
import editing { Draft }
import router
import ../../src/animals { AnimalFile }
import ../../src/records { Profile, Sex, Species }
import ./animal_parts { sex_label, species_label }
import ./dialogs { FormDialog }
import ./form_parts { Field, FormButtons, NoteField }

pub view NewAnimalDialog(on.close) {
  var draft = Draft<Profile>.blank()

  <FormDialog title="New animal" on.close={on.close()}>
    <form
      edits={edit @draft}
      key={1}
      on.submit={
        id = await Server.animals.add(form)
        form.reset()
        router.push("/animals/{id}")
      }
    >
      <ProfileFields profile={edit @draft}/>
      <FormButtons submit="Add animal" on.cancel={on.close()}/>
    </form>
  </FormDialog>
}

pub view EditAnimalDialog(file: AnimalFile, on.close) {
  var draft = Draft.of(file.profile)

  <FormDialog title="Edit {file.profile.name}" on.close={on.close()}>
    <form
      edits={edit @draft}
      key={file.id}
      on.submit={
        await Server.animals.update(file.id, form)
        on.close()
      }
    >
      <ProfileFields profile={edit @draft}/>
      <FormButtons submit="Save" on.cancel={on.close()}/>
    </form>
  </FormDialog>
}

view ProfileFields(edit profile: Draft<Profile>) {
  <div class="pair">
    <Field label="Name" value={edit @profile.name} required autofocus autocomplete="off"/>
    <label>
      "Kind of animal"
      <select value={edit @profile.species}>
        for species in Species.all {
          <option value={species.name}>{species_label(species)}</option>
        }
      </select>
    </label>
  </div>
  <Field label="Breed" value={edit @profile.breed}/>
  <div class="pair">
    <label>
      "Sex"
      <select value={edit @profile.sex}>
        for sex in Sex.all { <option value={sex.name}>{sex_label(sex)}</option> }
      </select>
    </label>
    <Field label="Age" value={edit @profile.age} placeholder="3 years"/>
    <Field label="Kennel" value={edit @profile.kennel}/>
  </div>
  <NoteField label="What a household should know" value={edit @profile.notes}/>
}
