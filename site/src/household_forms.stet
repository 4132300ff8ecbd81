// The dialogs that enter a household and change it.
import editing { Draft }
import router
import ../../src/households { Details, HouseholdFile }
import ./dialogs { FormDialog }
import ./form_parts { Field, FormButtons, NoteField }
import ./line_forms { AnimalsField }

pub view NewHouseholdDialog(on.close) {
  var draft = Draft<Details>.blank()

  <FormDialog title="New household" on.close={on.close()}>
    <form
      edits={edit @draft}
      key={1}
      on.submit={
        id = await Server.households.add(form)
        form.reset()
        router.push("/households/{id}")
      }
    >
      <DetailsFields details={edit @draft}/>
      <AnimalsField/>
      <FormButtons submit="Add household" on.cancel={on.close()}/>
    </form>
  </FormDialog>
}

pub view EditHouseholdDialog(file: HouseholdFile, on.close) {
  var draft = Draft.of(file.details)

  <FormDialog title="Edit {file.details.name}" on.close={on.close()}>
    <form
      edits={edit @draft}
      key={file.id}
      on.submit={
        await Server.households.update(file.id, form)
        on.close()
      }
    >
      <DetailsFields details={edit @draft}/>
      <FormButtons submit="Save" on.cancel={on.close()}/>
    </form>
  </FormDialog>
}

view DetailsFields(edit details: Draft<Details>) {
  <Field label="Name" value={edit @details.name} required autofocus autocomplete="off"/>
  <div class="pair">
    <Field label="Phone" type="tel" value={edit @details.phone} required autocomplete="off"/>
    <Field label="Email" type="email" value={edit @details.email} autocomplete="off"/>
  </div>
  <NoteField label="Notes about their home, and when to call" value={edit @details.notes}/>
}
