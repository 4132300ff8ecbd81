// The dialogs that update a hold's plan, and that end a hold with no outcome.
import calls { Seen }
import editing { Draft }
import widgets/toasts
import ../../src/animals
import ../../src/stalls
import ../../src/standing { ShownHold }
import ./dialogs { FormDialog }
import ./form_parts { Field, FormButtons, NoteField }

pub view PlanDialog(hold: ShownHold, on.close) {
  // The draft has to follow the saved plan, so that the form can show a colleague's change.
  live file = Server.animals.file(hold.animal.id)
  live plan = if @file?.standing is some(:on_hold(latest)) and latest.id == hold.id {
    latest.plan
  } else {
    hold.plan
  }

  var draft = Draft.of(@plan)

  <FormDialog title="{hold.household.name} and {hold.animal.name}" on.close={on.close()}>
    <form
      edits={edit @draft}
      key={hold.id.id}
      on.submit={
        await Server.stalls.set_plan(hold.id, form)
        on.close()
      }
    >
      <Field label="Meeting time" type="datetime-local" value={edit @draft.meeting}/>
      <NoteField
        label="Note for colleagues"
        placeholder="Left a voicemail"
        value={edit @draft.note}
      />
      <FormButtons submit="Save" on.cancel={on.close()}/>
    </form>
  </FormDialog>
}

pub view EndHoldDialog(hold: ShownHold, on.close) {
  <FormDialog title="End the hold on {hold.animal.name}" on.close={on.close()}>
    <form
      on.submit={
        // allow(unchecked-edit): `hold` is the step's own copy, which no refresh changes.
        await Server.stalls.end_hold(hold.id, Seen.of(hold.plan), form)
        toasts.show("{hold.animal.name} is no longer on hold.")
        on.close()
      }
    >
      if not hold.is_stalled { <p class="alert warning">"This hold hasn't stalled yet."</p> }
      <fieldset name="keeps_place">
        <legend>"What happens to {hold.household.name}?"</legend>
        <label>
          <input type="radio" name="keeps_place" value="false" required/>
          "They leave this line, so it can move on"
        </label>
        <label>
          <input type="radio" name="keeps_place" value="true" required/>
          "They keep their place, and can be called again"
        </label>
      </fieldset>
      <NoteField label="Reason" name="reason" required/>
      <FormButtons submit="End the hold" is_destructive={true} on.cancel={on.close()}/>
    </form>
  </FormDialog>
}
