// The dialogs that start a hold and settle it.
import widgets/toasts
import ../../src/holds
import ../../src/standing { Call, ShownHold }
import ./form_parts { FormButtons, FormDialog, NoteField }
import ./household_parts { phone_label }
import ./stall_dialogs { EndHoldDialog, PlanDialog }

// A step has its own copy of what was on the screen when its button was pressed. So a colleague's
// change can't swap the household under an open dialog, and the server refuses it instead.
pub type Step = offer(Call) | pass(ShownHold) | adopt(ShownHold) | plan(ShownHold) | end(ShownHold)

pub view StepDialog(edit step: Step?) {
  match @step {
    some(:offer(call)) => <OfferDialog call={call} on.close={@step = none}/>
    some(:pass(hold)) => <PassDialog hold={hold} on.close={@step = none}/>
    some(:adopt(hold)) => <AdoptDialog hold={hold} on.close={@step = none}/>
    some(:plan(hold)) => <PlanDialog hold={hold} on.close={@step = none}/>
    some(:end(hold)) => <EndHoldDialog hold={hold} on.close={@step = none}/>
    none => {}
  }
}

view OfferDialog(call: Call, on.close) {
  <FormDialog
    title="Offer {call.household.name} a meeting with {call.animal.name}"
    on.close={on.close()}
  >
    <form
      on.submit={
        await Server.holds.offer(call.animal.id, call.household.id)
        toasts.show(
          "{call.animal.name} is on hold. Call {phone_label(call.household.phone)}.",
          kind: :success,
          duration: 15s,
        )
        on.close()
      }
    >
      <p>
        "Place the hold before you dial, so that no colleague calls them too. Until they decide, their other lines will skip them and keep their place."
      </p>
      <FormButtons submit="Place the hold" on.cancel={on.close()}/>
    </form>
  </FormDialog>
}

view PassDialog(hold: ShownHold, on.close) {
  <FormDialog title="{hold.household.name} is passing on {hold.animal.name}" on.close={on.close()}>
    <form
      on.submit={
        await Server.holds.pass(hold.id, form)
        toasts.show("{hold.animal.name} is no longer on hold.")
        on.close()
      }
    >
      <p>"They'll leave {hold.animal.name}'s line, and keep their place in any others."</p>
      <NoteField label="Note (optional)" name="note"/>
      <FormButtons submit="Record the pass" on.cancel={on.close()}/>
    </form>
  </FormDialog>
}

view AdoptDialog(hold: ShownHold, on.close) {
  <FormDialog title="{hold.household.name} is adopting {hold.animal.name}" on.close={on.close()}>
    <form
      on.submit={
        await Server.holds.adopt(hold.id, form)
        toasts.show("{hold.animal.name} is going home!", kind: :success)
        on.close()
      }
    >
      <p>
        "This closes {hold.animal.name}'s line, and takes the household out of every other. It can't be undone."
      </p>
      <NoteField label="Note (optional)" name="note"/>
      <FormButtons submit="Record the adoption" on.cancel={on.close()}/>
    </form>
  </FormDialog>
}
