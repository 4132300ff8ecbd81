// The dialogs that start a hold and settle it.
import widgets/toasts
import ../../src/holds
import ../../src/standing { NextOffer, ShownHold }
import ../../src/switching { Choice }
import ./animal_parts { animal_label }
import ./dialogs { FormDialog }
import ./form_parts { FormButtons, NoteField }
import ./household_parts { phone_label }
import ./stall_dialogs { EndHoldDialog, PlanDialog }

// A step has its own copy of what was on the screen when its button was pressed. So a colleague's
// change can't swap the household under an open dialog, and the server refuses it instead.
pub type Step =
  | offer(NextOffer)
  | pass(ShownHold)
  | switch(ShownHold, List<Choice>)
  | adopt(ShownHold)
  | plan(ShownHold)
  | end(ShownHold)

pub view StepDialog(edit step: Step?) {
  match @step {
    some(:offer(offer)) => <OfferDialog offer={offer} on.close={@step = none}/>
    some(:pass(hold)) => <PassDialog hold={hold} on.close={@step = none}/>
    some(:switch(hold, choices)) => <SwitchDialog
      hold={hold}
      choices={choices}
      on.close={@step = none}
    />
    some(:adopt(hold)) => <AdoptDialog hold={hold} on.close={@step = none}/>
    some(:plan(hold)) => <PlanDialog hold={hold} on.close={@step = none}/>
    some(:end(hold)) => <EndHoldDialog hold={hold} on.close={@step = none}/>
    none => {}
  }
}

view OfferDialog(offer: NextOffer, on.close) {
  <FormDialog
    title="Offer {offer.household.name} a meeting with {offer.animal.name}"
    on.close={on.close()}
  >
    <form
      on.submit={
        phone = await Server.holds.offer(offer.animal.id, offer.household.id)
        toasts.show(
          "{offer.animal.name} is on hold. Call {phone_label(phone)}.",
          kind: :success,
          duration: 15s,
        )
        on.close()
      }
    >
      <p>
        "Place the hold before you dial, so that no colleague calls them too. Until they decide, their other lines will skip them and keep their place."
      </p>
      <FormButtons submit="Place the hold" on.cancel={on.close()}/>
    </form>
  </FormDialog>
}

view PassDialog(hold: ShownHold, on.close) {
  <FormDialog title="{hold.household.name} is passing on {hold.animal.name}" on.close={on.close()}>
    <form
      on.submit={
        await Server.holds.pass(hold.id, form)
        toasts.show("{hold.animal.name} is no longer on hold.")
        on.close()
      }
    >
      <p>"They'll leave {hold.animal.name}'s line, and keep their place in any others."</p>
      <NoteField label="Note (optional)" name="note"/>
      <FormButtons submit="Record the pass" on.cancel={on.close()}/>
    </form>
  </FormDialog>
}

view SwitchDialog(hold: ShownHold, choices: [Choice], on.close) {
  <FormDialog title="Switch {hold.household.name} from {hold.animal.name}" on.close={on.close()}>
    <form
      key={hold.id.id}
      on.submit={
        // allow(unchecked-edit): No field starts from a saved value.
        await Server.switching.switch_hold(hold.id, form)
        toasts.show("Switched {hold.household.name}'s hold.", kind: :success)
        on.close()
      }
    >
      if not choices.is_empty() { <ChoiceField choices={choices}/> }
      if choices.any(choice => choice.behind is none) {
        <p>
          "They'll leave {hold.animal.name}'s line, and keep their place in any others. The new hold starts now."
        </p>
        <NoteField label="Note (optional)" name="note"/>
        <FormButtons submit="Switch the hold" on.cancel={on.close()}/>
      } else {
        <p>"There's no animal to switch to."</p>
        <footer><button type="button" on.click={on.close()}>"Close"</button></footer>
      }
    </form>
  </FormDialog>
}

view ChoiceField(choices: [Choice]) {
  <fieldset name="animal" class="choices">
    <legend>"Switch to"</legend>
    for choice in choices {
      <label>
        <input
          type="radio"
          name="animal"
          value={Text(choice.animal)}
          required
          disabled={choice.behind is not none}
        />
        <span>
          {animal_label(choice.profile)}
          if choice.behind is some(name) {
            <small>"{name} is ahead in line, and is next to call."</small>
          }
        </span>
      </label>
    }
  </fieldset>
}

view AdoptDialog(hold: ShownHold, on.close) {
  <FormDialog title="{hold.household.name} is adopting {hold.animal.name}" on.close={on.close()}>
    <form
      on.submit={
        await Server.holds.adopt(hold.id, form)
        toasts.show("{hold.animal.name} is going home!", kind: :success)
        on.close()
      }
    >
      <p>
        "This closes {hold.animal.name}'s line, and takes the household out of every other. It can't be undone."
      </p>
      <NoteField label="Note (optional)" name="note"/>
      <FormButtons submit="Record the adoption" on.cancel={on.close()}/>
    </form>
  </FormDialog>
}
