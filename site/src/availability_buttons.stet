// The buttons that pause an animal's meetings, close its line, and end a household's search.
import calls
import icons { Icon }
import widgets/menus
import ../../src/animals { AnimalFile }
import ../../src/availability
import ../../src/households { HouseholdFile }
import ../../src/records { Reason }
import ./dialogs { FormDialog }
import ./form_parts { FormButtons, NoteField }

pub view AnimalAvailability(file: AnimalFile) {
  live decision = calls.deciding_on(file.revision)
  var is_pausing = false
  var is_closing = false

  if file.standing is :paused(_) {
    <button on.click={await Server.availability.resume(@decision.seen)}>
      <Icon name={icons.play}/>"Resume meetings"
    </button>
  }
  if file.has_open_line and file.standing is not :on_hold(_) {
    <menus.Menu class="icon" aria-label="More">
      view label() { <Icon name={icons.ellipsis}/> }
      if file.standing is not :paused(_) {
        <menus.MenuItem on.click={@is_pausing = true}>"Pause meetings"</menus.MenuItem>
      }
      <menus.MenuItem on.click={@is_closing = true}>"No longer at the shelter"</menus.MenuItem>
    </menus.Menu>
  }
  if @is_pausing {
    <ReasonDialog
      title="Pause {file.profile.name}'s meetings"
      submit="Pause"
      on.confirm={await Server.availability.pause(@decision.seen, value)}
      on.close={@is_pausing = false}
    >
      "Nobody is called until you resume them. Everyone keeps their place, and others can still join."
    </ReasonDialog>
  }
  if @is_closing {
    <ReasonDialog
      title="{file.profile.name} is no longer at the shelter"
      submit="Close the line"
      is_destructive={true}
      on.confirm={await Server.availability.mark_gone(file.id, value)}
      on.close={@is_closing = false}
    >
      "Everyone is taken off this line. It can't be undone."
    </ReasonDialog>
  }
}

pub view HouseholdAvailability(file: HouseholdFile) {
  live decision = calls.deciding_on(file.revision)
  var is_withdrawing = false

  if not file.is_looking {
    <button on.click={await Server.availability.look_again(@decision.seen)}>
      "Start looking again"
    </button>
  } else if file.search is not :considering(_) {
    <button on.click={@is_withdrawing = true}>"Withdraw"</button>
  }
  if @is_withdrawing {
    <ReasonDialog
      title="{file.details.name} is no longer looking"
      submit="Leave every line"
      is_destructive={true}
      on.confirm={await Server.availability.withdraw(@decision.seen, value)}
      on.close={@is_withdrawing = false}
    >
      "They give up all their places. If they come back, they'll join each line at the back."
    </ReasonDialog>
  }
}

view ReasonDialog(
  title: Str,
  submit: Str,
  on.confirm: Reason,
  on.close,
  children: view(),
  is_destructive: Bool = false,
) {
  fn confirm(reason: Reason) { await on.confirm(reason) }

  <FormDialog title={title} on.close={on.close()}>
    <form
      on.submit={
        await confirm(form)
        on.close()
      }
    >
      <p>children()</p>
      <NoteField label="Reason" name="reason" required/>
      <FormButtons submit={submit} is_destructive={is_destructive} on.cancel={on.close()}/>
    </form>
  </FormDialog>
}
