// Every dialog and question opens through this file, which lets only the one that was asked for
// last open. Most open at once. One that needs the server first, as Switch does, may get its reply
// after the person has moved on, and would then cover or replace the dialog that they're typing in.
import calls { CallError }
import widgets/dialog

// How many dialogs and questions have been asked for, including those that have closed again.
var asked_for = 0

// A click outside an AlertDialog does nothing, so a stray one loses no typing.
pub view FormDialog(title: Str, on.close, children: view()) {
  // This runs once as the dialog appears, so that no button has to remember to count it.
  task overtake_waiting_dialogs { @asked_for += 1 }

  <dialog.AlertDialog class="form-dialog" aria-label={title} on.close={on.close()}>
    <div class="stack">
      <h2>{title}</h2>
      children()
    </div>
  </dialog.AlertDialog>
}

// Asks before something that can't be undone.
pub fn confirm(title: Str, detail: Str, accept: Str) -> Bool {
  @asked_for += 1
  await dialog.confirm(title, detail, accept: accept, is_destructive: true)
}

// Fetches what a dialog needs before it can open. Returns none if another has been asked for
// meanwhile, and then this one must not open.
pub fn fetch_unless_overtaken<T>(fetch: fn() -> T fails CallError) -> T? {
  @asked_for += 1
  own_number = @asked_for
  fetched = await fetch()
  if @asked_for == own_number { some(fetched) } else { none }
}
