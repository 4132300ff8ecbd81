// The pieces that the forms are made of.
import widgets/dialog
import ./dialog_turns

// An input and its label. If what's typed is refused, Stet puts the reason after the label, inside
// the div.
pub view Field(label: Str, ...input) {<div><label>{label} <input .../></label></div>}

pub view NoteField(label: Str, ...textarea) {
  <div><label>{label} <textarea rows="2" ...></textarea></label></div>
}

// A click outside an AlertDialog does nothing, so a stray one loses no typing.
pub view FormDialog(title: Str, on.close, children: view()) {
  task take_turn { _ = dialog_turns.take_turn() }

  <dialog.AlertDialog class="form-dialog" aria-label={title} on.close={on.close()}>
    <div class="stack">
      <h2>{title}</h2>
      children()
    </div>
  </dialog.AlertDialog>
}

pub view FormButtons(submit: Str, on.cancel, is_destructive: Bool = false) {
  <footer>
    <button type="button" on.click={on.cancel()}>"Cancel"</button>
    <button class={if is_destructive { "danger" } else { "primary" }}>
      {submit}
    </button>
  </footer>
}
