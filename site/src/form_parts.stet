// The pieces that the forms are made of.

// An input and its label. If what's typed is refused, Stet puts the reason after the label, inside
// the div.
pub view Field(label: Str, ...input) {<div><label>{label} <input .../></label></div>}

pub view NoteField(label: Str, ...textarea) {
  <div><label>{label} <textarea rows="2" ...></textarea></label></div>
}

pub view FormButtons(submit: Str, on.cancel, is_destructive: Bool = false) {
  <footer>
    <button type="button" on.click={on.cancel()}>"Cancel"</button>
    <button class={if is_destructive { "danger" } else { "primary" }}>
      {submit}
    </button>
  </footer>
}
