// What the forms share.
import widgets/dialog

// An input and its label. If what's typed is refused, Stet puts the reason after the label, inside
// the div.
pub view Field(label: Str, ...input) {<div><label>{label} <input .../></label></div>}

pub view LongField(label: Str, ...textarea) {
  <div><label>{label} <textarea rows="2" ...></textarea></label></div>
}

// A stray click outside doesn't close this, since that would hide what's been typed. It opens
// scrolled to its first field, unless what's above that has to be read first.
pub view FormDialog(
  title: Str,
  hint: Str = "",
  opens_at_top: Bool = false,
  on.close,
  children: view(),
) {
  <dialog.AlertDialog class="form-dialog" aria-label={title} on.close={on.close()}>
    <hgroup>
      <h2 tabindex={if opens_at_top { "-1" }} autofocus={opens_at_top}>
        {title}
      </h2>
      if not hint.is_empty() { <p>{hint}</p> }
    </hgroup>
    children()
  </dialog.AlertDialog>
}

pub view FormButtons(accept: Str, on.dismiss) {
  <footer>
    <button class="primary">{accept}</button>
    <button type="button" on.click={on.dismiss()}>"Cancel"</button>
  </footer>
}
