// The parts that every form shares.
import unicode
import widgets/dialog

pub type Name = Text where not unicode.trim(it).is_empty(), "Fill this in."

// A click outside does nothing, so that a slip doesn't lose a form that's half filled.
pub view FormDialog(title: Str, on.close, children: view()) {
  <dialog.AlertDialog role="dialog" aria-label={title} on.close={on.close()}>
    <h2>{title}</h2>
    children()
  </dialog.AlertDialog>
}

pub view FormButtons(label: Str, on.cancel) {
  <footer>
    <button type="button" on.click={on.cancel()}>"Cancel"</button>
    <button class="primary">{label}</button>
  </footer>
}

pub fn confirm_deletion(question: Str, detail: Str) -> Bool {
  await dialog.confirm(question, detail: detail, accept: "Delete", is_destructive: true)
}
