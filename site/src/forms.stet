// The parts that every form shares.
import calls
import widgets/dialog
import ./rules/units { Day }
import ./state

// A click outside does nothing, so that a slip doesn't lose a form that's half filled.
pub view FormDialog(title: Str, on.close, children: view()) {
  <dialog.AlertDialog role="dialog" aria-label={title} on.close={on.close()}>
    <h2>{title}</h2>
    children()
  </dialog.AlertDialog>
}

pub view FormButtons(label: Str, on.cancel, children: view() = view() {}) {
  <footer>
    children()
    <button type="button" on.click={on.cancel()}>"Cancel"</button>
    <button class="primary">{label}</button>
  </footer>
}

pub fn confirm_deletion(question: Str, detail: Str) -> Bool {
  await dialog.confirm(question, detail: detail, accept: "Delete", is_destructive: true)
}

// The log is of what has happened, so a visit or a piece of work can't be dated ahead.
pub fn refuse_future(day: Day, field: Str) {
  if state.today < day {
    fail calls.invalid("That day hasn't come yet.", field: field)
  }
}

// This takes an input's `value`, since some amounts may be blank and they have different limits.
pub view PriceField(label: Str, ...input) {
  <label>
    "{label} ({state.book.currency.code})" <input inputmode="decimal" autocomplete="off" .../>
  </label>
}
