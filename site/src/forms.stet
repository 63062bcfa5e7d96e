// The parts that every form shares.
import calls
import unicode
import widgets/dialog
import ./rules/units { Day, Price }
import ./state

pub type Name = Text where not unicode.trim(it).is_empty(), "Fill this in."

// A click outside does nothing, so that a slip doesn't lose a form that's half filled.
pub view FormDialog(title: Str, on.close, children: view()) {
  <dialog.AlertDialog role="dialog" aria-label={title} on.close={on.close()}>
    <h2>{title}</h2>
    children()
  </dialog.AlertDialog>
}

pub view FormButtons(label: Str, on.cancel, children: view() = view() {}) {
  <footer>
    children()
    <button type="button" on.click={on.cancel()}>"Cancel"</button>
    <button class="primary">{label}</button>
  </footer>
}

pub fn confirm_deletion(question: Str, detail: Str) -> Bool {
  await dialog.confirm(question, detail: detail, accept: "Delete", is_destructive: true)
}

// The log is of what has happened, so a visit or a piece of work can't be dated ahead.
pub fn refuse_future(day: Day, field: Str) {
  if state.today < day {
    fail calls.invalid("That day hasn't come yet.", field: field)
  }
}

pub view PriceField(label: Str, name: HtmlName, price: Price? = none) {
  <label>
    "{label} ({state.book.currency.code})"
    <input name={name} inputmode="decimal" autocomplete="off" value={price}/>
  </label>
}
