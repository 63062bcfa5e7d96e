// Asks the clerk whether a defect was still there, at the visits that an edit would have find it
// gone.
import widgets/dialog
import ../rules/amendment { Amendment, Answer, Question, amend }
import ../rules/units { Id }
import ../state
import ../words

// An edit that's waiting for an answer. None of it has been saved.
pub type Pending {
  home_id: Id,
  name: Text,
  amendment: Amendment,
  answers: List<Answer>,
  question: Question,
}

// Saves the edit, or else returns it with its next question. Each attempt starts from the newest
// log, so an answer that another tab has outdated is asked for again.
pub fn attempt(
  home_id: Id,
  name: Str,
  amendment: Amendment,
  answers: List<Answer> = [],
) -> Pending? {
  var next: Question? = none
  state.change_home(home_id, name, home => next = amend(edit home, amendment, answers))
  Pending { home_id, name, amendment, answers, question: try next }
}

// This isn't `dialog.confirm`, which can't tell No from Cancel.
pub view QuestionDialog(edit pending: Pending?, on.saved) {
  fn answer(was_there: Bool) {
    Pending { home_id, name, amendment, answers, question } = @pending else return
    @pending = attempt(home_id, name, amendment, answers + [Answer { question, was_there }])
    if @pending is none { on.saved() }
  }

  asked = @pending?.question else return
  title = "Was “{asked.description}” still there?"
  visits = if asked.days.size == 1 { "that visit" } else { "those visits" }

  <dialog.AlertDialog
    class="question"
    key={asked.defect_id}
    aria-label={title}
    on.close={@pending = none}
  >
    <h2>{title}</h2>
    <p>
      "{asked.fitting} was inspected again on {words.dates(asked.days)}. "
      "Yes ticks it at {visits}, and No records that it had gone."
    </p>
    <footer>
      <button class="ghost" on.click={@pending = none}>"Cancel"</button>
      <button on.click={answer(false)}>"No"</button>
      <button on.click={answer(true)}>"Yes"</button>
    </footer>
  </dialog.AlertDialog>
}
