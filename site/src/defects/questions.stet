// Asks the clerk whether a defect was still there, at the visits that an edit would have find it
// gone.
import widgets/dialog
import ../rules/amendment { Amendment, Answer, Question, amend }
import ../rules/units { Id }
import ../state
import ../words

// An edit that's waiting for an answer. None of it has been saved.
type Pending {
  home_id: Id,
  name: Text,
  amendment: Amendment,
  answers: List<Answer>,
  question: Question,
}

// Saves an edit once its questions have been answered, which is at once if it raises none, and then
// calls `on.saved`. A view has its own, and passes it to a QuestionDialog, so that a question goes
// when the screen or the defect that raised it does.
pub helper amender(on.saved: Amendment) {
  var pending: Pending? = none
  pub live question: Question? = @pending?.question

  pub fn save(home_id: Id, name: Str, amendment: Amendment) {
    attempt(home_id, name, amendment, [])
  }

  pub fn answer(was_there: Bool) {
    waiting = @pending else return
    answers = waiting.answers + [Answer { question: waiting.question, was_there }]
    attempt(waiting.home_id, waiting.name, waiting.amendment, answers)
  }

  pub fn cancel() { @pending = none }

  // Each attempt starts from the newest log, so an answer that another tab has outdated is asked
  // for again.
  fn attempt(home_id: Id, name: Str, amendment: Amendment, answers: List<Answer>) {
    var next: Question? = none
    state.change_home(home_id, name, home => next = amend(edit home, amendment, answers))
    @pending = next.map(it => Pending { home_id, name, amendment, answers, question: it })
    if @pending is none { on.saved(amendment) }
  }
}

// This isn't `dialog.confirm`, which can't tell No from Cancel.
pub view QuestionDialog(amendments: amender) {
  asked = amendments.question else return
  title = "Was “{asked.description}” still there?"
  visits = if asked.days.size == 1 { "that visit" } else { "those visits" }

  <dialog.AlertDialog
    class="question"
    key={asked.defect_id}
    aria-label={title}
    on.close={amendments.cancel()}
  >
    <h2>{title}</h2>
    <p>
      "{asked.fitting} was inspected again on {words.dates(asked.days)}. "
      "Yes ticks it at {visits}, and No records that it had gone."
    </p>
    <footer>
      <button class="ghost" on.click={amendments.cancel()}>"Cancel"</button>
      <button on.click={amendments.answer(false)}>"No"</button>
      <button on.click={amendments.answer(true)}>"Yes"</button>
    </footer>
  </dialog.AlertDialog>
}
