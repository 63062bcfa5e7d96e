// The form that starts a visit, or corrects one.
import calls { Edit }
import editing { Draft }
import form_state
import icons { Icon }
import router
import unicode
import ../defects/questions { QuestionDialog, amender }
import ../forms { FormButtons, FormDialog, refuse_future }
import ../rules/amendment { Amendment }
import ../rules/home { Home, Visit }
import ../state

pub view LogVisitButton(home: Home) {
  var is_open = false

  <button class="primary" on.click={@is_open = true}>
    <Icon name={icons.clipboard_check}/>"Log a visit"
  </button>
  if @is_open {
    <VisitDialog home={home} existing={none} on.close={@is_open = false}/>
  }
}

pub view VisitDialog(home: Home, existing: Visit?, on.close) {
  var draft = Draft.of(existing).preset((edit new) => if existing is none {
    new.set(Visit { date: state.today, clerk: home.visits.last()?.clerk else "" })
  })

  live amendments = amender(on.saved: follow_visit(value))

  // A visit's address has its date, which may have changed.
  fn follow_visit(saved: Amendment) {
    if saved is :correct_visit(_, visit) { router.replace(address_of(home, visit)) }
    on.close()
  }

  fn save(change: Edit<Visit?>) {
    Visit { date, clerk, note } = form_state.typed(change) else return
    refuse_future(date, "date")
    visit = Visit { date, clerk: unicode.trim(clerk), note: unicode.trim(note) }
    if existing is some(original) {
      @amendments.save(home.id, "edited a visit", :correct_visit(original.date, visit))
    } else {
      state.change_home(home.id, "started a visit", it => it.add_visit(visit))
      router.push(address_of(home, visit))
      on.close()
    }
  }

  <FormDialog
    title={if existing is none { "Log a visit" } else { "Edit this visit" }}
    on.close={on.close()}
  >
    <form edits={edit @draft} key={home.id} on.submit={save(form)}>
      <label>"Day of the visit" <input type="date" value={edit @draft.date}/></label>
      <small class="muted">
        "Only a visit within a tenancy's dates can put damage down to it."
      </small>
      <label>"Clerk" <input value={edit @draft.clerk}/></label>
      <label>"Note" <textarea value={edit @draft.note}></textarea></label>
      <FormButtons
        label={if existing is none { "Start the visit" } else { "Save visit" }}
        on.cancel={on.close()}
      />
    </form>
  </FormDialog>
  <QuestionDialog amendments={@amendments}/>
}

fn address_of(home: Home, visit: Visit) -> Href { "/homes/{home.id}/visits/{visit.date}" }
