// The form that logs a repair, or corrects or takes back one.
import calls { Edit }
import editing { Draft }
import form_state
import ../forms { FormButtons, FormDialog, PriceField, refuse_future }
import ../rules/defect { Defect, Repair }
import ../rules/units { Id }
import ../state
import ./questions { QuestionDialog, amender }

pub view RepairDialog(home_id: Id, fitting_id: Id, defect: Defect, on.close) {
  var draft = Draft.of(defect.repair).preset((edit new) => if defect.repair is none {
    new.date.set(state.today)
    if defect.quote() is some(price) { new.cost.set(price) }
  })

  live amendments = amender(on.saved: on.close())

  fn set_repair(name: Str, repair: Repair?) {
    @amendments.save(home_id, name, :set_repair(fitting_id, defect.id, repair))
  }

  fn save(change: Edit<Repair?>) {
    repair = form_state.typed(change) else return
    refuse_future(repair.date, "date")
    set_repair("logged a repair", repair)
  }

  <FormDialog title="Repair of “{defect.description}”" on.close={on.close()}>
    <form edits={edit @draft} key={defect.id} on.submit={save(form)}>
      <label>"Repaired on" <input type="date" value={edit @draft.date}/></label>
      <PriceField label="Cost to the landlord" value={edit @draft.cost}/>
      <small class="muted">
        "This takes the place of any quote. If the tenant paid for it, enter 0."
        if state.book.policy.vat_rate > 0 and defect.repair is none and defect.quote() is not none {
          " It starts at the quote, which is before VAT. Enter all that was paid, as no VAT is added."
        }
      </small>
      <FormButtons label="Save repair" on.cancel={on.close()}>
        if defect.repair is not none {
          <button type="button" class="ghost" on.click={set_repair("removed a repair", none)}>
            "Remove repair"
          </button>
        }
      </FormButtons>
    </form>
  </FormDialog>
  <QuestionDialog amendments={@amendments}/>
}
