// The form that logs a repair, or corrects or takes back one.
import ../forms { FormButtons, FormDialog, PriceField, refuse_future }
import ../rules/defect { Defect, Repair }
import ../rules/units { Day, Id, Price }
import ../state

pub view RepairDialog(home_id: Id, fitting_id: Id, defect: Defect, on.close) {
  fn set_repair(name: Str, repair: Repair?) {
    state.change_home(home_id, name, home => {
      home.change_defect(fitting_id, defect.id, it => it.repair = repair)
    })

    on.close()
  }

  fn save(date: Day, cost: Price) {
    refuse_future(date, "date")
    set_repair("logged a repair", Repair { date, cost })
  }

  <FormDialog title="Repair of “{defect.description}”" on.close={on.close()}>
    <form on.submit={save(form)}>
      <label>
        "Repaired on" <input name="date" type="date" value={defect.repair?.date else state.today}/>
      </label>
      <PriceField
        label="Cost to the landlord"
        name="cost"
        price={defect.repair?.cost else defect.quote()}
      />
      <small class="muted">
        "This takes the place of any quote. If the tenant paid for it, enter 0."
      </small>
      <FormButtons label="Save repair" on.cancel={on.close()}>
        if defect.repair is not none {
          <button type="button" class="ghost" on.click={set_repair("removed a repair", none)}>
            "Remove repair"
          </button>
        }
      </FormButtons>
    </form>
  </FormDialog>
}
