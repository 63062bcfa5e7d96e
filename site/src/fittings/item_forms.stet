// The forms for when an item comes into a home, and when it goes.
import calls { Edit }
import editing { Draft }
import form_state
import ../forms { FormButtons, FormDialog, PriceField, refuse_future }
import ../rules/fitting { Fitting }
import ../rules/item { Item }
import ../rules/units { Day, Id, Price }
import ../state

data Purchase { fitted: Day, cost: Price }

pub view ReplaceDialog(home_id: Id, fitting: Fitting, on.close) {
  var draft = Draft<Purchase>.blank()
    .preset((edit new) => new.set(Purchase { fitted: state.today, cost: fitting.latest().cost }))

  fn save(purchase: Purchase) {
    refuse_future(purchase.fitted, "fitted")
    state.change_home(
      home_id,
      "replaced {fitting.title()}",
      home => home.replace(fitting.id, purchase.fitted, purchase.cost),
    )
    on.close()
  }

  <FormDialog title="Replace {fitting.title()}" on.close={on.close()}>
    <form edits={edit @draft} key={fitting.id} on.submit={save(form)}>
      <label>"Replaced on" <input type="date" value={edit @draft.fitted}/></label>
      <PriceField label="Cost when new" value={edit @draft.cost}/>
      <small class="muted">"The new one isn't assumed sound until a visit has inspected it."</small>
      <FormButtons label="Save replacement" on.cancel={on.close()}/>
    </form>
  </FormDialog>
}

pub view TakeOutDialog(home_id: Id, fitting: Fitting, on.close) {
  fn save(date: Day) {
    refuse_future(date, "date")
    state.change_fitting(
      home_id,
      fitting.id,
      "took out {fitting.title()}",
      it => it.set_removed(date),
    )
    on.close()
  }

  <FormDialog title="Take out {fitting.title()}" on.close={on.close()}>
    // allow(unchecked-edit): the form only suggests today's date.
    <form on.submit={save(form)}>
      <label>"Taken out on" <input name="date" type="date" value={state.today}/></label>
      <small class="muted">
        "Its history stays, but later visits and the forecast leave it out."
      </small>
      <FormButtons label="Take it out" on.cancel={on.close()}/>
    </form>
  </FormDialog>
}

pub view CorrectItemDialog(home_id: Id, fitting_id: Id, position: Size, item: Item, on.close) {
  var draft = Draft.of(Purchase { fitted: item.fitted, cost: item.cost })

  fn save(change: Edit<Purchase>) {
    Purchase { fitted, cost } = form_state.typed(change)
    refuse_future(fitted, "fitted")
    state.change_fitting(
      home_id,
      fitting_id,
      "corrected an item",
      it => it.correct_item(position, fitted, cost),
    )
    on.close()
  }

  <FormDialog title="Correct this item" on.close={on.close()}>
    <form edits={edit @draft} key={position} on.submit={save(form)}>
      <label>"Fitted on" <input type="date" value={edit @draft.fitted}/></label>
      <PriceField label="Cost when new" value={edit @draft.cost}/>
      <FormButtons label="Save item" on.cancel={on.close()}/>
    </form>
  </FormDialog>
}
