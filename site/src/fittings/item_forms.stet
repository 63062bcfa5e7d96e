// The forms for when an item comes into a home, and when it goes.
import ../forms { FormButtons, FormDialog, PriceField, refuse_future }
import ../rules/fitting { Fitting }
import ../rules/item { Item }
import ../rules/units { Day, Id, Price }
import ../state

pub view ReplaceDialog(home_id: Id, fitting: Fitting, on.close) {
  fn save(date: Day, cost: Price) {
    refuse_future(date, "date")
    state.change_fitting(
      home_id,
      fitting.id,
      "replaced {fitting.title()}",
      it => it.replace(date, cost),
    )
    on.close()
  }

  <FormDialog title="Replace {fitting.title()}" on.close={on.close()}>
    <form on.submit={save(form)}>
      <label>"Replaced on" <input name="date" type="date" value={state.today}/></label>
      <PriceField label="Cost when new" name="cost" price={fitting.latest().cost}/>
      <small class="muted">"The new one isn't assumed sound until a visit has inspected it."</small>
      <FormButtons label="Save replacement" on.cancel={on.close()}/>
    </form>
  </FormDialog>
}

pub view TakeOutDialog(home_id: Id, fitting: Fitting, on.close) {
  fn save(date: Day) {
    refuse_future(date, "date")
    state.change_fitting(
      home_id,
      fitting.id,
      "took out {fitting.title()}",
      it => it.set_removed(date),
    )
    on.close()
  }

  <FormDialog title="Take out {fitting.title()}" on.close={on.close()}>
    <form on.submit={save(form)}>
      <label>"Taken out on" <input name="date" type="date" value={state.today}/></label>
      <small class="muted">
        "Its history stays, but later visits and the forecast leave it out."
      </small>
      <FormButtons label="Take it out" on.cancel={on.close()}/>
    </form>
  </FormDialog>
}

pub view CorrectItemDialog(home_id: Id, fitting_id: Id, position: Size, item: Item, on.close) {
  fn save(fitted: Day, cost: Price) {
    refuse_future(fitted, "fitted")
    state.change_fitting(
      home_id,
      fitting_id,
      "corrected an item",
      it => it.correct_item(position, fitted, cost),
    )
    on.close()
  }

  <FormDialog title="Correct this item" on.close={on.close()}>
    <form on.submit={save(form)}>
      <label>"Fitted on" <input name="fitted" type="date" value={item.fitted}/></label>
      <PriceField label="Cost when new" name="cost" price={item.cost}/>
      <FormButtons label="Save item" on.cancel={on.close()}/>
    </form>
  </FormDialog>
}
