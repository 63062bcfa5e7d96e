// The forms that put a fitting in the inventory, and that correct its name.
import calls { Edit }
import editing { Draft }
import form_state
import text_search
import unicode
import widgets/combobox
import widgets/toasts
import ../forms { FormButtons, FormDialog, PriceField, refuse_future }
import ../rules/fitting { Fitting }
import ../rules/home { Home }
import ../rules/item { Item }
import ../rules/policy { Category }
import ../rules/units { Day, Name, Price }
import ../state

const usual_rooms: List<Text> = ["Hall", "Living room", "Kitchen", "Bedroom", "Bathroom"]

data Naming { room: Name, name: Name, category: Category }
data NewFitting { naming: Naming, fitted: Day, cost: Price }

// A first inventory has dozens of fittings, so this stays open, on the same room, until it's
// closed.
pub view AddFittingDialog(home: Home, on.close) {
  var last_added: NewFitting? = none
  var draft = Draft<NewFitting>.blank().preset((edit new) => if @last_added is some(last) {
    new.naming.room.set(last.naming.room)
    new.fitted.set(last.fitted)
  })

  fn add(new: NewFitting) {
    refuse_future(new.fitted, "fitted")
    fitting = Fitting {
      id: state.new_id(),
      room: unicode.trim(new.naming.room),
      name: unicode.trim(new.naming.name),
      category: new.naming.category,
      items: [Item { fitted: new.fitted, cost: new.cost }],
    }

    state.change_home(home.id, "added {fitting.title()}", it => it.save_fitting(fitting))
    toasts.show("Added {fitting.title()}", kind: :success)
    @last_added = new
    Window.focus("fitting-name")
  }

  <FormDialog title="Add fittings" on.close={on.close()}>
    <form
      edits={edit @draft}
      key={home.id}
      on.submit={
        add(form)
        form.reset()
      }
    >
      <NamingFields home={home} naming={edit @draft.naming}/>
      <label>"Fitted on" <input type="date" value={edit @draft.fitted}/></label>
      <PriceField label="Cost when new" value={edit @draft.cost}/>
      <small class="muted">"If you don't know its age or cost, give your best estimate."</small>
      <footer>
        <button type="button" on.click={on.close()}>
          if @last_added is none { "Cancel" } else { "Done" }
        </button>
        <button class="primary">"Add fitting"</button>
      </footer>
    </form>
  </FormDialog>
}

pub view EditFittingDialog(home: Home, fitting: Fitting, on.close) {
  var draft =
    Draft.of(Naming { room: fitting.room, name: fitting.name, category: fitting.category })

  fn save(change: Edit<Naming>) {
    Naming { room, name, category } = form_state.typed(change)
    state.change_fitting(home.id, fitting.id, "edited {fitting.title()}", it => {
      (it.room, it.name, it.category) = (unicode.trim(room), unicode.trim(name), category)
    })

    on.close()
  }

  <FormDialog title="Edit this fitting" on.close={on.close()}>
    <form edits={edit @draft} key={fitting.id} on.submit={save(form)}>
      <NamingFields home={home} naming={edit @draft}/>
      <FormButtons label="Save fitting" on.cancel={on.close()}/>
    </form>
  </FormDialog>
}

view NamingFields(home: Home, edit naming: Draft<Naming>) {
  live known_rooms = Set.of(home.rooms().map(it => it.name) + usual_rooms).keys()

  <label>
    "Room"
    <combobox.Combobox
      form-part={edit @naming.room}
      text={@naming.room.text()}
      options={@known_rooms.filter(name => text_search.contains(name, @naming.room.text()))}
      no_options=""
      on.input={editing.enter(edit @naming.room, value)}
      on.pick={editing.enter(edit @naming.room, value)}
    >
      view row(name) { {name} }
    </combobox.Combobox>
  </label>
  <label>"Fitting" <input id="fitting-name" autocomplete="off" value={edit @naming.name}/></label>
  <label>
    "Category"
    <select value={edit @naming.category}>
      <option value="">"Choose one"</option>
      for choice in Category.all { <option value={choice.name}>{choice.label}</option> }
    </select>
  </label>
}
