// The forms that put a fitting in the inventory, and that correct its name.
import text_search
import unicode
import widgets/combobox
import widgets/toasts
import ../forms { FormButtons, FormDialog, Name, PriceField, refuse_future }
import ../rules/fitting { Fitting }
import ../rules/home { Home }
import ../rules/item { Item }
import ../rules/policy { Category }
import ../rules/units { Day, Price }
import ../state

const usual_rooms: List<Text> = ["Hall", "Living room", "Kitchen", "Bedroom", "Bathroom"]

// A first inventory has dozens of fittings, so this stays open, on the same room, until it's
// closed.
pub view AddFittingDialog(home: Home, on.close) {
  var added = 0

  fn add(room: Name, name: Name, category: Category, fitted: Day, cost: Price) {
    refuse_future(fitted, "fitted")
    fitting = Fitting {
      id: state.new_id(),
      room: unicode.trim(room),
      name: unicode.trim(name),
      category,
      items: [Item { fitted, cost }],
    }

    state.change_home(home.id, "added {fitting.title()}", it => it.save_fitting(fitting))
    toasts.show("Added {fitting.title()}", kind: :success)
    @added += 1
    Window.focus("fitting-name")
  }

  <FormDialog title="Add fittings" on.close={on.close()}>
    <form on.submit={add(form)}>
      <RoomField home={home} room=""/>
      <NameFields key={@added} name="" category={none}/>
      <label>"Fitted on" <input name="fitted" type="date"/></label>
      <PriceField key={@added} label="Cost when new" name="cost"/>
      <small class="muted">"If you don't know its age or cost, give your best estimate."</small>
      <footer>
        <button type="button" on.click={on.close()}>
          if @added == 0 { "Cancel" } else { "Done" }
        </button>
        <button class="primary">"Add fitting"</button>
      </footer>
    </form>
  </FormDialog>
}

pub view EditFittingDialog(home: Home, fitting: Fitting, on.close) {
  fn save(room: Name, name: Name, category: Category) {
    state.change_fitting(home.id, fitting.id, "edited {fitting.title()}", it => {
      (it.room, it.name, it.category) = (unicode.trim(room), unicode.trim(name), category)
    })

    on.close()
  }

  <FormDialog title="Edit this fitting" on.close={on.close()}>
    <form on.submit={save(form)}>
      <NameFields name={fitting.name} category={fitting.category}/>
      <RoomField key={fitting.id} home={home} room={fitting.room}/>
      <FormButtons label="Save fitting" on.cancel={on.close()}/>
    </form>
  </FormDialog>
}

view RoomField(home: Home, room: Str) {
  var typed: Text = room
  live known = Set.of(home.rooms().map(it => it.name) + usual_rooms).keys()
  live offered = @known.filter(name => text_search.contains(name, @typed))

  <label>
    "Room"
    <combobox.Combobox
      name="room"
      text={@typed}
      options={@offered}
      no_options=""
      on.input={@typed = value}
      on.pick={@typed = value}
    >
      view row(name) { {name} }
    </combobox.Combobox>
  </label>
}

view NameFields(name: Str, category: Category?) {
  <label>"Fitting" <input id="fitting-name" name="name" autocomplete="off" value={name}/></label>
  <label>
    "Category"
    <select name="category" value={category?.name else ""}>
      <option value="">"Choose one"</option>
      for choice in Category.all { <option value={choice.name}>{choice.label}</option> }
    </select>
  </label>
}
