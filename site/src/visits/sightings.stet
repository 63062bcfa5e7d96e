// The defects under a fitting that has been graded at a visit.
import icons { Icon }
import ../defects/defect_form { EditDefectDialog, NewDefectDialog }
import ../defects/questions { QuestionDialog, amender }
import ../rules/defect { Defect }
import ../rules/fitting { Fitting }
import ../rules/item { Item }
import ../rules/units { Day, Id }
import ../state
import ../words

pub view Sightings(home_id: Id, fitting: Fitting, item: Item, day: Day) {
  var is_adding = false

  <div class="sightings">
    for defect in item.defects if defect.could_be_seen_on(day) {
      <Sighting home_id={home_id} fitting_id={fitting.id} defect={defect} day={day}/>
    }
    <button class="link" aria-label="New defect on {fitting.title()}" on.click={@is_adding = true}>
      <Icon name={icons.plus}/>"New defect"
    </button>
  </div>
  if @is_adding {
    <NewDefectDialog home_id={home_id} fitting={fitting} day={day} on.close={@is_adding = false}/>
  }
}

view Sighting(home_id: Id, fitting_id: Id, defect: Defect, day: Day) {
  var is_editing = false
  live amendments = amender()

  fn set_seen(is_seen: Bool) {
    if is_seen {
      @amendments.save(home_id, "ticked a defect", :tick(fitting_id, day, defect.id))
    } else {
      state.change_home(home_id, "unticked a defect", home => {
        home.tick(fitting_id, day, defect.id, false)
      })
    }
  }

  <div class="sighting">
    <label>
      <input
        type="checkbox"
        checked={defect.seen.has(day)}
        disabled={defect.seen == [day]}
        on.change={set_seen(checked)}
      />
      {defect.description}
    </label>
    <small class={if defect.first_seen() == day { "badge warning" } else { "muted" }}>
      {status(defect, day)}
    </small>
    <button
      class="ghost icon small"
      aria-label="Edit {defect.description}"
      on.click={@is_editing = true}
    >
      <Icon name={icons.pencil}/>
    </button>
  </div>
  if @is_editing {
    <EditDefectDialog
      home_id={home_id}
      fitting_id={fitting_id}
      defect={defect}
      on.close={@is_editing = false}
    />
  }
  <QuestionDialog amendments={@amendments}/>
}

fn status(defect: Defect, day: Day) -> Text {
  first = defect.first_seen()
  if first == day { return "First seen" }
  if day < first { return "Not found until {words.date(first)}" }
  if defect.seen.has(day) { "Still there, since {words.date(first)}" } else { "No longer there" }
}
