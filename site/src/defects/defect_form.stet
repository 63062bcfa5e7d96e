// The forms that log a defect, and that correct or delete one.
import calls { Edit }
import editing { Draft }
import form_state
import unicode
import ../forms { FormButtons, FormDialog, PriceField, confirm_deletion }
import ../rules/defect { Defect, Kind, Remedy }
import ../rules/fitting { Fitting }
import ../rules/units { Day, Id, Name, Price }
import ../state
import ../words { before_vat }
import ./questions { QuestionDialog, amender }

data Details { description: Name, kind: Kind, quote: Price?, is_beyond_repair: Bool }

fn details_of(defect: Defect) -> Details {
  Details {
    description: defect.description,
    kind: defect.kind,
    quote: defect.quote(),
    is_beyond_repair: defect.remedy == :beyond_repair,
  }
}

fn Details.remedy(self) -> Remedy {
  if @is_beyond_repair { return :beyond_repair }
  if @quote is some(price) { :quoted(price) } else { :unpriced }
}

pub view NewDefectDialog(home_id: Id, fitting: Fitting, day: Day, on.close) {
  var draft = Draft<Details>.blank()
  live amendments = amender(on.saved: on.close())

  fn add(details: Details) {
    defect = Defect {
      id: state.new_id(),
      kind: details.kind,
      description: unicode.trim(details.description),
      seen: [day],
      remedy: details.remedy(),
    }

    @amendments.save(home_id, "logged a defect", :add_defect(fitting.id, defect))
  }

  <FormDialog title="New defect on {fitting.title()}" on.close={on.close()}>
    <form edits={edit @draft} key={fitting.id} on.submit={add(form)}>
      <DefectFields details={edit @draft}/>
      <FormButtons label="Log defect" on.cancel={on.close()}/>
    </form>
  </FormDialog>
  <QuestionDialog amendments={@amendments}/>
}

pub view EditDefectDialog(home_id: Id, fitting_id: Id, defect: Defect, on.close) {
  var draft = Draft.of(details_of(defect))

  fn save(change: Edit<Details>) {
    details = form_state.typed(change)
    state.change_home(home_id, "edited a defect", home => {
      description = unicode.trim(details.description)
      home.describe_defect(fitting_id, defect.id, description, details.kind, details.remedy())
    })

    on.close()
  }

  action delete() {
    skip if running

    detail = "It goes from every visit that saw it. If it has been mended, log a repair instead."
    if not await confirm_deletion("Delete “{defect.description}”?", detail) { return }
    state.change_home(
      home_id,
      "deleted a defect",
      home => home.remove_defect(fitting_id, defect.id),
    )
  }

  <FormDialog title="Edit this defect" on.close={on.close()}>
    <form edits={edit @draft} key={defect.id} on.submit={save(form)}>
      <DefectFields details={edit @draft}/>
      <FormButtons label="Save defect" on.cancel={on.close()}>
        <button type="button" class="ghost" on.click={delete()}>"Delete defect"</button>
      </FormButtons>
    </form>
  </FormDialog>
}

view DefectFields(edit details: Draft<Details>) {
  <label>
    "What and where"
    <input
      autocomplete="off"
      placeholder="Wine stain by the sofa"
      value={edit @details.description}
    />
  </label>
  <label>
    "Kind"
    <select value={edit @details.kind}>
      <option value="">"Choose one"</option>
      <KindOptions label="Damage" is_wear={false}/>
      <KindOptions label="Fair wear, which is never charged" is_wear={true}/>
    </select>
  </label>
  <label>
    <input type="checkbox" checked={edit @details.is_beyond_repair}/>
    "The item is beyond repair"
  </label>
  if @details.is_beyond_repair.value() != true {
    <PriceField label="Quote for the repair{before_vat()}" value={edit @details.quote}/>
    <small class="muted">"You can leave this blank and price it later."</small>
  }
}

view KindOptions(label: Str, is_wear: Bool) {
  <optgroup label={label}>
    for kind in Kind.all if kind.is_wear == is_wear {
      <option value={kind.name}>{kind.label}</option>
    }
  </optgroup>
}
