// The forms that log a defect, and that correct or delete one.
import unicode
import ../forms { FormButtons, FormDialog, Name, PriceField, confirm_deletion }
import ../rules/defect { Defect, Kind, Remedy }
import ../rules/fitting { Fitting }
import ../rules/units { Day, Id, Price }
import ../state

data Details { description: Name, kind: Kind, quote: Price?, is_beyond_repair: Bool }

fn Details.remedy(self) -> Remedy {
  if @is_beyond_repair { return :beyond_repair }
  if @quote is some(price) { :quoted(price) } else { :unpriced }
}

pub view NewDefectDialog(home_id: Id, fitting: Fitting, day: Day, on.close) {
  fn add(details: Details) {
    defect = Defect {
      id: state.new_id(),
      kind: details.kind,
      description: unicode.trim(details.description),
      seen: [day],
      remedy: details.remedy(),
    }

    state.change_home(home_id, "logged a defect", home => home.add_defect(fitting.id, defect))
    on.close()
  }

  <FormDialog title="New defect on {fitting.title()}" on.close={on.close()}>
    <form on.submit={add(form)}>
      <DefectFields key="new" existing={none}/>
      <FormButtons label="Log defect" on.cancel={on.close()}/>
    </form>
  </FormDialog>
}

pub view EditDefectDialog(home_id: Id, fitting_id: Id, defect: Defect, on.close) {
  fn save(details: Details) {
    state.change_home(home_id, "edited a defect", home => {
      home.change_defect(fitting_id, defect.id, it => {
        it.description = unicode.trim(details.description)
        (it.kind, it.remedy) = (details.kind, details.remedy())
      })
    })

    on.close()
  }

  action delete() {
    skip if running

    detail = "It goes from every visit that saw it. If it has been mended, log a repair instead."
    if not await confirm_deletion("Delete “{defect.description}”?", detail) { return }
    state.change_home(
      home_id,
      "deleted a defect",
      home => home.remove_defect(fitting_id, defect.id),
    )
  }

  <FormDialog title="Edit this defect" on.close={on.close()}>
    <form on.submit={save(form)}>
      <DefectFields key={defect.id} existing={defect}/>
      <FormButtons label="Save defect" on.cancel={on.close()}>
        <button type="button" class="ghost" on.click={delete()}>"Delete defect"</button>
      </FormButtons>
    </form>
  </FormDialog>
}

view DefectFields(existing: Defect?) {
  var is_beyond_repair = existing?.remedy == :beyond_repair

  <label>
    "What and where"
    <input
      name="description"
      autocomplete="off"
      placeholder="Wine stain by the sofa"
      value={existing?.description}
    />
  </label>
  <label>
    "Kind"
    <select name="kind" value={existing?.kind.name else ""}>
      <option value="">"Choose one"</option>
      <KindOptions label="Damage" is_wear={false}/>
      <KindOptions label="Fair wear, which is never charged" is_wear={true}/>
    </select>
  </label>
  <label>
    <input type="checkbox" name="is_beyond_repair" checked={edit @is_beyond_repair}/>
    "The item is beyond repair"
  </label>
  if not @is_beyond_repair {
    <PriceField label="Quote for the repair" name="quote" price={existing?.quote()}/>
    <small class="muted">"You can leave this blank and price it later."</small>
  }
}

view KindOptions(label: Str, is_wear: Bool) {
  <optgroup label={label}>
    for kind in Kind.all if kind.is_wear == is_wear {
      <option value={kind.name}>{kind.label}</option>
    }
  </optgroup>
}
