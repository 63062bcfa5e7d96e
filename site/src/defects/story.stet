// One defect's story: the inspections that bracket it, whose it is, and what became of it.
import icons { Icon }
import locale
import ../rules/bracket { Origin, bracket_of, origin_of }
import ../rules/defect { Defect, Repair }
import ../rules/doubles { is_self_or_double }
import ../rules/home { Home }
import ../rules/item { Item }
import ../rules/units { Day, Id }
import ../state
import ../words { date, money, money_in }
import ./defect_form { EditDefectDialog }
import ./questions { QuestionDialog, amender }
import ./repair_form { RepairDialog }

type Form = details | repair

pub view DefectStory(home: Home, fitting_id: Id, item: Item, defect: Defect) {
  var open_form: Form? = none
  live amendments = amender()
  live bracket = bracket_of(item, defect)
  live origin = origin_of(item, defect, home.tenancies)

  fn fail_repair() {
    @amendments.save(home.id, "marked a repair as failed", :fail_repair(fitting_id, defect.id))
  }

  <li class="story {words.tone_of(defect, @origin, home)}" id="defect-{defect.id}">
    <div class="heading">
      <h3>{defect.description}</h3>
      <small class="muted">{defect.kind.label}</small>
      <strong class="outcome">{words.origin_label(@origin, defect)}</strong>
    </div>
    <div class="bracket">
      <End home_id={home.id} label="Last inspected without it" day={@bracket.last_clear}/>
      <span class="window-bar" class.no-start={@bracket.last_clear is none}></span>
      <End home_id={home.id} label="First seen" day={@bracket.first_seen}/>
    </div>
    <p>
      {words.paragraph([
        reason(@origin, defect),
        words.skipped_visits(home, item, @bracket),
        ending(item, defect),
      ])}
    </p>
    for i, sentence in settlements(home, item, defect) key i { <p class="settled">{sentence}</p> }
    for i, repair in defect.failed_repairs.sorted_by(it => it.date) key i {
      <FailedRepair home_id={home.id} fitting_id={fitting_id} defect={defect} repair={repair}/>
    }
    <div class="row">
      <button
        class="small"
        aria-label="Repair {defect.description}"
        on.click={@open_form = :repair}
      >
        <Icon name={icons.wrench}/>
        if defect.repair is none { "Log a repair" } else { "Edit the repair" }
      </button>
      if defect.repair is not none {
        <button
          class="small"
          aria-label="Mark as failed: the repair of {defect.description}"
          on.click={fail_repair()}
        >
          "Mark as failed"
        </button>
      }
      <button
        class="small ghost"
        aria-label="Edit {defect.description}"
        on.click={@open_form = :details}
      >
        "Edit"
      </button>
    </div>
    if @open_form == :details {
      <EditDefectDialog
        home_id={home.id}
        fitting_id={fitting_id}
        defect={defect}
        on.close={@open_form = none}
      />
    } else if @open_form == :repair {
      <RepairDialog
        home_id={home.id}
        fitting_id={fitting_id}
        defect={defect}
        on.close={@open_form = none}
      />
    }
    <QuestionDialog amendments={@amendments}/>
  </li>
}

view FailedRepair(home_id: Id, fitting_id: Id, defect: Defect, repair: Repair) {
  fn restore() {
    state.change_home(home_id, "marked a repair as not failed", home => {
      home.restore_repair(fitting_id, defect.id, repair)
    })
  }

  <p class="failed-repair">
    <span>"A repair on {date(repair.date)} for {money(repair.cost)} failed."</span>
    // A defect has one repair that counts, so a later one has to be removed or failed first.
    if defect.repair is none {
      <button
        class="link"
        aria-label="It didn't fail: the repair of {defect.description} on {date(repair.date)}"
        on.click={restore()}
      >
        "It didn't fail"
      </button>
    }
  </p>
}

view End(home_id: Id, label: Str, day: Day?) {
  <div class="bracket-end">
    <small class="muted">{label}</small>
    if day is some(known) {
      <a href="/homes/{home_id}/visits/{known}">{date(known)}</a>
    } else {
      <span>"Never"</span>
    }
  </div>
}

fn reason(origin: Origin, defect: Defect) -> Text {
  match origin {
    _ if defect.kind.is_wear => "This is fair wear, so nobody is charged for it."
    :tenancy(tenancy) => "The whole window lies within the tenancy of {tenancy.tenant}."
    :never_seen_clear => "With no inspection before it, it can't be put down to any tenancy."
    :while_empty => "That window falls outside every tenancy in the log."
    :straddles(tenancies) => "Only part of the window lies within the tenancy of {locale.list(tenancies.map(it => it.tenant), :disjunction)}."
  }
}

// A defect that was waived may be on a later settlement too.
fn settlements(home: Home, item: Item, defect: Defect) -> List<Text> {
  entries =
    item.defects.filter(entry => is_self_or_double(item, entry, defect)).map(entry => entry.id)
  var sentences = List<Text>()
  for tenancy in home.tenancies.all {
    settlement = tenancy.settlement else continue
    for charge in settlement.charges {
      if not entries.has(charge.defect_id) { continue }
      amount = money_in(charge.agreed, settlement.currency)
      under = if charge.defect_id == defect.id { "" } else { ", under another entry" }
      sentences.push("{tenancy.tenant} settled it for {amount} on {date(settlement.day)}{under}.")
    }
  }

  sentences
}

fn ending(item: Item, defect: Defect) -> Text {
  match item.fate_of(defect) {
    :repaired(repair) => "It was repaired on {date(repair.date)} for {money(repair.cost)}."
    :vanished(day) => "It had gone by {date(day)}."
    :removed(day) => "It went with the item on {date(day)}."
    :open => "It was last seen on {date(defect.last_seen())}" + match defect.remedy {
      :unpriced => "."
      :quoted(price) => ", and its repair is quoted at {money(price)}{words.before_vat()}."
      :beyond_repair => ", and is beyond repair."
    }
  }
}
