// The defects on a move-out comparison: those that are charged for, and those that aren't.
import icons { Icon }
import ../defects/defect_form { EditDefectDialog }
import ../rules/home { Home }
import ../rules/statement { Finding }
import ../rules/tenancy { Tenancy }
import ../words { money }
import ./reasons

pub view Charge(finding: Finding, tenancy: Tenancy, home: Home) {
  <li class="charge">
    <div>
      <Heading finding={finding} home={home}/>
      <p>"{reasons.evidence(finding, tenancy, home)} {reasons.pricing(finding)}"</p>
    </div>
    <ValueBar finding={finding}/>
    <strong class="amount">
      if finding.suggestion() is some(amount) {
        {money(amount)}
      } else {
        <span class="badge warning">"Needs a quote"</span>
      }
    </strong>
  </li>
}

pub view Uncharged(finding: Finding, tenancy: Tenancy, home: Home) {
  <li class="uncharged">
    <div>
      <Heading finding={finding} home={home}/>
      <p>{reasons.evidence(finding, tenancy, home)}</p>
    </div>
    <span class="badge" class.warning={finding.line.verdict == :cannot_place}>
      {reasons.verdict_label(finding.line.verdict)}
    </span>
  </li>
}

view Heading(finding: Finding, home: Home) {
  var is_editing = false
  live placed = finding.entry.placed
  live defect = finding.line.defect

  <div class="heading">
    <h3>{@defect.description}</h3>
    <small class="muted">{@placed.title()}</small>
    <button
      class="ghost icon small screen-only"
      aria-label="Edit {@defect.description}"
      on.click={@is_editing = true}
    >
      <Icon name={icons.pencil}/>
    </button>
  </div>
  if @is_editing {
    <EditDefectDialog
      home_id={home.id}
      fitting_id={@placed.fitting_id}
      defect={@defect}
      on.close={@is_editing = false}
    />
  }
}

// The whole bar is what the item cost, so a tenant can see how much of that time has taken.
view ValueBar(finding: Finding) {
  live cost = finding.entry.placed.item.cost
  live assessment = finding.entry.assessment

  <div class="value">
    <div class="bar" aria-hidden="true">
      <span class="used" style.flex-grow={(@cost - @assessment.value).units}></span>
      <span class="others" style.flex-grow={finding.other_charges().units}></span>
      <span class="this" style.flex-grow={finding.line.charge.units}></span>
      <span
        class="left"
        style.flex-grow={(@assessment.available() - @assessment.total()).units}
      ></span>
    </div>
    <small class="muted">{reasons.valuation(finding)}</small>
  </div>
}

pub view ValueKey() {
  <ul class="key" aria-hidden="true">
    <li><span class="used"></span>"Lost to age"</li>
    <li><span class="others"></span>"Other damage"</li>
    <li><span class="this"></span>"This charge"</li>
    <li><span class="left"></span>"Value left"</li>
  </ul>
}
