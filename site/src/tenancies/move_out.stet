// The move-out comparison, which is laid out to be printed and handed to a tenant.
import calls
import icons { Icon }
import widgets/dialog
import ../frame { Frame, NotFound }
import ../refusals
import ../rules/home { Home }
import ../rules/settling { reopen }
import ../rules/statement { Statement, draft }
import ../rules/tenancy { Tenancy }
import ../rules/units { Id }
import ../state
import ../words
import ./findings { Charge, Uncharged, ValueKey }
import ./reasons
import ./revision_notice { RevisionNotice }
import ./room_by_room { RoomByRoom }
import ./settle_form { SettleDialog }
import ./settlement_sheet { SettlementSheet }
import ./tenancy_form { TenancyDialog }

const from_todays_log = "From today's log"

type Form = tenancy | settlement

view MoveOutScreen(home_id: Id, id: Id) at "/homes/{home_id}/tenancies/{id}" in Frame {
  if state.book.home(home_id) is some(home)
      and home.tenancies.all.find_where(it => it.id == id) is some(position) {
    <MoveOut home={home} statement={draft(home, position, state.book.policy, state.today)}/>
  } else {
    <NotFound what="tenancy"/>
  }
}

view MoveOut(home: Home, statement: Statement) {
  var open_form: Form? = none
  live tenancy = statement.tenancy
  live is_settled = @tenancy.settlement is not none
  live uncharged = statement.uncharged()

  fn start_settling() {
    refuse_out_of_turn(home, @tenancy)
    @open_form = :settlement
  }

  <title>"Move-out comparison · {@tenancy.tenant} · {home.name}"</title>

  // On paper, a settlement's own heading takes the place of this.
  <header class.screen-only={@is_settled}>
    <hgroup>
      <h1>"Move-out comparison"</h1>
      <p>"{@tenancy.tenant} · {home.name} · {words.period(@tenancy)}"</p>
    </hgroup>
    <button class="ghost screen-only" on.click={@open_form = :tenancy}>
      <Icon name={icons.pencil}/>"Edit tenancy"
    </button>
    if @is_settled {
      <button class="screen-only" on.click={ask_to_reopen(home, @tenancy)}>
        <Icon name={icons.lock_open}/>"Reopen"
      </button>
    } else if @tenancy.moved_out_by(state.today) is not none {
      <button class="screen-only" on.click={start_settling()}>
        <Icon name={icons.handshake}/>"Settle"
      </button>
    }
    <button class="primary screen-only" on.click={Window.print()}>
      <Icon name={icons.printer}/>"Print"
    </button>
  </header>
  if @tenancy.settlement is some(settlement) {
    <RevisionNotice home={home} statement={statement} currency={settlement.currency}/>
    <SettlementSheet tenancy={@tenancy} settlement={settlement}/>
  }
  for caveat in reasons.caveats(statement, home, state.today) {
    <p class="alert warning">
      if @is_settled { "{from_todays_log}: {caveat}" } else { {caveat} }
    </p>
  }
  if not @is_settled { <SuggestedCharges home={home} statement={statement}/> }
  if not @uncharged.is_empty() {
    <div class="sheet">
      <Title text="Noted, but not charged" is_settled={@is_settled}/>
      <ul>
        for finding in @uncharged {
          <Uncharged finding={finding} tenancy={@tenancy} home={home}/>
        }
      </ul>
    </div>
  }
  <div class="sheet">
    <Title text="Room by room" is_settled={@is_settled}/>
    <p class="muted">
      "Wear is judged against what this agency's inspections show to be usual, and is never charged. "
      "Life and value follow its depreciation rules."
    </p>
    <RoomByRoom home={home} statement={statement}/>
  </div>
  match @open_form {
    some(:tenancy) => <TenancyDialog
      home_id={home.id}
      existing={@tenancy}
      on.close={@open_form = none}
    />
    some(:settlement) => <SettleDialog
      home={home}
      statement={statement}
      on.close={@open_form = none}
    />
    none => {}
  }
}

view Title(text: Str, is_settled: Bool) {
  <div class="title">
    <h2>{text}</h2>
    if is_settled { <span class="badge">{from_todays_log}</span> }
  </div>
}

view SuggestedCharges(home: Home, statement: Statement) {
  live charged = statement.charged()

  <div class="sheet">
    <div class="title">
      <h2>"Suggested charges"</h2> if not @charged.is_empty() { <ValueKey/> }
    </div>
    <ul>
      for finding in @charged {
        <Charge finding={finding} tenancy={statement.tenancy} home={home}/>
      }
    </ul>
    if @charged.is_empty() {
      <p class="muted">"The log shows no damage to charge this tenancy for."</p>
    }
    <p class="total">
      <span>"Total, as a draft for the agency to review"</span>
      <strong>{words.money(statement.total())}</strong>
    </p>
    if statement.tenancy.moved_out_by(state.today) is none {
      <small class="muted screen-only">{refusals.of_settlement(:not_moved_out)}</small>
    }
  </div>
}

// The rules would refuse it anyway, but only once the clerk had filled in the form or said yes.
fn refuse_out_of_turn(home: Home, tenancy: Tenancy) {
  position = home.tenancies.position_of(tenancy.id) else return
  home.tenancies.check_none_settled_after(position) catch refusal {
    fail calls.invalid(refusals.of_settlement(refusal))
  }
}

action ask_to_reopen(home: Home, tenancy: Tenancy) {
  skip if running

  refuse_out_of_turn(home, tenancy)
  question = "Reopen the settlement of {tenancy.tenant}?"
  detail = "What was agreed goes, with its notes and other deductions, and the charges are drafted again from today's log."
  if not await dialog.confirm(question, detail: detail, accept: "Reopen", is_destructive: true) {
    return
  }

  state.change_home(
    home.id,
    "reopened the settlement of {tenancy.tenant}",
    it => reopen(edit it, tenancy.id),
  )
}
