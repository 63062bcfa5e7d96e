// The move-out comparison, which is laid out to be printed and handed to a tenant.
import icons { Icon }
import ../frame { Frame, NotFound }
import ../rules/home { Home }
import ../rules/statement { Statement, draft }
import ../rules/units { Id }
import ../state
import ../words
import ./findings { Charge, Uncharged, ValueKey }
import ./reasons
import ./room_by_room { RoomByRoom }
import ./tenancy_form { TenancyDialog }

view MoveOutScreen(home_id: Id, id: Id) at "/homes/{home_id}/tenancies/{id}" in Frame {
  if state.book.home(home_id) is some(home)
      and home.tenancies.all.find_where(it => it.id == id) is some(position) {
    <MoveOut home={home} statement={draft(home, position, state.book.policy, state.today)}/>
  } else {
    <NotFound what="tenancy"/>
  }
}

view MoveOut(home: Home, statement: Statement) {
  var is_editing = false
  live tenancy = statement.tenancy
  live charged = statement.charged()
  live uncharged = statement.uncharged()

  <title>"Move-out comparison · {@tenancy.tenant} · {home.name}"</title>
  <header>
    <hgroup>
      <h1>"Move-out comparison"</h1>
      <p>"{@tenancy.tenant} · {home.name} · {words.period(@tenancy)}"</p>
    </hgroup>
    <button class="ghost screen-only" on.click={@is_editing = true}>
      <Icon name={icons.pencil}/>"Edit tenancy"
    </button>
    <button class="primary screen-only" on.click={Window.print()}>
      <Icon name={icons.printer}/>"Print"
    </button>
  </header>
  for caveat in reasons.caveats(statement, home, state.today) {
    <p class="alert warning">{caveat}</p>
  }
  <div class="sheet">
    <div class="title">
      <h2>"Suggested charges"</h2> if not @charged.is_empty() { <ValueKey/> }
    </div>
    <ul>
      for finding in @charged {
        <Charge finding={finding} tenancy={@tenancy} home={home}/>
      }
    </ul>
    if @charged.is_empty() {
      <p class="muted">"The log shows no damage to charge this tenancy for."</p>
    }
    <p class="total">
      <span>"Total, as a draft for the agency to review"</span>
      <strong>{words.money(statement.total())}</strong>
    </p>
  </div>
  if not @uncharged.is_empty() {
    <div class="sheet">
      <div class="title"><h2>"Noted, but not charged"</h2></div>
      <ul>
        for finding in @uncharged {
          <Uncharged finding={finding} tenancy={@tenancy} home={home}/>
        }
      </ul>
    </div>
  }
  <div class="sheet">
    <div class="title"><h2>"Room by room"</h2></div>
    <p class="muted">
      "Wear is judged against what this agency's inspections show to be usual, and is never charged. "
      "Life and value follow its depreciation rules."
    </p>
    <RoomByRoom home={home} statement={statement}/>
  </div>
  if @is_editing {
    <TenancyDialog home_id={home.id} existing={@tenancy} on.close={@is_editing = false}/>
  }
}
