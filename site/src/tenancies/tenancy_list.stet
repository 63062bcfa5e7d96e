// Every tenancy of a home, newest first.
import fields
import icons { Icon }
import time
import extra/data_table
import ../full_table { FullTable }
import ../frame { Frame, NotFound }
import ../rules/home { Home }
import ../rules/statement { Statement, draft }
import ../rules/units { Currency, Id, Money }
import ../state
import ../words
import ./tenancy_form { TenancyDialog }

pub data TenancyRow {
  id: Id,
  tenant: Text,
  start: time.Date,
  end: time.Date?,
  unplaced: Int,
  is_settled: Bool,
  total: Money,
  currency: Currency,
}

pub TenancyRow is fields.Fields

fn row_for(statement: Statement) -> TenancyRow {
  tenancy = statement.tenancy
  (total, currency) = match tenancy.settlement {
    some(settlement) => (settlement.total(), settlement.currency)
    none => (statement.total(), state.book.currency)
  }

  TenancyRow {
    id: tenancy.id,
    tenant: tenancy.tenant,
    start: tenancy.start,
    end: tenancy.end,
    unplaced: statement.findings().count(finding => finding.line.verdict == :cannot_place),
    is_settled: tenancy.settlement is not none,
    total,
    currency,
  }
}

view TenanciesScreen(home_id: Id) at "/homes/{home_id}/tenancies" in Frame {
  if state.book.home(home_id) is some(home) {
    <Tenancies home={home}/>
  } else {
    <NotFound what="home"/>
  }
}

view Tenancies(home: Home) {
  var is_adding = false
  var edited_id: Id? = none
  live rows = List
    .filled_by(home.tenancies.all.size, position => {
      row_for(draft(home, position, state.book.policy, state.today))
    })
    .reversed()
  live has_settlement = home.tenancies.all.any(tenancy => tenancy.settlement is not none)
  live columns = [
    data_table.column("tenant", "Tenant"),
    data_table.column("start", "Move-in"),
    data_table.column("end", "Move-out"),
    data_table.column("unplaced", "Can't be placed"),
    data_table.column(
      "total",
      if @has_settlement { "Suggested or agreed" } else { "Suggested charges" },
    ),
    data_table.actions_column("Edit"),
  ]
  live table = data_table.table(@rows, row => "{row.id}", @columns, is_paged: false)

  <title>"Tenancies · {home.name}"</title>
  <header>
    <hgroup>
      <h1>"Tenancies"</h1>
      <p>"Open one for its move-out comparison."</p>
    </hgroup>
    <button class="primary" on.click={@is_adding = true}>
      <Icon name={icons.plus}/>"Add a tenancy"
    </button>
  </header>
  <FullTable table={@table} label="Tenancies" empty="No tenancy has been added yet.">
    view cell(row, field) {
      match field {
        "tenant" => <a class="row-link" href="/homes/{home.id}/tenancies/{row.id}">{row.tenant}</a>
        "start" => "{words.date(row.start)}"
        "end" => if row.end is some(end) { {words.date(end)} } else { "Not set" }
        "unplaced" => "{row.unplaced}"
        "total" if row.is_settled => <span>
          <span class="badge success">"Settled"</span>" {words.money_in(row.total, row.currency)}"
        </span>
        "total" => "{words.money_in(row.total, row.currency)}"
        else => <button
          class="ghost icon small"
          aria-label="Edit {row.tenant}"
          on.click={@edited_id = row.id}
        >
          <Icon name={icons.pencil}/>
        </button>
      }
    }
  </FullTable>
  if @is_adding {
    <TenancyDialog home_id={home.id} existing={none} on.close={@is_adding = false}/>
  }
  if home.tenancies.all.first_where(it => it.id == @edited_id) is some(tenancy) {
    <TenancyDialog home_id={home.id} existing={tenancy} on.close={@edited_id = none}/>
  }
}
