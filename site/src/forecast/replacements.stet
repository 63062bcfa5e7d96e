// What a home will need replacing, and when.
import fields
import time
import extra/data_table
import ../full_table { FullTable }
import ../frame { Frame, NotFound }
import ../grade_mark { GradeLabel }
import ../rules/forecast { Upcoming, cost_within, forecast }
import ../rules/home { Home }
import ../rules/units { Id, Money }
import ../state
import ../words { money }
import ./budget_chart { BudgetChart }

view ForecastScreen(home_id: Id) at "/homes/{home_id}/forecast" in Frame {
  if state.book.home(home_id) is some(home) {
    <Forecast home={home}/>
  } else {
    <NotFound what="home"/>
  }
}

view Forecast(home: Home) {
  live upcoming = forecast(home, state.book.wear_for(home), state.today)
  live unknown = @upcoming.filter(it => it.due is none)

  <title>"Forecast · {home.name}"</title>
  <header>
    <hgroup>
      <h1>"Upcoming replacements"</h1>
      <p>
        "Each fitting wears on from its last inspection, as fast as others of its category have."
      </p>
    </hgroup>
  </header>
  <dl class="stats">
    <div>
      <dt>"In the next 12 months"</dt><dd>{money(cost_within(@upcoming, 12, state.today))}</dd>
    </div>
    <div>
      <dt>"In the next 5 years"</dt><dd>{money(cost_within(@upcoming, 60, state.today))}</dd>
    </div>
    <div>
      <dt>"Never inspected, so not forecast"</dt>
      <dd>{money(@unknown.sum(it => it.cost()))}</dd>
      <dd>{@unknown.size.with_noun("fitting", "fittings")}</dd>
    </div>
  </dl>
  if @unknown.size < @upcoming.size { <BudgetChart home_id={home.id} upcoming={@upcoming}/> }
  <div class="sheet">
    <div class="title"><h2>"Fitting by fitting"</h2></div>
    <Schedule home_id={home.id} upcoming={@upcoming}/>
  </div>
}

pub data DueRow { id: Id, title: Text, due: time.Date?, cost: Money }
pub DueRow is fields.Fields

view Schedule(home_id: Id, upcoming: List<Upcoming>) {
  live rows = upcoming.map(it => DueRow {
    id: it.id,
    title: it.fitting.title(),
    due: it.due,
    cost: it.cost(),
  })

  live columns = [
    data_table.column("title", "Fitting"),
    data_table.column("grade", "Last graded", has_data: false),
    data_table.column("due", "Due"),
    data_table.column("cost", "Cost last time"),
  ]
  live table = data_table.table(@rows, row => "{row.id}", @columns, is_paged: false)

  <FullTable table={@table} label="Replacements" empty="There are no fittings to forecast yet.">
    view cell(row, field) {
      next = upcoming.first_where(it => it.id == row.id) else return
      match field {
        "title" => <a class="row-link" href="/homes/{home_id}/fittings/{row.id}">{row.title}</a>
        "grade" => <GradeLabel grade={next.fitting.latest().last_check()?.grade}/>
        "due" => <span class.danger={row.due == state.today} class.warning={row.due is none}>
          {words.outlook(next.outlook)}
          if next.outlook == :beyond_repair { ", beyond repair" }
        </span>
        else => "{money(row.cost)}"
      }
    }
  </FullTable>
}
