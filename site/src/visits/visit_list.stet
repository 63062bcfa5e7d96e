// Every visit to a home, newest first.
import fields
import time
import extra/data_table
import ../full_table { FullTable }
import ../frame { Frame, NotFound }
import ../rules/home { Home, Visit }
import ../rules/units { Id }
import ../state
import ../words
import ./visit_form { LogVisitButton }

pub data VisitRow {
  date: time.Date,
  occasion: Text,
  clerk: Text,
  inspected: Int,
  in_place: Int,
  found: Int,
}

pub VisitRow is fields.Fields

fn row_for(home: Home, visit: Visit) -> VisitRow {
  tally = home.tally(visit.date)
  VisitRow {
    date: visit.date,
    occasion: words.visit_name(home, visit.date),
    clerk: visit.clerk,
    inspected: tally.inspected,
    in_place: tally.in_place,
    found: tally.first_sightings,
  }
}

view VisitsScreen(home_id: Id) at "/homes/{home_id}/visits" in Frame {
  if state.book.home(home_id) is some(home) {
    <Visits home={home}/>
  } else {
    <NotFound what="home"/>
  }
}

view Visits(home: Home) {
  live rows = home.visits.reversed().map(visit => row_for(home, visit))
  live columns = [
    data_table.column("date", "Date"),
    data_table.column("occasion", "Occasion"),
    data_table.column("clerk", "Clerk"),
    data_table.column("inspected", "Inspected"),
    data_table.column("found", "New defects"),
  ]
  live table = data_table.table(@rows, row => "{row.date}", @columns, is_paged: false)

  <title>"Visits · {home.name}"</title>
  <header>
    <hgroup>
      <h1>"Visits"</h1>
      <p>"The more often a fitting is inspected, the narrower the window for any damage to it."</p>
    </hgroup>
    <LogVisitButton home={home}/>
  </header>
  <FullTable table={@table} label="Visits" empty="No visit has been logged yet.">
    view cell(row, field) {
      match field {
        "date" => <a class="row-link" href="/homes/{home.id}/visits/{row.date}">
          {words.date(row.date)}
        </a>
        "inspected" => <span class.warning={row.inspected < row.in_place}>
          "{row.inspected} of {row.in_place}"
        </span>
        else => "{@table.cell_text(row, field)}"
      }
    }
  </FullTable>
}
