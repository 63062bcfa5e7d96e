// The part of a comparison that sets each item's first grade beside its last.
import fields
import time
import extra/data_table
import ../full_table { FullTable }
import ../grade_mark { GradeLabel }
import ../rules/home { Home }
import ../rules/item { Check, Item }
import ../rules/statement { Entry, Statement }
import ../rules/units { Day }
import ../rules/wear { Span, Wear }
import ../state
import ../words

// The cells are drawn from the statement's entry at this position.
pub data EntryRow { position: Size }
pub EntryRow is fields.Fields

pub view RoomByRoom(home: Home, statement: Statement) {
  live wear = state.book.wear_for(home)
  live rows = in_room_order(home, statement)
  live columns = [
    data_table.column("fitting", "Fitting", has_data: false),
    data_table.column("opening", heading("First visit", statement.opening), has_data: false),
    data_table.column("closing", heading("Last visit", statement.closing), has_data: false),
    data_table.column("change", "Change", has_data: false),
    data_table.column("life", "Useful life left", numeric: true, has_data: false),
    data_table.column("value", "Value", numeric: true, has_data: false),
  ]
  live table = data_table.table(@rows, row => "{row.position}", @columns, is_paged: false)

  <FullTable table={@table} label="Room by room" empty="The home had no fittings in this tenancy.">
    view cell(row, field) {
      entry = statement.entries.get(row.position) else return
      match field {
        "fitting" => "{entry.placed.title()}"
        "opening" => <Condition item={entry.placed.item} visit={statement.opening}/>
        "closing" => <Condition item={entry.placed.item} visit={statement.closing}/>
        "change" => <Change entry={entry} statement={statement} wear={@wear}/>
        "life" if entry.assessment.had_worn_out => "Worn out"
        "life" => "{words.length_of(days_left(entry))}"
        else => "{words.money(entry.assessment.value)}"
      }
    }
  </FullTable>
}

fn in_room_order(home: Home, statement: Statement) -> List<EntryRow> {
  rooms = home.rooms().map(room => room.name)
  List
    .filled_by(statement.entries.size, position => EntryRow { position })
    .sorted_by(row => rooms.find(statement.entries[row.position].placed.room) else rooms.size)
}

fn heading(name: Str, visit: Day?) -> Text {
  if visit is some(day) { "{name}, {words.date(day)}" } else { name }
}

fn days_left(entry: Entry) -> Int {
  age = time.days_between(entry.placed.item.fitted, entry.assessment.valued_on)
  state.book.policy.rule(entry.placed.category).days_left(age)
}

view Condition(item: Item, visit: Day?) {
  match visit {
    none => <span class="muted">"No visit"</span>
    some(day) if day < item.fitted => <span class="muted">"Fitted later"</span>
    some(day) if not item.is_in_place_on(day) => <span class="muted">"Taken out"</span>
    some(day) => <GradeLabel grade={item.grade_on(day)}/>
  }
}

fn check_at(item: Item, visit: Day?) -> Check? { item.checks.first_where(it => it.date == visit) }

view Change(entry: Entry, statement: Statement, wear: Wear) {
  live item = entry.placed.item

  if entry.assessment.lines.any(line => line.verdict == :damage) {
    <span class="danger">"Damaged"</span>
  } else if check_at(@item, statement.opening) is some(from)
      and check_at(@item, statement.closing) is some(to) {
    match wear.pace(entry.placed.category).judge(Span { from, to }) {
      :no_worse => "No worse"
      :ordinary => "Ordinary wear"
      :beyond_ordinary => <span class="warning">"Faster than usual"</span>
    }
  } else {
    <span class="muted">"Can't compare"</span>
  }
}
