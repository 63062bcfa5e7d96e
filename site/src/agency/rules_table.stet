// The agency's depreciation rules, beside what its inspections have shown.
import fields
import extra/data_table
import ../full_table { FullTable }
import ../rules/policy { Category, Curve, Rule, Years }
import ../rules/wear { Pace, Wear }
import ../state
import ../words { length_of }

pub data RuleRow { category: Category }
pub RuleRow is fields.Fields

pub view RulesTable(wear: Wear) {
  live rows = Category.all.map(category => RuleRow { category })
  live columns = [
    data_table.column("name", "Category", has_data: false),
    data_table.column("life", "Life in years", has_data: false),
    data_table.column("curve", "Loses value", has_data: false),
    data_table.column("learned", "Seen to last", has_data: false),
    data_table.column("evidence", "Evidence", cell_class: "wrap", has_data: false),
  ]
  live table = data_table.table(@rows, row => row.category.name, @columns, is_paged: false)

  <FullTable table={@table} label="Depreciation rules">
    view cell(row, field) {
      match field {
        "name" => "{row.category.label}"
        "life" => <LifeField category={row.category}/>
        "curve" => <CurveField category={row.category}/>
        "learned" => <Learned pace={wear.pace(row.category)}/>
        else => <small class="muted">{evidence(wear.pace(row.category))}</small>
      }
    }
  </FullTable>
}

fn change_rule(category: Category, change: fn(edit Rule)) {
  state.change("changed the rule for {category.label}", book => {
    var rule = book.policy.rule(category)
    change(edit rule)
    book.policy.rules[category] = rule
  })
}

view LifeField(category: Category) {
  live life: Years = state.book.policy.rule(category).life

  <input
    aria-label="Life of {category.label}"
    inputmode="numeric"
    value={@life}
    on.change={change_rule(category, rule => rule.life = value)}
  />
}

view CurveField(category: Category) {
  <select
    aria-label="Curve for {category.label}"
    value={state.book.policy.rule(category).curve}
    on.change={change_rule(category, rule => rule.curve = value)}
  >
    for curve in Curve.all { <option value={curve.name}>{curve.label}</option> }
  </select>
}

view Learned(pace: Pace) {
  if pace.days_watched == 0 {
    <span class="muted">"Not yet known"</span>
  } else {
    <strong>{length_of(pace.life_in_days())}</strong>
  }
}

fn evidence(pace: Pace) -> Text {
  if pace.days_watched == 0 { return "Too few inspections so far" }
  "{max(0, pace.grades_lost).with_noun("grade", "grades")} lost in {length_of(pace.days_watched)} of use"
}
