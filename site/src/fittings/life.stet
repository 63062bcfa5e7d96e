// The figures and the chart for the item that's in a fitting's place now.
import time
import ../grade_mark { GradeLabel, GradeMark }
import ../rules/forecast { Outlook, outlook_of }
import ../rules/item { Grade, Item }
import ../rules/policy { Rule, value_on }
import ../rules/wear { Pace }
import ../state
import ../words { date, length_of, money }

pub view Life(item: Item, rule: Rule, pace: Pace) {
  live outlook = outlook_of(item, pace)
  live last = item.last_check()
  live age = time.days_between(item.fitted, state.today)

  <dl class="stats">
    <div>
      <dt>"Last graded"</dt>
      <dd><GradeLabel grade={@last?.grade}/></dd>
      if @last is some(check) { <dd>{date(check.date)}</dd> }
    </div>
    <div>
      <dt>"Value today"</dt>
      <dd>{money(value_on(item, rule, state.today))}</dd>
      <dd>"Of {money(item.cost)}, before any damage"</dd>
    </div>
    <div>
      <dt>"Useful life left"</dt>
      <dd>{length_of(rule.days_left(@age))}</dd>
      <dd>"Of {rule.life.with_noun("year", "years")}, by the agency's rule"</dd>
    </div>
    <div>
      <dt>"Replacement due"</dt>
      <dd>{words.outlook(@outlook)}</dd>
      <dd>
        match @outlook {
          :never_inspected => "Until it has been inspected"
          :beyond_repair => "It's beyond repair"
          :wears_out(_) => "At the pace of wear seen so far"
        }
      </dd>
    </div>
  </dl>
  <LifeChart item={item} rule={rule} outlook={@outlook}/>
}

// The chart's time runs evenly from the day of fitting. Its places are in percent from the top
// left.
data Scale { start: time.Date, days: Int }

fn scale_for(item: Item, rule: Rule, outlook: Outlook) -> Scale {
  due = outlook.due(state.today) else state.today
  days = max(rule.life_in_days(), time.days_between(item.fitted, due))
  Scale { start: item.fitted, days: days * 21 / 20 }
}

fn Scale.x_at_age(self, days: Int) -> F64 { (100.0 * F64(days) / F64(@days)).round_to(2) }

fn Scale.x(self, day: time.Date) -> F64 { @x_at_age(time.days_between(@start, day)) }

fn Scale.years(self) -> List<time.Date> {
  step = 1 + @days / 2600
  List
    .filled_by(@days / 365 + 1, offset => @start.year + 1 + offset)
    .filter_map(year => time.Date.of(year, 1, 1))
    .filter(day => day.year % step == 0 and @x(day) < 99.0)
}

fn y_of(grade: Grade) -> Int { 100 - 25 * grade.points }

fn value_outline(rule: Rule, scale: Scale) -> Text {
  corners = List.filled_by(21, step => {
    age = rule.life_in_days() * step / 20
    "{scale.x_at_age(age)},{100 - rule.value_at(100, age)}"
  })

  "0,100 {corners.join(" ")}"
}

view LifeChart(item: Item, rule: Rule, outlook: Outlook) {
  live scale = scale_for(item, rule, outlook)
  live checks = item.checks.sorted_by(check => check.date)

  <figure class="sheet">
    <figcaption class="title">
      <h2>"Condition and value"</h2>
      <ul class="key">
        <li><span class="graded"></span>"As inspected"</li>
        <li><span class="projected"></span>"Forecast"</li>
        <li><span class="worth"></span>"Value, from {money(item.cost)} to nothing"</li>
      </ul>
    </figcaption>
    <div class="plot">
      for grade in Grade.all {
        <small class="level" style.top="{y_of(grade)}%">{grade.label}</small>
      }
      <svg viewBox="0 0 100 100" preserveAspectRatio="none" aria-hidden="true">
        <polygon class="worth" points={value_outline(rule, @scale)}/>
        <polyline
          class="graded"
          points={@checks.map(it => "{@scale.x(it.date)},{y_of(it.grade)}").join(" ")}
        />
        if @checks.last() is some(last) and outlook is :wears_out(due) {
          <polyline
            class="projected"
            points="{@scale.x(last.date)},{y_of(last.grade)} {@scale.x(due)},100"
          />
        }
      </svg>
      <small class="today" style.left="{@scale.x(state.today)}%">"Today"</small>
      for check in @checks {
        label = "{check.grade.label} on {date(check.date)}"
        <span
          class="dot"
          role="img"
          aria-label={label}
          data-tip={label}
          style.left="{@scale.x(check.date)}%"
          style.top="{y_of(check.grade)}%"
        >
          <GradeMark grade={check.grade}/>
        </span>
      }
      for day in @scale.years() key day.year {
        <small class="year" style.left="{@scale.x(day)}%">"{day.year}"</small>
      }
    </div>
  </figure>
}
