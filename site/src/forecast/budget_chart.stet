// A column for each coming year, built from a block for each replacement.
import ../rules/forecast { Upcoming, budget_by_year }
import ../rules/units { Id, Money }
import ../state
import ../words { money }

const years_shown = 8

pub view BudgetChart(home_id: Id, upcoming: List<Upcoming>) {
  live years = budget_by_year(upcoming, years_shown, state.today)
  live dearest = @years.map(year => year.total()).max() else 0

  <figure class="sheet">
    <figcaption class="title"><h2>"Year by year"</h2></figcaption>
    <ol>
      for year in @years {
        <li>
          <strong>
            if year.total() > 0 { {money(year.total())} }
          </strong>
          for next in reverse year.replacements {
            label = "{next.fitting.title()}, {money(next.cost())}"
            <a
              href="/homes/{home_id}/fittings/{next.id}"
              class.now={next.due == state.today}
              style.height="{height_in_rem(next.cost(), @dearest)}rem"
              aria-label={label}
              data-tip={label}
            >
              <span>{next.fitting.title()}</span>
            </a>
          }
          <small>"{year.year}"</small>
        </li>
      }
    </ol>
  </figure>
}

fn height_in_rem(cost: Money, dearest: Money) -> F64 {
  (14.0 * F64(cost.units) / F64(max(1, dearest.units))).round_to(2)
}
