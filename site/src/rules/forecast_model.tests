// The learned pace and the forecast have to agree with a slow model that's written from README.md.
// It walks the calendar, and calls none of the rules.
import time
import ./clerk { Step, Terms, When, home_after, on }
import ./fitting { Fitting }
import ./forecast { budget_by_year, cost_within, forecast }
import ./home { Home }
import ./item { Check, Grade, Item }
import ./logbook { Logbook }
import ./units { Day, Id, Money }
import ./wear { Change, Span }

const worst_first: List<Grade> = [:worn_out, :worn, :fair, :good, :as_new]

fn points(grade: Grade) -> Int { worst_first.find(grade) else panic("that's every grade") }

fn points_at(item: Item, when: When) -> Int? {
  item.checks.first_where(check => check.date == on(when)).map(check => points(check.grade))
}

fn is_disturbed(item: Item, from: When, to: When) -> Bool {
  for defect in item.defects {
    if defect.repair is some(repair) and on(from) <= repair.date and repair.date <= on(to) {
      return true
    }

    is_damage = defect.kind is not (:scuffing | :fading | :thinning | :ageing)
    if is_damage and defect.seen.count(day => day == on(from) or day == on(to)) == 1 { return true }
  }

  false
}

// Returns the days that a fitting's category takes to lose four grades, in these homes.
fn model_life(fitting: Fitting, homes: [Home], terms: Terms) -> Int {
  years = terms.of(fitting).0
  var days = years * 365 + years / 4, lost = 0
  alike = homes.flat_map(home => home.fittings).filter(it => it.category == fitting.category)
  for item in alike.flat_map(it => it.items) {
    var previous: (When, Int)? = none
    for when in 0..=8 {
      now = points_at(item, when) else continue
      if previous is some((since, before)) and before > 0 and not is_disturbed(item, since, when) {
        days += 200 * (when - since)
        lost += before - now
      }

      previous = (when, now)
    }
  }

  days * 4 / (4 + max(0, lost))
}

// Returns none for an item that nobody has inspected.
fn model_due(item: Item, life: Int, today: Day) -> time.Date? {
  for when in reverse 0..=8 {
    left = points_at(item, when) else continue
    for defect in item.defects {
      if defect.remedy == :beyond_repair and defect.repair is none and defect.seen.has(on(when)) {
        return today
      }
    }

    return max(today, on(when).plus_days(life * left / 4) else panic("that's a near date"))
  }

  none
}

data Due { id: Id, date: time.Date?, cost: Money }

fn model_forecast(home: Home, homes: [Home], terms: Terms, today: Day) -> List<Due> {
  var dues = List<Due>()
  for fitting in home.fittings {
    item = fitting.items.first_where(it => it.removed is none) else continue
    date = model_due(item, model_life(fitting, homes, terms), today)
    dues.push(Due { id: fitting.id, date, cost: item.cost })
  }

  dues.filter(due => due.date is none)
    + dues.filter(due => due.date is not none).sorted_by(due => "{due.date else today}")
}

fn model_cost_within(dues: [Due], years: Int, today: Day) -> Money {
  dues.sum(due => match due.date {
    some(date)
      if (date.year, date.month, date.day) < (today.year + years, today.month, today.day) =>
        due.cost
    else => 0
  })
}

// The first home is the one that's forecast. It learns from the second, and not from the example.
fn logbook(steps: ([Step], [Step], [Step]), terms: Terms) -> Logbook {
  homes: List<Home> = [
    home_after(steps.0),
    Home { ..home_after(steps.1), id: 2 },
    Home { ..home_after(steps.2), id: 3, is_example: true },
  ]

  Logbook { homes, policy: terms.policy() }
}

// In each home, a carpet lost one grade in the 800 days when no stain came, and an oven lost one in
// 400. Each was due to last 2,922.
test "the opening log's lives and dates are those worked out by hand" {
  book = logbook(([], [], []), Terms {})
  wear = book.wear_for(book.homes[0])
  expect wear.pace(:carpet).life_in_days() == (2922 + 2 * 800) * 4 / 6
  expect wear.pace(:appliance).life_in_days() == (2922 + 2 * 400) * 4 / 6
  expect forecast(book.homes[0], wear, on(8)).map(it => (it.id, it.due))
    == [(2, some(on(8))), (1, on(8).plus_days(753))]
}

test "whatever a clerk does, the learned lives and the forecast are the model's" (
  here: List<Step>,
  elsewhere: List<Step>,
  in_example: List<Step>,
  terms: Terms,
  days_later: u8,
) {
  book = logbook((here, elsewhere, in_example), terms)
  (home, real_homes) = (book.homes[0], book.homes[..2])
  today: Day = on(8).plus_days(days_later) else panic("that's a near date")
  wear = book.wear_for(home)
  for fitting in home.fittings {
    expect wear.pace(fitting.category).life_in_days() == model_life(fitting, real_homes, terms)
  }

  (upcoming, dues) = (forecast(home, wear, today), model_forecast(home, real_homes, terms, today))
  expect upcoming.map(it => Due { id: it.id, date: it.due, cost: it.cost() }) == dues
  for years in [1, 5] {
    expect cost_within(upcoming, 12 * years, today) == model_cost_within(dues, years, today)
  }

  expect budget_by_year(upcoming, 10, today).map(it => (it.year, it.total()))
    == List.filled_by(10, offset => {
      year = today.year + offset
      (year, dues.filter(due => due.date?.year == year).sum(due => due.cost))
    })
}

test "a change stands out if it's a whole grade more than the learned life explains" (
  steps: List<Step>,
  terms: Terms,
  from: (When, Grade),
  to: (When, Grade),
) {
  if to.0 <= from.0 { return }
  book = Logbook { homes: [home_after(steps)], policy: terms.policy() }
  life = model_life(book.homes[0].fittings[0], book.homes, terms)
  (lost, days) = (points(from.1) - points(to.1), 200 * (to.0 - from.0))
  expected: Change = if lost <= 0 {
    :no_worse
  } else if (lost - 1) * life < 4 * days {
    :ordinary
  } else {
    :beyond_ordinary
  }

  span = Span {
    from: Check { date: on(from.0), grade: from.1 },
    to: Check { date: on(to.0), grade: to.1 },
  }

  expect book.wear_for(book.homes[0]).pace(:carpet).judge(span) == expected
}
