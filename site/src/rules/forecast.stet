// When each fitting will next need replacing, and what to set aside for it.
import time
import ./fitting { Fitting }
import ./home { Home }
import ./item { Item }
import ./units { Day, Id, Money }
import ./wear { Pace, Wear }

pub type Outlook = never_inspected | beyond_repair | wears_out(time.Date)

// An item wears on from its last inspection, at the pace that has been learned.
pub fn outlook_of(item: Item, pace: Pace) -> Outlook {
  // An item that nobody has inspected is given no life at all, however new it is.
  claim (result == :never_inspected) == item.checks.is_empty()

  last = item.last_check() else return :never_inspected
  for defect in item.defects {
    if defect.remedy == :beyond_repair and defect.repair is none and defect.seen.has(last.date) {
      return :beyond_repair
    }
  }

  due = last.date.plus_days(pace.days_to_wear_out(last.grade))
  :wears_out(due else panic("a life is a century at most"))
}

// Whatever is overdue is due today.
pub fn Outlook.due(self, today: Day) -> time.Date? {
  match self {
    :never_inspected => none
    :beyond_repair => today
    :wears_out(date) => if date < today { today } else { date }
  }
}

pub data Upcoming { key id: Id, fitting: Fitting, outlook: Outlook, due: time.Date? }

// It's budgeted at what the item that's there now cost.
pub fn Upcoming.cost(self) -> Money { @fitting.latest().cost }

// Lists what's still in the home, soonest first. Those that can't be forecast lead the list.
pub fn forecast(home: Home, wear: Wear, today: Day) -> List<Upcoming> {
  // A date is only given for an item that has been inspected, and it's never in the past.
  claim every it in result {
    home.fittings.has(it.fitting) and match it.due {
      none => it.fitting.latest().checks.is_empty()
      some(due) => not it.fitting.latest().checks.is_empty() and today <= due
    }
  }

  var upcoming = List<Upcoming>()
  for fitting in home.fittings {
    if fitting.latest().removed is not none { continue }
    outlook = outlook_of(fitting.latest(), wear.pace(fitting.category))
    upcoming.push(Upcoming { id: fitting.id, fitting, outlook, due: outlook.due(today) })
  }

  upcoming.sorted_by(it => it.due?.day_number() else Int.min_value())
}

// Adds up what falls due within so many months from today.
pub fn cost_within(upcoming: [Upcoming], months: Int, today: Day) -> Money {
  upcoming
    .filter(it => it.due is some(due) and today.months_until(due) < months)
    .sum(it => it.cost())
}

pub data YearBudget { key year: Int, replacements: List<Upcoming> }

pub fn YearBudget.total(self) -> Money { @replacements.sum(it => it.cost()) }

pub fn budget_by_year(upcoming: [Upcoming], years: Size, today: Day) -> List<YearBudget> {
  List.filled_by(years, offset => {
    year = today.year + offset
    YearBudget {
      year,
      replacements: upcoming.filter(it => it.due is some(due) and due.year == year),
    }
  })
}
