// An item is one physical thing, such as a particular carpet, and all that was noted about it.
import ./defect { Defect }
import ./units { Day, Price }

// `points` is how many grades an item can still lose before it's worn out.
pub table Grade | label: Str | points: Int {
  as_new        | "As new"   | 4
  good          | "Good"     | 3
  fair          | "Fair"     | 2
  worn          | "Worn"     | 1
  worn_out      | "Worn out" | 0
}

// A clerk looked at the item. One that was skipped at a visit has no check for that day.
pub data Check { key date: Day, grade: Grade }

pub data Item {
  fitted: Day,
  cost: Price,
  removed: Day? = none,
  checks: List<Check> = [],
  defects: List<Defect> = [],
}

pub fn Item.was_inspected(self, day: Day) -> Bool { @checks.any(check => check.date == day) }

pub fn Item.grade_on(self, day: Day) -> Grade? {
  // A grade is never carried over from another visit, or made up for an item that was skipped.
  claim (result is none) == not @was_inspected(day)
  claim if result is some(grade) { @checks.has(Check { date: day, grade }) }

  @checks.first_where(check => check.date == day)?.grade
}

pub fn Item.last_check_before(self, day: Day) -> Check? {
  claim if result is some(last) { @checks.has(last) and last.date < day }
  claim every check in @checks {
    if check.date < day { result is some(last) and check.date <= last.date }
  }

  @checks.filter(check => check.date < day).max_by(check => check.date)
}
