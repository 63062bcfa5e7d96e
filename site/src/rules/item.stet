// An item is one physical thing, such as a particular carpet, and all that was noted about it.
import ./defect { Defect, Repair }
import ./units { Day, Id, Price }

// `points` is how many grades an item can still lose before it's worn out.
pub table Grade | label: Str | points: Int {
  as_new        | "As new"   | 4
  good          | "Good"     | 3
  fair          | "Fair"     | 2
  worn          | "Worn"     | 1
  worn_out      | "Worn out" | 0
}

// A clerk looked at the item. One that was skipped at a visit has no check for that day.
pub data Check { key date: Day, grade: Grade }

pub data Item {
  fitted: Day,
  cost: Price,
  removed: Day? = none,
  checks: List<Check> = [],
  defects: List<Defect> = [],
}

pub fn Item.was_inspected(self, day: Day) -> Bool {
  claim result == @checks.map(check => check.date).has(day)

  @checks.any(check => check.date == day)
}

pub fn Item.grade_on(self, day: Day) -> Grade? {
  // A grade is never carried over from another visit, or made up for an item that was skipped.
  claim (result is none) == not @was_inspected(day)
  claim if result is some(grade) { @checks.has(Check { date: day, grade }) }

  @checks.first_where(check => check.date == day)?.grade
}

pub fn Item.last_check_before(self, day: Day) -> Check? {
  claim if result is some(last) { @checks.has(last) and last.date < day }
  claim every check in @checks {
    if check.date < day { result is some(last) and check.date <= last.date }
  }

  @checks.filter(check => check.date < day).max_by(check => check.date)
}

pub fn Item.last_check(self) -> Check? { @checks.max_by(check => check.date) }

pub fn Item.is_in_place_on(self, day: Day) -> Bool {
  @fitted <= day and (@removed is none or @removed is some(removed) and day <= removed)
}

// A defect is open from its first sighting until it's repaired, or an inspection no longer finds
// it.
pub fn Item.is_open_on(self, defect: Defect, day: Day) -> Bool {
  latest = @checks.filter(check => check.date <= day).max_by(check => check.date)
  latest is some(check) and defect.seen.has(check.date) and not defect.is_repaired_by(day)
}

// How a defect's story ended. One that has `vanished` was missing at an inspection, with no repair.
pub type Fate = open | repaired(Repair) | vanished(Day) | removed(Day)

pub fn Item.fate_of(self, defect: Defect) -> Fate {
  if defect.repair is some(repair) { return :repaired(repair) }
  later = @checks.map(check => check.date).filter(day => defect.last_seen() < day)
  if later.min() is some(day) { return :vanished(day) }
  if @removed is some(day) { :removed(day) } else { :open }
}

// Grades the item at a visit. Its open defects are taken to be still there, until the clerk says
// that they aren't.
pub fn Item.inspect(edit self, day: Day, grade: Grade) {
  if @checks.find_where(check => check.date == day) is some(position) {
    @checks[position].grade = grade
    return
  }

  for i in 0..@defects.size {
    if @is_open_on(@defects[i], day) { @defects[i].seen.push(day) }
  }

  @checks.push(Check { date: day, grade })
}

// The defects that would go from the log if the inspection on this day did.
pub fn Item.seen_only_on(self, day: Day) -> List<Defect> {
  @defects.filter(defect => defect.seen.all(seen => seen == day))
}

pub fn Item.forget_inspection(edit self, day: Day) {
  claim not @was_inspected(day)

  @checks.retain(check => check.date != day)
  @defects = @defects.filter_map(defect => defect.without_sighting(day))
}

pub fn Item.move_inspection(edit self, from: Day, to: Day) {
  for edit check in @checks {
    if check.date == from { check.date = to }
  }

  for edit defect in @defects {
    defect.seen = defect.seen.map(day => if day == from { to } else { day })
  }
}

// A defect's only sighting can't be taken back. It has to be deleted instead.
pub fn Item.set_seen(edit self, defect_id: Id, day: Day, is_seen: Bool) {
  for edit defect in @defects {
    if defect.id != defect_id or defect.seen.has(day) == is_seen { continue }
    if is_seen {
      defect.seen.push(day)
    } else if defect.without_sighting(day) is some(rest) {
      defect = rest
    }
  }
}
