// An item is one physical thing, such as a particular carpet, and all that was noted about it.
import ./defect { Defect, Repair }
import ./doubles { is_later_double_of }
import ./units { Day, Id, Price }

// `points` is how many grades an item can still lose before it's worn out.
pub table Grade | label: Str | points: Int {
  as_new        | "As new"   | 4
  good          | "Good"     | 3
  fair          | "Fair"     | 2
  worn          | "Worn"     | 1
  worn_out      | "Worn out" | 0
}

// A clerk looked at the item. One that was skipped at a visit has no check for that day.
pub data Check { key date: Day, grade: Grade }

pub data Item {
  fitted: Day,
  cost: Price,
  removed: Day? = none,
  checks: List<Check> = [],
  defects: List<Defect> = [],
}

pub fn Item.was_inspected(self, day: Day) -> Bool {
  claim result == @checks.map(check => check.date).has(day)

  @checks.any(check => check.date == day)
}

pub fn Item.grade_on(self, day: Day) -> Grade? {
  // A grade is never carried over from another visit, or made up for an item that was skipped.
  claim (result is none) == not @was_inspected(day)
  claim if result is some(grade) { @checks.has(Check { date: day, grade }) }

  @checks.first_where(check => check.date == day)?.grade
}

pub fn Item.last_check_before(self, day: Day) -> Check? {
  claim if result is some(last) { @checks.has(last) and last.date < day }
  claim every check in @checks {
    if check.date < day { result is some(last) and check.date <= last.date }
  }

  @checks.filter(check => check.date < day).max_by(check => check.date)
}

pub fn Item.last_check(self) -> Check? {
  claim (result is none) == @checks.is_empty()
  claim if result is some(last) {
    @checks.has(last) and every check in @checks { check.date <= last.date }
  }

  @checks.max_by(check => check.date)
}

pub fn Item.is_in_place_on(self, day: Day) -> Bool {
  claim result == not (day < @fitted or @removed is some(removed) and removed < day)

  @fitted <= day and (@removed is none or @removed is some(removed) and day <= removed)
}

// A defect is open from its first sighting until it's repaired, or an inspection no longer finds
// it.
pub fn Item.is_open_on(self, defect: Defect, day: Day) -> Bool {
  claim result
    == (not (defect.repair is some(repair) and repair.date <= day) and any sighting in @checks {
      sighting.date <= day
        and defect.seen.has(sighting.date)
        and every check in @checks { check.date <= sighting.date or day < check.date }
    })

  latest = @checks.filter(check => check.date <= day).max_by(check => check.date)
  latest is some(check) and defect.seen.has(check.date) and not defect.is_repaired_by(day)
}

// How a defect's story ended. One that has `vanished` was missing at an inspection, with no repair.
pub type Fate = open | repaired(Repair) | vanished(Day) | removed(Day)

pub fn Item.fate_of(self, defect: Defect) -> Fate {
  if defect.repair is some(repair) { return :repaired(repair) }
  later = @checks.map(check => check.date).filter(day => defect.last_seen() < day)
  if later.min() is some(day) { return :vanished(day) }
  if @removed is some(day) { :removed(day) } else { :open }
}

// Grades the item at a visit. Its open defects are taken to be still there, until the clerk says
// that they aren't.
pub fn Item.inspect(edit self, day: Day, grade: Grade) {
  claim @is_graded_from(old self, day, grade)

  if @checks.find_where(check => check.date == day) is some(position) {
    @checks[position].grade = grade
    return
  }

  for i in 0..@defects.size {
    if @is_open_on(@defects[i], day) { @defects[i].seen.push(day) }
  }

  @checks.push(Check { date: day, grade })
}

// That day has that grade, and no other inspection has come, gone or changed. The only new
// sightings are on that day, of the defects that were open, if the item hadn't been graded yet.
pub spec fn Item.is_graded_from(self, was: Item, day: Day, grade: Grade) -> Bool {
  self == Item { ..was, checks: @checks, defects: @defects }
    and @grade_on(day) == grade
    and @checks.size == was.checks.size + if was.was_inspected(day) { 0 } else { 1 }
    and (every check: Check {
      check.date == day or @checks.has(check) == was.checks.has(check)
    })
    and @defects.size == was.defects.size
    and every i, defect in was.defects {
      is_carried = not was.was_inspected(day) and was.is_open_on(defect, day)
      @defects[i].is_same_apart_from_sightings(defect)
        and @defects[i].seen == if is_carried { defect.seen + [day] } else { defect.seen }
    }
}

// The defects that would go from the log if the inspection on this day did.
pub fn Item.seen_only_on(self, day: Day) -> List<Defect> {
  @defects.filter(defect => defect.seen.all(seen => seen == day))
}

pub fn Item.forget_inspection(edit self, day: Day) {
  claim not @was_inspected(day)
  claim @is_skipped_from(old self, day)

  @checks.retain(check => check.date != day)
  @defects = @defects.filter_map(defect => defect.without_sighting(day))
}

// That day's grade and sightings have gone, and all the others are as they were. A defect has only
// gone if no other day saw it.
pub spec fn Item.is_skipped_from(self, was: Item, day: Day) -> Bool {
  kept = was.defects.filter(defect => defect.seen.any(seen => seen != day))
  self == Item { ..was, checks: @checks, defects: @defects }
    and @checks == was.checks.filter(check => check.date != day)
    and @defects.size == kept.size
    and every i, defect in kept {
      @defects[i].is_same_apart_from_sightings(defect)
        and @defects[i].seen == defect.seen.filter(seen => seen != day)
    }
}

// The sightings of a defect that would come before its first, if the visit on `from` were moved to
// `to`. A double was first seen when its first entry was.
pub fn Item.overtaking_sightings(self, defect: Defect, from: Day, to: Day) -> List<Day> {
  claim if result.is_empty() { stays_first(defect, from, to) }

  defect.seen.filter(day => {
    overtakes(day, defect, from, to)
      or @defects.any(
        first => overtakes(day, first, from, to) and is_later_double_of(self, defect, first)
      )
  })
}

fn overtakes(day: Day, defect: Defect, from: Day, to: Day) -> Bool {
  first = defect.first_seen()
  if day == from { first != from and to < first } else { first == from and day < to }
}

pub spec fn stays_first(defect: Defect, from: Day, to: Day) -> Bool {
  every day in defect.seen { not overtakes(day, defect, from, to) }
}

pub fn Item.move_inspection(edit self, from: Day, to: Day) {
  claim @is_moved_from(old self, from, to)

  for edit check in @checks {
    if check.date == from { check.date = to }
  }

  for edit defect in @defects {
    defect.seen = defect.seen.map(day => if day == from { to } else { day })
  }
}

// The grade and the sightings of one day are now those of another, and nothing else has changed.
pub spec fn Item.is_moved_from(self, was: Item, from: Day, to: Day) -> Bool {
  self == Item { ..was, checks: @checks, defects: @defects }
    and @checks.size == was.checks.size
    and (every i, check in was.checks {
      @checks[i] == if check.date == from { Check { ..check, date: to } } else { check }
    })
    and @defects.size == was.defects.size
    and every i, defect in was.defects {
      @defects[i].is_same_apart_from_sightings(defect)
        and @defects[i].seen == defect.seen.map(day => if day == from { to } else { day })
    }
}

pub fn Item.set_seen(edit self, defect_id: Id, day: Day, is_seen: Bool) {
  claim @is_ticked_from(old self, defect_id, day, is_seen)

  for edit defect in @defects {
    if defect.id == defect_id { defect.set_seen(day, is_seen) }
  }
}

// One defect's sighting on one day is as the clerk said, and nothing else has changed.
pub spec fn Item.is_ticked_from(self, was: Item, defect_id: Id, day: Day, is_seen: Bool) -> Bool {
  self == Item { ..was, defects: @defects }
    and @defects.size == was.defects.size
    and every i, defect in was.defects {
      if defect.id == defect_id {
        @defects[i].is_ticked_from(defect, day, is_seen)
      } else {
        @defects[i] == defect
      }
    }
}
