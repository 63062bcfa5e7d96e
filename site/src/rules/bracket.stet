// When a defect can have appeared, and whose tenancy that puts it in.
import ./defect { Defect }
import ./item { Grade, Item }
import ./tenancy { Tenancies, Tenancy }
import ./units { Day }

// A defect's window runs from the last inspection without it to the first one with it. If the item
// had never been inspected before, the window has no start. Not even being new closes it.
pub data Bracket { last_clear: Day?, first_seen: Day }

pub fn bracket_of(item: Item, defect: Defect) -> Bracket {
  claim result.first_seen == defect.first_seen()

  // Only a real inspection of this item, which didn't find the defect, can start the window.
  claim if result.last_clear is some(day) {
    item.was_inspected(day) and not defect.seen.has(day) and day < result.first_seen
  }

  // The window is as narrow as the inspections allow.
  claim every check in item.checks {
    if check.date < result.first_seen { result.last_clear is some(day) and check.date <= day }
  }

  first_seen = defect.first_seen()
  Bracket { last_clear: item.last_check_before(first_seen)?.date, first_seen }
}

// Where a window lies, as one tenancy sees it.
pub type Standing = before | within | partly_within | after

pub fn Bracket.standing(self, tenancy: Tenancy) -> Standing {
  if @last_clear is some(day) and tenancy.covers(day) and tenancy.covers(@first_seen) {
    return :within
  }

  if @first_seen <= tenancy.start { return :before }
  if @last_clear is some(day) and tenancy.end is some(end) and end <= day { return :after }
  :partly_within
}

pub fn is_attributed(item: Item, defect: Defect, tenancy: Tenancy) -> Bool {
  // It takes an inspection during the tenancy that came before every sighting, and a sighting
  // during the tenancy too. Nothing less will do, and nothing more is needed.
  claim result
    == (tenancy.covers(defect.first_seen()) and any check in item.checks {
      tenancy.covers(check.date) and check.date < defect.first_seen()
    })

  bracket_of(item, defect).standing(tenancy) == :within
}

// Where a window lies among all of a home's tenancies.
pub type Origin = tenancy(Tenancy) | never_seen_clear | while_empty | straddles(List<Tenancy>)

pub fn origin_of(item: Item, defect: Defect, tenancies: Tenancies) -> Origin {
  claim match result {
    :tenancy(tenancy) => is_attributed(item, defect, tenancy)
    else => every tenancy in tenancies.all { not is_attributed(item, defect, tenancy) }
  }

  if tenancies.all.first_where(it => is_attributed(item, defect, it)) is some(tenancy) {
    return :tenancy(tenancy)
  }

  bracket = bracket_of(item, defect)
  if bracket.last_clear is none { return :never_seen_clear }
  touched = tenancies.all.filter(tenancy => bracket.standing(tenancy) == :partly_within)
  if touched.is_empty() { :while_empty } else { :straddles(touched) }
}

// A defect could have appeared on any day up to its first sighting, unless the item was inspected
// without it later than that.
spec fn could_have_appeared(item: Item, defect: Defect, day: Day) -> Bool {
  defect.seen.all(seen => day <= seen)
    and not item.checks.any(
      check => day < check.date and defect.seen.all(seen => check.date < seen)
    )
}

// Nobody is blamed for what could have happened on a day when the home wasn't theirs.
pub proof fn blame_needs_every_possible_day(
  item: Item,
  defect: Defect,
  tenancy: Tenancy,
  day: Day,
) {
  claim if is_attributed(item, defect, tenancy) and could_have_appeared(item, defect, day) {
    tenancy.start <= day and not (tenancy.end is some(end) and end < day)
  }
}

// This holds even if one tenant moves in on the day that the other moves out.
pub proof fn one_tenancy_at_most(item: Item, defect: Defect, first: Tenancy, second: Tenancy) {
  claim if first.is_before(second) {
    not (is_attributed(item, defect, first) and is_attributed(item, defect, second))
  }
}

// What follows is about the edits at a visit, from the tenant's side. `was` is the item before the
// edit, and `now` is the item after it.

// Grading an item never hides that a defect was there, and never makes one out to be older.
pub proof fn grading_keeps_first_sightings(was: Item, now: Item, day: Day, grade: Grade) {
  require now.is_graded_from(was, day, grade)
  claim every i, defect in was.defects { now.defects[i].first_seen() == defect.first_seen() }
}

// It can only blame a tenant afresh by being their own inspection, from before the defect was
// found.
pub proof fn grading_blames_only_by_its_own_day(
  was: Item,
  now: Item,
  day: Day,
  grade: Grade,
  tenancy: Tenancy,
) {
  require now.is_graded_from(was, day, grade)
  claim every i, defect in was.defects {
    if is_attributed(now, now.defects[i], tenancy) and not is_attributed(was, defect, tenancy) {
      tenancy.covers(day) and day < defect.first_seen()
    }
  }

  grading_keeps_first_sightings(was, now, day, grade)
}

// Skipping an item blames nobody afresh, unless that visit was the first to see the defect.
pub proof fn skipping_blames_nobody(was: Item, now: Item, day: Day, tenancy: Tenancy) {
  require now.is_skipped_from(was, day)
  claim every defect in now.defects {
    any original in was.defects {
      original.id == defect.id
        and if is_attributed(now, defect, tenancy) {
          is_attributed(was, original, tenancy) or original.first_seen() == day
        }
    }
  }
}
