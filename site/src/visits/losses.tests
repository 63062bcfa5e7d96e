import messages
import ../rules/clerk { Spot, Start, Step, When, home_after, on }
import ../rules/home { Home }
import ../rules/item { Check }

with Intl = messages.English {}

// This leaves out the order in which grades and ticks were made.
fn findings(fitting: Fitting) -> List<(List<Check>, List<List<Day>>)> {
  fitting.items.map(item => {
    (item.checks.sorted_by(check => check.date), item.defects.map(defect => defect.seen.sorted()))
  })
}

// Skips the item, and then gives it the same grade, by the same calls as the page.
fn regraded(home: Home, spot: Spot, check: Check) -> Fitting {
  var changed = copy home
  changed.skip(spot.id, check.date)
  changed.grade(spot.id, check.date, check.grade)
  changed.fittings[Int(spot)]
}

// A replacement comes last, so that it often falls on the day of an inspection.
test "whatever a clerk does, skipping an item asks first just if grading it again won't undo that" (
  start: Start,
  steps: List<Step>,
  replaced_on: When,
) {
  home = home_after(steps + Spot.all.map(spot => Step.replace(spot, replaced_on, 5)), start)
  for spot in Spot.all {
    fitting = home.fittings[Int(spot)]
    for i, item in fitting.items {
      for check in item.checks {
        now = regraded(home, spot, check)
        warnings = losses([fitting], check.date)
        expect warnings.is_empty() == (findings(now) == findings(fitting))

        is_of_another_item = not now.items[i].was_inspected(check.date)
        expect warnings.any(it => it.contains("of the old item")) == is_of_another_item
      }
    }
  }
}

fn count_in(warnings: [Text], start: Str) -> Int {
  rest = warnings.filter_map(it => it.strip_prefix(start)).first() else return 0
  rest.cut(' ').0.to_int() else panic("a count comes next")
}

test "whatever a clerk does, the warnings only count what that visit found, on items that it graded" (
  start: Start,
  steps: List<Step>,
) {
  home = home_after(steps, start)
  for when in 0..=8 {
    day = on(when)
    var only_here = 0, first_here = 0, noted = 0
    for item in home.fittings.flat_map(fitting => fitting.items) {
      check = item.checks.first_where(it => it.date == day) else continue
      var again = copy item
      again.forget_inspection(day)
      again.inspect(day, check.grade)
      for defect in item.defects {
        match again.defects.first_where(it => it.id == defect.id) {
          none => only_here += 1
          some(_) if defect.seen.min() == day => first_here += 1
          some(now) => if now.seen.has(day) != defect.seen.has(day) { noted += 1 }
        }
      }
    }

    warnings = losses(home.fittings, day)
    expect count_in(warnings, "No other visit saw ") == only_here
    expect count_in(warnings, "This visit was the first to see ") == first_here
    expect count_in(warnings, "This visit noted whether ") == noted
    for fitting in home.fittings {
      expect fitting.items.any(item => item.was_inspected(day)) or losses([fitting], day) == []
    }
  }
}
