import ../rules/clerk { Spot, Start, Step, When, home_after }
import ../rules/home { Home }
import ../rules/item { Check }

// This leaves out the order in which grades and ticks were made.
fn findings(fitting: Fitting) -> List<(List<Check>, List<List<Day>>)> {
  fitting.items.map(item => {
    (item.checks.sorted_by(check => check.date), item.defects.map(defect => defect.seen.sorted()))
  })
}

// Skips the item, and then gives it the same grade, by the same calls as the page.
fn regraded(home: Home, spot: Spot, check: Check) -> Fitting {
  var changed = copy home
  changed.skip(spot.id, check.date)
  changed.grade(spot.id, check.date, check.grade)
  changed.fittings[Int(spot)]
}

// A replacement comes last, so that it often falls on the day of an inspection.
test "whatever a clerk does, skipping an item asks first just if grading it again won't undo that" (
  start: Start,
  steps: List<Step>,
  replaced_on: When,
) {
  home = home_after(steps + Spot.all.map(spot => Step.replace(spot, replaced_on, 5)), start)
  for spot in Spot.all {
    fitting = home.fittings[Int(spot)]
    for i, item in fitting.items {
      for check in item.checks {
        now = regraded(home, spot, check)
        warnings = losses([fitting], check.date)
        expect warnings.is_empty() == (findings(now) == findings(fitting))

        is_of_another_item = not now.items[i].was_inspected(check.date)
        expect warnings.any(it => it.contains("of the old item")) == is_of_another_item
      }
    }
  }
}
