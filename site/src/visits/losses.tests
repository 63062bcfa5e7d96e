import ../rules/clerk { Step, home_after }

fn sightings(item: Item) -> List<List<Day>> { item.defects.map(defect => defect.seen.sorted()) }

test "whatever a clerk does, skipping an item asks first just if grading it again won't undo that" (
  steps: List<Step>,
) {
  for item in home_after(steps).fittings.flat_map(fitting => fitting.items) {
    for check in item.checks {
      var regraded = copy item
      regraded.forget_inspection(check.date)
      regraded.inspect(check.date, check.grade)
      expect losses([item], check.date).is_empty() == (sightings(regraded) == sightings(item))
    }
  }
}
