import ./defect { Repair }
import ./examples { day, inspected, mark }

test "an open defect is carried to the next inspection, but a repaired or vanished one isn't" {
  repair = Repair { date: day("2021-07-01"), cost: 20 }
  defects = [mark(["2021-06-01"]), Defect { ..mark(["2021-06-01"]), repair }, mark(["2021-01-01"])]
  var item = inspected(["2021-01-01", "2021-06-01"], defects)
  item.inspect(day("2021-12-01"), :fair)
  expect item.defects.map(defect => defect.seen.has(day("2021-12-01"))) == [true, false, false]
}

test "a visit that's logged late doesn't inherit what was found after it" {
  var item = inspected(["2021-06-01"], [mark(["2021-06-01"])])
  item.inspect(day("2021-01-01"), :good)
  expect item.defects[0].seen == [day("2021-06-01")]
}

test "grading again changes the grade, and doesn't bring back a defect that was unticked" {
  var item = inspected(["2021-01-01"], [mark(["2021-01-01"])])
  item.inspect(day("2021-06-01"), :good)
  item.set_seen(1, day("2021-06-01"), false)
  item.inspect(day("2021-06-01"), :worn)
  expect item.checks.map(check => check.grade) == [:good, :worn]
  expect item.defects[0].seen == [day("2021-01-01")]
}

test "forgetting an inspection forgets only the defects that no other one saw" {
  defects = [mark(["2021-01-01"], id: 1), mark(["2021-01-01", "2021-06-01"], id: 2)]
  var item = inspected(["2021-01-01", "2021-06-01"], defects)
  expect item.seen_only_on(day("2021-01-01")).map(defect => defect.id) == [1]
  item.forget_inspection(day("2021-01-01"))
  expect item == inspected(["2021-06-01"], [mark(["2021-06-01"], id: 2)])
}
