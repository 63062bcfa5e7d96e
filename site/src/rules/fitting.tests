import ./defect { Repair }
import ./examples { carpet, day, inspected, mark }

test "a replacement that's logged late takes the later inspections, and can be taken back" {
  defects = [mark(["2021-01-01"], id: 1), mark(["2022-01-01"], id: 2)]
  original = carpet(inspected(["2021-01-01", "2022-01-01"], defects))
  var fitting = copy original
  fitting.replace(day("2021-06-01"), 700)
  fitting.check_history()
  expect fitting.items.map(item => item.defects.map(defect => defect.id)) == [[1], [2]]
  expect fitting.item_on(day("2021-05-31"))?.cost == 1000
  expect fitting.item_on(day("2021-06-01"))?.cost == 700
  expect fitting.item_on(day("2019-12-31")) is none

  fitting.unreplace()
  expect fitting == original
}

test "an item that's graded and replaced on one day keeps that visit" {
  var fitting = carpet(inspected(["2021-01-01"]))
  fitting.replace(day("2021-01-01"), 700)
  expect fitting.position_on(day("2021-01-01")) == 0
}

test "a defect can't outlive its item or its repair" {
  defect = mark(["2021-01-01", "2022-01-01"])
  var fitting = carpet(inspected(["2021-01-01", "2022-01-01"], [defect]))
  var repaired = copy fitting
  fitting.replace(day("2021-06-01"), 700)
  expect fitting.check_history() fails :seen_without_inspection(_)

  repaired.items[0].defects[0].repair = Repair { date: day("2021-06-01"), cost: 10 }
  expect repaired.check_history() fails :seen_after_repair(_)
}

test "correcting a replacement's day moves the old item's end, but not past an inspection" {
  var fitting = carpet(inspected(["2021-01-01"]))
  fitting.replace(day("2021-06-01"), 700)
  fitting.correct_item(1, day("2021-03-01"), 750)
  fitting.check_history()
  expect fitting.items[0].removed == day("2021-03-01")

  fitting.correct_item(1, day("2020-12-01"), 750)
  expect fitting.check_history() fails :inspected_while_absent(_)
  fitting.correct_item(1, day("2019-12-01"), 750)
  expect fitting.check_history() fails :removed_too_soon(_)
}

test "taking back a replacement doesn't bring back an item that had been taken out before it" {
  var fitting = carpet(inspected(["2021-01-01"]))
  fitting.set_removed(day("2021-06-01"))
  taken_out = copy fitting
  fitting.replace(day("2021-09-01"), 700)
  var graded_since = copy fitting
  fitting.unreplace()
  expect fitting == taken_out

  // The old carpet had been thrown away by then, so that visit can't have inspected it.
  graded_since.items[1].inspect(day("2022-01-01"), :good)
  graded_since.unreplace()
  expect graded_since.check_history() fails :inspected_while_absent(_)
}
