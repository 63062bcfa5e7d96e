import ./defect { Repair }
import ./examples { carpet, day, home_with, inspected, mark }
import ./fitting { Contradiction }

const visits: List<Str> = ["2021-01-01", "2021-06-01"]

fn stained_hall() -> Home {
  home_with(visits, [carpet(inspected(visits, [mark(["2021-06-01"])]))])
}

test "a room is one room however it's typed, and has one fitting of each name" {
  var home = stained_hall()
  home.save_fitting(carpet(inspected([]), "Study", id: 2))
  home.save_fitting(Fitting { ..carpet(inspected([]), "hall", id: 3), name: "Mat" })
  expect home.rooms().map(room => "{room.name} {room.fittings.size}") == ["Hall 2", "Study 1"]
  expect home.save_fitting(carpet(inspected([]), "HALL", id: 4)) fails HomeError.name_taken
}

test "a day has one visit, which starts with nothing inspected" {
  var home = stained_hall()
  expect home.add_visit(Visit { date: day("2021-06-01") }) fails HomeError.day_has_visit
  home.add_visit(Visit { date: day("2021-03-01") })
  expect home.visits[1].date == day("2021-03-01")
  expect home.tally(day("2021-03-01")) == Tally { in_place: 1 }
  expect home.tally(day("2021-06-01")) == Tally { in_place: 1, inspected: 1, first_sightings: 1 }
}

test "a known defect can't be logged again, until it has been repaired" {
  var home = stained_hall()
  home.add_visit(Visit { date: day("2022-01-01") })
  home.grade(1, day("2022-01-01"), :fair)
  again = Defect { ..mark(["2022-01-01"], id: 2), description: "MARK 1" }
  expect home.add_defect(1, again) fails HomeError.defect_logged_already

  home.tick(1, day("2022-01-01"), 1, false)
  home.set_repair(1, 1, Repair { date: day("2021-07-01"), cost: 30 })
  home.add_defect(1, again)
  expect home.fittings[0].latest().defects.size == 2
}

test "a visit's findings move with its date, unless that contradicts the history" {
  var home = stained_hall()
  too_early = Visit { date: day("2019-01-01") }
  expect home.correct_visit(
    day("2021-06-01"),
    too_early,
  ) fails Contradiction.inspected_while_absent(_)
  expect home == stained_hall()

  home.correct_visit(day("2021-06-01"), Visit { date: day("2021-07-01") })
  moved = ["2021-01-01", "2021-07-01"]
  expect home == home_with(moved, [carpet(inspected(moved, [mark(["2021-07-01"])]))])
}

test "deleting a visit deletes what it found" {
  var home = stained_hall()
  home.remove_visit(day("2021-06-01"))
  expect home == home_with(["2021-01-01"], [carpet(inspected(["2021-01-01"]))])
}
