import ./clerk { Start, Step, When, home_after, on }
import ./examples { carpet, day, home_with, inspected, mark, stained_hall }
import ./fitting { Contradiction }

test "a room is one room however it's typed, and has one fitting of each name" {
  var home = stained_hall()
  home.save_fitting(carpet(inspected([]), "Study", id: 2))
  home.save_fitting(Fitting { ..carpet(inspected([]), "hall", id: 3), name: "Mat" })
  expect home.rooms().map(room => "{room.name} {room.fittings.size}") == ["Hall 2", "Study 1"]
  expect home.save_fitting(carpet(inspected([]), "HALL", id: 4)) fails HomeError.name_taken
}

test "a day has one visit, which starts with nothing inspected" {
  var home = stained_hall()
  expect home.add_visit(Visit { date: day("2021-06-01") }) fails HomeError.day_has_visit
  home.add_visit(Visit { date: day("2021-03-01") })
  expect home.visits[1].date == day("2021-03-01")
  expect home.tally(day("2021-03-01")) == Tally { in_place: 1 }
  expect home.tally(day("2021-06-01")) == Tally { in_place: 1, inspected: 1, first_sightings: 1 }
}

test "a visit's findings move with its date, unless that contradicts the history" {
  var home = stained_hall()
  too_early = Visit { date: day("2019-01-01") }
  expect home.correct_visit(
    day("2021-06-01"),
    too_early,
  ) fails Contradiction.inspected_while_absent(_)
  expect home == stained_hall()

  home.correct_visit(day("2021-06-01"), Visit { date: day("2021-07-01") })
  moved = ["2021-01-01", "2021-07-01"]
  expect home == home_with(moved, [carpet(inspected(moved, [mark(["2021-07-01"])]))])
}

// Lists the sightings that would be ahead of their defect's first, or of an earlier entry's for it.
fn model_overtaken(home: Home, from: Day, to: Day) -> List<Overtaken> {
  order = home.visits.map(it => it.date).sorted_by(day => if day == from { to } else { day })
  var found = List<Overtaken>()
  for fitting in home.fittings {
    for item in fitting.items {
      for defect in item.defects {
        firsts = item.defects
          .filter(it => it.first_seen() <= defect.first_seen() and is_double(item, it, defect))
          .map(it => it.first_seen())
        place = order.find_last_where(day => firsts.has(day)) else panic("it's its own double")
        days = order[..place].filter(day => defect.seen.has(day))
        if days.is_empty() { continue }
        found.push(Overtaken {
          fitting: fitting.title(),
          description: defect.description,
          days,
          is_later_double: is_later_double(item, defect),
        })
      }
    }
  }

  found
}

test "a move is refused for just the defects that another visit would then have seen first" (
  start: Start,
  steps: List<Step>,
  from: When,
  to: When,
) {
  var home = home_after(steps, start)
  if home.visit_on(on(from)) is none { return }

  // The clerk never visits between two steps of the calendar, so this day is free.
  new_day: Day = on(to).plus_days(100) else panic("that's a near date")
  expected = model_overtaken(home, on(from), new_day)
  var named = List<Overtaken>()
  home.correct_visit(on(from), Visit { date: new_day }) catch error {
    if error is HomeError(:changes_first_sightings(_, defects)) { named = defects }
  }

  expect named == expected
}

test "deleting a visit deletes what it found" {
  var home = stained_hall()
  home.remove_visit(day("2021-06-01"))
  expect home == home_with(["2021-01-01"], [carpet(inspected(["2021-01-01"]))])
}
