import unicode
import ./clerk { Start, Step, When, home_after, on }
import ./defect { Repair }
import ./examples { carpet, day, home_with, inspected, mark }
import ./fitting { Contradiction }

const visits: List<Str> = ["2021-01-01", "2021-06-01"]

fn stained_hall() -> Home {
  home_with(visits, [carpet(inspected(visits, [mark(["2021-06-01"])]))])
}

test "a room is one room however it's typed, and has one fitting of each name" {
  var home = stained_hall()
  home.save_fitting(carpet(inspected([]), "Study", id: 2))
  home.save_fitting(Fitting { ..carpet(inspected([]), "hall", id: 3), name: "Mat" })
  expect home.rooms().map(room => "{room.name} {room.fittings.size}") == ["Hall 2", "Study 1"]
  expect home.save_fitting(carpet(inspected([]), "HALL", id: 4)) fails HomeError.name_taken
}

test "a day has one visit, which starts with nothing inspected" {
  var home = stained_hall()
  expect home.add_visit(Visit { date: day("2021-06-01") }) fails HomeError.day_has_visit
  home.add_visit(Visit { date: day("2021-03-01") })
  expect home.visits[1].date == day("2021-03-01")
  expect home.tally(day("2021-03-01")) == Tally { in_place: 1 }
  expect home.tally(day("2021-06-01")) == Tally { in_place: 1, inspected: 1, first_sightings: 1 }
}

test "a known defect can't be logged again, until it has been repaired and found gone" {
  var home = stained_hall()
  home.add_visit(Visit { date: day("2022-01-01") })
  home.grade(1, day("2022-01-01"), :fair)
  again = Defect { ..mark(["2022-01-01"], id: 2), description: "MARK 1" }
  expect home.add_defect(1, again) fails HomeError.defect_logged_already

  home.tick(1, day("2022-01-01"), 1, false)
  home.set_repair(1, 1, Repair { date: day("2021-07-01"), cost: 30 })
  expect home.add_defect(1, again) fails HomeError.defect_outlasted_repair

  home.add_visit(Visit { date: day("2021-08-01") })
  expect home.add_defect(1, again) fails HomeError.defect_outlasted_repair
  home.grade(1, day("2021-08-01"), :fair)
  home.add_defect(1, again)
  expect home.fittings[0].latest().defects.size == 2
}

test "a visit's findings move with its date, unless that contradicts the history" {
  var home = stained_hall()
  too_early = Visit { date: day("2019-01-01") }
  expect home.correct_visit(
    day("2021-06-01"),
    too_early,
  ) fails Contradiction.inspected_while_absent(_)
  expect home == stained_hall()

  home.correct_visit(day("2021-06-01"), Visit { date: day("2021-07-01") })
  moved = ["2021-01-01", "2021-07-01"]
  expect home == home_with(moved, [carpet(inspected(moved, [mark(["2021-07-01"])]))])
}

// Lists the sightings that would be ahead of their defect's first, or of an earlier entry's for it.
fn model_overtaken(home: Home, from: Day, to: Day) -> List<Overtaken> {
  order = home.visits.map(it => it.date).sorted_by(day => if day == from { to } else { day })
  var found = List<Overtaken>()
  for fitting in home.fittings {
    for item in fitting.items {
      for defect in item.defects {
        firsts = item.defects
          .filter(it => it.first_seen() <= defect.first_seen() and is_double(item, it, defect))
          .map(it => it.first_seen())
        place = order.find_last_where(day => firsts.has(day)) else panic("it's its own double")
        days = order[..place].filter(day => defect.seen.has(day))
        if days.is_empty() { continue }
        found.push(Overtaken {
          fitting: fitting.title(),
          description: defect.description,
          days,
          is_later_double: is_later_double(item, defect),
        })
      }
    }
  }

  found
}

test "a move is refused for just the defects that another visit would then have seen first" (
  start: Start,
  steps: List<Step>,
  from: When,
  to: When,
) {
  var home = home_after(steps, start)
  if home.visit_on(on(from)) is none { return }

  // The clerk never visits between two steps of the calendar, so this day is free.
  new_day: Day = on(to).plus_days(100) else panic("that's a near date")
  expected = model_overtaken(home, on(from), new_day)
  var named = List<Overtaken>()
  home.correct_visit(on(from), Visit { date: new_day }) catch error {
    if error is HomeError(:changes_first_sightings(_, defects)) { named = defects }
  }

  expect named == expected
}

test "deleting a visit deletes what it found" {
  var home = stained_hall()
  home.remove_visit(day("2021-06-01"))
  expect home == home_with(["2021-01-01"], [carpet(inspected(["2021-01-01"]))])
}

const rounds: List<Str> = ["2021-01-01", "2022-01-01", "2022-12-31", "2023-01-01"]

// Mark 1 was found in 2022, cleaned that June, and found gone. Then another was found in 2023.
fn stained_twice(description: Str) -> Home {
  repair = Repair { date: day("2022-06-01"), cost: 30 }
  defects = [
    Defect { ..mark(["2022-01-01"]), repair },
    Defect { ..mark(["2023-01-01"], id: 2), description },
  ]
  home_with(rounds, [carpet(inspected(rounds, defects))])
}

test "a defect can't come to be logged twice by correcting its words" {
  var home = stained_twice("Mrak 1")
  home.set_repair(1, 1, none)
  expect home.describe_defect(1, 2, "mark 1", :stain, :unpriced) fails HomeError.makes_double
  expect home.describe_defect(1, 2, "Mark 1, by the door", :stain, :unpriced) succeeds
}

test "nor by taking away the repair that came between the two, or moving it or a visit" {
  var home = stained_twice("Mark 1")
  too_late = Repair { date: day("2023-01-01"), cost: 30 }
  expect home.set_repair(1, 1, none) fails HomeError.makes_double
  expect home.set_repair(1, 1, too_late) fails HomeError.makes_double
  expect home.correct_visit(day("2023-01-01"), Visit {
    date: day("2022-03-01"),
  }) fails HomeError.makes_double

  expect home == stained_twice("Mark 1")
  expect home.set_repair(1, 1, Repair { ..too_late, date: day("2022-12-31") }) succeeds
}

test "nor by failing that repair, or by ticking or moving the inspection that followed it" {
  var home = stained_twice("Mark 1")
  expect home.fail_repair(1, 1) fails HomeError.makes_double
  expect home.tick(1, day("2022-12-31"), 2, true) fails HomeError.makes_double
  expect home.correct_visit(day("2022-12-31"), Visit {
    date: day("2023-02-01"),
  }) fails HomeError.makes_double
}

test "nor by taking back a replacement" {
  var home = stained_twice("Mark 1")
  home.replace(1, day("2022-06-01"), 700)
  home.set_repair(1, 1, none)
  expect home.unreplace(1) fails HomeError.makes_double
}

test "the inspection after the repair can be taken out, and the two entries are one defect" {
  var home = stained_twice("Mark 1")
  if each(true, false) {
    home.skip(1, day("2022-12-31"))
  } else {
    home.remove_visit(day("2022-12-31"))
  }

  item = home.fittings[0].latest()
  expect item.defects.map(defect => is_later_double(item, defect)) == [false, true]
}

test "a saved log that has a defect twice already can still be added to, and mended" {
  var home = stained_twice("Mark 1")
  home.fittings[0].items[0].defects[0].repair = none
  expect home.grade(1, day("2023-01-01"), :worn) succeeds
  expect home.correct_visit(day("2023-01-01"), Visit { date: day("2023-01-02") }) succeeds
  expect home.remove_defect(1, 2) succeeds
}

test "a move can't put the second of two such entries first" {
  var home = stained_twice("Mark 1")
  home.fittings[0].items[0].defects[0].repair = none
  expect home.correct_visit(day("2023-01-01"), Visit {
    date: day("2021-06-01"),
  }) fails HomeError.changes_first_sightings(..)
}

test "a second space or a full stop doesn't make a known defect a new one" {
  var home = stained_hall()
  again = Defect { ..mark(["2021-06-01"], id: 2), description: each("Mark  1", "Mark 1.") }
  expect home.add_defect(1, again) fails HomeError.defect_logged_already
}

const vocabulary: List<Str> = ["ink", "stain", "café", "1", "2", "12", "←", "→", "染み"]
const gaps: List<Str> = [" ", "  ", "\u{a0}", "-", ", ", ". ", " – ", "!", "’", "。"]

data Typed { word: u8, is_capitals: Bool, gap: u8 }

fn Typed.plain(self) -> Str { vocabulary[@word % vocabulary.size] }

fn typed_out(words: [Typed]) -> Text {
  "Mark "
    + words
      .map(it => {
        "{if it.is_capitals { unicode.upper(it.plain()) } else { it.plain() }}{gaps[it.gap % gaps.size]}"
      })
      .join("")
}

test "a description is refused just if it has a known defect's words, however they're typed" (
  words: List<(Typed, Typed)>,
  is_reworded: Bool,
) {
  known = words.map(it => it.0)
  new = words.map(it => if is_reworded { it.1 } else { Typed { ..it.1, word: it.0.word } })
  var home = stained_hall()
  home.describe_defect(1, 1, typed_out(known), :stain, :unpriced)
  var corrected = copy home
  corrected.add_defect(1, Defect { ..mark(["2021-06-01"], id: 2), description: "Other" })

  again = Defect { ..mark(["2021-06-01"], id: 2), description: typed_out(new) }
  if known.map(it => it.plain()) == new.map(it => it.plain()) {
    expect home.add_defect(1, again) fails HomeError.defect_logged_already
    expect corrected.describe_defect(
      1,
      2,
      again.description,
      :stain,
      :unpriced,
    ) fails HomeError.makes_double
  } else {
    expect home.add_defect(1, again) succeeds
    expect corrected.describe_defect(1, 2, again.description, :stain, :unpriced) succeeds
  }
}
