import ./defect { Repair }
import ./examples { carpet, day, home_with, inspected, mark, stained_hall }
import ./home { Home, HomeError, Visit }

test "a known defect can't be logged again, until it has been repaired and found gone" {
  var home = stained_hall()
  home.add_visit(Visit { date: day("2022-01-01") })
  home.grade(1, day("2022-01-01"), :fair)
  again = Defect { ..mark(["2022-01-01"], id: 2), description: "MARK 1" }
  expect home.add_defect(1, again) fails HomeError.defect_logged_already

  home.tick(1, day("2022-01-01"), 1, false)
  home.set_repair(1, 1, Repair { date: day("2021-07-01"), cost: 30 })
  expect home.add_defect(1, again) fails HomeError.defect_outlasted_repair

  home.add_visit(Visit { date: day("2021-08-01") })
  expect home.add_defect(1, again) fails HomeError.defect_outlasted_repair
  home.grade(1, day("2021-08-01"), :fair)
  home.add_defect(1, again)
  expect home.fittings[0].latest().defects.size == 2
}

test "a second space or a full stop doesn't make a known defect a new one" {
  var home = stained_hall()
  again = Defect { ..mark(["2021-06-01"], id: 2), description: each("Mark  1", "Mark 1.") }
  expect home.add_defect(1, again) fails HomeError.defect_logged_already
}

const rounds: List<Str> = ["2021-01-01", "2022-01-01", "2022-12-31", "2023-01-01"]

// Mark 1 was found in 2022, cleaned that June, and found gone. Then another was found in 2023.
fn stained_twice(description: Str) -> Home {
  repair = Repair { date: day("2022-06-01"), cost: 30 }
  defects = [
    Defect { ..mark(["2022-01-01"]), repair },
    Defect { ..mark(["2023-01-01"], id: 2), description },
  ]
  home_with(rounds, [carpet(inspected(rounds, defects))])
}

test "correcting a defect's words can't make a double" {
  var home = stained_twice("Mrak 1")
  home.set_repair(1, 1, none)
  expect home.describe_defect(1, 2, "mark 1", :stain, :unpriced) fails HomeError.makes_double
  expect home.describe_defect(1, 2, "Mark 1, by the door", :stain, :unpriced) succeeds
}

test "removing the repair between two entries, or moving it or a visit, can't make a double" {
  var home = stained_twice("Mark 1")
  too_late = Repair { date: day("2023-01-01"), cost: 30 }
  expect home.set_repair(1, 1, none) fails HomeError.makes_double
  expect home.set_repair(1, 1, too_late) fails HomeError.makes_double
  expect home.correct_visit(day("2023-01-01"), Visit {
    date: day("2022-03-01"),
  }) fails HomeError.makes_double

  expect home == stained_twice("Mark 1")
  expect home.set_repair(1, 1, Repair { ..too_late, date: day("2022-12-31") }) succeeds
}

test "failing a repair, or ticking or moving the inspection that followed it, can't make a double" {
  var home = stained_twice("Mark 1")
  expect home.fail_repair(1, 1) fails HomeError.makes_double
  expect home.tick(1, day("2022-12-31"), 2, true) fails HomeError.makes_double
  expect home.correct_visit(day("2022-12-31"), Visit {
    date: day("2023-02-01"),
  }) fails HomeError.makes_double
}

test "taking back a replacement can't make a double" {
  var home = stained_twice("Mark 1")
  home.replace(1, day("2022-06-01"), 700)
  home.set_repair(1, 1, none)
  expect home.unreplace(1) fails HomeError.makes_double
}

test "the only inspection between a repair and a second stain can go, which makes a double" {
  var home = stained_twice("Mark 1")
  if each(true, false) {
    home.skip(1, day("2022-12-31"))
  } else {
    home.remove_visit(day("2022-12-31"))
  }

  item = home.fittings[0].latest()
  expect item.defects.map(defect => is_later_double(item, defect)) == [false, true]
}

test "a saved log that has a double already can still be added to, and mended" {
  var home = stained_twice("Mark 1")
  home.fittings[0].items[0].defects[0].repair = none
  expect home.grade(1, day("2023-01-01"), :worn) succeeds
  expect home.correct_visit(day("2023-01-01"), Visit { date: day("2023-01-02") }) succeeds
  expect home.remove_defect(1, 2) succeeds
}

test "a move can't put a later double ahead of its first entry" {
  var home = stained_twice("Mark 1")
  home.fittings[0].items[0].defects[0].repair = none
  expect home.correct_visit(day("2023-01-01"), Visit {
    date: day("2021-06-01"),
  }) fails HomeError.changes_first_sightings(..)
}

fn are_one_defect(a: Str, b: Str) -> Bool {
  described = [a, b].map(words => Defect { ..mark(["2021-01-01"]), description: "({words})" })
  has_same_words(described[0], described[1])
}

const letters: List<Str> = [
  "a", "s", "é", "σ", "染", "½", "£", "←", "→", "ink", "stain", "café", "染み",
]

const digits: List<Str> = ["0", "1", "2", "5", "12", "٥"]

const gaps: List<Str> = [
  " ",
  "  ",
  "\t",
  "\u{a0}",
  "\u{200b}",
  "\u{ad}",
  "-",
  ".",
  ",",
  ", ",
  ". ",
  "!",
  "'",
  "’",
  "`",
  "´",
  "ʼ",
  "/",
  " – ",
  "。",
]

type Piece = letters(u8) | digits(u8)

// How a piece is typed, and the spaces or punctuation that are typed before it.
data Typing { gap: u8?, is_capitals: Bool }

fn Piece.text(self) -> Str {
  match self {
    :letters(n) => letters[n % letters.size]
    :digits(n) => digits[n % digits.size]
  }
}

fn gap_text(gap: u8?) -> Str {
  if gap is some(n) { gaps[n % gaps.size] } else { "" }
}

fn typed(pieces: [(Piece, Typing)]) -> Text {
  var text = ""
  for (piece, typing) in pieces {
    text.add(gap_text(typing.gap))
    text.add(if typing.is_capitals { unicode.upper(piece.text()) } else { piece.text() })
  }

  text
}

// What the clerk meant, which is the pieces themselves, and where two numbers were kept apart.
fn meant(pieces: [(Piece, Typing)]) -> Text {
  var text = ""
  for i, (piece, typing) in pieces {
    is_between_digits = i > 0 and piece is :digits(_) and pieces[i - 1].0 is :digits(_)
    if is_between_digits and typing.gap is not none { text.add("|") }
    text.add(piece.text())
  }

  text
}

test "two typings of the same characters are one defect, unless just one of them parts two digits" (
  pieces: List<(Piece, Typing, Typing)>,
) {
  (first, second) = (pieces.map(it => (it.0, it.1)), pieces.map(it => (it.0, it.2)))
  expect are_one_defect(typed(first), typed(second)) == (meant(first) == meant(second))
}

test "one more letter, digit or symbol makes another defect" (
  before: List<(Piece, Typing)>,
  extra: (Piece, Typing),
  after: List<(Piece, Typing)>,
) {
  expect not are_one_defect(typed(before + after), typed(before + [extra] + after))
}

test "a description is refused just if it has a known defect's words, however they're typed" (
  pieces: List<((Piece, Typing), (Piece, Typing))>,
  endings: (u8?, u8?),
  is_reworded: Bool,
) {
  known = pieces.map(it => it.0)
  new = pieces.map(((first, second)) => if is_reworded { second } else { (first.0, second.1) })
  var home = stained_hall()
  home.describe_defect(1, 1, "Mark {typed(known)}{gap_text(endings.0)}", :stain, :unpriced)
  var corrected = copy home
  corrected.add_defect(1, Defect { ..mark(["2021-06-01"], id: 2), description: "Other" })

  description = "Mark {typed(new)}{gap_text(endings.1)}"
  again = Defect { ..mark(["2021-06-01"], id: 2), description }
  if meant(known) == meant(new) {
    expect home.add_defect(1, again) fails HomeError.defect_logged_already
    expect corrected.describe_defect(1, 2, description, :stain, :unpriced) fails :makes_double
  } else {
    expect home.add_defect(1, again) succeeds
    expect corrected.describe_defect(1, 2, description, :stain, :unpriced) succeeds
  }
}

test "every space and punctuation mark in Unicode is ignored, except that it parts digits" {
  ranges = unicode.category_ranges(each("P", "Z")) else panic("that's a category")
  for range in ranges.chunks(2) {
    for code in range[0]..=range[1] {
      gap = Char.of(code) else panic("that's a character")
      expect are_one_defect("in{gap}k 5{gap}cm", "ink 5cm")
      expect are_one_defect("1{gap}5", "1.5") and not are_one_defect("1{gap}5", "15")
    }
  }
}
