import ./examples { mark }

fn are_one_defect(a: Str, b: Str) -> Bool {
  described = [a, b].map(words => Defect { ..mark(["2021-01-01"]), description: "({words})" })
  has_same_words(described[0], described[1])
}

const letters: List<Str> = ["a", "s", "é", "σ", "染", "½", "£", "→"]
const digits: List<Str> = ["0", "1", "5", "٥"]

const gaps: List<Str> = [
  " ",
  "\t",
  "\u{a0}",
  "\u{200b}",
  "\u{ad}",
  "-",
  ".",
  ",",
  "'",
  "’",
  "`",
  "´",
  "ʼ",
  "/",
  " – ",
  "。",
]

type Glyph = letter(u8) | digit(u8)

// How one character is typed, and the spaces or punctuation that are typed before it.
data Typing { gap: u8?, is_capital: Bool }

fn typed(glyph: Glyph, typing: Typing) -> Text {
  plain = match glyph {
    :letter(n) => letters[n % letters.size]
    :digit(n) => digits[n % digits.size]
  }

  gap = if typing.gap is some(n) { gaps[n % gaps.size] } else { "" }
  "{gap}{if typing.is_capital { unicode.upper(plain) } else { plain }}"
}

test "two typings of the same characters are one defect, unless just one of them parts two digits" (
  glyphs: List<(Glyph, Typing, Typing)>,
) {
  var first = "", second = "", has_same_numbers = true
  for i, (glyph, one, other) in glyphs {
    first.add(typed(glyph, one))
    second.add(typed(glyph, other))
    is_between_digits = i > 0 and glyph is :digit(_) and glyphs[i - 1].0 is :digit(_)
    if is_between_digits and (one.gap is none) != (other.gap is none) { has_same_numbers = false }
  }

  expect are_one_defect(first, second) == has_same_numbers
}

test "one more letter, digit or symbol makes another defect" (
  before: List<(Glyph, Typing)>,
  extra: (Glyph, Typing),
  after: List<(Glyph, Typing)>,
) {
  (start, end) =
    (before.map(it => typed(it.0, it.1)).join(""), after.map(it => typed(it.0, it.1)).join(""))
  expect not are_one_defect("{start}{end}", "{start}{typed(extra.0, extra.1)}{end}")
}

test "every space and punctuation mark in Unicode is ignored, except that it parts digits" {
  ranges = unicode.category_ranges(each("P", "Z")) else panic("that's a category")
  for range in ranges.chunks(2) {
    for code in range[0]..=range[1] {
      gap = Char.of(code) else panic("that's a character")
      expect are_one_defect("in{gap}k 5{gap}cm", "ink 5cm")
      expect are_one_defect("1{gap}5", "1.5") and not are_one_defect("1{gap}5", "15")
    }
  }
}
