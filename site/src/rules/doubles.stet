// A double is one defect that's in the log under two entries. The entry that came first stands for
// the defect, and the other is the later double, which the page lists as "Logged twice".
import unicode
import ./defect { Defect }
import ./item { Item }

// Two entries with the same words are one defect, unless a repair and then an inspection that found
// neither came between them.
pub fn is_double(item: Item, a: Defect, b: Defect) -> Bool {
  not was_clear_between(item, a, b) and not was_clear_between(item, b, a) and has_same_words(a, b)
}

pub fn is_self_or_double(item: Item, a: Defect, b: Defect) -> Bool {
  a.id == b.id or is_double(item, a, b)
}

pub fn has_double(items: [Item]) -> Bool {
  items.any(item => {
    item.defects.any(a => item.defects.any(b => a.id != b.id and is_double(item, a, b)))
  })
}

pub fn is_later_double(item: Item, entry: Defect) -> Bool {
  item.defects.any(first => is_later_double_of(item, entry, first))
}

// The first entry is the one that was seen first. If one visit found both, it's the one that was
// logged first.
pub fn is_later_double_of(item: Item, entry: Defect, first: Defect) -> Bool {
  (first.first_seen(), place_of(item, first)) < (entry.first_seen(), place_of(item, entry))
    and is_double(item, first, entry)
}

fn place_of(item: Item, entry: Defect) -> Size {
  item.defects.find_where(it => it.id == entry.id) else item.defects.size
}

// An inspection on the day of the repair came after it, unless it saw the defect.
fn was_clear_between(item: Item, mended: Defect, next: Defect) -> Bool {
  repair = mended.repair else return false
  found_again = next.first_seen()
  item.checks.any(
    check => repair.date <= check.date < found_again and not mended.seen.has(check.date)
  )
}

// Case, spaces and punctuation don't count, even within a word. But digits that they part stay
// parted, so "1.5" isn't "15".
pub fn has_same_words(a: Defect, b: Defect) -> Bool {
  key_of(a.description) == key_of(b.description)
}

fn key_of(description: Str) -> Text {
  folded = unicode.name_key(description)
  pieces = unicode.split_where(folded, is_gap).filter(piece => not piece.is_empty())
  spaced = List.filled_by(pieces.size, i => {
    space = if i > 0 and would_join_digits(pieces[i - 1], pieces[i]) { " " } else { "" }
    "{space}{pieces[i]}"
  })

  spaced.join("")
}

fn would_join_digits(before: Str, after: Str) -> Bool {
  unicode.split_suffix_where(before, unicode.is_digit).1 != ""
    and unicode.split_prefix_where(after, unicode.is_digit).0 != ""
}

// Unicode doesn't count the last three as punctuation, but they're typed for an apostrophe.
fn is_gap(c: Char) -> Bool {
  c.is_space()
    or unicode.is_default_ignorable(c)
    or unicode.category(c).label.starts_with("P")
    or c is '`' | '´' | 'ʼ'
}
