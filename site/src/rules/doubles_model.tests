// A slow model of what a double is, for the tests of edits. It calls none of doubles.stet.
import ./clerk { has_same_note }
import ./defect { Defect }
import ./item { Item }

// Two entries are of one stain if they have the same words, unless one was repaired and then found
// gone before the other was found.
pub fn model_has_double(items: [Item]) -> Bool {
  items.any(item => {
    item.defects.any(a => item.defects.any(b => {
      a.id != b.id
        and has_same_note(a, b)
        and not is_gone_before(item, a, b)
        and not is_gone_before(item, b, a)
    }))
  })
}

fn is_gone_before(item: Item, a: Defect, b: Defect) -> Bool {
  repair = a.repair else return false
  clear = item.checks.map(check => check.date).filter(day => not (a.seen + b.seen).has(day))
  clear.any(day => repair.date <= day and b.seen.all(seen => day < seen))
}
