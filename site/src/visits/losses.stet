// The warnings before an inspection goes, whether one item is skipped or a whole visit is deleted.
import locale
import ../rules/fitting { Fitting }
import ../rules/item { Item }
import ../rules/units { Day }

// What would be lost with these fittings' inspections on this day, and wouldn't come back by
// grading them again.
pub fn losses(fittings: [Fitting], day: Day) -> List<Text> {
  items = fittings.flat_map(fitting => fitting.items.filter(item => item.was_inspected(day)))
  lost = items.sum(item => item.seen_only_on(day).size)
  first_seen = items.sum(item => item.defects.count(defect => defect.first_seen() == day))
  changed = items.sum(item => changed_by_regrading(item, day))
  var warnings = List<Text>()
  if lost > 0 {
    warnings.push("No other visit saw {defects(lost)} that this one found.")
  }

  if first_seen > lost {
    warnings.push("This visit was the first to see {defects(first_seen - lost)}.")
  }

  if changed > 0 {
    warnings.push("This visit noted whether {defects(changed)} had gone.")
  }

  if first_seen > lost or changed > 0 {
    warnings.push("If you log it again, tick just what it saw, or a tenant may be blamed.")
  }

  replaced = fittings.filter(fitting => fitting.was_replaced_after_inspection(day))
  if not replaced.is_empty() { warnings.push(of_old_items(replaced.map(it => it.title()))) }
  warnings
}

fn of_old_items(titles: [Text]) -> Text {
  if titles is [title] {
    return "{title} was replaced that day. This inspection was of the old item, and a fresh grade would be of the new one, so nothing that it found would come back."
  }

  "{locale.list(titles)} were replaced that day. Each inspection was of the old item, and a fresh grade would be of the new one, so nothing that they found would come back."
}

fn defects(count: Int) -> Text { count.with_noun("defect", "defects") }

// Counts the older defects that a fresh grade wouldn't leave ticked or unticked as they are now.
fn changed_by_regrading(item: Item, day: Day) -> Int {
  skipped = Item { ..item, checks: item.checks.filter(check => check.date != day) }
  item.defects.count(defect => {
    defect.first_seen() < day and defect.seen.has(day) != skipped.is_open_on(defect, day)
  })
}
