// A fitting is a place in the inventory, such as the bedroom carpet. Each time that it's replaced,
// a new item starts a history of its own there.
import ./defect { Defect }
import ./item { Item }
import ./policy { Category }
import ./units { Day, Id, Name, Price }

pub data Fitting {
  key id: Id,
  room: Name,
  name: Name,
  category: Category,
  // The oldest comes first.
  items: List<Item>,
} where not items.is_empty()

// The ways in which a fitting's history could contradict itself.
pub type Contradiction =
  | fitted_too_soon(previous_removed: Day?)
  | removed_too_soon(fitted: Day)
  | inspected_while_absent(Day)
  | seen_without_inspection(Day)
  | seen_after_repair(Day)

pub fn Fitting.title(self) -> Text { "{@room} · {@name}" }

pub fn Fitting.latest(self) -> read Item { @items[@items.size - 1] }

// On the day of a replacement, a visit sees the new item, unless it has already graded the old one.
pub fn Fitting.position_on(self, day: Day) -> Size? {
  if @items.find_where(item => item.was_inspected(day)) is some(position) { return position }
  @items.find_last_where(item => item.is_in_place_on(day))
}

pub fn Fitting.item_on(self, day: Day) -> read Item? { @items[try @position_on(day)] }

pub fn Fitting.position_with(self, defect_id: Id) -> Size? {
  @items.find_where(item => item.defects.any(defect => defect.id == defect_id))
}

// A replacement may be logged late, so what was noted after its day moves to the new item.
pub fn Fitting.replace(edit self, day: Day, cost: Price) {
  edit previous = @items[@items.size - 1]
  successor = Item {
    fitted: day,
    cost,
    checks: previous.checks.filter(check => day < check.date),
    defects: previous.defects.filter(defect => day < defect.first_seen()),
  }

  previous.checks.retain(check => check.date <= day)
  previous.defects.retain(defect => defect.first_seen() <= day)
  previous.removed = previous.removed else day
  @items.push(successor)
}

pub fn Fitting.set_removed(edit self, day: Day?) { @items[@items.size - 1].removed = day }

// Takes back the latest replacement, and gives what was noted since then to the item before it.
pub fn Fitting.unreplace(edit self) {
  if @items.size == 1 { return }
  successor = @items.remove(@items.size - 1)
  edit previous = @items[@items.size - 1]
  previous.checks.extend(successor.checks)
  previous.defects.extend(successor.defects)
  previous.removed = successor.removed
}

// Corrects when an item was fitted. If it took another's place that day, that one's end moves too.
pub fn Fitting.correct_item(edit self, position: Size, fitted: Day, cost: Price) {
  if position > 0 and @items[position - 1].removed == @items[position].fitted {
    @items[position - 1].removed = fitted
  }

  @items[position].fitted = fitted
  @items[position].cost = cost
}

// Fails unless the history could really have happened.
pub fn Fitting.check_history(self) {
  for i, item in @items {
    if i > 0 and not (@items[i - 1].removed is some(removed) and removed <= item.fitted) {
      fail Contradiction.fitted_too_soon(@items[i - 1].removed)
    }

    if item.removed is some(removed) and removed < item.fitted {
      fail Contradiction.removed_too_soon(item.fitted)
    }

    for check in item.checks {
      if not item.is_in_place_on(check.date) {
        fail Contradiction.inspected_while_absent(check.date)
      }
    }

    for defect in item.defects { check_sightings(item, defect) }
  }
}

fn check_sightings(item: Item, defect: Defect) {
  for day in defect.seen {
    if not item.was_inspected(day) { fail Contradiction.seen_without_inspection(day) }
    if not defect.could_be_seen_on(day) { fail Contradiction.seen_after_repair(day) }
  }
}
