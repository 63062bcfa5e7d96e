// A fitting is a place in the inventory, such as the bedroom carpet. Each time that it's replaced,
// a new item starts a history of its own there.
import ./bracket { is_attributed }
import ./defect { Defect }
import ./item { Item }
import ./policy { Category }
import ./tenancy { Tenancy }
import ./units { Day, Id, Name, Price }

pub data Fitting {
  key id: Id,
  room: Name,
  name: Name,
  category: Category,
  // The oldest comes first.
  items: List<Item>,
} where not items.is_empty()

// The ways in which a fitting's history could contradict itself.
pub type Contradiction =
  | fitted_too_soon(previous_removed: Day?)
  | removed_too_soon(fitted: Day)
  | inspected_while_absent(Day)
  | seen_without_inspection(Day)
  | seen_after_repair(Day)

pub fn Fitting.title(self) -> Text { title_of(@room, @name) }

pub fn title_of(room: Str, name: Str) -> Text { "{room} · {name}" }

pub fn Fitting.latest(self) -> read Item { @items[@items.size - 1] }

// On the day of a replacement, a visit sees the new item, unless it has already graded the old one.
pub fn Fitting.position_on(self, day: Day) -> Size? {
  claim (result is none)
    == every item in @items { not item.was_inspected(day) and not item.is_in_place_on(day) }
  claim if result is some(position) {
    position < @items.size
      and if @items.any(item => item.was_inspected(day)) {
        @items[position].was_inspected(day)
      } else {
        @items[position].is_in_place_on(day)
          and every later in position + 1..@items.size { not @items[later].is_in_place_on(day) }
      }
  }

  if @items.find_where(item => item.was_inspected(day)) is some(position) { return position }
  @items.find_last_where(item => item.is_in_place_on(day))
}

pub fn Fitting.item_on(self, day: Day) -> read Item? { @items[try @position_on(day)] }

// The visit graded an item that was replaced that same day.
pub fn Fitting.was_replaced_after_inspection(self, day: Day) -> Bool {
  position = @position_on(day) else return false
  @items[position].was_inspected(day) and @items[position + 1..].any(it => it.is_in_place_on(day))
}

pub fn Fitting.has_defect(self, defect_id: Id) -> Bool {
  @items.any(item => item.defects.any(defect => defect.id == defect_id))
}

// A replacement may be logged late, so what was noted after its day moves to the new item.
pub fn Fitting.replace(edit self, day: Day, cost: Price) {
  claim @is_replaced_from(old self, day, cost)

  edit previous = @items[@items.size - 1]
  successor = Item {
    fitted: day,
    cost,
    checks: previous.checks.filter(check => day < check.date),
    defects: previous.defects.filter(defect => day < defect.first_seen()),
  }

  previous.checks.retain(check => check.date <= day)
  previous.defects.retain(defect => defect.first_seen() <= day)
  previous.removed = previous.removed else day
  @items.push(successor)
}

// The last item's inspections and defects are shared out by their days, so none is lost, doubled or
// made up. Earlier items are as they were.
pub spec fn Fitting.is_replaced_from(self, was: Fitting, day: Day, cost: Price) -> Bool {
  last = was.items.size - 1
  whole = was.items[last]
  self == Fitting { ..was, items: @items }
    and @items.size == last + 2
    and @items[..last] == was.items[..last]
    and (@items[last].fitted, @items[last].cost) == (whole.fitted, whole.cost)
    and @items[last].removed == some(whole.removed else day)
    and @items[last].checks == whole.checks.filter(check => check.date <= day)
    and @items[last].defects == whole.defects.filter(defect => defect.first_seen() <= day)
    and (@items[last + 1].fitted, @items[last + 1].cost) == (day, cost)
    and @items[last + 1].removed is none
    and @items[last + 1].checks == whole.checks.filter(check => day < check.date)
    and @items[last + 1].defects == whole.defects.filter(defect => day < defect.first_seen())
}

// Logging a replacement blames nobody afresh, for a defect on the old item or on the new one.
pub proof fn replacing_blames_nobody(
  was: Fitting,
  now: Fitting,
  day: Day,
  cost: Price,
  tenancy: Tenancy,
) {
  require now.is_replaced_from(was, day, cost)
  claim every item in now.items[was.items.size - 1..] {
    every defect in item.defects {
      if is_attributed(item, defect, tenancy) { is_attributed(was.latest(), defect, tenancy) }
    }
  }
}

pub fn Fitting.set_removed(edit self, day: Day?) {
  spec last = old @items.size - 1
  claim self == Fitting { ..old self, items: @items } and @items.size == last + 1
  claim @items[..last] == old @items[..last]
  claim @items[last] == Item { ..old @items[last], removed: day }

  @items[@items.size - 1].removed = day
}

// Takes back the latest replacement, and gives what was noted since then to the item before it. If
// that one had been taken out on an earlier day, it stays out.
pub fn Fitting.unreplace(edit self) {
  claim @is_unreplaced_from(old self)

  if @items.size == 1 { return }
  successor = @items.remove(@items.size - 1)
  edit previous = @items[@items.size - 1]
  previous.checks.extend(successor.checks)
  previous.defects.extend(successor.defects)
  if previous.removed == successor.fitted { previous.removed = successor.removed }
}

// The last two items have become one, with the inspections and defects of both.
pub spec fn Fitting.is_unreplaced_from(self, was: Fitting) -> Bool {
  if was.items.size == 1 { return self == was }
  last = was.items.size - 2
  (previous, successor) = (was.items[last], was.items[last + 1])
  was_swapped = previous.removed == successor.fitted
  self == Fitting { ..was, items: @items }
    and @items.size == last + 1
    and @items[..last] == was.items[..last]
    and (@items[last].fitted, @items[last].cost) == (previous.fitted, previous.cost)
    and @items[last].removed == if was_swapped { successor.removed } else { previous.removed }
    and @items[last].checks == previous.checks + successor.checks
    and @items[last].defects == previous.defects + successor.defects
}

// Corrects when an item was fitted. If it took another's place that day, that one's end moves too.
pub fn Fitting.correct_item(edit self, position: Size, fitted: Day, cost: Price) {
  claim self == Fitting { ..old self, items: @items } and @items.size == old @items.size
  claim every i, item in old @items {
    was_swapped = i + 1 == position and item.removed == old @items[position].fitted
    @items[i]
      == if i == position {
        Item { ..item, fitted, cost }
      } else if was_swapped {
        Item { ..item, removed: fitted }
      } else {
        item
      }
  }

  if position > 0 and @items[position - 1].removed == @items[position].fitted {
    @items[position - 1].removed = fitted
  }

  @items[position].fitted = fitted
  @items[position].cost = cost
}

// Each item has had this change, and none has come or gone.
pub spec fn Fitting.has_changed_each_item(
  self,
  was: Fitting,
  is_change: fn(Item, Item) -> Bool,
) -> Bool {
  self == Fitting { ..was, items: @items }
    and @items.size == was.items.size
    and every i, item in was.items { is_change(@items[i], item) }
}

// Only the item that a visit on this day saw, or would have seen, has changed.
pub spec fn Fitting.has_changed_item_on(
  self,
  day: Day,
  was: Fitting,
  is_change: fn(Item, Item) -> Bool,
) -> Bool {
  was.position_on(day) is some(position)
    and self == Fitting { ..was, items: @items }
    and @items.size == was.items.size
    and (every i, other in was.items { i == position or @items[i] == other })
    and is_change(@items[position], was.items[position])
}

pub fn Fitting.move_inspections(edit self, from: Day, to: Day) {
  claim @has_changed_each_item(old self, (now, was) => now.is_moved_from(was, from, to))

  for edit item in @items { item.move_inspection(from, to) }
}

pub fn Fitting.forget_inspections(edit self, day: Day) {
  claim @has_changed_each_item(old self, (now, was) => now.is_skipped_from(was, day))

  for edit item in @items { item.forget_inspection(day) }
}

pub fn Fitting.change_defect(edit self, defect_id: Id, changed: fn(Defect) -> Defect) {
  claim @has_changed_one_defect(defect_id, old self, changed)

  for edit item in @items {
    item.defects = item.defects.map(it => if it.id == defect_id { changed(it) } else { it })
  }
}

pub spec fn Fitting.has_changed_one_defect(
  self,
  defect_id: Id,
  before: Fitting,
  changed: fn(Defect) -> Defect,
) -> Bool {
  @has_changed_each_item(before, (now, was) => {
    now == Item { ..was, defects: now.defects }
      and now.defects.size == was.defects.size
      and every i, defect in was.defects {
        now.defects[i] == if defect.id == defect_id { changed(defect) } else { defect }
      }
  })
}

pub fn Fitting.remove_defect(edit self, defect_id: Id) {
  claim @has_lost_one_defect(defect_id, old self)

  for edit item in @items { item.defects.retain(defect => defect.id != defect_id) }
}

pub spec fn Fitting.has_lost_one_defect(self, defect_id: Id, before: Fitting) -> Bool {
  @has_changed_each_item(before, (now, was) => {
    now == Item { ..was, defects: now.defects }
      and now.defects == was.defects.filter(defect => defect.id != defect_id)
  })
}

// Each item went before the next one came, and was only inspected while it was there. A defect was
// only seen at an inspection of its item, and never after its repair.
pub spec fn Fitting.could_have_happened(self) -> Bool {
  every i, item in @items {
    (i == 0 or @items[i - 1].removed is some(gone) and gone <= item.fitted)
      and (if item.removed is some(gone) { item.fitted <= gone })
      and (every check in item.checks {
        item.fitted <= check.date and if item.removed is some(gone) { check.date <= gone }
      })
      and every defect in item.defects { has_real_sightings(item, defect) }
  }
}

spec fn has_real_sightings(item: Item, defect: Defect) -> Bool {
  every day in defect.seen {
    (any check in item.checks { check.date == day })
      and if defect.repair is some(repair) { day <= repair.date }
  }
}

pub fn Fitting.check_history(self) {
  claim succeeds == @could_have_happened()

  for i, item in @items {
    if i > 0 and not (@items[i - 1].removed is some(removed) and removed <= item.fitted) {
      fail Contradiction.fitted_too_soon(@items[i - 1].removed)
    }

    if item.removed is some(removed) and removed < item.fitted {
      fail Contradiction.removed_too_soon(item.fitted)
    }

    for check in item.checks {
      if not item.is_in_place_on(check.date) {
        fail Contradiction.inspected_while_absent(check.date)
      }
    }

    for defect in item.defects { check_sightings(item, defect) }
  }
}

fn check_sightings(item: Item, defect: Defect) {
  claim succeeds == has_real_sightings(item, defect)

  for day in defect.seen {
    if not item.was_inspected(day) { fail Contradiction.seen_without_inspection(day) }
    if not defect.could_be_seen_on(day) { fail Contradiction.seen_after_repair(day) }
  }
}
