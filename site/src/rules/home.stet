// One property: its inventory, its visits and its tenancies.
import ./defect { Defect, Kind, Remedy, Repair }
import ./doubles { has_double, is_double, is_later_double }
import ./fitting { Fitting }
import ./item { Grade, Item, stays_first }
import ./settlement { SettlementError }
import ./tenancy { Tenancies }
import ./units { Day, Id, Name, Price, is_same_name }

// A home has one visit a day at most, so its date tells it from the others.
pub data Visit { key date: Day, clerk: Text = "", note: Text = "" }

pub data Home {
  key id: Id,
  name: Name,
  is_example: Bool = false,
  tenancies: Tenancies = Tenancies(),
  // The oldest comes first.
  visits: List<Visit> = [],
  fittings: List<Fitting> = [],
}

// `gone` means that what was to be changed has been deleted, perhaps in another tab.
pub type HomeError =
  | gone
  | day_has_visit
  | name_taken
  | defect_logged_already
  | defect_outlasted_repair
  | makes_double
  | changes_first_sightings(moved_from: Day, defects: List<Overtaken>)

// If a visit were moved, a defect's ticks on these `days` would come before its first sighting.
pub data Overtaken { fitting: Text, description: Text, days: List<Day>, is_later_double: Bool }

pub data Room { key name: Text, fittings: List<Fitting> }

// Rooms come in the order that they were first used, which is the order of a walk round the home.
pub fn Home.rooms(self) -> List<Room> {
  var rooms = Map<Text, List<Fitting>>()
  for fitting in @fittings { rooms.get_or_insert(fitting.room, []).push(fitting) }
  rooms.map((name, fittings) => Room { name, fittings })
}

pub fn Home.fitting(self, fitting_id: Id) -> read Fitting? {
  @fittings.first_where(it => it.id == fitting_id)
}

pub fn Home.visit_on(self, day: Day) -> read Visit? { @visits.first_where(it => it.date == day) }

spec fn Home.has_visit_on(self, day: Day) -> Bool { @visits.any(visit => visit.date == day) }

spec fn Home.has_defect(self, defect_id: Id) -> Bool {
  @fittings.any(fitting => fitting.has_defect(defect_id))
}

pub fn Home.defect_ids(self) -> List<Id> {
  claim every defect_id: Id { result.has(defect_id) == @has_defect(defect_id) }

  @fittings.flat_map(fitting => fitting.items.flat_map(item => item.defects.map(it => it.id)))
}

// Every edit to a home goes through here, so none can take a defect on a settlement out of the log.
pub fn Home.change<E>(edit self, change: fn(edit Home) fails E) {
  claim if fails { identical(self, old self) }
  claim @has_kept_settled_defects(old self)

  var changed = copy self
  change(edit changed)
  @check_settled_defects_kept(changed)
  self = changed
}

pub spec fn Home.has_kept_settled_defects(self, was: Home) -> Bool {
  every tenancy in was.tenancies.all {
    every charge in tenancy.settled_charges() {
      if was.has_defect(charge.defect_id) { @has_defect(charge.defect_id) }
    }
  }
}

fn Home.check_settled_defects_kept(self, changed: Home) {
  claim succeeds == changed.has_kept_settled_defects(self)

  kept = Set.of(changed.defect_ids())
  lost = @defect_ids().filter(defect_id => not kept.has(defect_id))
  holders =
    @tenancies.all.filter(it => it.settled_charges().any(charge => lost.has(charge.defect_id)))
  if not holders.is_empty() {
    fail SettlementError.loses_defect(holders.reversed().map(tenancy => tenancy.tenant))
  }
}

// A room is spelled as it was the first time, so that "hall" doesn't start a second Hall.
pub fn Home.save_fitting(edit self, take fitting: Fitting) {
  spec is_name_free = every other in old @fittings { not is_namesake(other, old fitting) }
  claim succeeds == (is_name_free and (old fitting).could_have_happened())
  claim if fails { identical(self, old self) } else { @has_saved(old fitting, old self) }

  for at, other in @fittings {
    invariant fitting.room == old fitting.room or is_same_name(fitting.room, old fitting.room)
    invariant every earlier in @fittings[..at] { not is_namesake(earlier, old fitting) }

    if other.id == fitting.id or not is_same_name(other.room, fitting.room) { continue }
    if is_same_name(other.name, fitting.name) { fail HomeError.name_taken }
    fitting.room = other.room
  }

  fitting.check_history()
  match @fittings.find_where(other => other.id == fitting.id) {
    some(position) => @fittings[position] = fitting
    none => @fittings.push(fitting)
  }
}

spec fn is_namesake(a: Fitting, b: Fitting) -> Bool {
  a.id != b.id and is_same_name(a.room, b.room) and is_same_name(a.name, b.name)
}

// The fitting has taken the place of the one with its id, or is the last. Nothing else has changed.
spec fn Home.has_saved(self, fitting: Fitting, was: Home) -> Bool {
  position = was.fittings.find_where(it => it.id == fitting.id) else was.fittings.size
  identical(self, Home { ..was, fittings: @fittings })
    and @fittings.size == max(was.fittings.size, position + 1)
    and @fittings[position] == Fitting { ..fitting, room: @fittings[position].room }
    and every i, other in was.fittings { i == position or @fittings[i] == other }
}

// A change that would make the fitting's history contradict itself, or would make a double, is
// refused whole.
pub fn Home.change_fitting<E>(edit self, fitting_id: Id, change: fn(edit Fitting) fails E) {
  claim if fails { identical(self, old self) }

  var fitting = copy (@fitting(fitting_id) else fail HomeError.gone)
  change_without_doubling(edit fitting, it => change(edit it))
  @save_fitting(fitting)
}

// A fitting that has a double already isn't checked, so that it can still be added to and mended.
fn change_without_doubling<E>(edit fitting: Fitting, change: fn(edit Fitting) fails E) {
  had_double = has_double(fitting.items)
  change(edit fitting)
  if not had_double and has_double(fitting.items) { fail HomeError.makes_double }
}

// Only the fitting with this id has changed, and its history could still have happened.
spec fn Home.has_changed_fitting(
  self,
  fitting_id: Id,
  was: Home,
  is_change: fn(Fitting, Fitting) -> Bool,
) -> Bool {
  position = was.fittings.find_where(it => it.id == fitting_id) else return false
  now = @fittings.get(position) else return false
  identical(self, Home { ..was, fittings: @fittings })
    and @fittings.size == was.fittings.size
    and (every i, other in was.fittings { i == position or @fittings[i] == other })
    and now.could_have_happened()
    and is_change(now, Fitting { ..was.fittings[position], room: now.room })
}

// As well as that, the fitting has no double unless it had one before.
spec fn Home.has_changed_without_doubling(
  self,
  fitting_id: Id,
  was: Home,
  is_change: fn(Fitting, Fitting) -> Bool,
) -> Bool {
  @has_changed_fitting(fitting_id, was, (now, before) => {
    (has_double(before.items) or not has_double(now.items)) and is_change(now, before)
  })
}

pub fn Home.replace(edit self, fitting_id: Id, day: Day, cost: Price) {
  claim if succeeds {
    @has_changed_without_doubling(fitting_id, old self, (now, was) => {
      now.is_replaced_from(was, day, cost)
    })
  }

  @change_fitting(fitting_id, fitting => fitting.replace(day, cost))
}

pub fn Home.unreplace(edit self, fitting_id: Id) {
  claim if succeeds {
    @has_changed_without_doubling(fitting_id, old self, (now, was) => now.is_unreplaced_from(was))
  }

  @change_fitting(fitting_id, fitting => fitting.unreplace())
}

// There was a visit that day, and only the item that it saw in this fitting's place has changed.
spec fn Home.has_changed_one_item(
  self,
  fitting_id: Id,
  day: Day,
  was: Home,
  is_change: fn(Item, Item) -> Bool,
) -> Bool {
  was.has_visit_on(day) and @has_changed_without_doubling(fitting_id, was, (now, before) => {
    now.has_changed_item_on(day, before, is_change)
  })
}

pub fn Home.grade(edit self, fitting_id: Id, day: Day, grade: Grade) {
  claim if succeeds {
    @has_changed_one_item(fitting_id, day, old self, (now, was) => {
      now.is_graded_from(was, day, grade)
    })
  }

  @change_item(fitting_id, day, item => item.inspect(day, grade))
}

// This doesn't go through `change_fitting`, since it may make a double. If it's the only inspection
// between a repair and another entry in the same words, refusing would keep an inspection that
// never happened, and a second charge.
pub fn Home.skip(edit self, fitting_id: Id, day: Day) {
  claim if succeeds {
    (old self).has_visit_on(day)
      and @has_changed_fitting(fitting_id, old self, (fitting, before) => {
        fitting.has_changed_item_on(day, before, (now, was) => now.is_skipped_from(was, day))
      })
  }

  var fitting = copy (@fitting(fitting_id) else fail HomeError.gone)
  fitting.items[@position_at_visit(fitting_id, day)].forget_inspection(day)
  @save_fitting(fitting)
}

pub fn Home.tick(edit self, fitting_id: Id, day: Day, defect_id: Id, is_seen: Bool) {
  claim if succeeds {
    @has_changed_one_item(fitting_id, day, old self, (now, was) => {
      now.is_ticked_from(was, defect_id, day, is_seen)
    })
  }

  @change_item(fitting_id, day, item => item.set_seen(defect_id, day, is_seen))
}

fn Home.change_item<E>(edit self, fitting_id: Id, day: Day, change: fn(edit Item) fails E) {
  position = @position_at_visit(fitting_id, day)
  @change_fitting(fitting_id, fitting => change(edit fitting.items[position]))
}

// Finds the item that a visit saw, or would have seen, in a fitting's place.
fn Home.position_at_visit(self, fitting_id: Id, day: Day) -> Size {
  if @visit_on(day) is none { fail HomeError.gone }
  @fitting(fitting_id)?.position_on(day) else fail HomeError.gone
}

// Logging a known defect afresh would give it a second window, and perhaps a second charge.
pub fn Home.add_defect(edit self, fitting_id: Id, defect: Defect) {
  claim if succeeds {
    @has_changed_one_item(
      fitting_id,
      defect.first_seen(),
      old self,
      (now, was) => now == Item { ..was, defects: now.defects }
        and now.defects == was.defects + [defect],
    )
  }

  day = defect.first_seen()
  @change_item(fitting_id, day, item => {
    known = item.defects.filter(other => is_double(item, other, defect))
    if known.any(other => not other.is_repaired_by(day)) { fail HomeError.defect_logged_already }
    if not known.is_empty() { fail HomeError.defect_outlasted_repair }
    item.defects.push(defect)
  })
}

// Neither this nor a repair changes when a defect was seen.
pub fn Home.describe_defect(
  edit self,
  fitting_id: Id,
  defect_id: Id,
  description: Name,
  kind: Kind,
  remedy: Remedy,
) {
  claim if succeeds {
    @has_changed_one_defect(fitting_id, defect_id, old self, was => Defect {
      ..was,
      description,
      kind,
      remedy,
    })
  }

  @change_defect(fitting_id, defect_id, it => Defect { ..it, description, kind, remedy })
}

pub fn Home.set_repair(edit self, fitting_id: Id, defect_id: Id, repair: Repair?) {
  claim if succeeds {
    @has_changed_one_defect(fitting_id, defect_id, old self, was => Defect { ..was, repair })
  }

  @change_defect(fitting_id, defect_id, it => Defect { ..it, repair })
}

pub fn Home.fail_repair(edit self, fitting_id: Id, defect_id: Id) {
  claim if succeeds {
    @has_changed_one_defect(fitting_id, defect_id, old self, was => was.with_repair_failed())
  }

  @change_defect(fitting_id, defect_id, it => it.with_repair_failed())
}

pub fn Home.restore_repair(edit self, fitting_id: Id, defect_id: Id, repair: Repair) {
  claim if succeeds {
    @has_changed_one_defect(fitting_id, defect_id, old self, was => {
      was.with_repair_restored(repair)
    })
  }

  @change_defect(fitting_id, defect_id, it => it.with_repair_restored(repair))
}

fn Home.change_defect(edit self, fitting_id: Id, defect_id: Id, changed: fn(Defect) -> Defect) {
  claim if succeeds {
    @has_changed_one_defect(fitting_id, defect_id, old self, changed)
  }

  @change_fitting(fitting_id, fitting => {
    if not fitting.has_defect(defect_id) { fail HomeError.gone }
    fitting.change_defect(defect_id, changed)
  })
}

spec fn Home.has_changed_one_defect(
  self,
  fitting_id: Id,
  defect_id: Id,
  was: Home,
  changed: fn(Defect) -> Defect,
) -> Bool {
  @has_changed_without_doubling(fitting_id, was, (now, before) => {
    now.has_changed_one_defect(defect_id, before, changed)
  })
}

pub fn Home.remove_defect(edit self, fitting_id: Id, defect_id: Id) {
  claim if succeeds {
    @has_changed_without_doubling(fitting_id, old self, (now, was) => {
      now.has_lost_one_defect(defect_id, was)
    })
  }

  @change_fitting(fitting_id, fitting => fitting.remove_defect(defect_id))
}

// A new visit has inspected nothing yet.
pub fn Home.add_visit(edit self, visit: Visit) {
  claim succeeds == not (old self).has_visit_on(visit.date)
  claim identical(self, Home { ..old self, visits: @visits })
  claim if fails { @visits == old @visits } else { is_permutation(@visits, old @visits + [visit]) }
  claim if succeeds {
    every i in 1..@visits.size { @visits[i - 1].date <= @visits[i].date }
  }

  if @visit_on(visit.date) is not none { fail HomeError.day_has_visit }
  @visits.push(visit)
  @visits.sort_by(it => it.date)
}

// Each item has had this change. The inventory and the tenancies are otherwise as they were.
spec fn Home.has_changed_each_item(self, was: Home, is_change: fn(Item, Item) -> Bool) -> Bool {
  identical(self, Home { ..was, visits: @visits, fittings: @fittings })
    and @fittings.size == was.fittings.size
    and every i, fitting in was.fittings { @fittings[i].has_changed_each_item(fitting, is_change) }
}

fn Home.overtaken_by_moving(self, from: Day, to: Day) -> List<Overtaken> {
  claim if result.is_empty() {
    every fitting in @fittings {
      every item in fitting.items {
        every defect in item.defects { stays_first(defect, from, to) }
      }
    }
  }

  @fittings.flat_map(fitting => fitting.items.flat_map(item => item.defects.filter_map(defect => {
    days = item.overtaking_sightings(defect, from, to)
    if days.is_empty() { return none }
    Overtaken {
      fitting: fitting.title(),
      description: defect.description,
      days: days.sorted(),
      is_later_double: is_later_double(item, defect),
    }
  })))
}

// If the visit's date is corrected, all that it found moves with it. Grading ticks what was open on
// the old date, so a move that would change who first saw a defect could change who pays for it.
pub fn Home.correct_visit(edit self, day: Day, visit: Visit) {
  claim if fails { identical(self, old self) }
  claim if succeeds {
    (old self).has_visit_on(day)
      and (visit.date == day or not (old self).has_visit_on(visit.date))
      and is_permutation(@visits, old @visits.filter(it => it.date != day) + [visit])
  }

  claim if succeeds {
    @has_changed_each_item(old self, (now, was) => now.is_moved_from(was, day, visit.date))
  }

  // The same visit is still the first to have seen each defect.
  claim if succeeds {
    @has_changed_each_item(old self, (now, was) => every i, defect in was.defects {
      first = defect.first_seen()
      now.defects[i].first_seen() == if first == day { visit.date } else { first }
    })
  }

  claim if succeeds {
    every i, fitting in @fittings {
      fitting.could_have_happened()
        and (has_double(old @fittings[i].items) or not has_double(fitting.items))
    }
  }

  if @visit_on(day) is none { fail HomeError.gone }
  var changed = copy self
  changed.visits.retain(it => it.date != day)
  changed.add_visit(visit)
  overtaken = @overtaken_by_moving(day, visit.date)
  if not overtaken.is_empty() { fail HomeError.changes_first_sightings(day, overtaken) }
  for edit fitting in changed.fittings {
    change_without_doubling(edit fitting, it => it.move_inspections(day, visit.date))
    fitting.check_history()
  }

  self = changed
}

// Like `skip`, this may make a double.
pub fn Home.remove_visit(edit self, day: Day) {
  claim @visits == old @visits.filter(visit => visit.date != day)
  claim @has_changed_each_item(old self, (now, was) => now.is_skipped_from(was, day))

  @visits.retain(visit => visit.date != day)
  for edit fitting in @fittings { fitting.forget_inspections(day) }
}

pub data Tally { in_place: Int = 0, inspected: Int = 0, first_sightings: Int = 0 }

pub fn Home.tally(self, day: Day) -> Tally {
  var tally = Tally {}
  for fitting in @fittings {
    item = fitting.item_on(day) else continue
    tally.in_place += 1
    if item.was_inspected(day) { tally.inspected += 1 }
    tally.first_sightings += item.defects.count(defect => defect.first_seen() == day)
  }

  tally
}
