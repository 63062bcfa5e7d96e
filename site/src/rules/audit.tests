import ./clerk {
  Spot, Start, Step, When, all_defects, has_same_note, home_after, on, opening_home, take_step,
}
import ./defect { Defect }
import ./doubles { has_double }
import ./examples { carpet, day, home_with, inspected, let_to }
import ./fitting { Contradiction }
import ./home { HomeError, Visit }
import ./item { Check, Item }
import ./tenancy { Tenancies }
import ./units { Day }

fn is_sound(home: Home) -> Bool { is_consistent(Logbook { homes: [copy home] }) }

// Two entries are of one stain if they have the same words, unless one was repaired and then found
// gone before the other was found.
fn model_has_double(items: [Item]) -> Bool {
  items.any(item => {
    item.defects.any(a => item.defects.any(b => {
      a.id != b.id
        and has_same_note(a, b)
        and not is_gone_before(item, a, b)
        and not is_gone_before(item, b, a)
    }))
  })
}

fn is_gone_before(item: Item, a: Defect, b: Defect) -> Bool {
  repair = a.repair else return false
  clear = item.checks.map(check => check.date).filter(day => not (a.seen + b.seen).has(day))
  clear.any(day => repair.date <= day and b.seen.all(seen => day < seen))
}

fn is_there(home: Home, spot: Spot, when: When) -> Bool {
  home.fittings[Int(spot)].items.any(item => item.fitted <= on(when) <= (item.removed else on(8)))
}

fn has_visit(home: Home, when: When) -> Bool { home.visits.any(visit => visit.date == on(when)) }

fn is_on_a_settlement(home: Home, defect: Defect) -> Bool {
  home.tenancies.all.any(it => it.settled_charges().any(charge => charge.defect_id == defect.id))
}

fn has_settled_defect(home: Home, spot: Spot, is_meant: fn(Defect) -> Bool) -> Bool {
  defects = home.fittings[Int(spot)].items.flat_map(item => item.defects)
  defects.any(defect => is_meant(defect) and is_on_a_settlement(home, defect))
}

// The proofs say what an edit does if it's accepted, and a page that refused them all would pass.
// This says whether the edits of a walk round have to be accepted, or is none for another step.
fn should_accept(home: Home, step: Step) -> Bool? {
  match step {
    :inspect(spot, when, _) => is_there(home, spot, when)
    :skip(spot, when) if has_settled_defect(home, spot, it => it.seen == [on(when)]) => false
    :skip(spot, when) | :tick(spot, when, _, false) =>
      has_visit(home, when) and is_there(home, spot, when)
    :tick(spot, when, id, true) => {
      items = home.fittings[Int(spot)].items
      var item = copy (try items.first_where(it => it.was_inspected(on(when))))
      defect = copy (try item.defects.first_where(it => it.id == id))
      if on(when) < defect.first_seen() { return none }

      // On the day of its repair, this visit may be all that tells it from a later stain.
      item.set_seen(id, on(when), true)
      on(when) <= (defect.repair?.date else on(8))
        and (model_has_double(items) or not model_has_double([item]))
    }
    :delete_defect(spot, id) => not has_settled_defect(home, spot, it => it.id == id)
    :delete_visit(when) =>
      not Spot.all.any(spot => has_settled_defect(home, spot, it => it.seen == [on(when)]))
    :delete_tenancy(id) =>
      not home.tenancies.all.any(it => it.id == id and it.settlement is not none)
    else => none
  }
}

test "whatever a clerk does, the log is consistent, and a walk round is never refused" (
  start: Start,
  steps: List<Step>,
) {
  var home = opening_home(start)
  for step in steps {
    expected = should_accept(home, step)
    had_double = home.fittings.map(fitting => model_has_double(fitting.items))
    var is_accepted = true
    take_step(edit home, step) catch _ { is_accepted = false }
    expect expected is none or expected == is_accepted
    expect is_sound(home)

    // Only losing an inspection can make one stain of two.
    if step is :skip(..) | :delete_visit(_) { continue }
    for i, fitting in home.fittings { expect had_double[i] or not model_has_double(fitting.items) }
  }
}

test "whatever a clerk does, a settlement only goes by reopening, and its defects stay in the log" (
  start: Start,
  steps: List<Step>,
) {
  var home = opening_home(start)
  for step in steps {
    settled = home.tenancies.all.filter(it => it.settlement is not none)
    take_step(edit home, step) catch _ { continue }
    for tenancy in settled {
      if step == :reopen(settled[settled.size - 1].id) and tenancy == settled.last() { continue }
      expect home.tenancies.all.has(tenancy)
      for charge in tenancy.settled_charges() {
        expect all_defects(home).any(defect => defect.id == charge.defect_id)
      }
    }
  }
}

// Each box that a visit's screen has for a defect, and whether it's ticked.
data Tickbox { defect_id: Int, day: Day, is_ticked: Bool, is_later: Bool, is_on_repair_day: Bool }

fn tickboxes(home: Home) -> List<Tickbox> {
  home.fittings
    .flat_map(fitting => fitting.items)
    .flat_map(item => item.defects.flat_map(defect => {
      days = item.checks.map(check => check.date).sorted()
      days.filter(day => day <= (defect.repair?.date else day)).map(day => Tickbox {
        defect_id: defect.id,
        day,
        is_ticked: defect.seen.has(day),
        is_later: defect.seen.any(seen => seen < day),
        is_on_repair_day: defect.repair?.date == day,
      })
    }))
}

// The boxes that have appeared at visits after a defect's first, where the clerk isn't looking.
fn new_tickboxes(was: Home, now: Home) -> List<Tickbox> {
  known = tickboxes(was).map(it => (it.defect_id, it.day))
  tickboxes(now).filter(it => it.is_later and not known.has((it.defect_id, it.day)))
}

test "whatever a clerk does, no other visit comes to have found a defect gone unless they say so" (
  start: Start,
  steps: List<(Step, Bool)>,
) {
  var home = opening_home(start)
  for (step, was_there) in steps {
    was = copy home
    take_step(edit home, step, was_there: was_there) catch _ { continue }

    // The clerk is at the visit that's graded, and can see its boxes. Moves are tested below.
    if step is :inspect(..) | :move_visit(..) { continue }
    expect new_tickboxes(was, home).filter(it => it.is_ticked != was_there) == []

    // An answer ticks nothing else.
    if step is :tick(..) { continue }
    unticked = tickboxes(was).filter(it => not it.is_ticked).map(it => (it.defect_id, it.day))
    expect not tickboxes(home).any(it => it.is_ticked and unticked.has((it.defect_id, it.day)))
  }
}

// The boxes that say "No longer there", and didn't before the step. On the day of a repair that
// lets nobody off, so it's a new finding if the visit moves to an earlier day.
fn newly_gone(was: Home, now: Home, step: Step) -> List<Tickbox> {
  known = tickboxes(was).map(it => match step {
    :move_visit(from, to) if it.day == on(from) => Tickbox { ..it, day: on(to) }
    else => it
  })

  tickboxes(now).filter(it => {
    was_gone = known.has(it) or known.has(Tickbox { ..it, is_on_repair_day: false })
    it.is_later and not it.is_ticked and not was_gone
  })
}

fn after(was: Home, step: Step, was_there: Bool) -> Home? {
  var home = copy was
  take_step(edit home, step, was_there: was_there) catch _ { return none }
  home
}

// No makes the plain edit. Yes also ticks just the boxes that would newly have said it had gone.
fn expect_asked(was: Home, step: Step, plain_edit: fn(edit Home) fails HomeError | Contradiction) {
  var unasked = copy was
  plain_edit(edit unasked) catch _ {
    expect after(was, step, false) is none and after(was, step, true) is none
    return
  }

  expect after(was, step, false) == unasked
  var ticked = copy unasked
  for box in newly_gone(was, unasked, step) {
    for edit fitting in ticked.fittings {
      for edit item in fitting.items { item.set_seen(box.defect_id, box.day, true) }
    }
  }

  // Yes is refused if it ticks the only inspection that told one stain from a later one.
  is_doubled = Spot.all.any(spot => {
    model_has_double(ticked.fittings[Int(spot)].items)
      and not model_has_double(unasked.fittings[Int(spot)].items)
  })

  expect after(was, step, true).map(tickboxes) == if is_doubled { none } else { tickboxes(ticked) }
  expect newly_gone(was, ticked, step) == []
}

test "whatever a clerk has done, no move has a visit newly find a defect gone unless they say so" (
  start: Start,
  steps: List<Step>,
  to: When,
) {
  // Most days have a visit, so this frees one.
  was = home_after(steps + [:delete_visit(to)], start)
  for from in 0..=8 {
    expect_asked(was, :move_visit(from, to), home => home.correct_visit(on(from), Visit {
      date: on(to),
    }))
  }
}

test "nor does a tick" (start: Start, steps: List<Step>, spot: Spot, when: When) {
  was = home_after(steps, start)
  for id in 0..=5 {
    expect_asked(was, :tick(spot, when, id, true), home => home.tick(spot.id, on(when), id, true))
  }
}

test "a log isn't consistent if it has a grade from a visit that never happened" {
  home = home_with([], [carpet(inspected(["2021-01-01"]))])
  expect not is_consistent(Logbook { homes: [home] })
}

type Tampering =
  | second_visit_in_a_day
  | visits_out_of_order
  | second_grade_in_a_day
  | sighting_with_no_grade
  | grade_before_fitting
  | defect_on_two_fittings
  | fittings_with_one_id
  | tenancies_with_one_id

test "a log isn't consistent after any of these edits by hand" {
  var home = opening_home()
  expect is_sound(home)
  match each(Tampering.all) {
    :second_visit_in_a_day => home.visits.insert(0, home.visits[0])
    :visits_out_of_order => home.visits.swap(0, 1)
    :second_grade_in_a_day =>
      home.fittings[0].items[0].checks.push(Check { date: on(0), grade: :worn })
    :sighting_with_no_grade => home.fittings[0].items[0].defects[0].seen.push(on(1))
    :grade_before_fitting => home.fittings[0].items[0].fitted = on(1)
    :defect_on_two_fittings => home.fittings[1].items[0].defects[0].id = 0
    :fittings_with_one_id => home.fittings[1].id = 1
    :tenancies_with_one_id => home.tenancies.add(let_to("Di", "2018-01-01", "2019-01-01", id: 0))
  }

  expect not is_sound(home)
}

type Forgery = paid_twice | listed_twice | defect_missing | before_move_out | no_move_out

test "a log isn't consistent after any of these edits to a settlement" {
  var home = opening_home(:settled)
  expect is_sound(home)
  var tenancies = copy home.tenancies.all
  (stain, unpriced) = (tenancies[0].settled_charges()[0], tenancies[0].settled_charges()[1])
  var settlement = copy (tenancies[1].settlement else panic("it's settled"))
  match each(Forgery.all) {
    :paid_twice => settlement.charges.push(stain)
    :listed_twice => settlement.charges.extend([unpriced, unpriced])
    :defect_missing => settlement.charges[0].defect_id = 99
    :before_move_out => settlement.day = on(4)
    :no_move_out => {
      tenancies.truncate(2)
      tenancies[1].end = none
    }
  }

  tenancies[1].settlement = settlement
  home.tenancies = Tenancies()
  for tenancy in tenancies { home.tenancies.add(tenancy) }
  expect not is_sound(home)
}

test "a log is consistent if two tenancies paid for entries that have since become one defect" {
  steps: List<Step> = [
    :delete_defect(:oven, 3), :settle(0, :half), :settle(1, :half), :skip(:oven, 3),
  ]
  home = home_after(steps, :stained_again)
  expect home.tenancies.all[0].agreed_for(2) == 50 and home.tenancies.all[1].agreed_for(4) == 50
  expect is_sound(home) and has_double(home.fittings[1].items)
}

expect not is_consistent(Logbook { homes: [opening_home(), opening_home()] })
