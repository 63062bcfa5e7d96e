import ./clerk { Spot, Start, Step, When, home_after, on, opening_home, take_step }
import ./doubles_model { model_has_double }
import ./fitting { Contradiction }
import ./home { HomeError }

// Each box that a visit's screen has for a defect, and whether it's ticked.
data Tickbox { defect_id: Int, day: Day, is_ticked: Bool, is_later: Bool, is_on_repair_day: Bool }

fn tickboxes(home: Home) -> List<Tickbox> {
  home.fittings
    .flat_map(fitting => fitting.items)
    .flat_map(item => item.defects.flat_map(defect => {
      days = item.checks.map(check => check.date).sorted()
      days.filter(day => day <= (defect.repair?.date else day)).map(day => Tickbox {
        defect_id: defect.id,
        day,
        is_ticked: defect.seen.has(day),
        is_later: defect.seen.any(seen => seen < day),
        is_on_repair_day: defect.repair?.date == day,
      })
    }))
}

// The boxes that have appeared at visits after a defect's first, where the clerk isn't looking.
fn new_tickboxes(was: Home, now: Home) -> List<Tickbox> {
  known = tickboxes(was).map(it => (it.defect_id, it.day))
  tickboxes(now).filter(it => it.is_later and not known.has((it.defect_id, it.day)))
}

test "whatever a clerk does, no edit has a later visit newly find a defect gone unless they say so" (
  start: Start,
  steps: List<(Step, Bool)>,
) {
  var home = opening_home(start)
  for (step, was_there) in steps {
    was = copy home
    take_step(edit home, step, was_there: was_there) catch _ { continue }

    // The clerk is at the visit that's graded, and can see its boxes. Moves are tested below.
    if step is :inspect(..) | :move_visit(..) { continue }
    expect new_tickboxes(was, home).filter(it => it.is_ticked != was_there) == []

    // An answer ticks nothing else.
    if step is :tick(..) { continue }
    unticked = tickboxes(was).filter(it => not it.is_ticked).map(it => (it.defect_id, it.day))
    expect not tickboxes(home).any(it => it.is_ticked and unticked.has((it.defect_id, it.day)))
  }
}

// The boxes that say "No longer there", and didn't before the step. On the day of a repair that
// lets nobody off, so it's a new finding if the visit moves to an earlier day.
fn newly_gone(was: Home, now: Home, step: Step) -> List<Tickbox> {
  known = tickboxes(was).map(it => match step {
    :move_visit(from, to) if it.day == on(from) => Tickbox { ..it, day: on(to) }
    else => it
  })

  tickboxes(now).filter(it => {
    was_gone = known.has(it) or known.has(Tickbox { ..it, is_on_repair_day: false })
    it.is_later and not it.is_ticked and not was_gone
  })
}

fn after(was: Home, step: Step, was_there: Bool) -> Home? {
  var home = copy was
  take_step(edit home, step, was_there: was_there) catch _ { return none }
  home
}

// No makes the plain edit. Yes also ticks just the boxes that would newly have said it had gone.
fn expect_asked(was: Home, step: Step, plain_edit: fn(edit Home) fails HomeError | Contradiction) {
  var unasked = copy was
  plain_edit(edit unasked) catch _ {
    expect after(was, step, false) is none and after(was, step, true) is none
    return
  }

  expect after(was, step, false) == unasked
  var ticked = copy unasked
  for box in newly_gone(was, unasked, step) {
    for edit fitting in ticked.fittings {
      for edit item in fitting.items { item.set_seen(box.defect_id, box.day, true) }
    }
  }

  // Yes is refused if it ticks the only inspection that told one stain from a later one.
  is_doubled = Spot.all.any(spot => {
    model_has_double(ticked.fittings[Int(spot)].items)
      and not model_has_double(unasked.fittings[Int(spot)].items)
  })

  expect after(was, step, true).map(tickboxes) == if is_doubled { none } else { tickboxes(ticked) }
  expect newly_gone(was, ticked, step) == []
}

test "whatever a clerk has done, no move has a visit newly find a defect gone unless they say so" (
  start: Start,
  steps: List<Step>,
  to: When,
) {
  // Most days have a visit, so this frees one.
  was = home_after(steps + [:delete_visit(to)], start)
  for from in 0..=8 {
    expect_asked(was, :move_visit(from, to), home => home.correct_visit(on(from), Visit {
      date: on(to),
    }))
  }
}

test "whatever a clerk has done, no tick has a visit newly find a defect gone unless they say so" (
  start: Start,
  steps: List<Step>,
  spot: Spot,
  when: When,
) {
  was = home_after(steps, start)
  for id in 0..=5 {
    expect_asked(was, :tick(spot, when, id, true), home => home.tick(spot.id, on(when), id, true))
  }
}
