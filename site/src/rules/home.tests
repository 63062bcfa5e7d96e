import ./audit { is_consistent }
import ./clerk { Spot, Start, Step, When, home_after, on, opening_home, take_step }
import ./doubles_model { model_has_double }
import ./examples { carpet, day, home_with, inspected, mark, stained_hall }
import ./fitting { Contradiction }
import ./logbook { Logbook }

test "a room is one room however it's typed, and has one fitting of each name" {
  var home = stained_hall()
  home.save_fitting(carpet(inspected([]), "Study", id: 2))
  home.save_fitting(Fitting { ..carpet(inspected([]), "hall", id: 3), name: "Mat" })
  expect home.rooms().map(room => "{room.name} {room.fittings.size}") == ["Hall 2", "Study 1"]
  expect home.save_fitting(carpet(inspected([]), "HALL", id: 4)) fails HomeError.name_taken
}

test "a day has one visit, which starts with nothing inspected" {
  var home = stained_hall()
  expect home.add_visit(Visit { date: day("2021-06-01") }) fails HomeError.day_has_visit
  home.add_visit(Visit { date: day("2021-03-01") })
  expect home.visits[1].date == day("2021-03-01")
  expect home.tally(day("2021-03-01")) == Tally { in_place: 1 }
  expect home.tally(day("2021-06-01")) == Tally { in_place: 1, inspected: 1, first_sightings: 1 }
}

test "a visit's findings move with its date, unless that contradicts the history" {
  var home = stained_hall()
  too_early = Visit { date: day("2019-01-01") }
  expect home.correct_visit(
    day("2021-06-01"),
    too_early,
  ) fails Contradiction.inspected_while_absent(_)
  expect home == stained_hall()

  home.correct_visit(day("2021-06-01"), Visit { date: day("2021-07-01") })
  moved = ["2021-01-01", "2021-07-01"]
  expect home == home_with(moved, [carpet(inspected(moved, [mark(["2021-07-01"])]))])
}

// Lists the sightings that would be ahead of their defect's first, or of an earlier entry's for it.
fn model_overtaken(home: Home, from: Day, to: Day) -> List<Overtaken> {
  order = home.visits.map(it => it.date).sorted_by(day => if day == from { to } else { day })
  var found = List<Overtaken>()
  for fitting in home.fittings {
    for item in fitting.items {
      for defect in item.defects {
        firsts = item.defects
          .filter(it => it.first_seen() <= defect.first_seen() and is_double(item, it, defect))
          .map(it => it.first_seen())
        place = order.find_last_where(day => firsts.has(day)) else panic("it's its own double")
        days = order[..place].filter(day => defect.seen.has(day))
        if days.is_empty() { continue }
        found.push(Overtaken {
          fitting: fitting.title(),
          description: defect.description,
          days,
          is_later_double: is_later_double(item, defect),
        })
      }
    }
  }

  found
}

test "a move is refused for just the defects that another visit would then have seen first" (
  start: Start,
  steps: List<Step>,
  from: When,
  to: When,
) {
  var home = home_after(steps, start)
  if home.visit_on(on(from)) is none { return }

  // The clerk never visits between two steps of the calendar, so this day is free.
  new_day: Day = on(to).plus_days(100) else panic("that's a near date")
  expected = model_overtaken(home, on(from), new_day)
  var named = List<Overtaken>()
  home.correct_visit(on(from), Visit { date: new_day }) catch error {
    if error is HomeError(:changes_first_sightings(_, defects)) { named = defects }
  }

  expect named == expected
}

test "deleting a visit deletes what it found" {
  var home = stained_hall()
  home.remove_visit(day("2021-06-01"))
  expect home == home_with(["2021-01-01"], [carpet(inspected(["2021-01-01"]))])
}

fn is_there(home: Home, spot: Spot, when: When) -> Bool {
  home.fittings[Int(spot)].items.any(item => item.fitted <= on(when) <= (item.removed else on(8)))
}

fn has_visit(home: Home, when: When) -> Bool { home.visits.any(visit => visit.date == on(when)) }

fn is_on_a_settlement(home: Home, defect: Defect) -> Bool {
  home.tenancies.all.any(it => it.settled_charges().any(charge => charge.defect_id == defect.id))
}

fn has_settled_defect(home: Home, spot: Spot, is_meant: fn(Defect) -> Bool) -> Bool {
  defects = home.fittings[Int(spot)].items.flat_map(item => item.defects)
  defects.any(defect => is_meant(defect) and is_on_a_settlement(home, defect))
}

// The proofs say what an edit does if it's accepted, and a page that refused them all would pass.
// This says whether the edits of a walk round have to be accepted, or is none for another step.
fn should_accept(home: Home, step: Step) -> Bool? {
  match step {
    :inspect(spot, when, _) => is_there(home, spot, when)
    :skip(spot, when) if has_settled_defect(home, spot, it => it.seen == [on(when)]) => false
    :skip(spot, when) | :tick(spot, when, _, false) =>
      has_visit(home, when) and is_there(home, spot, when)
    :tick(spot, when, id, true) => {
      items = home.fittings[Int(spot)].items
      var item = copy (try items.first_where(it => it.was_inspected(on(when))))
      defect = copy (try item.defects.first_where(it => it.id == id))
      if on(when) < defect.first_seen() { return none }

      // On the day of its repair, this visit may be all that tells it from a later stain.
      item.set_seen(id, on(when), true)
      on(when) <= (defect.repair?.date else on(8))
        and (model_has_double(items) or not model_has_double([item]))
    }
    :delete_defect(spot, id) => not has_settled_defect(home, spot, it => it.id == id)
    :delete_visit(when) =>
      not Spot.all.any(spot => has_settled_defect(home, spot, it => it.seen == [on(when)]))
    :delete_tenancy(id) =>
      not home.tenancies.all.any(it => it.id == id and it.settlement is not none)
    else => none
  }
}

test "whatever a clerk does, the log is consistent, and a walk round is never refused" (
  start: Start,
  steps: List<Step>,
) {
  var home = opening_home(start)
  for step in steps {
    expected = should_accept(home, step)
    had_double = home.fittings.map(fitting => model_has_double(fitting.items))
    var is_accepted = true
    take_step(edit home, step) catch _ { is_accepted = false }
    expect expected is none or expected == is_accepted
    expect is_consistent(Logbook { homes: [copy home] })

    // Only losing an inspection can make a double.
    if step is :skip(..) | :delete_visit(_) { continue }
    for i, fitting in home.fittings { expect had_double[i] or not model_has_double(fitting.items) }
  }
}
