// A clerk does things at random to a small home. Its log has to stay consistent, and its
// comparisons have to agree with a slow model that's written from the brief alone.
import ./defect { Defect, Repair }
import ./examples { carpet, day, home_with, inspected, mark }
import ./home { Visit }
import ./item { Grade, Item }
import ./policy { Policy }
import ./statement { draft }
import ./tenancy { Tenancy }
import ./units { Day, Money }

// With few days to choose from, visits, repairs and changeovers often fall on the same one.
type When = Int where 0 <= it <= 8
type Hundreds = Int where 0 <= it <= 9
type Which = Int where 0 <= it <= 3

type Step =
  | inspect(When, Grade)
  | skip(When)
  | find(When, Hundreds, is_wear: Bool)
  | tick(When, Which, Bool)
  | repair(When, Which, Hundreds)
  | replace(When)
  | unreplace
  | move_visit(When, When)
  | delete_visit(When)
  | let_home(Which, When, When?)

fn on(when: When) -> Day {
  day("2020-01-01").plus_days(200 * when) else panic("that's a near date")
}

fn take_step(edit home: Home, step: Step, next_id: Int) {
  match step {
    :inspect(when, grade) => {
      if home.visit_on(on(when)) is none { home.add_visit(Visit { date: on(when) }) }
      home.grade(1, on(when), grade)
    }
    :skip(when) => home.skip(1, on(when))
    :find(when, hundreds, is_wear) => {
      kind = if is_wear { defect.Kind.fading } else { :stain }
      home.add_defect(
        1,
        mark(["{on(when)}"], :quoted(Money.units(hundreds * 10_000)), kind, next_id),
      )
    }
    :tick(when, id, is_seen) => home.tick(1, on(when), id, is_seen)
    :repair(when, id, hundreds) =>
      home.set_repair(1, id, Repair { date: on(when), cost: Money.units(hundreds * 10_000) })
    :replace(when) => home.replace(1, on(when), 1000)
    :unreplace => home.unreplace(1)
    :move_visit(from, to) => home.correct_visit(on(from), Visit { date: on(to) })
    :delete_visit(when) => home.remove_visit(on(when))
    :let_home(id, start, end) => {
      home.tenancies.save(Tenancy {
        id,
        tenant: "Tenant {id}",
        start: on(start),
        end: end.map(it => on(it)),
      })
    }
  }
}

// Starting from a full log means that most runs have something to charge for.
const opening_steps: List<Step> = [
  :let_home(0, 0, 3), :let_home(1, 3, 5), :let_home(2, 6, none),
  :inspect(0, :good), :inspect(2, :good), :find(2, 4, false), :inspect(3, :good),
  :inspect(5, :fair),
  :find(5, 5, false), :inspect(6, :fair), :inspect(7, :fair), :inspect(8, :worn),
]

fn home_after(steps: [Step]) -> Home {
  var home = home_with([], [carpet(inspected([]))]), found = 0
  for step in opening_steps + steps {
    take_step(edit home, step, found) catch _ { continue }
    if step is :find(..) { found += 1 }
    expect is_consistent(Logbook { homes: [copy home] })
  }

  home
}

fn is_let_on(tenancy: Tenancy, when: When) -> Bool {
  tenancy.start <= on(when) and on(when) <= (tenancy.end else on(8))
}

// Walks back from the first sighting until an inspection stops it, and stays within the tenancy.
fn model_is_theirs(item: Item, defect: Defect, tenancy: Tenancy) -> Bool {
  var has_seen = false
  for when in reverse 0..=8 {
    if not has_seen and not (defect.seen.has(on(when)) and defect.seen.all(it => on(when) <= it)) {
      continue
    }

    if not is_let_on(tenancy, when) { return false }
    if has_seen and item.checks.any(check => check.date == on(when)) { return true }
    has_seen = true
  }

  false
}

fn model_price(item: Item, defect: Defect, tenancy: Tenancy) -> Money {
  if defect.kind == :fading or not model_is_theirs(item, defect, tenancy) { return 0 }

  // The tenant has put it right if an inspection of theirs missed it for good, before any repair.
  var is_put_right = false
  for when in 0..=8 {
    if not is_let_on(tenancy, when) or not item.checks.any(it => it.date == on(when)) { continue }
    is_mended = defect.repair is some(repair) and repair.date <= on(when)
    is_put_right = not defect.seen.has(on(when)) and (is_put_right or not is_mended)
  }

  if is_put_right { 0 } else { defect.repair?.cost else defect.quote() else 0 }
}

fn model_value(item: Item, day: Day) -> Money {
  days_left = 2922 - (day.day_number() - item.fitted.day_number())
  Money.units(100_000 * days_left.clamp(0, 2922) / 2922)
}

// Returns what each tenancy is charged for one item.
fn model_charges(item: Item, tenancies: [Tenancy]) -> List<Money> {
  var paid: List<Money> = item.defects.map(_ => 0), totals = List<Money>()
  for tenancy in tenancies {
    last_day = min(tenancy.end else on(8), item.removed else on(8))
    var left = model_value(item, last_day), total: Money = 0
    for i, defect in item.defects {
      if not (defect.repair is some(repair) and repair.date <= last_day) { left -= paid[i] }
    }

    for i, defect in item.defects {
      charge = max(0, min(model_price(item, defect, tenancy), left - total))
      paid[i] += charge
      total += charge
    }

    totals.push(total)
  }

  totals
}

fn totals(home: Home) -> List<Money> {
  List.filled_by(home.tenancies.all.size, at => draft(home, at, Policy {}, on(8)).total())
}

// The second tenant's 500 is held to 657.76 of value, less the first's 400.
expect totals(home_after([])) == [400, 257.76, 0]

test "whatever a clerk does, the log is consistent and the charges are the model's" (
  steps: List<Step>,
) {
  home = home_after(steps)
  by_item = home.fittings[0].items.map(item => model_charges(item, home.tenancies.all))
  for position, total in totals(home) { expect total == by_item.sum(charges => charges[position]) }
}

test "a log isn't consistent if it has a grade from a visit that never happened" {
  home = home_with([], [carpet(inspected(["2021-01-01"]))])
  expect not is_consistent(Logbook { homes: [home] })
}
