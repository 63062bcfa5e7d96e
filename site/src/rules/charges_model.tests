// Comparisons have to agree, line by line, with a slow model that's written from the brief and
// README.md. It walks the calendar, and calls none of the rules.
import ./charges { Verdict }
import ./clerk {
  Hundreds, Life, Start, Step, Terms, When, first_carpet_stain, has_same_note, home_after, last_day,
  on, oven_ruin, oven_stain, oven_stain_again, second_carpet_stain, take_step,
}
import ./defect { Defect, Kind }
import ./examples
import ./home { Home }
import ./item { Item }
import ./policy { Curve }
import ./statement { draft }
import ./tenancy { Tenancy }
import ./units { Day, Id, Money, Price }
import ./vat { VatRate, vat_on }

// What a comparison prints: a row for each item, and a line for each defect.
data Row { fitting_id: Id, fitted: Day, valued_on: Day, value: Money, left: Money }
data Printed { id: Id, verdict: Verdict, asked: Money?, charge: Money }
data Sheet { rows: List<Row> = [], lines: List<Printed> = [], total: Money = 0 }

const fair_wear: List<Kind> = [:scuffing, :fading, :thinning, :ageing]

fn is_let_on(tenancy: Tenancy, when: When) -> Bool {
  tenancy.start <= on(when) and on(when) <= (tenancy.end else on(8))
}

fn is_checked(item: Item, when: When) -> Bool { item.checks.any(check => check.date == on(when)) }

fn is_mended(defect: Defect, day: Day) -> Bool {
  defect.repair is some(repair) and repair.date <= day
}

// Walks back from the first sighting until an inspection stops it, and stays within the tenancy.
fn model_is_theirs(item: Item, defect: Defect, tenancy: Tenancy) -> Bool {
  var has_seen = false
  for when in reverse 0..=8 {
    if not has_seen and not (defect.seen.has(on(when)) and defect.seen.all(it => on(when) <= it)) {
      continue
    }

    if not is_let_on(tenancy, when) { return false }
    if has_seen and is_checked(item, when) { return true }
    has_seen = true
  }

  false
}

// The tenant has put it right if an inspection of theirs missed it for good, before any repair.
fn model_is_put_right(item: Item, defect: Defect, tenancy: Tenancy) -> Bool {
  var is_put_right = false
  for when in 0..=8 {
    if not is_let_on(tenancy, when) or not is_checked(item, when) { continue }
    is_put_right =
      not defect.seen.has(on(when)) and (is_put_right or not is_mended(defect, on(when)))
  }

  is_put_right
}

// Walks on from the first entry's first sighting. The other is the same defect if it's found before
// an inspection has followed a repair and found neither.
fn model_is_later_double_of(item: Item, defect: Defect, first: Defect) -> Bool {
  if first.id == defect.id or not has_same_note(first, defect) { return false }
  is_logged_sooner = item.defects.filter(it => it == first or it == defect)[0] == first
  var has_begun = false
  for when in 0..=8 {
    if not is_checked(item, when) { continue }
    has_first = first.seen.has(on(when))
    if defect.seen.has(on(when)) { return has_begun or has_first and is_logged_sooner }
    if has_first { has_begun = true } else if is_mended(first, on(when)) { return false }
  }

  panic("every defect was seen at an inspection")
}

fn model_agreed(tenancy: Tenancy, defect: Defect) -> Money {
  tenancy.settlement?.charges.first_where(charge => charge.defect_id == defect.id)?.agreed else 0
}

fn model_has_paid(tenancy: Tenancy, item: Item, defect: Defect) -> Bool {
  item.defects.any(entry => {
    is_double =
      model_is_later_double_of(item, defect, entry) or model_is_later_double_of(item, entry, defect)
    model_agreed(tenancy, entry) > 0 and (entry == defect or is_double)
  })
}

fn model_verdict(item: Item, defect: Defect, tenancy: Tenancy, everyone: [Tenancy]) -> Verdict {
  if defect.seen.any(day => day <= tenancy.start) { return :already_there }
  for check in item.checks {
    has_left = tenancy.end is some(end) and end <= check.date
    if has_left and defect.seen.all(day => check.date < day) { return :came_later }
  }

  if item.defects.any(first => model_is_later_double_of(item, defect, first)) {
    return :later_double
  }

  if fair_wear.has(defect.kind) { return :fair_wear }
  if not model_is_theirs(item, defect, tenancy) { return :cannot_place }
  if model_is_put_right(item, defect, tenancy) { return :gone }
  for other in everyone {
    if other != tenancy and model_has_paid(other, item, defect) {
      return :already_settled(other.tenant)
    }
  }

  :damage
}

// As far as the log knows, it's there if the latest inspection saw it, and it hasn't been repaired.
fn model_is_there(item: Item, defect: Defect, day: Day) -> Bool {
  var is_there = false
  for when in 0..=8 {
    if on(when) <= day and is_checked(item, when) { is_there = defect.seen.has(on(when)) }
  }

  is_there and not is_mended(defect, day)
}

fn model_with_vat(quote: Money, rate: VatRate) -> Money {
  exact = quote.units * (10_000 + rate.units)
  Money.units(exact / 10_000 + if exact % 10_000 >= 5_000 { 1 } else { 0 })
}

fn model_asked(item: Item, defect: Defect, vat_rate: VatRate) -> Money? {
  match (defect.repair, defect.remedy) {
    (some(repair), _) => repair.cost
    (none, :quoted(price)) => model_with_vat(price, vat_rate)
    (none, :beyond_repair) => item.cost
    (none, :unpriced) => none
  }
}

fn model_value(item: Item, day: Day, years: Life, curve: Curve) -> Money {
  life = years * 365 + years / 4
  days_left = (life - (day.day_number() - item.fitted.day_number())).clamp(0, life)
  var pennies = item.cost.units
  for _ in 0..if curve == :straight { 1 } else { 2 } { pennies = pennies * days_left / life }
  Money.units(pennies)
}

// An item that came on move-out day, or went on move-in day, only counts if it was inspected then.
fn model_was_let(item: Item, tenancy: Tenancy) -> Bool {
  if item.checks.any(check => tenancy.start <= check.date <= (tenancy.end else on(8))) {
    return true
  }

  item.fitted < (tenancy.end else never_ends) and tenancy.start < (item.removed else never_ends)
}

const never_ends: Day = examples.day("2199-12-31")

// Adds one item to each tenancy's sheet in turn, and remembers what each defect has been charged.
fn model_item(
  edit sheets: List<Sheet>,
  tenancies: [Tenancy],
  fitting_id: Id,
  item: Item,
  rule: (Life, Curve),
  vat_rate: VatRate,
  today: Day,
) {
  var charged: List<Money> = item.defects.map(_ => 0)
  for position, tenancy in tenancies {
    if position > 0 {
      for i, defect in item.defects { charged[i] += model_agreed(tenancies[position - 1], defect) }
    }

    if not model_was_let(item, tenancy) { continue }
    edit sheet = sheets[position]
    valued_on = min(tenancy.end else today, item.removed else never_ends)
    var value = model_value(item, valued_on, rule.0, rule.1)
    for defect in item.defects {
      is_worn_through = fair_wear.has(defect.kind) and defect.remedy == :beyond_repair
      if is_worn_through and model_is_there(item, defect, valued_on) { value = 0 }
    }

    var left = value
    for i, defect in item.defects {
      was_ruined = defect.remedy == :beyond_repair and not model_is_theirs(item, defect, tenancy)
      if was_ruined and model_is_there(item, defect, valued_on) { left = 0 }
      if not is_mended(defect, valued_on) { left = max(0, left - charged[i]) }
    }

    sheet.rows.push(Row { fitting_id, fitted: item.fitted, valued_on, value, left })
    for i, defect in item.defects {
      (verdict, asked) =
        (model_verdict(item, defect, tenancy, tenancies), model_asked(item, defect, vat_rate))
      charge: Money = if verdict == :damage { min(asked else 0, left) } else { 0 }
      if tenancy.settlement is none { charged[i] += charge }
      left -= charge
      sheet.total += charge

      has_lived_with_it = model_is_there(item, defect, tenancy.start)
        or defect.seen.any(day => tenancy.start <= day <= (tenancy.end else on(8)))
      if verdict == :came_later or verdict == :already_there and not has_lived_with_it { continue }
      sheet.lines.push(Printed { id: defect.id, verdict, asked, charge })
    }
  }
}

fn model_sheets(home: Home, terms: Terms, today: Day) -> List<Sheet> {
  var sheets = home.tenancies.all.map(_ => Sheet {})
  for fitting in home.fittings {
    for item in fitting.items {
      model_item(
        edit sheets,
        home.tenancies.all,
        fitting.id,
        item,
        terms.of(fitting),
        terms.vat_rate,
        today,
      )
    }
  }

  sheets
}

fn sheets(home: Home, terms: Terms = Terms {}, today: Day = on(8)) -> List<Sheet> {
  List.filled_by(home.tenancies.all.size, position => {
    statement = draft(home, position, terms.policy(), today)
    Sheet {
      rows: statement.entries.map(entry => Row {
        fitting_id: entry.placed.fitting_id,
        fitted: entry.placed.item.fitted,
        valued_on: entry.assessment.valued_on,
        value: entry.assessment.value,
        left: entry.assessment.available(),
      }),
      lines: statement.findings().map(it => Printed {
        id: it.id,
        verdict: it.line.verdict,
        asked: it.line.asked,
        charge: it.line.charge,
      }),
      total: statement.total(),
    }
  })
}

fn charges(sheet: Sheet) -> List<(Id, Money)> {
  sheet.lines.filter(line => line.verdict == :damage).map(line => (line.id, line.charge))
}

// The second tenant's 500 is held to 657.76 of value, less the first's 400. The oven that they
// ruined had 1,922 of its 2,922 days left.
expect sheets(home_after([])).map(charges) == [
  [(first_carpet_stain, 400), (oven_stain, 0)],
  [(second_carpet_stain, 257.76), (oven_ruin, 219.25)],
  [],
]

fn already_settled(start: Start) -> List<List<Id>> {
  sheets(home_after([], start)).map(sheet => {
    sheet.lines.filter(line => line.verdict is :already_settled(_)).map(line => line.id)
  })
}

// These starts do what they're for.
expect already_settled(:passed_on) == [[], [first_carpet_stain], []]
expect already_settled(:passed_back) == [[second_carpet_stain], [], []]
expect already_settled(:double_paid_for) == [[], [oven_stain_again], []]

test "whatever a clerk does, each line of each comparison is the model's" (
  start: Start,
  steps: List<Step>,
  terms: Terms,
  today: When,
) {
  home = home_after(steps, start)
  expect sheets(home, terms, on(today)) == model_sheets(home, terms, on(today))
}

// The clerk's quotes are whole hundreds, whose VAT never needs rounding.
test "any quote's VAT is the model's" (quote: Price, rate: VatRate) {
  expect quote + vat_on(quote, rate) == model_with_vat(quote, rate)
}

test "however many repairs of a stain fail, the comparisons are as if there had been none" (
  repairs: List<Hundreds>,
  terms: Terms,
) {
  // The carpet's first stain is seen at every visit, so it can only be repaired after the last.
  var home = home_after([])
  for hundreds in repairs {
    take_step(edit home, :repair(:carpet, first_carpet_stain, last_day, hundreds))
    take_step(edit home, :fail_repair(:carpet, first_carpet_stain))
  }

  expect home.fittings[0].items[0].defects[0].failed_repairs.size == repairs.size
  expect sheets(home, terms) == sheets(home_after([]), terms)
}
