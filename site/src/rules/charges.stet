// What one tenancy might fairly be charged for one item.
import ./bracket { Bracket, bracket_of, is_attributed }
import ./defect { Defect }
import ./item { Item }
import ./payment { Payment, other_payer }
import ./policy { Rule, value_on }
import ./tenancy { Tenancy }
import ./units { Day, Money, Price }
import ./vat { VatRate, vat_on }

part lemmas/charges

// Why a defect is or isn't this tenancy's to pay for. `gone` means that it was no longer there at
// the tenancy's last inspection, and the landlord logged no repair, so the tenant put it right.
pub type Verdict =
  | damage
  | already_settled(by: Text)
  | gone
  | logged_twice
  | fair_wear
  | already_there
  | cannot_place
  | came_later

// With its VAT, a quote can come to twice the highest price.
pub type Cost = Money where 0 <= it <= 2_000_000

// `asked` is what it would take to put the defect right, or none if nobody has priced that yet.
pub type Line {
  pub readonly defect: Defect,
  pub readonly bracket: Bracket,
  pub readonly verdict: Verdict,
  pub readonly asked: Cost?,
  pub readonly charge: Price,
}
  claim @charge == 0 or @verdict == :damage and @asked is some(asked) and @charge <= asked

pub data Assessment {
  valued_on: Day,
  // Fair wear had put the item beyond repair by that day.
  had_worn_out: Bool,
  // The item's depreciated value, or nothing if it had worn out.
  value: Price,
  // How much of that value went to earlier tenancies' charges, for damage that's still there. It's
  // all of it if the item may already have been beyond repair at move-in.
  written_off: Price,
  // The rate at which VAT was added to the quotes.
  vat_rate: VatRate,
  // There's a line for each of the item's defects, in the same order.
  lines: List<Line>,
}

pub fn Assessment.available(self) -> Money { @value - @written_off }

pub fn Assessment.total(self) -> Money { @lines.sum(line => line.charge) }

// Only this tenancy's inspections count, so a mark that comes back later doesn't revive the charge.
fn is_gone(item: Item, defect: Defect, tenancy: Tenancy) -> Bool {
  // It takes a real inspection to let a tenant off, and one that came after the tenancy last saw
  // it.
  claim result == any check in item.checks {
    tenancy.covers(check.date)
      and (every day in defect.seen { day < check.date or not tenancy.covers(day) })
      and if defect.repair is some(repair) { check.date < repair.date }
  }

  item.checks.any(check => {
    was_seen_again = defect.seen.any(day => check.date <= day and tenancy.covers(day))
    tenancy.covers(check.date) and not was_seen_again and not defect.is_repaired_by(check.date)
  })
}

pub fn verdict_on(item: Item, defect: Defect, tenancy: Tenancy, payments: [Payment]) -> Verdict {
  claim (result == :damage)
    == (is_attributed(item, defect, tenancy)
      and not defect.kind.is_wear
      and not item.is_second_entry(defect)
      and not is_gone(item, defect, tenancy)
      and other_payer(payments, defect, tenancy) is none)

  // This is asked of every defect, which is how the proofs know `has_comparable_words`.
  is_second_entry = item.is_second_entry(defect)
  match bracket_of(item, defect).standing(tenancy) {
    :before => :already_there
    :after => :came_later
    _ if is_second_entry => :logged_twice
    _ if defect.kind.is_wear => :fair_wear
    :partly_within => :cannot_place
    :within if is_gone(item, defect, tenancy) => :gone
    :within if other_payer(payments, defect, tenancy) is some(tenant) => :already_settled(tenant)
    :within => :damage
  }
}

// A repair's real cost takes the place of any quote. Only a quote is before VAT.
fn cost_of(defect: Defect, item: Item, vat_rate: VatRate) -> Cost? {
  claim (result is none) == (defect.repair is none and defect.remedy == :unpriced)
  claim if defect.repair is some(repair) {
    result == repair.cost
  } else {
    (if defect.remedy is :quoted(price) { result == price + vat_on(price, vat_rate) })
      and if defect.remedy == :beyond_repair { result == item.cost }
  }

  if defect.repair is some(repair) { return repair.cost }
  match defect.remedy {
    :unpriced => none
    :quoted(price) => price + vat_on(price, vat_rate)
    :beyond_repair => item.cost
  }
}

// Charges each defect in turn, for as long as there's any value left to charge against.
fn charge_lines(
  item: Item,
  tenancy: Tenancy,
  available: Price,
  vat_rate: VatRate,
  payments: [Payment],
) -> List<Line> {
  claim result.size == item.defects.size and has_comparable_words(item)
  claim result.sum(line => line.charge) <= available
  claim every i, line in result {
    line.defect == item.defects[i]
      and line.verdict == verdict_on(item, item.defects[i], tenancy, payments)
      and line.bracket == bracket_of(item, item.defects[i])
      and line.asked == cost_of(item.defects[i], item, vat_rate)
      and line.charge <= owed(item, item.defects[i], tenancy, vat_rate, payments)
  }

  claim every i, line in result {
    line.charge == share(item, tenancy, available, i, vat_rate, payments)
  }

  // The tenancy is let off nothing else: it's charged for all its damage, up to that limit.
  claim result.sum(line => line.charge)
    == min(available, item.defects.sum(defect => owed(item, defect, tenancy, vat_rate, payments)))

  var lines = List<Line>(), left = available
  for at, defect in item.defects {
    invariant every done in item.defects[..at] { item.is_second_entry(done) returns _ }
    invariant lines.sum(line => line.charge) == available - left
    invariant available - left == min(
      available,
      item.defects[..at].sum(each => owed(item, each, tenancy, vat_rate, payments)),
    )

    charge = min(owed(item, defect, tenancy, vat_rate, payments), left)
    left -= charge
    lines.push(Line {
      defect,
      bracket: bracket_of(item, defect),
      verdict: verdict_on(item, defect, tenancy, payments),
      asked: cost_of(defect, item, vat_rate),
      charge,
    })
  }

  lines
}

// What the defect at this position is charged: its price, or what those before it have left.
spec fn share(
  item: Item,
  tenancy: Tenancy,
  available: Money,
  at: Int,
  vat_rate: VatRate,
  payments: [Payment],
) -> Money {
  defect = item.defects.get(at) else return 0
  taken = item.defects[..at].sum(each => owed(item, each, tenancy, vat_rate, payments))
  min(owed(item, defect, tenancy, vat_rate, payments), max(0, available - taken))
}

// What's left of an item's value on `day` for a tenancy to be charged against.
spec fn value_left(item: Item, rule: Rule, tenancy: Tenancy, day: Day, paid: Money) -> Money {
  if has_worn_out(item, day) or was_ruined_before(item, tenancy, day) { return 0 }
  max(0, value_on(item, rule, day) - paid)
}

// What these tenancies were charged for damage that still hadn't been repaired on `day`. For one
// that's settled, that's what was agreed.
spec fn paid_for(
  item: Item,
  rule: Rule,
  tenancies: [Tenancy],
  day: Day,
  today: Day,
  vat_rate: VatRate,
  payments: [Payment],
) -> Money {
  last = tenancies.last() else return 0
  (earlier, move_out) = (tenancies[..tenancies.size - 1], valuation_day(item, last, today))
  if last.settlement is not none {
    return paid_for(item, rule, earlier, day, today, vat_rate, payments)
      + unrepaired_agreed(item, last, day)
  }

  available = value_left(
    item,
    rule,
    last,
    move_out,
    paid_for(item, rule, earlier, move_out, today, vat_rate, payments),
  )
  paid_for(item, rule, earlier, day, today, vat_rate, payments)
    + unrepaired_shares(item, last, available, day, vat_rate, payments)
}

spec fn unrepaired_agreed(item: Item, tenancy: Tenancy, day: Day) -> Money {
  item.defects.sum(defect => if defect.is_repaired_by(day) {
    0
  } else {
    tenancy.agreed_for(defect.id)
  })
}

spec fn unrepaired_shares(
  item: Item,
  tenancy: Tenancy,
  available: Money,
  day: Day,
  vat_rate: VatRate,
  payments: [Payment],
) -> Money {
  range_list(0, item.defects.size).sum(at => if item.defects[at].is_repaired_by(day) {
    0
  } else {
    share(item, tenancy, available, at, vat_rate, payments)
  })
}

fn owed(
  item: Item,
  defect: Defect,
  tenancy: Tenancy,
  vat_rate: VatRate,
  payments: [Payment],
) -> Cost {
  spec is_theirs = is_attributed(item, defect, tenancy) and not defect.kind.is_wear
  claim if is_theirs
      and not item.is_second_entry(defect)
      and not is_gone(item, defect, tenancy)
      and other_payer(payments, defect, tenancy) is none
      and cost_of(defect, item, vat_rate) is some(cost) {
    result == cost
  } else {
    result == 0
  }

  if verdict_on(item, defect, tenancy, payments) == :damage {
    cost_of(defect, item, vat_rate) else 0
  } else {
    0
  }
}

// An item is valued on move-out day, or when it was taken out if that was sooner. While a tenancy
// has no end, it's valued today.
pub fn valuation_day(item: Item, tenancy: Tenancy, today: Day) -> Day {
  claim result == min(tenancy.end else today, item.removed else tenancy.end else today)

  move_out = tenancy.end else today
  if item.removed is some(removed) and removed < move_out { removed } else { move_out }
}

spec fn unrepaired(lines: [Line], day: Day) -> Money {
  lines.sum(line => if line.defect.repair is some(repair) and repair.date <= day {
    0
  } else {
    line.charge
  })
}

// What an earlier tenancy agreed to for a defect, or else what its draft suggests.
data Debit { defect: Defect, amount: Money } where amount >= 0

spec fn outstanding(charged: [Debit], day: Day) -> Money {
  charged.sum(debit => if debit.defect.repair is some(repair) and repair.date <= day {
    0
  } else {
    debit.amount
  })
}

fn unrepaired_total(charged: [Debit], day: Day) -> Money {
  claim result == outstanding(charged, day)

  charged.sum(debit => if debit.defect.is_repaired_by(day) { 0 } else { debit.amount })
}

// An inspection during the tenancy came before every sighting of the defect.
spec fn was_found_without(item: Item, defect: Defect, tenancy: Tenancy) -> Bool {
  any check in item.checks {
    tenancy.covers(check.date) and every seen in defect.seen { check.date < seen }
  }
}

fn was_ruined_before(item: Item, tenancy: Tenancy, day: Day) -> Bool {
  item.defects.any(defect => {
    defect.remedy == :beyond_repair
      and not is_attributed(item, defect, tenancy)
      and item.is_open_on(defect, day)
  })
}

// It has to be replaced anyway, so no damage has cost the landlord anything, whichever came first.
fn has_worn_out(item: Item, day: Day) -> Bool {
  item.defects.any(defect => {
    defect.kind.is_wear and defect.remedy == :beyond_repair and item.is_open_on(defect, day)
  })
}

// `charged` is from this item's earlier tenancies.
fn assess_after(
  item: Item,
  rule: Rule,
  tenancy: Tenancy,
  charged: [Debit],
  today: Day,
  vat_rate: VatRate,
  payments: [Payment],
) -> Assessment {
  valued_on = valuation_day(item, tenancy, today)
  had_worn_out = has_worn_out(item, valued_on)
  value: Price = if had_worn_out { 0 } else { value_on(item, rule, valued_on) }
  lost = if was_ruined_before(item, tenancy, valued_on) {
    value
  } else {
    unrepaired_total(charged, valued_on)
  }

  written_off = min(value, lost)
  lines = charge_lines(item, tenancy, value - written_off, vat_rate, payments)
  Assessment { valued_on, had_worn_out, value, written_off, vat_rate, lines }
}

// The landlord can't be paid for the same value twice. So whatever the `earlier` tenancies were
// charged for damage that's still there comes off what this one can be charged. The `payments`
// for the item may be any tenancy's, even a later one's.
pub fn assess(
  item: Item,
  rule: Rule,
  earlier: [Tenancy],
  tenancy: Tenancy,
  today: Day,
  vat_rate: VatRate,
  payments: [Payment] = [],
) -> Assessment {
  claim result.valued_on == valuation_day(item, tenancy, today) and result.vat_rate == vat_rate
  claim result.had_worn_out == any wear in item.defects {
    wear.kind.is_wear and wear.remedy == :beyond_repair and item.is_open_on(wear, result.valued_on)
  }

  claim result.value == if result.had_worn_out { 0 } else { value_on(item, rule, result.valued_on) }
  claim result.lines.sum(line => line.charge) <= result.value - result.written_off
  claim result.lines.sum(line => line.charge) == min(
    result.value - result.written_off,
    item.defects.sum(defect => owed(item, defect, tenancy, vat_rate, payments)),
  )
  claim result.value - result.written_off == value_left(
    item,
    rule,
    tenancy,
    result.valued_on,
    paid_for(item, rule, earlier, result.valued_on, today, vat_rate, payments),
  )
  claim every i, line in result.lines {
    line.charge == share(item, tenancy, result.value - result.written_off, i, vat_rate, payments)
      and line.verdict == verdict_on(item, line.defect, tenancy, payments)
      and line.asked == cost_of(line.defect, item, vat_rate)
  }

  claim result.lines.size == item.defects.size and has_comparable_words(item)
  claim every i, line in result.lines {
    line.defect == item.defects[i]
      and if line.charge > 0 {
        is_attributed(item, item.defects[i], tenancy)
          and not line.defect.kind.is_wear
          and cost_of(line.defect, item, vat_rate) is some(cost)
          and line.charge <= cost
      }
  }

  // Nobody pays for a ruined item, unless an inspection of their own had found it without the ruin.
  claim every ruin in item.defects {
    if ruin.remedy == :beyond_repair and item.is_open_on(ruin, result.valued_on) {
      result.lines.sum(line => line.charge) == 0 or was_found_without(item, ruin, tenancy)
    }
  }

  // Nor for one that fair wear had put beyond repair, whenever that began.
  claim every wear in item.defects {
    if wear.kind.is_wear
        and wear.remedy == :beyond_repair
        and item.is_open_on(wear, result.valued_on) {
      every line in result.lines { line.charge == 0 }
    }
  }

  // Apart from what earlier tenants pay, only a ruin from before their time takes anything off that
  // value.
  claim if result.written_off
      > paid_for(item, rule, earlier, result.valued_on, today, vat_rate, payments) {
    any ruin in item.defects {
      ruin.remedy == :beyond_repair
        and item.is_open_on(ruin, result.valued_on)
        and not was_found_without(item, ruin, tenancy)
    }
  }

  var charged = List<Debit>()
  for at, previous in earlier {
    // Each tenancy is valued on a day of its own, so this has to hold for any day.
    invariant every day: Day {
      outstanding(charged, day)
        == paid_for(item, rule, earlier[..at], day, today, vat_rate, payments)
    }

    debits = if previous.settlement is none {
      lines = assess_after(item, rule, previous, charged, today, vat_rate, payments).lines
      lines.map(line => Debit { defect: line.defect, amount: line.charge })
    } else {
      item.defects.map(defect => Debit { defect, amount: previous.agreed_for(defect.id) })
    }

    proof one_more_is_paid_for(item, rule, earlier, at, charged, debits, today, vat_rate, payments)
    charged.extend(debits.filter(debit => debit.amount > 0))
  }

  assess_after(item, rule, tenancy, charged, today, vat_rate, payments)
}

// `mended` was repaired, and then an inspection found neither it nor the entry that came `next`.
spec fn was_found_clear_between(item: Item, mended: Defect, next: Defect) -> Bool {
  mended.repair is some(repair) and any check in item.checks {
    repair.date <= check.date
      and not mended.seen.has(check.date)
      and every day in next.seen { check.date < day }
  }
}

// One mark is charged once. However a log came to have two entries in the same words, they're only
// both charged if someone saw that a repair had worked in between. The two assessments may be one
// tenancy's, or those of any two.
pub proof fn double_is_charged_once(
  item: Item,
  rules: (Rule, Rule),
  earlier: ([Tenancy], [Tenancy]),
  tenancies: (Tenancy, Tenancy),
  days: (Day, Day),
  vat_rates: (VatRate, VatRate),
  payments: [Payment],
) {
  claim every a in assess(
    item, rules.0, earlier.0, tenancies.0, days.0, vat_rates.0, payments,
  ).lines {
    every b in assess(item, rules.1, earlier.1, tenancies.1, days.1, vat_rates.1, payments).lines {
      if a.defect.id != b.defect.id and a.defect.has_same_words(b.defect) {
        a.charge == 0
          or b.charge == 0
          or was_found_clear_between(item, a.defect, b.defect)
          or was_found_clear_between(item, b.defect, a.defect)
      }
    }
  }

  prove every a in item.defects {
    every b in item.defects {
      if a.id != b.id and a.has_same_words(b) {
        item.is_second_entry(a)
          or item.is_second_entry(b)
          or was_found_clear_between(item, a, b)
          or was_found_clear_between(item, b, a)
      }
    }
  }
}

// `paid_for` is just what those tenancies' own assessments charge, or their settlements. So that's
// what comes off the value.
pub proof fn earlier_charges_come_off(
  item: Item,
  rule: Rule,
  earlier: [Tenancy],
  tenancy: Tenancy,
  day: Day,
  today: Day,
  vat_rate: VatRate,
  payments: [Payment],
) {
  claim paid_for(item, rule, [], day, today, vat_rate, payments) == 0
  claim paid_for(item, rule, earlier + [tenancy], day, today, vat_rate, payments)
    == paid_for(item, rule, earlier, day, today, vat_rate, payments)
      + if tenancy.settlement is none {
        unrepaired(assess(item, rule, earlier, tenancy, today, vat_rate, payments).lines, day)
      } else {
        unrepaired_agreed(item, tenancy, day)
      }

  assessment = assess(item, rule, earlier, tenancy, today, vat_rate, payments)
  shares_add_up(
    assessment.lines,
    item,
    tenancy,
    assessment.value - assessment.written_off,
    day,
    vat_rate,
    payments,
  )
}

// For damage that has never been repaired, all of an item's tenants together pay no more than it
// cost, so long as each settlement is within the limit that the log now gives it.
pub proof fn never_paid_for_twice(
  item: Item,
  rule: Rule,
  tenancies: [Tenancy],
  day: Day,
  today: Day,
  vat_rate: VatRate,
  payments: [Payment],
) {
  require has_had_its_repairs(item, day)
    and are_settled_within_limits(item, rule, tenancies, day, today, vat_rate, payments)
  claim paid_for(item, rule, tenancies, day, today, vat_rate, payments) <= item.cost

  if tenancies.last() is some(last) {
    (earlier, move_out) = (tenancies[..tenancies.size - 1], valuation_day(item, last, today))
    paid = paid_for(item, rule, earlier, move_out, today, vat_rate, payments)
    never_paid_for_twice(item, rule, earlier, day, today, vat_rate, payments)
    repairs_only_lower_it(item, rule, earlier, day, move_out, today, vat_rate, payments)
    shares_fit(
      item,
      last,
      value_left(item, rule, last, move_out, paid),
      day,
      item.defects.size,
      vat_rate,
      payments,
    )
  }
}

spec fn are_settled_within_limits(
  item: Item,
  rule: Rule,
  tenancies: [Tenancy],
  day: Day,
  today: Day,
  vat_rate: VatRate,
  payments: [Payment],
) -> Bool {
  last = tenancies.last() else return true
  (earlier, move_out) = (tenancies[..tenancies.size - 1], valuation_day(item, last, today))
  paid = paid_for(item, rule, earlier, move_out, today, vat_rate, payments)
  are_settled_within_limits(item, rule, earlier, day, today, vat_rate, payments)
    and (last.settlement is none
      or unrepaired_agreed(item, last, day) <= value_left(item, rule, last, move_out, paid))
}

spec fn has_had_its_repairs(item: Item, day: Day) -> Bool {
  every defect in item.defects { defect.repair is none or defect.is_repaired_by(day) }
}
