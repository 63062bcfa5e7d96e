// What one tenancy might fairly be charged for one item.
import ./bracket { Bracket, bracket_of, is_attributed }
import ./defect { Defect }
import ./item { Item }
import ./payment { Payment, other_payer }
import ./policy { Rule, value_on }
import ./tenancy { Tenancy }
import ./units { Day, Money, Price }
import ./vat { VatRate, vat_on }

part specs/charges, theorems/charges, lemmas/charges

// Why a defect is or isn't this tenancy's to pay for. `gone` means that it was no longer there at
// the tenancy's last inspection, and the landlord logged no repair, so the tenant put it right.
pub type Verdict =
  | damage
  | already_settled(by: Text)
  | gone
  | logged_twice
  | fair_wear
  | already_there
  | cannot_place
  | came_later

// With its VAT, a quote can come to twice the highest price.
pub type Cost = Money where 0 <= it <= 2_000_000

// `asked` is what it would take to put the defect right, or none if nobody has priced that yet.
pub type Line {
  pub readonly defect: Defect,
  pub readonly bracket: Bracket,
  pub readonly verdict: Verdict,
  pub readonly asked: Cost?,
  pub readonly charge: Price,
}
  claim @charge == 0 or @verdict == :damage and @asked is some(asked) and @charge <= asked

pub data Assessment {
  valued_on: Day,
  // Fair wear had put the item beyond repair by that day.
  had_worn_out: Bool,
  // The item's depreciated value, or nothing if it had worn out.
  value: Price,
  // How much of that value went to earlier tenancies' charges, for damage that's still there. It's
  // all of it if the item may already have been beyond repair at move-in.
  written_off: Price,
  // The rate at which VAT was added to the quotes.
  vat_rate: VatRate,
  // There's a line for each of the item's defects, in the same order.
  lines: List<Line>,
}

pub fn Assessment.available(self) -> Money { @value - @written_off }

pub fn Assessment.total(self) -> Money { @lines.sum(line => line.charge) }

// Only this tenancy's inspections count, so a mark that comes back later doesn't revive the charge.
fn is_gone(item: Item, defect: Defect, tenancy: Tenancy) -> Bool {
  // It takes a real inspection to let a tenant off, and one that came after the tenancy last saw
  // it.
  claim result == any check in item.checks {
    tenancy.covers(check.date)
      and (every day in defect.seen { day < check.date or not tenancy.covers(day) })
      and if defect.repair is some(repair) { check.date < repair.date }
  }

  item.checks.any(check => {
    was_seen_again = defect.seen.any(day => check.date <= day and tenancy.covers(day))
    tenancy.covers(check.date) and not was_seen_again and not defect.is_repaired_by(check.date)
  })
}

pub fn verdict_on(item: Item, defect: Defect, tenancy: Tenancy, payments: [Payment]) -> Verdict {
  claim (result == :damage)
    == (is_attributed(item, defect, tenancy)
      and not defect.kind.is_wear
      and not item.is_second_entry(defect)
      and not is_gone(item, defect, tenancy)
      and other_payer(payments, defect, tenancy) is none)

  // This is asked of every defect, which is how the proofs know `has_comparable_words`.
  is_second_entry = item.is_second_entry(defect)
  match bracket_of(item, defect).standing(tenancy) {
    :before => :already_there
    :after => :came_later
    _ if is_second_entry => :logged_twice
    _ if defect.kind.is_wear => :fair_wear
    :partly_within => :cannot_place
    :within if is_gone(item, defect, tenancy) => :gone
    :within if other_payer(payments, defect, tenancy) is some(tenant) => :already_settled(tenant)
    :within => :damage
  }
}

// A repair's real cost takes the place of any quote. Only a quote is before VAT.
fn cost_of(defect: Defect, item: Item, vat_rate: VatRate) -> Cost? {
  claim (result is none) == (defect.repair is none and defect.remedy == :unpriced)
  claim if defect.repair is some(repair) {
    result == repair.cost
  } else {
    (if defect.remedy is :quoted(price) { result == price + vat_on(price, vat_rate) })
      and if defect.remedy == :beyond_repair { result == item.cost }
  }

  if defect.repair is some(repair) { return repair.cost }
  match defect.remedy {
    :unpriced => none
    :quoted(price) => price + vat_on(price, vat_rate)
    :beyond_repair => item.cost
  }
}

// Charges each defect in turn, for as long as there's any value left to charge against.
fn charge_lines(
  item: Item,
  tenancy: Tenancy,
  available: Price,
  vat_rate: VatRate,
  payments: [Payment],
) -> List<Line> {
  claim result.size == item.defects.size and has_comparable_words(item)
  claim result.sum(line => line.charge) <= available
  claim every i, line in result {
    line.defect == item.defects[i]
      and line.verdict == verdict_on(item, item.defects[i], tenancy, payments)
      and line.bracket == bracket_of(item, item.defects[i])
      and line.asked == cost_of(item.defects[i], item, vat_rate)
      and line.charge <= owed(item, item.defects[i], tenancy, vat_rate, payments)
  }

  claim every i, line in result {
    line.charge == share(item, tenancy, available, i, vat_rate, payments)
  }

  // The tenancy is let off nothing else: it's charged for all its damage, up to that limit.
  claim result.sum(line => line.charge)
    == min(available, item.defects.sum(defect => owed(item, defect, tenancy, vat_rate, payments)))

  var lines = List<Line>(), left = available
  for at, defect in item.defects {
    invariant every done in item.defects[..at] { item.is_second_entry(done) returns _ }
    invariant lines.sum(line => line.charge) == available - left
    invariant available - left == min(
      available,
      item.defects[..at].sum(each => owed(item, each, tenancy, vat_rate, payments)),
    )

    charge = min(owed(item, defect, tenancy, vat_rate, payments), left)
    left -= charge
    lines.push(Line {
      defect,
      bracket: bracket_of(item, defect),
      verdict: verdict_on(item, defect, tenancy, payments),
      asked: cost_of(defect, item, vat_rate),
      charge,
    })
  }

  lines
}

fn owed(
  item: Item,
  defect: Defect,
  tenancy: Tenancy,
  vat_rate: VatRate,
  payments: [Payment],
) -> Cost {
  spec is_theirs = is_attributed(item, defect, tenancy) and not defect.kind.is_wear
  claim if is_theirs
      and not item.is_second_entry(defect)
      and not is_gone(item, defect, tenancy)
      and other_payer(payments, defect, tenancy) is none
      and cost_of(defect, item, vat_rate) is some(cost) {
    result == cost
  } else {
    result == 0
  }

  if verdict_on(item, defect, tenancy, payments) == :damage {
    cost_of(defect, item, vat_rate) else 0
  } else {
    0
  }
}

// An item is valued on move-out day, or when it was taken out if that was sooner. While a tenancy
// has no end, it's valued today.
pub fn valuation_day(item: Item, tenancy: Tenancy, today: Day) -> Day {
  claim result == min(tenancy.end else today, item.removed else tenancy.end else today)

  move_out = tenancy.end else today
  if item.removed is some(removed) and removed < move_out { removed } else { move_out }
}

// What an earlier tenancy agreed to for a defect, or else what its draft suggests.
data Debit { defect: Defect, amount: Money } where amount >= 0

fn unrepaired_total(charged: [Debit], day: Day) -> Money {
  claim result == outstanding(charged, day)

  charged.sum(debit => if debit.defect.is_repaired_by(day) { 0 } else { debit.amount })
}

fn was_ruined_before(item: Item, tenancy: Tenancy, day: Day) -> Bool {
  item.defects.any(defect => {
    defect.remedy == :beyond_repair
      and not is_attributed(item, defect, tenancy)
      and item.is_open_on(defect, day)
  })
}

// It has to be replaced anyway, so no damage has cost the landlord anything, whichever came first.
fn has_worn_out(item: Item, day: Day) -> Bool {
  item.defects.any(defect => {
    defect.kind.is_wear and defect.remedy == :beyond_repair and item.is_open_on(defect, day)
  })
}

// `charged` is from this item's earlier tenancies.
fn assess_after(
  item: Item,
  rule: Rule,
  tenancy: Tenancy,
  charged: [Debit],
  today: Day,
  vat_rate: VatRate,
  payments: [Payment],
) -> Assessment {
  valued_on = valuation_day(item, tenancy, today)
  had_worn_out = has_worn_out(item, valued_on)
  value: Price = if had_worn_out { 0 } else { value_on(item, rule, valued_on) }
  lost = if was_ruined_before(item, tenancy, valued_on) {
    value
  } else {
    unrepaired_total(charged, valued_on)
  }

  written_off = min(value, lost)
  lines = charge_lines(item, tenancy, value - written_off, vat_rate, payments)
  Assessment { valued_on, had_worn_out, value, written_off, vat_rate, lines }
}

// The landlord can't be paid for the same value twice. So whatever the `earlier` tenancies were
// charged for damage that's still there comes off what this one can be charged. The `payments`
// for the item may be any tenancy's, even a later one's.
pub fn assess(
  item: Item,
  rule: Rule,
  earlier: [Tenancy],
  tenancy: Tenancy,
  today: Day,
  vat_rate: VatRate,
  payments: [Payment] = [],
) -> Assessment {
  claim result.valued_on == valuation_day(item, tenancy, today) and result.vat_rate == vat_rate
  claim result.had_worn_out == any wear in item.defects {
    wear.kind.is_wear and wear.remedy == :beyond_repair and item.is_open_on(wear, result.valued_on)
  }

  claim result.value == if result.had_worn_out { 0 } else { value_on(item, rule, result.valued_on) }
  claim result.lines.sum(line => line.charge) <= result.value - result.written_off
  claim result.lines.sum(line => line.charge) == min(
    result.value - result.written_off,
    item.defects.sum(defect => owed(item, defect, tenancy, vat_rate, payments)),
  )
  claim result.value - result.written_off == value_left(
    item,
    rule,
    tenancy,
    result.valued_on,
    paid_for(item, rule, earlier, result.valued_on, today, vat_rate, payments),
  )
  claim every i, line in result.lines {
    line.charge == share(item, tenancy, result.value - result.written_off, i, vat_rate, payments)
      and line.verdict == verdict_on(item, line.defect, tenancy, payments)
      and line.asked == cost_of(line.defect, item, vat_rate)
  }

  claim result.lines.size == item.defects.size and has_comparable_words(item)
  claim every i, line in result.lines {
    line.defect == item.defects[i]
      and if line.charge > 0 {
        is_attributed(item, item.defects[i], tenancy)
          and not line.defect.kind.is_wear
          and cost_of(line.defect, item, vat_rate) is some(cost)
          and line.charge <= cost
      }
  }

  // Nobody pays for a ruined item, unless an inspection of their own had found it without the ruin.
  claim every ruin in item.defects {
    if ruin.remedy == :beyond_repair and item.is_open_on(ruin, result.valued_on) {
      result.lines.sum(line => line.charge) == 0 or was_found_without(item, ruin, tenancy)
    }
  }

  // Nor for one that fair wear had put beyond repair, whenever that began.
  claim every wear in item.defects {
    if wear.kind.is_wear
        and wear.remedy == :beyond_repair
        and item.is_open_on(wear, result.valued_on) {
      every line in result.lines { line.charge == 0 }
    }
  }

  // Apart from what earlier tenants pay, only a ruin from before their time takes anything off that
  // value.
  claim if result.written_off
      > paid_for(item, rule, earlier, result.valued_on, today, vat_rate, payments) {
    any ruin in item.defects {
      ruin.remedy == :beyond_repair
        and item.is_open_on(ruin, result.valued_on)
        and not was_found_without(item, ruin, tenancy)
    }
  }

  var charged = List<Debit>()
  for at, previous in earlier {
    // Each tenancy is valued on a day of its own, so this has to hold for any day.
    invariant every day: Day {
      outstanding(charged, day)
        == paid_for(item, rule, earlier[..at], day, today, vat_rate, payments)
    }

    debits = if previous.settlement is none {
      lines = assess_after(item, rule, previous, charged, today, vat_rate, payments).lines
      lines.map(line => Debit { defect: line.defect, amount: line.charge })
    } else {
      item.defects.map(defect => Debit { defect, amount: previous.agreed_for(defect.id) })
    }

    proof one_more_is_paid_for(item, rule, earlier, at, charged, debits, today, vat_rate, payments)
    charged.extend(debits.filter(debit => debit.amount > 0))
  }

  assess_after(item, rule, tenancy, charged, today, vat_rate, payments)
}
