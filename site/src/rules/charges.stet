// What one tenancy might fairly be charged for one item. `assess` is the way in, and each of its
// steps follows it.
import ./bracket { Bracket, bracket_of, is_attributed }
import ./defect { Defect }
import ./doubles { has_same_words, is_later_double }
import ./item { Item }
import ./payment { Payment, other_payer }
import ./policy { Rule, value_on }
import ./tenancy { Tenancy }
import ./units { Day, Money, Price }
import ./vat { VatRate, vat_on }

part specs/charges, theorems/charges, lemmas/charges

// All that an item's charges go by, whichever tenancy they're for. The `payments` are what has been
// settled for its defects, by any tenancy, even a later one.
pub data Basis { item: read Item, rule: Rule, today: Day, vat_rate: VatRate, payments: [Payment] }

// Why a defect is or isn't this tenancy's to pay for. `gone` means that it was no longer there at
// the tenancy's last inspection, and the landlord logged no repair, so the tenant put it right.
pub type Verdict =
  | damage
  | already_settled(by: Text)
  | gone
  | later_double
  | fair_wear
  | already_there
  | cannot_place
  | came_later

// With its VAT, a quote can come to twice the highest price.
pub type Cost = Money where 0 <= it <= 2_000_000

// `asked` is what it would take to put the defect right, or none if nobody has priced that yet.
pub type Line {
  pub readonly defect: Defect,
  pub readonly bracket: Bracket,
  pub readonly verdict: Verdict,
  pub readonly asked: Cost?,
  pub readonly charge: Price,
}
  claim @charge == 0 or @verdict == :damage and @asked is some(asked) and @charge <= asked

pub data Assessment {
  valued_on: Day,
  // Fair wear had put the item beyond repair by that day.
  had_worn_out: Bool,
  // The item's depreciated value, or nothing if it had worn out.
  value: Price,
  // How much of that value went to earlier tenancies' charges, for damage that's still there. It's
  // all of it if the item may already have been beyond repair at move-in.
  written_off: Price,
  // The rate at which VAT was added to the quotes.
  vat_rate: VatRate,
  // There's a line for each of the item's defects, in the same order.
  lines: List<Line>,
}

pub fn Assessment.available(self) -> Money { @value - @written_off }

pub fn Assessment.total(self) -> Money { @lines.sum(line => line.charge) }

// The same value can't be charged for twice. So whatever the `earlier` tenancies were charged for
// damage that's still there comes off what this one can be charged.
pub fn assess(basis: Basis, earlier: [Tenancy], tenancy: Tenancy) -> Assessment {
  spec item = basis.item
  spec day = valuation_day(item, tenancy, basis.today)
  claim result.valued_on == day and result.vat_rate == basis.vat_rate
  claim result.had_worn_out == any wear in item.defects {
    wear.kind.is_wear and wear.remedy == :beyond_repair and item.is_open_on(wear, day)
  }

  claim result.value == if result.had_worn_out { 0 } else { value_on(item, basis.rule, day) }
  claim result.value - result.written_off
    == value_left(basis, tenancy, day, unrepaired_in_tenancies(basis, earlier, day))
  claim result.lines.sum(line => line.charge) == min(
    result.value - result.written_off,
    item.defects.sum(defect => owed(basis, defect, tenancy)),
  )
  claim every i, line in result.lines {
    line.charge == share(basis, tenancy, result.value - result.written_off, i)
      and line.verdict == verdict_on(basis, line.defect, tenancy)
      and line.asked == cost_of(basis, line.defect)
  }

  claim result.lines.size == item.defects.size and has_comparable_words(item)
  claim every i, line in result.lines {
    line.defect == item.defects[i]
      and if line.charge > 0 {
        is_attributed(item, item.defects[i], tenancy)
          and not line.defect.kind.is_wear
          and cost_of(basis, line.defect) is some(cost)
          and line.charge <= cost
      }
  }

  assess_after(basis, tenancy, debits_of(basis, earlier))
}

// The `debits` are those of this item's earlier tenancies.
fn assess_after(basis: Basis, tenancy: Tenancy, debits: [Debit]) -> Assessment {
  Basis { item, rule, today, vat_rate, .. } = basis
  valued_on = valuation_day(item, tenancy, today)
  had_worn_out = has_worn_out(item, valued_on)
  value: Price = if had_worn_out { 0 } else { value_on(item, rule, valued_on) }
  lost = if was_ruined_before(item, tenancy, valued_on) {
    value
  } else {
    value_taken_by(debits, valued_on)
  }

  written_off = min(value, lost)
  lines = charge_lines(basis, tenancy, value - written_off)
  Assessment { valued_on, had_worn_out, value, written_off, vat_rate, lines }
}

// An item is valued on move-out day, or when it was taken out if that was sooner. While a tenancy
// has no end, it's valued today.
pub fn valuation_day(item: Item, tenancy: Tenancy, today: Day) -> Day {
  claim result == min(tenancy.end else today, item.removed else tenancy.end else today)

  move_out = tenancy.end else today
  if item.removed is some(removed) and removed < move_out { removed } else { move_out }
}

// It has to be replaced anyway, so no damage has cost the landlord anything, whichever came first.
fn has_worn_out(item: Item, day: Day) -> Bool {
  item.defects.any(defect => {
    defect.kind.is_wear and defect.remedy == :beyond_repair and item.is_open_on(defect, day)
  })
}

fn was_ruined_before(item: Item, tenancy: Tenancy, day: Day) -> Bool {
  item.defects.any(defect => {
    defect.remedy == :beyond_repair
      and not is_attributed(item, defect, tenancy)
      and item.is_open_on(defect, day)
  })
}

// What an earlier tenancy agreed to for a defect, or else what its draft suggests.
data Debit { defect: Defect, amount: Money } where amount >= 0

// Each of these tenancies' drafts depends on those before it, so they're worked out in turn.
fn debits_of(basis: Basis, tenancies: [Tenancy]) -> List<Debit> {
  // Each tenancy is valued on a day of its own, so this has to hold for any day.
  claim every day: Day {
    unrepaired_in_debits(result, day) == unrepaired_in_tenancies(basis, tenancies, day)
  }

  var debits = List<Debit>()
  for at, tenancy in tenancies {
    added = if tenancy.settlement is none {
      lines = assess_after(basis, tenancy, debits).lines
      lines.map(line => Debit { defect: line.defect, amount: line.charge })
    } else {
      basis.item.defects.map(defect => Debit { defect, amount: tenancy.agreed_for(defect.id) })
    }

    proof one_more_tenancy_adds_up(basis, tenancies, at, debits, added)
    debits.extend(added.filter(debit => debit.amount > 0))
  }

  debits
}

// How much of the item's value these have taken on `day`. A repair gives its defect's part back.
fn value_taken_by(debits: [Debit], day: Day) -> Money {
  claim result == unrepaired_in_debits(debits, day)

  debits.sum(debit => if debit.defect.is_repaired_by(day) { 0 } else { debit.amount })
}

// Charges each defect in turn, for as long as there's any value left to charge against.
fn charge_lines(basis: Basis, tenancy: Tenancy, available: Price) -> List<Line> {
  spec item = basis.item
  claim result.size == item.defects.size and has_comparable_words(item)
  claim every i, line in result {
    line.defect == item.defects[i]
      and line.verdict == verdict_on(basis, item.defects[i], tenancy)
      and line.bracket == bracket_of(item, item.defects[i])
      and line.asked == cost_of(basis, item.defects[i])
      and line.charge <= owed(basis, item.defects[i], tenancy)
  }

  claim every i, line in result { line.charge == share(basis, tenancy, available, i) }

  // The tenancy is let off nothing else: it's charged for all its damage, up to that limit.
  claim result.sum(line => line.charge)
    == min(available, item.defects.sum(defect => owed(basis, defect, tenancy)))

  var lines = List<Line>(), left = available
  for at, defect in basis.item.defects {
    invariant every done in item.defects[..at] { is_later_double(item, done) returns _ }
    invariant lines.sum(line => line.charge) == available - left
    invariant available - left
      == min(available, item.defects[..at].sum(each => owed(basis, each, tenancy)))

    charge = min(owed(basis, defect, tenancy), left)
    left -= charge
    lines.push(Line {
      defect,
      bracket: bracket_of(basis.item, defect),
      verdict: verdict_on(basis, defect, tenancy),
      asked: cost_of(basis, defect),
      charge,
    })
  }

  lines
}

// What the defect would cost the tenancy if the item's value were no limit.
fn owed(basis: Basis, defect: Defect, tenancy: Tenancy) -> Cost {
  spec is_theirs = is_attributed(basis.item, defect, tenancy) and not defect.kind.is_wear
  claim if is_theirs
      and not is_later_double(basis.item, defect)
      and not is_gone(basis.item, defect, tenancy)
      and other_payer(basis.payments, defect, tenancy) is none
      and cost_of(basis, defect) is some(cost) {
    result == cost
  } else {
    result == 0
  }

  if verdict_on(basis, defect, tenancy) == :damage { cost_of(basis, defect) else 0 } else { 0 }
}

pub fn verdict_on(basis: Basis, defect: Defect, tenancy: Tenancy) -> Verdict {
  claim (result == :damage)
    == (is_attributed(basis.item, defect, tenancy)
      and not defect.kind.is_wear
      and not is_later_double(basis.item, defect)
      and not is_gone(basis.item, defect, tenancy)
      and other_payer(basis.payments, defect, tenancy) is none)

  Basis { item, payments, .. } = basis

  // This is asked of every defect, which is how the proofs know `has_comparable_words`.
  is_later = is_later_double(item, defect)
  match bracket_of(item, defect).standing(tenancy) {
    :before => :already_there
    :after => :came_later
    _ if is_later => :later_double
    _ if defect.kind.is_wear => :fair_wear
    :partly_within => :cannot_place
    :within if is_gone(item, defect, tenancy) => :gone
    :within if other_payer(payments, defect, tenancy) is some(tenant) => :already_settled(tenant)
    :within => :damage
  }
}

// Only this tenancy's inspections count, so a mark that comes back later doesn't revive the charge.
fn is_gone(item: Item, defect: Defect, tenancy: Tenancy) -> Bool {
  // It takes a real inspection to let a tenant off, and one that came after the tenancy last saw
  // it.
  claim result == any check in item.checks {
    tenancy.covers(check.date)
      and (every day in defect.seen { day < check.date or not tenancy.covers(day) })
      and if defect.repair is some(repair) { check.date < repair.date }
  }

  item.checks.any(check => {
    was_seen_again = defect.seen.any(day => check.date <= day and tenancy.covers(day))
    tenancy.covers(check.date) and not was_seen_again and not defect.is_repaired_by(check.date)
  })
}

// A repair's real cost takes the place of any quote. Only a quote is before VAT.
fn cost_of(basis: Basis, defect: Defect) -> Cost? {
  claim (result is none) == (defect.repair is none and defect.remedy == :unpriced)
  claim if defect.repair is some(repair) {
    result == repair.cost
  } else {
    (if defect.remedy is :quoted(price) { result == price + vat_on(price, basis.vat_rate) })
      and if defect.remedy == :beyond_repair { result == basis.item.cost }
  }

  if defect.repair is some(repair) { return repair.cost }
  match defect.remedy {
    :unpriced => none
    :quoted(price) => price + vat_on(price, basis.vat_rate)
    :beyond_repair => basis.item.cost
  }
}
