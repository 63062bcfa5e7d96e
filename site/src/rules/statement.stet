// The move-out comparison for one tenancy.
import ./bracket { is_attributed, one_tenancy_at_most }
import ./charges { Assessment, Line, assess, valuation_day, verdict_on }
import ./defect { Defect }
import ./fitting { Fitting }
import ./home { Home }
import ./item { Item }
import ./payment { Payment, has_paid_for, payments_for }
import ./policy { Category, Policy, is_depreciated, value_on }
import ./tenancy { Tenancy }
import ./units { Day, Id, Money, Price }
import ./vat { VatRate, is_vat }

part lemmas/statement

// One item, and where it was.
pub data Placed { fitting_id: Id, room: Text, name: Text, category: Category, item: Item }

pub fn Placed.title(self) -> Text { "{@room} · {@name}" }

pub data Entry { placed: Placed, assessment: Assessment }

pub data Statement {
  tenancy: Tenancy,
  // The two visits that are compared. They're the first and the last within the tenancy.
  opening: Day?,
  closing: Day?,
  entries: List<Entry>,
}

pub fn Statement.total(self) -> Money {
  claim result == @entries.sum(entry => entry.assessment.lines.sum(line => line.charge))

  @entries.sum(entry => entry.assessment.total())
}

fn was_let_with(item: Item, tenancy: Tenancy) -> Bool {
  // So no damage goes uncharged because its item was left off the comparison.
  claim every defect in item.defects {
    if is_attributed(item, defect, tenancy) { result }
  }

  came_too_late = tenancy.end is some(end) and end <= item.fitted
  went_too_soon = item.removed is some(removed) and removed <= tenancy.start
  item.checks.any(check => tenancy.covers(check.date)) or not (came_too_late or went_too_soon)
}

fn place(item: Item, fitting: Fitting) -> Placed {
  Placed {
    fitting_id: fitting.id,
    room: fitting.room,
    name: fitting.name,
    category: fitting.category,
    item,
  }
}

spec fn all_items(home: Home) -> [Item] { home.fittings.flat_map(fitting => fitting.items) }

// Every item that the home had during a tenancy, once each.
pub fn items_let(home: Home, tenancy: Tenancy) -> List<Placed> {
  claim result.map(placed => placed.item)
    == all_items(home).filter(item => was_let_with(item, tenancy))
  claim every placed in result {
    any fitting in home.fittings {
      fitting.items.has(placed.item)
        and (placed.fitting_id, placed.category) == (fitting.id, fitting.category)
        and (placed.room, placed.name) == (fitting.room, fitting.name)
    }
  }

  all = home.fittings.flat_map(fitting => fitting.items.map(item => place(item, fitting)))
  proof placing_keeps_items(home.fittings)
  proof filtering_keeps_items(all, tenancy)
  all.filter(placed => was_let_with(placed.item, tenancy))
}

// Drafts the comparison for the tenancy at `position` among the home's.
pub fn draft(home: Home, position: Size, policy: Policy, today: Day) -> Statement {
  require position < home.tenancies.all.size
  claim result.tenancy == home.tenancies.all[position]
  claim result.entries.map(entry => entry.placed) == items_let(home, result.tenancy)
  claim every entry in result.entries { is_fair(entry, result.tenancy, policy, today) }
  claim every entry in result.entries { is_within_value(entry, result.tenancy, policy, today) }

  // Each item is assessed by its own category's rule, after all the tenancies that came before.
  claim every entry in result.entries {
    (rule, earlier) = (policy.rule(entry.placed.category), home.tenancies.all[..position])
    payments = payments_for(entry.placed.item, home.tenancies.all)
    entry.assessment
      == assess(entry.placed.item, rule, earlier, result.tenancy, today, policy.vat_rate, payments)
  }

  (earlier, tenancy) = (home.tenancies.all[..position], home.tenancies.all[position])
  entries = items_let(home, tenancy).map(placed => {
    rule = policy.rule(placed.category)
    payments = payments_for(placed.item, home.tenancies.all)
    Entry {
      placed,
      assessment: assess(placed.item, rule, earlier, tenancy, today, policy.vat_rate, payments),
    }
  })

  days = home.visits.map(visit => visit.date).filter(day => tenancy.covers(day))
  opening = days.filter(day => day != tenancy.end).min()
  closing = days.filter(day => day != opening).max()
  Statement { tenancy, opening, closing, entries }
}

// An item's charges add up to no more than it was worth. Each of its defects has one line, and is
// only charged for if it's damage that's attributed to this tenancy.
spec fn is_fair(entry: Entry, tenancy: Tenancy, policy: Policy, today: Day) -> Bool {
  (item, lines) = (entry.placed.item, entry.assessment.lines)
  worth = value_on(item, policy.rule(entry.placed.category), valuation_day(item, tenancy, today))
  lines.sum(line => line.charge) <= worth
    and lines.size == item.defects.size
    and every i, line in lines {
      line.defect == item.defects[i]
        and if line.charge > 0 {
          is_attributed(item, line.defect, tenancy) and not line.defect.kind.is_wear
        }
    }
}

// The limit again, straight from the dates and the agency's rule. The value that's printed is what
// depreciation leaves on move-out day, or when the item was taken out if that was sooner, unless it
// had worn out.
spec fn is_within_value(entry: Entry, tenancy: Tenancy, policy: Policy, today: Day) -> Bool {
  (item, assessment) = (entry.placed.item, entry.assessment)
  day = min(tenancy.end else today, item.removed else tenancy.end else today)
  age = day.day_number() - item.fitted.day_number()
  assessment.valued_on == day
    and (if assessment.had_worn_out {
      assessment.value == 0
    } else {
      is_depreciated(assessment.value, item.cost, policy.rule(entry.placed.category), age)
    })
    and assessment.lines.sum(line => line.charge) <= assessment.value - assessment.written_off
}

// No defect is charged to two tenancies, even if the agency's rules change between the two drafts.
pub proof fn never_charged_twice(
  home: Home,
  first: Size,
  second: Size,
  policies: (Policy, Policy),
  days: (Day, Day),
) {
  require first < second < home.tenancies.all.size
  claim every a in draft(home, first, policies.0, days.0).entries {
    every b in draft(home, second, policies.1, days.1).entries {
      if a.placed.item == b.placed.item {
        every i in 0..a.placed.item.defects.size {
          a.assessment.lines[i].charge == 0 or b.assessment.lines[i].charge == 0
        }
      }
    }
  }
}

// What one tenancy has paid for is never suggested to another, under any entry, wherever its window
// now lies.
pub proof fn paid_is_never_suggested(
  home: Home,
  position: Size,
  policy: Policy,
  today: Day,
  payer: Tenancy,
) {
  require position < home.tenancies.all.size
  require home.tenancies.all.has(payer) and payer.id != home.tenancies.all[position].id
  claim every finding in draft(home, position, policy, today).findings() {
    if has_paid_for(payer, finding.entry.placed.item, finding.line.defect) {
      finding.line.verdict != :damage and finding.line.charge == 0
    }
  }

  statement = draft(home, position, policy, today)
  prove every entry in statement.entries {
    every line in entry.assessment.lines {
      if has_paid_for(payer, entry.placed.item, line.defect) { line.verdict != :damage }
    }
  } by {
    payments = payments_for(entry.placed.item, home.tenancies.all)
    prove entry.placed.item.defects.has(line.defect)
    prove line.verdict == verdict_on(entry.placed.item, line.defect, statement.tenancy, payments)
    prove if has_paid_for(payer, entry.placed.item, line.defect) {
      payments.has(Payment {
        defect_id: line.defect.id,
        tenancy_id: payer.id,
        tenant: payer.tenant,
      })
    }
  }
}

// No two of a home's defects have the same id.
spec fn has_distinct_defects(home: Home) -> Bool {
  every id: Id { all_items(home).sum(item => times_logged(item, id)) <= 1 }
}

spec fn times_logged(item: Item, id: Id) -> Int { item.defects.count(defect => defect.id == id) }

// Each charge that the page prints is for damage in this home's log that's attributed to the
// tenancy.
pub proof fn charges_are_attributed(home: Home, position: Size, policy: Policy, today: Day) {
  require position < home.tenancies.all.size
  claim every finding in draft(home, position, policy, today).findings() {
    (item, defect) = (finding.entry.placed.item, finding.line.defect)
    all_items(home).has(item)
      and item.defects.has(defect)
      and finding.id == defect.id
      and if finding.line.charge > 0 {
        is_attributed(item, defect, home.tenancies.all[position]) and not defect.kind.is_wear
      }
  }
}

// VAT is added to each quote once, at the agency's rate, and to no other price.
pub proof fn only_quotes_have_vat(home: Home, position: Size, policy: Policy, today: Day) {
  require position < home.tenancies.all.size
  claim every finding in draft(home, position, policy, today).findings() {
    finding.entry.assessment.vat_rate == policy.vat_rate
      and is_priced(finding.line, finding.entry.placed.item, policy.vat_rate)
  }

  // No tenant pays more than a repair really cost, or more than a quote while there's no VAT.
  claim every finding in draft(home, position, policy, today).findings() {
    (defect, charge) = (finding.line.defect, finding.line.charge)
    (if defect.repair is some(repair) { charge <= repair.cost })
      and if defect.repair is none and defect.remedy is :quoted(quote) and policy.vat_rate == 0 {
        charge <= quote
      }
  }
}

spec fn is_priced(line: Line, item: Item, vat_rate: VatRate) -> Bool {
  match (line.defect.repair, line.defect.remedy) {
    (some(repair), _) => line.asked == repair.cost
    (none, :quoted(quote)) => line.asked is some(asked) and is_vat(asked - quote, quote, vat_rate)
    (none, :beyond_repair) => line.asked == item.cost
    (none, :unpriced) => line.asked is none
  }
}

// No defect is printed twice on one comparison, or as a charge on two.
pub proof fn never_listed_twice(home: Home, position: Size, policy: Policy, today: Day, id: Id) {
  require position < home.tenancies.all.size and has_distinct_defects(home)
  claim draft(home, position, policy, today).findings().count(finding => finding.id == id) <= 1

  statement = draft(home, position, policy, today)
  items = statement.entries.map(entry => entry.placed.item)
  prove items == items_let(home, statement.tenancy).map(placed => placed.item)
  prove every entry in statement.entries {
    entry.assessment.lines.count(line => line.defect.id == id)
      == times_logged(entry.placed.item, id)
  } by {
    a_line_for_each_defect(entry.assessment.lines, entry.placed.item.defects, id)
  }

  lines_of_entries(statement.entries, id)
  let_items_are_fewer(all_items(home), statement.tenancy, id)
}

pub proof fn never_printed_as_two_charges(
  home: Home,
  first: Size,
  second: Size,
  policies: (Policy, Policy),
  days: (Day, Day),
) {
  require first < second < home.tenancies.all.size and has_distinct_defects(home)
  claim every a in draft(home, first, policies.0, days.0).findings() {
    every b in draft(home, second, policies.1, days.1).findings() {
      a.id != b.id or a.line.charge == 0 or b.line.charge == 0
    }
  }

  (earlier, later) = (home.tenancies.all[first], home.tenancies.all[second])
  charges_are_attributed(home, first, policies.0, days.0)
  charges_are_attributed(home, second, policies.1, days.1)
  prove every a in draft(home, first, policies.0, days.0).findings() {
    every b in draft(home, second, policies.1, days.1).findings() {
      if a.id == b.id and a.line.charge > 0 { b.line.charge == 0 }
    }
  } by {
    one_id_one_defect(
      all_items(home),
      a.entry.placed.item,
      b.entry.placed.item,
      a.line.defect,
      b.line.defect,
    )
    one_tenancy_at_most(a.entry.placed.item, a.line.defect, earlier, later)
  }
}

// A defect, as one tenancy's comparison lists it.
pub data Finding { key id: Id, entry: Entry, line: Line }

// What a charged defect is suggested at, or none if it needs a quote first.
pub fn Finding.suggestion(self) -> Price? {
  if @line.asked is none and not @entry.assessment.had_worn_out { none } else { @line.charge }
}

// How much of the item's value has gone on other damage, in this tenancy or before it.
pub fn Finding.other_charges(self) -> Money {
  @entry.assessment.written_off + @entry.assessment.total() - @line.charge
}

// This leaves out defects that came after the tenancy, and those that had gone before it.
pub fn Statement.findings(self) -> List<Finding> {
  claim every finding in result {
    finding.id == finding.line.defect.id
      and @entries.has(finding.entry)
      and finding.entry.assessment.lines.has(finding.line)
  }

  // No line is listed twice, and none that's damage is left out.
  claim every id: Id {
    result.count(finding => finding.id == id)
      <= @entries.sum(entry => entry.assessment.lines.count(line => line.defect.id == id))
  }

  claim every entry in @entries {
    every line in entry.assessment.lines {
      if line.verdict is not (:came_later | :already_there) {
        result.has(Finding { id: line.defect.id, entry, line })
      }
    }
  }

  claim result.sum(finding => finding.line.charge)
    == @entries.sum(entry => entry.assessment.lines.sum(line => line.charge))

  @entries.flat_map(entry => {
    entry.assessment.lines
      .filter(line => concerns(line, entry.placed.item, @tenancy))
      .map(line => Finding { id: line.defect.id, entry, line })
  })
}

// The page prints these above the total, which is what they add up to.
pub fn Statement.charged(self) -> List<Finding> {
  claim result.sum(finding => finding.line.charge) == @total()

  @findings().filter(finding => finding.line.verdict == :damage)
}

pub fn Statement.uncharged(self) -> List<Finding> {
  claim is_permutation(@charged() + result, @findings())
  claim every finding in result { finding.line.charge == 0 }

  @findings().filter(finding => finding.line.verdict != :damage)
}

fn concerns(line: Line, item: Item, tenancy: Tenancy) -> Bool {
  match line.verdict {
    :came_later => false
    :already_there => item.is_open_on(line.defect, tenancy.start)
      or line.defect.seen.any(day => tenancy.covers(day))
    else => true
  }
}
