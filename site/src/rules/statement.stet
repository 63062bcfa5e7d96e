// The move-out comparison for one tenancy.
import ./bracket { is_attributed, one_tenancy_at_most }
import ./charges { Assessment, Basis, Line, assess, valuation_day, verdict_on }
import ./defect { Defect }
import ./fitting { Fitting, title_of }
import ./home { Home }
import ./item { Item }
import ./payment { Payment, has_paid_for, payments_for }
import ./policy { Category, Policy, is_depreciated, value_on }
import ./tenancy { Tenancy }
import ./units { Day, Id, Money, Price }
import ./vat { VatRate, is_vat }

part specs/statement, theorems/statement, lemmas/statement

// One item, and where it was.
pub data Placed { fitting_id: Id, room: Text, name: Text, category: Category, item: Item }

pub fn Placed.title(self) -> Text { title_of(@room, @name) }

pub data Entry { placed: Placed, assessment: Assessment }

// A defect, as one tenancy's comparison lists it.
pub data Finding { key id: Id, entry: Entry, line: Line }

// What a charged defect is suggested at, or none if it needs a quote first.
pub fn Finding.suggestion(self) -> Price? {
  if @line.asked is none and not @entry.assessment.had_worn_out { none } else { @line.charge }
}

// How much of the item's value has gone on other damage, in this tenancy or before it.
pub fn Finding.other_charges(self) -> Money {
  @entry.assessment.written_off + @entry.assessment.total() - @line.charge
}

pub data Statement {
  tenancy: Tenancy,
  // The two visits that are compared. They're the first and the last within the tenancy.
  opening: Day?,
  closing: Day?,
  entries: List<Entry>,
}

pub fn Statement.total(self) -> Money {
  claim result == @entries.sum(entry => entry.assessment.lines.sum(line => line.charge))

  @entries.sum(entry => entry.assessment.total())
}

fn was_let_with(item: Item, tenancy: Tenancy) -> Bool {
  // So no damage goes uncharged because its item was left off the comparison.
  claim every defect in item.defects {
    if is_attributed(item, defect, tenancy) { result }
  }

  came_too_late = tenancy.end is some(end) and end <= item.fitted
  went_too_soon = item.removed is some(removed) and removed <= tenancy.start
  item.checks.any(check => tenancy.covers(check.date)) or not (came_too_late or went_too_soon)
}

fn place(item: Item, fitting: Fitting) -> Placed {
  Placed {
    fitting_id: fitting.id,
    room: fitting.room,
    name: fitting.name,
    category: fitting.category,
    item,
  }
}

// Every item that the home had during a tenancy, once each.
pub fn items_let(home: Home, tenancy: Tenancy) -> List<Placed> {
  claim result.map(placed => placed.item)
    == all_items(home).filter(item => was_let_with(item, tenancy))
  claim every placed in result {
    any fitting in home.fittings {
      fitting.items.has(placed.item)
        and (placed.fitting_id, placed.category) == (fitting.id, fitting.category)
        and (placed.room, placed.name) == (fitting.room, fitting.name)
    }
  }

  all = home.fittings.flat_map(fitting => fitting.items.map(item => place(item, fitting)))
  proof placing_keeps_items(home.fittings)
  proof filtering_keeps_items(all, tenancy)
  all.filter(placed => was_let_with(placed.item, tenancy))
}

// Drafts the comparison for the tenancy at `position` among the home's.
pub fn draft(home: Home, position: Size, policy: Policy, today: Day) -> Statement {
  require position < home.tenancies.all.size
  claim result.tenancy == home.tenancies.all[position]
  claim result.entries.map(entry => entry.placed) == items_let(home, result.tenancy)
  claim every entry in result.entries { is_fair(entry, result.tenancy, policy, today) }
  claim every entry in result.entries { is_within_value(entry, result.tenancy, policy, today) }

  // Each item is assessed by its own category's rule, after all the tenancies that came before.
  claim every entry in result.entries {
    (item, rule) = (entry.placed.item, policy.rule(entry.placed.category))
    payments = payments_for(item, home.tenancies.all)
    basis = Basis { item, rule, today, vat_rate: policy.vat_rate, payments }
    entry.assessment == assess(basis, home.tenancies.all[..position], result.tenancy)
  }

  (earlier, tenancy) = (home.tenancies.all[..position], home.tenancies.all[position])
  entries = items_let(home, tenancy).map(placed => {
    rule = policy.rule(placed.category)
    payments = payments_for(placed.item, home.tenancies.all)
    basis = Basis { item: placed.item, rule, today, vat_rate: policy.vat_rate, payments }
    Entry { placed, assessment: assess(basis, earlier, tenancy) }
  })

  days = home.visits.map(visit => visit.date).filter(day => tenancy.covers(day))
  opening = days.filter(day => day != tenancy.end).min()
  closing = days.filter(day => day != opening).max()
  Statement { tenancy, opening, closing, entries }
}

// This leaves out defects that came after the tenancy, and those that had gone before it.
pub fn Statement.findings(self) -> List<Finding> {
  claim every finding in result {
    finding.id == finding.line.defect.id
      and @entries.has(finding.entry)
      and finding.entry.assessment.lines.has(finding.line)
  }

  // No line is listed twice, and none that's damage is left out.
  claim every id: Id {
    result.count(finding => finding.id == id)
      <= @entries.sum(entry => entry.assessment.lines.count(line => line.defect.id == id))
  }

  claim every entry in @entries {
    every line in entry.assessment.lines {
      if line.verdict is not (:came_later | :already_there) {
        result.has(Finding { id: line.defect.id, entry, line })
      }
    }
  }

  claim result.sum(finding => finding.line.charge)
    == @entries.sum(entry => entry.assessment.lines.sum(line => line.charge))

  @entries.flat_map(entry => {
    entry.assessment.lines
      .filter(line => concerns(line, entry.placed.item, @tenancy))
      .map(line => Finding { id: line.defect.id, entry, line })
  })
}

// The page prints these above the total, which is what they add up to.
pub fn Statement.charged(self) -> List<Finding> {
  claim result.sum(finding => finding.line.charge) == @total()

  @findings().filter(finding => finding.line.verdict == :damage)
}

pub fn Statement.uncharged(self) -> List<Finding> {
  claim is_permutation(@charged() + result, @findings())
  claim every finding in result { finding.line.charge == 0 }

  @findings().filter(finding => finding.line.verdict != :damage)
}

fn concerns(line: Line, item: Item, tenancy: Tenancy) -> Bool {
  match line.verdict {
    :came_later => false
    :already_there => item.is_open_on(line.defect, tenancy.start)
      or line.defect.seen.any(day => tenancy.covers(day))
    else => true
  }
}
