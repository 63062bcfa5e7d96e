// The move-out comparison for one tenancy.
import ./bracket { is_attributed }
import ./charges { Assessment, Line, assess, valuation_day }
import ./fitting { Fitting }
import ./home { Home }
import ./item { Item }
import ./policy { Category, Policy, value_on }
import ./tenancy { Tenancy }
import ./units { Day, Id, Money }

// One item, and where it was.
pub data Placed { fitting_id: Id, room: Text, name: Text, category: Category, item: Item }

pub data Entry { placed: Placed, assessment: Assessment }

pub data Statement {
  tenancy: Tenancy,
  // The two visits that are compared. They're the first and the last within the tenancy.
  opening: Day?,
  closing: Day?,
  entries: List<Entry>,
}

pub fn Statement.total(self) -> Money { @entries.sum(entry => entry.assessment.total()) }

fn was_let_with(item: Item, tenancy: Tenancy) -> Bool {
  came_too_late = tenancy.end is some(end) and end <= item.fitted
  went_too_soon = item.removed is some(removed) and removed <= tenancy.start
  item.checks.any(check => tenancy.covers(check.date)) or not (came_too_late or went_too_soon)
}

fn place(item: Item, fitting: Fitting) -> Placed {
  Placed {
    fitting_id: fitting.id,
    room: fitting.room,
    name: fitting.name,
    category: fitting.category,
    item,
  }
}

// Every item that the home had during a tenancy, once each.
pub fn items_let(home: Home, tenancy: Tenancy) -> List<Placed> {
  home.fittings
    .flat_map(fitting => fitting.items.map(item => place(item, fitting)))
    .filter(placed => was_let_with(placed.item, tenancy))
}

// Drafts the comparison for the tenancy at `position` among the home's.
pub fn draft(home: Home, position: Size, policy: Policy, today: Day) -> Statement {
  require position < home.tenancies.all.size
  claim result.tenancy == home.tenancies.all[position]
  claim result.entries.map(entry => entry.placed) == items_let(home, result.tenancy)
  claim every entry in result.entries { is_fair(entry, result.tenancy, policy, today) }

  (earlier, tenancy) = (home.tenancies.all[..position], home.tenancies.all[position])
  entries = items_let(home, tenancy).map(placed => {
    rule = policy.rule(placed.category)
    Entry { placed, assessment: assess(placed.item, rule, earlier, tenancy, today) }
  })

  days = home.visits.map(visit => visit.date).filter(day => tenancy.covers(day))
  opening = days.filter(day => day != tenancy.end).min()
  closing = days.filter(day => day != opening).max()
  Statement { tenancy, opening, closing, entries }
}

// An item's charges add up to no more than it was worth. Each of its defects has one line, and is
// only charged for if it's damage that's attributed to this tenancy.
spec fn is_fair(entry: Entry, tenancy: Tenancy, policy: Policy, today: Day) -> Bool {
  (item, lines) = (entry.placed.item, entry.assessment.lines)
  worth = value_on(item, policy.rule(entry.placed.category), valuation_day(item, tenancy, today))
  lines.sum(line => line.charge) <= worth
    and lines.size == item.defects.size
    and every i, line in lines {
      line.defect == item.defects[i]
        and if line.charge > 0 {
          is_attributed(item, line.defect, tenancy) and not line.defect.kind.is_wear
        }
    }
}

// No defect is charged to two tenancies, even if the agency's rules change between the two drafts.
pub proof fn never_charged_twice(
  home: Home,
  first: Size,
  second: Size,
  policies: (Policy, Policy),
  days: (Day, Day),
) {
  require first < second < home.tenancies.all.size
  claim every a in draft(home, first, policies.0, days.0).entries {
    every b in draft(home, second, policies.1, days.1).entries {
      if a.placed.item == b.placed.item {
        every i in 0..a.placed.item.defects.size {
          a.assessment.lines[i].charge == 0 or b.assessment.lines[i].charge == 0
        }
      }
    }
  }
}

// A defect, as one tenancy's comparison lists it.
pub data Finding { key id: Id, entry: Entry, line: Line }

// This leaves out defects that came after the tenancy, and those that had gone before it.
pub fn Statement.findings(self) -> List<Finding> {
  @entries.flat_map(entry => {
    entry.assessment.lines
      .filter(line => concerns(line, entry.placed.item, @tenancy))
      .map(line => Finding { id: line.defect.id, entry, line })
  })
}

fn concerns(line: Line, item: Item, tenancy: Tenancy) -> Bool {
  match line.verdict {
    :came_later => false
    :already_there => item.is_open_on(line.defect, tenancy.start)
      or line.defect.seen.any(day => tenancy.covers(day))
    else => true
  }
}
