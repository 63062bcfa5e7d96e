// The definitions that the claims about charges are written in. None of them runs, and they stay
// apart from the code that they check, however alike the two look.
part of charges

// What the defect at this position is charged: its price, or what those before it have left.
spec fn share(basis: Basis, tenancy: Tenancy, available: Money, at: Int) -> Money {
  defect = basis.item.defects.get(at) else return 0
  taken = basis.item.defects[..at].sum(each => owed(basis, each, tenancy))
  min(owed(basis, defect, tenancy), max(0, available - taken))
}

// What's left of an item's value on `day` for a tenancy to be charged against.
spec fn value_left(basis: Basis, tenancy: Tenancy, day: Day, charged: Money) -> Money {
  if has_worn_out(basis.item, day) or was_ruined_before(basis.item, tenancy, day) { return 0 }
  max(0, value_on(basis.item, basis.rule, day) - charged)
}

// An inspection during the tenancy came before every sighting of the defect.
spec fn was_found_without(item: Item, defect: Defect, tenancy: Tenancy) -> Bool {
  any check in item.checks {
    tenancy.covers(check.date) and every seen in defect.seen { check.date < seen }
  }
}

// `mended` was repaired, and then an inspection found neither it nor the entry that came `next`.
spec fn was_found_clear_between(item: Item, mended: Defect, next: Defect) -> Bool {
  mended.repair is some(repair) and any check in item.checks {
    repair.date <= check.date
      and not mended.seen.has(check.date)
      and every day in next.seen { check.date < day }
  }
}

spec fn are_settled_within_limits(basis: Basis, tenancies: [Tenancy], day: Day) -> Bool {
  last = tenancies.last() else return true
  earlier = tenancies[..tenancies.size - 1]
  move_out = valuation_day(basis.item, last, basis.today)
  charged = unrepaired_in_tenancies(basis, earlier, move_out)
  are_settled_within_limits(basis, earlier, day)
    and (last.settlement is none
      or unrepaired_in_settlement(basis.item, last, day)
        <= value_left(basis, last, move_out, charged))
}

spec fn has_had_its_repairs(item: Item, day: Day) -> Bool {
  every defect in item.defects { defect.repair is none or defect.is_repaired_by(day) }
}

// Each `unrepaired_in_` function adds up the charges for damage that still hadn't been repaired on
// `day`. They differ only in where they find those charges.

// A settled tenancy counts at what it agreed, and any other at its draft.
spec fn unrepaired_in_tenancies(basis: Basis, tenancies: [Tenancy], day: Day) -> Money {
  last = tenancies.last() else return 0
  earlier = tenancies[..tenancies.size - 1]
  if last.settlement is not none {
    return unrepaired_in_tenancies(basis, earlier, day)
      + unrepaired_in_settlement(basis.item, last, day)
  }

  move_out = valuation_day(basis.item, last, basis.today)
  available = value_left(basis, last, move_out, unrepaired_in_tenancies(basis, earlier, move_out))
  unrepaired_in_tenancies(basis, earlier, day) + unrepaired_in_draft(basis, last, available, day)
}

spec fn unrepaired_in_settlement(item: Item, tenancy: Tenancy, day: Day) -> Money {
  item.defects.sum(defect => if defect.is_repaired_by(day) {
    0
  } else {
    tenancy.agreed_for(defect.id)
  })
}

// This goes by what the draft should charge, given the value that's `available` to it.
spec fn unrepaired_in_draft(basis: Basis, tenancy: Tenancy, available: Money, day: Day) -> Money {
  range_list(0, basis.item.defects.size).sum(at => if basis.item.defects[at].is_repaired_by(day) {
    0
  } else {
    share(basis, tenancy, available, at)
  })
}

// This goes by what an assessment does charge.
spec fn unrepaired_in_lines(lines: [Line], day: Day) -> Money {
  lines.sum(line => if line.defect.repair is some(repair) and repair.date <= day {
    0
  } else {
    line.charge
  })
}

spec fn unrepaired_in_debits(debits: [Debit], day: Day) -> Money {
  debits.sum(debit => if debit.defect.repair is some(repair) and repair.date <= day {
    0
  } else {
    debit.amount
  })
}
