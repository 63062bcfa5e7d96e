// The definitions that the claims about charges are written in. None of them runs, and they stay
// apart from the code that they check, however alike the two look.
part of charges

// What the defect at this position is charged: its price, or what those before it have left.
spec fn share(basis: Basis, tenancy: Tenancy, available: Money, at: Int) -> Money {
  defect = basis.item.defects.get(at) else return 0
  taken = basis.item.defects[..at].sum(each => owed(basis, each, tenancy))
  min(owed(basis, defect, tenancy), max(0, available - taken))
}

// What's left of an item's value on `day` for a tenancy to be charged against.
spec fn value_left(basis: Basis, tenancy: Tenancy, day: Day, paid: Money) -> Money {
  if has_worn_out(basis.item, day) or was_ruined_before(basis.item, tenancy, day) { return 0 }
  max(0, value_on(basis.item, basis.rule, day) - paid)
}

// What these tenancies were charged for damage that still hadn't been repaired on `day`. For one
// that's settled, that's what was agreed.
spec fn paid_for(basis: Basis, tenancies: [Tenancy], day: Day) -> Money {
  last = tenancies.last() else return 0
  (earlier, move_out) =
    (tenancies[..tenancies.size - 1], valuation_day(basis.item, last, basis.today))
  if last.settlement is not none {
    return paid_for(basis, earlier, day) + unrepaired_agreed(basis.item, last, day)
  }

  available = value_left(basis, last, move_out, paid_for(basis, earlier, move_out))
  paid_for(basis, earlier, day) + unrepaired_shares(basis, last, available, day)
}

spec fn unrepaired_agreed(item: Item, tenancy: Tenancy, day: Day) -> Money {
  item.defects.sum(defect => if defect.is_repaired_by(day) {
    0
  } else {
    tenancy.agreed_for(defect.id)
  })
}

spec fn unrepaired_shares(basis: Basis, tenancy: Tenancy, available: Money, day: Day) -> Money {
  range_list(0, basis.item.defects.size).sum(at => if basis.item.defects[at].is_repaired_by(day) {
    0
  } else {
    share(basis, tenancy, available, at)
  })
}

spec fn unrepaired(lines: [Line], day: Day) -> Money {
  lines.sum(line => if line.defect.repair is some(repair) and repair.date <= day {
    0
  } else {
    line.charge
  })
}

spec fn outstanding(charged: [Debit], day: Day) -> Money {
  charged.sum(debit => if debit.defect.repair is some(repair) and repair.date <= day {
    0
  } else {
    debit.amount
  })
}

// An inspection during the tenancy came before every sighting of the defect.
spec fn was_found_without(item: Item, defect: Defect, tenancy: Tenancy) -> Bool {
  any check in item.checks {
    tenancy.covers(check.date) and every seen in defect.seen { check.date < seen }
  }
}

// `mended` was repaired, and then an inspection found neither it nor the entry that came `next`.
spec fn was_found_clear_between(item: Item, mended: Defect, next: Defect) -> Bool {
  mended.repair is some(repair) and any check in item.checks {
    repair.date <= check.date
      and not mended.seen.has(check.date)
      and every day in next.seen { check.date < day }
  }
}

spec fn are_settled_within_limits(basis: Basis, tenancies: [Tenancy], day: Day) -> Bool {
  last = tenancies.last() else return true
  (earlier, move_out) =
    (tenancies[..tenancies.size - 1], valuation_day(basis.item, last, basis.today))
  paid = paid_for(basis, earlier, move_out)
  are_settled_within_limits(basis, earlier, day)
    and (last.settlement is none
      or unrepaired_agreed(basis.item, last, day) <= value_left(basis, last, move_out, paid))
}

spec fn has_had_its_repairs(item: Item, day: Day) -> Bool {
  every defect in item.defects { defect.repair is none or defect.is_repaired_by(day) }
}
