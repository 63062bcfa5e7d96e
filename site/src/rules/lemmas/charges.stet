// Facts about sums that charges.stet's proofs need. None of them is a rule in itself.
part of charges

proof fn shares_add_up(lines: [Line], item: Item, tenancy: Tenancy, available: Money, day: Day) {
  require lines.size == item.defects.size
  require every i, line in lines {
    line.defect == item.defects[i] and line.charge == share(item, tenancy, available, i)
  }

  claim unrepaired(lines, day) == unrepaired_shares(item, tenancy, available, day)
}

proof fn shares_fit(item: Item, tenancy: Tenancy, available: Money, day: Day, count: Int) {
  require 0 <= available and 0 <= count <= item.defects.size
  claim range_list(0, count).sum(at => if item.defects[at].is_repaired_by(day) {
    0
  } else {
    share(item, tenancy, available, at)
  }) <= min(available, item.defects[..count].sum(each => owed(item, each, tenancy)))

  if count > 0 { shares_fit(item, tenancy, available, day, count - 1) }
}

proof fn repairs_only_lower_it(
  item: Item,
  rule: Rule,
  tenancies: [Tenancy],
  day: Day,
  other: Day,
  today: Day,
) {
  require has_had_its_repairs(item, day)
  claim paid_for(item, rule, tenancies, day, today) <= paid_for(item, rule, tenancies, other, today)

  if tenancies.last() is some(last) {
    (earlier, move_out) = (tenancies[..tenancies.size - 1], valuation_day(item, last, today))
    available =
      value_left(item, rule, last, move_out, paid_for(item, rule, earlier, move_out, today))
    repairs_only_lower_it(item, rule, earlier, day, other, today)
    prove unrepaired_shares(item, last, available, day)
      <= unrepaired_shares(item, last, available, other)
  }
}
