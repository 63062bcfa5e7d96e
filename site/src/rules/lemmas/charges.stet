// Facts about sums that charges.stet's proofs need. None of them is a rule in itself.
part of charges

// Comparing descriptions could run out of memory, so inside a sum a proof has to be told that it
// doesn't. An assessment that has returned shows that.
spec fn has_comparable_words(item: Item) -> Bool {
  every defect in item.defects { item.is_second_entry(defect) returns _ }
}

proof fn shares_add_up(lines: [Line], item: Item, tenancy: Tenancy, available: Money, day: Day) {
  require lines.size == item.defects.size and has_comparable_words(item)
  require every i, line in lines {
    line.defect == item.defects[i] and line.charge == share(item, tenancy, available, i)
  }

  claim unrepaired(lines, day) == unrepaired_shares(item, tenancy, available, day)
}

proof fn shares_fit(item: Item, tenancy: Tenancy, available: Money, day: Day, count: Int) {
  require 0 <= available and 0 <= count <= item.defects.size
  claim range_list(0, count).sum(at => if item.defects[at].is_repaired_by(day) {
    0
  } else {
    share(item, tenancy, available, at)
  }) <= min(available, item.defects[..count].sum(each => owed(item, each, tenancy)))

  if count > 0 { shares_fit(item, tenancy, available, day, count - 1) }
}

proof fn repairs_only_lower_it(
  item: Item,
  rule: Rule,
  tenancies: [Tenancy],
  day: Day,
  other: Day,
  today: Day,
) {
  require has_had_its_repairs(item, day)
  claim paid_for(item, rule, tenancies, day, today) <= paid_for(item, rule, tenancies, other, today)

  if tenancies.last() is some(last) {
    (earlier, move_out) = (tenancies[..tenancies.size - 1], valuation_day(item, last, today))
    available =
      value_left(item, rule, last, move_out, paid_for(item, rule, earlier, move_out, today))
    repairs_only_lower_it(item, rule, earlier, day, other, today)
    prove unrepaired_shares(item, last, available, day)
      <= unrepaired_shares(item, last, available, other)
  }
}

// This is one turn of the loop in `assess`, where `lines` are those of the tenancy at `at`.
proof fn one_more_is_paid_for(
  item: Item,
  rule: Rule,
  tenancies: [Tenancy],
  at: Int,
  charged: [Line],
  lines: [Line],
  today: Day,
) {
  require 0 <= at < tenancies.size
    and lines.size == item.defects.size
    and has_comparable_words(item)

  spec move_out = valuation_day(item, tenancies[at], today)
  spec available = value_left(item, rule, tenancies[at], move_out, unrepaired(charged, move_out))

  require every i, line in lines {
    line.defect == item.defects[i] and line.charge == share(item, tenancies[at], available, i)
  }

  require every day: Day {
    unrepaired(charged, day) == paid_for(item, rule, tenancies[..at], day, today)
  }

  claim every day: Day {
    unrepaired(charged + lines.filter(line => line.charge > 0), day)
      == paid_for(item, rule, tenancies[..at + 1], day, today)
  }

  prove every day: Day {
    unrepaired(lines, day) == unrepaired_shares(item, tenancies[at], available, day)
  } by {
    shares_add_up(lines, item, tenancies[at], available, day)
  }
}
