// What's proved of an item's charges, beyond the claims on the functions that work them out.
part of charges

// One mark is charged once. However a log came to have two entries in the same words, they're only
// both charged if someone saw that a repair had worked in between. The two assessments may be one
// tenancy's, or those of any two.
pub proof fn double_is_charged_once(
  item: Item,
  rules: (Rule, Rule),
  earlier: ([Tenancy], [Tenancy]),
  tenancies: (Tenancy, Tenancy),
  days: (Day, Day),
  vat_rates: (VatRate, VatRate),
  payments: [Payment],
) {
  claim every a in assess(
    item, rules.0, earlier.0, tenancies.0, days.0, vat_rates.0, payments,
  ).lines {
    every b in assess(item, rules.1, earlier.1, tenancies.1, days.1, vat_rates.1, payments).lines {
      if a.defect.id != b.defect.id and a.defect.has_same_words(b.defect) {
        a.charge == 0
          or b.charge == 0
          or was_found_clear_between(item, a.defect, b.defect)
          or was_found_clear_between(item, b.defect, a.defect)
      }
    }
  }

  prove every a in item.defects {
    every b in item.defects {
      if a.id != b.id and a.has_same_words(b) {
        item.is_second_entry(a)
          or item.is_second_entry(b)
          or was_found_clear_between(item, a, b)
          or was_found_clear_between(item, b, a)
      }
    }
  }
}

// `paid_for` is just what those tenancies' own assessments charge, or their settlements. So that's
// what comes off the value.
pub proof fn earlier_charges_come_off(
  item: Item,
  rule: Rule,
  earlier: [Tenancy],
  tenancy: Tenancy,
  day: Day,
  today: Day,
  vat_rate: VatRate,
  payments: [Payment],
) {
  claim paid_for(item, rule, [], day, today, vat_rate, payments) == 0
  claim paid_for(item, rule, earlier + [tenancy], day, today, vat_rate, payments)
    == paid_for(item, rule, earlier, day, today, vat_rate, payments)
      + if tenancy.settlement is none {
        unrepaired(assess(item, rule, earlier, tenancy, today, vat_rate, payments).lines, day)
      } else {
        unrepaired_agreed(item, tenancy, day)
      }

  assessment = assess(item, rule, earlier, tenancy, today, vat_rate, payments)
  shares_add_up(
    assessment.lines,
    item,
    tenancy,
    assessment.value - assessment.written_off,
    day,
    vat_rate,
    payments,
  )
}

// For damage that has never been repaired, all of an item's tenants together pay no more than it
// cost, so long as each settlement is within the limit that the log now gives it.
pub proof fn never_paid_for_twice(
  item: Item,
  rule: Rule,
  tenancies: [Tenancy],
  day: Day,
  today: Day,
  vat_rate: VatRate,
  payments: [Payment],
) {
  require has_had_its_repairs(item, day)
    and are_settled_within_limits(item, rule, tenancies, day, today, vat_rate, payments)
  claim paid_for(item, rule, tenancies, day, today, vat_rate, payments) <= item.cost

  if tenancies.last() is some(last) {
    (earlier, move_out) = (tenancies[..tenancies.size - 1], valuation_day(item, last, today))
    paid = paid_for(item, rule, earlier, move_out, today, vat_rate, payments)
    never_paid_for_twice(item, rule, earlier, day, today, vat_rate, payments)
    repairs_only_lower_it(item, rule, earlier, day, move_out, today, vat_rate, payments)
    shares_fit(
      item,
      last,
      value_left(item, rule, last, move_out, paid),
      day,
      item.defects.size,
      vat_rate,
      payments,
    )
  }
}
