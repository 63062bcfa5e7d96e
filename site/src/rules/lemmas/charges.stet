// Facts about sums that charges.stet's proofs need. None of them is a rule in itself.
part of charges

// Comparing descriptions could run out of memory, so inside a sum a proof has to be told that it
// doesn't. An assessment that has returned shows that.
spec fn has_comparable_words(item: Item) -> Bool {
  every defect in item.defects { item.is_second_entry(defect) returns _ }
}

proof fn shares_add_up(
  lines: [Line],
  item: Item,
  tenancy: Tenancy,
  available: Money,
  day: Day,
  vat_rate: VatRate,
  payments: [Payment],
) {
  require lines.size == item.defects.size and has_comparable_words(item)
  require every i, line in lines {
    line.defect == item.defects[i]
      and line.charge == share(item, tenancy, available, i, vat_rate, payments)
  }

  claim unrepaired(lines, day)
    == unrepaired_shares(item, tenancy, available, day, vat_rate, payments)
}

proof fn drafted_debits_add_up(
  debits: [Debit],
  item: Item,
  tenancy: Tenancy,
  available: Money,
  day: Day,
  vat_rate: VatRate,
  payments: [Payment],
) {
  require debits.size == item.defects.size and has_comparable_words(item)
  require every i, debit in debits {
    debit.defect == item.defects[i]
      and debit.amount == share(item, tenancy, available, i, vat_rate, payments)
  }

  claim outstanding(debits, day)
    == unrepaired_shares(item, tenancy, available, day, vat_rate, payments)
}

proof fn agreed_debits_add_up(debits: [Debit], item: Item, tenancy: Tenancy, day: Day) {
  require debits.size == item.defects.size
  require every i, debit in debits {
    debit.defect == item.defects[i] and debit.amount == tenancy.agreed_for(debit.defect.id)
  }

  claim outstanding(debits, day) == unrepaired_agreed(item, tenancy, day)
}

proof fn shares_fit(
  item: Item,
  tenancy: Tenancy,
  available: Money,
  day: Day,
  count: Int,
  vat_rate: VatRate,
  payments: [Payment],
) {
  require 0 <= available and 0 <= count <= item.defects.size
  claim range_list(0, count).sum(at => if item.defects[at].is_repaired_by(day) {
    0
  } else {
    share(item, tenancy, available, at, vat_rate, payments)
  })
    <= min(
      available,
      item.defects[..count].sum(each => owed(item, each, tenancy, vat_rate, payments)),
    )

  if count > 0 {
    shares_fit(item, tenancy, available, day, count - 1, vat_rate, payments)
  }
}

proof fn repairs_only_lower_it(
  item: Item,
  rule: Rule,
  tenancies: [Tenancy],
  day: Day,
  other: Day,
  today: Day,
  vat_rate: VatRate,
  payments: [Payment],
) {
  require has_had_its_repairs(item, day)
  claim paid_for(item, rule, tenancies, day, today, vat_rate, payments)
    <= paid_for(item, rule, tenancies, other, today, vat_rate, payments)

  if not tenancies.is_empty() {
    repairs_only_lower_it(
      item,
      rule,
      tenancies[..tenancies.size - 1],
      day,
      other,
      today,
      vat_rate,
      payments,
    )
  }
}

// This is one turn of the loop in `assess`, where `debits` are those of the tenancy at `at`.
proof fn one_more_is_paid_for(
  item: Item,
  rule: Rule,
  tenancies: [Tenancy],
  at: Int,
  charged: [Debit],
  debits: [Debit],
  today: Day,
  vat_rate: VatRate,
  payments: [Payment],
) {
  require 0 <= at < tenancies.size
    and debits.size == item.defects.size
    and (tenancies[at].settlement is not none or has_comparable_words(item))

  spec tenancy = tenancies[at]
  spec move_out = valuation_day(item, tenancy, today)
  spec available = value_left(item, rule, tenancy, move_out, outstanding(charged, move_out))

  require every i, debit in debits {
    debit.defect == item.defects[i]
      and debit.amount
        == if tenancy.settlement is none {
          share(item, tenancy, available, i, vat_rate, payments)
        } else {
          tenancy.agreed_for(debit.defect.id)
        }
  }

  require every day: Day {
    outstanding(charged, day)
      == paid_for(item, rule, tenancies[..at], day, today, vat_rate, payments)
  }

  claim every day: Day {
    outstanding(charged + debits.filter(debit => debit.amount > 0), day)
      == paid_for(item, rule, tenancies[..at + 1], day, today, vat_rate, payments)
  }

  if tenancy.settlement is none {
    prove every day: Day {
      outstanding(debits, day)
        == unrepaired_shares(item, tenancy, available, day, vat_rate, payments)
    } by {
      drafted_debits_add_up(debits, item, tenancy, available, day, vat_rate, payments)
    }
  } else {
    prove every day: Day {
      outstanding(debits, day) == unrepaired_agreed(item, tenancy, day)
    } by {
      agreed_debits_add_up(debits, item, tenancy, day)
    }
  }
}
