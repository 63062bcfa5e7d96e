// Facts about sums that charges.stet's proofs need. None of them is a rule in itself.
part of charges

// Comparing descriptions could run out of memory, so inside a sum a proof has to be told that it
// doesn't. An assessment that has returned shows that.
spec fn has_comparable_words(item: Item) -> Bool {
  every defect in item.defects { is_later_double(item, defect) returns _ }
}

proof fn shares_add_up(lines: [Line], basis: Basis, tenancy: Tenancy, available: Money, day: Day) {
  require lines.size == basis.item.defects.size and has_comparable_words(basis.item)
  require every i, line in lines {
    line.defect == basis.item.defects[i] and line.charge == share(basis, tenancy, available, i)
  }

  claim unrepaired_in_lines(lines, day) == unrepaired_in_draft(basis, tenancy, available, day)
}

proof fn drafted_debits_add_up(
  debits: [Debit],
  basis: Basis,
  tenancy: Tenancy,
  available: Money,
  day: Day,
) {
  require debits.size == basis.item.defects.size and has_comparable_words(basis.item)
  require every i, debit in debits {
    debit.defect == basis.item.defects[i] and debit.amount == share(basis, tenancy, available, i)
  }

  claim unrepaired_in_debits(debits, day) == unrepaired_in_draft(basis, tenancy, available, day)
}

proof fn agreed_debits_add_up(debits: [Debit], item: Item, tenancy: Tenancy, day: Day) {
  require debits.size == item.defects.size
  require every i, debit in debits {
    debit.defect == item.defects[i] and debit.amount == tenancy.agreed_for(debit.defect.id)
  }

  claim unrepaired_in_debits(debits, day) == unrepaired_in_settlement(item, tenancy, day)
}

proof fn shares_fit(basis: Basis, tenancy: Tenancy, available: Money, day: Day, count: Int) {
  require 0 <= available and 0 <= count <= basis.item.defects.size
  claim range_list(0, count).sum(at => if basis.item.defects[at].is_repaired_by(day) {
    0
  } else {
    share(basis, tenancy, available, at)
  }) <= min(available, basis.item.defects[..count].sum(each => owed(basis, each, tenancy)))

  if count > 0 { shares_fit(basis, tenancy, available, day, count - 1) }
}

proof fn repairs_only_lower_it(basis: Basis, tenancies: [Tenancy], day: Day, other: Day) {
  require has_had_its_repairs(basis.item, day)
  claim unrepaired_in_tenancies(basis, tenancies, day)
    <= unrepaired_in_tenancies(basis, tenancies, other)

  if not tenancies.is_empty() {
    repairs_only_lower_it(basis, tenancies[..tenancies.size - 1], day, other)
  }
}

// This is one turn of the loop in `debits_of`, where `added` are those of the tenancy at `at`.
proof fn one_more_tenancy_adds_up(
  basis: Basis,
  tenancies: [Tenancy],
  at: Int,
  debits: [Debit],
  added: [Debit],
) {
  require 0 <= at < tenancies.size
    and added.size == basis.item.defects.size
    and (tenancies[at].settlement is not none or has_comparable_words(basis.item))

  spec tenancy = tenancies[at]
  spec move_out = valuation_day(basis.item, tenancy, basis.today)
  spec available = value_left(basis, tenancy, move_out, unrepaired_in_debits(debits, move_out))

  require every i, debit in added {
    debit.defect == basis.item.defects[i]
      and debit.amount
        == if tenancy.settlement is none {
          share(basis, tenancy, available, i)
        } else {
          tenancy.agreed_for(debit.defect.id)
        }
  }

  require every day: Day {
    unrepaired_in_debits(debits, day) == unrepaired_in_tenancies(basis, tenancies[..at], day)
  }

  claim every day: Day {
    unrepaired_in_debits(debits + added.filter(debit => debit.amount > 0), day)
      == unrepaired_in_tenancies(basis, tenancies[..at + 1], day)
  }

  if tenancy.settlement is none {
    prove every day: Day {
      unrepaired_in_debits(added, day) == unrepaired_in_draft(basis, tenancy, available, day)
    } by {
      drafted_debits_add_up(added, basis, tenancy, available, day)
    }
  } else {
    prove every day: Day {
      unrepaired_in_debits(added, day) == unrepaired_in_settlement(basis.item, tenancy, day)
    } by {
      agreed_debits_add_up(added, basis.item, tenancy, day)
    }
  }
}
