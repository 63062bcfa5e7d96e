// What's proved of an item's charges, beyond the claims on the functions that work them out.
part of charges

// Nobody pays for a ruined item, unless an inspection of their own had found it without the ruin.
pub proof fn inherited_ruin_is_free(basis: Basis, earlier: [Tenancy], tenancy: Tenancy) {
  spec assessment = assess(basis, earlier, tenancy)
  claim every ruin in basis.item.defects {
    if ruin.remedy == :beyond_repair and basis.item.is_open_on(ruin, assessment.valued_on) {
      assessment.lines.sum(line => line.charge) == 0 or was_found_without(basis.item, ruin, tenancy)
    }
  }
}

// Nobody pays for an item that fair wear had put beyond repair, whenever that began.
pub proof fn worn_out_item_is_free(basis: Basis, earlier: [Tenancy], tenancy: Tenancy) {
  spec assessment = assess(basis, earlier, tenancy)
  claim every wear in basis.item.defects {
    if wear.kind.is_wear
        and wear.remedy == :beyond_repair
        and basis.item.is_open_on(wear, assessment.valued_on) {
      every line in assessment.lines { line.charge == 0 }
    }
  }
}

// Apart from what earlier tenants are charged, only a ruin from before this one's time takes
// anything off the item's value.
pub proof fn nothing_else_is_written_off(basis: Basis, earlier: [Tenancy], tenancy: Tenancy) {
  spec assessment = assess(basis, earlier, tenancy)
  claim if assessment.written_off > unrepaired_in_tenancies(basis, earlier, assessment.valued_on) {
    any ruin in basis.item.defects {
      ruin.remedy == :beyond_repair
        and basis.item.is_open_on(ruin, assessment.valued_on)
        and not was_found_without(basis.item, ruin, tenancy)
    }
  }
}

// One mark is charged once. However a log came to have two entries in the same words, they're only
// both charged if someone saw that a repair had worked in between. The two assessments may be one
// tenancy's, or those of any two.
pub proof fn double_is_charged_once(
  bases: (Basis, Basis),
  earlier: ([Tenancy], [Tenancy]),
  tenancies: (Tenancy, Tenancy),
) {
  spec item = bases.0.item

  require bases.1.item == item

  claim every a in assess(bases.0, earlier.0, tenancies.0).lines {
    every b in assess(bases.1, earlier.1, tenancies.1).lines {
      if a.defect.id != b.defect.id and has_same_words(a.defect, b.defect) {
        a.charge == 0
          or b.charge == 0
          or was_found_clear_between(item, a.defect, b.defect)
          or was_found_clear_between(item, b.defect, a.defect)
      }
    }
  }

  prove every a in item.defects {
    every b in item.defects {
      if a.id != b.id and has_same_words(a, b) {
        is_later_double(item, a)
          or is_later_double(item, b)
          or was_found_clear_between(item, a, b)
          or was_found_clear_between(item, b, a)
      }
    }
  }
}

// What comes off the value for earlier tenancies is just what their own assessments charge, or
// their settlements.
pub proof fn earlier_charges_come_off(
  basis: Basis,
  earlier: [Tenancy],
  tenancy: Tenancy,
  day: Day,
) {
  claim unrepaired_in_tenancies(basis, [], day) == 0
  claim unrepaired_in_tenancies(basis, earlier + [tenancy], day)
    == unrepaired_in_tenancies(basis, earlier, day)
      + if tenancy.settlement is none {
        unrepaired_in_lines(assess(basis, earlier, tenancy).lines, day)
      } else {
        unrepaired_in_settlement(basis.item, tenancy, day)
      }

  assessment = assess(basis, earlier, tenancy)
  shares_add_up(assessment.lines, basis, tenancy, assessment.value - assessment.written_off, day)
}

// For damage that has never been repaired, all of an item's tenants together are charged no more
// than it cost, so long as each settlement is within the limit that the log now gives it.
pub proof fn charges_never_exceed_cost(basis: Basis, tenancies: [Tenancy], day: Day) {
  require has_had_its_repairs(basis.item, day) and are_settled_within_limits(basis, tenancies, day)
  claim unrepaired_in_tenancies(basis, tenancies, day) <= basis.item.cost

  if tenancies.last() is some(last) {
    earlier = tenancies[..tenancies.size - 1]
    move_out = valuation_day(basis.item, last, basis.today)
    charged = unrepaired_in_tenancies(basis, earlier, move_out)
    charges_never_exceed_cost(basis, earlier, day)
    repairs_only_lower_it(basis, earlier, day, move_out)
    shares_fit(
      basis,
      last,
      value_left(basis, last, move_out, charged),
      day,
      basis.item.defects.size,
    )
  }
}
