// What's proved of whole comparisons, beyond the claims on the functions that draft them.
part of statement

// Each charge that the page prints is for damage in this home's log that's attributed to the
// tenancy.
pub proof fn charges_are_attributed(home: Home, position: Size, policy: Policy, today: Day) {
  require position < home.tenancies.all.size
  claim every finding in draft(home, position, policy, today).findings() {
    (item, defect) = (finding.entry.placed.item, finding.line.defect)
    all_items(home).has(item)
      and item.defects.has(defect)
      and finding.id == defect.id
      and if finding.line.charge > 0 {
        is_attributed(item, defect, home.tenancies.all[position]) and not defect.kind.is_wear
      }
  }
}

// VAT is added to each quote once, at the agency's rate, and to no other price.
pub proof fn only_quotes_have_vat(home: Home, position: Size, policy: Policy, today: Day) {
  require position < home.tenancies.all.size
  claim every finding in draft(home, position, policy, today).findings() {
    finding.entry.assessment.vat_rate == policy.vat_rate
      and is_priced(finding.line, finding.entry.placed.item, policy.vat_rate)
  }

  // No tenant pays more than a repair really cost, or more than a quote while there's no VAT.
  claim every finding in draft(home, position, policy, today).findings() {
    (defect, charge) = (finding.line.defect, finding.line.charge)
    (if defect.repair is some(repair) { charge <= repair.cost })
      and if defect.repair is none and defect.remedy is :quoted(quote) and policy.vat_rate == 0 {
        charge <= quote
      }
  }

  // The rate reaches each finding through its entry's Basis.
  prove every entry in draft(home, position, policy, today).entries {
    entry.assessment.vat_rate == policy.vat_rate and every line in entry.assessment.lines {
      is_priced(line, entry.placed.item, policy.vat_rate)
    }
  }
}

// No defect is charged to two tenancies, even if the agency's rules change between the two drafts.
pub proof fn never_charged_twice(
  home: Home,
  first: Size,
  second: Size,
  policies: (Policy, Policy),
  days: (Day, Day),
) {
  require first < second < home.tenancies.all.size
  claim every a in draft(home, first, policies.0, days.0).entries {
    every b in draft(home, second, policies.1, days.1).entries {
      if a.placed.item == b.placed.item {
        every i in 0..a.placed.item.defects.size {
          a.assessment.lines[i].charge == 0 or b.assessment.lines[i].charge == 0
        }
      }
    }
  }
}

// What one tenancy has paid for is never suggested to another, under any entry, wherever its window
// now lies.
pub proof fn paid_is_never_suggested(
  home: Home,
  position: Size,
  policy: Policy,
  today: Day,
  payer: Tenancy,
) {
  require position < home.tenancies.all.size
  require home.tenancies.all.has(payer) and payer.id != home.tenancies.all[position].id
  claim every finding in draft(home, position, policy, today).findings() {
    if has_paid_for(payer, finding.entry.placed.item, finding.line.defect) {
      finding.line.verdict != :damage and finding.line.charge == 0
    }
  }

  statement = draft(home, position, policy, today)
  prove every entry in statement.entries {
    every line in entry.assessment.lines {
      if has_paid_for(payer, entry.placed.item, line.defect) { line.verdict != :damage }
    }
  } by {
    (item, rule) = (entry.placed.item, policy.rule(entry.placed.category))
    payments = payments_for(item, home.tenancies.all)
    basis = Basis { item, rule, today, vat_rate: policy.vat_rate, payments }
    prove item.defects.has(line.defect)
    prove line.verdict == verdict_on(basis, line.defect, statement.tenancy)
    prove if has_paid_for(payer, entry.placed.item, line.defect) {
      payments.has(Payment {
        defect_id: line.defect.id,
        tenancy_id: payer.id,
        tenant: payer.tenant,
      })
    }
  }
}

// No defect is printed twice on one comparison, or as a charge on two.
pub proof fn never_listed_twice(home: Home, position: Size, policy: Policy, today: Day, id: Id) {
  require position < home.tenancies.all.size and has_distinct_defects(home)
  claim draft(home, position, policy, today).findings().count(finding => finding.id == id) <= 1

  statement = draft(home, position, policy, today)
  items = statement.entries.map(entry => entry.placed.item)
  prove items == items_let(home, statement.tenancy).map(placed => placed.item)
  prove every entry in statement.entries {
    entry.assessment.lines.count(line => line.defect.id == id)
      == times_logged(entry.placed.item, id)
  } by {
    a_line_for_each_defect(entry.assessment.lines, entry.placed.item.defects, id)
  }

  lines_of_entries(statement.entries, id)
  let_items_are_fewer(all_items(home), statement.tenancy, id)
}

pub proof fn never_printed_as_two_charges(
  home: Home,
  first: Size,
  second: Size,
  policies: (Policy, Policy),
  days: (Day, Day),
) {
  require first < second < home.tenancies.all.size and has_distinct_defects(home)
  claim every a in draft(home, first, policies.0, days.0).findings() {
    every b in draft(home, second, policies.1, days.1).findings() {
      a.id != b.id or a.line.charge == 0 or b.line.charge == 0
    }
  }

  (earlier, later) = (home.tenancies.all[first], home.tenancies.all[second])
  charges_are_attributed(home, first, policies.0, days.0)
  charges_are_attributed(home, second, policies.1, days.1)
  prove every a in draft(home, first, policies.0, days.0).findings() {
    every b in draft(home, second, policies.1, days.1).findings() {
      if a.id == b.id and a.line.charge > 0 { b.line.charge == 0 }
    }
  } by {
    one_id_one_defect(
      all_items(home),
      a.entry.placed.item,
      b.entry.placed.item,
      a.line.defect,
      b.line.defect,
    )
    one_tenancy_at_most(a.entry.placed.item, a.line.defect, earlier, later)
  }
}
