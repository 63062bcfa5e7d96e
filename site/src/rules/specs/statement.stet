// The definitions that the claims about a comparison are written in. None of them runs.
part of statement

spec fn all_items(home: Home) -> [Item] { home.fittings.flat_map(fitting => fitting.items) }

// An item's charges add up to no more than it was worth. Each of its defects has one line, and is
// only charged for if it's damage that's attributed to this tenancy.
spec fn is_fair(entry: Entry, tenancy: Tenancy, policy: Policy, today: Day) -> Bool {
  (item, lines) = (entry.placed.item, entry.assessment.lines)
  worth = value_on(item, policy.rule(entry.placed.category), valuation_day(item, tenancy, today))
  lines.sum(line => line.charge) <= worth
    and lines.size == item.defects.size
    and every i, line in lines {
      line.defect == item.defects[i]
        and if line.charge > 0 {
          is_attributed(item, line.defect, tenancy) and not line.defect.kind.is_wear
        }
    }
}

// The limit again, straight from the dates and the agency's rule. The value that's printed is what
// depreciation leaves on move-out day, or when the item was taken out if that was sooner, unless it
// had worn out.
spec fn is_within_value(entry: Entry, tenancy: Tenancy, policy: Policy, today: Day) -> Bool {
  (item, assessment) = (entry.placed.item, entry.assessment)
  day = min(tenancy.end else today, item.removed else tenancy.end else today)
  age = day.day_number() - item.fitted.day_number()
  assessment.valued_on == day
    and (if assessment.had_worn_out {
      assessment.value == 0
    } else {
      is_depreciated(assessment.value, item.cost, policy.rule(entry.placed.category), age)
    })
    and assessment.lines.sum(line => line.charge) <= assessment.value - assessment.written_off
}

spec fn is_priced(line: Line, item: Item, vat_rate: VatRate) -> Bool {
  match (line.defect.repair, line.defect.remedy) {
    (some(repair), _) => line.asked == repair.cost
    (none, :quoted(quote)) => line.asked is some(asked) and is_vat(asked - quote, quote, vat_rate)
    (none, :beyond_repair) => line.asked == item.cost
    (none, :unpriced) => line.asked is none
  }
}

// No two of a home's defects have the same id.
spec fn has_distinct_defects(home: Home) -> Bool {
  every id: Id { all_items(home).sum(item => times_logged(item, id)) <= 1 }
}

spec fn times_logged(item: Item, id: Id) -> Int { item.defects.count(defect => defect.id == id) }
