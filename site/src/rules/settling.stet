// Turns a tenancy's draft into its settlement.
import ./home { Home, HomeError }
import ./policy { Policy }
import ./settlement { AgreedCharge, Deduction, Settlement, SettlementError }
import ./statement { Finding, draft }
import ./units { Currency, Day, Id, Money, Price }

pub data Agreement { key defect_id: Id, amount: Money, note: Text = "" }

// What the clerk gives. There has to be an agreement for each suggested charge, in the same order.
pub data Offer { day: Day, agreements: List<Agreement>, deductions: List<Deduction> = [] }

// `explain` gives the sentences that the settlement keeps as a charge's reasons.
pub fn settle(
  edit home: Home,
  id: Id,
  offer: Offer,
  policy: Policy,
  currency: Currency,
  today: Day,
  explain: fn(Finding) -> List<Text>,
) {
  claim if fails { identical(home, old home) }
  claim identical(home, Home { ..old home, tenancies: home.tenancies })
  claim if succeeds {
    (old home).tenancies.position_of(id) is some(at)
      and home.tenancies.all[at].settlement is some(made)
      and home.tenancies.has_set_settlement(old home.tenancies, at, made)
      and (every tenancy in old home.tenancies.all[at..] { tenancy.settlement is none })
      and home.tenancies.all[at].end is some(end)
      and end <= made.day <= today
      and records(made, offer, draft(old home, at, policy, today).charged())
  }

  position = home.tenancies.position_of(id) else fail HomeError.gone
  move_out =
    home.tenancies.all[position].moved_out_by(today) else fail SettlementError.not_moved_out
  if offer.day < move_out { fail SettlementError.before_move_out(move_out) }
  if today < offer.day { fail SettlementError.after_today }

  findings = draft(home, position, policy, today).charged()
  if findings.size != offer.agreements.size { fail SettlementError.charges_changed }
  var charges = List<AgreedCharge>()
  for i, finding in findings {
    invariant charges.size == i and every done, charge in charges {
      is_agreed(charge, findings[done], offer.agreements[done])
    }

    charges.push(agree(finding, offer.agreements[i], explain(finding)))
  }

  settlement = Settlement {
    day: offer.day,
    home: home.name,
    currency,
    charges,
    deductions: offer.deductions,
  }

  home.tenancies.settle(position, settlement)
}

// The settlement has the offer's day and deductions, and each of the draft's charges.
spec fn records(settlement: Settlement, offer: Offer, findings: [Finding]) -> Bool {
  (settlement.day, settlement.deductions) == (offer.day, offer.deductions)
    and settlement.charges.size == findings.size == offer.agreements.size
    and every i, charge in settlement.charges {
      is_agreed(charge, findings[i], offer.agreements[i])
    }
}

// It's the amount that the clerk gave for that defect, and no more than the draft's.
spec fn is_agreed(charge: AgreedCharge, finding: Finding, agreement: Agreement) -> Bool {
  charge.defect_id == finding.line.defect.id == agreement.defect_id
    and (charge.suggested else 0) == finding.line.charge
    and charge.agreed == agreement.amount
    and 0 <= charge.agreed <= finding.line.charge
}

fn agree(finding: Finding, agreement: Agreement, take reasons: List<Text>) -> AgreedCharge {
  claim succeeds
    == (agreement.defect_id == finding.id and 0 <= agreement.amount <= finding.line.charge)
  claim if succeeds and finding.id == finding.line.defect.id {
    is_agreed(result, finding, agreement)
  }

  (description, suggested) = (finding.line.defect.description, finding.suggestion())
  if agreement.defect_id != finding.id { fail SettlementError.charges_changed }
  if not (0 <= agreement.amount <= (suggested else 0)) {
    fail SettlementError.beyond_suggestion(description, suggested)
  }

  AgreedCharge {
    defect_id: finding.id,
    fitting: finding.entry.placed.title(),
    description,
    reasons,
    suggested,
    agreed: agreement.amount,
    note: agreement.note,
  }
}

pub fn reopen(edit home: Home, id: Id) {
  home.tenancies.reopen(home.tenancies.position_of(id) else fail HomeError.gone)
}
