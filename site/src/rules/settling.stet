// Turns a tenancy's draft into its settlement.
import ./home { Home, HomeError }
import ./policy { Policy }
import ./settlement { AgreedCharge, Deduction, Settlement, SettlementError }
import ./statement { Finding, draft }
import ./units { Currency, Day, Id, Money, Price }

pub data Agreement { key defect_id: Id, amount: Money, note: Text = "" }

// What the clerk gives. There has to be an agreement for each suggested charge, in the same order.
pub data Offer { day: Day, agreements: List<Agreement>, deductions: List<Deduction> = [] }

// `explain` gives the sentences that the settlement keeps as a charge's reasons.
pub fn settle(
  edit home: Home,
  id: Id,
  offer: Offer,
  policy: Policy,
  currency: Currency,
  today: Day,
  explain: fn(Finding) -> List<Text>,
) {
  position = home.tenancies.position_of(id) else fail HomeError.gone
  move_out =
    home.tenancies.all[position].moved_out_by(today) else fail SettlementError.not_moved_out
  if offer.day < move_out { fail SettlementError.before_move_out(move_out) }
  if today < offer.day { fail SettlementError.after_today }

  findings = draft(home, position, policy, today).charged()
  if findings.size != offer.agreements.size { fail SettlementError.charges_changed }
  var charges = List<AgreedCharge>()
  for i, finding in findings {
    charges.push(agree(finding, offer.agreements[i], explain(finding)))
  }

  settlement = Settlement {
    day: offer.day,
    home: home.name,
    currency,
    charges,
    deductions: offer.deductions,
  }

  home.tenancies.settle(position, settlement)
}

fn agree(finding: Finding, agreement: Agreement, take reasons: List<Text>) -> AgreedCharge {
  (description, suggested) = (finding.line.defect.description, finding.suggestion())
  if agreement.defect_id != finding.id { fail SettlementError.charges_changed }
  if not (0 <= agreement.amount <= (suggested else 0)) {
    fail SettlementError.beyond_suggestion(description, suggested)
  }

  AgreedCharge {
    defect_id: finding.id,
    fitting: finding.entry.placed.title(),
    description,
    reasons,
    suggested,
    agreed: agreement.amount,
    note: agreement.note,
  }
}

pub fn reopen(edit home: Home, id: Id) {
  home.tenancies.reopen(home.tenancies.position_of(id) else fail HomeError.gone)
}
