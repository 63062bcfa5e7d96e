// What was agreed at a move-out. It has its own copy of all that it takes from the log and the
// rules.
import ./units { Currency, Day, Id, Money, Name, Price }

pub data AgreedCharge {
  key defect_id: Id,
  fitting: Text,
  description: Text,
  reasons: List<Text>,
  // This is none if it needed a quote.
  suggested: Price?,
  agreed: Price,
  note: Text = "",
} where agreed <= (suggested else 0)

pub type Outlay = Money where 0 < it <= 1_000_000, "Enter an amount from 0.01 to 1,000,000."

// Something other than damage, such as cleaning or keys.
pub data Deduction { description: Name, amount: Outlay }

// The tenant, the dates and the deposit are its tenancy's, which can't be edited while it's
// settled.
pub data Settlement {
  day: Day,
  home: Text,
  currency: Currency,
  charges: List<AgreedCharge>,
  deductions: List<Deduction>,
}

pub fn Settlement.total(self) -> Money {
  @charges.sum(charge => charge.agreed) + @deductions.sum(deduction => deduction.amount)
}

// A list of `tenants` has the latest first, which is the order to reopen their settlements in.
pub type SettlementError =
  | not_moved_out
  | before_move_out(Day)
  | after_today
  | charges_changed
  | beyond_suggestion(description: Text, suggested: Price?)
  | settled(tenant: Text)
  | later_settled(tenants: List<Text>)
  | loses_defect(tenants: List<Text>)
