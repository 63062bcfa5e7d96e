// The sums at the foot of a settlement, and of the form that makes one.
import ../rules/tenancy { Tenancy }
import ../rules/units { Currency, Money }
import ../words { money_in }

// `is_pinned` keeps the last line in view as the form's dialog scrolls.
pub view Balance(tenancy: Tenancy, deducted: Money, currency: Currency, is_pinned: Bool = false) {
  live balance = tenancy.balance_after(deducted)

  <dl class="balance" class.pinned={is_pinned}>
    <div><dt>"Deposit"</dt><dd>{money_in(tenancy.deposit else 0, currency)}</dd></div>
    <div><dt>"Total deductions"</dt><dd>{money_in(deducted, currency)}</dd></div>
    <div>
      <dt>
        if @balance < 0 { "Still owed by the tenant" } else { "To return to the tenant" }
      </dt>
      <dd>{money_in(@balance.abs(), currency)}</dd>
    </div>
  </dl>
}
