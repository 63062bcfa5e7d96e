// The statement for the tenant. Nothing on it comes from today's log or rules.
import ../rules/settlement { AgreedCharge, Settlement }
import ../rules/tenancy { Tenancy }
import ../rules/units { Currency }
import ../words { date, money_in }
import ./balance { Balance }

pub view SettlementSheet(tenancy: Tenancy, settlement: Settlement) {
  <div class="sheet settlement">
    <div class="title"><h2>"Settlement"</h2></div>
    <dl class="facts">
      <div><dt>"Tenant"</dt><dd>{tenancy.tenant}</dd></div>
      <div><dt>"Home"</dt><dd>{settlement.home}</dd></div>
      <div><dt>"Tenancy"</dt><dd>{words.period(tenancy)}</dd></div>
      <div><dt>"Settled on"</dt><dd>{date(settlement.day)}</dd></div>
    </dl>
    <ul>
      for charge in settlement.charges { <Agreed charge={charge} currency={settlement.currency}/> }
      for i, deduction in settlement.deductions key i {
        <li class="deduction">
          <div class="heading">
            <h3>{deduction.description}</h3>
            <small class="muted">"Other deduction"</small>
          </div>
          <strong class="figure">{money_in(deduction.amount, settlement.currency)}</strong>
        </li>
      }
    </ul>
    <Balance tenancy={tenancy} deducted={settlement.total()} currency={settlement.currency}/>
  </div>
}

view Agreed(charge: AgreedCharge, currency: Currency) {
  <li class="agreed">
    <div>
      <div class="heading">
        <h3>{charge.description}</h3>
        <small class="muted">{charge.fitting}</small>
      </div>
      <p>{charge.reasons.join(" ")}</p>
      if charge.note != "" { <p class="note">"Note: {charge.note}"</p> }
    </div>
    <div class="figure">
      <small class="muted">"Suggested"</small>
      <span>
        if charge.suggested is some(amount) {
          {money_in(amount, currency)}
        } else {
          "Needed a quote"
        }
      </span>
    </div>
    <div class="figure">
      <small class="muted">"Agreed"</small>
      <strong>{money_in(charge.agreed, currency)}</strong>
    </div>
  </li>
}
