// What applies to every home in the logbook.
import ../frame { Frame }
import ../rules/units { Currency }
import ../rules/wear { learn }
import ../state
import ./backup { Backup }
import ./rules_table { RulesTable }
import ./vat_setting { VatSetting }

view AgencyScreen() at "/agency" in Frame {
  live wear = if state.open_home is some(home) {
    state.book.wear_for(home)
  } else {
    learn([], state.book.policy)
  }

  <title>"Agency rules"</title>
  <header>
    <hgroup>
      <h1>"Agency rules"</h1>
      <p>
        "These apply to every home. Changing one redrafts every comparison, past ones included, but no settlement."
      </p>
    </hgroup>
  </header>
  <div class="sheet">
    <div class="title"><h2>"Depreciation and wear"</h2></div>
    <p class="muted">
      "Charges follow your rules alone. Forecasts follow how long things are seen to last, which "
      "starts at your rule and moves with each inspection that new damage or a repair hasn't muddied."
      if state.open_home?.is_example == true {
        " What's shown here was learned from the made-up flat, which teaches your own homes nothing."
      }
    </p>
    <RulesTable wear={@wear}/>
  </div>
  <VatSetting/>
  <div class="sheet">
    <div class="title"><h2>"Currency"</h2></div>
    <p class="muted">
      "This changes the symbol. It doesn't convert any amount, and a settlement keeps its own."
    </p>
    <select
      aria-label="Currency"
      value={state.book.currency}
      on.change={state.change("changed the currency", book => book.currency = value)}
    >
      for currency in Currency.all { <option value={currency.name}>{currency.label}</option> }
    </select>
  </div>
  <Backup/>
}
