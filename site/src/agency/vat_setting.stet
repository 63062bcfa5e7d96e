// The rate of VAT that's added to quotes.
import calls
import locale
import ../rules/vat { Percent, VatRate }
import ../state

pub view VatSetting() {
  <div class="sheet">
    <div class="title"><h2>"VAT on quotes"</h2></div>
    <p class="muted">
      "This is added to each charge that comes from a quote, up to the item's remaining value. "
      "A repair's real cost gets none, and nor does an item that's beyond repair."
    </p>
    <div class="input">
      <input
        aria-label="VAT on quotes"
        inputmode="decimal"
        autocomplete="off"
        value={locale.number(state.book.policy.vat_rate)}
        on.change={change_rate(value)}
      />
      <span>"%"</span>
    </div>
  </div>
}

// The field holds text, since one that held a number would refuse "abc" without saying what's
// allowed.
fn change_rate(typed: Str) {
  rate = read_rate(typed) else fail calls.invalid(
    "VAT on quotes has to be a percentage from 0 to 100, with up to two decimal places."
  )

  state.change("changed the VAT on quotes", book => book.set_vat_rate(rate))
}

// Some phones' keypads only have a comma. Counting the places stops "1,000" from being read as 1.
fn read_rate(typed: Str) -> VatRate? {
  number = typed.trim().replace(",", ".")
  if number.cut('.').1 is some(places) and places.size > 2 { return none }
  VatRate.of(try Percent.read(number))
}
