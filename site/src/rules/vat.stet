// The VAT that a landlord pays on top of a contractor's quote.
import ./units { Money, Price }

pub type Percent = Decimal(2)
pub type VatRate = Percent where 0 <= it <= 100

pub fn vat_on(quote: Price, rate: VatRate) -> Price {
  claim is_vat(result, quote, rate)
  claim result <= quote
  claim if rate == 0 { result == 0 }

  Money.units((quote.units * rate.units + 5_000) / 10_000)
}

// It's the nearest penny, and a half goes up. A rate's units are hundredths of one percent.
pub spec fn is_vat(vat: Money, quote: Money, rate: Percent) -> Bool {
  vat.units * 10_000 - 5_000 <= quote.units * rate.units < vat.units * 10_000 + 5_000
}
