// The plain quantities that the rest of the rules are written in.
import time
import unicode

// The range keeps out a mistyped year, such as 1027.
pub type Day = time.Date where 1900 <= it.year <= 2199, "Enter a date from 1900 to 2199."

pub type Money = Decimal(2)
pub type Price = Money where 0 <= it <= 1_000_000, "Enter an amount from 0 to 1,000,000."

pub table Currency | code: Str | label: Str {
  gbp              | "GBP"     | "Pounds"
  eur              | "EUR"     | "Euros"
  usd              | "USD"     | "US dollars"
  cad              | "CAD"     | "Canadian dollars"
  aud              | "AUD"     | "Australian dollars"
  nzd              | "NZD"     | "New Zealand dollars"
}

pub type Name = Text where not unicode.trim(it).is_empty(), "Fill this in."

pub fn is_same_name(a: Str, b: Str) -> Bool { unicode.name_key(a) == unicode.name_key(b) }

// An id is unique in the whole log, whatever kind of thing it names.
pub type Id = Int

pub fn years_in_days(years: Int) -> Int { years * 1461 / 4 }
