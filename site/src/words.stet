// How the page words its figures and its findings.
import locale
import time
import ./rules/bracket { Bracket, Origin }
import ./rules/defect { Defect }
import ./rules/forecast { Outlook }
import ./rules/home { Home }
import ./rules/item { Item }
import ./rules/settlement { Settlement }
import ./rules/tenancy { Tenancy }
import ./rules/units { Currency, Day, Money }
import ./rules/vat { VatRate }
import ./state

pub fn date(day: time.Date) -> Text { locale.date(day) }

pub fn dates(days: [Day]) -> Text { locale.list(days.map(day => date(day))) }

pub fn money(amount: Money) -> Text { money_in(amount, state.book.currency) }

pub fn money_in(amount: Money, currency: Currency) -> Text { locale.money(amount, currency.code) }

pub fn percent(rate: VatRate) -> Text { "{locale.number(rate)}%" }

// This follows any mention of a quote's amount. It's empty while there's no VAT to add.
pub fn before_vat() -> Str {
  if state.book.policy.vat_rate > 0 { ", before VAT" } else { "" }
}

pub fn agreed_total(settlement: Settlement) -> Text {
  money_in(settlement.total(), settlement.currency)
}

pub fn period(tenancy: Tenancy) -> Text {
  if tenancy.end is some(end) {
    "{date(tenancy.start)} to {date(end)}"
  } else {
    "From {date(tenancy.start)}"
  }
}

// A visit is named by where it falls among the tenancies, so the name can't disagree with them.
pub fn visit_name(home: Home, day: Day) -> Text {
  match home.tenancies.all.filter(tenancy => tenancy.covers(day)) {
    [] => "While empty"
    [tenancy] if tenancy.start == day => "Move-in, {tenancy.tenant}"
    [tenancy] if tenancy.end == day => "Move-out, {tenancy.tenant}"
    [tenancy] => "Mid-tenancy, {tenancy.tenant}"
    [leaving, arriving, ..] => "Changeover, {leaving.tenant} to {arriving.tenant}"
  }
}

pub fn window(bracket: Bracket) -> Text {
  match bracket.last_clear {
    some(clear) => "Appeared between {date(clear)} and {date(bracket.first_seen)}"
    none => "Appeared on or before {date(bracket.first_seen)}"
  }
}

pub fn origin_label(origin: Origin, defect: Defect) -> Text {
  match origin {
    _ if defect.kind.is_wear => "Fair wear"
    :tenancy(tenancy) => tenancy.tenant
    :never_seen_clear => "Never seen clear"
    :while_empty => "While empty"
    :straddles(_) => "Can't be placed"
  }
}

// Names the visits that would have narrowed a window, had they looked at the item.
pub fn skipped_visits(home: Home, item: Item, bracket: Bracket) -> Text? {
  skipped = home.visits.map(visit => visit.date).filter(day => {
    is_after_start = bracket.last_clear is none or bracket.last_clear is some(clear) and clear < day
    is_after_start and day < bracket.first_seen and item.is_in_place_on(day)
  })

  if skipped.is_empty() { return none }
  "The item wasn't inspected on {locale.list(skipped.map(day => date(day)), :disjunction)}."
}

// Joins sentences, leaving out any that's none.
pub fn paragraph(sentences: [Text?]) -> Text { sentences.filter_map(it => it).join(" ") }

pub fn length_of(days: Int) -> Text {
  months = F64(days) / 30.4375
  if days <= 0 { return "None" }
  if months < 1.0 { return days.with_noun("day", "days") }
  if months < 23.5 {
    return months.round().to_int_clamped(1, 23).with_noun("month", "months")
  }

  "{(months / 12.0).to_fixed(1)} years"
}

// Damage takes the color of the tenancy that it's attributed to.
pub fn tone_of(defect: Defect, origin: Origin, home: Home) -> HtmlName {
  if defect.kind.is_wear { return "wear" }
  :tenancy(tenancy) = origin else return "unplaced"
  position = home.tenancies.all.find(tenancy) else panic("it's one of the home's tenancies")
  tone_of_tenancy(position)
}

// style.css has four colors, which a home's tenancies take in turn.
pub fn tone_of_tenancy(position: Int) -> HtmlName { "tenant-{position % 4}" }

// A forecast is only good to about a month, so it doesn't name a day.
pub fn outlook(expected: Outlook) -> Text {
  match expected {
    :never_inspected => "Unknown"
    :wears_out(day) if state.today < day => locale.date(day, :month_and_year)
    else => "Now"
  }
}
