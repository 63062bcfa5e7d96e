// The sentences that give a tenant the reason for each line of the comparison.
import locale
import time
import ../rules/bracket { Bracket }
import ../rules/charges { Verdict }
import ../rules/home { Home }
import ../rules/statement { Finding, Statement }
import ../rules/tenancy { Tenancy }
import ../rules/units { Day }
import ../state
import ../words { date, money }

pub table verdict_label(verdict: Verdict) -> Str {
  :damage             => "Damage"
  :already_settled(_) => "Already settled"
  :gone               => "Put right"
  :later_double       => "Logged twice"
  :fair_wear          => "Fair wear"
  :already_there      => "Already there"
  :cannot_place       => "Can't be placed"
  :came_later         => "Came later"
}

fn days(from: Day, to: Day) -> Text { time.days_between(from, to).with_noun("day", "days") }

pub fn evidence(finding: Finding, tenancy: Tenancy, home: Home) -> Text {
  (defect, bracket) = (finding.line.defect, finding.line.bracket)
  match finding.line.verdict {
    :damage => "{words.window(bracket)}, wholly within this tenancy."
    :already_settled(tenant) =>
      "{tenant} has paid for this in a settlement, so it isn't charged again."
    :gone if defect.repair is some(repair) =>
      "An inspection found that it had gone before its repair on {date(repair.date)}."
    :gone if not defect.failed_repairs.is_empty() =>
      "A later inspection found that it had gone. A repair that failed isn't charged for."
    :gone => "A later inspection found that it had gone, at no cost to the landlord."
    :later_double => "Another entry for this item has the same words, and no inspection between the two found that a repair had worked."
    :fair_wear => "{defect.kind.label} is part of living in a home."
    :already_there if missed_on(finding, tenancy) is some(day) => "First seen on {date(bracket.first_seen)}, before this tenancy, though it wasn't found on {date(day)}."
    :already_there => "First seen on {date(bracket.first_seen)}, so it came with the home."
    :came_later => "{words.window(bracket)}, after this tenancy."
    :cannot_place => words.paragraph([
      "{words.window(bracket)}{overhang(bracket, tenancy)}",
      words.skipped_visits(home, finding.entry.placed.item, bracket),
    ])
  }
}

// The day of the tenancy's first inspection of the item, if that didn't find the defect.
fn missed_on(finding: Finding, tenancy: Tenancy) -> Day? {
  inspections = finding.entry.placed.item.checks.map(check => check.date)
  first = try inspections.filter(day => tenancy.covers(day)).min()
  if finding.line.defect.seen.has(first) { none } else { first }
}

// Says how the window reaches outside the tenancy.
fn overhang(bracket: Bracket, tenancy: Tenancy) -> Text {
  clear = bracket.last_clear else return ". The item had no earlier inspection."
  var parts = List<Text>()
  if clear < tenancy.start {
    parts.push("opens {days(clear, tenancy.start)} before move-in")
  }

  if tenancy.end is some(end) and end < bracket.first_seen {
    parts.push("closes {days(end, bracket.first_seen)} after move-out")
  }

  ", a window that {locale.list(parts)}."
}

pub fn pricing(finding: Finding) -> Text {
  if finding.entry.assessment.had_worn_out {
    return "The item had worn out and had to be replaced anyway, so nothing is charged."
  }

  (line, vat_rate) = (finding.line, finding.entry.assessment.vat_rate)
  asked = line.asked else return "Nothing can be suggested until it has a quote."
  limit = if line.charge < asked { ", which is more than the value that's left" } else { "" }
  match line.defect.repair {
    some(repair) => "Repaired on {date(repair.date)} for {money(asked)}{limit}."
    none if line.defect.remedy == :beyond_repair =>
      "Beyond repair, so the charge is the value that's left."
    none if vat_rate > 0 and line.defect.quote() is some(quote) => {
      vat = "{money(asked - quote)} of VAT at {words.percent(vat_rate)}"
      "Quoted at {money(quote)} plus {vat}, making {money(asked)}{limit}."
    }
    none => "Quoted at {money(asked)}{limit}."
  }
}

// What the item was worth, and how much of that has gone on its other damage.
pub fn valuation(finding: Finding) -> Text {
  (item, assessment) = (finding.entry.placed.item, finding.entry.assessment)
  life = state.book.policy.rule(finding.entry.placed.category).life
  worn_out = if assessment.had_worn_out { ", as it had worn out" } else { "" }
  others = finding.other_charges()
  less = if others > 0 { ", less {money(others)} for other damage" } else { "" }
  "Cost {money(item.cost)} on {date(item.fitted)}, over {life.with_noun("year", "years")}. "
    + "Worth {money(assessment.value)} on {date(assessment.valued_on)}{worn_out}{less}."
}

// All that a draft says of a charge, for a settlement to keep.
pub fn of_charge(finding: Finding, tenancy: Tenancy, home: Home) -> List<Text> {
  [evidence(finding, tenancy, home), pricing(finding), valuation(finding)]
}

// What a reader should know about the visits before trusting the comparison.
pub fn caveats(statement: Statement, home: Home, today: Day) -> List<Text> {
  tenancy = statement.tenancy
  if today < tenancy.start { return ["This tenancy hasn't started yet."] }

  var found = List<Text>()
  if home.visit_on(tenancy.start) is none {
    found.push(
      "No visit was logged on move-in day. Whatever the tenancy's first inspection of an item finds can't be charged."
    )
  }

  match tenancy.end {
    none => found.push("This tenancy has no move-out day yet, so items are valued as of today.")
    some(end) if today < end =>
      found.push("This tenancy is still running. Items are valued as of its move-out day.")
    some(end) if home.visit_on(end) is none => found.push(
      "No visit was logged on move-out day. Whatever is first found after it can't be charged."
    )
    some(_) => {}
  }

  found
}
