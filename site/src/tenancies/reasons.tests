import messages
import test_tabs { BrowserTab, css, open_tab }
import ../rules/clerk { Start, Step, has_same_note, home_after, on }
import ../rules/policy { Policy }
import ../rules/statement { draft }
import ../steps { grade, log_stain, open_comparison, open_fitting }

fn reason_for(tab: BrowserTab, description: Str) -> Text {
  open_comparison(tab, "Marta Kowal")
  position = tab.texts(css(".uncharged h3")).find(description) else panic("that isn't listed")
  tab.texts(css(".uncharged p"))[position]
}

test "damage isn't said to have gone at no cost if the landlord has logged a repair"
    with test_tabs {
  tab = open_tab("/")
  expect reason_for(tab, "Hair dye on the seal")
    == "A later inspection found that it had gone, at no cost to the landlord."

  open_fitting(tab, "Bathroom · Shower screen")
  tab.click("Repair Hair dye on the seal")
  tab.click("Save repair")
  expect reason_for(tab, "Hair dye on the seal")
    == "An inspection found that it had gone before its repair on Mar 1, 2027."
}

test "a defect isn't said to have come with the home if the move-in didn't find it" with test_tabs {
  tab = open_tab("/homes/1/visits/2025-02-28")
  tab.click("Chip on the rim")
  expect reason_for(tab, "Split seam on the left arm")
    == "First seen on Feb 28, 2021, so it came with the home."
  expect reason_for(tab, "Chip on the rim")
    == "First seen on Feb 28, 2023, before this tenancy, though it wasn't found on Feb 28, 2025."
}

test "an item isn't said never to have been clear if a later inspection found it so"
    with test_tabs {
  tab = open_tab("/homes/1/visits/2026-06-28")
  grade(tab, "Bathroom · Extractor fan", "Good")
  log_stain(tab, "Bathroom · Extractor fan", "Paint drip")
  tab.visit("/homes/1/visits/2027-02-28")
  grade(tab, "Bathroom · Extractor fan", "Good")
  tab.click("Paint drip")
  expect reason_for(tab, "Paint drip")
    == "Appeared on or before Jun 28, 2026. The item had no earlier inspection."
}

// Returns the words of a reason that the log contradicts.
fn untruths(reason: Str, finding: Finding, tenancy: Tenancy) -> List<Text> {
  (defect, days) = (finding.line.defect, finding.entry.placed.item.checks.map(check => check.date))
  clear = days.filter(day => not defect.seen.has(day))
  met_on = defect.seen.filter(day => tenancy.covers(day)).min() else tenancy.start
  namesakes = finding.entry.placed.item.defects.filter(
    other => other.id != defect.id and has_same_note(other, defect)
  )
  facts: List<(Str, Bool)> = [
    (
      "no inspection between the two",
      namesakes.any(other => not clear.any(day => {
        other.is_repaired_by(day) and not other.seen.has(day) and day < defect.first_seen()
      })),
    ),
    ("at no cost", (defect.repair?.cost else 0) + defect.failed_repairs.sum(it => it.cost) == 0),
    ("had gone", clear.any(day => defect.first_seen() < day and tenancy.covers(day))),
    (
      "before its repair",
      clear.any(day => defect.first_seen() < day < (defect.repair?.date else day)),
    ),
    ("came with the home", not clear.any(day => tenancy.start <= day < met_on)),
    ("before this tenancy", defect.first_seen() < tenancy.start),
    ("no earlier inspection", days.min() == defect.first_seen()),
    (
      "wholly within",
      clear.any(day => tenancy.start <= day < defect.first_seen())
        and tenancy.covers(defect.first_seen()),
    ),
  ]

  facts.filter(((said, is_true)) => reason.contains(said) and not is_true).map(fact => "{fact.0}")
}

test "whatever a clerk does, no reason says what the log contradicts" (
  start: Start,
  steps: List<Step>,
) with Intl = messages.English {} {
  home = home_after(steps, start)
  for position, tenancy in home.tenancies.all {
    for finding in draft(home, position, Policy {}, on(8)).findings() {
      expect untruths(evidence(finding, tenancy, home), finding, tenancy) == []
    }
  }
}
