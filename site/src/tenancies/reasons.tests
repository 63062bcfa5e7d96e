import test_tabs { BrowserTab, css, open_tab }
import ../steps { grade, log_stain, open_comparison, open_fitting }

fn reason_for(tab: BrowserTab, description: Str) -> Text {
  open_comparison(tab, "Marta Kowal")
  position = tab.texts(css(".uncharged h3")).find(description) else panic("that isn't listed")
  tab.texts(css(".uncharged p"))[position]
}

test "damage isn't said to have gone at no cost if the landlord has logged a repair"
    with test_tabs {
  tab = open_tab("/")
  expect reason_for(tab, "Hair dye on the seal")
    == "A later inspection found that it had gone, at no cost to the landlord."

  open_fitting(tab, "Bathroom · Shower screen")
  tab.click("Repair Hair dye on the seal")
  tab.click("Save repair")
  expect reason_for(tab, "Hair dye on the seal")
    == "An inspection found that it had gone before its repair on Mar 1, 2027, which cost £25.00."
}

test "a defect isn't said to have come with the home if the move-in didn't find it" with test_tabs {
  tab = open_tab("/homes/1/visits/2025-02-28")
  tab.click("Chip on the rim")
  expect reason_for(tab, "Split seam on the left arm")
    == "First seen on Feb 28, 2021, so it came with the home."
  expect reason_for(tab, "Chip on the rim")
    == "First seen on Feb 28, 2023, before this tenancy, though it wasn't found on Feb 28, 2025."
}

test "an item isn't said never to have been clear if a later inspection found it so"
    with test_tabs {
  tab = open_tab("/homes/1/visits/2026-06-28")
  grade(tab, "Bathroom · Extractor fan", "Good")
  log_stain(tab, "Bathroom · Extractor fan", "Paint drip")
  tab.visit("/homes/1/visits/2027-02-28")
  grade(tab, "Bathroom · Extractor fan", "Good")
  tab.click("Paint drip")
  expect reason_for(tab, "Paint drip")
    == "Appeared on or before Jun 28, 2026. The item had no earlier inspection."
}
