import test_tabs { BrowserTab, css, open_tab, role }
import ../steps { complaints, fill, open_comparison, open_fitting }

with test_tabs

fn story_of(tab: BrowserTab, title: Str) -> List<Text> {
  open_fitting(tab, title)
  tab.texts(css(".story:first-child :is(.bracket-end, p)"))
}

test "a defect's story gives its window, whose it is, and how it ended" {
  tab = open_tab("/")
  expect story_of(tab, "Kitchen · Worktop") == [
    "Last inspected without it Jan 28, 2025",
    "First seen Oct 28, 2025",
    "Only part of the window lies within the tenancy of Marta Kowal. The item wasn't inspected on Feb 28, 2025. It was last seen on Feb 28, 2027, and its repair is quoted at £180.00.",
  ]
  expect story_of(tab, "Living room · Sofa")[0] == "Last inspected without it Never"
  expect story_of(tab, "Bathroom · Shower screen")[2].ends_with("It had gone by Jun 28, 2026.")
  expect story_of(tab, "Living room · Walls")[5].ends_with("It went with the item on Feb 11, 2025.")
}

test "an item with no defects is only called clear if it has been inspected" {
  tab = open_tab("/")
  open_fitting(tab, "Kitchen · Oven")
  expect tab.is_visible("No inspection has found a defect.")
  open_fitting(tab, "Bathroom · Extractor fan")
  expect tab.is_visible("Nobody has inspected it, so its condition isn't known.")
}

test "a repair's cost replaces the quote, until the repair is removed" {
  tab = open_tab("/")
  tab.click(role(:link, "Red wine stain by the sofa"))
  tab.click("Repair Red wine stain by the sofa")
  expect tab.value("Cost to the landlord (GBP)") == "85.00"
  fill(tab, [("Cost to the landlord (GBP)", "70")], "Save repair")
  open_comparison(tab, "Marta Kowal")
  expect tab.texts(css(".amount"))[0] == "£70.00"

  open_fitting(tab, "Living room · Carpet")
  tab.click("Repair Red wine stain by the sofa")
  tab.click("Remove repair")
  open_comparison(tab, "Marta Kowal")
  expect tab.texts(css(".amount"))[0] == "£85.00"
}

test "a repair can't come before a visit that still saw the defect, or after today" {
  tab = open_tab("/")
  open_fitting(tab, "Bathroom · Basin")
  tab.click("Repair Chip on the rim")
  fill(tab, [("Repaired on", "2027-01-01")], "Save repair")
  expect complaints(tab)[0].starts_with("A defect would be seen on Feb 28, 2027, after its repair.")
  fill(tab, [("Repaired on", "2027-03-02")], "Save repair")
  expect complaints(tab) == ["That day hasn't come yet."]
}
