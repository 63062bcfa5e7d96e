import test_tabs { BrowserTab, css, open_tab, role }
import ../steps {
  complaints, fill, hall, log_repair, open_cleaned_hall, open_comparison, open_fitting,
  open_settled_hall, open_stained_hall, open_visit, set_vat, total_for, visit_hall,
}

with test_tabs

fn story_of(tab: BrowserTab, title: Str) -> List<Text> {
  open_fitting(tab, title)
  tab.texts(css(".story:first-child :is(.bracket-end, p)"))
}

test "a defect's story gives its window, whose it is, and how it ended" {
  tab = open_tab("/")
  expect story_of(tab, "Kitchen · Worktop") == [
    "Last inspected without it Jan 28, 2025",
    "First seen Oct 28, 2025",
    "Only part of the window lies within the tenancy of Marta Kowal. The item wasn't inspected on Feb 28, 2025. It was last seen on Feb 28, 2027, and its repair is quoted at £180.00.",
  ]
  expect story_of(tab, "Living room · Sofa")[0] == "Last inspected without it Never"
  expect story_of(tab, "Bathroom · Shower screen")[2].ends_with("It had gone by Jun 28, 2026.")
  expect story_of(tab, "Living room · Walls")[5].ends_with("It went with the item on Feb 11, 2025.")
}

test "an item with no defects is only called clear if it has been inspected" {
  tab = open_tab("/")
  open_fitting(tab, "Kitchen · Oven")
  expect tab.is_visible("No inspection has found a defect.")
  open_fitting(tab, "Bathroom · Extractor fan")
  expect tab.is_visible("Nobody has inspected it, so its condition isn't known.")
}

test "a repair's cost replaces the quote, until the repair is removed" {
  tab = open_tab("/")
  tab.click(role(:link, "Red wine stain by the sofa"))
  tab.click("Repair Red wine stain by the sofa")
  expect tab.value("Cost to the landlord (GBP)") == "85.00"
  fill(tab, [("Cost to the landlord (GBP)", "70")], "Save repair")
  open_comparison(tab, "Marta Kowal")
  expect tab.texts(css(".amount"))[0] == "£70.00"

  open_fitting(tab, "Living room · Carpet")
  tab.click("Repair Red wine stain by the sofa")
  tab.click("Remove repair")
  open_comparison(tab, "Marta Kowal")
  expect tab.texts(css(".amount"))[0] == "£85.00"
}

test "a repair can't come before a visit that still saw the defect, or after today" {
  tab = open_tab("/")
  open_fitting(tab, "Bathroom · Basin")
  tab.click("Repair Chip on the rim")
  fill(tab, [("Repaired on", "2027-01-01")], "Save repair")
  expect complaints(tab)[0].starts_with("A defect would be seen on Feb 28, 2027, after its repair.")
  fill(tab, [("Repaired on", "2027-03-02")], "Save repair")
  expect complaints(tab) == ["That day hasn't come yet."]
}

fn fail_repair(tab: BrowserTab) {
  open_fitting(tab, hall)
  tab.click("Mark as failed: the repair of Ink")
}

const take_back = "It didn't fail: the repair of Ink on Feb 1, 2023"

test "a stain whose repair failed keeps its window, and is ticked, priced and repaired again" {
  tab = open_cleaned_hall()
  visit_hall(tab, ["2024-01-01"])
  fail_repair(tab)
  expect tab.has_text(css("dialog.question"), "inspected again on Jan 1, 2024.")
  tab.click("Yes")
  tab.click("Edit Ink")
  fill(tab, [("Quote for the repair (GBP)", "150")], "Save defect")
  expect tab.is_visible(take_back)
  expect total_for(tab, "Ann") == "£150.00" and tab.texts(css(".amount")) == ["£150.00"]

  log_repair(tab, "Ink", "2024-01-15", "120")
  tab.reload()
  expect story_of(tab, hall) == [
    "Last inspected without it Jan 1, 2022",
    "First seen Jan 1, 2023",
    "The whole window lies within the tenancy of Ann. It was repaired on Jan 15, 2024 for £120.00.",
    "A repair on Feb 1, 2023 for £80.00 failed.",
  ]
  expect not tab.is_visible(take_back) and total_for(tab, "Ann") == "£120.00"
}

test "marking a repair as failed can be taken back, once no later visit has the stain ticked" {
  tab = open_cleaned_hall()
  visit_hall(tab, ["2024-01-01"])
  before = story_of(tab, hall)
  fail_repair(tab)
  tab.click("Yes")
  tab.reload()
  tab.click(take_back)
  expect tab.is_visible(
    "A defect would be seen on Jan 1, 2024, after its repair. If it had gone by then, untick it at that visit."
  )

  open_visit(tab, "2024-01-01")
  tab.click("Ink")
  open_fitting(tab, hall)
  tab.click(take_back)
  expect story_of(tab, hall) == before and total_for(tab, "Ann") == "£80.00"
}

test "a stain that went after its repair had failed isn't said to have cost the landlord nothing" {
  tab = open_cleaned_hall()
  visit_hall(tab, ["2024-01-01"])
  fail_repair(tab)
  tab.click("No")
  expect total_for(tab, "Ann") == "£0.00"
  expect tab.texts(css(".uncharged p"))
    == ["A later inspection found that it had gone. A repair that failed isn't charged for."]
}

test "a story says who settled the defect, and for how much" {
  (typed, shown) = each(("150", "£150.00"), ("0", "£0.00"))
  tab = open_settled_hall(ink: typed)
  open_fitting(tab, hall)
  expect tab.texts(css(".story :is(h3, .settled)"))
    == ["Ink", "Ann settled it for {shown} on Jan 10, 2024.", "Wine"]
}

test "a quote is kept and shown as it was given, and is said to be before VAT if there's any" {
  tab = open_stained_hall()
  expect story_of(tab, hall)[2].ends_with("its repair is quoted at £200.00.")
  set_vat(tab, "20")
  expect story_of(tab, hall)[2].ends_with("its repair is quoted at £200.00, before VAT.")
  tab.click("Edit Ink")
  expect tab.value("Quote for the repair, before VAT (GBP)") == "200.00"
  tab.click("Save defect")
  expect total_for(tab, "Ann") == "£240.00"

  open_visit(tab, "2026-01-01")
  tab.click("New defect on {hall}")
  expect tab.is_visible("Quote for the repair, before VAT (GBP)")
}

test "a new repair's cost starts at the quote, and the form says if that's before VAT" {
  tab = open_stained_hall()
  rate = each("0", "20")
  set_vat(tab, rate)
  open_fitting(tab, hall)
  tab.click("Repair Ink")
  expect tab.value("Cost to the landlord (GBP)") == "200.00"
  expect tab.has_text(css("dialog form"), "before VAT") == (rate == "20")
}
