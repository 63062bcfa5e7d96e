// README.md's worked example, and the limits that it warns of. If one changes, change the other.
import test_tabs { css, role }
import ./steps {
  add_carpet, add_deduction, agreed_for, balance, edit_ink, fill, grade, hall, log_repair,
  log_replacement, log_stain, open_fitting, open_hall, open_new_home, rows, settle_as_suggested,
  start_visit, total, total_for, visit_hall,
}

with test_tabs

test "the README's example goes from an empty home to a settled move-out" {
  tab = open_new_home()
  tab.click("Add fittings")
  add_carpet(tab, "Hall", fitted: "2020-01-01", cost: "1000")
  tab.click("Done")

  tab.click(role(:link, "Tenancies"))
  tab.click("Add a tenancy")
  terms: List<(Str, Str)> = [
    ("Tenant's name", "Ann"),
    ("Move-in day", "2022-01-01"),
    ("Move-out day", "2024-01-01"),
    ("Deposit (GBP)", "900"),
  ]

  fill(tab, terms, "Save tenancy")
  visit_hall(tab, ["2022-01-01", "2024-01-01"])
  log_stain(tab, hall, "Ink", quote: "600")

  tab.click(role(:link, "Tenancies"))
  tab.click(role(:link, "Ann"))
  expect tab.texts(css(".charge :is(p, .value)")) == [
    "Appeared between Jan 1, 2022 and Jan 1, 2024, wholly within this tenancy. Quoted at £600.00, which is more than the value that's left.",
    "Cost £1,000.00 on Jan 1, 2020, over 8 years. Worth £500.00 on Jan 1, 2024.",
  ]
  expect total(tab) == "£500.00"

  tab.click("Settle")
  tab.type(agreed_for("Ink"), "450")
  add_deduction(tab, "Cleaning", "90")
  tab.click("Save settlement")
  expect tab.is_visible(css(".settlement"))
  expect balance(tab)
    == ["Deposit £900.00", "Total deductions £540.00", "To return to the tenant £360.00"]
}

test "a later settlement and an earlier draft can come to more than the item cost, unwarned" {
  tab = open_hall()
  open_fitting(tab, hall)
  tab.click("Correct")
  fill(tab, [("Fitted on", "2022-01-01")], "Save item")
  visit_hall(tab, ["2022-01-01", "2024-01-01"])
  log_stain(tab, hall, "Ink")
  visit_hall(tab, ["2024-02-01", "2026-01-01"])
  log_stain(tab, hall, "Wine", quote: "500")
  settle_as_suggested(tab, "Bo")
  expect balance(tab)[1] == "Total deductions £500.00"
  edit_ink(tab, "Quote for the repair (GBP)", "900")
  expect total_for(tab, "Ann") == "£750.17" and tab.count(css(".alert")) == 0
}

test "marking a defect as beyond repair two years on changes its own tenant's draft" {
  (kind, drafted) = each(("Stain", "£500.00"), ("Thinning", "£0.00"))
  tab = open_hall()
  visit_hall(tab, ["2022-01-01", "2024-01-01"])
  log_stain(tab, hall, "Ink", quote: "200")
  tab.click("New defect on {hall}")
  fill(tab, [("What and where", "Patch"), ("Kind", kind)], "Log defect")
  expect total_for(tab, "Ann") == "£200.00"
  visit_hall(tab, ["2026-01-01"])
  tab.click("Edit Patch")
  tab.click("The item is beyond repair")
  tab.click("Save defect")
  expect total_for(tab, "Ann") == drafted
}

test "a grade of Worn out leaves an item's value alone" {
  tab = open_hall()
  for date in ["2022-01-01", "2024-01-01"] {
    start_visit(tab, date)
    grade(tab, hall, "Worn out")
  }

  log_stain(tab, hall, "Ink", quote: "900")
  expect total_for(tab, "Ann") == "£500.00"
}

test "renaming a defect that has been paid for lets its old words be charged again" {
  tab = open_hall()
  visit_hall(tab, ["2022-01-01", "2024-01-01"])
  log_stain(tab, hall, "Ink", quote: "100")
  settle_as_suggested(tab, "Ann")
  edit_ink(tab, "What and where", "Biro")
  visit_hall(tab, ["2024-02-01", "2026-01-01"])
  log_stain(tab, hall, "Ink", quote: "100")
  expect total_for(tab, "Bo") == "£100.00"
}

test "a repair that's dated after its item has gone still replaces the quote" {
  tab = open_hall()
  visit_hall(tab, ["2022-01-01", "2024-01-01"])
  log_stain(tab, hall, "Ink", quote: "200")
  open_fitting(tab, hall)
  log_replacement(tab, date: "2024-01-10")
  log_repair(tab, "Ink", "2027-01-01", "450")
  expect total_for(tab, "Ann") == "£450.00"
}

test "failing a repair on the day of a visit leaves its defect put right, with no question" {
  tab = open_hall()
  visit_hall(tab, ["2022-01-01", "2023-01-01"])
  log_stain(tab, hall, "Ink", quote: "200")
  log_repair(tab, "Ink", "2024-01-01", "80")
  visit_hall(tab, ["2024-01-01"])
  open_fitting(tab, hall)
  tab.click("Mark as failed: the repair of Ink")
  expect tab.count(css("dialog")) == 0 and total_for(tab, "Ann") == "£0.00"
  expect tab.texts(css(".uncharged .badge")) == ["Put right"]
}

test "an item that was graded Worn out and then mended is still forecast as due now" {
  tab = open_hall()
  start_visit(tab, "2027-01-01")
  grade(tab, hall, "Worn out")
  log_stain(tab, hall, "Ink")
  log_repair(tab, "Ink", "2027-01-02", "80")
  tab.click(role(:link, "Forecast"))
  expect rows(tab, "Replacements") == ["Hall · Carpet Worn out Now £1,000.00"]
}
