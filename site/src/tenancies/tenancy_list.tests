import test_tabs { css, open_tab, role, wait }
import ../steps { add_tenancy, complaints, confirm, fill, open_settled_hall, rows }

with test_tabs

// Marta owes 85 for the wine, 60 for the holes, 28 for the drawer, and the bedroom carpet's
// remaining value. That's 700 of its 2,922 days, or 153.31 of 640.
test "each tenancy is listed with its own charges, and a new one starts with none" {
  tab = open_tab("/")
  add_tenancy(tab, "Sam Okoye", "2027-02-28")
  expect rows(tab, "Tenancies") == [
    "Sam Okoye Feb 28, 2027 Not set 0 £0.00",
    "Marta Kowal Feb 28, 2025 Feb 28, 2027 1 £326.31",
    "Tom Walker Mar 28, 2023 Jan 28, 2025 0 £120.00",
    "Priya Nair Feb 28, 2021 Feb 28, 2023 0 £55.00",
  ]
}

test "a tenancy can't overlap another, or end before it starts" {
  tab = open_tab("/")
  add_tenancy(tab, "Sam Okoye", "2027-02-27")
  expect complaints(tab)[0].starts_with("That overlaps the tenancy of Marta Kowal.")
  fill(tab, [("Move-in day", "2027-06-01"), ("Move-out day", "2027-05-01")], "Save tenancy")
  expect complaints(tab) == ["Move-out has to come after move-in."]
}

test "if a tenant left a day before the last visit, what that found isn't charged" {
  tab = open_tab("/homes/1/tenancies")
  tab.click("Edit Marta Kowal")
  fill(tab, [("Move-out day", "2027-02-27")], "Save tenancy")
  expect rows(tab, "Tenancies")[0] == "Marta Kowal Feb 28, 2025 Feb 27, 2027 3 £88.00"
}

test "a deleted tenancy's defects stay, and are attributed to nobody" {
  tab = open_tab("/homes/1/tenancies")
  tab.click("Edit Tom Walker")
  tab.click("Delete tenancy")
  confirm(tab)
  expect rows(tab, "Tenancies").size == 2
  tab.click("Undo")
  expect rows(tab, "Tenancies").size == 3 and not tab.is_visible(role(:dialog))

  tab.click("Edit Tom Walker")
  tab.click("Delete tenancy")
  confirm(tab)
  tab.click(role(:link, "Timeline"))
  expect tab.texts(css("[data-defect^=Iron] .outcome")) == ["While empty"]
}

test "an open tenancy form takes in another tab's change, and doesn't save over it unasked" {
  (first, second) = (open_tab("/homes/1/tenancies"), open_tab("/homes/1/tenancies"))
  first.click("Edit Marta Kowal")
  first.type("Tenant's name", "Marta Kowalska")
  second.click("Edit Marta Kowal")
  fill(second, [("Move-out day", "2027-02-27")], "Save tenancy")
  wait(1s)
  first.click("Save tenancy")
  expect first.is_visible(role(:dialog)) and first.value("Move-out day") == "2027-02-27"
  first.click("Save tenancy")
  expect rows(first, "Tenancies")[0].starts_with("Marta Kowalska Feb 28, 2025 Feb 27, 2027")
}

test "a tenancy may have a deposit, which other edits keep" {
  tab = open_tab("/homes/1/tenancies")
  tab.click("Edit Marta Kowal")
  expect tab.value("Deposit (GBP)") == ""
  fill(tab, [("Deposit (GBP)", "-1")], "Save tenancy")
  expect complaints(tab) == ["Enter an amount from 0 to 1,000,000."]
  fill(tab, [("Deposit (GBP)", "950.50")], "Save tenancy")
  tab.click("Edit Marta Kowal")
  fill(tab, [("Tenant's name", "Marta K")], "Save tenancy")
  tab.reload()
  tab.click("Edit Marta K")
  expect tab.value("Deposit (GBP)") == "950.50"
}

test "a settled tenancy is marked, with its agreed total and other deductions" {
  tab = open_settled_hall()
  tab.click(role(:link, "Tenancies"))
  expect rows(tab, "Tenancies")
    == ["Bo Feb 1, 2024 Jan 1, 2026 0 £99.82", "Ann Jan 1, 2022 Jan 1, 2024 0 Settled £240.00"]
}
