import test_tabs { BrowserTab, css, open_tab, role }
import ../steps {
  balance, choose_from_homes, choose_from_more, complaints, confirm, fill, grade, hall, log_repair,
  open_fitting, open_settled_hall, open_visit, rows, settle_as_suggested, settlement_of, total_for,
}

with test_tabs

fn delete_carpet(tab: BrowserTab) {
  open_fitting(tab, hall)
  choose_from_more(tab, "Delete this fitting")
  confirm(tab)
}

fn is_refused(tab: BrowserTab, ending: Str) -> Bool { tab.has_text(css("#notices"), ending) }

const ann_first = "Reopen the settlement of Ann first."

test "a settled tenancy can't be edited or deleted" {
  tab = open_settled_hall()
  settled = settlement_of(tab, "Ann")
  changes: List<(Str, Str)> = [
    ("Deposit (GBP)", "800"),
    ("Move-in day", "2021-12-01"),
    ("Move-out day", "2025-01-01"),
    ("Tenant's name", "Anne"),
  ]

  for change in changes {
    tab.click("Edit tenancy")
    fill(tab, [change], "Save tenancy")
    expect complaints(tab) == ["This tenancy has been settled. {ann_first}"]
    tab.click("Cancel")
  }

  tab.click("Edit tenancy")
  tab.click("Delete tenancy")
  confirm(tab)
  expect is_refused(tab, ann_first)
  tab.reload()
  expect settlement_of(tab, "Ann") == settled
}

test "neither a settled defect nor its fitting can be deleted" {
  tab = open_settled_hall()
  if each(true, false) {
    delete_carpet(tab)
  } else {
    open_fitting(tab, hall)
    tab.click("Edit Ink")
    tab.click("Delete defect")
    confirm(tab)
  }

  expect is_refused(tab, "That would take a settled defect out of the log. {ann_first}")
  tab.reload()
  expect tab.texts(css(".story h3")) == ["Ink", "Wine"]
}

test "the only inspection that saw a settled defect can't be deleted, but its home can" {
  tab = open_settled_hall()
  settle_as_suggested(tab, "Bo")
  open_visit(tab, "2026-01-01")
  if each(true, false) { tab.click("Delete visit") } else { grade(tab, hall, "Not inspected") }
  confirm(tab)
  expect is_refused(tab, "Reopen the settlement of Bo first.") and tab.is_checked("Wine")
  delete_carpet(tab)
  expect is_refused(tab, "Reopen the settlements of Bo and Ann first.")
  choose_from_homes(tab, "Delete this home")
  confirm(tab)
  expect tab.texts(css("h1")) == ["14 Alder Row"]
}

test "a settled defect can be repaired, which gives the next tenant's limit back" {
  tab = open_settled_hall()
  settled = settlement_of(tab, "Ann")
  log_repair(tab, "Ink", "2026-01-01", "180")
  expect settlement_of(tab, "Ann") == settled and balance(tab)[1] == "Total deductions £240.00"
  expect total_for(tab, "Bo") == "£200.00"
}

test "a settlement keeps the names and the currency that it was made with" {
  tab = open_settled_hall()
  settled = settlement_of(tab, "Ann")
  choose_from_homes(tab, "Rename this home")
  fill(tab, [("Name or address", "The Mill")], "Save home")
  open_fitting(tab, hall)
  choose_from_more(tab, "Edit its name, room or category")
  fill(tab, [("Fitting", "Runner"), ("Category", "Furniture")], "Save fitting")
  tab.click(role(:link, "Agency"))
  tab.type("Currency", "Euros")
  expect settlement_of(tab, "Ann") == settled
  tab.click(role(:link, "Tenancies"))
  expect rows(tab, "Tenancies")[1].ends_with("Settled £240.00")
}

fn move_ink_into_bos_tenancy(tab: BrowserTab) {
  for date in ["2024-01-01", "2024-02-01"] {
    open_visit(tab, date)
    tab.click("Ink")
  }
}

test "a defect that has been paid for isn't suggested to the tenant that its window moves to" {
  tab = open_settled_hall()
  settled = settlement_of(tab, "Ann")
  move_ink_into_bos_tenancy(tab)
  expect total_for(tab, "Bo") == "£99.82"
  expect tab.texts(css(".uncharged :is(h3, p, .badge)")) == [
    "Ink",
    "Ann has paid for this in a settlement, so it isn't charged again.",
    "Already settled",
  ]
  expect settlement_of(tab, "Ann") == settled
  expect tab.texts(css(".revisions li"))[0].contains("£200.00 then, and £0.00 now. It was agreed")
}

test "a waived defect takes nothing off the next limit, and can be charged to its real tenant" {
  tab = open_settled_hall(ink: "0")
  expect total_for(tab, "Bo") == "£200.00"
  move_ink_into_bos_tenancy(tab)
  expect total_for(tab, "Bo") == "£249.82"
  expect tab.texts(css(".charge h3, .amount")) == ["Ink", "£200.00", "Wine", "£49.82"]
  settle_as_suggested(tab, "Bo")
  open_fitting(tab, hall)
  expect tab.texts(css(".story:first-child .settled"))
    == ["Ann settled it for £0.00 on Jan 10, 2024.", "Bo settled it for £200.00 on Mar 1, 2027."]
}

test "a settlement and its form fit a phone" {
  tab = open_tab("/homes/1/tenancies/4")
  tab.resize(360, 740)
  tab.click("Settle")
  expect not tab.overflows_horizontally(css("dialog"))
  tab.click("Save settlement")
  expect tab.is_visible(css(".settlement")) and not tab.overflows_horizontally(css("html"))
}
