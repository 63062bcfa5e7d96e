import test_tabs { BrowserTab, css, open_tab, wait }
import ../steps {
  add_deduction, add_tenancy, agreed_for, balance, complaints, confirm, fill, hall, is_within,
  log_stain, open_comparison, open_settled_hall, open_stained_hall, open_visit, reopen_for, set_vat,
  settle_as_suggested, settlement_of, total_for, whole_window,
}

with test_tabs

const anns: List<Text> = [
  "Tenant Ann",
  "Home 2 Mill Lane",
  "Tenancy Jan 1, 2022 to Jan 1, 2024",
  "Settled on Jan 10, 2024",
  "Ink Hall · Carpet Appeared between Jan 1, 2022 and Jan 1, 2024, wholly within this tenancy. Quoted at £200.00. "
    + "Cost £1,000.00 on Jan 1, 2020, over 8 years. Worth £500.00 on Jan 1, 2024. Suggested £200.00 Agreed £150.00",
  "Cleaning Other deduction £90.00",
  "Deposit £900.00",
  "Total deductions £240.00",
  "To return to the tenant £660.00",
]

test "a settlement takes the place of the draft, and one Undo takes it back" {
  tab = open_settled_hall()
  expect settlement_of(tab, "Ann") == anns
  expect tab.texts(css(".sheet > .title")) == ["Settlement", "Room by room From today's log"]
  expect total_for(tab, "Bo") == "£99.82"
  if each(true, false) {
    tab.click("Undo")
    expect total_for(tab, "Ann") == "£200.00" and total_for(tab, "Bo") == "£49.82"
    expect tab.texts(css(".sheet > .title h2, .title .badge"))
      == ["Suggested charges", "Noted, but not charged", "Room by room"]
  } else {
    tab.reload()
    expect settlement_of(tab, "Ann") == anns and total_for(tab, "Bo") == "£99.82"
  }
}

test "the settle form starts at the suggestions, and shows the balance as it's filled in" {
  tab = open_stained_hall()
  tab.click("Settle")
  expect tab.value("Day of settlement") == "2027-03-01" and tab.value(agreed_for("Ink")) == "200.00"
  expect balance(tab)
    == ["Deposit £900.00", "Total deductions £200.00", "To return to the tenant £700.00"]
  tab.type(agreed_for("Ink"), "150")
  add_deduction(tab, "Skip hire", "750")
  expect balance(tab)[2] == "To return to the tenant £0.00"
  add_deduction(tab, " Keys ", "12.50", number: 2)
  expect balance(tab)[2] == "Still owed by the tenant £12.50"
  tab.click("Remove deduction 1")
  expect balance(tab)[2] == "To return to the tenant £737.50"
  fill(tab, [("Note for Ink on {hall}", "Only faint")], "Save settlement")
  expect tab.texts(css(".note, .deduction")) == ["Note: Only faint", "Keys Other deduction £12.50"]
}

test "a refused settlement says what's wrong, and keeps what was typed" {
  tab = open_stained_hall()
  tab.click("Settle")
  add_deduction(tab, "Cleaning", "90")
  out_of_range = "“Ink” has to be agreed at an amount from nothing to the £200.00 that's suggested."
  mistakes: List<(Text, Text, Text)> = [
    (agreed_for("Ink"), "200.01", out_of_range),
    (agreed_for("Ink"), "-1", out_of_range),
    (
      "Day of settlement",
      "2023-12-31",
      "It can't be settled before move-out day, which was Jan 1, 2024.",
    ),
    ("Day of settlement", "2027-03-02", "The day of settlement hasn't come yet."),
    ("Amount of deduction 1", "0", "Enter an amount from 0.01 to 1,000,000."),
    ("Description of deduction 1", " ", "Fill this in."),
  ]

  for (field, mistake, complaint) in mistakes {
    before = tab.value(field)
    fill(tab, [(field, mistake)], "Save settlement")
    expect complaints(tab) == [complaint] and tab.value(field) == mistake
    expect tab.count(css(".settlement")) == 0
    tab.type(field, before)
  }

  tab.click("Save settlement")
  expect balance(tab)[2] == "To return to the tenant £610.00"
}

test "a tenancy can't be settled until its move-out day has come" {
  tab = open_stained_hall()
  add_tenancy(tab, "Cy", "2026-02-01", each("", "2027-03-02"))
  open_comparison(tab, "Cy")
  expect not tab.is_visible("Settle")
  expect tab.is_visible("A tenancy can't be settled until its move-out day has come.")
  tab.click("Edit tenancy")
  fill(tab, [("Move-out day", "2027-03-01")], "Save tenancy")
  expect tab.is_visible("Settle")
  settle_as_suggested(tab, "Cy")
  expect balance(tab)
    == ["Deposit £0.00", "Total deductions £0.00", "To return to the tenant £0.00"]
  expect tab.texts(css(".alert"))[0].starts_with("From today's log: No visit was logged on move-in")
}

test "a tenant whose deposit is short still owes the rest" {
  tab = open_stained_hall()
  tab.click("Edit tenancy")
  fill(tab, [("Deposit (GBP)", "100")], "Save tenancy")
  settle_as_suggested(tab, "Ann")
  expect balance(tab)[2] == "Still owed by the tenant £100.00"
}

test "waiving one charge makes no room for another, and one with no quote can only be nothing" {
  tab = open_stained_hall()
  open_visit(tab, "2024-01-01")
  for (description, quote) in [("Oil", "400"), ("Tea", "")] {
    log_stain(tab, hall, description, quote: quote)
    tab.click("Yes")
  }

  open_comparison(tab, "Ann")
  expect tab.texts(css(".amount")) == ["£200.00", "£300.00", "Needs a quote"]
  tab.click("Settle")
  fill(tab, [(agreed_for("Ink"), "0"), (agreed_for("Oil"), "300.01")], "Save settlement")
  expect complaints(tab)
    == ["“Oil” has to be agreed at an amount from nothing to the £300.00 that's suggested."]
  fill(tab, [(agreed_for("Oil"), "100"), (agreed_for("Tea"), "1")], "Save settlement")
  expect complaints(tab) == ["“Tea” needs a quote, so it can only be agreed at nothing."]
  fill(tab, [(agreed_for("Tea"), "0")], "Save settlement")
  expect tab.texts(css(".agreed .figure")) == [
    "Suggested £200.00", "Agreed £0.00",
    "Suggested £300.00", "Agreed £100.00",
    "Suggested Needed a quote", "Agreed £0.00",
  ]
  expect balance(tab)[2] == "To return to the tenant £800.00" and total_for(tab, "Bo") == "£149.82"
}

test "reopening asks first, and one Undo brings the settlement back" {
  tab = open_settled_hall()
  tab.click("Reopen")
  tab.click("Cancel")
  expect settlement_of(tab, "Ann") == anns
  reopen_for(tab, "Ann")
  expect total_for(tab, "Ann") == "£200.00" and total_for(tab, "Bo") == "£49.82"
  tab.click("Undo")
  expect settlement_of(tab, "Ann") == anns
}

const bo_first = "A later tenancy has been settled. Reopen the settlement of Bo first."

test "a settlement can't be reopened while a later one stands" {
  tab = open_settled_hall()
  settle_as_suggested(tab, "Bo")
  expect balance(tab)
    == ["Deposit £0.00", "Total deductions £99.82", "Still owed by the tenant £99.82"]
  open_comparison(tab, "Ann")
  tab.click("Reopen")
  expect tab.has_text(css("#notices"), bo_first) and settlement_of(tab, "Ann") == anns
  for tenant in ["Bo", "Ann"] { reopen_for(tab, tenant) }
  expect total_for(tab, "Ann") == "£200.00"
}

test "an earlier tenancy may be left unsettled, and then can't be settled" {
  tab = open_stained_hall()
  settle_as_suggested(tab, "Bo")
  expect balance(tab)[2] == "Still owed by the tenant £49.82"
  open_comparison(tab, "Ann")
  tab.click("Settle")
  expect tab.has_text(css("#notices"), bo_first) and not tab.is_visible("Save settlement")
}

// The first tab has the form open, with Ink at 150.
fn open_two_tabs() -> (BrowserTab, BrowserTab) {
  first = open_stained_hall()
  first.click("Settle")
  first.type(agreed_for("Ink"), "150")
  (first, open_tab(first.address()))
}

test "an open settle form can't settle over another tab's settlement, or ahead of a later one" {
  (first, second) = open_two_tabs()
  tenant = each("Ann", "Bo")
  settle_as_suggested(second, tenant)
  settled = settlement_of(second, tenant)
  wait(1s)
  first.click("Save settlement")
  expect complaints(first)[0].ends_with("Reopen the settlement of {tenant} first.")
  second.reload()
  expect settlement_of(second, tenant) == settled
}

test "an open settle form is held to a suggestion that another tab has lowered" {
  (first, second) = open_two_tabs()
  second.click("Edit Ink")
  fill(second, [("Quote for the repair (GBP)", "120")], "Save defect")
  wait(1s)
  first.click("Save settlement")
  first.click("Keep mine")
  first.click("Save settlement")
  expect complaints(first)[0].ends_with("to the £120.00 that's suggested.")
  expect first.value(agreed_for("Ink")) == "150"
}

test "an open settle form drops a charge that another tab has deleted, and takes in a new one" {
  (first, second) = open_two_tabs()
  open_visit(second, "2024-01-01")
  log_stain(second, hall, "Oil", quote: "40")
  second.click("Yes")
  second.click("Edit Ink")
  second.click("Delete defect")
  confirm(second)
  wait(1s)
  expect balance(first)[1] == "Total deductions £40.00"
  first.click("Save settlement")
  first.click(each("Keep mine", "Use theirs"))
  first.click("Save settlement")
  expect first.texts(css(".agreed h3")) == ["Oil"]
}

test "VAT is settled as part of a charge, and a new rate doesn't change the settlement" {
  tab = open_stained_hall()
  set_vat(tab, "20")
  open_comparison(tab, "Ann")
  tab.click("Settle")
  expect tab.value(agreed_for("Ink")) == "240.00"
  fill(tab, [(agreed_for("Ink"), "240.01")], "Save settlement")
  expect complaints(tab)[0].ends_with("to the £240.00 that's suggested.")
  fill(tab, [(agreed_for("Ink"), "240")], "Save settlement")
  settled = settlement_of(tab, "Ann")
  expect settled[4].contains("Quoted at £200.00 plus £40.00 of VAT at 20%, making £240.00.")
  expect settled[4].ends_with("Suggested £240.00 Agreed £240.00")
  expect settled.last() == "To return to the tenant £660.00" and tab.count(css(".revisions")) == 0

  set_vat(tab, "5")
  expect settlement_of(tab, "Ann") == settled
  expect tab.texts(css(".revisions li")) == [
    "“Ink” on Hall · Carpet: £240.00 then, and £210.00 now. It was agreed at £240.00, which is above today's suggestion.",
  ]
  expect total_for(tab, "Bo") == "£9.82"
}

test "a settlement from before there was a rate gets no VAT, for its tenant or the next one's limit" {
  tab = open_settled_hall()
  set_vat(tab, "20")
  expect settlement_of(tab, "Ann") == anns
  expect tab.texts(css(".revisions li"))
    == ["“Ink” on Hall · Carpet: £200.00 then, and £240.00 now."]
  expect total_for(tab, "Bo") == "£99.82"
}

test "an open settle form uses the rate of VAT that another tab has just set" {
  (first, second) = open_two_tabs()
  set_vat(second, "20")
  wait(1s)
  first.click("Save settlement")
  first.click("Keep mine")
  first.click("Save settlement")
  expect first.has_text(css(".agreed"), "£40.00 of VAT at 20%")
  expect first.texts(css(".agreed .figure")) == ["Suggested £240.00", "Agreed £150.00"]
}

test "the balance's last line stays in view, and never covers what has the focus" {
  set_time_limit(120s)
  window = each((1280, 720), (375, 760))
  tab = open_tab("/homes/1/tenancies/4")
  tab.resize(window.0, window.1)
  tab.click("Settle")
  tab.type("Agreed for Red wine stain by the sofa on Living room · Carpet", "50")
  (last_line, frame) = (css(".balance > :last-child"), tab.bounding_box(css("dialog[open]")))
  expect is_within(frame, whole_window(window))
  expect tab.texts(last_line) == ["Still owed by the tenant £291.31"]
  expect is_within(tab.bounding_box(last_line), frame)

  // Three more charges have two fields each, and then there are three buttons.
  for _ in 0..9 {
    tab.press("tab")
    (focused, line) = (tab.bounding_box(css("dialog :focus")), tab.bounding_box(last_line))
    expect is_within(line, frame) and is_within(focused, frame) and not focused.overlaps(line)
  }

  expect tab.is_focused("Save settlement")
  tab.click("Save settlement")
  expect tab.texts(css(".settlement .balance > :last-child"))
    == ["Still owed by the tenant £291.31"]
}
