import test_tabs { BrowserTab, css, open_tab, role }
import ../steps {
  edit_ink, hall, log_stain, open_comparison, open_hall, open_settled_hall, open_visit, reopen_for,
  rows, set_carpet_life, settle_as_suggested, settlement_of, total_for, visit_hall,
}

with test_tabs

fn notice_for(tab: BrowserTab, tenant: Str) -> List<Text> {
  open_comparison(tab, tenant)
  tab.texts(css(".revisions li"))
}

test "a settlement outlasts a new rule and a new name, and the notice warns of what was overpaid" {
  tab = open_settled_hall()
  settled = settlement_of(tab, "Ann")
  expect tab.count(css(".revisions")) == 0
  set_carpet_life(tab, "4")
  edit_ink(tab, "What and where", "Biro")
  expect settlement_of(tab, "Ann") == settled and total_for(tab, "Bo") == "£0.00"
  expect notice_for(tab, "Ann") == [
    "“Ink” (now “Biro”) on Hall · Carpet: £200.00 then, and £0.00 now. It was agreed at £150.00, which is above today's suggestion.",
  ]
}

test "a defect that's logged late is in the notice, and counts for nothing until it's reopened" {
  tab = open_settled_hall()
  settled = settlement_of(tab, "Ann")
  open_visit(tab, "2024-01-01")
  log_stain(tab, hall, "Oil", quote: "40")
  tab.click("Yes")
  expect settlement_of(tab, "Ann") == settled and total_for(tab, "Bo") == "£99.82"
  expect notice_for(tab, "Ann") == ["“Oil” on Hall · Carpet: £0.00 then, and £40.00 now."]
  reopen_for(tab, "Ann")
  expect total_for(tab, "Ann") == "£240.00" and total_for(tab, "Bo") == "£9.82"
  expect notice_for(tab, "Ann") == []
}

test "the notice only warns of an agreed amount above today's suggestion, or that now needs a quote" {
  tab = open_settled_hall()
  warning = " It was agreed at £150.00, which is above today's suggestion."
  cases: List<(Text, Text)> = [
    ("150", "£150.00 now."),
    ("149.99", "£149.99 now.{warning}"),
    ("", "in need of a quote now.{warning}"),
  ]

  for (quote, ending) in cases {
    edit_ink(tab, "Quote for the repair (GBP)", quote)
    expect notice_for(tab, "Ann") == ["“Ink” on Hall · Carpet: £200.00 then, and {ending}"]
  }
}

test "the settlement is printed, and the notice isn't" {
  tab = open_tab("/")
  settle_as_suggested(tab, "Marta Kowal")
  set_carpet_life(tab, "4")
  open_comparison(tab, "Marta Kowal")
  expect tab.is_visible(css(".revisions"))
  tab.set_printing(true)
  expect not tab.is_visible(css(".revisions"))
  expect tab.is_visible(css(".settlement"))
    and tab.is_visible(css(".sheet:last-of-type .title .badge"))
}

test "the notice gives today's suggestion in today's currency, and the settlement keeps its own" {
  tab = open_hall()
  visit_hall(tab, ["2022-01-01", "2024-01-01"])
  log_stain(tab, hall, "Ink")
  settle_as_suggested(tab, "Ann")
  edit_ink(tab, "Quote for the repair (GBP)", "200")
  tab.click(role(:link, "Agency"))
  tab.type("Currency", "Euros")
  expect notice_for(tab, "Ann")
    == ["“Ink” on Hall · Carpet: in need of a quote then, and €200.00 now."]
  tab.click(role(:link, "Tenancies"))
  expect rows(tab, "Tenancies")
    == ["Bo Feb 1, 2024 Jan 1, 2026 0 €0.00", "Ann Jan 1, 2022 Jan 1, 2024 0 Settled £0.00"]
}
