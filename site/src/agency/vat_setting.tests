import test_tabs { BrowserTab, css, open_tab, role }
import ../steps {
  hall, log_repair, log_stain, open_comparison, open_fitting, open_hall, open_stained_hall, rows,
  set_vat, total_for, visit_hall,
}

with test_tabs

const window = "Appeared between Jan 1, 2022 and Jan 1, 2024, wholly within this tenancy."

fn charges_for(tab: BrowserTab, tenant: Str) -> List<Text> {
  open_comparison(tab, tenant)
  tab.texts(css(".amount, .total strong"))
}

fn anns_reasons(tab: BrowserTab) -> List<Text> {
  open_comparison(tab, "Ann")
  tab.texts(css(".charge p")).map(reason => reason.replace("{window} ", ""))
}

// Ann's move-out finds a stain for each of these descriptions and quotes.
fn open_quoted_hall(stains: [(Str, Str)]) -> BrowserTab {
  tab = open_hall()
  visit_hall(tab, ["2022-01-01", "2024-01-01"])
  for (description, quote) in stains { log_stain(tab, hall, description, quote: quote) }
  tab
}

test "a quote has VAT added once there's a rate, which lasts, and takes one Undo" {
  tab = open_stained_hall()
  expect anns_reasons(tab) == ["Quoted at £200.00."] and not tab.screen().contains("VAT")
  expect charges_for(tab, "Ann") == ["£200.00", "£200.00"]
  set_vat(tab, "20")
  expect charges_for(tab, "Ann") == ["£240.00", "£240.00"]
  expect anns_reasons(tab) == ["Quoted at £200.00 plus £40.00 of VAT at 20%, making £240.00."]
  tab.click(role(:link, "Tenancies"))
  expect rows(tab, "Tenancies")[1].ends_with("£240.00")
  if each(true, false) {
    tab.click("Undo")
    expect total_for(tab, "Ann") == "£200.00"
  } else {
    tab.reload()
    expect total_for(tab, "Ann") == "£240.00"
  }
}

test "each charge's VAT is rounded by itself" {
  tab = open_quoted_hall([("Ink", "10.20"), ("Oil", "10.20")])
  set_vat(tab, "17.5")
  expect charges_for(tab, "Ann") == ["£11.99", "£11.99", "£23.98"]
  expect anns_reasons(tab)[0] == "Quoted at £10.20 plus £1.79 of VAT at 17.5%, making £11.99."
}

test "less than half a penny of VAT is dropped" {
  tab = open_quoted_hall([("Ink", "10.01")])
  set_vat(tab, "20")
  expect total_for(tab, "Ann") == "£12.01"
}

test "a repair's cost gets no VAT, and the quote has it again if the repair fails" {
  tab = open_quoted_hall([("Ink", "200")])
  set_vat(tab, "20")
  log_repair(tab, "Ink", "2024-01-15", "180")
  expect total_for(tab, "Ann") == "£180.00"
  expect anns_reasons(tab) == ["Repaired on Jan 15, 2024 for £180.00."]
  open_fitting(tab, hall)
  tab.click("Mark as failed: the repair of Ink")
  expect total_for(tab, "Ann") == "£240.00"
}

test "a defect with no quote still needs one, and an item that's beyond repair gets no VAT" {
  tab = open_quoted_hall([("Ink", "")])
  set_vat(tab, "20")
  expect charges_for(tab, "Ann") == ["Needs a quote", "£0.00"]
  tab.click("Edit Ink")
  tab.click("The item is beyond repair")
  tab.click("Save defect")
  expect total_for(tab, "Ann") == "£500.00" and not tab.screen().contains("VAT")
}

test "VAT doesn't take a charge above the value that's left, and the reason says so" {
  tab = open_quoted_hall([("Ink", "450"), ("Oil", "1000000")])
  set_vat(tab, "20")
  expect charges_for(tab, "Ann") == ["£500.00", "£0.00", "£500.00"]
  expect anns_reasons(tab) == [
    "Quoted at £450.00 plus £90.00 of VAT at 20%, making £540.00, which is more than the value that's left.",
    "Quoted at £1,000,000.00 plus £200,000.00 of VAT at 20%, making £1,200,000.00, which is more than the value that's left.",
  ]
}

test "a rate of VAT that isn't allowed is refused, and the old one stays" {
  tab = open_stained_hall()
  set_vat(tab, "100")
  expect total_for(tab, "Ann") == "£400.00"
  for mistake in ["-1", "100.01", "17.555", "abc", "", "1,000"] {
    tab.reload()
    set_vat(tab, mistake)
    expect tab.has_text(css("#notices"), "from 0 to 100, with up to two decimal places.")
    expect tab.value("VAT on quotes") == "100" and tab.is_disabled("Undo")
  }

  expect total_for(tab, "Ann") == "£400.00"
}

test "a rate of VAT can be typed with a point or a comma" {
  tab = open_tab("/")
  set_vat(tab, each("17,25", " 17.25 "))
  expect tab.value("VAT on quotes") == "17.25"
}

test "the example's quotes all get VAT, and its forecast doesn't" {
  set_time_limit(120s)
  tab = open_tab("/homes/1/forecast")
  forecast = tab.texts(css("main"))
  set_vat(tab, "20")
  expect charges_for(tab, "Marta Kowal") == ["£102.00", "£72.00", "£28.00", "£153.31", "£355.31"]
  expect tab.texts(css(".charge .value"))[0].ends_with("less £144.00 for other damage.")
  expect total_for(tab, "Tom Walker") == "£144.00" and total_for(tab, "Priya Nair") == "£66.00"
  tab.click(role(:link, "Timeline"))
  expect tab.texts(css(".headline strong"))[0] == "£355.31"
  tab.click(role(:link, "Forecast"))
  expect tab.texts(css("main")) == forecast
}
