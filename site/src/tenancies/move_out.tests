import test_tabs { BrowserTab, css, open_tab }
import ../steps {
  add_carpet, add_tenancy, agreed_for, fill, grade, hall, log_repair, log_stain, open_comparison,
  open_hall, open_new_home, open_visit, rows, set_vat, start_visit, total, total_for, visit_hall,
}

with test_tabs

fn open_martas() -> BrowserTab {
  tab = open_tab("/")
  open_comparison(tab, "Marta Kowal")
  tab
}

test "each charge has its evidence, its price and the item's value" {
  tab = open_martas()
  expect tab.texts(css(".charge h3, .charge .amount")) == [
    "Red wine stain by the sofa", "£85.00",
    "Six picture-hook holes", "£60.00",
    "Cracked salad drawer", "£28.00",
    "Bleach spill by the wardrobe", "£153.31",
  ]
  expect total(tab) == "£326.31" and tab.count(css(".alert")) == 0
  expect tab.texts(css(".charge p"))[2]
    == "Appeared between Feb 28, 2025 and Oct 28, 2025, wholly within this tenancy. Repaired on Dec 7, 2025 for £28.00."
  expect tab.texts(css(".charge .value"))[0]
    == "Cost £1,150.00 on Jan 28, 2021, over 8 years. Worth £275.49 on Feb 28, 2027, less £120.00 for other damage."
}

test "a charge's bar divides what the item cost" {
  tab = open_martas()
  widths = tab.bounding_boxes(css(".charge:first-child .bar span")).map(box => box.width)
  for i, pounds in [874.51, 120.0, 85.0, 70.49] {
    expect (widths[i] / widths.sum() * 1150.0 - pounds).abs() < 0.5
  }
}

test "each defect that isn't charged says why" {
  tab = open_martas()
  expect tab.texts(css(".uncharged h3, .uncharged .badge")) == [
    "Iron burn near the window", "Already there",
    "Split seam on the left arm", "Already there",
    "Sun-faded lining", "Fair wear",
    "Pan scorch beside the hob", "Can't be placed",
    "Gouge by the washer", "Already there",
    "Chip on the rim", "Already there",
    "Hair dye on the seal", "Put right",
  ]
  expect tab.texts(css(".uncharged p"))[3]
    == "Appeared between Jan 28, 2025 and Oct 28, 2025, a window that opens 31 days before move-in. The item wasn't inspected on Feb 28, 2025."
}

test "a dear quote is held to the value that's left, and a missing one is asked for" {
  tab = open_martas()
  tab.click("Edit Red wine stain by the sofa")
  fill(tab, [("Quote for the repair (GBP)", "900")], "Save defect")
  tab.click("Edit Six picture-hook holes")
  fill(tab, [("Quote for the repair (GBP)", "")], "Save defect")
  expect tab.texts(css(".amount")) == ["£155.49", "Needs a quote", "£28.00", "£153.31"]
  expect tab.texts(css(".charge p"))[0]
    .ends_with("Quoted at £900.00, which is more than the value that's left.")
  expect total(tab) == "£336.80"
}

test "a comparison warns of a visit that's missing, and says how far a window overhangs" {
  tab = open_martas()
  tab.click("Edit tenancy")
  fill(tab, [("Move-in day", "2025-02-20"), ("Move-out day", "2027-02-27")], "Save tenancy")
  expect tab.texts(css(".alert")).map(text => text.cut('.').0)
    == ["No visit was logged on move-in day", "No visit was logged on move-out day"]
  expect tab.texts(css(".uncharged p"))[1].ends_with("a window that closes 1 day after move-out.")
}

test "from an empty home to two move-outs, one stain is charged once" {
  tab = open_new_home()
  tab.click("Add fittings")
  add_carpet(tab, "Hall")
  tab.click("Done")
  add_tenancy(tab, "Ann", "2022-01-01", "2024-01-01")
  add_tenancy(tab, "Bo", "2024-01-01")
  for day in ["2022-01-01", "2024-01-01", "2027-03-01"] {
    start_visit(tab, day)
    grade(tab, "Hall · Carpet", "Good")
    if day == "2024-01-01" { log_stain(tab, "Hall · Carpet", "Ink", quote: "750") }
  }

  expect total_for(tab, "Ann") == "£500.00"
  expect total_for(tab, "Bo") == "£0.00"
    and tab.texts(css(".uncharged .badge")) == ["Already there"]
  expect tab.has_text(css(".alert"), "valued as of today")
}

// The walls are worth 271.81, and the holes have taken 60 of that.
test "a second defect that's beyond repair is charged what the first has left" {
  tab = open_tab("/homes/1/visits/2027-02-28")
  tab.click("New defect on Living room · Walls")
  tab.click("The item is beyond repair")
  fill(tab, [("What and where", "Mural"), ("Kind", "Stain")], "Log defect")
  open_comparison(tab, "Marta Kowal")
  expect tab.texts(css(".amount"))[1..3] == ["£60.00", "£211.81"]
  expect tab.texts(css(".charge .value"))[2].ends_with("less £60.00 for other damage.")
}

fn log_thinning(tab: BrowserTab, is_beyond_repair: Bool) {
  tab.click("New defect on {hall}")
  if is_beyond_repair { tab.click("The item is beyond repair") }
  fill(tab, [("What and where", "Threadbare"), ("Kind", "Thinning")], "Log defect")
}

test "a carpet that has worn through isn't charged for, whether it was stained before or after" {
  tab = open_hall()
  visit_hall(tab, ["2022-01-01"])
  worn_on = each("2023-01-01", "2024-01-01")
  for day in ["2023-01-01", "2024-01-01"] {
    visit_hall(tab, [day])
    if day == worn_on { log_thinning(tab, true) } else { log_stain(tab, hall, "Ink", quote: "900") }
  }

  expect total_for(tab, "Ann") == "£0.00"
  expect tab.texts(css(".charge h3, .charge .amount")) == ["Ink", "£0.00"]
  expect tab.texts(css(".charge p"))[0].ends_with(
    "this tenancy. The item had worn out and had to be replaced anyway, so nothing is charged."
  )
  expect tab.texts(css(".charge .value")) == [
    "Cost £1,000.00 on Jan 1, 2020, over 8 years. Worth £0.00 on Jan 1, 2024, as it had worn out.",
  ]
  expect rows(tab, "Room by room") == ["Hall · Carpet Good Good Damaged Worn out £0.00"]
}

test "damage to an item that had worn out by move-in needs no quote, and blames no other damage" {
  tab = open_hall()
  visit_hall(tab, ["2022-01-01"])
  log_thinning(tab, true)
  visit_hall(tab, ["2024-01-01"])
  log_stain(tab, hall, "Ink")
  expect total_for(tab, "Ann") == "£0.00" and tab.texts(css(".amount")) == ["£0.00"]
  expect tab.texts(css(".charge .value"))[0]
    .ends_with("Worth £0.00 on Jan 1, 2024, as it had worn out.")
}

test "wear takes nothing off unless it had put the item beyond repair by move-out" {
  tab = open_hall()
  visit_hall(tab, ["2022-01-01", "2024-01-01"])
  log_stain(tab, hall, "Ink", quote: "900")
  is_found_later = each(true, false)
  if is_found_later { visit_hall(tab, ["2024-02-01"]) }
  log_thinning(tab, is_found_later)
  expect total_for(tab, "Ann") == "£500.00" and not tab.has_text(css(".charge"), "worn out")
}

test "an item's value goes to its defects in the order that they were logged" {
  tab = open_hall()
  visit_hall(tab, ["2022-01-01", "2023-01-01", "2024-01-01"])
  log_stain(tab, hall, "Wine", quote: "400")
  open_visit(tab, "2023-01-01")
  log_stain(tab, hall, "Ink", quote: "300")
  tab.click("Yes")
  open_comparison(tab, "Ann")
  expect tab.texts(css(".charge h3, .amount")) == ["Wine", "£400.00", "Ink", "£100.00"]
}

fn change_dates(tab: BrowserTab, tenant: Str, field: Str, date: Str) {
  open_comparison(tab, tenant)
  tab.click("Edit tenancy")
  fill(tab, [(field, date)], "Save tenancy")
}

test "a third tenant's limit follows the first's draft, the second's settlement and a repair" {
  set_time_limit(120s)
  tab = open_hall()
  change_dates(tab, "Bo", "Move-out day", "2025-01-01")
  add_tenancy(tab, "Cy", "2025-02-01", "2026-01-01")
  visit_hall(tab, ["2022-01-01", "2024-01-01"])
  log_stain(tab, hall, "Ink", quote: "100")
  visit_hall(tab, ["2024-02-01", "2025-01-01"])
  log_stain(tab, hall, "Wine", quote: "100")
  visit_hall(tab, ["2025-02-01", "2026-01-01"])
  log_stain(tab, hall, "Oil", quote: "200")
  set_vat(tab, "20")
  expect total_for(tab, "Cy") == "£9.82"

  open_comparison(tab, "Bo")
  tab.click("Settle")
  fill(tab, [(agreed_for("Wine"), "50")], "Save settlement")
  expect total_for(tab, "Cy") == "£79.82"

  log_repair(tab, "Ink", "2026-01-01", "90")
  expect total_for(tab, "Cy") == "£199.82" and total_for(tab, "Ann") == "£90.00"
}

test "a stain that's found on a changeover day is charged to the tenant who is leaving" {
  tab = open_hall()
  change_dates(tab, "Bo", "Move-in day", "2024-01-01")
  visit_hall(tab, ["2022-01-01", "2024-01-01"])
  expect tab.texts(css("h1")) == ["Changeover, Ann to Bo"]
  log_stain(tab, hall, "Ink", quote: "200")
  visit_hall(tab, ["2026-01-01"])
  log_stain(tab, hall, "Wine", quote: "200")
  expect total_for(tab, "Ann") == "£200.00" and total_for(tab, "Bo") == "£49.82"
  expect tab.texts(css(".uncharged :is(h3, .badge)")) == ["Ink", "Already there"]
}

test "a comparison says if its tenancy is still running, or hasn't started" {
  tab = open_hall()
  change_dates(tab, "Bo", "Move-out day", "2027-07-01")
  add_tenancy(tab, "Cy", "2027-08-01")
  visit_hall(tab, ["2024-02-01", "2026-01-01"])
  log_stain(tab, hall, "Wine", quote: "200")
  expect total_for(tab, "Bo") == "£62.97" and not tab.is_visible("Settle")
  expect tab.texts(css(".alert"))
    == ["This tenancy is still running. Items are valued as of its move-out day."]
  open_comparison(tab, "Cy")
  expect tab.texts(css(".alert")) == ["This tenancy hasn't started yet."]
}
