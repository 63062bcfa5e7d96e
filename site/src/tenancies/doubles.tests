// How a comparison charges a double. The page refuses to log one, so these come in from a backup.
import json
import test_tabs { css, open_tab }
import ../rules/examples { day }
import ../rules/logbook { Logbook }
import ../steps {
  backup_from, hall, log_stain, open_cleaned_hall, open_comparison, open_fitting, open_hall,
  open_settled_hall, restore, total_for, visit_hall,
}

with test_tabs

test "a defect that a backup has twice is only charged once, and the comparison says so" {
  tab = open_tab("/")
  restore(tab, backup_from(tab).replace("Red wine stain by the sofa", "Iron burn near the window"))
  tab.click("Restore")
  open_comparison(tab, "Tom Walker")
  expect tab.texts(css(".charge h3, .amount")) == ["Iron burn near the window", "£120.00"]
  open_comparison(tab, "Marta Kowal")
  expect tab.texts(css(".amount")) == ["£60.00", "£28.00", "£153.31"]
  expect tab.texts(css(".uncharged .badge"))[..2] == ["Already there", "Logged twice"]
}

test "a backup that has a stain again after its repair, with no inspection between, charges it once" {
  tab = open_cleaned_hall()
  visit_hall(tab, ["2023-06-01", "2024-01-01"])
  log_stain(tab, hall, "Ink", quote: "150")
  var book = json.decode<Logbook>(backup_from(tab))
  book.homes[1].remove_visit(day("2023-06-01"))
  restore(tab, json.encode(book))
  tab.click("Restore")
  tab.reload()
  expect total_for(tab, "Ann") == "£80.00"
  expect tab.texts(css(".uncharged :is(h3, p, .badge)")) == [
    "Ink",
    "Another entry for this item has the same words, and no inspection between the two found that a repair had worked.",
    "Logged twice",
  ]
}

test "a log or backup that has a stain twice, spaced in two ways, opens and charges the first" {
  tab = open_hall()
  visit_hall(tab, ["2022-01-01", "2023-01-01"])
  log_stain(tab, hall, "5 cm ink stain", quote: "200")
  visit_hall(tab, ["2024-01-01"])
  log_stain(tab, hall, "Wine", quote: "200")
  text = backup_from(tab).replace(`"Wine"`, `"5cm ink stain"`)
  if each(true, false) {
    tab.store(:unsent, "logbook", text)
    tab.reload()
  } else {
    restore(tab, text)
    tab.click("Restore")
  }

  expect total_for(tab, "Ann") == "£200.00" and tab.texts(css(".charge h3")) == ["5 cm ink stain"]
  expect tab.texts(css(".uncharged :is(h3, .badge)")) == ["5cm ink stain", "Logged twice"]
}

test "if one visit found both entries of a double, the first logged is charged, whatever their ids" {
  tab = open_hall()
  visit_hall(tab, ["2022-01-01", "2024-01-01"])
  log_stain(tab, hall, "5 cm ink stain", quote: "200")
  log_stain(tab, hall, "Wine", quote: "300")
  var book = json.decode<Logbook>(backup_from(tab))
  edit defects = book.homes[1].fittings[0].items[0].defects
  (defects[1].id, defects[1].description) = (defects[0].id + each(1, -1), "5cm ink stain")
  restore(tab, json.encode(book))
  tab.click("Restore")
  expect total_for(tab, "Ann") == "£200.00"
  expect tab.texts(css(".uncharged :is(h3, .badge)")) == ["5cm ink stain", "Logged twice"]
}

test "a defect that has been paid for isn't suggested under a double of it that comes first" {
  tab = open_settled_hall()
  var book = json.decode<Logbook>(backup_from(tab))
  edit defects = book.homes[1].fittings[0].items[0].defects
  defects[0].seen = [day("2026-01-01")]
  (defects[1].id, defects[1].description) = (1, "ink.")
  defects.swap(0, 1)
  restore(tab, json.encode(book))
  tab.click("Restore")
  expect total_for(tab, "Bo") == "£0.00"
  expect tab.texts(css(".uncharged :is(h3, .badge)"))
    == ["ink.", "Already settled", "Ink", "Logged twice"]
  open_fitting(tab, hall)
  expect tab.texts(css(".settled"))[0]
    == "Ann settled it for £150.00 on Jan 10, 2024, under another entry."
}
