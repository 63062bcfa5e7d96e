import json
import test_tabs { BrowserTab, css, open_tab, role, wait }
import ../rules/examples { day }
import ../steps {
  choose_from_homes, expect_in_view, expect_warning_in_view, start_visit, unsaved_warning, fill,
  grade, hall, log_stain, open_cleaned_hall, open_comparison, open_fitting, open_hall,
  open_new_home, open_settled_hall, open_stained_hall, set_vat, settle_as_suggested, settlement_of,
  total_for, visit_hall,
}

with test_tabs

fn backup_from(tab: BrowserTab) -> Text {
  tab.click(role(:link, "Agency"))
  tab.click("Download a backup")
  tab.downloads()[0].text()
}

fn restore(tab: BrowserTab, text: Str) {
  tab.add_file("backup.json", "application/json", text.bytes)
  tab.type(css("input[type=file]"), "backup.json")
  wait(1s)
}

test "a backup brings a logbook to another browser, and restoring it can be undone" {
  text = backup_from(open_new_home())
  tab = open_tab("/agency", browser: "office")
  restore(tab, text)
  expect tab.is_visible("It has 2 homes, and takes the place of all that's here now.")
  tab.click("Restore")
  choose_from_homes(tab, "2 Mill Lane")
  expect tab.texts(css("h1")) == ["2 Mill Lane"]
  tab.click("Undo")
  expect tab.is_visible("That home isn't in this logbook")
}

test "a file that's cut short, or that lists a defect twice, is turned away" {
  tab = open_tab("/")
  text = backup_from(tab)
  for damaged in [text[..500], text.replace(`"id":7,`, `"id":6,`)] {
    tab.reload()
    restore(tab, damaged)
    expect tab.has_text(role(:alert), "isn't a backup from this page") and tab.is_disabled("Undo")
  }
}

test "a saved logbook that can't be read is offered as a file" {
  tab = open_tab("/")
  tab.store(:unsent, "logbook", `{"homes":[{"id"`)
  tab.reload()
  tab.click("Download what was saved")
  expect tab.downloads()[0].text() == `{"homes":[{"id"`
}

test "when storage is full, the page says so, and a download has every change since" {
  tab = open_tab("/homes/1/visits/2027-02-28")
  tab.set_storage_full(true)
  grade(tab, "Bedroom · Roller blind", "Worn")
  choose_from_homes(tab, "Rename this home")
  fill(tab, [("Name or address", "Unsaved")], "Save home")
  expect tab.has_text(css(".progress-bar"), "13 of 14")
  tab.click("Download the logbook")
  expect tab.downloads()[0].text().contains("Unsaved")
}

// Starts a visit, and grades a carpet that's a long way down once the storage is full.
fn grade_with_no_room(window: (Int, Int)) -> BrowserTab {
  tab = open_tab("/")
  tab.resize(window.0, window.1)
  start_visit(tab, "2027-03-01")
  tab.set_storage_full(true)
  grade(tab, "Bedroom · Carpet", "Worn")
  tab
}

test "when storage fills during a walk round, the warning is in view, down to the foot of the page" {
  set_time_limit(120s)
  window = each((375, 760), (1280, 720))
  tab = grade_with_no_room(window)
  expect tab.bounding_box(css("h1")).y < 0.0
  expect_warning_in_view(tab, window)
  tab.scroll_by(css("[data-fitting='Bedroom · Carpet']"), 0.0, 10_000.0)
  expect_warning_in_view(tab, window)
  expect_in_view(tab, "Finish", window)
  tab.click("Finish")
  expect tab.address() == "/homes/1" and tab.browser_messages() == []

  tab.click("Download the logbook")
  book = json.decode<Logbook>(tab.downloads()[0].text())
  carpet = book.homes[0].fittings.first_where(it => it.title() == "Bedroom · Carpet")
  expect carpet?.latest().grade_on(day("2027-03-01")) == :worn
}

test "a reload asks first while a grade isn't saved" {
  tab = grade_with_no_room((1280, 720))
  tab.reload()
  expect tab.browser_messages() == ["Leave site?"]
}

test "once a save succeeds, the warning goes, and a reload asks nothing and keeps both grades" {
  tab = grade_with_no_room((1280, 720))
  expect tab.count(unsaved_warning()) == 1
  tab.set_storage_full(false)
  grade(tab, "Kitchen · Oven", "Fair")
  expect tab.count(unsaved_warning()) == 0
  tab.reload()
  expect tab.browser_messages() == []
  expect tab.texts(css("[aria-pressed=true]:not(.skipped)")) == ["Fair", "Worn"]
}

test "a tab that couldn't save doesn't erase what another has saved since" {
  (stuck, other) = (open_tab("/homes/1/visits/2027-02-28"), open_tab("/homes/1"))
  stuck.set_storage_full(true)
  grade(stuck, "Bedroom · Roller blind", "Worn")
  stuck.set_storage_full(false)
  choose_from_homes(other, "Rename this home")
  fill(other, [("Name or address", "Saved since")], "Save home")
  wait(1s)

  if each(true, false) { grade(stuck, "Kitchen · Oven", "Good") } else { stuck.click("Undo") }
  other.reload()
  expect other.texts(css("h1")) == ["Saved since"]
  expect stuck.is_visible("Download the logbook")
}

test "a tab that couldn't save catches up once there's room, if no other has saved" {
  tab = open_tab("/homes/1/visits/2027-02-28")
  tab.set_storage_full(true)
  grade(tab, "Bedroom · Roller blind", "Worn")
  tab.set_storage_full(false)
  grade(tab, "Bathroom · Extractor fan", "Good")
  tab.reload()
  expect tab.has_text(css(".progress-bar"), "14 of 14")
}

test "a defect that a backup has twice is only charged once, and the comparison says so" {
  tab = open_tab("/")
  restore(tab, backup_from(tab).replace("Red wine stain by the sofa", "Iron burn near the window"))
  tab.click("Restore")
  open_comparison(tab, "Tom Walker")
  expect tab.texts(css(".charge h3, .amount")) == ["Iron burn near the window", "£120.00"]
  open_comparison(tab, "Marta Kowal")
  expect tab.texts(css(".amount")) == ["£60.00", "£28.00", "£153.31"]
  expect tab.texts(css(".uncharged .badge"))[..2] == ["Already there", "Logged twice"]
}

test "a backup that has a stain again after its repair, with no inspection between, charges it once" {
  tab = open_cleaned_hall()
  visit_hall(tab, ["2023-06-01", "2024-01-01"])
  log_stain(tab, hall, "Ink", quote: "150")
  var book = json.decode<Logbook>(backup_from(tab))
  book.homes[1].remove_visit(day("2023-06-01"))
  restore(tab, json.encode(book))
  tab.click("Restore")
  tab.reload()
  expect total_for(tab, "Ann") == "£80.00"
  expect tab.texts(css(".uncharged :is(h3, p, .badge)")) == [
    "Ink",
    "Another entry for this item has the same words, and no inspection between the two found that a repair had worked.",
    "Logged twice",
  ]
}

test "a log or backup that has a stain twice, spaced in two ways, opens and charges the first" {
  tab = open_hall()
  visit_hall(tab, ["2022-01-01", "2023-01-01"])
  log_stain(tab, hall, "5 cm ink stain", quote: "200")
  visit_hall(tab, ["2024-01-01"])
  log_stain(tab, hall, "Wine", quote: "200")
  text = backup_from(tab).replace(`"Wine"`, `"5cm ink stain"`)
  if each(true, false) {
    tab.store(:unsent, "logbook", text)
    tab.reload()
  } else {
    restore(tab, text)
    tab.click("Restore")
  }

  expect total_for(tab, "Ann") == "£200.00" and tab.texts(css(".charge h3")) == ["5 cm ink stain"]
  expect tab.texts(css(".uncharged :is(h3, .badge)")) == ["5cm ink stain", "Logged twice"]
}

test "if one visit found both entries, the one that was logged first is charged, whatever their ids" {
  tab = open_hall()
  visit_hall(tab, ["2022-01-01", "2024-01-01"])
  log_stain(tab, hall, "5 cm ink stain", quote: "200")
  log_stain(tab, hall, "Wine", quote: "300")
  var book = json.decode<Logbook>(backup_from(tab))
  edit defects = book.homes[1].fittings[0].items[0].defects
  (defects[1].id, defects[1].description) = (defects[0].id + each(1, -1), "5cm ink stain")
  restore(tab, json.encode(book))
  tab.click("Restore")
  expect total_for(tab, "Ann") == "£200.00"
  expect tab.texts(css(".uncharged :is(h3, .badge)")) == ["5cm ink stain", "Logged twice"]
}

test "a backup keeps deposits and settlements" {
  first = open_settled_hall()
  settled = settlement_of(first, "Ann")
  tab = open_tab("/agency", browser: "office")
  restore(tab, backup_from(first))
  tab.click("Restore")
  choose_from_homes(tab, "2 Mill Lane")
  expect settlement_of(tab, "Ann") == settled and settled.has("To return to the tenant £660.00")
  expect total_for(tab, "Bo") == "£99.82"
}

test "a backup that agrees more than was suggested, or has an entry paid for twice, is turned away" {
  tab = open_settled_hall()
  settle_as_suggested(tab, "Bo")
  text = backup_from(tab)
  ids = json.decode<Logbook>(text).homes[1].defect_ids()
  forged = [
    text.replace(`"agreed":150.00`, `"agreed":200.01`),
    text.replace(`"suggested":200.00,`, ""),
    text.replace("\"defect_id\":{ids[1]}", "\"defect_id\":{ids[0]}"),
  ]

  for damaged in forged {
    tab.reload()
    restore(tab, damaged)
    expect tab.has_text(role(:alert), "isn't a backup from this page") and tab.is_disabled("Undo")
  }

  restore(tab, text.replace(`"agreed":150.00`, `"agreed":200.00`))
  expect tab.is_visible("Restore this backup?")
}

test "a defect that has been paid for isn't suggested under a second entry that comes first" {
  tab = open_settled_hall()
  var book = json.decode<Logbook>(backup_from(tab))
  edit defects = book.homes[1].fittings[0].items[0].defects
  defects[0].seen = [day("2026-01-01")]
  (defects[1].id, defects[1].description) = (1, "ink.")
  defects.swap(0, 1)
  restore(tab, json.encode(book))
  tab.click("Restore")
  expect total_for(tab, "Bo") == "£0.00"
  expect tab.texts(css(".uncharged :is(h3, .badge)"))
    == ["ink.", "Already settled", "Ink", "Logged twice"]
  open_fitting(tab, hall)
  expect tab.texts(css(".settled"))[0]
    == "Ann settled it for £150.00 on Jan 10, 2024, under another entry."
}

test "a backup keeps the rate of VAT" {
  first = open_stained_hall()
  set_vat(first, "20")
  tab = open_tab("/agency", browser: "office")
  restore(tab, backup_from(first))
  tab.click("Restore")
  expect tab.value("VAT on quotes") == "20"
  choose_from_homes(tab, "2 Mill Lane")
  expect total_for(tab, "Ann") == "£240.00"
}

test "a backup with a rate of VAT that isn't allowed is turned away" {
  tab = open_tab("/")
  text = backup_from(tab)
  for rate in ["101", "100.01", "-1", "17.555", `"abc"`, "null"] {
    tab.reload()
    restore(tab, text.replace(`"vat_rate":0.00`, "\"vat_rate\":{rate}"))
    expect tab.has_text(role(:alert), "isn't a backup from this page") and tab.is_disabled("Undo")
  }

  restore(tab, text.replace(`"vat_rate":0.00`, `"vat_rate":100`))
  expect tab.is_visible("Restore this backup?")
}

// This is how a log was written before there were deposits, settlements and VAT.
const old_log = """
  \{"homes":[\{"id":5,"name":"2 Mill Lane","is_example":false,"tenancies":\{"all":[
  \{"id":1,"tenant":"Ann","start":"2022-01-01","end":"2024-01-01"},
  \{"id":2,"tenant":"Bo","start":"2024-01-01","end":"2026-01-01"}]},
  "visits":[\{"date":"2022-01-01"},\{"date":"2024-01-01"},\{"date":"2026-01-01"}],
  "fittings":[\{"id":3,"room":"Hall","name":"Carpet","category":"carpet","items":[
  \{"fitted":"2020-01-01","cost":1000.00,"checks":[\{"date":"2022-01-01","grade":"good"},
  \{"date":"2024-01-01","grade":"good"},\{"date":"2026-01-01","grade":"good"}],"defects":[
  \{"id":6,"kind":"stain","description":"Ink","seen":["2024-01-01"],"remedy":\{"quoted":200.00}},
  \{"id":7,"kind":"stain","description":"Wine","seen":["2026-01-01"],"remedy":\{"quoted":200.00}}
  ]}]}]}],"policy":\{"rules":[]},"currency":"eur"}
  """

test "an old log or backup opens with nothing settled, no VAT, and the same charges" {
  tab = open_tab("/agency")
  set_vat(tab, "20")
  if each(true, false) {
    tab.store(:unsent, "logbook", old_log)
    tab.reload()
  } else {
    restore(tab, old_log)
    tab.click("Restore")
  }

  expect tab.value("VAT on quotes") == "0"
  expect total_for(tab, "Ann") == "€200.00" and total_for(tab, "Bo") == "€49.82"
}
