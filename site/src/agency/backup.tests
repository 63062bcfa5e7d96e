import json
import test_tabs { BrowserTab, css, open_tab, role, wait }
import ../rules/examples { day }
import ../steps {
  choose_from_homes, fill, grade, hall, log_stain, open_cleaned_hall, open_comparison,
  open_new_home, total_for, visit_hall,
}

with test_tabs

fn backup_from(tab: BrowserTab) -> Text {
  tab.click(role(:link, "Agency"))
  tab.click("Download a backup")
  tab.downloads()[0].text()
}

fn restore(tab: BrowserTab, text: Str) {
  tab.add_file("backup.json", "application/json", text.bytes)
  tab.type(css("input[type=file]"), "backup.json")
  wait(1s)
}

test "a backup brings a logbook to another browser, and restoring it can be undone" {
  text = backup_from(open_new_home())
  tab = open_tab("/agency", browser: "office")
  restore(tab, text)
  expect tab.is_visible("It has 2 homes, and takes the place of all that's here now.")
  tab.click("Restore")
  choose_from_homes(tab, "2 Mill Lane")
  expect tab.texts(css("h1")) == ["2 Mill Lane"]
  tab.click("Undo")
  expect tab.is_visible("That home isn't in this logbook")
}

test "a file that's cut short, or that lists a defect twice, is turned away" {
  tab = open_tab("/")
  text = backup_from(tab)
  for damaged in [text[..500], text.replace(`"id":7,`, `"id":6,`)] {
    tab.reload()
    restore(tab, damaged)
    expect tab.has_text(role(:alert), "isn't a backup from this page") and tab.is_disabled("Undo")
  }
}

test "a saved logbook that can't be read is offered as a file" {
  tab = open_tab("/")
  tab.store(:unsent, "logbook", `{"homes":[{"id"`)
  tab.reload()
  tab.click("Download what was saved")
  expect tab.downloads()[0].text() == `{"homes":[{"id"`
}

test "when storage is full, the page says so, and a download has every change since" {
  tab = open_tab("/homes/1/visits/2027-02-28")
  tab.set_storage_full(true)
  grade(tab, "Bedroom · Roller blind", "Worn")
  choose_from_homes(tab, "Rename this home")
  fill(tab, [("Name or address", "Unsaved")], "Save home")
  expect tab.has_text(css(".progress-bar"), "13 of 14")
  tab.click("Download the logbook")
  expect tab.downloads()[0].text().contains("Unsaved")
}

test "a tab that couldn't save doesn't erase what another has saved since" {
  (stuck, other) = (open_tab("/homes/1/visits/2027-02-28"), open_tab("/homes/1"))
  stuck.set_storage_full(true)
  grade(stuck, "Bedroom · Roller blind", "Worn")
  stuck.set_storage_full(false)
  choose_from_homes(other, "Rename this home")
  fill(other, [("Name or address", "Saved since")], "Save home")
  wait(1s)

  if each(true, false) { grade(stuck, "Kitchen · Oven", "Good") } else { stuck.click("Undo") }
  other.reload()
  expect other.texts(css("h1")) == ["Saved since"]
  expect stuck.is_visible("Download the logbook")
}

test "a tab that couldn't save catches up once there's room, if no other has saved" {
  tab = open_tab("/homes/1/visits/2027-02-28")
  tab.set_storage_full(true)
  grade(tab, "Bedroom · Roller blind", "Worn")
  tab.set_storage_full(false)
  grade(tab, "Bathroom · Extractor fan", "Good")
  tab.reload()
  expect tab.has_text(css(".progress-bar"), "14 of 14")
}

test "a defect that a backup has twice is only charged once, and the comparison says so" {
  tab = open_tab("/")
  restore(tab, backup_from(tab).replace("Red wine stain by the sofa", "Iron burn near the window"))
  tab.click("Restore")
  open_comparison(tab, "Tom Walker")
  expect tab.texts(css(".charge h3, .amount")) == ["Iron burn near the window", "£120.00"]
  open_comparison(tab, "Marta Kowal")
  expect tab.texts(css(".amount")) == ["£60.00", "£28.00", "£153.31"]
  expect tab.texts(css(".uncharged .badge"))[..2] == ["Already there", "Logged twice"]
}

test "a backup that has a stain again after its repair, with no inspection between, charges it once" {
  tab = open_cleaned_hall()
  visit_hall(tab, ["2023-06-01", "2024-01-01"])
  log_stain(tab, hall, "Ink", quote: "150")
  var book = json.decode<Logbook>(backup_from(tab))
  book.homes[1].remove_visit(day("2023-06-01"))
  restore(tab, json.encode(book))
  tab.click("Restore")
  tab.reload()
  expect total_for(tab, "Ann") == "£80.00"
  expect tab.texts(css(".uncharged :is(h3, p, .badge)")) == [
    "Ink",
    "Another entry for this item has the same words, and no inspection between the two found that a repair had worked.",
    "Logged twice",
  ]
}
