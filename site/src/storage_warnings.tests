import json
import random
import test_tabs { BrowserTab, css, open_tab, wait }
import ./rules/examples { day }
import ./rules/logbook { Logbook }
import ./steps { add_carpet, choose_from_homes, expect_in_view, fill, grade, screens, start_visit }

with test_tabs

fn unsaved_warning() -> Text {
  css("[role=alert]", showing: "couldn't save your last change")
}

fn expect_warning_in_view(tab: BrowserTab, window: (Int, Int)) {
  expect_in_view(tab, unsaved_warning(), window)
  expect_in_view(tab, "Download the logbook", window)
}

test "a saved logbook that can't be read is offered as a file" {
  tab = open_tab("/")
  tab.store(:unsent, "logbook", `{"homes":[{"id"`)
  tab.reload()
  tab.click("Download what was saved")
  expect tab.downloads()[0].text() == `{"homes":[{"id"`
}

test "when storage is full, the page says so, and a download has every change since" {
  tab = open_tab("/homes/1/visits/2027-02-28")
  tab.set_storage_full(true)
  grade(tab, "Bedroom · Roller blind", "Worn")
  choose_from_homes(tab, "Rename this home")
  fill(tab, [("Name or address", "Unsaved")], "Save home")
  expect tab.has_text(css(".progress-bar"), "13 of 14")
  tab.click("Download the logbook")
  expect tab.downloads()[0].text().contains("Unsaved")
}

// Starts a visit, and grades a carpet that's a long way down once the storage is full.
fn grade_with_no_room(window: (Int, Int)) -> BrowserTab {
  tab = open_tab("/")
  tab.resize(window.0, window.1)
  start_visit(tab, "2027-03-01")
  tab.set_storage_full(true)
  grade(tab, "Bedroom · Carpet", "Worn")
  tab
}

test "when storage fills during a walk round, the warning is in view, down to the foot of the page" {
  set_time_limit(120s)
  window = each((375, 760), (1280, 720))
  tab = grade_with_no_room(window)
  expect tab.bounding_box(css("h1")).y < 0.0
  expect_warning_in_view(tab, window)
  tab.scroll_by(css("[data-fitting='Bedroom · Carpet']"), 0.0, 10_000.0)
  expect_warning_in_view(tab, window)
  expect_in_view(tab, "Finish", window)
  tab.click("Finish")
  expect tab.address() == "/homes/1" and tab.browser_messages() == []

  tab.click("Download the logbook")
  book = json.decode<Logbook>(tab.downloads()[0].text())
  carpet = book.homes[0].fittings.first_where(it => it.title() == "Bedroom · Carpet")
  expect carpet?.latest().grade_on(day("2027-03-01")) == :worn
}

test "a reload asks first while a grade isn't saved" {
  tab = grade_with_no_room((1280, 720))
  tab.reload()
  expect tab.browser_messages() == ["Leave site?"]
}

test "once a save succeeds, the warning goes, and a reload asks nothing and keeps both grades" {
  tab = grade_with_no_room((1280, 720))
  expect tab.count(unsaved_warning()) == 1
  tab.set_storage_full(false)
  grade(tab, "Kitchen · Oven", "Fair")
  expect tab.count(unsaved_warning()) == 0
  tab.reload()
  expect tab.browser_messages() == []
  expect tab.texts(css("[aria-pressed=true]:not(.skipped)")) == ["Fair", "Worn"]
}

test "a tab that couldn't save doesn't erase what another has saved since" {
  (stuck, other) = (open_tab("/homes/1/visits/2027-02-28"), open_tab("/homes/1"))
  stuck.set_storage_full(true)
  grade(stuck, "Bedroom · Roller blind", "Worn")
  stuck.set_storage_full(false)
  choose_from_homes(other, "Rename this home")
  fill(other, [("Name or address", "Saved since")], "Save home")
  wait(1s)

  if each(true, false) { grade(stuck, "Kitchen · Oven", "Good") } else { stuck.click("Undo") }
  other.reload()
  expect other.texts(css("h1")) == ["Saved since"]
  expect stuck.is_visible("Download the logbook")
}

test "a tab that couldn't save catches up once there's room, if no other has saved" {
  tab = open_tab("/homes/1/visits/2027-02-28")
  tab.set_storage_full(true)
  grade(tab, "Bedroom · Roller blind", "Worn")
  tab.set_storage_full(false)
  grade(tab, "Bathroom · Extractor fan", "Good")
  tab.reload()
  expect tab.has_text(css(".progress-bar"), "14 of 14")
}

// A small phone, upright and on its side, and a laptop.
const windows: List<(Int, Int)> = [(360, 640), (640, 360), (1280, 720)]

test "while a change isn't saved, every screen has the warning in view, and clear of its controls" {
  set_time_limit(240s)
  (window, address) = (each(windows), each(screens + ["/nowhere"]))
  tab = open_tab(address)
  tab.resize(window.0, window.1)
  tab.set_storage_full(true)
  choose_from_homes(tab, "Rename this home")
  fill(tab, [("Name or address", "Unsaved")], "Save home")
  expect_in_view(tab, css("h1"), window)
  expect_warning_in_view(tab, window)

  tab.scroll_by("Undo", 0.0, 10_000.0)
  expect_warning_in_view(tab, window)
  expect_in_view(tab, "Undo", window)
}

test "the unsaved warning stays in view over a form that stays open after a change, however it's scrolled" {
  set_time_limit(120s)
  window = each(windows)
  tab = open_tab("/")
  tab.resize(window.0, window.1)
  tab.click("Add fittings")
  tab.set_storage_full(true)
  add_carpet(tab, "Hall")

  // This outlasts the toast, which is over the foot of the form.
  wait(6s)
  for distance in [-10_000.0, 10_000.0] {
    tab.scroll_by(css("dialog"), 0.0, distance)
    expect_warning_in_view(tab, window)
    expect not tab.bounding_box(css("dialog")).overlaps(tab.bounding_box(unsaved_warning()))
  }

  expect_in_view(tab, "Done", window)
  tab.click("Download the logbook")
  expect tab.downloads()[0].text().contains(`"room":"Hall"`)
  tab.click("Done")
  expect_warning_in_view(tab, window)
}

test "the keyboard's focus is scrolled clear of the warning of an unsaved change" {
  set_time_limit(120s)
  tab = open_tab("/homes/1/visits/2027-02-28")
  tab.resize(375, 760)
  tab.set_storage_full(true)
  grade(tab, "Bathroom · Extractor fan", "Good")
  bar = tab.bounding_box(css(".shell > header"))
  for _ in 0..60 {
    tab.press("shift+tab")
    expect tab.bounding_box(css(":focus")).y >= bar.y + bar.height
  }
}

// Opening a page is slow, so this draws one long session in place of many short ones.
test "the page warns, and a reload asks, just while a reload would lose a grade" {
  set_time_limit(120s)
  tab = open_tab("/homes/1/visits/2027-02-28")
  chosen = css("[data-fitting$=Oven] [aria-pressed=true]")
  var draws = random.new(1), is_full = false, saved = tab.texts(chosen), questions = 0
  for _ in 0..150 {
    shown = tab.texts(chosen)
    match draws.below(6) {
      0 => {
        is_full = not is_full
        tab.set_storage_full(is_full)
      }
      1 => {
        tab.reload()
        if shown != saved { questions += 1 }
        expect tab.texts(chosen) == saved
      }
      2 => if tab.is_enabled("Undo") { tab.click("Undo") }
      else => grade(tab, "Kitchen · Oven", ["Good", "Fair", "Worn"][draws.below(3)])
    }

    if not is_full and tab.texts(chosen) != shown { saved = tab.texts(chosen) }
    expect tab.browser_messages() == List.filled(questions, "Leave site?")
    expect tab.count(unsaved_warning()) == if tab.texts(chosen) == saved { 0 } else { 1 }
  }

  expect questions > 0
}
