import random
import test_tabs { css, open_tab, wait }
import ./steps {
  add_carpet, choose_from_homes, expect_in_view, expect_warning_in_view, fill, grade,
  unsaved_warning,
}

with test_tabs

const screens: List<Str> = [
  "/homes/1",
  "/homes/1/fittings/5",
  "/homes/1/visits",
  "/homes/1/visits/2027-02-28",
  "/homes/1/tenancies",
  "/homes/1/tenancies/4",
  "/homes/1/forecast",
  "/agency",
]

test "every screen fits a phone" {
  set_time_limit(120s)
  tab = open_tab("/")
  tab.resize(360, 740)
  for address in screens {
    tab.visit(address)
    expect not tab.is_visible("Back to the start") and not tab.overflows_horizontally(css("html"))
  }
}

test "the top bar fits a tablet, even with a long address in it" {
  tab = open_tab("/")
  choose_from_homes(tab, "Rename this home")
  fill(tab, [("Name or address", "Flat 12, The Old Maltings, Great Northern Road")], "Save home")
  for width in [600, 768, 820, 960, 1080] {
    tab.resize(width, 900)
    expect not tab.overflows_horizontally(css("html"))
  }
}

test "on a phone, the whole timeline is in view, and a charge's reason has room" {
  tab = open_tab("/")
  tab.resize(360, 740)
  expect tab.bounding_boxes(css(".check")).all(mark => 0.0 < mark.x < 360.0)
  tab.visit("/homes/1/tenancies/4")
  expect tab.bounding_box(css(".charge:first-child p")).width > 180.0
}

// A small phone, upright and on its side, and a laptop.
const windows: List<(Int, Int)> = [(360, 640), (640, 360), (1280, 720)]

test "while a change isn't saved, every screen has the warning in view, and clear of its controls" {
  set_time_limit(240s)
  (window, address) = (each(windows), each(screens + ["/nowhere"]))
  tab = open_tab(address)
  tab.resize(window.0, window.1)
  tab.set_storage_full(true)
  choose_from_homes(tab, "Rename this home")
  fill(tab, [("Name or address", "Unsaved")], "Save home")
  expect_in_view(tab, css("h1"), window)
  expect_warning_in_view(tab, window)

  tab.scroll_by("Undo", 0.0, 10_000.0)
  expect_warning_in_view(tab, window)
  expect_in_view(tab, "Undo", window)
}

test "so has a form that stays open from one change to the next, however it's scrolled" {
  set_time_limit(120s)
  window = each(windows)
  tab = open_tab("/")
  tab.resize(window.0, window.1)
  tab.click("Add fittings")
  tab.set_storage_full(true)
  add_carpet(tab, "Hall")

  // This outlasts the toast, which is over the foot of the form.
  wait(6s)
  for distance in [-10_000.0, 10_000.0] {
    tab.scroll_by(css("dialog"), 0.0, distance)
    expect_warning_in_view(tab, window)
    expect not tab.bounding_box(css("dialog")).overlaps(tab.bounding_box(unsaved_warning()))
  }

  expect_in_view(tab, "Done", window)
  tab.click("Download the logbook")
  expect tab.downloads()[0].text().contains(`"room":"Hall"`)
  tab.click("Done")
  expect_warning_in_view(tab, window)
}

test "the keyboard's focus is scrolled clear of the warning" {
  set_time_limit(120s)
  tab = open_tab("/homes/1/visits/2027-02-28")
  tab.resize(375, 760)
  tab.set_storage_full(true)
  grade(tab, "Bathroom · Extractor fan", "Good")
  bar = tab.bounding_box(css(".shell > header"))
  for _ in 0..60 {
    tab.press("shift+tab")
    expect tab.bounding_box(css(":focus")).y >= bar.y + bar.height
  }
}

// Opening a page is slow, so this draws one long session in place of many short ones.
test "the page warns, and a reload asks, just while a reload would lose a grade" {
  set_time_limit(120s)
  tab = open_tab("/homes/1/visits/2027-02-28")
  chosen = css("[data-fitting$=Oven] [aria-pressed=true]")
  var draws = random.new(1), is_full = false, saved = tab.texts(chosen), questions = 0
  for _ in 0..150 {
    shown = tab.texts(chosen)
    match draws.below(6) {
      0 => {
        is_full = not is_full
        tab.set_storage_full(is_full)
      }
      1 => {
        tab.reload()
        if shown != saved { questions += 1 }
        expect tab.texts(chosen) == saved
      }
      2 => if tab.is_enabled("Undo") { tab.click("Undo") }
      else => grade(tab, "Kitchen · Oven", ["Good", "Fair", "Worn"][draws.below(3)])
    }

    if not is_full and tab.texts(chosen) != shown { saved = tab.texts(chosen) }
    expect tab.browser_messages() == List.filled(questions, "Leave site?")
    expect tab.count(unsaved_warning()) == if tab.texts(chosen) == saved { 0 } else { 1 }
  }

  expect questions > 0
}

test "an address that leads nowhere says so" {
  for address in [
    "/nowhere", "/homes/1/fittings/2", "/homes/1/visits/2001-01-01", "/homes/2/forecast",
  ] {
    expect open_tab(address).is_visible("Back to the start")
  }
}

test "a page that's left open overnight offers the new day" {
  tab = open_tab("/")
  wait(24h)
  tab.click("Log a visit")
  expect tab.value("Day of the visit") == "2027-03-02"
}

test "pressing and typing at random breaks nothing" {
  set_time_limit(120s)
  tab = open_tab(
    each("/", "/homes/1/visits/2027-02-28", "/homes/1/fittings/5", "/homes/1/tenancies/4")
  )
  tab.run_random_steps(60)
}
