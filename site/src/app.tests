import test_tabs { css, open_tab, wait }
import ./steps { choose_from_homes, fill, screens }

with test_tabs

test "every screen fits a phone" {
  set_time_limit(120s)
  tab = open_tab("/")
  tab.resize(360, 740)
  for address in screens {
    tab.visit(address)
    expect not tab.is_visible("Back to the start") and not tab.overflows_horizontally(css("html"))
  }
}

test "the top bar fits a tablet, even with a long address in it" {
  tab = open_tab("/")
  choose_from_homes(tab, "Rename this home")
  fill(tab, [("Name or address", "Flat 12, The Old Maltings, Great Northern Road")], "Save home")
  for width in [600, 768, 820, 960, 1080] {
    tab.resize(width, 900)
    expect not tab.overflows_horizontally(css("html"))
  }
}

test "on a phone, the whole timeline is in view, and a charge's reason has room" {
  tab = open_tab("/")
  tab.resize(360, 740)
  expect tab.bounding_boxes(css(".check")).all(mark => 0.0 < mark.x < 360.0)
  tab.visit("/homes/1/tenancies/4")
  expect tab.bounding_box(css(".charge:first-child p")).width > 180.0
}

test "an address that leads nowhere says so" {
  for address in [
    "/nowhere", "/homes/1/fittings/2", "/homes/1/visits/2001-01-01", "/homes/2/forecast",
  ] {
    expect open_tab(address).is_visible("Back to the start")
  }
}

test "a page that's left open overnight offers the new day" {
  tab = open_tab("/")
  wait(24h)
  tab.click("Log a visit")
  expect tab.value("Day of the visit") == "2027-03-02"
}

test "pressing and typing at random breaks nothing" {
  set_time_limit(120s)
  tab = open_tab(
    each("/", "/homes/1/visits/2027-02-28", "/homes/1/fittings/5", "/homes/1/tenancies/4")
  )
  tab.run_random_steps(60)
}
