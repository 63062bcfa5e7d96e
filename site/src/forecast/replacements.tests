import test_tabs { BrowserTab, css, open_tab, role }
import ../steps { add_carpet, grade, open_new_home, rows, start_visit }

with test_tabs

// With one visit there's nothing to learn from, so a carpet loses a grade every two years.
fn open_four_carpets() -> BrowserTab {
  tab = open_new_home()
  tab.click("Add fittings")
  for (room, cost) in [("Attic", "800"), ("Den", "200"), ("Study", "400"), ("Porch", "50")] {
    add_carpet(tab, room, cost: cost)
  }

  tab.click("Done")
  start_visit(tab, "2026-01-15")
  grade(tab, "Attic · Carpet", "Good")
  grade(tab, "Den · Carpet", "Worn")
  grade(tab, "Study · Carpet", "Worn out")
  tab.click(role(:link, "Forecast"))
  tab
}

test "the forecast lists what's unknown, and then the soonest first" {
  set_time_limit(120s)
  tab = open_four_carpets()
  expect rows(tab, "Replacements") == [
    "Porch · Carpet Not inspected Unknown £50.00",
    "Study · Carpet Worn out Now £400.00",
    "Den · Carpet Worn January 2028 £200.00",
    "Attic · Carpet Good January 2032 £800.00",
  ]
  expect tab.texts(css(".stats dd")) == ["£600.00", "£1,400.00", "£50.00", "1 fitting"]
}

test "each year's column is as tall as its cost" {
  set_time_limit(120s)
  tab = open_four_carpets()
  expect tab.texts(css("figure li :is(strong, small)")).filter(text => text != "").join(" ")
    == "£400.00 2027 £200.00 2028 2029 2030 2031 £800.00 2032 2033 2034"
  heights = tab.bounding_boxes(css("figure a")).map(box => box.height)
  expect heights.map(height => (height / heights[2]).to_fixed(2)) == ["0.50", "0.25", "1.00"]
}

test "an item that's beyond repair is due now, whatever its grade" {
  tab = open_tab("/homes/1/forecast")
  expect rows(tab, "Replacements")[1] == "Bedroom · Carpet Worn Now, beyond repair £640.00"
}

test "a home with no fittings has nothing to forecast" {
  tab = open_new_home()
  tab.click(role(:link, "Forecast"))
  expect tab.is_visible("There are no fittings to forecast yet.")
}
