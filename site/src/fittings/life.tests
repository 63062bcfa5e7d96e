import test_tabs { css, open_tab }
import ../steps { add_carpet, grade, open_fitting, open_new_home, start_visit }

with test_tabs

// This carpet lost two grades in 1,461 days, just as the agency's eight years expect. On March 1,
// 2027 it has 306 of its 2,922 days left. The chart is 3,068 days wide.
test "a fitting's figures and chart follow its inspections" {
  tab = open_new_home()
  tab.click("Add fittings")
  add_carpet(tab, "Hall")
  tab.click("Done")
  for (day, label) in [("2025-01-01", "Worn"), ("2021-01-01", "Good")] {
    start_visit(tab, day)
    grade(tab, "Hall · Carpet", label)
  }

  open_fitting(tab, "Hall · Carpet")
  expect tab.texts(css("dt + dd")) == ["Worn", "£104.72", "10 months", "Now"]
  expect tab.attribute(css("polyline.graded"), "points") == "11.93,25 59.55,75"
  expect tab.attribute(css("polyline.projected"), "points") == "59.55,75 83.34,100"
  outline = tab.attribute(css("polygon"), "points") else ""
  expect outline.starts_with("0,100 0,0")
    and outline.contains(" 47.62,50.00 ")
    and outline.ends_with(" 95.24,100.00")
}

test "an item that was never inspected has a value, but no grade and no forecast" {
  tab = open_tab("/")
  open_fitting(tab, "Bathroom · Extractor fan")
  expect tab.texts(css("dt + dd")) == ["Not inspected", "£104.96", "7.0 years", "Unknown"]
  expect tab.count(css("polyline.projected, .dot")) == 0
}
