import test_tabs { BrowserTab, css, open_tab, role }
import ../steps {
  choose_from_more, complaints, confirm, fill, grade, hall, log_replacement, log_stain,
  open_comparison, open_fitting, open_hall, start_visit, total_for, visit_hall,
}

with test_tabs

fn open(title: Str) -> BrowserTab {
  tab = open_tab("/")
  open_fitting(tab, title)
  tab
}

test "a replacement starts a new history, and doesn't raise the charge for the old item" {
  tab = open("Bedroom · Carpet")
  log_replacement(tab, cost: "900")
  expect tab.texts(css(".item h2")) == [
    "Fitted on Mar 1, 2027 for £900.00",
    "Fitted on Jan 28, 2021 for £640.00, and taken out on Mar 1, 2027",
  ]
  expect tab.is_visible("Nobody has inspected it, so its condition isn't known.")
  open_comparison(tab, "Marta Kowal")
  expect tab.texts(css(".amount"))[3] == "£153.31"

  open_fitting(tab, "Bedroom · Carpet")
  choose_from_more(tab, "Remove the last replacement")
  expect tab.texts(css(".item h2")) == ["Fitted on Jan 28, 2021 for £640.00"]
}

test "a replacement can't come before a visit that saw the old item's defect" {
  tab = open("Bathroom · Basin")
  log_replacement(tab, date: "2027-01-01")
  expect complaints(tab)[0].starts_with("One of its defects was still seen on Feb 28, 2027.")
}

test "a fitting that has been taken out isn't offered at later visits" {
  tab = open("Living room · Sofa")
  expect tab.is_visible("Value today")
  choose_from_more(tab, "Take out without replacing")
  fill(tab, [("Taken out on", "2027-02-28")], "Take it out")
  expect not tab.is_visible("Value today")
  start_visit(tab, "2027-03-01")
  expect tab.has_text(role(:status), "0 of 13")

  open_fitting(tab, "Living room · Sofa")
  choose_from_more(tab, "It wasn't taken out")
  tab.visit("/homes/1/visits/2027-03-01")
  expect tab.has_text(role(:status), "0 of 14")
}

// Half the cost halves the value, and a floor lasts 5,478 days, of which 3,256 are left.
test "correcting an item's cost or category changes its charge" {
  tab = open("Bedroom · Carpet")
  tab.click("Correct")
  fill(tab, [("Cost when new (GBP)", "320")], "Save item")
  choose_from_more(tab, "Edit its name, room or category")
  fill(tab, [("Fitting", "Laminate"), ("Category", "Hard floors")], "Save fitting")
  expect tab.texts(css("h1")) == ["Bedroom · Laminate"]
  open_comparison(tab, "Marta Kowal")
  expect tab.texts(css(".amount"))[3] == "£190.20"
}

test "a deleted fitting leaves the timeline" {
  tab = open("Kitchen · Oven")
  choose_from_more(tab, "Delete this fitting")
  confirm(tab)
  expect tab.count(css(".fitting")) == 13 and tab.count(css("[data-fitting$=Oven]")) == 0
}

test "a replacement can't be removed if a visit saw it after the old item had gone" {
  tab = open("Kitchen · Oven")
  choose_from_more(tab, "Take out without replacing")
  fill(tab, [("Taken out on", "2027-02-28")], "Take it out")
  log_replacement(tab)
  start_visit(tab, "2027-03-01")
  grade(tab, "Kitchen · Oven", "As new")
  open_fitting(tab, "Kitchen · Oven")
  choose_from_more(tab, "Remove the last replacement")
  expect tab.is_visible("An item would be inspected on Mar 1, 2027, when it wasn't in the home.")
  expect tab.count(css(".item h2")) == 2
}

test "a replacement, a removal or a correction can't be dated tomorrow" {
  tab = open("Kitchen · Oven")
  match each(0..3) {
    0 => log_replacement(tab, date: "2027-03-02")
    1 => {
      choose_from_more(tab, "Take out without replacing")
      fill(tab, [("Taken out on", "2027-03-02")], "Take it out")
    }
    else => {
      tab.click("Correct")
      fill(tab, [("Fitted on", "2027-03-02")], "Save item")
    }
  }

  expect complaints(tab) == ["That day hasn't come yet."]
}

test "an item that's taken out is valued on that day, and can't be replaced before it" {
  tab = open_hall()
  visit_hall(tab, ["2022-01-01", "2023-01-01"])
  log_stain(tab, hall, "Ink", quote: "900")
  open_fitting(tab, hall)
  choose_from_more(tab, "Take out without replacing")
  fill(tab, [("Taken out on", "2023-07-01")], "Take it out")
  log_replacement(tab, date: "2023-06-01")
  expect complaints(tab) == ["The one before it wasn't taken out until Jul 1, 2023."]
  tab.click("Cancel")
  expect total_for(tab, "Ann") == "£562.97"
  expect tab.texts(css(".charge .value"))[0].ends_with("Worth £562.97 on Jul 1, 2023.")
}
