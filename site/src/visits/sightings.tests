import test_tabs { BrowserTab, css, open_tab, role }
import ../steps {
  agreed_for, complaints, confirm, fill, grade, hall, log_stain, open_cleaned_hall, open_comparison,
  open_hall, open_visit, start_visit, total_for, visit_hall,
}

with test_tabs

fn outcome(tab: BrowserTab, description: Str) -> List<Text> {
  tab.click(role(:link, "Timeline"))
  tab.texts(css("[data-defect='{description}'] .outcome"))
}

test "a defect can only be logged on an item that has been graded" {
  tab = open_tab("/homes/1/visits/2027-02-28")
  expect not tab.is_visible("New defect on Bedroom · Roller blind")
  grade(tab, "Bedroom · Roller blind", "Worn")
  log_stain(tab, "Bedroom · Roller blind", "Coffee splash")
  expect tab.texts(css("[data-fitting$=blind] .sighting")) == ["Coffee splash First seen"]
  expect tab.is_checked("Coffee splash") and tab.is_disabled("Coffee splash")
  expect outcome(tab, "Coffee splash") == ["Marta Kowal"]
}

test "a defect on an item that was never inspected before is attributed to nobody" {
  tab = open_tab("/homes/1/visits/2027-02-28")
  grade(tab, "Bathroom · Extractor fan", "Fair")
  log_stain(tab, "Bathroom · Extractor fan", "Paint drip")
  expect outcome(tab, "Paint drip") == ["Never seen clear"]
}

test "known defects are ticked at the next visit, and can't be logged as new" {
  tab = open_tab("/")
  start_visit(tab, "2027-03-01")
  grade(tab, "Living room · Carpet", "Worn")
  tab.click("Red wine stain by the sofa")
  expect tab.texts(css(".sighting")) == [
    "Iron burn near the window Still there, since Jan 28, 2025",
    "Red wine stain by the sofa No longer there",
  ]

  log_stain(tab, "Living room · Carpet", "iron burn near the window")
  expect complaints(tab)
    == ["That defect is already in the log. Tick it, or describe how this one differs."]
}

test "ticking a defect at the move-in visit shows that it came with the flat" {
  tab = open_tab("/homes/1/visits/2025-02-28")
  expect tab.has_text(css("[data-fitting='Living room · Carpet']"), "Not found until Feb 28, 2027")
  tab.click("Red wine stain by the sofa")
  tab.click(each("Yes", "No"))
  expect outcome(tab, "Red wine stain by the sofa") == ["While empty"]
}

test "a defect can be called wear instead, or deleted" {
  tab = open_tab("/homes/1/visits/2027-02-28")
  tab.click("Edit Six picture-hook holes")
  expect tab.value("Quote for the repair (GBP)") == "60.00"
  fill(tab, [("Kind", "Light scuffing")], "Save defect")
  tab.click("Edit Chip on the rim")
  tab.click("Delete defect")
  confirm(tab)
  expect outcome(tab, "Six picture-hook holes") == ["Fair wear"]
  expect outcome(tab, "Chip on the rim").is_empty()
}

test "a defect isn't offered at a visit after its repair" {
  tab = open_tab("/homes/1/visits/2025-10-28")
  expect tab.is_visible("Cracked salad drawer")
  tab.visit("/homes/1/visits/2026-06-28")
  expect not tab.is_visible("Cracked salad drawer")
}

test "a defect can't be given the words of another on the same item" {
  tab = open_tab("/homes/1/visits/2027-02-28")
  tab.click("Edit Red wine stain by the sofa")
  fill(tab, [("What and where", "Iron burn near the window")], "Save defect")
  expect complaints(tab)[0].starts_with("That would leave one defect in the log twice.")
}

test "a stain that's still there after its repair can't be logged again" {
  tab = open_cleaned_hall()
  visit_hall(tab, ["2024-01-01"])
  log_stain(tab, hall, "Ink", quote: "150")
  expect complaints(tab) == [
    "That defect is already in the log, and no inspection between its repair and this visit found it gone. Mark the repair as failed, on the fitting's page, or describe how this one differs.",
  ]

  tab.click("Cancel")
  expect total_for(tab, "Ann") == "£80.00"
}

test "a stain is a new one if an inspection found that the repair had worked" {
  tab = open_cleaned_hall()
  visit_hall(tab, ["2023-06-01", "2024-01-01"])
  log_stain(tab, hall, "Ink", quote: "150")
  expect total_for(tab, "Ann") == "£230.00"
}

const logged_already =
  "That defect is already in the log. Tick it, or describe how this one differs."

// Both stains are found in Ann's time, a year apart.
fn log_both(first: Str, second: Str) -> BrowserTab {
  tab = open_hall()
  visit_hall(tab, ["2022-01-01", "2023-01-01"])
  log_stain(tab, hall, first, quote: "200")
  visit_hall(tab, ["2024-01-01"])
  log_stain(tab, hall, second, quote: "200")
  tab
}

const respellings: List<(Str, Str)> = [
  ("5 cm ink stain", "5cm ink stain"),
  ("Child's crayon mark", "Childs crayon mark"),
  ("T.V. scratch", "TV scratch"),
  ("door-frame", "doorframe"),
  ("1,5 cm burn", "1.5 cm burn"),
]

test "a stain can't be logged again with other spaces or punctuation, even within a word" {
  (first, second) = each(respellings)
  tab = log_both(first, second)
  expect complaints(tab) == [logged_already]
  tab.click("Cancel")
  expect total_for(tab, "Ann") == "£200.00"
}

test "a burn of 1.5 cm and one of 15 cm are two defects" {
  expect total_for(log_both("1.5 cm burn", "15 cm burn"), "Ann") == "£400.00"
}

test "a stain that has been settled can't be logged for the next tenant with a space left out" {
  tab = open_hall()
  visit_hall(tab, ["2022-01-01", "2024-01-01"])
  log_stain(tab, hall, "5 cm ink stain", quote: "200")
  open_comparison(tab, "Ann")
  tab.click("Settle")
  fill(tab, [(agreed_for("5 cm ink stain"), "100")], "Save settlement")
  visit_hall(tab, ["2024-02-01"])
  tab.click("5 cm ink stain")
  visit_hall(tab, ["2026-01-01"])
  log_stain(tab, hall, "5cm ink stain", quote: "200")
  expect complaints(tab) == [logged_already]
  tab.click("Cancel")
  expect total_for(tab, "Bo") == "£0.00"
}

test "skipping the only inspection between two stains makes them one, and grading it parts them" {
  tab = open_cleaned_hall()
  visit_hall(tab, ["2023-06-01", "2024-01-01"])
  log_stain(tab, hall, "Ink", quote: "150")
  expect total_for(tab, "Ann") == "£230.00"

  open_visit(tab, "2023-06-01")
  grade(tab, hall, "Not inspected")
  expect tab.count(css("dialog")) == 0 and total_for(tab, "Ann") == "£80.00"
  expect tab.texts(css(".uncharged :is(h3, .badge)")) == ["Ink", "Logged twice"]

  open_visit(tab, "2024-01-01")
  log_stain(tab, hall, "ink.")
  expect complaints(tab) == [logged_already]
  tab.click("Cancel")

  open_visit(tab, "2023-06-01")
  grade(tab, hall, "Good")
  expect total_for(tab, "Ann") == "£230.00"
}
