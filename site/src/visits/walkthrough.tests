import test_tabs { BrowserTab, css, open_tab, role }
import ../steps {
  complaints, confirm, fill, grade, hall, log_replacement, log_stain, open_fitting, open_hall,
  open_new_home, open_visit, rows, start_visit, total_for, visit_hall,
}

with test_tabs

test "the list of visits says what each was for, and what it skipped and found" {
  tab = open_tab("/homes/1/visits")
  expect rows(tab, "Visits")[..5] == [
    "Feb 28, 2027 Move-out, Marta Kowal Asha Rao 12 of 14 2",
    "Jun 28, 2026 Mid-tenancy, Marta Kowal Asha Rao 13 of 14 2",
    "Oct 28, 2025 Mid-tenancy, Marta Kowal Asha Rao 13 of 13 3",
    "Feb 28, 2025 Move-in, Marta Kowal Asha Rao 12 of 13 1",
    "Jan 28, 2025 Move-out, Tom Walker Asha Rao 13 of 13 1",
  ]
}

test "a visit starts with nothing inspected, and each grade outlasts a reload" {
  tab = open_tab("/")
  start_visit(tab, "2027-03-01")
  expect tab.texts(css("h1")) == ["While empty"]
  expect tab.count(css("[aria-pressed=true]"), showing: "Not inspected") == 14
  expect tab.texts(css("[data-fitting$=blind] small")) == ["Fair on Jun 28, 2026"]

  grade(tab, "Kitchen · Oven", "Fair")
  grade(tab, "Kitchen · Oven", "Worn out")
  tab.reload()
  expect tab.texts(css("[data-fitting$=Oven] [aria-pressed=true]")) == ["Worn out"]
  expect tab.is_visible("1 of 14 inspected. What you skip isn't assumed sound.")
  tab.click("Finish")
  expect tab.count(css("[aria-label='Worn out on Mar 1, 2027']")) == 1
  expect tab.count(css("[aria-label='Not inspected on Mar 1, 2027']")) == 13
}

test "a visit can't be tomorrow, or on a day that has one" {
  tab = open_tab("/")
  start_visit(tab, "2027-03-02")
  expect complaints(tab) == ["That day hasn't come yet."]
  fill(tab, [("Day of the visit", "2027-02-28")], "Start the visit")
  expect complaints(tab) == ["There's already a visit on that day. Add to that one instead."]
}

test "moving the move-out visit a day late leaves what it found unattributed" {
  tab = open_tab("/homes/1/visits/2027-02-28")
  tab.click("Edit visit")
  fill(tab, [("Day of the visit", "2027-03-01"), ("Note", "Keys were late.")], "Save visit")
  expect tab.address().ends_with("/visits/2027-03-01") and tab.is_visible("Keys were late.")
  tab.click(role(:link, "Timeline"))
  expect tab.texts(css("[data-defect^=Red] .outcome")) == ["Can't be placed"]
}

test "skipping an item asks first if that would delete a defect" {
  tab = open_tab("/homes/1/visits/2027-02-28")
  grade(tab, "Bedroom · Carpet", "Not inspected")
  tab.click("Cancel")
  expect tab.has_text(role(:status), "12 of 14")
  grade(tab, "Bedroom · Carpet", "Not inspected")
  confirm(tab)
  expect tab.has_text(role(:status), "11 of 14")
}

// Without its move-in sighting, the gouge would be Marta's as soon as the floor was graded again.
test "skipping an item asks first if that would lose a defect's first sighting" {
  tab = open_tab("/homes/1/visits/2025-02-28")
  grade(tab, "Kitchen · Vinyl floor", "Not inspected")
  expect tab.has_text(css("dialog.confirm"), "This visit was the first to see 1 defect.")
  tab.click("Cancel")
  expect tab.is_checked("Gouge by the washer")

  // Earlier visits saw the sofa's split seam, so grading it again would tick that again.
  grade(tab, "Living room · Sofa", "Not inspected")
  expect tab.has_text(role(:status), "11 of 13")
}

// Graded again, the screen would have its hair dye back, though Marta had cleaned it.
test "skipping an item asks first if that would forget that a defect had gone" {
  tab = open_tab("/homes/1/visits/2026-06-28")
  grade(tab, "Bathroom · Shower screen", "Not inspected")
  expect tab.count(css("dialog.confirm")) == 1
  tab.click("Cancel")
  expect not tab.is_checked("Hair dye on the seal")
}

test "deleting a visit warns that it was the first to see a defect" {
  tab = open_tab("/homes/1/visits/2025-02-28")
  tab.click("Delete visit")
  expect tab.has_text(css("dialog.confirm"), "This visit was the first to see 1 defect.")
}

fn warning(tab: BrowserTab) -> Text { tab.texts(css("dialog.confirm p")).join(" ") }

const of_the_old_carpet = "Hall · Carpet was replaced that day. This inspection was of the old item, and a fresh grade would be of the new one, so nothing that it found would come back."

// Bo's move-in visit saw the old carpet, so the wine on the new one can't be put down to him.
fn open_replacement_day() -> BrowserTab {
  tab = open_hall()
  visit_hall(tab, ["2022-01-01", "2024-01-01", "2024-02-01"])
  open_fitting(tab, hall)
  log_replacement(tab, date: "2024-02-01")
  visit_hall(tab, ["2026-01-01"])
  log_stain(tab, hall, "Wine", quote: "200")
  open_visit(tab, "2024-02-01")
  tab
}

test "skipping an item or deleting its visit warns if that inspected one that was then replaced" {
  tab = open_replacement_day()
  if each(true, false) { grade(tab, hall, "Not inspected") } else { tab.click("Delete visit") }
  expect warning(tab).ends_with(of_the_old_carpet)
  tab.click("Cancel")
  expect tab.has_text(role(:status), "1 of 1") and total_for(tab, "Bo") == "£0.00"
}

test "deleting a visit names every fitting that was replaced after its inspection" {
  tab = open_tab("/")
  for title in ["Living room · Sofa", "Kitchen · Oven", "Bedroom · Roller blind"] {
    open_fitting(tab, title)
    log_replacement(tab, date: "2027-02-28")
  }

  // That visit skipped the blind.
  open_visit(tab, "2027-02-28")
  tab.click("Delete visit")
  expect warning(tab)
    .contains(". Living room · Sofa and Kitchen · Oven were replaced that day. Each")
}

test "after a skip on a replacement's day, a fresh grade is the new item's, and is skipped unasked" {
  tab = open_replacement_day()
  grade(tab, hall, "Not inspected")
  confirm(tab)
  grade(tab, hall, "Good")
  expect total_for(tab, "Bo") == "£200.00"
  open_visit(tab, "2024-02-01")
  grade(tab, hall, "Not inspected")
  expect tab.count(css("dialog")) == 0 and tab.has_text(role(:status), "0 of 1")
}

test "skipping an item that wasn't inspected asks nothing, and changes nothing" {
  tab = open_tab("/")
  start_visit(tab, "2027-03-01")
  grade(tab, "Living room · Carpet", "Not inspected")
  expect tab.count(css("dialog")) == 0
  tab.click("Undo")
  expect tab.is_visible("Undone: started a visit")
}

const grades_go = "Its grades go with it, and so does any defect that no other visit saw."

test "deleting a visit that graded nothing reports no findings" {
  tab = open_tab("/")
  start_visit(tab, "2027-03-01")
  tab.click("Delete visit")
  expect warning(tab) == grades_go
}

test "deleting a visit reports nothing of an item that had left the home" {
  tab = open_tab("/homes/1/visits/2027-02-28")
  tab.click("Delete visit")
  expect warning(tab) == "{grades_go} No other visit saw 2 defects that this one found."
}

test "the warning before a skip says so if the visit found a defect gone" {
  tab = open_hall()
  visit_hall(tab, ["2022-01-01", "2023-01-01"])
  log_stain(tab, hall, "Ink", quote: "200")
  visit_hall(tab, ["2024-01-01"])
  tab.click("Ink")
  grade(tab, hall, "Not inspected")
  expect warning(tab).starts_with("This visit noted whether 1 defect had gone. ")
}

test "deleting the move-in visit widens the windows that began with it" {
  tab = open_tab("/homes/1/visits/2025-02-28")
  tab.click("Delete visit")
  confirm(tab)
  expect rows(tab, "Visits").size == 9
  tab.click(role(:link, "Timeline"))
  expect tab.texts(css("[data-defect^=Hair] .outcome")) == ["Can't be placed"]
}

test "a home with no visits, and a visit with no fittings, say so" {
  tab = open_new_home()
  tab.click(role(:link, "Visits"))
  expect tab.is_visible("No visit has been logged yet.")
  start_visit(tab, "2027-01-01")
  expect tab.has_text(css(".empty"), "Nothing in the inventory")
}

test "Undo takes grades back one at a time, and a double press counts once" {
  tab = open_tab("/homes/1/visits/2027-02-28")
  grade(tab, "Bedroom · Roller blind", "Worn")
  grade(tab, "Kitchen · Oven", "Good")
  grade(tab, "Kitchen · Oven", "Good")
  tab.click("Undo")
  expect tab.texts(css("[data-fitting$=Oven] [aria-pressed=true]")) == ["Worn"]
  tab.click("Undo")
  expect tab.is_visible("Undone: graded Bedroom · Roller blind") and tab.is_disabled("Undo")
}
