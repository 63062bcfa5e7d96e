import test_tabs { BrowserTab, css, open_tab, wait }
import ../steps {
  choose_from_more, complaints, confirm, fill, grade, hall, log_repair, log_replacement, log_stain,
  move_to, open_cleaned_hall, open_fitting, open_hall, open_visit, start_visit, total_for,
  visit_hall,
}

with test_tabs

fn question(tab: BrowserTab) -> List<Text> { tab.texts(css("dialog.question :is(h2, p)")) }

fn cancel_question(tab: BrowserTab) { tab.click(css(".question button", text: "Cancel")) }

fn stories(tab: BrowserTab) -> List<Text> {
  open_fitting(tab, hall)
  tab.texts(css(".story h3"))
}

fn log_forgotten_ink() -> BrowserTab {
  tab = open_hall()
  visit_hall(tab, ["2022-01-01", "2023-01-01", "2024-01-01"])
  open_visit(tab, "2023-01-01")
  log_stain(tab, hall, "Ink", quote: "200")
  expect question(tab) == [
    "Was “Ink” still there?",
    "Hall · Carpet was inspected again on Jan 1, 2024. Yes ticks it at that visit, and No records that it had gone.",
  ]
  tab
}

test "a forgotten stain is charged if it was still there, and one Undo takes it all back" {
  tab = log_forgotten_ink()
  tab.click("Yes")
  expect tab.count(css("dialog")) == 0 and total_for(tab, "Ann") == "£200.00"
  expect stories(tab) == ["Ink"]
  tab.click("Undo")
  expect tab.is_visible("Undone: logged a defect") and stories(tab) == []
}

test "a forgotten stain is only put right if the clerk says that it had gone" {
  tab = log_forgotten_ink()
  tab.click("No")
  expect total_for(tab, "Ann") == "£0.00" and tab.texts(css(".uncharged .badge")) == ["Put right"]
}

test "cancelling the question about a forgotten stain logs nothing, and goes back to the form" {
  tab = log_forgotten_ink()
  if each(true, false) { tab.press("escape") } else { cancel_question(tab) }

  expect question(tab) == [] and tab.value("What and where") == "Ink"
  tab.click("Cancel")
  expect stories(tab) == []
}

fn remove_replacement(tab: BrowserTab) {
  open_fitting(tab, hall)
  choose_from_more(tab, "Remove the last replacement")
}

// The carpet has these stains in 2023, and then a replacement that Ann's move-out visit inspects.
fn replace_stained(stains: [Str]) -> BrowserTab {
  tab = open_hall()
  visit_hall(tab, ["2022-01-01", "2023-01-01"])
  for stain in stains { log_stain(tab, hall, stain, quote: "200") }
  open_fitting(tab, hall)
  log_replacement(tab, date: "2023-06-01")
  visit_hall(tab, ["2024-01-01"])
  tab
}

test "removing a replacement asks whether the old item's stain was still there" {
  tab = replace_stained(["Ink"])
  remove_replacement(tab)
  expect question(tab) == [
    "Was “Ink” still there?",
    "Hall · Carpet was inspected again on Jan 1, 2024. Yes ticks it at that visit, and No records that it had gone.",
  ]
  tab.click("Yes")
  expect total_for(tab, "Ann") == "£200.00"
}

test "removing a repair asks about the inspections since" {
  tab = open_hall()
  visit_hall(tab, ["2022-01-01", "2023-01-01"])
  log_stain(tab, hall, "Ink", quote: "200")
  log_repair(tab, "Ink", "2023-01-01", "80")
  visit_hall(tab, ["2024-01-01", "2023-06-01"])
  open_fitting(tab, hall)
  tab.click("Repair Ink")
  tab.click("Remove repair")
  expect question(tab) == [
    "Was “Ink” still there?",
    "Hall · Carpet was inspected again on Jun 1, 2023 and Jan 1, 2024. Yes ticks it at those visits, and No records that it had gone.",
  ]
  tab.click("Yes")
  expect tab.count(css("dialog")) == 0 and total_for(tab, "Ann") == "£200.00"
  open_visit(tab, "2023-06-01")
  expect tab.is_checked("Ink")
}

test "moving a repair to after an inspection asks whether the defect was still there" {
  tab = open_tab("/")
  open_fitting(tab, "Kitchen · Fridge")
  tab.click("Repair Cracked salad drawer")
  fill(tab, [("Repaired on", "2026-07-01")], "Save repair")
  expect question(tab)[1].starts_with("Kitchen · Fridge was inspected again on Jun 28, 2026. ")
  tab.click("Yes")
  expect total_for(tab, "Marta Kowal") == "£326.31"
}

test "removing a replacement asks about each defect in turn, and saves nothing until the last" {
  tab = replace_stained(["Ink", "Wine"])
  remove_replacement(tab)
  tab.click("Yes")
  expect question(tab)[0] == "Was “Wine” still there?"
  tab.click("Cancel")
  expect question(tab) == [] and tab.count(css(".item h2")) == 2

  remove_replacement(tab)
  tab.click("No")
  tab.click("Yes")
  expect total_for(tab, "Ann") == "£200.00" and tab.texts(css(".charge h3")) == ["Wine"]
  tab.click("Undo")
  open_fitting(tab, hall)
  expect tab.count(css(".item h2")) == 2
}

test "nothing is asked about an earlier visit, or one that skipped the item" {
  tab = open_hall()
  start_visit(tab, "2024-01-01")
  visit_hall(tab, ["2022-01-01", "2023-01-01"])
  log_stain(tab, hall, "Ink", quote: "200")
  expect tab.count(css("dialog")) == 0 and total_for(tab, "Ann") == "£200.00"
}

test "an answer isn't taken for an inspection that another tab has logged since the question" {
  tab = log_forgotten_ink()
  other = open_tab(tab.address())
  visit_hall(other, ["2023-06-01"])
  tab.click("Yes")
  expect question(tab)[1].contains("on Jun 1, 2023 and Jan 1, 2024. ")
  tab.click("Yes")
  open_visit(other, "2023-06-01")
  expect other.is_checked("Ink") and total_for(other, "Ann") == "£200.00"
}

// The visit in June 2022 came before the ink, and is moved to after it.
fn move_past_ink() -> BrowserTab {
  tab = open_hall()
  visit_hall(tab, ["2022-01-01", "2022-06-01", "2023-01-01"])
  log_stain(tab, hall, "Ink", quote: "200")
  open_visit(tab, "2022-06-01")
  move_to(tab, "2024-01-01")
  expect question(tab) == [
    "Was “Ink” still there?",
    "Hall · Carpet was inspected again on Jan 1, 2024. Yes ticks it at that visit, and No records that it had gone.",
  ]
  tab
}

test "moving a visit to after a stain was found asks about it, and one Undo takes it all back" {
  tab = move_past_ink()
  tab.click("Yes")
  expect tab.count(css("dialog")) == 0 and tab.address().ends_with("/visits/2024-01-01")
  expect tab.is_checked("Ink") and total_for(tab, "Ann") == "£200.00"
  tab.click("Undo")
  open_visit(tab, "2022-06-01")
  expect not tab.is_checked("Ink")
}

test "once the clerk has said that a moved visit found a stain gone, moving it again asks nothing" {
  tab = move_past_ink()
  tab.click("No")
  expect total_for(tab, "Ann") == "£0.00" and tab.texts(css(".uncharged .badge")) == ["Put right"]
  open_visit(tab, "2024-01-01")
  move_to(tab, "2023-12-31")
  expect tab.count(css("dialog")) == 0 and tab.address().ends_with("/visits/2023-12-31")
}

test "cancelling the question about a move leaves the visit where it was" {
  tab = move_past_ink()
  cancel_question(tab)
  tab.click("Cancel")
  expect tab.address().ends_with("/visits/2022-06-01") and not tab.is_checked("Ink")
  expect total_for(tab, "Ann") == "£200.00"
}

// A visit on the day of the repair leaves the stain unticked too, and lets nobody off.
test "moving a visit from after a repair to before it asks about the stain" {
  tab = open_hall()
  visit_hall(tab, ["2022-01-01", "2023-01-01"])
  log_stain(tab, hall, "Ink", quote: "200")
  log_repair(tab, "Ink", "2024-01-15", "180")
  visit_hall(tab, [each("2024-03-01", "2024-01-15")])
  move_to(tab, "2024-01-01")
  expect question(tab).any(it => it.contains("again on Jan 1, 2024. "))
  tab.click("Yes")
  expect total_for(tab, "Ann") == "£180.00"
}

test "moving the visit that first saw a stain asks about the visits that it passes" {
  tab = open_hall()
  visit_hall(tab, ["2022-01-01", "2023-01-01", "2023-06-01", "2024-01-01"])
  log_stain(tab, hall, "Ink", quote: "200")
  move_to(tab, "2022-06-01")
  expect question(tab).any(it => it.contains("again on Jan 1, 2023 and Jun 1, 2023. "))
  tab.click("Yes")
  expect total_for(tab, "Ann") == "£200.00"
}

// Nothing is graded at this visit but the two carpets, each before it had any damage.
fn open_early_carpets() -> BrowserTab {
  tab = open_tab("/")
  start_visit(tab, "2024-06-01")
  for room in ["Living room", "Bedroom"] { grade(tab, "{room} · Carpet", "Good") }
  tab
}

test "a move asks about each defect in turn, on any fitting, and saves nothing until the last" {
  tab = open_early_carpets()
  move_to(tab, "2027-03-01")
  for (defect, answer) in [("Iron burn", "Yes"), ("Red wine", "No"), ("Bleach spill", "Yes")] {
    expect question(tab).any(it => it.starts_with("Was “{defect}"))
    expect tab.texts(css("h1")) == ["Mid-tenancy, Tom Walker"]
    tab.click(answer)
  }

  expect tab.texts(css(".sighting:has(:checked) label"))
    == ["Iron burn near the window", "Bleach spill by the wardrobe"]
}

test "a move that's refused asks nothing" {
  tab = open_early_carpets()
  grade(tab, "Living room · Walls", "Good")
  move_to(tab, "2027-03-01")
  expect question(tab) == []
  expect complaints(tab)
    == ["An item would be inspected on Mar 1, 2027, when it wasn't in the home."]
}

// Wine is found as Bo leaves, and then ticked at a visit in Ann's time.
fn tick_wine_early() -> BrowserTab {
  tab = open_hall()
  visit_hall(tab, ["2022-01-01", "2023-01-01", "2024-01-01", "2024-02-01", "2026-01-01"])
  log_stain(tab, hall, "Wine", quote: "200")
  open_visit(tab, "2023-01-01")
  tab.click("Wine")
  expect question(tab) == [
    "Was “Wine” still there?",
    "Hall · Carpet was inspected again on Jan 1, 2024 and Feb 1, 2024. Yes ticks it at those visits, and No records that it had gone.",
  ]
  tab
}

test "ticking a stain before its first sighting asks once, and one Undo takes it all back" {
  tab = tick_wine_early()
  tab.click("Yes")
  expect tab.count(css("dialog")) == 0 and tab.is_checked("Wine")
  expect total_for(tab, "Ann") == "£200.00" and total_for(tab, "Bo") == "£0.00"
  expect tab.texts(css(".uncharged :is(h3, .badge)")) == ["Wine", "Already there"]
  tab.click("Undo")
  expect total_for(tab, "Ann") == "£0.00" and total_for(tab, "Bo") == "£200.00"
}

test "if a stain that's ticked early had gone at the visits between, neither tenant pays" {
  tab = tick_wine_early()
  tab.click("No")
  expect tab.is_checked("Wine")
  expect total_for(tab, "Ann") == "£0.00" and total_for(tab, "Bo") == "£0.00"
}

test "cancelling the question about a tick leaves the box unticked" {
  tab = tick_wine_early()
  cancel_question(tab)
  expect not tab.is_checked("Wine") and total_for(tab, "Bo") == "£200.00"
}

test "unticking a stain asks nothing" {
  tab = tick_wine_early()
  tab.click("Yes")
  open_visit(tab, "2024-01-01")
  tab.click("Wine")
  expect tab.count(css("dialog")) == 0 and total_for(tab, "Ann") == "£0.00"
}

test "a visit that found a stain gone asks nothing on moving to the day of its repair, and a later one does" {
  tab = open_hall()
  visit_hall(tab, ["2022-01-01", "2023-01-01"])
  log_stain(tab, hall, "Ink", quote: "200")
  log_repair(tab, "Ink", "2024-01-15", "180")
  had_found_it_gone = each(true, false)
  visit_hall(tab, [if had_found_it_gone { "2024-01-01" } else { "2024-03-01" }])
  if had_found_it_gone { tab.click("Ink") }
  move_to(tab, "2024-01-15")
  expect question(tab).is_empty() == had_found_it_gone
  expect tab.address().ends_with("/visits/2024-01-15") == had_found_it_gone
}

test "a question goes, and saves nothing, if the clerk goes back or another tab deletes its defect" {
  tab = tick_wine_early()
  if each(true, false) {
    tab.back()
    expect question(tab) == [] and total_for(tab, "Bo") == "£200.00"
  } else {
    other = open_tab(tab.address())
    other.click("Edit Wine")
    other.click("Delete defect")
    confirm(other)
    wait(1s)
    expect question(tab) == [] and stories(tab) == []
  }
}

// That visit is all that tells the cleaned ink from the later one, so Yes would make them one.
test "if Yes is refused, the question stays, and No can still be given" {
  tab = open_cleaned_hall()
  visit_hall(tab, ["2023-06-01", "2024-01-01"])
  log_stain(tab, hall, "Ink", quote: "150")
  open_visit(tab, "2023-06-01")
  move_to(tab, "2023-02-01")
  tab.click("Yes")
  expect tab.has_text(css("#notices"), "That would leave one defect in the log twice.")
  expect question(tab)[0] == "Was “Ink” still there?"
  tab.click("No")
  expect tab.count(css("dialog")) == 0 and tab.address().ends_with("/visits/2023-02-01")
  expect total_for(tab, "Ann") == "£230.00"
}
