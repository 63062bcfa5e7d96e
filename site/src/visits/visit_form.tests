import test_tabs { BrowserTab, css, open_tab }
import ../steps {
  complaints, fill, grade, hall, log_stain, move_to, open_cleaned_hall, open_comparison, open_hall,
  open_visit, total_for, visit_hall,
}

with test_tabs

test "a visit can't take a later tenant's stain back with it" {
  tab = open_hall()
  visit_hall(tab, ["2022-01-01", "2024-02-01", "2026-01-01"])
  log_stain(tab, hall, "Ink", quote: "80")
  visit_hall(tab, ["2027-03-01"])
  move_to(tab, "2024-01-01")
  expect complaints(tab) == [
    "That would change which visit first saw a defect. If “Ink” on Hall · Carpet wasn't there, untick it at this visit.",
  ]

  tab.click("Cancel")
  tab.click("Ink")
  move_to(tab, "2024-01-01")
  expect tab.address().ends_with("/visits/2024-01-01")
  expect total_for(tab, "Ann") == "£0.00" and total_for(tab, "Bo") == "£80.00"
}

test "the visit that first saw a stain can move, but not past another that saw it" {
  tab = open_hall()
  visit_hall(tab, ["2022-01-01", "2024-01-01"])
  log_stain(tab, hall, "Ink", quote: "80")
  visit_hall(tab, ["2024-02-01"])
  open_visit(tab, "2024-01-01")
  move_to(tab, "2024-03-01")
  expect complaints(tab) == [
    "That would change which visit first saw a defect. If “Ink” on Hall · Carpet wasn't there, untick it at the visit on Feb 1, 2024.",
  ]

  fill(tab, [("Day of the visit", "2023-12-31")], "Save visit")
  expect tab.address().ends_with("/visits/2023-12-31") and total_for(tab, "Ann") == "£80.00"
}

test "a refused move names every fitting and defect, and every visit to untick it at" {
  tab = open_tab("/homes/1/visits/2025-01-28")
  move_to(tab, "2025-11-01")
  expect complaints(tab) == [
    "That would change which visit first saw a defect. If “Iron burn near the window” on Living room · Carpet wasn't there, untick it at the visits on Feb 28, 2025 and Oct 28, 2025.",
  ]

  tab.visit("/homes/1/visits/2027-02-28")
  move_to(tab, "2025-03-01")
  expect complaints(tab)[0].split_text(" If ").list()[1..] == [
    "“Six picture-hook holes” on Living room · Walls wasn't there, untick it at this visit.",
    "“Sun-faded lining” on Living room · Curtains wasn't there, untick it at this visit.",
    "“Pan scorch beside the hob” on Kitchen · Worktop wasn't there, untick it at this visit.",
  ]
}

test "if a move would put a later double first, the refusal says that it can be deleted" {
  tab = open_cleaned_hall()
  visit_hall(tab, ["2023-06-01", "2024-01-01"])
  log_stain(tab, hall, "Ink", quote: "150")
  open_visit(tab, "2023-06-01")
  grade(tab, hall, "Not inspected")
  open_visit(tab, "2024-01-01")
  move_to(tab, "2022-06-01")
  expect complaints(tab)[0]
    .ends_with("at this visit. It's in the log twice, so that entry could be deleted instead.")
  tab.click("Cancel")
  expect total_for(tab, "Ann") == "£80.00"
}

fn anns_uncharged(tab: BrowserTab) -> List<Text> {
  open_comparison(tab, "Ann")
  tab.texts(css(".uncharged :is(h3, .badge)"))
}

test "giving a note to a visit that found a stain gone asks nothing, and stays on that visit" {
  tab = open_hall()
  visit_hall(tab, ["2022-01-01", "2023-01-01"])
  log_stain(tab, hall, "Ink", quote: "200")
  visit_hall(tab, ["2024-01-01"])
  tab.click("Ink")
  expect anns_uncharged(tab) == ["Ink", "Put right"]

  open_visit(tab, "2024-01-01")
  tab.click("Edit visit")
  fill(tab, [("Note", "Keys returned.")], "Save visit")
  expect tab.count(css("dialog")) == 0 and tab.address().ends_with("/visits/2024-01-01")
  expect tab.is_visible("Keys returned.") and anns_uncharged(tab) == ["Ink", "Put right"]

  open_visit(tab, "2024-01-01")
  tab.click("Undo")
  expect tab.is_visible("Undone: edited a visit") and not tab.is_visible("Keys returned.")
  expect anns_uncharged(tab) == ["Ink", "Put right"]
}
