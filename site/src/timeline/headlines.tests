import test_tabs { css, open_tab, role }
import ../steps {
  add_carpet, add_deduction, add_tenancy, fill, open_comparison, open_new_home, open_settled_hall,
  total,
}

with test_tabs

test "the headlines give the figures that their screens do, and lead to them" {
  tab = open_tab("/")
  expect tab.texts(css(".headline")) == [
    "Move-out comparison for Marta Kowal £326.31 Suggested for 4 of 11 defects",
    "Last visit, Feb 28, 2027 2 new defects 12 of 14 fittings inspected",
    "Replacements in the next 12 months £640.00 Leaving out 1 never inspected",
  ]
  tab.click(css(".headline:first-child"))
  expect total(tab) == "£326.31"
}

test "a tenancy that hasn't begun doesn't take the headline" {
  tab = open_tab("/")
  add_tenancy(tab, "Sam Okoye", "2027-04-01")
  tab.visit("/")
  expect tab.has_text(css(".headline:first-child"), "Marta Kowal")
}

test "a new home is led through its first steps" {
  tab = open_new_home()
  expect tab.count(css(".step")) == 3 and tab.count(css(".step.done")) == 0
  tab.click("Add the tenancy")
  fill(tab, [("Tenant's name", "Ann"), ("Move-in day", "2027-03-01")], "Save tenancy")
  tab.click("Add fittings")
  add_carpet(tab, "Hall")
  tab.click("Done")
  expect tab.count(css(".step.done")) == 2

  tab.click("Log a visit")
  tab.click("Start the visit")
  expect tab.texts(css("h1")) == ["Move-in, Ann"]
  tab.click("Finish")
  expect tab.count(css(".step")) == 0 and tab.count(css(".headline")) == 3
}

test "the timeline marks each settled tenancy, and gives its agreed total" {
  tab = open_settled_hall()
  tab.click(role(:link, "Timeline"))
  expect tab.texts(css(".band")) == ["Ann Settled £240.00", "Bo"]
  expect tab.texts(css(".headline"))[0]
    == "Move-out comparison for Bo £99.82 Suggested for 1 of 2 defects"

  open_comparison(tab, "Bo")
  tab.click("Settle")
  add_deduction(tab, "Keys", "10")
  tab.click("Save settlement")
  tab.click(role(:link, "Timeline"))
  expect tab.texts(css(".headline"))[0]
    == "Move-out comparison for Bo £109.82 Settled on Mar 1, 2027"
}
