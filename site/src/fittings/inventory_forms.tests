import test_tabs { css, role }
import ../steps { add_carpet, complaints, open_new_home }

with test_tabs

test "fittings are added one after another, and the form keeps the room and the date" {
  tab = open_new_home()
  tab.click("Add fittings")
  add_carpet(tab, "Box room")
  expect ["Room", "Fitting", "Fitted on", "Cost when new (GBP)"].map(field => tab.value(field))
    == ["Box room", "", "2020-01-01", ""]
  expect tab.is_focused("Fitting")

  tab.type("Room", "kit")
  tab.click(role(:option, "Kitchen"))
  add_carpet(tab, tab.value("Room"))
  tab.click("Done")
  expect tab.texts(css(".room .name, .fitting .name"))
    == ["Box room", "Carpet", "Kitchen", "Carpet"]
}

test "a fitting that's entered twice, dated ahead or priced below nothing is refused" {
  tab = open_new_home()
  tab.click("Add fittings")
  add_carpet(tab, "Hall")
  add_carpet(tab, "hall")
  expect complaints(tab) == ["That room already has a fitting with this name."]
  add_carpet(tab, "Study", fitted: "2027-03-02")
  expect complaints(tab) == ["That day hasn't come yet."]
  add_carpet(tab, "Study", fitted: "0027-03-02")
  expect complaints(tab) == ["Enter the year in full."]
  add_carpet(tab, "Study", fitted: "1027-03-02", cost: "-5")
  expect complaints(tab)
    == ["Enter a date from 1900 to 2199.", "Enter an amount from 0 to 1,000,000."]
  tab.click("Done")
  expect tab.count(css(".fitting")) == 1
}
