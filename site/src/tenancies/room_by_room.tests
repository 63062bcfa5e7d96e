import test_tabs { open_tab }
import ../steps { add_tenancy, grade, open_comparison, rows }

with test_tabs

test "each item's first grade is set beside its last, and one that was skipped has none" {
  tab = open_tab("/")
  open_comparison(tab, "Marta Kowal")
  compared = rows(tab, "Room by room")
  expect compared.size == 14
  expect compared[0] == "Living room · Carpet Fair Worn Damaged 23 months £275.49"
  expect compared[2] == "Living room · Sofa Fair Fair No worse 3.0 years £233.87"
  expect compared[4] == "Kitchen · Worktop Not inspected Fair Can't compare 7.0 years £419.93"
  expect compared[5] == "Kitchen · Oven Fair Worn Ordinary wear 8 months £35.61"
  expect compared[10] == "Bedroom · Roller blind Fair Not inspected Can't compare 11 months £11.76"
  expect compared[13]
    == "Bathroom · Extractor fan Fitted later Not inspected Can't compare 7.0 years £105.01"
}

test "an item that was replaced during a tenancy has a row, and so does its successor" {
  tab = open_tab("/")
  open_comparison(tab, "Tom Walker")
  expect rows(tab, "Room by room").filter(row => row.contains("Fridge")) == [
    "Kitchen · Fridge Worn Taken out Can't compare 22 months £76.21",
    "Kitchen · Fridge Fitted later As new Can't compare 7.1 years £338.25",
  ]
}

test "wear that's faster than usual is pointed out, and isn't charged" {
  tab = open_tab("/homes/1/visits/2027-02-28")
  grade(tab, "Bathroom · Basin", "Worn out")
  open_comparison(tab, "Marta Kowal")
  expect rows(tab, "Room by room")[11].contains("Good Worn out Faster than usual")
  expect tab.is_visible("£326.31")
}

test "a tenancy with no visits compares nothing" {
  tab = open_tab("/")
  add_tenancy(tab, "Sam Okoye", "2027-03-01")
  open_comparison(tab, "Sam Okoye")
  expect rows(tab, "Room by room").count(row => row.contains("No visit No visit Can't compare"))
    == 14
}
