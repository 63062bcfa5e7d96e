import ./example_home { example_home }
import ./examples { day, home_with }

test "the example can be told on any day of a leap year" {
  today = day("2028-01-01").plus_days(each(0..366)) else panic("that's a near date")
  expect example_home(today).fittings.size == 14
}

test "a logbook reads back as it was written" {
  var book = Logbook { homes: [example_home(day("2027-03-01"))], currency: :eur }
  book.policy.rules[:carpet] = book.policy.rule(:appliance)
  expect json.decode<Logbook>(json.encode(book)) == book
}

test "a file isn't a logbook if it has no homes list, or if its tenancies overlap" {
  saved = json.encode(Logbook { homes: [example_home(day("2027-03-01"))] })
  overlapping = saved.replace(`"start":"2025-02-28"`, `"start":"2024-02-28"`)
  expect overlapping != saved and json.try_decode<Logbook>(overlapping) is none
  expect json.try_decode<Logbook>(`{"name":"Something else"}`) is none
}

test "the example teaches a real home nothing about wear" {
  book = Logbook { homes: [example_home(day("2027-03-01")), home_with([], [])] }
  expect book.wear_for(book.homes[0]).pace(:carpet).days_watched > 0
  expect book.wear_for(book.homes[1]).pace(:carpet).days_watched == 0
}

test "a defect that was saved before a repair could fail still reads" {
  book = Logbook { homes: [example_home(day("2027-03-01"))] }
  saved = json.encode(book).replace(`,"failed_repairs":[]`, "")
  expect not saved.contains("failed_repairs") and json.decode<Logbook>(saved) == book
}
