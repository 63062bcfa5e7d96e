import ./examples { day, inspected, let_to, mark }

fn standing_in_2021(checks: [Str], seen: [Str]) -> Standing {
  bracket_of(inspected(checks), mark(seen)).standing(let_to("Ann", "2021-01-01", "2021-12-31"))
}

test "a window runs from the last clear inspection to the first sighting, in any order of entry" {
  item = inspected(["2021-09-01", "2021-03-01", "2021-12-31", "2021-01-01"])
  expect bracket_of(item, mark(["2021-12-31", "2021-09-01"]))
    == Bracket { last_clear: day("2021-03-01"), first_seen: day("2021-09-01") }
}

test "a window from move-in day to move-out day is within the tenancy" {
  expect standing_in_2021(["2021-01-01", "2021-12-31"], ["2021-12-31"]) == :within
}

test "one day outside the tenancy, at either end, is enough to leave it unattributed" {
  expect standing_in_2021(["2020-12-31", "2021-12-31"], ["2021-12-31"]) == :partly_within
  expect standing_in_2021(["2021-01-01", "2022-01-01"], ["2022-01-01"]) == :partly_within
}

test "an item that was never inspected before isn't taken to have been sound" {
  expect standing_in_2021(["2021-12-31"], ["2021-12-31"]) == :partly_within
}

test "not even an item that was fitted during the tenancy is taken to have been sound" {
  tenancy = let_to("Ann", "2019-01-01")
  expect not is_attributed(inspected(["2021-06-01"]), mark(["2021-06-01"]), tenancy)
}

test "a defect that's seen on move-in day came before, and one after a clear move-out came after" {
  expect standing_in_2021(["2020-06-01", "2021-01-01"], ["2021-01-01"]) == :before
  expect standing_in_2021(["2021-12-31", "2022-02-01"], ["2022-02-01"]) == :after
}

test "a defect that one visit overlooked keeps its first window" {
  checks = ["2020-06-01", "2021-01-01", "2021-12-31"]
  expect standing_in_2021(checks, ["2020-06-01", "2021-12-31"]) == :before
}

test "what's found on a changeover day belongs to the tenant who is leaving" {
  var tenancies = Tenancies()
  tenancies.add(let_to("Bo", "2022-01-01", id: 2))
  tenancies.add(let_to("Ann", "2021-01-01", "2022-01-01"))
  item = inspected(["2021-01-01", "2022-01-01", "2022-06-01"])
  expect origin_of(item, mark(["2022-01-01"]), tenancies) == :tenancy(tenancies.all[0])
  expect origin_of(item, mark(["2022-06-01"]), tenancies) == :tenancy(tenancies.all[1])
}
