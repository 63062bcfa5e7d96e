import ./defect { Defect, Repair }
import ./examples { carpet, day, home_with, inspected, let_to, mark }

const today = day("2026-01-01")

fn let_twice(visits: [Str], fittings: List<Fitting>) -> Home {
  var home = home_with(visits, fittings)
  home.tenancies.add(let_to("Ann", "2022-01-01", "2024-01-01", id: 1))
  home.tenancies.add(let_to("Bo", "2024-02-01", id: 2))
  home
}

fn compared(visits: [Str]) -> (Day?, Day?) {
  statement = draft(let_twice(visits, []), 0, Policy {}, today)
  (statement.opening, statement.closing)
}

test "the first and last visits within a tenancy are compared, and never a visit with itself" {
  expect compared(["2021-12-31", "2022-01-05", "2023-01-01", "2024-01-01", "2024-01-02"])
    == (some(day("2022-01-05")), some(day("2024-01-01")))
  expect compared(["2022-01-01"]) == (some(day("2022-01-01")), none)
  expect compared(["2024-01-01"]) == (none, some(day("2024-01-01")))
  expect compared([]) == (none, none)
}

test "an item that's replaced between tenancies is on the first comparison, and not the second" {
  visits: List<Str> = ["2022-01-01", "2024-01-01"]
  var fitting = carpet(inspected(visits, [mark(["2024-01-01"], :beyond_repair)]))
  fitting.replace(day("2024-02-01"), 700)
  home = let_twice(visits, [fitting])
  (first, second) = (draft(home, 0, Policy {}, today), draft(home, 1, Policy {}, today))
  expect first.entries.map(entry => entry.placed.item.cost) == [1000] and first.total() == 500
  expect second.entries.map(entry => entry.placed.item.cost) == [700] and second.total() == 0
}

test "a comparison lists what was there at move-in, but not what was mended before it" {
  visits: List<Str> = ["2022-01-01", "2024-01-01", "2025-01-01"]
  repair = Repair { date: day("2024-01-10"), cost: 40 }
  defects = [
    Defect { ..mark(["2024-01-01"], id: 1), repair },
    mark(["2024-01-01"], id: 2),
    mark(["2025-01-01"], id: 3),
  ]

  home = let_twice(visits, [carpet(inspected(visits, defects))])
  expect draft(home, 0, Policy {}, today).findings().map(finding => finding.id) == [1, 2]
  expect draft(home, 1, Policy {}, today).findings().map(it => (it.id, it.line.verdict))
    == [(2, :already_there), (3, :cannot_place)]
}
