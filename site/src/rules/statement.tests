import ./defect { Defect, Repair }
import ./examples {
  ann_id, ann_and_bo, bo_id, carpet, day, home_with, inspected, let_to, mark, settle_at,
}
import ./charges { Verdict }

const today = day("2026-01-01")

fn let_twice(visits: [Str], fittings: List<Fitting>) -> Home {
  var home = home_with(visits, fittings)
  home.tenancies.add(let_to("Ann", "2022-01-01", "2024-01-01", id: 1))
  home.tenancies.add(let_to("Bo", "2024-02-01", id: 2))
  home
}

fn compared(visits: [Str]) -> (Day?, Day?) {
  statement = draft(let_twice(visits, []), 0, Policy {}, today)
  (statement.opening, statement.closing)
}

test "the first and last visits within a tenancy are compared, and never a visit with itself" {
  expect compared(["2021-12-31", "2022-01-05", "2023-01-01", "2024-01-01", "2024-01-02"])
    == (some(day("2022-01-05")), some(day("2024-01-01")))
  expect compared(["2022-01-01"]) == (some(day("2022-01-01")), none)
  expect compared(["2024-01-01"]) == (none, some(day("2024-01-01")))
  expect compared([]) == (none, none)
}

test "an item that's replaced between tenancies is on the first comparison, and not the second" {
  visits: List<Str> = ["2022-01-01", "2024-01-01"]
  var fitting = carpet(inspected(visits, [mark(["2024-01-01"], :beyond_repair)]))
  fitting.replace(day("2024-02-01"), 700)
  home = let_twice(visits, [fitting])
  (first, second) = (draft(home, 0, Policy {}, today), draft(home, 1, Policy {}, today))
  expect first.entries.map(entry => entry.placed.item.cost) == [1000] and first.total() == 500
  expect second.entries.map(entry => entry.placed.item.cost) == [700] and second.total() == 0
}

test "a comparison lists what was there at move-in, but not what was mended before it" {
  visits: List<Str> = ["2022-01-01", "2024-01-01", "2025-01-01"]
  repair = Repair { date: day("2024-01-10"), cost: 40 }
  defects = [
    Defect { ..mark(["2024-01-01"], id: 1), repair },
    mark(["2024-01-01"], id: 2),
    mark(["2025-01-01"], id: 3),
  ]

  home = let_twice(visits, [carpet(inspected(visits, defects))])
  expect draft(home, 0, Policy {}, today).findings().map(finding => finding.id) == [1, 2]
  expect draft(home, 1, Policy {}, today).findings().map(it => (it.id, it.line.verdict))
    == [(2, :already_there), (3, :cannot_place)]
}

fn outcomes(home: Home, position: Size) -> List<(Verdict, Money)> {
  draft(home, position, Policy {}, today).findings().map(it => (it.line.verdict, it.line.charge))
}

test "what was agreed comes off the next tenant's limit, until the defect is repaired" {
  var home = ann_and_bo()
  expect outcomes(home, 1) == [(:already_there, 0), (:damage, 49.82)]
  settle_at(edit home, ann_id, [150])
  expect outcomes(home, 1) == [(:already_there, 0), (:damage, 99.82)]
  home.set_repair(1, 1, Repair { date: day("2026-01-02"), cost: 180 })
  expect outcomes(home, 1)[1] == (:damage, 99.82)
  home.set_repair(1, 1, Repair { date: day("2026-01-01"), cost: 180 })
  expect outcomes(home, 1)[1] == (:damage, 200)
}

test "an item that was beyond repair at move-in has no value, even if that was waived" {
  var home = ann_and_bo()
  home.describe_defect(1, 1, "Mark 1", :burn, :beyond_repair)
  settle_at(edit home, ann_id, [each(0, 10)])
  expect outcomes(home, 1) == [(:already_there, 0), (:damage, 0)]
}

test "what a later tenant paid for isn't suggested to an earlier one, or taken off their limit" {
  var home = ann_and_bo()
  settle_at(edit home, bo_id, [49.82])
  home.tick(1, day("2024-01-01"), 2, true)
  home.describe_defect(1, 1, "Mark 1", :stain, :quoted(900))
  expect outcomes(home, 0) == [(:damage, 500), (:already_settled("Bo"), 0)]
}

test "a stain that's paid for, repaired and found gone doesn't excuse a new one in the same words" {
  var home = ann_and_bo()
  settle_at(edit home, ann_id, [150])
  for visit in ["2024-02-01", "2026-01-01"] { home.tick(1, day(visit), 1, false) }
  home.set_repair(1, 1, Repair { date: day("2024-01-15"), cost: 150 })
  home.describe_defect(1, 2, "Mark 1", :stain, :quoted(200))
  expect outcomes(home, 1) == [(:damage, 200)]
}
