import ./examples { carpet, day, graded, home_with, mark }
import ./policy { Policy }
import ./wear { learn }

const today = day("2025-07-01")

// A carpet loses a grade every two years here.
fn upcoming() -> List<Upcoming> {
  burn = mark(["2025-01-01"], :beyond_repair)
  home = home_with(
    [],
    [
      carpet(graded([("2025-01-01", :fair)], cost: 100), id: 1),
      carpet(graded([("2020-01-01", :worn)], cost: 20), id: 2),
      carpet(graded([], cost: 3000), id: 3),
      carpet(graded([("2025-01-01", :good)], [burn], cost: 4), id: 4),
      carpet(Item { ..graded([("2020-01-01", :worn)]), removed: day("2021-01-01") }, id: 5),
      carpet(graded([("2024-07-01", :worn)], cost: 500), id: 6),
    ],
  )

  forecast(home, learn([], Policy {}), today)
}

test "an item wears on from its last inspection, and one that has gone isn't forecast" {
  expect upcoming().map(it => (it.id, it.due.map(date => "{date}") else "unknown")) == [
    (3, "unknown"),
    (2, "2025-07-01"),
    (4, "2025-07-01"),
    (6, "2026-07-01"),
    (1, "2029-01-01"),
  ]
}

test "the budget counts what's overdue as due now, and leaves out what's unknown" {
  expect budget_by_year(upcoming(), 5, today).map(year => year.total()) == [24, 500, 0, 0, 100]
  expect cost_within(upcoming(), 12, today) == 24
  expect cost_within(upcoming(), 13, today) == 524
}
