import ../rules/examples { day, home_with }

test "days keep their order, and a gap of one day can still be seen" {
  axis = axis_for(home_with(["2020-01-01", "2023-01-01", "2023-01-02"], []), day("2026-01-01"))
  dates = [
    "2019-01-01", "2020-01-01", "2021-01-01", "2023-01-01", "2023-01-02", "2026-01-01",
    "2027-01-01",
  ]
  expect dates.map(text => axis.percent(day(text)).to_fixed(0))
    == ["0", "5", "18", "43", "57", "95", "100"]
}

test "a home with no dates has an axis" {
  expect axis_for(home_with([], []), day("2026-01-01")).percent(day("2026-01-01")) == 5.0
}
