import ./defect { Defect, Repair }
import ./examples { carpet, day, graded, home_with, mark }
import ./fitting { Fitting }

// Carpets last eight years by the agency's rule, which is 2,922 days.
fn carpet_life(items: List<Item>) -> Int {
  homes = items.map(item => home_with([], [carpet(item)]))
  learn(homes, Policy {}).pace(:carpet).life_in_days()
}

fn worn_out_in_four_years(defects: List<Defect> = []) -> Item {
  graded([("2024-01-01", :worn_out), ("2020-01-01", :as_new)], defects)
}

test "the agency's life stands until there's evidence, which then pulls it along" {
  expect carpet_life([]) == 2922
  expect carpet_life([worn_out_in_four_years()]) == (2922 + 1461) / 2
  expect carpet_life([worn_out_in_four_years(), worn_out_in_four_years()]) == (2922 + 2 * 1461) / 3
}

test "one category's wear says nothing about another's" {
  wear = learn([home_with([], [carpet(worn_out_in_four_years())])], Policy {})
  expect wear.pace(:appliance).days_watched == 0
}

test "new damage and repairs are left out, but fair wear and old damage aren't" {
  fading = mark(["2024-01-01"], kind: :fading)
  redyed = Defect {
    ..mark(["2020-01-01"], kind: :fading),
    repair: Repair { date: day("2022-01-01"), cost: 9 },
  }

  expect carpet_life([worn_out_in_four_years([mark(["2024-01-01"])])]) == 2922
  expect carpet_life([worn_out_in_four_years([redyed])]) == 2922
  expect carpet_life([worn_out_in_four_years([fading])]) == 2191
  expect carpet_life([worn_out_in_four_years([mark(["2020-01-01", "2024-01-01"])])]) == 2191
}

test "a repair that failed lifted no grade, so it leaves nothing out" {
  repair = Repair { date: day("2022-01-01"), cost: 9 }
  stain = Defect { ..mark(["2020-01-01", "2024-01-01"]), failed_repairs: [repair] }
  expect carpet_life([worn_out_in_four_years([stain])]) == 2191
}

test "a kinder clerk, or years spent worn out, can't make a life endless" {
  expect carpet_life([graded([("2020-01-01", :worn), ("2020-01-02", :as_new)])]) == 2923
  expect carpet_life([graded([("2020-01-01", :worn_out), ("2030-01-01", :worn_out)])]) == 2922
}

test "ten walls that lose no grade in a year take paint from five years to fifteen" {
  wall = carpet(graded([("2026-01-01", :good), ("2026-12-31", :good)]))
  home = home_with([], List.filled(10, Fitting { ..wall, category: :decoration }))
  expect learn([home], Policy {}).pace(:decoration).life_in_days() == 1826 + 10 * 364
}

fn change_in_a_year(to: Grade) -> Change {
  from = Check { date: day("2021-01-01"), grade: :good }
  learn([], Policy {})
    .pace(:carpet)
    .judge(Span { from, to: Check { date: day("2022-01-01"), grade: to } })
}

test "a carpet ordinarily loses half a grade a year, so one is ordinary and two aren't" {
  expect change_in_a_year(:good) == :no_worse
  expect change_in_a_year(:fair) == :ordinary
  expect change_in_a_year(:worn) == :beyond_ordinary
}
