// The agency's depreciation rules, and the value that they leave an item.
import time
import ./item { Item }
import ./units { Day, Money, Price, years_in_days }

pub type Years = Int where 1 <= it <= 50, "Enter a whole number of years from 1 to 50."

pub table Category | label: Str            | usual_life: Years {
  decoration       | "Paint and paper"     | 5
  carpet           | "Carpets"             | 8
  flooring         | "Hard floors"         | 15
  blinds           | "Curtains and blinds" | 7
  furniture        | "Furniture"           | 10
  appliance        | "Appliances"          | 8
  joinery          | "Units and worktops"  | 15
  bathroom         | "Baths and basins"    | 20
}

pub table Curve | label: Str {
  straight      | "Straight line"
  front_loaded  | "Faster at first"
}

pub data Rule { life: Years, curve: Curve = :straight }

// A category that the agency hasn't set a rule for has its usual life, in a straight line.
pub data Policy { rules: Map<Category, Rule> = Map() }

pub fn Policy.rule(self, category: Category) -> Rule {
  @rules.get(category) else Rule { life: category.usual_life }
}

pub fn Rule.life_in_days(self) -> Int { years_in_days(@life) }

pub fn Rule.days_left(self, age_in_days: Int) -> Int {
  @life_in_days() - age_in_days.clamp(0, @life_in_days())
}

// Values are rounded down, so an odd penny goes to the tenant.
pub fn Rule.value_at(self, cost: Price, age_in_days: Int) -> Price {
  claim result <= cost
  claim if age_in_days <= 0 { result == cost }
  claim if age_in_days >= years_in_days(@life) { result == 0 }

  (left, life) = (@days_left(age_in_days), @life_in_days())
  straight = cost.units * left / life
  Money.units(match @curve {
    :straight => straight
    :front_loaded => straight * left / life
  })
}

pub proof fn value_never_rises(rule: Rule, cost: Price, younger: Int, older: Int) {
  claim if younger <= older { rule.value_at(cost, older) <= rule.value_at(cost, younger) }
}

pub fn value_on(item: Item, rule: Rule, day: Day) -> Price {
  rule.value_at(item.cost, time.days_between(item.fitted, day))
}
