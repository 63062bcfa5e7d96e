// The agency's rules, and the value that depreciation leaves an item.
import time
import ./item { Item }
import ./units { Day, Money, Price, years_in_days }
import ./vat { VatRate }

pub type Years = Int where 1 <= it <= 50, "Enter a whole number of years from 1 to 50."

pub table Category | label: Str            | usual_life: Years {
  decoration       | "Paint and paper"     | 5
  carpet           | "Carpets"             | 8
  flooring         | "Hard floors"         | 15
  blinds           | "Curtains and blinds" | 7
  furniture        | "Furniture"           | 10
  appliance        | "Appliances"          | 8
  joinery          | "Units and worktops"  | 15
  bathroom         | "Baths and basins"    | 20
}

pub table Curve | label: Str {
  straight      | "Straight line"
  front_loaded  | "Faster at first"
}

pub data Rule { life: Years, curve: Curve = :straight }

// A category that the agency hasn't set a rule for has its usual life, in a straight line.
pub data Policy { rules: Map<Category, Rule> = Map(), vat_rate: VatRate = 0 }

pub fn Policy.rule(self, category: Category) -> Rule {
  claim match @rules.get(category) {
    some(rule) => result == rule
    none => result.life == category.usual_life and result.curve == :straight
  }

  @rules.get(category) else Rule { life: category.usual_life }
}

pub fn Rule.life_in_days(self) -> Int { years_in_days(@life) }

pub fn Rule.days_left(self, age_in_days: Int) -> Int {
  @life_in_days() - age_in_days.clamp(0, @life_in_days())
}

// Values are rounded down, so an odd penny goes to the tenant.
pub fn Rule.value_at(self, cost: Price, age_in_days: Int) -> Price {
  claim is_depreciated(result, cost, self, age_in_days)
  claim result <= cost
  claim if age_in_days <= 0 { result == cost }
  claim if age_in_days >= years_in_days(@life) { result == 0 }

  (left, life) = (@days_left(age_in_days), @life_in_days())
  straight = cost.units * left / life
  proof rounding_twice(cost.units, left, life, straight, straight * left / life)
  prove life == @life * 1461 / 4 and left == min(life, max(0, life - age_in_days))
  Money.units(match @curve {
    :straight => straight
    :front_loaded => straight * left / life
  })
}

// The value is the cost times the share of its life that's left, or the square of that share if it
// falls faster at first. It's never above that, and less than a penny below for each
// multiplication. This calls none of the code that it judges.
pub spec fn is_depreciated(value: Money, cost: Money, rule: Rule, age_in_days: Int) -> Bool {
  life = rule.life * 1461 / 4
  left = min(life, max(0, life - age_in_days))
  is_share(value, cost, rule.curve, left, life)
}

spec fn is_share(value: Money, cost: Money, curve: Curve, left: Int, life: Int) -> Bool {
  match curve {
    :straight => value.units * life <= cost.units * left < (value.units + 1) * life
    :front_loaded =>
      value.units * life * life <= cost.units * left * left < (value.units + 2) * life * life
  }
}

proof fn rounding_twice(cost: Int, left: Int, life: Int, once: Int, twice: Int) {
  require 0 <= left <= life and 0 < life
  require once * life <= cost * left < (once + 1) * life
  require twice * life <= once * left < (twice + 1) * life
  claim twice * life * life <= cost * left * left < (twice + 2) * life * life
}

pub proof fn value_never_rises(rule: Rule, cost: Price, younger: Int, older: Int) {
  claim if younger <= older { rule.value_at(cost, older) <= rule.value_at(cost, younger) }
}

pub fn value_on(item: Item, rule: Rule, day: Day) -> Price {
  claim is_depreciated(result, item.cost, rule, day.day_number() - item.fitted.day_number())

  rule.value_at(item.cost, time.days_between(item.fitted, day))
}
