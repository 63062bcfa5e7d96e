import ./examples { day, inspected }

test "a straight line loses the same each year, and stops at nothing" {
  (item, rule) = (inspected([], cost: 1000), Rule { life: 8 })
  expect value_on(item, rule, day("2019-06-01")) == 1000
  expect value_on(item, rule, day("2024-01-01")) == 500
  expect value_on(item, rule, day("2027-12-31")) == 0.34
  expect value_on(item, rule, day("2028-01-01")) == 0
  expect value_on(item, rule, day("2199-12-31")) == 0
}

test "faster at first leaves a quarter of the value at half the life" {
  rule = Rule { life: 8, curve: :front_loaded }
  expect value_on(inspected([], cost: 1000), rule, day("2024-01-01")) == 250
}

test "the dearest item with the longest life is valued without overflow" {
  expect Rule { life: 50, curve: :front_loaded }.value_at(1_000_000, 0) == 1_000_000
}

test "a category has its usual life until the agency sets another" {
  var policy = Policy {}
  policy.rules[:carpet] = Rule { life: 4 }
  expect policy.rule(:carpet).life == 4 and policy.rule(:decoration).life == 5
}
