import ./examples { let_to }

test "tenancies are kept oldest first, and may touch but not overlap" {
  var tenancies = Tenancies()
  tenancies.save(let_to("Cy", "2023-01-01", id: 3))
  tenancies.save(let_to("Ann", "2021-01-01", "2022-01-01", id: 1))
  tenancies.save(let_to("Bo", "2022-01-01", "2023-01-01", id: 2))
  expect tenancies.all.map(tenancy => tenancy.id) == [1, 2, 3]

  expect tenancies.save(let_to("Di", "2030-01-01", id: 4)) fails :overlaps("Cy")
  expect tenancies.save(let_to("Di", "2019-01-01", "2019-01-01", id: 4)) fails :ends_too_soon
}

test "a refused change to a tenancy keeps it as it was" {
  var tenancies = Tenancies()
  tenancies.save(let_to("Ann", "2021-01-01", "2022-01-01", id: 1))
  tenancies.save(let_to("Bo", "2022-02-01", id: 2))
  tenancies.save(let_to("Ann", "2021-01-01", "2022-01-20", id: 1))
  expect tenancies.save(let_to("Ann", "2021-01-01", "2022-02-02", id: 1)) fails :overlaps("Bo")
  expect tenancies.all[0] == let_to("Ann", "2021-01-01", "2022-01-20", id: 1)
}
