test "VAT is to the nearest penny, and a half goes up" {
  expect vat_on(200, 20) == 40
  expect vat_on(10.20, 17.5) == 1.79
  expect vat_on(10.01, 20) == 2
  expect vat_on(0.01, 49.99) == 0 and vat_on(0.01, 50) == 0.01
}

test "the lowest rate adds nothing to the highest quote, and the highest rate doubles it" {
  expect vat_on(1_000_000, 0) == 0 and vat_on(1_000_000, 100) == 1_000_000
}
