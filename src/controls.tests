const sand: Material = :blank(Blank { max_grade: 0.10 })
const ore: Material = :reference(Reference { grade: 30.00, tolerance: 0.50 })

test "a blank passes up to its limit" {
  expect sand.passes(0.00) and sand.passes(0.10)
  expect not sand.passes(0.11)
}

test "a reference passes within its tolerance, on either side" {
  expect ore.passes(29.50) and ore.passes(30.50)
  expect not ore.passes(29.49) and not ore.passes(30.51)
}

test "a control without a result fails" { expect not sand.passes(none) and not ore.passes(none) }
