test "a result has four significant digits" {
  expect scale_value(3018.66, 1.0) == 3019
  expect scale_value(4.0249, 1.0) == 4.025
  expect scale_value(23805.99, 1.0) == 23810
  expect scale_value(9999.6, 1.0) == 10000
  expect scale_value(0, 1.5) == 0
}

test "a result has nine places at most, and is rounded once" {
  expect scale_value(0.000000123, 1.01) == 0.000000124
  expect scale_value(0.000000001, 0.49) == 0
  expect scale_value(0.00001, 1.00046) == 0.00001
}

test "a half goes up, though a float can't hold the factor" {
  expect scale_value(250, 1.005) == 251.3
  expect scale_value(1000, 1.0025) == 1003
  expect scale_value(0.0000001, 1.005) == 0.000000101
  expect scale_value(1002.499999, 1.0) == 1002
}

test "every value is scaled, and the angles stay" {
  expect scale(Grid([0, 90], [0, 180], [[100, 0], [50, 3]]), 1.1)
    == Grid([0, 90], [0, 180], [[110, 0], [55, 3.3]])
}

test "there's no result if a value would be too large" {
  expect scale(Grid([0, 90], [0], [[1, 9_000_000_000]]), each(1.1, F64.infinity())) is none
  expect scale_value(9_000_000_000, 1.0248) == 9_223_000_000
  expect scale_value(9_000_000_000, 1.0249) is none
}

test "scaling matches exact arithmetic" (digits: u16, thousandths: u16) {
  units = Int(digits) * 10.pow(each(0..=9))
  exact = i128(units) * thousandths
  var step: i128 = 1000
  while exact / step > 9999 { step *= 10 }

  expected = (exact + step / 2) / step * step / 1000
  expect scale_value(Amount.units(units), F64(thousandths) / 1000.0)?.units == Int(expected)
}
