test "decimals, fractions and mixed numbers" {
  expect parse("12") == 12_000_000
  expect parse(each("0.75", ".75", "3/4", "0-3/4", "0.7500009")) == 750_000
  expect parse("-1-1/64") == -1_015_625
  expect parse("-0.05") == -50_000
  expect parse("2/3") == 666_666
  expect parse("1000000") == 1_000_000_000_000
}

test "anything else is refused" {
  expect parse(each("", "-", ".", "1.", "--1", "+1", "1/0", "1/", "/2", "1-2", "1-/2", "1.5/2"))
    is none
  expect parse(
    each("1e3", "nan", "1.2.3", "1.0000001x", "3/4\"", "1000000.1", "99999999999999999999")
  ) is none
}

test "a length that's shown reads back the same" (distance: Distance) {
  expect parse(show(distance)) == distance
}

test "a float is rounded down" {
  expect at_most(1.9999999) == 1_999_999
  expect at_most(F64.infinity()) == 1_000_000_000_000
}
