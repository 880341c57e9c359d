test "a unit price keeps enough places to give its amount back" {
  expect unit_price(200, 3) == RoundedPrice { down: 66.666666, nearest: 66.666667, up: 66.666667 }
  expect extend(66.666667, 3) == 200
  expect unit_price(40, 100_000) == RoundedPrice { down: 0.0004, nearest: 0.0004, up: 0.0004 }
  expect extend(unit_price(1_000_000_000_000, 1).nearest, 1) == 1_000_000_000_000
}

test "a total that's too large is refused" {
  expect add_amounts([999_999_999_999.99, 0.01]) == 1_000_000_000_000
  expect add_amounts([1_000_000_000_000, 0.01]) fails TooLarge {}
  expect add_quantities([Int.max_value(), 1]) fails TooLarge {}
  expect extend(1_000_000_000_000, 2) fails TooLarge {}
  expect extend(1_000_000_000_000, Int.max_value()) fails TooLarge {}
}

test "percentages" {
  expect percent_of(0.99, 50, :ceiling) == 0.50
  expect percent_of(0.99, 50, :floor) == 0.49
  expect as_percent(20, 120) == 16.666667
  expect percent_of(120_000, 16.666667, :half_even) == 20_000
}

test "the median of an even number of values is between the middle two" {
  values: List<Points> = [1, 2, 5, 90]
  expect median(values) == 3.5
  expect median(values[..3]) == 2
  expect median(values[..1]) == 1
}

test "part of a term is rounded half to even" {
  expect extend(0.30, 1, term: 12) == 0.02
  expect extend(0.30, 3, term: 12) == 0.08
  expect extend(1_000_000_000_000, 120, term: 120) == 1_000_000_000_000
  expect extend(1_000_000_000_000, i128(Int.max_value()) * 120, term: 1) fails TooLarge {}
}
