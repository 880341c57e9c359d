fn months_of(revenue: Money, deliveries: [Delivery]) -> List<(Int, Money)> {
  earn(revenue, deliveries).map(earning => (earning.month, earning.revenue))
}

test "a cent is earned only once it's wholly delivered" {
  five_months = Delivery { start: 1, months: 5, quantity: 1 }
  expect months_of(0.02, [five_months]) == [(3, 0.01), (5, 0.01)]
  expect months_of(0, [five_months]) == []
}

test "lines may overlap, leave gaps and come in any order" {
  deliveries = [
    Delivery { start: 7, months: 1, quantity: 24 },
    Delivery { start: 1, months: 3, quantity: 12 },
    Delivery { start: 3, months: 2, quantity: 24 },
  ]
  expect months_of(6000, deliveries)
    == [(1, 666.66), (2, 666.67), (3, 2000), (4, 1333.33), (7, 1333.34)]
}

test "the largest revenue and volume are divided exactly" {
  deliveries = [
    Delivery { start: 1, months: 1, quantity: Int.max_value() - 1 },
    Delivery { start: 2, months: 1, quantity: 1 },
  ]
  expect months_of(1_000_000_000_000, deliveries) == [(1, 999_999_999_999.99), (2, 0.01)]
}
