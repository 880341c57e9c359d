fn months_of(revenue: Money, deliveries: [Delivery]) -> List<(Int, Money)> {
  earn(revenue, deliveries).map(earning => (earning.month, earning.revenue))
}

test "a cent is earned only once it's wholly delivered" {
  five_months = Delivery { start: 1, months: 5, quantity: 1 }
  expect months_of(0.02, [five_months]) == [(3, 0.01), (5, 0.01)]
  expect months_of(0, [five_months]) == []
}

test "lines may overlap, leave gaps and come in any order" {
  deliveries = [
    Delivery { start: 7, months: 1, quantity: 24 },
    Delivery { start: 1, months: 3, quantity: 12 },
    Delivery { start: 3, months: 2, quantity: 24 },
  ]
  expect months_of(6000, deliveries)
    == [(1, 666.66), (2, 666.67), (3, 2000), (4, 1333.33), (7, 1333.34)]
}

test "the largest revenue and volume are divided exactly" {
  deliveries = [
    Delivery { start: 1, months: 1, quantity: Int.max_value() - 1 },
    Delivery { start: 2, months: 1, quantity: 1 },
  ]
  expect months_of(1_000_000_000_000, deliveries) == [(1, 999_999_999_999.99), (2, 0.01)]
}

fn months_after(
  closed_through: Int,
  revenue: Money,
  deliveries: [Delivery],
  is_subscription: Bool = true,
) -> List<(Int, Money)> {
  earn_after(closed_through, revenue, deliveries, is_subscription)
    .map(earning => (earning.month, earning.revenue))
}

test "a subscription's closed months are left out while it runs, and caught up in a gap" {
  deliveries = [
    Delivery { start: 9, months: 2, quantity: 1 },
    Delivery { start: 1, months: 3, quantity: 8 },
  ]
  expect months_after(2, 100, deliveries) == [(3, 80), (9, 10), (10, 10)]
  closed_through = each(3, 7)
  expect months_after(closed_through, 100, deliveries)
    == [(closed_through + 1, 92.30), (9, 3.85), (10, 3.85)]
  expect months_after(8, 100, deliveries) == [(9, 50), (10, 50)]
  expect months_after(9, 100, deliveries) == [(10, 100)]
}

test "only a subscription is still running when it delivers in the first open month" {
  deliveries = List.filled_by(4, start => Delivery { start, months: 1, quantity: 1 })
  expect months_after(1, 100, deliveries, is_subscription: true) == [(2, 50), (3, 50)]
  expect months_after(1, 100, deliveries, is_subscription: false) == [(2, 75), (3, 25)]
}

test "what's wholly delivered in closed months is earned in the first open one" {
  three_months = Delivery { start: 1, months: 3, quantity: 8 }
  (closed_through, is_subscription) = (each(3, 4, 500), each(true, false))
  expect months_after(closed_through, 100, [three_months], is_subscription)
    == [(closed_through + 1, 100)]
  expect months_after(closed_through, 0, [three_months], is_subscription) == []
}

test "the largest volume can be caught up" {
  deliveries = [
    Delivery { start: 1, months: 2, quantity: Int.max_value() / 2 },
    Delivery { start: 9, months: 1, quantity: 1 },
  ]
  expect months_after(2, 1_000_000_000_000, deliveries) == [(3, 999_999_999_999.99), (9, 0.01)]
}
