import ./money { Money, Points }
import ./samples { Past, sample_policy }

test "a range leaves out the outliers at both ends" {
  var past = Past()
  past.sell([("software", 10)], [10, 1040, 950, 990, 1000, 9000, 1020, 980, 1030, 1050])
  expect normal_prices(sample_policy(), past.sales()).get("software") == NormalPrice {
    range: PriceRange { low: 95, median: 101, high: 105 },
    source: :history,
    sales: 10,
  }
}

test "only paid sales of the product alone, inside the period, are evidence" {
  var past = Past()
  past.sell([("support", 1)], [19], on: "2026-01-01")
  past.sell([("support", 1)], [20, 21], on: "2026-12-31")
  past.sell([("support", 1)], [1], on: "2025-12-31")
  past.sell([("support", 1)], [99], on: "2027-01-01")
  past.sell([("support", 1)], [0])
  past.sell([("support", 1), ("unlisted", 1)], [500])

  prices = normal_prices(sample_policy(), past.sales())
  expect prices.keys() == ["support"]
  expect prices.get("support")?.range == PriceRange { low: 19, median: 20, high: 21 }
}

test "an estimate is used only while there are too few sales" {
  var policy = sample_policy(), past = Past()
  past.sell([("training", 1)], [50, 50])
  expect normal_prices(policy, past.sales()).is_empty()

  estimate = PriceRange { low: 1, median: 2, high: 3 }
  policy.products["training"] = Product { team: "Education", estimate }
  expect normal_prices(policy, past.sales()).get("training")
    == NormalPrice { range: estimate, source: :estimate, sales: 2 }

  past.sell([("training", 1)], [50])
  expect normal_prices(policy, past.sales()).get("training")?.range.median == 50
}

test "a range covers the share of sales that the policy asks for" (
  first: UnitPrice,
  others: List<UnitPrice>,
  percent: Percent,
) {
  paid = others + [first]
  range =
    middle_of(paid.map(price => RoundedPrice { down: price, nearest: price, up: price }), percent)
  expect Points(100) * paid.count(price => range.low <= price <= range.high) >= percent * paid.size
  expect paid.has(range.low) and paid.has(range.high)
  expect 2 * paid.count(price => price < range.median) <= paid.size
  expect 2 * paid.count(price => price > range.median) <= paid.size
}

type Cents = Int where 1 <= it <= 9
type Units = Int where 3_000 <= it <= 3_009

// These prices are so close that many share a rounding, in one direction and not in another.
test "a range's ends are within a millionth of the exact prices that set them" (
  first: (Cents, Units),
  others: List<(Cents, Units)>,
  percent: Percent,
) {
  sold = (others + [first]).sorted_by(((cents, units)) => F64(cents) / F64(units))
  paid = sold.map(((cents, units)) => money.unit_price(Money.units(cents), units))
  range = middle_of(paid.reversed(), percent)

  dropped = (sold.size - max(money.fewest_to_reach(percent, sold.size), 1)) / 2
  (low, high) = (sold[dropped], sold[sold.size - 1 - dropped])
  expect range.low.units * low.1 <= low.0 * 10_000 < (range.low.units + 1) * low.1
  expect (range.high.units - 1) * high.1 < high.0 * 10_000 <= range.high.units * high.1
}
