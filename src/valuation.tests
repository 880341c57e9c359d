import ./contract { Line }
import ./policy { PriceRange, Product }
import ./samples { deal_of, item, sample_policy, standalone_past }

fn book() -> PriceBook {
  var policy = sample_policy()
  policy.products["support"] = Product { team: "Care", floor_percent: 33.333 }
  policy.products["calls"] = Product {
    team: "Platform",
    estimate: PriceRange { low: 0.001, median: 0.001, high: 0.001 },
  }

  PriceBook(policy, standalone_past().sales())
}

test "a product's lines are valued together, and products are in order of name" {
  deal =
    deal_of(1, [item("training", 1, cost: 30), item("hosting", 1), item("training", 3, cost: 5)])
  :valued([hosting, training]) = value_deal(book(), deal) else panic("there are two products")
  expect hosting.product == "hosting" and hosting.floor == 0
  expect training == Valued {
    product: "training",
    team: "Education",
    quantity: 4,
    standalone: ValueRange { low: 190, median: 200, high: 210 },
    source: :history,
    third_party_cost: 35,
    floor: 35,
  }
}

fn floor_of_support(cost: Amount) -> Amount? {
  :valued([support]) = value_deal(book(), deal_of(1, [item("support", 1, cost)])) else return none
  support.floor
}

test "a floor is the third-party cost or the policy's, rounded up, whichever is higher" {
  expect floor_of_support(cost: 6) == 6.34
  expect floor_of_support(cost: 7) == 7
}

test "every product that has no price is named" {
  expect value_deal(book(), deal_of(1, [item("Support", 1), item("hosting", 1), item("calls", 4)]))
    == :unpriced(["Support", "calls"])
  expect value_deal(book(), deal_of(1, [item("calls", 6)])) is :valued(_)
}

test "a value that's too large isn't cut short" {
  expect value_deal(book(), deal_of(1, [item("hosting", Int.max_value())])) == :too_large

  // Each product's whole range fits, and together they're worth exactly a trillion.
  hosting = item("hosting", 95_000_000_000)
  expect value_deal(book(), deal_of(1, [hosting, item("software", 500_000_000)])) is :valued(_)
  expect value_deal(book(), deal_of(1, [hosting, item("software", 500_000_001)])) == :too_large

  costly = item("hosting", 1, cost: 1_000_000_000_000)
  expect value_deal(book(), deal_of(1, [costly, item("support", 1)])) == :too_large
}

test "unit-months may reach the largest quantity, and aren't cut short beyond it" {
  var policy = sample_policy()
  estimate = PriceRange { low: 0.000001, median: 0.000001, high: 0.000001 }
  policy.products["bytes"] = Product { team: "Platform", estimate, term_months: 120 }
  cheap = PriceBook(policy, [])

  most = Line { ..item("bytes", Int.max_value()), months: 1 }
  expect value_deal(cheap, deal_of(1, [most])) is :valued([bytes])
    and bytes.standalone.median == 76_861_433_640.46
  expect value_deal(cheap, deal_of(1, [Line { ..most, months: 2 }])) == :too_large
  expect value_deal(cheap, deal_of(1, [most, most])) == :too_large
}
