import ./contract { Line }
import ./policy { PriceRange, Product }
import ./review { screen }
import ./samples { book_of, deal_of, line_of, sample_policy, standalone_past }

fn book() -> PriceBook {
  var policy = sample_policy()
  policy.products["support"] = Product { team: "Care", floor_percent: 33.333 }
  policy.products["calls"] = Product {
    team: "Platform",
    estimate: PriceRange { low: 0.001, median: 0.001, high: 0.001 },
  }

  book_of(standalone_past(), policy)
}

test "a product's lines are valued together, and products are in order of name" {
  deal = deal_of(1, [
    line_of("training", 1, cost: 30),
    line_of("hosting", 1),
    line_of("training", 3, cost: 5),
  ])
  [hosting, training] = value_deal(book(), deal).products else panic("there are two products")
  expect hosting.product == "hosting" and hosting.floor == 0
  expect training == Valued {
    product: "training",
    team: "Education",
    quantity: 4,
    standalone: ValueRange { low: 190, median: 200, high: 210 },
    source: :history,
    third_party_cost: 35,
    floor: 35,
  }
}

fn floor_of_support(cost: Amount) -> Amount? {
  [support] =
    value_deal(book(), deal_of(1, [line_of("support", 1, cost)])).products else return none
  support.floor
}

test "a floor is the third-party cost or the policy's, rounded up, whichever is higher" {
  expect floor_of_support(cost: 6) == 6.34
  expect floor_of_support(cost: 7) == 7
}

test "every product that has no price, or is worth nothing, is named" {
  found = value_deal(
    book(),
    deal_of(1, [line_of("Support", 1), line_of("hosting", 1), line_of("calls", 4)]),
  )
  expect found.no_normal_price == ["Support"] and found.worth_nothing == ["calls"]
  expect screen(book(), deal_of(1, [line_of("calls", 6)])) succeeds
}

test "a value that's too large isn't cut short" {
  expect screen(book(), deal_of(1, [line_of("hosting", Int.max_value())])) fails :too_large

  // Each product's whole range fits, and together they're worth exactly a trillion.
  hosting = line_of("hosting", 95_000_000_000)
  expect screen(book(), deal_of(1, [hosting, line_of("software", 500_000_000)])) succeeds
  expect screen(book(), deal_of(1, [hosting, line_of("software", 500_000_001)])) fails :too_large

  costly = line_of("hosting", 1, cost: 1_000_000_000_000)
  expect screen(book(), deal_of(1, [costly, line_of("support", 1)])) fails :too_large
}

test "a product that's too large comes ahead of a missing price, and a total comes behind" {
  mystery = line_of("mystery", 1)
  expect screen(book(), deal_of(1, [mystery, line_of("hosting", Int.max_value())])) fails :too_large

  together = [line_of("hosting", 95_000_000_000), line_of("software", 500_000_001), mystery]
  expect screen(book(), deal_of(1, together)) fails :no_normal_price(_)
}

test "unit-months may reach the largest quantity, and aren't cut short beyond it" {
  var policy = sample_policy()
  estimate = PriceRange { low: 0.000001, median: 0.000001, high: 0.000001 }
  policy.products["bytes"] = Product { team: "Platform", estimate, term_months: 120 }
  cheap = PriceBook(policy, [])

  most = Line { ..line_of("bytes", Int.max_value()), months: 1 }
  expect screen(cheap, deal_of(1, [most])) is [bytes]
    and bytes.standalone.median == 76_861_433_640.46
  expect screen(cheap, deal_of(1, [Line { ..most, months: 2 }])) fails :too_large
  expect screen(cheap, deal_of(1, [most, most])) fails :too_large
}
