import random
import ./exact_model { model_parts }
import ./history { BadSale }
import ./money { Quantity }
import ./policy { BundleRules, Product }
import ./samples {
  Past, Sample, book_of, bundle_past, contract_at, line_of, sample_policy, standalone_past,
}

fn revenues_of(contract: Contract) -> Revenues {
  statement = Statement(book_of(bundle_past()), contract)
  :allocated(revenues) = statement.finding else panic("the contract shouldn't be flagged")
  revenues
}

fn ProductRevenue.story(self) -> Text {
  steps = @adjustments.map(step => "{step.reason} {step.amount}").join(", ")
  "{@quoted} {@quote_is}: {steps} = {@revenue}"
}

test "each step from the quote to the revenue is given" {
  revenues = revenues_of(Contract {
    id: "R1",
    price: 1134,
    lines: [
      Line { product: "software", quantity: 10, amount: 1100 },
      Line { product: "support", quantity: 10, amount: 190 },
      Line { product: "training", quantity: 6, amount: 300, discount: 456, third_party_cost: 294 },
    ],
  })

  expect revenues.products.map(product => product.story()) == [
    "1100.00 above_range: standalone_value -100.00, bundle_discount -200.00, "
      + "general_discount -80.00, other_floors -20.00 = 700.00",
    "190.00 within_range: standalone_value 10.00, bundle_discount -40.00, "
      + "general_discount -16.00, other_floors -4.00 = 140.00",
    "-156.00 below_range: quoted_discount 456.00, general_discount -30.00, own_floor 24.00 = 294.00",
  ]
}

test "a product's lines are added up, and so are a team's products" {
  revenues = revenues_of(Contract {
    id: "R1",
    price: 253,
    discount: 7,
    lines: [
      Line { product: "software", quantity: 1, amount: 100, discount: 10 },
      Line { product: "hosting", quantity: 1, amount: 10 },
      Line { product: "support", quantity: 1, amount: 40 },
      Line { product: "software", quantity: 1, amount: 125, discount: 5 },
    ],
  })

  expect revenues.products[1].story()
    == "210.00 within_range: quoted_discount 15.00, standalone_value -25.00, "
      + "general_premium 20.00 = 220.00"
  expect revenues.teams
    == [TeamRevenue { team: "Care", revenue: 22 }, TeamRevenue { team: "Platform", revenue: 231 }]
}

test "splitting a product's line, to put the discount on one part, changes no revenue" {
  software = Line { product: "software", quantity: 10, amount: 1000 }
  training = Line { product: "training", quantity: 6, amount: 300 }
  whole = Line { product: "support", quantity: 10, amount: 200, third_party_cost: 170 }
  token = Line { product: "support", quantity: 1, amount: 20, discount: 240, third_party_cost: 150 }
  rest = Line { product: "support", quantity: 9, amount: 180, third_party_cost: 20 }

  revenues = revenues_of(
    each(
      Contract { id: "R1", price: 1260, discount: 240, lines: [software, whole, training] },
      Contract { id: "R1", price: 1260, lines: [token, software, training, rest] },
    )
  )
  expect revenues.products.map(product => product.revenue) == [790, 170, 300]
}

// What each product is told that it paid for the others' floors.
fn paid_for_floors(price: Amount, lines: [Line]) -> List<Money> {
  revenues_of(contract_at(price, lines)).products.map(product => {
    product.adjustments.filter(step => step.reason is :other_floors).sum(step => step.amount)
  })
}

test "floors aren't blamed for an odd cent if nothing was raised" {
  lines = [line_of("hosting", 10), line_of("software", 3, cost: 252.86), line_of("training", 6)]
  expect paid_for_floors(590, lines) == [0, 0, 0]
}

test "no product is said to gain by paying for another's floor" {
  lines = [
    line_of("hosting", 1),
    line_of("software", 2),
    line_of("support", 50),
    line_of("training", 6, cost: 251),
  ]
  expect paid_for_floors(1263, lines) == [0, -0.02, -0.06, 0]
}

fn ProductRevenue.cents_for(self, reason: Str) -> Int {
  @adjustments.filter(step => step.reason.name == reason).sum(step => step.amount.units)
}

// What became of a bundle's discount, set against a division that ignores floors.
type Division = same | odd_cent_moved | floor_passed

fn expect_parts(bundled: [ProductRevenue], discount: Int) -> Division {
  values = bundled.map(product => product.valued.value.standalone.median.units)
  rooms =
    List.filled_by(values.size, at => max(values[at] - bundled[at].valued.value.floor.units, 0))
  plain = model_parts(discount, values)

  parts = bundled.map(product => -product.cents_for("bundle_discount"))
  moved = bundled.map(product => product.cents_for("bundle_floors"))
  expect parts.sum() == discount and moved.sum() == 0
  for at, room in rooms { expect 0 <= parts[at] - moved[at] <= room }

  if List.filled_by(rooms.size, at => plain[at] > rooms[at]).has(true) {
    expect parts == plain
    return :floor_passed
  }

  expect moved.all(cents => cents == 0)
  if parts == plain { :same } else { :odd_cent_moved }
}

// Draws a deal with two bundles, in which many floors are within a cent of a product's part.
fn expect_bundles_explained(book: PriceBook, seed: u64) -> List<Division> {
  var rng = random.new(seed)
  unit_cents = [("backup", 3000)] + Sample.all.map(product => (product.name, product.cents))
  var lines = unit_cents.map(((name, cents)) => {
    quantity = 2 + rng.below(3)
    Line { product: name, quantity, amount: Money.units(cents * quantity) }
  })

  value = lines.sum(line => line.amount)
  discount = Money.units(rng.below(value.units / 3))
  var contract = Contract { id: "R1", price: value - discount, discount, lines }
  :allocated(unfloored) = Statement(book, contract).finding else panic("it has no floors")
  for at, product in unfloored.products {
    kept = lines[at].amount.units + product.cents_for("bundle_discount")
    costs = [0, 0, 0, kept - 1, kept, kept, kept + 1, rng.below(kept * 3 / 2)]
    lines[at].third_party_cost = Money.units(costs[rng.below(costs.size)])
  }

  contract = Contract { ..contract, lines }
  :allocated(revenues) = Statement(book, contract).finding else return []
  revenues.bundles.map(
    ruling => expect_parts(
      revenues.products.filter(product => ruling.bundle.products.has(product.valued.value.product)),
      ruling.confined.units,
    )
  )
}

test "a product's part of a bundle's discount never hides a floor" {
  var policy = sample_policy(), past = standalone_past()
  policy.products["backup"] = Product { team: "Care" }
  policy.bundles.mix_tolerance = 100
  past.sell([("backup", 1)], [30, 30, 30])
  past.sell([("backup", 1), ("software", 1), ("support", 1)], [120, 120, 120])
  past.sell([("hosting", 1), ("training", 1)], [42, 42, 42])
  book = book_of(past, policy)

  var seen = List<Division>()
  for seed in 0..3000 { seen.append(expect_bundles_explained(book, u64(seed))) }
  expect Division.all.filter(case => seen.count(division => division == case) < 10) == []
}

type Good = hosting | software | support
type DrawnSale { goods: List<(Good, Quantity)>, total: Amount }
type DrawnLine { good: Good, quantity: Quantity, cost: Amount? }

// Amounts and quantities are drawn from their whole ranges, to look for overflow too.
test "whatever the history, neither the discount's line nor the lines' order matters" (
  alone: [(Quantity, Amount); 3],
  sales: List<DrawnSale>,
  drawn: [DrawnLine; 4],
  one: Amount,
  other: Amount,
) {
  var policy = sample_policy(), past = Past()
  policy.ranges.min_sales = 1
  policy.bundles = BundleRules { min_sales: 1, agreeing_percent: 0, mix_tolerance: 100 }
  for at, (quantity, total) in alone { past.sell([(Good.all[at].name, quantity)], [total]) }
  for sale in sales {
    past.sell(sale.goods.map(((good, count)) => (good.name, count)), [sale.total])
  }

  book = book_of(past, policy) catch BadSale.too_large(_) { return }

  (price, discount) = (min(one, other), (one - other).abs())
  var lines = drawn.map(line => line_of(line.good.name, line.quantity, line.cost else 0))
  lines[0].amount = price + discount
  at_foot = Statement(book, Contract { id: "R1", price, discount, lines })

  lines[2].discount = discount
  on_line = Statement(book, Contract { id: "R1", price, lines: lines.reversed() })
  expect on_line.finding.without_quotes() == at_foot.finding.without_quotes()
}

fn Finding.without_quotes(self) -> Text {
  match self {
    :allocated(revenues) => "{revenues.products.map(each => (each.valued.value, each.revenue))}"
    :needs_review(review) => "{review}"
  }
}
