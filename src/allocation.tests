import random
import ./contract { Line }
import ./model { ModelBundle, ModelProduct }
import ./money { Months, Points, Quantity }
import ./policy { Product }
import ./review { Unpriced }
import ./samples {
  Past, Sample, book_of, bundle_past, deal_of, expect_model_revenues, line_of, sample_policy,
  standalone_past,
}

// Returns them in order of the products' names, or none if the deal is flagged.
fn revenues(book: PriceBook, price: Amount, lines: [Line]) -> List<Money>? {
  :allocated(allocation) = allocate(book, deal_of(price, lines)) else return none
  allocation.shares.map(share => share.revenue)
}

// These are worth 1,000, 200 and 300.
fn renewal(training_cost: Amount = 0) -> List<Line> {
  [line_of("software", 10), line_of("support", 10), line_of("training", 6, training_cost)]
}

test "a general discount or premium is spread by standalone value" {
  book = book_of(standalone_past())
  expect revenues(book, 1200, renewal()) == [800, 160, 240]
  expect revenues(book, 1650, renewal()) == [1100, 220, 330]
  expect revenues(book, 0, renewal()) == [0, 0, 0]
}

test "a third-party cost is protected" {
  book = book_of(standalone_past())
  expect revenues(book, 1200, renewal(training_cost: 240)) == [800, 160, 240]
  expect revenues(book, 1200, renewal(training_cost: 270)) == [775, 155, 270]
  expect revenues(book, 1200, renewal(training_cost: 1200)) == [0, 0, 1200]
}

test "a deal that's a cent short of its floors is flagged" {
  outcome = allocate(book_of(standalone_past()), deal_of(269.99, renewal(training_cost: 270)))
  expect outcome is :needs_review(:below_floors(short))
    and short.floors == 270
    and short.short_by == 0.01
}

test "a deal that can't be valued is flagged" {
  book = book_of(standalone_past())
  expect allocate(book, deal_of(5, [line_of("software", 1), line_of("mystery", 1)]))
    == :needs_review(:no_normal_price(Unpriced { products: ["mystery"] }))
  expect allocate(book, deal_of(5, [line_of("software", Int.max_value())]))
    == :needs_review(:too_large)
}

test "the order of the lines doesn't decide who gets an odd cent" {
  book = book_of(standalone_past())
  lines = [line_of("software", 1), line_of("support", 5), line_of("training", 2)]
  expect revenues(book, 100, lines) == [33.34, 33.33, 33.33]
  expect revenues(book, 100, lines.reversed()) == [33.34, 33.33, 33.33]
}

// This is Example 34, Case A, in ASC 606-10-55, where A, B and C get 40, 33 and 27.
test "the accounting standard's example" {
  var past = Past()
  past.sell([("hosting", 1)], [40, 40, 40])
  past.sell([("software", 1)], [55, 55, 55])
  past.sell([("support", 1)], [45, 45, 45])
  past.sell([("software", 1), ("support", 1)], [60, 60, 60])
  expect revenues(book_of(past), 100, [
    line_of("hosting", 1),
    line_of("software", 1),
    line_of("support", 1),
  ]) == [40, 33, 27]
}

test "a bundle takes up to its usual discount, and the rest is spread" {
  book = book_of(bundle_past())
  expect revenues(book, 1650, renewal()) == [1100, 220, 330]
  expect revenues(book, 1500, renewal()) == [1000, 200, 300]
  expect revenues(book, 1380, renewal()) == [900, 180, 300]
  expect revenues(book, 1260, renewal()) == [800, 160, 300]
  expect revenues(book, 1134, renewal()) == [720, 144, 270]
}

test "part of a bundle takes no discount of its own" {
  expect revenues(book_of(bundle_past()), 1040, [line_of("software", 10), line_of("training", 6)])
    == [800, 240]
}

fn with_costs(software: Amount, support: Amount) -> List<Line> {
  [line_of("software", 10, software), line_of("support", 10, support), line_of("training", 6)]
}

test "a bundle's discount stays in it for as long as its floors leave room" {
  book = book_of(bundle_past())
  expect revenues(book, 1260, with_costs(software: 0, support: 190)) == [770, 190, 300]
  expect revenues(book, 1260, with_costs(software: 800, support: 190)) == [800, 190, 270]
}

test "the whole deal pays for a floor that's above a bundled product's value" {
  expect revenues(book_of(bundle_past()), 1260, with_costs(software: 0, support: 306))
    == [684, 306, 270]
}

test "two bundles divide a small discount in proportion to their usual ones" {
  var past = bundle_past()
  past.sell([("hosting", 10), ("training", 6)], [280, 280, 280])
  lines = renewal() + [line_of("hosting", 10)]
  expect revenues(book_of(past), 1240, lines) == [70, 800, 160, 210]
  expect revenues(book_of(past), 1420, lines) == [85, 900, 180, 255]
}

test "a floor moves one bundle's discount to another only once it's reached" {
  var past = bundle_past()
  past.sell([("hosting", 10), ("training", 6)], [280, 280, 280])
  (book, hosting) = (book_of(past), line_of("hosting", 10))
  expect revenues(book, 1420, with_costs(software: 890, support: 170) + [hosting])
    == [85, 900, 180, 255]
  expect revenues(book, 1420, with_costs(software: 920, support: 180) + [hosting])
    == [80, 920, 180, 240]
}

test "of two bundles that overlap, the better supported applies, and in a tie neither does" {
  var past = bundle_past()
  past.sell([("support", 10), ("training", 6)], [250, 250, 250])
  expect revenues(book_of(past), 1350, renewal()) == [900, 180, 270]

  past.sell([("support", 10), ("training", 6)], [250])
  expect revenues(book_of(past), 1350, renewal()) == [1000, 140, 210]
}

test "a bundle of everything in the deal can outweigh a smaller one" {
  var past = bundle_past()
  past.sell([("software", 10), ("support", 10), ("training", 6)], [1200, 1200, 1200, 1200])
  expect revenues(book_of(past), 1200, renewal()) == [800, 160, 240]
}

test "a free deal can be all one bundle that's usually as good as free" {
  var past = standalone_past()
  past.sell([("software", 1_000_000), ("support", 1_000_000)], [0.01, 0.01, 0.01])
  expect revenues(book_of(past), 0, [line_of("software", 1), line_of("support", 1)]) == [0, 0]
}

test "a token unit of support doesn't pull the discount onto software" {
  lines = [line_of("software", 10), line_of("support", 1), line_of("training", 6)]
  expect revenues(book_of(bundle_past()), 1188, lines) == [900, 18, 270]
}

test "a bundle in an unusual mix doesn't block one that it overlaps" {
  var past = bundle_past()
  past.sell([("support", 100), ("training", 1)], [1000, 1000, 1000, 1000])
  expect revenues(book_of(past), 1260, renewal()) == [800, 160, 300]
}

type Cents = Int where 1 <= it <= 1_000_000
type UnitsPerCent = Int where 1 <= it <= 400

// These units sell for 0.000025 to 0.01 each.
test "a renewal is valued within about 0.5% of what the same units sold for, or else flagged" (
  cents: Cents,
  units_per_cent: UnitsPerCent,
  more_units: u8,
) {
  (paid, quantity) = (Money.units(cents), cents * units_per_cent + more_units)
  var past = Past()
  past.sell([("hosting", quantity)], [paid, paid, paid])

  match allocate(book_of(past), deal_of(paid, [line_of("hosting", quantity)])) {
    :allocated(allocation) =>
      expect (allocation.shares[0].valued.standalone.median.units - cents).abs() <= cents / 199 + 1
    :needs_review(_) => expect quantity > 100 * cents  // Each sold for under 0.0001.
  }
}

// Its unit price is at least 0.01, and seldom ends within six places.
fn draw_odd_sale(edit rng: random.Rng) -> (Quantity, Amount) {
  units = 1 + rng.below(10.pow(1 + rng.below(7)))
  (units, Money.units(units + rng.below(units * 100_000)))
}

test "what was always paid is within its range, covers any floor, and is no bundle" (
  seed: u64,
  terms: [Months?; 2],
) {
  var rng = random.new(seed), policy = sample_policy(), past = Past()
  var lines = List<Line>(), paid = List<Amount>()
  for at, term in terms {
    (units, amount) = draw_odd_sale(edit rng)
    policy.products[Sample.all[at].name] = Product {
      team: "Any",
      floor_percent: 100,
      term_months: term,
    }

    past.sell([(Sample.all[at].name, units)], [amount, amount, amount])
    lines.push(line_of(Sample.all[at].name, units))
    paid.push(amount)
  }

  price = paid.sum()
  past.sell(lines.map(line => (line.product[..], line.quantity)), [price, price, price])
  book = book_of(past, policy)
  expect book.unsupported.map(bundle => bundle.agreeing_sales) == [0]

  :allocated(allocation) = allocate(book, deal_of(price, lines)) else panic("it was flagged")
  for at, share in allocation.shares {
    expect share.valued.standalone.low <= paid[at] <= share.valued.standalone.high
  }
}

type Units = Int where 1 <= it <= 9
type WholePercent = Int where 0 <= it <= 100
type PerMille = Int where 0 <= it <= 1200
type DrawnProduct { units: Units, cost: PerMille?, floor_percent: WholePercent }

// It's sold `2 + more_sales` times, in the deal's own quantities.
type DrawnBundle { members: Members, percent_off: PercentOff, more_sales: MoreSales }
type PercentOff = Int where 6 <= it <= 99
type MoreSales = Int where 0 <= it <= 3

table Members | positions: [Int] {
  first_two   | [0, 1]
  middle_two  | [1, 2]
  last_two    | [2, 3]
  last_three  | [1, 2, 3]
  everything  | [0, 1, 2, 3]
}

test "allocations match a plain model" (
  drawn: [DrawnProduct; 4],
  drawn_bundles: List<DrawnBundle>,
  price_per_mille: PerMille,
) {
  var policy = sample_policy(), lines = List<Line>(), products = List<ModelProduct>()
  var value_cents = List<Int>(), floor_cents = 0
  for at, product in drawn {
    value = Sample.all[at].cents * product.units
    cost = value * (product.cost else 0) / 1000
    floor = max(cost, (value * 95 * product.floor_percent).ceil_div(10_000))
    policy.products[Sample.all[at].name] = Product {
      team: "Any",
      floor_percent: Points(product.floor_percent),
    }

    lines.push(line_of(Sample.all[at].name, product.units, Money.units(cost)))
    products.push(ModelProduct { value: F64(value) / 100.0, floor: F64(floor) / 100.0 })
    value_cents.push(value)
    floor_cents += floor
  }

  var past = standalone_past(), supported = List<ModelBundle>()
  for members in Members.all {
    bundle = drawn_bundles.first_where(each => each.members == members) else continue
    sales = 2 + bundle.more_sales
    total = members.positions.sum(at => value_cents[at]) * (100 - bundle.percent_off) / 100
    for _ in 0..sales {
      past.sell(members.positions.map(at => (Sample.all[at].name, drawn[at].units)), [
        Money.units(total),
      ])
    }

    if sales >= 3 {
      supported.push(ModelBundle {
        members: members.positions,
        rate: F64(bundle.percent_off) / 100.0,
        sales,
      })
    }
  }

  price = Money.units(value_cents.sum() * price_per_mille / 1000)
  found = revenues(book_of(past, policy), price, lines.reversed())
  expect (found is none) == (price.units < floor_cents)
  if found is some(amounts) { expect_model_revenues(amounts, price, products, supported) }
}
