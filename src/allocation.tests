import ./contract { Line }
import ./samples { deal_of, item, sample_policy, standalone_past }

fn plain_book() -> PriceBook { PriceBook(sample_policy(), standalone_past().sales()) }

// Returns them in order of the products' names, or none if the deal is flagged.
fn revenues(book: PriceBook, price: Amount, lines: [Line]) -> List<Money>? {
  :allocated(allocation) = allocate(book, deal_of(price, lines)) else return none
  allocation.shares.map(share => share.revenue)
}

// These are worth 1,000, 200 and 300.
fn renewal(training_cost: Amount = 0) -> List<Line> {
  [item("software", 10), item("support", 10), item("training", 6, training_cost)]
}

test "a general discount or premium is spread by standalone value" {
  expect revenues(plain_book(), 1200, renewal()) == [800, 160, 240]
  expect revenues(plain_book(), 1650, renewal()) == [1100, 220, 330]
  expect revenues(plain_book(), 0, renewal()) == [0, 0, 0]
}

test "a third-party cost is protected" {
  expect revenues(plain_book(), 1200, renewal(training_cost: 240)) == [800, 160, 240]
  expect revenues(plain_book(), 1200, renewal(training_cost: 270)) == [775, 155, 270]
  expect revenues(plain_book(), 1200, renewal(training_cost: 1200)) == [0, 0, 1200]
}

test "a deal that's a cent short of its floors is flagged" {
  outcome = allocate(plain_book(), deal_of(269.99, renewal(training_cost: 270)))
  expect outcome is :needs_review(:below_floors(short))
    and short.floors == 270
    and short.short_by == 0.01
}

test "a deal that can't be valued is flagged" {
  expect allocate(plain_book(), deal_of(5, [item("software", 1), item("mystery", 1)]))
    == :needs_review(:no_normal_price(Unpriced { products: ["mystery"] }))
  expect allocate(plain_book(), deal_of(5, [item("software", Int.max_value())]))
    == :needs_review(:too_large)
}

test "the order of the lines doesn't decide who gets an odd cent" {
  lines = [item("software", 1), item("support", 5), item("training", 2)]
  expect revenues(plain_book(), 100, lines) == [33.34, 33.33, 33.33]
  expect revenues(plain_book(), 100, lines.reversed()) == [33.34, 33.33, 33.33]
}
