// The numbers that the library works in. They're all exact, and in one currency.

// An amount of money or a difference between two, so it may be negative.
pub type Money = Decimal(2)

// This is the largest power of ten that a unit price, with its six places, can hold in 64 bits.
pub const max_amount: Money = 1_000_000_000_000

// A price or a cost.
pub type Amount = Money where 0 <= it <= max_amount

// The price of one unit, such as a seat or an hour, which may be a fraction of a cent.
pub type PerUnit = Decimal(6)
pub const max_unit_price: PerUnit = 1_000_000_000_000
pub type UnitPrice = PerUnit where 0 <= it <= max_unit_price

pub type Quantity = Int where it >= 1

// A subscription's term, or how long it's sold for.
pub type Months = Int where 1 <= it <= 120

// How much of a product is sold: a subscription's unit-months, or any other product's quantity.
pub type Volume = i128 where it >= 1

// A number of percentage points.
pub type Points = Decimal(6)
pub type Percent = Points where 0 <= it <= 100

// Something adds up to more than an Amount or a Quantity can hold.
pub data TooLarge {}

TooLarge is Shown {
  fn text(self) -> Text {
    "a total is too large: amounts may add up to a trillion at most"
  }
}

// The whole number that's nearest to a fraction, or the even one of two that are equally near.
pub spec fn nearest(numerator: Int, denominator: Int) -> Int {
  if denominator <= 0 { return 0 }
  (below, left) = (numerator / denominator, numerator % denominator)
  if 2 * left > denominator or (2 * left == denominator and below % 2 == 1) {
    below + 1
  } else {
    below
  }
}

// Claims count money in cents, unit prices in millionths, and percentages in millionths of a point.
pub spec fn cents_for(price: UnitPrice, volume: Int, term: Months?) -> Int {
  nearest(price.units * volume, 10_000 * (term else 1))
}

// A unit price before it's rounded.
pub spec data ExactPrice { numerator: Int, denominator: Int }

pub spec fn exact_price(cents: Int, volume: Int, term: Months?) -> ExactPrice {
  ExactPrice { numerator: cents * 10_000 * (term else 1), denominator: volume }
}

pub spec data Millionths { down: Int, nearest: Int, up: Int }

pub spec fn ExactPrice.rounded(self) -> Millionths {
  if @denominator <= 0 { return Millionths { down: 0, nearest: 0, up: 0 } }
  Millionths {
    down: @numerator.floor_div(@denominator),
    nearest: nearest(@numerator, @denominator),
    up: @numerator.ceil_div(@denominator),
  }
}

pub spec fn points_of(part: Int, whole: Int) -> Int { nearest(part * 100_000_000, whole) }

pub spec fn part_of(cents: Int, percent: Percent) -> Int {
  nearest(cents * percent.units, 100_000_000)
}

// The least whole number that's at least `percent` of `whole`.
pub spec fn at_least(percent: Percent, whole: Int) -> Int {
  claim (result - 1) * 100_000_000 < whole * percent.units <= result * 100_000_000

  (whole * percent.units).ceil_div(100_000_000)
}

pub fn add_amounts(amounts: [Amount]) -> Amount {
  claim fails == (amounts.sum(amount => amount.units) > max_amount.units)
  claim if succeeds { result.units == amounts.sum(amount => amount.units) }

  var total: Amount = 0
  for amount in amounts { total = Amount.of(total + amount) else fail TooLarge {} }
  total
}

pub fn add_quantities(quantities: [Quantity]) -> Quantity {
  require not quantities.is_empty()

  claim fails == (quantities.sum() > Int.max_value())
  claim if succeeds { result == quantities.sum() }

  var total = 0
  for quantity in quantities { total = total.checked_add(quantity) else fail TooLarge {} }
  total
}

// A unit price that may not end within six places, so it's rounded each way.
pub data RoundedPrice { down: UnitPrice, nearest: UnitPrice, up: UnitPrice }

pub spec fn RoundedPrice.millionths(self) -> Millionths {
  Millionths { down: @down.units, nearest: @nearest.units, up: @up.units }
}

// What one unit fetched, for a whole term if there is one. That's more than the amount if less was
// sold, so it may be too large.
pub fn unit_price(amount: Amount, volume: Volume, term: Months? = none) -> RoundedPrice {
  spec exact = exact_price(amount.units, volume, term)

  claim fails == (exact.rounded().nearest > max_unit_price.units)
  claim if succeeds { result.millionths() == exact.rounded() }

  millionths = i128(amount.units) * 10_000 * (term else 1)
  RoundedPrice {
    down: per_unit(millionths, volume, :floor),
    nearest: per_unit(millionths, volume, :half_even),
    up: per_unit(millionths, volume, :ceiling),
  }
}

fn per_unit(millionths: i128, volume: Volume, rounding: Round) -> UnitPrice {
  each = millionths.div_round(volume, rounding) else panic("a volume is at least 1")
  if each > max_unit_price.units { fail TooLarge {} }
  PerUnit.units(Int(each))
}

// The price of so many units, or unit-months if the price is for a term, to the nearest cent.
pub fn extend(price: UnitPrice, volume: Volume, term: Months? = none) -> Amount {
  claim fails == (cents_for(price, volume, term) > max_amount.units)
  claim if succeeds { result.units == cents_for(price, volume, term) }

  cents = volume.mul_div(price.units, 10_000 * (term else 1), :half_even) else fail TooLarge {}
  if cents > max_amount.units { fail TooLarge {} }
  Money.units(Int(cents))
}

pub fn percent_of(amount: Amount, percent: Percent, rounding: Round) -> Amount {
  claim result <= amount
  claim if rounding is :half_even { result.units == part_of(amount.units, percent) }
  claim if rounding is :ceiling { result.units == at_least(percent, amount.units) }

  amount.mul_div_decimal(percent, Points(100), rounding) else panic("a part fits if the whole does")
}

pub fn as_percent(part: Amount, whole: Amount) -> Percent {
  require part <= whole and whole > 0

  claim result.units == points_of(part.units, whole.units)

  Points.from_ratio(part.units * 100, whole.units, :half_even) else panic("it's at most 100")
}

// How many of `count` things it takes to make up at least `percent` of them.
pub fn fewest_to_reach(percent: Percent, count: Size) -> Int {
  claim result == at_least(percent, count)

  (percent.units * count).ceil_div(Points(100).units)
}

// Whether at most half of the values are on either side of `middle`, and it's halfway between the
// middle two, to the nearest unit.
pub spec fn is_median(middle: Int, values: [Int]) -> Bool {
  2 * values.count(value => value < middle) <= values.size
    and 2 * values.count(value => value > middle) <= values.size
    and (values.is_empty() or any lower in values {
      has_rank(lower, (values.size - 1) / 2, values) and any upper in values {
        has_rank(upper, values.size / 2, values) and (2 * middle - lower - upper).abs() <= 1
      }
    })
}

// The middle value, or the mean of the two middle ones.
pub fn median<D: Decimal>(sorted: [D]) -> D {
  require not sorted.is_empty()

  claim if sorted.is_sorted() { is_median(result.units, sorted.map(value => value.units)) } by {
    middle_is_median(result.units, sorted.map(value => value.units))
  }

  (lower, upper) = (sorted[(sorted.size - 1) / 2], sorted[sorted.size / 2])
  D.units(lower.units + upper.units).div(2, :half_even)
}

proof fn middle_is_median(middle: Int, sorted: [Int]) {
  require sorted.sorted((a, b) => a < b), not sorted.is_empty()
  require (2 * middle - sorted[(sorted.size - 1) / 2] - sorted[sorted.size / 2]).abs() <= 1
  claim is_median(middle, sorted)

  half = sorted.size / 2
  position_is_rank(sorted, half)
}

// Whether `value` would be at position `rank` if the values were sorted.
pub spec fn has_rank(value: Int, rank: Int, values: [Int]) -> Bool {
  values.count(other => other < value) <= rank
    and values.count(other => other > value) < values.size - rank
}

pub proof fn position_is_rank(sorted: [Int], rank: Int) {
  require sorted.sorted((a, b) => a < b)
  claim if sorted.get(rank) is some(value) { has_rank(value, rank, sorted) }
}

pub proof fn order_keeps_median(middle: Int, one: [Int], other: [Int]) {
  require is_permutation(one, other), is_median(middle, one)
  claim is_median(middle, other)
}
