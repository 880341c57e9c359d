// Derives each product's normal price range from the times that it was sold alone.
import json { Json }
import ./history { BadSale, Sale, Sold }
import ./money {
  Amount, ExactPrice, Millionths, Months, Percent, RoundedPrice, TooLarge, UnitPrice, Volume,
  at_least, cents_for, exact_price, has_rank, is_median, max_amount, max_unit_price,
}
import ./policy { Policy, PriceRange, Product, RangeRules }

part proofs/ranges

pub type Source = history | estimate

pub data NormalPrice is Json {
  range: PriceRange,
  source: Source,
  sales: Size,  // How many standalone sales there were, even if that was too few to use.
  term_months: Months? = none,
}

// Below this, rounding a sale's unit price to six places could change it by over 0.5%.
const min_price_from_sales: UnitPrice = 0.0001

// An estimate was never rounded, so it's exact however small it is.
internal fn NormalPrice.is_too_small(self) -> Bool {
  @source is :history and @range.median < min_price_from_sales
}

// Has no entry for a product with too few sales and no estimate.
pub type NormalPrices = Map<Text, NormalPrice>

pub fn normal_prices(policy: Policy, sales: [Sale]) -> NormalPrices {
  claim fails == sales.any(sale => is_overpriced(sale, policy))
  claim if succeeds { are_prices_from(result, policy, sales) }

  // Rounding never leaves a sale outside a range that was meant to cover it.
  claim if succeeds {
    every name, price in result {
      price.source is :estimate
        or takes_in(price.range, exact_prices(name, policy, sales), policy.ranges.middle_percent)
    }
  }

  var paid = Map<Text, List<RoundedPrice>>()
  for at, sale in sales {
    invariant every name: Text {
      (paid.get(name) else []).map(price => price.millionths())
        == paid_for(name, policy, sales[..at])
    }

    invariant not sales[..at].any(done => is_overpriced(done, policy))

    if sale.is_evidence(policy.period) and sale.items is [item] {
      term = policy.term_of(item.product)
      price = money.unit_price(sale.total, item.volume(term), term) catch TooLarge(_) {
        fail BadSale.too_large(sale.id)
      }

      paid.get_or_insert(item.product, []).push(price)
    }
  }

  var prices = NormalPrices()
  for name, product in policy.products {
    invariant every done, _ in prices { policy.products.has(done) and not _rest.has(done) }
    invariant every done, listed in policy.products {
      _rest.has(done)
        or is_price_for(prices.get(done), listed, paid_for(done, policy, sales), policy.ranges)
    }

    if normal_price(product, paid.get(name) else [], policy.ranges) is some(price) {
      prices[name] = price
    }
  }

  prove every name, price in prices {
    price.source is :estimate
      or takes_in(price.range, exact_prices(name, policy, sales), policy.ranges.middle_percent)
  } by {
    if price.source is :history {
      rounding_keeps_them_in(
        price.range,
        exact_prices(name, policy, sales),
        policy.ranges.middle_percent,
      )
    }
  }

  prices
}

fn normal_price(product: Product, paid: [RoundedPrice], rules: RangeRules) -> NormalPrice? {
  claim is_price_for(result, product, paid.map(price => price.millionths()), rules)

  (sales, term_months) = (paid.size, product.term_months)
  if sales < rules.min_sales {
    return NormalPrice { range: try product.estimate, source: :estimate, sales, term_months }
  }

  NormalPrice { range: middle_of(paid, rules.middle_percent), source: :history, sales, term_months }
}

// Drops as many prices from each end as it can while keeping `percent` of them. Each sale counts
// once whatever its size, so that one huge order can't set the range. The ends are rounded outward,
// so that the sales that set them are inside it.
fn middle_of(paid: [RoundedPrice], percent: Percent) -> PriceRange {
  claim is_middle_of(result, paid.map(price => price.millionths()), percent)

  kept = max(money.fewest_to_reach(percent, paid.size), 1)
  dropped = (paid.size - kept) / 2
  PriceRange {
    low: ranked(dropped, paid.map(price => price.down)),
    median: median_of(paid.map(price => price.nearest)),
    high: ranked(paid.size - 1 - dropped, paid.map(price => price.up)),
  }
}

fn ranked(rank: Int, prices: [UnitPrice]) -> UnitPrice {
  claim has_rank(result.units, rank, prices.map(price => price.units))

  sorted = prices.sorted()
  sorted[rank]
}

fn median_of(prices: [UnitPrice]) -> UnitPrice {
  claim is_median(result.units, prices.map(price => price.units))

  sorted = prices.sorted()
  median = money.median(sorted)
  proof money.order_keeps_median(
    median.units,
    sorted.map(price => price.units),
    prices.map(price => price.units),
  )
  median
}

// A price range for a whole volume. Its median is that volume's standalone value.
pub data ValueRange is Json { low: Amount, median: Amount, high: Amount }

pub spec fn ValueRange.is_for(self, price: NormalPrice, volume: Int) -> Bool {
  @low.units == cents_for(price.range.low, volume, price.term_months)
    and @median.units == cents_for(price.range.median, volume, price.term_months)
    and @high.units == cents_for(price.range.high, volume, price.term_months)
}

internal fn NormalPrice.times(self, volume: Volume) -> ValueRange {
  claim fails == (cents_for(@range.high, volume, @term_months) > max_amount.units)
  claim if succeeds {
    result.is_for(self, volume) and result.low <= result.median <= result.high
  }

  ValueRange {
    low: money.extend(@range.low, volume, @term_months),
    median: money.extend(@range.median, volume, @term_months),
    high: money.extend(@range.high, volume, @term_months),
  }
}

// The rest of this file defines, for the claims, what the past sales show.

spec fn price_of(cents: Int, item: Sold, policy: Policy) -> ExactPrice {
  term = policy.term_of(item.product)
  exact_price(cents, item.volume_for(term), term)
}

// The unit prices that the product fetched alone during the period.
spec fn exact_prices(product: Text, policy: Policy, sales: [Sale]) -> [ExactPrice] {
  sales.filter_map(sale => {
    if sale.items is [item] and item.product == product and sale.counts_in(policy.period) {
      price_of(sale.total.units, item, policy)
    } else {
      none
    }
  })
}

// How many sales a range leaves out at each end.
spec fn dropped_from(sales: Int, percent: Percent) -> Int {
  (sales - max(at_least(percent, sales), 1)) / 2
}

// Whether no more prices lie beyond either end than `percent` leaves out.
spec fn takes_in(range: PriceRange, paid: [ExactPrice], percent: Percent) -> Bool {
  dropped = dropped_from(paid.size, percent)
  paid.count(price => price.numerator < range.low.units * price.denominator) <= dropped
    and paid.count(price => price.numerator > range.high.units * price.denominator) <= dropped
}

// Whether so many cents for an item are at least the exact price that set its product's low end.
pub spec fn reaches_low_end(cents: Int, item: Sold, policy: Policy, sales: [Sale]) -> Bool {
  own = price_of(cents, item, policy)
  paid = exact_prices(item.product, policy, sales)
  if paid.size < policy.ranges.min_sales {
    estimate = policy.products.get(item.product)?.estimate else return false
    return own.numerator >= estimate.low.units * own.denominator
  }

  paid.count(price => price.numerator * own.denominator <= own.numerator * price.denominator)
    > dropped_from(paid.size, policy.ranges.middle_percent)
}

spec fn paid_for(product: Text, policy: Policy, sales: [Sale]) -> [Millionths] {
  exact_prices(product, policy, sales).map(price => price.rounded())
}

// Whether it's evidence of a unit price that's over a trillion.
pub spec fn is_overpriced(sale: Sale, policy: Policy) -> Bool {
  [item] = sale.items else return false
  sale.counts_in(policy.period)
    and price_of(sale.total.units, item, policy).rounded().nearest > max_unit_price.units
}

// Whether it has their median, and leaves out as many from each end as `percent` allows.
spec fn is_middle_of(range: PriceRange, paid: [Millionths], percent: Percent) -> Bool {
  dropped = dropped_from(paid.size, percent)
  is_median(range.median.units, paid.map(price => price.nearest))
    and has_rank(range.low.units, dropped, paid.map(price => price.down))
    and has_rank(range.high.units, paid.size - 1 - dropped, paid.map(price => price.up))
}

spec fn is_price_for(
  found: NormalPrice?,
  product: Product,
  paid: [Millionths],
  rules: RangeRules,
) -> Bool {
  price = found else return paid.size < rules.min_sales and product.estimate is none
  price.sales == paid.size and price.term_months == product.term_months and match price.source {
    :estimate => paid.size < rules.min_sales and product.estimate == price.range
    :history =>
      paid.size >= rules.min_sales and is_middle_of(price.range, paid, rules.middle_percent)
  }
}

pub spec fn are_prices_from(prices: NormalPrices, policy: Policy, sales: [Sale]) -> Bool {
  (every name, _ in prices { policy.products.has(name) })
    and every name, product in policy.products {
      is_price_for(prices.get(name), product, paid_for(name, policy, sales), policy.ranges)
    }
}
