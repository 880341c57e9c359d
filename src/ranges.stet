// Derives each product's normal price range from the times that it was sold alone.
import json { Json }
import ./history { Sale }
import ./money { Amount, Percent, Quantity, UnitPrice, cents_for, max_amount }
import ./policy { Policy, PriceRange, Product, RangeRules }

pub type Source = history | estimate

pub data NormalPrice is Json {
  range: PriceRange,
  source: Source,
  sales: Size,  // How many standalone sales there were, even if that was too few to use.
}

// Has no entry for a product with too few sales and no estimate.
pub type NormalPrices = Map<Text, NormalPrice>

pub fn normal_prices(policy: Policy, sales: [Sale]) -> NormalPrices {
  var paid = Map<Text, List<UnitPrice>>()
  for sale in sales {
    if sale.is_evidence(policy.period) and sale.items is [item] {
      paid.get_or_insert(item.product, []).push(money.unit_price(sale.total, item.quantity))
    }
  }

  var prices = NormalPrices()
  for name, product in policy.products {
    if normal_price(product, paid.get(name) else [], policy.ranges) is some(price) {
      prices[name] = price
    }
  }

  prices
}

fn normal_price(product: Product, paid: [UnitPrice], rules: RangeRules) -> NormalPrice? {
  if paid.size < rules.min_sales {
    return NormalPrice { range: try product.estimate, source: :estimate, sales: paid.size }
  }

  NormalPrice { range: middle_of(paid, rules.middle_percent), source: :history, sales: paid.size }
}

// Drops as many prices from each end as it can while keeping `percent` of them. Each sale counts
// once whatever its size, so that one huge order can't set the range.
fn middle_of(paid: [UnitPrice], percent: Percent) -> PriceRange {
  sorted = paid.sorted()
  kept = max(money.fewest_to_reach(percent, sorted.size), 1)
  dropped = (sorted.size - kept) / 2
  PriceRange {
    low: sorted[dropped],
    median: money.median(sorted),
    high: sorted[sorted.size - 1 - dropped],
  }
}

// A price range for a whole quantity. Its median is that quantity's standalone value.
pub data ValueRange is Json { low: Amount, median: Amount, high: Amount }

pub spec fn ValueRange.is_for(self, price: NormalPrice, quantity: Int) -> Bool {
  @low.units == cents_for(price.range.low, quantity)
    and @median.units == cents_for(price.range.median, quantity)
    and @high.units == cents_for(price.range.high, quantity)
}

pub fn NormalPrice.times(self, quantity: Quantity) -> ValueRange {
  claim fails == (cents_for(@range.high, quantity) > max_amount.units)
  claim if succeeds {
    result.is_for(self, quantity) and result.low <= result.median <= result.high
  }

  ValueRange {
    low: money.extend(@range.low, quantity),
    median: money.extend(@range.median, quantity),
    high: money.extend(@range.high, quantity),
  }
}
