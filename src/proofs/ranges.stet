// The steps from rounded prices back to the exact ones.
part of ranges

proof fn rounding_keeps_them_in(range: PriceRange, paid: [ExactPrice], percent: Percent) {
  require paid.all(price => price.denominator > 0)
  require is_middle_of(range, paid.map(price => price.rounded()), percent)
  claim takes_in(range, paid, percent)

  count_same(
    paid,
    price => price.numerator < range.low.units * price.denominator,
    price => price.rounded().down < range.low.units,
  )
  count_same(
    paid,
    price => price.numerator > range.high.units * price.denominator,
    price => price.rounded().up > range.high.units,
  )
}

proof fn passes_low_end(own: ExactPrice, range: PriceRange, paid: [ExactPrice], percent: Percent) {
  require own.denominator > 0, paid.all(price => price.denominator > 0)
  require takes_in(range, paid, percent)
  require paid.count(
    price => price.numerator * own.denominator <= own.numerator * price.denominator
  ) > dropped_from(paid.size, percent)
  claim own.numerator >= range.low.units * own.denominator

  if own.numerator < range.low.units * own.denominator {
    prove every price in paid {
      price.numerator * own.denominator > own.numerator * price.denominator
        or price.numerator < range.low.units * price.denominator
    }
  }
}

pub proof fn low_end_is_covered(
  cents: Int,
  item: Sold,
  prices: NormalPrices,
  policy: Policy,
  sales: [Sale],
) {
  require are_prices_from(prices, policy, sales), reaches_low_end(cents, item, policy, sales)
  claim cents >= 0
  claim if prices.get(item.product) is some(price) {
    cents >= cents_for(price.range.low, item.volume_for(price.term_months), price.term_months)
  }

  price = prices.get(item.product) else return
  own = price_of(cents, item, policy)
  if price.source is :history {
    paid = exact_prices(item.product, policy, sales)
    rounding_keeps_them_in(price.range, paid, policy.ranges.middle_percent)
    passes_low_end(own, price.range, paid, policy.ranges.middle_percent)
  }

  prove own.numerator >= price.range.low.units * own.denominator
}
