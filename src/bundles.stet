// Finds the sets of products that were sold together, and whether each has a usual discount.
import json { Json }
import ./history { BadSale, Sale, Sold }
import ./money { Amount, Percent, TooLarge, at_least, cents_for, is_median, max_amount, points_of }
import ./policy { BundleRules, Name, Policy, is_ascending }
import ./ranges { NormalPrices, ValueRange, normal_prices, reaches_low_end }

part proofs/bundles

// What the history says about the sales of exactly these products.
pub data Bundle is Json {
  products: List<Name>,
  sales: Size,
  usual_discount: Percent,  // The median of its discounted sales, or 0 if there were none.
  agreeing_sales: Size,     // How many of those were close to the median.
  is_supported: Bool,       // Whether that's enough to confine a discount to it.
  mix: List<Band>,          // Each product's part of the value of the agreeing sales, if any.
}

pub data Band { low: Percent, high: Percent }

// Whether the bundle was sold in about these proportions, given a value for each of its products.
// Without this test, one token unit of a product would pull a bundle's discount onto another. The
// tolerance may reach from a small part down to nothing, so each product also needs half of its
// lowest part.
internal fn Bundle.has_usual_mix(self, values: [Amount], tolerance: Percent) -> Bool {
  require values.size == @mix.size

  claim result == @admits(values.map(value => value.units), tolerance)

  for i, part in mix_of(values) {
    if not (@mix[i].low - tolerance <= part <= @mix[i].high + tolerance) { return false }
    if part * 2 < @mix[i].low { return false }
  }

  true
}

pub spec fn Bundle.admits(self, values: [Int], tolerance: Percent) -> Bool {
  values.size == @mix.size and every i, band in @mix {
    part = points_of(values[i], values.sum())
    band.low.units - tolerance.units <= part <= band.high.units + tolerance.units
      and 2 * part >= band.low.units
  }
}

fn mix_of(values: [Amount]) -> List<Percent> {
  claim result.map(part => part.units)
    == values.map(value => points_of(value.units, values.sum(each => each.units)))

  whole = values.sum()
  values.map(value => money.as_percent(value, whole))
}

// A past sale of a bundle, set against its products' normal prices.
type Observation = full_price | discounted(Discounted)
type Discounted { discount: Percent, mix: List<Percent> }

fn Observation.if_discounted(self) -> Discounted? {
  if self is :discounted(sale) { sale } else { none }
}

// Returns them in order of their products' names. It leaves out a bundle that has a product with no
// normal price, since its discount can't be measured.
pub fn find_bundles(policy: Policy, sales: [Sale], prices: NormalPrices) -> List<Bundle> {
  claim if fails { sales.any(sale => is_oversized(sale, prices)) }
  claim if succeeds {
    result.all(bundle => bundle.is_true_to(policy, sales, prices))
  }

  claim if succeeds { result.all(bundle => bundle.is_well_formed()) }
  claim if succeeds { result.all_distinct(bundle => bundle.products) }
  claim if succeeds {
    every sale in sales {
      not is_bundle_evidence(sale, policy, prices)
        or result.any(bundle => bundle.products == sale.items.map(item => item.product))
    }
  }

  observe_all(policy, sales, prices)
    .map((products, observations) => judge(products, observations, policy.bundles))
    .sorted_by(bundle => bundle.products[..])
}

fn observe_all(
  policy: Policy,
  sales: [Sale],
  prices: NormalPrices,
) -> Map<List<Name>, List<Observation>> {
  claim if fails { sales.any(sale => is_oversized(sale, prices)) }
  claim if succeeds { is_record_of(result, policy, sales, prices) }

  var seen = Map<List<Name>, List<Observation>>()
  for at, sale in sales {
    invariant is_record_of(seen, policy, sales[..at], prices)

    proof history_grows(policy, sales, at, prices)
    if sale.items.size < 2 or not sale.is_evidence(policy.period) { continue }
    observed = observe(sale, prices) catch TooLarge(_) { fail BadSale.too_large(sale.id) }
    if observed is some(observation) {
      seen.get_or_insert(sale.items.map(item => item.product), []).push(observation)
    }
  }

  seen
}

fn observe(sale: Sale, prices: NormalPrices) -> Observation? {
  claim if fails { is_oversized(sale, prices) }
  claim if succeeds {
    (result is not none) == sale.items.all(item => prices.has(item.product))
  }

  claim if succeeds and result is some(observation) {
    observation.measured() == measure(sale, prices)
  }

  var normals = List<ValueRange>()
  for at, item in sale.items {
    invariant normals.size == at and every i in 0..at {
      prices.has(sale.items[i].product)
        and normals[i].low.units == low_of(sale.items[i], prices)
        and normals[i].median.units == value_of(sale.items[i], prices)
        and normals[i].low.units <= normals[i].median.units <= high_of(sale.items[i], prices)
    }

    price = try prices.get(item.product)
    normals.push(price.times(item.volume(price.term_months)))
  }

  prove normals.sum(normal => normal.low.units)
    <= normals.sum(normal => normal.median.units)
    <= sale.items.sum(item => high_of(item, prices))

  // A total that the products could normally fetch on their own is no discount for bundling them.
  if sale.total >= money.add_amounts(normals.map(normal => normal.low)) { return :full_price }

  values = normals.map(normal => normal.median)
  whole = money.add_amounts(values)
  prove whole.units == sale.items.sum(item => value_of(item, prices))
  :discounted(Discounted {
    discount: money.as_percent(whole - sale.total, whole),
    mix: mix_of(values),
  })
}

// A sale never counts as discounted if each product, whose cents are in `fetched`, got at least the
// exact price that set its low end.
pub proof fn full_price_is_no_discount(policy: Policy, sales: [Sale], sale: Sale, fetched: [Int]) {
  require fetched.size == sale.items.size, fetched.sum() == sale.total.units
  require every i, item in sale.items { reaches_low_end(fetched[i], item, policy, sales) }

  claim if normal_prices(policy, sales) returns prices { measure(sale, prices) is none }

  if normal_prices(policy, sales) returns prices {
    prove every i, item in sale.items { fetched[i] >= low_of(item, prices) } by {
      ranges.low_end_is_covered(fetched[i], item, prices, policy, sales)
    }
  }
}

fn judge(products: [Name], observations: [Observation], rules: BundleRules) -> Bundle {
  proved require every seen in observations {
    if seen is :discounted(sale) { sale.mix.size == products.size }
  }

  claim result.products == products
  claim if result.is_supported { result.mix.size == products.size }
  claim result.sums_up(observations.map(seen => seen.measured()), rules)

  discounted = observations.filter_map(seen => seen.if_discounted())
  usual = median_discount(discounted)
  agreeing = discounted.filter(sale => (sale.discount - usual).abs() <= rules.discount_tolerance)
  proof discounted_are_measured(observations)
  proof agreeing_are_measured(discounted, usual, rules.discount_tolerance)

  Bundle {
    products,
    sales: observations.size,
    usual_discount: usual,
    agreeing_sales: agreeing.size,
    is_supported: is_enough(agreeing.size, observations.size, rules),
    mix: bands_of(agreeing),
  }
}

fn median_discount(sales: [Discounted]) -> Percent {
  claim is_median(result.units, sales.map(sale => sale.measured()).map(sale => sale.discount))

  discounts = sales.map(sale => sale.discount).sorted()
  if discounts.is_empty() { return 0 }
  median = money.median(discounts)
  proof money.order_keeps_median(
    median.units,
    discounts.map(discount => discount.units),
    sales.map(sale => sale.measured()).map(sale => sale.discount),
  )
  median
}

fn bands_of(sales: [Discounted]) -> List<Band> {
  proved require sales.all(sale => sale.mix.size == sales[0].mix.size)

  claim are_bands_of(result, sales.map(sale => sale.measured()))

  first = sales.first() else return []
  var bands = first.mix.map(part => Band { low: part, high: part })
  for sale in sales {
    for i, part in sale.mix {
      bands[i] = Band { low: min(bands[i].low, part), high: max(bands[i].high, part) }
    }
  }

  bands
}

fn is_enough(agreeing: Size, sales: Size, rules: BundleRules) -> Bool {
  agreeing >= rules.min_sales and agreeing >= money.fewest_to_reach(rules.agreeing_percent, sales)
}

// The rest of this file defines, for the claims, what the past sales show.
spec data Measured { discount: Int, mix: List<Int> }

pub spec fn is_bundle_evidence(sale: Sale, policy: Policy, prices: NormalPrices) -> Bool {
  sale.counts_in(policy.period)
    and sale.items.size >= 2
    and sale.items.all(item => prices.has(item.product))
}

spec fn low_of(item: Sold, prices: NormalPrices) -> Int {
  price = prices.get(item.product) else return 0
  cents_for(price.range.low, item.volume_for(price.term_months), price.term_months)
}

spec fn value_of(item: Sold, prices: NormalPrices) -> Int {
  price = prices.get(item.product) else return 0
  cents_for(price.range.median, item.volume_for(price.term_months), price.term_months)
}

spec fn high_of(item: Sold, prices: NormalPrices) -> Int {
  price = prices.get(item.product) else return 0
  cents_for(price.range.high, item.volume_for(price.term_months), price.term_months)
}

pub spec fn is_oversized(sale: Sale, prices: NormalPrices) -> Bool {
  sale.items.sum(item => high_of(item, prices)) > max_amount.units
}

// Returns none for a sale at full price.
spec fn measure(sale: Sale, prices: NormalPrices) -> Measured? {
  opaque

  claim if result is some(measured) { measured.mix.size == sale.items.size }

  if sale.total.units >= sale.items.sum(item => low_of(item, prices)) { return none }
  whole = sale.items.sum(item => value_of(item, prices))
  Measured {
    discount: points_of(whole - sale.total.units, whole),
    mix: sale.items.map(item => points_of(value_of(item, prices), whole)),
  }
}

spec fn history_of(
  products: [Name],
  policy: Policy,
  sales: [Sale],
  prices: NormalPrices,
) -> [Measured?] {
  sales
    .filter(
      sale => is_bundle_evidence(sale, policy, prices)
        and sale.items.map(item => item.product) == products
    )
    .map(sale => measure(sale, prices))
}

spec fn Discounted.measured(self) -> Measured {
  Measured { discount: @discount.units, mix: @mix.map(part => part.units) }
}

spec fn Observation.measured(self) -> Measured? {
  if self is :discounted(sale) { sale.measured() } else { none }
}

// Whether each band runs from the least part that its product had in these sales to the greatest.
spec fn are_bands_of(bands: [Band], sales: [Measured]) -> Bool {
  sales.all(sale => sale.mix.size == bands.size) and every i, band in bands {
    sales.all(sale => band.low.units <= sale.mix[i] <= band.high.units)
      and sales.any(sale => sale.mix[i] == band.low.units)
      and sales.any(sale => sale.mix[i] == band.high.units)
  }
}

spec fn Bundle.sums_up(self, history: [Measured?], rules: BundleRules) -> Bool {
  discounted = history.filter_map(sale => sale)
  agreeing = discounted.filter(
    sale => (sale.discount - @usual_discount.units).abs() <= rules.discount_tolerance.units
  )
  @sales == history.size
    and is_median(@usual_discount.units, discounted.map(sale => sale.discount))
    and @agreeing_sales == agreeing.size
    and @is_supported
      == (agreeing.size >= rules.min_sales
        and agreeing.size >= at_least(rules.agreeing_percent, history.size))
    and are_bands_of(@mix, agreeing)
}

// Whether all that it says is what the past sales show, by the policy's thresholds.
pub spec fn Bundle.is_true_to(self, policy: Policy, sales: [Sale], prices: NormalPrices) -> Bool {
  @sums_up(history_of(@products, policy, sales, prices), policy.bundles)
}

pub spec fn Bundle.is_well_formed(self) -> Bool {
  is_ascending(@products) and (not @is_supported or @mix.size == @products.size)
}
