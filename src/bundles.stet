// Finds the sets of products that were sold together, and whether each has a usual discount.
import json { Json }
import ./history { BadSale, Sale }
import ./money { Amount, Percent, TooLarge }
import ./policy { BundleRules, Name, Policy }
import ./ranges { NormalPrices, ValueRange }

// What the history says about the sales of exactly these products.
pub data Bundle is Json {
  products: List<Name>,
  sales: Size,
  usual_discount: Percent,  // The median of its discounted sales, or 0 if there were none.
  agreeing_sales: Size,     // How many of those were close to the median.
  is_supported: Bool,       // Whether that's enough to confine a discount to it.
  mix: List<Band>,          // Each product's part of the value of the agreeing sales, if any.
}

pub data Band { low: Percent, high: Percent }

// Whether the bundle was sold in about these proportions, given a value for each of its products.
// Without this test, one token unit of a product would pull a bundle's discount onto another.
pub fn Bundle.has_usual_mix(self, values: [Amount], tolerance: Percent) -> Bool {
  require values.size == @mix.size

  for i, part in mix_of(values) {
    if not (@mix[i].low - tolerance <= part <= @mix[i].high + tolerance) { return false }
  }

  true
}

fn mix_of(values: [Amount]) -> List<Percent> {
  whole = values.sum()
  values.map(value => money.as_percent(value, whole))
}

// A past sale of a bundle, set against its products' normal prices.
type Observation = full_price | discounted(Discounted)
type Discounted { discount: Percent, mix: List<Percent> }

// Returns them in order of their products' names. It leaves out a bundle that has a product with no
// normal price, since its discount can't be measured.
pub fn find_bundles(policy: Policy, sales: [Sale], prices: NormalPrices) -> List<Bundle> {
  var seen = Map<List<Name>, List<Observation>>()
  for sale in sales {
    if sale.items.size < 2 or not sale.is_evidence(policy.period) { continue }
    observed = observe(sale, prices) catch TooLarge(_) { fail BadSale.too_large(sale.id) }
    if observed is some(observation) {
      seen.get_or_insert(sale.items.map(item => item.product), []).push(observation)
    }
  }

  seen
    .map((products, observations) => judge(products, observations, policy.bundles))
    .sorted_by(bundle => bundle.products[..])
}

fn observe(sale: Sale, prices: NormalPrices) -> Observation? {
  var normals = List<ValueRange>()
  for item in sale.items {
    normals.push((try prices.get(item.product)).times(item.quantity))
  }

  // A total that the products could normally fetch on their own is no discount for bundling them.
  if sale.total >= money.add_amounts(normals.map(normal => normal.low)) { return :full_price }

  values = normals.map(normal => normal.median)
  whole = money.add_amounts(values)
  :discounted(Discounted {
    discount: money.as_percent(whole - sale.total, whole),
    mix: mix_of(values),
  })
}

fn judge(products: [Name], observations: [Observation], rules: BundleRules) -> Bundle {
  discounted = observations.filter_map(seen => if seen is :discounted(sale) { sale } else { none })
  discounts = discounted.map(sale => sale.discount).sorted()
  usual = if discounts.is_empty() { 0 } else { money.median(discounts) }
  agreeing = discounted.filter(sale => (sale.discount - usual).abs() <= rules.discount_tolerance)

  Bundle {
    products,
    sales: observations.size,
    usual_discount: usual,
    agreeing_sales: agreeing.size,
    is_supported: is_enough(agreeing.size, observations.size, rules),
    mix: bands_of(agreeing),
  }
}

fn bands_of(sales: [Discounted]) -> List<Band> {
  first = sales.first() else return []
  var bands = first.mix.map(part => Band { low: part, high: part })
  for sale in sales {
    for i, part in sale.mix {
      bands[i] = Band { low: min(bands[i].low, part), high: max(bands[i].high, part) }
    }
  }

  bands
}

fn is_enough(agreeing: Size, sales: Size, rules: BundleRules) -> Bool {
  agreeing >= rules.min_sales and agreeing >= money.fewest_to_reach(rules.agreeing_percent, sales)
}
