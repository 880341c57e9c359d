// Finds the sets of products that were sold together, and whether each has a usual discount.
import json { Json }
import ./history { BadSale, Sale }
import ./money { Percent, TooLarge }
import ./policy { BundleRules, Name, Policy }
import ./ranges { NormalPrices, ValueRange }

// What the history says about the sales of exactly these products.
pub data Bundle is Json {
  products: List<Name>,
  sales: Size,
  usual_discount: Percent,  // The median of its discounted sales, or 0 if there were none.
  agreeing_sales: Size,     // How many of those were close to the median.
  is_supported: Bool,       // Whether that's enough to confine a discount to it.
}

// A past sale of a bundle, set against its products' normal prices.
type Observation { discount: Percent? }

// Returns them in order of their products' names. It leaves out a bundle that has a product with no
// normal price, since its discount can't be measured.
pub fn find_bundles(policy: Policy, sales: [Sale], prices: NormalPrices) -> List<Bundle> {
  var seen = Map<List<Name>, List<Observation>>()
  for sale in sales {
    if sale.items.size < 2 or not sale.is_evidence(policy.period) { continue }
    observed = observe(sale, prices) catch TooLarge(_) { fail BadSale.too_large(sale.id) }
    if observed is some(observation) {
      seen.get_or_insert(sale.items.map(item => item.product), []).push(observation)
    }
  }

  seen
    .map((products, observations) => judge(products, observations, policy.bundles))
    .sorted_by(bundle => bundle.products[..])
}

fn observe(sale: Sale, prices: NormalPrices) -> Observation? {
  var normals = List<ValueRange>()
  for item in sale.items {
    normals.push((try prices.get(item.product)).times(item.quantity))
  }

  // A total that the products could normally fetch on their own is no discount for bundling them.
  if sale.total >= money.add_amounts(normals.map(normal => normal.low)) {
    return Observation { discount: none }
  }

  value = money.add_amounts(normals.map(normal => normal.median))
  Observation { discount: money.as_percent(value - sale.total, value) }
}

fn judge(products: [Name], observations: [Observation], rules: BundleRules) -> Bundle {
  discounts = observations.filter_map(seen => seen.discount).sorted()
  usual_discount = if discounts.is_empty() { 0 } else { money.median(discounts) }
  agreeing =
    discounts.count(discount => (discount - usual_discount).abs() <= rules.discount_tolerance)

  Bundle {
    products,
    sales: observations.size,
    usual_discount,
    agreeing_sales: agreeing,
    is_supported: is_enough(agreeing, observations.size, rules),
  }
}

fn is_enough(agreeing: Size, sales: Size, rules: BundleRules) -> Bool {
  agreeing >= rules.min_sales and agreeing >= money.fewest_to_reach(rules.agreeing_percent, sales)
}
