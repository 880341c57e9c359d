// The steps behind the claims of `bundles`.
part of bundles

proof fn discounted_are_measured(observations: [Observation]) {
  claim observations.map(seen => seen.measured()).filter_map(sale => sale)
    == observations.filter_map(seen => seen.if_discounted()).map(sale => sale.measured())
}

proof fn agreeing_are_measured(sales: [Discounted], usual: Percent, tolerance: Percent) {
  claim sales
      .map(sale => sale.measured())
      .filter(sale => (sale.discount - usual.units).abs() <= tolerance.units)
    == sales.filter(sale => (sale.discount - usual).abs() <= tolerance).map(sale => sale.measured())
}

spec fn is_record_of(
  seen: Map<List<Name>, List<Observation>>,
  policy: Policy,
  sales: [Sale],
  prices: NormalPrices,
) -> Bool {
  has_every_set = every sale in sales {
    not is_bundle_evidence(sale, policy, prices) or seen.has(sale.items.map(item => item.product))
  }

  has_every_set and every products, observations in seen {
    is_ascending(products)
      and observations.map(each => each.measured()) == history_of(products, policy, sales, prices)
  }
}

proof fn history_grows(policy: Policy, sales: [Sale], at: Int, prices: NormalPrices) {
  require 0 <= at < sales.size

  spec sale = sales[at]
  claim every products: List<Name> {
    earlier = history_of(products, policy, sales[..at], prices)
    is_added =
      is_bundle_evidence(sale, policy, prices) and sale.items.map(item => item.product) == products
    history_of(products, policy, sales[..at + 1], prices)
      == if is_added { earlier + [measure(sale, prices)] } else { earlier }
  }
}
