// The steps behind the claims of `bundles`.
part of bundles

proof fn discounted_are_measured(observations: [Observation]) {
  claim observations.map(seen => seen.measured()).filter_map(sale => sale)
    == observations.filter_map(seen => seen.if_discounted()).map(sale => sale.measured())
}

proof fn agreeing_are_measured(sales: [Discounted], usual: Percent, tolerance: Percent) {
  claim sales
      .map(sale => sale.measured())
      .filter(sale => (sale.discount - usual.units).abs() <= tolerance.units)
    == sales.filter(sale => (sale.discount - usual).abs() <= tolerance).map(sale => sale.measured())
}
