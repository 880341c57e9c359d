// The steps behind the claims of `contract`.
part of contract

proof fn sold_means_listed(contract: Contract, product: Name, rules: Policy) {
  claim (contract.volume_of(product, rules) > 0)
    == contract.lines.any(line => line.product == product)
}

pub proof fn deals_are_alike(
  one: Contract,
  other: Contract,
  one_deal: Deal,
  other_deal: Deal,
  rules: Policy,
) {
  require one.sells_the_same_as(other, rules), one_deal.is_of(one), other_deal.is_of(other)
  claim one_deal.sells_the_same_as(other_deal, rules)

  prove every name in one_deal.products() { other_deal.products().has(name) } by {
    sold_means_listed(other, name, rules)
  }

  prove every name in other_deal.products() { one_deal.products().has(name) } by {
    sold_means_listed(one, name, rules)  // This is the same step, the other way round.
  }

  policy.same_names(one_deal.products(), other_deal.products())
}
