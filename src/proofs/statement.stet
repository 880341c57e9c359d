// The steps behind the claim that what floors move in a bundle adds up to zero.
part of statement

proof fn moves_balance(rulings: [Ruling], shares: [Share], products: [ProductRevenue]) {
  spec valued = shares.map(share => share.valued)
  spec borne = shares.map(share => share.borne)
  spec parts = shares.map(share => share.bundle_discount)

  require are_floors_shown(rulings, valued, borne, parts), products.size == shares.size
  require every i, share in shares {
    products[i].valued.value == share.valued
      and total_for(:bundle_floors, products[i].adjustments)
        == share.bundle_discount.units - share.borne.units
  }

  claim are_moves_balanced(rulings, products)

  prove every name: Name {
    moved_by_floors(name, products) == borne_by(name, valued, parts) - borne_by(name, valued, borne)
  }

  prove every ruling in rulings {
    names = ruling.bundle.products
    names.sum(name => moved_by_floors(name, products))
      == names.map(name => borne_by(name, valued, parts)).sum()
        - names.map(name => borne_by(name, valued, borne)).sum()
  }
}
