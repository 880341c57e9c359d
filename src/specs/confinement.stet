// Defines what each bundle and each of its products should bear, for the claims.
part of confinement

// Whether the history supports a bundle of this product with others that are all in the deal.
pub spec fn is_bundled(book: PriceBook, products: [Valued], product: Name) -> Bool {
  any bundle in book.supported {
    bundle.is_supported and bundle.products.has(product) and is_within(bundle, products)
  }
}

// Its usual percentage of its value in this deal, or nothing if it was passed over.
spec fn usual_in_deal(ruling: Ruling, products: [Valued]) -> Int {
  if ruling.verdict is not :applies { return 0 }
  part_of(
    ruling.bundle.products.sum(name => value_in(products, name)),
    ruling.bundle.usual_discount,
  )
}

// The most that it may bear: its usual discount, as far as its floors leave room.
spec fn limit_in_deal(ruling: Ruling, products: [Valued]) -> Int {
  min(usual_in_deal(ruling, products), ruling.bundle.products.sum(name => room_in(products, name)))
}

// Whether only its limit or a cent of rounding lets one bundle bear less of its usual discount than
// another does.
pub spec fn are_even(rulings: [Ruling], products: [Valued]) -> Bool {
  every one in rulings {
    every other in rulings {
      one.confined.units == limit_in_deal(one, products)
        or (other.confined.units - 1) * usual_in_deal(one, products)
          <= (one.confined.units + 1) * usual_in_deal(other, products)
    }
  }
}

// Whether no bundle is over its limit, and together they take as much of the discount as they may.
pub spec fn are_rationed(rulings: [Ruling], products: [Valued], deal_discount: Int) -> Bool {
  rulings.all(ruling => ruling.confined.units <= limit_in_deal(ruling, products))
    and rulings.sum(ruling => ruling.confined.units)
      == min(deal_discount, rulings.sum(ruling => limit_in_deal(ruling, products)))
}

pub spec fn borne_by(name: Name, products: [Valued], amounts: [Amount]) -> Int {
  at = products.find_where(valued => valued.product == name) else return 0
  amounts.get(at)?.units else 0
}

// Whether the products of each bundle that applies bear just what was confined to it, and the
// other products bear nothing.
pub spec fn are_borne(rulings: [Ruling], products: [Valued], borne: [Amount]) -> Bool {
  applied = rulings.filter(ruling => ruling.verdict is :applies)
  borne.size == products.size
    and applied.all(
      ruling => ruling.bundle.products.sum(name => borne_by(name, products, borne))
        == ruling.confined.units
    )
    and every at, discount in borne {
      discount == 0 or applied.any(ruling => ruling.bundle.products.has(products[at].product))
    }
}

// Whether only a floor or a cent of rounding lets one of these products bear a lower rate than
// another.
spec fn is_divided_by_value(names: [Name], products: [Valued], borne: [Amount]) -> Bool {
  every one in names {
    own = borne_by(one, products, borne)
    own <= room_in(products, one) and every other in names {
      own == room_in(products, one)
        or (borne_by(other, products, borne) - 1) * value_in(products, one)
          <= (own + 1) * value_in(products, other)
    }
  }
}

pub spec fn are_divided_by_value(rulings: [Ruling], products: [Valued], borne: [Amount]) -> Bool {
  every ruling in rulings {
    ruling.verdict is not :applies or is_divided_by_value(ruling.bundle.products, products, borne)
  }
}

// Whether one bundle's parts add up to what its products bear, and hide no floor. Either they're in
// proportion to value and one is past its room, or they're what's really borne, and no floor was
// passed by more than a cent.
spec fn are_parts_of(parts: [Int], borne: [Int], values: [Int], rooms: [Int]) -> Bool {
  if parts.size != values.size or rooms.size != values.size { return false }
  (discount, whole) = (borne.sum(), values.sum())
  is_floor_passed = any i, room in rooms { parts[i] > room }
  if is_floor_passed {
    return parts.sum() == discount and are_in_proportion(parts, discount, values)
  }

  parts == borne and every i, room in rooms { discount * values[i] <= (room + 1) * whole }
}

pub spec fn are_floors_shown(
  rulings: [Ruling],
  products: [Valued],
  borne: [Amount],
  parts: [Amount],
) -> Bool {
  applied = rulings.filter(ruling => ruling.verdict is :applies)
  parts.size == products.size
    and applied.all(
      ruling => are_parts_of(
        ruling.bundle.products.map(name => borne_by(name, products, parts)),
        ruling.bundle.products.map(name => borne_by(name, products, borne)),
        ruling.bundle.products.map(name => value_in(products, name)),
        ruling.bundle.products.map(name => room_in(products, name)),
      )
    )
    and every at, part in parts {
      part == 0 or applied.any(ruling => ruling.bundle.products.has(products[at].product))
    }
}

spec fn total(amounts: [Amount]) -> Int { amounts.sum(amount => amount.units) }
