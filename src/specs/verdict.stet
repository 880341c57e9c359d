// Defines the right verdicts, for the claims.
part of verdict

spec fn is_in_usual_mix(bundle: Bundle, products: [Valued], tolerance: Percent) -> Bool {
  bundle.admits(bundle.products.map(name => value_in(products, name)), tolerance)
}

// Whether one of its products has less than half of its lowest usual part of the bundle's value.
pub spec fn has_token(bundle: Bundle, products: [Valued]) -> Bool {
  values = bundle.products.map(name => value_in(products, name))
  values.size != bundle.mix.size
    or any i, band in bundle.mix { 2 * points_of(values[i], values.sum()) < band.low.units }
}

spec fn overlap(one: Bundle, other: Bundle) -> Bool {
  one.products.any(name => other.products.has(name))
}

spec fn is_beaten(bundle: Bundle, rulings: [Ruling]) -> Bool {
  any ruling in rulings {
    ruling.verdict is :applies
      and ruling.bundle.agreeing_sales > bundle.agreeing_sales
      and overlap(bundle, ruling.bundle)
  }
}

// This reads only the verdicts on bundles with more agreeing sales, so just one set of verdicts
// agrees with it.
spec fn verdict_on(
  own: Bundle,
  at: Int,
  rulings: [Ruling],
  products: [Valued],
  tolerance: Percent,
) -> Verdict {
  if not is_in_usual_mix(own, products, tolerance) { return :unusual_mix }
  is_rivaled = any i, other in rulings {
    i != at
      and is_in_usual_mix(other.bundle, products, tolerance)
      and not is_beaten(other.bundle, rulings)
      and other.bundle.agreeing_sales >= own.agreeing_sales
      and overlap(own, other.bundle)
  }

  if is_beaten(own, rulings) or is_rivaled { :overlaps } else { :applies }
}

// Whether they give the right verdict on each supported bundle that's wholly in the deal, and
// mention no other.
pub spec fn are_right(rulings: [Ruling], book: PriceBook, products: [Valued]) -> Bool {
  in_deal = book.supported.filter(bundle => is_within(bundle, products))
  rulings.map(ruling => ruling.bundle) == in_deal and every at, ruling in rulings {
    ruling.verdict
      == verdict_on(ruling.bundle, at, rulings, products, book.policy.bundles.mix_tolerance)
  }
}

// Whether no product is in two bundles that bear some of the discount.
pub spec fn are_borne_once(rulings: [Ruling]) -> Bool {
  every j, later in rulings {
    every i in 0..j {
      rulings[i].confined == 0
        or later.confined == 0
        or not overlap(rulings[i].bundle, later.bundle)
    }
  }
}
