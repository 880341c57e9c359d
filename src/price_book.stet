// All that's learned from past sales. Build it once, and use it for every contract.
import json
import ./bundles { Bundle, is_bundle_evidence, is_oversized }
import ./history { BadSale, Sale }
import ./policy { Policy }
import ./ranges { NormalPrices, are_prices_from, is_overpriced }

pub type PriceBook {
  pub readonly policy: Policy,
  pub readonly prices: NormalPrices,
  pub readonly supported: List<Bundle>,
  pub readonly unsupported: List<Bundle>,
}
  claim every name, _ in @prices { @policy.products.has(name) }
  claim every name, price in @prices { price.term_months == @policy.term_of(name) }
  claim every bundle in @supported { bundle.is_supported }
  claim every bundle in @supported { bundle.is_well_formed() }
  // A bundle that was listed twice would tie with itself, and never apply.
  claim @supported.all_distinct(bundle => bundle.products)

pub fn PriceBook.new(take policy: Policy, sales: [Sale]) -> PriceBook fails BadSale {
  // Sales are refused only if one of them has a unit price, or could have a value, of over a
  // trillion.
  claim if fails {
    sales.any(sale => is_overpriced(sale, old policy))
      or sales.any(sale => is_oversized(sale, ranges.normal_prices(old policy, sales)))
  }

  claim if succeeds { identical(result.policy, old policy) }
  claim if succeeds { are_prices_from(result.prices, result.policy, sales) }

  // Every bundle is judged by the policy's thresholds, on these sales.
  claim if succeeds {
    every bundle in result.supported + result.unsupported {
      bundle.is_true_to(result.policy, sales, result.prices)
    }
  }

  // No bundle that they support is overlooked.
  claim if succeeds { result.unsupported.all(bundle => not bundle.is_supported) }
  claim if succeeds {
    every sale in sales {
      not is_bundle_evidence(sale, result.policy, result.prices)
        or (result.supported + result.unsupported).any(
          bundle => bundle.products == sale.items.map(item => item.product)
        )
    }
  }

  prices = ranges.normal_prices(policy, sales)
  found = bundles.find_bundles(policy, sales, prices)
  PriceBook {
    policy,
    prices,
    supported: found.filter(bundle => bundle.is_supported),
    unsupported: found.filter(bundle => not bundle.is_supported),
  }
}

// A book can be written but not read, so that every one comes from real sales.
pub fn PriceBook.to_json(self) -> Text {
  json.object().put("prices", @prices).put("bundles", @supported + @unsupported).finish()
}
