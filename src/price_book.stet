// All that's learned from past sales. Build it once, and use it for every contract.
import json
import ./bundles { Bundle }
import ./history { Sale }
import ./policy { Policy }
import ./ranges { NormalPrices }

pub type PriceBook {
  pub readonly policy: Policy,
  pub readonly prices: NormalPrices,
  pub readonly supported: List<Bundle>,
  pub readonly unsupported: List<Bundle>,
}
  claim every bundle in @supported { bundle.is_supported }

pub fn PriceBook.new(take policy: Policy, sales: [Sale]) -> PriceBook {
  prices = ranges.normal_prices(policy, sales)
  found = bundles.find_bundles(policy, sales, prices)
  PriceBook {
    policy,
    prices,
    supported: found.filter(bundle => bundle.is_supported),
    unsupported: found.filter(bundle => not bundle.is_supported),
  }
}

// A book can be written but not read, so that every one comes from real sales.
pub fn PriceBook.to_json(self) -> Text {
  json.object().put("prices", @prices).put("bundles", @supported + @unsupported).finish()
}
