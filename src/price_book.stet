// All that's learned from past sales. Build it once, and use it for every contract.
import ./bundles { Bundle }
import ./history { Sale }
import ./policy { Policy }
import ./ranges { NormalPrices }

pub type PriceBook {
  pub readonly policy: Policy,
  pub readonly prices: NormalPrices,
  pub readonly bundles: List<Bundle>,
}

pub fn PriceBook.new(take policy: Policy, sales: [Sale]) -> PriceBook {
  prices = ranges.normal_prices(policy, sales)
  PriceBook { bundles: bundles.find_bundles(policy, sales, prices), prices, policy }
}
