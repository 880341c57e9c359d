import ./money { Amount }
import ./ranges { normal_prices }
import ./samples { Past, sample_policy, standalone_past }

fn bundles_in(past: Past) -> List<Bundle> {
  find_bundles(sample_policy(), past.sales(), normal_prices(sample_policy(), past.sales()))
}

// Software with support is worth 120, and 114 at the low end of its ranges.
fn sold_for(totals: [Amount]) -> Bundle {
  var past = standalone_past()
  past.sell([("support", 1), ("software", 1)], totals)
  [bundle] = bundles_in(past) else panic("one bundle was sold")
  bundle
}

test "a bundle that regularly sells at one discount is supported" {
  expect sold_for([95, 96, 97]) == Bundle {
    products: ["software", "support"],
    sales: 3,
    usual_discount: 20,
    agreeing_sales: 3,
    is_supported: true,
    mix: [Band { low: 83.333333, high: 83.333333 }, Band { low: 16.666667, high: 16.666667 }],
  }
}

test "too few sales are no support" { expect not sold_for([96, 96]).is_supported }

test "sales agree up to the tolerance, and no further" {
  expect sold_for([90, 96, 102]).is_supported
  expect not sold_for([89.99, 96, 102]).is_supported
  expect not sold_for([90, 96, 102.01]).is_supported
}

test "a price within the normal ranges is no discount" {
  expect sold_for([114, 114, 114]).usual_discount == 0
  expect not sold_for([114, 114, 114]).is_supported
  expect sold_for([113.99, 113.99, 113.99]).is_supported
}

test "sales at full price count against a bundle" {
  expect sold_for([96, 96, 96, 120]).is_supported
  expect not sold_for([96, 96, 96, 120, 1_000_000_000_000]).is_supported
}

test "old sales, giveaways and other sets of products aren't evidence for it" {
  var past = standalone_past()
  past.sell([("software", 1), ("support", 1), ("training", 1)], [136, 136])
  past.sell([("software", 1), ("support", 1)], [96, 0, 0, 0])
  past.sell([("software", 1), ("support", 1)], [96, 96, 96], on: "2025-06-01")
  past.sell([("software", 1), ("support", 1), ("unlisted", 1)], [96, 96, 96])

  found = bundles_in(past)
  expect found.map(bundle => "{bundle.products.join("+")} {bundle.sales}")
    == ["software+support 1", "software+support+training 2"]
}

test "a sale that's worth too much at normal prices is refused" {
  var past = standalone_past()
  past.sell([("software", 1_000_000_000_000), ("support", 1)], [1])
  expect bundles_in(past) fails BadSale.too_large("S13")
}

test "the usual mix spans the agreeing sales, and no others" {
  var past = standalone_past()
  past.sell([("software", 1), ("support", 5)], [160, 160])
  past.sell([("software", 3), ("support", 10)], [400])
  past.sell([("software", 9), ("support", 5)], [100])

  bundle = bundles_in(past)[0]
  expect bundle.mix == [Band { low: 50, high: 60 }, Band { low: 40, high: 50 }]
  expect bundle.has_usual_mix([70, 30], tolerance: 10)
    and bundle.has_usual_mix([40, 60], tolerance: 10)
  expect not bundle.has_usual_mix([70.01, 29.99], tolerance: 10)
  expect not bundle.has_usual_mix([39.99, 60.01], tolerance: 10)
}

test "half of the lowest part is compared at six places, and isn't rounded" {
  // Support is 16.666667% of it, and half of that is 8.3333335%.
  bundle = sold_for([96, 96, 96])
  expect bundle.has_usual_mix([916_666.66, 83_333.34], tolerance: 100)
  expect not bundle.has_usual_mix([916_666.67, 83_333.33], tolerance: 100)

  // This is 8.3333335% before it's rounded, to the even 8.333334%.
  expect bundle.has_usual_mix([1_833_333.33, 166_666.67], tolerance: 100)
}
