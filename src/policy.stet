// Finance's allocation policy: which past sales count, how much evidence is enough, and each
// product's team, floor and term.
import json { Json }
import time
import ./money { Months, Percent, UnitPrice }

// Names a product, a team, a sale or a contract. Names are compared exactly.
pub type Name = Text where not it.is_blank(), "can't be blank"
pub type SaleCount = Int where it >= 1

// Whether the names are in order, and none is repeated.
pub spec fn is_ascending(names: [Name]) -> Bool {
  every j in 0..names.size {
    every i in 0..j { names[i] < names[j] }
  }
}

pub proof fn same_names(a: [Name], b: [Name]) {
  require is_ascending(a), is_ascending(b), a.all(name => b.has(name)), b.all(name => a.has(name))
  claim a == b
}

pub data Policy is Json {
  period: Period,
  ranges: RangeRules = RangeRules {},
  bundles: BundleRules = BundleRules {},
  products: Map<Text, Product>,
}

// Returns none unless the product is a subscription.
pub fn Policy.term_of(self, product: Str) -> Months? { @products.get(product)?.term_months }

// Only sales from these days, including the first and the last, are evidence.
pub data Period { from: time.Date, to: time.Date } where from <= to, "ends before it starts"

pub fn Period.has(self, date: time.Date) -> Bool { @from <= date <= @to }

pub data RangeRules {
  min_sales: SaleCount = 5,
  middle_percent: Percent = 80,  // A normal range covers at least this much of a product's sales.
}

pub data BundleRules {
  min_sales: SaleCount = 5,         // This many of a bundle's sales have to agree on its discount,
  agreeing_percent: Percent = 75,   // and they have to be this much of all its sales.
  discount_tolerance: Percent = 5,  // A sale agrees if it's within these points of the median.
  mix_tolerance: Percent = 10,      // A deal's mix may be these points outside the agreeing sales'.
}

pub data Product {
  team: Name,
  floor_percent: Percent = 0,    // Its revenue is at least this much of the low end of its range.
  estimate: PriceRange? = none,  // This stands in for the history if there are too few sales.
  term_months: Months? = none,   // A subscription has this, and its unit prices are for this long.
}

pub data PriceRange { low: UnitPrice, median: UnitPrice, high: UnitPrice }
  where low <= median <= high, "must have low <= median <= high"

// An unknown field is refused, since a misspelled floor would otherwise protect nothing.
pub fn read_policy(source: [u8]) -> Policy { json.decode_strict<Policy>(source) }
