// A slow, plain version of the allocation, in dollars as floats. It calls none of the library.

pub data ModelProduct { value: F64, floor: F64 }
pub data ModelBundle { members: List<Int>, rate: F64, sales: Int }

// Searches for the one rate at which the products, each kept to its floor, come to the total.
fn fill(total: F64, products: [ModelProduct]) -> List<F64> {
  var low = 0.0, high = 1e6
  for _ in 0..100 {
    rate = (low + high) / 2.0
    sum = products.sum(product => max(product.floor, product.value * rate))
    if sum < total { low = rate } else { high = rate }
  }

  products.map(product => max(product.floor, product.value * low))
}

// That part of its usual discount, as far as its floors leave room.
fn ModelBundle.bears(self, scale: F64, products: [ModelProduct]) -> F64 {
  value = @members.sum(at => products[at].value)
  min(value * @rate * scale, value - @members.sum(at => products[at].floor))
}

// The others that share a product with it, and have at least as many sales.
pub fn ModelBundle.rivals(self, all: [ModelBundle]) -> List<ModelBundle> {
  all.filter(other => {
    other != self and other.sales >= @sales and other.members.any(at => @members.has(at))
  })
}

pub fn ModelBundle.is_beaten(self, all: [ModelBundle]) -> Bool {
  @rivals(all).any(rival => rival.sales > @sales and rival.applies(all))
}

pub fn ModelBundle.applies(self, all: [ModelBundle]) -> Bool {
  not @is_beaten(all) and @rivals(all).all(rival => rival.is_beaten(all))
}

// The bundles are the supported ones that are wholly in the deal, and the price covers the floors.
pub fn model_revenues(price: F64, products: [ModelProduct], bundles: [ModelBundle]) -> List<F64> {
  applied = bundles.filter(bundle => bundle.applies(bundles))
  capped =
    products.map(product => ModelProduct { ..product, floor: min(product.floor, product.value) })

  // Searches for the largest part of their usual discounts that the deal's discount pays for.
  available = max(products.sum(product => product.value) - price, 0.0)
  var low = 0.0, high = 1.0
  for _ in 0..100 {
    scale = (low + high) / 2.0
    sum = applied.sum(bundle => bundle.bears(scale, capped))
    if sum <= available { low = scale } else { high = scale }
  }

  var worth = copy products
  for bundle in applied {
    members = bundle.members.map(at => capped[at])
    kept = fill(members.sum(member => member.value) - bundle.bears(low, capped), members)
    for i, at in bundle.members { worth[at].value = kept[i] }
  }

  fill(price, worth)
}

// Judging the history turns on exact ties, so from here on money is in whole cents, and percentages
// are in millionths of a point.
pub const point = 1_000_000

// A past sale, with each of its products' standalone value, and the sum of their low ends.
pub data ModelSale { values: List<Int>, low: Int, total: Int, is_in_period: Bool }

pub data ModelRules {
  min_sales: Int,
  agreeing_percent: Int,
  discount_tolerance: Int,
  mix_tolerance: Int,
}

pub data ModelHistory {
  evidence: List<ModelSale>,
  discounted: List<ModelSale>,
  agreeing: List<ModelSale>,
  usual_discount: Int,
  is_supported: Bool,
}

fn half_even(numerator: Int, denominator: Int) -> Int {
  (below, twice_left) = (numerator / denominator, 2 * (numerator % denominator))
  if twice_left == denominator { return below + below % 2 }
  if twice_left < denominator { below } else { below + 1 }
}

fn part(values: [Int], at: Int) -> Int { half_even(100 * point * values[at], values.sum()) }

pub fn ModelSale.discount(self) -> Int {
  half_even(100 * point * (@values.sum() - @total), @values.sum())
}

// Judges all the past sales of one set of products.
pub fn model_history(sales: [ModelSale], rules: ModelRules) -> ModelHistory {
  evidence = sales.filter(sale => sale.is_in_period and sale.total > 0)
  discounted = evidence.filter(sale => sale.total < sale.low)

  var middle = discounted.map(sale => sale.discount()).sorted()
  while middle.size > 2 { middle = copy middle[1..middle.size - 1] }
  usual_discount = if middle.is_empty() { 0 } else { half_even(middle.sum(), middle.size) }

  agreeing =
    discounted.filter(sale => (sale.discount() - usual_discount).abs() <= rules.discount_tolerance)
  is_supported = agreeing.size >= rules.min_sales
    and 100 * point * agreeing.size >= rules.agreeing_percent * evidence.size
  ModelHistory { evidence, discounted, agreeing, usual_discount, is_supported }
}

// The most by which one product's part of these values lies outside what the agreeing sales show.
pub fn ModelHistory.mix_distance(self, values: [Int]) -> Int {
  var distance = 0
  for at in 0..values.size {
    seen = @agreeing.map(sale => part(sale.values, at)).sorted()
    distance =
      max(distance, max(seen[0] - part(values, at), part(values, at) - seen[seen.size - 1]))
  }

  distance
}

// The most by which twice a product's part of these values falls short of the lowest that the
// agreeing sales show.
pub fn ModelHistory.short_of_half(self, values: [Int]) -> Int {
  gaps = List.filled_by(values.size, at => {
    @agreeing.map(sale => part(sale.values, at)).sorted()[0] - 2 * part(values, at)
  })

  gaps.sorted()[gaps.size - 1]
}

// What each of these values bears of a discount if there are no floors, in cents. What they keep is
// rounded down, and the odd cents go to the largest remainders, and then to the earliest.
pub fn model_parts(discount: Int, values: [Int]) -> List<Int> {
  (whole, left) = (values.sum(), values.sum() - discount)
  var parts = values.map(value => value - left * value / whole)
  queue = List.filled_by(values.size, at => at).sorted_by(at => -(left * values[at] % whole))
  for at in queue[..parts.sum() - discount] { parts[at] -= 1 }
  parts
}
