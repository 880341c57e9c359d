// A slow, plain version of the rules that turn on exact ties: judging a bundle's history, and who
// bears an odd cent. Money is in whole cents. It calls none of the library.

// Percentages are in millionths of a point.
pub const point = 1_000_000

// A past sale, with each of its products' standalone value, and the sum of their low ends.
pub data ModelSale { values: List<Int>, low: Int, total: Int, is_in_period: Bool }

pub data ModelRules {
  min_sales: Int,
  agreeing_percent: Int,
  discount_tolerance: Int,
  mix_tolerance: Int,
}

pub data ModelHistory {
  evidence: List<ModelSale>,
  discounted: List<ModelSale>,
  agreeing: List<ModelSale>,
  usual_discount: Int,
  is_supported: Bool,
}

fn half_even(numerator: Int, denominator: Int) -> Int {
  (below, twice_left) = (numerator / denominator, 2 * (numerator % denominator))
  if twice_left == denominator { return below + below % 2 }
  if twice_left < denominator { below } else { below + 1 }
}

fn part(values: [Int], at: Int) -> Int { half_even(100 * point * values[at], values.sum()) }

pub fn ModelSale.discount(self) -> Int {
  half_even(100 * point * (@values.sum() - @total), @values.sum())
}

// Judges all the past sales of one set of products.
pub fn model_history(sales: [ModelSale], rules: ModelRules) -> ModelHistory {
  evidence = sales.filter(sale => sale.is_in_period and sale.total > 0)
  discounted = evidence.filter(sale => sale.total < sale.low)

  var middle = discounted.map(sale => sale.discount()).sorted()
  while middle.size > 2 { middle = copy middle[1..middle.size - 1] }
  usual_discount = if middle.is_empty() { 0 } else { half_even(middle.sum(), middle.size) }

  agreeing =
    discounted.filter(sale => (sale.discount() - usual_discount).abs() <= rules.discount_tolerance)
  is_supported = agreeing.size >= rules.min_sales
    and 100 * point * agreeing.size >= rules.agreeing_percent * evidence.size
  ModelHistory { evidence, discounted, agreeing, usual_discount, is_supported }
}

// The most by which one product's part of these values lies outside what the agreeing sales show.
pub fn ModelHistory.mix_distance(self, values: [Int]) -> Int {
  var distance = 0
  for at in 0..values.size {
    seen = @agreeing.map(sale => part(sale.values, at)).sorted()
    distance =
      max(distance, max(seen[0] - part(values, at), part(values, at) - seen[seen.size - 1]))
  }

  distance
}

// The most by which twice a product's part of these values falls short of the lowest that the
// agreeing sales show.
pub fn ModelHistory.short_of_half(self, values: [Int]) -> Int {
  gaps = List.filled_by(values.size, at => {
    @agreeing.map(sale => part(sale.values, at)).sorted()[0] - 2 * part(values, at)
  })

  gaps.sorted()[gaps.size - 1]
}

// What each of these values bears of a discount if there are no floors, in cents. What they keep is
// rounded down, and the odd cents go to the largest remainders, and then to the earliest.
pub fn model_parts(discount: Int, values: [Int]) -> List<Int> {
  (whole, left) = (values.sum(), values.sum() - discount)
  var parts = values.map(value => value - left * value / whole)
  queue = List.filled_by(values.size, at => at).sorted_by(at => -(left * values[at] % whole))
  for at in queue[..parts.sum() - discount] { parts[at] -= 1 }
  parts
}
