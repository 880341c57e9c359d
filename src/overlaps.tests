// Tries deals that have many supported bundles, in chains and ties.
import random
import ./allocation { Allocation, allocate }
import ./model { ModelBundle }
import ./money { Money }
import ./policy { PriceRange, Product }
import ./samples { Past, book_of, deal_of, line_of, sample_policy }

// Each is worth 100.00.
const names: List<Text> = ["a", "b", "c", "d", "e", "f", "g", "h"]

// Its money is in cents, and its bundles are in order of their products, as a book's are.
data World { bundles: List<ModelBundle>, costs: List<Int>, price: Int }

fn draw_bundle(edit rng: random.Rng) -> ModelBundle {
  var members = List.filled_by(names.size, at => at)
  rng.shuffle(edit members)
  size = if rng.below(5) == 0 { 3 } else { 2 }
  rate = F64(1 + rng.below(63)) / 64.0
  ModelBundle { members: members[..size].sorted(), rate, sales: 3 + rng.below(6) }
}

fn draw_world(seed: u64) -> World {
  var rng = random.new(seed)
  count = 2 + rng.below(9)
  var bundles = List.filled_by(count, _ => draw_bundle(edit rng)).sorted_by(one => one.members[..])
  bundles.dedup_by(bundle => bundle.members[..])
  costs = names.map(_ => if rng.below(4) == 0 { rng.below(11_000) } else { 0 })
  World { bundles, costs, price: costs.sum() + rng.below(70_000) }
}

fn World.allocation(self) -> Allocation {
  var policy = sample_policy(), past = Past()
  estimate = PriceRange { low: 100, median: 100, high: 100 }
  for name in names { policy.products[name] = Product { team: name, estimate } }
  for bundle in @bundles {
    cents =
      (10_000.0 * F64(bundle.members.size) * (1.0 - bundle.rate)).to_int() else panic("it fits")
    for _ in 0..bundle.sales {
      past.sell(bundle.members.map(at => (names[at][..], 1)), [Money.units(cents)])
    }
  }

  lines = List.filled_by(names.size, at => line_of(names[at], 1, Money.units(@costs[at])))
  :allocated(found) = allocate(book_of(past, policy), deal_of(Money.units(@price), lines))
    else panic("the price covers the costs")
  found
}

fn World.without_beaten(self) -> World {
  World { ..self, bundles: @bundles.filter(bundle => not bundle.is_beaten(@bundles)) }
}

test "a beaten bundle changes nobody's revenue" (seed: u64) {
  world = draw_world(seed)
  expect world.allocation().shares == world.without_beaten().allocation().shares
}

test "the bundles that apply are the plain model's, and no product is in two of them" {
  var freed = 0
  for seed in 0..500 {
    world = draw_world(u64(seed))
    rulings = world.allocation().bundles
    expect rulings.map(ruling => ruling.verdict is :applies)
      == world.bundles.map(bundle => bundle.applies(world.bundles))

    applied = rulings.filter(ruling => ruling.verdict is :applies)
    expect names.all(name => applied.count(ruling => ruling.bundle.products.has(name)) <= 1)

    freed += world.bundles.count(bundle => {
      bundle.applies(world.bundles) and not bundle.rivals(world.bundles).is_empty()
    })
  }

  // Many of them apply only because a rival was beaten.
  expect freed > 100
}
