// Compares the library with the plain model on histories whose sales disagree with each other, and
// with the deal's mix. Values are round, so that many of them land exactly on a limit.
import random
import ./allocation { allocate }
import ./exact_model { ModelHistory, ModelRules, ModelSale, model_history, point }
import ./model { ModelBundle, ModelProduct }
import ./money { Money, Points }
import ./policy { BundleRules }
import ./price_book { PriceBook }
import ./samples {
  Sample, book_of, deal_of, expect_model_revenues, line_of, sample_policy, standalone_past,
}
import ./verdict { Verdict }

// A lot of any product is worth 100.00, and 95.00 at the low end of its range.
const lot_cents = 10_000

// These are in order of their products' names, as a book's bundles are.
const product_sets: List<List<Int>> = [[0, 1], [0, 1, 2, 3], [1, 2], [1, 2, 3], [2, 3]]

// Its money is in cents. The deal has the first three products, or all four.
data World {
  rules: ModelRules,
  sets: List<SoldSet>,
  values: List<Int>,
  costs: List<Int>,
  price: Int,
}

data SoldSet { members: List<Int>, sales: List<ModelSale> }

fn one_of(edit rng: random.Rng, choices: [Int]) -> Int { choices[rng.below(choices.size)] }

fn draw_values(edit rng: random.Rng, count: Size) -> List<Int> {
  List.filled_by(count, _ => lot_cents * one_of(edit rng, [1, 1, 1, 2, 3, 4]))
}

fn draw_sale(edit rng: random.Rng, size: Size, percent_off: Int, tolerance: Int) -> ModelSale {
  values = draw_values(edit rng, size)
  percent = values.sum() / 100
  (usual, reach, low) = ((100 - percent_off) * percent, tolerance * percent, 95 * percent)
  total = match rng.below(10) {
    0 | 1 => usual + one_of(edit rng, [-reach, reach])
    2 => usual + one_of(edit rng, [-reach - 1, reach + 1])
    3 => one_of(edit rng, [0, low - 1, low, 100 * percent])
    4 => rng.below(120 * percent)
    else => usual
  }

  ModelSale { values, low, total, is_in_period: rng.below(10) > 0 }
}

fn draw_world(seed: u64) -> World {
  var rng = random.new(seed)
  tolerance = one_of(edit rng, [0, 5, 10])
  rules = ModelRules {
    min_sales: 1 + rng.below(3),
    agreeing_percent: one_of(edit rng, [0, 50, 75, 100]) * point,
    discount_tolerance: tolerance * point,
    mix_tolerance: one_of(edit rng, [
      0,
      10 * point - 1,
      10 * point,
      25 * point - 1,
      25 * point,
      100 * point,
    ]),
  }

  sets = product_sets.map(members => {
    (percent_off, count) = (6 + rng.below(80), rng.below(7))
    sales = List.filled_by(count, _ => draw_sale(edit rng, members.size, percent_off, tolerance))
    SoldSet { members, sales }
  })

  size = one_of(edit rng, [3, 4, 4])
  values = draw_values(edit rng, size)
  costs = values.map(value => if rng.below(3) == 0 { rng.below(value * 6 / 5) } else { 0 })
  World { rules, sets, values, costs, price: rng.below(values.sum() * 11 / 10) }
}

fn units_of(product: Int, cents: Int) -> Int { cents / Sample.all[product].cents }
fn SoldSet.name(self) -> Text { @members.map(at => Sample.all[at].name).join("+") }

fn World.book(self) -> PriceBook {
  var policy = sample_policy(), past = standalone_past()
  policy.bundles = BundleRules {
    min_sales: @rules.min_sales,
    agreeing_percent: Points.units(@rules.agreeing_percent),
    discount_tolerance: Points.units(@rules.discount_tolerance),
    mix_tolerance: Points.units(@rules.mix_tolerance),
  }

  for set in @sets {
    for sale in set.sales {
      past.sell(
        List.filled_by(
          set.members.size,
          i => (Sample.all[set.members[i]].name, units_of(set.members[i], sale.values[i])),
        ),
        [Money.units(sale.total)],
        on: if sale.is_in_period { "2026-12-31" } else { "2027-01-01" },
      )
    }
  }

  book_of(past, policy)
}

// A supported bundle that's wholly in the deal.
data Contender { set: SoldSet, history: ModelHistory, past_mix_tolerance: Int, short_of_half: Int }

fn Contender.is_in_usual_mix(self) -> Bool { @past_mix_tolerance <= 0 and @short_of_half <= 0 }

fn World.contenders(self) -> List<Contender> {
  @sets.filter_map(set => {
    history = model_history(set.sales, @rules)
    if not history.is_supported or set.members.any(at => at >= @values.size) { return none }
    values = set.members.map(at => @values[at])
    Contender {
      set,
      history,
      past_mix_tolerance: history.mix_distance(values) - @rules.mix_tolerance,
      short_of_half: history.short_of_half(values),
    }
  })
}

fn Contender.bundle(self) -> ModelBundle {
  ModelBundle {
    members: @set.members,
    rate: F64(@history.usual_discount) / F64(100 * point),
    sales: @history.agreeing.size,
  }
}

fn in_usual_mix(all: [Contender]) -> List<ModelBundle> {
  all.filter(each => each.is_in_usual_mix()).map(each => each.bundle())
}

fn Contender.verdict(self, all: [Contender]) -> Verdict {
  if not @is_in_usual_mix() { return :unusual_mix }
  if @bundle().applies(in_usual_mix(all)) { :applies } else { :overlaps }
}

fn expect_same_bundles(world: World, book: PriceBook) {
  for set in world.sets {
    history = model_history(set.sales, world.rules)
    listed = if history.is_supported { book.supported } else { book.unsupported }
    found = listed.first_where(bundle => bundle.products.join("+") == set.name())
    expect (found is none) == history.evidence.is_empty()
    if found is some(bundle) {
      expect (bundle.sales, bundle.agreeing_sales, bundle.usual_discount.units)
        == (history.evidence.size, history.agreeing.size, history.usual_discount)
    }
  }
}

fn expect_same_allocation(world: World, book: PriceBook) {
  lines = List.filled_by(world.values.size, at => {
    line_of(Sample.all[at].name, units_of(at, world.values[at]), Money.units(world.costs[at]))
  })

  outcome = allocate(book, deal_of(Money.units(world.price), lines))
  expect (outcome is :allocated(_)) == (world.price >= world.costs.sum())
  :allocated(found) = outcome else return

  contenders = world.contenders()
  expect found.bundles.map(ruling => (ruling.bundle.products.join("+"), ruling.verdict))
    == contenders.map(each => (each.set.name(), each.verdict(contenders)))

  products = List.filled_by(world.values.size, at => ModelProduct {
    value: F64(world.values[at]) / 100.0,
    floor: F64(world.costs[at]) / 100.0,
  })

  revenues = found.shares.map(share => share.revenue)
  expect_model_revenues(revenues, Money.units(world.price), products, in_usual_mix(contenders))
}

fn expect_same(world: World) {
  book = world.book()
  expect_same_bundles(world, book)
  expect_same_allocation(world, book)
}

test "an uneven history gives the plain model's bundles and revenues" (seed: u64) {
  expect_same(draw_world(seed))
}

type Case =
  | sale_at_low_end
  | sale_just_discounted
  | sale_at_tolerance
  | sale_just_past_tolerance
  | just_enough_agree
  | mix_at_tolerance
  | mix_just_past_tolerance
  | part_at_half
  | part_under_half
  | overlap
  | two_bundles_apply

fn World.has(self, case: Case) -> Bool {
  all = @contenders()
  all.any(each => {
    history = each.history
    past_tolerance = history.discounted.map(sale => {
      (sale.discount() - history.usual_discount).abs() - @rules.discount_tolerance
    })

    match case {
      :sale_at_low_end => history.evidence.any(sale => sale.total == sale.low)
      :sale_just_discounted => history.evidence.any(sale => sale.total == sale.low - 1)
      :sale_at_tolerance => @rules.discount_tolerance > 0 and past_tolerance.has(0)
      :sale_just_past_tolerance => past_tolerance.any(excess => 0 < excess < point / 100)
      :just_enough_agree => history.agreeing.size < history.evidence.size
        and 100 * point * history.agreeing.size == @rules.agreeing_percent * history.evidence.size
      :mix_at_tolerance => @rules.mix_tolerance > 0 and each.past_mix_tolerance == 0
      :mix_just_past_tolerance => each.past_mix_tolerance == 1
      :part_at_half => each.past_mix_tolerance <= 0 and each.short_of_half == 0
      :part_under_half => each.past_mix_tolerance <= 0 and each.short_of_half > 0
      :overlap => each.verdict(all) is :overlaps
      :two_bundles_apply => all.count(other => other.verdict(all) is :applies) == 2
    }
  })
}

test "the comparison meets every hard case many times" {
  worlds = List.filled_by(1000, seed => draw_world(u64(seed)))
  for world in worlds { expect_same(world) }
  expect Case.all.filter(case => worlds.count(world => world.has(case)) < 10) == []
}
