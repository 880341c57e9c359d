// Decides how much of a deal's discount belongs to the bundles in it.
import json { Json }
import ./bundles { Bundle }
import ./money { Amount, Money, Percent, part_of, points_of }
import ./policy { Name }
import ./price_book { PriceBook }
import ./spread { Stake, are_borne_evenly, are_in_proportion, floors, weights }
import ./valuation { Valued, are_alike }

part proofs/confinement

pub data Confinement {
  discounts: List<Amount>,  // What each of the deal's products bears.
  parts: List<Amount>,      // What each would bear if floors moved nothing within its bundle.
  rulings: List<Ruling>,    // There's one for each supported bundle that's wholly in the deal.
}

pub data Ruling is Json { bundle: Bundle, verdict: Verdict, confined: Amount = 0 }
pub type Verdict = applies | unusual_mix | overlaps

// A supported bundle, with each of its products' position in the deal and stake in the bundle.
type Candidate { bundle: Bundle, members: List<Size>, stakes: List<Stake> }
  where members.size == stakes.size
  claim @stakes.all(stake => stake.floor <= stake.weight)

// Whether the history supports a bundle of this product with others that are all in the deal.
pub spec fn is_bundled(book: PriceBook, products: [Valued], product: Name) -> Bool {
  any bundle in book.supported {
    bundle.is_supported and bundle.products.has(product) and is_within(bundle, products)
  }
}

spec fn is_within(bundle: Bundle, products: [Valued]) -> Bool {
  every name in bundle.products {
    any valued in products { valued.product == name }
  }
}

spec fn value_in(products: [Valued], name: Name) -> Int {
  at = products.find_where(valued => valued.product == name) else return 0
  products[at].standalone.median.units
}

spec fn room_in(products: [Valued], name: Name) -> Int {
  at = products.find_where(valued => valued.product == name) else return 0
  max(products[at].standalone.median.units - products[at].floor.units, 0)
}

// Its usual percentage of its value in this deal, or nothing if it was passed over.
spec fn Ruling.usual(self, products: [Valued]) -> Int {
  if @verdict is not :applies { return 0 }
  part_of(@bundle.products.sum(name => value_in(products, name)), @bundle.usual_discount)
}

// The most that it may bear: its usual discount, as far as its floors leave room.
spec fn Ruling.limit(self, products: [Valued]) -> Int {
  min(@usual(products), @bundle.products.sum(name => room_in(products, name)))
}

// Whether only its limit or a cent of rounding lets one bundle bear less of its usual discount than
// another does.
pub spec fn are_even(rulings: [Ruling], products: [Valued]) -> Bool {
  every one in rulings {
    every other in rulings {
      one.confined.units == one.limit(products)
        or (other.confined.units - 1) * one.usual(products)
          <= (one.confined.units + 1) * other.usual(products)
    }
  }
}

// Whether no bundle is over its limit, and together they take as much of the discount as they may.
pub spec fn are_rationed(rulings: [Ruling], products: [Valued], deal_discount: Int) -> Bool {
  rulings.all(ruling => ruling.confined.units <= ruling.limit(products))
    and rulings.sum(ruling => ruling.confined.units)
      == min(deal_discount, rulings.sum(ruling => ruling.limit(products)))
}

spec fn is_in_usual_mix(bundle: Bundle, products: [Valued], tolerance: Percent) -> Bool {
  bundle.admits(bundle.products.map(name => value_in(products, name)), tolerance)
}

// Whether one of its products has less than half of its lowest usual part of the bundle's value.
pub spec fn has_token(bundle: Bundle, products: [Valued]) -> Bool {
  values = bundle.products.map(name => value_in(products, name))
  values.size != bundle.mix.size
    or any i, band in bundle.mix { 2 * points_of(values[i], values.sum()) < band.low.units }
}

spec fn overlap(one: Bundle, other: Bundle) -> Bool {
  one.products.any(name => other.products.has(name))
}

spec fn is_beaten(bundle: Bundle, rulings: [Ruling]) -> Bool {
  any ruling in rulings {
    ruling.verdict is :applies
      and ruling.bundle.agreeing_sales > bundle.agreeing_sales
      and overlap(bundle, ruling.bundle)
  }
}

// This reads only the verdicts on bundles with more agreeing sales, so just one set of verdicts
// agrees with it.
spec fn verdict_on(
  own: Bundle,
  at: Int,
  rulings: [Ruling],
  products: [Valued],
  tolerance: Percent,
) -> Verdict {
  if not is_in_usual_mix(own, products, tolerance) { return :unusual_mix }
  is_rivaled = any i, other in rulings {
    i != at
      and is_in_usual_mix(other.bundle, products, tolerance)
      and not is_beaten(other.bundle, rulings)
      and other.bundle.agreeing_sales >= own.agreeing_sales
      and overlap(own, other.bundle)
  }

  if is_beaten(own, rulings) or is_rivaled { :overlaps } else { :applies }
}

// Whether they give the right verdict on each supported bundle that's wholly in the deal, and
// mention no other.
pub spec fn are_right(rulings: [Ruling], book: PriceBook, products: [Valued]) -> Bool {
  in_deal = book.supported.filter(bundle => is_within(bundle, products))
  rulings.map(ruling => ruling.bundle) == in_deal and every at, ruling in rulings {
    ruling.verdict
      == verdict_on(ruling.bundle, at, rulings, products, book.policy.bundles.mix_tolerance)
  }
}

// Whether no product is in two bundles that bear some of the discount.
pub spec fn are_borne_once(rulings: [Ruling]) -> Bool {
  every j, later in rulings {
    every i in 0..j {
      rulings[i].confined == 0
        or later.confined == 0
        or not overlap(rulings[i].bundle, later.bundle)
    }
  }
}

pub spec fn borne_by(name: Name, products: [Valued], discounts: [Amount]) -> Int {
  at = products.find_where(valued => valued.product == name) else return 0
  discounts.get(at)?.units else 0
}

// Whether the products of each bundle that applies bear just what was confined to it, and the
// other products bear nothing.
pub spec fn are_borne(rulings: [Ruling], products: [Valued], discounts: [Amount]) -> Bool {
  applied = rulings.filter(ruling => ruling.verdict is :applies)
  discounts.size == products.size
    and applied.all(
      ruling => ruling.bundle.products.sum(name => borne_by(name, products, discounts))
        == ruling.confined.units
    )
    and every at, discount in discounts {
      discount == 0 or applied.any(ruling => ruling.bundle.products.has(products[at].product))
    }
}

// Whether only a floor or a cent of rounding lets one of these products bear a lower rate than
// another.
spec fn is_divided_by_value(names: [Name], products: [Valued], discounts: [Amount]) -> Bool {
  every one in names {
    borne = borne_by(one, products, discounts)
    borne <= room_in(products, one) and every other in names {
      borne == room_in(products, one)
        or (borne_by(other, products, discounts) - 1) * value_in(products, one)
          <= (borne + 1) * value_in(products, other)
    }
  }
}

pub spec fn are_divided_by_value(
  rulings: [Ruling],
  products: [Valued],
  discounts: [Amount],
) -> Bool {
  every ruling in rulings {
    ruling.verdict is not :applies
      or is_divided_by_value(ruling.bundle.products, products, discounts)
  }
}

// Whether one bundle's parts add up to what its products bear, and hide no floor. Either they're in
// proportion to value and one is past its room, or they're what's really borne, and no floor was
// passed by more than a cent.
spec fn are_parts_of(parts: [Int], borne: [Int], values: [Int], rooms: [Int]) -> Bool {
  if parts.size != values.size or rooms.size != values.size { return false }
  (discount, whole) = (borne.sum(), values.sum())
  is_floor_passed = any i, room in rooms { parts[i] > room }
  if is_floor_passed {
    return parts.sum() == discount and are_in_proportion(parts, discount, values)
  }

  parts == borne and every i, room in rooms { discount * values[i] <= (room + 1) * whole }
}

pub spec fn are_floors_shown(
  rulings: [Ruling],
  products: [Valued],
  discounts: [Amount],
  parts: [Amount],
) -> Bool {
  applied = rulings.filter(ruling => ruling.verdict is :applies)
  parts.size == products.size
    and applied.all(
      ruling => are_parts_of(
        ruling.bundle.products.map(name => borne_by(name, products, parts)),
        ruling.bundle.products.map(name => borne_by(name, products, discounts)),
        ruling.bundle.products.map(name => value_in(products, name)),
        ruling.bundle.products.map(name => room_in(products, name)),
      )
    )
    and every at, part in parts {
      part == 0 or applied.any(ruling => ruling.bundle.products.has(products[at].product))
    }
}

// Each bundle that applies takes its usual discount. If the deal's is less than that, the bundles
// divide the deal's in proportion to their usual ones. Either way, each stops at its floors.
pub fn confine(book: PriceBook, products: [Valued], deal_discount: Amount) -> Confinement {
  claim result.discounts.size == products.size and result.parts.size == products.size
  claim result.discounts.sum(discount => discount.units) <= deal_discount.units
  claim every i, discount in result.discounts {
    discount == 0 or is_bundled(book, products, products[i].product)
  }

  claim are_right(result.rulings, book, products)
  claim are_borne_once(result.rulings)
  claim are_rationed(result.rulings, products, deal_discount.units)
  claim are_even(result.rulings, products)
  claim are_borne(result.rulings, products, result.discounts)
  claim are_divided_by_value(result.rulings, products, result.discounts)
  claim are_floors_shown(result.rulings, products, result.discounts, result.parts)
  claim total(result.discounts) == result.rulings.sum(ruling => ruling.confined.units)

  candidates = candidates_in(products, book.supported)
  proof members_are_distinct(candidates, products)
  verdicts = verdicts_on(candidates, products.size, book.policy.bundles.mix_tolerance)
  rulings = rule_on(candidates, verdicts, deal_discount)
  proof verdicts_agree(rulings, verdicts, candidates, products, book.policy.bundles.mix_tolerance)
  proof limits_agree(rulings, candidates, products)
  prove rulings.map(ruling => ruling.limit(products)) == limits_of(candidates, verdicts)
  proof applied_are_apart(rulings, verdicts, candidates, book.policy.bundles.mix_tolerance)
  proof none_is_borne_twice(rulings, candidates, products)
  discounts = charge_all(candidates, rulings, products.size)
  proof charges_agree(rulings, candidates, products, discounts)
  proof divisions_agree(rulings, candidates, products, discounts)
  parts = parts_before_floors(candidates, rulings, discounts)
  proof parts_agree(rulings, candidates, products, discounts, parts)
  Confinement { discounts, parts, rulings }
}

fn rule_on(candidates: [Candidate], verdicts: [Verdict], deal_discount: Amount) -> List<Ruling> {
  proved require verdicts.size == candidates.size

  claim result.map(ruling => ruling.bundle) == candidates.map(candidate => candidate.bundle)
  claim result.map(ruling => ruling.verdict) == verdicts
  claim every at, ruling in result { ruling.confined.units <= candidates[at].limit(verdicts[at]) }
  claim result.sum(ruling => ruling.confined.units)
    == min(deal_discount.units, limits_of(candidates, verdicts).sum())
  claim are_even_among(result, candidates)

  stakes = List.filled_by(candidates.size, at => candidates[at].stake_in_discount(verdicts[at]))
  room = stakes.sum(stake => stake.weight) - stakes.sum(stake => stake.floor)

  // The room that's left in the stakes is the sum of the bundles' limits.
  prove stakes.map(stake => stake.weight.units - stake.floor.units)
    == limits_of(candidates, verdicts)
  prove room.units == limits_of(candidates, verdicts).sum()

  granted = spread.deduct(min(deal_discount, room), stakes)
  List.filled_by(candidates.size, at => Ruling {
    bundle: candidates[at].bundle,
    verdict: verdicts[at],
    confined: granted[at],
  })
}

fn charge_all(candidates: [Candidate], rulings: [Ruling], product_count: Size) -> List<Amount> {
  proved require rulings.size == candidates.size
  proved require every at, ruling in rulings {
    ruling.confined.units <= candidates[at].limit(ruling.verdict)
  }

  proved require are_apart(rulings, candidates)
  proved require candidates.all(candidate => candidate.members.all_distinct(at => at))

  claim result.size == product_count
  claim total(result) == rulings.sum(ruling => ruling.confined.units)
  claim are_charged(result, rulings, candidates, rulings.size)
  claim are_divided(result, rulings, candidates, rulings.size)

  var discounts: List<Amount> = List.filled(product_count, 0)
  for at, ruling in rulings {
    // The bundles that apply share no product, so a charge never disturbs an earlier one.
    invariant are_charged(discounts, rulings, candidates, at)
    invariant are_divided(discounts, rulings, candidates, at)  // Nor how that one was divided.

    spec before = discounts
    if ruling.confined > 0 { charge(edit discounts, candidates[at], ruling.confined) }
    proof one_more_is_charged(before, discounts, rulings, candidates, at)
    proof one_more_is_divided(before, discounts, rulings, candidates, at)
  }

  discounts
}

fn parts_before_floors(
  candidates: [Candidate],
  rulings: [Ruling],
  discounts: [Amount],
) -> List<Amount> {
  proved require rulings.size == candidates.size
  proved require every at, ruling in rulings {
    ruling.confined.units <= candidates[at].limit(ruling.verdict)
  }

  proved require are_apart(rulings, candidates)
  proved require candidates.all(candidate => candidate.members.all_distinct(at => at))
  proved require are_charged(discounts, rulings, candidates, rulings.size)
  proved require are_divided(discounts, rulings, candidates, rulings.size)

  claim are_shown(result, discounts, rulings, candidates, rulings.size)

  var parts = copy discounts
  for at, ruling in rulings {
    invariant are_shown(parts, discounts, rulings, candidates, at)

    spec before = parts
    prove if ruling.verdict is :applies {
      candidates[at].amounts_in(parts) == candidates[at].amounts_in(discounts)
    }

    if ruling.verdict is :applies { undo_floors(edit parts, candidates[at], ruling.confined) }
    proof one_more_is_shown(before, parts, discounts, rulings, candidates, at)
  }

  parts
}

fn candidates_in(products: [Valued], supported: [Bundle]) -> List<Candidate> {
  claim result.map(candidate => candidate.bundle)
    == supported.filter(bundle => is_within(bundle, products))
  claim result.all(candidate => candidate.is_placed_in(products))

  supported.filter_map(bundle => candidate_in(products, bundle))
}

fn candidate_in(products: [Valued], bundle: Bundle) -> Candidate? {
  claim (result is not none) == is_within(bundle, products)
  claim if result is some(candidate) {
    candidate.bundle == bundle and candidate.is_placed_in(products)
  }

  var members = List<Size>()
  for done, name in bundle.products {
    invariant members.size == done and every i, at in members {
      products.find_where(valued => valued.product == bundle.products[i]) == at
    }

    members.push(try products.find_where(valued => valued.product == name))
  }

  Candidate { bundle, members, stakes: members.map(at => stake_in_bundle(products[at])) }
}

// A product bears one bundle's discount at most, so bundles are settled from the strongest down.
// One that overlaps a stronger one that applies is beaten, and counts for nothing. Any other
// applies if no unbeaten one so far overlaps it. In a tie the history doesn't choose, and neither
// applies.
fn verdicts_on(
  candidates: [Candidate],
  product_count: Size,
  mix_tolerance: Percent,
) -> List<Verdict> {
  proved require are_in_deal(candidates, product_count)

  claim result.size == candidates.size
  claim every at, verdict in result {
    verdict == verdict_among(candidates, result, at, mix_tolerance)
  }

  is_usual = candidates.map(candidate => candidate.has_usual_mix(mix_tolerance))
  levels = Set.of(candidates.map(candidate => candidate.sales())).keys().sorted()
  var is_unbeaten = List.filled(candidates.size, false)
  var applies = List.filled(candidates.size, false)
  for done, sales in reverse levels {
    invariant are_settled(levels[done..], candidates, is_usual, is_unbeaten, applies)

    spec were_unbeaten = is_unbeaten
    spec applied = applies
    taken = count_by_product(candidates, applies, product_count)
    is_unbeaten = List.filled_by(candidates.size, at => {
      if candidates[at].sales() != sales { return is_unbeaten[at] }
      is_usual[at] and candidates[at].members.all(member => taken[member] == 0)
    })

    contested = count_by_product(candidates, is_unbeaten, product_count)
    applies = List.filled_by(candidates.size, at => {
      if candidates[at].sales() != sales { return applies[at] }
      is_unbeaten[at] and candidates[at].members.all(member => contested[member] == 1)
    })

    proof one_more_is_settled(
      levels[done + 1..],
      sales,
      candidates,
      is_usual,
      were_unbeaten,
      applied,
      is_unbeaten,
      applies,
    )
    prove levels[done..] == [sales] + levels[done + 1..]
  }

  verdicts = List.filled_by(candidates.size, at => {
    if not is_usual[at] { return Verdict.unusual_mix }
    if applies[at] { Verdict.applies } else { Verdict.overlaps }
  })

  proof all_are_settled(levels, candidates, is_usual, is_unbeaten, applies, verdicts, mix_tolerance)
  verdicts
}

fn Candidate.sales(self) -> Size { @bundle.agreeing_sales }

// For each of the deal's products, how many of the chosen bundles have it.
fn count_by_product(candidates: [Candidate], is_chosen: [Bool], product_count: Size) -> List<Int> {
  proved require is_chosen.size == candidates.size and are_in_deal(candidates, product_count)

  claim every at, own in candidates {
    is_chosen[at] or own.has_counts(result, 0) == not is_touched(at, candidates, is_chosen)
  }

  claim every at, own in candidates {
    not is_chosen[at] or own.has_counts(result, 1) == not is_touched(at, candidates, is_chosen)
  }

  var counts = List.filled(product_count, 0)
  for at, candidate in candidates {
    // The proof below turns these counts into overlaps.
    invariant counts.size == product_count
      and every product, count in counts { count == holders(product, at, candidates, is_chosen) }

    if not is_chosen[at] { continue }
    spec before = counts
    for i, member in candidate.members {
      invariant counts.size == product_count and every product, count in counts {
        count == before[product] + if candidate.members[..i].has(product) { 1 } else { 0 }
      }

      counts[member] += 1
    }
  }

  proof counts_show_overlaps(counts, candidates, is_chosen)
  counts
}

fn Candidate.has_usual_mix(self, tolerance: Percent) -> Bool {
  claim result == @is_usual(tolerance)

  @bundle.has_usual_mix(@stakes.map(stake => stake.weight), tolerance)
}

// A floor that's above a product's value is the whole deal's to pay for, and not just its bundle's.
fn stake_in_bundle(valued: Valued) -> Stake {
  Stake { weight: valued.standalone.median, floor: min(valued.floor, valued.standalone.median) }
}

// Its weight is the bundle's usual discount on these quantities, and its floor is the part of that
// which its products' floors leave no room for.
fn Candidate.stake_in_discount(self, verdict: Verdict) -> Stake {
  claim result.weight.units == @usual(verdict)
  claim result.weight.units - result.floor.units == @limit(verdict)

  if verdict is not :applies { return Stake { weight: 0, floor: 0 } }
  value = @stakes.sum(stake => stake.weight)
  room = value - @stakes.sum(stake => stake.floor)
  usual = money.percent_of(value, @bundle.usual_discount, :half_even)
  Stake { weight: usual, floor: max(usual - room, 0) }
}

// Divides a bundle's discount among its products.
fn charge(edit discounts: [Amount], candidate: Candidate, discount: Amount) {
  proved require discount.units <= weights(candidate.stakes) - floors(candidate.stakes)
  proved require candidate.members.all_distinct(at => at)

  claim total(discounts) == total(old discounts) + discount.units
  claim every i in 0..discounts.size {
    discounts[i] == (old discounts)[i] or candidate.members.has(i)
  }

  claim if candidate.bears_nothing(old discounts) { candidate.is_divided(discounts) }

  borne = spread.deduct(discount, candidate.stakes)
  for i, at in candidate.members {
    invariant every j, member in candidate.members {
      borne_at(member, discounts)
        == borne_at(member, old discounts) + if j < i { borne[j].units } else { 0 }
    }

    invariant total(discounts) == total(old discounts) + borne[..i].sum(share => share.units)

    discounts[at] += borne[i]
  }
}

// Divides a bundle's discount afresh, as if its products had no floors. If that passes none of
// their floors, the parts are left alone, even where holding a floor had moved an odd cent.
fn undo_floors(edit parts: [Amount], candidate: Candidate, discount: Amount) {
  proved require discount.units <= weights(candidate.stakes)
  proved require candidate.members.all_distinct(at => at)
  proved require candidate.is_divided(parts)
    and total_at(candidate.members, parts) == discount.units

  claim candidate.has_parts(candidate.amounts_in(parts), candidate.amounts_in(old parts))
  claim every i in 0..parts.size { parts[i] == (old parts)[i] or candidate.members.has(i) }

  plain = spread.deduct(discount, candidate.stakes.map(stake => Stake { ..stake, floor: 0 }))
  passes_a_floor = any i, stake in candidate.stakes { plain[i] > stake.weight - stake.floor }
  prove plain.map(part => part.units).sum() == discount.units
  prove candidate.amounts_in(parts).sum() == discount.units
  proof parts_stand(candidate, candidate.amounts_in(parts), plain.map(part => part.units))
  if not passes_a_floor { return }
  for i, at in candidate.members {
    invariant every j in 0..i { borne_at(candidate.members[j], parts) == plain[j].units }

    parts[at] = plain[i]
  }

  prove candidate.amounts_in(parts) == plain.map(part => part.units)
}

spec fn total(discounts: [Amount]) -> Int { discounts.sum(discount => discount.units) }
