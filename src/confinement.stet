// Divides a deal's discount among the bundles that apply, and each bundle's among its products.
import ./bundles { Bundle }
import ./candidate {
  Candidate, candidates_in, is_within, members_are_distinct, placed_alike, room_in, value_in,
}
import ./money { Amount, part_of }
import ./policy { Name }
import ./price_book { PriceBook }
import ./spread { Stake, are_borne_evenly, are_in_proportion, floors, weights }
import ./valuation { Valued, are_alike }
import ./verdict {
  Ruling, Verdict, applied_are_apart, are_apart, are_borne_once, are_right, none_is_borne_twice,
  verdicts_agree, verdicts_on,
}

part specs/confinement, proofs/confinement

pub data Confinement {
  borne: List<Amount>,    // What each of the deal's products bears.
  parts: List<Amount>,    // What each would bear if floors moved nothing within its bundle.
  rulings: List<Ruling>,  // There's one for each supported bundle that's wholly in the deal.
}

// Each bundle that applies takes its usual discount. If the deal's is less than that, the bundles
// divide the deal's in proportion to their usual ones. Either way, each stops at its floors.
pub fn confine(book: PriceBook, products: [Valued], deal_discount: Amount) -> Confinement {
  claim result.borne.size == products.size and result.parts.size == products.size
  claim result.borne.sum(discount => discount.units) <= deal_discount.units
  claim every i, discount in result.borne {
    discount == 0 or is_bundled(book, products, products[i].product)
  }

  claim are_right(result.rulings, book, products)
  claim are_borne_once(result.rulings)
  claim are_rationed(result.rulings, products, deal_discount.units)
  claim are_even(result.rulings, products)
  claim are_borne(result.rulings, products, result.borne)
  claim are_divided_by_value(result.rulings, products, result.borne)
  claim are_floors_shown(result.rulings, products, result.borne, result.parts)
  claim total(result.borne) == result.rulings.sum(ruling => ruling.confined.units)

  candidates = candidates_in(products, book.supported)
  proof members_are_distinct(candidates, products)
  verdicts = verdicts_on(candidates, products.size, book.policy.bundles.mix_tolerance)
  rulings = rule_on(candidates, verdicts, deal_discount)
  proof verdicts_agree(rulings, verdicts, candidates, products, book.policy.bundles.mix_tolerance)
  proof limits_agree(rulings, candidates, products)
  prove rulings.map(ruling => limit_in_deal(ruling, products)) == limits_of(candidates, verdicts)
  proof applied_are_apart(rulings, verdicts, candidates, book.policy.bundles.mix_tolerance)
  proof none_is_borne_twice(rulings, candidates, products)
  borne = charge_all(candidates, rulings, products.size)
  proof charges_agree(rulings, candidates, products, borne)
  proof divisions_agree(rulings, candidates, products, borne)
  parts = parts_before_floors(candidates, rulings, borne)
  proof parts_agree(rulings, candidates, products, borne, parts)
  Confinement { borne, parts, rulings }
}

fn rule_on(candidates: [Candidate], verdicts: [Verdict], deal_discount: Amount) -> List<Ruling> {
  proved require verdicts.size == candidates.size

  claim result.map(ruling => ruling.bundle) == candidates.map(candidate => candidate.bundle)
  claim result.map(ruling => ruling.verdict) == verdicts
  claim every at, ruling in result {
    ruling.confined.units <= limit_of(candidates[at], verdicts[at])
  }

  claim result.sum(ruling => ruling.confined.units)
    == min(deal_discount.units, limits_of(candidates, verdicts).sum())
  claim are_even_among(result, candidates)

  stakes = List.filled_by(candidates.size, at => stake_in_discount(candidates[at], verdicts[at]))
  room = stakes.sum(stake => stake.weight) - stakes.sum(stake => stake.floor)

  // The room that's left in the stakes is the sum of the bundles' limits.
  prove stakes.map(stake => stake.weight.units - stake.floor.units)
    == limits_of(candidates, verdicts)
  prove room.units == limits_of(candidates, verdicts).sum()

  granted = spread.deduct(min(deal_discount, room), stakes)
  List.filled_by(candidates.size, at => Ruling {
    bundle: candidates[at].bundle,
    verdict: verdicts[at],
    confined: granted[at],
  })
}

fn charge_all(candidates: [Candidate], rulings: [Ruling], product_count: Size) -> List<Amount> {
  proved require rulings.size == candidates.size
  proved require every at, ruling in rulings {
    ruling.confined.units <= limit_of(candidates[at], ruling.verdict)
  }

  proved require are_apart(rulings, candidates)
  proved require candidates.all(candidate => candidate.members.all_distinct(at => at))

  claim result.size == product_count
  claim total(result) == rulings.sum(ruling => ruling.confined.units)
  claim are_charged(result, rulings, candidates, rulings.size)
  claim are_divided(result, rulings, candidates, rulings.size)

  var borne: List<Amount> = List.filled(product_count, 0)
  for at, ruling in rulings {
    // The bundles that apply share no product, so a charge never disturbs an earlier one.
    invariant are_charged(borne, rulings, candidates, at)
    invariant are_divided(borne, rulings, candidates, at)  // Nor how that one was divided.

    spec before = borne
    if ruling.confined > 0 { charge(edit borne, candidates[at], ruling.confined) }
    proof one_more_is_charged(before, borne, rulings, candidates, at)
    proof one_more_is_divided(before, borne, rulings, candidates, at)
  }

  borne
}

fn parts_before_floors(
  candidates: [Candidate],
  rulings: [Ruling],
  borne: [Amount],
) -> List<Amount> {
  proved require rulings.size == candidates.size
  proved require every at, ruling in rulings {
    ruling.confined.units <= limit_of(candidates[at], ruling.verdict)
  }

  proved require are_apart(rulings, candidates)
  proved require candidates.all(candidate => candidate.members.all_distinct(at => at))
  proved require are_charged(borne, rulings, candidates, rulings.size)
  proved require are_divided(borne, rulings, candidates, rulings.size)

  claim are_shown(result, borne, rulings, candidates, rulings.size)

  var parts = copy borne
  for at, ruling in rulings {
    invariant are_shown(parts, borne, rulings, candidates, at)

    spec before = parts
    prove if ruling.verdict is :applies {
      amounts_of(candidates[at], parts) == amounts_of(candidates[at], borne)
    }

    if ruling.verdict is :applies { undo_floors(edit parts, candidates[at], ruling.confined) }
    proof one_more_is_shown(before, parts, borne, rulings, candidates, at)
  }

  parts
}

// Its weight is the bundle's usual discount on these quantities, and its floor is the part of that
// which its products' floors leave no room for.
fn stake_in_discount(candidate: Candidate, verdict: Verdict) -> Stake {
  claim result.weight.units == usual_of(candidate, verdict)
  claim result.weight.units - result.floor.units == limit_of(candidate, verdict)

  if verdict is not :applies { return Stake { weight: 0, floor: 0 } }
  value = candidate.stakes.sum(stake => stake.weight)
  room = value - candidate.stakes.sum(stake => stake.floor)
  usual = money.percent_of(value, candidate.bundle.usual_discount, :half_even)
  Stake { weight: usual, floor: max(usual - room, 0) }
}

// Divides a bundle's discount among its products.
fn charge(edit borne: [Amount], candidate: Candidate, discount: Amount) {
  proved require discount.units <= weights(candidate.stakes) - floors(candidate.stakes)
  proved require candidate.members.all_distinct(at => at)

  claim total(borne) == total(old borne) + discount.units
  claim every i in 0..borne.size { borne[i] == (old borne)[i] or candidate.members.has(i) }

  claim if bears_nothing(candidate, old borne) { is_divided(candidate, borne) }

  charges = spread.deduct(discount, candidate.stakes)
  for i, at in candidate.members {
    invariant every j, member in candidate.members {
      borne_at(member, borne)
        == borne_at(member, old borne) + if j < i { charges[j].units } else { 0 }
    }

    invariant total(borne) == total(old borne) + charges[..i].sum(each => each.units)

    borne[at] += charges[i]
  }
}

// Divides a bundle's discount afresh, as if its products had no floors. If that passes none of
// their floors, the parts are left alone, even where holding a floor had moved an odd cent.
fn undo_floors(edit parts: [Amount], candidate: Candidate, discount: Amount) {
  proved require discount.units <= weights(candidate.stakes)
  proved require candidate.members.all_distinct(at => at)
  proved require is_divided(candidate, parts)
    and total_at(candidate.members, parts) == discount.units

  claim has_parts(candidate, amounts_of(candidate, parts), amounts_of(candidate, old parts))
  claim every i in 0..parts.size { parts[i] == (old parts)[i] or candidate.members.has(i) }

  plain = spread.deduct(discount, candidate.stakes.map(stake => Stake { ..stake, floor: 0 }))
  passes_a_floor = any i, stake in candidate.stakes { plain[i] > stake.weight - stake.floor }
  prove plain.map(part => part.units).sum() == discount.units
  prove amounts_of(candidate, parts).sum() == discount.units
  proof parts_stand(candidate, amounts_of(candidate, parts), plain.map(part => part.units))
  if not passes_a_floor { return }
  for i, at in candidate.members {
    invariant every j in 0..i { borne_at(candidate.members[j], parts) == plain[j].units }

    parts[at] = plain[i]
  }

  prove amounts_of(candidate, parts) == plain.map(part => part.units)
}
