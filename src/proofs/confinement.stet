// The code works on positions and stakes, and its claims on names. These steps connect the two.
part of confinement

spec fn Candidate.is_placed_in(self, products: [Valued]) -> Bool {
  @members.size == @bundle.products.size and every i, name in @bundle.products {
    products.find_where(valued => valued.product == name) == @members[i]
      and @stakes[i].weight.units == value_in(products, name)
      and @stakes[i].weight.units - @stakes[i].floor.units == room_in(products, name)
  }
}

spec fn Candidate.usual(self, verdict: Verdict) -> Int {
  if verdict is :applies { part_of(weights(@stakes), @bundle.usual_discount) } else { 0 }
}

spec fn Candidate.limit(self, verdict: Verdict) -> Int {
  if verdict is not :applies { return 0 }
  min(@usual(verdict), weights(@stakes) - floors(@stakes))
}

spec fn are_even_among(rulings: [Ruling], candidates: [Candidate]) -> Bool {
  rulings.size == candidates.size and every i, one in rulings {
    every j, other in rulings {
      one.confined.units == candidates[i].limit(one.verdict)
        or (other.confined.units - 1) * candidates[i].usual(one.verdict)
          <= (one.confined.units + 1) * candidates[j].usual(other.verdict)
    }
  }
}

spec fn limits_of(candidates: [Candidate], verdicts: [Verdict]) -> [Int] {
  require verdicts.size == candidates.size

  range_list(0, candidates.size).map(at => candidates[at].limit(verdicts[at]))
}

proof fn limits_agree(rulings: [Ruling], candidates: [Candidate], products: [Valued]) {
  require rulings.map(ruling => ruling.bundle) == candidates.map(candidate => candidate.bundle)
  require candidates.all(candidate => candidate.is_placed_in(products))
  claim every at, ruling in rulings {
    ruling.limit(products) == candidates[at].limit(ruling.verdict)
      and ruling.usual(products) == candidates[at].usual(ruling.verdict)
  }
}

spec fn Candidate.is_usual(self, tolerance: Percent) -> Bool {
  @bundle.admits(@stakes.map(stake => stake.weight.units), tolerance)
}

spec fn are_in_deal(candidates: [Candidate], product_count: Int) -> Bool {
  every candidate in candidates {
    candidate.members.all_distinct(at => at) and candidate.members.all(at => at < product_count)
  }
}

spec fn Candidate.touches(self, other: Candidate) -> Bool {
  @members.any(at => other.members.has(at))
}

spec fn Candidate.has_counts(self, counts: [Int], count: Int) -> Bool {
  @members.all(at => counts.get(at) == count)
}

// Whether it shares a product with a chosen candidate other than itself.
spec fn is_touched(at: Int, candidates: [Candidate], is_chosen: [Bool]) -> Bool {
  own = candidates.get(at) else return false
  any i, other in candidates { i != at and is_chosen.get(i) == true and own.touches(other) }
}

spec fn holds(i: Int, product: Int, candidates: [Candidate], is_chosen: [Bool]) -> Bool {
  is_chosen.get(i) == true
    and candidates.get(i) is some(own)
    and own.members.any(at => at == product)
}

// How many of the first `count` candidates are chosen, and have the product.
spec fn holders(product: Int, count: Int, candidates: [Candidate], is_chosen: [Bool]) -> Int {
  claim result >= 0
  claim (result > 0) == any i in 0..count { holds(i, product, candidates, is_chosen) }
  claim (result > 1) == any j in 0..count {
    holds(j, product, candidates, is_chosen)
      and any i in 0..j { holds(i, product, candidates, is_chosen) }
  }

  if count <= 0 { return 0 }
  holders(product, count - 1, candidates, is_chosen)
    + if holds(count - 1, product, candidates, is_chosen) { 1 } else { 0 }
}

proof fn counts_show_overlaps(counts: [Int], candidates: [Candidate], is_chosen: [Bool]) {
  require is_chosen.size == candidates.size, are_in_deal(candidates, counts.size)
  require every product, count in counts {
    count == holders(product, candidates.size, candidates, is_chosen)
  }

  claim every at, own in candidates {
    is_chosen[at] or own.has_counts(counts, 0) == not is_touched(at, candidates, is_chosen)
  }

  claim every at, own in candidates {
    not is_chosen[at] or own.has_counts(counts, 1) == not is_touched(at, candidates, is_chosen)
  }
}

spec fn Candidate.is_beaten(self, candidates: [Candidate], applies: [Bool]) -> Bool {
  any i, other in candidates {
    applies.get(i) == true and other.sales() > @sales() and @touches(other)
  }
}

spec fn has_rival(at: Int, candidates: [Candidate], is_unbeaten: [Bool]) -> Bool {
  own = candidates.get(at) else return false
  any i, other in candidates {
    i != at and is_unbeaten.get(i) == true and other.sales() >= own.sales() and own.touches(other)
  }
}

// Whether the rule has been followed for just the candidates whose agreeing sales are in `levels`.
spec fn are_settled(
  levels: [Size],
  candidates: [Candidate],
  is_usual: [Bool],
  is_unbeaten: [Bool],
  applies: [Bool],
) -> Bool {
  is_usual.size == candidates.size
    and is_unbeaten.size == candidates.size
    and applies.size == candidates.size
    and every at, own in candidates {
      is_unbeaten[at]
          == (levels.has(own.sales()) and is_usual[at] and not own.is_beaten(candidates, applies))
        and applies[at] == (is_unbeaten[at] and not has_rival(at, candidates, is_unbeaten))
    }
}

proof fn one_more_is_settled(
  stronger: [Size],
  sales: Size,
  candidates: [Candidate],
  is_usual: [Bool],
  were_unbeaten: [Bool],
  applied: [Bool],
  is_unbeaten: [Bool],
  applies: [Bool],
) {
  require stronger.all(level => level > sales),
    are_settled(stronger, candidates, is_usual, were_unbeaten, applied)
  require is_unbeaten.size == candidates.size, applies.size == candidates.size
  require every at, own in candidates {
    is_unbeaten[at]
      == if own.sales() == sales {
        is_usual[at] and not is_touched(at, candidates, applied)
      } else {
        were_unbeaten[at]
      }
  }

  require every at, own in candidates {
    applies[at]
      == if own.sales() == sales {
        is_unbeaten[at] and not is_touched(at, candidates, is_unbeaten)
      } else {
        applied[at]
      }
  }

  claim are_settled([sales] + stronger, candidates, is_usual, is_unbeaten, applies)

  // All that applied so far is stronger, so to touch one is to be beaten. All that's unbeaten so
  // far is at least as strong, so to touch one is to have a rival.
  prove every at, own in candidates {
    own.sales() != sales
      or (own.is_beaten(candidates, applied) == is_touched(at, candidates, applied)
        and has_rival(at, candidates, is_unbeaten) == is_touched(at, candidates, is_unbeaten))
  }
}

spec fn verdict_among(
  candidates: [Candidate],
  verdicts: [Verdict],
  at: Int,
  tolerance: Percent,
) -> Verdict {
  require 0 <= at < candidates.size

  applies = verdicts.map(verdict => verdict is :applies)
  is_unbeaten =
    candidates.map(own => own.is_usual(tolerance) and not own.is_beaten(candidates, applies))
  if not candidates[at].is_usual(tolerance) { return :unusual_mix }
  if is_unbeaten[at] and not has_rival(at, candidates, is_unbeaten) { :applies } else { :overlaps }
}

proof fn all_are_settled(
  levels: [Size],
  candidates: [Candidate],
  is_usual: [Bool],
  is_unbeaten: [Bool],
  applies: [Bool],
  verdicts: [Verdict],
  tolerance: Percent,
) {
  require are_settled(levels, candidates, is_usual, is_unbeaten, applies),
    verdicts.size == candidates.size
  require every at, own in candidates {
    levels.has(own.sales())
      and is_usual[at] == own.is_usual(tolerance)
      and (verdicts[at] is :unusual_mix) == not is_usual[at]
      and (verdicts[at] is :applies) == applies[at]
  }

  claim every at, verdict in verdicts {
    verdict == verdict_among(candidates, verdicts, at, tolerance)
  }
}

proof fn members_are_distinct(candidates: [Candidate], products: [Valued]) {
  require candidates.all(
    candidate => candidate.is_placed_in(products) and candidate.bundle.is_well_formed()
  )
  claim are_in_deal(candidates, products.size)
}

proof fn overlaps_agree(candidates: [Candidate], products: [Valued]) {
  require candidates.all(candidate => candidate.is_placed_in(products))
  claim every one in candidates {
    every other in candidates { one.touches(other) == overlap(one.bundle, other.bundle) }
  }
}

proof fn verdicts_agree(
  rulings: [Ruling],
  verdicts: [Verdict],
  candidates: [Candidate],
  products: [Valued],
  tolerance: Percent,
) {
  require rulings.map(ruling => ruling.bundle) == candidates.map(candidate => candidate.bundle)
  require rulings.map(ruling => ruling.verdict) == verdicts
  require candidates.all(candidate => candidate.is_placed_in(products))
  require every at, verdict in verdicts {
    verdict == verdict_among(candidates, verdicts, at, tolerance)
  }

  claim every at, ruling in rulings {
    ruling.verdict == verdict_on(ruling.bundle, at, rulings, products, tolerance)
  }

  overlaps_agree(candidates, products)
  prove every own in candidates {
    own.is_usual(tolerance) == is_in_usual_mix(own.bundle, products, tolerance)
  }

  prove every own in candidates {
    own.is_beaten(candidates, verdicts.map(verdict => verdict is :applies))
      == is_beaten(own.bundle, rulings)
  }
}

// Whether no product is in two bundles that apply.
spec fn are_apart(rulings: [Ruling], candidates: [Candidate]) -> Bool {
  rulings.size == candidates.size and every j, later in candidates {
    every i in 0..j {
      rulings[i].verdict is not :applies
        or rulings[j].verdict is not :applies
        or candidates[i].members.all(at => not later.members.has(at))
    }
  }
}

proof fn applied_are_apart(
  rulings: [Ruling],
  verdicts: [Verdict],
  candidates: [Candidate],
  tolerance: Percent,
) {
  require rulings.size == candidates.size, rulings.map(ruling => ruling.verdict) == verdicts
  require every at, verdict in verdicts {
    verdict == verdict_among(candidates, verdicts, at, tolerance)
  }

  claim are_apart(rulings, candidates)
}

proof fn none_is_borne_twice(rulings: [Ruling], candidates: [Candidate], products: [Valued]) {
  require rulings.map(ruling => ruling.bundle) == candidates.map(candidate => candidate.bundle)
  require candidates.all(candidate => candidate.is_placed_in(products)),
    are_apart(rulings, candidates)
  require rulings.all(ruling => ruling.confined == 0 or ruling.verdict is :applies)
  claim are_borne_once(rulings)
}

spec fn total_at(members: [Size], discounts: [Amount]) -> Int {
  members.sum(at => discounts.get(at)?.units else 0)
}

// Whether the discounts are those of just the first `count` rulings.
spec fn are_charged(
  discounts: [Amount],
  rulings: [Ruling],
  candidates: [Candidate],
  count: Int,
) -> Bool {
  count <= rulings.size
    and rulings.size == candidates.size
    and (every i in 0..count {
      rulings[i].verdict is not :applies
        or total_at(candidates[i].members, discounts) == rulings[i].confined.units
    })
    and every at, discount in discounts {
      discount == 0 or any i in 0..count {
        rulings[i].verdict is :applies and candidates[i].members.any(member => member == at)
      }
    }
}

proof fn change_is_the_members(before: [Amount], after: [Amount], members: [Size]) {
  require before.size == after.size, members.all_distinct(at => at)
  require every i in 0..before.size { before[i] == after[i] or members.any(at => at == i) }
  decreases members.size
  claim total_at(members, after) - total_at(members, before) == total(after) - total(before)

  last = members.last() else return
  others = members[..members.size - 1]
  undone = if last < after.size { after.with_item_at(last, before[last]) } else { after }
  change_is_the_members(before, undone, others)
}

proof fn one_more_is_charged(
  before: [Amount],
  after: [Amount],
  rulings: [Ruling],
  candidates: [Candidate],
  next: Int,
) {
  require 0 <= next < rulings.size, are_apart(rulings, candidates)
  require are_charged(before, rulings, candidates, next)
  require candidates[next].members.all_distinct(at => at)
  require before.size == after.size, total(after) == total(before) + rulings[next].confined.units
  require every i in 0..before.size {
    before[i] == after[i]
      or (rulings[next].verdict is :applies and candidates[next].members.any(at => at == i))
  }

  claim are_charged(after, rulings, candidates, next + 1)

  change_is_the_members(before, after, candidates[next].members)
}

proof fn charges_agree(
  rulings: [Ruling],
  candidates: [Candidate],
  products: [Valued],
  discounts: [Amount],
) {
  require rulings.map(ruling => ruling.bundle) == candidates.map(candidate => candidate.bundle)
  require candidates.all(candidate => candidate.is_placed_in(products))
  require discounts.size == products.size, are_charged(discounts, rulings, candidates, rulings.size)
  claim are_borne(rulings, products, discounts)

  prove every candidate in candidates {
    candidate.bundle.products.sum(name => borne_by(name, products, discounts))
      == total_at(candidate.members, discounts)
  }
}

spec fn borne_at(at: Size, discounts: [Amount]) -> Int { discounts.get(at)?.units else 0 }

spec fn Candidate.bears_nothing(self, discounts: [Amount]) -> Bool {
  @members.all(at => borne_at(at, discounts) == 0)
}

spec fn Candidate.is_divided(self, discounts: [Amount]) -> Bool {
  are_borne_evenly(@members.map(at => borne_at(at, discounts)), @stakes)
}

spec fn are_divided(
  discounts: [Amount],
  rulings: [Ruling],
  candidates: [Candidate],
  count: Int,
) -> Bool {
  count <= rulings.size and rulings.size == candidates.size and every i in 0..count {
    rulings[i].verdict is not :applies or candidates[i].is_divided(discounts)
  }
}

proof fn one_more_is_divided(
  before: [Amount],
  after: [Amount],
  rulings: [Ruling],
  candidates: [Candidate],
  next: Int,
) {
  require 0 <= next < rulings.size, are_apart(rulings, candidates), before.size == after.size
  require are_charged(before, rulings, candidates, next),
    are_divided(before, rulings, candidates, next)
  require every i in 0..before.size {
    before[i] == after[i]
      or (rulings[next].verdict is :applies and candidates[next].members.any(at => at == i))
  }

  require before == after
    or not candidates[next].bears_nothing(before)
    or candidates[next].is_divided(after)
  claim are_divided(after, rulings, candidates, next + 1)

  prove if rulings[next].verdict is :applies { candidates[next].bears_nothing(before) }
}

proof fn divisions_agree(
  rulings: [Ruling],
  candidates: [Candidate],
  products: [Valued],
  discounts: [Amount],
) {
  require rulings.map(ruling => ruling.bundle) == candidates.map(candidate => candidate.bundle)
  require candidates.all(candidate => candidate.is_placed_in(products))
  require are_divided(discounts, rulings, candidates, rulings.size)
  claim are_divided_by_value(rulings, products, discounts)

  prove every candidate in candidates {
    not candidate.is_divided(discounts)
      or is_divided_by_value(candidate.bundle.products, products, discounts)
  }
}

spec fn Candidate.amounts_in(self, amounts: [Amount]) -> [Int] {
  @members.map(at => borne_at(at, amounts))
}

spec fn Candidate.has_parts(self, parts: [Int], borne: [Int]) -> Bool {
  are_parts_of(
    parts,
    borne,
    @stakes.map(stake => stake.weight.units),
    @stakes.map(stake => stake.weight.units - stake.floor.units),
  )
}

// Whether the parts show the floors of just the first `count` rulings.
spec fn are_shown(
  parts: [Amount],
  discounts: [Amount],
  rulings: [Ruling],
  candidates: [Candidate],
  count: Int,
) -> Bool {
  count <= rulings.size
    and rulings.size == candidates.size
    and parts.size == discounts.size
    and (every i in 0..count {
      rulings[i].verdict is not :applies
        or candidates[i].has_parts(
          candidates[i].amounts_in(parts),
          candidates[i].amounts_in(discounts),
        )
    })
    and every at, part in parts {
      part == discounts[at] or any i in 0..count {
        rulings[i].verdict is :applies and candidates[i].members.any(member => member == at)
      }
    }
}

proof fn one_more_is_shown(
  before: [Amount],
  after: [Amount],
  discounts: [Amount],
  rulings: [Ruling],
  candidates: [Candidate],
  next: Int,
) {
  require 0 <= next < rulings.size, are_apart(rulings, candidates), before.size == after.size
  require are_shown(before, discounts, rulings, candidates, next)
  require every i in 0..before.size {
    before[i] == after[i]
      or (rulings[next].verdict is :applies and candidates[next].members.any(at => at == i))
  }

  require rulings[next].verdict is not :applies
    or candidates[next].has_parts(
      candidates[next].amounts_in(after),
      candidates[next].amounts_in(discounts),
    )
  claim are_shown(after, discounts, rulings, candidates, next + 1)

  prove every i in 0..next {
    rulings[i].verdict is not :applies
      or candidates[i].amounts_in(after) == candidates[i].amounts_in(before)
  }
}

proof fn parts_agree(
  rulings: [Ruling],
  candidates: [Candidate],
  products: [Valued],
  discounts: [Amount],
  parts: [Amount],
) {
  require rulings.map(ruling => ruling.bundle) == candidates.map(candidate => candidate.bundle)
  require candidates.all(candidate => candidate.is_placed_in(products))
  require discounts.size == products.size, are_charged(discounts, rulings, candidates, rulings.size)
  require are_shown(parts, discounts, rulings, candidates, rulings.size)
  claim are_floors_shown(rulings, products, discounts, parts)

  prove every candidate in candidates {
    names = candidate.bundle.products
    names.map(name => borne_by(name, products, parts)) == candidate.amounts_in(parts)
      and names.map(name => borne_by(name, products, discounts)) == candidate.amounts_in(discounts)
      and names.map(name => value_in(products, name))
        == candidate.stakes.map(stake => stake.weight.units)
      and names.map(name => room_in(products, name))
        == candidate.stakes.map(stake => stake.weight.units - stake.floor.units)
  }
}

// If a division with no floors passes none, what's really borne hides none.
proof fn parts_stand(candidate: Candidate, borne: [Int], plain: [Int]) {
  spec values = candidate.stakes.map(stake => stake.weight.units)
  spec rooms = candidate.stakes.map(stake => stake.weight.units - stake.floor.units)

  require are_borne_evenly(borne, candidate.stakes), are_in_proportion(plain, borne.sum(), values)

  claim (any i, room in rooms { plain[i] > room }) or candidate.has_parts(borne, borne)
}

proof fn placed_alike(one: [Valued], other: [Valued], first: Candidate, second: Candidate) {
  require are_alike(one, other), first.bundle == second.bundle
  require first.is_placed_in(one), second.is_placed_in(other)
  claim first == second
}

pub proof fn like_products_are_confined_alike(
  book: PriceBook,
  one: [Valued],
  other: [Valued],
  discount: Amount,
) {
  require are_alike(one, other)
  require confine(book, one, discount) returns _, confine(book, other, discount) returns _
  claim confine(book, one, discount) == confine(book, other, discount)

  filter_same(book.supported, bundle => is_within(bundle, one), bundle => is_within(bundle, other))
  (firsts, seconds) = (candidates_in(one, book.supported), candidates_in(other, book.supported))
  prove every i, first in firsts { first == seconds[i] } by {
    placed_alike(one, other, first, seconds[i])
  }
}
