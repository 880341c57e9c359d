// The code works on positions and stakes, and its claims on names. These steps connect the two.
part of confinement

spec fn usual_of(candidate: Candidate, verdict: Verdict) -> Int {
  if verdict is :applies {
    part_of(weights(candidate.stakes), candidate.bundle.usual_discount)
  } else {
    0
  }
}

spec fn limit_of(candidate: Candidate, verdict: Verdict) -> Int {
  if verdict is not :applies { return 0 }
  min(usual_of(candidate, verdict), weights(candidate.stakes) - floors(candidate.stakes))
}

spec fn are_even_among(rulings: [Ruling], candidates: [Candidate]) -> Bool {
  rulings.size == candidates.size and every i, one in rulings {
    every j, other in rulings {
      one.confined.units == limit_of(candidates[i], one.verdict)
        or (other.confined.units - 1) * usual_of(candidates[i], one.verdict)
          <= (one.confined.units + 1) * usual_of(candidates[j], other.verdict)
    }
  }
}

spec fn limits_of(candidates: [Candidate], verdicts: [Verdict]) -> [Int] {
  require verdicts.size == candidates.size

  range_list(0, candidates.size).map(at => limit_of(candidates[at], verdicts[at]))
}

proof fn limits_agree(rulings: [Ruling], candidates: [Candidate], products: [Valued]) {
  require rulings.map(ruling => ruling.bundle) == candidates.map(candidate => candidate.bundle)
  require candidates.all(candidate => candidate.is_placed_in(products))
  claim every at, ruling in rulings {
    limit_in_deal(ruling, products) == limit_of(candidates[at], ruling.verdict)
      and usual_in_deal(ruling, products) == usual_of(candidates[at], ruling.verdict)
  }
}

spec fn total_at(members: [Size], borne: [Amount]) -> Int {
  members.sum(at => borne.get(at)?.units else 0)
}

// Whether the discounts are those of just the first `count` rulings.
spec fn are_charged(
  borne: [Amount],
  rulings: [Ruling],
  candidates: [Candidate],
  count: Int,
) -> Bool {
  count <= rulings.size
    and rulings.size == candidates.size
    and (every i in 0..count {
      rulings[i].verdict is not :applies
        or total_at(candidates[i].members, borne) == rulings[i].confined.units
    })
    and every at, discount in borne {
      discount == 0 or any i in 0..count {
        rulings[i].verdict is :applies and candidates[i].members.any(member => member == at)
      }
    }
}

proof fn change_is_the_members(before: [Amount], after: [Amount], members: [Size]) {
  require before.size == after.size, members.all_distinct(at => at)
  require every i in 0..before.size { before[i] == after[i] or members.any(at => at == i) }
  decreases members.size
  claim total_at(members, after) - total_at(members, before) == total(after) - total(before)

  last = members.last() else return
  others = members[..members.size - 1]
  undone = if last < after.size { after.with_item_at(last, before[last]) } else { after }
  change_is_the_members(before, undone, others)
}

proof fn one_more_is_charged(
  before: [Amount],
  after: [Amount],
  rulings: [Ruling],
  candidates: [Candidate],
  next: Int,
) {
  require 0 <= next < rulings.size, are_apart(rulings, candidates)
  require are_charged(before, rulings, candidates, next)
  require candidates[next].members.all_distinct(at => at)
  require before.size == after.size, total(after) == total(before) + rulings[next].confined.units
  require every i in 0..before.size {
    before[i] == after[i]
      or (rulings[next].verdict is :applies and candidates[next].members.any(at => at == i))
  }

  claim are_charged(after, rulings, candidates, next + 1)

  change_is_the_members(before, after, candidates[next].members)
}

proof fn charges_agree(
  rulings: [Ruling],
  candidates: [Candidate],
  products: [Valued],
  borne: [Amount],
) {
  require rulings.map(ruling => ruling.bundle) == candidates.map(candidate => candidate.bundle)
  require candidates.all(candidate => candidate.is_placed_in(products))
  require borne.size == products.size, are_charged(borne, rulings, candidates, rulings.size)
  claim are_borne(rulings, products, borne)

  prove every candidate in candidates {
    candidate.bundle.products.sum(name => borne_by(name, products, borne))
      == total_at(candidate.members, borne)
  }
}

spec fn borne_at(at: Size, amounts: [Amount]) -> Int { amounts.get(at)?.units else 0 }

spec fn bears_nothing(candidate: Candidate, borne: [Amount]) -> Bool {
  candidate.members.all(at => borne_at(at, borne) == 0)
}

spec fn is_divided(candidate: Candidate, borne: [Amount]) -> Bool {
  are_borne_evenly(candidate.members.map(at => borne_at(at, borne)), candidate.stakes)
}

spec fn are_divided(
  borne: [Amount],
  rulings: [Ruling],
  candidates: [Candidate],
  count: Int,
) -> Bool {
  count <= rulings.size and rulings.size == candidates.size and every i in 0..count {
    rulings[i].verdict is not :applies or is_divided(candidates[i], borne)
  }
}

proof fn one_more_is_divided(
  before: [Amount],
  after: [Amount],
  rulings: [Ruling],
  candidates: [Candidate],
  next: Int,
) {
  require 0 <= next < rulings.size, are_apart(rulings, candidates), before.size == after.size
  require are_charged(before, rulings, candidates, next),
    are_divided(before, rulings, candidates, next)
  require every i in 0..before.size {
    before[i] == after[i]
      or (rulings[next].verdict is :applies and candidates[next].members.any(at => at == i))
  }

  require before == after
    or not bears_nothing(candidates[next], before)
    or is_divided(candidates[next], after)
  claim are_divided(after, rulings, candidates, next + 1)

  prove if rulings[next].verdict is :applies { bears_nothing(candidates[next], before) }
}

proof fn divisions_agree(
  rulings: [Ruling],
  candidates: [Candidate],
  products: [Valued],
  borne: [Amount],
) {
  require rulings.map(ruling => ruling.bundle) == candidates.map(candidate => candidate.bundle)
  require candidates.all(candidate => candidate.is_placed_in(products))
  require are_divided(borne, rulings, candidates, rulings.size)
  claim are_divided_by_value(rulings, products, borne)

  prove every candidate in candidates {
    not is_divided(candidate, borne)
      or is_divided_by_value(candidate.bundle.products, products, borne)
  }
}

spec fn amounts_of(candidate: Candidate, amounts: [Amount]) -> [Int] {
  candidate.members.map(at => borne_at(at, amounts))
}

spec fn has_parts(candidate: Candidate, parts: [Int], borne: [Int]) -> Bool {
  are_parts_of(
    parts,
    borne,
    candidate.stakes.map(stake => stake.weight.units),
    candidate.stakes.map(stake => stake.weight.units - stake.floor.units),
  )
}

// Whether the parts show the floors of just the first `count` rulings.
spec fn are_shown(
  parts: [Amount],
  borne: [Amount],
  rulings: [Ruling],
  candidates: [Candidate],
  count: Int,
) -> Bool {
  count <= rulings.size
    and rulings.size == candidates.size
    and parts.size == borne.size
    and (every i in 0..count {
      rulings[i].verdict is not :applies
        or has_parts(
          candidates[i],
          amounts_of(candidates[i], parts),
          amounts_of(candidates[i], borne),
        )
    })
    and every at, part in parts {
      part == borne[at] or any i in 0..count {
        rulings[i].verdict is :applies and candidates[i].members.any(member => member == at)
      }
    }
}

proof fn one_more_is_shown(
  before: [Amount],
  after: [Amount],
  borne: [Amount],
  rulings: [Ruling],
  candidates: [Candidate],
  next: Int,
) {
  require 0 <= next < rulings.size, are_apart(rulings, candidates), before.size == after.size
  require are_shown(before, borne, rulings, candidates, next)
  require every i in 0..before.size {
    before[i] == after[i]
      or (rulings[next].verdict is :applies and candidates[next].members.any(at => at == i))
  }

  require rulings[next].verdict is not :applies
    or has_parts(
      candidates[next],
      amounts_of(candidates[next], after),
      amounts_of(candidates[next], borne),
    )
  claim are_shown(after, borne, rulings, candidates, next + 1)

  prove every i in 0..next {
    rulings[i].verdict is not :applies
      or amounts_of(candidates[i], after) == amounts_of(candidates[i], before)
  }
}

proof fn parts_agree(
  rulings: [Ruling],
  candidates: [Candidate],
  products: [Valued],
  borne: [Amount],
  parts: [Amount],
) {
  require rulings.map(ruling => ruling.bundle) == candidates.map(candidate => candidate.bundle)
  require candidates.all(candidate => candidate.is_placed_in(products))
  require borne.size == products.size, are_charged(borne, rulings, candidates, rulings.size)
  require are_shown(parts, borne, rulings, candidates, rulings.size)
  claim are_floors_shown(rulings, products, borne, parts)

  prove every candidate in candidates {
    names = candidate.bundle.products
    names.map(name => borne_by(name, products, parts)) == amounts_of(candidate, parts)
      and names.map(name => borne_by(name, products, borne)) == amounts_of(candidate, borne)
      and names.map(name => value_in(products, name))
        == candidate.stakes.map(stake => stake.weight.units)
      and names.map(name => room_in(products, name))
        == candidate.stakes.map(stake => stake.weight.units - stake.floor.units)
  }
}

// If a division with no floors passes none, what's really borne hides none.
proof fn parts_stand(candidate: Candidate, borne: [Int], plain: [Int]) {
  spec values = candidate.stakes.map(stake => stake.weight.units)
  spec rooms = candidate.stakes.map(stake => stake.weight.units - stake.floor.units)

  require are_borne_evenly(borne, candidate.stakes), are_in_proportion(plain, borne.sum(), values)

  claim (any i, room in rooms { plain[i] > room }) or has_parts(candidate, borne, borne)
}

pub proof fn like_products_are_confined_alike(
  book: PriceBook,
  one: [Valued],
  other: [Valued],
  discount: Amount,
) {
  require are_alike(one, other)
  require confine(book, one, discount) returns _, confine(book, other, discount) returns _
  claim confine(book, one, discount) == confine(book, other, discount)

  filter_same(book.supported, bundle => is_within(bundle, one), bundle => is_within(bundle, other))
  (firsts, seconds) = (candidates_in(one, book.supported), candidates_in(other, book.supported))
  prove every i, first in firsts { first == seconds[i] } by {
    placed_alike(one, other, first, seconds[i])
  }
}
