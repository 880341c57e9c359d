// The code works on positions and stakes, and its claims on names. These steps connect the two.
part of verdict

spec fn has_count_over(own: Candidate, counts: [Int], most: Int) -> Bool {
  own.members.any(at => (counts.get(at) else 0) > most)
}

// Whether it shares a product with a chosen candidate other than itself.
spec fn is_touched(at: Int, candidates: [Candidate], is_chosen: [Bool]) -> Bool {
  own = candidates.get(at) else return false
  any i, other in candidates { i != at and is_chosen.get(i) == true and own.touches(other) }
}

spec fn holds(i: Int, product: Int, candidates: [Candidate], is_chosen: [Bool]) -> Bool {
  is_chosen.get(i) == true
    and candidates.get(i) is some(own)
    and own.members.any(at => at == product)
}

// How many of the first `count` candidates are chosen, and have the product.
spec fn holders(product: Int, count: Int, candidates: [Candidate], is_chosen: [Bool]) -> Int {
  claim result >= 0
  claim (result > 0) == any i in 0..count { holds(i, product, candidates, is_chosen) }
  claim (result > 1) == any j in 0..count {
    holds(j, product, candidates, is_chosen)
      and any i in 0..j { holds(i, product, candidates, is_chosen) }
  }

  if count <= 0 { return 0 }
  holders(product, count - 1, candidates, is_chosen)
    + if holds(count - 1, product, candidates, is_chosen) { 1 } else { 0 }
}

proof fn counts_show_overlaps(counts: [Int], candidates: [Candidate], is_chosen: [Bool]) {
  require is_chosen.size == candidates.size, are_in_deal(candidates, counts.size)
  require every product, count in counts {
    count == holders(product, candidates.size, candidates, is_chosen)
  }

  claim every at, own in candidates {
    has_count_over(own, counts, if is_chosen[at] { 1 } else { 0 })
      == is_touched(at, candidates, is_chosen)
  }
}

spec fn is_beaten_among(own: Candidate, candidates: [Candidate], applies: [Bool]) -> Bool {
  any i, other in candidates {
    applies.get(i) == true and other.strength() > own.strength() and own.touches(other)
  }
}

spec fn has_rival(at: Int, candidates: [Candidate], is_unbeaten: [Bool]) -> Bool {
  own = candidates.get(at) else return false
  any i, other in candidates {
    i != at
      and is_unbeaten.get(i) == true
      and other.strength() >= own.strength()
      and own.touches(other)
  }
}

spec fn which_apply(statuses: [Status]) -> [Bool] { statuses.map(status => status is :applies) }

spec fn which_are_unbeaten(statuses: [Status]) -> [Bool] {
  statuses.map(status => status is :blocked | :applies)
}

// Whether the rule has been followed for just the candidates that have one of these strengths.
spec fn are_settled(
  strengths: [Size],
  candidates: [Candidate],
  statuses: [Status],
  tolerance: Percent,
) -> Bool {
  statuses.size == candidates.size and every at, own in candidates {
    statuses[at]
      == if not own.is_usual(tolerance) {
        Status.unusual_mix
      } else if not strengths.has(own.strength()) {
        Status.waiting
      } else if is_beaten_among(own, candidates, which_apply(statuses)) {
        Status.beaten
      } else if has_rival(at, candidates, which_are_unbeaten(statuses)) {
        Status.blocked
      } else {
        Status.applies
      }
  }
}

// Whether the candidates of this strength were settled by what they touch, and no others changed.
spec fn is_turn_of(
  strength: Size,
  candidates: [Candidate],
  before: [Status],
  after: [Status],
) -> Bool {
  before.size == candidates.size and after.size == candidates.size and every at, own in candidates {
    after[at]
      == if before[at] is not :waiting or own.strength() != strength {
        before[at]
      } else if is_touched(at, candidates, which_apply(before)) {
        Status.beaten
      } else if is_touched(at, candidates, which_are_unbeaten(after)) {
        Status.blocked
      } else {
        Status.applies
      }
  }
}

proof fn one_more_is_settled(
  stronger: [Size],
  strength: Size,
  candidates: [Candidate],
  before: [Status],
  after: [Status],
  tolerance: Percent,
) {
  require stronger.all(each => each > strength),
    are_settled(stronger, candidates, before, tolerance)
  require is_turn_of(strength, candidates, before, after)
  claim are_settled([strength] + stronger, candidates, after, tolerance)

  // All that applied so far is stronger, so to touch one is to be beaten. All that's unbeaten so
  // far is at least as strong, so to touch one is to have a rival.
  prove every at, own in candidates {
    own.strength() != strength
      or (is_beaten_among(own, candidates, which_apply(before))
          == is_touched(at, candidates, which_apply(before))
        and has_rival(at, candidates, which_are_unbeaten(after))
          == is_touched(at, candidates, which_are_unbeaten(after)))
  }
}

pub spec fn verdict_among(
  candidates: [Candidate],
  verdicts: [Verdict],
  at: Int,
  tolerance: Percent,
) -> Verdict {
  require 0 <= at < candidates.size

  applies = verdicts.map(verdict => verdict is :applies)
  is_unbeaten =
    candidates.map(own => own.is_usual(tolerance) and not is_beaten_among(own, candidates, applies))
  if not candidates[at].is_usual(tolerance) { return :unusual_mix }
  if is_unbeaten[at] and not has_rival(at, candidates, is_unbeaten) { :applies } else { :overlaps }
}

proof fn all_are_settled(
  strengths: [Size],
  candidates: [Candidate],
  statuses: [Status],
  verdicts: [Verdict],
  tolerance: Percent,
) {
  require are_settled(strengths, candidates, statuses, tolerance)
  require candidates.all(own => strengths.has(own.strength()))
  require verdicts == statuses.map(status => verdict_for(status))
  claim every at, verdict in verdicts {
    verdict == verdict_among(candidates, verdicts, at, tolerance)
  }
}

proof fn overlaps_agree(candidates: [Candidate], products: [Valued]) {
  require candidates.all(candidate => candidate.is_placed_in(products))
  claim every one in candidates {
    every other in candidates { one.touches(other) == overlap(one.bundle, other.bundle) }
  }
}

pub proof fn verdicts_agree(
  rulings: [Ruling],
  verdicts: [Verdict],
  candidates: [Candidate],
  products: [Valued],
  tolerance: Percent,
) {
  require rulings.map(ruling => ruling.bundle) == candidates.map(candidate => candidate.bundle)
  require rulings.map(ruling => ruling.verdict) == verdicts
  require candidates.all(candidate => candidate.is_placed_in(products))
  require every at, verdict in verdicts {
    verdict == verdict_among(candidates, verdicts, at, tolerance)
  }

  claim every at, ruling in rulings {
    ruling.verdict == verdict_on(ruling.bundle, at, rulings, products, tolerance)
  }

  overlaps_agree(candidates, products)
  prove every own in candidates {
    own.is_usual(tolerance) == is_in_usual_mix(own.bundle, products, tolerance)
  }

  prove every own in candidates {
    is_beaten_among(own, candidates, verdicts.map(verdict => verdict is :applies))
      == is_beaten(own.bundle, rulings)
  }
}

// Whether no product is in two bundles that apply.
pub spec fn are_apart(rulings: [Ruling], candidates: [Candidate]) -> Bool {
  rulings.size == candidates.size and every j, later in candidates {
    every i in 0..j {
      rulings[i].verdict is not :applies
        or rulings[j].verdict is not :applies
        or candidates[i].members.all(at => not later.members.has(at))
    }
  }
}

pub proof fn applied_are_apart(
  rulings: [Ruling],
  verdicts: [Verdict],
  candidates: [Candidate],
  tolerance: Percent,
) {
  require rulings.size == candidates.size, rulings.map(ruling => ruling.verdict) == verdicts
  require every at, verdict in verdicts {
    verdict == verdict_among(candidates, verdicts, at, tolerance)
  }

  claim are_apart(rulings, candidates)
}

pub proof fn none_is_borne_twice(rulings: [Ruling], candidates: [Candidate], products: [Valued]) {
  require rulings.map(ruling => ruling.bundle) == candidates.map(candidate => candidate.bundle)
  require candidates.all(candidate => candidate.is_placed_in(products)),
    are_apart(rulings, candidates)
  require rulings.all(ruling => ruling.confined == 0 or ruling.verdict is :applies)
  claim are_borne_once(rulings)
}
