// Decides which of the bundles in a deal apply.
import json { Json }
import ./bundles { Bundle }
import ./candidate { Candidate, are_in_deal, is_within, value_in }
import ./money { Amount, Percent, points_of }
import ./price_book { PriceBook }
import ./valuation { Valued }

part specs/verdict, proofs/verdict

pub type Verdict = applies | unusual_mix | overlaps

// The verdict on a bundle, and how much of the deal's discount it then bears.
pub data Ruling is Json { bundle: Bundle, verdict: Verdict, confined: Amount = 0 }

// A product bears one bundle's discount at most, so bundles are settled from the strongest down.
// One that overlaps a stronger one that applies is beaten, and counts for nothing. Any other
// applies if no unbeaten one so far overlaps it. In a tie the history doesn't choose, and neither
// applies.
pub fn verdicts_on(
  candidates: [Candidate],
  product_count: Size,
  mix_tolerance: Percent,
) -> List<Verdict> {
  proved require are_in_deal(candidates, product_count)

  claim result.size == candidates.size
  claim every at, verdict in result {
    verdict == verdict_among(candidates, result, at, mix_tolerance)
  }

  is_usual = candidates.map(candidate => candidate.has_usual_mix(mix_tolerance))
  levels = Set.of(candidates.map(candidate => candidate.sales())).keys().sorted()
  var is_unbeaten = List.filled(candidates.size, false)
  var applies = List.filled(candidates.size, false)
  for done, sales in reverse levels {
    invariant are_settled(levels[done..], candidates, is_usual, is_unbeaten, applies)

    spec were_unbeaten = is_unbeaten
    spec applied = applies
    taken = count_by_product(candidates, applies, product_count)
    is_unbeaten = List.filled_by(candidates.size, at => {
      if candidates[at].sales() != sales { return is_unbeaten[at] }
      is_usual[at] and candidates[at].members.all(member => taken[member] == 0)
    })

    contested = count_by_product(candidates, is_unbeaten, product_count)
    applies = List.filled_by(candidates.size, at => {
      if candidates[at].sales() != sales { return applies[at] }
      is_unbeaten[at] and candidates[at].members.all(member => contested[member] == 1)
    })

    proof one_more_is_settled(
      levels[done + 1..],
      sales,
      candidates,
      is_usual,
      were_unbeaten,
      applied,
      is_unbeaten,
      applies,
    )
    prove levels[done..] == [sales] + levels[done + 1..]
  }

  verdicts = List.filled_by(candidates.size, at => {
    if not is_usual[at] { return Verdict.unusual_mix }
    if applies[at] { Verdict.applies } else { Verdict.overlaps }
  })

  proof all_are_settled(levels, candidates, is_usual, is_unbeaten, applies, verdicts, mix_tolerance)
  verdicts
}

// For each of the deal's products, how many of the chosen bundles have it.
fn count_by_product(candidates: [Candidate], is_chosen: [Bool], product_count: Size) -> List<Int> {
  proved require is_chosen.size == candidates.size and are_in_deal(candidates, product_count)

  claim every at, own in candidates {
    is_chosen[at] or has_counts(own, result, 0) == not is_touched(at, candidates, is_chosen)
  }

  claim every at, own in candidates {
    not is_chosen[at] or has_counts(own, result, 1) == not is_touched(at, candidates, is_chosen)
  }

  var counts = List.filled(product_count, 0)
  for at, candidate in candidates {
    // The proof below turns these counts into overlaps.
    invariant counts.size == product_count
      and every product, count in counts { count == holders(product, at, candidates, is_chosen) }

    if not is_chosen[at] { continue }
    spec before = counts
    for i, member in candidate.members {
      invariant counts.size == product_count and every product, count in counts {
        count == before[product] + if candidate.members[..i].has(product) { 1 } else { 0 }
      }

      counts[member] += 1
    }
  }

  proof counts_show_overlaps(counts, candidates, is_chosen)
  counts
}
