// Decides which of the bundles in a deal apply.
import json { Json }
import ./bundles { Bundle }
import ./candidate { Candidate, are_in_deal, is_within, value_in }
import ./money { Amount, Percent, points_of }
import ./price_book { PriceBook }
import ./valuation { Valued }

part specs/verdict, proofs/verdict

pub type Verdict = applies | unusual_mix | overlaps

// The verdict on a bundle, and how much of the deal's discount it then bears.
pub data Ruling is Json { bundle: Bundle, verdict: Verdict, confined: Amount = 0 }

// How a bundle stands while the deal's bundles are being settled.
type Status =
  | unusual_mix  // It takes no part.
  | waiting      // Its turn comes once the stronger ones are settled.
  | beaten       // It overlaps a stronger one that applies, so it blocks no other.
  | blocked      // It's unbeaten, but overlaps an unbeaten one that's at least as strong.
  | applies

fn Status.is_unbeaten(self) -> Bool { self is :blocked | :applies }

table verdict_for(status: Status) -> Verdict {
  :unusual_mix                    => :unusual_mix
  :waiting or :beaten or :blocked => :overlaps
  :applies                        => :applies
}

// A product bears one bundle's discount at most, so bundles are settled from the strongest down.
pub fn verdicts_on(
  candidates: [Candidate],
  product_count: Size,
  mix_tolerance: Percent,
) -> List<Verdict> {
  proved require are_in_deal(candidates, product_count)

  claim result.size == candidates.size
  claim every at, verdict in result {
    verdict == verdict_among(candidates, result, at, mix_tolerance)
  }

  var statuses = candidates.map(candidate => {
    if candidate.has_usual_mix(mix_tolerance) { Status.waiting } else { Status.unusual_mix }
  })

  strengths = Set.of(candidates.map(candidate => candidate.strength())).keys().sorted()
  for done, strength in reverse strengths {
    invariant are_settled(strengths[done..], candidates, statuses, mix_tolerance)

    spec before = statuses
    statuses = settle(strength, candidates, statuses, product_count)
    proof one_more_is_settled(
      strengths[done + 1..],
      strength,
      candidates,
      before,
      statuses,
      mix_tolerance,
    )
    prove strengths[done..] == [strength] + strengths[done + 1..]
  }

  verdicts = statuses.map(status => verdict_for(status))
  proof all_are_settled(strengths, candidates, statuses, verdicts, mix_tolerance)
  verdicts
}

// Settles the bundles of one strength together, once all the stronger ones are settled. So in a tie
// each blocks the other, since the history doesn't choose between them.
fn settle(
  strength: Size,
  candidates: [Candidate],
  statuses: [Status],
  product_count: Size,
) -> List<Status> {
  proved require statuses.size == candidates.size and are_in_deal(candidates, product_count)

  claim is_turn_of(strength, candidates, statuses, result)

  // Those that aren't beaten count as blocked until they're found to have no rival.
  applied = count_by_product(candidates, statuses, product_count, status => status is :applies)
  so_far = List.filled_by(candidates.size, at => {
    if statuses[at] is not :waiting or candidates[at].strength() != strength { return statuses[at] }
    if overlaps_another(candidates[at], applied, is_counted: false) {
      Status.beaten
    } else {
      Status.blocked
    }
  })

  unbeaten = count_by_product(candidates, so_far, product_count, status => status.is_unbeaten())
  List.filled_by(candidates.size, at => {
    if statuses[at] is not :waiting or so_far[at] is not :blocked { return so_far[at] }
    if overlaps_another(candidates[at], unbeaten, is_counted: true) {
      Status.blocked
    } else {
      Status.applies
    }
  })
}

// Whether it shares a product with one of the other bundles that were counted. If it was counted
// too, then it makes up one of the count at each of its own products.
fn overlaps_another(candidate: Candidate, counts: [Int], is_counted: Bool) -> Bool {
  own = if is_counted { 1 } else { 0 }
  candidate.members.any(member => counts[member] > own)
}

// For each of the deal's products, how many of the bundles with a chosen status have it. A deal may
// have thousands of bundles, and these counts show their overlaps without comparing every pair.
fn count_by_product(
  candidates: [Candidate],
  statuses: [Status],
  product_count: Size,
  chooses: pure fn(Status) -> Bool,
) -> List<Int> {
  spec is_chosen = statuses.map(status => chooses(status))

  proved require statuses.size == candidates.size and are_in_deal(candidates, product_count)

  claim result.size == product_count
  claim every at, own in candidates {
    has_count_over(own, result, if is_chosen[at] { 1 } else { 0 })
      == is_touched(at, candidates, is_chosen)
  }

  var counts = List.filled(product_count, 0)
  for at, candidate in candidates {
    // The proof below turns these counts into overlaps.
    invariant counts.size == product_count
      and every product, count in counts { count == holders(product, at, candidates, is_chosen) }

    if not chooses(statuses[at]) { continue }
    spec before = counts
    for i, member in candidate.members {
      invariant counts.size == product_count and every product, count in counts {
        count == before[product] + if candidate.members[..i].has(product) { 1 } else { 0 }
      }

      counts[member] += 1
    }
  }

  proof counts_show_overlaps(counts, candidates, is_chosen)
  counts
}
