// Decides how much of a deal's discount belongs to the bundles in it.
import json { Json }
import ./bundles { Bundle }
import ./money { Amount, Money, Percent }
import ./policy { Name }
import ./price_book { PriceBook }
import ./spread { Stake, floors, weights }
import ./valuation { Valued }

pub data Confinement {
  discounts: List<Amount>,  // What each of the deal's products bears.
  rulings: List<Ruling>,    // There's one for each supported bundle that's wholly in the deal.
}

pub data Ruling is Json { bundle: Bundle, verdict: Verdict, confined: Amount = 0 }
pub type Verdict = applies | unusual_mix | overlaps

// A supported bundle, with each of its products' position in the deal and stake in the bundle.
type Candidate { bundle: Bundle, members: List<Size>, stakes: List<Stake> }
  where members.size == stakes.size

// Whether the history supports a bundle of this product with others that are all in the deal.
pub spec fn is_bundled(book: PriceBook, products: [Valued], product: Name) -> Bool {
  any bundle in book.supported {
    bundle.is_supported and bundle.products.has(product) and is_within(bundle, products)
  }
}

spec fn is_within(bundle: Bundle, products: [Valued]) -> Bool {
  every name in bundle.products {
    any valued in products { valued.product == name }
  }
}

// Each bundle that applies takes its usual discount. If the deal's is less than that, the bundles
// divide the deal's in proportion to their usual ones.
pub fn confine(book: PriceBook, products: [Valued], deal_discount: Amount) -> Confinement {
  claim result.discounts.size == products.size
  claim result.discounts.sum(discount => discount.units) <= deal_discount.units
  claim every i, discount in result.discounts {
    discount == 0 or is_bundled(book, products, products[i].product)
  }

  candidates = book.supported.filter_map(bundle => candidate_in(products, bundle))
  verdicts = verdicts_on(candidates, products.size, book.policy.bundles.mix_tolerance)
  wanted: List<Amount> = List.filled_by(candidates.size, at => {
    if verdicts[at] is :applies { candidates[at].usual_discount() } else { 0 }
  })

  granted = ration(deal_discount, wanted)
  var discounts: List<Amount> = List.filled(products.size, 0), rulings = List<Ruling>()
  for at, candidate in candidates {
    invariant discounts.sum(discount => discount.units) == granted[..at].sum(amount => amount.units)

    rulings.push(Ruling { bundle: candidate.bundle, verdict: verdicts[at], confined: granted[at] })
    if granted[at] > 0 { charge(edit discounts, candidate, granted[at]) }
  }

  Confinement { discounts, rulings }
}

fn candidate_in(products: [Valued], bundle: Bundle) -> Candidate? {
  claim if result is some(candidate) {
    is_within(bundle, products) and every at in candidate.members {
      at < products.size and bundle.products.has(products[at].product)
    }
  }

  var members = List<Size>()
  for name in bundle.products {
    members.push(try products.find_where(valued => valued.product == name))
  }

  Candidate { bundle, members, stakes: members.map(at => stake_in_bundle(products[at])) }
}

// A product bears one bundle's discount at most. So a bundle applies only if it has more agreeing
// sales than each one that it overlaps. In a tie the history doesn't choose, and neither applies.
fn verdicts_on(
  candidates: [Candidate],
  product_count: Size,
  mix_tolerance: Percent,
) -> List<Verdict> {
  var evidence = List.filled(product_count, List<Size>())
  for candidate in candidates {
    if not candidate.has_usual_mix(mix_tolerance) { continue }
    for at in candidate.members { evidence[at].push(candidate.bundle.agreeing_sales) }
  }

  candidates.map(candidate => {
    if not candidate.has_usual_mix(mix_tolerance) { return Verdict.unusual_mix }
    own = candidate.bundle.agreeing_sales
    is_strongest = candidate.members.all(at => evidence[at].count(sales => sales >= own) == 1)
    if is_strongest { Verdict.applies } else { Verdict.overlaps }
  })
}

fn Candidate.has_usual_mix(self, tolerance: Percent) -> Bool {
  @bundle.has_usual_mix(@stakes.map(stake => stake.weight), tolerance)
}

// A floor that's above a product's value is the whole deal's to pay for, and not just its bundle's.
fn stake_in_bundle(valued: Valued) -> Stake {
  Stake { weight: valued.standalone.median, floor: min(valued.floor, valued.standalone.median) }
}

// The bundle's usual discount on these quantities, or as much of it as its floors leave room for.
fn Candidate.usual_discount(self) -> Amount {
  claim result.units <= weights(@stakes) - floors(@stakes)

  value = @stakes.sum(stake => stake.weight)
  room = value - @stakes.sum(stake => stake.floor)
  min(money.percent_of(value, @bundle.usual_discount, :half_even), room)
}

fn ration(available: Amount, wanted: [Amount]) -> List<Money> {
  claim result.size == wanted.size
  claim result.sum(amount => amount.units) <= available.units
  claim every i in 0..wanted.size { 0 <= result[i] <= wanted[i] }

  if wanted.sum() <= available { return wanted.map(amount => Money(amount)) }
  available.split_by_weights(wanted.map(amount => amount.units)) else panic("something is wanted")
}

// Divides a bundle's discount among its products.
fn charge(edit discounts: [Amount], candidate: Candidate, discount: Amount) {
  proved require discount.units <= weights(candidate.stakes) - floors(candidate.stakes)

  claim total(discounts) == total(old discounts) + discount.units
  claim every i in 0..discounts.size {
    discounts[i] == (old discounts)[i] or candidate.members.has(i)
  }

  stakes = candidate.stakes
  kept = spread.spread(stakes.sum(stake => stake.weight) - discount, stakes)
  for i, at in candidate.members {
    invariant total(discounts)
      == total(old discounts) + weights(stakes[..i]) - kept[..i].sum(share => share.units)

    discounts[at] += stakes[i].weight - kept[i]
  }
}

spec fn total(discounts: [Amount]) -> Int { discounts.sum(discount => discount.units) }
