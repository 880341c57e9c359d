// Finds the supported bundles that are wholly in a deal. Each is a candidate to bear its discount.
import ./bundles { Bundle }
import ./money { Percent }
import ./policy { Name }
import ./spread { Stake }
import ./valuation { Valued, are_alike }

// A supported bundle, with each of its products' position in the deal and stake in the bundle.
pub type Candidate {
  pub readonly bundle: Bundle,
  pub readonly members: List<Size>,
  pub readonly stakes: List<Stake>,
} where members.size == stakes.size
  claim @stakes.all(stake => stake.floor <= stake.weight)

pub fn candidates_in(products: [Valued], supported: [Bundle]) -> List<Candidate> {
  claim result.map(candidate => candidate.bundle)
    == supported.filter(bundle => is_within(bundle, products))
  claim result.all(candidate => candidate.is_placed_in(products))

  supported.filter_map(bundle => candidate_in(products, bundle))
}

fn candidate_in(products: [Valued], bundle: Bundle) -> Candidate? {
  claim (result is not none) == is_within(bundle, products)
  claim if result is some(candidate) {
    candidate.bundle == bundle and candidate.is_placed_in(products)
  }

  var members = List<Size>()
  for done, name in bundle.products {
    invariant members.size == done and every i, at in members {
      products.find_where(valued => valued.product == bundle.products[i]) == at
    }

    members.push(try products.find_where(valued => valued.product == name))
  }

  Candidate { bundle, members, stakes: members.map(at => stake_in_bundle(products[at])) }
}

// A floor that's above a product's value is the whole deal's to pay for, and not just its bundle's.
fn stake_in_bundle(valued: Valued) -> Stake {
  Stake { weight: valued.standalone.median, floor: min(valued.floor, valued.standalone.median) }
}

// Of two bundles that overlap, the stronger is the one with more agreeing sales.
pub fn Candidate.strength(self) -> Size { @bundle.agreeing_sales }

pub fn Candidate.has_usual_mix(self, tolerance: Percent) -> Bool {
  claim result == @is_usual(tolerance)

  @bundle.has_usual_mix(@stakes.map(stake => stake.weight), tolerance)
}

// The rest of this file is for the claims, which go by names where the code goes by positions.

pub spec fn is_within(bundle: Bundle, products: [Valued]) -> Bool {
  every name in bundle.products {
    any valued in products { valued.product == name }
  }
}

pub spec fn value_in(products: [Valued], name: Name) -> Int {
  at = products.find_where(valued => valued.product == name) else return 0
  products[at].standalone.median.units
}

pub spec fn room_in(products: [Valued], name: Name) -> Int {
  at = products.find_where(valued => valued.product == name) else return 0
  max(products[at].standalone.median.units - products[at].floor.units, 0)
}

pub spec fn Candidate.is_placed_in(self, products: [Valued]) -> Bool {
  @members.size == @bundle.products.size and every i, name in @bundle.products {
    products.find_where(valued => valued.product == name) == @members[i]
      and @stakes[i].weight.units == value_in(products, name)
      and @stakes[i].weight.units - @stakes[i].floor.units == room_in(products, name)
  }
}

pub spec fn Candidate.is_usual(self, tolerance: Percent) -> Bool {
  @bundle.admits(@stakes.map(stake => stake.weight.units), tolerance)
}

pub spec fn Candidate.touches(self, other: Candidate) -> Bool {
  @members.any(at => other.members.has(at))
}

pub spec fn are_in_deal(candidates: [Candidate], product_count: Int) -> Bool {
  every candidate in candidates {
    candidate.members.all_distinct(at => at) and candidate.members.all(at => at < product_count)
  }
}

pub proof fn members_are_distinct(candidates: [Candidate], products: [Valued]) {
  require candidates.all(
    candidate => candidate.is_placed_in(products) and candidate.bundle.is_well_formed()
  )
  claim are_in_deal(candidates, products.size)
}

pub proof fn placed_alike(one: [Valued], other: [Valued], first: Candidate, second: Candidate) {
  require are_alike(one, other), first.bundle == second.bundle
  require first.is_placed_in(one), second.is_placed_in(other)
  claim first == second
}
