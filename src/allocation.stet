// Divides a deal's price among its products, or flags the deal for review.
import ./confinement {
  are_borne, are_divided_by_value, are_even, are_floors_shown, are_rationed, confine, is_bundled,
}
import ./contract { Deal }
import ./money { Amount, Money }
import ./price_book { PriceBook }
import ./review { Review, can_be_allocated, like_deals_are_flagged_alike, screen }
import ./spread { Stake, weights }
import ./valuation { Valued, are_alike, floor_of, is_valuation }
import ./verdict { Ruling, are_borne_once, are_right, has_token }

part proofs/allocation

pub type Outcome = allocated(Allocation) | needs_review(Review)

pub data Allocation { shares: List<Share>, bundles: List<Ruling> }

pub data Share {
  valued: Valued,
  bundle_discount: Amount,  // Its part of its bundle's discount, before floors move any of that.
  borne: Amount,            // What it bears of that discount once they have.
  before_floors: Money,     // What its revenue would be if the spread ignored floors.
  revenue: Money,
}

pub fn Share.is_raised(self) -> Bool { @before_floors < @valued.floor }

spec fn floors_of(products: [Valued]) -> Int { products.sum(valued => valued.floor.units) }

spec fn value_of(products: [Valued]) -> Int {
  products.sum(valued => valued.standalone.median.units)
}

spec fn is_fairly_confined(
  allocation: Allocation,
  book: PriceBook,
  price: Amount,
  products: [Valued],
) -> Bool {
  deal_discount = max(value_of(products) - price.units, 0)
  borne = allocation.shares.map(share => share.borne)
  parts = allocation.shares.map(share => share.bundle_discount)
  total_borne = allocation.shares.sum(share => share.borne.units)
  are_right(allocation.bundles, book, products)
    and are_borne_once(allocation.bundles)
    and are_rationed(allocation.bundles, products, deal_discount)
    and are_even(allocation.bundles, products)
    and are_borne(allocation.bundles, products, borne)
    and are_divided_by_value(allocation.bundles, products, borne)
    and are_floors_shown(allocation.bundles, products, borne, parts)
    and total_borne == allocation.bundles.sum(ruling => ruling.confined.units)
    and total_borne <= deal_discount
    and every share in allocation.shares {
      share.borne == 0 or is_bundled(book, products, share.valued.product)
    }
}

// What it's worth after its bundle's discount.
pub spec fn Share.worth(self) -> Int { @valued.standalone.median.units - @borne.units }

// Whether only a floor or a cent of rounding gets one product a better rate than another.
spec fn is_in_proportion(shares: [Share]) -> Bool {
  every one in shares {
    every other in shares {
      (one.before_floors.units - 1) * other.worth() <= (other.before_floors.units + 1) * one.worth()
        and (one.revenue == one.valued.floor
          or (one.revenue.units - 1) * other.worth() <= (other.revenue.units + 1) * one.worth())
    }
  }
}

// Whether floors lift it to just its own, or else gain it an odd cent at most.
pub spec fn Share.gains_only_its_floor(self) -> Bool {
  if @before_floors < @valued.floor { return @revenue == @valued.floor }
  @revenue.units <= @before_floors.units + 1
}

// Whether they're the same, apart from subscriptions' quantities.
pub spec fn Outcome.is_like(self, other: Outcome) -> Bool {
  match self {
    :allocated(allocation) => other is :allocated(like)
      and allocation.bundles == like.bundles
      and are_shared_alike(allocation.shares, like.shares)
    :needs_review(review) => other is :needs_review(like) and review.is_like(like)
  }
}

pub spec fn are_shared_alike(one: [Share], other: [Share]) -> Bool {
  one.size == other.size and every i, share in one {
    share.valued.is_like(other[i].valued) and share == Share { ..other[i], valued: share.valued }
  }
}

pub fn allocate(book: PriceBook, deal: Deal) -> Outcome {
  // The revenues add up to the price, to the cent.
  claim if result is :allocated(allocation) {
    allocation.shares.sum(share => share.revenue.units) == deal.price.units
  }

  // No revenue is negative or below its floor, and no team is left owing a third party.
  claim if result is :allocated(allocation) {
    every share in allocation.shares {
      share.revenue >= 0
        and share.revenue.units >= floor_of(book, deal, share.valued.product)
        and share.revenue.units >= deal.cost_of(share.valued.product)
    }
  }

  // Each product in the deal gets one share, and nothing else gets any.
  claim if result is :allocated(allocation) {
    allocation.shares.map(share => share.valued.product) == deal.products()
  }

  // Each has the quantity, cost, value, floor and team that the deal and the book give it.
  claim if result is :allocated(allocation) {
    is_valuation(allocation.shares.map(share => share.valued), book, deal)
  }

  // A deal is allocated exactly when it can be valued, has no tiny price, gives months only for
  // subscriptions, and covers its floors.
  claim (result is :allocated(_)) == can_be_allocated(book, deal)
  claim if result is :needs_review(review) { review.is_true_of(book, deal) }

  // Only a product in a supported bundle bears a bundle's discount. No bundle bears more than its
  // usual one, and together they bear no more than the deal's.
  claim if result is :allocated(allocation) {
    is_fairly_confined(allocation, book, deal.price, allocation.shares.map(share => share.valued))
  }

  // No team can move a discount onto another by adding a token quantity, whatever the policy says.
  claim if result is :allocated(allocation) {
    products = allocation.shares.map(share => share.valued)
    allocation.bundles.all(ruling => ruling.confined == 0 or not has_token(ruling.bundle, products))
  }

  // The rest of the discount is spread by what each product is then worth.
  claim if result is :allocated(allocation) {
    is_in_proportion(allocation.shares)
      and allocation.shares.sum(share => share.before_floors.units) == deal.price.units
  }

  claim if result is :allocated(allocation) {
    allocation.shares.all(share => share.gains_only_its_floor())
  }

  products = screen(book, deal) catch review { return :needs_review(review) }
  proof valuation.totals_are_right(products, book, deal)
  :allocated(divide(book, deal.price, products))
}

fn divide(book: PriceBook, price: Amount, products: [Valued]) -> Allocation {
  proved require not products.is_empty() and floors_of(products) <= price.units

  claim is_division(result.shares, price, products)
  claim is_fairly_confined(result, book, price, products)

  value = products.sum(valued => valued.standalone.median)
  confined = confine(book, products, max(value - price, 0))
  Allocation {
    shares: spread_rest(price, products, confined.borne, confined.parts),
    bundles: confined.rulings,
  }
}

spec fn is_division(shares: [Share], price: Amount, products: [Valued]) -> Bool {
  shares.map(share => share.valued) == products
    and shares.sum(share => share.revenue.units) == price.units
    and shares.sum(share => share.before_floors.units) == price.units
    and is_in_proportion(shares)
    and every share in shares {
      share.revenue >= share.valued.floor and share.gains_only_its_floor()
    }
}

// Spreads the price by what each product is worth after its bundle's discount.
fn spread_rest(price: Amount, products: [Valued], borne: [Amount], parts: [Amount]) -> List<Share> {
  proved require borne.size == products.size and parts.size == products.size
  proved require floors_of(products) <= price.units
  proved require price == 0 or borne.sum(discount => discount.units) < value_of(products)

  claim is_division(result, price, products)
  claim result.map(share => share.borne) == borne
  claim result.map(share => share.bundle_discount) == parts

  stakes = stakes_after(borne, products)
  revenues = spread.spread(price, stakes)
  before_floors = spread.spread(price, stakes.map(stake => Stake { ..stake, floor: 0 }))
  prove weights(stakes.map(stake => Stake { ..stake, floor: 0 })) == weights(stakes)
  prove every i, revenue in revenues {
    revenue == stakes[i].floor or revenue.units <= before_floors[i].units + 1
  }

  List.filled_by(products.size, i => Share {
    valued: products[i],
    bundle_discount: parts[i],
    borne: borne[i],
    before_floors: before_floors[i],
    revenue: revenues[i],
  })
}

fn stakes_after(borne: [Amount], products: [Valued]) -> List<Stake> {
  List.filled_by(products.size, i => Stake {
    weight: products[i].standalone.median - borne[i],
    floor: products[i].floor,
  })
}
