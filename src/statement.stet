// The library's answer for a contract: each product's revenue, and why that differs from the quote.
// The quote comes back only here, after the allocation has been made without it.
import format
import json { Json }
import ./allocation { Outcome, Share, allocate, like_deals_are_allocated_alike }
import ./confinement { are_floors_shown, borne_by }
import ./contract { Contract, Line, deals_are_alike }
import ./money { Amount, Money }
import ./policy { Name }
import ./price_book { PriceBook }
import ./ranges { ValueRange }
import ./review { Review }
import ./valuation { Valued }
import ./verdict { Ruling }

part proofs/statement

pub data Statement is Json {
  contract: Name,
  price: Amount,
  discount_at_foot: Amount,  // The products' quotes add up to this much more than the price.
  finding: Finding,
}

pub type Finding = allocated(Revenues) | needs_review(Review)

pub data Revenues {
  products: List<ProductRevenue>,
  teams: List<TeamRevenue>,
  bundles: List<Ruling>,
}

pub data TeamRevenue { team: Name, revenue: Money }

pub data ProductRevenue {
  valued: format.Flat<Valued>,
  quoted: Money,  // This is after its lines' discounts, and before one at the foot of the quote.
  quote_is: Standing,
  adjustments: List<Adjustment>,  // These lead from the quote to the revenue.
  revenue: Money,
}

pub type Standing = below_range | within_range | above_range

pub data Adjustment { reason: Reason, amount: Money }

pub table Reason   | description: Str {
  quoted_discount  | "the discount on its quoted lines is set aside"
  standalone_value | "it's valued at its standalone price"
  bundle_discount  | "its part of a bundle's discount"
  bundle_floors    | "floors move part of its bundle's discount"
  general_discount | "its part of the general discount"
  general_premium  | "its part of the price above standalone value"
  own_floor        | "it's raised to its floor"
  other_floors     | "other products are raised to their floors"
  rounding         | "odd cents are moved by rounding"
}

// Whether the finding passes on the outcome unchanged.
spec fn Finding.reports(self, outcome: Outcome, contract: Contract) -> Bool {
  match outcome {
    :needs_review(review) => self is :needs_review(shown) and shown == review
    :allocated(allocation) => self is :allocated(revenues)
      and revenues.bundles == allocation.bundles
      and revenues.products.size == allocation.shares.size
      and every i, share in allocation.shares {
        lines = contract.lines_of(share.valued.product)
        revenues.products[i].reports(share, lines, has_raised(allocation.shares))
      }
  }
}

pub fn Statement.new(book: PriceBook, contract: Contract) -> Statement {
  tested claim never panics
  claim terminates
  claim result.finding.reports(allocate(book, contract.deal()), contract)
  claim result.contract == contract.id
    and result.price == contract.price
    and result.discount_at_foot == contract.discount

  // The products' revenues add up to the price, and so do the teams'.
  claim if result.finding is :allocated(revenues) {
    revenues.products.sum(product => product.revenue.units) == contract.price.units
      and revenues.teams.sum(team => team.revenue.units) == contract.price.units
  }

  claim if result.finding is :allocated(revenues) {
    every product in revenues.products {
      product.is_explained(contract.lines_of(product.valued.value.product))
    }
  }

  // No team is given a reason that the rest of the statement contradicts.
  claim if result.finding is :allocated(revenues) { are_reasons_true(revenues.products) }

  // Floors only move a bundle's discount among its own products.
  claim if result.finding is :allocated(revenues) {
    are_moves_balanced(revenues.bundles, revenues.products)
  }

  claim if result.finding is :allocated(revenues) {
    are_totals_of(revenues.teams, revenues.products)
  }

  // Revenue goes to just the products on the contract's lines, under the teams that the policy
  // names, and covers the third-party costs on those lines.
  claim if result.finding is :allocated(revenues) {
    every product in revenues.products { product.is_owed(book, contract) }
  }

  finding: Finding = match allocate(book, contract.deal()) {
    :needs_review(review) => :needs_review(review)
    :allocated(allocation) => {
      products = explain_all(allocation.shares, contract)
      proof moves_balance(allocation.bundles, allocation.shares, products)
      :allocated(Revenues { products, teams: by_team(products), bundles: allocation.bundles })
    }
  }

  Statement {
    contract: contract.id,
    price: contract.price,
    discount_at_foot: contract.discount,
    finding,
  }
}

spec fn ProductRevenue.is_owed(self, book: PriceBook, contract: Contract) -> Bool {
  name = @valued.value.product
  not contract.lines_of(name).is_empty()
    and book.policy.products.get(name)?.team == @valued.value.team
    and @revenue.units >= contract.cost_of(name)
}

spec fn total_for(reason: Reason, steps: [Adjustment]) -> Int {
  steps.sum(step => if step.reason == reason { step.amount.units } else { 0 })
}

spec fn moved_by_floors(name: Name, products: [ProductRevenue]) -> Int {
  at = products.find_where(product => product.valued.value.product == name) else return 0
  total_for(:bundle_floors, products[at].adjustments)
}

spec fn are_moves_balanced(rulings: [Ruling], products: [ProductRevenue]) -> Bool {
  every ruling in rulings {
    ruling.verdict is not :applies
      or ruling.bundle.products.sum(name => moved_by_floors(name, products)) == 0
  }
}

spec fn has_raised(shares: [Share]) -> Bool {
  shares.any(share => share.before_floors < share.valued.floor)
}

// What belongs under each reason, for a product whose lines have this amount and discount.
spec fn due_for(
  reason: Reason,
  share: Share,
  amount: Int,
  discount: Int,
  is_any_raised: Bool,
) -> Int {
  general = share.before_floors.units - share.worth()
  for_floors = share.revenue.units - share.before_floors.units
  is_raised = share.before_floors < share.valued.floor
  is_paying = is_any_raised and for_floors < 0
  match reason {
    :quoted_discount => discount
    :standalone_value => share.valued.standalone.median.units - amount
    :bundle_discount => -share.bundle_discount.units
    :bundle_floors => share.bundle_discount.units - share.borne.units
    :general_discount => min(general, 0)
    :general_premium => max(general, 0)
    :own_floor => if is_raised { for_floors } else { 0 }
    :other_floors => if not is_raised and is_paying { for_floors } else { 0 }
    :rounding => if is_raised or is_paying { 0 } else { for_floors }
  }
}

// Whether it shows the share's revenue, and gives each adjustment under its own reason.
spec fn ProductRevenue.reports(self, share: Share, lines: [Line], is_any_raised: Bool) -> Bool {
  (amount, discount) =
    (lines.sum(line => line.amount.units), lines.sum(line => line.discount.units))
  @valued.value == share.valued and @revenue == share.revenue and every reason: Reason {
    total_for(reason, @adjustments) == due_for(reason, share, amount, discount, is_any_raised)
  }
}

// Whether its quote is what these lines say, is rightly placed against its range, and is led to the
// revenue by reasons that account for every cent.
spec fn ProductRevenue.is_explained(self, lines: [Line]) -> Bool {
  range = @valued.value.standalone
  @quoted.units == lines.sum(line => line.amount.units) - lines.sum(line => line.discount.units)
    and (@quote_is is :below_range) == (@quoted < range.low)
    and (@quote_is is :within_range) == (range.low <= @quoted <= range.high)
    and @quoted.units + @adjustments.sum(step => step.amount.units) == @revenue.units
}

// Whether what the reason says about floors is so, for someone who reads the whole statement.
spec fn Adjustment.is_true_of(self, product: ProductRevenue, all: [ProductRevenue]) -> Bool {
  match @reason {
    :own_floor => @amount > 0 and product.revenue == product.valued.value.floor
    :other_floors => @amount < 0 and all.any(other => total_for(:own_floor, other.adjustments) > 0)
    :rounding => @amount <= 0.01
    else => true
  }
}

spec fn are_reasons_true(products: [ProductRevenue]) -> Bool {
  every product in products {
    every step in product.adjustments { step.is_true_of(product, products) }
  }
}

fn explain_all(shares: [Share], contract: Contract) -> List<ProductRevenue> {
  claim result.size == shares.size
  claim result.sum(product => product.revenue.units) == shares.sum(share => share.revenue.units)
  claim every i, share in shares {
    quoted = contract.lines_of(share.valued.product)
    result[i].reports(share, quoted, has_raised(shares)) and result[i].is_explained(quoted)
  }

  claim if shares.all(share => share.gains_only_its_floor()) { are_reasons_true(result) }

  is_any_raised = shares.any(share => share.is_raised())
  lines = contract.lines.group_by(line => line.product)
  shares.map(share => {
    own = lines.get(share.valued.product) else panic("each share comes from a line")
    explain(share, own, is_any_raised)
  })
}

fn explain(share: Share, lines: [Line], is_any_raised: Bool) -> ProductRevenue {
  claim result.reports(share, lines, is_any_raised)
  claim result.adjustments.all(
    step => step.amount != 0 and step.amount.units == total_for(step.reason, result.adjustments)
  )
  claim result.is_explained(lines)

  amount = lines.sum(line => line.amount)
  discount = lines.sum(line => line.discount)
  steps = steps_to(share, amount, discount, is_any_raised)
  ProductRevenue {
    valued: format.Flat(share.valued),
    quoted: amount - discount,
    quote_is: standing(amount - discount, share.valued.standalone),
    adjustments: steps.filter(step => step.amount != 0),
    revenue: share.revenue,
  }
}

// The steps that lead from a quoted amount, less its discount, to the share's revenue.
fn steps_to(share: Share, amount: Money, discount: Money, is_any_raised: Bool) -> List<Adjustment> {
  claim amount.units - discount.units + result.sum(step => step.amount.units) == share.revenue.units
  claim every reason: Reason {
    total_for(reason, result) == due_for(reason, share, amount.units, discount.units, is_any_raised)
  }

  value = share.valued.standalone.median
  general = share.before_floors - (value - share.borne)
  [
    Adjustment { reason: :quoted_discount, amount: discount },
    Adjustment { reason: :standalone_value, amount: value - amount },
    Adjustment { reason: :bundle_discount, amount: -share.bundle_discount },
    Adjustment { reason: :bundle_floors, amount: share.bundle_discount - share.borne },
    Adjustment {
      reason: if general > 0 { :general_premium } else { :general_discount },
      amount: general,
    },
    Adjustment {
      reason: reason_for_floors(share, is_any_raised),
      amount: share.revenue - share.before_floors,
    },
  ]
}

// The price is rounded afresh once floors are held, which can move odd cents in either direction,
// even if a floor was less than a cent away and so raised nothing.
fn reason_for_floors(share: Share, is_any_raised: Bool) -> Reason {
  if share.is_raised() { return :own_floor }
  if is_any_raised and share.revenue < share.before_floors { :other_floors } else { :rounding }
}

fn standing(quoted: Money, range: ValueRange) -> Standing {
  if quoted < range.low { return :below_range }
  if quoted > range.high { :above_range } else { :within_range }
}

// Whether each team that has a product is listed once, with just its own products' revenue.
spec fn are_totals_of(teams: [TeamRevenue], products: [ProductRevenue]) -> Bool {
  teams.all_distinct(total => total.team)
    and products.all(product => teams.any(total => total.team == product.valued.value.team))
    and every total in teams {
      owned = products.filter(product => product.valued.value.team == total.team)
      not owned.is_empty() and total.revenue.units == owned.sum(product => product.revenue.units)
    }
}

fn by_team(products: [ProductRevenue]) -> List<TeamRevenue> {
  claim are_totals_of(result, products)
  claim result.sum(team => team.revenue.units) == products.sum(product => product.revenue.units)

  groups = products.group_by(product => product.valued.value.team)
  proof sum_by_groups(
    products,
    product => product.valued.value.team,
    groups,
    product => product.revenue.units,
  )

  totals = groups.map((team, owned) => TeamRevenue {
    team,
    revenue: owned.sum(product => product.revenue),
  })

  prove totals.map(total => total.revenue.units)
    == groups.entry_list().map(entry => entry.value.sum(product => product.revenue.units))
  totals.sorted_by(total => total.team[..])
}

// Two contracts that sell the same things for the same price get the same allocation, or the same
// flag, wherever their quotes put the discount, and however their lines are split or ordered.
pub proof fn relabeling_changes_nothing(book: PriceBook, original: Contract, relabeled: Contract) {
  require relabeled.price == original.price and original.sells_the_same_as(relabeled, book.policy)

  claim if allocate(book, original.deal()) returns one
      and allocate(book, relabeled.deal()) returns other {
    one.is_like(other)
  }

  deals_are_alike(original, relabeled, original.deal(), relabeled.deal(), book.policy)
  if allocate(book, original.deal()) returns _ and allocate(book, relabeled.deal()) returns _ {
    like_deals_are_allocated_alike(book, original.deal(), relabeled.deal())
  }
}
