// Decides whether a deal is flagged for review, and which one reason it's given.
import json { Json }
import ./contract { Deal }
import ./money { Amount, TooLarge, max_amount }
import ./policy { Name, same_names }
import ./price_book { PriceBook }
import ./valuation {
  Valuation, Valued, are_alike, has_oversized, is_valuation, no_normal_price_in, total_floor,
  total_value, value_deal, worth_nothing_in,
}

part specs/review, proofs/review

// A deal that's flagged has no allocation, so none can be booked by mistake.
pub type Review =
  | below_floors(Shortfall)
  | no_normal_price(Unpriced)
  | worth_nothing(Unpriced)
  | price_too_small(Unpriced)
  | not_a_subscription(Unpriced)
  | too_large

pub Review is Json { tag = :member("reason") }

pub data Shortfall { floors: Amount, short_by: Amount, products: List<Valued> }

// The products that can't be priced in this deal, in order of name. Only under `no_normal_price` do
// they lack a price. Otherwise they have one that can't be used, since it comes to nothing, is too
// small to trust, or has no term for the months that were given.
pub data Unpriced { products: List<Name> }

// Returns the deal's products, valued, or fails with the first of these reasons that applies.
pub fn screen(book: PriceBook, deal: Deal) -> List<Valued> fails Review {
  claim succeeds == can_be_allocated(book, deal)
  claim if succeeds { is_valuation(result, book, deal) }
  claim if fails Review(review) { review.is_true_of(book, deal) }

  found = value_deal(book, deal) catch TooLarge(_) { fail :too_large }
  Valuation { products, no_normal_price, worth_nothing } = take found

  // A missing price comes first, since that's the one that finance can supply.
  if naming(no_normal_price) is some(unpriced) { fail :no_normal_price(unpriced) }
  if naming(worth_nothing) is some(unpriced) { fail :worth_nothing(unpriced) }

  // One product that's too large was caught above, but the totals need every product's value.
  proof valuation.totals_are_right(products, book, deal)
  if are_totals_too_large(products) { fail :too_large }
  if price_too_small(book, products) is some(unpriced) { fail :price_too_small(unpriced) }
  if not_a_subscription(book, deal) is some(unpriced) { fail :not_a_subscription(unpriced) }

  floors = products.sum(valued => valued.floor)
  if deal.price < floors {
    fail :below_floors(Shortfall { floors, short_by: floors - deal.price, products })
  }

  products
}

fn naming(take products: List<Name>) -> Unpriced? {
  if products.is_empty() { none } else { Unpriced { products } }
}

// Whether the products' values, or their floors, add up to more than an Amount can hold.
fn are_totals_too_large(products: [Valued]) -> Bool {
  claim result
    == (products.sum(valued => valued.standalone.median.units) > max_amount.units
      or products.sum(valued => valued.floor.units) > max_amount.units)

  {
    _ = money.add_amounts(products.map(valued => valued.standalone.median))
    _ = money.add_amounts(products.map(valued => valued.floor))
    false
  } catch TooLarge(_) {
    true
  }
}

fn price_too_small(book: PriceBook, products: [Valued]) -> Unpriced? {
  names = products.map(valued => valued.product)
  naming(names.filter(name => book.prices.get(name) is some(price) and price.is_too_small()))
}

fn not_a_subscription(book: PriceBook, deal: Deal) -> Unpriced? {
  claim (result?.products else []) == not_a_subscription_in(book, deal)
  claim (result is none) == not_a_subscription_in(book, deal).is_empty()

  items =
    deal.items.filter(item => item.months is not none and book.policy.term_of(item.product) is none)
  names = Set.of(items.map(item => item.product)).keys().sorted()
  proof same_names(names, not_a_subscription_in(book, deal))
  naming(names)
}
