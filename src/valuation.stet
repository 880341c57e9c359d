// Works out what each product in a deal is worth on its own, and the least that it may be given.
import json { Json }
import ./contract { Deal, Item }
import ./money { Amount, Quantity, TooLarge }
import ./policy { Name }
import ./price_book { PriceBook }
import ./ranges { Source, ValueRange }

// One product, with all of its lines in a deal taken together.
pub data Valued is Json {
  product: Name,
  team: Name,
  quantity: Quantity,
  standalone: ValueRange,
  source: Source,
  third_party_cost: Amount,
  floor: Amount,
} where standalone.median > 0

pub type Valuation =
  | valued(List<Valued>)  // These are in order of name, so the order of the lines has no effect.
  | unpriced(List<Name>)
  | too_large

// What the deal owes third parties for a product.
pub spec fn cost_of(deal: Deal, product: Name) -> Int {
  deal.items.filter(item => item.product == product).sum(item => item.third_party_cost.units)
}

pub fn value_deal(book: PriceBook, deal: Deal) -> Valuation {
  claim if result is :valued(products) {
    every item in deal.items {
      any valued in products { valued.product == item.product }
    }
  }

  claim if result is :valued(products) {
    every valued in products { valued.floor.units >= cost_of(deal, valued.product) }
  }

  by_product = deal.items.group_by(item => item.product)
  var products = List<Valued>(), unpriced = List<Name>()
  for name, items in by_product {
    invariant not unpriced.is_empty() or every item in deal.items {
      _rest.has(item.product) or any valued in products { valued.product == item.product }
    }

    match value_product(book, name, items) catch TooLarge(_) { return :too_large } {
      some(valued) => products.push(valued)
      none => unpriced.push(name)
    }
  }

  if not unpriced.is_empty() { return :unpriced(unpriced.sorted()) }
  if is_too_large(products) { return :too_large }
  products.sort_by(valued => valued.product[..])
  :valued(products)
}

// Whether the products' values, or their floors, add up to more than an Amount can hold.
fn is_too_large(products: [Valued]) -> Bool {
  {
    _ = money.add_amounts(products.map(valued => valued.standalone.median))
    _ = money.add_amounts(products.map(valued => valued.floor))
    false
  } catch TooLarge(_) {
    true
  }
}

// Returns none if the product has no normal price, or one that comes to nothing in this quantity.
fn value_product(book: PriceBook, name: Name, items: [Item]) -> Valued? {
  claim if succeeds and result is some(valued) {
    valued.product == name and valued.floor.units >= items.sum(item => item.third_party_cost.units)
  }

  listed = try book.policy.products.get(name)
  price = try book.prices.get(name)
  quantity = money.add_quantities(items.map(item => item.quantity))
  standalone = price.times(quantity)
  if standalone.median == 0 { return none }

  third_party_cost = money.add_amounts(items.map(item => item.third_party_cost))
  policy_floor = money.percent_of(standalone.low, listed.floor_percent, :ceiling)
  Valued {
    product: name,
    team: listed.team,
    quantity,
    standalone,
    source: price.source,
    third_party_cost,
    floor: max(third_party_cost, policy_floor),
  }
}
