// Works out what each product in a deal is worth on its own, and the least that it may be given.
import json { Json }
import ./contract { Deal, Item, length_of, volume_in }
import ./money { Amount, Months, Quantity, TooLarge, at_least, cents_for, max_amount }
import ./policy { Name, same_names }
import ./price_book { PriceBook }
import ./ranges { Source, ValueRange }

part proofs/valuation

// One product, with all of its lines in a deal taken together.
pub data Valued is Json {
  product: Name,
  team: Name,
  quantity: Quantity,
  unit_months: Quantity? = none,  // Only a subscription has these.
  standalone: ValueRange,
  source: Source,
  third_party_cost: Amount,
  floor: Amount,
} where standalone.median > 0

// Each of a deal's products is in one of these. They're in order of name, so the order of the lines
// has no effect.
pub data Valuation {
  products: List<Valued>,
  no_normal_price: List<Name>,
  worth_nothing: List<Name>,  // These have a price, but it comes to 0.00 in this volume.
}

// These define the right answer for the claims, from just the deal, the prices and the policy.
pub spec fn value_of(book: PriceBook, deal: Deal, product: Name) -> Int {
  price = book.prices.get(product) else return 0
  cents_for(price.range.median, deal.volume_of(product, book.policy), price.term_months)
}

// The higher of the third-party cost and the policy's part of the low end of the range.
pub spec fn floor_of(book: PriceBook, deal: Deal, product: Name) -> Int {
  floor_for(book, product, deal.volume_of(product, book.policy), deal.cost_of(product))
}

spec fn floor_for(book: PriceBook, product: Name, volume: Int, cost: Int) -> Int {
  listed = book.policy.products.get(product) else return cost
  price = book.prices.get(product) else return cost
  max(cost, at_least(listed.floor_percent, cents_for(price.range.low, volume, price.term_months)))
}

pub spec fn total_value(book: PriceBook, deal: Deal) -> Int {
  deal.products().sum(name => value_of(book, deal, name))
}

pub spec fn total_floor(book: PriceBook, deal: Deal) -> Int {
  deal.products().sum(name => floor_of(book, deal, name))
}

pub spec fn no_normal_price_in(book: PriceBook, deal: Deal) -> [Name] {
  deal.products().filter(name => not book.prices.has(name))
}

pub spec fn worth_nothing_in(book: PriceBook, deal: Deal) -> [Name] {
  deal.products().filter(name => book.prices.has(name) and value_of(book, deal, name) == 0)
}

spec fn is_oversized(book: PriceBook, product: Name, volume: Int, cost: Int) -> Bool {
  price = book.prices.get(product) else return false
  volume > Int.max_value()
    or cents_for(price.range.high, volume, price.term_months) > max_amount.units
    or (cents_for(price.range.median, volume, price.term_months) > 0 and cost > max_amount.units)
}

pub spec fn has_oversized(book: PriceBook, deal: Deal) -> Bool {
  deal.products()
    .any(name => is_oversized(book, name, deal.volume_of(name, book.policy), deal.cost_of(name)))
}

// Whether the rest of it is what the book gives for its volume and cost.
spec fn Valued.follows(self, book: PriceBook) -> Bool {
  listed = book.policy.products.get(@product) else return false
  price = book.prices.get(@product) else return false
  volume = @unit_months else @quantity
  @team == listed.team
    and (@unit_months is none) == (listed.term_months is none)
    and @source == price.source
    and @standalone.is_for(price, volume)
    and @floor.units == floor_for(book, @product, volume, @third_party_cost.units)
}

spec fn Valued.is_right(self, book: PriceBook, deal: Deal) -> Bool {
  @quantity == deal.quantity_of(@product)
    and (@unit_months else @quantity) == deal.volume_of(@product, book.policy)
    and @third_party_cost.units == deal.cost_of(@product)
    and @follows(book)
}

pub spec fn is_valuation(products: [Valued], book: PriceBook, deal: Deal) -> Bool {
  products.map(valued => valued.product) == deal.products()
    and every valued in products { valued.is_right(book, deal) }
}

// Whether they differ only in a subscription's quantity, which is shown but never used. It grows
// when a line is split into periods.
pub spec fn Valued.is_like(self, other: Valued) -> Bool {
  self == if @unit_months is none { other } else { Valued { ..other, quantity: @quantity } }
}

pub spec fn are_alike(one: [Valued], other: [Valued]) -> Bool {
  one.size == other.size and every i, valued in one { valued.is_like(other[i]) }
}

// Fails if any one product's volume, range or cost is too large.
pub fn value_deal(book: PriceBook, deal: Deal) -> Valuation fails TooLarge {
  claim fails == has_oversized(book, deal)
  claim if succeeds {
    result.no_normal_price == no_normal_price_in(book, deal)
      and result.worth_nothing == worth_nothing_in(book, deal)
  }

  claim if succeeds and result.no_normal_price.is_empty() and result.worth_nothing.is_empty() {
    is_valuation(result.products, book, deal)
  }

  by_product = deal.items.group_by(item => item.product)
  var products = List<Valued>(), no_normal_price = List<Name>(), worth_nothing = List<Name>()
  for name, items in by_product {
    invariant every done in deal.products() {
      _rest.has(done)
        or no_normal_price.has(done)
        or worth_nothing.has(done)
        or any valued in products { valued.product == done }
    }

    invariant every done in deal.products() {
      _rest.has(done)
        or not is_oversized(book, done, deal.volume_of(done, book.policy), deal.cost_of(done))
    }

    invariant every valued in products {
      valued.is_right(book, deal)
        and not _rest.has(valued.product)
        and deal.products().has(valued.product)
    }

    invariant every done: Name {
      no_normal_price.has(done)
          == (no_normal_price_in(book, deal).has(done) and not _rest.has(done))
        and worth_nothing.has(done)
          == (worth_nothing_in(book, deal).has(done) and not _rest.has(done))
    }

    invariant products.all_distinct(valued => valued.product)
    invariant no_normal_price.all_distinct(done => done)
      and worth_nothing.all_distinct(done => done)

    prove deal.products().has(name)
    match value_product(book, name, items) {
      :valued(valued) => products.push(valued)
      :no_normal_price => no_normal_price.push(name)
      :worth_nothing => worth_nothing.push(name)
    }
  }

  no_normal_price.sort()
  proof same_names(no_normal_price, no_normal_price_in(book, deal))
  worth_nothing.sort()
  proof same_names(worth_nothing, worth_nothing_in(book, deal))
  spec unsorted = products
  products.sort_by(valued => valued.product[..])
  prove if no_normal_price.is_empty() and worth_nothing.is_empty() {
    is_valuation(products, book, deal)
  } by {
    sorted_is_valuation(unsorted, products, book, deal)
  }

  Valuation { products, no_normal_price, worth_nothing }
}

// Unit-months have to fit where a quantity does. They're never fewer than the quantity, so adding
// to that by splitting a line into periods can't make a deal too large.
fn add_volumes(items: [Item], term: Months?) -> Quantity {
  claim fails == (volume_in(items, term) > Int.max_value())
  claim if succeeds { result == volume_in(items, term) }

  Int.of(items.sum(item => i128(item.quantity) * length_of(item.months, term)))
    else fail TooLarge {}
}

type Appraisal = valued(Valued) | no_normal_price | worth_nothing

fn value_product(book: PriceBook, name: Name, items: [Item]) -> Appraisal {
  spec units = volume_in(items, book.policy.term_of(name))
  spec cost = items.sum(item => item.third_party_cost.units)

  claim fails == is_oversized(book, name, units, cost)
  claim if succeeds { (result is :no_normal_price) == not book.prices.has(name) }
  claim if succeeds and book.prices.get(name) is some(price) {
    (result is :worth_nothing) == (cents_for(price.range.median, units, price.term_months) == 0)
  }

  claim if succeeds and result is :valued(valued) {
    valued.product == name
      and valued.quantity == items.sum(item => item.quantity)
      and (valued.unit_months else valued.quantity) == units
      and valued.third_party_cost.units == cost
      and valued.follows(book)
  }

  listed = book.policy.products.get(name) else return :no_normal_price
  price = book.prices.get(name) else return :no_normal_price
  volume = add_volumes(items, listed.term_months)
  standalone = price.times(volume)
  if standalone.median == 0 { return :worth_nothing }

  third_party_cost = money.add_amounts(items.map(item => item.third_party_cost))
  policy_floor = money.percent_of(standalone.low, listed.floor_percent, :ceiling)
  :valued(Valued {
    product: name,
    team: listed.team,
    quantity: items.sum(item => item.quantity),
    unit_months: if listed.term_months is none { none } else { volume },
    standalone,
    source: price.source,
    third_party_cost,
    floor: max(third_party_cost, policy_floor),
  })
}
