// A contract as it was quoted, and the deal that remains once the quote is set aside.
import json { Json }
import time
import ./money { Amount, Months, Quantity, max_amount }
import ./policy { Name, Policy, is_ascending }

part proofs/contract

pub data Contract is Json {
  id: Name,
  price: Amount,
  discount: Amount = 0,  // A discount at the foot of the quote, which no line carries.
  lines: Lines,
  start: Start? = none,
}
  where price.units + discount.units == lines.sum(line => line.amount.units - line.discount.units),
    "its price must equal its lines' amounts less all its discounts"

pub type Start = time.YearMonth where 1900 <= it.year <= 2999, "must be from 1900-01 to 2999-12"

pub type Lines = List<Line>
  where not it.is_empty(), "can't be empty",
    it.sum(line => line.amount.units) <= max_amount.units, "add up to more than a trillion"

// Its amounts are for the whole line. A product may be on several lines.
pub data Line {
  product: Name,
  quantity: Quantity,
  amount: Amount,
  discount: Amount = 0,  // It may exceed the amount, if the line carries the whole deal's discount.
  third_party_cost: Amount = 0,
  months: Months? = none,
  start: Start? = none,  // This overrides the contract's.
}

// A subscription's line lasts for its term, unless it gives its months. Any other line counts once.
internal fn length_of(months: Months?, term: Months?) -> Months {
  if term is some(usual) { months else usual } else { 1 }
}

// The claims have their own copy of that rule, so that a slip in the code doesn't change them.
pub spec fn months_counted(months: Months?, term: Months?) -> Int {
  claim 1 <= result <= 120

  usual = term else return 1
  months else usual
}

// All that an allocation may depend on. It has no quoted amount, discount or start, so no team can
// gain by how the quote is written.
pub type Deal { pub readonly price: Amount, pub readonly items: List<Item> }
  claim not @items.is_empty()

pub data Item {
  product: Name,
  quantity: Quantity,
  third_party_cost: Amount,
  months: Months? = none,
}

pub spec fn volume_in(items: [Item], term: Months?) -> Int {
  items.sum(item => item.quantity * months_counted(item.months, term))
}

// Each of the deal's products once, in order of name.
pub spec fn Deal.products(self) -> [Name] { products_in(@items) }

spec fn products_in(items: [Item]) -> [Name] {
  claim is_ascending(result)
  claim every item in items { result.has(item.product) }
  claim every name in result { items.any(item => item.product == name) }

  last = items.last() else return []
  others = products_in(items[..items.size - 1])
  others.filter(name => name < last.product)
    + [last.product]
    + others.filter(name => name > last.product)
}

pub spec fn Deal.quantity_of(self, product: Name) -> Int {
  @items.filter(item => item.product == product).sum(item => item.quantity)
}

pub spec fn Deal.volume_of(self, product: Name, rules: Policy) -> Int {
  volume_in(@items.filter(item => item.product == product), rules.term_of(product))
}

// What the deal owes third parties for a product.
pub spec fn Deal.cost_of(self, product: Name) -> Int {
  @items.filter(item => item.product == product).sum(item => item.third_party_cost.units)
}

pub spec fn Deal.gives_months_for(self, product: Name) -> Bool {
  @items.any(item => item.product == product and item.months is not none)
}

pub spec fn Contract.lines_of(self, product: Name) -> [Line] {
  @lines.filter(line => line.product == product)
}

spec fn Contract.quantity_of(self, product: Name) -> Int {
  @lines_of(product).sum(line => line.quantity)
}

pub spec fn Contract.volume_of(self, product: Name, rules: Policy) -> Int {
  @lines_of(product)
    .sum(line => line.quantity * months_counted(line.months, rules.term_of(product)))
}

pub spec fn Contract.cost_of(self, product: Name) -> Int {
  @lines_of(product).sum(line => line.third_party_cost.units)
}

pub spec fn Contract.gives_months_for(self, product: Name) -> Bool {
  @lines.any(line => line.product == product and line.months is not none)
}

// Whether each product has the same volume and costs in both, however many lines it's on.
// One that has no term is given months in both, or in neither.
pub spec fn Contract.sells_the_same_as(self, other: Contract, rules: Policy) -> Bool {
  every name: Name {
    @volume_of(name, rules) == other.volume_of(name, rules)
      and @cost_of(name) == other.cost_of(name)
      and (rules.term_of(name) is not none
        or @gives_months_for(name) == other.gives_months_for(name))
  }
}

pub spec fn Deal.sells_the_same_as(self, other: Deal, rules: Policy) -> Bool {
  @products() == other.products() and every name in @products() {
    @volume_of(name, rules) == other.volume_of(name, rules)
      and @cost_of(name) == other.cost_of(name)
      and (rules.term_of(name) is not none
        or @gives_months_for(name) == other.gives_months_for(name))
  }
}

pub spec fn Deal.is_of(self, contract: Contract) -> Bool {
  @price == contract.price
    and contract.lines.all(line => @products().has(line.product))
    and every name in @products() {
      contract.lines.any(line => line.product == name)
        and @quantity_of(name) == contract.quantity_of(name)
        and @cost_of(name) == contract.cost_of(name)
        and @gives_months_for(name) == contract.gives_months_for(name)
        and every rules: Policy { @volume_of(name, rules) == contract.volume_of(name, rules) }
    }
}

internal fn Contract.deal(self) -> Deal {
  claim result.is_of(self)

  Deal { price: @price, items: @lines.map(line => line.item()) }
}

fn Line.item(self) -> Item {
  Item {
    product: @product,
    quantity: @quantity,
    third_party_cost: @third_party_cost,
    months: @months,
  }
}

pub data RepeatedContract { id: Name }

RepeatedContract is Shown {
  fn text(self) -> Text { "contract {@id} is listed twice" }
}

// Reads a JSON list. A repeated id would count revenue twice, and a misspelled field would leave a
// cost unprotected, so both are refused.
pub fn read_contracts(source: [u8]) -> List<Contract> {
  contracts = json.decode_strict<List<Contract>>(source)

  var ids = Set<Text>()
  for contract in contracts {
    if ids.has(contract.id) { fail RepeatedContract { id: contract.id } }
    ids.add(contract.id)
  }

  contracts
}
