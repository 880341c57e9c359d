// The steps behind the claim that it doesn't matter how a contract's lines are split.
part of allocation

pub proof fn like_deals_are_allocated_alike(book: PriceBook, one: Deal, other: Deal) {
  require one.price == other.price, one.sells_the_same_as(other, book.policy)
  require allocate(book, one) returns _, allocate(book, other) returns _
  claim allocate(book, one).is_like(allocate(book, other))

  valuation.like_deals_are_valued_alike(book, one, other)
  like_deals_are_flagged_alike(book, one, other)
  if screen(book, one) returns products and screen(book, other) returns others {
    valuation.totals_are_right(products, book, one)
    valuation.totals_are_right(others, book, other)
    divided_alike(book, one.price, products, others)
  }
}

proof fn divided_alike(book: PriceBook, price: Amount, one: [Valued], other: [Valued]) {
  require are_alike(one, other), not one.is_empty(), value_of(one) <= money.max_amount.units
  require floors_of(one) <= price.units, floors_of(other) <= price.units
  require divide(book, price, one) returns _, divide(book, price, other) returns _
  claim divide(book, price, one).bundles == divide(book, price, other).bundles
  claim are_shared_alike(divide(book, price, one).shares, divide(book, price, other).shares)

  totals_are_alike(one, other)
  discount = Money.units(max(value_of(one) - price.units, 0))
  confinement.like_products_are_confined_alike(book, one, other, discount)
  confined = confine(book, one, discount)
  spread_alike(price, one, other, confined.borne, confined.parts)
}

proof fn totals_are_alike(one: [Valued], other: [Valued]) {
  require are_alike(one, other)
  claim floors_of(one) == floors_of(other) and value_of(one) == value_of(other)
}

proof fn spread_alike(
  price: Amount,
  one: [Valued],
  other: [Valued],
  borne: [Amount],
  parts: [Amount],
) {
  require are_alike(one, other), borne.size == one.size, parts.size == one.size
  require floors_of(other) == floors_of(one),
    value_of(other) == value_of(one),
    floors_of(one) <= price.units
  require price == 0 or borne.sum(discount => discount.units) < value_of(one)
  require spread_rest(price, one, borne, parts) returns _
  require spread_rest(price, other, borne, parts) returns _
  claim are_shared_alike(
    spread_rest(price, one, borne, parts),
    spread_rest(price, other, borne, parts),
  )

  prove stakes_after(borne, one) == stakes_after(borne, other)
}
