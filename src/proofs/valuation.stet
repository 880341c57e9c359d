// The steps behind the claims of `valuation`.
part of valuation

pub proof fn totals_are_right(products: [Valued], book: PriceBook, deal: Deal) {
  require is_valuation(products, book, deal)
  claim products.sum(valued => valued.floor.units) == total_floor(book, deal)
  claim products.sum(valued => valued.standalone.median.units) == total_value(book, deal)
}

pub proof fn like_deals_are_valued_alike(book: PriceBook, one: Deal, other: Deal) {
  require one.sells_the_same_as(other, book.policy)
  claim if value_deal(book, one) is :valued(products) {
    value_deal(book, other) is :valued(others) and are_alike(products, others)
  } else {
    value_deal(book, one) == value_deal(book, other)
  }

  prove total_floor(book, one) == total_floor(book, other)
  prove total_value(book, one) == total_value(book, other)

  filter_same(
    one.products(),
    name => is_unpriced(book, name, one.volume_of(name, book.policy)),
    name => is_unpriced(book, name, other.volume_of(name, book.policy)),
  )
  prove unpriced_in(book, one) == unpriced_in(book, other)
  prove exceeds_limits(book, one) == exceeds_limits(book, other)
}
