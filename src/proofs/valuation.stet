// The steps behind the claims of `valuation`.
part of valuation

proof fn sorted_is_valuation(found: [Valued], sorted: [Valued], book: PriceBook, deal: Deal) {
  require found.all(valued => valued.is_right(book, deal) and deal.products().has(valued.product))
  require deal.products().all(name => found.any(valued => valued.product == name))
  require is_permutation(found, sorted), policy.is_ascending(sorted.map(valued => valued.product))
  claim is_valuation(sorted, book, deal)

  same_names(sorted.map(valued => valued.product), deal.products())
}

pub proof fn totals_are_right(products: [Valued], book: PriceBook, deal: Deal) {
  require is_valuation(products, book, deal)
  claim products.sum(valued => valued.floor.units) == total_floor(book, deal)
  claim products.sum(valued => valued.standalone.median.units) == total_value(book, deal)
}

pub proof fn like_deals_are_valued_alike(book: PriceBook, one: Deal, other: Deal) {
  require one.sells_the_same_as(other, book.policy)
  claim has_oversized(book, one) == has_oversized(book, other)
  claim no_normal_price_in(book, one) == no_normal_price_in(book, other)
  claim worth_nothing_in(book, one) == worth_nothing_in(book, other)
  claim total_floor(book, one) == total_floor(book, other)
  claim total_value(book, one) == total_value(book, other)
  claim every products: List<Valued> {
    every others: List<Valued> {
      if is_valuation(products, book, one) and is_valuation(others, book, other) {
        are_alike(products, others)
      }
    }
  }

  filter_same(
    one.products(),
    name => book.prices.has(name) and value_of(book, one, name) == 0,
    name => book.prices.has(name) and value_of(book, other, name) == 0,
  )
}
