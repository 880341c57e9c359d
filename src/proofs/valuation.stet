// The steps behind the claims of `valuation`.
part of valuation

proof fn same_names(a: [Name], b: [Name]) {
  require is_ascending(a), is_ascending(b), a.all(name => b.has(name)), b.all(name => a.has(name))
  claim a == b

  same_members_sorted(a, b, (one, other) => one < other)
}

pub proof fn totals_are_right(products: [Valued], book: PriceBook, deal: Deal) {
  require is_valuation(products, book, deal)
  claim products.sum(valued => valued.floor.units) == total_floor(book, deal)
  claim products.sum(valued => valued.standalone.median.units) == total_value(book, deal)
}
