// The steps behind the claim that it doesn't matter how a contract's lines are split.
part of review

pub proof fn like_deals_are_flagged_alike(book: PriceBook, one: Deal, other: Deal) {
  require one.price == other.price, one.sells_the_same_as(other, book.policy)
  claim can_be_allocated(book, one) == can_be_allocated(book, other)
  claim every first: Review {
    every second: Review {
      if first.is_true_of(book, one) and second.is_true_of(book, other) { first.is_like(second) }
    }
  }

  valuation.like_deals_are_valued_alike(book, one, other)
  filter_same(
    one.products(),
    name => one.gives_months_for(name) and book.policy.term_of(name) is none,
    name => other.gives_months_for(name) and book.policy.term_of(name) is none,
  )
}
