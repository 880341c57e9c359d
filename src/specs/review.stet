// Defines when each reason to flag a deal is the right one, for the claims.
part of review

// The products whose standalone price is from past sales, and under 0.0001.
spec fn price_too_small_in(book: PriceBook, deal: Deal) -> [Name] {
  deal.products().filter(
    name => book.prices.get(name) is some(price)
      and price.source is :history
      and price.range.median.units < 100
  )
}

// The products that are given months, but have no term.
spec fn not_a_subscription_in(book: PriceBook, deal: Deal) -> [Name] {
  deal.products().filter(name => deal.gives_months_for(name) and book.policy.term_of(name) is none)
}

spec fn has_every_value(book: PriceBook, deal: Deal) -> Bool {
  no_normal_price_in(book, deal).is_empty() and worth_nothing_in(book, deal).is_empty()
}

spec fn exceeds_limits(book: PriceBook, deal: Deal) -> Bool {
  has_oversized(book, deal)
    or (has_every_value(book, deal)
      and max(total_value(book, deal), total_floor(book, deal)) > max_amount.units)
}

spec fn can_be_valued(book: PriceBook, deal: Deal) -> Bool {
  has_every_value(book, deal) and not exceeds_limits(book, deal)
}

spec fn can_be_divided(book: PriceBook, deal: Deal) -> Bool {
  can_be_valued(book, deal)
    and price_too_small_in(book, deal).is_empty()
    and not_a_subscription_in(book, deal).is_empty()
}

pub spec fn can_be_allocated(book: PriceBook, deal: Deal) -> Bool {
  can_be_divided(book, deal) and deal.price.units >= total_floor(book, deal)
}

spec fn Unpriced.lists(self, names: [Name]) -> Bool { @products == names and not names.is_empty() }

// Whether the reason applies, none that's ahead of it does, and all that it says is so.
internal spec fn Review.is_true_of(self, book: PriceBook, deal: Deal) -> Bool {
  match self {
    :too_large => exceeds_limits(book, deal)
    :no_normal_price(unpriced) =>
      not exceeds_limits(book, deal) and unpriced.lists(no_normal_price_in(book, deal))
    :worth_nothing(unpriced) => not exceeds_limits(book, deal)
      and no_normal_price_in(book, deal).is_empty()
      and unpriced.lists(worth_nothing_in(book, deal))
    :price_too_small(unpriced) =>
      can_be_valued(book, deal) and unpriced.lists(price_too_small_in(book, deal))
    :not_a_subscription(unpriced) => can_be_valued(book, deal)
      and price_too_small_in(book, deal).is_empty()
      and unpriced.lists(not_a_subscription_in(book, deal))
    :below_floors(shortfall) => can_be_divided(book, deal)
      and is_valuation(shortfall.products, book, deal)
      and shortfall.floors.units == total_floor(book, deal)
      and shortfall.short_by.units == total_floor(book, deal) - deal.price.units
      and shortfall.short_by > 0
  }
}

pub spec fn Review.is_like(self, other: Review) -> Bool {
  :below_floors(shortfall) = self else return self == other
  other is :below_floors(like)
    and shortfall.floors == like.floors
    and shortfall.short_by == like.short_by
    and are_alike(shortfall.products, like.products)
}
