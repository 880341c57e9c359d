// The rules about schedules that take more than one call to state.
part of schedule

// Two versions of a contract that deliver the same things in the same months for the same price get
// the same rows, or the same flag, however their lines are split, ordered or discounted.
pub proof fn splitting_changes_nothing(
  book: PriceBook,
  original: Contract,
  split: Contract,
  closed_through: Start?,
) {
  require split.id == original.id and split.price == original.price
  require original.sells_the_same_as(split, book.policy),
    deliver_alike(original, split, book.policy)

  claim if Schedule(book, original, closed_through) returns one
      and Schedule(book, split, closed_through) returns other {
    match one {
      :scheduled(_) => one == other
      :needs_review(review) => other is :needs_review(like) and review.is_like(like)
    }
  }

  statement.relabeling_changes_nothing(book, original, split)
  if Schedule(book, original, closed_through) returns :scheduled(rows)
      and Schedule(book, split, closed_through) returns :scheduled(others)
      and allocate(book, original.deal()) returns :allocated(first)
      and allocate(book, split.deal()) returns :allocated(second) {
    rows_fit_both(others, first.shares, second.shares, original, split, book.policy, closed_through)
    rows_are_unique(rows, others, first.shares, original, book.policy, closed_through)
  }
}

// A contract whose lines all start in open months is scheduled as if none were closed.
pub proof fn closing_earlier_changes_nothing(
  book: PriceBook,
  contract: Contract,
  closed_through: Start,
) {
  require contract.lines.all(
    line => (line.start else contract.start) is some(start) and start > closed_through
  )

  claim if Schedule(book, contract) returns usual
      and Schedule(book, contract, closed_through) returns late {
    late == usual
  }

  if Schedule(book, contract) returns :scheduled(usual)
      and Schedule(book, contract, closed_through) returns :scheduled(rows)
      and allocate(book, contract.deal()) returns :allocated(divided) {
    rows_fit_with_none_closed(rows, divided.shares, contract, book.policy, closed_through)
    rows_are_unique(rows, usual, divided.shares, contract, book.policy, none)
  }
}

// Whatever is closed, a product has never booked a larger part of its revenue than it has delivered
// of all that was sold.
pub proof fn nothing_is_booked_early(
  book: PriceBook,
  contract: Contract,
  closed_through: Start?,
  month: Int,
) {
  claim if Schedule(book, contract, closed_through) returns :scheduled(rows)
      and allocate(book, contract.deal()) returns :allocated(divided) {
    every share in divided.shares {
      is_within_delivery(month, share, rows, contract, book.policy)
    }
  }

  if Schedule(book, contract, closed_through) returns :scheduled(rows)
      and allocate(book, contract.deal()) returns :allocated(divided) {
    prove every share in divided.shares {
      is_within_delivery(month, share, rows, contract, book.policy)
    } by {
      booked_is_within_delivery(month, share, rows, contract, book.policy, closed_through)
    }
  }
}

// Work that's finished in closed months never waits for its revenue beyond the first open one.
pub proof fn finished_work_never_waits(book: PriceBook, contract: Contract, closed_through: Start) {
  claim if Schedule(book, contract, closed_through) returns :scheduled(rows)
      and allocate(book, contract.deal()) returns :allocated(divided) {
    every share in divided.shares {
      is_caught_up(share, rows, contract, book.policy, closed_through)
    }
  }

  if Schedule(book, contract, closed_through) returns :scheduled(rows)
      and allocate(book, contract.deal()) returns :allocated(divided) {
    prove every share in divided.shares {
      is_caught_up(share, rows, contract, book.policy, closed_through)
    } by {
      booked_is_caught_up(share, rows, contract, book.policy, closed_through)
    }
  }
}

// The month that's given for an expired contract has every one of its rows.
pub proof fn expired_is_booked_at_once(book: PriceBook, contract: Contract, closed_through: Start) {
  claim if month_for_expired(book, contract, closed_through) returns some(month)
      and Schedule(book, contract, closed_through) returns booked {
    booked is :scheduled(rows) and rows.all(row => row.month == month)
  }

  if month_for_expired(book, contract, closed_through) returns some(month)
      and Schedule(book, contract, closed_through) returns :scheduled(rows) {
    prove every row in rows { row.month == month } by {
      expired_row_is_caught_up(row, contract, book.policy, closed_through)
    }
  }
}
