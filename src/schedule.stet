// Says in which months a contract's products earn the revenue that they're allocated.
import json { Json }
import time { YearMonth }
import ./allocation { Outcome, Share, allocate }
import ./contract { Contract, Line, Start, length_of, months_counted }
import ./earning {
  Delivery, delivered_by, delivered_in_all, earn, earn_after, earned_by, earned_for, earned_since,
  is_catch_up, is_running,
}
import ./money { Money, Months }
import ./policy { Name, Policy }
import ./price_book { PriceBook }
import ./review { Review, can_be_allocated, screen }
import ./statement

part specs/schedule, theorems/schedule, proofs/schedule

// The rows are in order of month, and then of product. None is for zero.
pub type Schedule = scheduled(List<MonthRevenue>) | needs_review(Review)

pub data MonthRevenue is Json {
  contract: Name,
  month: YearMonth,
  product: Name,
  team: Name,
  revenue: Money,
}

pub data MissingStart { contract: Name }

MissingStart is Shown {
  fn text(self) -> Text { "contract {@contract} has a line with no start" }
}

pub fn check_starts(contract: Contract) fails MissingStart {
  if contract.start is none and contract.lines.any(line => line.start is none) {
    fail MissingStart { contract: contract.id }
  }
}

// `closed_through` and the months before it get no rows. The whole price goes in later months, so
// give it only for a contract that has nothing booked yet.
pub fn Schedule.new(book: PriceBook, contract: Contract, closed_through: Start? = none) -> Schedule
    fails MissingStart {
  claim fails == contract.lines.any(line => (line.start else contract.start) is none)
  claim if succeeds {
    result.follows(allocate(book, contract.deal()), contract, book.policy, closed_through)
  }

  // The books get the whole price and no more, and never have to give any back.
  claim if succeeds and result is :scheduled(rows) {
    rows.sum(row => row.revenue.units) == contract.price.units and rows.all(row => row.revenue > 0)
  }

  // Nothing is booked before a product starts, after it ends, or in a gap between its lines,
  // except that what's delivered in closed months may be booked in the first open one.
  claim if succeeds and result is :scheduled(rows) {
    rows.all(row => row.is_delivered(contract, book.policy, closed_through))
  }

  // Finance can post every row.
  claim if succeeds and result is :scheduled(rows) and closed_through is some(last_closed) {
    rows.all(row => row.month > last_closed)
  }

  check_starts(contract)
  schedule_dated(book, contract, closed_through)
}

// This is `Schedule.new` for a caller that has checked the starts itself.
pub fn schedule_dated(book: PriceBook, contract: Contract, closed_through: Start?) -> Schedule {
  proved require is_dated(contract)

  claim result.follows(allocate(book, contract.deal()), contract, book.policy, closed_through)
  claim if result is :scheduled(rows) {
    rows.sum(row => row.revenue.units) == contract.price.units
      and rows.all(row => row.is_delivered(contract, book.policy, closed_through))
      and if closed_through is some(last_closed) { rows.all(row => row.month > last_closed) }
  }

  match allocate(book, contract.deal()) {
    :needs_review(review) => :needs_review(review)
    :allocated(allocation) =>
      :scheduled(contract_rows(allocation.shares, contract, book.policy, closed_through))
  }
}

// If all of a contract's deliveries fall in closed months, returns the month that gets its whole
// price. Such a contract may have been booked already. One that's flagged isn't booked, and gets
// none.
pub fn month_for_expired(book: PriceBook, contract: Contract, closed_through: Start?) -> YearMonth?
    fails MissingStart {
  claim fails == contract.lines.any(line => (line.start else contract.start) is none)
  claim if succeeds {
    (result is not none)
      == (closed_through is some(last_closed)
        and is_expired(contract, book.policy, last_closed)
        and can_be_allocated(book, contract.deal()))
  }

  claim if succeeds and result is some(month) and closed_through is some(last_closed) {
    position(month) == position(last_closed) + 1
  }

  check_starts(contract)
  month = try month_if_expired(contract, book.policy, closed_through)
  _ = screen(book, contract.deal()) catch Review(_) { return none }
  month
}

// Returns the first open month if all of the contract's deliveries come before it. It doesn't ask
// whether the contract is flagged, which a caller that has its schedule already knows.
pub fn month_if_expired(contract: Contract, rules: Policy, closed_through: Start?) -> YearMonth? {
  proved require is_dated(contract)

  first_open = number_of(try closed_through) + 1
  for line in contract.lines {
    delivery = delivery_of(line, contract, rules.term_of(line.product))
    if delivery.start + delivery.months > first_open { return none }
  }

  month_numbered(first_open)
}

fn contract_rows(
  shares: [Share],
  contract: Contract,
  rules: Policy,
  closed_through: Start?,
) -> List<MonthRevenue> {
  proved require shares.all_distinct(share => share.valued.product)

  claim are_rows_for(result, shares, contract, rules, closed_through)
  claim result.all(row => row.is_delivered(contract, rules, closed_through))
  claim if closed_through is some(last_closed) { result.all(row => row.month > last_closed) }
  claim result.sum(row => row.revenue.units) == shares.sum(share => share.revenue.units)

  lines = contract.lines.group_by(line => line.product)
  var rows = List<MonthRevenue>()
  for at, share in shares {
    invariant shares[..at].all(done => is_booked(done, rows, contract, rules, closed_through))
    invariant rows.all(row => shares[..at].any(done => row.is_part_of(done, contract)))
    invariant rows.all_distinct(row => (row.month, row.product))

    own = lines.get(share.valued.product) else panic("each share comes from a line")
    added = product_rows(share, own, contract, rules, closed_through)
    proof others_change_nothing(share, added, rows, contract, rules, closed_through)
    prove every done in shares[..at] {
      is_booked(done, rows + added, contract, rules, closed_through)
    } by {
      others_change_nothing(done, rows, added, contract, rules, closed_through)
    }

    rows.append(added)
  }

  spec unsorted = rows
  rows.sort_by(row => (number_of(row.month), row.product[..]))
  prove every share in shares { is_booked(share, rows, contract, rules, closed_through) } by {
    order_changes_nothing(share, unsorted, rows, contract, rules, closed_through)
  }

  rows
}

fn product_rows(
  share: Share,
  lines: [Line],
  contract: Contract,
  rules: Policy,
  closed_through: Start?,
) -> List<MonthRevenue> {
  proved require lines == contract.lines_of(share.valued.product)

  claim is_booked(share, result, contract, rules, closed_through)
  claim result.all(row => row.is_delivered(contract, rules, closed_through))
  claim if closed_through is some(last_closed) { result.all(row => row.month > last_closed) }
  claim result.sum(row => row.revenue.units) == share.revenue.units
  claim result.all(row => row.is_part_of(share, contract))
  claim result.all_distinct(row => row.month)

  term = rules.term_of(share.valued.product)
  deliveries = lines.map(line => delivery_of(line, contract, term))
  prove deliveries == due_for(share.valued.product, contract, rules)
  earnings = match closed_through {
    some(last_closed) => earn_after(
      number_of(last_closed),
      share.revenue,
      deliveries,
      is_subscription: term is not none,
    )
    none => earn(share.revenue, deliveries)
  }

  prove every month: Int {
    earned_by(month, earnings)
      == bookable_by(month, share.revenue.units, deliveries, term, closed_through)
  }

  earnings.map(earned => MonthRevenue {
    contract: contract.id,
    month: month_numbered(earned.month),
    product: share.valued.product,
    team: share.valued.team,
    revenue: earned.revenue,
  })
}

fn delivery_of(line: Line, contract: Contract, term: Months?) -> Delivery {
  claim result == due_from(line, contract, term)

  start = line.start else contract.start else panic("the starts were checked")
  Delivery {
    start: number_of(start),
    months: length_of(line.months, term),
    quantity: line.quantity,
  }
}

fn number_of(month: YearMonth) -> Int { 12 * month.year + month.month - 1 }

fn month_numbered(number: Int) -> YearMonth {
  claim position(result) == number

  YearMonth { year: number / 12, month: number % 12 + 1 }
}
