// Says in which months a contract's products earn the revenue that they're allocated.
import json { Json }
import time { YearMonth }
import ./allocation { Outcome, Review, Share, allocate }
import ./contract { Contract, Line, Start, length_of, months_counted }
import ./earning {
  Delivery, delivered_by, delivered_in_all, earn, earn_after, earned_by, earned_for, earned_since,
  is_catch_up, is_running,
}
import ./money { Money, Months }
import ./policy { Name, Policy }
import ./price_book { PriceBook }
import ./statement

part proofs/schedule

// The rows are in order of month, and then of product. None is for zero.
pub type Schedule = scheduled(List<MonthRevenue>) | needs_review(Review)

pub data MonthRevenue is Json {
  contract: Name,
  month: YearMonth,
  product: Name,
  team: Name,
  revenue: Money,
}

pub data MissingStart { contract: Name }

MissingStart is Shown {
  fn text(self) -> Text { "contract {@contract} has a line with no start" }
}

pub fn check_starts(contract: Contract) fails MissingStart {
  if contract.start is none and contract.lines.any(line => line.start is none) {
    fail MissingStart { contract: contract.id }
  }
}

// These define the right answer for the claims, which count months from the start of year 0.
spec fn position(month: YearMonth) -> Int { 12 * month.year + (month.month - 1) }

spec fn due_from(line: Line, contract: Contract, term: Months?) -> Delivery {
  Delivery {
    start: if (line.start else contract.start) is some(start) { position(start) } else { 0 },
    months: months_counted(line.months, term),
    quantity: line.quantity,
  }
}

spec fn due_for(product: Name, contract: Contract, rules: Policy) -> [Delivery] {
  contract.lines_of(product).map(line => due_from(line, contract, rules.term_of(product)))
}

spec fn booked_by(month: Int, product: Name, rows: [MonthRevenue]) -> Int {
  rows.sum(row => if row.product == product and position(row.month) <= month {
    row.revenue.units
  } else {
    0
  })
}

spec fn booked_in_all(product: Name, rows: [MonthRevenue]) -> Int {
  rows.sum(row => if row.product == product { row.revenue.units } else { 0 })
}

spec fn bookable_by(month: Int, cents: Int, due: [Delivery], term: Months?, closed: Start?) -> Int {
  match closed {
    some(last) => earned_since(position(last), month, cents, due, term is not none)
    none => earned_for(cents, delivered_by(month, due), delivered_in_all(due))
  }
}

// Whether its rows add up to its revenue, and by each month's end to the part that's delivered.
spec fn is_booked(
  share: Share,
  rows: [MonthRevenue],
  contract: Contract,
  rules: Policy,
  closed: Start?,
) -> Bool {
  product = share.valued.product
  due = due_for(product, contract, rules)
  booked_in_all(product, rows) == share.revenue.units and every month: Int {
    booked_by(month, product, rows)
      == bookable_by(month, share.revenue.units, due, rules.term_of(product), closed)
  }
}

spec fn MonthRevenue.is_part_of(self, share: Share, contract: Contract) -> Bool {
  @contract == contract.id
    and @product == share.valued.product
    and @team == share.valued.team
    and @revenue > 0
}

spec fn MonthRevenue.is_delivered(self, contract: Contract, rules: Policy, closed: Start?) -> Bool {
  due = due_for(@product, contract, rules)
  is_running(position(@month), due)
    or (closed is some(last) and is_catch_up(position(last), position(@month), due))
}

spec fn MonthRevenue.is_before(self, other: MonthRevenue) -> Bool {
  position(@month) < position(other.month) or (@month == other.month and @product < other.product)
}

spec fn are_rows_for(
  rows: [MonthRevenue],
  shares: [Share],
  contract: Contract,
  rules: Policy,
  closed: Start?,
) -> Bool {
  shares.all(share => is_booked(share, rows, contract, rules, closed))
    and rows.all(row => shares.any(share => row.is_part_of(share, contract)))
    and rows.strictly_sorted((a, b) => a.is_before(b))
}

spec fn Schedule.follows(
  self,
  outcome: Outcome,
  contract: Contract,
  rules: Policy,
  closed: Start?,
) -> Bool {
  match outcome {
    :needs_review(review) => self is :needs_review(shown) and shown == review
    :allocated(allocation) =>
      self is :scheduled(rows) and are_rows_for(rows, allocation.shares, contract, rules, closed)
  }
}

// `closed_through` and the months before it get no rows. The whole price goes in later months, so
// give it only for a contract that has nothing booked yet.
pub fn Schedule.new(book: PriceBook, contract: Contract, closed_through: Start? = none) -> Schedule
    fails MissingStart {
  claim fails == contract.lines.any(line => (line.start else contract.start) is none)
  claim if succeeds {
    result.follows(allocate(book, contract.deal()), contract, book.policy, closed_through)
  }

  // The books get the whole price and no more, and never have to give any back.
  claim if succeeds and result is :scheduled(rows) {
    rows.sum(row => row.revenue.units) == contract.price.units and rows.all(row => row.revenue > 0)
  }

  // Nothing is booked before a product starts, after it ends, or in a gap between its lines,
  // except that what's delivered in closed months may be booked in the first open one.
  claim if succeeds and result is :scheduled(rows) {
    rows.all(row => row.is_delivered(contract, book.policy, closed_through))
  }

  // Finance can post every row.
  claim if succeeds and result is :scheduled(rows) and closed_through is some(last) {
    rows.all(row => row.month > last)
  }

  check_starts(contract)
  match allocate(book, contract.deal()) {
    :needs_review(review) => :needs_review(review)
    :allocated(allocation) =>
      :scheduled(contract_rows(allocation.shares, contract, book.policy, closed_through))
  }
}

spec fn is_expired(contract: Contract, rules: Policy, last: Start) -> Bool {
  every line in contract.lines {
    due = due_from(line, contract, rules.term_of(line.product))
    due.amount_by(position(last)) == due.quantity * due.months
  }
}

// If all of a contract's deliveries fall in closed months, returns the month that gets its whole
// price. Such a contract may have been booked already. One that's flagged isn't booked, and gets
// none.
pub fn month_for_expired(book: PriceBook, contract: Contract, closed_through: Start?) -> YearMonth?
    fails MissingStart {
  claim fails == contract.lines.any(line => (line.start else contract.start) is none)
  claim if succeeds {
    (result is not none)
      == (closed_through is some(last)
        and is_expired(contract, book.policy, last)
        and allocate(book, contract.deal()) is :allocated(_))
  }

  claim if succeeds and result is some(month) and closed_through is some(last) {
    position(month) == position(last) + 1
  }

  check_starts(contract)
  first_open = number_of(try closed_through) + 1
  for line in contract.lines {
    delivery = delivery_of(line, contract, book.policy.term_of(line.product))
    if delivery.start + delivery.months > first_open { return none }
  }

  if allocate(book, contract.deal()) is :allocated(_) { month_numbered(first_open) } else { none }
}

fn contract_rows(
  shares: [Share],
  contract: Contract,
  rules: Policy,
  closed: Start?,
) -> List<MonthRevenue> {
  proved require shares.all_distinct(share => share.valued.product)

  claim are_rows_for(result, shares, contract, rules, closed)
  claim result.all(row => row.is_delivered(contract, rules, closed))
  claim if closed is some(last) { result.all(row => row.month > last) }
  claim result.sum(row => row.revenue.units) == shares.sum(share => share.revenue.units)

  lines = contract.lines.group_by(line => line.product)
  var rows = List<MonthRevenue>()
  for at, share in shares {
    invariant shares[..at].all(done => is_booked(done, rows, contract, rules, closed))
    invariant rows.all(row => shares[..at].any(done => row.is_part_of(done, contract)))
    invariant rows.all_distinct(row => (row.month, row.product))

    own = lines.get(share.valued.product) else panic("each share comes from a line")
    added = product_rows(share, own, contract, rules, closed)
    proof others_change_nothing(share, added, rows, contract, rules, closed)
    prove every done in shares[..at] { is_booked(done, rows + added, contract, rules, closed) } by {
      others_change_nothing(done, rows, added, contract, rules, closed)
    }

    rows.append(added)
  }

  spec unsorted = rows
  rows.sort_by(row => (number_of(row.month), row.product[..]))
  prove every share in shares { is_booked(share, rows, contract, rules, closed) } by {
    order_changes_nothing(share, unsorted, rows, contract, rules, closed)
  }

  rows
}

fn product_rows(
  share: Share,
  lines: [Line],
  contract: Contract,
  rules: Policy,
  closed: Start?,
) -> List<MonthRevenue> {
  proved require lines == contract.lines_of(share.valued.product)

  claim is_booked(share, result, contract, rules, closed)
  claim result.all(row => row.is_delivered(contract, rules, closed))
  claim if closed is some(last) { result.all(row => row.month > last) }
  claim result.sum(row => row.revenue.units) == share.revenue.units
  claim result.all(row => row.is_part_of(share, contract))
  claim result.all_distinct(row => row.month)

  term = rules.term_of(share.valued.product)
  deliveries = lines.map(line => delivery_of(line, contract, term))
  prove deliveries == due_for(share.valued.product, contract, rules)
  earnings = match closed {
    some(last) =>
      earn_after(number_of(last), share.revenue, deliveries, is_subscription: term is not none)
    none => earn(share.revenue, deliveries)
  }

  prove every month: Int {
    earned_by(month, earnings) == bookable_by(month, share.revenue.units, deliveries, term, closed)
  }

  earnings.map(earned => MonthRevenue {
    contract: contract.id,
    month: month_numbered(earned.month),
    product: share.valued.product,
    team: share.valued.team,
    revenue: earned.revenue,
  })
}

fn delivery_of(line: Line, contract: Contract, term: Months?) -> Delivery {
  claim result == due_from(line, contract, term)

  start = line.start else contract.start else panic("the starts were checked")
  Delivery {
    start: number_of(start),
    months: length_of(line.months, term),
    quantity: line.quantity,
  }
}

fn number_of(month: YearMonth) -> Int { 12 * month.year + month.month - 1 }

fn month_numbered(number: Int) -> YearMonth {
  claim position(result) == number

  YearMonth { year: number / 12, month: number % 12 + 1 }
}

// Whether both have delivered as much of each product by the end of each month.
spec fn deliver_alike(one: Contract, other: Contract, rules: Policy) -> Bool {
  every name: Name {
    every month: Int {
      delivered_by(month, due_for(name, one, rules))
        == delivered_by(month, due_for(name, other, rules))
    }
  }
}

// Two versions of a contract that deliver the same things in the same months for the same price get
// the same rows, or the same flag, however their lines are split, ordered or discounted.
pub proof fn splitting_changes_nothing(
  book: PriceBook,
  original: Contract,
  split: Contract,
  closed: Start?,
) {
  require split.id == original.id and split.price == original.price
  require original.sells_the_same_as(split, book.policy),
    deliver_alike(original, split, book.policy)

  claim if Schedule(book, original, closed) returns one
      and Schedule(book, split, closed) returns other {
    match one {
      :scheduled(_) => one == other
      :needs_review(review) => other is :needs_review(like) and review.is_like(like)
    }
  }

  statement.relabeling_changes_nothing(book, original, split)
  if Schedule(book, original, closed) returns :scheduled(rows)
      and Schedule(book, split, closed) returns :scheduled(others)
      and allocate(book, original.deal()) returns :allocated(first)
      and allocate(book, split.deal()) returns :allocated(second) {
    rows_fit_both(others, first.shares, second.shares, original, split, book.policy, closed)
    rows_are_unique(rows, others, first.shares, original, book.policy, closed)
  }
}

// A contract whose lines all start in open months is scheduled as if none were closed.
pub proof fn closing_earlier_changes_nothing(book: PriceBook, contract: Contract, last: Start) {
  require contract.lines.all(
    line => (line.start else contract.start) is some(start) and start > last
  )

  claim if Schedule(book, contract) returns usual
      and Schedule(book, contract, last) returns closed {
    closed == usual
  }

  if Schedule(book, contract) returns :scheduled(usual)
      and Schedule(book, contract, last) returns :scheduled(rows)
      and allocate(book, contract.deal()) returns :allocated(divided) {
    rows_fit_with_none_closed(rows, divided.shares, contract, book.policy, last)
    rows_are_unique(rows, usual, divided.shares, contract, book.policy, none)
  }
}

spec fn is_within_delivery(
  month: Int,
  share: Share,
  rows: [MonthRevenue],
  contract: Contract,
  rules: Policy,
) -> Bool {
  due = due_for(share.valued.product, contract, rules)
  booked_by(month, share.valued.product, rows) * delivered_in_all(due)
    <= share.revenue.units * delivered_by(month, due)
}

// Whatever is closed, a product has never booked a larger part of its revenue than it has delivered
// of all that was sold.
pub proof fn nothing_is_booked_early(
  book: PriceBook,
  contract: Contract,
  closed: Start?,
  month: Int,
) {
  claim if Schedule(book, contract, closed) returns :scheduled(rows)
      and allocate(book, contract.deal()) returns :allocated(divided) {
    every share in divided.shares {
      is_within_delivery(month, share, rows, contract, book.policy)
    }
  }

  if Schedule(book, contract, closed) returns :scheduled(rows)
      and allocate(book, contract.deal()) returns :allocated(divided) {
    prove every share in divided.shares {
      is_within_delivery(month, share, rows, contract, book.policy)
    } by {
      booked_is_within_delivery(month, share, rows, contract, book.policy, closed)
    }
  }
}

// Whether all that was delivered by the first open month's end is booked by then. Only a
// subscription that's still running in that month is excused.
spec fn is_caught_up(
  share: Share,
  rows: [MonthRevenue],
  contract: Contract,
  rules: Policy,
  last: Start,
) -> Bool {
  (product, first_open) = (share.valued.product, position(last) + 1)
  due = due_for(product, contract, rules)
  (rules.term_of(product) is not none and is_running(first_open, due))
    or booked_by(first_open, product, rows)
      >= earned_for(share.revenue.units, delivered_by(first_open, due), delivered_in_all(due))
}

// Work that's finished in closed months never waits for its revenue beyond the first open one.
pub proof fn finished_work_never_waits(book: PriceBook, contract: Contract, last: Start) {
  claim if Schedule(book, contract, last) returns :scheduled(rows)
      and allocate(book, contract.deal()) returns :allocated(divided) {
    every share in divided.shares { is_caught_up(share, rows, contract, book.policy, last) }
  }

  if Schedule(book, contract, last) returns :scheduled(rows)
      and allocate(book, contract.deal()) returns :allocated(divided) {
    prove every share in divided.shares {
      is_caught_up(share, rows, contract, book.policy, last)
    } by {
      booked_is_caught_up(share, rows, contract, book.policy, last)
    }
  }
}

// The month that's given for an expired contract has every one of its rows.
pub proof fn expired_is_booked_at_once(book: PriceBook, contract: Contract, last: Start) {
  claim if month_for_expired(book, contract, last) returns some(month)
      and Schedule(book, contract, last) returns booked {
    booked is :scheduled(rows) and rows.all(row => row.month == month)
  }

  if month_for_expired(book, contract, last) returns some(month)
      and Schedule(book, contract, last) returns :scheduled(rows) {
    prove every row in rows { row.month == month } by {
      expired_row_is_caught_up(row, contract, book.policy, last)
    }
  }
}
