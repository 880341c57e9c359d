// Defines the right schedule, for the claims.
part of schedule

// The claims count months from the start of year 0.
spec fn position(month: YearMonth) -> Int { 12 * month.year + (month.month - 1) }

pub spec fn is_dated(contract: Contract) -> Bool {
  contract.lines.all(line => (line.start else contract.start) is not none)
}

spec fn due_from(line: Line, contract: Contract, term: Months?) -> Delivery {
  Delivery {
    start: if (line.start else contract.start) is some(start) { position(start) } else { 0 },
    months: months_counted(line.months, term),
    quantity: line.quantity,
  }
}

spec fn due_for(product: Name, contract: Contract, rules: Policy) -> [Delivery] {
  contract.lines_of(product).map(line => due_from(line, contract, rules.term_of(product)))
}

spec fn booked_by(month: Int, product: Name, rows: [MonthRevenue]) -> Int {
  rows.sum(row => if row.product == product and position(row.month) <= month {
    row.revenue.units
  } else {
    0
  })
}

spec fn booked_in_all(product: Name, rows: [MonthRevenue]) -> Int {
  rows.sum(row => if row.product == product { row.revenue.units } else { 0 })
}

spec fn bookable_by(
  month: Int,
  cents: Int,
  due: [Delivery],
  term: Months?,
  closed_through: Start?,
) -> Int {
  match closed_through {
    some(last_closed) => earned_since(position(last_closed), month, cents, due, term is not none)
    none => earned_for(cents, delivered_by(month, due), delivered_in_all(due))
  }
}

// Whether its rows add up to its revenue, and by each month's end to the part that's delivered.
spec fn is_booked(
  share: Share,
  rows: [MonthRevenue],
  contract: Contract,
  rules: Policy,
  closed_through: Start?,
) -> Bool {
  product = share.valued.product
  due = due_for(product, contract, rules)
  booked_in_all(product, rows) == share.revenue.units and every month: Int {
    booked_by(month, product, rows)
      == bookable_by(month, share.revenue.units, due, rules.term_of(product), closed_through)
  }
}

spec fn MonthRevenue.is_part_of(self, share: Share, contract: Contract) -> Bool {
  @contract == contract.id
    and @product == share.valued.product
    and @team == share.valued.team
    and @revenue > 0
}

spec fn MonthRevenue.is_delivered(
  self,
  contract: Contract,
  rules: Policy,
  closed_through: Start?,
) -> Bool {
  due = due_for(@product, contract, rules)
  is_running(position(@month), due)
    or (closed_through is some(last_closed)
      and is_catch_up(position(last_closed), position(@month), due))
}

spec fn MonthRevenue.is_before(self, other: MonthRevenue) -> Bool {
  position(@month) < position(other.month) or (@month == other.month and @product < other.product)
}

spec fn are_rows_for(
  rows: [MonthRevenue],
  shares: [Share],
  contract: Contract,
  rules: Policy,
  closed_through: Start?,
) -> Bool {
  shares.all(share => is_booked(share, rows, contract, rules, closed_through))
    and rows.all(row => shares.any(share => row.is_part_of(share, contract)))
    and rows.strictly_sorted((a, b) => a.is_before(b))
}

spec fn Schedule.follows(
  self,
  outcome: Outcome,
  contract: Contract,
  rules: Policy,
  closed_through: Start?,
) -> Bool {
  match outcome {
    :needs_review(review) => self is :needs_review(shown) and shown == review
    :allocated(allocation) => self is :scheduled(rows)
      and are_rows_for(rows, allocation.shares, contract, rules, closed_through)
  }
}

spec fn is_expired(contract: Contract, rules: Policy, closed_through: Start) -> Bool {
  every line in contract.lines {
    due = due_from(line, contract, rules.term_of(line.product))
    due.amount_by(position(closed_through)) == due.quantity * due.months
  }
}

// Whether both have delivered as much of each product by the end of each month.
spec fn deliver_alike(one: Contract, other: Contract, rules: Policy) -> Bool {
  every name: Name {
    every month: Int {
      delivered_by(month, due_for(name, one, rules))
        == delivered_by(month, due_for(name, other, rules))
    }
  }
}

spec fn is_within_delivery(
  month: Int,
  share: Share,
  rows: [MonthRevenue],
  contract: Contract,
  rules: Policy,
) -> Bool {
  due = due_for(share.valued.product, contract, rules)
  booked_by(month, share.valued.product, rows) * delivered_in_all(due)
    <= share.revenue.units * delivered_by(month, due)
}

// Whether all that was delivered by the first open month's end is booked by then. Only a
// subscription that's still running in that month is excused.
spec fn is_caught_up(
  share: Share,
  rows: [MonthRevenue],
  contract: Contract,
  rules: Policy,
  closed_through: Start,
) -> Bool {
  (product, first_open) = (share.valued.product, position(closed_through) + 1)
  due = due_for(product, contract, rules)
  (rules.term_of(product) is not none and is_running(first_open, due))
    or booked_by(first_open, product, rows)
      >= earned_for(share.revenue.units, delivered_by(first_open, due), delivered_in_all(due))
}
