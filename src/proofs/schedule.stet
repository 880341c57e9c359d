// The steps behind the claims of `schedule`.
part of schedule

proof fn others_change_nothing(
  share: Share,
  own: [MonthRevenue],
  others: [MonthRevenue],
  contract: Contract,
  rules: Policy,
  closed_through: Start?,
) {
  require is_booked(share, own, contract, rules, closed_through),
    others.all(row => row.product != share.valued.product)
  claim is_booked(share, own + others, contract, rules, closed_through)
    and is_booked(share, others + own, contract, rules, closed_through)
}

proof fn order_changes_nothing(
  share: Share,
  rows: [MonthRevenue],
  sorted: [MonthRevenue],
  contract: Contract,
  rules: Policy,
  closed_through: Start?,
) {
  require is_booked(share, rows, contract, rules, closed_through), is_permutation(rows, sorted)
  claim is_booked(share, sorted, contract, rules, closed_through)
}

proof fn rows_fit_both(
  rows: [MonthRevenue],
  shares: [Share],
  like: [Share],
  one: Contract,
  other: Contract,
  rules: Policy,
  closed_through: Start?,
) {
  require one.id == other.id, one.sells_the_same_as(other, rules), deliver_alike(one, other, rules)
  require allocation.are_shared_alike(shares, like),
    are_rows_for(rows, like, other, rules, closed_through)
  claim are_rows_for(rows, shares, one, rules, closed_through)

  prove every i, share in shares { is_booked(share, rows, one, rules, closed_through) } by {
    all_that_is_sold_is_due(share.valued.product, one, rules)
    prove is_booked(like[i], rows, other, rules, closed_through)
  }
}

proof fn all_that_is_sold_is_due(product: Name, contract: Contract, rules: Policy) {
  claim delivered_in_all(due_for(product, contract, rules)) == contract.volume_of(product, rules)
}

proof fn rows_are_unique(
  one: [MonthRevenue],
  other: [MonthRevenue],
  shares: [Share],
  contract: Contract,
  rules: Policy,
  closed_through: Start?,
) {
  require are_rows_for(one, shares, contract, rules, closed_through),
    are_rows_for(other, shares, contract, rules, closed_through)
  require shares.all_distinct(share => share.valued.product)
  claim one == other

  prove every row in one { other.has(row) } by {
    row_is_in_both(row, one, other, shares, contract, rules, closed_through)
  }

  prove every row in other { one.has(row) } by {
    row_is_in_both(row, other, one, shares, contract, rules, closed_through)
  }

  // Two sorted lists with the same rows are equal.
  same_members_sorted(one, other, (a, b) => a.is_before(b))
}

proof fn row_is_in_both(
  row: MonthRevenue,
  one: [MonthRevenue],
  other: [MonthRevenue],
  shares: [Share],
  contract: Contract,
  rules: Policy,
  closed_through: Start?,
) {
  require are_rows_for(one, shares, contract, rules, closed_through),
    are_rows_for(other, shares, contract, rules, closed_through)
  require shares.all_distinct(share => share.valued.product), one.has(row)
  claim other.has(row)

  increase_is_one_row(row.month, row.product, one)
  increase_is_one_row(row.month, row.product, other)
}

spec fn increase_in(month: YearMonth, product: Name, rows: [MonthRevenue]) -> Int {
  booked_by(position(month), product, rows) - booked_by(position(month) - 1, product, rows)
}

proof fn increase_is_one_row(month: YearMonth, product: Name, rows: [MonthRevenue]) {
  require rows.strictly_sorted((a, b) => a.is_before(b))
  decreases rows.size
  claim increase_in(month, product, rows) == 0
    or rows.any(row => row.month == month and row.product == product)
  claim every row in rows {
    if row.month == month and row.product == product {
      row.revenue.units == increase_in(month, product, rows)
    }
  }

  if not rows.is_empty() { increase_is_one_row(month, product, rows[..rows.size - 1]) }
}

proof fn rows_fit_with_none_closed(
  rows: [MonthRevenue],
  shares: [Share],
  contract: Contract,
  rules: Policy,
  closed_through: Start,
) {
  require contract.lines.all(
    line => (line.start else contract.start) is some(start) and start > closed_through
  )
  require shares.all(share => contract.lines.any(line => line.product == share.valued.product))
  require are_rows_for(rows, shares, contract, rules, closed_through)
  claim are_rows_for(rows, shares, contract, rules, none)

  prove every share in shares { is_booked(share, rows, contract, rules, none) } by {
    earning.none_is_missed(
      position(closed_through),
      share.revenue.units,
      due_for(share.valued.product, contract, rules),
      rules.term_of(share.valued.product) is not none,
    )
  }
}

proof fn booked_is_within_delivery(
  month: Int,
  share: Share,
  rows: [MonthRevenue],
  contract: Contract,
  rules: Policy,
  closed_through: Start?,
) {
  require share.revenue >= 0, is_booked(share, rows, contract, rules, closed_through)
  claim is_within_delivery(month, share, rows, contract, rules)

  product = share.valued.product
  due = due_for(product, contract, rules)

  // The proof is slow without this.
  prove booked_by(month, product, rows)
    == bookable_by(month, share.revenue.units, due, rules.term_of(product), closed_through)
  prove delivered_in_all(due) >= 0 and delivered_by(month, due) >= 0
  if closed_through is some(last_closed) {
    earning.closing_only_delays(
      position(last_closed),
      month,
      share.revenue.units,
      due_for(share.valued.product, contract, rules),
      rules.term_of(share.valued.product) is not none,
    )
  }
}

proof fn booked_is_caught_up(
  share: Share,
  rows: [MonthRevenue],
  contract: Contract,
  rules: Policy,
  closed_through: Start,
) {
  require is_booked(share, rows, contract, rules, closed_through)
  claim is_caught_up(share, rows, contract, rules, closed_through)

  earning.running_adds_some(
    position(closed_through),
    due_for(share.valued.product, contract, rules),
  )
}

proof fn expired_row_is_caught_up(
  row: MonthRevenue,
  contract: Contract,
  rules: Policy,
  closed_through: Start,
) {
  require is_expired(contract, rules, closed_through),
    row.is_delivered(contract, rules, closed_through),
    row.month > closed_through
  claim position(row.month) == position(closed_through) + 1
}
