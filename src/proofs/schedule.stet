// The steps behind the claims of `schedule`.
part of schedule

proof fn others_change_nothing(
  share: Share,
  own: [MonthRevenue],
  others: [MonthRevenue],
  contract: Contract,
  rules: Policy,
) {
  require is_booked(share, own, contract, rules),
    others.all(row => row.product != share.valued.product)
  claim is_booked(share, own + others, contract, rules)
    and is_booked(share, others + own, contract, rules)
}

proof fn order_changes_nothing(
  share: Share,
  rows: [MonthRevenue],
  sorted: [MonthRevenue],
  contract: Contract,
  rules: Policy,
) {
  require is_booked(share, rows, contract, rules), is_permutation(rows, sorted)
  claim is_booked(share, sorted, contract, rules)
}
