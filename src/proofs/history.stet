// The steps behind the claim that a sale lists each product once, in order.
part of history

proof fn runs_stay_sorted(rows: [Row]) {
  require rows.sorted((a, b) => (a.sale, a.product) < (b.sale, b.product))
  decreases rows.size
  claim every run in rows.chunks_by(sale_id) { run.sorted((a, b) => a.product < b.product) }

  if rows.chunks_by(sale_id).first() is some(first) {
    rest = rows[first.size..]
    runs_stay_sorted(rest)
  }
}

spec fn run_names(rows: [Row]) -> [Name] { rows.chunks_by(product_name).map(run => run[0].product) }

proof fn runs_ascend(rows: [Row]) {
  require rows.sorted((a, b) => a.product < b.product)
  decreases rows.size
  claim is_ascending(run_names(rows))
  claim rows.is_empty() or run_names(rows)[0] == rows[0].product

  if rows.chunks_by(product_name).first() is some(first) {
    rest = rows[first.size..]
    prove run_names(rows) == [rows[0].product] + run_names(rest)
    runs_ascend(rest)
  }
}
