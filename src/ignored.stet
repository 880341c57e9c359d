// Finds what's in finance's past sales but is never used. That's allowed, so that a whole export
// can be given, but it may be a mistake that moves revenue.
import csv
import ./history { Row, Sale }
import ./policy { Name, Policy }

// Columns are numbered from 1, and a name may be empty.
pub data IgnoredColumn { number: Int, name: Text }

// Returns the columns that `read_sales` doesn't read, in the file's order.
pub fn ignored_columns(text: Str) -> List<IgnoredColumn> {
  used = csv.column_names<Row>()
  var ignored = List<IgnoredColumn>()
  for at, name in history.read_header(text) {
    if not used.has(name) { ignored.push(IgnoredColumn { number: at + 1, name }) }
  }

  ignored
}

// A product that isn't in the policy, and how many sales would otherwise be evidence.
pub data UnlistedProduct { product: Name, sales: Int }

// Returns those that are in a paid sale in the period, in order of name.
pub fn unlisted_products(policy: Policy, sales: [Sale]) -> List<UnlistedProduct> {
  var counts = Map<Name, Int>()
  for sale in sales {
    if not sale.is_evidence(policy.period) { continue }
    for item in sale.items {
      if not policy.products.has(item.product) { counts.increment(item.product) }
    }
  }

  counts
    .map((product, count) => UnlistedProduct { product, sales: count })
    .sorted_by(unlisted => unlisted.product[..])
}
