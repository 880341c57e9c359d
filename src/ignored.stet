// Finds what's in finance's past sales but is never used. That's allowed, so that a whole export
// can be given, but it may be a mistake that moves revenue.
import csv
import ./history { Row, Sale, Sold }
import ./policy { Name, Period, Policy, is_ascending }

// Columns are numbered from 1, and a name may be empty.
pub data IgnoredColumn { number: Int, name: Text }

// Returns the columns that `read_sales` doesn't read, in the file's order.
pub fn ignored_columns(text: Str) -> List<IgnoredColumn> {
  used = csv.column_names<Row>()
  var ignored = List<IgnoredColumn>()
  for at, name in history.read_header(text).names {
    if not used.has(name) { ignored.push(IgnoredColumn { number: at + 1, name }) }
  }

  ignored
}

// A product that isn't in the policy, and how many sales would otherwise be evidence.
pub data UnlistedProduct { product: Name, sales: Int }

spec fn left_out_for(name: Name, policy: Policy, sales: [Sale]) -> Int {
  if policy.products.has(name) { return 0 }
  sales.count(
    sale => sale.counts_in(policy.period) and sale.items.any(item => item.product == name)
  )
}

// Returns those that are in a paid sale in the period, in order of name.
pub fn unlisted_products(policy: Policy, sales: [Sale]) -> List<UnlistedProduct> {
  claim result.all(
    unlisted => unlisted.sales > 0
      and unlisted.sales == left_out_for(unlisted.product, policy, sales)
  )
  claim every name: Name {
    left_out_for(name, policy, sales) == 0 or result.any(unlisted => unlisted.product == name)
  }

  claim is_ascending(result.map(unlisted => unlisted.product))

  count_sales(policy.period, sales, item => not policy.products.has(item.product))
    .map((product, count) => UnlistedProduct { product, sales: count })
    .sorted_by(unlisted => unlisted.product[..])
}

spec fn has_months(name: Name, policy: Policy, sales: [Sale]) -> Bool {
  sales.any(
    sale => sale.counts_in(policy.period)
      and sale.items.any(item => item.product == name and item.with_months > 0)
  )
}

// Returns the listed products that have months in a paid sale in the period but no term, in order
// of name.
pub fn ignored_months(policy: Policy, sales: [Sale]) -> List<Name> {
  claim every name: Name {
    result.has(name)
      == (policy.products.get(name) is some(listed)
        and listed.term_months is none
        and has_months(name, policy, sales))
  }

  claim is_ascending(result)

  count_sales(policy.period, sales, item => item.with_months > 0)
    .keys()
    .filter(name => policy.products.has(name) and policy.term_of(name) is none)
    .sorted()
}

// For each product, counts the paid sales in the period in which it matches. A product that never
// does has no entry.
fn count_sales(period: Period, sales: [Sale], matches: pure fn(Sold) -> Bool) -> Map<Name, Int> {
  claim every name: Name {
    (result.get(name) else 0) == sales_with(name, period, sales, matches)
  }

  claim every _, count in result { count > 0 }

  var counts = Map<Name, Int>()
  for at, sale in sales {
    invariant every name: Name {
      (counts.get(name) else 0) == sales_with(name, period, sales[..at], matches)
    }

    invariant every _, count in counts { count > 0 }

    if not sale.is_evidence(period) { continue }
    for i, item in sale.items {
      invariant every name: Name {
        is_counted = sale.items[..i].any(done => done.product == name and matches(done))
        (counts.get(name) else 0)
          == sales_with(name, period, sales[..at], matches) + if is_counted { 1 } else { 0 }
      }

      invariant every _, count in counts { count > 0 }

      if matches(item) { counts.increment(item.product) }
    }
  }

  counts
}

spec fn sales_with(
  name: Name,
  period: Period,
  sales: [Sale],
  matches: pure fn(Sold) -> Bool,
) -> Int {
  sales.count(
    sale => sale.counts_in(period)
      and sale.items.any(item => item.product == name and matches(item))
  )
}
