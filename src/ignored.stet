// Finds what's in finance's past sales but is never used. That's allowed, so that a whole export
// can be given, but it may be a mistake that moves revenue.
import csv
import ./history { Row, Sale }
import ./policy { Name, Policy, is_ascending }

// Columns are numbered from 1, and a name may be empty.
pub data IgnoredColumn { number: Int, name: Text }

// Returns the columns that `read_sales` doesn't read, in the file's order.
pub fn ignored_columns(text: Str) -> List<IgnoredColumn> {
  used = csv.column_names<Row>()
  var ignored = List<IgnoredColumn>()
  for at, name in history.read_header(text).names {
    if not used.has(name) { ignored.push(IgnoredColumn { number: at + 1, name }) }
  }

  ignored
}

// A product that isn't in the policy, and how many sales would otherwise be evidence.
pub data UnlistedProduct { product: Name, sales: Int }

spec fn left_out_for(name: Name, policy: Policy, sales: [Sale]) -> Int {
  if policy.products.has(name) { return 0 }
  sales.count(
    sale => sale.counts_in(policy.period) and sale.items.any(item => item.product == name)
  )
}

// Returns those that are in a paid sale in the period, in order of name.
pub fn unlisted_products(policy: Policy, sales: [Sale]) -> List<UnlistedProduct> {
  claim result.all(
    unlisted => unlisted.sales > 0
      and unlisted.sales == left_out_for(unlisted.product, policy, sales)
  )
  claim every name: Name {
    left_out_for(name, policy, sales) == 0 or result.any(unlisted => unlisted.product == name)
  }

  claim is_ascending(result.map(unlisted => unlisted.product))

  var counts = Map<Name, Int>()
  for at, sale in sales {
    invariant every name: Name {
      (counts.get(name) else 0) == left_out_for(name, policy, sales[..at])
    }

    invariant every _, count in counts { count > 0 }

    if not sale.is_evidence(policy.period) { continue }
    for i, item in sale.items {
      invariant every name: Name {
        is_counted =
          not policy.products.has(name) and sale.items[..i].any(done => done.product == name)
        (counts.get(name) else 0)
          == left_out_for(name, policy, sales[..at]) + if is_counted { 1 } else { 0 }
      }

      invariant every _, count in counts { count > 0 }

      if not policy.products.has(item.product) { counts.increment(item.product) }
    }
  }

  counts
    .map((product, count) => UnlistedProduct { product, sales: count })
    .sorted_by(unlisted => unlisted.product[..])
}

spec fn has_months(name: Name, policy: Policy, sales: [Sale]) -> Bool {
  sales.any(
    sale => sale.counts_in(policy.period)
      and sale.items.any(item => item.product == name and item.with_months > 0)
  )
}

// Returns the listed products that have months in a paid sale in the period but no term, in order
// of name.
pub fn ignored_months(policy: Policy, sales: [Sale]) -> List<Name> {
  claim every name: Name {
    result.has(name)
      == (policy.products.get(name) is some(listed)
        and listed.term_months is none
        and has_months(name, policy, sales))
  }

  claim is_ascending(result)

  var names = Set<Name>()
  for at, sale in sales {
    invariant every name: Name { names.has(name) == has_months(name, policy, sales[..at]) }

    if not sale.is_evidence(policy.period) { continue }
    for i, item in sale.items {
      invariant every name: Name {
        names.has(name)
          == (has_months(name, policy, sales[..at])
            or sale.items[..i].any(done => done.product == name and done.with_months > 0))
      }

      if item.with_months > 0 { names.add(item.product) }
    }
  }

  names.keys().filter(name => policy.products.has(name) and policy.term_of(name) is none).sorted()
}
