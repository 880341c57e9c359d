// Says in which months a contract's products earn the revenue that they're allocated.
import json { Json }
import time { YearMonth }
import ./allocation { Review, Share, allocate }
import ./contract { Contract, Line, length_of }
import ./earning { Delivery, earn }
import ./money { Money, Months }
import ./policy { Name, Policy }
import ./price_book { PriceBook }

// The rows are in order of month, and then of product. None is for zero.
pub type Schedule = scheduled(List<MonthRevenue>) | needs_review(Review)

pub data MonthRevenue is Json {
  contract: Name,
  month: YearMonth,
  product: Name,
  team: Name,
  revenue: Money,
}

pub data MissingStart { contract: Name }

MissingStart is Shown {
  fn text(self) -> Text { "contract {@contract} has a line with no start" }
}

pub fn check_starts(contract: Contract) fails MissingStart {
  if contract.start is none and contract.lines.any(line => line.start is none) {
    fail MissingStart { contract: contract.id }
  }
}

pub fn Schedule.new(book: PriceBook, contract: Contract) -> Schedule fails MissingStart {
  check_starts(contract)
  match allocate(book, contract.deal()) {
    :needs_review(review) => :needs_review(review)
    :allocated(allocation) => :scheduled(contract_rows(allocation.shares, contract, book.policy))
  }
}

fn contract_rows(shares: [Share], contract: Contract, rules: Policy) -> List<MonthRevenue> {
  lines = contract.lines.group_by(line => line.product)
  var rows = List<MonthRevenue>()
  for share in shares {
    own = lines.get(share.valued.product) else panic("each share comes from a line")
    rows.append(product_rows(share, own, contract, rules))
  }

  rows.sort_by(row => (number_of(row.month), row.product[..]))
  rows
}

fn product_rows(
  share: Share,
  lines: [Line],
  contract: Contract,
  rules: Policy,
) -> List<MonthRevenue> {
  term = rules.term_of(share.valued.product)
  deliveries = lines.map(line => delivery_of(line, contract, term))
  earn(share.revenue, deliveries).map(earned => MonthRevenue {
    contract: contract.id,
    month: month_numbered(earned.month),
    product: share.valued.product,
    team: share.valued.team,
    revenue: earned.revenue,
  })
}

fn delivery_of(line: Line, contract: Contract, term: Months?) -> Delivery {
  start = line.start else contract.start else panic("the starts were checked")
  Delivery {
    start: number_of(start),
    months: length_of(line.months, term),
    quantity: line.quantity,
  }
}

fn number_of(month: YearMonth) -> Int { 12 * month.year + month.month - 1 }

fn month_numbered(number: Int) -> YearMonth {
  YearMonth { year: number / 12, month: number % 12 + 1 }
}
