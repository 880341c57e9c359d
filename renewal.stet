// Divides one negotiated price among the products in a contract, and says why each product's
// revenue differs from its quote. Build a `PriceBook` once, and then a `Statement` or a `Schedule`
// for each contract. This file is all that another project can import.

pub module

import csv
import json
import time
import ./src/bundles
import ./src/contract
import ./src/history
import ./src/ignored
import ./src/money
import ./src/policy
import ./src/price_book
import ./src/ranges
import ./src/report
import ./src/review
import ./src/schedule
import ./src/statement
import ./src/valuation
import ./src/verdict

pub type Money = money.Money
pub type Amount = money.Amount
pub type PerUnit = money.PerUnit
pub type UnitPrice = money.UnitPrice
pub type Points = money.Points
pub type Percent = money.Percent
pub type Quantity = money.Quantity
pub type Months = money.Months
pub type Name = policy.Name

// Finance's allocation policy.
pub type Policy = policy.Policy
pub type Period = policy.Period
pub type RangeRules = policy.RangeRules
pub type BundleRules = policy.BundleRules
pub type SaleCount = policy.SaleCount
pub type Product = policy.Product
pub type PriceRange = policy.PriceRange

// Reads a policy from JSON.
pub fn read_policy(source: [u8]) -> Policy fails json.Error { policy.read_policy(source) }

// A past sale of one product, or of several together.
pub type Sale = history.Sale
pub type Sold = history.Sold
pub type Row = history.Row
pub type BadSale = history.BadSale

// Reads past sales from CSV.
pub fn read_sales(text: Str) -> List<Sale> fails csv.ParseError | csv.RecordError | BadSale {
  history.read_sales(text)
}

// Gathers rows, which may be in any order, into sales.
pub fn sales_of(take rows: List<Row>) -> List<Sale> fails BadSale { history.sales_of(rows) }

// What's in the past sales but is never used. Show these to finance, since they may be mistakes.
pub type IgnoredColumn = ignored.IgnoredColumn
pub type UnlistedProduct = ignored.UnlistedProduct

// Lists the columns that `read_sales` doesn't read, in the file's order.
pub fn ignored_columns(text: Str) -> List<IgnoredColumn> fails csv.ParseError {
  ignored.ignored_columns(text)
}

// Lists the products that are in paid sales in the period but not in the policy, in order of name.
pub fn unlisted_products(rules: Policy, sales: [Sale]) -> List<UnlistedProduct> {
  ignored.unlisted_products(rules, sales)
}

// Lists the policy's products that have months in paid sales in the period but no term, by name.
pub fn ignored_months(rules: Policy, sales: [Sale]) -> List<Name> {
  ignored.ignored_months(rules, sales)
}

// A contract as it was quoted.
pub type Contract = contract.Contract
pub type Lines = contract.Lines
pub type Line = contract.Line
pub type Start = contract.Start
pub type RepeatedContract = contract.RepeatedContract

// Reads a JSON list of contracts.
pub fn read_contracts(source: [u8]) -> List<Contract> fails json.Error | RepeatedContract {
  contract.read_contracts(source)
}

// All that's learned from past sales.
pub type PriceBook = price_book.PriceBook
pub type NormalPrice = ranges.NormalPrice
pub type Source = ranges.Source
pub type Bundle = bundles.Bundle
pub type Band = bundles.Band

// Lays out a book for people to read.
pub fn price_book_text(book: PriceBook) -> Text { report.price_book_text(book) }

// The answer for one contract: its revenues, or why it needs review.
pub type Statement = statement.Statement
pub type Finding = statement.Finding
pub type Revenues = statement.Revenues
pub type TeamRevenue = statement.TeamRevenue
pub type ProductRevenue = statement.ProductRevenue
pub type Standing = statement.Standing
pub type Adjustment = statement.Adjustment
pub type Reason = statement.Reason
pub type Valued = valuation.Valued
pub type ValueRange = ranges.ValueRange
pub type Ruling = verdict.Ruling
pub type Verdict = verdict.Verdict
pub type Review = review.Review
pub type Shortfall = review.Shortfall
pub type Unpriced = review.Unpriced

// Lays out a statement for people to read.
pub fn statement_text(answer: Statement) -> Text { report.statement_text(answer) }

// What each of a contract's products earns in each month, or why the contract needs review.
pub type Schedule = schedule.Schedule
pub type MonthRevenue = schedule.MonthRevenue
pub type MissingStart = schedule.MissingStart

// If all of a contract's deliveries fall in closed months and it isn't flagged, returns the month
// that gets its whole price. Show these to finance, since they may have been booked already.
pub fn month_for_expired(
  book: PriceBook,
  quoted: Contract,
  closed_through: Start?,
) -> time.YearMonth? fails MissingStart {
  schedule.month_for_expired(book, quoted, closed_through)
}
