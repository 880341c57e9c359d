// Past sales. A sale of one product is evidence of its standalone price, and a sale of several is
// evidence of what they sell for as a bundle.
import csv
import time
import ./money { Amount, Months, Quantity, TooLarge, Volume }
import ./policy { Name, Period, is_ascending }

part proofs/history

// A row of finance's file. Rows that name the same sale were sold together.
pub data Row {
  sale: Name,
  date: time.Date,
  product: Name,
  quantity: Quantity,
  amount: Amount,
  months: Months? = none,
}

Row is csv.Csv

fn sale_id(row: Row) -> Str { row.sale }
fn product_name(row: Row) -> Str { row.product }

// A sale is read without the policy, so rows that give their months are kept apart from those that
// last for the product's term.
pub data Sold {
  product: Name,
  quantity: Quantity,
  with_months: Int = 0,   // How much of the quantity is on rows that give months,
  unit_months: i128 = 0,  // and what those rows come to.
} where 0 <= with_months <= quantity and with_months <= unit_months

internal fn Sold.volume(self, term: Months?) -> Volume {
  claim result == @volume_for(term)

  months = term else return @quantity
  @unit_months + i128(@quantity - @with_months) * months
}

pub spec fn Sold.volume_for(self, term: Months?) -> Int {
  if term is some(months) { @unit_months + (@quantity - @with_months) * months } else { @quantity }
}

// It keeps only the total, since how that was divided among its rows was just another quote.
pub type Sale {
  pub readonly id: Name,
  pub readonly date: time.Date,
  pub readonly items: List<Sold>,  // There's one for each product, in order of name.
  pub readonly total: Amount,
}
  claim is_ascending(@items.map(item => item.product))

pub type BadSale = several_dates(Name) | too_large(Name)

BadSale is Shown {
  fn text(self) -> Text {
    match self {
      :several_dates(id) => "sale {id}: its rows have different dates"
      :too_large(id) => "sale {id}: {TooLarge {}}"
    }
  }
}

// Names may repeat here, since `read_sales` refuses only the repeats that matter.
fn options_for(text: Str) -> csv.Options {
  csv.Options {
    leniency: csv.Leniency { trim_around_quotes: true },
    header_rules: csv.HeaderRules { duplicate_names: :first },
    max_row_bytes: text.size,
  }
}

// A column that's read can't be repeated, since there's no telling which one is meant.
pub fn read_sales(text: Str) -> List<Sale> {
  header = read_header(text)
  if csv.column_names<Row>().any(used => header.names.count(name => name == used) > 1) {
    fail csv.ParseError { line: header.line, kind: :duplicate_column }
  }

  records = csv.RecordOptions { allow_missing: ["months"], trim_cells: true }
  sales_of(csv.decode_with<Row>(text, options_for(text), records: records))
}

pub data Header { names: List<Text>, line: Int }

// Returns the columns' names as `read_sales` sees them, without reading the rest of the file.
pub fn read_header(text: Str) -> Header {
  var reader = csv.line_reader_with(options_for(text))
  for line in text.split('\n') {
    match reader.add_line(line.trim_suffix("\r")) {
      :row => return Header {
        names: reader.row.map(name => Text(name.trim_chars(blanks))),
        line: reader.line,
      }
      :invalid(kind) => fail csv.ParseError { line: reader.error_line(), kind }
      :need_input => {}
    }
  }

  if reader.end() is :invalid(kind) { fail csv.ParseError { line: reader.error_line(), kind } }
  Header { names: [], line: 1 }
}

// These are what `trim_cells` removes.
const blanks = ascii_set(" \t")

// Gathers rows, which may be in any order, into sales.
pub fn sales_of(take rows: List<Row>) -> List<Sale> {
  rows.sort_by(row => (row.sale[..], row.product[..]))
  proof runs_stay_sorted(rows)

  var sales = List<Sale>()
  for of_sale in rows.chunks_by(sale_id) {
    sales.push(sale_of(of_sale) catch TooLarge(_) { fail BadSale.too_large(of_sale[0].sale) })
  }

  sales
}

fn sale_of(rows: [Row]) -> Sale {
  proved require rows.sorted((a, b) => a.product < b.product)

  first = rows[0]
  if rows.any(row => row.date != first.date) { fail BadSale.several_dates(first.sale) }

  proof runs_ascend(rows)
  items = rows.chunks_by(product_name).map(same => sold_in(same))
  Sale {
    id: first.sale,
    date: first.date,
    items,
    total: money.add_amounts(rows.map(row => row.amount)),
  }
}

// Adds up one product's rows.
fn sold_in(rows: [Row]) -> Sold {
  claim if succeeds { result.product == rows[0].product }

  Sold {
    product: rows[0].product,
    quantity: money.add_quantities(rows.map(row => row.quantity)),
    with_months: rows.sum(row => if row.months is none { 0 } else { row.quantity }),
    unit_months: rows.sum(row => i128(row.quantity) * (row.months else 0)),
  }
}

// A giveaway, such as a free trial, says nothing about what customers pay.
pub fn Sale.is_evidence(self, period: Period) -> Bool { period.has(@date) and @total > 0 }

// The claims have their own copy of that rule, so that a slip in the code doesn't change them.
pub spec fn Sale.counts_in(self, period: Period) -> Bool {
  period.from <= @date <= period.to and @total > 0
}
