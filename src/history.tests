fn read(rows: [Str]) -> List<Sale> {
  read_sales("sale,date,product,quantity,amount\n" + rows.join("\n"))
}

test "a sale's rows are gathered, wherever they are" {
  sales = read([
    "S1,2026-03-01,support,2,10.00",
    "S2,2026-03-02,support,1,7",
    "S1, 2026-03-01, software, 4, 100.50",
    "S1,2026-03-01,support,3,0",
  ])

  expect sales.map(sale => sale.total) == [110.50, 7]
  expect sales[0].items
    == [Sold { product: "software", quantity: 4 }, Sold { product: "support", quantity: 5 }]
}

test "spaces around a quoted cell are ignored too" {
  expect read([`S1, 2026-03-01, "support, gold" , 2, 10`])[0].items
    == [Sold { product: "support, gold", quantity: 2 }]
  expect read([
    `S1, 2026-03-01, "support, 2, 10`,
    "S2, 2026-03-01, a, 2, 10",
  ]) fails csv.ParseError { .. }
}

test "a row may be of any length" {
  expect read(["{"S".repeat(2_000_000)},2026-03-01,a,1,1"]).size == 1
}

test "there may be no sales" { expect read([]).is_empty() }

test "a row that makes no sense is refused, with its line" {
  expect read(["S1,2026-03-01,a,0,1"]) fails csv.RecordError { column: "quantity", line: 2, .. }
  expect read(["S1,2026-03-01,a,1,-1"]) fails csv.RecordError { column: "amount", .. }
  expect read(["S1,2026-03-01,a,1,0.005"]) fails csv.RecordError { column: "amount", .. }
  expect read(["S1,2026-02-30,a,1,1"]) fails csv.RecordError { column: "date", .. }
  expect read([",2026-03-01,a,1,1"]) fails csv.RecordError { column: "sale", .. }
}

test "two sales that share an id aren't taken for a bundle" {
  expect read(["S1,2026-03-01,a,1,1", "S1,2026-04-01,b,1,1"]) fails BadSale.several_dates("S1")
}

test "a sale that adds up to too much is refused" {
  expect read(["S1,2026-03-01,a,1,1000000000000", "S1,2026-03-01,b,1,1"]) fails BadSale.too_large(
    "S1"
  )
}

fn read_with_months(rows: [Str]) -> List<Sale> {
  read_sales("sale,date,product,quantity,amount,months\n" + rows.join("\n"))
}

test "months that aren't a whole number from 1 to 120 are refused" {
  row = "S1,2026-03-01,a,1,1,{each("0", "121", "-1", "1.5", "a year")}"
  expect read_with_months([row]) fails csv.RecordError { column: "months", line: 2, .. }
}

type Seats = Int where 1 <= it <= 1_000_000

test "each row counts for its months, or for the term if they're blank" (
  first: (Seats, Months?),
  others: List<(Seats, Months?)>,
  term: Months,
) {
  drawn = others + [first]
  lines =
    drawn.map(((seats, months)) => "S1,2026-03-01,a,{seats},1, {months.map(n => "{n}") else ""}")
  sold = read_with_months([lines.join("\n")])[0].items[0]
  expect sold.volume(term) == drawn.sum(((seats, months)) => seats * (months else term))
  expect sold.volume(none) == drawn.sum(((seats, _)) => seats)
}

type Few = Int where 1 <= it <= 3
type DrawnRow { sale: Few, product: Few, quantity: Few, amount: Few }

test "every row is counted once, under its own sale and product" (drawn: List<DrawnRow>) {
  lines =
    drawn.map(row => "S{row.sale},2026-03-0{row.sale},p{row.product},{row.quantity},{row.amount}")
  sales = read([lines.join("\n")])

  for number in 1..=3 {
    rows = drawn.filter(row => row.sale == number)
    expect sales.count(sale => sale.id == "S{number}") == min(rows.size, 1)
    found = sales.first_where(sale => sale.id == "S{number}") else continue
    expect found.date.day == number and found.total.units == 100 * rows.sum(row => row.amount)
    for product in 1..=3 {
      expect found.items.filter(item => item.product == "p{product}").sum(item => item.quantity)
        == rows.filter(row => row.product == product).sum(row => row.quantity)
    }
  }
}

test "a header is read alone, or refused as the whole file would be" {
  expect read_header("a, b\n\"never closed") == Header { names: ["a", "b"], line: 1 }
  expect read_header("").names.is_empty()

  expect read_header("\na,\"b") fails csv.ParseError { line: 2, kind: :unclosed_quote }
  expect read_header("a,b\"c") fails csv.ParseError { line: 1, kind: :bare_quote }
}

// The first six are read.
table Column | cell: Str {
  sale       | "S1"
  date       | "2026-03-01"
  product    | "a"
  quantity   | "2"
  amount     | "10"
  months     | "3"
  note       | "won"
  region     | "7"
}

type Spelling = plain | spaced | in_quotes
type Place = Int where 0 <= it <= 6

table heading(name: Str, spelling: Spelling) -> Text {
  _ | :plain     => name
  _ | :spaced    => " {name}\t"
  _ | :in_quotes => "\"{name}\""
}

test "more columns change no sale, unless they repeat one that's read" (
  extras: [(Column, Spelling, Place)?; 3],
  has_row: Bool,
) {
  var header = Column.all[..6].map(column => Text(column.name))
  var cells = Column.all[..6].map(column => Text(column.cell))
  plain = read_with_months([if has_row { cells.join(",") } else { "" }])
  added = extras.filter_map(extra => extra)
  for (column, spelling, place) in added {
    header.insert(place, heading(column.name, spelling))
    cells.insert(place, column.cell)
  }

  file = "\n{header.join(",")}\n" + if has_row { cells.join(",") } else { "" }
  if added.all(((column, _, _)) => column is :note | :region) {
    expect read_sales(file) == plain
  } else {
    expect read_sales(file) fails csv.ParseError { line: 2, kind: :duplicate_column }
  }
}
