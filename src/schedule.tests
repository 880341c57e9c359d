import random
import ./policy { Product }
import ./samples { Sample, book_of, bundle_past, sample_policy }

// These are the first three samples' terms. Training has none.
const terms = [1, 12, 7]

fn book() -> PriceBook {
  var rules = sample_policy()
  for at, term in terms {
    rules.products[Sample.all[at].name] = Product {
      team: "Team {at}",
      floor_percent: 60,
      term_months: term,
    }
  }

  book_of(bundle_past(), rules)
}

fn month_after(months: Int, from: YearMonth = YearMonth { year: 2027, month: 11 }) -> YearMonth {
  from.plus_months(months) else panic("it's before the year 10000")
}

fn months_of(line: Line) -> Int {
  product = Sample.from_name(line.product) else panic("it's listed")
  line.months else terms.get(Int(product)) else 1
}

fn start_of(line: Line) -> YearMonth { line.start else month_after(0) }

// It's quoted at about its standalone value.
fn draw_line(edit rng: random.Rng) -> Line {
  at = rng.below(Sample.all.size)
  var line = Line { product: Sample.all[at].name, quantity: 1 + rng.below(5), amount: 0 }
  if at < terms.size and rng.below(3) > 0 { line.months = 1 + rng.below(1 + rng.below(120)) }
  if rng.below(2) == 0 { line.start = month_after(rng.below(60) - 20) }
  cents = Sample.all[at].cents * line.quantity * months_of(line) / (terms.get(at) else 1)
  Line { ..line, amount: Money.units(cents), third_party_cost: Money.units(rng.below(cents)) }
}

fn draw_contract(edit rng: random.Rng) -> Contract {
  count = 1 + rng.below(7)
  lines = List.filled_by(count, _ => draw_line(edit rng))
  quoted = lines.sum(line => line.amount)
  discount = Money.units(rng.below(quoted.units * 2 / 5))
  Contract { id: "R1", price: quoted - discount, discount, lines, start: month_after(0) }
}

// A slow, plain version, which lists every unit that's delivered and walks through the calendar.
fn model_rows(
  contract: Contract,
  shares: [Share],
  closed_through: Start? = none,
) -> List<MonthRevenue> {
  var units = List<(Text, YearMonth)>()
  for line in contract.lines {
    for later in 0..months_of(line) {
      units.grow_by(line.quantity, (line.product, month_after(later, start_of(line))))
    }
  }

  first_open = if closed_through is some(last_closed) {
    month_after(1, last_closed)
  } else {
    month_after(-21)
  }

  subscriptions = Sample.all[..terms.size].map(product => Text(product.name))
  running = subscriptions.filter(name => units.has((name, first_open)))
  units.retain(((name, when)) => when >= first_open or not running.has(name))

  var rows = List<MonthRevenue>()
  for month in first_open.through(month_after(160)) {
    for share in shares {
      (product, team) = (share.valued.product, share.valued.team)
      delivered = units.count(((name, when)) => name == product and when <= month)
      whole = units.count(((name, _)) => name == product)
      earned = Money.units(share.revenue.units * delivered / whole)
      revenue = earned - rows.filter(row => row.product == product).sum(row => row.revenue)
      if revenue != 0 {
        rows.push(MonthRevenue { contract: "R1", month, product, team, revenue })
      }
    }
  }

  rows
}

test "a schedule matches a plain model" (seed: u64) {
  var rng = random.new(seed)
  contract = draw_contract(edit rng)
  expected: Schedule = match allocate(book(), contract.deal()) {
    :allocated(allocation) => :scheduled(model_rows(contract, allocation.shares))
    :needs_review(review) => :needs_review(review)
  }

  expect Schedule(book(), contract) == expected
}

// It may be before any line starts, or after they all end.
fn draw_closed(edit rng: random.Rng) -> Start { month_after(rng.below(1 + rng.below(180)) - 22) }

test "a schedule with closed months matches the model" (seed: u64) {
  var rng = random.new(seed)
  contract = draw_contract(edit rng)
  closed_through = draw_closed(edit rng)
  expected: Schedule = match allocate(book(), contract.deal()) {
    :allocated(allocation) => :scheduled(model_rows(contract, allocation.shares, closed_through))
    :needs_review(review) => :needs_review(review)
  }

  expect Schedule(book(), contract, closed_through) == expected
}

// Splits it by quantity or into two periods, if it can be. The first part keeps the money.
fn halves_of(edit rng: random.Rng, line: Line) -> List<Line> {
  rest = Line { ..line, amount: 0, third_party_cost: 0 }
  if line.quantity > 1 and rng.below(2) == 0 {
    quantity = 1 + rng.below(line.quantity - 1)
    return [Line { ..line, quantity }, Line { ..rest, quantity: line.quantity - quantity }]
  }

  if months_of(line) == 1 { return [line] }
  months = 1 + rng.below(months_of(line) - 1)
  start = month_after(months, start_of(line))
  [Line { ..line, months }, Line { ..rest, months: months_of(line) - months, start }]
}

// A shortfall lists each product's quantity, which grows when a line is split into periods.
fn Schedule.without_quantities(self) -> Text {
  :needs_review(:below_floors(short)) = self else return "{self}"
  "{short.short_by} short of {short.products.map(valued => (valued.product, valued.floor))}"
}

test "splitting lines and moving the discount changes no schedule or flag" {
  prices = book()
  var rng = random.new(1), closings = random.new(2), scheduled = 0
  for _ in 0..500 {
    contract = draw_contract(edit rng)
    var lines = List<Line>()
    for line in contract.lines {
      for half in halves_of(edit rng, line) { lines.append(halves_of(edit rng, half)) }
    }

    rng.shuffle(edit lines)
    lines[0].discount = contract.discount
    before = Schedule(prices, contract)
    split = Contract { ..contract, discount: 0, lines }
    after = Schedule(prices, split)
    expect after.without_quantities() == before.without_quantities()
    if before is :scheduled(_) { scheduled += 1 }

    closed_through = draw_closed(edit closings)
    expect Schedule(prices, split, closed_through).without_quantities()
      == Schedule(prices, contract, closed_through).without_quantities()
  }

  expect 250 < scheduled < 450
}

test "a schedule may run from the first start to ten years after the last" {
  lines: List<Line> = [
    Line { product: "hosting", quantity: 1, amount: 1200, months: 120 },
    Line { product: "hosting", quantity: 1, amount: 10, start: YearMonth { year: 1900, month: 1 } },
  ]
  contract = Contract { id: "R1", price: 1210, lines, start: YearMonth { year: 2999, month: 12 } }
  :scheduled(rows) = Schedule(book(), contract) else panic("it covers its floor")
  expect rows.size == 121 and rows.all(row => row.revenue == 10)
  expect "{rows[0].month} {rows[1].month} {rows[120].month}" == "1900-01 2999-12 3009-11"
}

test "a line needs a start, even in a contract that would be flagged" {
  lines: List<Line> = [Line { product: each("software", "mystery"), quantity: 1, amount: 100 }]
  contract = Contract { id: "R1", price: 100, lines }
  expect Schedule(book(), contract) fails MissingStart { contract: "R1" }
  expect month_for_expired(book(), contract, month_after(0)) fails MissingStart { contract: "R1" }
}
