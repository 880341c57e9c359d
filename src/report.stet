// Lays out the library's answers as text for people to read, and a schedule as CSV or JSON.
import csv
import json
import printf
import unicode
import ./bundles { Bundle }
import ./money { Money, Percent, TooLarge, UnitPrice }
import ./price_book { PriceBook }
import ./review { Review }
import ./schedule { MonthRevenue }
import ./statement { ProductRevenue, Revenues, Standing, Statement }
import ./verdict { Ruling }

pub fn statement_text(statement: Statement) -> Text {
  var heading = "Contract {statement.contract}, price {amount(statement.price)}"
  if statement.discount_at_foot > 0 {
    heading += " after {amount(statement.discount_at_foot)} off the quote's total"
  }

  match statement.finding {
    :allocated(revenues) => line(heading) + revenues_text(revenues)
    :needs_review(review) => line("{heading}: NEEDS REVIEW") + review_text(review)
  }
}

fn revenues_text(revenues: Revenues) -> Text {
  var rows = List<List<Text>>()
  for product in revenues.products { rows.append(product_rows(product)) }
  rows.append([[], ["Revenue by team"]])
  for total in revenues.teams { rows.push(["  {total.team}", amount(total.revenue)]) }

  rulings = revenues.bundles.map(ruling => line(ruling_text(ruling)))
  rulings.join("") + unicode.format_table(rows, [:left, :right])
}

fn product_rows(product: ProductRevenue) -> List<List<Text>> {
  valued = product.valued.value
  kind = if valued.source is :estimate { "estimated" } else { "normal" }
  range = "{kind} range, {amount(valued.standalone.low)} to {amount(valued.standalone.high)}"
  sold: Text = match valued.unit_months {
    some(1) => "1 unit-month"
    some(count) => "{count} unit-months"
    none => "{valued.quantity}"
  }

  var rows: List<List<Text>> = [
    [],
    ["{valued.product} x {sold} ({valued.team})"],
    ["  quoted {preposition(product.quote_is)} its {range}", amount(product.quoted)],
  ]

  for step in product.adjustments {
    sign = if step.amount > 0 { "+" } else { "" }
    rows.push(["  {step.reason.description}", "{sign}{amount(step.amount)}"])
  }

  rows.push(["  revenue", amount(product.revenue)])
  rows
}

table preposition(standing: Standing) -> Str {
  :below_range  => "below"
  :within_range => "within"
  :above_range  => "above"
}

fn ruling_text(ruling: Ruling) -> Text {
  verdict = match ruling.verdict {
    :applies => "and bears {amount(ruling.confined)} of the discount"
    :unusual_mix => "but not in this mix of quantities"
    :overlaps => "but overlaps a bundle with at least as much evidence"
  }

  "{bundle_name(ruling.bundle)} usually sells at {percent(ruling.bundle.usual_discount)} off, {verdict}."
}

fn review_text(review: Review) -> Text {
  match review {
    :too_large => line("It can't be valued, since {TooLarge {}}.")
    :no_normal_price(unpriced) =>
      line("There's no normal price for {unpriced.products.join(", ")}.")
    :worth_nothing(unpriced) =>
      line("The standalone value of {unpriced.products.join(", ")} comes to 0.00.")
    :price_too_small(unpriced) => line(
      "The unit price of {unpriced.products.join(", ")} is too small to measure. Count in thousands or millions."
    )
    :not_a_subscription(unpriced) =>
      line("Months are given for {unpriced.products.join(", ")}, but the policy has no term.")
    :below_floors(shortfall) => {
      var rows: List<List<Text>> = [[], ["product", "third-party cost", "floor"]]
      for valued in shortfall.products {
        rows.push([valued.product, amount(valued.third_party_cost), amount(valued.floor)])
      }

      line(
        "It's {amount(shortfall.short_by)} short of its floors, which come to {amount(shortfall.floors)}."
      ) + unicode.format_table(rows, [:left, :right, :right])
    }
  }
}

pub fn price_book_text(book: PriceBook) -> Text {
  sold_together = book.supported + book.unsupported
  if sold_together.is_empty() { return ranges_text(book) }
  "{ranges_text(book)}\n{bundles_text(sold_together)}"
}

fn ranges_text(book: PriceBook) -> Text {
  var rows: List<List<Text>> = [["product", "low", "median", "high", "based on"]]
  for name, product in book.policy.products {
    term = product.term_months.map(months => ", for {months.with_noun("month", "months")}") else ""
    price = book.prices.get(name) else {
      rows.push([name, "-", "-", "-", "too few sales, and no estimate{term}"])
      continue
    }

    range = price.range
    source: Text = match price.source {
      :history => price.sales.with_noun("sale", "sales")
      :estimate => "the policy's estimate"
    }

    rows.push([
      name,
      per_unit(range.low),
      per_unit(range.median),
      per_unit(range.high),
      source + term,
    ])
  }

  unicode.format_table(rows, [:left, :right, :right, :right])
}

fn bundles_text(sold_together: [Bundle]) -> Text {
  var rows: List<List<Text>> = [["bundle", "usual discount", "agreeing sales", "supported"]]
  for bundle in sold_together {
    rows.push([
      bundle_name(bundle),
      percent(bundle.usual_discount),
      "{bundle.agreeing_sales} of {bundle.sales}",
      if bundle.is_supported { "yes" } else { "no" },
    ])
  }

  unicode.format_table(rows, [:left, :right, :right])
}

// Lays out a schedule a contract at a time, since a line can have 120 rows and they needn't all be
// kept. Print what `begin` returns, then what each `add` does, and last what `finish` does.
pub type ScheduleWriter = as_csv | as_json(json.Encoder)

pub fn ScheduleWriter.new(is_json: Bool) -> ScheduleWriter {
  if is_json { :as_json(json.Encoder.new()) } else { :as_csv }
}

pub fn ScheduleWriter.begin(edit self) -> Text {
  match edit self {
    :as_csv => "contract,month,product,team,revenue\n"
    :as_json(list) => {
      list.open_list()
      ""
    }
  }
}

pub fn ScheduleWriter.add(edit self, rows: [MonthRevenue]) -> Text {
  match edit self {
    :as_csv => csv_rows(rows)
    :as_json(list) => {
      for row in rows { list.add_value(row, json.encode_to<MonthRevenue>) }
      list.take_written()
    }
  }
}

pub fn ScheduleWriter.finish(edit self) -> Text {
  match edit self {
    :as_csv => ""
    :as_json(list) => {
      list.close_list()
      "{list.take_written()}\n"
    }
  }
}

// Another program reads this, so names are written exactly as they were given.
fn csv_rows(rows: [MonthRevenue]) -> Text {
  var out = csv.Writer.for_programs(',', line_ending: :lf)
  for row in rows {
    out.write_row([row.contract, "{row.month}", row.product, row.team, "{row.revenue}"])
  }

  out.take_text()
}

// Names come from files, so their control characters mustn't reach a terminal.
fn line(text: Str) -> Text { "{printf.replace_control_chars(text)}\n" }

fn bundle_name(bundle: Bundle) -> Text { bundle.products.join(" + ") }
fn amount(value: Money) -> Text { value.text().with_commas() }
fn percent(value: Percent) -> Text { "{value.text().without_trailing_zeros()}%" }

// Shows more than two decimal places only if they're needed.
fn per_unit(price: UnitPrice) -> Text {
  if price % 0.01 == 0 and Money.from_decimal(price, :down) is some(exact) { return amount(exact) }
  price.text().without_trailing_zeros().with_commas()
}

expect per_unit(1200.5) == "1,200.50" and per_unit(0.0004) == "0.0004"
