// The helpers for the tests in command/, which run the real main on a simulated machine. They set
// up its files, run it, and word the answers that several subjects expect.
import json
import time { YearMonth }
import server/scenarios { CommandResult, run_command, write_file }
import ./contract { Contract, Line }
import ./money { Amount, Months, Quantity }

pub const policy_file: Str = embed "../examples/policy.json"
pub const sales_file: Str = embed "../examples/sales.csv"
pub const contracts_file: Str = embed "../examples/contracts.json"
const subscription_policy: Str = embed "../examples/subscription_policy.json"

pub fn with_examples(scene: fn()) {
  files = [
    ("policy", policy_file.bytes),
    ("sales", sales_file.bytes),
    ("contracts", contracts_file.bytes),
  ]
  scenarios.run(main, autostart: false, files: files, scene)
}

// Software and support have terms of 12 months, and training has none.
pub fn with_subscriptions(scene: fn()) {
  with_examples(() => {
    write_file("policy", subscription_policy)
    scene()
  })
}

// The products are those of `with_subscriptions`. Software with support always sold one for one, at
// 20% off.
pub fn with_short_history(scene: fn()) {
  with_examples(() => {
    write_policy(
      `
        {
          "software": {"team": "Platform", "term_months": 12},
          "support": {"team": "Care", "floor_percent": 50, "term_months": 12},
          "training": {"team": "Education", "estimate": {"low": 1800, "median": 2000, "high": 2200}}
        }
        `,
      ranges: `{"min_sales": 3}`,
      bundles: `{"min_sales": 2}`,
    )
    write_sales([
      "S0,2026-03-01,software,1,950",
      "S1,2026-03-01,software,1,1000",
      "S2,2026-03-01,software,1,1050",
      "C0,2026-03-01,support,1,190",
      "C1,2026-03-01,support,1,200",
      "C2,2026-03-01,support,1,210",
      repeated_sales("B", 2, ["software,10,8000", "support,10,1600"]),
    ])
    scene()
  })
}

// Software is worth 100 a month, and training 2,000.
pub fn with_estimates(scene: fn()) {
  with_examples(() => {
    write_policy(`
      {
        "software": {"team": "Platform", "term_months": 12,
          "estimate": {"low": 1200, "median": 1200, "high": 1200}},
        "training": {"team": "Education", "estimate": {"low": 2000, "median": 2000, "high": 2000}}
      }
      `)
    write_sales([])
    scene()
  })
}

// One sale is enough for a range or a bundle, unless other rules are given.
pub fn write_policy(
  products: Str,
  ranges: Str = `{"min_sales": 1}`,
  bundles: Str = `{"min_sales": 1}`,
) {
  period = `"period": {"from": "2026-01-01", "to": "2026-12-31"}`
  rules = "\"ranges\": {ranges}, \"bundles\": {bundles}"
  write_file("policy", "\{{period}, {rules}, \"products\": {products}}")
}

pub fn write_sales(rows: [Str]) {
  write_file("sales", "sale,date,product,quantity,amount\n" + rows.join("\n"))
}

pub fn write_sales_with_months(rows: [Str]) {
  write_file("sales", "sale,date,product,quantity,amount,months\n" + rows.join("\n"))
}

// Makes sales whose rows each give a product, a quantity, an amount and perhaps months.
pub fn repeated_sales(id: Str, count: Size, rows: [Str]) -> Text {
  List.filled_by(count, n => rows.map(row => "{id}{n},2026-03-01,{row}\n").join("")).join("")
}

// Software fetches 66.666… a year, alone or with training.
pub fn full_price_sales(count: Size) -> Text {
  (software, training) = ("software,10000,2000000,36", "training,100,200000,")
  repeated_sales("A", count, [software])
    + repeated_sales("C", count, [training])
    + repeated_sales("D", count, [software, training])
}

fn month_named(text: Str) -> Start { YearMonth.parse(text) else panic("it's a month") }

pub fn quoted(
  product: Str,
  quantity: Quantity,
  amount: Amount,
  cost: Amount = 0,
  months: Months? = none,
  start: Str? = none,
) -> Line {
  Line { product, quantity, amount, third_party_cost: cost, months, start: start.map(month_named) }
}

// These are worth 150,000, and the first two are the example's bundle.
pub fn renewal_lines(support_cost: Amount) -> List<Line> {
  [
    quoted("software", 100, 100_000),
    quoted("support", 100, 20_000, support_cost),
    quoted("training", 15, 30_000),
  ]
}

// Any discount that its lines don't carry is at the foot of its quote.
pub fn contract_of(id: Str, price: Amount, lines: [Line], start: Str? = none) -> Contract {
  discount = lines.sum(line => line.amount - line.discount) - price
  Contract { id, price, discount, lines, start: start.map(month_named) }
}

pub fn write_contracts(contracts: [Contract]) { write_file("contracts", json.encode(contracts)) }

pub fn renewal(arguments: Str) -> CommandResult {
  run_command("{arguments} --policy policy --sales sales")
}

pub fn allocate_quote(id: Str, price: Amount, lines: [Line]) -> CommandResult {
  write_contracts([contract_of(id, price, lines)])
  renewal("allocate contracts")
}

pub fn schedule_closed(closed_through: Str, contracts: [Contract]) -> CommandResult {
  write_contracts(contracts)
  renewal("schedule contracts --closed-through {closed_through}")
}

pub fn refusal(message: Str) -> CommandResult {
  CommandResult { exit_code: 2, stderr: "renewal: {message}\n" }
}

pub fn csv_of(rows: [Text]) -> Text { "contract,month,product,team,revenue\n{rows.join("\n")}\n" }

pub fn months_warning(product: Str) -> Text {
  "renewal: sales: warning: \"{product}\" has no term in the policy, so its months are ignored\n"
}

pub fn expired_warning(id: Str, month: Str) -> Text {
  "renewal: contracts: warning: contract {id} is delivered wholly in closed months, "
    + "so its whole price goes in {month}\n"
}

pub fn review_message(id: Str) -> Text {
  "renewal: contracts: contract {id} needs review, so it isn't scheduled\n"
}
