// These tests run the real main on a simulated machine.
import json
import time { YearMonth }
import server/scenarios { CommandResult, run_command, write_file }
import ./contract { Contract, Line }
import ./money { Amount, Months, Quantity }

const policy_file: Str = embed "../examples/policy.json"
const sales_file: Str = embed "../examples/sales.csv"
const contracts_file: Str = embed "../examples/contracts.json"
const subscription_policy: Str = embed "../examples/subscription_policy.json"
const subscriptions_file: Str = embed "../examples/subscriptions.json"
const allocate_output: Str = embed "../examples/allocate.txt"
const schedule_output: Str = embed "../examples/schedule.csv"
const prices_output: Str = embed "../examples/prices.txt"

fn with_examples(scene: fn()) {
  files = [
    ("policy", policy_file.bytes),
    ("sales", sales_file.bytes),
    ("contracts", contracts_file.bytes),
  ]
  scenarios.run(main, autostart: false, files: files, scene)
}

// Software and support have terms of 12 months, and training has none.
fn with_subscriptions(scene: fn()) {
  with_examples(() => {
    write_file("policy", subscription_policy)
    scene()
  })
}

// Software is worth 100 a month, and training 2,000.
fn with_estimates(scene: fn()) {
  with_examples(() => {
    write_policy(`
      {
        "software": {"team": "Platform", "term_months": 12,
          "estimate": {"low": 1200, "median": 1200, "high": 1200}},
        "training": {"team": "Education", "estimate": {"low": 2000, "median": 2000, "high": 2000}}
      }
      `)
    write_sales([])
    scene()
  })
}

// One sale is enough for a range or a bundle, unless other rules are given.
fn write_policy(
  products: Str,
  ranges: Str = `{"min_sales": 1}`,
  bundles: Str = `{"min_sales": 1}`,
) {
  period = `"period": {"from": "2026-01-01", "to": "2026-12-31"}`
  rules = "\"ranges\": {ranges}, \"bundles\": {bundles}"
  write_file("policy", "\{{period}, {rules}, \"products\": {products}}")
}

fn write_sales(rows: [Str]) {
  write_file("sales", "sale,date,product,quantity,amount\n" + rows.join("\n"))
}

fn write_sales_with_months(rows: [Str]) {
  write_file("sales", "sale,date,product,quantity,amount,months\n" + rows.join("\n"))
}

// Makes sales whose rows each give a product, a quantity, an amount and perhaps months.
fn repeated_sales(id: Str, count: Size, rows: [Str]) -> Text {
  List.filled_by(count, n => rows.map(row => "{id}{n},2026-03-01,{row}\n").join("")).join("")
}

fn quoted(product: Str, quantity: Quantity, amount: Amount, cost: Amount = 0) -> Line {
  Line { product, quantity, amount, third_party_cost: cost }
}

fn Line.lasting(self, months: Months) -> Line { Line { ..self, months } }

fn Line.starting(self, start: Str) -> Line { Line { ..self, start: month_named(start) } }

fn month_named(text: Str) -> Start { YearMonth.parse(text) else panic("it's a month") }

// These are worth 150,000, and the first two are the example's bundle.
fn renewal_lines(support_cost: Amount) -> List<Line> {
  [
    quoted("software", 100, 100_000),
    quoted("support", 100, 20_000, support_cost),
    quoted("training", 15, 30_000),
  ]
}

// Its discount is all at the foot of its quote.
fn contract_of(id: Str, price: Amount, lines: [Line]) -> Contract {
  Contract { id, price, discount: lines.sum(line => line.amount) - price, lines }
}

fn Contract.starting(self, start: Str) -> Contract {
  Contract { ..self, start: month_named(start) }
}

fn write_contracts(contracts: [Contract]) { write_file("contracts", json.encode(contracts)) }

fn renewal(arguments: Str) -> CommandResult {
  run_command("{arguments} --policy policy --sales sales")
}

fn allocate_quote(id: Str, price: Amount, lines: [Line]) -> CommandResult {
  write_contracts([contract_of(id, price, lines)])
  renewal("allocate contracts")
}

fn schedule_closed(month: Str, contracts: [Contract]) -> CommandResult {
  write_contracts(contracts)
  renewal("schedule contracts --closed-through {month}")
}

fn refusal(message: Str) -> CommandResult {
  CommandResult { exit_code: 2, stderr: "renewal: {message}\n" }
}

fn flagged(heading: Str, reason: Str) -> CommandResult {
  CommandResult { exit_code: 1, stdout: "Contract {heading}: NEEDS REVIEW\n{reason}\n" }
}

fn csv_of(rows: [Text]) -> Text { "contract,month,product,team,revenue\n{rows.join("\n")}\n" }

fn months_warning(product: Str) -> Text {
  "renewal: sales: warning: \"{product}\" has no term in the policy, so its months are ignored\n"
}

fn expired_warning(id: Str, month: Str) -> Text {
  "renewal: contracts: warning: contract {id} is delivered wholly in closed months, "
    + "so its whole price goes in {month}\n"
}

fn review_message(id: Str) -> Text {
  "renewal: contracts: contract {id} needs review, so it isn't scheduled\n"
}

test "the example is allocated, and its flagged deal sets the exit code" with scenarios {
  with_examples(() => {
    expect renewal("allocate contracts") == CommandResult { exit_code: 1, stdout: allocate_output }
  })
}

test "the exit code is 0 if nothing is flagged" with scenarios {
  with_examples(() => {
    expect allocate_quote("R", 500, [quoted("software", 1, 500)]).exit_code == 0

    write_contracts([])
    expect renewal("allocate contracts") == CommandResult {}
  })
}

test "the report says why a bundle was passed over" with scenarios {
  with_examples(() => {
    unusual = [quoted("software", 100, 2500), quoted("support", 1, 2500)]
    expect allocate_quote("R", 5000, unusual).stdout.lines()[1]
      == "software + support usually sells at 20% off, but not in this mix of quantities."

    // These tie with the four agreeing sales of software with support.
    rivals =
      List.filled_by(3, n => "T{n},2026-05-26,software,60,60000\nT{n},2026-05-26,training,5,0\n")
    write_file("sales", sales_file + rivals.join(""))
    tied = [quoted("software", 60, 2000), quoted("support", 60, 2000), quoted("training", 5, 2000)]
    expect allocate_quote("R", 6000, tied).stdout.lines()[1]
      == "software + support usually sells at 20% off, but overlaps a bundle with at least as much evidence."
  })
}

test "an unknown product is flagged, and its name can't control the terminal" with scenarios {
  with_examples(() => {
    expect allocate_quote("R", 5, [quoted("\u{1b}[2J", 1, 5)]) == CommandResult {
      exit_code: 1,
      stdout: "Contract R, price 5.00: NEEDS REVIEW\nThere's no normal price for \u{fffd}[2J.\n",
    }
  })
}

test "a product that's worth nothing isn't said to have no price" with scenarios {
  with_examples(() => {
    write_file(
      "policy",
      policy_file.replace(`"low": 1800, "median": 2000`, `"low": 0.001, "median": 0.001`),
    )

    worthless = [quoted("software", 1, 250), quoted("training", 4, 250)]
    expect allocate_quote("R", 500, worthless) == CommandResult {
      exit_code: 1,
      stdout: "Contract R, price 500.00: NEEDS REVIEW\n"
        + "The standalone value of training comes to 0.00.\n",
    }

    unknown = [quoted("mystery", 1, 250), quoted("training", 4, 250)]
    expect allocate_quote("R", 500, unknown).stdout.lines()[1]
      == "There's no normal price for mystery."
  })
}

test "a deal that's worth too much is flagged" with scenarios {
  with_examples(() => {
    expect allocate_quote("R", 5, [quoted("software", 2_000_000_000, 5)]).stdout.lines() == [
      "Contract R, price 5.00: NEEDS REVIEW",
      "It can't be valued, since a total is too large: amounts may add up to a trillion at most.",
    ]
  })
}

test "bad input is refused, with its file and place" with scenarios {
  with_examples(() => {
    expect renewal("allocate missing") == refusal("missing: no such file or folder")

    write_file("contracts", contracts_file.replace("15000", "15001"))
    expect renewal("allocate contracts")
      == refusal(`contracts: "[1]": its price must equal its lines' amounts less all its discounts`)

    write_file("contracts", contracts_file.replace("R-1002", "R-1001"))
    expect renewal("allocate contracts") == refusal("contracts: contract R-1001 is listed twice")

    write_file("sales", sales_file.replace("S-02", "S-01"))
    expect renewal("allocate contracts")
      == refusal("sales: sale S-01: its rows have different dates")

    write_file("sales", sales_file.replace(",40,", ",0,"))
    expect renewal("allocate contracts")
      == refusal("sales: quantity: must be at least 1, on line 2")

    write_file("policy", policy_file.replace("2026-12-31", "2025-12-31"))
    expect renewal("allocate contracts") == refusal(`policy: "period": ends before it starts`)
  })
}

test "a second sales file or policy doesn't silently replace the first" with scenarios {
  with_examples(() => {
    for option in ["sales", "policy"] {
      result = renewal("allocate contracts --{option} earlier")
      expect result.exit_code == 2 and result.stdout == "" and result.stderr.contains("--{option}")
    }
  })
}

test "prices lists the ranges and the bundles" with scenarios {
  with_examples(() => {
    expect renewal("prices") == CommandResult { stdout: prices_output }

    write_sales([])
    expect renewal("prices").stdout.lines() == [
      "product        low    median      high  based on",
      "software         -         -         -  too few sales, and no estimate",
      "support          -         -         -  too few sales, and no estimate",
      "training  1,800.00  2,000.00  2,200.00  the policy's estimate",
    ]
  })
}

test "either command can print JSON" with scenarios {
  with_examples(() => {
    statements = json.parse(renewal("allocate contracts --json").stdout)
    training = statements.root().item(0).at("finding").at("allocated").at("products").item(2)
    expect training.at("product").text() == "training"
    expect training.at("revenue").json() == "28200.00"
    expect training.at("adjustments").item(2).json() == `{"reason":"own_floor","amount":1200.00}`

    review = statements.root().item(1).at("finding").at("needs_review")
    expect review.at("reason").text() == "below_floors"
      and review.at("short_by").json() == "2900.00"

    book = json.parse(renewal("prices --json").stdout)
    expect book.at("prices").at("support").at("range").at("low").json() == "190.000000"
    expect book.at("bundles").item(0).at("is_supported").bool()
  })
}

// Support is 9% of a bundle with software that sells at 40% off, so the default `mix_tolerance`
// reaches down to nothing.
fn write_little_support() {
  write_policy(
    `{"software": {"team": "Platform"}, "support": {"team": "Care"}, "training": {"team": "Education"}}`
  )
  write_sales([
    "S1,2026-03-02,software,1,1000",
    "S2,2026-03-02,support,1,100",
    "S3,2026-03-02,training,1,2000",
    "S4,2026-03-02,software,91,54600",
    "S4,2026-03-02,support,90,5400",
  ])
}

test "a token unit doesn't complete a bundle in which its product is usually small" with scenarios {
  with_examples(() => {
    write_little_support()
    lines = [
      quoted("software", 1000, 1_000_000),
      quoted("training", 500, 1_000_000),
      quoted("support", 1, 100),
    ]
    report = """
      Contract token, price 1,600,060.00 after 400,040.00 off the quote's total
      software + support usually sells at 40% off, but not in this mix of quantities.

      software x 1000 (Platform)
        quoted within its normal range, 1,000,000.00 to 1,000,000.00  1,000,000.00
        its part of the general discount                               -200,010.00
        revenue                                                         799,990.00

      support x 1 (Care)
        quoted within its normal range, 100.00 to 100.00                    100.00
        its part of the general discount                                    -20.00
        revenue                                                              80.00

      training x 500 (Education)
        quoted within its normal range, 1,000,000.00 to 1,000,000.00  1,000,000.00
        its part of the general discount                               -200,010.00
        revenue                                                         799,990.00

      Revenue by team
        Care                                                                 80.00
        Education                                                       799,990.00
        Platform                                                        799,990.00

      """
    expect allocate_quote("token", 1_600_060, lines) == CommandResult { stdout: report }
  })
}

test "half of a product's lowest usual part completes a bundle, and less doesn't" with scenarios {
  with_examples(() => {
    write_little_support()
    others: List<Line> = [quoted("software", 191, 191_000), quoted("training", 50, 100_000)]
    half = """
      Contract half, price 240,000.00 after 60,000.00 off the quote's total
      software + support usually sells at 40% off, and bears 60,000.00 of the discount.

      software x 191 (Platform)
        quoted within its normal range, 191,000.00 to 191,000.00  191,000.00
        its part of a bundle's discount                           -57,300.00
        revenue                                                   133,700.00

      support x 90 (Care)
        quoted within its normal range, 9,000.00 to 9,000.00        9,000.00
        its part of a bundle's discount                            -2,700.00
        revenue                                                     6,300.00

      training x 50 (Education)
        quoted within its normal range, 100,000.00 to 100,000.00  100,000.00
        revenue                                                   100,000.00

      Revenue by team
        Care                                                        6,300.00
        Education                                                 100,000.00
        Platform                                                  133,700.00

      """
    expect allocate_quote("half", 240_000, others + [quoted("support", 90, 9000)])
      == CommandResult { stdout: half }

    under_half = """
      Contract under-half, price 239,920.00 after 59,980.00 off the quote's total
      software + support usually sells at 40% off, but not in this mix of quantities.

      software x 191 (Platform)
        quoted within its normal range, 191,000.00 to 191,000.00  191,000.00
        its part of the general discount                          -38,200.00
        revenue                                                   152,800.00

      support x 89 (Care)
        quoted within its normal range, 8,900.00 to 8,900.00        8,900.00
        its part of the general discount                           -1,780.00
        revenue                                                     7,120.00

      training x 50 (Education)
        quoted within its normal range, 100,000.00 to 100,000.00  100,000.00
        its part of the general discount                          -20,000.00
        revenue                                                    80,000.00

      Revenue by team
        Care                                                        7,120.00
        Education                                                  80,000.00
        Platform                                                  152,800.00

      """
    expect allocate_quote("under-half", 239_920, others + [quoted("support", 89, 8900)])
      == CommandResult { stdout: under_half }
  })
}

// Calls sold for 0.00000149 each, pings for 0.000099 and events for 0.0001. Tokens have an
// estimate.
fn write_cheap_units() {
  write_policy(`
    {
      "software": {"team": "Platform"},
      "calls": {"team": "API"}, "events": {"team": "API"}, "pings": {"team": "API"},
      "tokens": {"team": "API", "estimate": {"low": 0.000002, "median": 0.000002, "high": 0.000002}}
    }
    `)
  write_sales([
    "S1,2026-03-02,software,1,1000",
    "S2,2026-03-02,calls,1000000000,1490",
    "S3,2026-03-02,events,10000000,1000",
    "S4,2026-03-02,pings,10000000,990",
  ])
}

fn too_small(names: Str) -> Text {
  "The unit price of {names} is too small to measure. Count in thousands or millions."
}

test "a unit price that's too small to measure is flagged" with scenarios {
  with_examples(() => {
    write_cheap_units()
    calls = quoted("calls", 1_000_000_000, 1490)
    expect allocate_quote("calls", 2490, [quoted("software", 1, 1000), calls])
      == flagged("calls, price 2,490.00", too_small("calls"))
    expect allocate_quote("two", 2480, [quoted("pings", 10_000_000, 990), calls])
      == flagged("two, price 2,480.00", too_small("calls, pings"))

    statements = json.parse(renewal("allocate contracts --json").stdout)
    expect statements.root().item(0).at("finding").at("needs_review").json()
      == `{"reason":"price_too_small","products":["calls","pings"]}`
  })
}

test "a tiny price comes before a shortfall, and after every other reason" with scenarios {
  with_examples(() => {
    write_cheap_units()
    pings = quoted("pings", 10_000_000, 990)
    expect allocate_quote("short", 500, [quoted("software", 1, 1000, cost: 600), pings])
      == flagged("short, price 500.00 after 1,490.00 off the quote's total", too_small("pings"))
    expect allocate_quote("one-call", 1000, [quoted("software", 1, 1000), quoted("calls", 1, 0)])
      == flagged("one-call, price 1,000.00", "The standalone value of calls comes to 0.00.")
    expect allocate_quote("R", 990, [pings, quoted("mystery", 1, 0)])
      == flagged("R, price 990.00", "There's no normal price for mystery.")
    expect allocate_quote("R", 990, [pings, quoted("software", 2_000_000_000, 0)]) == flagged(
      "R, price 990.00",
      "It can't be valued, since a total is too large: amounts may add up to a trillion at most.",
    )
  })
}

test "a price of 0.0001 is measured, and a smaller estimate is exact" with scenarios {
  with_examples(() => {
    write_cheap_units()
    lines = [
      quoted("software", 1, 1000),
      quoted("events", 10_000_000, 1000),
      quoted("tokens", 1_000_000_000, 2000),
    ]
    report = """
      Contract measured, price 3,600.00 after 400.00 off the quote's total

      events x 10000000 (API)
        quoted within its normal range, 1,000.00 to 1,000.00     1,000.00
        its part of the general discount                          -100.00
        revenue                                                    900.00

      software x 1 (Platform)
        quoted within its normal range, 1,000.00 to 1,000.00     1,000.00
        its part of the general discount                          -100.00
        revenue                                                    900.00

      tokens x 1000000000 (API)
        quoted within its estimated range, 2,000.00 to 2,000.00  2,000.00
        its part of the general discount                          -200.00
        revenue                                                  1,800.00

      Revenue by team
        API                                                      2,700.00
        Platform                                                   900.00

      """
    expect allocate_quote("measured", 3600, lines) == CommandResult { stdout: report }
  })
}

test "the report shows what a floor moves inside a bundle, once it's passed" with scenarios {
  with_examples(() => {
    just_room = """
      Contract just-room, price 126,000.00 after 24,000.00 off the quote's total
      software + support usually sells at 20% off, and bears 24,000.00 of the discount.

      software x 100 (Platform)
        quoted within its normal range, 95,000.00 to 105,000.00    100,000.00
        its part of a bundle's discount                            -20,000.00
        revenue                                                     80,000.00

      support x 100 (Care)
        quoted within its normal range, 19,000.00 to 21,000.00      20,000.00
        its part of a bundle's discount                             -4,000.00
        revenue                                                     16,000.00

      training x 15 (Education)
        quoted within its estimated range, 27,000.00 to 33,000.00   30,000.00
        revenue                                                     30,000.00

      Revenue by team
        Care                                                        16,000.00
        Education                                                   30,000.00
        Platform                                                    80,000.00

      """
    expect allocate_quote("just-room", 126_000, renewal_lines(support_cost: 16_000))
      == CommandResult { stdout: just_room }

    floor = """
      Contract floor, price 126,000.00 after 24,000.00 off the quote's total
      software + support usually sells at 20% off, and bears 24,000.00 of the discount.

      software x 100 (Platform)
        quoted within its normal range, 95,000.00 to 105,000.00    100,000.00
        its part of a bundle's discount                            -20,000.00
        floors move part of its bundle's discount                   -3,000.00
        revenue                                                     77,000.00

      support x 100 (Care)
        quoted within its normal range, 19,000.00 to 21,000.00      20,000.00
        its part of a bundle's discount                             -4,000.00
        floors move part of its bundle's discount                   +3,000.00
        revenue                                                     19,000.00

      training x 15 (Education)
        quoted within its estimated range, 27,000.00 to 33,000.00   30,000.00
        revenue                                                     30,000.00

      Revenue by team
        Care                                                        19,000.00
        Education                                                   30,000.00
        Platform                                                    77,000.00

      """
    expect allocate_quote("floor", 126_000, renewal_lines(support_cost: 19_000))
      == CommandResult { stdout: floor }

    statements = json.parse(renewal("allocate contracts --json").stdout)
    software = statements.root().item(0).at("finding").at("allocated").at("products").item(0)
    expect software.at("adjustments").item(1).json()
      == `{"reason":"bundle_floors","amount":-3000.00}`
  })
}

test "what a floor moves inside a bundle is apart from what the whole deal pays" with scenarios {
  with_examples(() => {
    deeper = """
      Contract deeper, price 113,400.00 after 36,600.00 off the quote's total
      software + support usually sells at 20% off, and bears 24,000.00 of the discount.

      software x 100 (Platform)
        quoted within its normal range, 95,000.00 to 105,000.00    100,000.00
        its part of a bundle's discount                            -20,000.00
        floors move part of its bundle's discount                   -3,000.00
        its part of the general discount                            -7,700.00
        other products are raised to their floors                   -1,367.29
        revenue                                                     67,932.71

      support x 100 (Care)
        quoted within its normal range, 19,000.00 to 21,000.00      20,000.00
        its part of a bundle's discount                             -4,000.00
        floors move part of its bundle's discount                   +3,000.00
        its part of the general discount                            -1,900.00
        it's raised to its floor                                    +1,900.00
        revenue                                                     19,000.00

      training x 15 (Education)
        quoted within its estimated range, 27,000.00 to 33,000.00   30,000.00
        its part of the general discount                            -3,000.00
        other products are raised to their floors                     -532.71
        revenue                                                     26,467.29

      Revenue by team
        Care                                                        19,000.00
        Education                                                   26,467.29
        Platform                                                    67,932.71

      """
    expect allocate_quote("deeper", 113_400, renewal_lines(support_cost: 19_000))
      == CommandResult { stdout: deeper }

    above_value = """
      Contract above-value, price 138,000.00 after 12,000.00 off the quote's total
      software + support usually sells at 20% off, and bears 12,000.00 of the discount.

      software x 100 (Platform)
        quoted within its normal range, 95,000.00 to 105,000.00    100,000.00
        its part of a bundle's discount                            -10,000.00
        floors move part of its bundle's discount                   -2,000.00
        other products are raised to their floors                     -745.76
        revenue                                                     87,254.24

      support x 100 (Care)
        quoted within its normal range, 19,000.00 to 21,000.00      20,000.00
        its part of a bundle's discount                             -2,000.00
        floors move part of its bundle's discount                   +2,000.00
        it's raised to its floor                                    +1,000.00
        revenue                                                     21,000.00

      training x 15 (Education)
        quoted within its estimated range, 27,000.00 to 33,000.00   30,000.00
        other products are raised to their floors                     -254.24
        revenue                                                     29,745.76

      Revenue by team
        Care                                                        21,000.00
        Education                                                   29,745.76
        Platform                                                    87,254.24

      """
    expect allocate_quote("above-value", 138_000, renewal_lines(support_cost: 21_000))
      == CommandResult { stdout: above_value }
  })
}

test "a misspelled product in past sales is ignored, with a warning" with scenarios {
  with_examples(() => {
    write_file(
      "sales",
      sales_file
        .replace("02-20,support", "02-20,Support")
        .replace("04-08,support", "04-08,Support"),
    )
    report = """
      Contract misspelled, price 126,000.00 after 24,000.00 off the quote's total

      software x 100 (Platform)
        quoted within its normal range, 95,000.00 to 105,000.00    100,000.00
        its part of the general discount                           -16,000.00
        revenue                                                     84,000.00

      support x 100 (Care)
        quoted within its normal range, 19,000.00 to 21,000.00      20,000.00
        its part of the general discount                            -3,200.00
        revenue                                                     16,800.00

      training x 15 (Education)
        quoted within its estimated range, 27,000.00 to 33,000.00   30,000.00
        its part of the general discount                            -4,800.00
        revenue                                                     25,200.00

      Revenue by team
        Care                                                        16,800.00
        Education                                                   25,200.00
        Platform                                                    84,000.00

      """
    warning = "renewal: sales: warning: \"Support\" isn't in the policy, which leaves out 2 paid sales in the period\n"
    expect allocate_quote("misspelled", 126_000, renewal_lines(support_cost: 0))
      == CommandResult { stdout: report, stderr: warning }
  })
}

test "an unknown column is ignored, with a warning that changes nothing else" with scenarios {
  with_examples(() => {
    report = """
      Contract columns, price 126,000.00 after 24,000.00 off the quote's total
      software + support usually sells at 20% off, and bears 24,000.00 of the discount.

      software x 100 (Platform)
        quoted within its normal range, 95,000.00 to 105,000.00    100,000.00
        its part of a bundle's discount                            -20,000.00
        revenue                                                     80,000.00

      support x 100 (Care)
        quoted within its normal range, 19,000.00 to 21,000.00      20,000.00
        its part of a bundle's discount                             -4,000.00
        revenue                                                     16,000.00

      training x 15 (Education)
        quoted within its estimated range, 27,000.00 to 33,000.00   30,000.00
        revenue                                                     30,000.00

      Revenue by team
        Care                                                        16,000.00
        Education                                                   30,000.00
        Platform                                                    80,000.00

      """
    expect allocate_quote("columns", 126_000, renewal_lines(support_cost: 0))
      == CommandResult { stdout: report }

    with_currency = sales_file.replace("\n", ",USD\n").replace("amount,USD", "amount,currency")
    warning = "renewal: sales: warning: column 6, \"currency\", is ignored\n"
    for command in ["allocate contracts", "allocate contracts --json", "prices", "prices --json"] {
      write_file("sales", sales_file)
      clean = renewal(command)
      write_file("sales", with_currency)
      expect clean.stderr == "" and renewal(command) == CommandResult { ..clean, stderr: warning }
    }
  })
}

table ExtraColumn | heading: Str      | shown: Str {
  currency        | "currency"        | "currency"
  spaced          | " discount\t"     | "discount"
  other_case      | "Amount"          | "Amount"
  with_comma      | ` "net, of tax" ` | "net, of tax"
  two_lines       | "\"amount\n\""    | "amount\u{fffd}"
  unnamed         | ""                | ""
}

// These are in order of name, and only support is in the policy.
table Spelling | product: Str {
  capital      | "Support"
  addon        | "addon"
  support      | "support"
}

table Day | date: Str    | is_in_period: Bool {
  before  | "2025-12-31" | false
  first   | "2026-01-01" | true
  last    | "2026-12-31" | true
  after   | "2027-01-01" | false
}

// A sale is paid for on its first row, if at all.
type DrawnSale { rows: List<Spelling>, day: Day, is_paid: Bool }
type Place = Int where 0 <= it <= 5

test "all that's ignored in past sales gets one warning, in order, and nothing else does" (
  extras: List<(ExtraColumn, Place)>,
  sales: List<DrawnSale>,
  is_from_excel: Bool,
) with scenarios {
  var columns: List<ExtraColumn?> = List.filled(5, none)
  for (extra, place) in extras { columns.insert(place, extra) }

  var rows: List<List<Text>> = [["sale", " date", `"product"`, "quantity ", "amount"]]
  for number, sale in sales {
    for i, row in sale.rows {
      rows.push([
        "S{number}",
        sale.day.date,
        row.product,
        "1",
        if sale.is_paid and i == 0 { "9" } else { "0" },
      ])
    }
  }

  var warnings = ""
  for at, column in columns {
    extra = column else continue
    for i, edit row in rows {
      row.insert(at, if i == 0 { extra.heading } else { "x" })
    }

    warnings += "renewal: sales: warning: column {at + 1}, \"{extra.shown}\", is ignored\n"
  }

  for spelling in [Spelling.capital, Spelling.addon] {
    count = sales.count(sale => sale.is_paid and sale.day.is_in_period and sale.rows.has(spelling))
    if count == 0 { continue }
    warnings += "renewal: sales: warning: \"{spelling.product}\" isn't in the policy, which leaves out "
      + "{count.with_noun("paid sale", "paid sales")} in the period\n"
  }

  lines = rows.map(row => row.join(","))
  file = if is_from_excel { "\u{feff}" + lines.join("\r\n") } else { "\n" + lines.join("\n") }
  with_examples(() => {
    write_file("sales", file)
    result = renewal("prices")
    expect result.exit_code == 0 and result.stderr == warnings
  })
}

test "three years of a subscription are worth three terms" with scenarios {
  with_subscriptions(() => {
    lines = [
      quoted("software", 100, 300_000).lasting(36),
      quoted("support", 100, 60_000).lasting(36),
      quoted("training", 15, 30_000),
    ]
    report = """
      Contract three-years, price 318,000.00 after 72,000.00 off the quote's total
      software + support usually sells at 20% off, and bears 72,000.00 of the discount.

      software x 3600 unit-months (Platform)
        quoted within its normal range, 285,000.00 to 315,000.00   300,000.00
        its part of a bundle's discount                            -60,000.00
        revenue                                                    240,000.00

      support x 3600 unit-months (Care)
        quoted within its normal range, 57,000.00 to 63,000.00      60,000.00
        its part of a bundle's discount                            -12,000.00
        revenue                                                     48,000.00

      training x 15 (Education)
        quoted within its estimated range, 27,000.00 to 33,000.00   30,000.00
        revenue                                                     30,000.00

      Revenue by team
        Care                                                        48,000.00
        Education                                                   30,000.00
        Platform                                                   240,000.00

      """
    expect allocate_quote("three-years", 318_000, lines) == CommandResult { stdout: report }
  })
}

test "a subscription's floor follows its length" with scenarios {
  with_subscriptions(() => {
    lines = [
      quoted("software", 100, 8333.33).lasting(1),
      quoted("support", 100, 1666.67).lasting(1),
    ]
    one_month = """
      Contract one-month, price 8,000.00 after 2,000.00 off the quote's total
      software + support usually sells at 20% off, and bears 2,000.00 of the discount.

      software x 100 unit-months (Platform)
        quoted within its normal range, 7,916.67 to 8,750.00   8,333.33
        its part of a bundle's discount                       -1,666.67
        revenue                                                6,666.66

      support x 100 unit-months (Care)
        quoted within its normal range, 1,583.33 to 1,750.00   1,666.67
        its part of a bundle's discount                         -333.33
        revenue                                                1,333.34

      Revenue by team
        Care                                                   1,333.34
        Platform                                               6,666.66

      """
    expect allocate_quote("one-month", 8000, lines) == CommandResult { stdout: one_month }

    support = quoted("support", 100, 60_000, cost: 12_000).lasting(36)
    long_floor = """
      Contract long-floor, price 28,499.99 after 31,500.01 off the quote's total: NEEDS REVIEW
      It's 0.01 short of its floors, which come to 28,500.00.

      product  third-party cost      floor
      support         12,000.00  28,500.00

      """
    expect allocate_quote("long-floor", 28_499.99, [support])
      == CommandResult { exit_code: 1, stdout: long_floor }
  })
}

test "a bundle's mix goes by length as well as quantity" with scenarios {
  with_subscriptions(() => {
    lines = [
      quoted("software", 100, 300_000).lasting(36),
      quoted("support", 100, 5000).lasting(3),
      quoted("training", 15, 30_000),
    ]
    report = """
      Contract short-support, price 301,500.00 after 33,500.00 off the quote's total
      software + support usually sells at 20% off, but not in this mix of quantities.

      software x 3600 unit-months (Platform)
        quoted within its normal range, 285,000.00 to 315,000.00   300,000.00
        its part of the general discount                           -30,000.00
        revenue                                                    270,000.00

      support x 300 unit-months (Care)
        quoted within its normal range, 4,750.00 to 5,250.00         5,000.00
        its part of the general discount                              -500.00
        revenue                                                      4,500.00

      training x 15 (Education)
        quoted within its estimated range, 27,000.00 to 33,000.00   30,000.00
        its part of the general discount                            -3,000.00
        revenue                                                     27,000.00

      Revenue by team
        Care                                                         4,500.00
        Education                                                   27,000.00
        Platform                                                   270,000.00

      """
    expect allocate_quote("short-support", 301_500, lines) == CommandResult { stdout: report }
  })
}

test "a subscription's value is rounded once, however many lines it has" with scenarios {
  with_subscriptions(() => {
    software = quoted("software", 1, 83).lasting(1)
    lines = [software, software, software, quoted("support", 1, 16).lasting(1)]
    report = """
      Contract rounded-once, price 265.00
      software + support usually sells at 20% off, but not in this mix of quantities.

      software x 3 unit-months (Platform)
        quoted within its normal range, 237.50 to 262.50  249.00
        it's valued at its standalone price                +1.00
        its part of the general discount                   -1.57
        revenue                                           248.43

      support x 1 unit-month (Care)
        quoted within its normal range, 15.83 to 17.50     16.00
        it's valued at its standalone price                +0.67
        its part of the general discount                   -0.10
        revenue                                            16.57

      Revenue by team
        Care                                               16.57
        Platform                                          248.43

      """
    expect allocate_quote("rounded-once", 265, lines) == CommandResult { stdout: report }
  })
}

test "only a subscription's JSON has unit-months and a term" with scenarios {
  with_subscriptions(() => {
    lines = [quoted("software", 3, 2500), quoted("training", 1, 2500)]
    write_contracts([contract_of("R", 5000, lines)])
    statements = renewal("allocate contracts --json").stdout
    expect statements.contains(`"team":"Platform","quantity":3,"unit_months":36,"standalone"`)
    expect statements.contains(`"team":"Education","quantity":1,"standalone"`)

    book = renewal("prices --json").stdout
    expect book.contains(`"source":"history","sales":5,"term_months":12}`)
    expect book.contains(`"source":"estimate","sales":1}`)
  })
}

test "prices gives a subscription's term, even if it has no price" with scenarios {
  with_subscriptions(() => {
    expect renewal("prices").stdout == prices_output.replace("5 sales", "5 sales, for 12 months")

    write_sales([])
    expect renewal("prices").stdout.lines()[1].ends_with("and no estimate, for 12 months")
  })
}

test "a line of over 120 months is refused" with scenarios {
  with_subscriptions(() => {
    line = `{"product": "software", "quantity": 1, "amount": 1000, "months": 121}`
    write_file("contracts", `[{"id": "X", "price": 1000, "lines": [` + line + "]}]")
    expect renewal("allocate contracts")
      == refusal(`contracts: "[0].lines[0].months": must be 1 to 120`)
  })
}

fn no_term(names: Str) -> Text { "Months are given for {names}, but the policy has no term." }

test "months for a product with no term are flagged, ahead of a shortfall" with scenarios {
  with_subscriptions(() => {
    lines = [quoted("software", 1, 1000), quoted("training", 1, 2000, cost: 1500).lasting(12)]
    expect allocate_quote("no-term", 1000, lines) == flagged(
      "no-term, price 1,000.00 after 2,000.00 off the quote's total",
      no_term("training"),
    )
  })
}

test "each product with months and no term is named once, after every other reason" with scenarios {
  with_examples(() => {
    write_cheap_units()
    software = quoted("software", 1, 1000).lasting(1)
    expect allocate_quote("R", 2000, [software, quoted("events", 1000, 0).lasting(3), software])
      == flagged("R, price 2,000.00", no_term("events, software"))

    statements = json.parse(renewal("allocate contracts --json").stdout)
    expect statements.root().item(0).at("finding").at("needs_review").json()
      == `{"reason":"not_a_subscription","products":["events","software"]}`

    for (product, quantity) in [
      ("pings", 1000),
      ("calls", 1),
      ("mystery", 1),
      ("software", 2_000_000_000),
    ] {
      other = quoted(product, quantity, 0)
      without_months = allocate_quote("R", 1000, [quoted("software", 1, 1000), other])
      expect without_months.exit_code == 1
      expect allocate_quote("R", 1000, [software, other.lasting(6)]) == without_months
    }
  })
}

test "past sales of any length give prices for one term, and bundles' discounts" with scenarios {
  with_examples(() => {
    write_policy(
      `
        {
          "hosting":
            {"team": "Cloud", "term_months": 1, "estimate": {"low": 9, "median": 10, "high": 11}},
          "software": {"team": "Platform", "term_months": 12},
          "training": {"team": "Education"}
        }
        `,
      ranges: `{"min_sales": 3, "middle_percent": 100}`,
      bundles: `{"min_sales": 2}`,
    )
    write_sales_with_months([
      "S1,2026-03-02,software,10,27000,36",
      "S2,2026-03-02,software,10,10000,",
      "S3,2026-03-02,software,1,600,7",
      "S3,2026-03-02,software,2,1300,7",
      "T1,2026-03-02,training,1,1900,",
      "T2,2026-03-02,training,2,4000,6",
      "T3,2026-03-02,training,1,2100,",
      "B1,2026-03-02,software,10,24000,36",
      "B1,2026-03-02,hosting,10,2880,36",
      "B2,2026-03-02,software,10,4480,6",
      "B2,2026-03-02,hosting,10,0,6",
    ])
    report = """
      product        low    median          high  based on
      hosting       9.00     10.00         11.00  the policy's estimate, for 1 month
      software    900.00  1,000.00  1,085.714286  3 sales, for 12 months
      training  1,900.00  2,000.00      2,100.00  3 sales

      bundle              usual discount  agreeing sales  supported
      hosting + software             20%          2 of 2  yes

      """
    expect renewal("prices") == CommandResult { stdout: report, stderr: months_warning("training") }
  })
}

test "a short sale is refused if it puts a whole term's price over a trillion" with scenarios {
  with_subscriptions(() => {
    write_sales_with_months([
      "S1,2026-03-02,software,1,500000000000,6",
      "S2,2025-03-02,software,1,1000000000000,1",
      "S3,2026-03-02,software,{Int.max_value()},1,120",
    ])
    expect renewal("prices").exit_code == 0

    write_sales_with_months(["S1,2026-03-02,software,1,500000000000.01,6"])
    expect renewal("prices")
      == refusal("sales: sale S1: a total is too large: amounts may add up to a trillion at most")
  })
}

test "ignored months get one warning for each product, after the others" with scenarios {
  with_examples(() => {
    write_sales_with_months([
      "S1,2026-03-02,training,1,2000,6",
      "S2,2026-03-02,training,1,2000,1",
      "S3,2026-03-02,webinar,1,50,12",
      "S3,2026-03-02,software,1,0,12",
      "S4,2025-12-31,support,1,200,12",
      "S5,2026-03-02,support,1,0,12",
      "S6,2026-03-02,support,1,200,",
    ])
    unlisted = "renewal: sales: warning: \"webinar\" isn't in the policy, which leaves out 1 paid sale in the period\n"
    expect renewal("prices").stderr
      == unlisted + months_warning("software") + months_warning("training")
  })
}

test "a schedule is in order of contract, month and product, with the usual warnings"
    with scenarios {
  with_subscriptions(() => {
    write_file("contracts", subscriptions_file)
    expect renewal("schedule contracts") == CommandResult { stdout: schedule_output }

    write_file("sales", sales_file.replace("\n", ",12\n").replace("amount,12", "amount,months"))
    expect renewal("schedule contracts")
      == CommandResult { stdout: schedule_output, stderr: months_warning("training") }
  })
}

test "a flagged contract is named, and the others are still scheduled" with scenarios {
  with_subscriptions(() => {
    contracts = `
      [
        {"id": "Ramp, \"West\"", "price": 6000, "start": "2027-01", "lines": [
          {"product": "software", "quantity": 12, "amount": 3000, "months": 3, "discount": 3000},
          {"product": "software", "quantity": 24, "amount": 4000, "months": 2, "start": "2027-03"},
          {"product": "software", "quantity": 24, "amount": 2000, "months": 1, "start": "2027-07"}]},
        {"id": "too-cheap", "price": 100, "discount": 19900, "start": "2027-01", "lines": [
          {"product": "support", "quantity": 100, "amount": 20000}]},
        {"id": "two-cents", "price": 0.02, "start": "2027-01", "lines": [
          {"product": "software", "quantity": 1, "amount": 0.02, "months": 5}]}
      ]
      `
    rows = `
      contract,month,product,team,revenue
      "Ramp, ""West""",2027-01,software,Platform,666.66
      "Ramp, ""West""",2027-02,software,Platform,666.67
      "Ramp, ""West""",2027-03,software,Platform,2000.00
      "Ramp, ""West""",2027-04,software,Platform,1333.33
      "Ramp, ""West""",2027-07,software,Platform,1333.34
      two-cents,2027-03,software,Platform,0.01
      two-cents,2027-05,software,Platform,0.01

      `
    write_file("contracts", contracts)
    expect renewal("schedule contracts")
      == CommandResult { exit_code: 1, stdout: rows, stderr: review_message("too-cheap") }

    as_json = renewal("schedule contracts --json")
    expect as_json.exit_code == 1
    expect report.schedule_header
        + report.schedule_csv(json.decode<List<MonthRevenue>>(as_json.stdout))
      == rows
  })
}

test "a schedule can be one JSON list" with scenarios {
  with_subscriptions(() => {
    contracts = `
      [
        {"id": "J", "price": 1920, "discount": 480, "start": "2027-12", "lines": [
          {"product": "software", "quantity": 12, "amount": 2000, "months": 2},
          {"product": "support", "quantity": 12, "amount": 400, "months": 2,
            "third_party_cost": 380.01}]}
      ]
      `
    rows = [
      `{"contract":"J","month":"2027-12","product":"software","team":"Platform","revenue":769.99}`,
      `{"contract":"J","month":"2027-12","product":"support","team":"Care","revenue":190.00}`,
      `{"contract":"J","month":"2028-01","product":"software","team":"Platform","revenue":770.00}`,
      `{"contract":"J","month":"2028-01","product":"support","team":"Care","revenue":190.01}`,
    ]
    write_file("contracts", contracts)
    expect renewal("schedule contracts --json") == CommandResult { stdout: "[{rows.join(",")}]\n" }
  })
}

test "a schedule with no rows is just its header, or an empty list" with scenarios {
  with_subscriptions(() => {
    write_contracts([])
    expect renewal("schedule contracts")
      == CommandResult { stdout: "contract,month,product,team,revenue\n" }
    expect renewal("schedule contracts --json") == CommandResult { stdout: "[]\n" }
  })
}

test "nothing is scheduled if any line has no start" with scenarios {
  with_subscriptions(() => {
    contracts = `
      [
        {"id": "dated", "price": 1000, "start": "2027-01", "lines": [
          {"product": "software", "quantity": 1, "amount": 1000}]},
        {"id": "half-dated", "price": 1200, "lines": [
          {"product": "software", "quantity": 1, "amount": 1000, "start": "2027-01"},
          {"product": "support", "quantity": 1, "amount": 200}]}
      ]
      `
    write_file("contracts", contracts)
    expect renewal("schedule contracts")
      == refusal("contracts: contract half-dated has a line with no start")
  })
}

test "a late renewal is spread over its open months" with scenarios {
  with_subscriptions(() => {
    late = contract_of("R-1", 12_000, [quoted("software", 12, 12_000)]).starting("2027-01")
    rows = List.filled_by(10, at => "R-1,2027-{(3 + at).zero_pad(2)},software,Platform,1200.00")
    expect schedule_closed("2027-02", [late]) == CommandResult { stdout: csv_of(rows) }
  })
}

test "closed months move no revenue between products" with scenarios {
  with_subscriptions(() => {
    lines = [
      quoted("software", 10, 5000).lasting(5),
      quoted("support", 10, 1000).lasting(5),
      quoted("training", 1, 2000).starting("2027-02"),
    ]
    rows = csv_of([
      "R-2,2027-01,software,Platform,1111.11",
      "R-2,2027-01,support,Care,222.22",
      "R-2,2027-02,software,Platform,1111.11",
      "R-2,2027-02,support,Care,222.22",
      "R-2,2027-02,training,Education,2000.00",
      "R-2,2027-03,software,Platform,1111.12",
      "R-2,2027-03,support,Care,222.22",
    ])
    expect schedule_closed("2026-12", [contract_of("R-2", 6000, lines).starting("2026-11")])
      == CommandResult { stdout: rows }
  })
}

test "lines keep their starts and lengths when a month is closed" with scenarios {
  with_subscriptions(() => {
    lines = [
      quoted("software", 12, 4000).lasting(4),
      quoted("software", 12, 2000).lasting(2).starting("2027-03"),
      quoted("software", 12, 1000).lasting(1).starting("2027-07"),
    ]
    rows = csv_of([
      "R-3,2027-02,software,Platform,1166.66",
      "R-3,2027-03,software,Platform,2333.34",
      "R-3,2027-04,software,Platform,2333.33",
      "R-3,2027-07,software,Platform,1166.67",
    ])
    expect schedule_closed("2027-01", [contract_of("R-3", 7000, lines).starting("2027-01")])
      == CommandResult { stdout: rows }
  })
}

test "the months are closed for every contract, in JSON too" with scenarios {
  with_subscriptions(() => {
    lines = [quoted("software", 1, 100).lasting(3)]
    contracts = [
      contract_of("R-5", 100, lines).starting("2027-04"),
      contract_of("R-4", 100, lines).starting("2027-02"),
    ]
    rows = [
      `{"contract":"R-5","month":"2027-04","product":"software","team":"Platform","revenue":33.33}`,
      `{"contract":"R-5","month":"2027-05","product":"software","team":"Platform","revenue":33.33}`,
      `{"contract":"R-5","month":"2027-06","product":"software","team":"Platform","revenue":33.34}`,
      `{"contract":"R-4","month":"2027-04","product":"software","team":"Platform","revenue":100.00}`,
    ]
    write_contracts(contracts)
    expect renewal("schedule contracts --closed-through 2027-03 --json")
      == CommandResult { stdout: "[{rows.join(",")}]\n" }
  })
}

test "a contract is flagged as usual when a month is closed" with scenarios {
  with_subscriptions(() => {
    contracts = [
      contract_of("R-6", 900, [quoted("support", 10, 900)]).starting("2027-01"),
      contract_of("R-7", 500, [quoted("support", 10, 500).lasting(3)]).starting("2027-01"),
    ]
    expect schedule_closed("2027-01", contracts) == CommandResult {
      exit_code: 1,
      stdout: csv_of(["R-7,2027-02,support,Care,250.00", "R-7,2027-03,support,Care,250.00"]),
      stderr: review_message("R-6"),
    }
  })
}

test "a product with nothing left to deliver is booked in the first open month" with scenarios {
  with_subscriptions(() => {
    lines = [quoted("software", 12, 4000).lasting(4), quoted("training", 1, 2000)]
    late = contract_of("R", 6000, lines).starting("2027-01")
    rows = csv_of([
      "R,2027-03,software,Platform,2000.00",
      "R,2027-03,training,Education,2000.00",
      "R,2027-04,software,Platform,2000.00",
    ])
    expect schedule_closed("2027-02", [late]) == CommandResult { stdout: rows }
  })
}

test "the earliest and latest starts can be closed" with scenarios {
  with_subscriptions(() => {
    early = contract_of("R", 2000, [quoted("training", 1, 2000)]).starting("1900-01")
    for (closed, open) in [("1900-01", "1900-02"), ("2999-12", "3000-01")] {
      expect schedule_closed(closed, [early]) == CommandResult {
        stdout: csv_of(["R,{open},training,Education,2000.00"]),
        stderr: expired_warning("R", open),
      }
    }
  })
}

test "--closed-through takes one month, written as a start is" with scenarios {
  with_subscriptions(() => {
    contracts = [contract_of("R-1", 12_000, [quoted("software", 12, 12_000)]).starting("2027-01")]
    for month in ["1899-12", "3000-01"] {
      expect schedule_closed(month, contracts)
        == refusal("--closed-through: must be from 1900-01 to 2999-12 (see --help)")
    }

    for month in ["2027-13", "2027-00", "2027-2", "2027-02-28", "February"] {
      expect schedule_closed(month, contracts)
        == refusal("--closed-through must be a year and month, such as 2026-01 (see --help)")
    }

    expect renewal("schedule contracts --closed-through 2027-02 --closed-through 2027-01")
      == refusal("--closed-through was given twice (see --help)")
  })
}

test "only schedule takes --closed-through" with scenarios {
  with_subscriptions(() => {
    for command in ["allocate contracts", "prices"] {
      expect renewal("{command} --closed-through 2027-02")
        == refusal("unknown option --closed-through (see --help)")
    }
  })
}

// Software fetches 66.666… a year, alone or with training.
fn full_price_sales(count: Size) -> Text {
  (software, training) = ("software,10000,2000000,36", "training,100,200000,")
  repeated_sales("A", count, [software])
    + repeated_sales("C", count, [training])
    + repeated_sales("D", count, [software, training])
}

test "sales at full price don't block a real bundle" with scenarios {
  with_examples(() => {
    write_policy(
      `
        {
          "software": {"team": "Platform", "term_months": 12},
          "support": {"team": "Care", "term_months": 12},
          "training": {"team": "Education"}
        }
        `,
      ranges: `{}`,
      bundles: `{}`,
    )
    write_sales_with_months([
      full_price_sales(5),
      repeated_sales("B", 5, ["support,10000,300000,36"]),
      repeated_sales("E", 5, ["software,10000,1600000,36", "support,10000,240000,36"]),
    ])
    lines = [
      quoted("software", 1000, 200_000).lasting(36),
      quoted("support", 1000, 30_000).lasting(36),
      quoted("training", 10, 20_000),
    ]
    report = """
      Contract R-1, price 204,000.00 after 46,000.00 off the quote's total
      software + support usually sells at 20% off, and bears 46,000.00 of the discount.

      software x 36000 unit-months (Platform)
        quoted within its normal range, 200,000.00 to 200,000.00  200,000.00
        its part of a bundle's discount                           -40,000.00
        revenue                                                   160,000.00

      support x 36000 unit-months (Care)
        quoted within its normal range, 30,000.00 to 30,000.00     30,000.00
        its part of a bundle's discount                            -6,000.00
        revenue                                                    24,000.00

      training x 10 (Education)
        quoted within its normal range, 20,000.00 to 20,000.00     20,000.00
        revenue                                                    20,000.00

      Revenue by team
        Care                                                       24,000.00
        Education                                                  20,000.00
        Platform                                                  160,000.00

      """
    expect allocate_quote("R-1", 204_000, lines) == CommandResult { stdout: report }
  })
}

// Hosting's price is nearer to the millionth below it, and software's to the one above.
fn write_recurring_decimals() {
  write_policy(
    `
      {
        "hosting": {"team": "Cloud"},
        "software": {"team": "Platform", "term_months": 12, "floor_percent": 100},
        "training": {"team": "Education"}
      }
      `,
    ranges: `{"min_sales": 2}`,
    bundles: `{"min_sales": 2}`,
  )
  write_sales_with_months([full_price_sales(2), repeated_sales("B", 2, ["hosting,30000,1000000,"])])
}

test "a range's ends are rounded outward, and its median to the nearest" with scenarios {
  with_examples(() => {
    write_recurring_decimals()
    report = """
      product         low     median       high  based on
      hosting   33.333333  33.333333  33.333334  2 sales
      software  66.666666  66.666667  66.666667  2 sales, for 12 months
      training   2,000.00   2,000.00   2,000.00  2 sales

      bundle               usual discount  agreeing sales  supported
      software + training              0%          0 of 2  no

      """
    expect renewal("prices") == CommandResult { stdout: report }
  })
}

test "an unchanged renewal is within its range, and covers a floor of 100%" with scenarios {
  with_examples(() => {
    write_recurring_decimals()
    software = """
      Contract same-software, price 2,000,000.00

      software x 360000 unit-months (Platform)
        quoted within its normal range, 1,999,999.98 to 2,000,000.01  2,000,000.00
        it's valued at its standalone price                                  +0.01
        its part of the general discount                                     -0.01
        revenue                                                       2,000,000.00

      Revenue by team
        Platform                                                      2,000,000.00

      """
    seats = quoted("software", 10_000, 2_000_000).lasting(36)
    expect allocate_quote("same-software", 2_000_000, [seats]) == CommandResult { stdout: software }

    hosting = """
      Contract same-hosting, price 1,000,000.00

      hosting x 30000 (Cloud)
        quoted within its normal range, 999,999.99 to 1,000,000.02  1,000,000.00
        it's valued at its standalone price                                -0.01
        its part of the price above standalone value                       +0.01
        revenue                                                     1,000,000.00

      Revenue by team
        Cloud                                                       1,000,000.00

      """
    expect allocate_quote("same-hosting", 1_000_000, [quoted("hosting", 30_000, 1_000_000)])
      == CommandResult { stdout: hosting }
  })
}

test "finished work is booked in the first open month, unless it's still running" with scenarios {
  with_estimates(() => {
    (class, classes) = (quoted("training", 1, 2000), quoted("training", 2, 4000))
    seats = quoted("software", 10, 2000).lasting(2)
    later_class = [quoted("training", 10, 20_000), class.starting("2029-06")]
    three_classes = [
      class,
      class.starting("2027-02"),
      classes.starting("2027-03"),
      classes.starting("2027-05"),
    ]
    class_done = [quoted("software", 10, 4000).lasting(4), class]
    contracts = [
      contract_of("later-class", 22_000, later_class).starting("2027-01"),
      contract_of("three-classes", 10_000, three_classes).starting("2026-12"),
      contract_of("paused", 4000, [seats, seats.starting("2027-04")]).starting("2027-01"),
      contract_of("running", 4000, [seats, seats.starting("2027-03")]).starting("2027-01"),
      contract_of("class-done", 6000, class_done).starting("2027-01"),
    ]
    rows = csv_of([
      "later-class,2027-03,training,Education,20000.00",
      "later-class,2029-06,training,Education,2000.00",
      "three-classes,2027-03,training,Education,6666.66",
      "three-classes,2027-05,training,Education,3333.34",
      "paused,2027-03,software,Platform,2000.00",
      "paused,2027-04,software,Platform,1000.00",
      "paused,2027-05,software,Platform,1000.00",
      "running,2027-03,software,Platform,2000.00",
      "running,2027-04,software,Platform,2000.00",
      "class-done,2027-03,software,Platform,2000.00",
      "class-done,2027-03,training,Education,2000.00",
      "class-done,2027-04,software,Platform,2000.00",
    ])
    expect schedule_closed("2027-02", contracts) == CommandResult { stdout: rows }
  })
}

// Each product is worth 1,000. A link is a pair of them, its count of sales, and what each fetched.
fn write_chain(links: [(Str, Str, Size, Int)]) {
  estimate = `"estimate": {"low": 1000, "median": 1000, "high": 1000}`
  products =
    ["A", "B", "C", "D"].map(name => "\"{name}\": \{\"team\": \"Team {name}\", {estimate}}")
  sales = links.map(((one, other, count, amount)) => {
    repeated_sales("{one}{other}", count, ["{one},10,{amount}", "{other},10,{amount}"])
  })

  write_policy("\{{products.join(",")}}")
  write_sales([sales.join("")])
}

fn ten_of_each(products: [Str]) -> List<Line> { products.map(name => quoted(name, 10, 10_000)) }

test "a bundle that's beaten blocks no other, even one that it ties with" with scenarios {
  with_examples(() => {
    write_chain([("A", "B", 7, 8000), ("B", "C", each(6, 5), 8000), ("C", "D", 5, 5000)])
    report = """
      Contract chain, price 26,000.00 after 14,000.00 off the quote's total
      A + B usually sells at 20% off, and bears 4,000.00 of the discount.
      B + C usually sells at 20% off, but overlaps a bundle with at least as much evidence.
      C + D usually sells at 50% off, and bears 10,000.00 of the discount.

      A x 10 (Team A)
        quoted within its estimated range, 10,000.00 to 10,000.00  10,000.00
        its part of a bundle's discount                            -2,000.00
        revenue                                                     8,000.00

      B x 10 (Team B)
        quoted within its estimated range, 10,000.00 to 10,000.00  10,000.00
        its part of a bundle's discount                            -2,000.00
        revenue                                                     8,000.00

      C x 10 (Team C)
        quoted within its estimated range, 10,000.00 to 10,000.00  10,000.00
        its part of a bundle's discount                            -5,000.00
        revenue                                                     5,000.00

      D x 10 (Team D)
        quoted within its estimated range, 10,000.00 to 10,000.00  10,000.00
        its part of a bundle's discount                            -5,000.00
        revenue                                                     5,000.00

      Revenue by team
        Team A                                                      8,000.00
        Team B                                                      8,000.00
        Team C                                                      5,000.00
        Team D                                                      5,000.00

      """
    expect allocate_quote("chain", 26_000, ten_of_each(["A", "B", "C", "D"]))
      == CommandResult { stdout: report }
  })
}

fn rulings_in(result: CommandResult) -> List<Text> {
  result.stdout.lines().filter(line => line.contains("usually sells")).map(line => Text(line))
}

fn revenues_in(result: CommandResult) -> List<Text> {
  result.stdout.lines()
    .filter_map(line => line.strip_prefix("  revenue").map(rest => Text(rest.trim())))
}

test "a bundle isn't beaten by one that isn't in the deal" with scenarios {
  with_examples(() => {
    write_chain([("A", "B", 7, 8000), ("B", "C", 6, 8000), ("C", "D", 5, 5000)])
    result = allocate_quote("without-A", 21_000, ten_of_each(["B", "C", "D"]))
    expect rulings_in(result) == [
      "B + C usually sells at 20% off, and bears 4,000.00 of the discount.",
      "C + D usually sells at 50% off, but overlaps a bundle with at least as much evidence.",
    ]
    expect revenues_in(result) == ["6,461.54", "6,461.54", "8,076.92"]
  })
}

test "unbeaten bundles that tie don't apply, and still block a weaker one" with scenarios {
  with_examples(() => {
    write_chain([("A", "B", 7, 8000), ("B", "C", 7, 8000), ("C", "D", 5, 5000)])
    result = allocate_quote("tie-at-the-top", 26_000, ten_of_each(["A", "B", "C", "D"]))
    expect rulings_in(result) == [
      "A + B usually sells at 20% off, but overlaps a bundle with at least as much evidence.",
      "B + C usually sells at 20% off, but overlaps a bundle with at least as much evidence.",
      "C + D usually sells at 50% off, but overlaps a bundle with at least as much evidence.",
    ]
    expect revenues_in(result) == ["6,500.00", "6,500.00", "6,500.00", "6,500.00"]
  })
}

test "an expired contract is booked with a warning" with scenarios {
  with_estimates(() => {
    contracts = [
      contract_of("R-2025", 12_000, [quoted("software", 10, 12_000)]).starting("2025-01"),
      contract_of("R-2027", 3000, [quoted("software", 10, 3000).lasting(3)]).starting("2027-01"),
    ]
    expect schedule_closed("2027-02", contracts) == CommandResult {
      stdout: csv_of([
        "R-2025,2027-03,software,Platform,12000.00",
        "R-2027,2027-03,software,Platform,3000.00",
      ]),
      stderr: expired_warning("R-2025", "2027-03"),
    }

    mistyped = schedule_closed("2072-02", contracts)
    expect mistyped.exit_code == 0
    expect mistyped.stderr
      == expired_warning("R-2025", "2072-03") + expired_warning("R-2027", "2072-03")
  })
}

// These count from 2027-01, so that a drawn line often ends on or just after the closed month.
type Offset = Int where 0 <= it <= 5
type Length = Int where 1 <= it <= 3

// A line with no length is training.
type DrawnLine { start: Offset, length: Length? }
type Deal = paid | free | below_floors
type DrawnContract { first: DrawnLine, others: [DrawnLine?; 2], deal: Deal }

fn month_at(offset: Int) -> Text { "2027-{(offset + 1).zero_pad(2)}" }

fn DrawnContract.lines(self) -> List<DrawnLine> { [@first] + @others.filter_map(line => line) }

fn DrawnContract.named(self, id: Str) -> Contract {
  var lines = @lines().map(line => {
    product = if line.length is none { "training" } else { "software" }
    Line { ..quoted(product, 1, 100), months: line.length }.starting(month_at(line.start))
  })

  if @deal is :below_floors { lines[0].third_party_cost = 101 }
  contract_of(id, if @deal is :free { 0 } else { 100 }, lines).starting("2027-01")
}

test "each scheduled contract with nothing left to deliver gets one warning, and no other does" (
  drawn: List<DrawnContract>,
  closed: Offset,
  is_json: Bool,
) with scenarios {
  var contracts = List<Contract>(), messages = ""
  for at, each in drawn {
    id = "R{drawn.size - at}"
    contracts.push(each.named(id))
    if each.deal is :below_floors {
      messages += review_message(id)
    } else if each.lines().all(line => line.start + (line.length else 1) - 1 <= closed) {
      messages += expired_warning(id, month_at(closed + 1))
    }
  }

  with_estimates(() => {
    result = schedule_closed(month_at(closed) + if is_json { " --json" } else { "" }, contracts)
    expect result.stderr == messages
    expect (result.exit_code == 0) == drawn.all(each => each.deal is not :below_floors)
    expect not renewal("schedule contracts").stderr.contains("warning")
  })
}

test "two unused columns with one name are both ignored" with scenarios {
  with_examples(() => {
    write_policy(`{"training": {"team": "Education"}}`)
    rows = [
      "note,sale,date,product,quantity,note,amount",
      "won,S-1,2026-03-01,training,1,7,1900",
      "won,S-2,2026-03-01,training,2,7,4000",
      "won,S-3,2026-03-01,training,10,7,21000",
    ]
    write_file("sales", rows.join("\n"))
    expect renewal("prices") == CommandResult {
      stdout: "product        low    median      high  based on\n"
        + "training  1,900.00  2,000.00  2,100.00  3 sales\n",
      stderr: "renewal: sales: warning: column 1, \"note\", is ignored\n"
        + "renewal: sales: warning: column 6, \"note\", is ignored\n",
    }
  })
}

test "a repeated column that's read is refused, even after one that isn't" with scenarios {
  with_examples(() => {
    write_file(
      "sales",
      "sale,date,product,quantity,amount,note,note,amount\nS-1,2026-03-01,training,1,1900,a,b,1\n",
    )
    expect renewal("prices") == refusal("sales: two columns have the same name, on line 1")
  })
}
