// Runs `allocate`, to see which bundles apply.
import server/scenarios { CommandResult, write_file }
import ../contract { Line }
import ../main {
  allocate_quote, contract_of, full_price_sales, quoted, renewal, repeated_sales, sales_file,
  with_examples, with_subscriptions, write_contracts, write_policy, write_sales,
  write_sales_with_months,
}

fn rulings_in(result: CommandResult) -> List<Text> {
  result.stdout.lines().filter(line => line.contains("usually sells")).map(line => Text(line))
}

fn revenues_in(result: CommandResult) -> List<Text> {
  result.stdout.lines()
    .filter_map(line => line.strip_prefix("  revenue").map(rest => Text(rest.trim())))
}

test "the report says why a bundle was passed over" with scenarios {
  with_examples(() => {
    unusual = [quoted("software", 100, 2500), quoted("support", 1, 2500)]
    expect allocate_quote("R", 5000, unusual).stdout.lines()[1]
      == "software + support usually sells at 20% off, but not in this mix of quantities."

    // These tie with the four agreeing sales of software with support.
    rivals =
      List.filled_by(3, n => "T{n},2026-05-26,software,60,60000\nT{n},2026-05-26,training,5,0\n")
    write_file("sales", sales_file + rivals.join(""))
    tied = [quoted("software", 60, 2000), quoted("support", 60, 2000), quoted("training", 5, 2000)]
    expect allocate_quote("R", 6000, tied).stdout.lines()[1]
      == "software + support usually sells at 20% off, but overlaps a bundle with at least as much evidence."
  })
}

// Support is 9% of a bundle with software that sells at 40% off, so the default `mix_tolerance`
// reaches down to nothing.
fn write_little_support() {
  write_policy(
    `{"software": {"team": "Platform"}, "support": {"team": "Care"}, "training": {"team": "Education"}}`
  )
  write_sales([
    "S1,2026-03-02,software,1,1000",
    "S2,2026-03-02,support,1,100",
    "S3,2026-03-02,training,1,2000",
    "S4,2026-03-02,software,91,54600",
    "S4,2026-03-02,support,90,5400",
  ])
}

test "a token unit doesn't complete a bundle in which its product is usually small" with scenarios {
  with_examples(() => {
    write_little_support()
    lines = [
      quoted("software", 1000, 1_000_000),
      quoted("training", 500, 1_000_000),
      quoted("support", 1, 100),
    ]
    report = """
      Contract token, price 1,600,060.00 after 400,040.00 off the quote's total
      software + support usually sells at 40% off, but not in this mix of quantities.

      software x 1000 (Platform)
        quoted within its normal range, 1,000,000.00 to 1,000,000.00  1,000,000.00
        its part of the general discount                               -200,010.00
        revenue                                                         799,990.00

      support x 1 (Care)
        quoted within its normal range, 100.00 to 100.00                    100.00
        its part of the general discount                                    -20.00
        revenue                                                              80.00

      training x 500 (Education)
        quoted within its normal range, 1,000,000.00 to 1,000,000.00  1,000,000.00
        its part of the general discount                               -200,010.00
        revenue                                                         799,990.00

      Revenue by team
        Care                                                                 80.00
        Education                                                       799,990.00
        Platform                                                        799,990.00

      """
    expect allocate_quote("token", 1_600_060, lines) == CommandResult { stdout: report }
  })
}

test "half of a product's lowest usual part completes a bundle, and less doesn't" with scenarios {
  with_examples(() => {
    write_little_support()
    others: List<Line> = [quoted("software", 191, 191_000), quoted("training", 50, 100_000)]
    half = """
      Contract half, price 240,000.00 after 60,000.00 off the quote's total
      software + support usually sells at 40% off, and bears 60,000.00 of the discount.

      software x 191 (Platform)
        quoted within its normal range, 191,000.00 to 191,000.00  191,000.00
        its part of a bundle's discount                           -57,300.00
        revenue                                                   133,700.00

      support x 90 (Care)
        quoted within its normal range, 9,000.00 to 9,000.00        9,000.00
        its part of a bundle's discount                            -2,700.00
        revenue                                                     6,300.00

      training x 50 (Education)
        quoted within its normal range, 100,000.00 to 100,000.00  100,000.00
        revenue                                                   100,000.00

      Revenue by team
        Care                                                        6,300.00
        Education                                                 100,000.00
        Platform                                                  133,700.00

      """
    expect allocate_quote("half", 240_000, others + [quoted("support", 90, 9000)])
      == CommandResult { stdout: half }

    under_half = """
      Contract under-half, price 239,920.00 after 59,980.00 off the quote's total
      software + support usually sells at 40% off, but not in this mix of quantities.

      software x 191 (Platform)
        quoted within its normal range, 191,000.00 to 191,000.00  191,000.00
        its part of the general discount                          -38,200.00
        revenue                                                   152,800.00

      support x 89 (Care)
        quoted within its normal range, 8,900.00 to 8,900.00        8,900.00
        its part of the general discount                           -1,780.00
        revenue                                                     7,120.00

      training x 50 (Education)
        quoted within its normal range, 100,000.00 to 100,000.00  100,000.00
        its part of the general discount                          -20,000.00
        revenue                                                    80,000.00

      Revenue by team
        Care                                                        7,120.00
        Education                                                  80,000.00
        Platform                                                  152,800.00

      """
    expect allocate_quote("under-half", 239_920, others + [quoted("support", 89, 8900)])
      == CommandResult { stdout: under_half }
  })
}

test "a bundle's mix goes by length as well as quantity" with scenarios {
  with_subscriptions(() => {
    lines = [
      quoted("software", 100, 300_000, months: 36),
      quoted("support", 100, 5000, months: 3),
      quoted("training", 15, 30_000),
    ]
    report = """
      Contract short-support, price 301,500.00 after 33,500.00 off the quote's total
      software + support usually sells at 20% off, but not in this mix of quantities.

      software x 3600 unit-months (Platform)
        quoted within its normal range, 285,000.00 to 315,000.00   300,000.00
        its part of the general discount                           -30,000.00
        revenue                                                    270,000.00

      support x 300 unit-months (Care)
        quoted within its normal range, 4,750.00 to 5,250.00         5,000.00
        its part of the general discount                              -500.00
        revenue                                                      4,500.00

      training x 15 (Education)
        quoted within its estimated range, 27,000.00 to 33,000.00   30,000.00
        its part of the general discount                            -3,000.00
        revenue                                                     27,000.00

      Revenue by team
        Care                                                         4,500.00
        Education                                                   27,000.00
        Platform                                                   270,000.00

      """
    expect allocate_quote("short-support", 301_500, lines) == CommandResult { stdout: report }
  })
}

test "sales at full price don't block a real bundle" with scenarios {
  with_examples(() => {
    write_policy(
      `
        {
          "software": {"team": "Platform", "term_months": 12},
          "support": {"team": "Care", "term_months": 12},
          "training": {"team": "Education"}
        }
        `,
      ranges: `{}`,
      bundles: `{}`,
    )
    write_sales_with_months([
      full_price_sales(5),
      repeated_sales("B", 5, ["support,10000,300000,36"]),
      repeated_sales("E", 5, ["software,10000,1600000,36", "support,10000,240000,36"]),
    ])
    lines = [
      quoted("software", 1000, 200_000, months: 36),
      quoted("support", 1000, 30_000, months: 36),
      quoted("training", 10, 20_000),
    ]
    report = """
      Contract R-1, price 204,000.00 after 46,000.00 off the quote's total
      software + support usually sells at 20% off, and bears 46,000.00 of the discount.

      software x 36000 unit-months (Platform)
        quoted within its normal range, 200,000.00 to 200,000.00  200,000.00
        its part of a bundle's discount                           -40,000.00
        revenue                                                   160,000.00

      support x 36000 unit-months (Care)
        quoted within its normal range, 30,000.00 to 30,000.00     30,000.00
        its part of a bundle's discount                            -6,000.00
        revenue                                                    24,000.00

      training x 10 (Education)
        quoted within its normal range, 20,000.00 to 20,000.00     20,000.00
        revenue                                                    20,000.00

      Revenue by team
        Care                                                       24,000.00
        Education                                                  20,000.00
        Platform                                                  160,000.00

      """
    expect allocate_quote("R-1", 204_000, lines) == CommandResult { stdout: report }
  })
}

// Each product is worth 1,000. A link is a pair of them, its count of sales, and what each fetched.
fn write_chain(links: [(Str, Str, Size, Int)]) {
  estimate = `"estimate": {"low": 1000, "median": 1000, "high": 1000}`
  products =
    ["A", "B", "C", "D", "E"].map(name => "\"{name}\": \{\"team\": \"Team {name}\", {estimate}}")
  sales = links.map(((one, other, count, amount)) => {
    repeated_sales("{one}{other}", count, ["{one},10,{amount}", "{other},10,{amount}"])
  })

  write_policy("\{{products.join(",")}}")
  write_sales([sales.join("")])
}

fn ten_of_each(products: [Str]) -> List<Line> { products.map(name => quoted(name, 10, 10_000)) }

test "a bundle that's beaten blocks no other, even one that it ties with" with scenarios {
  with_examples(() => {
    write_chain([("A", "B", 7, 8000), ("B", "C", each(6, 5), 8000), ("C", "D", 5, 5000)])
    report = """
      Contract chain, price 26,000.00 after 14,000.00 off the quote's total
      A + B usually sells at 20% off, and bears 4,000.00 of the discount.
      B + C usually sells at 20% off, but overlaps a bundle with at least as much evidence.
      C + D usually sells at 50% off, and bears 10,000.00 of the discount.

      A x 10 (Team A)
        quoted within its estimated range, 10,000.00 to 10,000.00  10,000.00
        its part of a bundle's discount                            -2,000.00
        revenue                                                     8,000.00

      B x 10 (Team B)
        quoted within its estimated range, 10,000.00 to 10,000.00  10,000.00
        its part of a bundle's discount                            -2,000.00
        revenue                                                     8,000.00

      C x 10 (Team C)
        quoted within its estimated range, 10,000.00 to 10,000.00  10,000.00
        its part of a bundle's discount                            -5,000.00
        revenue                                                     5,000.00

      D x 10 (Team D)
        quoted within its estimated range, 10,000.00 to 10,000.00  10,000.00
        its part of a bundle's discount                            -5,000.00
        revenue                                                     5,000.00

      Revenue by team
        Team A                                                      8,000.00
        Team B                                                      8,000.00
        Team C                                                      5,000.00
        Team D                                                      5,000.00

      """
    expect allocate_quote("chain", 26_000, ten_of_each(["A", "B", "C", "D"]))
      == CommandResult { stdout: report }
  })
}

test "a bundle isn't beaten by one that isn't in the deal" with scenarios {
  with_examples(() => {
    write_chain([("A", "B", 7, 8000), ("B", "C", 6, 8000), ("C", "D", 5, 5000)])
    result = allocate_quote("without-A", 21_000, ten_of_each(["B", "C", "D"]))
    expect rulings_in(result) == [
      "B + C usually sells at 20% off, and bears 4,000.00 of the discount.",
      "C + D usually sells at 50% off, but overlaps a bundle with at least as much evidence.",
    ]
    expect revenues_in(result) == ["6,461.54", "6,461.54", "8,076.92"]
  })
}

test "unbeaten bundles that tie don't apply, and still block a weaker one" with scenarios {
  with_examples(() => {
    write_chain([("A", "B", 7, 8000), ("B", "C", 7, 8000), ("C", "D", 5, 5000)])
    result = allocate_quote("tie-at-the-top", 26_000, ten_of_each(["A", "B", "C", "D"]))
    expect rulings_in(result) == [
      "A + B usually sells at 20% off, but overlaps a bundle with at least as much evidence.",
      "B + C usually sells at 20% off, but overlaps a bundle with at least as much evidence.",
      "C + D usually sells at 50% off, but overlaps a bundle with at least as much evidence.",
    ]
    expect revenues_in(result) == ["6,500.00", "6,500.00", "6,500.00", "6,500.00"]
  })
}

test "two bundles divide a small discount, until one reaches its floors" with scenarios {
  with_examples(() => {
    write_chain([("A", "B", 2, 8000), ("C", "D", 2, 6000), ("D", "E", 2, 9000)])
    costly = ["A", "B"].map(name => quoted(name, 10, 10_000, cost: 9500))
    write_contracts([
      contract_of("shared", 34_000, ten_of_each(["A", "B", "C", "D"])),
      contract_of("capped", 34_000, costly + ten_of_each(["C", "D"])),
      contract_of("tie", 27_000, ten_of_each(["C", "D", "E"])),
    ])
    report = """
      Contract shared, price 34,000.00 after 6,000.00 off the quote's total
      A + B usually sells at 20% off, and bears 2,000.00 of the discount.
      C + D usually sells at 40% off, and bears 4,000.00 of the discount.

      A x 10 (Team A)
        quoted within its estimated range, 10,000.00 to 10,000.00  10,000.00
        its part of a bundle's discount                            -1,000.00
        revenue                                                     9,000.00

      B x 10 (Team B)
        quoted within its estimated range, 10,000.00 to 10,000.00  10,000.00
        its part of a bundle's discount                            -1,000.00
        revenue                                                     9,000.00

      C x 10 (Team C)
        quoted within its estimated range, 10,000.00 to 10,000.00  10,000.00
        its part of a bundle's discount                            -2,000.00
        revenue                                                     8,000.00

      D x 10 (Team D)
        quoted within its estimated range, 10,000.00 to 10,000.00  10,000.00
        its part of a bundle's discount                            -2,000.00
        revenue                                                     8,000.00

      Revenue by team
        Team A                                                      9,000.00
        Team B                                                      9,000.00
        Team C                                                      8,000.00
        Team D                                                      8,000.00

      Contract capped, price 34,000.00 after 6,000.00 off the quote's total
      A + B usually sells at 20% off, and bears 1,000.00 of the discount.
      C + D usually sells at 40% off, and bears 5,000.00 of the discount.

      A x 10 (Team A)
        quoted within its estimated range, 10,000.00 to 10,000.00  10,000.00
        its part of a bundle's discount                              -500.00
        revenue                                                     9,500.00

      B x 10 (Team B)
        quoted within its estimated range, 10,000.00 to 10,000.00  10,000.00
        its part of a bundle's discount                              -500.00
        revenue                                                     9,500.00

      C x 10 (Team C)
        quoted within its estimated range, 10,000.00 to 10,000.00  10,000.00
        its part of a bundle's discount                            -2,500.00
        revenue                                                     7,500.00

      D x 10 (Team D)
        quoted within its estimated range, 10,000.00 to 10,000.00  10,000.00
        its part of a bundle's discount                            -2,500.00
        revenue                                                     7,500.00

      Revenue by team
        Team A                                                      9,500.00
        Team B                                                      9,500.00
        Team C                                                      7,500.00
        Team D                                                      7,500.00

      Contract tie, price 27,000.00 after 3,000.00 off the quote's total
      C + D usually sells at 40% off, but overlaps a bundle with at least as much evidence.
      D + E usually sells at 10% off, but overlaps a bundle with at least as much evidence.

      C x 10 (Team C)
        quoted within its estimated range, 10,000.00 to 10,000.00  10,000.00
        its part of the general discount                           -1,000.00
        revenue                                                     9,000.00

      D x 10 (Team D)
        quoted within its estimated range, 10,000.00 to 10,000.00  10,000.00
        its part of the general discount                           -1,000.00
        revenue                                                     9,000.00

      E x 10 (Team E)
        quoted within its estimated range, 10,000.00 to 10,000.00  10,000.00
        its part of the general discount                           -1,000.00
        revenue                                                     9,000.00

      Revenue by team
        Team C                                                      9,000.00
        Team D                                                      9,000.00
        Team E                                                      9,000.00

      """
    expect renewal("allocate contracts") == CommandResult { stdout: report }
  })
}
