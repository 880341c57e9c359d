// Runs `prices`, and tries prices that don't end within six places.
import server/scenarios { CommandResult }
import ../main {
  allocate_quote, full_price_sales, months_warning, quoted, renewal, repeated_sales, with_examples,
  with_short_history, with_subscriptions, write_policy, write_sales, write_sales_with_months,
}

const prices_output: Str = embed "../../examples/prices.txt"

test "prices lists the ranges and the bundles" with scenarios {
  with_examples(() => {
    expect renewal("prices") == CommandResult { stdout: prices_output }

    write_sales([])
    expect renewal("prices").stdout.lines() == [
      "product        low    median      high  based on",
      "software         -         -         -  too few sales, and no estimate",
      "support          -         -         -  too few sales, and no estimate",
      "training  1,800.00  2,000.00  2,200.00  the policy's estimate",
    ]
  })
}

test "a book's JSON has every field" with scenarios {
  with_short_history(() => {
    book = `
      {"prices":{"software":{"range":{"low":950.000000,"median":1000.000000,
      "high":1050.000000},"source":"history","sales":3,"term_months":12},
      "support":{"range":{"low":190.000000,"median":200.000000,"high":210.000000},
      "source":"history","sales":3,"term_months":12},"training":{"range":{"low":1800.000000,
      "median":2000.000000,"high":2200.000000},"source":"estimate","sales":0}},
      "bundles":[{"products":["software","support"],"sales":2,"usual_discount":20.000000,
      "agreeing_sales":2,"is_supported":true,"mix":[{"low":83.333333,"high":83.333333},
      {"low":16.666667,"high":16.666667}]}]}
      `
    expect renewal("prices --json") == CommandResult { stdout: book.replace("\n", "") + "\n" }
  })
}

test "prices gives a subscription's term, even if it has no price" with scenarios {
  with_subscriptions(() => {
    expect renewal("prices").stdout == prices_output.replace("5 sales", "5 sales, for 12 months")

    write_sales([])
    expect renewal("prices").stdout.lines()[1].ends_with("and no estimate, for 12 months")
  })
}

test "past sales of any length give prices for one term, and bundles' discounts" with scenarios {
  with_examples(() => {
    write_policy(
      `
        {
          "hosting":
            {"team": "Cloud", "term_months": 1, "estimate": {"low": 9, "median": 10, "high": 11}},
          "software": {"team": "Platform", "term_months": 12},
          "training": {"team": "Education"}
        }
        `,
      ranges: `{"min_sales": 3, "middle_percent": 100}`,
      bundles: `{"min_sales": 2}`,
    )
    write_sales_with_months([
      "S1,2026-03-02,software,10,27000,36",
      "S2,2026-03-02,software,10,10000,",
      "S3,2026-03-02,software,1,600,7",
      "S3,2026-03-02,software,2,1300,7",
      "T1,2026-03-02,training,1,1900,",
      "T2,2026-03-02,training,2,4000,6",
      "T3,2026-03-02,training,1,2100,",
      "B1,2026-03-02,software,10,24000,36",
      "B1,2026-03-02,hosting,10,2880,36",
      "B2,2026-03-02,software,10,4480,6",
      "B2,2026-03-02,hosting,10,0,6",
    ])
    report = """
      product        low    median          high  based on
      hosting       9.00     10.00         11.00  the policy's estimate, for 1 month
      software    900.00  1,000.00  1,085.714286  3 sales, for 12 months
      training  1,900.00  2,000.00      2,100.00  3 sales

      bundle              usual discount  agreeing sales  supported
      hosting + software             20%          2 of 2  yes

      """
    expect renewal("prices") == CommandResult { stdout: report, stderr: months_warning("training") }
  })
}

// Hosting's price is nearer to the millionth below it, and software's to the one above.
fn write_recurring_decimals() {
  write_policy(
    `
      {
        "hosting": {"team": "Cloud"},
        "software": {"team": "Platform", "term_months": 12, "floor_percent": 100},
        "training": {"team": "Education"}
      }
      `,
    ranges: `{"min_sales": 2}`,
    bundles: `{"min_sales": 2}`,
  )
  write_sales_with_months([full_price_sales(2), repeated_sales("B", 2, ["hosting,30000,1000000,"])])
}

test "a range's ends are rounded outward, and its median to the nearest" with scenarios {
  with_examples(() => {
    write_recurring_decimals()
    report = """
      product         low     median       high  based on
      hosting   33.333333  33.333333  33.333334  2 sales
      software  66.666666  66.666667  66.666667  2 sales, for 12 months
      training   2,000.00   2,000.00   2,000.00  2 sales

      bundle               usual discount  agreeing sales  supported
      software + training              0%          0 of 2  no

      """
    expect renewal("prices") == CommandResult { stdout: report }
  })
}

test "an unchanged renewal is within its range, and covers a floor of 100%" with scenarios {
  with_examples(() => {
    write_recurring_decimals()
    software = """
      Contract same-software, price 2,000,000.00

      software x 360000 unit-months (Platform)
        quoted within its normal range, 1,999,999.98 to 2,000,000.01  2,000,000.00
        it's valued at its standalone price                                  +0.01
        its part of the general discount                                     -0.01
        revenue                                                       2,000,000.00

      Revenue by team
        Platform                                                      2,000,000.00

      """
    seats = quoted("software", 10_000, 2_000_000, months: 36)
    expect allocate_quote("same-software", 2_000_000, [seats]) == CommandResult { stdout: software }

    hosting = """
      Contract same-hosting, price 1,000,000.00

      hosting x 30000 (Cloud)
        quoted within its normal range, 999,999.99 to 1,000,000.02  1,000,000.00
        it's valued at its standalone price                                -0.01
        its part of the price above standalone value                       +0.01
        revenue                                                     1,000,000.00

      Revenue by team
        Cloud                                                       1,000,000.00

      """
    expect allocate_quote("same-hosting", 1_000_000, [quoted("hosting", 30_000, 1_000_000)])
      == CommandResult { stdout: hosting }
  })
}

test "a sale that's a cent under the sum of its rounded low ends is discounted" with scenarios {
  with_examples(() => {
    write_policy(
      `{"A": {"team": "Team A"}, "B": {"team": "Team B"}, "C": {"team": "Team C"}, "D": {"team": "Team D"}}`,
      ranges: `{"min_sales": 2}`,
      bundles: `{"min_sales": 2}`,
    )
    write_sales([
      ["A", "B", "C"].map(name => repeated_sales(name, 2, ["{name},3,100"])).join(""),
      "D0,2026-03-01,D,1,50",
      "D1,2025-12-31,D,1,50",
      repeated_sales("X", 2, ["A,2,66.67", "B,2,66.67", "C,2,66.66"]),
      repeated_sales("Y", 2, ["A,2,66.67", "B,2,66.67"]),
    ])
    report = """
      product        low     median       high  based on
      A        33.333333  33.333333  33.333334  2 sales
      B        33.333333  33.333333  33.333334  2 sales
      C        33.333333  33.333333  33.333334  2 sales
      D                -          -          -  too few sales, and no estimate

      bundle     usual discount  agreeing sales  supported
      A + B + C          0.005%          2 of 2  yes
      A + B                  0%          0 of 2  no

      """
    expect renewal("prices") == CommandResult { stdout: report }
  })
}
