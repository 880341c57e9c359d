// Runs `allocate`, for its exit code, its JSON, and what a statement says about floors.
import json
import server/scenarios { CommandResult }
import ../contract { Line }
import ../main {
  allocate_quote, contract_of, quoted, renewal, renewal_lines, with_examples, with_short_history,
  write_contracts,
}

const allocate_output: Str = embed "../../examples/allocate.txt"

test "the example is allocated, and its flagged deal sets the exit code" with scenarios {
  with_examples(() => {
    expect renewal("allocate contracts") == CommandResult { exit_code: 1, stdout: allocate_output }
  })
}

test "the exit code is 0 if nothing is flagged" with scenarios {
  with_examples(() => {
    expect allocate_quote("R", 500, [quoted("software", 1, 500)]).exit_code == 0

    write_contracts([])
    expect renewal("allocate contracts") == CommandResult {}
  })
}

test "either command can print JSON" with scenarios {
  with_examples(() => {
    statements = json.parse(renewal("allocate contracts --json").stdout)
    training = statements.root().item(0).at("finding").at("allocated").at("products").item(2)
    expect training.at("product").text() == "training"
    expect training.at("revenue").json() == "28200.00"
    expect training.at("adjustments").item(2).json() == `{"reason":"own_floor","amount":1200.00}`

    review = statements.root().item(1).at("finding").at("needs_review")
    expect review.at("reason").text() == "below_floors"
      and review.at("short_by").json() == "2900.00"

    book = json.parse(renewal("prices --json").stdout)
    expect book.at("prices").at("support").at("range").at("low").json() == "190.000000"
    expect book.at("bundles").item(0).at("is_supported").bool()
  })
}

test "a statement's JSON has every field" with scenarios {
  with_short_history(() => {
    lines = [
      Line { ..quoted("software", 10, 10_000), discount: 3560 },
      quoted("support", 10, 2000),
      quoted("training", 1, 2000, cost: 1920),
    ]
    write_contracts([contract_of("J-1", 10_440, lines), contract_of("J-2", 949.99, [lines[1]])])
    statements = `
      [{"contract":"J-1","price":10440.00,"discount_at_foot":0.00,
      "finding":{"allocated":{"products":[{"product":"software","team":"Platform",
      "quantity":10,"unit_months":120,"standalone":{"low":9500.00,"median":10000.00,
      "high":10500.00},"source":"history","third_party_cost":0.00,"floor":0.00,
      "quoted":6440.00,"quote_is":"below_range","adjustments":[{"reason":"quoted_discount",
      "amount":3560.00},{"reason":"bundle_discount","amount":-2000.00},
      {"reason":"general_discount","amount":-800.00},{"reason":"other_floors",
      "amount":-100.00}],"revenue":7100.00},{"product":"support","team":"Care","quantity":10,
      "unit_months":120,"standalone":{"low":1900.00,"median":2000.00,"high":2100.00},
      "source":"history","third_party_cost":0.00,"floor":950.00,"quoted":2000.00,
      "quote_is":"within_range","adjustments":[{"reason":"bundle_discount","amount":-400.00},
      {"reason":"general_discount","amount":-160.00},{"reason":"other_floors",
      "amount":-20.00}],"revenue":1420.00},{"product":"training","team":"Education",
      "quantity":1,"standalone":{"low":1800.00,"median":2000.00,"high":2200.00},
      "source":"estimate","third_party_cost":1920.00,"floor":1920.00,"quoted":2000.00,
      "quote_is":"within_range","adjustments":[{"reason":"general_discount","amount":-200.00},
      {"reason":"own_floor","amount":120.00}],"revenue":1920.00}],"teams":[{"team":"Care",
      "revenue":1420.00},{"team":"Education","revenue":1920.00},{"team":"Platform",
      "revenue":7100.00}],"bundles":[{"bundle":{"products":["software","support"],"sales":2,
      "usual_discount":20.000000,"agreeing_sales":2,"is_supported":true,
      "mix":[{"low":83.333333,"high":83.333333},{"low":16.666667,"high":16.666667}]},
      "verdict":"applies","confined":2400.00}]}}},{"contract":"J-2","price":949.99,
      "discount_at_foot":1050.01,"finding":{"needs_review":{"reason":"below_floors",
      "floors":950.00,"short_by":0.01,"products":[{"product":"support","team":"Care",
      "quantity":10,"unit_months":120,"standalone":{"low":1900.00,"median":2000.00,
      "high":2100.00},"source":"history","third_party_cost":0.00,"floor":950.00}]}}}]
      `
    expect renewal("allocate contracts --json")
      == CommandResult { exit_code: 1, stdout: statements.replace("\n", "") + "\n" }
  })
}

test "the line that carries the discount changes the reasons, but no revenue" with scenarios {
  with_short_history(() => {
    (software, support) = (quoted("software", 10, 10_000), quoted("support", 10, 2000))
    training = quoted("training", 1, 2000)
    write_contracts([
      contract_of("at-foot", 11_340, [software, support, quoted("training", 1, 3000)]),
      contract_of("on-support", 11_340, [
        quoted("software", 10, 11_000),
        Line { ..support, discount: 3660 },
        training,
      ]),
      contract_of("split", 11_340, [
        training,
        quoted("software", 9, 9000),
        support,
        Line { ..quoted("software", 1, 1000), discount: 2660 },
      ]),
    ])
    report = """
      Contract at-foot, price 11,340.00 after 3,660.00 off the quote's total
      software + support usually sells at 20% off, and bears 2,400.00 of the discount.

      software x 120 unit-months (Platform)
        quoted within its normal range, 9,500.00 to 10,500.00   10,000.00
        its part of a bundle's discount                         -2,000.00
        its part of the general discount                          -179.31
        revenue                                                  7,820.69

      support x 120 unit-months (Care)
        quoted within its normal range, 1,900.00 to 2,100.00     2,000.00
        its part of a bundle's discount                           -400.00
        its part of the general discount                           -35.86
        revenue                                                  1,564.14

      training x 1 (Education)
        quoted above its estimated range, 1,800.00 to 2,200.00   3,000.00
        it's valued at its standalone price                     -1,000.00
        its part of the general discount                           -44.83
        revenue                                                  1,955.17

      Revenue by team
        Care                                                     1,564.14
        Education                                                1,955.17
        Platform                                                 7,820.69

      Contract on-support, price 11,340.00
      software + support usually sells at 20% off, and bears 2,400.00 of the discount.

      software x 120 unit-months (Platform)
        quoted above its normal range, 9,500.00 to 10,500.00     11,000.00
        it's valued at its standalone price                      -1,000.00
        its part of a bundle's discount                          -2,000.00
        its part of the general discount                           -179.31
        revenue                                                   7,820.69

      support x 120 unit-months (Care)
        quoted below its normal range, 1,900.00 to 2,100.00      -1,660.00
        the discount on its quoted lines is set aside            +3,660.00
        its part of a bundle's discount                            -400.00
        its part of the general discount                            -35.86
        revenue                                                   1,564.14

      training x 1 (Education)
        quoted within its estimated range, 1,800.00 to 2,200.00   2,000.00
        its part of the general discount                            -44.83
        revenue                                                   1,955.17

      Revenue by team
        Care                                                      1,564.14
        Education                                                 1,955.17
        Platform                                                  7,820.69

      Contract split, price 11,340.00
      software + support usually sells at 20% off, and bears 2,400.00 of the discount.

      software x 120 unit-months (Platform)
        quoted below its normal range, 9,500.00 to 10,500.00      7,340.00
        the discount on its quoted lines is set aside            +2,660.00
        its part of a bundle's discount                          -2,000.00
        its part of the general discount                           -179.31
        revenue                                                   7,820.69

      support x 120 unit-months (Care)
        quoted within its normal range, 1,900.00 to 2,100.00      2,000.00
        its part of a bundle's discount                            -400.00
        its part of the general discount                            -35.86
        revenue                                                   1,564.14

      training x 1 (Education)
        quoted within its estimated range, 1,800.00 to 2,200.00   2,000.00
        its part of the general discount                            -44.83
        revenue                                                   1,955.17

      Revenue by team
        Care                                                      1,564.14
        Education                                                 1,955.17
        Platform                                                  7,820.69

      """
    expect renewal("allocate contracts") == CommandResult { stdout: report }
  })
}

test "the report shows what a floor moves inside a bundle, once it's passed" with scenarios {
  with_examples(() => {
    just_room = """
      Contract just-room, price 126,000.00 after 24,000.00 off the quote's total
      software + support usually sells at 20% off, and bears 24,000.00 of the discount.

      software x 100 (Platform)
        quoted within its normal range, 95,000.00 to 105,000.00    100,000.00
        its part of a bundle's discount                            -20,000.00
        revenue                                                     80,000.00

      support x 100 (Care)
        quoted within its normal range, 19,000.00 to 21,000.00      20,000.00
        its part of a bundle's discount                             -4,000.00
        revenue                                                     16,000.00

      training x 15 (Education)
        quoted within its estimated range, 27,000.00 to 33,000.00   30,000.00
        revenue                                                     30,000.00

      Revenue by team
        Care                                                        16,000.00
        Education                                                   30,000.00
        Platform                                                    80,000.00

      """
    expect allocate_quote("just-room", 126_000, renewal_lines(support_cost: 16_000))
      == CommandResult { stdout: just_room }

    floor = """
      Contract floor, price 126,000.00 after 24,000.00 off the quote's total
      software + support usually sells at 20% off, and bears 24,000.00 of the discount.

      software x 100 (Platform)
        quoted within its normal range, 95,000.00 to 105,000.00    100,000.00
        its part of a bundle's discount                            -20,000.00
        floors move part of its bundle's discount                   -3,000.00
        revenue                                                     77,000.00

      support x 100 (Care)
        quoted within its normal range, 19,000.00 to 21,000.00      20,000.00
        its part of a bundle's discount                             -4,000.00
        floors move part of its bundle's discount                   +3,000.00
        revenue                                                     19,000.00

      training x 15 (Education)
        quoted within its estimated range, 27,000.00 to 33,000.00   30,000.00
        revenue                                                     30,000.00

      Revenue by team
        Care                                                        19,000.00
        Education                                                   30,000.00
        Platform                                                    77,000.00

      """
    expect allocate_quote("floor", 126_000, renewal_lines(support_cost: 19_000))
      == CommandResult { stdout: floor }

    statements = json.parse(renewal("allocate contracts --json").stdout)
    software = statements.root().item(0).at("finding").at("allocated").at("products").item(0)
    expect software.at("adjustments").item(1).json()
      == `{"reason":"bundle_floors","amount":-3000.00}`
  })
}

test "what a floor moves inside a bundle is apart from what the whole deal pays" with scenarios {
  with_examples(() => {
    deeper = """
      Contract deeper, price 113,400.00 after 36,600.00 off the quote's total
      software + support usually sells at 20% off, and bears 24,000.00 of the discount.

      software x 100 (Platform)
        quoted within its normal range, 95,000.00 to 105,000.00    100,000.00
        its part of a bundle's discount                            -20,000.00
        floors move part of its bundle's discount                   -3,000.00
        its part of the general discount                            -7,700.00
        other products are raised to their floors                   -1,367.29
        revenue                                                     67,932.71

      support x 100 (Care)
        quoted within its normal range, 19,000.00 to 21,000.00      20,000.00
        its part of a bundle's discount                             -4,000.00
        floors move part of its bundle's discount                   +3,000.00
        its part of the general discount                            -1,900.00
        it's raised to its floor                                    +1,900.00
        revenue                                                     19,000.00

      training x 15 (Education)
        quoted within its estimated range, 27,000.00 to 33,000.00   30,000.00
        its part of the general discount                            -3,000.00
        other products are raised to their floors                     -532.71
        revenue                                                     26,467.29

      Revenue by team
        Care                                                        19,000.00
        Education                                                   26,467.29
        Platform                                                    67,932.71

      """
    expect allocate_quote("deeper", 113_400, renewal_lines(support_cost: 19_000))
      == CommandResult { stdout: deeper }

    above_value = """
      Contract above-value, price 138,000.00 after 12,000.00 off the quote's total
      software + support usually sells at 20% off, and bears 12,000.00 of the discount.

      software x 100 (Platform)
        quoted within its normal range, 95,000.00 to 105,000.00    100,000.00
        its part of a bundle's discount                            -10,000.00
        floors move part of its bundle's discount                   -2,000.00
        other products are raised to their floors                     -745.76
        revenue                                                     87,254.24

      support x 100 (Care)
        quoted within its normal range, 19,000.00 to 21,000.00      20,000.00
        its part of a bundle's discount                             -2,000.00
        floors move part of its bundle's discount                   +2,000.00
        it's raised to its floor                                    +1,000.00
        revenue                                                     21,000.00

      training x 15 (Education)
        quoted within its estimated range, 27,000.00 to 33,000.00   30,000.00
        other products are raised to their floors                     -254.24
        revenue                                                     29,745.76

      Revenue by team
        Care                                                        21,000.00
        Education                                                   29,745.76
        Platform                                                    87,254.24

      """
    expect allocate_quote("above-value", 138_000, renewal_lines(support_cost: 21_000))
      == CommandResult { stdout: above_value }
  })
}
