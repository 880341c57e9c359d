// Runs `allocate`, for its exit code, its JSON, and what a statement says about floors.
import json
import server/scenarios { CommandResult }
import ../main { allocate_quote, quoted, renewal, renewal_lines, with_examples, write_contracts }

const allocate_output: Str = embed "../../examples/allocate.txt"

test "the example is allocated, and its flagged deal sets the exit code" with scenarios {
  with_examples(() => {
    expect renewal("allocate contracts") == CommandResult { exit_code: 1, stdout: allocate_output }
  })
}

test "the exit code is 0 if nothing is flagged" with scenarios {
  with_examples(() => {
    expect allocate_quote("R", 500, [quoted("software", 1, 500)]).exit_code == 0

    write_contracts([])
    expect renewal("allocate contracts") == CommandResult {}
  })
}

test "either command can print JSON" with scenarios {
  with_examples(() => {
    statements = json.parse(renewal("allocate contracts --json").stdout)
    training = statements.root().item(0).at("finding").at("allocated").at("products").item(2)
    expect training.at("product").text() == "training"
    expect training.at("revenue").json() == "28200.00"
    expect training.at("adjustments").item(2).json() == `{"reason":"own_floor","amount":1200.00}`

    review = statements.root().item(1).at("finding").at("needs_review")
    expect review.at("reason").text() == "below_floors"
      and review.at("short_by").json() == "2900.00"

    book = json.parse(renewal("prices --json").stdout)
    expect book.at("prices").at("support").at("range").at("low").json() == "190.000000"
    expect book.at("bundles").item(0).at("is_supported").bool()
  })
}

test "the report shows what a floor moves inside a bundle, once it's passed" with scenarios {
  with_examples(() => {
    just_room = """
      Contract just-room, price 126,000.00 after 24,000.00 off the quote's total
      software + support usually sells at 20% off, and bears 24,000.00 of the discount.

      software x 100 (Platform)
        quoted within its normal range, 95,000.00 to 105,000.00    100,000.00
        its part of a bundle's discount                            -20,000.00
        revenue                                                     80,000.00

      support x 100 (Care)
        quoted within its normal range, 19,000.00 to 21,000.00      20,000.00
        its part of a bundle's discount                             -4,000.00
        revenue                                                     16,000.00

      training x 15 (Education)
        quoted within its estimated range, 27,000.00 to 33,000.00   30,000.00
        revenue                                                     30,000.00

      Revenue by team
        Care                                                        16,000.00
        Education                                                   30,000.00
        Platform                                                    80,000.00

      """
    expect allocate_quote("just-room", 126_000, renewal_lines(support_cost: 16_000))
      == CommandResult { stdout: just_room }

    floor = """
      Contract floor, price 126,000.00 after 24,000.00 off the quote's total
      software + support usually sells at 20% off, and bears 24,000.00 of the discount.

      software x 100 (Platform)
        quoted within its normal range, 95,000.00 to 105,000.00    100,000.00
        its part of a bundle's discount                            -20,000.00
        floors move part of its bundle's discount                   -3,000.00
        revenue                                                     77,000.00

      support x 100 (Care)
        quoted within its normal range, 19,000.00 to 21,000.00      20,000.00
        its part of a bundle's discount                             -4,000.00
        floors move part of its bundle's discount                   +3,000.00
        revenue                                                     19,000.00

      training x 15 (Education)
        quoted within its estimated range, 27,000.00 to 33,000.00   30,000.00
        revenue                                                     30,000.00

      Revenue by team
        Care                                                        19,000.00
        Education                                                   30,000.00
        Platform                                                    77,000.00

      """
    expect allocate_quote("floor", 126_000, renewal_lines(support_cost: 19_000))
      == CommandResult { stdout: floor }

    statements = json.parse(renewal("allocate contracts --json").stdout)
    software = statements.root().item(0).at("finding").at("allocated").at("products").item(0)
    expect software.at("adjustments").item(1).json()
      == `{"reason":"bundle_floors","amount":-3000.00}`
  })
}

test "what a floor moves inside a bundle is apart from what the whole deal pays" with scenarios {
  with_examples(() => {
    deeper = """
      Contract deeper, price 113,400.00 after 36,600.00 off the quote's total
      software + support usually sells at 20% off, and bears 24,000.00 of the discount.

      software x 100 (Platform)
        quoted within its normal range, 95,000.00 to 105,000.00    100,000.00
        its part of a bundle's discount                            -20,000.00
        floors move part of its bundle's discount                   -3,000.00
        its part of the general discount                            -7,700.00
        other products are raised to their floors                   -1,367.29
        revenue                                                     67,932.71

      support x 100 (Care)
        quoted within its normal range, 19,000.00 to 21,000.00      20,000.00
        its part of a bundle's discount                             -4,000.00
        floors move part of its bundle's discount                   +3,000.00
        its part of the general discount                            -1,900.00
        it's raised to its floor                                    +1,900.00
        revenue                                                     19,000.00

      training x 15 (Education)
        quoted within its estimated range, 27,000.00 to 33,000.00   30,000.00
        its part of the general discount                            -3,000.00
        other products are raised to their floors                     -532.71
        revenue                                                     26,467.29

      Revenue by team
        Care                                                        19,000.00
        Education                                                   26,467.29
        Platform                                                    67,932.71

      """
    expect allocate_quote("deeper", 113_400, renewal_lines(support_cost: 19_000))
      == CommandResult { stdout: deeper }

    above_value = """
      Contract above-value, price 138,000.00 after 12,000.00 off the quote's total
      software + support usually sells at 20% off, and bears 12,000.00 of the discount.

      software x 100 (Platform)
        quoted within its normal range, 95,000.00 to 105,000.00    100,000.00
        its part of a bundle's discount                            -10,000.00
        floors move part of its bundle's discount                   -2,000.00
        other products are raised to their floors                     -745.76
        revenue                                                     87,254.24

      support x 100 (Care)
        quoted within its normal range, 19,000.00 to 21,000.00      20,000.00
        its part of a bundle's discount                             -2,000.00
        floors move part of its bundle's discount                   +2,000.00
        it's raised to its floor                                    +1,000.00
        revenue                                                     21,000.00

      training x 15 (Education)
        quoted within its estimated range, 27,000.00 to 33,000.00   30,000.00
        other products are raised to their floors                     -254.24
        revenue                                                     29,745.76

      Revenue by team
        Care                                                        21,000.00
        Education                                                   29,745.76
        Platform                                                    87,254.24

      """
    expect allocate_quote("above-value", 138_000, renewal_lines(support_cost: 21_000))
      == CommandResult { stdout: above_value }
  })
}
