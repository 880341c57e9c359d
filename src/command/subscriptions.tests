// Runs `allocate` on subscriptions of different lengths.
import server/scenarios { CommandResult }
import ../main { allocate_quote, contract_of, quoted, renewal, with_subscriptions, write_contracts }

test "three years of a subscription are worth three terms" with scenarios {
  with_subscriptions(() => {
    lines = [
      quoted("software", 100, 300_000, months: 36),
      quoted("support", 100, 60_000, months: 36),
      quoted("training", 15, 30_000),
    ]
    report = """
      Contract three-years, price 318,000.00 after 72,000.00 off the quote's total
      software + support usually sells at 20% off, and bears 72,000.00 of the discount.

      software x 3600 unit-months (Platform)
        quoted within its normal range, 285,000.00 to 315,000.00   300,000.00
        its part of a bundle's discount                            -60,000.00
        revenue                                                    240,000.00

      support x 3600 unit-months (Care)
        quoted within its normal range, 57,000.00 to 63,000.00      60,000.00
        its part of a bundle's discount                            -12,000.00
        revenue                                                     48,000.00

      training x 15 (Education)
        quoted within its estimated range, 27,000.00 to 33,000.00   30,000.00
        revenue                                                     30,000.00

      Revenue by team
        Care                                                        48,000.00
        Education                                                   30,000.00
        Platform                                                   240,000.00

      """
    expect allocate_quote("three-years", 318_000, lines) == CommandResult { stdout: report }
  })
}

test "a subscription's floor follows its length" with scenarios {
  with_subscriptions(() => {
    lines = [
      quoted("software", 100, 8333.33, months: 1),
      quoted("support", 100, 1666.67, months: 1),
    ]
    one_month = """
      Contract one-month, price 8,000.00 after 2,000.00 off the quote's total
      software + support usually sells at 20% off, and bears 2,000.00 of the discount.

      software x 100 unit-months (Platform)
        quoted within its normal range, 7,916.67 to 8,750.00   8,333.33
        its part of a bundle's discount                       -1,666.67
        revenue                                                6,666.66

      support x 100 unit-months (Care)
        quoted within its normal range, 1,583.33 to 1,750.00   1,666.67
        its part of a bundle's discount                         -333.33
        revenue                                                1,333.34

      Revenue by team
        Care                                                   1,333.34
        Platform                                               6,666.66

      """
    expect allocate_quote("one-month", 8000, lines) == CommandResult { stdout: one_month }

    support = quoted("support", 100, 60_000, cost: 12_000, months: 36)
    long_floor = """
      Contract long-floor, price 28,499.99 after 31,500.01 off the quote's total: NEEDS REVIEW
      It's 0.01 short of its floors, which come to 28,500.00.

      product  third-party cost      floor
      support         12,000.00  28,500.00

      """
    expect allocate_quote("long-floor", 28_499.99, [support])
      == CommandResult { exit_code: 1, stdout: long_floor }
  })
}

test "a subscription's value is rounded once, however many lines it has" with scenarios {
  with_subscriptions(() => {
    software = quoted("software", 1, 83, months: 1)
    lines = [software, software, software, quoted("support", 1, 16, months: 1)]
    report = """
      Contract rounded-once, price 265.00
      software + support usually sells at 20% off, but not in this mix of quantities.

      software x 3 unit-months (Platform)
        quoted within its normal range, 237.50 to 262.50  249.00
        it's valued at its standalone price                +1.00
        its part of the general discount                   -1.57
        revenue                                           248.43

      support x 1 unit-month (Care)
        quoted within its normal range, 15.83 to 17.50     16.00
        it's valued at its standalone price                +0.67
        its part of the general discount                   -0.10
        revenue                                            16.57

      Revenue by team
        Care                                               16.57
        Platform                                          248.43

      """
    expect allocate_quote("rounded-once", 265, lines) == CommandResult { stdout: report }
  })
}

test "only a subscription's JSON has unit-months and a term" with scenarios {
  with_subscriptions(() => {
    lines = [quoted("software", 3, 2500), quoted("training", 1, 2500)]
    write_contracts([contract_of("R", 5000, lines)])
    statements = renewal("allocate contracts --json").stdout
    expect statements.contains(`"team":"Platform","quantity":3,"unit_months":36,"standalone"`)
    expect statements.contains(`"team":"Education","quantity":1,"standalone"`)

    book = renewal("prices --json").stdout
    expect book.contains(`"source":"history","sales":5,"term_months":12}`)
    expect book.contains(`"source":"estimate","sales":1}`)
  })
}
