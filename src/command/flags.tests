// Runs `allocate` on deals that need review.
import json
import server/scenarios { CommandResult, write_file }
import ../contract { Line }
import ../main {
  allocate_quote, contract_of, policy_file, quoted, renewal, with_examples, with_subscriptions,
  write_contracts, write_policy, write_sales,
}

fn flagged(heading: Str, reason: Str) -> CommandResult {
  CommandResult { exit_code: 1, stdout: "Contract {heading}: NEEDS REVIEW\n{reason}\n" }
}

fn too_small(names: Str) -> Text {
  "The unit price of {names} is too small to measure. Count in thousands or millions."
}

fn no_term(names: Str) -> Text { "Months are given for {names}, but the policy has no term." }

// Calls sold for 0.00000149 each, pings for 0.000099 and events for 0.0001. Tokens have an
// estimate.
fn write_cheap_units() {
  write_policy(`
    {
      "software": {"team": "Platform"},
      "calls": {"team": "API"}, "events": {"team": "API"}, "pings": {"team": "API"},
      "tokens": {"team": "API", "estimate": {"low": 0.000002, "median": 0.000002, "high": 0.000002}}
    }
    `)
  write_sales([
    "S1,2026-03-02,software,1,1000",
    "S2,2026-03-02,calls,1000000000,1490",
    "S3,2026-03-02,events,10000000,1000",
    "S4,2026-03-02,pings,10000000,990",
  ])
}

test "an unknown product is flagged, and its name can't control the terminal" with scenarios {
  with_examples(() => {
    expect allocate_quote("R", 5, [quoted("\u{1b}[2J", 1, 5)]) == CommandResult {
      exit_code: 1,
      stdout: "Contract R, price 5.00: NEEDS REVIEW\nThere's no normal price for \u{fffd}[2J.\n",
    }
  })
}

test "a product that's worth nothing isn't said to have no price" with scenarios {
  with_examples(() => {
    write_file(
      "policy",
      policy_file.replace(`"low": 1800, "median": 2000`, `"low": 0.001, "median": 0.001`),
    )

    worthless = [quoted("software", 1, 250), quoted("training", 4, 250)]
    expect allocate_quote("R", 500, worthless) == CommandResult {
      exit_code: 1,
      stdout: "Contract R, price 500.00: NEEDS REVIEW\n"
        + "The standalone value of training comes to 0.00.\n",
    }

    unknown = [quoted("mystery", 1, 250), quoted("training", 4, 250)]
    expect allocate_quote("R", 500, unknown).stdout.lines()[1]
      == "There's no normal price for mystery."
  })
}

test "a deal that's worth too much is flagged" with scenarios {
  with_examples(() => {
    expect allocate_quote("R", 5, [quoted("software", 2_000_000_000, 5)]).stdout.lines() == [
      "Contract R, price 5.00: NEEDS REVIEW",
      "It can't be valued, since a total is too large: amounts may add up to a trillion at most.",
    ]
  })
}

test "a unit price that's too small to measure is flagged" with scenarios {
  with_examples(() => {
    write_cheap_units()
    calls = quoted("calls", 1_000_000_000, 1490)
    expect allocate_quote("calls", 2490, [quoted("software", 1, 1000), calls])
      == flagged("calls, price 2,490.00", too_small("calls"))
    expect allocate_quote("two", 2480, [quoted("pings", 10_000_000, 990), calls])
      == flagged("two, price 2,480.00", too_small("calls, pings"))

    statements = json.parse(renewal("allocate contracts --json").stdout)
    expect statements.root().item(0).at("finding").at("needs_review").json()
      == `{"reason":"price_too_small","products":["calls","pings"]}`
  })
}

test "a tiny price comes before a shortfall, and after every other reason" with scenarios {
  with_examples(() => {
    write_cheap_units()
    pings = quoted("pings", 10_000_000, 990)
    expect allocate_quote("short", 500, [quoted("software", 1, 1000, cost: 600), pings])
      == flagged("short, price 500.00 after 1,490.00 off the quote's total", too_small("pings"))
    expect allocate_quote("one-call", 1000, [quoted("software", 1, 1000), quoted("calls", 1, 0)])
      == flagged("one-call, price 1,000.00", "The standalone value of calls comes to 0.00.")
    expect allocate_quote("R", 990, [pings, quoted("mystery", 1, 0)])
      == flagged("R, price 990.00", "There's no normal price for mystery.")
    expect allocate_quote("R", 990, [pings, quoted("software", 2_000_000_000, 0)]) == flagged(
      "R, price 990.00",
      "It can't be valued, since a total is too large: amounts may add up to a trillion at most.",
    )
  })
}

test "a price of 0.0001 is measured, and a smaller estimate is exact" with scenarios {
  with_examples(() => {
    write_cheap_units()
    lines = [
      quoted("software", 1, 1000),
      quoted("events", 10_000_000, 1000),
      quoted("tokens", 1_000_000_000, 2000),
    ]
    report = """
      Contract measured, price 3,600.00 after 400.00 off the quote's total

      events x 10000000 (API)
        quoted within its normal range, 1,000.00 to 1,000.00     1,000.00
        its part of the general discount                          -100.00
        revenue                                                    900.00

      software x 1 (Platform)
        quoted within its normal range, 1,000.00 to 1,000.00     1,000.00
        its part of the general discount                          -100.00
        revenue                                                    900.00

      tokens x 1000000000 (API)
        quoted within its estimated range, 2,000.00 to 2,000.00  2,000.00
        its part of the general discount                          -200.00
        revenue                                                  1,800.00

      Revenue by team
        API                                                      2,700.00
        Platform                                                   900.00

      """
    expect allocate_quote("measured", 3600, lines) == CommandResult { stdout: report }
  })
}

test "months for a product with no term are flagged, ahead of a shortfall" with scenarios {
  with_subscriptions(() => {
    lines = [quoted("software", 1, 1000), quoted("training", 1, 2000, cost: 1500, months: 12)]
    expect allocate_quote("no-term", 1000, lines) == flagged(
      "no-term, price 1,000.00 after 2,000.00 off the quote's total",
      no_term("training"),
    )
  })
}

test "each product with months and no term is named once, after every other reason" with scenarios {
  with_examples(() => {
    write_cheap_units()
    software = quoted("software", 1, 1000, months: 1)
    expect allocate_quote("R", 2000, [software, quoted("events", 1000, 0, months: 3), software])
      == flagged("R, price 2,000.00", no_term("events, software"))

    statements = json.parse(renewal("allocate contracts --json").stdout)
    expect statements.root().item(0).at("finding").at("needs_review").json()
      == `{"reason":"not_a_subscription","products":["events","software"]}`

    for (product, quantity) in [
      ("pings", 1000),
      ("calls", 1),
      ("mystery", 1),
      ("software", 2_000_000_000),
    ] {
      other = quoted(product, quantity, 0)
      without_months = allocate_quote("R", 1000, [quoted("software", 1, 1000), other])
      expect without_months.exit_code == 1
      expect allocate_quote("R", 1000, [software, Line { ..other, months: 6 }]) == without_months
    }
  })
}

test "a deal with several faults is given just the first reason" with scenarios {
  with_examples(() => {
    write_policy(`
      {
        "calls": {"team": "API"}, "pings": {"team": "API"}, "webinar": {"team": "Education"},
        "training": {"team": "Education", "estimate": {"low": 2000, "median": 2000, "high": 2000}}
      }
      `)
    write_sales(["S1,2026-03-01,calls,1000000000,1490", "S2,2026-03-01,pings,10000000,990"])
    faults = [
      quoted("webinar", 1, 0),
      quoted("calls", 1, 0),
      quoted("pings", 10_000_000, 0),
      quoted("training", 1, 1000, cost: 1500, months: 6),
    ]
    write_contracts([
      contract_of("no-price", 1000, faults),
      contract_of("worthless", 1000, faults[1..]),
      contract_of("tiny", 1000, faults[2..]),
      contract_of("no-term", 1000, faults[3..]),
      contract_of("short", 1000, [quoted("training", 1, 1000, cost: 1500)]),
      contract_of("huge", 1000, [faults[2], quoted("training", 500_000_001, 1000, months: 6)]),
    ])
    report = """
      Contract no-price, price 1,000.00: NEEDS REVIEW
      There's no normal price for webinar.

      Contract worthless, price 1,000.00: NEEDS REVIEW
      The standalone value of calls comes to 0.00.

      Contract tiny, price 1,000.00: NEEDS REVIEW
      The unit price of pings is too small to measure. Count in thousands or millions.

      Contract no-term, price 1,000.00: NEEDS REVIEW
      Months are given for training, but the policy has no term.

      Contract short, price 1,000.00: NEEDS REVIEW
      It's 500.00 short of its floors, which come to 1,500.00.

      product   third-party cost     floor
      training          1,500.00  1,500.00

      Contract huge, price 1,000.00: NEEDS REVIEW
      It can't be valued, since a total is too large: amounts may add up to a trillion at most.

      """
    expect renewal("allocate contracts") == CommandResult { exit_code: 1, stdout: report }
  })
}
