// Checks the warnings on what's ignored in past sales, and then those on expired contracts.
import server/scenarios { CommandResult, write_file }
import ../contract { Contract }
import ../main {
  allocate_quote, contract_of, csv_of, expired_warning, months_warning, quoted, renewal,
  renewal_lines, review_message, sales_file, schedule_closed, with_estimates, with_examples,
  write_policy, write_sales, write_sales_with_months,
}

test "a misspelled product in past sales is ignored, with a warning" with scenarios {
  with_examples(() => {
    write_file(
      "sales",
      sales_file
        .replace("02-20,support", "02-20,Support")
        .replace("04-08,support", "04-08,Support"),
    )
    report = """
      Contract misspelled, price 126,000.00 after 24,000.00 off the quote's total

      software x 100 (Platform)
        quoted within its normal range, 95,000.00 to 105,000.00    100,000.00
        its part of the general discount                           -16,000.00
        revenue                                                     84,000.00

      support x 100 (Care)
        quoted within its normal range, 19,000.00 to 21,000.00      20,000.00
        its part of the general discount                            -3,200.00
        revenue                                                     16,800.00

      training x 15 (Education)
        quoted within its estimated range, 27,000.00 to 33,000.00   30,000.00
        its part of the general discount                            -4,800.00
        revenue                                                     25,200.00

      Revenue by team
        Care                                                        16,800.00
        Education                                                   25,200.00
        Platform                                                    84,000.00

      """
    warning = "renewal: sales: warning: \"Support\" isn't in the policy, which leaves out 2 paid sales in the period\n"
    expect allocate_quote("misspelled", 126_000, renewal_lines(support_cost: 0))
      == CommandResult { stdout: report, stderr: warning }
  })
}

test "an unknown column is ignored, with a warning that changes nothing else" with scenarios {
  with_examples(() => {
    report = """
      Contract columns, price 126,000.00 after 24,000.00 off the quote's total
      software + support usually sells at 20% off, and bears 24,000.00 of the discount.

      software x 100 (Platform)
        quoted within its normal range, 95,000.00 to 105,000.00    100,000.00
        its part of a bundle's discount                            -20,000.00
        revenue                                                     80,000.00

      support x 100 (Care)
        quoted within its normal range, 19,000.00 to 21,000.00      20,000.00
        its part of a bundle's discount                             -4,000.00
        revenue                                                     16,000.00

      training x 15 (Education)
        quoted within its estimated range, 27,000.00 to 33,000.00   30,000.00
        revenue                                                     30,000.00

      Revenue by team
        Care                                                        16,000.00
        Education                                                   30,000.00
        Platform                                                    80,000.00

      """
    expect allocate_quote("columns", 126_000, renewal_lines(support_cost: 0))
      == CommandResult { stdout: report }

    with_currency = sales_file.replace("\n", ",USD\n").replace("amount,USD", "amount,currency")
    warning = "renewal: sales: warning: column 6, \"currency\", is ignored\n"
    for command in ["allocate contracts", "allocate contracts --json", "prices", "prices --json"] {
      write_file("sales", sales_file)
      clean = renewal(command)
      write_file("sales", with_currency)
      expect clean.stderr == "" and renewal(command) == CommandResult { ..clean, stderr: warning }
    }
  })
}

test "two unused columns with one name are both ignored" with scenarios {
  with_examples(() => {
    write_policy(`{"training": {"team": "Education"}}`)
    rows = [
      "note,sale,date,product,quantity,note,amount",
      "won,S-1,2026-03-01,training,1,7,1900",
      "won,S-2,2026-03-01,training,2,7,4000",
      "won,S-3,2026-03-01,training,10,7,21000",
    ]
    write_file("sales", rows.join("\n"))
    expect renewal("prices") == CommandResult {
      stdout: "product        low    median      high  based on\n"
        + "training  1,900.00  2,000.00  2,100.00  3 sales\n",
      stderr: "renewal: sales: warning: column 1, \"note\", is ignored\n"
        + "renewal: sales: warning: column 6, \"note\", is ignored\n",
    }
  })
}

table ExtraColumn | heading: Str      | shown: Str {
  currency        | "currency"        | "currency"
  spaced          | " discount\t"     | "discount"
  other_case      | "Amount"          | "Amount"
  with_comma      | ` "net, of tax" ` | "net, of tax"
  two_lines       | "\"amount\n\""    | "amount\u{fffd}"
  unnamed         | ""                | ""
}

// These are in order of name, and only support is in the policy.
table Spelling | product: Str {
  capital      | "Support"
  addon        | "addon"
  support      | "support"
}

table Day | date: Str    | is_in_period: Bool {
  before  | "2025-12-31" | false
  first   | "2026-01-01" | true
  last    | "2026-12-31" | true
  after   | "2027-01-01" | false
}

// A sale is paid for on its first row, if at all.
type DrawnSale { rows: List<Spelling>, day: Day, is_paid: Bool }
type Place = Int where 0 <= it <= 5

test "all that's ignored in past sales gets one warning, in order, and nothing else does" (
  extras: List<(ExtraColumn, Place)>,
  sales: List<DrawnSale>,
  is_from_excel: Bool,
) with scenarios {
  var columns: List<ExtraColumn?> = List.filled(5, none)
  for (extra, place) in extras { columns.insert(place, extra) }

  var rows: List<List<Text>> = [["sale", " date", `"product"`, "quantity ", "amount"]]
  for number, sale in sales {
    for i, row in sale.rows {
      rows.push([
        "S{number}",
        sale.day.date,
        row.product,
        "1",
        if sale.is_paid and i == 0 { "9" } else { "0" },
      ])
    }
  }

  var warnings = ""
  for at, column in columns {
    extra = column else continue
    for i, edit row in rows {
      row.insert(at, if i == 0 { extra.heading } else { "x" })
    }

    warnings += "renewal: sales: warning: column {at + 1}, \"{extra.shown}\", is ignored\n"
  }

  for spelling in [Spelling.capital, Spelling.addon] {
    count = sales.count(sale => sale.is_paid and sale.day.is_in_period and sale.rows.has(spelling))
    if count == 0 { continue }
    warnings += "renewal: sales: warning: \"{spelling.product}\" isn't in the policy, which leaves out "
      + "{count.with_noun("paid sale", "paid sales")} in the period\n"
  }

  lines = rows.map(row => row.join(","))
  file = if is_from_excel { "\u{feff}" + lines.join("\r\n") } else { "\n" + lines.join("\n") }
  with_examples(() => {
    write_file("sales", file)
    result = renewal("prices")
    expect result.exit_code == 0 and result.stderr == warnings
  })
}

test "ignored months get one warning for each product, after the others" with scenarios {
  with_examples(() => {
    write_sales_with_months([
      "S1,2026-03-02,training,1,2000,6",
      "S2,2026-03-02,training,1,2000,1",
      "S3,2026-03-02,webinar,1,50,12",
      "S3,2026-03-02,software,1,0,12",
      "S4,2025-12-31,support,1,200,12",
      "S5,2026-03-02,support,1,0,12",
      "S6,2026-03-02,support,1,200,",
    ])
    unlisted = "renewal: sales: warning: \"webinar\" isn't in the policy, which leaves out 1 paid sale in the period\n"
    expect renewal("prices").stderr
      == unlisted + months_warning("software") + months_warning("training")
  })
}

test "an expired contract is booked with a warning" with scenarios {
  with_estimates(() => {
    contracts = [
      contract_of("R-2025", 12_000, [quoted("software", 10, 12_000)], start: "2025-01"),
      contract_of("R-2027", 3000, [quoted("software", 10, 3000, months: 3)], start: "2027-01"),
    ]
    expect schedule_closed("2027-02", contracts) == CommandResult {
      stdout: csv_of([
        "R-2025,2027-03,software,Platform,12000.00",
        "R-2027,2027-03,software,Platform,3000.00",
      ]),
      stderr: expired_warning("R-2025", "2027-03"),
    }

    mistyped = schedule_closed("2072-02", contracts)
    expect mistyped.exit_code == 0
    expect mistyped.stderr
      == expired_warning("R-2025", "2072-03") + expired_warning("R-2027", "2072-03")
  })
}

test "control characters are escaped in a contract's id, and replaced in a past sale"
    with scenarios {
  with_estimates(() => {
    write_sales(["S1,2026-03-02,a\u{1b}b,1,5"])
    contracts = [
      contract_of("c\u{1b}d", 100, [quoted("training", 1, 100)], start: "2027-01"),
      contract_of("e\nf", 100, [quoted("mystery", 1, 100)], start: "2027-01"),
    ]
    unlisted = "renewal: sales: warning: \"a\u{fffd}b\" isn't in the policy, which leaves out 1 paid sale in the period\n"
    expect schedule_closed("2027-02", contracts).stderr
      == unlisted + expired_warning(`c\x1bd`, "2027-03") + review_message(`e\x0af`)
  })
}

// These count from 2027-01, so that a drawn line often ends on or just after the closed month.
type Offset = Int where 0 <= it <= 5
type Length = Int where 1 <= it <= 3

// A line with no length is training.
type DrawnLine { start: Offset, length: Length? }
type Deal = paid | free | below_floors
type DrawnContract { first: DrawnLine, others: [DrawnLine?; 2], deal: Deal }

fn month_at(offset: Int) -> Text { "2027-{(offset + 1).zero_pad(2)}" }

fn DrawnContract.lines(self) -> List<DrawnLine> { [@first] + @others.filter_map(line => line) }

fn DrawnContract.named(self, id: Str) -> Contract {
  var lines = @lines().map(line => {
    product = if line.length is none { "training" } else { "software" }
    quoted(product, 1, 100, months: line.length, start: month_at(line.start))
  })

  if @deal is :below_floors { lines[0].third_party_cost = 101 }
  contract_of(id, if @deal is :free { 0 } else { 100 }, lines, start: "2027-01")
}

test "each scheduled contract with nothing left to deliver gets one warning, and no other does" (
  drawn: List<DrawnContract>,
  closed_through: Offset,
  is_json: Bool,
) with scenarios {
  var contracts = List<Contract>(), messages = ""
  for at, each in drawn {
    id = "R{drawn.size - at}"
    contracts.push(each.named(id))
    if each.deal is :below_floors {
      messages += review_message(id)
    } else if each.lines().all(line => line.start + (line.length else 1) - 1 <= closed_through) {
      messages += expired_warning(id, month_at(closed_through + 1))
    }
  }

  with_estimates(() => {
    result =
      schedule_closed(month_at(closed_through) + if is_json { " --json" } else { "" }, contracts)
    expect result.stderr == messages
    expect (result.exit_code == 0) == drawn.all(each => each.deal is not :below_floors)
    expect not renewal("schedule contracts").stderr.contains("warning")
  })
}
