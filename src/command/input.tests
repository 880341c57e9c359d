// Runs the command on options and files that it has to refuse.
import server/scenarios { write_file }
import ../main {
  contract_of, contracts_file, policy_file, quoted, refusal, renewal, sales_file, schedule_closed,
  with_examples, with_subscriptions, write_sales_with_months,
}

test "bad input is refused, with its file and place" with scenarios {
  with_examples(() => {
    expect renewal("allocate missing") == refusal("missing: no such file or folder")

    write_file("contracts", contracts_file.replace("15000", "15001"))
    expect renewal("allocate contracts")
      == refusal(`contracts: "[1]": its price must equal its lines' amounts less all its discounts`)

    write_file("contracts", contracts_file.replace("R-1002", "R-1001"))
    expect renewal("allocate contracts") == refusal("contracts: contract R-1001 is listed twice")

    write_file("sales", sales_file.replace("S-02", "S-01"))
    expect renewal("allocate contracts")
      == refusal("sales: sale S-01: its rows have different dates")

    write_file("sales", sales_file.replace(",40,", ",0,"))
    expect renewal("allocate contracts")
      == refusal("sales: quantity: must be at least 1, on line 2")

    write_file("policy", policy_file.replace("2026-12-31", "2025-12-31"))
    expect renewal("allocate contracts") == refusal(`policy: "period": ends before it starts`)
  })
}

test "a repeated column that's read is refused, even after one that isn't" with scenarios {
  with_examples(() => {
    write_file(
      "sales",
      "sale,date,product,quantity,amount,note,note,amount\nS-1,2026-03-01,training,1,1900,a,b,1\n",
    )
    expect renewal("prices") == refusal("sales: two columns have the same name, on line 1")
  })
}

test "a line of over 120 months is refused" with scenarios {
  with_subscriptions(() => {
    line = `{"product": "software", "quantity": 1, "amount": 1000, "months": 121}`
    write_file("contracts", `[{"id": "X", "price": 1000, "lines": [` + line + "]}]")
    expect renewal("allocate contracts")
      == refusal(`contracts: "[0].lines[0].months": must be 1 to 120`)
  })
}

test "a short sale is refused if it puts a whole term's price over a trillion" with scenarios {
  with_subscriptions(() => {
    write_sales_with_months([
      "S1,2026-03-02,software,1,500000000000,6",
      "S2,2025-03-02,software,1,1000000000000,1",
      "S3,2026-03-02,software,{Int.max_value()},1,120",
    ])
    expect renewal("prices").exit_code == 0

    write_sales_with_months(["S1,2026-03-02,software,1,500000000000.01,6"])
    expect renewal("prices")
      == refusal("sales: sale S1: a total is too large: amounts may add up to a trillion at most")
  })
}

test "a second sales file or policy doesn't silently replace the first" with scenarios {
  with_examples(() => {
    for option in ["sales", "policy"] {
      result = renewal("allocate contracts --{option} earlier")
      expect result.exit_code == 2 and result.stdout == "" and result.stderr.contains("--{option}")
    }
  })
}

test "--closed-through takes one month, written as a start is" with scenarios {
  with_subscriptions(() => {
    contracts = [contract_of("R-1", 12_000, [quoted("software", 12, 12_000)], start: "2027-01")]
    for month in ["1899-12", "3000-01"] {
      expect schedule_closed(month, contracts)
        == refusal("--closed-through: must be from 1900-01 to 2999-12 (see --help)")
    }

    for month in ["2027-13", "2027-00", "2027-2", "2027-02-28", "February"] {
      expect schedule_closed(month, contracts)
        == refusal("--closed-through must be a year and month, such as 2026-01 (see --help)")
    }

    expect renewal("schedule contracts --closed-through 2027-02 --closed-through 2027-01")
      == refusal("--closed-through was given twice (see --help)")
  })
}

test "only schedule takes --closed-through" with scenarios {
  with_subscriptions(() => {
    for command in ["allocate contracts", "prices"] {
      expect renewal("{command} --closed-through 2027-02")
        == refusal("unknown option --closed-through (see --help)")
    }
  })
}
