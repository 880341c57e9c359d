// Runs `schedule` with no month closed.
import json
import server/scenarios { CommandResult, write_file }
import ../main {
  contract_of, months_warning, quoted, refusal, renewal, review_message, sales_file,
  with_short_history, with_subscriptions, write_contracts,
}
import ../report { ScheduleWriter }
import ../schedule { MonthRevenue }

const subscriptions_file: Str = embed "../../examples/subscriptions.json"
const schedule_output: Str = embed "../../examples/schedule.csv"

test "a schedule is in order of contract, month and product, with the usual warnings"
    with scenarios {
  with_subscriptions(() => {
    write_file("contracts", subscriptions_file)
    expect renewal("schedule contracts") == CommandResult { stdout: schedule_output }

    write_file("sales", sales_file.replace("\n", ",12\n").replace("amount,12", "amount,months"))
    expect renewal("schedule contracts")
      == CommandResult { stdout: schedule_output, stderr: months_warning("training") }
  })
}

test "a flagged contract is named, and the others are still scheduled" with scenarios {
  with_subscriptions(() => {
    contracts = `
      [
        {"id": "Ramp, \"West\"", "price": 6000, "start": "2027-01", "lines": [
          {"product": "software", "quantity": 12, "amount": 3000, "months": 3, "discount": 3000},
          {"product": "software", "quantity": 24, "amount": 4000, "months": 2, "start": "2027-03"},
          {"product": "software", "quantity": 24, "amount": 2000, "months": 1, "start": "2027-07"}]},
        {"id": "too-cheap", "price": 100, "discount": 19900, "start": "2027-01", "lines": [
          {"product": "support", "quantity": 100, "amount": 20000}]},
        {"id": "two-cents", "price": 0.02, "start": "2027-01", "lines": [
          {"product": "software", "quantity": 1, "amount": 0.02, "months": 5}]}
      ]
      `
    rows = `
      contract,month,product,team,revenue
      "Ramp, ""West""",2027-01,software,Platform,666.66
      "Ramp, ""West""",2027-02,software,Platform,666.67
      "Ramp, ""West""",2027-03,software,Platform,2000.00
      "Ramp, ""West""",2027-04,software,Platform,1333.33
      "Ramp, ""West""",2027-07,software,Platform,1333.34
      two-cents,2027-03,software,Platform,0.01
      two-cents,2027-05,software,Platform,0.01

      `
    write_file("contracts", contracts)
    expect renewal("schedule contracts")
      == CommandResult { exit_code: 1, stdout: rows, stderr: review_message("too-cheap") }

    as_json = renewal("schedule contracts --json")
    expect as_json.exit_code == 1
    var csv = ScheduleWriter(is_json: false)
    expect csv.begin() + csv.add(json.decode<List<MonthRevenue>>(as_json.stdout)) == rows
  })
}

test "a schedule can be one JSON list" with scenarios {
  with_subscriptions(() => {
    contracts = `
      [
        {"id": "J", "price": 1920, "discount": 480, "start": "2027-12", "lines": [
          {"product": "software", "quantity": 12, "amount": 2000, "months": 2},
          {"product": "support", "quantity": 12, "amount": 400, "months": 2,
            "third_party_cost": 380.01}]}
      ]
      `
    rows = [
      `{"contract":"J","month":"2027-12","product":"software","team":"Platform","revenue":769.99}`,
      `{"contract":"J","month":"2027-12","product":"support","team":"Care","revenue":190.00}`,
      `{"contract":"J","month":"2028-01","product":"software","team":"Platform","revenue":770.00}`,
      `{"contract":"J","month":"2028-01","product":"support","team":"Care","revenue":190.01}`,
    ]
    write_file("contracts", contracts)
    expect renewal("schedule contracts --json") == CommandResult { stdout: "[{rows.join(",")}]\n" }
  })
}

test "a schedule with no rows is just its header, or an empty list" with scenarios {
  with_subscriptions(() => {
    write_contracts([])
    expect renewal("schedule contracts")
      == CommandResult { stdout: "contract,month,product,team,revenue\n" }
    expect renewal("schedule contracts --json") == CommandResult { stdout: "[]\n" }
  })
}

test "nothing is scheduled if any line has no start" with scenarios {
  with_subscriptions(() => {
    contracts = `
      [
        {"id": "dated", "price": 1000, "start": "2027-01", "lines": [
          {"product": "software", "quantity": 1, "amount": 1000}]},
        {"id": "half-dated", "price": 1200, "lines": [
          {"product": "software", "quantity": 1, "amount": 1000, "start": "2027-01"},
          {"product": "support", "quantity": 1, "amount": 200}]}
      ]
      `
    write_file("contracts", contracts)
    expect renewal("schedule contracts")
      == refusal("contracts: contract half-dated has a line with no start")
  })
}

test "nothing is scheduled if a contract is listed twice" with scenarios {
  with_short_history(() => {
    class = contract_of("R-9", 2000, [quoted("training", 1, 2000)], start: "2027-01")
    write_contracts([class, class])
    expect renewal("schedule contracts") == refusal("contracts: contract R-9 is listed twice")
  })
}
