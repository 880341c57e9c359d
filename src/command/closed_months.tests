// Runs `schedule --closed-through`.
import server/scenarios { CommandResult }
import ../contract { Line }
import ../main {
  contract_of, csv_of, expired_warning, quoted, renewal, review_message, schedule_closed,
  with_estimates, with_short_history, with_subscriptions, write_contracts,
}

test "a late renewal is spread over its open months" with scenarios {
  with_subscriptions(() => {
    late = contract_of("R-1", 12_000, [quoted("software", 12, 12_000)], start: "2027-01")
    rows = List.filled_by(10, at => "R-1,2027-{(3 + at).zero_pad(2)},software,Platform,1200.00")
    expect schedule_closed("2027-02", [late]) == CommandResult { stdout: csv_of(rows) }
  })
}

test "closed months move no revenue between products" with scenarios {
  with_subscriptions(() => {
    lines = [
      quoted("software", 10, 5000, months: 5),
      quoted("support", 10, 1000, months: 5),
      quoted("training", 1, 2000, start: "2027-02"),
    ]
    rows = csv_of([
      "R-2,2027-01,software,Platform,1111.11",
      "R-2,2027-01,support,Care,222.22",
      "R-2,2027-02,software,Platform,1111.11",
      "R-2,2027-02,support,Care,222.22",
      "R-2,2027-02,training,Education,2000.00",
      "R-2,2027-03,software,Platform,1111.12",
      "R-2,2027-03,support,Care,222.22",
    ])
    expect schedule_closed("2026-12", [contract_of("R-2", 6000, lines, start: "2026-11")])
      == CommandResult { stdout: rows }
  })
}

test "lines keep their starts and lengths when a month is closed" with scenarios {
  with_subscriptions(() => {
    lines = [
      quoted("software", 12, 4000, months: 4),
      quoted("software", 12, 2000, months: 2, start: "2027-03"),
      quoted("software", 12, 1000, months: 1, start: "2027-07"),
    ]
    rows = csv_of([
      "R-3,2027-02,software,Platform,1166.66",
      "R-3,2027-03,software,Platform,2333.34",
      "R-3,2027-04,software,Platform,2333.33",
      "R-3,2027-07,software,Platform,1166.67",
    ])
    expect schedule_closed("2027-01", [contract_of("R-3", 7000, lines, start: "2027-01")])
      == CommandResult { stdout: rows }
  })
}

test "the months are closed for every contract, in JSON too" with scenarios {
  with_subscriptions(() => {
    lines = [quoted("software", 1, 100, months: 3)]
    contracts = [
      contract_of("R-5", 100, lines, start: "2027-04"),
      contract_of("R-4", 100, lines, start: "2027-02"),
    ]
    rows = [
      `{"contract":"R-5","month":"2027-04","product":"software","team":"Platform","revenue":33.33}`,
      `{"contract":"R-5","month":"2027-05","product":"software","team":"Platform","revenue":33.33}`,
      `{"contract":"R-5","month":"2027-06","product":"software","team":"Platform","revenue":33.34}`,
      `{"contract":"R-4","month":"2027-04","product":"software","team":"Platform","revenue":100.00}`,
    ]
    write_contracts(contracts)
    expect renewal("schedule contracts --closed-through 2027-03 --json")
      == CommandResult { stdout: "[{rows.join(",")}]\n" }
  })
}

test "a contract is flagged as usual when a month is closed" with scenarios {
  with_subscriptions(() => {
    contracts = [
      contract_of("R-6", 900, [quoted("support", 10, 900)], start: "2027-01"),
      contract_of("R-7", 500, [quoted("support", 10, 500, months: 3)], start: "2027-01"),
    ]
    expect schedule_closed("2027-01", contracts) == CommandResult {
      exit_code: 1,
      stdout: csv_of(["R-7,2027-02,support,Care,250.00", "R-7,2027-03,support,Care,250.00"]),
      stderr: review_message("R-6"),
    }
  })
}

test "a product with nothing left to deliver is booked in the first open month" with scenarios {
  with_subscriptions(() => {
    lines = [quoted("software", 12, 4000, months: 4), quoted("training", 1, 2000)]
    late = contract_of("R", 6000, lines, start: "2027-01")
    rows = csv_of([
      "R,2027-03,software,Platform,2000.00",
      "R,2027-03,training,Education,2000.00",
      "R,2027-04,software,Platform,2000.00",
    ])
    expect schedule_closed("2027-02", [late]) == CommandResult { stdout: rows }
  })
}

test "finished work is booked in the first open month, unless it's still running" with scenarios {
  with_estimates(() => {
    later_class = [quoted("training", 10, 20_000), quoted("training", 1, 2000, start: "2029-06")]
    three_classes = [
      quoted("training", 1, 2000),
      quoted("training", 1, 2000, start: "2027-02"),
      quoted("training", 2, 4000, start: "2027-03"),
      quoted("training", 2, 4000, start: "2027-05"),
    ]
    seats = quoted("software", 10, 2000, months: 2)
    paused = [seats, quoted("software", 10, 2000, months: 2, start: "2027-04")]
    running = [seats, quoted("software", 10, 2000, months: 2, start: "2027-03")]
    class_done = [quoted("software", 10, 4000, months: 4), quoted("training", 1, 2000)]
    contracts = [
      contract_of("later-class", 22_000, later_class, start: "2027-01"),
      contract_of("three-classes", 10_000, three_classes, start: "2026-12"),
      contract_of("paused", 4000, paused, start: "2027-01"),
      contract_of("running", 4000, running, start: "2027-01"),
      contract_of("class-done", 6000, class_done, start: "2027-01"),
    ]
    rows = csv_of([
      "later-class,2027-03,training,Education,20000.00",
      "later-class,2029-06,training,Education,2000.00",
      "three-classes,2027-03,training,Education,6666.66",
      "three-classes,2027-05,training,Education,3333.34",
      "paused,2027-03,software,Platform,2000.00",
      "paused,2027-04,software,Platform,1000.00",
      "paused,2027-05,software,Platform,1000.00",
      "running,2027-03,software,Platform,2000.00",
      "running,2027-04,software,Platform,2000.00",
      "class-done,2027-03,software,Platform,2000.00",
      "class-done,2027-03,training,Education,2000.00",
      "class-done,2027-04,software,Platform,2000.00",
    ])
    expect schedule_closed("2027-02", contracts) == CommandResult { stdout: rows }
  })
}

test "one seat keeps a subscription running, and a free contract can expire" with scenarios {
  with_short_history(() => {
    free = [Line { ..quoted("software", 1, 1000), discount: 1000 }]
    one_seat = [
      quoted("software", 12, 2000, months: 2),
      quoted("software", 1, 250, months: 3, start: "2027-03"),
    ]
    contracts = [
      contract_of("free", 0, free, start: "2026-01"),
      contract_of("cheap", 100, [quoted("support", 10, 100)], start: "2026-01"),
      contract_of("one-seat", 2250, one_seat, start: "2027-01"),
    ]
    expect schedule_closed("2027-02", contracts) == CommandResult {
      exit_code: 1,
      stdout: csv_of([3, 4, 5].map(month => "one-seat,2027-0{month},software,Platform,750.00")),
      stderr: expired_warning("free", "2027-03") + review_message("cheap"),
    }
  })
}

test "the earliest and latest starts can be closed" with scenarios {
  with_subscriptions(() => {
    early = contract_of("R", 2000, [quoted("training", 1, 2000)], start: "1900-01")
    for (closed_through, first_open) in [("1900-01", "1900-02"), ("2999-12", "3000-01")] {
      expect schedule_closed(closed_through, [early]) == CommandResult {
        stdout: csv_of(["R,{first_open},training,Education,2000.00"]),
        stderr: expired_warning("R", first_open),
      }
    }
  })
}
