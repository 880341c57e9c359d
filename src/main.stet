// The command that drives the library. It's the only module that reads files or prints.
import cli
import io
import json
import system
import ./contract { Contract, Start, read_contracts }
import ./history { read_sales }
import ./ignored { ignored_columns, ignored_months, unlisted_products }
import ./policy { Policy, read_policy }
import ./price_book { PriceBook }
import ./report { ScheduleWriter }
import ./schedule as scheduling {
  MonthRevenue, check_starts, is_dated, month_if_expired, schedule_dated,
}
import ./statement { Statement }
import ./warnings

// Divides the price of a bundled renewal among its products.
type Command =
  | allocate(contracts: cli.File, Options)           // report each product's revenue
  | schedule(contracts: cli.File, Options, Closing)  // list each product's revenue by month
  | prices(Options)                                  // list the normal ranges and the bundles

data Options {
  policy: cli.File,  // the allocation policy, in JSON
  sales: cli.File,   // past sales, in CSV
  json: Bool,        // print JSON, for another program
}

data Closing {
  closed_through: Start?,  // put no revenue in this month or before it
}

Command is cli.Cli
Options is cli.Cli
Closing is cli.Cli { closed_through as "--closed-through MONTH" }

table Exit     | code: u8 {
  done         | 0
  needs_review | 1
  bad_input    | 2
  lost_output  | 3
}

type BadInput { message: Text }

fn bad_input(file: cli.File, problem: Str) -> BadInput { BadInput { message: "{file}: {problem}" } }

fn log(file: cli.File, message: Str) {
  Log.line("renewal: {system.unquoted_line("{file}: {message}")}")
}

fn read_text(file: cli.File) -> Text {
  io.read_text(file.path()) catch e { fail BadInput { message: "{e.unquoted()}" } }
}

fn load_book(options: Options) -> PriceBook {
  (policy_text, sales_text) = (read_text(options.policy), read_text(options.sales))
  rules = read_policy(policy_text) catch e { fail bad_input(options.policy, "{e}") }
  learn_from(options.sales, sales_text, rules) catch e { fail bad_input(options.sales, "{e}") }
}

// Warns of what's ignored in the file, unless it's refused.
fn learn_from(file: cli.File, text: Str, take rules: Policy) -> PriceBook {
  sales = read_sales(text)
  book = PriceBook(rules, sales)
  messages = warnings.on_sales(
    ignored_columns(text),
    unlisted_products(book.policy, sales),
    ignored_months(book.policy, sales),
  )
  for message in messages { log(file, message) }
  book
}

fn load_contracts(file: cli.File) -> List<Contract> {
  text = read_text(file)
  read_contracts(text) catch e { fail bad_input(file, "{e}") }
}

// One line with no start refuses the whole file, so they're all checked before any row is printed.
fn load_dated_contracts(file: cli.File) -> List<Contract> {
  claim if succeeds { result.all(contract => is_dated(contract)) }

  contracts = load_contracts(file)
  for contract in contracts {
    check_starts(contract) catch e { fail bad_input(file, "{e}") }
  }

  contracts
}

fn allocate(file: cli.File, options: Options) -> Exit {
  book = load_book(options)
  contracts = load_contracts(file)
  statements = contracts.map(each => Statement(book, each))

  io.write_stdout(
    if options.json {
      "{json.encode(statements)}\n"
    } else {
      statements.map(report.statement_text).join("\n")
    }
  )

  if statements.any(each => each.finding is :needs_review(_)) { :needs_review } else { :done }
}

fn schedule(file: cli.File, options: Options, closed_through: Start?) -> Exit {
  book = load_book(options)
  contracts = load_dated_contracts(file)

  var exit = Exit.done, writer = ScheduleWriter(is_json: options.json)
  io.write_stdout(writer.begin())
  for contract in contracts {
    match rows_to_book(file, book, contract, closed_through) {
      some(rows) => io.write_stdout(writer.add(rows))
      none => exit = :needs_review
    }
  }

  io.write_stdout(writer.finish())
  exit
}

// Returns none for a contract that's flagged. Such a contract is named on standard error, and so is
// one that has expired.
fn rows_to_book(
  file: cli.File,
  book: PriceBook,
  contract: Contract,
  closed_through: Start?,
) -> List<MonthRevenue>? {
  proved require is_dated(contract)

  :scheduled(rows) = schedule_dated(book, contract, closed_through) else {
    log(file, warnings.on_flagged(contract.id))
    return none
  }

  if month_if_expired(contract, book.policy, closed_through) is some(month) {
    log(file, warnings.on_expired(contract.id, month))
  }

  rows
}

fn prices(options: Options) -> Exit {
  book = load_book(options)
  io.write_stdout(if options.json { "{book.to_json()}\n" } else { report.price_book_text(book) })
  :done
}

fn run(command: Command) -> Exit {
  match command {
    :allocate(contracts, options) => allocate(contracts, options)
    :schedule(contracts, options, closing) => schedule(contracts, options, closing.closed_through)
    :prices(options) => prices(options)
  }
}

fn main() -> u8 {
  command = cli.read<Command>("renewal", reject_repeats: true) catch e { return cli.report(e) }
  exit = run(command) catch e {
    return match e {
      BadInput(bad) =>
        io.report(Exit.bad_input.code, "renewal: {system.unquoted_line(bad.message)}")
      io.Error(lost) =>
        io.report(Exit.lost_output.code, "renewal: the output is incomplete: {lost}")
    }
  }

  exit.code
}
