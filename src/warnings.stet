// Words what the command tells finance on standard error. Each message is one line with no ending.
//
// Names come from files, so their control characters mustn't reach a terminal. The command escapes
// them in all that it logs, so a contract's id needs nothing here, and reads as in a refusal. Names
// from past sales have theirs replaced first, as in a report. Either way is safe. Both are kept
// because making them alike would change what's on standard error, which scripts may match.
import printf
import time { YearMonth }
import ./ignored { IgnoredColumn, UnlistedProduct }
import ./policy { Name }

pub fn on_sales(
  columns: [IgnoredColumn],
  unlisted: [UnlistedProduct],
  with_months: [Name],
) -> List<Text> {
  messages = columns.map(on_column) + unlisted.map(on_unlisted) + with_months.map(on_months)
  messages.map(message => printf.replace_control_chars(message))
}

fn on_column(column: IgnoredColumn) -> Text {
  "warning: column {column.number}, \"{column.name}\", is ignored"
}

fn on_unlisted(unlisted: UnlistedProduct) -> Text {
  sales = unlisted.sales.with_noun("paid sale", "paid sales")
  "warning: \"{unlisted.product}\" isn't in the policy, which leaves out {sales} in the period"
}

fn on_months(product: Name) -> Text {
  "warning: \"{product}\" has no term in the policy, so its months are ignored"
}

pub fn on_expired(contract: Name, month: YearMonth) -> Text {
  "warning: contract {contract} is delivered wholly in closed months, so its whole price goes in {month}"
}

// This one changes the exit code, so it isn't called a warning.
pub fn on_flagged(contract: Name) -> Text {
  "contract {contract} needs review, so it isn't scheduled"
}
