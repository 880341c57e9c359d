#!/bin/sh
# Adds the library to a new project, as a user would, and runs README.md's example there. Its
# sales get a misspelled product, an unknown column, and months for a product with no term.
set -eu

library=$(cd "$(dirname "$0")/.." && pwd)

stet new user tool empty
cd user
stet add "$library" finance/renewal

cp "$library"/examples/* src/
echo 'import time' > src/main.stet
sed -n '/^```stet$/,/^```$/p' "$library/README.md" | grep -v '^```' >> src/main.stet
echo S-18,2026-06-01,Support,1,200 | cat "$library/examples/sales.csv" - |
  sed '1s/$/,currency,months/; 2,$s/$/,USD,/; /training/s/$/6/' > src/sales.csv

cat >> src/main.stet <<'END'

const policy_file: Str = embed "policy.json"
const sales_file: Str = embed "sales.csv"
const contracts_file: Str = embed "contracts.json"
const subscription_policy: Str = embed "subscription_policy.json"
const subscriptions: Str = embed "subscriptions.json"

fn main() {
  print_revenues(policy_file, sales_file, contracts_file)

  book = PriceBook(read_policy(subscription_policy), read_sales(sales_file))
  for each in read_contracts(subscriptions) { print_months(book, each) }
  print_months(book, read_contracts(subscriptions)[1], time.YearMonth { year: 2027, month: 11 })
  print_months(book, read_contracts(subscriptions)[1], time.YearMonth { year: 2028, month: 1 })
}
END

stet run src/main.stet > printed
cat > expected <<'END'
Column 6, currency, is ignored
Support isn't in the policy. Sales left out: 1
training's months are ignored
R-1001 Care 14200.00
R-1001 Education 28200.00
R-1001 Platform 71000.00
R-1002 needs review
END
sed 1d src/schedule.csv | cut -d, -f2,3,5 | tr , ' ' >> expected
printf '%s software 500.00\n' 2027-12 2028-01 >> expected
printf '%s\n' 'R-1 has expired, but is booked in 2028-02' '2028-02 software 1000.00' >> expected
diff expected printed
