#!/bin/sh
# Adds the library to a new project, as a user would, and runs README.md's example there. Its
# sales get a misspelled product and an unknown column.
set -eu

library=$(cd "$(dirname "$0")/.." && pwd)

stet new user tool empty
cd user
stet add "$library" finance/renewal

cp "$library"/examples/* src/
sed -n '/^```stet$/,/^```$/p' "$library/README.md" | grep -v '^```' > src/main.stet
echo S-18,2026-06-01,Support,1,200 | cat "$library/examples/sales.csv" - |
  sed '1s/$/,currency/; 2,$s/$/,USD/' > src/sales.csv

cat >> src/main.stet <<'END'

const policy_file: Str = embed "policy.json"
const sales_file: Str = embed "sales.csv"
const contracts_file: Str = embed "contracts.json"

fn main() { print_revenues(policy_file, sales_file, contracts_file) }
END

stet run src/main.stet > printed
diff - printed <<'END'
Column 6, currency, is ignored
Support isn't in the policy. Sales left out: 1
R-1001 Care 14200.00
R-1001 Education 28200.00
R-1001 Platform 71000.00
R-1002 needs review
END
