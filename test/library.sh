#!/bin/sh
# Adds the library to a new project, as a user would, and runs README.md's example there.
set -eu

library=$(cd "$(dirname "$0")/.." && pwd)

stet new user tool empty
cd user
stet add "$library" finance/renewal

cp "$library"/examples/* src/
sed -n '/^```stet$/,/^```$/p' "$library/README.md" | grep -v '^```' > src/main.stet
cat >> src/main.stet <<'END'

const policy: Str = embed "policy.json"
const sales: Str = embed "sales.csv"
const contracts: Str = embed "contracts.json"

fn main() { print_revenues(policy, sales, contracts) }
END

stet run src/main.stet > printed
diff - printed <<'END'
R-1001 Care 14200.00
R-1001 Education 28200.00
R-1001 Platform 71000.00
R-1002 needs review
END
