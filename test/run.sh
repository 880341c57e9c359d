#!/bin/sh
# Runs the built program, $PROGRAM, on a small deal. It starts in an empty folder.
set -eu

cat > policy.json <<'END'
{"period": {"from": "2026-01-01", "to": "2026-12-31"}, "ranges": {"min_sales": 1},
 "products": {"software": {"team": "Platform"}, "support": {"team": "Care"}}}
END
cat > sales.csv <<'END'
sale,date,product,quantity,amount
S1,2026-02-01,software,1,200
S2,2026-02-01,support,1,100
END
cat > contracts.json <<'END'
[{"id": "R1", "price": 100, "start": "2027-03", "lines": [
  {"product": "software", "quantity": 1, "amount": 200, "discount": 200},
  {"product": "support", "quantity": 1, "amount": 100}]}]
END

run() { "$PROGRAM" "$1" contracts.json --policy policy.json --sales sales.csv; }

run allocate > out
grep -q '^  Platform  *66\.67$' out
grep -q '^  Care  *33\.33$' out

run schedule > out
grep -qx 'R1,2027-03,support,Care,33\.33' out

# A report that couldn't be written mustn't look like a success.
if [ -w /dev/full ]; then
  for command in allocate schedule; do
    code=0
    run "$command" > /dev/full 2> err || code=$?
    test "$code" = 3
    grep -q 'the output is incomplete' err
  done
fi
