# Reviews

## 2027-01-08, at 2c11129
One small bug: a good sales file is refused. No wrong amount, panic or lost output was seen.

### What was tried
- 60,000 generated contracts on 1,500 histories, against a separate model written for this review.
  They had ties, tiny and huge prices, overlapping bundles, floors, gaps and closed months. Every
  revenue and schedule row agreed, in text, CSV and JSON, and the same deals were flagged. Two that
  were both too large and unpriced got `too_large` where the model had `no_normal_price`. Both
  reasons are true, and no rule orders them.
- About 120 odd options and files: the edges of `--closed-through`, byte-order marks, line endings,
  quotes and control characters, repeated keys, rows and columns, files cut short, a pipe, and a
  full disk.
- Sums past 64 bits, a million tied sales, 16,000 overlapping bundles, and lines 1,100 years apart.
  Each took under 2 s. One deal of 40,000 products took 4 s. The slowest was 40,000 deals against
  20,000 supported bundles, at 22 s.
- The library from another project, with records in place of files.

### Bug: two unused columns with the same name refuse the sales file
**Input.** The example's sales with two more columns, both called `note`. An export that joins two
tables often repeats a heading such as `name` or `id`.

    sed '1s/$/,note,note/; 2,$s/$/,a,b/' examples/sales.csv > tmp/sales.csv
    tmp/main prices --policy examples/policy.json --sales tmp/sales.csv

**The right answer** is examples/prices.txt and exit code 0, with warnings for columns 6 and 7.
README.md says "Any other column is ignored". NOTES.md promises a warning for each ignored column,
and doesn't list this among its reasons to refuse a file. The program does give that answer if the
columns are `note,note2`, or if both have no name.

**What it did.** It printed no prices, and exited with 2:

    renewal: tmp/sales.csv: two columns have the same name, on line 1

`allocate` and `schedule` do the same. Refusing two `amount` or two `months` columns is right.

### For the owner to decide
These follow the rules as written, but could hurt. Each was seen with examples/sales.csv and
examples/subscription_policy.json, and exits with 0. Only the last gives a warning. Contracts start
in 2027-01.

1. **Finished work can wait years for its revenue.** Take 10 training in 2027-01 and 1 in 2029-06,
   for 22,000, closed through 2027-02. All 22,000.00 goes in 2029-06, though 20,000 of it is already
   delivered. Without the later line, that 20,000.00 goes in 2027-03. Should it go there either way?
2. **A product that's delivered wholly in closed months goes in the first open one.** That's the
   open question in NOTES.md. The mistyped `--closed-through 2072-02` puts a whole year of software
   in 2072-03. An old contract that's left in the file, such as a year from 2025-01, is booked again
   in full in 2027-03. README.md warns of that, but the command doesn't. Should it?
3. **A repeated row in past sales is added to its sale.** Take 100 software, 100 support and 15
   training, for 126,000. Give S-13's support row twice, and the bundle loses its support, so
   training falls from 30,000.00 to 25,200.00. Should identical rows get a warning?
4. **One past sale with a token unit lets deals use one too.** Take 100 software, 1 support and 15
   training, for 104,000. Add a past sale of 100 software and 1 support for 80,160, and training
   rises from 23,963.13 to 28,322.44, mostly at software's cost. Should the lowest part be trimmed?
5. **A statement doesn't say when floors cap a whole bundle.** Price the deal in 3 at 140,000, with
   third-party costs of 95,000 on software and 19,000 on support. The bundle bears 6,000.00 of the
   10,000 discount, though its usual one would take it all. Training is charged 833.33 as general
   discount, with nothing to say that floors caused that part.
6. **Names reach a schedule's CSV unchanged.** The contract id `=1+1` is written as a formula, and
   an escape character is written raw. That matters if people outside finance choose the ids.
7. **A `currency` column is ignored.** Give S-03 in yen, as 11250000, and software's standalone
   price rises from 1,000 to 1,050. The warning is the same as for a harmless column.

## 2027-01-08, at 53f3890
One new bug: sales at full price can become a supported bundle, and move revenue between teams. The
bug above is still there. No panic or lost output was seen.

### What was tried
- Prices that don't come out evenly at six places, where they meet a range's low end, a floor or a
  bundle's mix. Also chains of overlapping bundles.
- 20,000 generated contracts on 400 histories, against the builds from before subscriptions and from
  before closed months. Every byte and exit code agreed. Shuffling the sales' rows and columns and
  the policy's products changed no allocation.
- About 100 spellings of numbers, dates, headings and JSON keys, and the wrong file for an option.
- Slow, non-blocking, closed and size-limited outputs, with 50,000 flagged contracts to name.
- A million sales of 500 products, with 200,000 contracts. Each command took under 9 s and 1.8 GB.
- Writing policies, contracts, statements and rows from another project, and reading them back.

### Bug: sales at full price become a supported bundle, and block a real one
**Input.** Software always sells alone at 200 a seat for three years, and training at 2,000. Five
sales have both, at exactly those prices. Five more have software and support, at 20% off. The deal
has all three, with just that 20% off software and support.

    { echo sale,date,product,quantity,amount,months
      for i in 1 2 3 4 5; do
        echo A$i,2026-03-01,software,10000,2000000,36
        echo B$i,2026-03-01,support,10000,300000,36
        echo C$i,2026-03-01,training,100,200000,
        echo D$i,2026-03-01,software,10000,2000000,36
        echo D$i,2026-03-01,training,100,200000,
        echo E$i,2026-03-01,software,10000,1600000,36
        echo E$i,2026-03-01,support,10000,240000,36
      done; } > tmp/sales.csv
    echo '{"period": {"from": "2026-01-01", "to": "2026-12-31"}, "products": {
      "software": {"team": "Platform", "term_months": 12},
      "support": {"team": "Care", "term_months": 12},
      "training": {"team": "Education"}}}' > tmp/policy.json
    echo '[{"id": "R", "price": 204000, "discount": 46000, "lines": [
      {"product": "software", "quantity": 1000, "amount": 200000, "months": 36},
      {"product": "support", "quantity": 1000, "amount": 30000, "months": 36},
      {"product": "training", "quantity": 10, "amount": 20000}]}]' > tmp/deal.json
    tmp/main allocate tmp/deal.json --policy tmp/policy.json --sales tmp/sales.csv

**The right answer** is 160,000.00 for software, 24,000.00 for support and 20,000.00 for training.
README.md supports a bundle only if it was sold below its ranges, and each D is exactly an A plus a
C. So only software + support is supported, and it bears all 46,000. The program does give that
answer if every past sale's quantity and amount is a tenth as large.

**What it did.** It gave 163,200.00, 24,480.00 and 16,320.00, so training lost 3,680.00. It exited
with 0 and no warning, and said:

    software + support usually sells at 20% off, but overlaps a bundle with at least as much evidence.
    software + training usually sells at 0% off, but overlaps a bundle with at least as much evidence.

`prices` lists software + training as supported, at 0%. It's supported at 5,001 seats a sale too,
but not at 5,000. Each number is rounded as NOTES.md says, so the proofs hold, and a fix may have to
change a rule.

The same history shows it in a floor. Give software a `floor_percent` of 100, and renew sale A
unchanged. It's flagged as 0.01 short of 2,000,000.01, though no sale ever fetched over 2,000,000.

### For the owner to decide
These follow the rules as written, but could hurt. Each exits with 0, and gives no warning.

1. **A bundle that doesn't apply still blocks another.** A + B has 7 sales at 20% off, B + C has 6
   at 20%, and C + D has 5 at 50%. Sell 10,000 of each product for 26,000. B + C loses to A + B, yet
   blocks C + D, so A and B get 5,777.78 each. Without the B + C sales they get 8,000.00. Should
   C + D apply?
2. **Exactly half of a usual part doesn't always pass.** In the example, make S-15's support 30 for
   4,800, so that support is always a sixth of the bundle. Take 110 software, 50 support and 14
   training, for 124,000. Support is a twelfth, but at six places that's under half of a sixth, so
   training gets 23,459.46 and not 28,000.00. A fourteenth does pass against a seventh.
3. **A `mix_tolerance` of 0 can refuse the very same mix.** Software at 1,000 and support at 200 a
   year always sold one for one, at 20% off. 100 of each for 6 or 12 months is a bundle. For 1 or 7
   months it's "not in this mix of quantities". In the 7-month deal, 15 training at 2,000 then gets
   25,800.00 and not 30,000.00. Should a cent of rounding be allowed for?
4. **A period with no sales in it gets no warning.** Give the example's products estimates at their
   usual prices, and move the period to 2027. Every bundle disappears, so in 100 software, 100
   support and 15 training for 126,000, training falls from 30,000.00 to 25,200.00. A statement says
   only that the ranges are estimated, and a schedule says nothing. Should the command warn?
5. **A third-party cost is covered in total, but not when it's delivered.** With the example's
   subscription policy, take 10 training in 2027-01, and 2 in 2027-06 that cost 15,000, for 24,000.
   June earns 4,000.00 against that cost. Should a line's cost steer its month's revenue?
