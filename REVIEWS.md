# Reviews

## 2027-01-08, at 2c11129
One small bug: a good sales file is refused. No wrong amount, panic or lost output was seen.

### What was tried
- 60,000 generated contracts on 1,500 histories, against a separate model written for this review.
  They had ties, tiny and huge prices, overlapping bundles, floors, gaps and closed months. Every
  revenue and schedule row agreed, in text, CSV and JSON, and the same deals were flagged. Two that
  were both too large and unpriced got `too_large` where the model had `no_normal_price`. Both
  reasons are true, and no rule orders them.
- About 120 odd options and files: the edges of `--closed-through`, byte-order marks, line endings,
  quotes and control characters, repeated keys, rows and columns, files cut short, a pipe, and a
  full disk.
- Sums past 64 bits, a million tied sales, 16,000 overlapping bundles, and lines 1,100 years apart.
  Each took under 2 s. One deal of 40,000 products took 4 s. The slowest was 40,000 deals against
  20,000 supported bundles, at 22 s.
- The library from another project, with records in place of files.

### Bug: two unused columns with the same name refuse the sales file
**Input.** The example's sales with two more columns, both called `note`. An export that joins two
tables often repeats a heading such as `name` or `id`.

    sed '1s/$/,note,note/; 2,$s/$/,a,b/' examples/sales.csv > tmp/sales.csv
    tmp/main prices --policy examples/policy.json --sales tmp/sales.csv

**The right answer** is examples/prices.txt and exit code 0, with warnings for columns 6 and 7.
README.md says "Any other column is ignored". NOTES.md promises a warning for each ignored column,
and doesn't list this among its reasons to refuse a file. The program does give that answer if the
columns are `note,note2`, or if both have no name.

**What it did.** It printed no prices, and exited with 2:

    renewal: tmp/sales.csv: two columns have the same name, on line 1

`allocate` and `schedule` do the same. Refusing two `amount` or two `months` columns is right.

### For the owner to decide
These follow the rules as written, but could hurt. Each was seen with examples/sales.csv and
examples/subscription_policy.json, and exits with 0. Only the last gives a warning. Contracts start
in 2027-01.

1. **Finished work can wait years for its revenue.** Take 10 training in 2027-01 and 1 in 2029-06,
   for 22,000, closed through 2027-02. All 22,000.00 goes in 2029-06, though 20,000 of it is already
   delivered. Without the later line, that 20,000.00 goes in 2027-03. Should it go there either way?
2. **A product that's delivered wholly in closed months goes in the first open one.** That's the
   open question in NOTES.md. The mistyped `--closed-through 2072-02` puts a whole year of software
   in 2072-03. An old contract that's left in the file, such as a year from 2025-01, is booked again
   in full in 2027-03. README.md warns of that, but the command doesn't. Should it?
3. **A repeated row in past sales is added to its sale.** Take 100 software, 100 support and 15
   training, for 126,000. Give S-13's support row twice, and the bundle loses its support, so
   training falls from 30,000.00 to 25,200.00. Should identical rows get a warning?
4. **One past sale with a token unit lets deals use one too.** Take 100 software, 1 support and 15
   training, for 104,000. Add a past sale of 100 software and 1 support for 80,160, and training
   rises from 23,963.13 to 28,322.44, mostly at software's cost. Should the lowest part be trimmed?
5. **A statement doesn't say when floors cap a whole bundle.** Price the deal in 3 at 140,000, with
   third-party costs of 95,000 on software and 19,000 on support. The bundle bears 6,000.00 of the
   10,000 discount, though its usual one would take it all. Training is charged 833.33 as general
   discount, with nothing to say that floors caused that part.
6. **Names reach a schedule's CSV unchanged.** The contract id `=1+1` is written as a formula, and
   an escape character is written raw. That matters if people outside finance choose the ids.
7. **A `currency` column is ignored.** Give S-03 in yen, as 11250000, and software's standalone
   price rises from 1,000 to 1,050. The warning is the same as for a harmless column.
