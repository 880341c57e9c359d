# Dividing a bundled renewal

This program is for a finance team whose company sells several products, such as software, support
and training, for one discounted price. Each product's team wants the discount charged to the
others. The program settles that from what the products have sold for in the past, and not from how
the quote was written. It gives each product's revenue, says why that differs from the quote, and
can schedule the revenue by month. It's a Stet library with a small command.

## Dividing a price
You supply the contracts, the past sales and your allocation policy. To try the examples, run this:

    stet build
    tmp/main allocate examples/contracts.json --policy examples/policy.json --sales examples/sales.csv

It prints [examples/allocate.txt](examples/allocate.txt), which has an entry like this for each
product:

    support x 100 (Care)
      quoted below its normal range, 19,000.00 to 21,000.00       8,400.00
      the discount on its quoted lines is set aside             +11,600.00
      its part of a bundle's discount                            -4,000.00
      its part of the general discount                           -1,600.00
      other products are raised to their floors                    -200.00
      revenue                                                    14,200.00

The price is divided in four steps.

1. Each product gets a normal range, which is the middle of the unit prices that it fetched when
   sold alone. The median is its standalone price, and the deal's discount is measured from those.
2. Products that were regularly sold together below their ranges, at about the same discount, are a
   supported bundle. If a deal has them all, in about the same mix, they bear its discount first, up
   to their usual one. A product bears one bundle's discount at most, and where bundles overlap, the
   one with more agreeing sales is preferred.
3. The rest is spread over all the products, in proportion to what each is then worth.
4. No product goes below its floor, which is its third-party cost or the policy's minimum, whichever
   is higher. The others make up the difference.

A deal that can't be divided is flagged for review, and gets no allocation. The other contracts in
the file are still allocated. It's given the first of these reasons that applies.

| Reason in JSON | What it means |
|-|-|
| `too_large` | One product's quantity, range or cost is too large. |
| `no_normal_price` | A product isn't in the policy, or has too few sales and no estimate. |
| `worth_nothing` | A product's value comes to 0.00. |
| `too_large` | The products' values, or their floors, add up to over a trillion. |
| `price_too_small` | Past sales give a product a standalone price under 0.0001. |
| `not_a_subscription` | Months are given for a product that has no term. |
| `below_floors` | The price is less than the sum of the floors. |

To see the ranges and bundles themselves, as in [examples/prices.txt](examples/prices.txt), run:

    tmp/main prices --policy examples/policy.json --sales examples/sales.csv

Every command takes `--json`. The exit code is 1 if any contract is flagged, as the example's R-1002
is, 2 for bad input, 3 if the output was lost, and otherwise 0.

## Scheduling revenue
This prints each product's revenue by month, as in [examples/schedule.csv](examples/schedule.csv):

    tmp/main schedule examples/subscriptions.json \
      --policy examples/subscription_policy.json --sales examples/sales.csv

A product earns its revenue as it's delivered. A subscription, which is a product with a term,
delivers its quantity in each of its months. Anything else is delivered in its start month. A
flagged contract gets no rows, and is named on standard error, and `allocate` says why.

For a renewal that's signed late, `--closed-through 2027-02` puts no row in that month or any before
it. What was delivered in those months counts in the first open one. The exception is a subscription
that's still running, which means that it delivers in that month. Its revenue is spread over just
its open months, so a year of software for 12,000 from 2027-01 earns 1,200.00 in each month from
2027-03 to 2027-12.

**Close months only for contracts that have nothing booked yet.** Every contract in the file has its
whole price put in open months, so anything that's already booked would be counted twice. The
command warns of each contract whose deliveries all fall in closed months.

## What finance supplies
**Past sales** are CSV, with the columns `sale`, `date`, `product`, `quantity` and `amount`, and
perhaps `months`, whose cells may be blank. Rows with the same `sale` were sold together. The
command ignores any other column, any sale that has a product that isn't in the policy, and months
for a product with no term. It warns of those on standard error.

**Contracts** are a JSON list. Each has an `id`, a `price`, `lines`, and perhaps a `discount` off
its total and a `start`, such as `2027-03`. Each line has a `product`, a `quantity` and an `amount`,
and perhaps a `discount`, a `third_party_cost`, `months` and its own `start`. The amounts less the
discounts must come to the price, and `schedule` needs a start for every line.

In both files, money is for the whole line or row, and a subscription lasts for its term unless
`months` is given.

**The policy** is JSON. A field with no default is required.

| Field | Default | Meaning |
|-|-|-|
| `period.from`, `period.to` | | The first and last days whose sales are evidence |
| `ranges.min_sales` | 5 | The standalone sales that a range needs |
| `ranges.middle_percent` | 80 | How many of them it covers |
| `bundles.min_sales` | 5 | The sales that must agree on a bundle's discount |
| `bundles.agreeing_percent` | 75 | How many of all its sales must agree |
| `bundles.discount_tolerance` | 5 | The percentage points by which one may differ from the median |
| `bundles.mix_tolerance` | 10 | The points by which a product's part of the bundle's value may lie outside what those sales show |
| `products.NAME.team` | | The team that gets its revenue |
| `products.NAME.floor_percent` | 0 | Its floor, as a percentage of the low end of its range |
| `products.NAME.estimate` | none | The `low`, `median` and `high` unit prices to use if it has too few sales |
| `products.NAME.term_months` | none | The months that its unit prices are for, if it's a subscription |

## Limits
- All money is in one currency, and is limited to a trillion.
- Unit prices have six decimal places, so count very cheap units in thousands or millions.
- Terms and months are whole numbers from 1 to 120, and starts and closed months run from 1900-01 to
  2999-12.
- A period with no sales gets no warning. If every product has an estimate, deals are then divided
  with no bundles.
- A repeated row in past sales is added to its sale.
- Rounding can tip a mix that's exactly on a limit.
- Each low end is rounded to the cent before they're added up, so a sale that's a cent under their
  sum counts as discounted.
- If one agreeing past sale of a bundle has a token unit of a product, a token unit completes the
  bundle in a deal too.
- A statement shows what floors move inside a bundle, but doesn't say when they keep the whole
  bundle from bearing its usual discount.
- One small line that delivers in the first open month keeps a subscription running.
- A third-party cost is covered in total, and not month by month.
- A schedule has names exactly as they were given, so a spreadsheet may take one that begins with
  `=` for a formula.

[NOTES.md](NOTES.md) has the finer rules, such as those for rounding and for bundles that overlap.

## As a library
Add it to your project with `stet add THIS_FOLDER finance/renewal`. [renewal.stet](renewal.stet)
lists what it offers, and it reads no files and no clock. Build a `PriceBook` once, and then a
`Statement` or a `Schedule` for each contract:

```stet
import finance/renewal {
  Contract, PriceBook, Schedule, Start, Statement, ignored_columns, ignored_months,
  month_for_expired, read_contracts, read_policy, read_sales, unlisted_products,
}

pub fn print_revenues(policy_json: Str, sales_csv: Str, contracts_json: Str) {
  (rules, sales) = (read_policy(policy_json), read_sales(sales_csv))
  for column in ignored_columns(sales_csv) {
    Console.print("Column {column.number}, {column.name}, is ignored")
  }

  for unlisted in unlisted_products(rules, sales) {
    Console.print("{unlisted.product} isn't in the policy. Sales left out: {unlisted.sales}")
  }

  for product in ignored_months(rules, sales) { Console.print("{product}'s months are ignored") }

  book = PriceBook(rules, sales)
  for renewal in read_contracts(contracts_json) {
    match Statement(book, renewal).finding {
      :allocated(revenues) => for total in revenues.teams {
        Console.print("{renewal.id} {total.team} {total.revenue}")
      }
      :needs_review(_) => Console.print("{renewal.id} needs review")
    }
  }
}

pub fn print_months(book: PriceBook, renewal: Contract, closed_through: Start? = none) {
  if month_for_expired(book, renewal, closed_through) is some(month) {
    Console.print("{renewal.id} has expired, but is booked in {month}")
  }

  match Schedule(book, renewal, closed_through) {
    :scheduled(rows) => for row in rows {
      Console.print("{row.month} {row.product} {row.revenue}")
    }
    :needs_review(_) => Console.print("{renewal.id} needs review")
  }
}
```

If the data isn't in files, build a `Policy` and a `Contract` as records, and pass `Row`s to
`sales_of`.

## What's proved, and what's only tested
The proofs start once the files have been read, and stop before anything is printed. They cover
every call that doesn't panic, and making a statement is also proved never to loop forever.

- **The money adds up.** Each product in a contract gets one share, which goes to its team, and the
  shares add up to the price to the cent. None is negative or below its floor.
- **The quote can't move revenue.** Two contracts that sell the same things for the same price and
  third-party costs get the same revenues or the same flag, however their lines are split, ordered,
  discounted or dated, unless only one gives months for a product with no term. If they deliver as
  much of each product in each month, they get the same schedule too.
- **Flags are right.** A deal is flagged exactly when a reason in the table applies. It's given the
  first, with the right products or shortfall.
- **Prices follow the history.** The ranges, the medians and the supported bundles are those that
  the past sales show under the policy. A sale in which each product fetched at least the exact
  price that set its low end never counts as discounted. The unlisted products and ignored months
  that are found are exactly those in the period's paid sales.
- **A bundle's discount stays within its evidence.** Just the bundles that the rules choose apply,
  and no product bears the discounts of two. They bear as much of the deal's discount as their usual
  ones and their floors allow, and no more.
- **Discounts are divided in proportion.** Only a floor or a cent of rounding gets one bundle a
  better rate than another, or one product, either inside its bundle or when the rest is spread.
- **The reasons are true.** They account for every cent between a product's quote and its revenue,
  and each has the amount that its step gave. What floors move inside a bundle adds up to zero.
- **A schedule follows delivery.** A product's months add up to its revenue, and each is exactly
  what its deliveries give. Nothing is earned ahead of delivery or in a closed month. Finished work
  never waits beyond the first open month, unless its product is a subscription that's still
  running. `month_for_expired` finds just the unflagged contracts that are delivered wholly in
  closed months.

The rest is only tested.

- Tests check who gets an odd cent, and whether floors are mentioned when a product's part of a
  bundle's discount takes it within a cent of its floor.
- Tests check that taking a beaten bundle out of the history changes nobody's revenue.
- Tests cover reading the files, finding ignored columns and gathering rows into sales.
- Tests cover the command: its options, reports, warnings and exit codes.
- Tests look for panics. Overflow is checked at run time, and so is that a contract's lines come to
  its price.

The tests also compare generated deals and schedules with slow, plain models. To check everything,
run `stet prove --thorough`, and then `stet test --thorough --scripts`.
