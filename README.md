# Dividing a bundled renewal

A Stet library, and a small command, that divide one negotiated price among the products in a
contract, say why each product's revenue differs from its quote, and schedule that revenue by month.

    stet build
    tmp/main prices --policy examples/policy.json --sales examples/sales.csv
    tmp/main allocate examples/contracts.json --policy examples/policy.json --sales examples/sales.csv

These print [examples/prices.txt](examples/prices.txt) and
[examples/allocate.txt](examples/allocate.txt), which has an entry like this for each product:

    support x 100 (Care)
      quoted below its normal range, 19,000.00 to 21,000.00       8,400.00
      the discount on its quoted lines is set aside             +11,600.00
      its part of a bundle's discount                            -4,000.00
      its part of the general discount                           -1,600.00
      other products are raised to their floors                    -200.00
      revenue                                                    14,200.00

`schedule` takes the same arguments as `allocate`, and perhaps `--closed-through`. This prints
[examples/schedule.csv](examples/schedule.csv):

    tmp/main schedule examples/subscriptions.json \
      --policy examples/subscription_policy.json --sales examples/sales.csv

Add `--json` for another program. The exit code is 1 if any contract is flagged for review, as
R-1002 is, 2 for bad input, 3 if the output was lost, and otherwise 0.

## How a price is divided
1. **Ranges.** A product's normal range is the middle of the unit prices that it fetched when sold
   alone. Its low end is rounded down to six places and its high end up, so it takes in the sales
   that set them. The median is its standalone price.
2. **Bundles.** Products that were regularly sold together below their ranges, at about the same
   discount, are a supported bundle. If a deal has them all, in about the same mix, they bear its
   discount first, up to their usual one.
3. **The rest** is spread over all the products, in proportion to what each is then worth.
4. **Floors.** No product goes below its third-party cost or the policy's floor, and the others make
   up the difference. A deal that can't cover its floors is flagged, and gets no allocation.

A product bears one bundle's discount at most. Among a deal's supported bundles in their usual mix,
one is beaten if it shares a product with one that applies and has more agreeing sales. A beaten
bundle doesn't apply, and blocks no other. Any other applies if it has more agreeing sales than each
unbeaten one that it overlaps, so in a tie neither does.

If a floor stops a bundled product from bearing its part of the bundle's discount, the rest of the
bundle bears it. That's shown as "floors move part of its bundle's discount" (`bundle_floors` in
JSON), directly after each product's part. That shows only what moves inside the bundle. If its
floors together leave too little room for its usual discount, the rest goes to other bundles or
becomes general discount, and the statement doesn't say that floors caused it.

A deal's discount is measured from standalone prices. The quote is used only in the explanation.

## Subscriptions and schedules
A product with `term_months` in the policy is a subscription, and its unit prices are for that many
months. It's priced and valued by its unit-months, which are quantity times months. A line or a past
sale's row lasts for the term unless it gives `months`. A deal that gives months for any other
product is flagged (`not_a_subscription` in JSON). A subscription's JSON has `unit_months` as well
as `quantity`, which is just the sum of its lines' quantities, even if they follow one another.

A subscription's line delivers its quantity in each of its months, from its start. Any other line
delivers once, in its start month. By a month's end, a product has earned its revenue times the
fraction delivered so far, rounded down to the cent. `schedule` prints each month's increase, unless
that's zero. It refuses the file if a line has no start. A flagged contract gets no rows, and is
named on standard error, and `allocate` says why it's flagged. Names are written exactly as given,
so a spreadsheet may take one that begins with `=` for a formula.

### Closed months
For a renewal that's signed late, `schedule --closed-through 2027-02` puts no row in that month or
any before it. The month is written as a start is, and applies to every contract in the file.

**Use it only for contracts that have nothing booked yet.** It puts a contract's whole price in open
months, so anything that's already booked would be counted twice. `schedule` warns on standard error
of each contract whose deliveries all fall in closed months, with the month that gets its price.
That changes neither the rows nor the exit code, and a flagged contract gets no such warning.

Lines keep their starts and lengths, and each product keeps its revenue. Its deliveries in closed
months count as made in the first open month. So 10 training in 2027-01 and 1 in 2029-06, for 22,000
and closed through 2027-02, earn 20,000.00 in 2027-03 and 2,000.00 in 2029-06.

The exception is a subscription that delivers something in the first open month. It's still running,
so it counts only its deliveries in open months. A year of software for 12,000 that starts in
2027-01, closed through 2027-02, earns 1,200.00 in each month from 2027-03 to 2027-12.

## What finance supplies
**Past sales** are CSV, with the columns `sale`, `date`, `product`, `quantity` and `amount`, and
perhaps `months`, whose cells may be blank. Rows with the same `sale` were sold together. A file
that repeats one of those six is refused. Any other column is ignored, even if it's repeated. So is
a sale that has a product that isn't in the policy, and so are months for a product with no term.
Each command warns of those on standard error, which changes neither its output nor its exit code.

**Contracts** are a JSON list. Each has an `id`, a `price`, `lines`, and perhaps a `discount` off
its total and a `start`. Each line has a `product`, a `quantity` and an `amount`, and perhaps a
`discount`, a `third_party_cost`, `months` and its own `start`. The amounts less the discounts must
come to the price.

Terms and months are whole numbers from 1 to 120. A start is a month, such as `2027-03`, from
1900-01 to 2999-12.

In both files, money is for the whole line or row, and in one currency. Unit prices are rounded to
six decimal places, so count very cheap units in thousands or millions. A deal is flagged if a
product's standalone price comes from past sales and is under 0.0001 (`price_too_small` in JSON).
Money is limited to a trillion, and that includes the price for a whole term that a past sale gives.

**The policy** is JSON. A field with no default is required.

| Field | Default | Meaning |
|-|-|-|
| `period.from`, `period.to` | | The first and last days whose sales are evidence |
| `ranges.min_sales` | 5 | The standalone sales that a range needs |
| `ranges.middle_percent` | 80 | How many of them it covers |
| `bundles.min_sales` | 5 | The sales that must agree on a bundle's discount |
| `bundles.agreeing_percent` | 75 | How many of all its sales must agree |
| `bundles.discount_tolerance` | 5 | The percentage points by which one may differ from the median |
| `bundles.mix_tolerance` | 10 | The points by which a product's part of the bundle's value may lie outside what those sales show |
| `products.NAME.team` | | The team that gets its revenue |
| `products.NAME.floor_percent` | 0 | Its floor, as a percentage of the low end of its range |
| `products.NAME.estimate` | none | The `low`, `median` and `high` unit prices to use if it has too few sales |
| `products.NAME.term_months` | none | The months that its unit prices are for, if it's a subscription |

Whatever `mix_tolerance` is, a mix is unusual if a product has less than half of the lowest part
that those sales show. That part isn't trimmed as a range is. So if one agreeing past sale has a
token unit of a product, a token unit completes the bundle in a deal too.

## Limits
- A period with no sales gets no warning. If every product has an estimate, deals are then divided
  with no bundles.
- A repeated row in past sales is added to its sale.
- Rounding can tip a mix that's exactly on a limit.
- Each low end is rounded to the cent before they're added up, so a sale that's a cent under their
  sum counts as discounted.
- One small line that delivers in the first open month keeps a subscription running.
- A third-party cost is covered in total, and not month by month.

## As a library
Add it to your project with `stet add THIS_FOLDER finance/renewal`. [renewal.stet](renewal.stet)
lists what it offers, and it reads no files and no clock. Build a `PriceBook` once, and then a
`Statement` or a `Schedule` for each contract:

```stet
import finance/renewal {
  Contract, PriceBook, Schedule, Start, Statement, ignored_columns, ignored_months,
  month_for_expired, read_contracts, read_policy, read_sales, unlisted_products,
}

pub fn print_revenues(policy_json: Str, sales_csv: Str, contracts_json: Str) {
  (rules, sales) = (read_policy(policy_json), read_sales(sales_csv))
  for column in ignored_columns(sales_csv) {
    Console.print("Column {column.number}, {column.name}, is ignored")
  }

  for unlisted in unlisted_products(rules, sales) {
    Console.print("{unlisted.product} isn't in the policy. Sales left out: {unlisted.sales}")
  }

  for product in ignored_months(rules, sales) { Console.print("{product}'s months are ignored") }

  book = PriceBook(rules, sales)
  for renewal in read_contracts(contracts_json) {
    match Statement(book, renewal).finding {
      :allocated(revenues) => for total in revenues.teams {
        Console.print("{renewal.id} {total.team} {total.revenue}")
      }
      :needs_review(_) => Console.print("{renewal.id} needs review")
    }
  }
}

pub fn print_months(book: PriceBook, renewal: Contract, closed_through: Start? = none) {
  if month_for_expired(book, renewal, closed_through) is some(month) {
    Console.print("{renewal.id} has expired, but is booked in {month}")
  }

  match Schedule(book, renewal, closed_through) {
    :scheduled(rows) => for row in rows {
      Console.print("{row.month} {row.product} {row.revenue}")
    }
    :needs_review(_) => Console.print("{renewal.id} needs review")
  }
}
```

Leave out `closed_through` if no month is closed. If the data isn't in files, build a `Policy` and a
`Contract` as records, and pass `Row`s to `sales_of`.

## What's proved, and what's only tested
The proofs start from a `Policy`, a list of `Sale`s and a `Contract`, and stop at the `PriceBook`,
the `Statement` and the `Schedule`. They cover every call that doesn't panic. Below, a product's
value is what it comes to at its standalone price, and its room is how far that is above its floor.

**Revenue**
- The products' revenues add up to the contract price to the cent.
- Each product on the contract's lines gets exactly one share, and nothing else gets any.
- None gets less than zero, the third-party costs on its lines, or the policy's floor.
- Each team is listed once, and gets the revenue of just the products that the policy gives it.
- Two contracts that sell the same things for the same price get the same revenues or the same flag,
  however their lines are split, ordered, priced, discounted or dated. They sell the same things if
  each product has the same total third-party cost and quantity, or unit-months for a subscription.
  A product with no term must also be given months in both or in neither.
- What's left after the bundles' discounts is spread in proportion: only a floor or a cent of
  rounding gets one product a better rate than another.

**Flags**
- Each product's value and floor are exactly what its lines, their months, its range and the policy
  give.
- A deal is flagged exactly when a product has no normal price or is worth nothing, a total is too
  large, past sales give a product a standalone price under 0.0001, a product has months but no
  term, or the deal's price is below the sum of the floors. The reason and the shortfall given are
  true.
- A flag gives one reason, even if several apply. A missing price, a worthless product or a total
  that's too large comes first, then a tiny price, then months with no term, and last a shortfall.

**Past sales**
- A product's range is the middle of its paid standalone sales in the period, as the policy sets it.
  A subscription's are priced for its term. An estimate is used only if there are too few.
- A range from past sales takes in the exact prices that set its ends. A sale in which each product
  fetched at least the exact price that set its low end never counts as discounted.
- A bundle is supported exactly when enough of its sales agree on its discount, by the policy's
  thresholds. Its counts of sales are right, and its mix is that of the sales that agree. No
  supported bundle is listed twice, or left out unless one of its products has no normal price.
- A standalone price from past sales is their median. A bundle's usual discount is the median of its
  discounted sales alone. With an even number of sales, that's halfway between the middle two.
- `unlisted_products` gives each product that's in a paid sale in the period but not in the policy,
  once and in order of name, with the number of those sales, and gives no other.
- `ignored_months` gives just the listed products that have months in such a sale but no term, once
  each and in order of name.
- Building the book fails only if a sale gives a unit price of over a trillion, or is worth over a
  trillion at the top of its ranges.

**Bundles in a deal**
- A supported bundle that's wholly in the deal, in its usual mix, applies unless it shares a product
  with another such bundle that's unbeaten and has at least as many agreeing sales. No other bundle
  bears anything, and no product bears the discounts of two.
- No discount is confined to a bundle in which a product has under half of its lowest usual part.
- No bundle bears more than its usual discount, to the nearest cent, or than its floors leave room
  for. Together they bear as much of the deal's discount as that allows, and no more.
- Only its floors or a cent of rounding let one bundle bear a smaller part of its usual discount
  than another.
- A bundle's discount falls on just its own products, in proportion to their values: only a floor or
  a cent of rounding lets one bear a lower rate than another.

**Reasons**
- A product's quote is its lines' amounts less their discounts. That plus its adjustments is its
  revenue, and each reason has the amount that its step of the allocation gave.
- A quote is called below, within or above its range exactly when it is.
- A product that's said to be raised to its floor gains, and ends on it. One that's said to pay for
  other floors loses, and some product on the statement is raised.
- Within each bundle, what floors move adds up to zero.
- Floors are said to move part of a bundle's discount only if some product's part is more than its
  room. The parts shown are then in proportion to value, to within a cent.
- If dividing a bundle's discount by value would put a product more than a cent past its room, the
  statement says that floors moved part of it.

**Schedules**
- A contract is refused exactly when it has no start and one of its lines has none either. Otherwise
  it's flagged exactly when its allocation is, for the same reason.
- A product's months add up to its allocated revenue to the cent, and all the rows to the price.
- By each open month's end, a product has earned exactly its revenue times the fraction delivered,
  rounded down. Deliveries in closed months count as made in the first open one, or not at all for a
  subscription that delivers in that month. It earns nothing in any other month with no delivery.
- Work that's finished in closed months never waits beyond the first open one, unless its product is
  a subscription that's still running then.
- No row falls in a closed month. A contract whose lines all start in open months gets the schedule
  that it would with none closed.
- `month_for_expired` gives a month for just the contracts that aren't flagged and whose deliveries
  all fall in closed months. It's the first open month, and all their rows are in it.
- Whatever is closed, a product has never earned a larger part of its revenue than it has delivered
  of all that was sold.
- Each row is for more than zero, and names its contract and its product's team. A contract's rows
  are in order of month and then product, with no pair repeated.
- Splitting a contract's lines or moving its discounts changes no row or flag, as long as it sells
  the same things for the same price, and delivers as much of each product in each month.

Making a statement is also proved never to loop forever. Generated deals are compared with a plain
model too, on histories that have unusual mixes, sales at full price, and sales on and just past
each tolerance.

These are only tested:
- Who gets an odd cent, and whether floors are mentioned when a product's part of a bundle's
  discount is within a cent of its room.
- That taking a beaten bundle out of the history changes nobody's revenue, even by an odd cent.
- Reading the files, finding ignored columns, and gathering rows and their months into sales.
- All of the command: reading its options, passing on `--closed-through`, printing the reports,
  schedules and warnings, and choosing the exit code.
- That subscriptions and schedules change no answer for files with no terms, months or starts.
- That the library doesn't panic. Overflow is checked at run time, and so is that a contract's lines
  come to its price.
