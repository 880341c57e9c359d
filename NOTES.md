# Notes

## Rules that must always hold
1. Each product in a deal gets one share, which goes to its team, and nothing else gets any. The
   shares add up to the contract price, to the cent.
2. No product's revenue is negative, or below its floor, so third-party costs are always covered. A
   deal that can't cover its floors is flagged, and one that can is never flagged for that.
3. Moving a discount from one quoted line to another, or splitting a line by quantity or into
   consecutive periods, never changes anyone's revenue, any flag or the schedule. Starts and closed
   months never change an allocation.
4. A discount is confined to a bundle only where past sales support it and each product has at least
   half of its lowest usual part, and never by more than they support or than the deal gives. No
   product bears the discounts of two bundles, and a beaten bundle changes nobody's revenue.
5. A past sale in which each product fetched at least the exact price that set its low end never
   counts as discounted.
6. The reasons given for a product account for every cent between its quote and its revenue, and
   each is true. Within each bundle, what floors move adds up to zero.
7. A product's months add up to its allocated revenue, to the cent. None is negative, and nothing is
   earned ahead of delivery.
8. No row falls in a closed month, and a contract whose lines all start in open months is scheduled
   as if none were closed. Work that's finished in closed months never waits beyond the first open
   one, unless its product is a subscription that's still running then.

## Other rules

### Past sales
- Each past sale counts once, whatever its size. A sale whose total is zero isn't evidence.
- A range drops the same number of sales from each end, as many as `middle_percent` allows. Its low
  end is rounded down and its high end up, so it takes in the sales that set them.
- A past sale is evidence only for exactly its set of products, and only its total counts.
- A bundle's discounted sales are measured from its products' medians, and its usual discount is the
  median of just those sales.
- A bundle that has a product with no normal price isn't listed or used.
- `prices` gives a subscription's term even if it has no price.

### Bundles in a deal
- Whatever `mix_tolerance` is, a mix is unusual if a product has less than half of the lowest part
  that the agreeing sales show. They're compared at six decimal places, and exactly half passes.
- A bundle whose mix is unusual beats and blocks no other. Among the rest, one is beaten if it
  shares a product with one that applies and has more agreeing sales. A beaten bundle doesn't apply,
  and blocks no other. Any other applies unless it's blocked, by an unbeaten one that it overlaps
  and that has at least as many agreeing sales. So in a tie neither applies.
- A blocked bundle still blocks weaker ones, and one that applies still beats them even if floors or
  a small discount leave it nothing to bear. One that's beaten and one that's blocked are both said
  to overlap a bundle with at least as much evidence.
- If a deal's discount is less than its bundles' usual ones, they divide it in proportion to those.
  Once one reaches its floors, the others bear the rest, up to their own usual ones.
- When a bundled product reaches its floor, the rest of its bundle bears its part of the bundle's
  discount, as far as their own floors allow. What's left goes to other bundles, or becomes general
  discount.
- If dividing what a bundle bears with no floors would charge one of its products more than its
  floor leaves room for, those amounts are shown as `bundle_discount`. Each product's difference
  from what it really bears follows as `bundle_floors`. Otherwise `bundle_discount` is what it
  really bears, even if a floor that's under a cent away moved an odd cent.

### Statements
- A product's lines in a contract are taken together. A statement lists products and teams by name.
- A floor that's above a product's standalone value is paid for by the whole deal.
- A price above the deal's standalone value is spread as a general discount is.
- Percentages have six decimal places, values are rounded half to even, and a policy's floor is
  rounded up. Odd cents of revenue go to the largest remainders, and then by product name.
- The price is rounded afresh once floors are held. An odd cent that a product gains by that, or
  loses when none was raised to its floor, is given the reason `rounding`.
- A deal that can't cover its floors is reported with those floors and its shortfall.
- A price is judged too small once it's rounded to six places. An estimate never is, and `prices`
  lists either as it is.
- One product is too large if the top of its range is over a trillion, or its cost is and it's worth
  something, or its quantity or unit-months don't fit in 64 bits.

### Subscriptions and schedules
- A subscription is priced and valued by its unit-months, which are quantity times months, in past
  sales and in deals. They're added up over its rows or lines before anything is rounded.
- A subscription's JSON has `unit_months` as well as `quantity`, which is just the sum of its lines'
  quantities, even if they follow one another.
- By a month's end, a product has earned its revenue times the fraction delivered so far, rounded
  down to the cent. A row is that month's increase, unless it's zero.
- A contract's rows are in order of month and then product. A schedule with no rows is still
  printed, as a header or an empty list.
- Closing months leaves each line its start and its length. None of a running subscription's closed
  deliveries count, even on lines that have ended.

### Input
- Names are compared exactly, including case. Spaces around a CSV cell are ignored.
- In JSON, `null` for a term, months or a start is the same as leaving it out, and `""` is refused.
- A file is refused whole for a negative amount (so leave credits out), a fraction of a cent, a
  quantity that isn't a whole number from 1, an unknown JSON field, a repeated contract id, or a
  sale whose rows have different dates. Months have to be in range even where they're ignored.
- A sales file is refused if it repeats one of the six columns that are read. Any other may repeat.
- An amount, a past sale or a quote of over a trillion is refused. So is a sales file in which a
  paid sale in the period gives a price for a whole term of over a trillion, or has a bundle that's
  too large to value.
- `schedule` refuses a file in which any line has no start, even if that contract would be flagged.
- The command refuses an option that's given twice, so all past sales go in one file.

### Warnings
- A warning changes neither the output nor the exit code. A sales file that's refused gets none.
- Warnings give each ignored column in the file's order, even one with no name. Then they give each
  product that isn't in the policy, in order of name, with the number of paid sales in the period
  that have it, unless that's zero. A sale is paid if its total is, and counts once however many of
  its rows have the product. Last, in order of name, they give each listed product that has months
  in such a sale but no term.
- Warnings of expired contracts come after those, in the file's order among the flagged contracts.
  Each gives the month that gets the price. One whose price is zero gets the warning too, though it
  has no rows, and one that's flagged doesn't.
- Control characters in a name are replaced in a report and in a warning on past sales, and are
  escaped in any other message.
