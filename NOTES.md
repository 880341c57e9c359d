# Notes

## Rules that must always hold
1. The products' revenues add up to the contract price, to the cent.
2. No product's revenue is negative, or below its floor, so third-party costs are always covered.
3. Moving a discount from one quoted line to another, or splitting a line by quantity or into
   consecutive periods, never changes anyone's revenue, any flag or the schedule.
4. A deal that can't cover its floors is flagged for review, and one that can is never flagged for
   that.
5. A discount is confined to a bundle only where past sales support it, and never by more than they
   support or than the deal gives.
6. The reasons given for a product account for every cent between its quote and its revenue, and
   each is true.
7. Each product in a deal gets one share, which goes to its team, and nothing else gets any.
8. No discount is confined to a bundle in which a product has less than half of its lowest usual
   part.
9. Within each bundle, what floors move adds up to zero.
10. A product's months add up to its allocated revenue, to the cent. None is negative, and nothing
    is earned ahead of delivery.
11. Starts and closed months never change an allocation.
12. No row of a schedule falls in a closed month.
13. If all of a contract's lines start in open months, its schedule is the same as with none closed.
14. A past sale in which each product fetched at least the exact price that set its low end never
    counts as discounted.
15. Work that's finished in closed months never waits beyond the first open month, unless its
    product is a subscription that's still running then.
16. No product bears the discounts of two bundles, and a beaten bundle changes nobody's revenue.

## Other rules
- The standalone price is always the median, even if a quoted price is inside the normal range.
- A deal's discount needn't match a bundle's usual one. The bundle takes up to its usual discount,
  and the rest is spread.
- A deal that can't cover its floors gets no provisional allocation. It's reported with its floors
  and its shortfall.
- A product's floor is the higher of its third-party cost and the policy's percentage of the low end
  of its range.
- Each past sale counts once, whatever its size. A sale whose total is zero isn't evidence.
- A range drops the same number of sales from each end, as many as `middle_percent` allows.
- A past sale is evidence only for exactly its set of products, and only its total counts.
- A bundle's sale is discounted only if it's below the sum of its products' low ends, each to the
  nearest cent. The discount is then measured from their medians, and the usual discount is the
  median of those.
- A bundle that has a product with no normal price isn't listed or used.
- A product's part of a bundle is compared with half of its lowest usual part at six decimal places,
  and exactly half passes. `mix_tolerance` applies as well.
- A product's lowest usual part isn't trimmed. One past sale with a token unit sets it, if that
  sale's discount agrees with the others.
- A bundle whose mix is unusual beats and blocks no other. One that's beaten and one that's blocked
  are both said to overlap a bundle with at least as much evidence.
- An unbeaten bundle that's blocked still blocks weaker ones, and one that applies still beats them
  even if floors or a small discount leave it nothing to bear.
- If a deal's discount is less than its bundles' usual ones, they divide it in proportion to those.
  Once one reaches its floors, the others bear the rest, up to their own usual ones.
- When a bundled product reaches its floor, the rest of its bundle bears its part of the bundle's
  discount, as far as their own floors allow. What's left becomes general discount.
- If dividing what a bundle bears with no floors would charge one of its products more than its
  floor leaves room for, those amounts are shown as `bundle_discount`. Each product's difference
  from what it really bears follows as `bundle_floors`. Otherwise `bundle_discount` is what it
  really bears, even if a floor that's under a cent away moved an odd cent.
- `bundle_floors` shows only what moves inside a bundle. A statement doesn't say when its floors
  together keep a bundle from bearing its usual discount.
- A floor that's above a product's standalone value is paid for by the whole deal.
- A price above the deal's standalone value is spread as a general discount is.
- A product's lines in a contract are taken together. A statement lists products and teams by name.
- Unit prices and percentages have six decimal places, values are rounded half to even, and a
  policy's floor is rounded up. Odd cents of revenue go to the largest remainders, and then by
  product name.
- The price is rounded afresh once floors are held. An odd cent that a product gains by that, or
  loses when none was raised to its floor, is given the reason `rounding`.
- A deal is also flagged if a product isn't in the policy, or has too few sales and no estimate
  (`no_normal_price`), or failing that, if one's value rounds to nothing (`worth_nothing`). Other
  contracts in the file are still allocated.
- A standalone price from past sales is too small if it's under 0.0001 once rounded to six places.
  An estimate never is, and `prices` lists either as it is. That reason is given ahead of
  `not_a_subscription`, which is ahead of a shortfall on floors. It's behind any other, so a price
  that rounds to zero is `worth_nothing`.
- A subscription is priced and valued by its unit-months, in past sales and in deals. They're added
  up over its rows or lines before anything is rounded.
- Months for a listed product that has no term flag a deal. In a past sale they're ignored, though
  they still have to be from 1 to 120.
- A subscription is still running if any of its lines delivers in the first open month, even one
  that starts then, and however small it is. None of its closed deliveries count, even on other
  lines.
- `schedule` refuses a file in which any line has no start, even if that contract would be flagged.
- Money is limited to a trillion, so that it's exact in 64 bits. An amount, a past sale or a quote
  above that is refused, and a deal whose range, value or floors exceed it is flagged.
- A sales file is refused if a paid standalone sale in the period gives a price for a whole term of
  over a trillion. A deal is flagged `too_large` if a product's quantity or unit-months don't fit in
  64 bits.
- In JSON, `null` for a term, months or a start is the same as leaving it out, and `""` is refused.
- `prices` gives a subscription's term even if it has no price.
- A schedule with no rows is still printed, as a header or an empty list.
- Names are compared exactly, including case. Spaces around a CSV cell are ignored.
- A file is refused whole for a negative amount (so leave credits out), a fraction of a cent, a
  quantity that isn't a whole number from 1, an unknown JSON field, a repeated contract id, or a
  sale whose rows have different dates.
- Warnings give each ignored column in the file's order, even one with no name. Then they give each
  product that isn't in the policy, in order of name, with the number of paid sales in the period
  that have it, unless that's zero. A sale is paid if its total is, and counts once however many of
  its rows have the product. Last, in order of name, they give each listed product that has months
  in such a sale but no term. A sales file that's refused gets no warnings.
- Warnings of expired contracts come after those, in the file's order among the flagged contracts.
  One whose price is zero gets the warning too, though it has no rows.
- The command refuses an option that's given twice, so all past sales go in one file.
