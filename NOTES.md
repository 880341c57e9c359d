# Notes

## Open questions
SPEC.md is a brief, so these were decided without finance. Each one moves money between teams.

- **Should a quoted price that's inside the normal range stand as the standalone price?** Many
  policies say so, but then moving a discount between lines would change the allocation, which the
  spec forbids. The median is always used.
- **Must a deal's discount match a bundle's usual one before any of it is confined?** Here it
  needn't. The bundle takes up to its usual discount, and the rest is spread. A strict reading of
  ASC 606-10-32-37 confines all of the discount or none.
- **Should a deal that can't cover its floors get a provisional allocation?** Here it gets none,
  since any allocation would break a floor. It's reported with its floors and its shortfall.
- **Are there floors other than third-party costs?** Here the policy may also give a product one, as
  a percentage of the low end of its range. The higher of the two is protected.

## Rules that must always hold
1. The products' revenues add up to the contract price, to the cent.
2. No product's revenue is negative, or below its floor, so third-party costs are always covered.
3. Moving a discount from one quoted line to another never changes anyone's revenue.
4. A deal that can't cover its floors is flagged for review, and one that can is never flagged for
   that.
5. A discount is confined to a bundle only where past sales support it, and never by more than they
   support or than the deal gives.
6. The reasons given for a product account for every cent between its quote and its revenue.
