# Notes

## Open questions about the spec
- **How few parts are "too few"?** Fewer than 10 still under observation. Reliability staff can change that for each part type.
- **Which age is suggested?** The first at which less than 90% survive, also set for each part type. The spec gives no costs, so it isn't a cost optimum, and it doesn't ask whether the parts wear out or fail at random.
- **What if survival hasn't fallen that far when too few parts remain?** No age is suggested. Suggesting the last observed age would have good parts replaced just because they're new to the fleet.
- **Are used parts ever fitted?** We assume not. Each installation is a new part, of age 0.

## Rules that must always hold
1. A part that was removed while it still worked counts as observed until then, and never as a failure.
2. A part that's still running counts in every table, for the hours that it has run.
3. Replacing an hour meter never resets a part's age, and no reading makes a part younger.
4. No replacement age is suggested beyond the point where too few parts remain under observation.
5. A customer sees only their own machines and parts.
6. No part is counted twice: a position holds one part at a time, and a part is removed once.
