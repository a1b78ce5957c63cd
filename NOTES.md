# Notes

## Open questions about the spec
- **How few parts are "too few"?** Fewer than 10 still under observation. Reliability staff can change that for each part type.
- **Which age is suggested?** The first at which less than 90% survive, also set for each part type. The spec gives no costs, so it isn't a cost optimum, and it doesn't ask whether the parts wear out or fail at random.
- **What if survival hasn't fallen that far when too few parts remain?** No age is suggested. Suggesting the last observed age would have good parts replaced just because they're new to the fleet.
- **Are used parts ever fitted?** We assume not. Each installation is a new part, of age 0.
- **May a due date rest on other working conditions?** We allow it while a part's own condition has too little to go on, and the due list's `basis` says so. Rule 4 then holds for that wider group.

## Rules that must always hold
1. A part that was removed while it still worked counts as observed until then, and never as a failure.
2. A part that's still running counts in every table, for the hours that it has run.
3. Replacing an hour meter never resets a part's age, and no reading makes a part younger.
4. No replacement age is suggested beyond the point where too few parts remain under observation.
5. A customer sees only their own machines and parts.
6. No part is counted twice: a position holds one part at a time, and a part is removed once.

## Other rules
- A running part is observed until its machine's latest reading. Hours since then aren't guessed, so a due list is as old as its `read_at`.
- A meter shows whole hours, up to 9,999,999. It may not run backward, or gain over 24 hours more than the time between two entries, counting `uncounted_hours`.
- A machine's hours begin at its first entry's `reading` plus its `uncounted_hours`.
- Entries may be logged in any order, dated from 1970 until ten minutes from now. Each has to fit between its neighbors.
- A machine has one entry for each moment, which an installation, a removal and a meter replacement at that moment share. Their readings have to agree, and at a replacement either meter's will do.
- A part whose successor is already logged has to be logged together with its `removal`. The installation has to fit the log first, and then the removal.
- A wrong time or reading is corrected in the log, and the parts follow. For anything else that's wrong, such as a removal's reason, withdraw the part and log it again. Withdrawing deletes it, and leaves its readings in the log.
- A request's corrections are made in their order, and none may move an entry to a moment that has one then. Their readings are checked together at the end.
- A part keeps the working condition that it was installed in, even if its machine's changes. It goes with its machine to a new owner.
- A part that's removed working, or last seen running, at the very age of a failure is still at risk at that age.
- A survival of exactly the target meets it. Survival is shown rounded down to six places.
- `min_at_risk` is at least 2, and `target_survival` is from 0.0001 to 0.9999.
- A part is due once its hours reach the suggested age for its supplier, revision and condition. If that group has none, the age for the same supplier and revision in all conditions is used, unless its own group is known to last that long, or to miss the target when new. Other suppliers and revisions are never used.
- Suggested ages rest on every customer's parts. A customer is shown the age, but no table and no supplier.
- Names have 1 to 100 characters, with no space at either end. Two suppliers, conditions, part numbers, serials, positions in a machine or revisions from a supplier can't differ only in case, in how an accent is encoded, or by a no-break space, a soft hyphen or a space with no width. A supplier, condition or revision has to be given as it's listed.
