# Notes
README.md explains the terms, and has the routes and the limits.

## Rules that must always hold
1. A part that was removed while it still worked counts as observed until then, and never as a failure.
2. A part that's still running counts in every table, for the hours that it has run.
3. Replacing an hour meter never resets a part's age, and no reading makes a part younger.
4. No replacement age is suggested beyond the point where too few parts remain under observation.
5. A customer sees only their own machines and parts. They're never told of a failure in another customer's machine, or that one is withheld.
6. No part is counted twice: a position holds one part at a time, and a part is removed once. A part that's logged together with its removal is counted once, however often it's sent. Writing its position in capitals, or with characters that are ignored, makes no difference.
7. No part is promised hours up to an age that the parts in its own condition contradict.
8. A part that has reached its suggested age, borrowed or not, is on its owner's due list.
9. No self-reading or forecast changes a log, a table, a suggested age or a due list. Nor does a self-reading stand in the way of a change to a log.
10. Each of a customer's running parts is in exactly one of a plan's `parts`, `unplanned` and `later`.
11. A part that's due on the due list is in every plan's `parts`.
12. A part that `set_by` names really failed, at just that row's `replace_at_hours`, in the group that the age came from.
13. Which failure is named, if any, changes no row, order, age or count of a due list or a plan.
14. Every due list and plan, with its `set_by`, is true of one moment, so a part that's overdue throughout the request is on it.

## Other rules

### Logs and parts
- Each installation is a new part, of age 0. Used parts aren't fitted.
- A running part is observed until the latest entry in its machine's log. Only a plan looks past that, so a due list is as old as its `read_at`.
- A meter may not run backward, or gain over 24 hours more than the time between two neighboring entries, counting `uncounted_hours`. Each pair of neighbors has its own 24 hours, so they add up over many entries.
- If a change to a log would run the meter backward, the 409 gives both times, and says that a wrong entry can be corrected or withdrawn, or a replaced meter logged. For a self-reading, whoever sends it, it says to check the reading, and to tell an engineer if the meter was replaced or the log is wrong.
- All of a stopped meter's `uncounted_hours` go between the replacement and the entry before it, and have to fit there. So a part that failed while the meter stood still gets none of them, and its successor gets them all, or the replacement is refused. An engineer can put some earlier, by logging a replacement there whose `new_reading` equals its `reading`.
- A machine's hours begin at its first entry's `reading` plus its `uncounted_hours`.
- Entries may be logged in any order, and each has to fit between its neighbors. An entry's `logged_by` is the account that added or last corrected it, and not one that only sent the same again.
- A machine has one entry for each moment, which an installation, a removal and a meter replacement at that moment share. Their readings have to agree, and at a replacement either meter's will do.
- A part whose successor is already logged has to be logged together with its `removal`. The installation has to fit the log first, and then the removal.
- At any one moment, at most one part may go both into and out of a position, whatever its variant or reason. A second gets 409, even if its removal is sent on its own, and has to be given another time. A part that goes in at that moment and stays is accepted. Such pairs from before this rule stay counted, and follow corrections to the log.
- A wrong time or reading is corrected in the log, and the parts follow. For anything else that's wrong, such as a removal's reason, withdraw the part and log it again. Withdrawing deletes it, and leaves its readings in the log.
- A request's corrections are made in their order, and none may move an entry to a moment that has one then. The 409 gives that time. Their readings are checked together at the end.
- A part keeps the working condition that it was installed in, even if its machine's changes. It goes with its machine to a new owner.
- A part that's logged late, or withdrawn and logged again, gets its machine's condition of today, unless `condition` is given. A machine's earlier conditions aren't kept.

### Tables and due lists
- A table has a row for each age at which a part failed, was removed or was last seen running. A part that's removed working, or last seen running, at the very age of a failure is still at risk at that age.
- Parts that are dead on arrival count in the table. Once they take a group with enough parts below the target at age 0, it has no suggested age, and none of its parts is listed as due.
- A part doesn't borrow an age if its own condition is known to last that long, or to miss the target when new. Rule 4 holds for the group that an age is borrowed from.
- A condition's parts can contradict a borrowed age however few they are. A part that's younger than that age then isn't listed, whatever `within_hours` is, and counts under `without_suggestion`. No table's or comparison's suggestion is withheld for that.
- Each supplier numbers its own revisions. A comparison by revision has a group for each supplier and revision that has parts, with a `supplier` beside its `name`. They're ordered by supplier and then by revision. A `revision` filter without a `supplier` still takes that revision from every supplier.
- A customer is shown a part's suggested age, but no table and no supplier.
- `set_by` is chosen among the failures in machines that the caller may see, which for an employee is all of them. If none of those is at the row's age, it's null.
- Reading a due list or a plan doesn't hold up a write, and neither fails because of the other. A table or a comparison is also true of one moment.
- Neither a due list nor a plan takes much longer for the number of part types that its parts are of, or for having been asked for before, by anyone.

### Names and requests
- A name has no space at either end, and is shown as it was given. A supplier, condition or revision has to be referred to just as it's listed, in a report's filter too. Two suppliers, conditions, part numbers, serials, positions in a machine or revisions from a supplier are one if they differ only in case, in how an accent is encoded, by a no-break space or by ignored characters. Letters with the same capital are one, so ß is ss, ς is σ and ı is i. The ignored characters are the soft hyphen, U+200B to U+200F, U+2060, U+FEFF, and spaces of any kind that those leave at either end. A new name of any kind gets 400 if it has only those, or has a line break, a tab or another control character. Such a name that's already stored can still be referred to, and kept as its machine's serial. As a position, it can take another part only in its own machine, spelled just as it's stored.
- On the survival table, the comparison, the due list and the plan, a query parameter that the route doesn't take gets 400, even if it's empty. The message names the first such one. That comes after 401 and 403, and before 404. Other routes ignore an unknown parameter. A filter or a `within_hours` that's empty is ignored, and a negative `within_hours` gets 400.
- An `Idempotency-Key` belongs to one account, which gets 409 if it sends another request under it.

### Self-readings and plans
- A self-reading's time and reading have an entry's limits. It has to be later than the log's latest entry, and fit after it by the meter's rules. Otherwise, or if the log is empty, it gets 409.
- A machine keeps only the last self-reading that was accepted, even if that's earlier or lower than the one before. It goes with the machine to a new owner.
- A plan judges the self-reading against the log as it stands then, and ignores it while it would be refused. So it counts again if the entry that ruled it out is withdrawn.
- A machine's latest point is its usable self-reading, or else its latest entry. Its base is the latest entry at least 365 days before that, or else its first entry.
- A machine's pace is the hours gained from base to latest point, across meter replacements and with uncounted hours, divided by the time between them, and at most 24 hours a day. If they're under 30 days apart, it has no pace, and `hours_per_day` is null. Otherwise that's the pace rounded down. These days are spans of 24 hours, and not dates.
- In a plan, a part's `hours` and `read_at` are those at the latest point. Its replacement age follows the due list's rules, with these hours deciding whether it has reached a contradicted age.
- `due_on` is the day on which a part reaches its age, going on from the latest point at the unrounded pace. If it has already reached it, it's the latest point's day. Dates are in UTC, midnight belongs to the day that it begins, and today's date plays no part.
- A plan's `parts` are those that have reached their age, whatever `until` is, and those whose `due_on` is `until` or earlier. They're ordered by `due_on`, then `id`. `until` is any date from 0000-01-01 to 9999-12-31, and a missing, empty or invalid one gets 400.
- `unplanned` has the parts that can't be dated, ordered by `id`. Each has the due list's fields from `id` to `read_at`, `self_read` and the first `reason` that applies: `early_failures` if its own condition fails when new or contradicts its borrowed age, `no_suggestion` if it has no age, or `no_pace`.
- A part with hours left at a pace of 0 counts under `later`.
- `totals` counts each part type in `parts`, over all its suppliers and revisions. It's ordered by number, character by character, so SJ-100 comes before SJ-40.
