# Reviews

## 2027-01-08, at 1484613
Two bugs, both seen in the built server on Postgres 15.

### 1. With many part types, a due list or a plan that took seconds gets 504 when it's asked for again
**Input.** Fill a fleet as test/large_fleet.py does, without its long log, but with a wider catalog:
- 1,000 part types, each with two suppliers and two revisions, and the default policy.
- 5,000 machines, spread evenly over 8 conditions, each with 0 to 30,000 hours. Customer 1 has 2,000, customer 2 has 200, and the others have about 5 each.
- 100 parts in each machine from hour 0, each of a random variant. A part fails at `1 + 20000 * sqrt(-ln(1 - random()))` hours, if its machine has run that long. That's 500,000 parts, of which 215,827 failed.

Analyze the tables and start the server. As the admin, send `GET /customers/1/due-parts` six times, one after another, with no other callers and no writes.

**Right answer.** The same 62,035 rows each time, in about the same time. The ticket for `set_by` says that on a large fleet a due list and a plan "should take about as long as now, and the longest should still be answered". README.md says that naming the failures takes a tenth to a fifth of the time.

**What it did.** The sixth request got 504, "the request took too long", after 30 s.

| Request | Before `set_by` (13db8ae), every time | Now, the first five | Now, the sixth |
|-|-|-|-|
| Customer 1's due list | 5 to 7 s | 6 to 8 s | 504 |
| Customer 1's plan, `until=2003-01-01` | 5 to 7 s | 7 to 8 s | 504 |
| Customer 2's due list, of 5,770 rows | 2 to 3 s | 2 to 3 s | 10 s, and the next two 9 s |
| Customer 1's due list, with the same parts in 250 types | not run | under 2 s | 19 s, and the next 17 s |
| The same, in 50 types | not run | 1.3 s | 8 s, and the next 9 s |
| The same, in one type, as in test/large_fleet.py | not run | 1 s | 1 s |

The request after a 504 was answered. The customer's own token gets 504 too, and the earlier requests needn't be theirs: after a small customer had asked for their own list ten times, customer 1's first request got 504.

### 2. A name with ß and the same name in capitals are two names, so a part is counted twice
**Input.** Under the default policy, nine jaws are running at 3,500 hours. A tenth is logged in position `Schweißbacke`, with its `removal` for a failure at 1,000 hours. The same request is then sent with `SCHWEISSBACKE`, which is how German writes that word in capitals.

**Right answer.** 409, as for `Siegelbacke` and `SIEGELBACKE`. NOTES.md says that two positions can't differ only in case, and that no part is counted twice (rule 6). The table should keep its 10 parts and 1 failure, with no suggested age and nothing due.

**What it did.** 201. The table had 11 parts and 2 failures, the suggested age became 1,000 hours, and all nine running jaws were listed as due.

The suppliers `Weiß` and `WEISS` were both accepted too, and so were the positions `ΟΔΟΣ` and `οδος`. Characters that can't be seen also get past the rule: `left jaw` followed by U+00A0 and U+200B, or by a space and U+200B, was counted beside `left jaw` in the same way. `left jaw` after U+FEFF and a space, and `Auflage` with U+200C inside it, also opened second positions.

### For the owner to decide
README.md or NOTES.md names each of these gaps. Each was tried, and could hurt a user.
- **Should a customer be told that a failure is withheld?** Where the failure is in another customer's machine, their `set_by` is just null, while an employee's names it. That's the open question in NOTES.md.
- **Should a machine's buyer see the seller's failures?** After a sale, the buyer's `set_by` gave the position and date of a failure from the seller's time. Nothing else shows a customer a removed part.
- **Should an earlier self-reading replace a later one?** With 3,300 sent for 1 December, a jaw was 300 hours overdue in the plan. Then 1,100 was sent for 1 May, and it had 1,900 hours left. Both readings could be true.

Earlier tickets accepted these, and they still behave as described:
- After a meter had stood still for over a year, its jaw was only a count in `later`, even with `until=9999-12-31`.
- A jaw that failed while the meter stood still got none of the 1,400 uncounted hours, and its successor got them all.
- Two jaws that were dead on arrival at another customer's took a jaw that was 3,000 hours overdue off the due list.
- A wet jaw was promised 4,950 more hours, though the only other wet jaw had failed at 100.
- Fifty readings within a minute aged a part by 1,200 hours.
- A part that was logged years late got its machine's condition of today.

### Tried, with nothing found
- 24,000 drawn steps on 60 small fleets, against a separate model in exact fractions: late entries, meter replacements, corrections, withdrawals, self-readings, sales and changes of policy. Every refusal, table, interval and comparison agreed, and so did over 9,000 due lists and plans, with their `set_by`, as a customer and as the admin.
- Odd times, dates, numbers and policies, misspelled and repeated fields and parameters, and paging through entries a microsecond apart.
- The routes that read, as a stranger, as another customer and in each role. An `Idempotency-Key` used by another caller, or for another machine.
- The same installation or removal from several callers at once, and reading a part while its log is corrected.
- Killing the server during writes. After a restart and a retry, no part was lost or doubled.
- Seven meter replacements in a row behind 175,000 readings, which took 7 to 11 s each.

Lists long enough to get 507 weren't tried.
