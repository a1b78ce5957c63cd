# Reviews

## 2027-01-08, at 1484613
Two bugs, both seen in the built server on Postgres 15.

### 1. With many part types, a due list or a plan that took seconds gets 504 when it's asked for again
**Input.** Fill a fleet as test/large_fleet.py does, without its long log, but with a wider catalog:
- 1,000 part types, each with two suppliers and two revisions, and the default policy.
- 5,000 machines, spread evenly over 8 conditions, each with 0 to 30,000 hours. Customer 1 has 2,000, customer 2 has 200, and the others have about 5 each.
- 100 parts in each machine from hour 0, each of a random variant. A part fails at `1 + 20000 * sqrt(-ln(1 - random()))` hours, if its machine has run that long. That's 500,000 parts, of which 215,827 failed.

Analyze the tables and start the server. As the admin, send `GET /customers/1/due-parts` six times, one after another, with no other callers and no writes.

**Right answer.** The same 62,035 rows each time, in about the same time. The ticket for `set_by` says that on a large fleet a due list and a plan "should take about as long as now, and the longest should still be answered". README.md says that naming the failures takes a tenth to a fifth of the time.

**What it did.** The sixth request got 504, "the request took too long", after 30 s.

| Request | Before `set_by` (13db8ae), every time | Now, the first five | Now, the sixth |
|-|-|-|-|
| Customer 1's due list | 5 to 7 s | 6 to 8 s | 504 |
| Customer 1's plan, `until=2003-01-01` | 5 to 7 s | 7 to 8 s | 504 |
| Customer 2's due list, of 5,770 rows | 2 to 3 s | 2 to 3 s | 10 s, and the next two 9 s |
| Customer 1's due list, with the same parts in 250 types | not run | under 2 s | 19 s, and the next 17 s |
| The same, in 50 types | not run | 1.3 s | 8 s, and the next 9 s |
| The same, in one type, as in test/large_fleet.py | not run | 1 s | 1 s |

The request after a 504 was answered. The customer's own token gets 504 too, and the earlier requests needn't be theirs: after a small customer had asked for their own list ten times, customer 1's first request got 504.

### 2. A name with ß and the same name in capitals are two names, so a part is counted twice
**Input.** Under the default policy, nine jaws are running at 3,500 hours. A tenth is logged in position `Schweißbacke`, with its `removal` for a failure at 1,000 hours. The same request is then sent with `SCHWEISSBACKE`, which is how German writes that word in capitals.

**Right answer.** 409, as for `Siegelbacke` and `SIEGELBACKE`. NOTES.md says that two positions can't differ only in case, and that no part is counted twice (rule 6). The table should keep its 10 parts and 1 failure, with no suggested age and nothing due.

**What it did.** 201. The table had 11 parts and 2 failures, the suggested age became 1,000 hours, and all nine running jaws were listed as due.

The suppliers `Weiß` and `WEISS` were both accepted too, and so were the positions `ΟΔΟΣ` and `οδος`. Characters that can't be seen also get past the rule: `left jaw` followed by U+00A0 and U+200B, or by a space and U+200B, was counted beside `left jaw` in the same way. `left jaw` after U+FEFF and a space, and `Auflage` with U+200C inside it, also opened second positions.

### For the owner to decide
README.md or NOTES.md names each of these gaps. Each was tried, and could hurt a user.
- **Should a customer be told that a failure is withheld?** Where the failure is in another customer's machine, their `set_by` is just null, while an employee's names it. That's the open question in NOTES.md.
- **Should a machine's buyer see the seller's failures?** After a sale, the buyer's `set_by` gave the position and date of a failure from the seller's time. Nothing else shows a customer a removed part.
- **Should an earlier self-reading replace a later one?** With 3,300 sent for 1 December, a jaw was 300 hours overdue in the plan. Then 1,100 was sent for 1 May, and it had 1,900 hours left. Both readings could be true.

Earlier tickets accepted these, and they still behave as described:
- After a meter had stood still for over a year, its jaw was only a count in `later`, even with `until=9999-12-31`.
- A jaw that failed while the meter stood still got none of the 1,400 uncounted hours, and its successor got them all.
- Two jaws that were dead on arrival at another customer's took a jaw that was 3,000 hours overdue off the due list.
- A wet jaw was promised 4,950 more hours, though the only other wet jaw had failed at 100.
- Fifty readings within a minute aged a part by 1,200 hours.
- A part that was logged years late got its machine's condition of today.

### Tried, with nothing found
- 24,000 drawn steps on 60 small fleets, against a separate model in exact fractions: late entries, meter replacements, corrections, withdrawals, self-readings, sales and changes of policy. Every refusal, table, interval and comparison agreed, and so did over 9,000 due lists and plans, with their `set_by`, as a customer and as the admin.
- Odd times, dates, numbers and policies, misspelled and repeated fields and parameters, and paging through entries a microsecond apart.
- The routes that read, as a stranger, as another customer and in each role. An `Idempotency-Key` used by another caller, or for another machine.
- The same installation or removal from several callers at once, and reading a part while its log is corrected.
- Killing the server during writes. After a restart and a retry, no part was lost or doubled.
- Seven meter replacements in a row behind 175,000 readings, which took 7 to 11 s each.

Lists long enough to get 507 weren't tried.

## 2027-01-08, second review, at aeeec4e
Four more bugs, all seen in the built server on Postgres 15, on four cores. The last two are small. The code hasn't changed since the review above, so its two still stand.

### 1. An overdue part drops off the due list while its machine's log is changed
**Input.** Times are 00:00 UTC in 2025, and `min_at_risk` is 2. Two jaws of one variant go into one machine on 1 January, at reading 0. The right one fails on 1 September at 3,000, and the machine is read on 1 October at 3,500. While the due list is being asked for, an engineer logs a forgotten meter replacement: `{"at": "2025-03-01T00:00:00Z", "reading": 1000, "new_reading": 0}`.

**Right answer.** The left jaw is listed as 500 hours overdue, whichever request comes first. Before the replacement it has 3,500 hours against an age of 3,000, and after it 4,500 against 4,000. By rule 8 in NOTES.md, a part that has reached its age is on the list. NOTES.md lets only `set_by` be out of step with the rest of a reply.

**What it did.** It gave an all-clear that was never true, with 200. The next request was right.

| Request | Reply |
|-|-|
| The due list | `{"parts": [], "running": 1, "without_suggestion": 0}` |
| With `within_hours=1000` | `hours` 3500, `replace_at_hours` 4000, `hours_left` 500 and `is_due` false |
| The plan, with `until=2025-12-31` | The same row, with `due_on` 2025-11-09 in place of 2025-10-01 |

To see it, have the customer ask over and over while the replacement is logged and withdrawn 100 times. Of 396 due lists, 24 were empty, and 29 had the jaw 1,500 hours overdue. It's easier to hit for a large customer. With that machine added to customer 1 in bug 2's fleet of one type, and its jaws of a type of their own, a single replacement sent 50 to 200 ms after the request hid the jaw 13 times out of 13. The build from before `set_by` (13db8ae) does it too.

### 2. With a few thousand part types, a large customer's due list and plan get 504 even the first time
**Input.** The fleet of the first review's bug 1, but with 5,000 part types and just 2,005 machines, of which customer 1 has 2,000. That's 200,500 parts. Start the server, and send one `GET /customers/1/due-parts` or `GET /customers/1/service-plan?until=2003-01-01`.

**Right answer.** The list, within seconds. README.md gives 1 to 3 s for five times as many parts of one type, and sets no limit on the catalog. A machine maker can well have 5,000 part numbers. Neither route has paging or a filter by which the customer could ask for less.

**What it did.** 504 after 30 s, every time. Each of these is the first request to a new server, with the same parts spread over more types:

| Part types | Due list | Plan |
|-|-|-|
| 1 | 0.6 s | 0.7 s |
| 500 | 1.0 s | 1.1 s |
| 1,000 | 4.4 s | 4.6 s |
| 2,000 | 12 s | 14 s |
| 5,000 | 504 | 504 |

With only 100,000 parts in 5,000 types, each took 18 s. This isn't the first review's bug: it needs no earlier requests, the time is the server's own CPU time, and the due list gets 504 at 13db8ae too.

### 3. A late meter replacement can hold up other machines and other customers
**Input.** Log a meter replacement behind 175,000 readings, as test/large_fleet.py does. While it runs, send 13 installations for that machine at once. Then log a reading in another customer's machine, and as that customer ask for their due list and for one machine. `SQL_POOL` isn't set.

**Right answer.** The last three are answered at once. README.md says that "only that machine's other writes have to wait".

**What it did.** All three waited 7 s, until the replacement was done. With 12 installations, they took under 0.2 s. Nothing failed or was lost, so the owner may prefer to have that sentence changed.

### 4. After an upgrade, a machine can still lack its first entry's uncounted hours
**Input.** On the first version (2c6ccf6), begin a machine's log on 1 January 2025 with a meter replacement from 5,000 to 0, with 300 `uncounted_hours`. Install a jaw then, and read 1,000 on 11 April. Start today's build on that database, and get the machine.

**Right answer.** `hours` 6300, as today's build gives for the same requests. NOTES.md says that a machine's hours begin at its first entry's `reading` plus its `uncounted_hours`.

**What it did.** 6000. Logging a reading of 4,900 for 2 December 2024 then made it 6300, though README.md says that a reading before the first entry changes none of a machine's hours. The jaw's age was right throughout.

### For the owner to decide
Each of these was tried. README.md or NOTES.md names all but the first.
- **Should README.md say that an `Idempotency-Key` lasts a day?** That's the server library's limit, and README.md gives none. With the stored key made 25 hours older, a repeated `POST /customers` added a second customer.
- **Should withdrawing a part warn that its reading stays?** A belt was logged in the wrong machine at 4,000, and withdrawn. That machine's jaw, which had run 1,000 hours, stayed 1,000 overdue. The next true reading got 409, with the advice to log a meter replacement.
- **Should a `revision` filter need a `supplier`?** `survival?revision=A` mixed two suppliers' parts and suggested 1,000 hours, where Adler's A alone had 3,000.
- **Should `totals` count successors?** A plan up to the end of 2027 had one jaw, for a position that would use three by then.
- **Should a due list be paged?** With about 890,000 rows and the longest names in `set_by`, it got 507. The server went on, and answered the plan for the same parts.

### Tried, with nothing found
- Two copies started together on an empty database, whose role had Berlin time and German dates. 1,500 installations were each sent twice under one key, while the database's connections were cut 12 times. After retries, none was lost or doubled, and the times were right.
- Apart from bug 4, upgrading from the first version, with doubled parts from before the later rules. Then a dump and a restore.
- Repeating a write after its part was withdrawn or its machine sold, and repeating one that the database refused. A revoked token, and a cursor from another list.
- Correcting an entry twice in one request, where it's both ends of a part that was dead on arrival. Moving an entry past a removal or onto another entry, and correcting it through another machine.
- Names with NUL, quotes, `+`, `&`, `%` or characters that grow when they're normalized, in bodies and in filters.
- A table of a million parts with ages up to 175,000 hours, a customer with 1.37 million running parts, 40 due lists or plans at once, and a meter replacement behind 700,000 readings, which took 32 s.

A database whose `LC_CTYPE` is plain `C` wasn't tried, and nor was a pooler.
