# Machine Part Survival Tables

An HTTP service on Postgres that estimates how many operating hours machine parts last, counting those that are still running. Service engineers log installations, hour-meter readings, failures and precautionary replacements. Reliability staff get Kaplan-Meier tables, comparisons and suggested replacement ages, and customers see which of their own parts are due, and which will be by a date. NOTES.md has the rules.

## Running it
It needs Postgres 14 or later, with a UTF-8 database whose `LC_CTYPE` isn't plain `C`, where Ü and ü wouldn't be one letter. `stet build` writes the program to tmp/main, and `stet release` writes one for production to out/.

    export ADMIN_TOKEN=$(openssl rand -hex 16)
    kit/bin/with-database tmp/main &

That serves http://127.0.0.1:8080 on a development database. In production, set `DATABASE_URL` and run the program itself, which creates its tables. `HOST` and `PORT` say where it listens, and `HOSTS` lists the names that it answers to. An upgrade won't start while two suppliers, conditions, part numbers, revisions or serials are the same name by the rule in NOTES.md. Its error names the table, where they have to be merged by hand. If two stored parts now share a position, one has to be withdrawn before the other can be removed.

## An example
The admin may do everything, so this uses one token. A sealing jaw goes in when the meter shows 5,000, the meter is replaced at 6,000, and the jaw fails when the new one shows 300.

    api() { curl -s "127.0.0.1:8080$1" -H "Authorization: Bearer $ADMIN_TOKEN" ${2:+--json "$2"}; echo; }
    api /customers '{"name": "Molkerei Süd"}'
    api /suppliers '{"name": "Adler"}'
    api /conditions '{"name": "wet"}'
    api /part-types '{"number": "SJ-40", "name": "Sealing jaw"}'
    api /part-types/1/variants '{"supplier": "Adler", "revision": "A"}'
    api /machines '{"serial": "M-1", "customer_id": 1, "condition": "wet"}'

    api /machines/1/parts '{"at": "2025-01-10T08:00:00Z", "reading": 5000, "position": "left jaw", "variant_id": 1}'
    api /machines/1/meter-replacements '{"at": "2025-05-02T08:00:00Z", "reading": 6000, "new_reading": 0}'
    api /parts/1/removal '{"at": "2025-06-20T08:00:00Z", "reading": 300, "reason": "failure"}'

    api /part-types/1/survival    # One failure, at 1,300 hours. That's too few parts for a suggestion.
    api '/part-types/1/comparison?by=supplier'
    api '/customers/1/due-parts?within_hours=500'
    api /machines/1/self-readings '{"at": "2025-08-01T08:00:00Z", "reading": 700}'
    api '/customers/1/service-plan?until=2025-12-31'

    api /accounts '{"name": "Greta", "role": "customer", "customer_id": 1}'
    api /accounts/2/token '{}'

## Routes
Each request needs `Authorization: Bearer TOKEN`, apart from `GET /healthz`. The roles are `customer`, `engineer`, `reliability` and `admin`, and the last three are employees. A field with `?` is optional.

| Route | Who | Input |
|-|-|-|
| `GET`, `POST /accounts` | admin | `name`, `role`, and a customer's `customer_id` |
| `POST`, `DELETE /accounts/:id/token` | admin | Replaces or revokes the token. Account 1's is `ADMIN_TOKEN`, so it gets 409 |
| `POST /customers` | admin | `name` |
| `POST /suppliers`, `/conditions` | reliability | `name` |
| `POST /part-types` | reliability | `number`, `name` |
| `POST /part-types/:id/variants` | reliability | `supplier`, `revision` |
| `GET` on those four | employees | |
| `PATCH /part-types/:id/policy` | reliability | `target_survival?` (0.9 at first), `min_at_risk?` (10 at first) |
| `POST /machines`, `PATCH /machines/:id` | engineer | `serial`, `customer_id`, `condition` |
| `POST /machines/:id/readings` | engineer | `at`, `reading` |
| `POST /machines/:id/self-readings` | the machine's customer, engineer | `at`, `reading`. It serves plans alone, and replaces the one before |
| `POST /machines/:id/meter-replacements` | engineer | `at`, the old meter's `reading`, `new_reading`, and `uncounted_hours?` that the machine ran after the old one stopped |
| `POST /machines/:id/parts` | engineer | `at`, `reading`, `position`, `variant_id`, `condition?`, and a past part's `removal?` |
| `POST /parts/:id/removal` | engineer | `at`, `reading`, `reason` (`failure`, `precaution` or `other`). A replacement is a removal and then an installation |
| `PATCH /machines/:id/log` | engineer | `entries`, each with its `id` and any of `at`, `reading`, `new_reading` and `uncounted_hours` |
| `DELETE /machines/:id/log/:entry_id`, `/parts/:id` | engineer | Withdraws what was logged wrongly |
| `GET /machines/:id/log`, `/machines/:id/parts`, `/parts/:id` | employees | `running?`, for a machine's parts |
| `GET /part-types/:id/survival` | reliability | `supplier?`, `revision?`, `condition?` |
| `GET /part-types/:id/comparison` | reliability | `by` (`supplier`, `revision` or `condition`), and the same filters |
| `GET /customers`, `/machines`, `/machines/:id` | all, a customer only their own | `customer_id?` and `serial?`, for machines |
| `GET /customers/:id/due-parts` | all, a customer only their own | `within_hours?` also lists those that soon will be |
| `GET /customers/:id/service-plan` | all, a customer only their own | `until`, a date such as 2025-10-28 |

The survival table, the comparison, the due list and the plan refuse any other query parameter with 400. A list of `items` comes 100 at a time, and its `next` is the `after` for the next page. A write that's repeated with the same `Idempotency-Key` header is done once, except that asking for a token always makes a new one.

Names are shown as they were given, and compared without regard to case or to a few characters that can't be seen, which NOTES.md lists. So "Schweißbacke" and "SCHWEISSBACKE" are one position. Other look-alikes remain two names, such as "Düse" and "Duese", or "fl" and its ligature, and a part that's logged under both is counted twice.

A table has a row for each age at which a part failed, was removed or was last seen running, with the survival and its 95% interval. A comparison has each group's failures beside those expected if all parts were alike, and the log-rank `p_value` of that group against the rest. By revision, each supplier's revisions are groups of their own, which have a `supplier` beside their `name`. Each group's suggestion has one of these verdicts:

| `verdict` | Meaning |
|-|-|
| `replace_at` | `replace_at_hours` is the first age with less than the target surviving |
| `lasts_beyond` | The target is met up to `lasts_beyond_hours`, and after that too few parts remain. No age is suggested |
| `fails_when_new` | The target is missed at age 0, where replacing wouldn't help |
| `too_few_parts` | The group has fewer than `min_at_risk` parts |

If a part's own condition has no suggested age, the due list may borrow the one for the same supplier and revision in all conditions. It promises no hours up to a borrowed age if two parts in the part's own condition failed younger, and their table fell below the target before it. So a borrowed age can still be too late where a condition has had one failure or none.

Each row's `set_by` names the failure that set its age, by the failed part's `id`, `machine_id`, `serial`, `position` and `failed_at`. Employees are told of it whoever owns the machine. A customer is only told of a failure in one of their own, and gets null if none of those failed at that age.

A service plan turns hours into dates. It goes on from each machine's latest entry, or a later self-reading that fits, at the pace of about the last year.

| Field | What it has |
|-|-|
| `parts` | Those that are due, or will be by `until`. A row has the due list's fields, `due_on`, `self_read` and `hours_per_day`, which is null with no pace |
| `unplanned` | Those that can't be dated. A row has the due list's fields from `id` to `read_at`, `self_read` and a `reason`: `early_failures`, `no_suggestion` or `no_pace` |
| `later` | How many others are running |
| `totals` | The `part_number`, `part_name` and `quantity` of each part type in `parts` |

A plan assumes a steady pace, so its dates are off for a machine that works by the season, or has taken on another shift. It doesn't count a part's successors, so a position that needs two replacements by `until` is counted once. It takes a stopped meter for a machine that stands still, until the meter's replacement is logged.

## How sure it is
**Proved,** of the calculations, for any log and any parts that they're given, whenever they return:
- A machine's hours grow by just what each meter counted, plus the hours declared as uncounted. So they never fall, and a new meter doesn't reset them. A part's age is the difference between two of them. Adding or withdrawing a plain reading leaves the hours between the other entries as they were, and a reading before the first entry changes none of the machine's hours.
- A part counts as failed only if it was removed for a failure. Running parts and those removed while working count as observed up to their age, and every count in a table or a summary is right.
- Each part that was read is counted once, under its own variant (a part type's supplier and revision) and condition. A comparison has each part in exactly one group, the one with its supplier, its supplier and revision, or its condition.
- Each survival is the one before it times the share that didn't fail, to 18 places, and is shown rounded down to six. Only a real failure lowers it.
- The suggested age is the first with less than the target surviving, and it's given whenever it's above 0 and enough parts have reached it. No age is suggested that fewer than `min_at_risk` parts of the group have reached.
- The verdict is `too_few_parts` just when the group has fewer than `min_at_risk` parts, and `fails_when_new` just when it has enough and misses the target at age 0. `lasts_beyond_hours` is the last age with enough parts.
- On a due list, each age is the one suggested for that part's own variant, in its own condition or in all of them as `basis` says. At least `min_at_risk` of those parts have reached that age, and one failed at it. If the table for the part's own condition falls below the target while it has enough parts, the listed age is no later than that.
- A part that has reached its suggested age is listed as due, once. The most overdue come first, and the list's counts are right. A part with no suggested age isn't listed, however old it is, and that includes one whose own condition fails when new.
- No part is listed with hours left up to an age that the parts in its own condition contradict, which means that two of them failed younger and their table fell below the target before it. Only a borrowed age is withheld for that, and only until the part reaches it.
- Of the failures that were found, the one chosen for `set_by` is at the row's own age, in the group that the age came from. If several are, it's the latest, and then the one with the lowest id. Naming it changes nothing else in the row. Finding the failures is only tested: that each part really failed, at that age, that the caller may see it, and that the one found in each condition is its latest, and then its lowest id.
- A self-reading is judged to fit just when it's later than the log's latest entry and follows from it by the meter's rules. Only then does a plan start from it, adding just the hours that the meter counted. Refusing one that's dated in the future is only tested.
- A pace is the hours between two points over the time between them, at most 24 a day, and there's none just when they're under 30 days apart. `hours_per_day` is that rounded down, and a part with hours left is dated on the very day that the unrounded pace uses them up. Finding the two points in the log is only tested.
- A plan has each running part in just one of `parts`, `unplanned` and `later`, the one that NOTES.md gives, with the right hours, age and reason, and in order. `totals` counts each part in `parts` once, under its own type.
- Given the same parts, one that's due on the due list is in every plan's `parts`. No date rests on an age that too few parts have reached, or promises hours up to one that the part's own condition contradicts.

It's also proved that a due list or a plan takes just one snapshot of the database, and has no other way to read it. So does the function that reads a table's or a comparison's policy and parts. That a snapshot shows one moment is Postgres's doing, and is only tested.

The other proofs cover the calculations alone. They don't see the SQL, the JSON, the verdicts' names, or the code that joins the calculations into a reply, such as giving each machine its pace and every row its `set_by`. They say nothing of how long a reply takes.

**Checked by the database at each commit,** whichever program writes:
- A position holds one part at a time, a removal doesn't come before its installation, and a removal's reason never changes.
- No second part goes into and out of a position at one moment. That's checked when a part is added, removed or put in another position, and not when only its times change, which in this server can't make a new pair.
- A part's hours at its installation and its removal are those saved in its machine's log. A machine's hours, which give a running part its age, are those of its latest entry.

The database doesn't check that an entry's saved hours follow from the readings before it. The server works those out on each change. If another program saves hours that fall, so that a part's age is negative, each report, due list and plan that reads that part fails with 500.

**Only tested:**
- Saving the hours. Drawn runs of late entries, meter replacements, corrections, withdrawals, installations, repeats and removals are compared with a plain model, one request at a time and three at once (src/drawn_runs.tests).
- Keeping the last accepted self-reading, and finding a machine's latest entry and base. Drawn runs in which self-readings race with changes to the log compare each plan with the same model.
- That a self-reading changes no log, table, suggested age or due list. package.stet also keeps the functions that reach self-readings for their own route and the plan.
- That the queries return the right parts, each once and with its own part type's policy, and that the replies are written correctly.
- Finding the failures for `set_by`. Drawn fleets of two customers are compared with a plain search, as a customer and as an engineer, and lists race with corrections (src/failures.tests).
- That a due list or a plan is true of one moment. They race with nine kinds of write, and each reply has to be the one from before or the one from after (src/snapshot.tests). A write also goes through while twenty plans are stalled (test/large_fleet.py).
- Who may see and do what. Every route but the two for tokens is tried in each role, and those two have a test of their own in each role. A customer gets the same replies with and without another customer's machine and parts, as long as the suggested age, whether it's contradicted and whether the part's condition fails when new stay the same, and whichever supplier their part is from. Those three rest on every customer's parts, and a gap in the ids shows that other rows exist.
- That the reports, the due list and the plan take just their own query parameters (src/inputs.tests), and the order of a comparison's groups and of a plan's totals.
- That two spellings of a name are one, on drawn names, and that a new name can't be blank or hold a control character (src/names.tests). What an upgrade does with stored names (src/database.tests).
- What a refusal advises when a meter would run backward, or a correction's time is taken (src/refusals.tests).
- The intervals and the log-rank test, against a published trial.
- The built server on a large fleet, against a separate calculation (test/large_fleet.py, which slow/million_parts.sh runs at ten times the size).
- The rows and the speed of due lists and plans with a thousand or more part types, revisions or conditions, and when they're asked for again (test/wide_catalog.py, and slow/repeated_lists.sh with 500,000 parts).

Tables are worked out on each request. On four cores, with a million parts of one type, a table took under a second and a due list or a plan 1 to 3 s. With 200,500 parts in 5,000 types, or 500,000 in 1,000, each took under 2 s, however often it was asked for. Due lists, plans and reports share a quarter of the database's connections, so four are read at a time, and others wait their turn. A plan takes about 0.1 s more than a due list for each 10,000 of the customer's machines. Neither is paged. With the longest names in `set_by`, a due list of 500,000 parts and a plan of 720,000 were answered. A due list that needs over 768 MiB, or a plan that needs over 1.5 GiB, gets 507. A meter replacement logged behind 175,000 later readings took 8 to 12 s, in which that machine's other writes have to wait. If more than a dozen of those are waiting, they use up the connections, and other requests wait too.
