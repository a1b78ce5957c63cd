# Machine Part Survival Tables

This HTTP service estimates how many operating hours machine parts last, counting those that are still running. Service engineers log installations, hour-meter readings, failures and precautionary replacements. Reliability staff get Kaplan-Meier survival tables, comparisons and suggested replacement ages. Customers see which of their own parts are due, and on which days the others will be.

## Terms
- A **part type** is a part number, and a **variant** is one supplier's revision of it.
- A **condition** is what a part works in, such as wet or dry. A **position** is its place in its machine.
- Each machine has a **log**. An **entry** in it says what the hour meter showed at one moment, and whether it was replaced then. **Uncounted hours** are those that the machine ran after its old meter stopped.
- A part's **age** is the hours that its machine ran while it was installed.
- A group's **suggested age** is the first at which less than `target_survival` of its parts survive, provided that at least `min_at_risk` have reached it. Those two numbers are the part type's **policy**, and start at 0.9 and 10.
- A part is **due** once it reaches the suggested age for its variant in its condition. If there is none, it may get a **borrowed age**, which is the one for its variant in all conditions together.
- The parts in its own condition **contradict** a borrowed age if two of them failed younger, and their survival fell below the target before it.
- A **self-reading** is a meter reading that a customer sends between visits. It never enters the log.
- A **plan** turns hours into dates. It goes on from each machine's latest entry or self-reading at the machine's **pace**, which is its hours per day over about the last year.

## Running it
You need Postgres 14 or later. These commands build the program and serve http://127.0.0.1:8080 on a development database.

    stet build
    export ADMIN_TOKEN=$(openssl rand -hex 16)
    kit/bin/with-database tmp/main &

For production, `stet release` writes the program to out/. Run it with `ADMIN_TOKEN` and `DATABASE_URL` set, and it creates its own tables. The database has to be UTF-8, with an `LC_CTYPE` other than plain `C`. `HOST` and `PORT` say where the program listens, and `HOSTS` lists the names that it answers to.

## An example
Run this in the same shell, on a new database, once the server prints `ready`. It adds a catalog and a machine, and lowers `min_at_risk` so that two parts are enough for a suggestion.

    api() { curl -s -X "$1" "127.0.0.1:8080$2" -H "Authorization: Bearer $ADMIN_TOKEN" ${3:+--json "$3"}; echo; }
    api POST /customers '{"name": "Molkerei Süd"}'
    api POST /suppliers '{"name": "Adler"}'
    api POST /conditions '{"name": "wet"}'
    api POST /part-types '{"number": "SJ-40", "name": "Sealing jaw"}'
    api POST /part-types/1/variants '{"supplier": "Adler", "revision": "A"}'
    api PATCH /part-types/1/policy '{"min_at_risk": 2}'
    api POST /machines '{"serial": "M-1", "customer_id": 1, "condition": "wet"}'

Two jaws go in. The right one fails after 1,000 hours and is replaced, and the meter is read 200 hours later.

    api POST /machines/1/parts '{"at": "2025-01-01T00:00:00Z", "reading": 0, "position": "left jaw", "variant_id": 1}'
    api POST /machines/1/parts '{"at": "2025-01-01T00:00:00Z", "reading": 0, "position": "right jaw", "variant_id": 1}'
    api POST /parts/2/removal '{"at": "2025-04-11T00:00:00Z", "reading": 1000, "reason": "failure"}'
    api POST /machines/1/parts '{"at": "2025-04-11T00:00:00Z", "reading": 1000, "position": "right jaw", "variant_id": 1}'
    api POST /machines/1/readings '{"at": "2025-05-01T00:00:00Z", "reading": 1200}'

The survival table now suggests replacing jaws at 1,000 hours. In these replies, `…` stands for fields that are left out.

    api GET /part-types/1/survival

```json
{"summary": {"parts": 3, "failed": 1, "removed_working": 0, "running": 2,
   "suggestion": {"verdict": "replace_at", "replace_at_hours": 1000, …}},
 "rows": [
   {"hours": 200, "at_risk": 3, "failed": 0, "survival": 1.000000, …},
   {"hours": 1000, "at_risk": 2, "failed": 1, "survival": 0.500000, …},
   {"hours": 1200, "at_risk": 1, "failed": 0, "survival": 0.500000, …}], …}
```

So the customer's due list has the left jaw, which is 200 hours overdue. `set_by` names the failure that set its age, and `basis` would be `all_conditions` for a borrowed one.

    api GET /customers/1/due-parts

```json
{"parts": [
   {"id": 1, "serial": "M-1", "position": "left jaw", "hours": 1200, "replace_at_hours": 1000,
    "hours_left": -200, "is_due": true, "basis": "same_condition",
    "set_by": {"id": 2, "machine_id": 1, "serial": "M-1", "position": "right jaw",
      "failed_at": "2025-04-11T00:00:00.000Z"}, …}],
 "running": 2, "without_suggestion": 0}
```

The plan also dates the new right jaw, which at ten hours a day falls due on 20 July. Parts that can't be dated would be in `unplanned`, and `later` counts those that aren't due by `until`.

    api GET '/customers/1/service-plan?until=2025-12-31'

```json
{"parts": [
   {"id": 1, "position": "left jaw", "hours_left": -200, "due_on": "2025-05-01", …},
   {"id": 3, "position": "right jaw", "hours_left": 800, "due_on": "2025-07-20",
    "self_read": false, "hours_per_day": 10.00, …}],
 "unplanned": [], "later": 0,
 "totals": [{"part_number": "SJ-40", "part_name": "Sealing jaw", "quantity": 2}]}
```

## Routes
Each request needs `Authorization: Bearer TOKEN`, apart from `GET /healthz`. The roles are `customer`, `engineer`, `reliability` and `admin`. The last three are employees, and the admin may do everything. A field with `?` is optional. NOTES.md has the detailed rules.

| Route | Who | Input |
|-|-|-|
| `GET`, `POST /accounts` | admin | `name`, `role`, and a customer's `customer_id` |
| `POST`, `DELETE /accounts/:id/token` | admin | Replaces or revokes the token. Account 1's is `ADMIN_TOKEN`, so it gets 409 |
| `POST /customers` | admin | `name` |
| `POST /suppliers`, `/conditions` | reliability | `name` |
| `POST /part-types` | reliability | `number`, `name` |
| `POST /part-types/:id/variants` | reliability | `supplier`, `revision` |
| `GET` on those four | employees | |
| `PATCH /part-types/:id/policy` | reliability | `target_survival?`, `min_at_risk?` |
| `POST /machines`, `PATCH /machines/:id` | engineer | `serial`, `customer_id`, `condition` |
| `POST /machines/:id/readings` | engineer | `at`, `reading` |
| `POST /machines/:id/self-readings` | the machine's customer, engineer | `at`, `reading` |
| `POST /machines/:id/meter-replacements` | engineer | `at`, the old meter's `reading`, `new_reading`, `uncounted_hours?` |
| `POST /machines/:id/parts` | engineer | `at`, `reading`, `position`, `variant_id`, `condition?`, and a past part's `removal?` |
| `POST /parts/:id/removal` | engineer | `at`, `reading`, `reason` (`failure`, `precaution` or `other`). A replacement is a removal and then an installation |
| `PATCH /machines/:id/log` | engineer | `entries`, each with its `id` and any of `at`, `reading`, `new_reading` and `uncounted_hours` |
| `DELETE /machines/:id/log/:entry_id`, `/parts/:id` | engineer | Withdraws what was logged wrongly |
| `GET /machines/:id/log`, `/machines/:id/parts`, `/parts/:id` | employees | `running?`, for a machine's parts |
| `GET /part-types/:id/survival` | reliability | `supplier?`, `revision?`, `condition?` |
| `GET /part-types/:id/comparison` | reliability | `by` (`supplier`, `revision` or `condition`), and the same filters |
| `GET /customers`, `/machines`, `/machines/:id` | all, a customer only their own | `customer_id?` and `serial?`, for machines |
| `GET /customers/:id/due-parts` | all, a customer only their own | `within_hours?` also lists those that soon will be |
| `GET /customers/:id/service-plan` | all, a customer only their own | `until`, a date such as 2025-10-28 |

A comparison sets each group's failures beside those expected if all parts were alike, with the log-rank `p_value` of that group against the rest. A table and each group of a comparison have one of these verdicts:

| `verdict` | Meaning |
|-|-|
| `replace_at` | The suggested age is `replace_at_hours`. |
| `lasts_beyond` | The target is met up to `lasts_beyond_hours`, and after that too few parts remain. |
| `fails_when_new` | The target is missed at age 0, where replacing wouldn't help. |
| `too_few_parts` | The group has fewer than `min_at_risk` parts. |

## Limits
**Requests**
- A paged list takes `limit`, from 1 to 100, and gives 100 `items` without it. Send its `next` as `after` for the next page.
- A write that's repeated with the same `Idempotency-Key` header is done once, unless it asks for a token. A key lasts a day.
- A reading is in whole hours, up to 9,999,999, and is dated from 1970 until ten minutes from now.
- `min_at_risk` is at least 2, and `target_survival` is from 0.0001 to 0.9999.
- A name has 1 to 100 characters. Positions are free text, where "Schweißbacke" and "SCHWEISSBACKE" are one. But "left jaw" and "jaw left" are two, as are "Düse" and "Duese", or "fl" and its ligature. A part that's logged under both is counted twice.

**Estimates**
- A suggested age takes no account of costs, or of whether parts wear out or fail at random. A borrowed one can be too late for a condition that has had one failure or none.
- A plan assumes a steady pace, so its dates are off for seasonal work or an added shift. It takes a stopped meter for an idle machine until the meter's replacement is logged. It counts a position once, even if that will need two replacements.

**Size and speed,** measured on four cores
- With a million parts of one type, a table takes about a second, and a due list or a plan 1 to 3 s. Those take under 2 s with 200,500 parts in 5,000 types. Four such requests are read at a time, and others wait.
- Due lists and plans aren't paged. A due list gets 507 if it needs over 768 MiB, and a plan over 1.5 GiB. That's enough for 500,000 and 720,000 rows with the longest names in `set_by`.
- A meter replacement logged behind 175,000 later readings takes 8 to 12 s, while that machine's other writes wait. If more than a dozen are waiting, other requests wait too.

**Upgrades**
- An upgrade won't start while two suppliers, conditions, part numbers, revisions or serials have become one name. Its error names the table, where you have to merge them by hand. If two stored parts now share a position, withdraw one before you remove the other.
- A log that began with uncounted hours on the first version can lack them in the machine's `hours` after an upgrade. Its parts' ages are right.

## What is proved
These hold for any log and any parts that the calculations are given, whenever they return.
- A machine's hours grow by just what each meter counted, plus any uncounted hours, so a new meter never resets a part's age. Adding or withdrawing a plain reading doesn't change the hours between other entries.
- A part counts as failed only if it was removed for a failure. Any other counts as observed up to its age. Every count and survival in a table is right, with survival worked out to 18 places and shown rounded down to six.
- Each part that was read is counted once, under its own variant and condition, and is in exactly one group of a comparison.
- The suggested age and the verdicts follow their definitions above. No age is suggested that fewer than `min_at_risk` parts have reached.
- A part that has reached its suggested age is on the due list, once, with the most overdue first and the right counts. A part with no such age isn't listed, however old it is.
- A listed age comes from the part's own variant. It's never later than its own condition's suggested age, and no part is promised hours up to an age that its condition contradicts.
- Among the failures that were found, the one chosen for `set_by` is at the row's own age, in the group that the age came from. Of several, it's the latest, and then the one with the lowest id. Naming it changes nothing else in the row.
- A plan starts from a self-reading only if that's later than the log's latest entry and fits after it. A pace is the hours between two points over the time between them, up to 24 a day, and a part is dated on the day that this pace uses up its hours.
- A plan has each running part in just the right one of `parts`, `unplanned` and `later`, and its `totals` add up. Given the same parts, one that's due on the due list is in every plan.

It's also proved that a due list, a plan and the function that reads a table's or a comparison's parts each use just one snapshot of the database.

## What the database checks
At each commit, whichever program writes, Postgres checks that a position holds one part at a time, that no removal comes before its installation or changes its reason, and that a part's and a machine's hours are those in the log. src/database.stet has each rule and its reason.

It doesn't check that an entry's hours follow from the readings. If another program saves hours that make a part's age negative, each table, comparison, due list and plan that reads that part gets 500.

## What is only tested
The proofs don't see the SQL, the JSON or the code that joins the calculations into a reply. Tests check that:
- The right hours and self-readings are saved, and a pace uses the right two entries. Random runs of requests, some at the same time, are compared with a plain model.
- The queries find the right parts and policies, and every failure at a row's age that the caller may see. Each row then gets its `set_by`, and replies have the right fields and order.
- A due list or a plan is true of one moment while it races with writes, and holds none of them up.
- A self-reading changes nothing but plans.
- Each role can do only its own work, and a customer learns nothing of another's machines or of a part's supplier. Suggested ages do rest on every customer's parts, and gaps in the ids show that other rows exist.
- Two spellings of a name are one, bad inputs get the right refusals, and older databases upgrade.
- A table's 95% intervals and the log-rank test agree with a published trial.
- The built server is right and quick on large fleets. Those scripts are in test/, and the largest are in slow/.
