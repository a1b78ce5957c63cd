#!/usr/bin/env python3
"""Runs the built server on a large fleet and a long log, and checks its answers against a plain
calculation. PARTS sets the fleet's size."""
import collections
import concurrent.futures
import datetime
import decimal
import fractions
import json
import os

from drawn_fleet import PARTS_PER_MACHINE, draw_fleet
from harness import call, fetch, locked, running_server, sql

PARTS = int(os.environ.get("PARTS", 100_000))
MACHINES = PARTS // PARTS_PER_MACHINE
LONG_LOG = 175_000  # A reading every hour for twenty years.


def add_large_fleet():
    """All parts are of one type and one customer, which is the most work for each route. Machine 1
    has the long log."""
    sql("""
      insert into customer (name) values ('Dairy');
      insert into condition (name) values ('dry'), ('wet');
      insert into supplier (name) values ('Adler'), ('Brandt');
      insert into part_type (number, name) values ('SJ-40', 'Sealing jaw');
      insert into variant (part_type_id, supplier, revision) values (1, 'Adler', 'A'), (1, 'Brandt', 'A');
    """)
    draw_fleet(
        MACHINES,
        customer_id="1",
        condition="case n % 3 when 0 then 'wet' else 'dry' end",
        hours=f"case n when 1 then {LONG_LOG} else (random() * 60000)::bigint end",
        variant_id="1 + n % 2",
        typical_life="20000 + n % 2 * 9000",
        removal_reason="case n % 5 when 0 then 'precaution' else 'failure' end",
    )
    sql(f"""
      begin;
      insert into entry (machine_id, at, reading, uncounted_hours, machine_hours, logged_by)
        select 1, timestamptz '2000-01-01Z' + n * interval '1 hour', n, 0, n, 1
        from generate_series(0, {LONG_LOG}) n on conflict do nothing;
      analyze entry;
      commit;
    """)


def read_lives(where):
    rows = sql(f"""
      select coalesce(removed_hours, hours) - installed_hours, coalesce(removal_reason, 'running')
      from part join machine on machine.id = machine_id where {where}""")
    return [(int(hours), end) for hours, end in (row.split("|") for row in rows.splitlines())]


def plain_table(lives):
    ended = collections.Counter(hours for hours, _ in lives)
    failed = collections.Counter(hours for hours, end in lives if end == "failure")
    at_risk, survival = len(lives), decimal.Decimal(1)
    for hours in sorted(ended):
        survival = survival * (at_risk - failed[hours]) / at_risk
        yield hours, at_risk, failed[hours], survival
        at_risk -= ended[hours]


def plain_age(lives):
    return next(hours for hours, at_risk, _, survival in plain_table(lives)
                if survival < decimal.Decimal("0.9") and at_risk >= 10)


def check_reports():
    rows = call("GET", "/part-types/1/survival")["rows"]
    for row, (hours, at_risk, failed, survival) in zip(rows, plain_table(read_lives("true")), strict=True):
        assert (row["hours"], row["at_risk"], row["failed"]) == (hours, at_risk, failed), row
        assert -1e-12 < survival - row["survival"] < 1e-6, row

    groups = call("GET", "/part-types/1/comparison?by=supplier")["groups"]
    for variant, group in zip([1, 2], groups, strict=True):
        age = plain_age(read_lives(f"variant_id = {variant}"))
        assert group["summary"]["suggestion"]["replace_at_hours"] == age, group
        assert group["versus_others"]["p_value"] < 0.001, group

    # Each supplier has one revision, and both call it A.
    by_revision = call("GET", "/part-types/1/comparison?by=revision")["groups"]
    assert by_revision == [{**group, "name": "A", "supplier": group["name"]} for group in groups]

    due = 0
    for variant in [1, 2]:
        for condition in ["dry", "wet"]:
            lives = read_lives(f"variant_id = {variant} and part.condition = '{condition}'")
            age = plain_age(lives)
            due += sum(end == "running" and hours >= age for hours, end in lives)
    assert len(call("GET", "/customers/1/due-parts")["parts"]) == due > 0


def check_set_by(path):
    """The failures that should be named get the longest names, which every row then repeats."""
    expected = {}
    for variant in [1, 2]:
        for condition in ["dry", "wet"]:
            group = f"variant_id = {variant} and part.condition = '{condition}'"
            tied = json.loads(sql(f"""
              select json_agg(failed) from (
                select id, machine_id, to_char(removed_at at time zone 'UTC', 'YYYY-MM-DD"T"HH24:MI:SS.MS"Z"') as failed_at
                from part where {group} and removal_reason = 'failure'
                  and removed_hours - installed_hours = {plain_age(read_lives(group))}) failed"""))
            part = max(tied, key=lambda part: (part["failed_at"], -part["id"]))
            part["serial"], part["position"] = (str(part[id]).ljust(100, "\N{WRENCH}") for id in ["machine_id", "id"])
            fetch("PATCH", f"/machines/{part['machine_id']}", {"serial": part["serial"]}, is_shown=False)
            sql(f"update part set position = '{part['position']}' where id = {part['id']}")
            expected |= {int(id): part for id in sql(f"select id from part where {group}").split()}

    rows = call("GET", path)["parts"]
    assert rows != []
    for row in rows:
        assert row["set_by"] == expected[row["id"]], row


def check_longest_list(path):
    """Eight people ask for every running part at once."""
    running = int(sql("select count(*) from part where removed_at is null"))
    with concurrent.futures.ThreadPoolExecutor(8) as pool:
        listed = pool.map(lambda _: fetch("GET", path).count(b'"read_at"'), range(8))
    assert list(listed) == [running] * 8


def check_plan():
    """Every fifth machine gets a self-reading. Until then, each has run for every hour since 2000,
    so an entry's hours are also its time."""
    at = lambda hours: datetime.datetime(2000, 1, 1) + datetime.timedelta(hours=int(hours))
    logs, usage = collections.defaultdict(list), {}
    for row in sql("select machine_id, machine_hours from entry order by at").splitlines():
        machine, hours = map(int, row.split("|"))
        logs[machine].append(hours)
    for machine, log in logs.items():
        now = hours = log[-1]
        if machine % 5 == 1:
            now, hours = now + 3000, hours + machine * 97 % 3000
            sent = {"at": at(now).isoformat() + "Z", "reading": hours}
            fetch("POST", f"/machines/{machine}/self-readings", sent, is_shown=False)
        base = max((entry for entry in log if entry <= now - 365 * 24), default=log[0])
        usage[machine] = now, hours, fractions.Fraction(hours - base, now - base) if now - base >= 30 * 24 else None

    ages = {(variant, condition): plain_age(read_lives(f"variant_id = {variant} and part.condition = '{condition}'"))
            for variant in ["1", "2"] for condition in ["dry", "wet"]}
    until, parts, unplanned, later = "2001-01-01", [], [], 0
    for row in sql("select id, machine_id, variant_id, condition from part where removed_at is null").splitlines():
        id, machine, variant, condition = row.split("|")
        now, hours, pace = usage[int(machine)]
        left = ages[variant, condition] - hours
        if left <= 0:
            parts.append((str(at(now).date()), int(id)))
        elif pace is None:
            unplanned.append(int(id))
        elif (due_on := str(at(now + left / pace).date())) <= until:
            parts.append((due_on, int(id)))
        else:
            later += 1

    plan = call("GET", f"/customers/1/service-plan?until={until}")
    assert [(row["due_on"], row["id"]) for row in plan["parts"]] == sorted(parts)
    assert any(row["self_read"] and not row["is_due"] for row in plan["parts"])
    assert [row["id"] for row in plan["unplanned"]] == sorted(unplanned) != []
    assert plan["later"] == later > 0
    assert plan["totals"] == [{"part_number": "SJ-40", "part_name": "Sealing jaw", "quantity": len(parts)}]


def check_write_beside_stalled_plans():
    """More plans are asked for than the server has connections, and a lock stops them halfway.
    A machine that they've read can still be written to, and they all succeed afterward."""
    customer = call("POST", "/customers", {"name": "Bakery"})["id"]
    machine = call("POST", "/machines", {"serial": "B-1", "customer_id": customer, "condition": "dry"})["id"]
    variant = call("POST", "/part-types/1/variants", {"supplier": "Adler", "revision": "B"})["id"]
    call("POST", f"/machines/{machine}/parts",
         {"at": "2020-01-01T00:00:00Z", "reading": 0, "position": "jaw", "variant_id": variant})

    path = f"/customers/{customer}/service-plan?until=2021-01-01"
    with concurrent.futures.ThreadPoolExecutor(20) as pool, locked("self_reading") as wait_for_reader:
        plans = pool.map(lambda _: json.loads(fetch("GET", path, is_shown=False)), range(20))
        wait_for_reader()
        call("POST", f"/machines/{machine}/readings", {"at": "2020-02-01T00:00:00Z", "reading": 100})

    # Those that had begun don't see the reading, and those that were waiting for their turn do.
    assert {plan["unplanned"][0]["hours"] for plan in plans} == {0, 100}


def call_beside_other_work(method, path, body):
    """Makes a long call, while engineers go on installing parts in other machines."""
    with concurrent.futures.ThreadPoolExecutor() as pool:
        long_call = pool.submit(call, method, path, body)
        for second in range(3600):
            part = {"at": f"2020-01-01T00:{second // 60:02}:{second % 60:02}Z", "reading": 60000,
                    "position": f"new {second}", "variant_id": 1}
            fetch("POST", f"/machines/{2 + second % 4}/parts", part, is_shown=False)
            if concurrent.futures.wait([long_call], timeout=0.1).done:
                break
        return long_call.result()


def check_long_log():
    """A meter replacement at the start of the long log moves every later entry, and its parts."""
    before = read_lives("machine_id = 1 order by part.id")
    replacement = {"at": "2000-01-01T00:30:00Z", "reading": 7, "new_reading": 0}
    call_beside_other_work("POST", "/machines/1/meter-replacements", replacement)
    assert call("GET", "/machines/1")["hours"] == LONG_LOG + 7
    assert read_lives("machine_id = 1 order by part.id") == [(hours + 7, end) for hours, end in before]

    latest = call("POST", "/machines/1/readings", {"at": "2021-01-01T00:00:00Z", "reading": LONG_LOG + 1})
    assert latest["machine_hours"] == LONG_LOG + 8

    # About as many corrections as fit in a request.
    first = sql("select id from entry where machine_id = 1 order by at limit 3500").split()
    corrections = [{"id": int(id), "reading": 0} for id in first[2:20]] + [{"id": int(id)} for id in first[20:]]
    assert call("PATCH", "/machines/1/log", {"entries": corrections})["hours"] == LONG_LOG + 8


def rows_read_to_move_hours(parts, positions):
    """Gives a new machine so many past parts, and counts what the database reads, in all of its
    tables, to move every one of them as a late meter replacement does."""
    machine = call("POST", "/machines", {"serial": f"{parts} in {positions}", "customer_id": 1, "condition": "dry"})["id"]
    at = lambda n: f"timestamptz '2000-01-01Z' + ({n}) * interval '1 hour'"
    sql(f"""
      begin;
      insert into entry (machine_id, at, reading, uncounted_hours, machine_hours, logged_by)
        select {machine}, {at("n")}, n, 0, n, 1 from generate_series(0, {parts}) n;
      update machine set hours = {parts}, read_at = {at(parts)} where id = {machine};
      insert into part (machine_id, position, variant_id, condition, installed_at, installed_hours,
                        removed_at, removed_hours, removal_reason)
        select {machine}, 'P' || n % {positions}, 1, 'dry', {at("n - 1")}, n - 1, {at("n")}, n, 'precaution'
        from generate_series(1, {parts}) n;
      commit;
    """)
    return int(sql(f"""
      begin;
      update entry set machine_hours = machine_hours + 7 where machine_id = {machine};
      update machine set hours = hours + 7 where id = {machine};
      set constraints all immediate;
      select sum(seq_tup_read + coalesce(idx_tup_fetch, 0)) from pg_stat_xact_user_tables;
      rollback;
    """))


def check_long_history():
    """Twice the parts take about twice the work, and not four times, however they're spread."""
    for positions in [1, 10, 1000]:
        small, large = (rows_read_to_move_hours(parts, positions) for parts in [500, 1000])
        assert 0 < large < 2.5 * small, (positions, small, large)


with running_server():
    add_large_fleet()
    check_reports()
    check_set_by("/customers/1/due-parts")
    check_longest_list("/customers/1/due-parts?within_hours=999999")
    check_plan()
    check_set_by("/customers/1/service-plan?until=2001-01-01")
    check_longest_list("/customers/1/service-plan?until=9999-12-31")
    check_long_log()
    check_long_history()
    check_write_beside_stalled_plans()
