#!/usr/bin/env python3
"""Runs the built server on fleets whose parts are spread over a wide catalog. It checks due lists
and plans against a plain calculation, and how long they take."""
import collections
import datetime
import fractions
import functools
import json
import time

from drawn_fleet import draw_fleet
from harness import call, fetch, running_server, sql, start_afresh

UNTIL = "2003-01-01"
DUE_LIST, PLAN = "due-parts", f"service-plan?until={UNTIL}"


def start_with_fleet(machines, types, revisions=2, conditions=8):
    """Customer 1 has up to 2,000 machines, customer 2 up to 200, and the last customer five. Every
    part has a position of its own, so the triggers that check that are left out, which saves most
    of the time."""
    start_afresh()
    sql(f"""
      insert into customer (name) select 'C-' || n from generate_series(1, 600) n;
      insert into condition (name) select 'condition ' || n from generate_series(0, {conditions - 1}) n;
      insert into supplier (name) values ('Adler'), ('Brandt');
      insert into part_type (number, name) select 'T-' || n, 'Part' from generate_series(1, {types}) n;
      insert into variant (part_type_id, supplier, revision)
        select part_type.id, supplier.name, 'R' || n from part_type, supplier, generate_series(1, {revisions}) n;
      alter table part disable trigger user;
    """)
    large = min(2000, machines - 5)
    draw_fleet(
        machines,
        customer_id=f"case when n <= {large} then 1 when n <= 2200 then 2 else 3 + (n - 2201) / 5 end",
        condition=f"'condition ' || n % {conditions}",
        hours="(random() * 30000)::bigint",
        variant_id=f"1 + floor(random() * {types * 2 * revisions})::bigint",
        typical_life="20000",
        removal_reason="'failure'",
    )
    sql("""
      update part set id = id * 10000000 where id % 10000 = 0;  -- Parts are read by ranges of ids.
      analyze part;
      alter table part enable trigger user;
    """)


# ## The plain calculation, under the default policy

def plain_table(lives):
    """Yields each age, whether enough parts reached it, and whether the target is missed there."""
    ended = collections.Counter(hours for hours, _ in lives)
    failed = collections.Counter(hours for hours, has_failed in lives if has_failed)
    at_risk, survival = len(lives), fractions.Fraction(1)
    for hours in sorted(ended):
        survival *= fractions.Fraction(at_risk - failed[hours], at_risk)
        yield hours, at_risk >= 10, survival < fractions.Fraction(9, 10)
        at_risk -= ended[hours]


def plain_verdict(lives):
    """Returns the suggested age, if any, and the last at which the target is known to be met."""
    lasts = 0
    for hours, has_enough, is_missed in plain_table(lives):
        if not has_enough:
            break
        if is_missed:
            return hours, lasts
        lasts = hours
    return None, lasts


def contradict(lives, age):
    return (sum(has_failed and hours < age for hours, has_failed in lives) >= 2
            and any(is_missed and hours < age for hours, _, is_missed in plain_table(lives)))


def running_parts():
    """Yields the id, hours, replacement age and `set_by` of each of customer 1's running parts."""
    groups, failures, running = collections.defaultdict(list), {}, []
    for row in sql("""
      select part.id, customer_id, variant_id, part.condition, coalesce(removed_hours, hours), removal_reason
      from part join machine on machine.id = machine_id order by part.id""").splitlines():
        id, customer, variant, condition, hours, reason = row.split("|")
        for group in [(variant, condition), variant]:
            groups[group].append((int(hours), reason == "failure"))
            if reason == "failure":
                failures.setdefault((group, int(hours)), int(id))  # Those of one age failed at one time.
        if customer == "1" and reason == "":
            running.append((int(id), int(hours), (variant, condition), variant))

    verdict = functools.cache(lambda group: plain_verdict(groups[group]))
    for id, hours, own, wider in running:
        (age, lasts), group = verdict(own), own
        if age is None:
            age, group = verdict(wider)[0], wider
            if age is not None and (age <= lasts or hours < age and contradict(groups[own], age)):
                age = None
        yield id, hours, age, failures.get((group, age))


def check_rows(due_list, plan):
    parts = list(running_parts())
    shown = lambda row: (row["id"], row["hours"], row["replace_at_hours"], row["set_by"]["id"])
    day = lambda hours: str(datetime.date(2000, 1, 1) + datetime.timedelta(days=hours // 24))
    due, planned, unplanned = [], [], []
    for part in parts:
        id, hours, age, _ = part
        if age is None or hours < min(age, 30 * 24):
            unplanned.append(id)
        elif hours >= age:
            due.append((age - hours, part))
            planned.append((day(hours), part))
        elif day(age) <= UNTIL:
            planned.append((day(age), part))

    assert [(row["hours_left"], shown(row)) for row in due_list["parts"]] == sorted(due) != []
    assert due_list["running"] == len(parts)
    assert due_list["without_suggestion"] == sum(age is None for _, _, age, _ in parts)
    assert [(row["due_on"], shown(row)) for row in plan["parts"]] == sorted(planned)
    assert [row["id"] for row in plan["unplanned"]] == unplanned
    assert plan["later"] == len(parts) - len(planned) - len(unplanned)


# ## How long it takes

def timed(route):
    began = time.monotonic()
    reply = fetch("GET", f"/customers/1/{route}", is_shown=False)
    seconds = time.monotonic() - began
    assert seconds < 10, (route, seconds)
    return reply, seconds


def ask_as_small_customer(route):
    customer = int(sql("select max(customer_id) from machine"))
    account = call("POST", "/accounts", {"name": "Greta", "role": "customer", "customer_id": customer})["id"]
    token = call("POST", f"/accounts/{account}/token", {})["token"]
    for _ in range(10):
        fetch("GET", f"/customers/{customer}/{route}", is_shown=False, token=token)


def check_first_replies():
    with running_server():
        check_rows(*(json.loads(timed(route)[0]) for route in [DUE_LIST, PLAN]))


def quick_reply(route, limit):
    """The server has one connection, so each request meets whatever the earlier ones left there.
    It gets three tries, since other work on this machine can slow any one of them."""
    for _ in range(3):
        with running_server(SQL_POOL="1"):
            ask_as_small_customer(route)
            replies, times = zip(*(timed(route) for _ in range(6)))
        assert len(set(replies)) == 1
        if max(times) < limit:
            return json.loads(replies[0])
    raise AssertionError((route, times, limit))


def check_any_catalog():
    """The same number of parts take about as long, in whichever way they're split into groups, and
    whoever has asked before."""
    start_with_fleet(machines=1000, types=1)
    with running_server():
        usual = {route: timed(route)[1] for route in [DUE_LIST, PLAN]}

    for types, revisions, conditions in [(1500, 2, 8), (1, 3000, 8), (10, 2, 1000)]:
        start_with_fleet(1000, types, revisions, conditions)
        check_rows(*(quick_reply(route, 4 * usual[route] + 0.5) for route in [DUE_LIST, PLAN]))


if __name__ == "__main__":
    start_with_fleet(machines=2005, types=5000)
    check_first_replies()
    check_any_catalog()
