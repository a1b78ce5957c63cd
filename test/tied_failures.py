#!/usr/bin/env python3
"""Runs the built server on a fleet in which more failures tie at one age than it reads at a time."""
from drawn_fleet import draw_fleet
from harness import call, running_server, sql, start_afresh

BATCH_SIZE = 100_000  # As in src/fleet.stet.


def add_tied_failures():
    """In each machine one part is still running, and the other 99 failed after an hour."""
    sql("""
      insert into customer (name) values ('Dairy');
      insert into condition (name) values ('dry');
      insert into supplier (name) values ('Adler');
      insert into part_type (number, name) values ('SJ-40', 'Sealing jaw');
      insert into variant (part_type_id, supplier, revision) values (1, 'Adler', 'A');
      alter table part disable trigger user;
    """)
    draw_fleet(
        2100,
        customer_id="1",
        condition="'dry'",
        hours="1000",
        variant_id="1",
        typical_life="case n when 1 then 1e15 else 0 end",
        removal_reason="'failure'",
    )
    sql("alter table part enable trigger user")


def delay_failure(id, seconds):
    """The part fails so much later than the rest, and at the same age."""
    sql(f"""
      insert into entry (machine_id, at, reading, uncounted_hours, machine_hours, logged_by)
        select machine_id, removed_at + interval '{seconds} s', 1, 0, 1, 1 from part where id = {id};
      update part set removed_at = removed_at + interval '{seconds} s' where id = {id};
    """)


def check_named(id):
    for route in ["due-parts", "service-plan?until=2001-01-01"]:
        assert {row["set_by"]["id"] for row in call("GET", f"/customers/1/{route}")["parts"]} == {id}


start_afresh()
add_tied_failures()
ids = [int(id) for id in sql("select id from part where removed_at is not null order by id").split()]
with running_server():
    check_named(ids[0])

    # The latest failure is found at either end of each batch.
    second = ids[BATCH_SIZE - 1] + 1
    third = second + BATCH_SIZE
    for seconds, id in enumerate([second - 1, second, third - 1, third, ids[-1]], start=1):
        delay_failure(id, seconds)
        check_named(id)
