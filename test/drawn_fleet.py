"""Fills the scripts' databases with a drawn fleet, in far less time than the server would take."""
from harness import sql

PARTS_PER_MACHINE = 100


def draw_fleet(machines, *, customer_id, condition, hours, variant_id, typical_life, removal_reason):
    """Adds machines that have run without a stop since 2000, when each got all of its parts. The
    customers and the catalog have to be there already.

    The keyword arguments are SQL. In the first three, `n` is the machine's number, and in the others
    it's the part's number in its machine. It's all one transaction, since a machine's hours have to
    be its latest entry's at each commit."""
    sql(f"""
      begin;
      select setseed(0.5);
      create function pg_temp.at(hours bigint) returns timestamptz language sql
        return timestamptz '2000-01-01Z' + hours * interval '1 hour';
      insert into machine (serial, customer_id, condition, hours, read_at)
        select 'M-' || n, {customer_id}, {condition}, hours, pg_temp.at(hours)
        from (select n, {hours} as hours from generate_series(1, {machines}) n) drawn order by n;

      create temporary table planned as
        select *, case when life <= hours then life end as removed from (
          select machine.*, n, {variant_id} as variant_id,
            1 + (({typical_life}) * sqrt(-ln(1 - random())))::bigint as life
          from machine, generate_series(1, {PARTS_PER_MACHINE}) n) drawn;

      insert into entry (machine_id, at, reading, uncounted_hours, machine_hours, logged_by)
        select id, pg_temp.at(hours), hours, 0, hours, 1 from (
          select id, hours from machine union select id, 0 from machine
          union select id, removed from planned where removed is not null) moments;
      insert into part (machine_id, position, variant_id, condition, installed_at, installed_hours,
                        removed_at, removed_hours, removal_reason)
        select id, 'P' || n, variant_id, condition, pg_temp.at(0), 0, pg_temp.at(removed), removed,
          case when removed is not null then {removal_reason} end
        from planned;
      analyze machine, part_type, variant, entry, part;
      commit;
    """)
