// The tables, and the rules that the database keeps whichever route writes.
import server/db
import server/idempotency_sql

pub type Migrations {}

// At startup the server runs any of these that it hasn't run before. To change a table, add a step
// at the end, and never edit one that has run.
pub Migrations is db.Schema {
  steps = [
    db.app_id("bd0201ceb4c40c9a"),
    idempotency_sql.create_table,
    db.step(
      "create_customer",
      "create table customer (id bigserial primary key, name text not null)",
    ),
    db.step(
      "create_account",
      """
        create table account (
          id bigserial primary key,
          name text not null,
          role text not null,
          customer_id bigint references customer,
          token_hash bytea unique,
          check ((role = 'customer') = (customer_id is not null)));
        insert into account (name, role) values ('admin', 'admin')
        """,
    ),
    db.step(
      "create_catalog",
      """
        create table supplier (id bigserial primary key, name text not null unique);
        create unique index supplier_once on supplier (lower(name));
        create table condition (id bigserial primary key, name text not null unique);
        create unique index condition_once on condition (lower(name));
        create table part_type (id bigserial primary key, number text not null, name text not null);
        create unique index part_type_once on part_type (lower(number));
        create table variant (
          id bigserial primary key,
          part_type_id bigint not null references part_type,
          supplier text not null references supplier (name),
          revision text not null);
        create unique index variant_once on variant (part_type_id, supplier, lower(revision))
        """,
    ),
    db.step(
      "create_machine",
      """
        create table machine (
          id bigserial primary key,
          serial text not null,
          customer_id bigint not null references customer,
          condition text not null references condition (name));
        create unique index machine_once on machine (lower(serial));
        create index machine_by_customer on machine (customer_id, id)
        """,
    ),
    db.step(
      "create_entry",
      """
        create table entry (
          id bigserial primary key,
          machine_id bigint not null references machine,
          at timestamptz not null,
          reading bigint not null,
          new_reading bigint,
          uncounted_hours bigint not null,
          machine_hours bigint not null,
          logged_by bigint not null references account,
          constraint one_entry_at_a_time unique (machine_id, at));
        alter table machine add column hours bigint, add column read_at timestamptz
        """,
    ),
  ]
}
