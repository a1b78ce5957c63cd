// The tables, and the rules that the database keeps whichever route writes.
import server/db
import server/idempotency_sql

pub type Migrations {}

// At startup the server runs any of these that it hasn't run before. To change a table, add a step
// at the end, and never edit one that has run.
pub Migrations is db.Schema {
  steps = [
    db.app_id("bd0201ceb4c40c9a"),
    idempotency_sql.create_table,
    db.step(
      "create_customer",
      "create table customer (id bigserial primary key, name text not null)",
    ),
    db.step(
      "create_account",
      """
        create table account (
          id bigserial primary key,
          name text not null,
          role text not null,
          customer_id bigint references customer,
          token_hash bytea unique,
          check ((role = 'customer') = (customer_id is not null)));
        insert into account (name, role) values ('admin', 'admin')
        """,
    ),
  ]
}
