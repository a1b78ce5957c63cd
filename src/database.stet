// The tables, and the rules that the database keeps whichever route writes.
import server/db
import server/idempotency_sql

pub type Migrations {}

// At startup the server runs any of these that it hasn't run before. To change a table, add a step
// at the end, and never edit one that has run.
pub Migrations is db.Schema {
  steps = [
    db.app_id("bd0201ceb4c40c9a"),
    idempotency_sql.create_table,
    db.step(
      "create_customer",
      "create table customer (id bigserial primary key, name text not null)",
    ),
  ]
}
