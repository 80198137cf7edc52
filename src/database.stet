// The tables. Every statement in the program is checked against them before it's released.
import server/db
import server/idempotency_sql

pub type Migrations {}

// At startup the server runs any of these that it hasn't run before. To change a table, add a step
// at the end, and never edit one that has run.
pub Migrations is db.Schema {
  steps = [
    // Another app has another id, so neither starts on the other's database.
    db.app_id("ab09156a8919f109"),
    idempotency_sql.create_table,
    db.step(
      "create_wedding",
      """
        create table wedding (
          id bigserial primary key,
          name text not null,
          redo_fee_cents bigint not null check (redo_fee_cents >= 0))
        """,
    ),
    db.step("add_token", "alter table wedding add token_hash bytea unique"),
  ]
}
