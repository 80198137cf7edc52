// The tables. Every statement in the program is checked against them before it's released.
import server/db
import server/db_rules
import server/idempotency_sql

pub type Migrations {}

// At startup the server runs any of these that it hasn't run before. To change a table, add a step
// at the end, and never edit one that has run.
pub Migrations is db.Schema {
  steps = [
    // Another app has another id, so neither starts on the other's database.
    db.app_id("ab09156a8919f109"),
    idempotency_sql.create_table,
    db.step(
      "create_wedding",
      """
        create table wedding (
          id bigserial primary key,
          name text not null,
          redo_fee_cents bigint not null check (redo_fee_cents >= 0))
        """,
    ),
    db.step("add_token", "alter table wedding add token_hash bytea unique"),
    db.step(
      "create_guest_list",
      """
        alter table wedding
          add style text not null default 'formal',
          add line_width bigint not null default 36,
          add last_id bigint not null default 0;
        create table household (
          wedding_id bigint not null references wedding,
          id bigint not null,
          address text[] not null,
          primary key (wedding_id, id));
        create table guest (
          wedding_id bigint not null references wedding,
          id bigint not null,
          household_id bigint not null,
          title text,
          given_name text not null,
          family_name text,
          suffix text,
          is_child boolean not null,
          primary key (wedding_id, id),
          foreign key (wedding_id, household_id) references household deferrable initially deferred);
        create index guest_by_household on guest (wedding_id, household_id)
        """,
    ),
    db_rules.always(
      "household_has_a_guest",
      "household",
      """
        exists (select 1 from guest
          where guest.wedding_id = household.wedding_id and guest.household_id = household.id)
        """,
    ),
    db.step(
      "create_past_edit",
      """
        create table past_edit (
          wedding_id bigint not null references wedding,
          id bigint not null,
          summary text not null,
          made_at timestamptz not null default now(),
          primary key (wedding_id, id))
        """,
    ),
  ]
}
