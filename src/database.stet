// The tables. Every statement in the program is checked against them before it's released.
import server/db
import server/db_rules
import server/idempotency_sql

pub type Migrations {}

// At startup the server runs any of these that it hasn't run before. To change a table, add a step
// at the end, and never edit one that has run.
pub Migrations is db.Schema {
  steps = [
    // Another app has another id, so neither starts on the other's database.
    db.app_id("ab09156a8919f109"),
    idempotency_sql.create_table,
    db.step(
      "create_wedding",
      """
        create table wedding (
          id bigserial primary key,
          name text not null,
          redo_fee_cents bigint not null check (redo_fee_cents >= 0))
        """,
    ),
    db.step("add_token", "alter table wedding add token_hash bytea unique"),
    db.step(
      "create_guest_list",
      """
        alter table wedding
          add style text not null default 'formal',
          add line_width bigint not null default 36,
          add last_id bigint not null default 0;
        create table household (
          wedding_id bigint not null references wedding,
          id bigint not null,
          address text[] not null,
          primary key (wedding_id, id));
        create table guest (
          wedding_id bigint not null references wedding,
          id bigint not null,
          household_id bigint not null,
          title text,
          given_name text not null,
          family_name text,
          suffix text,
          is_child boolean not null,
          primary key (wedding_id, id),
          foreign key (wedding_id, household_id) references household deferrable initially deferred);
        create index guest_by_household on guest (wedding_id, household_id)
        """,
    ),
    db_rules.always(
      "household_has_a_guest",
      "household",
      """
        exists (select 1 from guest
          where guest.wedding_id = household.wedding_id and guest.household_id = household.id)
        """,
    ),
    db.step(
      "create_past_edit",
      """
        create table past_edit (
          wedding_id bigint not null references wedding,
          id bigint not null,
          summary text not null,
          made_at timestamptz not null default now(),
          primary key (wedding_id, id))
        """,
    ),
    db.step(
      "create_desk",
      """
        alter table wedding add last_lettering_id bigint not null default 0;
        create table envelope (
          wedding_id bigint not null references wedding,
          id bigint not null,
          guest_ids bigint[] not null,
          wording text[] not null,
          version bigint not null,
          primary key (wedding_id, id),
          foreign key (wedding_id, id) references household deferrable initially deferred,
          foreign key (wedding_id, version) references past_edit deferrable initially deferred);
        create table lettering (
          wedding_id bigint not null references wedding,
          id bigint not null,
          household_id bigint not null,
          guest_ids bigint[] not null,
          wording text[] not null,
          is_finished boolean not null,
          spoiled_by bigint,
          primary key (wedding_id, id),
          foreign key (wedding_id, spoiled_by) references past_edit deferrable initially deferred)
        """,
    ),
    db_rules.always(
      "household_is_on_its_envelope",
      "household",
      """
        (select envelope.guest_ids from envelope
          where envelope.wedding_id = household.wedding_id and envelope.id = household.id)
        = (select array_agg(guest.id order by guest.id) from guest
          where guest.wedding_id = household.wedding_id and guest.household_id = household.id)
        """,
    ),
    db_rules.on_update("ink_is_permanent", "lettering", "new.wording = old.wording"),
    db.step(
      "add_parts",
      """
        alter table envelope add parts text[] not null, add changes jsonb not null;
        alter table lettering add parts text[] not null
        """,
    ),
    db.step(
      "create_charge",
      """
        create table charge (
          wedding_id bigint not null references wedding,
          wasted_id bigint not null,
          lettering_id bigint not null,
          old_wording text[] not null,
          caused_by bigint not null,
          primary key (wedding_id, wasted_id),
          unique (wedding_id, lettering_id),
          foreign key (wedding_id, wasted_id) references lettering deferrable initially deferred,
          foreign key (wedding_id, lettering_id) references lettering deferrable initially deferred,
          foreign key (wedding_id, caused_by) references past_edit)
        """,
    ),
    // An older build would edit a list and leave each `spoilage` out of date.
    db.step("add_spoilage", "alter table lettering add inked jsonb, add spoilage jsonb")
      .block_rollback(),
    // What's left in these two columns is only read by src/old_weddings.stet.
    db.step(
      "retire_parts",
      """
        alter table envelope drop parts, alter changes drop not null;
        alter table lettering alter parts drop not null
        """,
    ),
    // An older build would leave this out of date, and can't read a change to a line of an address.
    db.step("add_custody", "alter table lettering add custody jsonb").block_rollback(),
    db_rules.on_delete("finished_ink_is_kept", "lettering", "not old.is_finished"),
    db_rules.on_update(
      "finished_ink_stays_finished",
      "lettering",
      "new.is_finished or not old.is_finished",
    ),
    db_rules.on_delete(
      "finished_redo_stays_charged",
      "charge",
      """
        not exists (select 1 from lettering
          where lettering.wedding_id = old.wedding_id and lettering.id = old.lettering_id
            and lettering.is_finished)
        """,
    ),
    // An older build would compose a family's envelope from its guests' names.
    db.step("add_family_name", "alter table household add family_name text").block_rollback(),
    // It would leave out the pairs too.
    db.step(
      "create_pair",
      """
        create table pair (
          wedding_id bigint not null references wedding,
          first_guest_id bigint not null,
          second_guest_id bigint not null,
          form text not null,
          primary key (wedding_id, first_guest_id),
          unique (wedding_id, second_guest_id),
          foreign key (wedding_id, first_guest_id) references guest deferrable initially deferred,
          foreign key (wedding_id, second_guest_id) references guest deferrable initially deferred)
        """,
    ).block_rollback(),
    db_rules.always(
      "guest_is_in_one_pair",
      "pair",
      """
        not exists (select 1 from pair other
          where other.wedding_id = pair.wedding_id and other.first_guest_id = pair.second_guest_id)
        """,
    ),
    // An older build would put a ruined lettering back in use.
    db.step(
      "add_is_ruined",
      """
        alter table lettering
          add is_ruined boolean not null default false,
          add constraint ruined_ink_was_finished check (is_finished or not is_ruined)
        """,
    ).block_rollback(),
    db_rules.on_update(
      "ruined_ink_stays_ruined",
      "lettering",
      "new.is_ruined or not old.is_ruined",
    ),
    db.step(
      "create_waiver",
      """
        create table waiver (
          wedding_id bigint not null references wedding,
          ruined_id bigint not null,
          household_id bigint not null,
          guest_ids bigint[] not null,
          is_behind boolean not null,
          spares bigint[] not null,
          reused_from jsonb not null,
          used_by bigint,
          primary key (wedding_id, ruined_id, household_id),
          foreign key (wedding_id, ruined_id) references lettering,
          foreign key (wedding_id, used_by) references lettering deferrable initially deferred);
        create index waiver_by_use on waiver (wedding_id, used_by)
        """,
    ),
    // An older build would read `used_by`.
    db.step(
      "add_starts",
      """
        alter table waiver add starts jsonb not null default '[[]]';
        update waiver set starts = to_jsonb(array[[used_by]]) where used_by is not null
        """,
    ).block_rollback(),
    db.step("retire_used_by", "alter table waiver drop used_by"),
    // An older build left no waiver for a spare that was ruined after another start for its guests.
    db.step(
      "fill_waivers",
      """
        insert into waiver
          (wedding_id, ruined_id, household_id, guest_ids, is_behind, spares, reused_from, starts)
        select wedding_id, id, household_id, guest_ids, false,
          array(select id from lettering
            where wedding_id = ruined.wedding_id and not is_ruined and spoiled_by < ruined.spoiled_by
              and (household_id = ruined.household_id or guest_ids && ruined.guest_ids)),
          '[]',
          jsonb_build_array(array(select id from lettering
            where wedding_id = ruined.wedding_id and id > ruined.id
              and (spoiled_by is null or spoiled_by > ruined.spoiled_by)
              and exists (select 1 from jsonb_array_elements(inked -> 'names') named
                where (named ->> 0)::bigint = any (ruined.guest_ids))))
          || to_jsonb(array(select jsonb_build_array(lettering_id) from charge
            where wedding_id = ruined.wedding_id and wasted_id = ruined.id
              and caused_by >= ruined.spoiled_by))
        from lettering ruined
        where is_ruined and not exists (select 1 from waiver
          where wedding_id = ruined.wedding_id and ruined_id = ruined.id
            and household_id = ruined.household_id)
        """,
    ),
  ]
}
