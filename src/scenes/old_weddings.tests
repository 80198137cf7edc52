// Weddings as older builds saved them, which this one migrates and opens.
import sql
import ../bill { Bill }
import ../ids { HouseholdId }
import ../main { with_old_database }
import ./clients { Clients, calligrapher, with_token }

with main

// How many migrations each of those builds had.
const before_add_spoilage = 12
const before_add_custody = 14
const before_add_starts = 24

fn old_clients() -> Clients {
  token = calligrapher().post("/weddings/1/token", "").text_at("token")
  Clients { couple: with_token("old", token), path: "/weddings/1" }
}

// ## A wedding from before letterings kept a draft

// The Lees' address was changed (5), and then Bo's name (6). Di was added to Cy's household (7).
// Flo's address was changed (8), and that redo was started. Ed's ink is right.
const old_wedding: Sql = `
  do $$ begin
  insert into wedding (name, redo_fee_cents, last_id, last_lettering_id) values ('Old', 450, 10, 5);
  insert into past_edit (wedding_id, id, summary) select 1, n, 'An edit' from generate_series(1, 8) n;
  insert into household (wedding_id, id, address) values
    (1, 1, '{Hull}'), (1, 4, '{York}'), (1, 6, '{Ely}'), (1, 8, '{Deal}');
  insert into guest (wedding_id, id, household_id, title, given_name, family_name, is_child) values
    (1, 2, 1, 'Dr.', 'Ann', 'Lee', false), (1, 3, 1, 'Mr.', 'Bob', 'Lee', false),
    (1, 5, 4, 'Ms.', 'Cy', 'Fox', false), (1, 10, 4, 'Ms.', 'Di', 'Ray', false),
    (1, 7, 6, 'Mr.', 'Ed', 'Day', false), (1, 9, 8, 'Ms.', 'Flo', 'Orr', false);
  insert into envelope (wedding_id, id, guest_ids, wording, version, parts, changes) values
    (1, 1, '{2,3}', '{Dr. Ann Lee and Mr. Bob Lee,Hull}', 6, '{Dr. Ann Lee,Mr. Bob Lee,Hull}',
      '{"parts": {"Bath": 5, "Hull": 5, "Mr. Bo Lee": 6, "Dr. Ann Lee": 1, "Mr. Bob Lee": 6},
        "layout": 1}'),
    (1, 4, '{5,10}', '{Ms. Cy Fox and Ms. Di Ray,York}', 7, '{Ms. Cy Fox,Ms. Di Ray,York}',
      '{"parts": {"York": 2, "Ms. Cy Fox": 2, "Ms. Di Ray": 7}, "layout": 2}'),
    (1, 6, '{7}', '{Mr. Ed Day,Ely}', 3, '{Mr. Ed Day,Ely}',
      '{"parts": {"Ely": 3, "Mr. Ed Day": 3}, "layout": 3}'),
    (1, 8, '{9}', '{Ms. Flo Orr,Deal}', 8, '{Ms. Flo Orr,Deal}',
      '{"parts": {"Rye": 8, "Deal": 8, "Ms. Flo Orr": 4}, "layout": 4}');
  insert into lettering
      (wedding_id, id, household_id, guest_ids, wording, is_finished, spoiled_by, parts) values
    (1, 1, 1, '{2,3}', '{Dr. Ann Lee and Mr. Bo Lee,Bath}', true, 5, '{Dr. Ann Lee,Mr. Bo Lee,Bath}'),
    (1, 2, 4, '{5}', '{Ms. Cy Fox,York}', true, 7, '{Ms. Cy Fox,York}'),
    (1, 3, 6, '{7}', '{Mr. Ed Day,Ely}', true, null, '{Mr. Ed Day,Ely}'),
    (1, 4, 8, '{9}', '{Ms. Flo Orr,Rye}', true, 8, '{Ms. Flo Orr,Rye}'),
    (1, 5, 8, '{9}', '{Ms. Flo Orr,Deal}', false, null, '{Ms. Flo Orr,Deal}');
  insert into charge (wedding_id, wasted_id, lettering_id, old_wording, caused_by) values
    (1, 4, 5, '{Ms. Flo Orr,Rye}', 8);
  end $$
  `

test "an old wedding keeps its causes, and its later edits are blamed by the rule" {
  with_old_database(before_add_spoilage, [old_wedding], () => {
    ann = old_clients()
    expect ann.causes() == [8, 5, 7]

    _ = ann.send(`{"type":"set_format","style":"full_names","line_width":36}`)
    _ = ann.rename(10, "Ms. Dee Ray")
    corrected = ann.rename(7, "Mr. Eddy Day").int_at("edit_id")
    _ = ann.readdress(HouseholdId(1), "Bath")
    _ = ann.send(`{"type":"set_format","style":"formal","line_width":36}`)
    expect ann.causes() == [8, 6, 7, corrected]
  })
}

test "an old wedding's letterings can be ruined, in use or set aside" {
  with_old_database(before_add_spoilage, [old_wedding], () => {
    ann = old_clients()
    for id in [1, 3, 4] { ann.ruin(id) }
    expect ann.statuses() == [:to_letter, :to_redo, :to_letter, :started]
    expect ann.causes() == [8, 7] and ann.set_aside() == [2]
  })
}

// ## A wedding from before an address was followed line by line

// Cy's street was changed (2), after her envelope was finished.
const wedding_with_whole_address: Sql = `
  do $$
  declare draft jsonb = '{"names": [[2, {"given_name": "Cy", "is_child": false}]],
    "address": ["2 Oak Rd", "York"], "format": {"style": "formal", "line_width": 36}}';
  begin
  insert into wedding (name, redo_fee_cents, last_id, last_lettering_id) values ('Old', 450, 2, 1);
  insert into past_edit (wedding_id, id, summary) select 1, n, 'An edit' from generate_series(1, 2) n;
  insert into household (wedding_id, id, address) values (1, 1, '{3 Oak Rd,York}');
  insert into guest (wedding_id, id, household_id, given_name, is_child) values (1, 2, 1, 'Cy', false);
  insert into envelope (wedding_id, id, guest_ids, wording, version) values
    (1, 1, '{2}', '{Cy,3 Oak Rd,York}', 2);
  insert into lettering
      (wedding_id, id, household_id, guest_ids, wording, is_finished, spoiled_by, inked, spoilage) values
    (1, 1, 1, '{2}', '{Cy,2 Oak Rd,York}', true, 2, draft, jsonb_build_object('right', draft, 'heirs',
      '[[1, {"changes": [["address", {"edit_id": 2}]], "cause": 2}]]'::jsonb));
  end $$
  `

test "a saved change to a whole address is the cause until its lines are put back" {
  with_old_database(before_add_custody, [wedding_with_whole_address], () => {
    ann = old_clients()
    expect ann.causes() == [2]
    _ = ann.readdress(HouseholdId(1), "3 Oak Rd/Hull")
    expect ann.causes() == [2]
    _ = ann.readdress(HouseholdId(1), "2 Oak Rd/Hull")
    expect ann.causes() == [3]
  })
}

// ## A wedding from before a duplicate gave a lettering back

// Cy's inked household joined Di's (3), and that was redone. Then they were typed in again (4). The
// joined household was edited (5) and put back (6), and the duplicate kept its lettering.
const wedding_with_duplicate: Sql = `
  do $$
  declare
    draft jsonb = '{"address": ["York"], "format": {"style": "formal", "line_width": 36}}';
    di jsonb = draft || '{"names": [[2, {"given_name": "Di", "is_child": false}]]}';
    cy jsonb = draft || '{"names": [[4, {"given_name": "Cy", "is_child": false}]]}';
  begin
  insert into wedding (name, redo_fee_cents, last_id, last_lettering_id) values ('Old', 450, 7, 3);
  insert into past_edit (wedding_id, id, summary) select 1, n, 'An edit' from generate_series(1, 6) n;
  insert into household (wedding_id, id, address) values (1, 1, '{York}'), (1, 5, '{York}');
  insert into guest (wedding_id, id, household_id, given_name, is_child) values
    (1, 2, 1, 'Di', false), (1, 4, 1, 'Cy', false), (1, 6, 5, 'Di', false), (1, 7, 5, 'Cy', false);
  insert into envelope (wedding_id, id, guest_ids, wording, version) values
    (1, 1, '{2,4}', '{Cy and Di,York}', 6), (1, 5, '{6,7}', '{Cy and Di,York}', 4);
  insert into lettering
      (wedding_id, id, household_id, guest_ids, wording, is_finished, spoiled_by, inked, spoilage) values
    (1, 1, 1, '{2}', '{Di,York}', true, 3, di, jsonb_build_object('right', di, 'heirs',
      '[[1, {"changes": [[{"coming": 4}, {"edit_id": 3}]], "cause": 3}]]'::jsonb)),
    (1, 2, 3, '{4}', '{Cy,York}', true, 3, cy, jsonb_build_object('right', cy, 'heirs',
      '[[1, {"changes": [[{"coming": 2}, {"edit_id": 3}]], "cause": 3}]]'::jsonb)),
    (1, 3, 5, '{6,7}', '{Cy and Di,York}', true, null,
      jsonb_set(di, '{names}', (di -> 'names') || (cy -> 'names')), null);
  insert into charge (wedding_id, wasted_id, lettering_id, old_wording, caused_by) values
    (1, 1, 3, '{Di,York}', 3);
  end $$
  `

test "a saved wedding keeps its charge, and loses the redo that a duplicate had left pending" {
  with_old_database(before_add_custody, [wedding_with_duplicate], () => {
    ann = old_clients()
    expect ann.envelopes().map(view => view.status) == [:finished, :to_letter]
    ann.ink_next()
    expect ann.bill() is Bill { charged_cents: 450, pending_cents: 0, .. }
    expect ann.causes() == [3]
  })
}

// Di's address was changed (3), and then Cy's household joined hers (4). Both were finished.
const wedding_with_join: Sql = `
  do $$
  declare
    draft jsonb = '{"format": {"style": "formal", "line_width": 36}}';
    di jsonb = draft || '{"names": [[2, {"given_name": "Di", "is_child": false}]], "address": ["Bath"]}';
    cy jsonb = draft || '{"names": [[4, {"given_name": "Cy", "is_child": false}]], "address": ["York"]}';
  begin
  insert into wedding (name, redo_fee_cents, last_id, last_lettering_id) values ('Old', 450, 4, 2);
  insert into past_edit (wedding_id, id, summary) select 1, n, 'An edit' from generate_series(1, 4) n;
  insert into household (wedding_id, id, address) values (1, 1, '{Hull}');
  insert into guest (wedding_id, id, household_id, given_name, is_child) values
    (1, 2, 1, 'Di', false), (1, 4, 1, 'Cy', false);
  insert into envelope (wedding_id, id, guest_ids, wording, version) values
    (1, 1, '{2,4}', '{Cy and Di,Hull}', 4);
  insert into lettering
      (wedding_id, id, household_id, guest_ids, wording, is_finished, spoiled_by, inked, spoilage) values
    (1, 1, 1, '{2}', '{Di,Bath}', true, 3, di, jsonb_build_object('right', di, 'heirs',
      '[[1, {"changes": [["address", {"edit_id": 3}], [{"coming": 4}, {"edit_id": 4}]],
        "cause": 3}]]'::jsonb)),
    (1, 2, 3, '{4}', '{Cy,York}', true, 4, cy, jsonb_build_object('right', cy, 'heirs',
      '[[1, {"changes": [["address", {"edit_id": 4}], [{"coming": 2}, {"edit_id": 4}]],
        "cause": 4}]]'::jsonb));
  end $$
  `

// A build in between took Cy's lettering for the joined household's, and saved that.
const saved_guess: Sql = `
  update lettering set custody = '{"holders":
    [{"household_id": 1, "guest_ids": [4], "envelopes_alike": 1, "last_lettering_id": 2}]}'
  where id = 2
  `

test "ruining one lettering of a saved join leaves the redo for the other" {
  inserts: List<Sql> = each([wedding_with_join], [wedding_with_join, saved_guess])
  migrations = if inserts.size == 1 { before_add_custody } else { before_add_starts }
  with_old_database(migrations, inserts, () => {
    ann = old_clients()
    expect ann.totals() == (0, 450)
    ann.ruin(2)
    expect ann.statuses() == [:to_redo] and ann.totals() == (0, 450) and ann.causes() == [3]
    ann.ink_next()
    expect ann.totals() == (450, 0)
  })
}

// ## A wedding from before a waiver listed its starts

// Cy joined Di (3), which was redone as lettering 3. Their address was changed (4), that redo was
// started as lettering 4, and then 3 was ruined.
const wedding_with_ruin: Sql = `
  do $$
  declare
    draft jsonb = '{"address": ["York"], "format": {"style": "formal", "line_width": 36}}';
    di jsonb = draft || '{"names": [[2, {"given_name": "Di", "is_child": false}]]}';
    cy jsonb = draft || '{"names": [[4, {"given_name": "Cy", "is_child": false}]]}';
    joined jsonb = jsonb_set(di, '{names}', (di -> 'names') || (cy -> 'names'));
  begin
  insert into wedding (name, redo_fee_cents, last_id, last_lettering_id) values ('Old', 450, 4, 4);
  insert into past_edit (wedding_id, id, summary) select 1, n, 'An edit' from generate_series(1, 4) n;
  insert into household (wedding_id, id, address) values (1, 1, '{Hull}');
  insert into guest (wedding_id, id, household_id, given_name, is_child) values
    (1, 2, 1, 'Di', false), (1, 4, 1, 'Cy', false);
  insert into envelope (wedding_id, id, guest_ids, wording, version) values
    (1, 1, '{2,4}', '{Cy and Di,Hull}', 4);
  insert into lettering (wedding_id, id, household_id, guest_ids, wording, is_finished, is_ruined,
      spoiled_by, inked, spoilage) values
    (1, 1, 1, '{2}', '{Di,York}', true, false, 3, di, jsonb_build_object('right', di, 'heirs',
      '[[1, {"changes": [[{"coming": 4}, {"edit_id": 3}]], "cause": 3}]]'::jsonb)),
    (1, 2, 3, '{4}', '{Cy,York}', true, false, 3, cy, jsonb_build_object('right', cy, 'heirs',
      '[[1, {"changes": [[{"coming": 2}, {"edit_id": 3}]], "cause": 3}]]'::jsonb)),
    (1, 3, 1, '{2,4}', '{Cy and Di,York}', true, true, 4, joined, null),
    (1, 4, 1, '{2,4}', '{Cy and Di,Hull}', false, false, null, joined || '{"address": ["Hull"]}', null);
  insert into charge (wedding_id, wasted_id, lettering_id, old_wording, caused_by) values
    (1, 1, 3, '{Di,York}', 3), (1, 3, 4, '{Cy and Di,York}', 4);
  end $$
  `

// With this, 3 was ruined before 4 was started.
const used_waiver: Sql = `
  do $$ begin
  delete from charge where lettering_id = 4;
  insert into waiver values (1, 3, 1, '{2,4}', false, '{1,2}', '[]', 4);
  end $$
  `

test "a saved ruin is free once the start in its place is withdrawn, and not before" {
  inserts: List<Sql> = each([wedding_with_ruin], [wedding_with_ruin, used_waiver])
  with_old_database(before_add_starts, inserts, () => {
    ann = old_clients()
    _ = ann.readdress(HouseholdId(1), "York")
    expect ann.statuses() == [:to_redo]
    ann.withdraw(4)
    expect ann.statuses() == [:to_letter] and ann.totals() == (450, 0)
    _ = ann.readdress(HouseholdId(1), "Ely")
    expect ann.statuses() == [:to_letter]
  })
}
