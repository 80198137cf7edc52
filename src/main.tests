// Scenes that take in the whole server. Those about one subject are in src/scenes.
import server/access_test { Customer }
import server/request_search
import server/test_db
import ./edits { Edit }
import ./guest_list { GuestList }
import ./ids { HouseholdId }
import ./progress
import ./redos
import ./samples { phrase_of }
import ./studio { Studio }
import ./wording { Format }
import ./scenes/clients { add_wedding, calligrapher, decoded }
import ./scenes/openings { each_kind_of_edit }

with main

// The proofs take a wedding as it's loaded, so this checks that it's loaded as it was saved.
test "the server agrees with a wedding that's never saved, after each kind of edit" {
  with_server(() => {
    ann = add_wedding()
    _ = ann.invite(["Di Lee"], "Bath")
    var it = Studio { list: GuestList(Format { style: :formal, line_width: 36 }) }
    it.invite(["Di Lee"], "Bath")

    for change in each_kind_of_edit {
      if ann.queue().items.first_where(view => view.lettering_id is none) is some(view) {
        expect ann.start(view).int_at("lettering_id")
          == Int(it.desk.start(it.list, view.household_id, view.version))
      }

      expect ann.send(change).status() == 201
      it.edit_list(list => { _ = decoded<Edit>(change).apply(edit list) })
      expect ann.queue() == progress.queue(it.desk, it.list.format.line_width)
      expect ann.causes().sorted()
        == (
          it.desk.charges.map((_, charge) => Int(charge.caused_by))
            + redos.pending(it.desk).map((_, redo) => Int(redo.caused_by))
        ).sorted()
    }
  })
}

fn set_up_couple(name: Str) -> Customer {
  clients = add_wedding(name)
  id = clients.invite_and_ink("{name} Lee", "{name} Street")
  _ = clients.readdress(id, "{name} Road")
  _ = clients.start(clients.queue().items[0])
  _ = clients.readdress(id, "{name} Lane")

  (home, guests) = clients.invite(["{name} Fox", "Al Fox", "Bo Fox"], "{name} Hill")
  divided = clients.make(:divide_household(edits.DivideHousehold {
    household_id: home,
    guest_ids: [guests[0]],
  }))

  other = HouseholdId(divided.int_at("household_id"))
  _ = clients.make(:move_guest(edits.MoveGuest { guest_id: guests[1], into_household_id: other }))
  _ = clients.join(other, home)
  _ = clients.pair(guests[0], guests[1], :shared)
  _ = clients.unpair(guests[0])
  _ = clients.pair(guests[1], guests[2], :separate)
  _ = clients.make(:set_family_name(edits.SetFamilyName {
    household_id: home,
    family_name: phrase_of("{name} Fox"),
  }))

  ruined = clients.start(clients.queue().items[1]).int_at("lettering_id")
  clients.finish(ruined)
  clients.ruin(ruined)

  _ = clients.get("edits?after={clients.get("edits?limit=1").text_at("next")}")
  Customer {
    people: [clients.couple],
    staff: [calligrapher()],
    staff_only: [
      "GET POST /weddings", "/weddings/:wedding_id/token", "/weddings/:wedding_id/queue",
      "/weddings/:wedding_id/letterings/*",
    ],
    never_changes: [
      ([clients.couple], "select * from charge"),
      (
        [clients.couple],
        "select wedding_id, id, wording, is_finished, is_ruined from lettering order by 1, 2",
      ),
    ],
  }
}

// This finds each route by itself, including any that's added later. It also makes up an edit of
// each kind, and notes that it can't where two ids have to agree: a move, a join or a divide. It
// copies those from the set-up instead, and scenes/access.tests sends every kind.
test "each route keeps couples apart" {
  set_time_limit(5m)
  access_test.run(with_server, set_up_couple, read_rows: test_db.rows)
}

test "no request panics or breaks one of the database's rules" (seed: request_search.Seed) {
  set_time_limit(5m)
  request_search.run(with_server, seed, set_up_couple, requests: 250)
}
