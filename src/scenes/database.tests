// The rules that the database keeps, even against a statement that the server would never send.
import error
import sql
import server/db
import server/test_db
import ../main { with_server }
import ./clients { add_wedding }
import ./openings { di_and_cy, jane, john, john_and_jane }

with main

test "the database itself refuses to lose a guest or to change ink" {
  with_server(() => {
    ann = add_wedding()
    _ = ann.invite_and_ink("Di Lee", "Bath")
    bad: sql.Statement = match each(0..4) {
      0 => "delete from envelope"
      1 => "update envelope set guest_ids = guest_ids || guest_ids"
      2 => "delete from guest"
      else => "update lettering set wording = array['Someone else']"
    }

    with db.Pool = db.new_pool(), db.Db = test_db.of_scene() {
      expect db.transaction(tx => tx.execute(bad)) fails error.Error { status: 500, .. }
    }
  })
}

test "the database itself keeps a finished lettering finished, with its charge" {
  with_server(() => {
    ann = add_wedding()
    _ = ann.invite_and_ink("Cy Fox", "York")
    _ = ann.readdress(ann.invite_and_ink("Di Lee", "Bath"), "Hull")
    ann.ink_next()
    bad: sql.Statement = match each(0..3) {
      0 => "delete from lettering where id = 1"
      1 => "update lettering set is_finished = false"
      else => "delete from charge"
    }

    with db.Pool = db.new_pool(), db.Db = test_db.of_scene() {
      expect db.transaction(tx => tx.execute(bad)) fails error.Error { status: 500, .. }
    }
  })
}

test "the database itself keeps a ruined lettering ruined" {
  with_server(() => {
    di_and_cy().ruin(1)
    bad: sql.Statement = "update lettering set is_ruined = false"
    with db.Pool = db.new_pool(), db.Db = test_db.of_scene() {
      expect db.transaction(tx => tx.execute(bad)) fails error.Error { status: 500, .. }
    }
  })
}

test "the database itself refuses to have a guest in two pairs, or twice in one" {
  with_server(() => {
    _ = john_and_jane().pair(john, jane, :shared)
    bad: sql.Statement = match each(0..2) {
      0 => "insert into pair values (1, 3, 2, 'shared')"
      else => "update pair set second_guest_id = first_guest_id"
    }

    with db.Pool = db.new_pool(), db.Db = test_db.of_scene() {
      expect db.transaction(tx => tx.execute(bad)) fails error.Error { status: 500, .. }
    }
  })
}
