// The calligrapher takes on weddings, and hands each couple their token.
import error
import json { Json }
import sql { Row }
import server/auth
import server/db { Page, Tx }
import server/http { Created, Staff }
import server/owned
import server/row
import server/verbs { Verbs }
import ./access { Identity, Party }

pub fn add_routes(edit router: http.Router<Identity>) {
  router.change("POST /weddings", add_wedding)
  router.read("GET /weddings", list_weddings)
  router.query("GET /weddings/:wedding_id", show_wedding)

  // A token is never stored, so a retry can't be sent the same one. It gets a new one.
  router.change("POST /weddings/:wedding_id/token", replace_token, key: :ignored)
}

type WeddingName = Text where 1 <= it.char_count() <= 200
pub type Fee = Int where 0 <= it <= 1_000_000_000

data NewWedding is Json { name: WeddingName, redo_fee_cents: Fee }
data Added is Json, Row { id: Int }

fn add_wedding(calligrapher: Staff<Identity>, edit tx: Tx, new: NewWedding) -> Created<Added> {
  Created(row.required(tx.execute_one<Added>("""
    insert into {access.all_weddings(calligrapher)} (name, redo_fee_cents)
    values ({new.name}, {new.redo_fee_cents}) returning id
    """)))
}

pub data Wedding is Json, Row { id: Int, name: Text, redo_fee_cents: Fee }

fn list_weddings(calligrapher: Staff<Identity>, paging: owned.Wanted<100>) -> Page<Wedding> {
  db.page<Wedding>(access.all_weddings(calligrapher), "id", paging.page())
}

pub fn show_wedding(party: Party, edit tx: Tx) -> Wedding {
  error.found(tx.find<Wedding>(party.wedding(), party.wedding_id))
}

// The couple's last token stops working.
fn replace_token(calligrapher: Staff<Identity>, edit tx: Tx, wedding_id: Int) -> http.Response {
  token = auth.new_token()
  tx.must_change("""
    update {access.all_weddings(calligrapher)} set token_hash = {token.hash} where id = {wedding_id}
    """)
  http.json_with_token(201, "token", token)
}
