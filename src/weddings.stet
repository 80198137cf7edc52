// The calligrapher takes on weddings.
import json { Json }
import sql { Row }
import server/db { Tx }
import server/http { Created, Staff }
import server/row
import server/verbs { Verbs }
import ./access

pub fn add_routes(edit router: http.Router<Text>) { router.change("POST /weddings", add_wedding) }

type WeddingName = Text where 1 <= it.char_count() <= 200
pub type Fee = Int where 0 <= it <= 1_000_000_000

data NewWedding is Json { name: WeddingName, redo_fee_cents: Fee }
data Added is Json, Row { id: Int }

fn add_wedding(calligrapher: Staff<Text>, edit tx: Tx, new: NewWedding) -> Created<Added> {
  Created(row.required(tx.execute_one<Added>("""
    insert into {access.all_weddings(calligrapher)} (name, redo_fee_cents)
    values ({new.name}, {new.redo_fee_cents}) returning id
    """)))
}
