// Loads a wedding whole, and saves the rows that a change to it touched. The rules themselves work
// on plain values, in the modules that this one imports.
import error
import sql { Row }
import server/db { Tx }
import ./access { Party }
import ./guest_list { Guest, GuestList }
import ./ids { GuestId, HouseholdId }
import ./wording { Address, Format, LineWidth, Style }

data ListRow is Row { id: Int, style: Style, line_width: LineWidth, last_id: Int }
data HouseholdRow is Row { id: HouseholdId, address: Address }
data GuestRow is Row { id: GuestId, guest: Guest }

pub fn load_list(edit tx: Tx, party: Party) -> GuestList {
  row = error.found(tx.find<ListRow>(party.wedding(), party.wedding_id))
  households = tx.all<HouseholdRow>("select * from {party.households()} order by id")
  guests = tx.all<GuestRow>("select * from {party.guests()} order by id")
  GuestList.restore(
    Format { style: row.style, line_width: row.line_width },
    Map.of(households, it => (it.id, copy it.address)),
    Map.of(guests, it => (it.id, copy it.guest)),
    row.last_id,
  )
}

// Every change to a wedding goes through here. It locks the wedding's row before it reads the rest,
// so that changes take turns, even on several copies of the server.
pub fn change<T: Owned>(
  edit tx: Tx,
  party: Party,
  make: fn(edit Tx, edit GuestList) -> T fails error.Error,
) -> T {
  _ = error.found(tx.find_for_update<ListRow>(party.wedding(), party.wedding_id))
  before = load_list(edit tx, party)
  var after = copy before
  outcome = make(edit tx, edit after)
  save_list(edit tx, party, before, after)
  outcome
}

fn save_list(edit tx: Tx, party: Party, before: GuestList, after: GuestList) {
  tx.save(party.wedding(), list_row(party, before), list_row(party, after))
  save_rows(
    edit tx,
    party.households(),
    before.addresses,
    after.addresses,
    (id, address) => HouseholdRow { id, address },
  )
  save_rows(edit tx, party.guests(), before.guests, after.guests, (id, guest) => GuestRow {
    id,
    guest,
  })
}

fn list_row(party: Party, list: GuestList) -> ListRow {
  ListRow {
    id: party.wedding_id,
    style: list.format.style,
    line_width: list.format.line_width,
    last_id: list.last_id,
  }
}

// Foreign keys are checked at the commit, so the tables can be saved in any order.
fn save_rows<T: sql.Named, K: Key, V: Equal, R: Row>(
  edit tx: Tx,
  table: sql.Writable<T>,
  before: Map<K, V>,
  after: Map<K, V>,
  to_row: fn(K, V) -> R,
) {
  for key, was in before {
    if not after.has(key) { tx.delete(table, to_row(key, was)) }
  }

  for key, value in after {
    match before.get(key) {
      none => tx.insert(table, to_row(key, value))
      some(was) => if was != value { tx.save(table, to_row(key, was), to_row(key, value)) }
    }
  }
}
