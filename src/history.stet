// Every edit that a couple has made, in order.
import error
import json { Json }
import sql { Row }
import server/db { Page, Tx }
import server/owned
import server/row
import ./access { Couple, Party }
import ./ids { EditId }
import ./weddings

// A quota, to bound what one couple can store.
const max_edits = 50_000

pub data PastEdit is Json, Row { id: EditId, summary: Text, made_at: Moment }

// Call this inside the wedding's lock, so that edits are numbered in the order that they're made.
pub fn record(edit tx: Tx, couple: Couple, summary: Str) -> EditId {
  past = couple.party.past_edits()
  last = row.required(tx.one<Int>("select coalesce(max(id), 0) from {past}"))
  if last >= max_edits {
    fail error.conflict("A list can be edited 50,000 times.", "history_full")
  }

  id = EditId(last + 1)
  tx.execute("insert into {couple.new_edits()} (id, summary) values ({id}, {summary})")
  id
}

pub fn show(party: Party, edit tx: Tx, paging: owned.Wanted<100>) -> Page<PastEdit> {
  _ = weddings.show_wedding(party, edit tx)
  tx.page<PastEdit>(party.past_edits(), "id", paging.page())
}

pub fn find_all(edit tx: Tx, party: Party, ids: [EditId]) -> Map<EditId, PastEdit> {
  claim if succeeds {
    every id, it in result { it.id == id }
  }

  found = tx.all<PastEdit>("select * from {party.past_edits()} where id = any({ids})")
  Map.of(found, it => (it.id, copy it))
}
