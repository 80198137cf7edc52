// Loads a wedding whole, and saves the rows that a change to it touched. The rules themselves work
// on plain values, in the modules that this one imports.
import error
import json
import sql { Row }
import server/db { Tx }
import ./access { Party }
import ./desk { Charge, Desk }
import ./envelopes { Envelope }
import ./guest_list { Guest, GuestList }
import ./ids { GuestId, HouseholdId, LetteringId }
import ./lettering_rows { LetteringRow }
import ./old_weddings { Changes, Records }
import ./pairs { Pair }
import ./phrase { Phrase }
import ./waivers { Waiver, WaiverId }
import ./wording { Address, Format, LineWidth, Style }

// One wedding's addressing.
pub data Job { list: GuestList, desk: Desk }

data JobRow is Row {
  id: Int,
  style: Style,
  line_width: LineWidth,
  last_id: Int,
  last_lettering_id: Int,
}

data HouseholdRow is Row { id: HouseholdId, address: Address, family_name: Phrase? }
data GuestRow is Row { id: GuestId, guest: Guest }
data EnvelopeRow is Row { id: HouseholdId, envelope: Envelope }
data ChargeRow { wasted_id: LetteringId, charge: Charge }
ChargeRow is Row { keyed_by = ["wasted_id"] }
data WaiverRow { id: WaiverId, waiver: Waiver }
WaiverRow is Row { keyed_by = ["ruined_id", "household_id"] }

data OldLetteringRow is Row { id: LetteringId, parts: List<Text>? }
data OldEnvelopeRow is Row { id: HouseholdId, changes: json.AsText<Changes>? }

// `old_rows` has the letterings as their table does, if they were saved without their drafts.
data Loaded { job: Job, old_rows: List<LetteringRow> }

pub fn load(edit tx: Tx, party: Party) -> Job { with_custody(load_as_saved(edit tx, party).job) }

// This is apart from `load_as_saved`, so that a change saves what it adds.
fn with_custody(take job: Job) -> Job {
  claim identical(result.list, old job.list)
    and identical(result.desk.envelopes, old job.desk.envelopes)
    and result.desk.has_same_ink(old job.desk)

  old_weddings.recover_custody(edit job.desk, job.list)
  job
}

fn old_records(edit tx: Tx, party: Party) -> Records {
  letterings = tx.all<OldLetteringRow>("select id, parts from {party.letterings()}")
  envelopes = tx.all<OldEnvelopeRow>("select id, changes from {party.envelopes()}")
  Records {
    parts: Map.of(
      letterings,
      it => (it.id, copy (it.parts else panic("an old lettering has parts"))),
    ),
    changes: Map.of(
      envelopes,
      it => (it.id, copy (it.changes?.value else panic("an old envelope has changes"))),
    ),
  }
}

fn load_as_saved(edit tx: Tx, party: Party) -> Loaded {
  row = error.found(tx.find<JobRow>(party.wedding(), party.wedding_id))
  list = load_list(edit tx, party, row)
  envelopes = tx.all<EnvelopeRow>("select * from {party.envelopes()} order by id")
  var letterings = tx.all<LetteringRow>("select * from {party.letterings()} order by id")
  charges = tx.all<ChargeRow>("select * from {party.charges()}")
  waivers = tx.all<WaiverRow>("select * from {party.waivers()}")

  var old_rows = List<LetteringRow>()
  if letterings.any(it => it.inked is none) {
    old_rows = copy letterings
    old_weddings.recover_drafts(edit letterings, list, old_records(edit tx, party))
  }

  desk = Desk {
    envelopes: Map.of(envelopes, it => (it.id, copy it.envelope)),
    letterings: Map.of(letterings, it => (it.id, it.lettering())),
    charges: Map.of(charges, it => (it.wasted_id, copy it.charge)),
    waivers: Map.of(waivers, it => (it.id, copy it.waiver)),
    last_lettering_id: row.last_lettering_id,
  }

  Loaded { job: Job { list, desk }, old_rows }
}

fn load_list(edit tx: Tx, party: Party, row: JobRow) -> GuestList {
  households = tx.all<HouseholdRow>("select * from {party.households()} order by id")
  guests = tx.all<GuestRow>("select * from {party.guests()} order by id")
  pair_rows = tx.all<Pair>("select * from {party.pairs()} order by first_guest_id")
  GuestList.restore(
    Format { style: row.style, line_width: row.line_width },
    Map.of(households, it => (it.id, copy it.address)),
    Map.of_pairs(households.filter_map(it => (it.id, copy (try it.family_name)))),
    Map.of(guests, it => (it.id, copy it.guest)),
    pairs.by_guest(pair_rows),
    row.last_id,
  )
}

// Every change to a job goes through here. It locks the wedding's row before it reads the rest, so
// that changes take turns, even on several copies of the server.
pub fn change<T: Owned>(
  edit tx: Tx,
  party: Party,
  make: fn(edit Tx, edit Job) -> T fails error.Error,
) -> T {
  _ = error.found(tx.find_for_update<JobRow>(party.wedding(), party.wedding_id))
  Loaded { job: before, old_rows } = load_as_saved(edit tx, party)
  var after = with_custody(before)
  outcome = make(edit tx, edit after)
  save(edit tx, party, before, after, old_rows)
  outcome
}

// These are proved of every route that changes a job, including any that's added later.
fn save(edit tx: Tx, party: Party, before: Job, after: Job, old_rows: [LetteringRow]) {
  // A change leaves the envelopes current, or else leaves both them and the list alone.
  proved require envelopes.are_current(after.desk.envelopes, after.list)
    or (identical(after.list, before.list)
      and identical(after.desk.envelopes, before.desk.envelopes))

  // A charge stays as it is, with its cause, until its redo is withdrawn.
  proved require every id, charge in before.desk.charges {
    after.desk.charges.get(id) == charge or not after.desk.letterings.has(charge.lettering_id)
  }

  // A finished lettering stays on record as finished, and so keeps its charge.
  proved require every id, lettering in before.desk.letterings {
    if lettering.is_finished { after.desk.letterings.get(id)?.is_finished == true }
  }

  // A ruin can't be undone.
  proved require every id, lettering in before.desk.letterings {
    if lettering.is_finished and lettering.is_ruined() {
      after.desk.letterings.get(id)?.is_ruined() == true
    }
  }

  // Only the couple changes their list, and only the calligrapher says what's inked and charged.
  proved require party.role == :couple or identical(after.list, before.list)
  proved require party.role == :calligrapher or after.desk.has_same_ink(before.desk)

  tx.save(party.wedding(), job_row(party, before), job_row(party, after))
  save_list(edit tx, party, before.list, after.list)
  save_desk(edit tx, party, before.desk, after.desk, old_rows)
}

fn job_row(party: Party, job: Job) -> JobRow {
  JobRow {
    id: party.wedding_id,
    style: job.list.format.style,
    line_width: job.list.format.line_width,
    last_id: job.list.last_id,
    last_lettering_id: job.desk.last_lettering_id,
  }
}

fn save_list(edit tx: Tx, party: Party, before: GuestList, after: GuestList) {
  save_rows(
    edit tx,
    party.households(),
    household_rows(before),
    household_rows(after),
    (_, row) => copy row,
  )

  save_rows(edit tx, party.guests(), before.guests, after.guests, (id, guest) => {
    GuestRow { id, guest }
  })

  save_rows(edit tx, party.pairs(), before.pairs_by_first(), after.pairs_by_first(), (_, it) => it)
}

fn household_rows(list: GuestList) -> Map<HouseholdId, HouseholdRow> {
  Map.of_pairs(list.addresses.map((id, address) => {
    (id, HouseholdRow { id, address, family_name: list.family_names.get(id) })
  }))
}

fn save_desk(edit tx: Tx, party: Party, before: Desk, after: Desk, old_rows: [LetteringRow]) {
  save_rows(edit tx, party.envelopes(), before.envelopes, after.envelopes, (id, envelope) => {
    EnvelopeRow { id, envelope }
  })

  if old_rows.is_empty() {
    save_rows(edit tx, party.letterings(), before.letterings, after.letterings, (id, lettering) => {
      LetteringRow(id, lettering)
    })
  } else {
    // `before` has drafts that the table doesn't have yet.
    saved = Map.of(old_rows, row => (row.id, copy row))
    wanted = Map.of(after.letterings.keys(), id => (id, LetteringRow(id, after.letterings[id])))
    save_rows(edit tx, party.letterings(), saved, wanted, (_, row) => copy row)
  }

  save_rows(edit tx, party.charges(), before.charges, after.charges, (wasted_id, charge) => {
    ChargeRow { wasted_id, charge }
  })

  save_rows(edit tx, party.waivers(), before.waivers, after.waivers, (id, waiver) => {
    WaiverRow { id, waiver }
  })
}

// Foreign keys are checked at the commit, so the tables can be saved in any order.
fn save_rows<T: sql.Named, K: Key, V: Equal, R: Row>(
  edit tx: Tx,
  table: sql.Writable<T>,
  before: Map<K, V>,
  after: Map<K, V>,
  to_row: fn(K, V) -> R,
) {
  for key, was in before {
    if not after.has(key) { tx.delete(table, to_row(key, was)) }
  }

  for key, value in after {
    match before.get(key) {
      none => tx.insert(table, to_row(key, value))
      some(was) => if was != value { tx.save(table, to_row(key, was), to_row(key, value)) }
    }
  }
}
