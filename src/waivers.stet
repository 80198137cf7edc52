// Keeps a ruined lettering from costing the couple anything.
//
// An envelope that's waiting is a redo if its people have an unpaid spare, such as one that's left
// over from a join. That mustn't get it charged when it's only waiting because of an accident. So a
// ruin leaves a *waiver* for one envelope, which lasts until she starts that again. The spares stay
// chargeable for any other.
import sql { Row }
import ./desk { Desk }
import ./ids { GuestId, HouseholdId, LetteringId }
import ./redos

// The lettering that was ruined, and the household that it would have served.
pub data WaiverId is Row { ruined_id: LetteringId, household_id: HouseholdId }

// `spares` are those that the same people had from before the ruined lettering. `used_by` is the
// lettering that she started in its place.
pub data Waiver is Row {
  guest_ids: List<GuestId>,
  spares: Set<LetteringId>,
  used_by: LetteringId? = none,
}

pub type Waivers = Map<WaiverId, Waiver>

// Returns the waivers for ruining lettering `id`, which hasn't been marked yet.
pub fn for_ruin(desk: Desk, id: LetteringId) -> Waivers {
  var made = Waivers()
  household_id = household_in_want(desk, id) else return made
  guest_ids = desk.letterings[id].content.guest_ids
  made[WaiverId { ruined_id: id, household_id }] = Waiver {
    guest_ids,
    spares: earlier_spares(desk, id, household_id, guest_ids),
  }

  made
}

// Returns the household that it serves, or whose pending redo it's the old wording of.
fn household_in_want(desk: Desk, id: LetteringId) -> HouseholdId? {
  for household_id, ink in desk.matches() {
    if ink == id { return household_id }
  }

  redone = redos.pending(desk).filter((_, redo) => redo.replaces == id)
  redone.keys().min_by(it => redone[it].charged_for != id)
}

fn earlier_spares(
  desk: Desk,
  ruined_id: LetteringId,
  household_id: HouseholdId,
  guest_ids: [GuestId],
) -> Set<LetteringId> {
  ruined = desk.letterings[ruined_id]
  Set.of(desk.spares().filter(id => {
    spare = desk.letterings[id]
    (ruined.spoiled_by is none
        or Int(redos.spoiling_edit(spare)) < Int(redos.spoiling_edit(ruined)))
      and (spare.household_id == household_id
        or spare.content.guest_ids.any(it => guest_ids.has(it)))
  }))
}

// Returns the envelope that each unused waiver is for. That's its household's, or else the first of
// its guests', but one of those that reads as the ruined lettering comes ahead.
fn heirs(desk: Desk) -> Map<WaiverId, HouseholdId> {
  var found = Map<WaiverId, HouseholdId>()
  if desk.waivers.all((_, waiver) => waiver.used_by is not none) { return found }

  homes = homes_of_guests(desk)
  for id, waiver in desk.waivers {
    if waiver.used_by is not none { continue }
    theirs = [id.household_id].filter(it => desk.envelopes.has(it))
      + waiver.guest_ids.filter_map(it => homes.get(it))
    found[id] =
      theirs.first_where(it => reads_as_ruined(desk, it, id)) else theirs.first() else continue
  }

  found
}

fn homes_of_guests(desk: Desk) -> Map<GuestId, HouseholdId> {
  var homes = Map<GuestId, HouseholdId>()
  for id, envelope in desk.envelopes {
    for guest_id in envelope.content.guest_ids { homes[guest_id] = id }
  }

  homes
}

fn reads_as_ruined(desk: Desk, household_id: HouseholdId, id: WaiverId) -> Bool {
  desk.envelopes[household_id].content.wording == desk.letterings[id.ruined_id].content.wording
}

// What an envelope isn't charged for. One that reads as its ruined lettering is simply free.
pub data Waived { is_free: Bool = false, spares: Set<LetteringId> = Set() }

pub fn waived(desk: Desk) -> Map<HouseholdId, Waived> {
  var found = Map<HouseholdId, Waived>()
  for id, household_id in heirs(desk) {
    edit it = found.get_or_insert(household_id, Waived {})
    if reads_as_ruined(desk, household_id, id) { it.is_free = true }
    it.spares.add_all(desk.waivers[id].spares)
  }

  found
}

// Returns the waivers as they are once she has started that household's envelope.
pub fn after_start(desk: Desk, household_id: HouseholdId, started: LetteringId) -> Waivers {
  var after = desk.waivers
  for id, heir in heirs(desk) {
    if heir == household_id { after[id].used_by = started }
  }

  after
}
