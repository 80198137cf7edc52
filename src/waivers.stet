// Keeps a ruined lettering from costing the couple anything.
//
// An envelope that's waiting is a redo if its people have an unpaid spare, such as one that's left
// over from a join. That mustn't get it charged when it's only waiting because of an accident. So a
// ruin leaves a *waiver* for one envelope, which lasts until she starts that again. The spares stay
// chargeable for any other.
import json
import sql { Row }
import ./desk { Desk }
import ./duplicates { Census }
import ./ids { GuestId, HouseholdId, LetteringId }
import ./redos
import ./wording { Wording }

// The lettering that was ruined, and the household that it would have served.
pub data WaiverId is Row { ruined_id: LetteringId, household_id: HouseholdId }

// `spares` are those that the same people had from before the ruined lettering. One that has
// been in use again is in `reused_from`, with the wording that the envelope had just before.
// `used_by` is the lettering that she started in the ruined one's place.
pub data Waiver is Row {
  guest_ids: List<GuestId>,
  spares: Set<LetteringId>,
  reused_from: json.AsText<Map<LetteringId, Wording>> = json.AsText(Map()),
  used_by: LetteringId? = none,
}

pub type Waivers = Map<WaiverId, Waiver>

// Returns the waivers for ruining lettering `id`, which hasn't been marked yet.
pub fn for_ruin(desk: Desk, id: LetteringId) -> Waivers {
  var in_want = duplicates.earlier_holders(desk, id)
  if household_in_want(desk, id) is some(household_id) {
    in_want[household_id] = desk.letterings[id].content.guest_ids
  }

  var made = Waivers()
  for household_id, guest_ids in in_want {
    spares = earlier_spares(desk, id, household_id, guest_ids)
    made[WaiverId { ruined_id: id, household_id }] = Waiver { guest_ids, spares }
  }

  made
}

// Returns the household that it serves, or whose pending redo it's the old wording of, or that
// could still have it back by reversing an edit.
fn household_in_want(desk: Desk, id: LetteringId) -> HouseholdId? {
  if desk.household_served_by(id) is some(household_id) { return household_id }

  redone = redos.pending(desk).filter((_, redo) => redo.replaces == id)
  redone.keys().min_by(it => redone[it].charged_for != id)
    else if duplicates.is_awaited(desk, id) { desk.letterings[id].household_id } else { none }
}

fn earlier_spares(
  desk: Desk,
  ruined_id: LetteringId,
  household_id: HouseholdId,
  guest_ids: [GuestId],
) -> Set<LetteringId> {
  ruined = desk.letterings[ruined_id]
  Set.of(desk.spares().filter(id => {
    spare = desk.letterings[id]
    (ruined.spoiled_by is none
        or Int(redos.spoiling_edit(spare)) < Int(redos.spoiling_edit(ruined)))
      and (spare.household_id == household_id
        or spare.content.guest_ids.any(it => guest_ids.has(it)))
  }))
}

// Returns the envelope that each unused waiver is for. That's its household's, or else the first of
// its guests', but one of those that reads as the ruined lettering comes ahead.
fn heirs(desk: Desk) -> Map<WaiverId, HouseholdId> {
  var found = Map<WaiverId, HouseholdId>()
  if desk.waivers.all((_, waiver) => waiver.used_by is not none) { return found }

  census = Census(desk)
  for id, waiver in desk.waivers {
    if waiver.used_by is not none { continue }
    theirs = census.homes_of(id.household_id, waiver.guest_ids)
    found[id] =
      theirs.first_where(it => reads_as_ruined(desk, it, id)) else theirs.first() else continue
  }

  found
}

fn reads_as_ruined(desk: Desk, household_id: HouseholdId, id: WaiverId) -> Bool {
  desk.envelopes[household_id].content.wording == desk.letterings[id.ruined_id].content.wording
}

// What an envelope isn't charged for. One that reads as its ruined lettering is simply free.
pub data Waived { is_free: Bool = false, spares: Set<LetteringId> = Set() }

pub fn waived(desk: Desk) -> Map<HouseholdId, Waived> {
  var found = Map<HouseholdId, Waived>()
  for id, household_id in heirs(desk) {
    edit it = found.get_or_insert(household_id, Waived {})
    if reads_as_ruined(desk, household_id, id) { it.is_free = true }
    waiver = desk.waivers[id]
    it.spares.extend(waiver.spares.filter(spare => not waiver.reused_from.value.has(spare)).keys())
  }

  found
}

// Returns the waivers as they are once she has started that household's envelope.
pub fn after_start(desk: Desk, household_id: HouseholdId, started: LetteringId) -> Waivers {
  var after = desk.waivers
  for id, heir in heirs(desk) {
    if heir == household_id { after[id].used_by = started }
  }

  after
}

// ## Following edits

// Returns the waivers as they are for an edit that's about to be made to the list of `census`. The
// guests of each one's envelope come first, so that it stays with them if their household ends.
pub fn before_edit(desk: Desk, census: Census) -> Waivers {
  var after = desk.waivers
  for id, edit waiver in after {
    if waiver.used_by is not none { continue }
    home = census.homes_of(id.household_id, waiver.guest_ids).first() else continue
    theirs = desk.envelopes[home].content.guest_ids
    invited = Set.of(waiver.guest_ids + theirs).keys().filter(it => census.is_invited(it))
    waiver.guest_ids = invited.sorted_by(it => not theirs.has(it))
  }

  after
}

// Returns the wording of the envelope that each unused waiver is for.
pub fn wordings(desk: Desk) -> Map<WaiverId, Wording> {
  Map.of_pairs(heirs(desk).map((id, heir) => (id, copy desk.envelopes[heir].content.wording)))
}

// Returns the waivers as they are once the letterings in use have changed. A spare that's in use
// again can be wasted like any other, but not by going back to one of the wordings `before`.
pub fn after_matching(desk: Desk, before: Map<WaiverId, Wording>) -> Waivers {
  var after = desk.waivers
  for id, heir in heirs(desk) {
    edit waiver = after[id]
    edit reused_from = waiver.reused_from.value
    reused_from.retain((spare, was) => {
      is_back = desk.envelopes[heir].content.wording == was or reads_as_ruined(desk, heir, id)
      is_in_use(desk, spare) or not is_back
    })

    for spare in waiver.spares {
      if is_in_use(desk, spare) and not reused_from.has(spare) { reused_from[spare] = before[id] }
    }
  }

  after
}

fn is_in_use(desk: Desk, id: LetteringId) -> Bool {
  desk.letterings.get(id) is some(it) and not it.is_ruined and it.spoiled_by is none
}
