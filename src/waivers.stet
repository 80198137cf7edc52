// Keeps a ruined lettering from costing the couple anything.
//
// An envelope that's waiting is a redo if its people have an unpaid spare, such as one that's left
// over from a join. That mustn't get it charged when it's only waiting because of an accident. So a
// ruin leaves a *waiver* for one envelope, which lasts until she starts that again. The spares stay
// chargeable for any other.
//
// A start can be withdrawn, and then counts as never made. So a ruin leaves its waiver even if she
// has started the envelope again already, and a used waiver follows edits until that's finished.
import json
import sql { Row }
import ./census { Census }
import ./claimants { Claimant }
import ./desk { Desk }
import ./ids { GuestId, HouseholdId, LetteringId }
import ./letterings { Letterings }
import ./redos
import ./waiver_usage { Starts, Usage }
import ./wording { Wording }

// The lettering that was ruined, and the household that it would have served.
pub data WaiverId is Row { ruined_id: LetteringId, household_id: HouseholdId }

// One that `is_behind` is a duplicate's, and counts only while the ruined lettering's last
// household reads differently. `spares` are those that the same people had from before that
// lettering. One that has been in use again is in `reused_from`, with the wording that the envelope
// had just before.
pub data Waiver {
  guest_ids: List<GuestId>,
  is_behind: Bool,
  spares: Set<LetteringId>,
  reused_from: json.AsText<Map<LetteringId, Wording>> = json.AsText(Map()),
  usage: json.AsText<Usage>,
}

pub Waiver is Row { usage as "starts" }

fn Waiver.is_unused(self) -> Bool { @usage.value is :unused }
fn Waiver.is_used_for_good(self, desk: Desk) -> Bool { @usage.value.is_final(desk.letterings) }

pub type Waivers = Map<WaiverId, Waiver>

// The household of `id` has a waiver that it can use now.
pub spec fn is_held(waivers: Waivers, id: WaiverId) -> Bool {
  waivers.get(id) is some(it) and it.is_unused() and not it.is_behind
}

// Returns the waivers as they are once lettering `id` is ruined, which it isn't yet in `desk`.
pub fn after_ruin(desk: Desk, id: LetteringId) -> Waivers {
  claim if desk.letterings.get(id) is some(it) and it.is_in_use() {
    is_held(result, WaiverId { ruined_id: id, household_id: it.household_id })
  }

  earlier = earlier_spares(desk, id)
  others = claimants.takers(desk, id) + claimants.other_holders(desk, id)
  var after = desk.waivers

  // If two have the same household, the one that's nearer to having it is added last.
  for other in others.sorted_by(it => -it.started_since.size) {
    add(edit after, id, earlier, other, Usage([other.started_since]))
  }

  last = claimants.last_holder(desk, id)
  add(edit after, id, earlier, last, usage_so_far(desk, id, last))
  after
}

fn add(
  edit waivers: Waivers,
  ruined_id: LetteringId,
  earlier: Letterings,
  to: Claimant,
  usage: Usage,
) {
  waivers[WaiverId { ruined_id, household_id: to.household_id }] = Waiver {
    guest_ids: to.guest_ids,
    is_behind: to.is_behind,
    spares: if to.is_behind {
      Set()
    } else {
      Set.of(earlier.keys().filter(id => to.has_had(earlier[id])))
    },
    usage: json.AsText(usage),
  }
}

// A spare that she has already replaced leaves a waiver that's used from the outset. That comes
// back if she withdraws all that she has started for its guests since, as reversing an edit could
// then have brought the spare back. It also does if one withdrawal would leave the spare wanted.
//
// Say that Ann and Bo have lettering 1, and are divided. She starts Bo's first lettering (2) and
// Ann's redo (3), and then ruins 1. One way back is {2, 3}. Another is {3}, since without that
// start, 1 would be the old wording of Ann's pending redo.
fn usage_so_far(desk: Desk, id: LetteringId, last: Claimant) -> Usage {
  if last.started_since.is_empty() or is_wanted(desk, id) { return :unused }

  var ways_back: List<Starts> = [last.started_since]
  for start, lettering in desk.letterings {
    if lettering.is_finished or not last.has_had(lettering) { continue }
    if redoes_a_later_spare(desk, start, id) { continue }
    if is_wanted((copy desk).without_start(start), id) { ways_back.push_unique(Set.of([start])) }
  }

  :used(ways_back)
}

// It's in use, or a pending redo is in its place.
fn is_wanted(desk: Desk, id: LetteringId) -> Bool {
  desk.letterings[id].is_in_use() or redos.pending(desk).any((_, redo) => redo.replaces == id)
}

// If `start` were withdrawn, its redo would be in the place of that spare, and not of spare `id`.
fn redoes_a_later_spare(desk: Desk, start: LetteringId, id: LetteringId) -> Bool {
  desk.charges.any((wasted_id, charge) => {
    wasted = desk.letterings[wasted_id]
    charge.lettering_id == start
      and wasted.is_spare()
      and wasted.was_spoiled_after(desk.letterings[id])
  })
}

fn earlier_spares(desk: Desk, ruined_id: LetteringId) -> Letterings {
  (spares, ruined) = (Set.of(desk.spares()), desk.letterings[ruined_id])
  desk.letterings.filter((id, spare) => {
    spares.has(id) and (ruined.is_in_use() or ruined.was_spoiled_after(spare))
  })
}

// Returns the envelope that each waiver is for, unless it's used for good. That's its household's,
// or else the first of its guests', but one of those that reads as the ruined lettering comes
// ahead.
fn beneficiaries(desk: Desk) -> Map<WaiverId, HouseholdId> {
  claim every id, _ in result {
    desk.waivers.get(id) is some(it) and not it.is_used_for_good(desk)
  }

  claim every id, waiver in desk.waivers {
    if waiver.is_unused() and is_as_ruined(desk, id) { result.get(id) == id.household_id }
  }

  var found = Map<WaiverId, HouseholdId>()
  if desk.waivers.all((_, waiver) => waiver.is_used_for_good(desk)) { return found }

  census = Census(desk)
  for id, waiver in desk.waivers {
    if waiver.is_used_for_good(desk) { continue }
    theirs = census.homes_of(id.household_id, waiver.guest_ids)
    prove if desk.envelopes.has(id.household_id) { theirs.first() == id.household_id }
    found[id] =
      theirs.first_where(it => reads_as_ruined(desk, it, id)) else theirs.first() else continue
  }

  found
}

// The household of `id` has the wording of the lettering that was ruined.
pub spec fn is_as_ruined(desk: Desk, id: WaiverId) -> Bool {
  desk.envelopes.get(id.household_id) is some(envelope)
    and desk.letterings.get(id.ruined_id)?.content.wording == envelope.content.wording
}

fn reads_as_ruined(desk: Desk, household_id: HouseholdId, id: WaiverId) -> Bool {
  desk.envelopes[household_id].content.wording == desk.letterings[id.ruined_id].content.wording
}

// What an envelope isn't charged for. One that reads as its ruined lettering is simply free.
pub data Waived { is_free: Bool = false, spares: Set<LetteringId> = Set() }

pub fn waived(desk: Desk) -> Map<HouseholdId, Waived> {
  // Nothing is waived unless a ruin has left a waiver that she hasn't used.
  claim every _, _ in result {
    any _, waiver in desk.waivers { waiver.is_unused() }
  }

  claim every id, _ in desk.waivers {
    if is_held(desk.waivers, id) and is_as_ruined(desk, id) {
      result.get(id.household_id)?.is_free == true
    }
  }

  var found = Map<HouseholdId, Waived>()
  households = beneficiaries(desk)
  for id, household_id in households {
    invariant every done, _ in desk.waivers {
      if not _rest.has(done) and is_held(desk.waivers, done) and is_as_ruined(desk, done) {
        found.get(done.household_id)?.is_free == true
      }
    }

    (waiver, last) = (desk.waivers[id], desk.letterings[id.ruined_id].household_id)
    if not waiver.is_unused() { continue }
    if waiver.is_behind and desk.envelopes.has(last) and reads_as_ruined(desk, last, id) {
      continue
    }

    edit it = found.get_or_insert(household_id, Waived {})
    if reads_as_ruined(desk, household_id, id) { it.is_free = true }
    it.spares.extend(waiver.spares.filter(spare => not waiver.reused_from.value.has(spare)).keys())
  }

  found
}

// Returns the waivers as they are once she has started that household's envelope.
pub fn after_start(desk: Desk, household_id: HouseholdId, started: LetteringId) -> Waivers {
  var after = desk.waivers
  for id, beneficiary in beneficiaries(desk) {
    if beneficiary != household_id { continue }
    edit usage = after[id].usage.value
    usage = usage.after_start(started)
  }

  after
}

// Returns the waivers as they are once she has withdrawn that start.
pub fn after_withdrawal(desk: Desk, withdrawn: LetteringId) -> Waivers {
  var after = desk.waivers
  for _, edit waiver in after {
    edit usage = waiver.usage.value
    usage = usage.after_withdrawal(withdrawn)
  }

  after
}

// ## Following edits

// Returns the waivers as they are once the list has changed from `was`. If the household or the
// guest that one went by has gone, it goes by the others who were on that envelope.
pub fn after_regrouping(desk: Desk, was: Census, now: Census) -> Waivers {
  var after = desk.waivers
  for id, edit waiver in after {
    if waiver.is_used_for_good(desk) { continue }
    home = was.homes_of(id.household_id, waiver.guest_ids).first() else continue
    has_gone = if home == id.household_id {
      not desk.envelopes.has(home)
    } else {
      not now.is_invited(
        waiver.guest_ids.first_where(it => was.is_invited(it)) else panic("it has a home")
      )
    }

    if has_gone {
      waiver.guest_ids = Set.of(was.guests_of(home) + waiver.guest_ids).keys()
    }
  }

  after
}

// The wording of the envelope that each waiver is for, unless it's used for good.
pub type Wordings = Map<WaiverId, Wording>

pub fn wordings(desk: Desk) -> Wordings {
  Map.of_pairs(
    beneficiaries(desk)
      .map((id, beneficiary) => (id, copy desk.envelopes[beneficiary].content.wording))
  )
}

// Returns the waivers as they are once the letterings in use have changed. A spare that's in use
// again can be wasted like any other, but not by going back to one of the wordings `before`.
pub fn after_matching(desk: Desk, before: Wordings) -> Waivers {
  claim every id, _ in desk.waivers { is_held(result, id) == is_held(desk.waivers, id) }

  var after = desk.waivers
  for id, beneficiary in beneficiaries(desk) {
    edit waiver = after[id]
    edit reused_from = waiver.reused_from.value
    reused_from.retain((spare, was) => {
      is_back =
        desk.envelopes[beneficiary].content.wording == was or reads_as_ruined(desk, beneficiary, id)
      is_in_use(desk, spare) or not is_back
    })

    for spare in waiver.spares {
      if is_in_use(desk, spare) and not reused_from.has(spare) { reused_from[spare] = before[id] }
    }
  }

  after
}

fn is_in_use(desk: Desk, id: LetteringId) -> Bool {
  desk.letterings.get(id) is some(it) and it.is_in_use()
}
