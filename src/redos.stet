// Decides which of the envelopes that are waiting for ink are redos, and so are chargeable.
//
// One is a redo if an edit wasted a lettering for its household or for one of its guests, and the
// couple hasn't been charged for that lettering. So a join wastes two and makes one redo, and a
// divide wastes one and makes one redo and one first lettering.
//
// Nothing is stored until she starts a redo. Before that, it's worked out afresh from the desk, so
// there's nothing to cancel when an edit is reversed.
import ./desk { Desk, Lettering }
import ./ids { EditId, GuestId, HouseholdId, LetteringId }

// `replaces` is the lettering that these guests last had. That's usually the one that's charged for
// too, but it may have been paid for already, and then come back into use in place of its own redo.
pub data Redo { replaces: LetteringId, charged_for: LetteringId, caused_by: EditId }

pub type Redos = Map<HouseholdId, Redo>

spec fn is_chargeable(desk: Desk, id: LetteringId) -> Bool {
  desk.spares().has(id) and not desk.charges.has(id)
}

pub fn pending(desk: Desk) -> Redos {
  // An envelope whose ink is right is never a redo.
  claim every household_id, _ in result { not desk.matches().has(household_id) }

  // A redo is for a spare lettering that hasn't been paid for, and no two are for the same one.
  claim every _, redo in result { is_chargeable(desk, redo.charged_for) }
  claim every a, redo in result {
    every b, other in result { a == b or redo.charged_for != other.charged_for }
  }

  wasted = wasted_letterings(desk)
  redone_as = pair_all(desk, without_paid(desk, wasted))
  var redos = Map<HouseholdId, Redo>()
  for charged_for, household_id in redone_as {
    invariant every id, redo in redos { redone_as.get(redo.charged_for) == id }

    replaces = wasted[household_id][0]
    caused_by = cause(household_id, desk.letterings[replaces])
    redos[household_id] = Redo { replaces, charged_for, caused_by }
  }

  redos
}

// For each envelope that's waiting for ink, the letterings that it might be the redo of.
type Candidates = Map<HouseholdId, List<LetteringId>>

// Those that were the household's come before those that were its guests', and the latest first.
fn wasted_letterings(desk: Desk) -> Candidates {
  claim every household_id, ids in result {
    not desk.matches().has(household_id) and every id in ids { desk.spares().has(id) }
  }

  var by_household = Map<HouseholdId, List<LetteringId>>()
  var by_guest = Map<GuestId, List<LetteringId>>()
  for id, lettering in desk.letterings {
    by_household.get_or_insert(lettering.household_id, []).push(id)
    for guest_id in lettering.content.guest_ids { by_guest.get_or_insert(guest_id, []).push(id) }
  }

  (matches, spares) = (desk.matches(), Set.of(desk.spares()))
  var wasted = Map<HouseholdId, List<LetteringId>>()
  for household_id, envelope in desk.envelopes {
    invariant every done, ids in wasted {
      not matches.has(done) and every id in ids { spares.has(id) }
    }

    if matches.has(household_id) { continue }
    var theirs = Set.of(by_household.get(household_id) else [])
    for guest_id in envelope.content.guest_ids { theirs.extend(by_guest.get(guest_id) else []) }
    wasted[household_id] = theirs.keys().filter(id => spares.has(id)).sorted_by(id => {
      lettering = desk.letterings[id]
      (lettering.household_id != household_id, -Int(spoiling_edit(lettering)), Int(id))
    })
  }

  wasted
}

fn without_paid(desk: Desk, wasted: Candidates) -> Candidates {
  claim every household_id, ids in result {
    wasted.get(household_id) is some(all)
      and every id in ids { all.has(id) and not desk.charges.has(id) }
  }

  var unpaid = Map<HouseholdId, List<LetteringId>>()
  for household_id, ids in wasted {
    unpaid[household_id] = ids.filter(id => not desk.charges.has(id))
  }

  unpaid
}

// Returns the household whose redo each lettering is charged as.
fn pair_all(desk: Desk, unpaid: Candidates) -> Map<LetteringId, HouseholdId> {
  claim is_drawn_from(result, unpaid)

  // A household has the first claim on its own lettering, ahead of a guest who has moved out.
  turns = unpaid.keys().sorted_by(household_id => {
    has_own = unpaid[household_id].any(id => desk.letterings[id].household_id == household_id)
    (not has_own, Int(household_id))
  })

  var redone_as = Map<LetteringId, HouseholdId>(), tried = Set<LetteringId>()
  for household_id in turns {
    if pair_up(household_id, unpaid, edit redone_as, edit tried) { tried.clear() }
  }

  redone_as
}

spec fn is_drawn_from(redone_as: Map<LetteringId, HouseholdId>, unpaid: Candidates) -> Bool {
  every id, household_id in redone_as { unpaid.get(household_id) is some(ids) and ids.has(id) }
}

// Finds the household a lettering to be the redo of, if need be by having another household take a
// different one. That gives a maximum matching, so the bill doesn't depend on the order of turns,
// which an edit and its reversal can change.
// allow(may-not-terminate): each level adds to `tried`, which can only hold the desk's letterings.
fn pair_up(
  household_id: HouseholdId,
  unpaid: Candidates,
  edit redone_as: Map<LetteringId, HouseholdId>,
  edit tried: Set<LetteringId>,
) -> Bool {
  claim if is_drawn_from(old redone_as, unpaid) { is_drawn_from(redone_as, unpaid) }

  if unpaid[household_id].first_where(id => not redone_as.has(id)) is some(free) {
    redone_as[free] = household_id
    return true
  }

  for id in unpaid[household_id] {
    if tried.add(id) and pair_up(redone_as[id], unpaid, edit redone_as, edit tried) {
      redone_as[id] = household_id
      return true
    }
  }

  false
}

// Only a wrong guess by `old_causes` can leave a redo with no known change.
fn cause(household_id: HouseholdId, replaced: Lettering) -> EditId {
  spoilage = replaced.spoilage else panic("a spare has a spoilage")
  spoilage.value.cause(household_id) else spoiling_edit(replaced)
}

fn spoiling_edit(spare: Lettering) -> EditId {
  spare.spoiled_by else panic("only an edit takes a lettering out of use")
}
