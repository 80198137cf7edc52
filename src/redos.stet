// Decides which of the envelopes that are waiting for ink are redos, and so are chargeable.
//
// One is a redo if an edit wasted a lettering for its household or for one of its guests, and the
// couple hasn't been charged for that lettering. So a join wastes two and makes one redo, and a
// divide wastes one and makes one redo and one first lettering. A ruin can waive the charge.
//
// Nothing is stored until she starts a redo. Before that, it's worked out afresh from the desk, so
// there's nothing to cancel when an edit is reversed.
import ./desk { Desk }
import ./envelopes
import ./guest_list { GuestList }
import ./ids { EditId, GuestId, HouseholdId, LetteringId }
import ./letterings { Lettering }
import ./waivers { Waived }

// `replaces` gives the old wording and the cause. It's usually the lettering that's charged for,
// but the same people may have had another since, as when one that has been paid for came back into
// use in place of its own redo.
pub data Redo { replaces: LetteringId, charged_for: LetteringId, caused_by: EditId }

pub type Redos = Map<HouseholdId, Redo>

spec fn is_chargeable(desk: Desk, id: LetteringId) -> Bool {
  desk.spares().has(id) and not desk.charges.has(id)
}

// It last served that household, or one of the guests who are now on its envelope.
pub spec fn was_theirs(desk: Desk, id: LetteringId, household_id: HouseholdId) -> Bool {
  desk.letterings.get(id) is some(lettering)
    and desk.envelopes.get(household_id) is some(envelope)
    and (lettering.household_id == household_id
      or any guest_id in lettering.content.guest_ids { envelope.content.guest_ids.has(guest_id) })
}

// The lettering that's shown is the one that's charged for, or one that was in use after that for
// the same household or one of the same guests.
spec fn may_stand_for(desk: Desk, shown_id: LetteringId, charged_id: LetteringId) -> Bool {
  opaque

  shown_id == charged_id
    or (desk.letterings.get(shown_id) is some(shown)
      and desk.letterings.get(charged_id) is some(charged)
      and shown.state is :spare(later)
      and charged.state is :spare(earlier)
      and Int(later.spoiled_by) > Int(earlier.spoiled_by)
      and (shown.household_id == charged.household_id
        or any id in shown.content.guest_ids { charged.content.guest_ids.has(id) }))
}

spec fn is_waived(
  waived: Map<HouseholdId, Waived>,
  id: LetteringId,
  household_id: HouseholdId,
) -> Bool {
  waived.get(household_id) is some(it) and (it.is_free or it.spares.has(id))
}

spec fn is_charged_for(redos: Redos, id: LetteringId) -> Bool {
  any _, redo in redos { redo.charged_for == id }
}

pub fn pending(desk: Desk) -> Redos {
  // An envelope whose ink is right is never a redo.
  claim every household_id, _ in result { not desk.matches().has(household_id) }

  // A redo is for a spare lettering that hasn't been paid for, and no two are for the same one.
  claim every _, redo in result { is_chargeable(desk, redo.charged_for) }
  claim every a, redo in result {
    every b, other in result { a == b or redo.charged_for != other.charged_for }
  }

  // A ruined lettering makes no redo, and nor does a spare that a ruin has waived.
  claim every household_id, redo in result {
    desk.letterings.get(redo.charged_for)?.is_ruined() == false
      and desk.letterings.get(redo.replaces)?.is_ruined() == false
      and not is_waived(waivers.waived(desk), redo.charged_for, household_id)
  }

  // An envelope that's waiting to be lettered again after a ruin is free.
  claim every id, _ in desk.waivers {
    if waivers.is_held(desk.waivers, id) and waivers.is_as_ruined(desk, id) {
      not result.has(id.household_id)
    }
  }

  // Nobody is charged for a stranger's lettering, or shown one as their old wording.
  claim every household_id, redo in result {
    was_theirs(desk, redo.charged_for, household_id)
      and was_theirs(desk, redo.replaces, household_id)
      and desk.spares().has(redo.replaces)
  }

  // The old wording and the cause are never those of an envelope that the charge isn't about.
  claim every _, redo in result { may_stand_for(desk, redo.replaces, redo.charged_for) }

  // A waiting envelope is free only if each unpaid spare of theirs is waived, or is another's redo.
  claim every household_id, _ in desk.envelopes {
    every id in desk.spares() {
      if not desk.matches().has(household_id)
          and not desk.charges.has(id)
          and not is_waived(waivers.waived(desk), id, household_id)
          and was_theirs(desk, id, household_id) {
        result.has(household_id) or is_charged_for(result, id)
      }
    }
  }

  wasted = wasted_letterings(desk)
  unpaid = without_paid(desk, wasted, waivers.waived(desk))
  redone_as = assign_all(desk, unpaid)
  var redos = Map<HouseholdId, Redo>()
  for charged_for, household_id in redone_as {
    invariant every id, redo in redos { redone_as.get(redo.charged_for) == id }
    invariant every id, redo in redos {
      wasted[id].has(redo.replaces) and wasted[id].has(redo.charged_for)
    }

    invariant every _, redo in redos { may_stand_for(desk, redo.replaces, redo.charged_for) }

    replaces = shown_for(desk, charged_for, wasted[household_id])
    caused_by = cause(household_id, desk.letterings[replaces])
    redos[household_id] = Redo { replaces, charged_for, caused_by }
  }

  prove every household_id, ids in unpaid {
    redos.has(household_id) or every id in ids { redone_as.has(id) }
  }

  prove every id, _ in redone_as { is_charged_for(redos, id) }
  redos
}

// An envelope with guests from several inked households has several in `wasted`, and the first may
// be some other redo's.
fn shown_for(desk: Desk, charged_for: LetteringId, wasted: [LetteringId]) -> LetteringId {
  claim wasted.has(result) and may_stand_for(desk, result, charged_for)

  charged = desk.letterings[charged_for]
  wasted.first_where(id => id == charged_for or came_after(desk.letterings[id], charged))
    else panic("it's charged for one of its own")
}

fn came_after(later: Lettering, earlier: Lettering) -> Bool {
  later.was_spoiled_after(earlier)
    and (later.household_id == earlier.household_id
      or later.content.guest_ids.any(id => earlier.content.guest_ids.has(id)))
}

// Household `was_id` had its ink. After any edits, household `id` is as that one was.
pub proof fn reversal_cancels_a_redo(
  was: Desk,
  was_list: GuestList,
  was_id: HouseholdId,
  now: Desk,
  list: GuestList,
  id: HouseholdId,
  ink: LetteringId,
) {
  require envelopes.are_current(was.envelopes, was_list), was.matches().get(was_id) == ink
  require envelopes.are_current(now.envelopes, list),
    envelopes.are_alike(was_list, was_id, list, id)
  require now.letterings.get(ink)?.content.wording == was.letterings.get(ink)?.content.wording
  require now.letterings.get(ink)?.is_ruined() == false

  // It has ink again, and so isn't a redo, unless an envelope with the same wording has that paper.
  claim if now.matches() returns matches {
    matches.has(id) or any other, taken in matches {
      taken == ink
        and other != id
        and now.envelopes[other].content.wording == now.envelopes[id].content.wording
    }
  }

  envelopes.alike_households_read_alike(was.envelopes, was_list, was_id, now.envelopes, list, id)
}

// For each envelope that's waiting for ink, the letterings that it might be the redo of.
type Candidates = Map<HouseholdId, List<LetteringId>>

// Those that were the household's come before those that were its guests', and the latest first.
fn wasted_letterings(desk: Desk) -> Candidates {
  claim every household_id, ids in result {
    not desk.matches().has(household_id) and every id in ids { desk.spares().has(id) }
  }

  claim every household_id, ids in result {
    every id in ids { was_theirs(desk, id, household_id) }
  }

  claim every household_id, _ in desk.envelopes {
    desk.matches().has(household_id)
      or (result.get(household_id) is some(ids)
        and every id in desk.spares() { ids.has(id) or not was_theirs(desk, id, household_id) })
  }

  (by_household, by_guest) = (letterings_by_household(desk), letterings_by_guest(desk))
  (matches, spares) = (desk.matches(), Set.of(desk.spares()))
  var wasted = Map<HouseholdId, List<LetteringId>>()
  for household_id, envelope in desk.envelopes {
    invariant every done, ids in wasted {
      not matches.has(done) and every id in ids { spares.has(id) and was_theirs(desk, id, done) }
    }

    invariant every done, _ in desk.envelopes {
      _rest.has(done)
        or matches.has(done)
        or (wasted.get(done) is some(ids)
          and every id in spares { ids.has(id) or not was_theirs(desk, id, done) })
    }

    if matches.has(household_id) { continue }
    var theirs = Set.of(by_household.get(household_id) else [])
    for at, guest_id in envelope.content.guest_ids {
      invariant every id: LetteringId {
        theirs.has(id)
          == (desk.letterings.get(id) is some(it)
            and (it.household_id == household_id
              or any guest in envelope.content.guest_ids[..at] { it.content.guest_ids.has(guest) }))
      }

      theirs.extend(by_guest.get(guest_id) else [])
    }

    prove every id: LetteringId { theirs.has(id) == was_theirs(desk, id, household_id) }
    wasted[household_id] = theirs.keys().filter(id => spares.has(id)).sorted_by(id => {
      lettering = desk.letterings[id]
      (lettering.household_id != household_id, -Int(lettering.as_spare().spoiled_by), Int(id))
    })
  }

  wasted
}

fn letterings_by_household(desk: Desk) -> Map<HouseholdId, List<LetteringId>> {
  claim every id, it in desk.letterings { result.get(it.household_id) is some(ids) and ids.has(id) }
  claim every household_id, ids in result {
    every id in ids { desk.letterings.get(id)?.household_id == household_id }
  }

  var index = Map<HouseholdId, List<LetteringId>>()
  for id, lettering in desk.letterings { index.get_or_insert(lettering.household_id, []).push(id) }
  index
}

fn letterings_by_guest(desk: Desk) -> Map<GuestId, List<LetteringId>> {
  claim every id, it in desk.letterings {
    every guest_id in it.content.guest_ids { result.get(guest_id) is some(ids) and ids.has(id) }
  }

  claim every guest_id, ids in result {
    every id in ids {
      desk.letterings.get(id) is some(it) and it.content.guest_ids.has(guest_id)
    }
  }

  var index = Map<GuestId, List<LetteringId>>()
  for id, lettering in desk.letterings {
    for guest_id in lettering.content.guest_ids { index.get_or_insert(guest_id, []).push(id) }
  }

  index
}

// One that's waived counts as paid for, but only for that envelope.
fn without_paid(desk: Desk, wasted: Candidates, waived: Map<HouseholdId, Waived>) -> Candidates {
  claim every household_id, ids in result {
    wasted.get(household_id) is some(all) and every id in ids {
      all.has(id) and not desk.charges.has(id) and not is_waived(waived, id, household_id)
    }
  }

  claim every household_id, all in wasted {
    result.get(household_id) is some(ids) and every id in all {
      ids.has(id) or desk.charges.has(id) or is_waived(waived, id, household_id)
    }
  }

  var unpaid = Map<HouseholdId, List<LetteringId>>()
  for household_id, ids in wasted {
    unpaid[household_id] = ids.filter(id => {
      not desk.charges.has(id)
        and not (waived.get(household_id) is some(it) and (it.is_free or it.spares.has(id)))
    })
  }

  unpaid
}

// Returns the household whose redo each lettering is charged as.
fn assign_all(desk: Desk, unpaid: Candidates) -> Map<LetteringId, HouseholdId> {
  claim is_drawn_from(result, unpaid)
  claim every household_id: HouseholdId { times_assigned(result, household_id) <= 1 }
  claim every household_id, _ in unpaid { is_settled(result, unpaid, household_id) }

  // A household has the first claim on its own lettering, ahead of a guest who has moved out.
  turns = unpaid.keys().sorted_by(household_id => {
    has_own = unpaid[household_id].any(id => desk.letterings[id].household_id == household_id)
    (not has_own, Int(household_id))
  })

  var redone_as = Map<LetteringId, HouseholdId>(), tried = Set<LetteringId>()
  prove turns.all_distinct(it => it)
  for at, household_id in turns {
    invariant every other: HouseholdId {
      times_assigned(redone_as, other) <= if turns[..at].has(other) { 1 } else { 0 }
    }

    invariant every done in turns[..at] { is_settled(redone_as, unpaid, done) }

    if assign(household_id, unpaid, edit redone_as, edit tried) { tried.clear() }
  }

  redone_as
}

spec fn is_drawn_from(redone_as: Map<LetteringId, HouseholdId>, unpaid: Candidates) -> Bool {
  every id, household_id in redone_as { unpaid.get(household_id) is some(ids) and ids.has(id) }
}

spec fn times_assigned(redone_as: Map<LetteringId, HouseholdId>, household_id: HouseholdId) -> Int {
  redone_as.values().count(it => it == household_id)
}

// It has a lettering to be the redo of, or else none of its own is left.
spec fn is_settled(
  redone_as: Map<LetteringId, HouseholdId>,
  unpaid: Candidates,
  household_id: HouseholdId,
) -> Bool {
  times_assigned(redone_as, household_id) > 0
    or (unpaid.get(household_id) is some(ids) and every id in ids { redone_as.has(id) })
}

// Finds the household a lettering to be the redo of, if need be by having another household take a
// different one. That gives a maximum matching, so the bill doesn't depend on the order of turns,
// which an edit and its reversal can change.
// allow(may-not-terminate): each level adds to `tried`, which can only hold the desk's letterings.
fn assign(
  household_id: HouseholdId,
  unpaid: Candidates,
  edit redone_as: Map<LetteringId, HouseholdId>,
  edit tried: Set<LetteringId>,
) -> Bool {
  claim if is_drawn_from(old redone_as, unpaid) { is_drawn_from(redone_as, unpaid) }
  claim every other: HouseholdId {
    times_assigned(redone_as, other)
      == times_assigned(old redone_as, other) + if result and other == household_id { 1 } else { 0 }
  }

  claim every id, _ in old redone_as { redone_as.has(id) }
  claim every id in old tried { tried.has(id) }
  claim every id, other in old redone_as {
    if (old tried).has(id) { redone_as[id] == other }
  }

  claim result
    or (identical(redone_as, old redone_as)
      and every id in unpaid[household_id] { redone_as.has(id) })

  if unpaid[household_id].first_where(id => not redone_as.has(id)) is some(free) {
    redone_as[free] = household_id
    return true
  }

  for id in unpaid[household_id] {
    invariant identical(redone_as, old redone_as)
    invariant every other in old tried { tried.has(other) }

    if tried.add(id) and assign(redone_as[id], unpaid, edit redone_as, edit tried) {
      redone_as[id] = household_id
      return true
    }
  }

  false
}

// Only a wrong guess by `old_weddings` can leave a redo with no known change.
fn cause(household_id: HouseholdId, replaced: Lettering) -> EditId {
  spare = replaced.as_spare()
  spare.spoilage.cause(household_id) else spare.spoiled_by
}
