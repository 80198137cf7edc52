// Finds the households that lose by a ruin, since they have a claim on that lettering. There's more
// than one only among duplicates.
import ./census { Census }
import ./custody { Holder }
import ./desk { Desk }
import ./ids { GuestId, HouseholdId, LetteringId }
import ./letterings { Lettering }

// A household that has had a lettering. It could have it again, but for the letterings that she has
// started for its guests since. One that `is_behind` also has to wait until the lettering's last
// household reads differently.
pub data Claimant {
  household_id: HouseholdId,
  guest_ids: List<GuestId>,
  started_since: Set<LetteringId>,
  is_behind: Bool = false,
  is_guessed: Bool = false,
}

// That lettering last served one of these guests, or this household if that isn't a guess.
pub fn Claimant.has_had(self, lettering: Lettering) -> Bool {
  (lettering.household_id == @household_id and not @is_guessed)
    or lettering.content.guest_ids.any(id => @guest_ids.has(id))
}

pub fn last_holder(desk: Desk, id: LetteringId) -> Claimant {
  (lettering, now) = (desk.letterings[id], Census(desk))
  last = lettering.custody?.holders.first_where(it => it.is_last_of(lettering, now))
    else Holder { ..now.last_holders[id], last_lettering_id: Int(id) }  // An older build kept none.
  Claimant {
    household_id: lettering.household_id,
    guest_ids: lettering.content.guest_ids,
    started_since: last.started_since(desk),
  }
}

// Returns the households that have had it, other than its last.
pub fn other_holders(desk: Desk, id: LetteringId) -> List<Claimant> {
  (lettering, now) = (desk.letterings[id], Census(desk))
  var found = List<Claimant>(), is_past_last = false
  for holder in lettering.custody?.holders else [] {
    if holder.is_last_of(lettering, now) {
      is_past_last = true
      continue
    }

    // One that reads as it does would have it now, unless it's behind or a start is in its way.
    started_since = holder.started_since(desk)
    is_passed_over = started_since.is_empty()
      and holder.claiming_households(now, lettering).any(home => now.reads_as(home, lettering))
    found.push(Claimant {
      household_id: holder.household_id,
      guest_ids: holder.guest_ids,
      started_since,
      is_behind: is_past_last or is_passed_over,
      is_guessed: holder.is_guessed,
    })
  }

  found
}

// Returns the duplicates that would take a spare, if their own redos were withdrawn.
pub fn takers(desk: Desk, id: LetteringId) -> List<Claimant> {
  spare = desk.letterings[id]
  if not spare.is_spare() { return [] }
  desk.charges.filter_map((_, charge) => {
    redo = desk.letterings[charge.lettering_id]
    if redo.is_finished or not redo.is_in_use() { return none }
    if redo.content.wording != spare.content.wording { return none }
    Claimant {
      household_id: redo.household_id,
      guest_ids: redo.content.guest_ids,
      started_since: Set.of([charge.lettering_id]),
    }
  })
}

// Ends a household's claim on the letterings with its wording. Otherwise it could take one from a
// duplicate in place of its ruined one, and leave that duplicate a redo.
pub fn give_up_claims(edit desk: Desk, household_id: HouseholdId) {
  claim desk.has_same_ink(old desk) and identical(desk.envelopes, old desk.envelopes)
  claim identical(desk.waivers, old desk.waivers)

  now = Census(desk)
  for _, edit lettering in desk.letterings {
    if not now.reads_as(household_id, lettering) { continue }
    var custody = lettering.custody else continue
    custody.holders.retain(
      holder => not holder.claiming_households(now, lettering).has(household_id)
    )
    lettering.custody = custody
  }
}
