// Keeps a duplicate household from changing the bill when an edit is reversed.
//
// Households are *rivals* if they read the same, and there are too few letterings for them all.
// Which of them waits decides whether there's a redo. So a lettering remembers who has had it, and
// goes to the first of those who reads as it does.
import ./census { Census }
import ./custody { Custody, Holder }
import ./desk { Desk, Matches }
import ./guest_list { GuestList }
import ./ids { HouseholdId, LetteringId }
import ./letterings { Lettering }
import ./wording { Wording }

// Gives each lettering that rivals want to one of them. Call `custody.update` first.
pub fn share_out(edit desk: Desk, was: Census, now: Census) {
  claim desk.has_same_ink(old desk) and identical(desk.envelopes, old desk.envelopes)

  for household_id, id in shares(desk, now) {
    guest_ids = desk.envelopes[household_id].content.guest_ids
    custody.hand_over(
      edit desk,
      id,
      Holder { ..was.last_holders[id], household_id, guest_ids },
      now,
    )
  }
}

// A new holder comes last, so the same rivals get the same shares, whatever was edited in between.
fn shares(desk: Desk, now: Census) -> Matches {
  var given = Map<HouseholdId, LetteringId>(), left_over = Map<Wording, List<LetteringId>>()
  for id in desk.letterings.keys().sorted_by(id => -Int(id)) {
    lettering = desk.letterings[id]
    (lines, custody) = (lettering.content.wording, lettering.custody else continue)
    claimants = custody.holders.flat_map(
      holder => holder.claiming_households(now, lettering).filter(home => {
        now.rivals.get(home) == lines and not given.has(home) and not holder.has_moved_on(desk)
      })
    )

    match claimants.first() {
      some(home) => given[home] = id
      none => left_over.get_or_insert(lines, []).push(id)
    }
  }

  // A rival that had a lettering comes ahead of one that was waiting.
  served =
    desk.letterings.filter_map((_, it) => if it.is_ruined() { none } else { it.household_id })
  for home in served + now.rivals.keys() {
    edit ids = left_over.get(now.rivals.get(home) else continue) else continue
    if not given.has(home) and ids.pop() is some(id) { given[home] = id }
  }

  given
}

// ## Letterings that an older build passed on

// It kept no holders, but a lettering's first is known by the guests that it was started for.
pub fn recover(edit desk: Desk, list: GuestList) {
  claim desk.has_same_ink(old desk) and identical(desk.envelopes, old desk.envelopes)

  var has_found_any = false
  for id, edit lettering in desk.letterings {
    if lettering.is_ruined() { continue }
    if lettering.custody is none and first_holder(id, lettering, list) is some(holder) {
      lettering.custody = Custody { holders: [holder] }
      has_found_any = true
    }

    correct_guess(edit lettering)
  }

  if has_found_any { desk.rematch() }
}

// Returns none unless those of them who are still invited are together in another household.
fn first_holder(id: LetteringId, lettering: Lettering, list: GuestList) -> Holder? {
  // That build had no families, which keep their ink whoever leaves them.
  if lettering.is_for_a_family() { return none }

  guest_ids = lettering.inked.names.keys().filter(guest => list.guests.has(guest))
  [household_id] =
    Set.of(guest_ids.map(guest => list.guests[guest].household_id)).keys() else return none
  if household_id == lettering.household_id { return none }
  Holder {
    household_id,
    guest_ids,
    envelopes_alike: 1,
    last_lettering_id: Int(id),
    is_guessed: true,
  }
}

// A spare that was never passed on does record its household, wherever its guests have gone since.
// Builds from before `is_guessed` saved their guesses too, so this can't go by that.
fn correct_guess(edit lettering: Lettering) {
  if not lettering.is_spare() or lettering.is_for_a_family() { return }
  edit custody = lettering.custody else return
  if custody.holders.size != 1 { return }
  edit holder = custody.holders[0]
  if holder.guest_ids.any(id => lettering.content.guest_ids.has(id)) {
    holder.household_id = lettering.household_id
    holder.is_guessed = false
  }
}
