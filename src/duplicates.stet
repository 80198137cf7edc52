// Keeps a duplicate household from changing the bill when an edit is reversed.
//
// Households are *rivals* if they read the same, and there are too few letterings for them all.
// Which of them waits decides whether there's a redo. So a lettering remembers who has had it, and
// goes to the first of those who reads as it does. A spare that an edit gives to a rival is only
// lent, or else reversing that edit would make them its redo.
import ./causes { Revision, Spoilage }
import ./census { Census }
import ./custody { Custody, Holder, Loan }
import ./desk { Desk, Matches }
import ./guest_list { GuestList }
import ./ids { EditId, GuestId, HouseholdId, LetteringId }
import ./letterings { Lettering, Spare }
import ./wording { Wording }

// ## Sharing among rivals

// Gives each lettering that rivals want to one of them. Call `custody.update` first.
pub fn share_out(edit desk: Desk, was: Census, now: Census) {
  claim desk.has_same_ink(old desk) and identical(desk.envelopes, old desk.envelopes)

  for household_id, id in shares(desk, now) {
    guest_ids = desk.envelopes[household_id].content.guest_ids
    custody.hand_over(
      edit desk,
      id,
      Holder { ..was.last_holders[id], household_id, guest_ids },
      now,
    )
  }
}

// A new holder comes last, so the same rivals get the same shares, whatever was edited in between.
fn shares(desk: Desk, now: Census) -> Matches {
  var given = Map<HouseholdId, LetteringId>(), left_over = Map<Wording, List<LetteringId>>()
  for id in desk.letterings.keys().sorted_by(id => -Int(id)) {
    lettering = desk.letterings[id]
    (lines, custody) = (lettering.content.wording, lettering.custody else continue)
    claimants = custody.holders.flat_map(
      holder => holder.claiming_households(now, lettering).filter(home => {
        now.rivals.get(home) == lines and not given.has(home) and not holder.has_moved_on(desk)
      })
    )

    match claimants.first() {
      some(home) => given[home] = id
      none => left_over.get_or_insert(lines, []).push(id)
    }
  }

  // A rival that had a lettering comes ahead of one that was waiting.
  served =
    desk.letterings.filter_map((_, it) => if it.is_ruined() { none } else { it.household_id })
  for home in served + now.rivals.keys() {
    edit ids = left_over.get(now.rivals.get(home) else continue) else continue
    if not given.has(home) and ids.pop() is some(id) { given[home] = id }
  }

  given
}

// ## Lending to a rival

// Where a rival has come to read as several spares, this gives it one that it has had before.
// Another would leave a different household with the redo.
pub fn offer_old_loans(edit desk: Desk, was: Census, now: Census) {
  claim desk.has_same_ink(old desk) and identical(desk.envelopes, old desk.envelopes)

  var seekers = Set.of(was.rivals.keys().filter(home => not now.rivals.has(home)))
  for _, lettering in desk.letterings {
    if lettering.is_ruined() { continue }
    if seekers.has(lettering.household_id) and now.reads_as(lettering.household_id, lettering) {
      seekers.swap_remove(lettering.household_id)
    }
  }

  for _, edit lettering in desk.letterings {
    if not lettering.is_spare() or now.reads_as(lettering.household_id, lettering) { continue }
    homes = (lettering.custody else continue).holders.map(it => it.household_id)
    home = homes.first_where(it => seekers.has(it) and now.reads_as(it, lettering)) else continue
    lettering.household_id = home
    seekers.swap_remove(home)
  }
}

// Lends the spares that `matches` gives to those who were rivals, and takes back those that they
// have finished with.
pub fn settle_loans(
  edit desk: Desk,
  was: Census,
  now: Census,
  matches: Matches,
  revision: Revision,
) {
  claim desk.has_same_ink(old desk) and identical(desk.envelopes, old desk.envelopes)

  for home, id in matches {
    (lender, guest_ids) = (was.last_holders[id], desk.envelopes[home].content.guest_ids)
    if home == lender.household_id and guest_ids == lender.guest_ids { continue }
    rival = was.homes_of(home, guest_ids).first_where(it => was.rivals.has(it)) else continue
    lend(edit desk.letterings[id], lender, was.rivals[rival])
  }

  in_use = Set.of(matches.values())
  for id in desk.letterings.keys() {
    is_due = not in_use.has(id) and is_due_back(desk, desk.letterings[id], now)
    follow_loan(edit desk.letterings[id], is_due, revision)
  }
}

fn lend(edit lettering: Lettering, lender: Holder, rival_wording: Wording) {
  :spare(spare) = lettering.state else return
  lettering.custody = Custody {
    holders: lettering.custody?.holders else [],
    loan: Loan { lender, spoiled_by: spare.spoiled_by, spoilage: spare.spoilage, rival_wording },
  }
}

fn is_due_back(desk: Desk, spare: Lettering, now: Census) -> Bool {
  loan = spare.custody?.loan else return false
  now.homes_of(spare.household_id, spare.content.guest_ids)
      .any(home => now.rivals.get(home) == loan.rival_wording)
    and not loan.lender.has_moved_on(desk)
}

fn follow_loan(edit lettering: Lettering, is_due: Bool, revision: Revision) {
  edit custody = lettering.custody else return
  edit loan = custody.loan else return
  if not is_due {
    return loan.spoilage.note(revision, loan.lender.household_id, lettering.inked)
  }

  lettering.household_id = loan.lender.household_id
  lettering.content.guest_ids = loan.lender.guest_ids
  lettering.state = :spare(Spare { spoiled_by: loan.spoiled_by, spoilage: loan.spoilage })
  custody.loan = none
}

// ## When a lettering is ruined

// A household that has had a lettering. It could have it again, but for the letterings that she has
// started for its guests since. One that `is_behind` also has to wait until the lettering's last
// household reads differently.
pub data Claimant {
  household_id: HouseholdId,
  guest_ids: List<GuestId>,
  started_since: Set<LetteringId>,
  is_behind: Bool = false,
  is_guessed: Bool = false,
}

// That lettering last served one of these guests, or this household if that isn't a guess.
pub fn Claimant.has_had(self, lettering: Lettering) -> Bool {
  (lettering.household_id == @household_id and not @is_guessed)
    or lettering.content.guest_ids.any(id => @guest_ids.has(id))
}

pub fn last_claimant(desk: Desk, id: LetteringId) -> Claimant {
  (lettering, now) = (desk.letterings[id], Census(desk))
  last = lettering.custody?.holders.first_where(it => it.is_last_of(lettering, now))
    else Holder { ..now.last_holders[id], last_lettering_id: Int(id) }  // An older build kept none.
  Claimant {
    household_id: lettering.household_id,
    guest_ids: lettering.content.guest_ids,
    started_since: last.started_since(desk),
  }
}

// Returns those other than its last household.
pub fn other_claimants(desk: Desk, id: LetteringId) -> List<Claimant> {
  (lettering, now) = (desk.letterings[id], Census(desk))
  var found = List<Claimant>(), is_past_last = false
  for holder in lettering.custody?.holders else [] {
    if holder.is_last_of(lettering, now) {
      is_past_last = true
      continue
    }

    // One that reads as it does would have it now, unless it's behind or a start is in its way.
    started_since = holder.started_since(desk)
    is_passed_over = started_since.is_empty()
      and holder.claiming_households(now, lettering).any(home => now.reads_as(home, lettering))
    found.push(Claimant {
      household_id: holder.household_id,
      guest_ids: holder.guest_ids,
      started_since,
      is_behind: is_past_last or is_passed_over,
      is_guessed: holder.is_guessed,
    })
  }

  found
}

// Returns the duplicates that would take a spare, if their own redos were withdrawn.
pub fn takers(desk: Desk, id: LetteringId) -> List<Claimant> {
  spare = desk.letterings[id]
  if not spare.is_spare() { return [] }
  desk.charges.filter_map((_, charge) => {
    redo = desk.letterings[charge.lettering_id]
    if redo.is_finished or not redo.is_in_use() { return none }
    if redo.content.wording != spare.content.wording { return none }
    Claimant {
      household_id: redo.household_id,
      guest_ids: redo.content.guest_ids,
      started_since: Set.of([charge.lettering_id]),
    }
  })
}

// Ends a household's claim on the letterings with its wording. Otherwise it could take one from a
// duplicate in place of its ruined one, and leave that duplicate a redo.
pub fn give_up_claims(edit desk: Desk, household_id: HouseholdId) {
  claim desk.has_same_ink(old desk) and identical(desk.envelopes, old desk.envelopes)
  claim identical(desk.waivers, old desk.waivers)

  now = Census(desk)
  for _, edit lettering in desk.letterings {
    if not now.reads_as(household_id, lettering) { continue }
    var custody = lettering.custody else continue
    custody.holders.retain(
      holder => not holder.claiming_households(now, lettering).has(household_id)
    )
    lettering.custody = custody
  }
}

// ## Letterings that an older build passed on

// It kept no holders, but a lettering's first is known by the guests that it was started for.
pub fn recover(edit desk: Desk, list: GuestList) {
  claim desk.has_same_ink(old desk) and identical(desk.envelopes, old desk.envelopes)

  var has_found_any = false
  for id, edit lettering in desk.letterings {
    if lettering.is_ruined() { continue }
    if lettering.custody is none and first_holder(id, lettering, list) is some(holder) {
      lettering.custody = Custody { holders: [holder] }
      has_found_any = true
    }

    correct_guess(edit lettering)
  }

  if has_found_any { desk.rematch() }
}

// Returns none unless those of them who are still invited are together in another household.
fn first_holder(id: LetteringId, lettering: Lettering, list: GuestList) -> Holder? {
  // That build had no families, which keep their ink whoever leaves them.
  if lettering.is_for_a_family() { return none }

  guest_ids = lettering.inked.names.keys().filter(guest => list.guests.has(guest))
  [household_id] =
    Set.of(guest_ids.map(guest => list.guests[guest].household_id)).keys() else return none
  if household_id == lettering.household_id { return none }
  Holder {
    household_id,
    guest_ids,
    envelopes_alike: 1,
    last_lettering_id: Int(id),
    is_guessed: true,
  }
}

// A spare that was never passed on does record its household, wherever its guests have gone since.
// Builds from before `is_guessed` saved their guesses too, so this can't go by that.
fn correct_guess(edit lettering: Lettering) {
  if not lettering.is_spare() or lettering.is_for_a_family() { return }
  edit custody = lettering.custody else return
  if custody.holders.size != 1 { return }
  edit holder = custody.holders[0]
  if holder.guest_ids.any(id => lettering.content.guest_ids.has(id)) {
    holder.household_id = lettering.household_id
    holder.is_guessed = false
  }
}
