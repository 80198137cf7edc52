// A spare that an edit gives to a rival is only lent, or else reversing that edit would make them
// its redo. Its `Loan` keeps what it was as a spare, and goes on following its lender's edits.
import ./causes { Revision }
import ./census { Census }
import ./custody { Custody, Holder, Loan }
import ./desk { Desk, Matches }
import ./letterings { Lettering, Spare }
import ./wording { Wording }

// Where a rival has come to read as several spares, this gives it one that it has had before.
// Another would leave a different household with the redo.
pub fn offer_again(edit desk: Desk, was: Census, now: Census) {
  claim desk.has_same_ink(old desk) and identical(desk.envelopes, old desk.envelopes)

  var seekers = Set.of(was.rivals.keys().filter(home => not now.rivals.has(home)))
  for _, lettering in desk.letterings {
    if lettering.is_ruined() { continue }
    if seekers.has(lettering.household_id) and now.reads_as(lettering.household_id, lettering) {
      seekers.swap_remove(lettering.household_id)
    }
  }

  for _, edit lettering in desk.letterings {
    if not lettering.is_spare() or now.reads_as(lettering.household_id, lettering) { continue }
    homes = (lettering.custody else continue).holders.map(it => it.household_id)
    home = homes.first_where(it => seekers.has(it) and now.reads_as(it, lettering)) else continue
    lettering.household_id = home
    seekers.swap_remove(home)
  }
}

// Lends the spares that `matches` gives to those who were rivals, and takes back those that they
// have finished with.
pub fn settle(edit desk: Desk, was: Census, now: Census, matches: Matches, revision: Revision) {
  claim desk.has_same_ink(old desk) and identical(desk.envelopes, old desk.envelopes)

  for home, id in matches {
    (lender, guest_ids) = (was.last_holders[id], desk.envelopes[home].content.guest_ids)
    if home == lender.household_id and guest_ids == lender.guest_ids { continue }
    rival = was.homes_of(home, guest_ids).first_where(it => was.rivals.has(it)) else continue
    lend(edit desk.letterings[id], lender, was.rivals[rival])
  }

  in_use = Set.of(matches.values())
  for id in desk.letterings.keys() {
    if desk.letterings[id].is_ruined() { continue }
    is_due = not in_use.has(id) and is_due_back(desk, desk.letterings[id], now)
    follow_loan(edit desk.letterings[id], is_due, revision)
  }
}

fn lend(edit lettering: Lettering, lender: Holder, rival_wording: Wording) {
  :spare(spare) = lettering.state else return
  lettering.custody = Custody {
    holders: lettering.custody?.holders else [],
    loan: Loan { lender, spoiled_by: spare.spoiled_by, spoilage: spare.spoilage, rival_wording },
  }
}

fn is_due_back(desk: Desk, spare: Lettering, now: Census) -> Bool {
  loan = spare.custody?.loan else return false
  now.homes_of(spare.household_id, spare.content.guest_ids)
      .any(home => now.rivals.get(home) == loan.rival_wording)
    and not loan.lender.has_moved_on(desk)
}

fn follow_loan(edit lettering: Lettering, is_due: Bool, revision: Revision) {
  edit custody = lettering.custody else return
  edit loan = custody.loan else return
  if not is_due {
    return loan.spoilage.note(revision, loan.lender.household_id, lettering.inked)
  }

  lettering.household_id = loan.lender.household_id
  lettering.content.guest_ids = loan.lender.guest_ids
  lettering.state = :spare(Spare { spoiled_by: loan.spoiled_by, spoilage: loan.spoilage })
  custody.loan = none
}
