// Keeps a duplicate household from changing the bill when an edit is reversed.
//
// Households are *rivals* if they read the same, and there are too few letterings for them all.
// Which of them waits decides whether there's a redo. So a lettering remembers who has had it, and
// goes to the first of those who reads as it does.
import ./census { Census }
import ./custody { Holder }
import ./desk { Desk, Matches }
import ./ids { HouseholdId, LetteringId }
import ./wording { Wording }

// Gives each lettering that rivals want to one of them. Call `custody.update` first.
pub fn share_out(edit desk: Desk, was: Census, now: Census) {
  claim desk.has_same_ink(old desk) and identical(desk.envelopes, old desk.envelopes)

  for household_id, id in shares(desk, now) {
    guest_ids = desk.envelopes[household_id].content.guest_ids
    holder = Holder { ..was.last_holders[id], household_id, guest_ids }
    custody.hand_over(edit desk, id, holder, now)
  }
}

// A new holder comes last, so the same rivals get the same shares, whatever was edited in between.
fn shares(desk: Desk, now: Census) -> Matches {
  var given = Map<HouseholdId, LetteringId>(), left_over = Map<Wording, List<LetteringId>>()
  for id in desk.letterings.keys().sorted_by(id => -Int(id)) {
    lettering = desk.letterings[id]
    (lines, custody) = (lettering.content.wording, lettering.custody else continue)
    entitled = custody.holders.flat_map(
      holder => holder.claiming_households(now, lettering).filter(home => {
        now.rivals.get(home) == lines and not given.has(home) and not holder.has_moved_on(desk)
      })
    )

    match entitled.first() {
      some(home) => given[home] = id
      none => left_over.get_or_insert(lines, []).push(id)
    }
  }

  // A rival that had a lettering comes ahead of one that was waiting.
  served =
    desk.letterings.filter_map((_, it) => if it.is_ruined() { none } else { it.household_id })
  for home in served + now.rivals.keys() {
    edit ids = left_over.get(now.rivals.get(home) else continue) else continue
    if not given.has(home) and ids.pop() is some(id) { given[home] = id }
  }

  given
}
