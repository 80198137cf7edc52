// Decides which of the envelopes that are waiting for ink are redos, and so are chargeable.
//
// One is a redo if an edit wasted a lettering for its household or for one of its guests, and the
// couple hasn't been charged for that lettering. So a join wastes two and makes one redo, and a
// divide wastes one and makes one redo and one first lettering.
//
// Nothing is stored until she starts a redo. Before that, it's worked out afresh from the desk, so
// there's nothing to cancel when an edit is reversed.
import ./desk { Desk, Lettering }
import ./envelopes { Envelope }
import ./ids { EditId, GuestId, HouseholdId, LetteringId }

// `replaces` is the lettering that these guests last had. That's also the one that's charged for,
// unless it was paid for already, and then came back into use in place of its own redo.
pub data Redo { replaces: LetteringId, charged_for: LetteringId, caused_by: EditId }

pub type Redos = Map<HouseholdId, Redo>

pub fn pending(desk: Desk) -> Redos {
  spares = desk.spares()
  var by_household = Map<HouseholdId, List<LetteringId>>()
  var by_guest = Map<GuestId, List<LetteringId>>()
  for id in spares {
    lettering = desk.letterings[id]
    by_household.get_or_insert(lettering.household_id, []).push(id)
    for guest_id in lettering.content.guest_ids { by_guest.get_or_insert(guest_id, []).push(id) }
  }

  // A household's own letterings come first, so that a guest who moves doesn't take one along.
  waiting = waiting_households(desk)
  own = waiting.map(id => (id, copy (by_household.get(id) else [])))
  inherited = waiting.map(id => {
    guest_ids = desk.envelopes[id].content.guest_ids
    (id, guest_ids.flat_map(guest_id => by_guest.get(guest_id) else []))
  })

  var redos = Map<HouseholdId, Redo>()
  var unpaid = Set.of(spares.filter(id => not desk.charges.has(id)))
  for (household_id, wasted) in own + inherited {
    if redos.has(household_id) { continue }
    latest_first = wasted.sorted_by(id => (-Int(spoiling_edit(desk.letterings[id])), Int(id)))
    charged_for = latest_first.first_where(id => unpaid.has(id)) else continue
    unpaid.swap_remove(charged_for)

    replaces = latest_first[0]
    caused_by = cause(desk.envelopes[household_id], desk.letterings[replaces])
    redos[household_id] = Redo { replaces, charged_for, caused_by }
  }

  redos
}

// They're ordered by their guests, whose ids outlast a join and a divide.
fn waiting_households(desk: Desk) -> List<HouseholdId> {
  matches = desk.matches()
  desk.envelopes.keys()
    .filter(id => not matches.has(id))
    .sorted_by(id => Int(desk.envelopes[id].content.guest_ids[0]))
}

fn cause(envelope: Envelope, replaced: Lettering) -> EditId {
  envelope.changes.value.cause(replaced.content, envelope.content, spoiling_edit(replaced))
}

fn spoiling_edit(spare: Lettering) -> EditId {
  spare.spoiled_by else panic("only an edit takes a lettering out of use")
}
