// The current envelopes: one for each household, as it should be lettered now.
import sql { Row }
import ./guest_list { GuestList }
import ./ids { EditId, GuestId, HouseholdId }
import ./wording { Wording }

pub data Content is Row { guest_ids: List<GuestId>, wording: Wording }

// `version` is the edit that last changed the wording.
pub data Envelope is Row { content: Content, version: EditId }

pub type Envelopes = Map<HouseholdId, Envelope>

// Returns the envelopes for `list`, which `edit_id` has just changed.
pub fn regrouped(before: Envelopes, list: GuestList, edit_id: EditId) -> Envelopes {
  var after = Map<HouseholdId, Envelope>()
  for id, guest_ids in list.households() {
    after[id] = revised(before.get(id), content_of(list, id, guest_ids), edit_id)
  }

  after
}

fn content_of(list: GuestList, id: HouseholdId, guest_ids: [GuestId]) -> Content {
  names = guest_ids.map(guest_id => list.guests[guest_id].name)
  Content {
    guest_ids: guest_ids.sorted_by(guest_id => Int(guest_id)),
    wording: wording.compose(names, list.addresses[id], list.format),
  }
}

fn revised(before: Envelope?, take content: Content, edit_id: EditId) -> Envelope {
  was = before else return Envelope { content, version: edit_id }
  version = if was.content.wording == content.wording { was.version } else { edit_id }
  Envelope { content, version }
}
