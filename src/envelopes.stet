// The current envelopes: one for each household, as it should be lettered now.
import sql { Row }
import ./guest_list { GuestList }
import ./ids { EditId, GuestId, HouseholdId }
import ./wording { Wording }

pub data Content is Row { guest_ids: List<GuestId>, wording: Wording }

// `version` is the edit that last changed the wording.
pub data Envelope is Row { content: Content, version: EditId }

pub type Envelopes = Map<HouseholdId, Envelope>

// Returns the envelopes for `list`, which `edit_id` has just changed.
pub fn regrouped(before: Envelopes, list: GuestList, edit_id: EditId) -> Envelopes {
  // Every invited guest is on their household's envelope.
  claim every id, guest in list.guests {
    result.get(guest.household_id) is some(envelope) and envelope.content.guest_ids.has(id)
  }

  // Their name is written whole on one of its lines.
  claim every _, guest in list.guests {
    result.get(guest.household_id) is some(envelope)
      and wording.is_on_a_line(envelope.content.wording, guest.name.written(list.format.style))
  }

  // They're on no other, and nobody else is on any.
  claim every household_id, envelope in result {
    every id in envelope.content.guest_ids {
      list.guests.get(id) is some(guest) and guest.household_id == household_id
    }
  }

  var after = Map<HouseholdId, Envelope>()
  households = list.households()
  for id, guest_ids in households {
    invariant every done, members in households {
      _rest.has(done)
        or (after.get(done) is some(envelope) and is_addressed_to(envelope.content, members, list))
    }

    invariant every done, envelope in after {
      households.get(done) is some(members) and is_addressed_to(envelope.content, members, list)
    }

    after[id] = revised(before.get(id), content_of(list, id, guest_ids), edit_id)
  }

  after
}

spec fn is_addressed_to(content: Content, guest_ids: [GuestId], list: GuestList) -> Bool {
  (every id in content.guest_ids { guest_ids.has(id) })
    and (every id in guest_ids {
      content.guest_ids.has(id)
        and list.guests.get(id) is some(guest)
        and wording.is_on_a_line(content.wording, guest.name.written(list.format.style))
    })
}

fn content_of(list: GuestList, id: HouseholdId, guest_ids: [GuestId]) -> Content {
  claim is_addressed_to(result, guest_ids, list)

  names = guest_ids.map(guest_id => list.guests[guest_id].name)
  Content {
    guest_ids: guest_ids.sorted_by(guest_id => Int(guest_id)),
    wording: wording.compose(names, list.addresses[id], list.format),
  }
}

fn revised(before: Envelope?, take content: Content, edit_id: EditId) -> Envelope {
  claim result.content == old content

  was = before else return Envelope { content, version: edit_id }
  version = if was.content.wording == content.wording { was.version } else { edit_id }
  Envelope { content, version }
}
