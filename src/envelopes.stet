// The current envelopes: one for each household, as it should be lettered now.
import sql { Row }
import ./guest_list { Guest, GuestList }
import ./ids { EditId, GuestId, HouseholdId }
import ./wording { Addressees, PairedNames, Wording }

pub data Content is Row { guest_ids: List<GuestId>, wording: Wording }

// `version` is the edit that last changed the wording.
pub data Envelope is Row { content: Content, version: EditId }

pub type Envelopes = Map<HouseholdId, Envelope>

// There's an envelope for each household of `list` and no other, composed from what the list says.
pub spec fn are_current(envelopes: Envelopes, list: GuestList) -> Bool {
  (every _, guest in list.guests { envelopes.has(guest.household_id) })
    and (every id, envelope in envelopes { is_content_of(envelope.content, list, id) })
}

spec fn is_content_of(content: Content, list: GuestList, id: HouseholdId) -> Bool {
  not content.guest_ids.is_empty()
    and is_permutation(content.guest_ids, list.ids_at(id))
    and list.addresses.get(id) is some(address)
    and list.addressees(id, list.ids_at(id)) returns _
    and wording.compose(addressees_at(list, id), address, list.format) returns _
    and content.wording == wording.compose(addressees_at(list, id), address, list.format)
}

spec fn addressees_at(list: GuestList, id: HouseholdId) -> Addressees {
  list.addressees(id, list.ids_at(id))
}

pub proof fn everyone_is_on_one_envelope(envelopes: Envelopes, list: GuestList) {
  require are_current(envelopes, list)

  // Every invited guest is on their household's envelope.
  claim every id, guest in list.guests {
    envelopes.get(guest.household_id) is some(envelope) and envelope.content.guest_ids.has(id)
  }

  // Their name is whole on one of its lines, or else the family's or the pair's that covers them
  // is.
  claim every id, guest in list.guests {
    envelopes.get(guest.household_id) is some(envelope)
      and is_named_in(envelope.content.wording, list, id, guest)
  } by {
    guest_is_named(envelopes[guest.household_id].content, list, id)
  }

  // They're on no other, and nobody else is on any.
  claim every household_id, envelope in envelopes {
    every id in envelope.content.guest_ids {
      list.guests.get(id) is some(guest) and guest.household_id == household_id
    }
  }
}

spec fn is_named_in(lines: [Text], list: GuestList, id: GuestId, guest: Guest) -> Bool {
  if list.family_names.get(guest.household_id) is some(name) {
    lines.first() == wording.family_line(name)
  } else if list.pairs.get(id) is some(pair)
      and adult_at(list, guest.household_id, pair.first_guest_id) is some(first)
      and adult_at(list, guest.household_id, pair.second_guest_id) is some(second) {
    PairedNames { first, second, form: pair.form }.is_whole_in(lines, list.format.style)
  } else {
    wording.is_on_a_line(lines, guest.name.written(list.format.style))
  }
}

proof fn guest_is_named(content: Content, list: GuestList, id: GuestId) {
  require list.guests.has(id), is_content_of(content, list, list.guests[id].household_id)

  claim is_named_in(content.wording, list, id, list.guests[id])

  home = list.guests[id].household_id
  is_addressed(list, id)
  if not list.family_names.has(home) {
    match list.shown_pair(id) {
      // A pair that shows covers them.
      some(names) => { prove names.is_whole_in(content.wording, list.format.style) }
      none => {
        // Otherwise they're written by themselves.
        prove wording.is_on_a_line(content.wording, list.guests[id].name.written(list.format.style))
      }
    }
  }
}

proof fn is_addressed(list: GuestList, id: GuestId) {
  require list.guests.has(id)

  claim if list.addressees(
    list.guests[id].household_id,
    list.ids_at(list.guests[id].household_id),
  ) returns to {
    match list.shown_pair(id) {
      some(names) => to.pairs.has(names)
      none => to.singles.has(list.guests[id].name)
    }
  }

  ids = list.ids_at(list.guests[id].household_id)
  prove ids.has(id)
  if list.shown_pair(id) is some(names) {
    first = list.pairs[id].first_guest_id
    prove ids.has(first) and list.shown_pair(first) == names
  }
}

spec fn adult_at(list: GuestList, household_id: HouseholdId, id: GuestId) -> wording.Name? {
  guest = try list.guests.get(id)
  if guest.household_id == household_id and not guest.name.is_child { guest.name } else { none }
}

// Two households have the same addressees, address and format, whatever their ids and order are.
pub spec fn are_alike(a: GuestList, in_a: HouseholdId, b: GuestList, in_b: HouseholdId) -> Bool {
  b.addressees(in_b, b.ids_at(in_b)) returns _
    and addressees_at(a, in_a).are_like(addressees_at(b, in_b))
    and a.addresses.get(in_a) == b.addresses.get(in_b)
    and a.format == b.format
}

// The wording doesn't depend on the edits that led to a household, or on the rest of the list.
pub proof fn alike_households_read_alike(
  was: Envelopes,
  was_list: GuestList,
  was_id: HouseholdId,
  now: Envelopes,
  list: GuestList,
  id: HouseholdId,
) {
  require are_current(was, was_list), was.has(was_id)
  require are_current(now, list), are_alike(was_list, was_id, list, id)

  claim now.has(id) and now[id].content.wording == was[was_id].content.wording

  is_addressed(was_list, was_list.ids_at(was_id)[0])
  prove not list.ids_at(id).is_empty()
  prove list.guests.get(list.ids_at(id)[0])?.household_id == id
  wording.order_is_ignored(
    addressees_at(was_list, was_id),
    addressees_at(list, id),
    list.addresses[id],
    list.format,
  )
}

// Returns the envelopes for `list`, which `edit_id` has just changed.
pub fn regrouped(before: Envelopes, list: GuestList, edit_id: EditId) -> Envelopes {
  claim are_current(result, list)
  claim have_their_versions(result, before, edit_id)

  var after = Map<HouseholdId, Envelope>()
  households = list.households()
  for id, guest_ids in households {
    invariant every done, _ in households { _rest.has(done) or after.has(done) }

    after[id] = revised(before.get(id), content_of(list, id, guest_ids), edit_id)
  }

  after
}

// An envelope gets a new version just when its wording changes.
pub spec fn have_their_versions(after: Envelopes, before: Envelopes, edit_id: EditId) -> Bool {
  every id, envelope in after { has_its_version(envelope, before.get(id), edit_id) }
}

spec fn has_its_version(envelope: Envelope, before: Envelope?, edit_id: EditId) -> Bool {
  if before is some(was) and was.content.wording == envelope.content.wording {
    envelope.version == was.version
  } else {
    envelope.version == edit_id
  }
}

fn content_of(list: GuestList, id: HouseholdId, guest_ids: [GuestId]) -> Content {
  proved require not guest_ids.is_empty() and guest_ids == list.ids_at(id)
  claim is_content_of(result, list, id)

  Content {
    guest_ids: guest_ids.sorted_by(guest_id => Int(guest_id)),
    wording: wording.compose(list.addressees(id, guest_ids), list.addresses[id], list.format),
  }
}

fn revised(before: Envelope?, take content: Content, edit_id: EditId) -> Envelope {
  claim result.content == old content

  was = before else return Envelope { content, version: edit_id }
  version = if was.content.wording == content.wording { was.version } else { edit_id }
  Envelope { content, version }
}
