// Who is where, and whose each lettering is, at one moment. Two of these show what an edit moved.
import ./custody { Holder }
import ./desk { Desk }
import ./ids { GuestId, HouseholdId, LetteringId }
import ./letterings { Lettering }
import ./wording { Wording }

// `readers` has the households that read as each wording. Several are duplicates, and they're
// `rivals` too if there are too few letterings for them all.
pub type Census {
  pub readonly households: Set<HouseholdId>,
  pub readonly homes: Map<GuestId, HouseholdId>,
  pub readonly readers: Map<Wording, List<HouseholdId>>,
  pub readonly rivals: Map<HouseholdId, Wording>,
  pub readonly last_holders: Map<LetteringId, Holder>,
}

pub fn Census.new(desk: Desk) -> Census {
  var homes = Map<GuestId, HouseholdId>(), readers = Map<Wording, List<HouseholdId>>()
  for id, envelope in desk.envelopes {
    readers.get_or_insert(envelope.content.wording, []).push(id)
    for guest_id in envelope.content.guest_ids { homes[guest_id] = id }
  }

  var last_holders = Map<LetteringId, Holder>(), supply = Map<Wording, Int>()
  for id, lettering in desk.letterings {
    if lettering.is_ruined() { continue }
    envelopes_alike = readers.get(lettering.content.wording)?.size else 0
    if envelopes_alike > 1 { supply.increment(lettering.content.wording) }
    last_holders[id] = Holder {
      household_id: lettering.household_id,
      guest_ids: lettering.content.guest_ids,
      envelopes_alike,
      last_lettering_id: desk.last_lettering_id,
    }
  }

  var rivals = Map<HouseholdId, Wording>()
  for lines, ids in readers {
    if ids.size <= (supply.get(lines) else 1) { continue }
    for id in ids { rivals[id] = lines }
  }

  Census { households: Set.of(desk.envelopes.keys()), homes, readers, rivals, last_holders }
}

// Returns that household, if it's on the list, and then those of its guests.
pub fn Census.homes_of(self, household_id: HouseholdId, guest_ids: [GuestId]) -> List<HouseholdId> {
  [household_id].filter(id => @households.has(id)) + guest_ids.filter_map(id => @homes.get(id))
}

pub fn Census.is_invited(self, guest_id: GuestId) -> Bool { @homes.has(guest_id) }

// Returns the household that has all those guests, with or without others.
pub fn Census.shared_home(self, guest_ids: [GuestId]) -> HouseholdId? {
  home = try @homes.get(try guest_ids.first())
  if guest_ids.all(id => @homes.get(id) == home) { home } else { none }
}

pub fn Census.guests_of(self, household_id: HouseholdId) -> List<GuestId> {
  @homes.filter_map((id, home) => if home == household_id { id } else { none })
}

// Returns the household that has just those guests.
pub fn Census.own_home(self, guest_ids: [GuestId]) -> HouseholdId? {
  home = try @shared_home(guest_ids)
  if @guests_of(home).size == guest_ids.size { home } else { none }
}

pub fn Census.reads_as(self, home: HouseholdId, lettering: Lettering) -> Bool {
  @readers.get(lettering.content.wording) is some(homes) and homes.has(home)
}
