// Who is invited, and how they're grouped into households. A household lasts as long as it has a
// guest.
import sql { Row }
import ./ids { GuestId, HouseholdId }
import ./pairs { Pair }
import ./phrase { Phrase }
import ./wording { Address, Addressees, Format, Name, PairedNames }

// These are quotas, to bound what one couple can store.
pub const max_guests = 2_000
pub const max_household_size = 50

pub data Guest is Row { household_id: HouseholdId, name: Name }

// `pairs` has each pair under both of its guests.
pub type GuestList {
  pub format: Format,
  pub readonly addresses: Map<HouseholdId, Address> = Map(),
  pub readonly family_names: Map<HouseholdId, Phrase> = Map(),
  pub readonly guests: Map<GuestId, Guest> = Map(),
  pub readonly pairs: Map<GuestId, Pair> = Map(),
  pub readonly last_id: Int = 0,
}
  // Every guest's household exists.
  claim every _, guest in @guests { @addresses.has(guest.household_id) }
  // A new guest or household never takes the place of one that's there.
  claim every id, _ in @guests { Int(id) <= @last_id }
  claim every id, _ in @addresses { Int(id) <= @last_id }
  // A pair is two different invited guests, and neither of them is in any other.
  claim every id, pair in @pairs { @guests.has(id) and is_mutual(@pairs, id, pair) }

fn is_mutual(all: Map<GuestId, Pair>, id: GuestId, pair: Pair) -> Bool {
  pair.has(id)
    and pair.first_guest_id != pair.second_guest_id
    and all.get(pair.first_guest_id) == pair
    and all.get(pair.second_guest_id) == pair
}

pub type Refusal =
  | no_such_guest
  | no_such_household
  | same_household
  | nobody_named
  | not_in_household
  | nobody_left
  | household_full
  | list_full
  | cannot_pair
  | already_paired
  | not_paired

pub fn GuestList.new(format: Format) -> GuestList { GuestList { format } }

pub fn GuestList.restore(
  format: Format,
  take addresses: Map<HouseholdId, Address>,
  take family_names: Map<HouseholdId, Phrase>,
  take guests: Map<GuestId, Guest>,
  take pairs: Map<GuestId, Pair>,
  last_id: Int,
) -> GuestList {
  require guests.all((id, guest) => Int(id) <= last_id and addresses.has(guest.household_id))
  require addresses.all((id, _) => Int(id) <= last_id)
  require pairs.all((id, pair) => guests.has(id) and is_mutual(pairs, id, pair))

  GuestList { format, addresses, family_names, guests, pairs, last_id }
}

pub fn GuestList.guest(self, id: GuestId) -> Guest {
  @guests.get(id) else fail Refusal.no_such_guest
}

pub fn GuestList.address(self, id: HouseholdId) -> Address {
  @addresses.get(id) else fail Refusal.no_such_household
}

pub fn GuestList.pair_of(self, id: GuestId) -> Pair {
  if not @guests.has(id) { fail Refusal.no_such_guest }
  @pairs.get(id) else fail Refusal.not_paired
}

pub fn GuestList.members(self, id: HouseholdId) -> List<GuestId> {
  @guests.filter_map((guest_id, guest) => if guest.household_id == id { guest_id } else { none })
}

// Returns each household's guests.
pub fn GuestList.households(self) -> Map<HouseholdId, List<GuestId>> {
  claim every id, ids in result { not ids.is_empty() and ids == @ids_at(id) }
  claim every id, guest in @guests { result.get(guest.household_id) is some(ids) and ids.has(id) }
  claim every household_id, ids in result {
    every id in ids {
      @guests.get(id) is some(guest) and guest.household_id == household_id
    }
  }

  var households = Map<HouseholdId, List<GuestId>>()
  spec var done = 0
  for id, guest in @guests {
    invariant 0 <= done <= @guests.size and _rest.entry_list() == @guests.entry_list()[done..]
    invariant every home: HouseholdId {
      (households.get(home) else [])
        == @guests.entry_list()[..done]
          .filter(it => it.value.household_id == home)
          .map(it => it.key)
    }

    households.get_or_insert(guest.household_id, []).push(id)
    spec done += 1
  }

  households
}

pub spec fn GuestList.ids_at(self, id: HouseholdId) -> [GuestId] {
  @guests.entry_list().filter(it => it.value.household_id == id).map(it => it.key)
}

// Returns each pair once, under its first guest.
pub fn GuestList.pairs_by_first(self) -> Map<GuestId, Pair> {
  @pairs.filter((id, pair) => id == pair.first_guest_id)
}

// Returns the names of the guest's pair, if it shows.
pub fn GuestList.shown_pair(self, id: GuestId) -> PairedNames? {
  pair = try @pairs.get(id)
  (first, second) = (@guests[pair.first_guest_id], @guests[pair.second_guest_id])
  if first.household_id != second.household_id { return none }
  pair.shown(first.name, second.name)
}

// `guest_ids` are the household's own.
pub fn GuestList.addressees(self, id: HouseholdId, guest_ids: [GuestId]) -> Addressees {
  claim result.family_name == @family_names.get(id)
  claim if guest_ids.is_empty() { result.pairs.is_empty() and result.singles.is_empty() }
  claim every guest_id in guest_ids {
    match @shown_pair(guest_id) {
      none => result.singles.has(@guests[guest_id].name)
      some(names) => @pairs[guest_id].first_guest_id != guest_id or result.pairs.has(names)
    }
  }

  Addressees {
    family_name: @family_names.get(id),
    pairs: guest_ids
      .filter(guest_id => @pairs.get(guest_id)?.first_guest_id == guest_id)
      .filter_map(guest_id => @shown_pair(guest_id)),
    singles: guest_ids
      .filter(guest_id => @shown_pair(guest_id) is none)
      .map(guest_id => @guests[guest_id].name),
  }
}

fn GuestList.next_id(edit self) -> Int {
  @last_id += 1
  @last_id
}

fn GuestList.check_room(self, id: HouseholdId, arriving: Size) {
  if not @addresses.has(id) { fail Refusal.no_such_household }
  if @members(id).size + arriving > max_household_size { fail Refusal.household_full }
}

fn GuestList.drop_if_empty(edit self, id: HouseholdId) {
  if @guests.all((_, guest) => guest.household_id != id) { @drop_household(id) }
}

fn GuestList.drop_household(edit self, id: HouseholdId) {
  proved require every _, guest in @guests { guest.household_id != id }

  @addresses.swap_remove(id)
  @family_names.swap_remove(id)
}

pub fn GuestList.add_household(
  edit self,
  address: Address,
  names: [Name],
) -> (HouseholdId, List<GuestId>) {
  if names.is_empty() { fail Refusal.nobody_named }
  if names.size > max_household_size { fail Refusal.household_full }
  if @guests.size + names.size > max_guests { fail Refusal.list_full }

  id = HouseholdId(@next_id())
  @addresses[id] = address
  var guest_ids = List<GuestId>()
  for name in names { guest_ids.push(@add_guest(id, name)) }
  (id, guest_ids)
}

pub fn GuestList.remove_household(edit self, id: HouseholdId) {
  if not @addresses.has(id) { fail Refusal.no_such_household }
  @pairs = @pairs.filter((_, pair) => {
    @guests[pair.first_guest_id].household_id != id
      and @guests[pair.second_guest_id].household_id != id
  })

  @guests.retain((_, guest) => guest.household_id != id)
  @drop_household(id)
}

pub fn GuestList.correct_address(edit self, id: HouseholdId, address: Address) {
  if not @addresses.has(id) { fail Refusal.no_such_household }
  @addresses[id] = address
}

pub fn GuestList.set_family_name(edit self, id: HouseholdId, family_name: Phrase?) {
  if not @addresses.has(id) { fail Refusal.no_such_household }
  match family_name {
    some(name) => @family_names[id] = name
    none => @family_names.swap_remove(id)
  }
}

pub fn GuestList.add_guest(edit self, household_id: HouseholdId, name: Name) -> GuestId {
  @check_room(household_id, 1)
  if @guests.size >= max_guests { fail Refusal.list_full }

  id = GuestId(@next_id())
  @guests[id] = Guest { household_id, name }
  id
}

pub fn GuestList.correct_name(edit self, id: GuestId, name: Name) {
  @guests[id] = Guest { ..@guest(id), name }
}

pub fn GuestList.remove_guest(edit self, id: GuestId) {
  @end_pair(id)
  guest = @guests.swap_remove(id) else fail Refusal.no_such_guest
  @drop_if_empty(guest.household_id)
}

// For two who are paired already, this sets their order and form.
pub fn GuestList.pair(edit self, pair: Pair) {
  claim if succeeds { @pairs.get(pair.first_guest_id) == pair }

  // It never takes anyone from their partner.
  claim every id, was in old @pairs { @pairs.get(id) is some(it) and it.has(was.partner_of(id)) }

  (first_id, second_id) = (pair.first_guest_id, pair.second_guest_id)
  (first, second) = (@guest(first_id), @guest(second_id))
  if first_id == second_id
      or first.household_id != second.household_id
      or pair.shown(first.name, second.name) is none {
    fail Refusal.cannot_pair
  }

  // These are the same just when both are free, or they're paired with each other.
  if @pairs.get(first_id) != @pairs.get(second_id) { fail Refusal.already_paired }

  @pairs[first_id] = pair
  @pairs[second_id] = pair
}

pub fn GuestList.unpair(edit self, id: GuestId) {
  _ = @pair_of(id)
  @end_pair(id)
}

fn GuestList.end_pair(edit self, id: GuestId) {
  pair = @pairs.get(id) else return
  @pairs.swap_remove(pair.first_guest_id)
  @pairs.swap_remove(pair.second_guest_id)
}

// Regrouping never drops, adds or renames anyone, and never makes, ends or alters a pair.
spec fn has_same_people(a: GuestList, b: GuestList) -> Bool {
  identical(a.pairs, b.pairs)
    and every id: GuestId { a.guests.get(id)?.name == b.guests.get(id)?.name }
}

pub fn GuestList.move_guest(edit self, id: GuestId, to: HouseholdId) {
  claim has_same_people(self, old self)

  guest = @guest(id)
  if guest.household_id == to { fail Refusal.same_household }
  @check_room(to, 1)

  @guests[id] = Guest { household_id: to, name: guest.name }
  @drop_if_empty(guest.household_id)
}

// The joined household has the id and the address of `into`.
pub fn GuestList.join(edit self, id: HouseholdId, into: HouseholdId) {
  claim has_same_people(self, old self)

  if not @addresses.has(id) { fail Refusal.no_such_household }
  if id == into { fail Refusal.same_household }

  moving = @members(id)
  @check_room(into, moving.size)
  for guest_id in moving { @move_guest(guest_id, into) }
}

// Returns the new household of those who are leaving.
pub fn GuestList.divide(
  edit self,
  id: HouseholdId,
  leaving: Set<GuestId>,
  address: Address,
) -> HouseholdId {
  claim has_same_people(self, old self)

  if not @addresses.has(id) { fail Refusal.no_such_household }
  members = @members(id)
  if leaving.is_empty() { fail Refusal.nobody_named }
  if leaving.any(guest_id => not members.has(guest_id)) { fail Refusal.not_in_household }
  if leaving.size == members.size { fail Refusal.nobody_left }

  new_id = HouseholdId(@next_id())
  @addresses[new_id] = address
  for guest_id in leaving { @move_guest(guest_id, new_id) }
  new_id
}
