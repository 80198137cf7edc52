// The edits that a couple can make, as they send them, and as they're later told about them.
import json { Json }
import ./guest_list { GuestList }
import ./ids { GuestId, HouseholdId }
import ./pairs { Pair }
import ./phrase { Phrase }
import ./wording { Address, Format, Name }

pub type Edit =
  | add_household(AddHousehold)
  | remove_household(RemoveHousehold)
  | correct_address(CorrectAddress)
  | add_guest(AddGuest)
  | correct_name(CorrectName)
  | remove_guest(RemoveGuest)
  | move_guest(MoveGuest)
  | join_households(JoinHouseholds)
  | divide_household(DivideHousehold)
  | set_format(Format)
  | set_family_name(SetFamilyName)
  | pair_guests(Pair)
  | unpair_guest(UnpairGuest)

pub Edit is Json { tag = :member("type") }

pub data AddHousehold { address: Address, guests: List<Name>, family_name: Phrase? = none }
pub data RemoveHousehold { household_id: HouseholdId }
pub data CorrectAddress { household_id: HouseholdId, address: Address }
pub data AddGuest { household_id: HouseholdId, name: Name }
pub data CorrectName { guest_id: GuestId, name: Name }
pub data RemoveGuest { guest_id: GuestId }
pub data MoveGuest { guest_id: GuestId, into_household_id: HouseholdId }
pub data JoinHouseholds { household_id: HouseholdId, into_household_id: HouseholdId }
pub data SetFamilyName { household_id: HouseholdId, family_name: Phrase? }
pub data UnpairGuest { guest_id: GuestId }

// Those who leave keep the same address, unless a new one is given. They don't keep a family name.
pub data DivideHousehold {
  household_id: HouseholdId,
  guest_ids: List<GuestId>,
  address: Address? = none,
  family_name: Phrase? = none,
}

// The ids that an edit gave out. The guests' are in the order that they were sent.
pub data NewIds is Json { household_id: HouseholdId? = none, guest_ids: List<GuestId> = [] }

// Drops the invisible marks that would spoil ink and change nothing on the paper. Older ink can
// have those, so a phrase that's already inked stays as it is, or there'd be no way back to it.
pub fn Edit.tidied(take self, inked: Set<Text>) -> Edit {
  match edit self {
    :add_household(it) => {
      tidy_address(edit it.address, inked)
      for edit name in it.guests { tidy_name(edit name, inked) }
      tidy_family_name(edit it.family_name, inked)
    }
    :correct_address(it) => tidy_address(edit it.address, inked)
    :add_guest(it) => tidy_name(edit it.name, inked)
    :correct_name(it) => tidy_name(edit it.name, inked)
    :divide_household(it) => {
      if edit it.address is some(address) { tidy_address(edit address, inked) }
      tidy_family_name(edit it.family_name, inked)
    }
    :set_family_name(it) => tidy_family_name(edit it.family_name, inked)
    :remove_household(_)
      | :remove_guest(_)
      | :move_guest(_)
      | :join_households(_)
      | :set_format(_)
      | :pair_guests(_)
      | :unpair_guest(_) => {}
  }

  self
}

fn tidy_address(edit address: Address, inked: Set<Text>) {
  address = address.map(line => tidied_phrase(line, inked))
}

fn tidy_name(edit name: Name, inked: Set<Text>) {
  name = Name {
    title: name.title.map(it => tidied_phrase(it, inked)),
    given_name: tidied_phrase(name.given_name, inked),
    family_name: name.family_name.map(it => tidied_phrase(it, inked)),
    suffix: name.suffix.map(it => tidied_phrase(it, inked)),
    is_child: name.is_child,
  }
}

fn tidy_family_name(edit family_name: Phrase?, inked: Set<Text>) {
  family_name = family_name.map(it => tidied_phrase(it, inked))
}

fn tidied_phrase(sent: Phrase, inked: Set<Text>) -> Phrase {
  if inked.has(sent.written) { copy sent } else { sent.without_idle_marks() }
}

pub fn Edit.apply(self, edit list: GuestList) -> NewIds {
  match self {
    :add_household(it) => {
      (household_id, guest_ids) = list.add_household(it.address, it.guests)
      list.set_family_name(household_id, it.family_name)
      return NewIds { household_id, guest_ids }
    }
    :remove_household(it) => list.remove_household(it.household_id)
    :correct_address(it) => list.correct_address(it.household_id, it.address)
    :add_guest(it) => return NewIds { guest_ids: [list.add_guest(it.household_id, it.name)] }
    :correct_name(it) => list.correct_name(it.guest_id, it.name)
    :remove_guest(it) => list.remove_guest(it.guest_id)
    :move_guest(it) => list.move_guest(it.guest_id, it.into_household_id)
    :join_households(it) => list.join(it.household_id, it.into_household_id)
    :divide_household(it) => {
      address = it.address else list.address(it.household_id)
      household_id = list.divide(it.household_id, Set.of(it.guest_ids), address)
      list.set_family_name(household_id, it.family_name)
      return NewIds { household_id }
    }
    :set_format(format) => list.format = format
    :set_family_name(it) => list.set_family_name(it.household_id, it.family_name)
    :pair_guests(pair) => list.pair(pair)
    :unpair_guest(it) => list.unpair(it.guest_id)
  }

  NewIds {}
}

// Says what an edit does to the list, which is as it was before. It has names and not ids, since
// those guests and households may be gone when it's read.
pub fn Edit.summary(self, before: GuestList) -> Text {
  match self {
    :add_household(it) =>
      "Added {listed(it.guests)} at {on_one_line(it.address)}{as_family(it.family_name)}"
    :remove_household(it) => "Removed {household(before, it.household_id)}"
    :correct_address(it) => {
      change = "from {on_one_line(before.address(it.household_id))} to {on_one_line(it.address)}"
      "Changed the address of {household(before, it.household_id)} {change}"
    }
    :add_guest(it) => "Added {in_full(it.name)} to {household(before, it.household_id)}"
    :correct_name(it) => "Changed {guest(before, it.guest_id)} to {in_full(it.name)}"
    :remove_guest(it) => "Removed {guest(before, it.guest_id)}"
    :move_guest(it) =>
      "Moved {guest(before, it.guest_id)} to {household(before, it.into_household_id)}"
    :join_households(it) =>
      "Joined {household(before, it.household_id)} to {household(before, it.into_household_id)}"
    :divide_household(it) => {
      names = Set.of(it.guest_ids).map(id => before.guest(id).name)
      address = it.address else before.address(it.household_id)
      "Gave {listed(names)} their own envelope at {on_one_line(address)}{as_family(it.family_name)}"
    }
    :set_format(format) =>
      "Changed the format from {described(before.format)} to {described(format)}"
    :set_family_name(it) => match it.family_name {
      some(name) => "Set the family name of {household(before, it.household_id)} to {name}"
      none => "Cleared the family name of {household(before, it.household_id)}"
    }
    :pair_guests(pair) => "Paired {both(before, pair)}, in the {pair.form.name} form"
    :unpair_guest(it) => "Unpaired {both(before, before.pair_of(it.guest_id))}"
  }
}

fn as_family(family_name: Phrase?) -> Text {
  if family_name is some(name) { ", as {wording.family_line(name)}" } else { "" }
}

fn in_full(name: Name) -> Text {
  name.written(:formal) + if name.is_child { " (child)" } else { "" }
}

fn listed(names: [Name]) -> Text { names.map(name => in_full(name)).join(", ") }

fn guest(list: GuestList, id: GuestId) -> Text { in_full(list.guest(id).name) }

fn both(list: GuestList, pair: Pair) -> Text {
  "{guest(list, pair.first_guest_id)} and {guest(list, pair.second_guest_id)}"
}

fn household(list: GuestList, id: HouseholdId) -> Text {
  first = list.members(id).min_by(guest_id => Int(guest_id))
    else fail guest_list.Refusal.no_such_household
  "the household of {guest(list, first)}"
}

fn on_one_line(address: Address) -> Text { address.map(line => copy line.written).join(" / ") }

fn described(format: Format) -> Text { "{format.style.name} at {format.line_width} characters" }
