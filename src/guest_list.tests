import ./samples { address_of, named, sample_list }

const lees = HouseholdId(1)
const ann = GuestId(2)
const bo = GuestId(3)
const fox = HouseholdId(4)
const cy = GuestId(5)

fn grouped(take pairs: List<(HouseholdId, List<GuestId>)>) -> Map<HouseholdId, List<GuestId>> {
  Map.of_pairs(pairs)
}

expect sample_list().households() == grouped([(lees, [ann, bo]), (fox, [cy])])

test "joining keeps everyone, at the address that they join" {
  var list = sample_list()
  list.join(lees, fox)
  expect list.households() == grouped([(fox, [ann, bo, cy])])
  expect list.addresses == Map.of_pairs([(fox, address_of("York"))])
}

test "dividing gives those who leave a household of their own" {
  var list = sample_list()
  id = list.divide(lees, Set.of([bo]), address_of("Hull"))
  expect list.households() == grouped([(lees, [ann]), (fox, [cy]), (id, [bo])])
  expect list.address(id) == address_of("Hull")
}

test "a household ends when its last guest moves or is removed" {
  var list = sample_list()
  if each(true, false) { list.move_guest(cy, lees) } else { list.remove_guest(cy) }
  expect list.addresses.keys() == [lees]
}

test "an edit that makes no sense is refused, and changes nothing" {
  var list = sample_list()
  (hull, nowhere) = (address_of("Hull"), HouseholdId(99))
  expect list.add_household(hull, []) fails :nobody_named
  expect list.add_guest(nowhere, named("Di")) fails :no_such_household
  expect list.correct_address(nowhere, hull) fails :no_such_household
  expect list.correct_name(GuestId(99), named("Di")) fails :no_such_guest
  expect list.remove_guest(GuestId(99)) fails :no_such_guest
  expect list.remove_household(nowhere) fails :no_such_household
  expect list.move_guest(ann, lees) fails :same_household
  expect list.move_guest(ann, nowhere) fails :no_such_household
  expect list.join(lees, lees) fails :same_household
  expect list.join(lees, nowhere) fails :no_such_household
  expect list.join(nowhere, lees) fails :no_such_household
  expect list.divide(lees, Set(), hull) fails :nobody_named
  expect list.divide(lees, Set.of([ann, cy]), hull) fails :not_in_household
  expect list.divide(lees, Set.of([ann, bo]), hull) fails :nobody_left
  expect list == sample_list()
}

test "a household and a list fill up at their quotas" {
  var list = sample_list()
  crowd = List.filled(max_household_size, named("Di"))
  expect list.add_household(address_of("Hull"), crowd + [named("Ed")]) fails :household_full

  (full, _) = list.add_household(address_of("Hull"), crowd)
  expect list.add_guest(full, named("Ed")) fails :household_full
  expect list.move_guest(ann, full) fails :household_full
  expect list.join(full, fox) fails :household_full

  while list.guests.size < max_guests {
    _ = list.add_household(address_of("Hull"), crowd.first_items(max_guests - list.guests.size))
  }

  expect list.add_guest(fox, named("Ed")) fails :list_full
  expect list.add_household(address_of("Hull"), [named("Ed")]) fails :list_full
}

// ## Pairs

fn sharing(first_guest_id: GuestId, second_guest_id: GuestId) -> Pair {
  Pair { first_guest_id, second_guest_id, form: :shared }
}

fn paired_list() -> GuestList {
  var list = sample_list()
  list.pair(sharing(bo, ann))
  list
}

fn GuestList.names_at(self, id: HouseholdId) -> Text {
  @addressees(id, @members(id)).lines(@format).join("/")
}

test "a pair is kept while its guests are apart, and shows when they meet again" {
  var list = paired_list()
  list.move_guest(bo, fox)
  expect list.names_at(lees) == "Ann Lee" and list.names_at(fox) == "Bo Lee and Cy Fox"
  expect list.pair(sharing(ann, bo)) fails :cannot_pair
  expect list.pair(sharing(ann, cy)) fails :cannot_pair
  expect list.pair(each(sharing(bo, cy), sharing(cy, bo))) fails :already_paired
  list.join(lees, fox)
  expect list.names_at(fox) == "Bo and Ann Lee/Cy Fox"
}

test "a pair is kept while one of its guests is a child" {
  var list = paired_list()
  (id, name, written) =
    each((ann, "Ann Lee", "Bo Lee and Ann Lee"), (bo, "Bo Lee", "Ann Lee and Bo Lee"))
  list.correct_name(id, Name { ..named(name), is_child: true })
  expect list.names_at(lees) == written
  list.correct_name(id, named(name))
  expect list.names_at(lees) == "Bo and Ann Lee"
}

test "a pair ends when either guest is unpaired or removed, even while they're apart" {
  var list = paired_list()
  list.move_guest(bo, fox)
  id = each(ann, bo)
  match each(0..3) {
    0 => list.unpair(id)
    1 => list.remove_guest(id)
    else => list.remove_household(list.guest(id).household_id)
  }

  expect list.pairs.is_empty()
}

test "an unknown guest is refused ahead of anything else about a pair" {
  var list = paired_list()
  nobody = GuestId(99)
  expect list.pair(each(sharing(nobody, nobody), sharing(ann, nobody))) fails :no_such_guest
  expect list.unpair(nobody) fails :no_such_guest
  expect list == paired_list()
}
