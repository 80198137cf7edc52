// Finds the edit that caused a redo: the earliest, since the ink was last right, whose change still
// stands and still shows.
//
// A lettering that's out of use remembers each thing that's no longer as it was, and the edit that
// first changed it. The record of a thing is dropped once it's back.
import json { Json }
import ./comparison
import ./drafts { Draft, Thing }
import ./guest_list { Guest, GuestList }
import ./ids { EditId, GuestId, HouseholdId }
import ./pairs { Pair, Partners }
import ./wording { Name, Part }

// What one edit did to the list. `households` has the guests of each, as they are after it.
pub type Revision {
  pub readonly id: EditId,
  before: read GuestList,
  after: read GuestList,
  households: Map<HouseholdId, List<GuestId>>,
  touched: Set<HouseholdId>,
  invited: List<GuestId>,
}

pub fn Revision.new(id: EditId, before: GuestList, after: GuestList) -> Revision {
  var touched = Set.of(after.addresses.keys().filter(home => {
    before.format != after.format
      or before.addresses.get(home) != after.addresses[home]
      or before.family_names.get(home) != after.family_names.get(home)
  }))

  touched.extend(homes_of_changed(before, after) + homes_of_changed(after, before))
  invited = after.guests.keys().filter(guest_id => not before.guests.has(guest_id))
  Revision { id, before, after, households: after.households(), touched, invited }
}

fn homes_of_changed(list: GuestList, other: GuestList) -> List<HouseholdId> {
  list.guests.filter_map((id, guest) => {
    is_same = other.guests.get(id) == guest and other.pairs.get(id) == list.pairs.get(id)
    if is_same { none } else { guest.household_id }
  })
}

data Change {
  edit_id: EditId,
  // The thing is back as it was inked, but had changed without spoiling the ink.
  is_as_inked: Bool = false,
  // The guest didn't go anywhere, and it's the others who left.
  is_left_behind: Bool = false,
}

// An envelope that could be the lettering's redo, since it has its household or one of its guests.
// Its changes are those to the address, the family name and who is on it. It has no `cause` if
// nothing that's known of makes it read differently.
data Heir { changes: Map<Thing, Change> = Map(), cause: EditId? = none }

// A guest as they were when they were last removed, other than from an unrelated household.
data Parting { name: Name, changes: Map<Thing, Change> }

// `right` is what the ink served when it was last right. Its guests go by the ids that they had
// then, and `new_ids` has those who have been invited again. The `changes` here are those to names,
// to pairs and to the format, which are the same for every heir.
pub type Spoilage {
  right: Draft,
  changes: Map<Thing, Change> = Map(),
  heirs: Map<HouseholdId, Heir>,
  new_ids: Map<GuestId, GuestId> = Map(),
  removed_as: Map<GuestId, Name> = Map(),
  partings: Map<GuestId, Parting> = Map(),
}

pub Spoilage is Json { is_saved = true }

// For the lettering of household `id`, which `revision` is about to spoil.
pub fn Spoilage.new(revision: Revision, id: HouseholdId, guest_ids: [GuestId]) -> Spoilage {
  Spoilage { right: Draft(revision.before, id, guest_ids), heirs: Map.of_pairs([(id, Heir {})]) }
}

// For a lettering whose edits weren't followed. `whole_list` makes the list from nothing. `blame`
// is given an heir and its draft, and returns the edit that changed a thing, or with none, the
// cause.
pub fn Spoilage.recovered(
  right: Draft,
  household_id: HouseholdId,
  whole_list: Revision,
  blame: fn(HouseholdId, Draft, Thing?) -> EditId,
) -> Spoilage {
  var it = Spoilage {
    right,
    heirs: Map(),
    removed_as: right.names.filter((id, _) => not whole_list.after.guests.has(id)),
  }

  it.note(whole_list, household_id, right)
  for id in it.heirs.keys() {
    now = it.draft_of(whole_list, id)
    for thing, edit change in it.changes {
      if now.concerns(thing) { change.edit_id = blame(id, now, thing) }
    }

    edit heir = it.heirs[id]
    for thing, edit change in heir.changes { change.edit_id = blame(id, now, thing) }
    heir.cause = blame(id, now, none)
  }

  it
}

pub fn Spoilage.cause(self, household_id: HouseholdId) -> EditId? { @heirs[household_id].cause }

// `household_id` is the one that the lettering last served, and `inked` is what it was started for.
pub fn Spoilage.note(edit self, revision: Revision, household_id: HouseholdId, inked: Draft) {
  @follow_guests(revision)
  @note_rewordings(revision, inked)

  homes = @right.names.keys().filter_map(id => revision.after.guests.get(id)?.household_id)
  var heirs = Map<HouseholdId, Heir>()
  for id in Set.of(homes + [household_id]) {
    if not revision.households.has(id) { continue }
    heirs[id] = if revision.touched.has(id) {
      @revised_heir(revision, id, inked)
    } else {
      @heirs[id]
    }
  }

  @heirs = heirs
}

fn Spoilage.current_id(self, id: GuestId) -> GuestId { @new_ids.get(id) else id }

// A guest is back if they're invited under the name that they were removed with, or that the ink
// has. One who went to an unrelated household may be a namesake, and so gives way to the next.
fn Spoilage.follow_guests(edit self, revision: Revision) {
  for id in @right.names.keys() {
    current = @current_id(id)
    if revision.after.guests.get(current) is some(guest) {
      if @is_surely(id, guest) { continue }
    } else if revision.before.guests.get(current) is some(guest) {
      @removed_as[id] = guest.name
      if @is_surely(id, guest) {
        changes = @changes.filter((thing, _) => thing.is_in_name_of(id))
        @partings[id] = Parting { name: guest.name, changes }
      }
    }

    returned = revision.invited.first_where(new_id => {
      @is_known_as(id, revision.after.guests[new_id].name)
        and not @new_ids.values().has(new_id)
        and not @right.names.has(new_id)
    })

    if returned is some(new_id) { @take_back(revision, id, new_id) }
  }
}

// `guest` is whoever stands for the ink's guest `id` now.
fn Spoilage.is_surely(self, id: GuestId, guest: Guest) -> Bool {
  @current_id(id) == id or @heirs.has(guest.household_id)
}

fn Spoilage.is_known_as(self, id: GuestId, name: Name) -> Bool {
  is_same_name(name, @right.names[id])
    or is_same_name(name, @removed_as[id])
    or (@partings.get(id) is some(parting) and is_same_name(name, parting.name))
}

// If whoever last stood for the guest ended with another name, they were a namesake, and what was
// done to their name is forgotten.
fn Spoilage.take_back(edit self, revision: Revision, id: GuestId, new_id: GuestId) {
  last = revision.after.guests.get(@current_id(id))?.name else @removed_as[id]
  if last != revision.after.guests[new_id].name and @partings.get(id) is some(parting) {
    @changes.retain((thing, _) => not thing.is_in_name_of(id))
    for thing, change in parting.changes { @changes[thing] = change }
  }

  @new_ids[id] = new_id
}

// Returns the pairs that the ink's guests are in now, under the ids that those had then. A pair of
// newcomers is a part of their coming, as their names are.
fn Spoilage.current_pairs(self, list: GuestList) -> Map<Partners, Pair> {
  pairs.by_partners(@right.names.keys()
    .filter_map(id => { @with_former_ids(try list.pairs.get(@current_id(id))) }))
}

fn Spoilage.with_former_ids(self, take pair: Pair) -> Pair {
  for old_id, new_id in @new_ids {
    if pair.first_guest_id == new_id { pair.first_guest_id = old_id }
    if pair.second_guest_id == new_id { pair.second_guest_id = old_id }
  }

  pair
}

fn is_same_name(a: Name, b: Name) -> Bool { Part.all.all(part => a.part(part) == b.part(part)) }

// The changes to a removed guest's name are kept as they were, in case the guest comes back. So are
// those to the order and form of a pair that has ended.
fn Spoilage.note_rewordings(edit self, revision: Revision, inked: Draft) {
  names = Map.of(@right.names.keys(), id => {
    (id, copy (revision.after.guests.get(@current_id(id))?.name else @removed_as[id]))
  })

  now = Draft {
    names,
    address: @right.address,
    format: revision.after.format,
    pairs: @current_pairs(revision.after),
  }

  as_inked = Set.of(inked.rewordings(@right).filter(thing => inked.concerns(thing)))
    .difference(Set.of(inked.rewordings(now)))
  ended = @changes.filter(
    (thing, _) => thing is :pair_order(two) | :pair_form(two) and not now.pairs.has(two)
  )
  @changes = Map.of(@right.rewordings(now), thing => {
    change = Change { edit_id: revision.id, is_as_inked: as_inked.has(thing) }
    known = @changes.get(thing) else change
    (thing, if known.is_as_inked == change.is_as_inked { known } else { change })
  })

  for thing, change in ended { @changes[thing] = change }
}

fn Spoilage.revised_heir(self, revision: Revision, id: HouseholdId, inked: Draft) -> Heir {
  now = @draft_of(revision, id)

  // The ink's guests bring the changes of the envelope that they've just left.
  sources = @right.names.keys().filter(guest_id => now.names.has(guest_id)).filter_map(guest_id => {
    revision.before.guests.get(@current_id(guest_id))?.household_id
  })

  earlier = Set.of([id] + sources)
    .keys()
    .filter(source => @heirs.has(source))
    .map(source => @changes_before(revision, source))

  (things, as_inked) = (@right.regroupings(now), @right.household_changes(inked))
  var changes = Map<Thing, Change>()
  for thing in things {
    known = earlier.filter_map(it => carried_over(it, thing, things))
    kept = if thing is :line(_) | :order(_) | :family_name {
      known.first()  // A household keeps its own address and family name.
    } else {
      known.min_by(change => (change.is_left_behind, Int(change.edit_id)))
    }

    is_left_behind = thing is :going(_) and not @heirs.has(id)
    changes[thing] = kept
      else Change { edit_id: revision.id, is_as_inked: as_inked.has(thing), is_left_behind }
  }

  Heir { cause: @earliest_shown(now, changes), changes }
}

// An older build's change to a whole address counts for each line that differed.
fn Spoilage.changes_before(self, revision: Revision, id: HouseholdId) -> Map<Thing, Change> {
  var changes = @heirs[id].changes
  if changes.swap_remove(:address) is some(change) {
    for thing in @right.readdressings(revision.before.addresses[id]) { changes[thing] = change }
  }

  changes
}

// A new order that takes the place of another dates from that one, since it wasn't back in between.
fn carried_over(before: Map<Thing, Change>, thing: Thing, standing: [Thing]) -> Change? {
  if before.has(thing) { return before[thing] }
  :order(pair) = thing else return none
  replaced = before.filter((other, _) => {
    other is :order(was) and was.shares_a_line(pair) and not standing.has(other)
  })

  replaced.values().min_by(change => Int(change.edit_id))
}

// It has the ink's guests under the ids that they had then.
fn Spoilage.draft_of(self, revision: Revision, id: HouseholdId) -> Draft {
  var draft = Draft(revision.after, id, revision.households[id])
  for old_id, new_id in @new_ids {
    if draft.names.swap_remove(new_id) is some(name) { draft.names[old_id] = name }
  }

  draft.pairs = pairs.by_partners(draft.pairs.map((_, pair) => @with_former_ids(pair)))
  draft
}

// A change that doesn't show, or that's back as it was inked, is named only if there's no other.
fn Spoilage.earliest_shown(self, now: Draft, own: Map<Thing, Change>) -> EditId? {
  var changes = copy @changes
  for thing, change in own { changes[thing] = change }
  ranked = changes.keys().sorted_by(it => (changes[it].is_as_inked, Int(changes[it].edit_id)))
  comparison.culprit(@right, now, ranked).map(thing => changes[thing].edit_id)
}
