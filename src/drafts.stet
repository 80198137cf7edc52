// A draft is what an envelope is composed from. Two of them differ in some `Thing`s, and
// src/comparison.stet decides which of those can be seen on the paper.
part drafts_saved

import ./address_lines { Line, Swap }
import ./guest_list { GuestList }
import ./ids { GuestId, HouseholdId }
import ./pairs { Pair, Partners }
import ./phrase { Phrase }
import ./wording { Address, Addressees, Format, Name, PairedNames, Part, Style, Wording }

// It has all of its guests' `pairs`, even those that don't show.
pub data Draft {
  names: Map<GuestId, Name>,
  address: Address,
  format: Format,
  family_name: Phrase? = none,
  pairs: Map<Partners, Pair> = Map(),
}

pub fn Draft.new(list: GuestList, id: HouseholdId, guest_ids: [GuestId]) -> Draft {
  Draft {
    names: Map.of(guest_ids, guest_id => (guest_id, copy list.guests[guest_id].name)),
    address: list.addresses[id],
    format: list.format,
    family_name: list.family_names.get(id),
    pairs: pairs.by_partners(guest_ids.filter_map(guest_id => list.pairs.get(guest_id))),
  }
}

pub fn Draft.addressees(self) -> Addressees {
  Addressees {
    family_name: @family_name,
    pairs: @pairs.filter_map((_, pair) => @shown(pair)),
    singles: @singles().values(),
  }
}

pub fn Draft.shown(self, pair: Pair) -> PairedNames? {
  pair.shown(try @names.get(pair.first_guest_id), try @names.get(pair.second_guest_id))
}

pub fn Draft.shown_pairs(self) -> Map<GuestId, Pair> {
  pairs.by_guest(@pairs.values().filter(pair => @shown(pair) is not none))
}

// It has no family name, and no pair that shows.
pub fn Draft.is_plain_list(self) -> Bool {
  @family_name is none and @pairs.all((_, pair) => @shown(pair) is none)
}

pub fn Draft.singles(self) -> Map<GuestId, Name> {
  paired = @shown_pairs()
  @names.filter((id, _) => not paired.has(id))
}

pub fn Draft.written_pair(self, pair: Pair) -> List<Text>? {
  @shown(pair).map(it => it.written(@format.style))
}

pub fn Draft.name_lines(self) -> Wording { @addressees().lines(@format) }

pub fn Draft.written_names(self) -> List<Text> {
  wording.written_names(@names.values(), @format.style)
}

// It takes the place of any others that its guests are in.
pub fn Draft.put_pair(edit self, pair: Pair) {
  @pairs.retain((_, other) => not pair.guest_ids().any(id => other.has(id)))
  @pairs[pair.partners()] = pair
}

// ## How two drafts differ

// Each of these is changed, and put back, apart from the others. Only an older build recorded a
// change to the whole `address`.
pub type Thing =
  | coming(GuestId)
  | going(GuestId)
  | part(GuestId, Part)
  | child(GuestId)
  | address
  | line(Line)
  | order(Swap)
  | style
  | width
  | family_name
  | pair(Partners)
  | pair_order(Partners)
  | pair_form(Partners)

pub fn Thing.is_in_name_of(self, id: GuestId) -> Bool {
  self is :part(whose, _) | :child(whose) and whose == id
}

// A guest's name only concerns the envelope that they're on, and a pair the one that both are on.
pub fn Draft.concerns(self, thing: Thing) -> Bool {
  match thing {
    :part(id, _) | :child(id) => @names.has(id)
    :pair(two) => @has_both(two)
    :pair_order(two) | :pair_form(two) => @has_both(two) and @pairs.has(two)
    else => true
  }
}

pub fn Draft.has_both(self, two: Partners) -> Bool {
  @names.has(two.lower) and @names.has(two.higher)
}

// Returns who has come or gone in `now`, and what differs in the household itself.
pub fn Draft.regroupings(self, now: Draft) -> List<Thing> {
  var things = now.names.keys().filter(id => not @names.has(id)).map(id => Thing.coming(id))
  things.append(@names.keys().filter(id => not now.names.has(id)).map(id => Thing.going(id)))
  things + @household_changes(now)
}

pub fn Draft.household_changes(self, now: Draft) -> List<Thing> {
  var things = @readdressings(now.address)
  if now.family_name != @family_name { things.push(:family_name) }
  things
}

pub fn Draft.readdressings(self, address: Address) -> List<Thing> {
  if address == @address { return [] }
  (was, now) = (lines_of(@address), lines_of(address))
  address_lines.come_or_gone(was, now).map(line => Thing.line(line))
    + address_lines.swaps(was, now).map(pair => Thing.order(pair))
}

fn lines_of(address: Address) -> List<Line> {
  address_lines.numbered(address.map(it => copy it.written))
}

// Returns what differs in the format, the pairs and the names of the guests who are on both.
pub fn Draft.rewordings(self, now: Draft) -> List<Thing> {
  var things = List<Thing>()
  for id, was in @names {
    name = now.names.get(id) else continue
    for part in Part.all {
      if name.part(part) != was.part(part) { things.push(:part(id, part)) }
    }

    if name.is_child != was.is_child { things.push(:child(id)) }
  }

  if now.format.style != @format.style { things.push(:style) }
  if now.format.line_width != @format.line_width { things.push(:width) }
  things + @pair_changes(now)
}

fn Draft.pair_changes(self, now: Draft) -> List<Thing> {
  var things = now.pairs.keys().filter(two => not @pairs.has(two)).map(two => Thing.pair(two))
  for two, was in @pairs {
    match now.pairs.get(two) {
      none => things.push(:pair(two))
      some(pair) => {
        if pair.first_guest_id != was.first_guest_id { things.push(:pair_order(two)) }
        if pair.form != was.form { things.push(:pair_form(two)) }
      }
    }
  }

  things
}
