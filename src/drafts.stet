// What an envelope is composed from, and which of the differences between two of those can be seen
// on the paper.
import json { Json }
import ./address_lines { Line, Swap }
import ./guest_list { GuestList }
import ./ids { GuestId, HouseholdId }
import ./phrase { Phrase }
import ./wording { Address, Addressees, Format, Name, Part, Style }

pub data Draft {
  names: Map<GuestId, Name>,
  address: Address,
  format: Format,
  family_name: Phrase? = none,
}

pub fn Draft.new(list: GuestList, id: HouseholdId, guest_ids: [GuestId]) -> Draft {
  Draft {
    names: Map.of(guest_ids, guest_id => (guest_id, copy list.guests[guest_id].name)),
    address: list.addresses[id],
    format: list.format,
    family_name: list.family_names.get(id),
  }
}

pub fn Draft.addressees(self) -> Addressees {
  Addressees { family_name: @family_name, singles: @names.values() }
}

fn Draft.written_names(self) -> List<Text> { wording.written_names(@names.values(), @format.style) }

fn lines_of(address: Address) -> List<Line> {
  address_lines.numbered(address.map(it => copy it.written))
}

// Each of these is changed, and put back, apart from the others. Only an older build recorded a
// change to the whole `address`.
pub type Thing =
  | coming(GuestId)
  | going(GuestId)
  | part(GuestId, Part)
  | child(GuestId)
  | address
  | line(Line)
  | order(Swap)
  | style
  | width
  | family_name

pub fn Thing.is_in_name_of(self, id: GuestId) -> Bool {
  self is :part(whose, _) | :child(whose) and whose == id
}

// A guest's name only concerns the envelope that they're on.
pub fn Draft.concerns(self, thing: Thing) -> Bool {
  if thing is :part(id, _) | :child(id) { @names.has(id) } else { true }
}

// Returns who has come or gone in `now`, and what differs in the household itself.
pub fn Draft.regroupings(self, now: Draft) -> List<Thing> {
  var things = now.names.keys().filter(id => not @names.has(id)).map(id => Thing.coming(id))
  things.append(@names.keys().filter(id => not now.names.has(id)).map(id => Thing.going(id)))
  things + @household_changes(now)
}

pub fn Draft.household_changes(self, now: Draft) -> List<Thing> {
  var things = @readdressings(now.address)
  if now.family_name != @family_name { things.push(:family_name) }
  things
}

pub fn Draft.readdressings(self, address: Address) -> List<Thing> {
  if address == @address { return [] }
  (was, now) = (lines_of(@address), lines_of(address))
  address_lines.come_or_gone(was, now).map(line => Thing.line(line))
    + address_lines.swaps(was, now).map(pair => Thing.order(pair))
}

// Returns what differs in the format, and in the names of the guests who are on both.
pub fn Draft.rewordings(self, now: Draft) -> List<Thing> {
  var things = List<Thing>()
  for id, was in @names {
    name = now.names.get(id) else continue
    for part in Part.all {
      if name.part(part) != was.part(part) { things.push(:part(id, part)) }
    }

    if name.is_child != was.is_child { things.push(:child(id)) }
  }

  if now.format.style != @format.style { things.push(:style) }
  if now.format.line_width != @format.line_width { things.push(:width) }
  things
}

// Returns those of the `changed` things that could be why `now` doesn't read as `ink` does, and
// whether each of them shows. It's the width alone if the words are the same, and otherwise never.
pub fn suspects(ink: Draft, now: Draft, changed: [Thing]) -> List<(Thing, Bool)> {
  both = Comparison(ink, now)
  if both.has_same_words() {
    return changed.filter(it => it is :width).map(it => (it, true))
  }

  reordered = if changed.any(it => it is :child(_)) { both.reordered_guests() } else { Set() }
  changed.filter(thing => now.concerns(thing)).filter_map(thing => match thing {
    :width => none
    :family_name => (thing, not both.has_same_names())
    :coming(_) | :going(_) | :part(_, _) | :child(_) | :style if both.has_a_family() =>
      (thing, false)
    :coming(id) | :going(id) => (thing, both.shows_guest(id))
    :part(id, part) =>
      (thing, now.format.style.writes(part) and both.shows_part(id, part) and both.shows_guest(id))
    :child(id) => (thing, reordered.has(id))
    :line(line) => (thing, both.shows_line(line))
    :order(_) | :address => (thing, both.shows_address())
    :style => (thing, both.shows_style())
  })
}

// `unmatched` has the names that one envelope has more often than the other. It has them with the
// ink in its own style, and with the ink in today's. `disturbed` has the lines that differ once
// both addresses are wrapped to today's width.
type Comparison {
  ink: read Draft,
  now: read Draft,
  unmatched: Map<Style, Set<Text>>,
  disturbed: Set<Text>,
}

fn Comparison.new(ink: Draft, now: Draft) -> Comparison {
  var unmatched = Map<Style, Set<Text>>()
  for style in Set.of([ink.format.style, now.format.style]) {
    var surplus = Map<Text, Int>()
    for _, name in now.names {
      surplus.get_or_insert(name.written(now.format.style), 0) += 1
    }

    for _, name in ink.names { surplus.get_or_insert(name.written(style), 0) -= 1 }
    unmatched[style] = Set.of(surplus.filter((_, count) => count != 0).keys())
  }

  disturbed = if ink.address == now.address {
    Set<Text>()
  } else {
    address_lines.disturbed(wrapped(ink.address, now.format), wrapped(now.address, now.format))
  }

  Comparison { ink, now, unmatched, disturbed }
}

fn wrapped(address: Address, format: Format) -> List<Line> {
  address_lines.numbered(wording.compose(Addressees {}, address, format))
}

fn Comparison.has_same_words(self) -> Bool { not @shows_address() and @has_same_names() }

fn Comparison.has_same_names(self) -> Bool {
  if @has_a_family() {
    rewrapped = Format { ..@now.format, style: @ink.format.style }
    return @ink.addressees().lines(rewrapped) == @now.addressees().lines(@now.format)
  }

  @unmatched[@ink.format.style].is_empty() and @ink.written_names() == @now.written_names()
}

// A family name hides the guests, whether it's on the ink or on the envelope.
fn Comparison.has_a_family(self) -> Bool {
  @ink.family_name is not none or @now.family_name is not none
}

fn Comparison.shows_address(self) -> Bool { not @disturbed.is_empty() }

// Splitting a line where it wraps anyway doesn't show.
fn Comparison.shows_line(self, line: Line) -> Bool {
  wrapped([Phrase.restore(line.words)], @now.format).any(it => @disturbed.has(it.words))
}

// Nothing shows of a guest who is written as before, or who has changed places with one who is.
fn Comparison.shows_guest(self, id: GuestId) -> Bool {
  written = @now.names.get(id).map(name => name.written(@now.format.style))
  @unmatched.all((style, unmatched) => {
    inked = @ink.names.get(id).map(name => name.written(style))
    inked != written and [inked, written].any(it => it is some(text) and unmatched.has(text))
  })
}

// A guest who has come since is compared with how the ink's style would have written them.
fn Comparison.shows_part(self, id: GuestId, part: Part) -> Bool {
  (name, inked) = (@now.names[id], @ink.names.get(id) else @now.names[id])
  inked.written_part(part, @ink.format.style) != name.written_part(part, @now.format.style)
}

fn Comparison.shows_style(self) -> Bool {
  (was, style) = (@ink.format.style, @now.format.style)
  @now.names.any((id, name) => {
    @unmatched[was].has(name.written(style))
      and Part.all.any(part => was.writes(part) != style.writes(part) and @shows_part(id, part))
  })
}

// Being a child only shows in who is named ahead of whom.
fn Comparison.reordered_guests(self) -> Set<GuestId> {
  as_inked = @now.names.map((id, name) => {
    Name { ..name, is_child: @ink.names.get(id)?.is_child else name.is_child }
  })

  (was, order) = (wording.written_names(as_inked, @now.format.style), @now.written_names())
  Set.of(@now.names.keys().filter(id => {
    written = @now.names[id].written(@now.format.style)
    named_before(was, written) != named_before(order, written)
  }))
}

fn named_before(order: [Text], name: Text) -> Set<Text> {
  Set.of(order[..order.find(name) else panic("every guest is named")])
}

// ## Saving

// Reading a Phrase from JSON tidies it again, which would double the time that a long list takes to
// load. So a draft is saved as plain text.
pub data SavedDraft {
  names: Map<GuestId, SavedName>,
  address: List<Text>,
  format: Format,
  family_name: Text? = none,
}

pub SavedDraft is Json { is_saved = true }

pub data SavedName {
  title: Text?,
  given_name: Text,
  family_name: Text?,
  suffix: Text?,
  is_child: Bool,
}

pub Draft is StandIn {
  fn stand_in(self) -> SavedDraft {
    names = Map.of(@names.keys(), id => {
      name = @names[id]
      (
        id,
        SavedName {
          title: name.title?.written,
          given_name: name.given_name.written,
          family_name: name.family_name?.written,
          suffix: name.suffix?.written,
          is_child: name.is_child,
        },
      )
    })

    SavedDraft {
      names,
      address: @address.map(line => copy line.written),
      format: @format,
      family_name: @family_name?.written,
    }
  }

  fn from_stand_in(take saved: SavedDraft) -> Draft? {
    names = Map.of(saved.names.keys(), id => {
      name = saved.names[id]
      (
        id,
        Name {
          title: name.title.map(it => Phrase.restore(it)),
          given_name: Phrase.restore(name.given_name),
          family_name: name.family_name.map(it => Phrase.restore(it)),
          suffix: name.suffix.map(it => Phrase.restore(it)),
          is_child: name.is_child,
        },
      )
    })

    address = try Address.of(saved.address.map(line => Phrase.restore(line)))
    family_name = saved.family_name.map(it => Phrase.restore(it))
    Draft { names, address, format: saved.format, family_name }
  }
}
