// Decides which of the differences between an inked draft and today's can be seen on the paper.
import ./address_lines { Line }
import ./drafts { Draft, Thing }
import ./ids { GuestId }
import ./pairs { Pair, Partners }
import ./phrase { Phrase }
import ./wording { Address, Addressees, Format, Name, Part, Style }

// Returns the first of the `changed` things that shows, or else the first that could be why `now`
// doesn't read as `ink` does. It's the width if the words are the same, and otherwise never.
pub fn culprit(ink: Draft, now: Draft, changed: [Thing]) -> Thing? {
  both = Comparison(ink, now)
  if both.has_same_names and not both.shows_address() {
    return changed.first_where(it => it is :width)
  }

  reordered = if changed.any(it => it is :child(_)) { both.reordered_guests() } else { Set() }
  suspects = changed.filter(thing => thing is not :width and now.concerns(thing))
  shown = suspects.first_where(thing => match thing {
    :width => false
    :line(line) => both.shows_line(line)
    :order(_) | :address => both.shows_address()
    :family_name => not both.has_same_names
    _ if both.hidden is :every_guest => false
    :coming(id) | :going(id) => both.shows_guest(id)
    :part(id, part) if both.hides_part(id, part) => false
    :part(id, part) =>
      now.format.style.writes(part) and both.shows_part(id, part) and both.shows_guest(id)
    :child(id) => if both.toggled_pair(id) is some(pair) {
      both.shows_toggle(pair)
    } else {
      reordered.has(id)
    }
    :style => both.shows_style()
    :pair(two) | :pair_order(two) | :pair_form(two) if both.hides_either(two) => false
    :pair(two) => both.shows_pair(two)
    :pair_order(two) => both.reads_unlike(Pair { ..ink.pairs[two], form: now.pairs[two].form })
    :pair_form(two) => both.reads_unlike(Pair { ..now.pairs[two], form: ink.pairs[two].form })
  })

  shown else suspects.first()
}

// `inked_pairs` has those that show on the ink.
type Comparison {
  ink: read Draft,
  now: read Draft,
  inked_pairs: Map<GuestId, Pair>,
  unmatched: Map<Style, Set<Text>>,
  disturbed: Set<Text>,
  has_same_names: Bool,
  hidden: Hidden,
}

fn Comparison.new(ink: Draft, now: Draft) -> Comparison {
  unmatched = unmatched_names(ink, now)
  has_same_names = have_same_names(ink, now, unmatched[ink.format.style])
  Comparison {
    ink,
    now,
    inked_pairs: ink.shown_pairs(),
    unmatched,
    disturbed: disturbed_lines(ink, now),
    has_same_names,
    hidden: Hidden(ink, now, has_same_names),
  }
}

// Returns the names that one envelope has more often than the other. It has them with the ink in
// its own style, and with the ink in today's.
fn unmatched_names(ink: Draft, now: Draft) -> Map<Style, Set<Text>> {
  var unmatched = Map<Style, Set<Text>>()
  for style in Set.of([ink.format.style, now.format.style]) {
    var surplus = Map<Text, Int>()
    for _, name in now.names {
      surplus.get_or_insert(name.written(now.format.style), 0) += 1
    }

    for _, name in ink.names { surplus.get_or_insert(name.written(style), 0) -= 1 }
    unmatched[style] = Set.of(surplus.filter((_, count) => count != 0).keys())
  }

  unmatched
}

// They would make the same lines at today's width. Two plain lists also have to agree name by name,
// so that one guest called "Bo and Cy" isn't taken for two.
fn have_same_names(ink: Draft, now: Draft, unmatched: Set<Text>) -> Bool {
  if ink.is_plain_list() and now.is_plain_list() {
    return unmatched.is_empty() and ink.written_names() == now.written_names()
  }

  ink.addressees().lines(Format { ..now.format, style: ink.format.style }) == now.name_lines()
}

// Returns the lines that differ once both addresses are wrapped to today's width.
fn disturbed_lines(ink: Draft, now: Draft) -> Set<Text> {
  if ink.address == now.address { return Set() }
  address_lines.disturbed(wrapped(ink.address, now.format), wrapped(now.address, now.format))
}

fn wrapped(address: Address, format: Format) -> List<Line> {
  address_lines.numbered(wording.compose(Addressees {}, address, format))
}

fn Comparison.shows_address(self) -> Bool { not @disturbed.is_empty() }

// Splitting a line where it wraps anyway doesn't show.
fn Comparison.shows_line(self, line: Line) -> Bool {
  wrapped([Phrase.restore(line.words)], @now.format).any(it => @disturbed.has(it.words))
}

// Nothing shows of a guest who is written as before, or who has changed places with one who is.
// In an inked pair, their places matter.
fn Comparison.shows_guest(self, id: GuestId) -> Bool {
  if @hidden.has(id) { return false }
  if @inked_pairs.has(id) { return true }

  written = @now.names.get(id).map(name => name.written(@now.format.style))
  @unmatched.all((style, unmatched) => {
    inked = @ink.names.get(id).map(name => name.written(style))
    inked != written and [inked, written].any(it => it is some(text) and unmatched.has(text))
  })
}

// A guest who has come since is compared with how the ink's style would have written them.
fn Comparison.shows_part(self, id: GuestId, part: Part) -> Bool {
  (name, inked) = (@now.names[id], @ink.names.get(id) else @now.names[id])
  inked.written_part(part, @ink.format.style) != name.written_part(part, @now.format.style)
}

fn Comparison.shows_style(self) -> Bool {
  (was, style) = (@ink.format.style, @now.format.style)
  @now.names.any((id, name) => {
    @unmatched[was].has(name.written(style))
      and Part.all.any(part => was.writes(part) != style.writes(part) and @shows_part(id, part))
  })
}

// Unless it toggles a pair, being a child only shows in who is named ahead of whom.
fn Comparison.reordered_guests(self) -> Set<GuestId> {
  (singles, style) = (@now.singles(), @now.format.style)
  as_inked = singles.map((id, name) => if @toggled_pair(id) is none {
    @at_inked_age(id, name)
  } else {
    copy name
  })

  (was, order) =
    (wording.written_names(as_inked, style), wording.written_names(singles.values(), style))
  Set.of(singles.keys().filter(id => {
    written = singles[id].written(style)
    named_before(was, written) != named_before(order, written)
  }))
}

fn Comparison.at_inked_age(self, id: GuestId, name: Name) -> Name {
  Name { ..name, is_child: @ink.names.get(id)?.is_child else name.is_child }
}

fn named_before(order: [Text], name: Text) -> Set<Text> {
  Set.of(order[..order.find(name) else panic("every guest is named")])
}

// ## What a pair shows

// A pair's coming or going shows if the envelope would read differently without that change.
fn Comparison.shows_pair(self, two: Partners) -> Bool {
  pair = @now.pairs.get(two) else @ink.pairs[two]
  if @now.shown(pair) is none { return false }

  var undone = copy @now
  if undone.pairs.swap_remove(two) is none { undone.put_pair(pair) }
  undone.name_lines() != @now.name_lines()
}

// `other` is one of the envelope's pairs, in another order or form.
fn Comparison.reads_unlike(self, other: Pair) -> Bool {
  @now.written_pair(other) != @now.written_pair(@now.pairs[other.partners()])
}

// Returns the guest's pair, or else their inked one, if a change to who is a child decides whether
// it shows.
fn Comparison.toggled_pair(self, id: GuestId) -> Pair? {
  (@now.pairs.values() + @inked_pairs.values()).first_where(
    pair => pair.has(id) and @is_toggled(pair)
  )
}

fn Comparison.is_toggled(self, pair: Pair) -> Bool {
  if not @now.has_both(pair.partners()) { return false }
  names = pair.guest_ids().map(id => @at_inked_age(id, @now.names[id]))
  (pair.shown(names[0], names[1]) is none) != (@now.shown(pair) is none)
}

// It shows even where the pair has been ended too, and that would do the same.
fn Comparison.shows_toggle(self, pair: Pair) -> Bool {
  lines = @now.name_lines()
  var undone = copy @now
  for id in pair.guest_ids() { undone.names[id] = @at_inked_age(id, @now.names[id]) }
  if undone.name_lines() != lines { return true }

  undone.put_pair(pair)
  undone.name_lines() != lines
}

// ## What a pair or a family name hides

// The guests whose changes don't show. A family name or a pair hides them whether it's on the ink
// or on the envelope.
type Hidden = every_guest | only(Set<GuestId>)

fn Hidden.new(ink: Draft, now: Draft, has_same_names: Bool) -> Hidden {
  if ink.is_plain_list() and now.is_plain_list() { return :only(Set()) }
  has_a_family = ink.family_name is not none or now.family_name is not none
  if has_a_family or has_same_names { return :every_guest }
  :only(guests_written_as_before(ink, now).union(replaced_partners(ink, now)))
}

fn Hidden.has(self, id: GuestId) -> Bool {
  match self {
    :every_guest => true
    :only(ids) => ids.has(id)
  }
}

// Returns those whose name, or whose pair, is written as often on the envelope as on the ink. That
// doesn't count if the number is made up by someone who was written differently.
fn guests_written_as_before(ink: Draft, now: Draft) -> Set<GuestId> {
  (inked, current) = (entries_of(ink), entries_of(now))
  var surplus = Map<List<Text>, Int>()
  for entry in current { surplus.get_or_insert(entry.written, 0) += 1 }
  for entry in inked { surplus.get_or_insert(entry.written, 0) -= 1 }

  entries = inked + current
  rewritten = guests_in(entries.filter(it => surplus[it.written] != 0))
  theirs = Set.of(
    entries.filter(it => it.guest_ids.any(id => rewritten.has(id))).map(it => copy it.written)
  )
  guests_in(entries).difference(guests_in(entries.filter(it => theirs.has(it.written))))
}

fn guests_in(entries: [Entry]) -> Set<GuestId> { Set.of(entries.flat_map(it => copy it.guest_ids)) }

// A pair that shows, or a guest who isn't in one.
data Entry { guest_ids: List<GuestId>, written: List<Text> }

fn entries_of(draft: Draft) -> List<Entry> {
  paired = draft.pairs.filter_map((_, pair) => {
    Entry { guest_ids: copy pair.guest_ids()[..], written: try draft.written_pair(pair) }
  })

  singles = draft.singles().map((id, name) => {
    Entry { guest_ids: [id], written: [name.written(draft.format.style)] }
  })

  paired + singles
}

// Returns each guest who has gone from a pair, and the newcomer who has their place in it, if that
// alone would leave it reading the same.
fn replaced_partners(ink: Draft, now: Draft) -> Set<GuestId> {
  shown = now.shown_pairs()
  var guests = Set<GuestId>()
  for id, was in ink.shown_pairs() {
    pair = shown.get(id) else continue
    (gone, come) = (was.partner_of(id), pair.partner_of(id))
    if now.names.has(gone) or ink.names.has(come) { continue }

    names = pair.guest_ids().map(it => copy (ink.names.get(it) else now.names[it]))
    written = pair.shown(names[0], names[1]).map(it => it.written(ink.format.style))
    if written == ink.written_pair(was) { guests.extend([gone, come]) }
  }

  guests
}

fn Comparison.hides_either(self, two: Partners) -> Bool {
  @hidden.has(two.lower) or @hidden.has(two.higher)
}

fn Comparison.hides_part(self, id: GuestId, part: Part) -> Bool {
  @pair_ignores(@ink, id, part, @now.names[id]) or @pair_ignores(@now, id, part, @ink.names[id])
}

// The style of `side` writes that part, but the guest's pair there would read the same with
// `other`'s. Whether it does can depend on the width, if that turns one name into two.
fn Comparison.pair_ignores(self, side: Draft, id: GuestId, part: Part, other: Name) -> Bool {
  pair = side.pairs.values().first_where(it => it.has(id)) else return false
  names = side.shown(pair) else return false
  var changed = copy names
  edit name = if id == pair.first_guest_id { changed.first } else { changed.second }
  match part {
    :title => name.title = other.title
    :given_name => name.given_name = other.given_name
    :family_name => name.family_name = other.family_name
    :suffix => name.suffix = other.suffix
  }

  side.format.style.writes(part)
    and [side.format.line_width, @now.format.line_width].all(line_width => {
      format = Format { ..side.format, line_width }
      Addressees { pairs: [changed] }.lines(format) == Addressees { pairs: [names] }.lines(format)
    })
}
