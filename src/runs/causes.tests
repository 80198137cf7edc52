// Random runs of edits and lettering, in which each pending redo's cause is held to README.md's
// rule. The model keeps the whole list as it was after every edit, and reads back through those.
import ../ids { GuestId, HouseholdId, LetteringId }
import ../pairs { Pair }
import ../phrase { Phrase }
import ../redos { Redo }
import ../samples { Pick, address_of, chosen, named, phrase_of }
import ../studio { Studio }
import ../wording { Address, Addressees, Form, Format, Name, PairedNames, Style, Wording }

// With so few of each, a run often puts something back.
type Choice = Int where 0 <= it <= 2
type Part = title | given_name | family_name | suffix | is_child

type Step =
  | invite(Choice)
  | add(Pick)
  | remove(Pick)
  | invite_again(Pick, Pick)
  | correct(Pick, Part, Choice)
  | readdress(Pick, Pick)
  | move(Pick, Pick)
  | join(Pick, Pick)
  | divide(Pick, Pick)
  | restyle(Style)
  | rewrap(Choice)
  | pair(Pick, Pick, Form)
  | unpair(Pick)
  | name_family(Pick, Choice)
  | start(Pick)
  | withdraw(Pick)

// The model reads back through the whole run at each step.
type Steps = List<Step> where it.size <= 30

// A guest who is invited again has a new id, but is the same person.
type Person = Int

// In order of number.
type Two = (Person, Person)
data Pairing { first: Person, second: Person, form: Form }

// The list after an edit. Someone who has been removed has a name, but no home. A pair that has
// ended has a pairing, but isn't `paired`.
data Snapshot {
  names: Map<Person, Name>,
  homes: Map<Person, HouseholdId>,
  addresses: Map<HouseholdId, Address>,
  format: Format,
  pairings: Map<Two, Pairing> = Map(),
  paired: Set<Two> = Set(),
  family_names: Map<HouseholdId, Phrase> = Map(),
}

// `past` is indexed by the edit's id, and `started_after` has the last edit before each start.
data Story {
  it: Studio = Studio {},
  people: Map<GuestId, Person> = Map(),
  past: List<Snapshot> = [],
  started_after: Map<LetteringId, Int> = Map(),
}

// ## Taking steps

fn Story.guest(self, pick: Pick) -> GuestId { chosen(@it.list.guests.keys(), pick) else GuestId(0) }

fn Story.home(self, pick: Pick) -> HouseholdId {
  chosen(@it.list.addresses.keys(), pick) else HouseholdId(0)
}

fn Story.now(self) -> Snapshot { @past[@past.size - 1] }

// Longer addresses have runs of their own, in address_causes.tests.
fn town(pick: Pick) -> Address {
  address_of(
    [
      "Bath",
      "York",
      "1 Long Elm Street/Bath",
      "1 Long Elm Street/York",
      "Bath/York",
      "York/Bath",
    ][pick]
  )
}

// No two people have the same given name, and correcting one can change the order.
fn corrected(name: Name, person: Person, part: Part, choice: Choice) -> Name {
  phrase = (match part {
    :title => ["Ms.", "Dr.", ""]
    :family_name => ["Lee", "Fox", ""]
    :suffix => ["", "Jr.", "Sr."]
    :given_name | :is_child => ["Al", "Jo", "Zoe"]
  })[choice]

  value = if phrase.is_empty() { none } else { some(phrase_of(phrase)) }
  match part {
    :title => Name { ..name, title: value }
    :given_name => Name { ..name, given_name: phrase_of("{phrase}{person}") }
    :family_name => Name { ..name, family_name: value }
    :suffix => Name { ..name, suffix: value }
    :is_child => Name { ..name, is_child: choice > 0 }
  }
}

fn Story.take_step(edit self, step: Step) {
  matches = @it.desk.matches()
  match step {
    :start(pick) => {
      id = chosen(@it.desk.envelopes.keys().filter(id => not matches.has(id)), pick) else return
      @started_after[@it.desk.start(@it.list, id, @it.desk.envelopes[id].version)] =
        Int(@it.last_edit)
    }
    :withdraw(pick) => @it.desk.withdraw(
      chosen(@it.desk.letterings.keys(), pick) else return
    ) catch _ {}
    else => @try_edit(step) catch _ {}
  }
}

fn Story.try_edit(edit self, step: Step) {
  (before, now) = (copy self, @now())
  var newcomer = now.names.size
  if step is :invite_again(pick, _) {
    newcomer =
      chosen(now.names.keys().filter(person => not now.homes.has(person)), pick) else return
  }

  name = now.names.get(newcomer) else named("Ms. Al{newcomer} Lee")
  @it.edit_list(list => match step {
    :invite(choice) => { _ = list.add_household(town(choice), [name]) }
    :add(home) | :invite_again(_, home) => { _ = list.add_guest(before.home(home), name) }
    :remove(guest) => list.remove_guest(before.guest(guest))
    :correct(guest, part, choice) => {
      id = before.guest(guest)
      list.correct_name(id, corrected(list.guest(id).name, before.people[id], part, choice))
    }
    :readdress(home, choice) => list.correct_address(before.home(home), town(choice))
    :move(guest, home) => list.move_guest(before.guest(guest), before.home(home))
    :join(home, into) => list.join(before.home(home), before.home(into))
    :divide(guest, choice) => {
      id = before.guest(guest)
      _ = list.divide(list.guest(id).household_id, Set.of([id]), town(choice))
    }
    :restyle(style) => list.format.style = style
    :rewrap(choice) => list.format.line_width = [30, 60, 12][choice]
    :pair(guest, partner, form) => {
      id = before.guest(guest)
      others = list.members(list.guest(id).household_id).filter(it => it != id)
      list.pair(Pair { first_guest_id: id, second_guest_id: chosen(others, partner) else id, form })
    }
    :unpair(guest) => list.unpair(before.guest(guest))
    :name_family(home, choice) => {
      family_name = if choice == 0 { none } else { some(phrase_of(["Lee", "Fox"][choice - 1])) }
      list.set_family_name(before.home(home), family_name)
    }
    :start(_) | :withdraw(_) => panic("that isn't an edit")
  })

  var names = now.names, homes = Map<Person, HouseholdId>()
  for id, guest in @it.list.guests {
    person = @people.get_or_insert(id, newcomer)
    names[person] = guest.name
    homes[person] = guest.household_id
  }

  var pairings = now.pairings, paired = Set<Two>()
  for _, pair in @it.list.pairs {
    (first, second) = (@people[pair.first_guest_id], @people[pair.second_guest_id])
    two = (min(first, second), max(first, second))
    pairings[two] = Pairing { first, second, form: pair.form }
    paired.add(two)
  }

  @past.push(Snapshot {
    names,
    homes,
    addresses: @it.list.addresses,
    format: @it.list.format,
    pairings,
    paired,
    family_names: @it.list.family_names,
  })
}

// Three people have one inked envelope, and a fourth has another.
fn inked_story(before_ink: [Step] = []) -> Story {
  var story = Story {}
  story.past.push(Snapshot {
    names: Map(),
    homes: Map(),
    addresses: Map(),
    format: story.it.list.format,
  })

  opening: List<Step> = [:restyle(:formal), :invite(0), :add(0), :add(0), :invite(1)]
  for step in opening + before_ink + [:start(0), :start(0)] { story.take_step(step) }
  story
}

// ## The rule

type Thing =
  | guest(Person)
  | part(Person, Part)
  | line(Phrase)
  | order
  | style
  | width
  | pair(Two)
  | pair_order(Two)
  | form(Two)
  | family_name

// One envelope at one time. It has everyone's name, whether they're on it or not.
data Sheet {
  names: Map<Person, Name>,
  guests: Set<Person>,
  address: List<Phrase>,
  format: Format,
  pairings: Map<Two, Pairing>,
  paired: Set<Two>,
  family_name: Phrase?,
}

fn Snapshot.sheet(self, home: HouseholdId) -> Sheet? {
  guests = Set.of(@homes.keys().filter(person => @homes[person] == home))
  Sheet {
    names: @names,
    guests,
    address: try @addresses.get(home),
    format: @format,
    pairings: @pairings,
    paired: @paired,
    family_name: @family_names.get(home),
  }
}

fn Sheet.has_adults(self, two: Two) -> Bool {
  [two.0, two.1].all(person => @guests.has(person) and not @names[person].is_child)
}

// Putting one line back can leave none, so every sheet ends with the same extra one.
fn Sheet.wording(self) -> Wording {
  var to = Addressees { family_name: @family_name }, left = copy @guests
  for two in @paired {
    Pairing { first, second, form } = @pairings[two]
    if @has_adults(two) {
      to.pairs.push(PairedNames { first: @names[first], second: @names[second], form })
      left.retain(person => person != first and person != second)
    }
  }

  to.singles = left.map(person => @names[person])
  wording.compose(to, @address + [phrase_of("UK")], @format)
}

// Returns this sheet with each of `things` as `other` has it.
fn Sheet.taking(self, things: [Thing], other: Sheet) -> Sheet {
  var sheet = copy self
  for thing in things {
    match thing {
      :guest(person) => if other.guests.has(person) {
        sheet.guests.add(person)
        sheet.names[person] = other.names[person]
      } else {
        sheet.guests.swap_remove(person)
      }
      :part(person, part) => {
        (name, theirs) = (sheet.names[person], other.names.get(person) else continue)
        sheet.names[person] = match part {
          :title => Name { ..name, title: theirs.title }
          :given_name => Name { ..name, given_name: theirs.given_name }
          :family_name => Name { ..name, family_name: theirs.family_name }
          :suffix => Name { ..name, suffix: theirs.suffix }
          :is_child => Name { ..name, is_child: theirs.is_child }
        }
      }
      :line(line) => match other.address.find(line) {
        none => sheet.address.retain(it => it != line)
        some(at) => if not sheet.address.has(line) {
          sheet.address.insert(min(at, sheet.address.size), line)
        }
      }
      :order => {
        var shared_lines = other.address.filter(it => sheet.address.has(it))
        for edit line in sheet.address {
          if other.address.has(line) { line = shared_lines.remove(0) }
        }
      }
      :style => sheet.format.style = other.format.style
      :width => sheet.format.line_width = other.format.line_width
      :pair(two) => if not other.paired.has(two) {
        sheet.paired.swap_remove(two)
      } else if not sheet.paired.has(two) {
        // It's only in another pair's way if it shows.
        if sheet.has_adults(two) {
          sheet.paired.retain(it => [it.0, it.1].all(person => person != two.0 and person != two.1))
        }

        sheet.paired.add(two)
        sheet.pairings[two] = other.pairings[two]
      }
      :pair_order(two) => sheet.pairings[two] = Pairing {
        ..(other.pairings.get(two) else continue),
        form: sheet.pairings[two].form,
      }
      :form(two) => sheet.pairings[two].form = other.pairings.get(two)?.form else continue
      :family_name => sheet.family_name = other.family_name
    }
  }

  sheet
}

fn Sheet.differs(self, thing: Thing, other: Sheet) -> Bool {
  if thing is :guest(person) { return @guests.has(person) != other.guests.has(person) }
  if thing is :pair(two) { return @paired.has(two) != other.paired.has(two) }
  @taking([thing], other) != self
}

fn Sheet.shows(self, things: [Thing], other: Sheet) -> Bool {
  @taking(things, other).wording() != @wording()
}

// Returns each way to follow the envelope of `home` back through `past`, to that of `was` when the
// ink was last right. A step back keeps to the household, or to a guest who was on the ink. There's
// only one way, unless those have parted and met again.
fn trails(past: [Snapshot], was: HouseholdId, home: HouseholdId) -> List<List<Sheet>> {
  sheet = past[past.size - 1].sheet(home) else return []
  if past.size == 1 {
    return if home == was { [[sheet]] } else { [] }
  }

  inked = sheet.guests.filter(person => past[0].homes.get(person) == was)
  if inked.is_empty() and home != was { return [] }

  earlier = past[..past.size - 1]
  sources = Set.of([home] + inked.filter_map(person => earlier[earlier.size - 1].homes.get(person)))
  sources.keys().flat_map(source => trails(earlier, was, source)).map(trail => trail + [sheet])
}

// `past` runs from the start until the ink was last right. A guest who was invited again in that
// time was never inked under any other name.
fn as_inked(right: Sheet, past: [Snapshot]) -> Sheet {
  var sheet = Sheet { ..right, format: past[0].format }
  for person, name in past[0].names {
    if past.all(it => it.homes.has(person)) { sheet.names[person] = name }
  }

  for two, _ in right.pairings {
    if not past.all(it => it.homes.has(two.0) and it.homes.has(two.1)) { continue }
    if past[0].paired.has(two) {
      sheet.paired.add(two)
      sheet.pairings[two] = past[0].pairings[two]
    } else {
      sheet.paired.swap_remove(two)
    }
  }

  sheet
}

// Marking several children can leave one of them where they were, as when it's everyone.
fn moves_on_its_own(child: Thing, children: [Thing], now: Sheet, right: Sheet) -> Bool {
  now.shows(children, right)
    and now.taking(children.filter(it => it != child), right).shows([child], right)
}

// Where both of a pair are marked as children, either mark would keep it from showing, as would
// ending it.
fn parts_a_pair(thing: Thing, now: Sheet, right: Sheet) -> Bool {
  now.paired.union(right.paired).any(two => {
    marks: List<Thing> = [:part(two.0, :is_child), :part(two.1, :is_child)]
    undone = if now.paired.has(two) { copy marks } else { marks + [:pair(two)] }
    marks.has(thing) and now.taking(marks, right).has_adults(two) and now.shows(undone, right)
  })
}

// A newcomer can take the place of a guest whose given name a pair leaves out. Returns the changes
// that do so, since they cancel out.
fn replacements(now: Sheet, right: Sheet) -> List<Thing> {
  var found = List<Thing>()
  for ended in right.paired.difference(now.paired) {
    for made in now.paired.difference(right.paired) {
      (gone, come) = (right.pairings[ended].second, now.pairings[made].second)
      things: List<Thing> = [:guest(gone), :guest(come), :pair(ended), :pair(made)]
      if things.all(it => now.differs(it, right)) and not right.shows(things, now) {
        found.append(things)
      }
    }
  }

  found
}

fn Story.expect_cause(self, home: HouseholdId, redo: Redo) {
  lettering = @it.desk.letterings[redo.replaces]
  spoiled_by = Int(lettering.as_spare().spoiled_by)
  ways = trails(@past[spoiled_by - 1..], lettering.household_id, home)
  trail = ways.first() else panic("a redo has the household or a guest of its lettering")
  (right, now) = (trail[0], trail[trail.size - 1])
  inked = as_inked(right, @past[@started_after[redo.replaces]..spoiled_by])

  var things = List<Thing>()
  for line in right.address + now.address { things.push_unique(:line(line)) }
  things.extend([:order, :style, :family_name])
  for person in right.guests.union(now.guests) { things.push(:guest(person)) }
  for person in right.guests.intersection(now.guests) {
    for part in Part.all { things.push(:part(person, part)) }
  }

  // A pair of newcomers is a part of their coming.
  for two in right.paired.union(now.paired) {
    if not right.guests.has(two.0) and not right.guests.has(two.1) { continue }
    things.push(:pair(two))
    if right.paired.has(two) and now.paired.has(two) {
      things.extend([:pair_order(two), :form(two)])
    }
  }

  // Each thing that stands has the edits that each trail says it has stood since.
  var standing = Map<Thing, List<Int>>()
  for thing in things + [:width] {
    since = ways.map(sheets => {
      back =
        sheets.find_last_where(it => not it.differs(thing, right) or not it.differs(thing, inked))
      spoiled_by + (back else 0)
    })

    if now.differs(thing, right) and now.differs(thing, inked) { standing[thing] = since }
  }

  // A change surely shows if both making it and putting it back alter the wording. Where two hide
  // each other, the ticket leaves it open, and one of those is enough to be the cause.
  children = things.filter(thing => thing is :part(_, :is_child))
  hidden = things.filter(thing => not now.shows([thing], right))
  is_masked = now.shows(hidden, right)
  sure = things.filter(thing => {
    standing.has(thing)
      and not hidden.has(thing)
      and not replacements(now, right).has(thing)
      and right.shows([thing], now)
      and (not children.has(thing) or moves_on_its_own(thing, children, now, right))
  })

  cause = Int(redo.caused_by)
  for thing in sure { expect standing[thing].any(since => cause <= since) }

  // Putting something back as it was inked can spoil ink that other edits had left right.
  if sure.is_empty() and things.any(it => now.differs(it, right) and not standing.has(it)) {
    expect cause >= spoiled_by
    return
  }

  var suspects = things.filter(
    thing => standing.has(thing)
      and (is_masked or not hidden.has(thing) or parts_a_pair(thing, now, right))
  )
  if not now.shows(things, right) { suspects = [:width] }
  expect suspects.any(thing => {
    standing[thing].any(since => since <= cause) and standing[thing].any(since => cause <= since)
  })
}

fn expect_causes(steps: [Step], before_ink: [Step] = []) {
  var story = inked_story(before_ink)
  for step in steps {
    charges = copy story.it.desk.charges
    story.take_step(step)
    for home, redo in redos.pending(story.it.desk) { story.expect_cause(home, redo) }
    for id, charge in story.it.desk.charges { expect charge == (charges.get(id) else charge) }
  }
}

test "a pending redo names the earliest edit whose change stands and shows" (steps: Steps) {
  expect_causes(steps)
}

test "it does so for an inked pair" (form: Form, first: Choice, steps: Steps) {
  expect_causes(steps, [:pair(first, 0, form)])
}

test "it does so for an inked family" (steps: Steps) { expect_causes(steps, [:name_family(0, 1)]) }

test "marking a child shows if it parts a pair that has been reordered or ended" {
  marked = Step.correct(0, :is_child, 1)
  inked: List<Step> = [:pair(2, 0, :separate)]
  expect_causes([:pair(0, 1, :traditional), marked, :divide(1, 0)], inked)
  expect_causes([marked, :divide(1, 0), :unpair(0)], inked)
}

test "a family name that a pair leaves out shows, if the pair can break without it" {
  steps: List<Step> = [:rewrap(2), :correct(1, :family_name, 2), :divide(0, 1), :rewrap(0)]
  expect_causes(steps, [:pair(1, 0, :shared)])
  expect_causes([Step.pair(1, 0, :separate)] + steps, [:pair(1, 0, :shared)])
}

// ## Namesakes

type Corrections = List<(Part, Choice)> where it.size <= 4

fn Studio.correct_all(edit self, id: GuestId, corrections: Corrections) -> Name {
  for (part, choice) in corrections {
    @edit_list(list => list.correct_name(id, corrected(list.guest(id).name, 0, part, choice)))
  }

  @list.guests[id].name
}

test "a guest comes back to the same cause, whatever a namesake did elsewhere in the meantime" (
  own: Corrections,
  namesakes: Corrections,
  begins_as_inked: Bool,
  stays: Bool,
) {
  var alone = inked_story().it
  (id, home) = (GuestId(2), HouseholdId(1))
  inked = copy alone.list.guests[id].name
  removed_as = alone.correct_all(id, own)
  alone.edit_list(list => list.remove_guest(id))

  var it = copy alone, other = GuestId(0)
  it.edit_list(list => {
    name = if begins_as_inked { inked } else { removed_as }
    other = list.add_household(address_of("Hull"), [name]).1[0]
  })

  // One who ends up with the very same name may as well be the guest.
  if it.correct_all(other, namesakes) == removed_as { return }
  if not stays { it.edit_list(list => list.remove_guest(other)) }

  it.edit_list(list => { _ = list.add_guest(home, removed_as) })
  alone.edit_list(list => { _ = list.add_guest(home, removed_as) })
  expect it.causes() == alone.causes()
}
