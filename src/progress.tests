// Random runs of edits and lettering, held to the spec's rules. The model is the pile of paper that
// she has inked, whose each piece last was, and a plain list of who is invited.
import ./guest_list { GuestList, Refusal }
import ./ids { EditId, GuestId, HouseholdId, LetteringId }
import ./old_weddings
import ./pairs { Pair }
import ./redos
import ./samples { Pick, address_of, chosen, named, phrase_of }
import ./studio { Studio }
import ./waivers
import ./wording { Form, Format, Name, Style, Wording }

// With so few of each, a run often comes back to old wording, or gives two households the same.
type Who = ann | bo | cy
type Town = bath | york
type Detail = title | family_name | suffix | is_child

type Step =
  | invite(Who, Town)
  | duplicate(Pick)
  | add(Pick, Who)
  | rename(Pick, Who)
  | toggle(Pick, Detail)
  | readdress(Pick, Town)
  | remove(Pick)
  | remove_household(Pick)
  | move(Pick, Pick)
  | join(Pick, Pick)
  | divide(Pick)
  | rewrap(Bool)
  | restyle(Style)
  | pair(Pick, Pick, Form)
  | unpair(Pick)
  | toggle_family(Pick)
  | start(Pick)
  | start_all
  | finish(Pick)
  | withdraw(Pick)
  | ruin(Pick)

fn Step.is_edit(self) -> Bool {
  self is not (:start(_) | :start_all | :finish(_) | :withdraw(_) | :ruin(_))
}

data Story {
  it: Studio = Studio {},
  invited: Set<GuestId> = Set(),
  pile: Map<LetteringId, Wording> = Map(),
  ruined: Set<LetteringId> = Set(),
  last_served: Map<LetteringId, EnvelopeView> = Map(),
  started_for: Map<LetteringId, List<GuestId>> = Map(),
  loans: Map<LetteringId, Loan> = Map(),
}

// An edit gave a spare of `lender`'s to a duplicate that had read as `wording`.
data Loan { lender: EnvelopeView, wording: Wording, pile: List<LetteringId> }

// Doing this twice puts a name back.
fn toggled(name: Name, detail: Detail) -> Name {
  match detail {
    :title => Name { ..name, title: if name.title is none { phrase_of("Dr.") } else { none } }
    :family_name => Name {
      ..name,
      family_name: if name.family_name is none { phrase_of("Lee") } else { none },
    }
    :suffix => Name { ..name, suffix: if name.suffix is none { phrase_of("Jr.") } else { none } }
    :is_child => Name { ..name, is_child: not name.is_child }
  }
}

fn Story.views(self) -> List<EnvelopeView> { envelopes(@it.desk, @it.list.format.line_width) }
fn Story.guest(self, pick: Pick) -> GuestId { chosen(@invited.keys(), pick) else GuestId(0) }

fn Story.home(self, pick: Pick) -> HouseholdId {
  chosen(@it.list.addresses.keys(), pick) else HouseholdId(0)
}

fn Story.start(edit self, view: EnvelopeView) {
  id = @it.desk.start(@it.list, view.household_id, view.version)
  @pile[id] = view.wording
  @started_for[id] = view.guest_ids
}

fn Story.take_step(edit self, step: Step) {
  (waiting, duplicates) = (@waiting(), @duplicates())
  spares = @it.desk.spares()
  match step {
    :start(pick) => if chosen(waiting, pick) is some(view) { @start(view) }
    :start_all => for view in waiting { @start(view) }
    :finish(pick) => if chosen(@pile.keys(), pick) is some(id) { @it.desk.finish(id) }
    :withdraw(pick) => if chosen(@pile.keys(), pick) is some(id) {
      @it.desk.withdraw(id) catch :already_finished | :already_redone { return }
      @pile.swap_remove(id)
    }
    :ruin(pick) => if chosen(@pile.keys(), pick) is some(id) {
      @it.ruin(id)
      @ruined.add(id)
    }
    else => {
      @try_edit(step) catch _ { return }  // The guests are counted after a refusal too.
      @lend(spares, duplicates)
      @end_loans()
    }
  }

  for view in @views() {
    if view.lettering_id is some(id) { @last_served[id] = view }
  }
}

fn overlap(a: EnvelopeView, b: EnvelopeView) -> Bool {
  a.household_id == b.household_id or a.guest_ids.any(id => b.guest_ids.has(id))
}

// `spares` and `duplicates` are from before the edit.
fn Story.lend(edit self, spares: [LetteringId], duplicates: [EnvelopeView]) {
  for view in @views() {
    id = view.lettering_id else continue
    lender = @last_served[id]
    is_own = lender.household_id == view.household_id and lender.guest_ids == view.guest_ids
    if is_own or not spares.has(id) { continue }
    was = duplicates
        .filter(it => overlap(it, view))
        .min_by(it => it.household_id != view.household_id)
      else continue
    @loans[id] = Loan { lender, wording: was.wording, pile: @pile.keys() }
  }
}

fn Story.end_loans(edit self) {
  for id in @it.desk.spares() {
    loan = @loans.get(id) else continue
    is_back = @duplicates().any(it => it.wording == loan.wording and overlap(it, @last_served[id]))
    started =
      @pile.keys().filter(other => not loan.pile.has(other)).flat_map(other => @started_for[other])
    if is_back and not started.any(guest => loan.lender.guest_ids.has(guest)) {
      @last_served[id] = loan.lender
      @loans.swap_remove(id)
    }
  }
}

fn Story.try_edit(edit self, step: Step) {
  before = copy self
  var invited = @invited
  @it.edit_list(list => match step {
    :invite(who, town) =>
      invited.extend(list.add_household(address_of(town.name), [named(who.name)]).1)
    :duplicate(pick) => invited.extend(type_in(edit list, before.home(pick), before.it.list))
    :add(home, who) => {
      _ = invited.add(list.add_guest(before.home(home), named(who.name)))
    }
    :rename(guest, who) => list.correct_name(before.guest(guest), named(who.name))
    :toggle(guest, detail) => {
      id = before.guest(guest)
      list.correct_name(id, toggled(list.guest(id).name, detail))
    }
    :readdress(home, town) => list.correct_address(before.home(home), address_of(town.name))
    :remove(guest) => {
      list.remove_guest(before.guest(guest))
      invited.swap_remove(before.guest(guest))
    }
    :remove_household(home) => {
      for id in list.members(before.home(home)) { invited.swap_remove(id) }
      list.remove_household(before.home(home))
    }
    :move(guest, home) => list.move_guest(before.guest(guest), before.home(home))
    :join(home, into) => list.join(before.home(home), before.home(into))
    :divide(guest) => {
      home = list.guest(before.guest(guest)).household_id
      _ = list.divide(home, Set.of([before.guest(guest)]), list.address(home))
    }
    :rewrap(is_narrow) => list.format.line_width = if is_narrow { 6 } else { 30 }
    :restyle(style) => list.format.style = style
    :pair(guest, partner, form) => {
      id = before.guest(guest)
      others = list.members(list.guest(id).household_id).filter(it => it != id)
      list.pair(Pair { first_guest_id: id, second_guest_id: chosen(others, partner) else id, form })
    }
    :unpair(guest) => list.unpair(before.guest(guest))
    :toggle_family(home) => toggle_family(edit list, before.home(home))
    :start(_) | :start_all | :finish(_) | :withdraw(_) | :ruin(_) => panic("that isn't an edit")
  })

  @invited = invited
}

// Adds a household that reads as `home` does in `was`, and returns its guests.
fn type_in(edit list: GuestList, home: HouseholdId, was: GuestList) -> List<GuestId> {
  type_in_order(edit list, home, was.members(home), was)
}

fn type_in_order(
  edit list: GuestList,
  home: HouseholdId,
  guests: [GuestId],
  was: GuestList,
) -> List<GuestId> {
  (id, added) = list.add_household(was.address(home), guests.map(it => was.guests[it].name))
  list.set_family_name(id, was.family_names.get(home))
  for _, pair in was.pairs {
    if guests.find(pair.first_guest_id) is some(first)
        and guests.find(pair.second_guest_id) is some(second) {
      pair_adults(edit list, Pair {
        first_guest_id: added[first],
        second_guest_id: added[second],
        form: pair.form,
      })
    }
  }

  added
}

// A pair that wasn't showing can't be made again.
fn pair_adults(edit list: GuestList, pair: Pair) {
  list.pair(pair) catch :cannot_pair {}
}

fn toggle_family(edit list: GuestList, home: HouseholdId) {
  list.set_family_name(home, if list.family_names.has(home) { none } else { phrase_of("Lee") })
}

// Every run starts with some ink, since nothing can go wrong with redos until there is some.
fn inked_story() -> Story {
  var story = Story {}
  opening: List<Step> = [
    :restyle(:formal),
    :invite(:ann, :bath),
    :add(0, :bo),
    :invite(:cy, :york),
    :start_all,
  ]
  for step in opening { story.take_step(step) }
  story
}

fn Story.redo_count(self) -> Int {
  @it.desk.charges.size + @views().count(view => view.status == :to_redo)
}

// Returns the guest's given name, or else what the couple chose to have in its place.
fn Story.mention(self, id: GuestId, view: EnvelopeView) -> Text {
  list = @it.list
  if list.family_names.has(view.household_id) { return "The Lee Family" }
  is_left_out = list.format.style == :formal
    and list.pairs.get(id) is some(pair)
    and pair.form == :traditional
    and pair.second_guest_id == id
    and list.guests[id].name.suffix is none
    and pair.guest_ids().all(it => {
      view.guest_ids.has(it)
        and list.guests[it].name
          is Name { title: some(_), family_name: some(_), is_child: false, .. }
    })

  if is_left_out { "Dr. and Dr." } else { list.guests[id].name.given_name.written }
}

fn Story.expect_rules(self) {
  views = @views()
  expect views.flat_map(view => view.guest_ids).sorted_by(id => Int(id))
    == @invited.keys().sorted_by(id => Int(id))

  for view in views {
    for id in view.guest_ids {
      expect view.wording.any(line => line.contains(@mention(id, view)))
    }

    for who in Who.all.filter(who => view.wording.any(line => line.contains(who.name))) {
      expect view.guest_ids.any(id => @it.list.guests[id].name.given_name.written == who.name)
    }

    // Of the envelopes with some wording, as many are lettered as there's paper for.
    alike = views.filter(other => other.wording == view.wording)
    paper = @pile.count((id, inked) => inked == view.wording and not @ruined.has(id))
    expect alike.count(other => other.lettering_id is not none) == min(alike.size, paper)
    if view.lettering_id is some(id) {
      expect @pile[id] == view.wording and views.count(other => other.lettering_id == id) == 1
      expect not @ruined.has(id)
    }
  }

  expect not @it.desk.spares().any(id => @ruined.has(id))
  for household_id, redo in redos.pending(@it.desk) {
    expect not @ruined.has(redo.replaces) and not @ruined.has(redo.charged_for)
    expect @pile[redo.replaces] != @it.desk.envelopes[household_id].content.wording
    expect 1 <= Int(redo.caused_by) <= Int(@it.last_edit)
  }
}

// Tries every way to give each envelope one of its own letterings, and no two the same.
fn most_redos(choices: [List<LetteringId>], used: [LetteringId] = []) -> Int {
  first = choices.first() else return 0
  taking = first.filter(id => not used.has(id)).map(id => 1 + most_redos(choices[1..], used + [id]))
  max(taking.max() else 0, most_redos(choices[1..], used))
}

// Returns the paper that's out of use and unpaid, and was last that household's or its guests'.
// What a ruin waives is taken as given, and held to the tests at the end of this file.
fn Story.wasted_for(self, view: EnvelopeView, views: [EnvelopeView]) -> List<LetteringId> {
  waived = waivers.waived(@it.desk).get(view.household_id) else waivers.Waived {}
  expect waived == waivers.Waived {} or not @ruined.is_empty()
  @pile.keys().filter(id => {
    was = @last_served[id]
    views.all(other => other.lettering_id != id)
      and not @it.desk.charges.has(id)
      and not (@ruined.has(id) or waived.is_free or waived.spares.has(id))
      and (was.household_id == view.household_id or was.guest_ids.any(it => view.guest_ids.has(it)))
  })
}

// NOTES.md's rule for which of the waiting envelopes are redos.
fn Story.expect_redos(self) {
  views = @views()
  waiting = views.filter(view => view.lettering_id is none)
  owners = waiting.filter(view => {
    @wasted_for(view, views).any(id => @last_served[id].household_id == view.household_id)
  })

  // There are as many as there can be, and a household comes ahead of a guest who has left it.
  for group in [waiting, owners] {
    marked = group.filter(view => view.status == :to_redo)
    expect most_redos(marked.map(view => @wasted_for(view, views))) == marked.size
    expect most_redos(group.map(view => @wasted_for(view, views))) == marked.size
  }
}

// A couple who see the same old envelope on two redos would think that they pay for it twice. So
// some other paper that was wasted has to be that of someone on it.
fn Story.expect_no_double_bill(self) {
  shown = redos.pending(@it.desk).map((_, redo) => redo.replaces)
  for id in shown {
    was = @last_served[id]
    theirs = @pile.keys().filter(other => {
      it = @last_served[other]
      not @it.desk.charges.has(other)
        and (it.household_id == was.household_id or it.guest_ids.any(g => was.guest_ids.has(g)))
    })

    expect shown.count(other => other == id) <= theirs.size
  }
}

test "the rules hold after every step" (steps: List<Step>) {
  var story = inked_story()
  for step in steps {
    before = copy story
    story.take_step(step)
    story.expect_rules()
    story.expect_redos()
    story.expect_no_double_bill()

    // Lettering never changes what the couple can expect to pay, and their edits charge nothing.
    match step {
      :start(_) | :start_all | :finish(_) => expect story.redo_count() == before.redo_count()
      :withdraw(_) => expect story.it.desk.charges.size <= before.it.desk.charges.size
      :ruin(_) => story.expect_harmless_ruin(before)
      else => expect story.it.desk.charges == before.it.desk.charges
    }
  }
}

// What's on each envelope and whether it has ink, whatever its ids are.
fn Story.outline(self) -> List<(Wording, Bool)> {
  @views().map(view => (copy view.wording, view.lettering_id is not none)).sorted()
}

// The long way back: everyone is removed, and then typed in again as they were.
fn Story.retype(edit self, was: GuestList) {
  for id in @it.list.addresses.keys() { @it.edit_list(list => list.remove_household(id)) }
  @it.edit_list(list => list.format = was.format)
  for id, guest_ids in was.households() {
    @it.edit_list(list => { _ = type_in_order(edit list, id, guest_ids.reversed(), was) })
  }
}

test "however a list gets back to how it was, the same envelopes are inked" (
  steps: List<Step>,
  detour: List<Step>,
) {
  var story = inked_story()
  for step in steps { story.take_step(step) }
  before = copy story
  for step in detour {
    if step.is_edit() { story.take_step(step) }
  }

  story.retype(before.it.list)
  expect story.outline() == before.outline()
}

test "once everything is inked, edits that are reversed cost nothing" (
  steps: List<Step>,
  detour: List<Step>,
) {
  var story = inked_story()
  for step in steps + [:start_all] { story.take_step(step) }
  before = copy story
  for step in detour {
    if step.is_edit() { story.take_step(step) }
  }

  story.retype(before.it.list)
  expect story.redo_count() == before.redo_count()
}

// Takes the short way back from one edit.
fn Story.undo(edit self, step: Step, before: Story) {
  was = before.it.list
  @it.edit_list(list => match step {
    :invite(_, _) | :duplicate(_) | :add(_, _) => for id in list.guests.keys() {
      if not was.guests.has(id) { list.remove_guest(id) }
    }
    :rename(guest, _) | :toggle(guest, _) =>
      list.correct_name(before.guest(guest), was.guest(before.guest(guest)).name)
    :readdress(home, _) => list.correct_address(before.home(home), was.address(before.home(home)))
    :remove(pick) => {
      id = before.guest(pick)
      guest = was.guest(id)
      if list.addresses.has(guest.household_id) {
        again = list.add_guest(guest.household_id, guest.name)
        var pair = was.pairs.get(id) else return
        if pair.first_guest_id == id {
          pair.first_guest_id = again
        } else {
          pair.second_guest_id = again
        }

        pair_adults(edit list, pair)
      } else {
        _ = type_in(edit list, guest.household_id, was)
      }
    }
    :remove_household(pick) => { _ = type_in(edit list, before.home(pick), was) }
    :move(guest, _) | :divide(guest) => send_home(edit list, [before.guest(guest)], was)
    :join(home, _) => send_home(edit list, was.members(before.home(home)), was)
    :rewrap(_) | :restyle(_) => list.format = was.format
    :pair(guest, _, _) | :unpair(guest) => match was.pairs.get(before.guest(guest)) {
      some(pair) => pair_adults(edit list, pair)
      none => list.unpair(before.guest(guest))
    }
    :toggle_family(home) => toggle_family(edit list, before.home(home))
    :start(_) | :start_all | :finish(_) | :withdraw(_) | :ruin(_) => panic("that isn't an edit")
  })
}

fn send_home(edit list: GuestList, guests: [GuestId], was: GuestList) {
  home = was.guest(guests[0]).household_id
  if list.addresses.has(home) { return list.move_guest(guests[0], home) }
  id = list.divide(list.guest(guests[0]).household_id, Set.of(guests), was.address(home))
  list.set_family_name(id, was.family_names.get(home))
}

test "an edit and its reversal add no redo" (steps: List<Step>, last: Step) {
  expect_no_new_redo(steps, last)
}

test "removing a guest and inviting them again doesn't reshuffle the redos into more" {
  steps: List<Step> = [
    :divide(0),
    :readdress(4, :bath),
    :move(4, 1),
    :divide(2),
    :move(0, 1),
    :readdress(1, :york),
    :move(0, 0),
    :move(2, 1),
  ]
  expect_no_new_redo(steps, :remove(4))
}

fn expect_no_new_redo(steps: [Step], last: Step) {
  var story = inked_story()
  for step in steps { story.take_step(step) }
  if not last.is_edit() { return }
  before = copy story
  story.try_edit(last) catch _ { return }

  handed_over = story.count_handed_over(before)
  story.undo(last, before)
  expect story.outline() == before.outline()
  expect story.redo_count() <= before.redo_count() + handed_over
}

// If an edit gave a guest someone else's spare, its reversal spoils that (see NOTES.md).
fn Story.count_handed_over(self, before: Story) -> Int {
  @it.desk.letterings.count((id, lettering) => {
    owners = before.it.desk.letterings[id].content.guest_ids
    before.it.desk.spares().has(id)
      and lettering.content.guest_ids.any(
        guest => before.invited.has(guest) and not owners.has(guest)
      )
  })
}

// ## Duplicate households

// Returns the envelopes that read the same as another, where at least one of them is waiting.
fn Story.duplicates(self) -> List<EnvelopeView> {
  views = @views()
  views.filter(view => {
    alike = views.filter(other => other.wording == view.wording)
    alike.size > 1 and alike.any(other => other.lettering_id is none)
  })
}

fn Story.expect_free_reversal(self, last: Step) {
  if not last.is_edit() { return }
  var story = copy self
  story.try_edit(last) catch _ { return }

  // An edit that sends a borrowed spare home completes the reversal of several others. Reversing it
  // in turn doesn't borrow that spare again.
  story.end_loans()
  if @it.desk.spares().any(id => @loans.has(id) and not story.loans.has(id)) { return }

  // Anyone but a duplicate keeps a spare that an edit gives them (see NOTES.md).
  duplicates = @duplicates()
  for id in @it.desk.spares() {
    (was, now) = (@it.desk.letterings[id], story.it.desk.letterings[id])
    is_duplicates = duplicates.any(view => {
      view.household_id == now.household_id
        or view.guest_ids.any(it => now.content.guest_ids.has(it))
    })

    if not is_duplicates and (now.household_id != was.household_id or now.content != was.content) {
      return
    }
  }

  // So does one that has a reused spare waived again, and reversing it leaves that waived.
  is_waived_again = @it.desk.waivers.any((id, was) => {
    was.reused_from.value.any(
      (spare, _) => not story.it.desk.waivers[id].reused_from.value.has(spare)
    )
  })

  story.undo(last, self)
  expect story.redo_count() <= @redo_count()
  for view in duplicates.filter(view => story.it.desk.envelopes.has(view.household_id)) {
    expect story.it.desk.matches().has(view.household_id) == (view.lettering_id is not none)
  }

  // One who comes back under a new id leaves their spares behind, with or without a duplicate.
  if story.it.list.guests == @it.list.guests and not is_waived_again {
    expect Set.of(story.it.to_redo()) == Set.of(@it.to_redo())
  }
}

// Each of these leaves the first household with a spare that's unpaid.
type Opening = readdressed | changed_back | joined | joined_and_redone | made_a_family

fn Opening.steps(self) -> List<Step> {
  match self {
    :readdressed => [:readdress(0, :york)]
    :changed_back => [:readdress(0, :york), :start_all, :readdress(0, :bath)]
    :joined => [:join(1, 0)]
    :joined_and_redone => [:join(1, 0), :start_all]
    :made_a_family => [:join(1, 0), :toggle_family(0), :start_all]
  }
}

// A long run would seldom have a duplicate left.
type FewSteps = List<Step> where it.size <= 8

test "a duplicate household never makes a reversed edit change the bill" (
  opening: Opening,
  steps: FewSteps,
  reversed: FewSteps,
) {
  expect_free_reversals(opening, steps, reversed)
}

fn expect_free_reversals(opening: Opening, steps: [Step], reversed: [Step]) {
  var story = inked_story()
  for step in opening.steps() { story.take_step(step) }
  for step in [Step.duplicate(0)] + steps {
    story.take_step(step)
    for last in reversed { story.expect_free_reversal(last) }
  }
}

test "duplicates keep their places through a reversal, whatever has become of their old guests" {
  relettered: List<Step> = [
    :start_all,
    :duplicate(0),
    :toggle(2, :title),
    :start_all,
    :toggle(2, :title),
  ]
  expect_free_reversals(:joined, relettered, [:join(2, 1)])
  expect_free_reversals(:changed_back, [:divide(0), :add(4, :ann), :start(5)], [:rewrap(true)])
  expect_free_reversals(
    :changed_back,
    [:divide(5), :readdress(0, :bath), :add(3, :bo)],
    [:remove(1)],
  )
  expect_free_reversals(:joined_and_redone, [:divide(5), :remove(2)], [:add(4, :cy)])
  expect_free_reversals(
    :changed_back,
    [:remove_household(1), :remove(1), :duplicate(1)],
    [:move(3, 0)],
  )
}

test "duplicate families keep their places through a reversal, whoever has joined them" {
  expect_free_reversals(
    :made_a_family,
    [:toggle_family(0), :divide(5), :duplicate(1), :join(0, 3)],
    [:divide(2)],
  )
  expect_free_reversals(
    :made_a_family,
    [:readdress(0, :york), :divide(5), :toggle_family(2)],
    [:join(0, 2)],
  )
  expect_free_reversals(
    :made_a_family,
    [:toggle_family(0), :divide(0), :toggle_family(2)],
    [:join(0, 2)],
  )
}

// ## Ruined letterings

fn Story.expect_harmless_ruin(self, before: Story) {
  expect @it.desk.charges == before.it.desk.charges and @redo_count() <= before.redo_count()
  views = @views()
  for at, was in before.views() {
    now = views[at]
    expect EnvelopeView { ..now, status: was.status, lettering_id: was.lettering_id } == was
    if was.lettering_id is some(id) {
      expect if @ruined.has(id) { now.status != :to_redo } else { now.lettering_id == id }
    }
  }
}

// An address that nobody has had wastes an envelope's ink, whatever has been ruined.
fn Story.expect_waste_is_charged(self) {
  duplicates = @duplicates()
  for view in @views() {
    id = view.lettering_id else continue
    if @it.desk.charges.has(id) or duplicates.has(view) { continue }
    var it = copy @it
    it.edit_list(list => list.correct_address(view.household_id, address_of("Hull")))
    expect it.desk.spares().has(id)
    expect redos.pending(it.desk)
      .any((home, redo) => home == view.household_id or redo.charged_for == id)
  }
}

// Every run has an unpaid spare, since a ruin could only cost something where there is one.
fn opened_story(opening: Opening, steps: [Step]) -> Story {
  var story = inked_story()
  for step in opening.steps() + steps { story.take_step(step) }
  story
}

test "a ruin costs the couple nothing, and later edits cost what they should" (
  opening: Opening,
  steps: FewSteps,
  ruined: Pick,
  later: FewSteps,
) {
  var story = opened_story(opening, steps)
  for step in [Step.ruin(ruined)] + later {
    before = copy story
    story.take_step(step)
    if step is :ruin(_) { story.expect_harmless_ruin(before) }
    if step is :start(_) | :start_all { expect story.redo_count() == before.redo_count() }
    story.expect_rules()
    story.expect_redos()
    story.expect_waste_is_charged()
  }
}

test "after a ruin, an edit and its reversal add no redo" (
  opening: Opening,
  steps: FewSteps,
  ruined: Pick,
  later: FewSteps,
  last: Step,
) {
  expect_no_new_redo(opening.steps() + steps + [:ruin(ruined)] + later, last)
}

test "an edit and its reversal add no redo, though an envelope's ink is ruined in between" (
  opening: Opening,
  steps: FewSteps,
  last: Step,
  ruined: Pick,
) {
  expect_no_redo_around_ruin(opening, steps, last, ruined)
}

test "a waiver goes back to its own guests, and not to the duplicate that they had joined" {
  expect_no_redo_around_ruin(:joined_and_redone, [:duplicate(0)], :join(0, 5), 0)
}

test "a duplicate is free again when the edit that took its lettering is reversed after a ruin" {
  steps: List<Step> = [:duplicate(0), :start(1), :toggle(3, :title)]
  expect_no_redo_around_ruin(:readdressed, steps, :restyle(:first_names), 1)
}

fn expect_no_redo_around_ruin(opening: Opening, steps: [Step], last: Step, ruined: Pick) {
  before = opened_story(opening, steps)
  id = chosen(before.it.desk.matches().values(), ruined) else return
  if not last.is_edit() { return }
  var story = copy before
  story.try_edit(last) catch _ { return }
  handed_over = story.count_handed_over(before)
  story.it.ruin(id)
  story.undo(last, before)
  expect story.redo_count() <= before.redo_count() + handed_over
}

test "a guest who visits a duplicate and comes back doesn't leave a waiver there" {
  expect_free_reversals(:changed_back, [:ruin(4), :join(0, 1), :ruin(0)], [:move(0, 0)])
}

test "a spare that's waived again adds nothing to the bill when that edit is reversed" {
  steps: List<Step> = [:ruin(2), :remove_household(1), :invite(:cy, :york), :join(2, 0)]
  expect_free_reversals(:joined_and_redone, steps, [:move(2, 5)])
}

// ## Starts that are withdrawn

// Returns the story as it is if she starts that envelope, takes the steps, and withdraws it.
fn Story.around_false_start(self, view: EnvelopeView, steps: [Step]) -> Story {
  var story = copy self
  id = story.it.desk.start(story.it.list, view.household_id, view.version)
  story.last_served[id] = view  // It's kept out of the pile, so that no step picks it.
  for step in steps { story.take_step(step) }
  story.it.desk.withdraw(id)
  story
}

fn Story.after(self, steps: [Step]) -> Story {
  var story = copy self
  for step in steps { story.take_step(step) }
  story
}

fn Story.waiting(self) -> List<EnvelopeView> { @views().filter(view => view.lettering_id is none) }

// Two envelopes read the same, just before or after one of those edits.
fn Story.edits_among_duplicates(self, steps: [Step]) -> Bool {
  var story = copy self
  for step in steps {
    had_any = story.has_same_wordings()
    story.take_step(step)
    if step.is_edit() and (had_any or story.has_same_wordings()) { return true }
  }

  false
}

fn Story.has_same_wordings(self) -> Bool {
  Set.of(@views().map(view => copy view.wording)).size < @it.desk.envelopes.size
}

// Whichever envelope she starts, and withdraws after `between`, this compares the wedding with a
// twin in which she never did, then and after each `later` step.
fn Story.expect_false_starts_forgotten(self, between: [Step], later: [Step]) {
  // A duplicate that's started isn't waiting, so an edit can pass ink to another (see NOTES.md).
  if @edits_among_duplicates(between) { return }

  for view in @waiting() {
    var story = @around_false_start(view, between), twin = @after(between)
    story.expect_bill_of(twin, between)
    for step in later.filter(step => step is not (:start(_) | :start_all)) {
      story.take_step(step)
      twin.take_step(step)
      story.expect_bill_of(twin, between)
    }
  }
}

fn Story.expect_bill_of(self, twin: Story, between: [Step]) {
  expect @it.desk.charges == twin.it.desk.charges
  expect Set.of(twin.it.to_redo()).has_all(Set.of(@it.to_redo()))
  if not between.any(step => step.is_edit()) { expect @views() == twin.views() }
}

type FewPicks = List<Pick> where 1 <= it.size <= 3

test "a start that's withdrawn after some ruins leaves things as if she had only ruined them" (
  opening: Opening,
  steps: FewSteps,
  ruined: FewPicks,
  later: FewSteps,
) {
  story = opened_story(opening, steps + [:toggle(0, :suffix)])
  story.expect_false_starts_forgotten(ruined.map(pick => Step.ruin(pick)), later)
}

test "edits while a start stands don't get a ruin charged once it's withdrawn" (
  opening: Opening,
  steps: FewSteps,
  between: FewSteps,
  ruined: Pick,
  later: FewSteps,
) {
  story = opened_story(opening, steps + [:toggle(0, :suffix)])
  edits = between.filter(step => step.is_edit() or step is :ruin(_))
  story.after([:ruin(ruined)]).expect_false_starts_forgotten(edits, later)
  for at in 0..=edits.size {
    story.expect_false_starts_forgotten(edits[..at] + [Step.ruin(ruined)] + edits[at..], later)
  }
}

// ## Old weddings

// As it's loaded, if a build from before `add_custody` saved it.
fn Story.without_custody(self) -> Story {
  var story = copy self
  for _, edit lettering in story.it.desk.letterings { lettering.custody = none }
  old_weddings.recover_custody(edit story.it.desk, story.it.list)
  story
}

test "a ruin in an old wedding waives only the spares of those who have had that lettering" (
  opening: Opening,
  steps: FewSteps,
) {
  story = opened_story(opening, steps.filter(step => step is not :ruin(_))).without_custody()
  for id, _ in story.pile {
    var it = copy story.it
    it.ruin(id)
    for _, waived in waivers.waived(it.desk) {
      for spare in waived.spares.map(other => story.last_served[other]) {
        expect overlap(spare, story.last_served[id])
          or spare.guest_ids.any(guest => story.started_for[id].has(guest))
      }
    }
  }
}
