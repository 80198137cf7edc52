// A wedding that random steps are taken in, beside a model of it. The model is the pile of paper
// that she has inked, whose each piece last was, and a plain list of who is invited.
import ../guest_list { GuestList, Refusal }
import ../ids { EditId, GuestId, HouseholdId, LetteringId }
import ../pairs { Pair }
import ../progress { EnvelopeView }
import ../samples { Pick, address_of, chosen, named, phrase_of }
import ../studio { Studio }
import ../wording { Form, Format, Name, Style, Wording }

// With so few of each, a run often comes back to old wording, or gives two households the same.
pub type Who = ann | bo | cy
pub type Town = bath | york
pub type Detail = title | family_name | suffix | is_child

pub type Step =
  | invite(Who, Town)
  | duplicate(Pick)
  | add(Pick, Who)
  | rename(Pick, Who)
  | toggle(Pick, Detail)
  | readdress(Pick, Town)
  | remove(Pick)
  | remove_household(Pick)
  | move(Pick, Pick)
  | join(Pick, Pick)
  | divide(Pick)
  | rewrap(Bool)
  | restyle(Style)
  | pair(Pick, Pick, Form)
  | unpair(Pick)
  | toggle_family(Pick)
  | start(Pick)
  | start_all
  | finish(Pick)
  | withdraw(Pick)
  | ruin(Pick)

// A long run would seldom have a duplicate left.
pub type FewSteps = List<Step> where it.size <= 8

pub fn Step.is_edit(self) -> Bool {
  self is not (:start(_) | :start_all | :finish(_) | :withdraw(_) | :ruin(_))
}

pub data Story {
  it: Studio = Studio {},
  invited: Set<GuestId> = Set(),
  pile: Map<LetteringId, Wording> = Map(),
  ruined: Set<LetteringId> = Set(),
  last_served: Map<LetteringId, EnvelopeView> = Map(),
  started_for: Map<LetteringId, List<GuestId>> = Map(),
  loans: Map<LetteringId, Loan> = Map(),
}

// An edit gave a spare of `lender`'s to a duplicate that had read as `wording`.
pub data Loan { lender: EnvelopeView, wording: Wording, pile: List<LetteringId> }

pub fn Story.views(self) -> List<EnvelopeView> {
  progress.envelopes(@it.desk, @it.list.format.line_width)
}

pub fn Story.waiting(self) -> List<EnvelopeView> {
  @views().filter(view => view.lettering_id is none)
}

// Returns the envelopes that read the same as another, where at least one of them is waiting.
pub fn Story.duplicates(self) -> List<EnvelopeView> {
  views = @views()
  views.filter(view => {
    alike = views.filter(other => other.wording == view.wording)
    alike.size > 1 and alike.any(other => other.lettering_id is none)
  })
}

pub fn Story.redo_count(self) -> Int {
  @it.desk.charges.size + @views().count(view => view.status == :to_redo)
}

// ## Taking steps

pub fn Story.guest(self, pick: Pick) -> GuestId { chosen(@invited.keys(), pick) else GuestId(0) }

pub fn Story.home(self, pick: Pick) -> HouseholdId {
  chosen(@it.list.addresses.keys(), pick) else HouseholdId(0)
}

fn Story.start(edit self, view: EnvelopeView) {
  id = @it.desk.start(@it.list, view.household_id, view.version)
  @pile[id] = view.wording
  @started_for[id] = view.guest_ids
}

pub fn Story.take_step(edit self, step: Step) {
  (waiting, duplicates) = (@waiting(), @duplicates())
  spares = @it.desk.spares()
  match step {
    :start(pick) => if chosen(waiting, pick) is some(view) { @start(view) }
    :start_all => for view in waiting { @start(view) }
    :finish(pick) => if chosen(@pile.keys(), pick) is some(id) { @it.desk.finish(id) }
    :withdraw(pick) => if chosen(@pile.keys(), pick) is some(id) {
      @it.desk.withdraw(id) catch :already_finished | :already_redone { return }
      @pile.swap_remove(id)
    }
    :ruin(pick) => if chosen(@pile.keys(), pick) is some(id) {
      @it.ruin(id)
      @ruined.add(id)
    }
    else => {
      @try_edit(step) catch _ { return }  // The guests are counted after a refusal too.
      @lend(spares, duplicates)
      @end_loans()
    }
  }

  for view in @views() {
    if view.lettering_id is some(id) { @last_served[id] = view }
  }
}

pub fn Story.after(self, steps: [Step]) -> Story {
  var story = copy self
  for step in steps { story.take_step(step) }
  story
}

pub fn overlap(a: EnvelopeView, b: EnvelopeView) -> Bool {
  a.household_id == b.household_id or a.guest_ids.any(id => b.guest_ids.has(id))
}

// `spares` and `duplicates` are from before the edit.
fn Story.lend(edit self, spares: [LetteringId], duplicates: [EnvelopeView]) {
  for view in @views() {
    id = view.lettering_id else continue
    lender = @last_served[id]
    is_own = lender.household_id == view.household_id and lender.guest_ids == view.guest_ids
    if is_own or not spares.has(id) { continue }
    was = duplicates
        .filter(it => overlap(it, view))
        .min_by(it => it.household_id != view.household_id)
      else continue
    @loans[id] = Loan { lender, wording: was.wording, pile: @pile.keys() }
  }
}

pub fn Story.end_loans(edit self) {
  for id in @it.desk.spares() {
    loan = @loans.get(id) else continue
    is_back = @duplicates().any(it => it.wording == loan.wording and overlap(it, @last_served[id]))
    started =
      @pile.keys().filter(other => not loan.pile.has(other)).flat_map(other => @started_for[other])
    if is_back and not started.any(guest => loan.lender.guest_ids.has(guest)) {
      @last_served[id] = loan.lender
      @loans.swap_remove(id)
    }
  }
}

pub fn Story.try_edit(edit self, step: Step) {
  before = copy self
  var invited = @invited
  @it.edit_list(list => match step {
    :invite(who, town) =>
      invited.extend(list.add_household(address_of(town.name), [named(who.name)]).1)
    :duplicate(pick) => invited.extend(type_in(edit list, before.home(pick), before.it.list))
    :add(home, who) => {
      _ = invited.add(list.add_guest(before.home(home), named(who.name)))
    }
    :rename(guest, who) => list.correct_name(before.guest(guest), named(who.name))
    :toggle(guest, detail) => {
      id = before.guest(guest)
      list.correct_name(id, toggled(list.guest(id).name, detail))
    }
    :readdress(home, town) => list.correct_address(before.home(home), address_of(town.name))
    :remove(guest) => {
      list.remove_guest(before.guest(guest))
      invited.swap_remove(before.guest(guest))
    }
    :remove_household(home) => {
      for id in list.members(before.home(home)) { invited.swap_remove(id) }
      list.remove_household(before.home(home))
    }
    :move(guest, home) => list.move_guest(before.guest(guest), before.home(home))
    :join(home, into) => list.join(before.home(home), before.home(into))
    :divide(guest) => {
      home = list.guest(before.guest(guest)).household_id
      _ = list.divide(home, Set.of([before.guest(guest)]), list.address(home))
    }
    :rewrap(is_narrow) => list.format.line_width = if is_narrow { 6 } else { 30 }
    :restyle(style) => list.format.style = style
    :pair(guest, partner, form) => {
      id = before.guest(guest)
      others = list.members(list.guest(id).household_id).filter(it => it != id)
      list.pair(Pair { first_guest_id: id, second_guest_id: chosen(others, partner) else id, form })
    }
    :unpair(guest) => list.unpair(before.guest(guest))
    :toggle_family(home) => toggle_family(edit list, before.home(home))
    :start(_) | :start_all | :finish(_) | :withdraw(_) | :ruin(_) => panic("that isn't an edit")
  })

  @invited = invited
}

// Doing this twice puts a name back.
fn toggled(name: Name, detail: Detail) -> Name {
  match detail {
    :title => Name { ..name, title: if name.title is none { phrase_of("Dr.") } else { none } }
    :family_name => Name {
      ..name,
      family_name: if name.family_name is none { phrase_of("Lee") } else { none },
    }
    :suffix => Name { ..name, suffix: if name.suffix is none { phrase_of("Jr.") } else { none } }
    :is_child => Name { ..name, is_child: not name.is_child }
  }
}

// Adds a household that reads as `home` does in `was`, and returns its guests.
fn type_in(edit list: GuestList, home: HouseholdId, was: GuestList) -> List<GuestId> {
  type_in_order(edit list, home, was.members(home), was)
}

fn type_in_order(
  edit list: GuestList,
  home: HouseholdId,
  guests: [GuestId],
  was: GuestList,
) -> List<GuestId> {
  (id, added) = list.add_household(was.address(home), guests.map(it => was.guests[it].name))
  list.set_family_name(id, was.family_names.get(home))
  for _, pair in was.pairs {
    if guests.find(pair.first_guest_id) is some(first)
        and guests.find(pair.second_guest_id) is some(second) {
      pair_adults(edit list, Pair {
        first_guest_id: added[first],
        second_guest_id: added[second],
        form: pair.form,
      })
    }
  }

  added
}

// A pair that wasn't showing can't be made again.
fn pair_adults(edit list: GuestList, pair: Pair) {
  list.pair(pair) catch :cannot_pair {}
}

fn toggle_family(edit list: GuestList, home: HouseholdId) {
  list.set_family_name(home, if list.family_names.has(home) { none } else { phrase_of("Lee") })
}

// ## Going back

// The long way back: everyone is removed, and then typed in again as they were.
pub fn Story.retype(edit self, was: GuestList) {
  for id in @it.list.addresses.keys() { @it.edit_list(list => list.remove_household(id)) }
  @it.edit_list(list => list.format = was.format)
  for id, guest_ids in was.households() {
    @it.edit_list(list => { _ = type_in_order(edit list, id, guest_ids.reversed(), was) })
  }
}

// Takes the short way back from one edit.
pub fn Story.undo(edit self, step: Step, before: Story) {
  was = before.it.list
  @it.edit_list(list => match step {
    :invite(_, _) | :duplicate(_) | :add(_, _) => for id in list.guests.keys() {
      if not was.guests.has(id) { list.remove_guest(id) }
    }
    :rename(guest, _) | :toggle(guest, _) =>
      list.correct_name(before.guest(guest), was.guest(before.guest(guest)).name)
    :readdress(home, _) => list.correct_address(before.home(home), was.address(before.home(home)))
    :remove(pick) => {
      id = before.guest(pick)
      guest = was.guest(id)
      if list.addresses.has(guest.household_id) {
        again = list.add_guest(guest.household_id, guest.name)
        var pair = was.pairs.get(id) else return
        if pair.first_guest_id == id {
          pair.first_guest_id = again
        } else {
          pair.second_guest_id = again
        }

        pair_adults(edit list, pair)
      } else {
        _ = type_in(edit list, guest.household_id, was)
      }
    }
    :remove_household(pick) => { _ = type_in(edit list, before.home(pick), was) }
    :move(guest, _) | :divide(guest) => send_home(edit list, [before.guest(guest)], was)
    :join(home, _) => send_home(edit list, was.members(before.home(home)), was)
    :rewrap(_) | :restyle(_) => list.format = was.format
    :pair(guest, _, _) | :unpair(guest) => match was.pairs.get(before.guest(guest)) {
      some(pair) => pair_adults(edit list, pair)
      none => list.unpair(before.guest(guest))
    }
    :toggle_family(home) => toggle_family(edit list, before.home(home))
    :start(_) | :start_all | :finish(_) | :withdraw(_) | :ruin(_) => panic("that isn't an edit")
  })
}

fn send_home(edit list: GuestList, guests: [GuestId], was: GuestList) {
  home = was.guest(guests[0]).household_id
  if list.addresses.has(home) { return list.move_guest(guests[0], home) }
  id = list.divide(list.guest(guests[0]).household_id, Set.of(guests), was.address(home))
  list.set_family_name(id, was.family_names.get(home))
}

// If an edit gave a guest someone else's spare, its reversal spoils that (see NOTES.md).
pub fn Story.count_handed_over(self, before: Story) -> Int {
  @it.desk.letterings.count((id, lettering) => {
    owners = before.it.desk.letterings[id].content.guest_ids
    before.it.desk.spares().has(id)
      and lettering.content.guest_ids.any(
        guest => before.invited.has(guest) and not owners.has(guest)
      )
  })
}

// ## Openings

// Every run starts with some ink, since nothing can go wrong with redos until there is some.
pub fn inked_story() -> Story {
  var story = Story {}
  opening: List<Step> = [
    :restyle(:formal),
    :invite(:ann, :bath),
    :add(0, :bo),
    :invite(:cy, :york),
    :start_all,
  ]
  for step in opening { story.take_step(step) }
  story
}

// Each of these leaves the first household with a spare that's unpaid.
pub type Opening = readdressed | changed_back | joined | joined_and_redone | made_a_family

pub fn Opening.steps(self) -> List<Step> {
  match self {
    :readdressed => [:readdress(0, :york)]
    :changed_back => [:readdress(0, :york), :start_all, :readdress(0, :bath)]
    :joined => [:join(1, 0)]
    :joined_and_redone => [:join(1, 0), :start_all]
    :made_a_family => [:join(1, 0), :toggle_family(0), :start_all]
  }
}

// Every run has an unpaid spare, since a ruin could only cost something where there is one.
pub fn opened_story(opening: Opening, steps: [Step]) -> Story {
  var story = inked_story()
  for step in opening.steps() + steps { story.take_step(step) }
  story
}
