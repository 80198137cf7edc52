// Random runs in which letterings are ruined, which mustn't cost the couple anything.
import ../old_weddings
import ../progress { EnvelopeView }
import ../redos
import ../samples { Pick, address_of, chosen }
import ../waivers
import ./reversals { expect_free_reversals, expect_no_new_redo }
import ./rules { expect_harmless_ruin, expect_redos, expect_rules }
import ./story { FewSteps, Opening, Step, Story, opened_story, overlap }

// An address that nobody has had wastes an envelope's ink, whatever has been ruined.
fn Story.expect_waste_is_charged(self) {
  duplicates = @duplicates()
  for view in @views() {
    id = view.lettering_id else continue
    if @it.desk.charges.has(id) or duplicates.has(view) { continue }
    var it = copy @it
    it.edit_list(list => list.correct_address(view.household_id, address_of("Hull")))
    expect it.desk.spares().has(id)
    expect redos.pending(it.desk)
      .any((home, redo) => home == view.household_id or redo.charged_for == id)
  }
}

test "a ruin costs the couple nothing, and later edits cost what they should" (
  opening: Opening,
  steps: FewSteps,
  ruined: Pick,
  later: FewSteps,
) {
  var story = opened_story(opening, steps)
  for step in [Step.ruin(ruined)] + later {
    before = copy story
    story.take_step(step)
    if step is :ruin(_) { expect_harmless_ruin(story, before) }
    if step is :start(_) | :start_all { expect story.redo_count() == before.redo_count() }
    expect_rules(story)
    expect_redos(story)
    story.expect_waste_is_charged()
  }
}

test "after a ruin, an edit and its reversal add no redo" (
  opening: Opening,
  steps: FewSteps,
  ruined: Pick,
  later: FewSteps,
  last: Step,
) {
  expect_no_new_redo(opening.steps() + steps + [:ruin(ruined)] + later, last)
}

test "an edit and its reversal add no redo, though an envelope's ink is ruined in between" (
  opening: Opening,
  steps: FewSteps,
  last: Step,
  ruined: Pick,
) {
  expect_no_redo_around_ruin(opening, steps, last, ruined)
}

test "a waiver goes back to its own guests, and not to the duplicate that they had joined" {
  expect_no_redo_around_ruin(:joined_and_redone, [:duplicate(0)], :join(0, 5), 0)
}

test "a duplicate is free again when the edit that took its lettering is reversed after a ruin" {
  steps: List<Step> = [:duplicate(0), :start(1), :toggle(3, :title)]
  expect_no_redo_around_ruin(:readdressed, steps, :restyle(:first_names), 1)
}

fn expect_no_redo_around_ruin(opening: Opening, steps: [Step], last: Step, ruined: Pick) {
  before = opened_story(opening, steps)
  id = chosen(before.it.desk.matches().values(), ruined) else return
  if not last.is_edit() { return }
  var story = copy before
  story.try_edit(last) catch _ { return }
  handed_over = story.count_handed_over(before)
  story.it.ruin(id)
  story.undo(last, before)
  expect story.redo_count() <= before.redo_count() + handed_over
}

test "a guest who visits a duplicate and comes back doesn't leave a waiver there" {
  expect_free_reversals(:changed_back, [:ruin(4), :join(0, 1), :ruin(0)], [:move(0, 0)])
}

test "a spare that's waived again adds nothing to the bill when that edit is reversed" {
  steps: List<Step> = [:ruin(2), :remove_household(1), :invite(:cy, :york), :join(2, 0)]
  expect_free_reversals(:joined_and_redone, steps, [:move(2, 5)])
}

// ## Starts that are withdrawn

// Returns the story as it is if she starts that envelope, takes the steps, and withdraws it.
fn Story.around_false_start(self, view: EnvelopeView, steps: [Step]) -> Story {
  var story = copy self
  id = story.it.desk.start(story.it.list, view.household_id, view.version)
  story.last_served[id] = view  // It's kept out of the pile, so that no step picks it.
  for step in steps { story.take_step(step) }
  story.it.desk.withdraw(id)
  story
}

// Two envelopes read the same, just before or after one of those edits.
fn Story.edits_among_duplicates(self, steps: [Step]) -> Bool {
  var story = copy self
  for step in steps {
    had_any = story.has_same_wordings()
    story.take_step(step)
    if step.is_edit() and (had_any or story.has_same_wordings()) { return true }
  }

  false
}

fn Story.has_same_wordings(self) -> Bool {
  Set.of(@views().map(view => copy view.wording)).size < @it.desk.envelopes.size
}

// Whichever envelope she starts, and withdraws after `between`, this compares the wedding with a
// twin in which she never did, then and after each `later` step.
fn Story.expect_false_starts_forgotten(self, between: [Step], later: [Step]) {
  // A duplicate that's started isn't waiting, so an edit can pass ink to another (see NOTES.md).
  if @edits_among_duplicates(between) { return }

  for view in @waiting() {
    var story = @around_false_start(view, between), twin = @after(between)
    story.expect_bill_of(twin, between)
    for step in later.filter(step => step is not (:start(_) | :start_all)) {
      story.take_step(step)
      twin.take_step(step)
      story.expect_bill_of(twin, between)
    }
  }
}

fn Story.expect_bill_of(self, twin: Story, between: [Step]) {
  expect @it.desk.charges == twin.it.desk.charges
  expect Set.of(twin.it.to_redo()).has_all(Set.of(@it.to_redo()))
  if not between.any(step => step.is_edit()) { expect @views() == twin.views() }
}

type FewPicks = List<Pick> where 1 <= it.size <= 3

test "a start that's withdrawn after some ruins leaves things as if she had only ruined them" (
  opening: Opening,
  steps: FewSteps,
  ruined: FewPicks,
  later: FewSteps,
) {
  story = opened_story(opening, steps + [:toggle(0, :suffix)])
  story.expect_false_starts_forgotten(ruined.map(pick => Step.ruin(pick)), later)
}

test "edits while a start stands don't get a ruin charged once it's withdrawn" (
  opening: Opening,
  steps: FewSteps,
  between: FewSteps,
  ruined: Pick,
  later: FewSteps,
) {
  story = opened_story(opening, steps + [:toggle(0, :suffix)])
  edits = between.filter(step => step.is_edit() or step is :ruin(_))
  story.after([:ruin(ruined)]).expect_false_starts_forgotten(edits, later)
  for at in 0..=edits.size {
    story.expect_false_starts_forgotten(edits[..at] + [Step.ruin(ruined)] + edits[at..], later)
  }
}

// ## Old weddings

// As it's loaded, if a build from before `add_custody` saved it.
fn Story.without_custody(self) -> Story {
  var story = copy self
  for _, edit lettering in story.it.desk.letterings { lettering.custody = none }
  old_weddings.recover_custody(edit story.it.desk, story.it.list)
  story
}

test "a ruin in an old wedding waives only the spares of those who have had that lettering" (
  opening: Opening,
  steps: FewSteps,
) {
  story = opened_story(opening, steps.filter(step => step is not :ruin(_))).without_custody()
  for id, _ in story.pile {
    var it = copy story.it
    it.ruin(id)
    for _, waived in waivers.waived(it.desk) {
      for spare in waived.spares.map(other => story.last_served[other]) {
        expect overlap(spare, story.last_served[id])
          or spare.guest_ids.any(guest => story.started_for[id].has(guest))
      }
    }
  }
}
