// Random runs in which edits are reversed, which mustn't cost the couple anything.
import ../wording { Wording }
import ./story { FewSteps, Opening, Step, Story, inked_story }

// What's on each envelope and whether it has ink, whatever its ids are.
fn Story.outline(self) -> List<(Wording, Bool)> {
  @views().map(view => (copy view.wording, view.lettering_id is not none)).sorted()
}

test "however a list gets back to how it was, the same envelopes are inked" (
  steps: List<Step>,
  detour: List<Step>,
) {
  var story = inked_story()
  for step in steps { story.take_step(step) }
  before = copy story
  for step in detour {
    if step.is_edit() { story.take_step(step) }
  }

  story.retype(before.it.list)
  expect story.outline() == before.outline()
}

test "once everything is inked, edits that are reversed cost nothing" (
  steps: List<Step>,
  detour: List<Step>,
) {
  var story = inked_story()
  for step in steps + [:start_all] { story.take_step(step) }
  before = copy story
  for step in detour {
    if step.is_edit() { story.take_step(step) }
  }

  story.retype(before.it.list)
  expect story.redo_count() == before.redo_count()
}

test "an edit and its reversal add no redo" (steps: List<Step>, last: Step) {
  expect_no_new_redo(steps, last)
}

test "removing a guest and inviting them again doesn't reshuffle the redos into more" {
  steps: List<Step> = [
    :divide(0),
    :readdress(4, :bath),
    :move(4, 1),
    :divide(2),
    :move(0, 1),
    :readdress(1, :york),
    :move(0, 0),
    :move(2, 1),
  ]
  expect_no_new_redo(steps, :remove(4))
}

pub fn expect_no_new_redo(steps: [Step], last: Step) {
  var story = inked_story()
  for step in steps { story.take_step(step) }
  if not last.is_edit() { return }
  before = copy story
  story.try_edit(last) catch _ { return }

  handed_over = story.count_handed_over(before)
  story.undo(last, before)
  expect story.outline() == before.outline()
  expect story.redo_count() <= before.redo_count() + handed_over
}

// ## Duplicate households

fn Story.expect_free_reversal(self, last: Step) {
  if not last.is_edit() { return }
  var story = copy self
  story.try_edit(last) catch _ { return }

  // An edit that sends a borrowed spare home completes the reversal of several others. Reversing it
  // in turn doesn't borrow that spare again.
  story.end_loans()
  if @it.desk.spares().any(id => @loans.has(id) and not story.loans.has(id)) { return }

  // Anyone but a duplicate keeps a spare that an edit gives them (see NOTES.md).
  duplicates = @duplicates()
  for id in @it.desk.spares() {
    (was, now) = (@it.desk.letterings[id], story.it.desk.letterings[id])
    is_duplicates = duplicates.any(view => {
      view.household_id == now.household_id
        or view.guest_ids.any(it => now.content.guest_ids.has(it))
    })

    if not is_duplicates and (now.household_id != was.household_id or now.content != was.content) {
      return
    }
  }

  // So does one that has a reused spare waived again, and reversing it leaves that waived.
  is_waived_again = @it.desk.waivers.any((id, was) => {
    was.reused_from.value.any(
      (spare, _) => not story.it.desk.waivers[id].reused_from.value.has(spare)
    )
  })

  story.undo(last, self)
  expect story.redo_count() <= @redo_count()
  for view in duplicates.filter(view => story.it.desk.envelopes.has(view.household_id)) {
    expect story.it.desk.matches().has(view.household_id) == (view.lettering_id is not none)
  }

  // One who comes back under a new id leaves their spares behind, with or without a duplicate.
  if story.it.list.guests == @it.list.guests and not is_waived_again {
    expect Set.of(story.it.to_redo()) == Set.of(@it.to_redo())
  }
}

test "a duplicate household never makes a reversed edit change the bill" (
  opening: Opening,
  steps: FewSteps,
  reversed: FewSteps,
) {
  expect_free_reversals(opening, steps, reversed)
}

pub fn expect_free_reversals(opening: Opening, steps: [Step], reversed: [Step]) {
  var story = inked_story()
  for step in opening.steps() { story.take_step(step) }
  for step in [Step.duplicate(0)] + steps {
    story.take_step(step)
    for last in reversed { story.expect_free_reversal(last) }
  }
}

test "duplicates keep their places through a reversal, whatever has become of their old guests" {
  relettered: List<Step> = [
    :start_all,
    :duplicate(0),
    :toggle(2, :title),
    :start_all,
    :toggle(2, :title),
  ]
  expect_free_reversals(:joined, relettered, [:join(2, 1)])
  expect_free_reversals(:changed_back, [:divide(0), :add(4, :ann), :start(5)], [:rewrap(true)])
  expect_free_reversals(
    :changed_back,
    [:divide(5), :readdress(0, :bath), :add(3, :bo)],
    [:remove(1)],
  )
  expect_free_reversals(:joined_and_redone, [:divide(5), :remove(2)], [:add(4, :cy)])
  expect_free_reversals(
    :changed_back,
    [:remove_household(1), :remove(1), :duplicate(1)],
    [:move(3, 0)],
  )
}

test "duplicate families keep their places through a reversal, whoever has joined them" {
  expect_free_reversals(
    :made_a_family,
    [:toggle_family(0), :divide(5), :duplicate(1), :join(0, 3)],
    [:divide(2)],
  )
  expect_free_reversals(
    :made_a_family,
    [:readdress(0, :york), :divide(5), :toggle_family(2)],
    [:join(0, 2)],
  )
  expect_free_reversals(
    :made_a_family,
    [:toggle_family(0), :divide(0), :toggle_family(2)],
    [:join(0, 2)],
  )
}
