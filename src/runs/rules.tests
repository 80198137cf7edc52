// Random runs of edits and lettering, held to the spec's rules after every step.
import ../ids { GuestId, LetteringId }
import ../progress { EnvelopeView }
import ../redos
import ../waivers
import ../wording { Name }
import ./story { Step, Story, Who, inked_story }

// Returns the guest's given name, or else what the couple chose to have in its place.
fn Story.mention(self, id: GuestId, view: EnvelopeView) -> Text {
  list = @it.list
  if list.family_names.has(view.household_id) { return "The Lee Family" }
  is_left_out = list.format.style == :formal
    and list.pairs.get(id) is some(pair)
    and pair.form == :traditional
    and pair.second_guest_id == id
    and list.guests[id].name.suffix is none
    and pair.guest_ids().all(it => {
      view.guest_ids.has(it)
        and list.guests[it].name
          is Name { title: some(_), family_name: some(_), is_child: false, .. }
    })

  if is_left_out { "Dr. and Dr." } else { list.guests[id].name.given_name.written }
}

pub fn expect_rules(story: Story) {
  views = story.views()
  expect views.flat_map(view => view.guest_ids).sorted_by(id => Int(id))
    == story.invited.keys().sorted_by(id => Int(id))

  for view in views {
    for id in view.guest_ids {
      expect view.wording.any(line => line.contains(story.mention(id, view)))
    }

    for who in Who.all.filter(who => view.wording.any(line => line.contains(who.name))) {
      expect view.guest_ids.any(id => story.it.list.guests[id].name.given_name.written == who.name)
    }

    // Of the envelopes with some wording, as many are lettered as there's paper for.
    alike = views.filter(other => other.wording == view.wording)
    paper = story.pile.count((id, inked) => inked == view.wording and not story.ruined.has(id))
    expect alike.count(other => other.lettering_id is not none) == min(alike.size, paper)
    if view.lettering_id is some(id) {
      expect story.pile[id] == view.wording and views.count(other => other.lettering_id == id) == 1
      expect not story.ruined.has(id)
    }
  }

  expect not story.it.desk.spares().any(id => story.ruined.has(id))
  for household_id, redo in redos.pending(story.it.desk) {
    expect not story.ruined.has(redo.replaces) and not story.ruined.has(redo.charged_for)
    expect story.pile[redo.replaces] != story.it.desk.envelopes[household_id].content.wording
    expect 1 <= Int(redo.caused_by) <= Int(story.it.last_edit)
  }
}

// Tries every way to give each envelope one of its own letterings, and no two the same.
fn most_redos(choices: [List<LetteringId>], used: [LetteringId] = []) -> Int {
  first = choices.first() else return 0
  taking = first.filter(id => not used.has(id)).map(id => 1 + most_redos(choices[1..], used + [id]))
  max(taking.max() else 0, most_redos(choices[1..], used))
}

// Returns the paper that's out of use and unpaid, and was last that household's or its guests'.
// What a ruin waives is taken as given, and held to the runs in ruins.tests.
fn Story.wasted_for(self, view: EnvelopeView, views: [EnvelopeView]) -> List<LetteringId> {
  waived = waivers.waived(@it.desk).get(view.household_id) else waivers.Waived {}
  expect waived == waivers.Waived {} or not @ruined.is_empty()
  @pile.keys().filter(id => {
    was = @last_served[id]
    views.all(other => other.lettering_id != id)
      and not @it.desk.charges.has(id)
      and not (@ruined.has(id) or waived.is_free or waived.spares.has(id))
      and (was.household_id == view.household_id or was.guest_ids.any(it => view.guest_ids.has(it)))
  })
}

// NOTES.md's rule for which of the waiting envelopes are redos.
pub fn expect_redos(story: Story) {
  views = story.views()
  waiting = views.filter(view => view.lettering_id is none)
  owners = waiting.filter(view => {
    story.wasted_for(view, views).any(id => story.last_served[id].household_id == view.household_id)
  })

  // There are as many as there can be, and a household comes ahead of a guest who has left it.
  for group in [waiting, owners] {
    marked = group.filter(view => view.status == :to_redo)
    expect most_redos(marked.map(view => story.wasted_for(view, views))) == marked.size
    expect most_redos(group.map(view => story.wasted_for(view, views))) == marked.size
  }
}

// A couple who see the same old envelope on two redos would think that they pay for it twice. So
// some other paper that was wasted has to be that of someone on it.
fn Story.expect_no_double_bill(self) {
  shown = redos.pending(@it.desk).map((_, redo) => redo.replaces)
  for id in shown {
    was = @last_served[id]
    theirs = @pile.keys().filter(other => {
      it = @last_served[other]
      not @it.desk.charges.has(other)
        and (it.household_id == was.household_id or it.guest_ids.any(g => was.guest_ids.has(g)))
    })

    expect shown.count(other => other == id) <= theirs.size
  }
}

pub fn expect_harmless_ruin(story: Story, before: Story) {
  expect story.it.desk.charges == before.it.desk.charges
    and story.redo_count() <= before.redo_count()
  views = story.views()
  for at, was in before.views() {
    now = views[at]
    expect EnvelopeView { ..now, status: was.status, lettering_id: was.lettering_id } == was
    if was.lettering_id is some(id) {
      expect if story.ruined.has(id) { now.status != :to_redo } else { now.lettering_id == id }
    }
  }
}

test "the rules hold after every step" (steps: List<Step>) {
  var story = inked_story()
  for step in steps {
    before = copy story
    story.take_step(step)
    expect_rules(story)
    expect_redos(story)
    story.expect_no_double_bill()

    // Lettering never changes what the couple can expect to pay, and their edits charge nothing.
    match step {
      :start(_) | :start_all | :finish(_) => expect story.redo_count() == before.redo_count()
      :withdraw(_) => expect story.it.desk.charges.size <= before.it.desk.charges.size
      :ruin(_) => expect_harmless_ruin(story, before)
      else => expect story.it.desk.charges == before.it.desk.charges
    }
  }
}
