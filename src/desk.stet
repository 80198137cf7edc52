// The calligrapher's desk: the envelopes that a wedding needs, and the ones that she has put ink
// on.
import sql { Row }
import ./causes { Revision }
import ./census { Census }
import ./claimants
import ./custody
import ./drafts { Draft }
import ./duplicates
import ./envelopes { Envelopes }
import ./guest_list { GuestList }
import ./ids { EditId, HouseholdId, LetteringId }
import ./letterings { Lettering, Letterings }
import ./loans
import ./redos
import ./waivers { Waivers }
import ./wording { LineWidth, Part, Wording }

// A redo that she has started. It stands whatever the couple does afterward.
pub data Charge is Row { lettering_id: LetteringId, old_wording: Wording, caused_by: EditId }

// A charge is kept under the wasted lettering that it's for, so there can't be two for one.
pub data Desk {
  envelopes: Envelopes = Map(),
  letterings: Letterings = Map(),
  charges: Map<LetteringId, Charge> = Map(),
  waivers: Waivers = Map(),
  last_lettering_id: Int = 0,
}

pub type Refusal =
  | no_such_envelope
  | no_such_lettering
  | wording_changed
  | already_lettered
  | too_wide
  | already_finished
  | already_redone
  | not_finished

// Which lettering serves each envelope that has one.
pub type Matches = Map<HouseholdId, LetteringId>

pub spec fn is_taken(matches: Matches, id: LetteringId) -> Bool {
  any _, other in matches { other == id }
}

spec fn Desk.reads_right(self, id: LetteringId, household_id: HouseholdId) -> Bool {
  @letterings.get(id) is some(lettering)
    and not lettering.is_ruined()
    and @envelopes.get(household_id) is some(envelope)
    and lettering.content.wording == envelope.content.wording
}

// Two households can have the same wording. Each then needs its own lettering, and has the first
// claim on the one that it last had.
pub fn Desk.matches(self) -> Matches {
  // An envelope counts as lettered only if the ink says exactly what it should.
  claim every household_id, id in result { @reads_right(id, household_id) }

  // A ruined lettering never counts as an envelope's ink.
  claim every _, id in result { @letterings.get(id)?.is_ruined() == false }

  // One piece of paper never passes for two envelopes.
  claim every a, id in result {
    every b, other in result { a == b or id != other }
  }

  // An envelope is left waiting only if every lettering with its wording is taken.
  claim every household_id, _ in @envelopes {
    every id, _ in @letterings {
      if @reads_right(id, household_id) { result.has(household_id) or is_taken(result, id) }
    }
  }

  var matches = Map<HouseholdId, LetteringId>(), taken = Set<LetteringId>()
  for id, lettering in @letterings {
    invariant @are_sound(matches, taken)
    invariant every other in taken { not _rest.has(other) }

    if lettering.is_ruined() { continue }
    if @suits_own_household(lettering) and not matches.has(lettering.household_id) {
      matches[lettering.household_id] = id
      taken.add(id)
    }
  }

  by_wording = @letterings_by_wording()
  for household_id, envelope in @envelopes {
    invariant @are_sound(matches, taken)
    invariant every done, _ in @envelopes {
      every id, _ in @letterings {
        if not _rest.has(done) and @reads_right(id, done) { matches.has(done) or taken.has(id) }
      }
    }

    if matches.has(household_id) { continue }
    same_wording = by_wording.get(envelope.content.wording) else continue
    if same_wording.first_where(id => not taken.has(id)) is some(id) {
      matches[household_id] = id
      taken.add(id)
    }
  }

  matches
}

spec fn Desk.are_sound(self, matches: Matches, taken: Set<LetteringId>) -> Bool {
  (every household_id, id in matches { @reads_right(id, household_id) and taken.has(id) })
    and (every a, id in matches {
      every b, other in matches { a == b or id != other }
    })
    and (every id in taken { is_taken(matches, id) })
}

fn Desk.letterings_by_wording(self) -> Map<Wording, List<LetteringId>> {
  claim every id, lettering in @letterings {
    lettering.is_ruined() or (result.get(lettering.content.wording) is some(ids) and ids.has(id))
  }

  claim every lines, ids in result {
    every id in ids {
      @letterings.get(id) is some(it) and not it.is_ruined() and it.content.wording == lines
    }
  }

  var index = Map<Wording, List<LetteringId>>()
  for id, lettering in @letterings {
    if not lettering.is_ruined() { index.get_or_insert(lettering.content.wording, []).push(id) }
  }

  index
}

fn Desk.suits_own_household(self, lettering: Lettering) -> Bool {
  envelope = @envelopes.get(lettering.household_id) else return false
  envelope.content.wording == lettering.content.wording
}

// Returns the letterings that serve no envelope, and still could.
pub fn Desk.spares(self) -> List<LetteringId> {
  claim every id in result {
    @letterings.get(id)?.is_ruined() == false and not is_taken(@matches(), id)
  }

  claim every id, it in @letterings { it.is_ruined() or is_taken(@matches(), id) or result.has(id) }

  in_use = Set.of(@matches().values())
  @letterings.keys().filter(id => not in_use.has(id) and not @letterings[id].is_ruined())
}

// Returns each part of a name, and each line of an address, that a lettering was composed from.
pub fn Desk.inked_phrases(self) -> Set<Text> {
  var phrases = Set<Text>()
  for _, lettering in @letterings {
    draft = lettering.inked
    for line in draft.address { phrases.add(line.written) }
    if draft.family_name is some(name) { phrases.add(name.written) }
    for _, name in draft.names {
      for part in Part.all { phrases.add(name.part(part) else continue) }
    }
  }

  phrases
}

// The same letterings have the same words, are as far along, and have the same charges.
pub spec fn Desk.has_same_ink(self, other: Desk) -> Bool {
  identical(@charges, other.charges) and every id: LetteringId {
    @letterings.get(id)?.content.wording == other.letterings.get(id)?.content.wording
      and @letterings.get(id)?.is_finished == other.letterings.get(id)?.is_finished
      and @letterings.get(id)?.is_ruined() == other.letterings.get(id)?.is_ruined()
  }
}

// Brings the desk up to date with `list`, which `edit_id` has just changed from `before`.
pub fn Desk.follow(edit self, before: GuestList, list: GuestList, edit_id: EditId) {
  // The desk holds the envelopes of the list as it is now, whatever it held before.
  claim envelopes.are_current(@envelopes, list)
  claim envelopes.have_their_versions(@envelopes, old @envelopes, edit_id)

  // An edit never charges for anything, and never changes what's on the paper.
  claim @has_same_ink(old self)

  // These read the envelopes as they were, and each step after the regrouping reads the new ones.
  (was, waived_wordings) = (Census(self), waivers.wordings(self))
  @envelopes = envelopes.regrouped(@envelopes, list, edit_id)
  now = Census(self)
  @waivers = waivers.after_regrouping(self, was, now)

  // `matches` favors a lettering's own household, so these come first, and settle whose each is.
  @share_among_rivals(was, now)
  loans.offer_again(edit self, was, now)
  (matches, revision) = (@matches(), Revision(edit_id, before, list))

  // A loan has to copy its spare's record before `put_in_use` drops that, and a spare that's given
  // back has to have its own again before `set_aside_spares` adds this edit to it. `put_in_use` is
  // last, since the waivers go by every lettering's new state.
  loans.settle(edit self, was, now, matches, revision)
  @set_aside_spares(matches, revision)
  @put_in_use(matches, waived_wordings)
}

fn Desk.share_among_rivals(edit self, was: Census, now: Census) {
  claim @has_same_ink(old self) and identical(@envelopes, old @envelopes)

  custody.update(edit self, was, now)
  duplicates.share_out(edit self, was, now)
}

fn Desk.set_aside_spares(edit self, matches: Matches, revision: Revision) {
  claim @has_same_ink(old self)

  in_use = Set.of(matches.values())
  for id, edit lettering in @letterings {
    if not in_use.has(id) { lettering.set_aside(revision) }
  }
}

// This is the only way back into use, so it also tells the waivers, which stop covering a spare
// once it's used. `waived_wordings` is how their envelopes read before this change.
fn Desk.put_in_use(edit self, matches: Matches, waived_wordings: waivers.Wordings) {
  proved require every _, id in matches { @letterings.get(id)?.is_ruined() == false }
  claim @has_same_ink(old self)

  for household_id, id in matches {
    edit lettering = @letterings[id]
    lettering.household_id = household_id
    lettering.content.guest_ids = @envelopes[household_id].content.guest_ids
    lettering.state = :in_use
  }

  @waivers = waivers.after_matching(self, waived_wordings)
}

// `version` is that of the wording that she's looking at, since the couple may have changed it.
pub fn Desk.start(
  edit self,
  list: GuestList,
  household_id: HouseholdId,
  version: EditId,
  width_limit: LineWidth? = none,
) -> LetteringId {
  claim identical(@envelopes, old @envelopes)

  // She can start just those that are waiting, at the version that she saw, and narrow enough.
  claim succeeds
    == (@envelopes.get(household_id) is some(envelope)
      and envelope.version == version
      and not (old self).matches().has(household_id)
      and not (width_limit is some(width) and wording.is_too_wide(envelope.content.wording, width)))

  // What she inks is the envelope's wording.
  claim if succeeds {
    @letterings.get(result) is some(it)
      and it.household_id == household_id
      and it.content == @envelopes[household_id].content
      and not it.is_finished
      and not it.is_ruined()
  }

  // The letterings that she had are left alone.
  claim every id, lettering in old @letterings { identical(@letterings.get(id), some(lettering)) }

  // She never letters an envelope that has its ink, or while a spare has its wording.
  claim if succeeds { not (old self).matches().has(household_id) }

  // An earlier charge is never replaced, so a wasted lettering can't be charged for twice.
  claim every id, charge in old @charges { @charges.get(id) == charge }

  // A new charge is for a lettering that's inked, and that no envelope is using.
  claim every id, _ in @charges {
    (old @charges).has(id) or ((old @letterings).has(id) and not is_taken((old self).matches(), id))
  }

  // She charges for just the redo that the couple was shown, and a first lettering is free.
  claim if succeeds {
    match redos.pending(old self).get(household_id) {
      none => identical(@charges, old @charges)
      some(redo) => @charges.size == (old @charges).size + 1
        and @charges.get(redo.charged_for) is some(charge)
        and charge.lettering_id == result
        and charge.caused_by == redo.caused_by
        and charge.old_wording == (old @letterings)[redo.replaces].content.wording
    }
  }

  envelope = @envelopes.get(household_id) else fail Refusal.no_such_envelope
  if envelope.version != version { fail Refusal.wording_changed }
  if @matches().has(household_id) { fail Refusal.already_lettered }
  if width_limit is some(width) and wording.is_too_wide(envelope.content.wording, width) {
    fail Refusal.too_wide
  }

  id = LetteringId(@last_lettering_id + 1)
  if @letterings.has(id) { panic("no lettering has an id that's yet to be given out") }
  if redos.pending(self).get(household_id) is some(redo) {
    old_wording = @letterings[redo.replaces].content.wording
    @charges[redo.charged_for] = Charge { lettering_id: id, old_wording, caused_by: redo.caused_by }
  }

  @waivers = waivers.after_start(self, household_id, id)
  inked = Draft(list, household_id, envelope.content.guest_ids)
  @letterings[id] = Lettering { household_id, content: envelope.content, inked }
  @last_lettering_id = Int(id)
  id
}

// She may finish one that an edit has spoiled in the meantime.
pub fn Desk.finish(edit self, id: LetteringId) {
  claim identical(@charges, old @charges) and identical(@envelopes, old @envelopes)
  claim succeeds == (old @letterings).has(id)
  claim if succeeds { @letterings.get(id)?.is_finished == true }

  edit lettering = @letterings.get(id) else fail Refusal.no_such_lettering
  lettering.is_finished = true
}

// Takes a finished lettering out of use for good, as when it's smudged, torn or lost.
pub fn Desk.ruin(edit self, id: LetteringId) {
  // The couple owes what they did, and each envelope is at the same version.
  claim identical(@charges, old @charges) and identical(@envelopes, old @envelopes)

  // She can ruin just those that are finished, and doing it again changes nothing.
  claim succeeds == ((old @letterings).get(id)?.is_finished == true)
  claim if fails or (old @letterings).get(id)?.is_ruined() == true { identical(self, old self) }

  // It stays on record, and no other paper is ruined with it.
  claim if succeeds {
    every other: LetteringId {
      @letterings.get(other)?.content.wording == (old @letterings).get(other)?.content.wording
        and @letterings.get(other)?.is_finished == (old @letterings).get(other)?.is_finished
        and @letterings.get(other)?.is_ruined()
          == if other == id { some(true) } else { (old @letterings).get(other)?.is_ruined() }
    }
  }

  // The envelope that it was serving doesn't become a redo, whatever spares there are.
  claim if succeeds
      and (old @letterings).get(id) is some(it)
      and it.is_in_use()
      and (old self).reads_right(id, it.household_id) {
    if redos.pending(self) returns pending { not pending.has(it.household_id) }
  }

  was = @letterings.get(id) else fail Refusal.no_such_lettering
  if not was.is_finished { fail Refusal.not_finished }
  if was.is_ruined() { return }

  (household_id, is_in_use) = (was.household_id, was.is_in_use())
  @waivers = waivers.after_ruin(self, id)
  if is_in_use { claimants.give_up_claims(edit self, household_id) }

  @letterings[id].mark_ruined()
  @put_in_use(@matches(), waivers.wordings(self))  // A spare may have the same wording.
  spec key = waivers.WaiverId { ruined_id: id, household_id }
  prove if is_in_use { waivers.is_held(@waivers, key) }
  prove if (old self).reads_right(id, household_id) { waivers.is_as_ruined(self, key) }
}

// Takes back a start that was a slip, or that she blotted, with any charge for it. Otherwise the
// couple would pay for her mistake.
pub fn Desk.withdraw(edit self, id: LetteringId) {
  claim identical(@envelopes, old @envelopes)

  // She can withdraw just those that aren't finished, and haven't been charged for as wasted.
  claim succeeds
    == ((old @letterings).get(id) is some(it) and not it.is_finished and not (old @charges).has(id))

  // The couple doesn't pay for it, and no other paper goes with it.
  claim if succeeds {
    every _, charge in @charges { charge.lettering_id != id }
  }

  claim if succeeds {
    every other: LetteringId {
      @letterings.has(other) == (other != id and (old @letterings).has(other))
    }
  }

  claim every other, it in old @letterings {
    other == id
      or (@letterings.get(other) is some(now)
        and now.is_finished == it.is_finished
        and now.is_ruined() == it.is_ruined())
  }

  // Every other started redo keeps its charge, and so its cause.
  claim every wasted, charge in old @charges {
    charge.lettering_id == id or @charges.get(wasted) == charge
  }

  lettering = @letterings.get(id) else fail Refusal.no_such_lettering
  if lettering.is_finished { fail Refusal.already_finished }
  if @charges.has(id) { fail Refusal.already_redone }

  @forget_start(id)
  @rematch()  // A spare may have the same wording, or a duplicate may have its household's old one.
}

fn Desk.forget_start(edit self, id: LetteringId) {
  @letterings.retain((other, _) => other != id)
  @charges.retain((_, charge) => charge.lettering_id != id)
  @waivers = waivers.after_withdrawal(self, id)
}

// For asking what would be pending if she withdrew that start, and any redo that's charged for it.
pub fn Desk.without_start(take self, start: LetteringId) -> Desk {
  var next = some(start)
  while next is some(id) and not @letterings[id].is_finished {
    next = @charges.get(id)?.lettering_id
    @forget_start(id)
  }

  self
}

// For when the letterings have changed, and the envelopes haven't.
pub fn Desk.rematch(edit self) {
  claim @has_same_ink(old self) and identical(@envelopes, old @envelopes)

  now = Census(self)
  custody.update(edit self, now, now)
  duplicates.share_out(edit self, now, now)
  @put_in_use(@matches(), waivers.wordings(self))
}
