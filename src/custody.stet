// A lettering's record of the households that have had it, which is kept up to date as they're
// joined, divided, removed and typed in again. src/duplicates.stet decides from it who has it next.
import json { Json }
import ./causes { Spoilage }
import ./census { Census }
import ./desk { Desk }
import ./ids { EditId, GuestId, HouseholdId, LetteringId }
import ./letterings { Lettering }
import ./wording { Wording }

// A household that has had a lettering. Apart from `joined`, its fields are from when it last did.
pub data Holder {
  household_id: HouseholdId,
  guest_ids: List<GuestId>,
  envelopes_alike: Int,
  last_lettering_id: Int,
  // The guests that a family had when it joined another household.
  joined: List<GuestId>? = none,
  // An older build didn't record the household, so it's the one that the guests were found in.
  is_guessed: Bool = false,
}

// What a spare would be if a rival, who read as `rival_wording`, hadn't taken it.
pub data Loan { lender: Holder, spoiled_by: EditId, spoilage: Spoilage, rival_wording: Wording }

// `holders` are in the order that they first had the lettering.
pub data Custody { holders: List<Holder> = [], loan: Loan? = none }
pub Custody is Json { is_saved = true }

// It goes by its household, and by its guests while they're together.
fn Holder.homes(self, census: Census) -> List<HouseholdId> {
  var homes = census.homes_of(@household_id, [])
  if census.shared_home(@guest_ids) is some(home) { homes.push_unique(home) }
  homes
}

// A family reads the same when it takes in another's guests, and that mustn't give it the other's
// place. So a family goes by its household alone.
pub fn Holder.claiming_households(self, census: Census, lettering: Lettering) -> List<HouseholdId> {
  if lettering.is_for_a_family() { census.homes_of(@household_id, []) } else { @homes(census) }
}

pub fn Holder.is_last_of(self, lettering: Lettering, now: Census) -> Bool {
  @household_id == lettering.household_id
    or @claiming_households(now, lettering).has(lettering.household_id)
}

// She has started another lettering for them since, so it's too late to reverse their edit.
pub fn Holder.has_moved_on(self, desk: Desk) -> Bool { not @started_since(desk).is_empty() }

pub fn Holder.started_since(self, desk: Desk) -> Set<LetteringId> {
  Set.of(desk.letterings.filter_map((id, lettering) => {
    is_since = Int(id) > @last_lettering_id
    if is_since and @guest_ids.any(guest => lettering.inked.names.has(guest)) { id } else { none }
  }))
}

// ## Keeping the record

// Notes who had each lettering at `was`, and follows its holders to where they are `now`.
pub fn update(edit desk: Desk, was: Census, now: Census) {
  claim desk.has_same_ink(old desk) and identical(desk.envelopes, old desk.envelopes)

  typed_in = now.homes
    .filter((guest, home) => not was.homes.has(guest) and not was.households.has(home))
    .values()
  for id, last in was.last_holders {
    lettering = desk.letterings[id]
    readers = now.readers.get(lettering.content.wording) else []
    var custody = lettering.custody else Custody {}
    if lettering.is_in_use() { custody.note_holder(id, last, was, desk) }
    for edit holder in custody.holders {
      holder.forget_removed_guests(was, now, desk)
      if lettering.is_for_a_family() { holder.follow_join(was, now) }
    }

    custody.follow_removed(now, readers.size, typed_in.first_where(it => readers.has(it)))

    is_undisputed =
      custody.holders.size <= 1 and custody.loan is none and readers == [last.household_id]
    desk.letterings[id].custody = if is_undisputed { none } else { custody }
  }
}

// Records that a lettering which rivals want is now `to`'s.
pub fn hand_over(edit desk: Desk, id: LetteringId, to: Holder, now: Census) {
  claim desk.has_same_ink(old desk) and identical(desk.envelopes, old desk.envelopes)

  var custody = desk.letterings[id].custody else panic("rivals want it")
  custody.note_holder(id, to, now, desk)
  desk.letterings[id].custody = custody
  desk.letterings[id].household_id = to.household_id
}

// One that has the lettering again keeps its place, unless it had moved on.
fn Custody.note_holder(edit self, id: LetteringId, holder: Holder, census: Census, desk: Desk) {
  at = @holders.find_where(
    it => it.claiming_households(census, desk.letterings[id]).has(holder.household_id)
  ) else return @holders.push(holder)
  had_moved_on = @holders.remove(at).has_moved_on(desk)
  @holders.insert(if had_moved_on { @holders.size } else { at }, holder)
}

// Its guests are still together when one is removed from among them.
fn Holder.forget_removed_guests(edit self, was: Census, now: Census, desk: Desk) {
  if @guest_ids.all(id => now.homes.has(id)) or was.shared_home(@guest_ids) is none { return }
  if not @has_moved_on(desk) { @guest_ids.retain(id => now.homes.has(id)) }
}

// A family that joined another household is back when just those guests are divided from it again.
fn Holder.follow_join(edit self, was: Census, now: Census) {
  if now.households.has(@household_id) { return }
  if was.households.has(@household_id) {
    guest_ids = was.guests_of(@household_id)
    if now.shared_home(guest_ids) is not none { @joined = guest_ids }
    return
  }

  edit joined = @joined else return
  joined.retain(id => now.homes.has(id))
  if was.own_home(joined) is some(home) {
    // They came to be alone some other way, so a divide would only reverse this later join.
    if not now.households.has(home) { joined.clear() }
  } else if now.own_home(joined) is some(home) and not was.households.has(home) {
    @household_id = home
    @joined = none
  }
}

// A holder that was removed is back if it's typed in again, before any other makes up the number.
fn Custody.follow_removed(edit self, now: Census, envelopes_alike: Int, typed_in: HouseholdId?) {
  for edit holder in @holders {
    if holder.joined is not none { continue }
    if holder.envelopes_alike == envelopes_alike and holder.homes(now).is_empty() {
      holder.household_id = typed_in else continue
    }
  }

  @holders.retain(it => it.envelopes_alike > envelopes_alike or not it.homes(now).is_empty())
}
