// A lettering is one piece of paper that the calligrapher has put ink on. It isn't tied to a
// household, and serves whichever envelope has its wording. So it comes back into use however the
// couple finds their way back to those words, unless it's ruined.
import ./causes { Revision, Spoilage }
import ./custody { Custody }
import ./drafts { Draft }
import ./envelopes { Content }
import ./ids { EditId, HouseholdId, LetteringId }

// `household_id` and `content` are those of the envelope that it last served. The wording never
// changes, and nor does `inked`, which it was composed from. `custody` is none while no other
// household could want it, and once it's ruined.
pub data Lettering {
  household_id: HouseholdId,
  content: Content,
  inked: Draft,
  is_finished: Bool = false,
  state: State = :in_use,
  custody: Custody? = none,
}

pub type Letterings = Map<LetteringId, Lettering>

// One that's ruined is only kept for the record, with the edit that spoiled it if it was a spare.
pub type State = in_use | spare(Spare) | ruined(spoiled_by: EditId?)

// `spoiled_by` is the edit that took it out of use, and `spoilage` has what has changed since.
pub data Spare { spoiled_by: EditId, spoilage: Spoilage }

pub fn Lettering.is_in_use(self) -> Bool { @state is :in_use }
pub fn Lettering.is_spare(self) -> Bool { @state is :spare(_) }
pub fn Lettering.is_ruined(self) -> Bool { @state is :ruined(_) }

// For one that serves no envelope, and isn't ruined.
pub fn Lettering.as_spare(self) -> read Spare {
  :spare(spare) = @state else panic("the edit that takes a lettering out of use sets it aside")
  spare
}

// Both have to be spares.
pub fn Lettering.was_spoiled_after(self, other: Lettering) -> Bool {
  Int(@as_spare().spoiled_by) > Int(other.as_spare().spoiled_by)
}

pub fn Lettering.is_for_a_family(self) -> Bool { @inked.family_name is not none }

// For when `revision` leaves it serving no envelope, whether or not it was a spare before.
pub fn Lettering.set_aside(edit self, revision: Revision) {
  if @is_in_use() {
    spoilage = Spoilage(revision, @household_id, @content.guest_ids)
    @state = :spare(Spare { spoiled_by: revision.id, spoilage })
  }

  if edit @state is :spare(spare) { spare.spoilage.note(revision, @household_id, @inked) }
}

pub fn Lettering.mark_ruined(edit self) {
  spoiled_by = if @state is :spare(spare) { some(spare.spoiled_by) } else { none }
  @state = :ruined(spoiled_by)
  @custody = none
}
