// What the calligrapher and the couple are shown of the desk.
import json { Json }
import ./desk { Desk }
import ./ids { EditId, GuestId, HouseholdId, LetteringId }
import ./redos
import ./wording { LineWidth, Wording }

// In the order of the work queue.
pub type Status = started | to_redo | to_letter | finished

pub data EnvelopeView is Json {
  household_id: HouseholdId,
  guest_ids: List<GuestId>,
  wording: Wording,
  version: EditId,
  is_too_wide: Bool,
  status: Status,
  lettering_id: LetteringId?,
}

pub fn envelopes(desk: Desk, width: LineWidth) -> List<EnvelopeView> {
  (matches, pending) = (desk.matches(), redos.pending(desk))
  views = desk.envelopes.map((household_id, envelope) => {
    lettering_id = matches.get(household_id)
    status: Status = match lettering_id {
      some(id) => if desk.letterings[id].is_finished { :finished } else { :started }
      none => if pending.has(household_id) { :to_redo } else { :to_letter }
    }

    EnvelopeView {
      household_id,
      guest_ids: envelope.content.guest_ids,
      wording: envelope.content.wording,
      version: envelope.version,
      is_too_wide: wording.is_too_wide(envelope.content.wording, width),
      status,
      lettering_id,
    }
  })

  views.sorted_by(view => Int(view.household_id))
}

pub data SpareView { lettering_id: LetteringId, wording: Wording, is_finished: Bool }

// Those in `set_aside` mustn't be posted. They're worth keeping, as an edit may bring one back.
pub data Queue is Json { items: List<EnvelopeView>, set_aside: List<SpareView> }

pub fn queue(desk: Desk, width: LineWidth) -> Queue {
  items = envelopes(desk, width)
    .filter(view => view.status != :finished)
    .sorted_by(view => Int(view.status))
  set_aside = desk.spares().map(id => {
    lettering = desk.letterings[id]
    SpareView {
      lettering_id: id,
      wording: lettering.content.wording,
      is_finished: lettering.is_finished,
    }
  })

  Queue { items, set_aside }
}
