// What the calligrapher and the couple are shown of the desk.
import json { Json }
import ./desk { Desk }
import ./ids { EditId, GuestId, HouseholdId, LetteringId }
import ./redos
import ./wording { LineWidth, Wording }

// In the order of the work queue.
pub type Status = started | to_redo | to_letter | finished

pub data EnvelopeView is Json {
  household_id: HouseholdId,
  guest_ids: List<GuestId>,
  wording: Wording,
  version: EditId,
  is_too_wide: Bool,
  status: Status,
  lettering_id: LetteringId?,
}

// It has an envelope's own guests, wording and version, and says truly how its ink stands.
spec fn EnvelopeView.is_true(self, desk: Desk, width: LineWidth) -> Bool {
  desk.envelopes.get(@household_id) is some(envelope)
    and @guest_ids == envelope.content.guest_ids
    and @wording == envelope.content.wording
    and @version == envelope.version
    and @is_too_wide == wording.is_too_wide(@wording, width)
    and @lettering_id == desk.matches().get(@household_id)
    and (@status == :to_redo) == redos.pending(desk).has(@household_id)
    and match @lettering_id {
      none => @status is :to_redo | :to_letter
      some(id) => desk.letterings.get(id) is some(it)
        and not it.is_ruined()
        and it.content.wording == @wording
        and @status == if it.is_finished { :finished } else { :started }
    }
}

// Every envelope is there once, and truly.
pub spec fn shows_envelopes(views: [EnvelopeView], desk: Desk, width: LineWidth) -> Bool {
  views.all_distinct(view => view.household_id)
    and (every id, _ in desk.envelopes {
      any view in views { view.household_id == id }
    })
    and (every view in views { view.is_true(desk, width) })
}

pub fn envelopes(desk: Desk, width: LineWidth) -> List<EnvelopeView> {
  claim shows_envelopes(result, desk, width)

  (matches, pending) = (desk.matches(), redos.pending(desk))
  views = desk.envelopes.map((household_id, envelope) => {
    lettering_id = matches.get(household_id)
    status: Status = match lettering_id {
      some(id) => if desk.letterings[id].is_finished { :finished } else { :started }
      none => if pending.has(household_id) { :to_redo } else { :to_letter }
    }

    EnvelopeView {
      household_id,
      guest_ids: envelope.content.guest_ids,
      wording: envelope.content.wording,
      version: envelope.version,
      is_too_wide: wording.is_too_wide(envelope.content.wording, width),
      status,
      lettering_id,
    }
  })

  views.sorted_by(view => Int(view.household_id))
}

pub data SpareView { lettering_id: LetteringId, wording: Wording, is_finished: Bool }

// Those in `set_aside` mustn't be posted. They're worth keeping, as an edit may bring one back.
pub data Queue is Json { items: List<EnvelopeView>, set_aside: List<SpareView> }

// It has each envelope that isn't finished once, in order of status.
pub spec fn Queue.shows_work(self, desk: Desk, width: LineWidth) -> Bool {
  @items.all_distinct(view => view.household_id)
    and (every id, _ in desk.envelopes {
      (desk.matches().get(id) is some(ink) and desk.letterings[ink].is_finished)
        or any view in @items { view.household_id == id }
    })
    and (every view in @items { view.is_true(desk, width) and view.status != :finished })
    and (every at in 1..@items.size { Int(@items[at - 1].status) <= Int(@items[at].status) })
}

// It sets aside just the letterings that serve no envelope, and aren't ruined.
pub spec fn Queue.shows_spares(self, desk: Desk) -> Bool {
  @set_aside.map(spare => spare.lettering_id) == desk.spares() and every spare in @set_aside {
    desk.letterings.get(spare.lettering_id) is some(it)
      and not it.is_ruined()
      and spare.wording == it.content.wording
      and spare.is_finished == it.is_finished
  }
}

pub fn queue(desk: Desk, width: LineWidth) -> Queue {
  claim result.shows_work(desk, width)
  claim result.shows_spares(desk)

  items = envelopes(desk, width)
    .filter(view => view.status != :finished)
    .sorted_by(view => Int(view.status))
  set_aside = desk.spares().map(id => {
    lettering = desk.letterings[id]
    SpareView {
      lettering_id: id,
      wording: lettering.content.wording,
      is_finished: lettering.is_finished,
    }
  })

  Queue { items, set_aside }
}
