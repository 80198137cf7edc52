// The couple's chargeable redos, each with the edit that caused it.
import json { Json }
import server/db { Tx }
import ./access { Party }
import ./desk { Desk }
import ./history { PastEdit }
import ./ids { EditId, HouseholdId, LetteringId }
import ./redos
import ./storage
import ./weddings { Fee }
import ./wording { Wording }

// Reversing its edit cancels a `pending` redo. The others have been charged.
pub type Status = pending | started | finished

// A pending redo has a `household_id`, and a charged one a `lettering_id`.
pub data Item {
  status: Status,
  household_id: HouseholdId? = none,
  lettering_id: LetteringId? = none,
  old_wording: Wording,
  new_wording: Wording,
  caused_by: PastEdit,
}

pub data Bill is Json { items: List<Item>, fee_cents: Fee, charged_cents: Int, pending_cents: Int }

pub fn show(party: Party, edit tx: Tx) -> Bill {
  fee_cents = weddings.show_wedding(party, edit tx).redo_fee_cents
  desk = storage.load(edit tx, party).desk
  pending = redos.pending(desk)
  causes = history.find_all(
    edit tx,
    party,
    desk.charges.map((_, charge) => charge.caused_by) + pending.map((_, redo) => redo.caused_by),
  )

  Bill {
    items: charged_items(desk, causes) + pending_items(desk, pending, causes),
    fee_cents,
    charged_cents: desk.charges.size * fee_cents,
    pending_cents: pending.size * fee_cents,
  }
}

fn charged_items(desk: Desk, causes: Map<EditId, PastEdit>) -> List<Item> {
  desk.charges.values().sorted_by(charge => Int(charge.lettering_id)).map(charge => {
    lettering = desk.letterings[charge.lettering_id]
    Item {
      status: if lettering.is_finished { :finished } else { :started },
      lettering_id: charge.lettering_id,
      old_wording: charge.old_wording,
      new_wording: lettering.content.wording,
      caused_by: causes[charge.caused_by],
    }
  })
}

fn pending_items(desk: Desk, pending: redos.Redos, causes: Map<EditId, PastEdit>) -> List<Item> {
  pending.keys().sorted_by(id => Int(id)).map(household_id => {
    redo = pending[household_id]
    Item {
      status: :pending,
      household_id,
      old_wording: desk.letterings[redo.replaces].content.wording,
      new_wording: desk.envelopes[household_id].content.wording,
      caused_by: causes[redo.caused_by],
    }
  })
}
