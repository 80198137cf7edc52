// The couple's chargeable redos, each with the edit that caused it.
import json { Json }
import server/db { Tx }
import ./access { Party }
import ./desk { Charge, Desk }
import ./history { PastEdit }
import ./ids { EditId, HouseholdId, LetteringId }
import ./redos { Redo, Redos }
import ./storage
import ./weddings { Fee }
import ./wording { Wording }

// Reversing its edit cancels a `pending` redo. The others have been charged.
pub type Status = pending | started | finished

// A pending redo has a `household_id`, and a charged one a `lettering_id`.
pub data Item {
  status: Status,
  household_id: HouseholdId? = none,
  lettering_id: LetteringId? = none,
  old_wording: Wording,
  new_wording: Wording,
  caused_by: PastEdit,
}

pub data Bill is Json { items: List<Item>, fee_cents: Fee, charged_cents: Int, pending_cents: Int }

// Each total is the fee for each item that it's of.
spec fn Bill.adds_up(self) -> Bool {
  @pending_cents == @fee_cents * @items.count(item => item.status == :pending)
    and @charged_cents == @fee_cents * @items.count(item => item.status != :pending)
}

// It has each charge and each pending redo, and nothing else.
spec fn Bill.shows(self, desk: Desk, pending: Redos) -> Bool {
  @items.count(item => item.status != :pending) == desk.charges.size
    and @items.count(item => item.status == :pending) == pending.size
    and (every _, charge in desk.charges {
      any item in @items { item.shows_charge(desk, charge) }
    })
    and (every id, redo in pending {
      any item in @items { item.shows_redo(desk, id, redo) }
    })
}

spec fn Item.shows_charge(self, desk: Desk, charge: Charge) -> Bool {
  desk.letterings.get(charge.lettering_id) is some(lettering)
    and @status == (if lettering.is_finished { :finished } else { :started })
    and @lettering_id == charge.lettering_id
    and @old_wording == charge.old_wording
    and @new_wording == lettering.content.wording
    and @caused_by.id == charge.caused_by
}

spec fn Item.shows_redo(self, desk: Desk, id: HouseholdId, redo: Redo) -> Bool {
  @status == :pending
    and @household_id == id
    and desk.letterings.get(redo.replaces)?.content.wording == @old_wording
    and desk.envelopes.get(id)?.content.wording == @new_wording
    and @caused_by.id == redo.caused_by
}

pub fn show(party: Party, edit tx: Tx) -> Bill {
  claim if succeeds { result.adds_up() }
  claim if succeeds {
    any weddings.show_wedding(_, _) returned wedding { result.fee_cents == wedding.redo_fee_cents }
  }

  claim if succeeds {
    any storage.load(_, _) returned job { result.shows(job.desk, redos.pending(job.desk)) }
  }

  fee_cents = weddings.show_wedding(party, edit tx).redo_fee_cents
  desk = storage.load(edit tx, party).desk
  pending = redos.pending(desk)
  causes = history.find_all(
    edit tx,
    party,
    desk.charges.map((_, charge) => charge.caused_by) + pending.map((_, redo) => redo.caused_by),
  )

  Bill {
    items: charged_items(desk, causes) + pending_items(desk, pending, causes),
    fee_cents,
    charged_cents: desk.charges.size * fee_cents,
    pending_cents: pending.size * fee_cents,
  }
}

fn charged_items(desk: Desk, causes: Map<EditId, PastEdit>) -> List<Item> {
  proved require every id, it in causes { it.id == id }
  claim result.size == desk.charges.size and every item in result { item.status != :pending }
  claim every _, charge in desk.charges {
    any item in result { item.shows_charge(desk, charge) }
  }

  desk.charges.values().sorted_by(charge => Int(charge.lettering_id)).map(charge => {
    lettering = desk.letterings[charge.lettering_id]
    Item {
      status: if lettering.is_finished { :finished } else { :started },
      lettering_id: charge.lettering_id,
      old_wording: charge.old_wording,
      new_wording: lettering.content.wording,
      caused_by: causes[charge.caused_by],
    }
  })
}

fn pending_items(desk: Desk, pending: Redos, causes: Map<EditId, PastEdit>) -> List<Item> {
  proved require every id, it in causes { it.id == id }
  claim result.size == pending.size and every item in result { item.status == :pending }
  claim every id, redo in pending {
    any item in result { item.shows_redo(desk, id, redo) }
  }

  pending.keys().sorted_by(id => Int(id)).map(household_id => {
    redo = pending[household_id]
    Item {
      status: :pending,
      household_id,
      old_wording: desk.letterings[redo.replaces].content.wording,
      new_wording: desk.envelopes[household_id].content.wording,
      caused_by: causes[redo.caused_by],
    }
  })
}
