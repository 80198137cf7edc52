// Two guests whom the couple wants written together. A pair belongs to its guests and not to a
// household, so regrouping them leaves it alone.
import json { Json }
import sql { Row }
import ./ids { GuestId }
import ./wording { Form, Name, PairedNames }

pub data Pair is Json { first_guest_id: GuestId, second_guest_id: GuestId, form: Form }
pub Pair is Row { keyed_by = ["first_guest_id"] }

pub fn Pair.has(self, id: GuestId) -> Bool { id == @first_guest_id or id == @second_guest_id }

// For when its guests are in one household. It shows only while they're both adults.
pub fn Pair.shown(self, first: Name, second: Name) -> PairedNames? {
  if first.is_child or second.is_child { return none }
  PairedNames { first, second, form: @form }
}
