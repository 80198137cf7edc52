// Two guests whom the couple wants written together. A pair belongs to its guests and not to a
// household, so regrouping them leaves it alone.
import json { Json }
import sql { Row }
import ./ids { GuestId }
import ./wording { Form, Name, PairedNames }

pub data Pair is Json { first_guest_id: GuestId, second_guest_id: GuestId, form: Form }
pub Pair is Row { keyed_by = ["first_guest_id"] }

pub fn Pair.has(self, id: GuestId) -> Bool { id == @first_guest_id or id == @second_guest_id }

pub fn Pair.guest_ids(self) -> [GuestId; 2] { [@first_guest_id, @second_guest_id] }

pub fn Pair.partner_of(self, id: GuestId) -> GuestId {
  if id == @first_guest_id { @second_guest_id } else { @first_guest_id }
}

pub fn by_guest(all: [Pair]) -> Map<GuestId, Pair> {
  Map.of_pairs(all.flat_map(pair => pair.guest_ids().map(id => (id, pair))))
}

// Who is in a pair, whatever their order and form.
pub data Partners { lower: GuestId, higher: GuestId }

pub fn Pair.partners(self) -> Partners {
  (first, second) = (Int(@first_guest_id), Int(@second_guest_id))
  Partners { lower: GuestId(min(first, second)), higher: GuestId(max(first, second)) }
}

pub fn by_partners(all: [Pair]) -> Map<Partners, Pair> {
  Map.of(all, pair => (pair.partners(), pair))
}

// For when its guests are in one household. It shows only while they're both adults.
pub fn Pair.shown(self, first: Name, second: Name) -> PairedNames? {
  if first.is_child or second.is_child { return none }
  PairedNames { first, second, form: @form }
}
