// The weddings and edits that scenes in several files begin with.
import ../edits { Edit }
import ../ids { GuestId, HouseholdId }
import ./clients { Clients, add_wedding }

pub const dis = HouseholdId(1)
pub const cys = HouseholdId(3)

// Di's envelope is finished as lettering 1, and Cy's as lettering 2.
pub fn di_and_cy(fee_cents: Int = 450) -> Clients {
  ann = add_wedding(fee_cents: fee_cents)
  expect ann.invite_and_ink("Dr. Di Lee", "1 Elm St/Bath") == dis
  _ = ann.invite_and_ink("Ms. Cy Fox", "2 Oak Rd/York")
  ann
}

// Returns a wedding with two finished envelopes, and their households.
pub fn lees_and_fox() -> (Clients, HouseholdId, HouseholdId) {
  ann = add_wedding()
  (lee, _) = ann.invite(["Dr. Ann Lee", "Mr. Bo Lee"], "1 Elm St/Bath")
  ann.ink_next()
  (ann, lee, ann.invite_and_ink("Ms. Cy Fox", "2 Oak Rd/York"))
}

pub const smiths = HouseholdId(1)
pub const john = GuestId(2)
pub const jane = GuestId(3)

pub fn john_and_jane() -> Clients {
  ann = add_wedding()
  expect ann.invite(["Mr. John Smith", "Mrs. Jane Smith"], "1 Elm St/Bath")
    == (smiths, [john, jane])
  ann
}

// They work in this order, on household 1 with guest 2.
pub const each_kind_of_edit: [Str] = [
  `{"type":"add_household","address":["York"],"guests":[{"given_name":"Ed"},{"given_name":"Flo"}]}`,
  `{"type":"add_guest","household_id":1,"name":{"given_name":"Al","is_child":true}}`,
  `{"type":"correct_address","household_id":1,"address":["Hull"]}`,
  `{"type":"correct_name","guest_id":2,"name":{"title":"Dr.","given_name":"Di","suffix":"Jr."}}`,
  `{"type":"move_guest","guest_id":6,"into_household_id":3}`,
  `{"type":"divide_household","household_id":3,"guest_ids":[4,6]}`,
  `{"type":"join_households","household_id":7,"into_household_id":1}`,
  `{"type":"pair_guests","first_guest_id":4,"second_guest_id":2,"form":"separate"}`,
  `{"type":"unpair_guest","guest_id":2}`,
  `{"type":"remove_guest","guest_id":2}`,
  `{"type":"set_format","style":"first_names","line_width":20}`,
  `{"type":"set_family_name","household_id":1,"family_name":"Fox"}`,
  `{"type":"remove_household","household_id":1}`,
]

// A new kind of edit won't compile until it has a place in that list.
pub table place_in_list(change: Edit) -> Int {
  :add_household(_)    => 0
  :add_guest(_)        => 1
  :correct_address(_)  => 2
  :correct_name(_)     => 3
  :move_guest(_)       => 4
  :divide_household(_) => 5
  :join_households(_)  => 6
  :pair_guests(_)      => 7
  :unpair_guest(_)     => 8
  :remove_guest(_)     => 9
  :set_format(_)       => 10
  :set_family_name(_)  => 11
  :remove_household(_) => 12
}
