// A list and a desk together, for tests that tell a story without a server.
import ./desk { Desk }
import ./guest_list { GuestList, Refusal }
import ./ids { EditId, GuestId, HouseholdId, LetteringId }
import ./pairs { Pair }
import ./redos
import ./samples { address_of, named, phrase_of }
import ./wording { Form, Format, LineWidth, Name, Style }

pub data Studio {
  list: GuestList = GuestList(Format { style: :full_names, line_width: 30 }),
  desk: Desk = Desk {},
  last_edit: EditId = EditId(0),
}

pub fn Studio.edit_list(edit self, change: fn(edit GuestList) fails Refusal) -> ignorable EditId {
  before = copy @list
  change(edit @list)
  @last_edit = EditId(Int(@last_edit) + 1)
  @desk.follow(before, @list, @last_edit)
  @last_edit
}

// Finds a guest by how their name begins. Of several, it's the last to be added.
pub fn Studio.guest(self, name: Str) -> GuestId {
  found = @list.guests.filter((_, guest) => guest.name.written(:full_names).starts_with(name))
  found.keys().max_by(id => Int(id)) else panic("the test names a guest")
}

pub fn Studio.home(self, name: Str) -> HouseholdId { @list.guests[@guest(name)].household_id }

pub fn Studio.invite(edit self, names: [Str], address: Str) -> ignorable EditId {
  @edit_list(list => {
    _ = list.add_household(address_of(address), names.map(name => named(name)))
  })
}

pub fn Studio.readdress(edit self, name: Str, address: Str) -> ignorable EditId {
  id = @home(name)
  @edit_list(list => list.correct_address(id, address_of(address)))
}

pub fn Studio.rename(edit self, name: Str, to: Str) -> ignorable EditId {
  id = @guest(name)
  @edit_list(list => list.correct_name(id, named(to)))
}

pub fn Studio.mark_child(edit self, name: Str, is_child: Bool = true) -> ignorable EditId {
  id = @guest(name)
  @edit_list(list => list.correct_name(id, Name { ..list.guest(id).name, is_child }))
}

pub fn Studio.add(edit self, name: Str, beside: Str) -> ignorable EditId {
  id = @home(beside)
  @edit_list(list => { _ = list.add_guest(id, named(name)) })
}

pub fn Studio.remove(edit self, name: Str) -> ignorable EditId {
  id = @guest(name)
  @edit_list(list => list.remove_guest(id))
}

pub fn Studio.join(edit self, name: Str, into: Str) -> ignorable EditId {
  (id, into_id) = (@home(name), @home(into))
  @edit_list(list => list.join(id, into_id))
}

pub fn Studio.divide(edit self, name: Str, address: Str) -> ignorable EditId {
  (id, leaving) = (@home(name), Set.of([@guest(name)]))
  @edit_list(list => { _ = list.divide(id, leaving, address_of(address)) })
}

pub fn Studio.name_family(edit self, name: Str, family_name: Str?) -> ignorable EditId {
  id = @home(name)
  @edit_list(list => list.set_family_name(id, family_name.map(it => phrase_of(it))))
}

pub fn Studio.pair(edit self, first: Str, second: Str, form: Form) -> ignorable EditId {
  pair = Pair { first_guest_id: @guest(first), second_guest_id: @guest(second), form }
  @edit_list(list => list.pair(pair))
}

pub fn Studio.unpair(edit self, name: Str) -> ignorable EditId {
  id = @guest(name)
  @edit_list(list => list.unpair(id))
}

pub fn Studio.reformat(edit self, style: Style, line_width: LineWidth) -> ignorable EditId {
  @edit_list(list => list.format = Format { style, line_width })
}

pub fn Studio.start(edit self, name: Str) -> ignorable LetteringId {
  id = @home(name)
  @desk.start(@list, id, @desk.envelopes[id].version)
}

pub fn Studio.ruin(edit self, id: LetteringId) {
  @desk.finish(id)
  @desk.ruin(id)
}

// ## How things stand

pub fn Studio.lettering(self, name: Str) -> LetteringId? { @desk.matches().get(@home(name)) }

pub fn Studio.to_redo(self) -> List<HouseholdId> { redos.pending(@desk).keys() }

// Returns the new wording of each pending redo, as in "Ann Lee/Bath", in alphabetical order.
pub fn Studio.redo_wordings(self) -> List<Text> {
  @to_redo().map(id => @desk.envelopes[id].content.wording.join("/")).sorted()
}

pub fn Studio.causes(self) -> List<EditId> { redos.pending(@desk).map((_, redo) => redo.caused_by) }

// Returns none unless that guest's envelope is a pending redo.
pub fn Studio.cause_for(self, name: Str) -> EditId? {
  redos.pending(@desk).get(@home(name))?.caused_by
}

// ## Openings

// The household of `hosts` at Bath has lettering 1, and `other` at York has lettering 2.
pub fn two_inked(hosts: [Str], other: Str) -> Studio {
  var it = Studio {}
  it.invite(hosts, "Bath")
  it.invite([other], "York")
  for name in [hosts[0], other] { it.start(name) }
  it
}

// Then `other` has joined them, which was redone as lettering 3, and left 2 unpaid.
pub fn joined_and_redone(hosts: [Str], other: Str) -> Studio {
  var it = two_inked(hosts, other)
  it.join(other, hosts[0])
  it.start(hosts[0])
  it
}
