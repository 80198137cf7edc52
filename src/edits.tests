import ./samples { address_of, named, sample_list }
import ./studio { Studio }

fn summary_of(sent: Str) -> Text {
  var list = sample_list()
  change = json.decode_strict<Edit>(sent)
  _ = change.apply(edit list)
  expect list != sample_list()
  change.summary(sample_list())
}

test "each edit is read, made and described" {
  expect summary_of(`{"type":"add_household","address":["Hull"],"guests":[{"given_name":"Di"}]}`)
    == "Added Di at Hull"
  expect summary_of(`{"type":"remove_household","household_id":1}`)
    == "Removed the household of Ann Lee"
  expect summary_of(`{"type":"correct_address","household_id":4,"address":["2 Oak Rd","York"]}`)
    == "Changed the address of the household of Cy Fox from York to 2 Oak Rd / York"
  expect summary_of(
    `{"type":"add_guest","household_id":4,"name":{"given_name":"Di","is_child":true}}`
  ) == "Added Di (child) to the household of Cy Fox"
  expect summary_of(`{"type":"correct_name","guest_id":5,"name":{"title":"Dr.","given_name":"Cy"}}`)
    == "Changed Cy Fox to Dr. Cy"
  expect summary_of(`{"type":"remove_guest","guest_id":3}`) == "Removed Bo Lee"
  expect summary_of(`{"type":"move_guest","guest_id":3,"into_household_id":4}`)
    == "Moved Bo Lee to the household of Cy Fox"
  expect summary_of(`{"type":"join_households","household_id":4,"into_household_id":1}`)
    == "Joined the household of Cy Fox to the household of Ann Lee"
  expect summary_of(`{"type":"divide_household","household_id":1,"guest_ids":[3,3]}`)
    == "Gave Bo Lee their own envelope at 1 Elm St / Bath"
  expect summary_of(`{"type":"set_format","style":"first_names","line_width":20}`)
    == "Changed the format from formal at 30 characters to first_names at 20 characters"
}

test "a family name is described, whichever edit gives it" {
  expect summary_of(`{"type":"set_family_name","household_id":1,"family_name":" Lee "}`)
    == "Set the family name of the household of Ann Lee to Lee"
  expect summary_of(
    `{"type":"add_household","address":["Hull"],"guests":[{"given_name":"Di"}],"family_name":"Ray"}`
  ) == "Added Di at Hull, as The Ray Family"
  expect summary_of(
    `{"type":"divide_household","household_id":1,"guest_ids":[3],"family_name":"Lee"}`
  ) == "Gave Bo Lee their own envelope at 1 Elm St / Bath, as The Lee Family"

  cleared = SetFamilyName { household_id: HouseholdId(1), family_name: none }
  expect Edit.set_family_name(cleared).summary(sample_list())
    == "Cleared the family name of the household of Ann Lee"
}

test "a pair's coming and going are described, in its order" {
  sent = `{"type":"pair_guests","first_guest_id":3,"second_guest_id":2,"form":"shared"}`
  expect summary_of(sent) == "Paired Bo Lee and Ann Lee, in the shared form"

  var list = sample_list()
  _ = json.decode_strict<Edit>(sent).apply(edit list)
  unpairing = UnpairGuest { guest_id: GuestId(each(2, 3)) }
  expect Edit.unpair_guest(unpairing).summary(list) == "Unpaired Bo Lee and Ann Lee"
}

test "those who leave a household keep its address unless they're given another" {
  var list = sample_list()
  address = each(none, some(address_of("Hull")))
  change: Edit = :divide_household(DivideHousehold {
    household_id: HouseholdId(1),
    guest_ids: [GuestId(3)],
    address,
  })

  expect change.apply(edit list) == NewIds { household_id: HouseholdId(6) }
  expect list.address(HouseholdId(6)) == (address else address_of("1 Elm St/Bath"))
}

test "a couple can go back to older ink that has invisible marks" {
  var it = Studio {}
  (name, address) = ("Di\u{200d} Lee", "N°5\u{200d} Rue Haute/Bath\u{fe0f}")
  it.invite([name], address)
  inked = it.start("Di")
  it.remove("Di")

  sent: Edit = :add_household(AddHousehold { address: address_of(address), guests: [named(name)] })
  change = sent.tidied(it.desk.inked_phrases())
  it.edit_list(list => { _ = change.apply(edit list) })
  expect it.lettering("Di") == inked
}

test "older ink with a mark beside a sign isn't spoiled when its address is sent again" {
  var it = Studio {}
  address = "N°5\u{200d} Rue Haute/Lyon"
  it.invite(["Mr. Ed Roe"], address)
  it.desk.finish(it.start("Ed"))
  before = copy it.desk

  sent = CorrectAddress { household_id: it.home("Ed"), address: address_of(address) }
  change = Edit.correct_address(sent).tidied(it.desk.inked_phrases())
  it.edit_list(list => { _ = change.apply(edit list) })
  expect it.desk == before
}
