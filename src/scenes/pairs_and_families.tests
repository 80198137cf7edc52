// Guests who are written together.
import json
import tasks
import ../edits
import ../ids { GuestId }
import ../main { with_server }
import ../samples { named }
import ../wording { Format, Name }
import ./clients { Clients, conflict, decoded }
import ./openings { di_and_cy, jane, john, john_and_jane, smiths }

with main

// Returns each envelope's lines, apart from the two of its address.
fn Clients.names(self) -> List<Text> {
  @envelopes().map(view => view.wording[..view.wording.size - 2].join("/"))
}

fn Clients.add_to_smiths(self, name: Str, is_child: Bool = false) -> GuestId {
  added = edits.AddGuest { household_id: smiths, name: Name { ..named(name), is_child } }
  GuestId(@make(:add_guest(added)).int_at("guest_ids.0"))
}

// ## Families

const name_the_smiths: Str = `{"type":"set_family_name","household_id":1,"family_name":"Smith"}`

test "a baby joins an inked family free, and a family name stays with its household" {
  with_server(() => {
    ann = john_and_jane()
    _ = ann.send(name_the_smiths)
    expect ann.names() == ["The Smith Family"]
    expect ann.get("list").text_at("households.0.family_name") == "Smith"
    ann.ink_next()
    amy = ann.add_to_smiths("Amy Smith", is_child: true)
    expect ann.statuses() == [:finished] and ann.envelopes()[0].guest_ids == [john, jane, amy]

    amys = ann.divide(smiths, [amy])
    expect ann.names() == ["The Smith Family", "Amy Smith"]
    expect ann.statuses() == [:finished, :to_letter] and ann.bill().items.is_empty()

    _ = ann.join(smiths, amys)
    expect ann.names() == ["Mr. John Smith, Mrs. Jane Smith/and Amy Smith"]
    expect ann.bill().pending_cents == 450

    _ = ann.divide(amys, [john, jane], "Smith")
    expect ann.statuses() == [:to_letter, :finished] and ann.bill().items.is_empty()
  })
}

test "a guest whom a family name hides isn't blamed for its new address" {
  with_server(() => {
    ann = john_and_jane()
    _ = ann.send(name_the_smiths)
    ann.ink_next()
    _ = ann.readdress(smiths, "3 Elm St/Bath")
    _ = ann.add_to_smiths("Amy Smith")
    moved = ann.readdress(smiths, "3 Elm St/Hull").int_at("edit_id")
    _ = ann.readdress(smiths, "1 Elm St/Hull")
    expect ann.causes() == [moved]
  })
}

test "an edit that leaves out the family name clears it, and then the list leaves it out too" {
  with_server(() => {
    ann = di_and_cy()
    _ = ann.send(`{"type":"set_family_name","household_id":1,"family_name":"Lee"}`)
    expect ann.envelopes()[0].wording[0] == "The Lee Family" and ann.totals() == (0, 450)

    expect ann.send(`{"type":"set_family_name","household_id":1}`).status() == 201
    expect ann.statuses() == [:finished, :finished] and ann.has_no_redos()
    household = decoded<Map<Text, json.RawJson>>(ann.get("list").json_at("households.0"))
    expect household.keys() == ["id", "address", "guests"]
  })
}

test "a family name is limited as a part of a name is, and needs a household" {
  with_server(() => {
    ann = john_and_jane()
    for (name, status) in [(" ".repeat(1), 400), ("x".repeat(101), 400), ("x".repeat(100), 201)] {
      expect ann.send(name_the_smiths.replace("Smith", name)).status() == status
    }

    expect ann.send(name_the_smiths.replace("1", "9")).text_at("code") == "no_such_household"
  })
}

// ## Pairs

test "a pair's form follows the style, and never the width" {
  with_server(() => {
    ann = john_and_jane()
    _ = ann.pair(john, jane, :traditional)
    expect ann.names() == ["Mr. and Mrs. John Smith"]
    _ = ann.make(:set_format(Format { style: :full_names, line_width: 36 }))
    expect ann.names() == ["John and Jane Smith"]
    _ = ann.make(:set_format(Format { style: :first_names, line_width: 36 }))
    expect ann.names() == ["John and Jane"]
    _ = ann.make(:set_format(Format { style: :formal, line_width: 20 }))
    expect ann.names() == ["Mr. and Mrs. John Smith"] and ann.envelopes()[0].is_too_wide

    _ = ann.pair(jane, john, :separate)
    expect ann.names() == ["Mrs. Jane Smith/and Mr. John Smith"]
    expect not ann.envelopes()[0].is_too_wide
  })
}

test "pairs come ahead of the other guests, and the list has them as they were chosen" {
  with_server(() => {
    ann = john_and_jane()
    for child in ["Tom Smith", "Amy Smith"] { _ = ann.add_to_smiths(child, is_child: true) }
    _ = ann.pair(ann.add_to_smiths("Ms. Zoe Adams"), ann.add_to_smiths("Guest"), :traditional)
    _ = ann.pair(john, jane, :shared)
    expect ann.names()
      == ["Mr. John and Mrs. Jane Smith/Ms. Zoe Adams and Guest/Amy Smith and Tom Smith"]

    list = ann.get("list")
    expect list.int_at("pairs.size") == 2
    expect list.json_at("pairs.0") == `{"first_guest_id":2,"second_guest_id":3,"form":"shared"}`
    expect list.json_at("pairs.1")
      == `{"first_guest_id":6,"second_guest_id":7,"form":"traditional"}`
  })
}

test "an inked pair is a redo only when a correction changes its wording" {
  with_server(() => {
    ann = john_and_jane()
    _ = ann.pair(john, jane, :traditional)
    ann.ink_next()
    inked = ann.envelopes()
    _ = ann.rename(3, "Mrs. Janet Smith")
    expect ann.statuses() == [:finished] and ann.envelopes() == inked

    corrected = ann.rename(3, "Mrs. Janet Jones").int_at("edit_id")
    expect ann.names() == ["Mr. John Smith and Mrs. Janet Jones"]
    expect ann.statuses() == [:to_redo] and ann.causes() == [corrected]
    _ = ann.rename(3, "Mrs. Janet Smith")
    expect ann.statuses() == [:finished] and ann.bill().items.is_empty()
  })
}

test "a pair outlasts a divide, and not a removal" {
  with_server(() => {
    ann = john_and_jane()
    _ = ann.pair(john, jane, :traditional)
    ann.ink_next()
    hers = ann.divide(smiths, [jane])
    expect ann.names() == ["Mr. John Smith", "Mrs. Jane Smith"]
    expect ann.statuses() == [:to_redo, :to_letter]
    _ = ann.join(hers, smiths)
    expect ann.statuses() == [:finished]

    removed = ann.make(:remove_guest(edits.RemoveGuest { guest_id: jane })).int_at("edit_id")
    again = ann.add_to_smiths("Mrs. Jane Smith")
    expect ann.names() == ["Mr. John Smith and Mrs. Jane Smith"]
    expect ann.statuses() == [:to_redo] and ann.causes() == [removed]
    _ = ann.pair(john, again, :traditional)
    expect ann.statuses() == [:finished] and ann.bill().items.is_empty()
  })
}

test "a pair or a family name is charged for only if it changes the wording" {
  with_server(() => {
    ann = john_and_jane()
    ann.ink_next()
    expect ann.pair(john, jane, :separate).status() == 201 and ann.statuses() == [:finished]

    set = ann.send(name_the_smiths).int_at("edit_id")
    expect ann.bill().pending_cents == 450 and ann.causes() == [set]
    _ = ann.send(`{"type":"set_family_name","household_id":1,"family_name":null}`)
    expect ann.statuses() == [:finished]

    reformed = ann.pair(john, jane, :traditional).int_at("edit_id")
    _ = ann.start(ann.queue().items[0])
    expect ann.bill().charged_cents == 450 and ann.causes() == [reformed]
  })
}

test "only two free adults in one household can be paired, and a refusal isn't an edit" {
  with_server(() => {
    ann = john_and_jane()
    amy = ann.add_to_smiths("Amy Smith", is_child: true)
    zoe = ann.add_to_smiths("Ms. Zoe Adams")
    cy = ann.invite(["Ms. Cy Fox"], "2 Oak Rd/York").1[0]
    for other in [john, amy, cy] {
      expect conflict(ann.pair(john, other, :shared)) == "cannot_pair"
    }

    expect conflict(ann.unpair(john)) == "not_paired"
    expect ann.pair(john, jane, :shared).status() == 201
    expect conflict(ann.pair(zoe, john, :shared)) == "already_paired"
    expect ann.get("edits").int_at("items.size") == 5
  })
}

test "when both partners pair the same guest at once, only one pair is made" {
  with_server(() => {
    ann = john_and_jane()
    zoe = ann.add_to_smiths("Ms. Zoe Adams")
    sent = [(john, jane), (zoe, john)]
    statuses = tasks.map_index(2, i => ann.pair(sent[i].0, sent[i].1, :separate).status())
    expect statuses.sorted() == [201, 409] and ann.get("list").int_at("pairs.size") == 1
  })
}
