// These tests run the real server beside an empty database, on a simulated network and clock.
import error
import json
import keys { FakeKeys }
import sql
import tasks
import unicode
import server/access_test { Customer }
import server/db { Schema }
import server/request_search
import server/scenarios { Reply, TestClient, anonymous, becomes_true, kill, start, wait }
import server/test_db
import server/two_worlds
import ./bill { Bill }
import ./edits { Edit }
import ./guest_list { GuestList }
import ./ids { EditId, GuestId, HouseholdId, LetteringId }
import ./progress { EnvelopeView, Queue }
import ./redos
import ./samples { address_of, named, phrase_of }
import ./studio { Studio }
import ./wording { Format, Name }
import ./scenes/clients {
  Clients, add_wedding, calligrapher, calligrapher_token, conflict, decoded, rows_of_first_wedding,
  start_request, with_token,
}
import ./scenes/openings {
  cys, di_and_cy, dis, each_kind_of_edit, jane, john, john_and_jane, lees_and_fox, place_in_list,
  smiths,
}

with scenarios

// The test database accepts any client, so its password is empty.
with Keys, KeyChecks =
  FakeKeys.with_keys([("DATABASE_URL", "".bytes), ("CALLIGRAPHER_TOKEN", calligrapher_token.bytes)])

fn with_server(scene: fn()) { test_db.run(main, database.Migrations.steps, scene) }

test "only the calligrapher takes on a wedding" {
  with_server(() => {
    wedding = `{"name":"Ann and Bo","redo_fee_cents":450}`
    expect calligrapher().post("/weddings", wedding).status() == 201
    expect anonymous().post("/weddings", wedding).status() == 401
    expect with_token("stranger", "a guess").post("/weddings", wedding).status() == 401
    expect calligrapher().post("/weddings", wedding.replace("450", "-1")).status() == 400
  })
}

test "a couple sees only their own wedding, and the calligrapher sees them all" {
  with_server(() => {
    (ann, cy) = (add_wedding("ann"), add_wedding("cy"))
    expect ann.couple.get(ann.path).text_at("name") == "ann"
    expect ann.couple.get(cy.path).status() == 404
    expect ann.couple.get("/weddings").status() == 403
    expect calligrapher().get(cy.path).text_at("name") == "cy"
    expect calligrapher().get("/weddings").int_at("items.size") == 2
    expect calligrapher().get("/weddings/99").status() == 404
  })
}

test "only the calligrapher hands out tokens, and a new token ends the last one" {
  with_server(() => {
    ann = add_wedding()
    expect ann.couple.post("{ann.path}/token", "").status() == 403
    expect calligrapher().post("{ann.path}/token", "").status() == 201
    expect ann.couple.get(ann.path).status() == 401
  })
}

// Has the calligrapher replace the couple's token while `send` is still sending its body.
fn Clients.race_new_token(self, send: fn(TestClient) -> Reply) -> Reply {
  replies = tasks.map_index(2, i => if i == 0 {
    send(@couple.with_slow_body(2s))
  } else {
    wait(500ms)
    calligrapher().post("{@path}/token", "")
  })

  expect replies[1].status() == 201
  replies[0]
}

test "an edit that's on its way when its token is replaced isn't made" {
  with_server(() => {
    ann = add_wedding()
    change = `{"type":"set_format","style":"first_names","line_width":20}`
    expect ann.race_new_token(couple => couple.post("{ann.path}/edits", change)).status() == 401
    expect calligrapher().get("{ann.path}/edits").int_at("items.size") == 0
  })
}

// ## The guest list

test "the list outlasts a kill" {
  with_server(() => {
    ann = add_wedding()
    ((lee, _), (fox, _)) = (ann.invite(["Di Lee"], "Bath"), ann.invite(["Ed Fox"], "2 Oak Rd/York"))
    _ = ann.join(lee, fox)
    _ = ann.send(`{"type":"set_format","style":"first_names","line_width":20}`)

    kill()
    start([])
    list = ann.get("list")
    expect list.json_at("format") == `{"style":"first_names","line_width":20}`
    expect list.int_at("households.size") == 1
    expect list.json_at("households.0.address") == `["2 Oak Rd","York"]`
    expect list.text_at("households.0.guests.0.name.family_name") == "Lee"
    expect list.text_at("households.0.guests.1.name.family_name") == "Fox"
  })
}

test "a bad edit is refused, and so is one that isn't the couple's" {
  with_server(() => {
    (ann, cy) = (add_wedding("ann"), add_wedding("cy"))
    (_, guests) = ann.invite(["Di Lee"], "Bath")
    before = ann.get("list").body
    removal = `{"type":"remove_guest","guest_id":ID}`.replace("ID", "{Int(guests[0])}")
    expect calligrapher().post("{ann.path}/edits", removal).status() == 403
    expect cy.couple.post("{ann.path}/edits", removal).status() == 404
    expect cy.send(removal).text_at("code") == "no_such_guest"

    for bad in [
      `{"type":"elope"}`,
      `{"type":"set_format","style":"formal","line_width":2}`,
      `{"type":"add_household","address":[],"guests":[{"given_name":"Ed"}]}`,
      `{"type":"add_household","address":["York"],"guests":[]}`,
      `{"type":"add_household","address":["York"],"guests":[{"given_name":" "}]}`,
    ] {
      expect ann.send(bad).status() == 400
    }

    expect ann.get("list").body == before
  })
}

test "when both partners join the same households at once, nobody is lost" {
  with_server(() => {
    ann = add_wedding()
    ids = [ann.invite(["Di Lee"], "Bath").0, ann.invite(["Ed Fox"], "York").0]
    statuses = tasks.map_index(2, i => {
      join = edits.JoinHouseholds { household_id: ids[i], into_household_id: ids[1 - i] }
      ann.send(json.encode(Edit.join_households(join))).status()
    })

    expect statuses.sorted() == [201, 404]
    expect ann.get("list").int_at("households.0.guests.size") == 2
  })
}

// This runs many times, and loses a different reply inside `simulate` each time.
test "a retry doesn't invite a guest twice, even if a reply is lost" {
  with_server(() => {
    ann = add_wedding()
    couple = ann.couple.with_header("idempotency-key", "k")
    change = `{"type":"add_household","address":["York"],"guests":[{"given_name":"Ed"}]}`
    _ = simulate(only: [:lost_reply], () => couple.post("{ann.path}/edits", change))
    expect couple.post("{ann.path}/edits", change).status() == 201
    expect ann.get("list").int_at("households.size") == 1
  })
}

test "the history has each edit that was made, in order" {
  with_server(() => {
    ann = add_wedding()
    (lee, _) = ann.invite(["Di Lee"], "Bath")
    expect ann.send(`{"type":"remove_guest","guest_id":99}`).status() == 404
    expect ann.make(:remove_household(edits.RemoveHousehold { household_id: lee }))
        .int_at("edit_id")
      == 2

    first = ann.get("edits?limit=1")
    expect first.text_at("items.0.summary") == "Added Di Lee at Bath"
    rest = ann.get("edits?after={first.text_at("next")}")
    expect rest.int_at("items.size") == 1 and rest.is_time_near("items.0.made_at", 0s)
    expect rest.text_at("items.0.summary") == "Removed the household of Di Lee"
    expect calligrapher().get("/weddings/99/edits").status() == 404
  })
}

// ## The desk

test "an envelope goes from the queue to finished, and is set aside while it's wrong" {
  with_server(() => {
    ann = add_wedding()
    _ = ann.invite(["Ed Fox"], "York")
    (lee, _) = ann.invite(["Di Lee", "Al Lee"], "1 Elm St/Bath")
    expect ann.queue().items[1].wording == ["Al Lee and Di Lee", "1 Elm St", "Bath"]

    id = ann.start(ann.queue().items[1]).int_at("lettering_id")
    expect ann.queue().items.map(view => view.status) == [:started, :to_letter]
    ann.finish(id)
    expect ann.queue().items.size == 1
    expect ann.envelopes().map(view => view.status) == [:to_letter, :finished]

    _ = ann.readdress(lee, "Hull")
    expect ann.queue().set_aside.map(spare => Int(spare.lettering_id)) == [id]
    _ = ann.readdress(lee, "1 Elm St/Bath")
    expect ann.queue().set_aside.is_empty() and ann.envelopes()[1].status == :finished
  })
}

test "a name that doesn't fit waits until the calligrapher accepts it" {
  with_server(() => {
    ann = add_wedding()
    _ = ann.invite(["Di van der Berg"], "Bath")
    _ = ann.send(`{"type":"set_format","style":"formal","line_width":14}`)
    view = ann.queue().items[0]
    expect view.is_too_wide and view.wording == ["Di van der Berg", "Bath"]
    expect ann.start(view).text_at("code") == "too_wide"
    expect ann.start(view, accepts_too_wide: true).status() == 201
  })
}

test "an envelope that's put back has a new version, and can only be started at that" {
  with_server(() => {
    ann = di_and_cy()
    (eds, _) = ann.invite(["Mr. Ed Roe"], "4 Yew Ln/Ely")
    seen = ann.queue().items[0]
    expect seen.version == EditId(3)
    for address in ["9 Ash Way/Hull", "4 Yew Ln/Ely"] { _ = ann.readdress(eds, address) }
    current = ann.queue().items[0]
    expect current == EnvelopeView { ..seen, version: EditId(5) }

    expect conflict(ann.start(seen)) == "wording_changed"
    started = ann.start(current)
    expect started.status() == 201 and started.int_at("lettering_id") == 3
  })
}

test "she can finish a lettering that an edit has set aside, and it's used when that's reversed" {
  with_server(() => {
    ann = di_and_cy()
    (eds, _) = ann.invite(["Mr. Ed Roe"], "4 Yew Ln/Ely")
    _ = ann.start(ann.queue().items[0])
    _ = ann.readdress(eds, "9 Ash Way/Hull")
    expect ann.statuses() == [:finished, :finished, :to_redo] and ann.totals() == (0, 450)
    (views, bill, spare) = (ann.envelopes(), ann.bill(), ann.queue().set_aside[0])
    expect ann.set_aside() == [3] and not spare.is_finished

    ann.finish(3)
    expect ann.envelopes() == views and ann.bill() == bill
    expect ann.queue().set_aside == [progress.SpareView { ..spare, is_finished: true }]

    _ = ann.readdress(eds, "4 Yew Ln/Ely")
    expect ann.envelopes()[2]
      is EnvelopeView { status: :finished, lettering_id: some(LetteringId(3)), .. }
    expect ann.has_no_redos() and ann.set_aside().is_empty()
  })
}

test "only the calligrapher says what's inked" {
  with_server(() => {
    ann = add_wedding()
    _ = ann.invite(["Di Lee"], "Bath")
    view = ann.queue().items[0]
    expect ann.couple.post("{ann.path}/letterings", start_request(view)).status() == 403
    id = ann.start(view).int_at("lettering_id")
    expect ann.couple.post("{ann.path}/letterings/{id}/finish", "").status() == 403
    expect ann.get("queue").status() == 403
  })
}

test "when two starts race an edit, at most one is inked, and it doesn't pass for the new wording" {
  with_server(() => {
    ann = add_wedding()
    (lee, _) = ann.invite(["Di Lee"], "Bath")
    (view, editor) = (ann.queue().items[0], each(0..3))
    replies = tasks.map_index(3, i => if i == editor {
      ann.readdress(lee, "York")
    } else {
      ann.start(view)
    })

    started = replies.count(reply => reply.contains("lettering_id"))
    expect started <= 1 and replies.count(reply => reply.status() == 409) == 2 - started
    expect ann.queue().set_aside.size == started and ann.envelopes()[0].lettering_id is none
  })
}

// ## Redos

test "the couple sees a redo with its edit, and it's theirs to cancel until it's started" {
  with_server(() => {
    ann = add_wedding()
    _ = ann.invite(["Ed Fox"], "York")
    lee = ann.invite_and_ink("Di Lee", "Bath")
    _ = ann.readdress(lee, "Hull")
    expect ann.queue().items.map(view => view.status) == [:to_redo, :to_letter]
    expect ann.bill() is Bill { charged_cents: 0, pending_cents: 450, .. }
    [pending] = ann.bill().items else panic("there's one redo")
    expect pending.status == :pending and pending.household_id == lee
    expect pending.old_wording == ["Di Lee", "Bath"] and pending.new_wording == ["Di Lee", "Hull"]
    expect pending.caused_by.summary
      == "Changed the address of the household of Di Lee from Bath to Hull"

    _ = ann.readdress(lee, "Bath")
    expect ann.bill() == Bill { items: [], fee_cents: 450, charged_cents: 0, pending_cents: 0 }

    edit_id = ann.readdress(lee, "Ely").int_at("edit_id")
    id = ann.start(ann.queue().items[0]).int_at("lettering_id")
    _ = ann.readdress(lee, "Bath")
    expect ann.bill().items[0].status == :started
    ann.finish(id)
    expect ann.bill() is Bill { charged_cents: 450, pending_cents: 0, .. }
    [charged] = ann.bill().items else panic("there's one redo")
    expect charged.status == :finished and Int(charged.caused_by.id) == edit_id
    expect charged.old_wording == ["Di Lee", "Bath"] and charged.new_wording == ["Di Lee", "Ely"]
  })
}

test "a name that's pasted again with an invisible joiner is no redo" {
  with_server(() => {
    ann = add_wedding()
    _ = ann.invite_and_ink("Di Lee", "Bath")
    _ = ann.rename(2, "Di Lee\u{200d}")
    expect ann.bill().items.is_empty() and ann.envelopes()[0].status == :finished
  })
}

test "a mark in a word with a sign is no redo, unless that's an emoji" {
  with_server(() => {
    ann = di_and_cy()
    (inked, pasted) = each(("N°5", "N°5\u{200d}"), ("№5", "№5\u{200c}"))
    eds = ann.invite_and_ink("Mr. Ed Roe", "{inked} Rue Haute/Lyon")
    before = ann.envelopes()
    _ = ann.readdress(eds, "{pasted} Rue Haute/Lyon")
    expect ann.envelopes() == before and ann.has_no_redos()

    flos = ann.invite_and_ink("Ms. Flo Orr", "Rose \u{2764} Cottage/Lyon")
    _ = ann.readdress(flos, "Rose \u{2764}\u{fe0f} Cottage/Lyon")
    expect ann.totals() == (0, 450)
  })
}

test "a mark beside an emoji that's also ordinary text is no redo" {
  with_server(() => {
    ann = di_and_cy()
    eds = ann.invite_and_ink("Mr. Ed Roe", "Westward Ho\u{203c}/Devon")
    _ = ann.readdress(eds, "Westward Ho\u{203c}\u{fe0f}/Devon")
    expect ann.envelopes()[2] is EnvelopeView { status: :finished, version: EditId(3), .. }
    expect ann.has_no_redos()
  })
}

test "a line or a name that's pasted with direction marks is accepted without them" {
  with_server(() => {
    ann = di_and_cy()
    (list, before) = (ann.get("list").body, ann.envelopes())
    address = `{"type":"correct_address","household_id":1,"address":["LINE","Bath"]}`
    name = `
      {"type":"correct_name","guest_id":2,
      "name":{"title":"Dr.","given_name":"\u2068Di\u2069","family_name":"Lee"}}
      `
    for change in [address.replace("LINE", `\u202a1 Elm St\u202c`), name] {
      expect ann.send(change).status() == 201
      expect ann.get("list").body == list and ann.envelopes() == before
    }

    for line in [`\u202a\u202c`, `1 Elm\u0007 St`] {
      expect ann.send(address.replace("LINE", line)).status() == 400
    }
  })
}

test "a redo's cause is followed through a join, a correction, a kill and a divide" {
  with_server(() => {
    ann = add_wedding()
    (lee, fox) = (ann.invite_and_ink("Di Lee", "Bath"), ann.invite_and_ink("Cy Fox", "York"))
    guest_id = ann.envelopes()[1].guest_ids[0]
    _ = ann.join(fox, lee)
    _ = ann.make(:correct_name(edits.CorrectName { guest_id, name: named("Cyd Fox") }))

    kill()
    start([])
    _ = ann.make(:divide_household(edits.DivideHousehold {
      household_id: lee,
      guest_ids: [guest_id],
      address: address_of("York"),
    }))

    expect ann.bill().items.map(item => item.caused_by.summary) == ["Changed Cy Fox to Cyd Fox"]
  })
}

test "when a start races the reversal, the couple is charged only if the start won" {
  with_server(() => {
    ann = add_wedding()
    lee = ann.invite_and_ink("Di Lee", "Bath")
    _ = ann.readdress(lee, "Hull")
    (view, editor) = (ann.queue().items[0], each(0..3))
    replies = tasks.map_index(3, i => if i == editor {
      ann.readdress(lee, "Bath")
    } else {
      ann.start(view)
    })

    started = replies.count(reply => reply.contains("lettering_id"))
    expect started <= 1 and ann.bill().charged_cents == started * 450
    expect ann.bill().pending_cents == 0 and ann.envelopes()[0].status == :finished
  })
}

test "a redo is charged once, whatever fails while she starts it" {
  set_time_limit(5m)
  with_server(() => {
    ann = add_wedding()
    _ = ann.readdress(ann.invite_and_ink("Di Lee", "Bath"), "Hull")
    view = ann.queue().items[0]
    _ = simulate(() => ann.start(view))
    expect becomes_true(2m, () => ann.get("redos").end is :status(200))
    _ = ann.start(view)
    expect ann.bill() is Bill { charged_cents: 450, pending_cents: 0, .. }
    expect ann.envelopes()[0].status == :started and ann.queue().set_aside.size == 1
  })
}

test "withdrawing a start takes back its charge, and puts the redo back in the queue" {
  with_server(() => {
    ann = add_wedding()
    _ = ann.readdress(ann.invite_and_ink("Di Lee", "Bath"), "Hull")
    (queue, bill) = (ann.queue(), ann.bill())
    path = "{ann.path}/letterings/{ann.start(queue.items[0]).int_at("lettering_id")}"
    expect ann.couple.delete(path).status() == 403
    expect calligrapher().delete(path).status() == 204
    expect ann.queue() == queue and ann.bill() == bill

    // Sending it again mustn't take back her second try.
    _ = ann.start(queue.items[0])
    expect calligrapher().delete(path).status() == 404
    expect ann.bill().charged_cents == 450
  })
}

test "a start that has been redone can be withdrawn only after its redo, and no id is used again" {
  with_server(() => {
    ann = di_and_cy()
    (eds, _) = ann.invite(["Mr. Ed Roe"], "4 Yew Ln/Ely")
    _ = ann.start(ann.queue().items[0])
    _ = ann.readdress(eds, "9 Ash Way/Hull")
    _ = ann.start(ann.queue().items[0])
    expect ann.totals() == (450, 0)
    expect conflict(calligrapher().delete("{ann.path}/letterings/3")) == "already_redone"

    ann.withdraw(4)
    expect ann.statuses() == [:finished, :finished, :to_redo] and ann.totals() == (0, 450)
    ann.withdraw(3)
    expect ann.statuses() == [:finished, :finished, :to_letter]
    expect ann.has_no_redos() and ann.set_aside().is_empty()
    expect ann.start(ann.queue().items[0]).int_at("lettering_id") == 5
  })
}

test "a redo's start that's sent again is charged once, with or without its key" {
  with_server(() => {
    ann = di_and_cy()
    _ = ann.readdress(dis, "9 Ash Way/Hull")
    (view, with_key) = (ann.queue().items[0], calligrapher().with_header("idempotency-key", "k"))
    for _ in 0..2 {
      started = with_key.post("{ann.path}/letterings", start_request(view))
      expect started.status() == 201 and started.int_at("lettering_id") == 3
    }

    expect conflict(ann.start(view)) == "already_lettered"
    expect ann.totals() == (450, 0)
  })
}

test "a wedding with no fee has its redos listed all the same" {
  with_server(() => {
    ann = di_and_cy(fee_cents: 0)
    _ = ann.readdress(dis, "9 Ash Way/Hull")
    expect ann.statuses() == [:to_redo, :finished]
    expect ann.bill().items.map(item => item.status) == [:pending]
    expect ann.causes() == [3] and ann.totals() == (0, 0)

    ann.ink_next()
    expect ann.bill().items.map(item => item.status) == [:finished]
    expect ann.causes() == [3] and ann.totals() == (0, 0)
  })
}

test "a reversed edit costs nothing, though a duplicate household had the ink in between" {
  with_server(() => {
    (ann, lee, fox) = lees_and_fox()
    _ = ann.join(fox, lee)
    ann.ink_next()
    (twin, guests) = ann.invite(["Dr. Ann Lee", "Mr. Bo Lee", "Ms. Cy Fox"], "1 Elm St/Bath")
    bill = ann.bill()
    expect bill is Bill { charged_cents: 450, pending_cents: 0, .. }

    match each(0..3) {
      0 => for address in ["9 Ash Way/Hull", "1 Elm St/Bath"] { _ = ann.readdress(lee, address) }
      1 => for name in ["Mr. Bob Lee", "Mr. Bo Lee"] { _ = ann.rename(3, name) }
      else => {
        divided = ann.make(:divide_household(edits.DivideHousehold {
          household_id: twin,
          guest_ids: [guests[2]],
          address: address_of("2 Oak Rd/York"),
        }))

        _ = ann.join(HouseholdId(divided.int_at("household_id")), twin)
      }
    }

    expect ann.envelopes().map(view => view.status) == [:finished, :to_letter]
    expect ann.bill() == bill
    ann.ink_next()
    expect ann.envelopes().map(view => view.status) == [:finished, :finished]
    expect ann.bill() == bill
  })
}

test "a finished lettering can't be withdrawn while it's spare, and is there when it's wanted again" {
  with_server(() => {
    (ann, _, fox) = lees_and_fox()
    _ = ann.make(:remove_household(edits.RemoveHousehold { household_id: fox }))
    expect calligrapher().delete("{ann.path}/letterings/2").text_at("code") == "already_finished"
    _ = ann.invite(["Ms. Cy Fox"], "2 Oak Rd/York")
    expect ann.envelopes().map(view => view.status) == [:finished, :finished]
    expect ann.bill() == Bill { items: [], fee_cents: 450, charged_cents: 0, pending_cents: 0 }
  })
}

// ## Ruined letterings

test "a ruined envelope is back in the queue, and is lettered again free" {
  with_server(() => {
    ann = di_and_cy()
    before = ann.envelopes()
    ann.ruin(1)
    waiting = EnvelopeView { ..before[0], status: :to_letter, lettering_id: none }
    expect ann.envelopes() == [waiting, before[1]]
    expect ann.queue() == Queue { items: [waiting], set_aside: [] }

    ann.ink_next()
    expect ann.envelopes()
      == [EnvelopeView { ..before[0], lettering_id: LetteringId(3) }, before[1]]
    expect ann.has_no_redos()
  })
}

test "an edit neither wastes a ruined lettering nor brings it back" {
  with_server(() => {
    ann = di_and_cy()
    ann.ruin(1)
    for address in ["9 Ash Way/Hull", "1 Elm St/Bath"] {
      _ = ann.readdress(dis, address)
      expect ann.statuses() == [:to_letter, :finished] and ann.has_no_redos()
    }
  })
}

test "the lettering that replaces a ruined one can be wasted like any other" {
  with_server(() => {
    ann = di_and_cy()
    ann.ruin(1)
    ann.ink_next()
    moved = ann.readdress(dis, "9 Ash Way/Hull").int_at("edit_id")
    expect ann.bill().pending_cents == 450 and ann.causes() == [moved] and ann.set_aside() == [3]

    _ = ann.readdress(dis, "1 Elm St/Bath")
    expect ann.envelopes()[0]
      is EnvelopeView { status: :finished, lettering_id: some(LetteringId(3)), .. }
    expect ann.has_no_redos()
  })
}

test "ruining a lettering that's set aside cancels its pending redo" {
  with_server(() => {
    ann = di_and_cy()
    _ = ann.readdress(dis, "9 Ash Way/Hull")
    expect ann.bill().pending_cents == 450 and ann.set_aside() == [1]
    ann.ruin(1)
    expect ann.statuses() == [:to_letter, :finished]
    expect ann.has_no_redos() and ann.set_aside().is_empty()
    _ = ann.readdress(dis, "1 Elm St/Bath")
    expect ann.statuses() == [:to_letter, :finished]
  })
}

test "a duplicate household keeps its own lettering when the other's is ruined" {
  with_server(() => {
    ann = di_and_cy()
    _ = ann.invite_and_ink("Dr. Di Lee", "1 Elm St/Bath")
    ann.ruin(1)
    expect ann.statuses() == [:to_letter, :finished, :finished]
    expect ann.envelopes()[2].lettering_id == LetteringId(3)
  })
}

test "only the calligrapher ruins a lettering, and only one that's finished" {
  with_server(() => {
    ann = di_and_cy()
    _ = ann.invite(["Mr. Ed Roe"], "4 Yew Ln/Hull")
    _ = ann.start(ann.queue().items[0])
    expect conflict(ann.try_ruin(3)) == "not_finished"
    unknown = ann.try_ruin(99)
    expect unknown.status() == 404 and unknown.text_at("code") == "no_such_lettering"
    expect ann.couple.post("{ann.path}/letterings/1/ruin", "").status() == 403
    expect ann.statuses() == [:finished, :finished, :started]
  })
}

test "a ruin outlasts a kill, isn't an edit, and can't be repeated or undone" {
  with_server(() => {
    ann = di_and_cy()
    (list, history) = (ann.get("list").body, ann.get("edits").body)
    ann.ruin(1)
    rows = rows_of_first_wedding()

    kill()
    start([])
    ann.ruin(1)
    ann.finish(1)
    expect conflict(calligrapher().delete("{ann.path}/letterings/1")) == "already_finished"
    expect rows_of_first_wedding() == rows
    expect ann.statuses() == [:to_letter, :finished] and ann.set_aside().is_empty()
    expect ann.get("list").body == list and ann.get("edits").body == history
    expect ann.get("edits").int_at("items.size") == 2
  })
}

test "a redo stays charged once when it's ruined, and so does the lettering that it was for" {
  with_server(() => {
    ann = di_and_cy()
    _ = ann.readdress(dis, "9 Ash Way/Hull")
    ann.ink_next()
    bill = ann.bill()
    for id in each([1, 3], [3, 1]) { ann.ruin(id) }
    expect ann.statuses() == [:to_letter, :finished] and ann.bill() == bill
    ann.ink_next()
    expect ann.bill() == bill and bill.charged_cents == 450
  })
}

test "a ruined envelope is free though its guests have an unpaid spare, even after a false start" {
  with_server(() => {
    (ann, lee, fox) = lees_and_fox()
    _ = ann.join(fox, lee)
    ann.ink_next()
    bill = ann.bill()
    ann.ruin(3)
    expect ann.statuses() == [:to_letter] and ann.bill() == bill

    _ = ann.start(ann.queue().items[0])
    expect calligrapher().delete("{ann.path}/letterings/4").status() == 204
    expect ann.statuses() == [:to_letter] and ann.bill() == bill
    ann.ink_next()
    expect ann.statuses() == [:finished] and ann.bill() == bill

    // Cy's spare is still chargeable, as it would be if nothing had been ruined.
    _ = ann.divide(lee, [GuestId(3), GuestId(5)])
    expect ann.bill().pending_cents == 900
  })
}

test "a spare that replaced a ruined envelope is wasted by a new edit, and not by going back" {
  with_server(() => {
    ann = di_and_cy()
    _ = ann.readdress(dis, "9 Ash Way/Hull")
    ann.ink_next()
    _ = ann.readdress(dis, "1 Elm St/Bath")
    ann.ruin(1)

    steps: List<(Str, progress.Status)> = [
      ("Rye", :to_letter),
      ("9 Ash Way/Hull", :finished),
      ("Ely", :to_redo),
      ("Rye", :to_letter),
    ]
    for (address, status) in steps {
      _ = ann.readdress(dis, address)
      expect ann.statuses() == [status, :finished]
    }
  })
}

test "when a ruin that's sent twice races an edit, the couple has nothing pending" {
  with_server(() => {
    (ann, lee, fox) = lees_and_fox()
    _ = ann.join(fox, lee)
    ann.ink_next()
    (bill, editor) = (ann.bill(), each(0..3))
    _ = tasks.map_index(3, i => if i == editor {
      _ = ann.readdress(lee, "Hull")
    } else {
      ann.ruin(3)
    })

    expect ann.statuses() == [:to_letter] and ann.bill() == bill and ann.set_aside() == [1, 2]
  })
}

test "when a ruin races the start of its redo, the couple is charged only if the start won" {
  with_server(() => {
    ann = di_and_cy()
    _ = ann.readdress(dis, "9 Ash Way/Hull")
    (view, starter) = (ann.queue().items[0], each(0..2))
    _ = tasks.map_index(2, i => if i == starter {
      expect ann.start(view).status() == 201
    } else {
      ann.ruin(1)
    })

    // Whichever came second was the last to write the waiver.
    has_ruin_won = not test_db.rows(`
      select id from lettering, waiver where id = 3 and lettering.xmin = waiver.xmin
      `)
      .is_empty()
    expect ann.bill().charged_cents == if has_ruin_won { 0 } else { 450 }
    expect ann.bill().pending_cents == 0 and ann.statuses() == [:started, :finished]
  })
}

// ## A start that's withdrawn after a ruin

// Cy has joined Di, which is finished as lettering 3. Its redo for Hull is started as 4.
fn joined_and_moved() -> Clients {
  ann = di_and_cy()
  _ = ann.join(cys, dis)
  ann.ink_next()
  _ = ann.readdress(dis, "9 Ash Way/Hull")
  expect ann.start(ann.queue().items[0]).int_at("lettering_id") == 4
  ann
}

test "a ruined envelope is free once its redo is withdrawn, until it's inked again" {
  with_server(() => {
    ann = joined_and_moved()
    ann.ruin(3)
    ann.withdraw(4)
    expect ann.statuses() == [:to_letter] and ann.totals() == (450, 0)
    _ = ann.readdress(dis, "1 Elm St/Bath")
    expect ann.statuses() == [:to_letter] and ann.totals() == (450, 0)
    ann.ink_next()
    expect ann.totals() == (450, 0)
    moved = ann.readdress(dis, "4 Yew Ln/Ely").int_at("edit_id")
    expect ann.totals() == (450, 450) and ann.causes().last() == moved
  })
}

test "a redo stays charged through a ruin, and is free if it's withdrawn after another edit" {
  with_server(() => {
    ann = joined_and_moved()
    ann.ruin(3)
    expect ann.statuses() == [:started] and ann.totals() == (900, 0)
    _ = ann.readdress(dis, "4 Yew Ln/Ely")
    ann.withdraw(4)
    expect ann.statuses() == [:to_letter] and ann.totals() == (450, 0)
  })
}

test "a spare from a change of mind doesn't get a ruin charged when its redo is withdrawn" {
  with_server(() => {
    ann = di_and_cy()
    _ = ann.readdress(dis, "9 Ash Way/Hull")
    ann.ink_next()
    for address in ["1 Elm St/Bath", "4 Yew Ln/Ely"] { _ = ann.readdress(dis, address) }
    _ = ann.start(ann.queue().items[0])
    ann.ruin(1)
    ann.withdraw(4)
    expect ann.statuses() == [:to_letter, :finished] and ann.totals() == (450, 0)
    _ = ann.readdress(dis, "1 Elm St/Bath")
    expect ann.statuses() == [:to_letter, :finished] and ann.totals() == (450, 0)
  })
}

test "a join whose redo is withdrawn is still a redo, if only one of its letterings is ruined" {
  with_server(() => {
    ann = di_and_cy()
    joined = ann.join(cys, dis).int_at("edit_id")
    _ = ann.start(ann.queue().items[0])
    ann.ruin(1)
    ann.withdraw(3)
    expect ann.statuses() == [:to_redo] and ann.totals() == (0, 450)
    expect ann.causes() == [joined] and ann.set_aside() == [2]
  })
}

test "when a ruin, a withdrawal and an edit race, the couple has nothing pending" {
  with_server(() => {
    (ann, first) = (joined_and_moved(), each(0..3))
    _ = tasks.map_index(3, i => match (first + i) % 3 {
      0 => ann.ruin(3)
      1 => ann.withdraw(4)
      else => { _ = ann.readdress(dis, "4 Yew Ln/Ely") }
    })

    expect ann.statuses() == [:to_letter] and ann.totals() == (450, 0)
  })
}

// ## Families

// Returns each envelope's lines, apart from the two of its address.
fn Clients.names(self) -> List<Text> {
  @envelopes().map(view => view.wording[..view.wording.size - 2].join("/"))
}

fn Clients.add_to_smiths(self, name: Str, is_child: Bool = false) -> GuestId {
  added = edits.AddGuest { household_id: smiths, name: Name { ..named(name), is_child } }
  GuestId(@make(:add_guest(added)).int_at("guest_ids.0"))
}

const name_the_smiths: Str = `{"type":"set_family_name","household_id":1,"family_name":"Smith"}`

test "a baby joins an inked family free, and a family name stays with its household" {
  with_server(() => {
    ann = john_and_jane()
    _ = ann.send(name_the_smiths)
    expect ann.names() == ["The Smith Family"]
    expect ann.get("list").text_at("households.0.family_name") == "Smith"
    ann.ink_next()
    amy = ann.add_to_smiths("Amy Smith", is_child: true)
    expect ann.statuses() == [:finished] and ann.envelopes()[0].guest_ids == [john, jane, amy]

    amys = ann.divide(smiths, [amy])
    expect ann.names() == ["The Smith Family", "Amy Smith"]
    expect ann.statuses() == [:finished, :to_letter] and ann.bill().items.is_empty()

    _ = ann.join(smiths, amys)
    expect ann.names() == ["Mr. John Smith, Mrs. Jane Smith/and Amy Smith"]
    expect ann.bill().pending_cents == 450

    _ = ann.divide(amys, [john, jane], "Smith")
    expect ann.statuses() == [:to_letter, :finished] and ann.bill().items.is_empty()
  })
}

test "a guest whom a family name hides isn't blamed for its new address" {
  with_server(() => {
    ann = john_and_jane()
    _ = ann.send(name_the_smiths)
    ann.ink_next()
    _ = ann.readdress(smiths, "3 Elm St/Bath")
    _ = ann.add_to_smiths("Amy Smith")
    moved = ann.readdress(smiths, "3 Elm St/Hull").int_at("edit_id")
    _ = ann.readdress(smiths, "1 Elm St/Hull")
    expect ann.causes() == [moved]
  })
}

test "an edit that leaves out the family name clears it, and then the list leaves it out too" {
  with_server(() => {
    ann = di_and_cy()
    _ = ann.send(`{"type":"set_family_name","household_id":1,"family_name":"Lee"}`)
    expect ann.envelopes()[0].wording[0] == "The Lee Family" and ann.totals() == (0, 450)

    expect ann.send(`{"type":"set_family_name","household_id":1}`).status() == 201
    expect ann.statuses() == [:finished, :finished] and ann.has_no_redos()
    household = decoded<Map<Text, json.RawJson>>(ann.get("list").json_at("households.0"))
    expect household.keys() == ["id", "address", "guests"]
  })
}

test "a family name is limited as a part of a name is, and needs a household" {
  with_server(() => {
    ann = john_and_jane()
    for (name, status) in [(" ".repeat(1), 400), ("x".repeat(101), 400), ("x".repeat(100), 201)] {
      expect ann.send(name_the_smiths.replace("Smith", name)).status() == status
    }

    expect ann.send(name_the_smiths.replace("1", "9")).text_at("code") == "no_such_household"
  })
}

// ## Pairs

test "a pair's form follows the style, and never the width" {
  with_server(() => {
    ann = john_and_jane()
    _ = ann.pair(john, jane, :traditional)
    expect ann.names() == ["Mr. and Mrs. John Smith"]
    _ = ann.make(:set_format(Format { style: :full_names, line_width: 36 }))
    expect ann.names() == ["John and Jane Smith"]
    _ = ann.make(:set_format(Format { style: :first_names, line_width: 36 }))
    expect ann.names() == ["John and Jane"]
    _ = ann.make(:set_format(Format { style: :formal, line_width: 20 }))
    expect ann.names() == ["Mr. and Mrs. John Smith"] and ann.envelopes()[0].is_too_wide

    _ = ann.pair(jane, john, :separate)
    expect ann.names() == ["Mrs. Jane Smith/and Mr. John Smith"]
    expect not ann.envelopes()[0].is_too_wide
  })
}

test "pairs come ahead of the other guests, and the list has them as they were chosen" {
  with_server(() => {
    ann = john_and_jane()
    for child in ["Tom Smith", "Amy Smith"] { _ = ann.add_to_smiths(child, is_child: true) }
    _ = ann.pair(ann.add_to_smiths("Ms. Zoe Adams"), ann.add_to_smiths("Guest"), :traditional)
    _ = ann.pair(john, jane, :shared)
    expect ann.names()
      == ["Mr. John and Mrs. Jane Smith/Ms. Zoe Adams and Guest/Amy Smith and Tom Smith"]

    list = ann.get("list")
    expect list.int_at("pairs.size") == 2
    expect list.json_at("pairs.0") == `{"first_guest_id":2,"second_guest_id":3,"form":"shared"}`
    expect list.json_at("pairs.1")
      == `{"first_guest_id":6,"second_guest_id":7,"form":"traditional"}`
  })
}

test "an inked pair is a redo only when a correction changes its wording" {
  with_server(() => {
    ann = john_and_jane()
    _ = ann.pair(john, jane, :traditional)
    ann.ink_next()
    inked = ann.envelopes()
    _ = ann.rename(3, "Mrs. Janet Smith")
    expect ann.statuses() == [:finished] and ann.envelopes() == inked

    corrected = ann.rename(3, "Mrs. Janet Jones").int_at("edit_id")
    expect ann.names() == ["Mr. John Smith and Mrs. Janet Jones"]
    expect ann.statuses() == [:to_redo] and ann.causes() == [corrected]
    _ = ann.rename(3, "Mrs. Janet Smith")
    expect ann.statuses() == [:finished] and ann.bill().items.is_empty()
  })
}

test "a pair outlasts a divide, and not a removal" {
  with_server(() => {
    ann = john_and_jane()
    _ = ann.pair(john, jane, :traditional)
    ann.ink_next()
    hers = ann.divide(smiths, [jane])
    expect ann.names() == ["Mr. John Smith", "Mrs. Jane Smith"]
    expect ann.statuses() == [:to_redo, :to_letter]
    _ = ann.join(hers, smiths)
    expect ann.statuses() == [:finished]

    removed = ann.make(:remove_guest(edits.RemoveGuest { guest_id: jane })).int_at("edit_id")
    again = ann.add_to_smiths("Mrs. Jane Smith")
    expect ann.names() == ["Mr. John Smith and Mrs. Jane Smith"]
    expect ann.statuses() == [:to_redo] and ann.causes() == [removed]
    _ = ann.pair(john, again, :traditional)
    expect ann.statuses() == [:finished] and ann.bill().items.is_empty()
  })
}

test "a pair or a family name is charged for only if it changes the wording" {
  with_server(() => {
    ann = john_and_jane()
    ann.ink_next()
    expect ann.pair(john, jane, :separate).status() == 201 and ann.statuses() == [:finished]

    set = ann.send(name_the_smiths).int_at("edit_id")
    expect ann.bill().pending_cents == 450 and ann.causes() == [set]
    _ = ann.send(`{"type":"set_family_name","household_id":1,"family_name":null}`)
    expect ann.statuses() == [:finished]

    reformed = ann.pair(john, jane, :traditional).int_at("edit_id")
    _ = ann.start(ann.queue().items[0])
    expect ann.bill().charged_cents == 450 and ann.causes() == [reformed]
  })
}

test "only two free adults in one household can be paired, and a refusal isn't an edit" {
  with_server(() => {
    ann = john_and_jane()
    amy = ann.add_to_smiths("Amy Smith", is_child: true)
    zoe = ann.add_to_smiths("Ms. Zoe Adams")
    cy = ann.invite(["Ms. Cy Fox"], "2 Oak Rd/York").1[0]
    for other in [john, amy, cy] {
      expect conflict(ann.pair(john, other, :shared)) == "cannot_pair"
    }

    expect conflict(ann.unpair(john)) == "not_paired"
    expect ann.pair(john, jane, :shared).status() == 201
    expect conflict(ann.pair(zoe, john, :shared)) == "already_paired"
    expect ann.get("edits").int_at("items.size") == 5
  })
}

test "when both partners pair the same guest at once, only one pair is made" {
  with_server(() => {
    ann = john_and_jane()
    zoe = ann.add_to_smiths("Ms. Zoe Adams")
    sent = [(john, jane), (zoe, john)]
    statuses = tasks.map_index(2, i => ann.pair(sent[i].0, sent[i].1, :separate).status())
    expect statuses.sorted() == [201, 409] and ann.get("list").int_at("pairs.size") == 1
  })
}

// ## A wedding from before letterings kept a draft

// The Lees' address was changed (5), and then Bo's name (6). Di was added to Cy's household (7).
// Flo's address was changed (8), and that redo was started. Ed's ink is right.
const old_wedding: Sql = `
  do $$ begin
  insert into wedding (name, redo_fee_cents, last_id, last_lettering_id) values ('Old', 450, 10, 5);
  insert into past_edit (wedding_id, id, summary) select 1, n, 'An edit' from generate_series(1, 8) n;
  insert into household (wedding_id, id, address) values
    (1, 1, '{Hull}'), (1, 4, '{York}'), (1, 6, '{Ely}'), (1, 8, '{Deal}');
  insert into guest (wedding_id, id, household_id, title, given_name, family_name, is_child) values
    (1, 2, 1, 'Dr.', 'Ann', 'Lee', false), (1, 3, 1, 'Mr.', 'Bob', 'Lee', false),
    (1, 5, 4, 'Ms.', 'Cy', 'Fox', false), (1, 10, 4, 'Ms.', 'Di', 'Ray', false),
    (1, 7, 6, 'Mr.', 'Ed', 'Day', false), (1, 9, 8, 'Ms.', 'Flo', 'Orr', false);
  insert into envelope (wedding_id, id, guest_ids, wording, version, parts, changes) values
    (1, 1, '{2,3}', '{Dr. Ann Lee and Mr. Bob Lee,Hull}', 6, '{Dr. Ann Lee,Mr. Bob Lee,Hull}',
      '{"parts": {"Bath": 5, "Hull": 5, "Mr. Bo Lee": 6, "Dr. Ann Lee": 1, "Mr. Bob Lee": 6},
        "layout": 1}'),
    (1, 4, '{5,10}', '{Ms. Cy Fox and Ms. Di Ray,York}', 7, '{Ms. Cy Fox,Ms. Di Ray,York}',
      '{"parts": {"York": 2, "Ms. Cy Fox": 2, "Ms. Di Ray": 7}, "layout": 2}'),
    (1, 6, '{7}', '{Mr. Ed Day,Ely}', 3, '{Mr. Ed Day,Ely}',
      '{"parts": {"Ely": 3, "Mr. Ed Day": 3}, "layout": 3}'),
    (1, 8, '{9}', '{Ms. Flo Orr,Deal}', 8, '{Ms. Flo Orr,Deal}',
      '{"parts": {"Rye": 8, "Deal": 8, "Ms. Flo Orr": 4}, "layout": 4}');
  insert into lettering
      (wedding_id, id, household_id, guest_ids, wording, is_finished, spoiled_by, parts) values
    (1, 1, 1, '{2,3}', '{Dr. Ann Lee and Mr. Bo Lee,Bath}', true, 5, '{Dr. Ann Lee,Mr. Bo Lee,Bath}'),
    (1, 2, 4, '{5}', '{Ms. Cy Fox,York}', true, 7, '{Ms. Cy Fox,York}'),
    (1, 3, 6, '{7}', '{Mr. Ed Day,Ely}', true, null, '{Mr. Ed Day,Ely}'),
    (1, 4, 8, '{9}', '{Ms. Flo Orr,Rye}', true, 8, '{Ms. Flo Orr,Rye}'),
    (1, 5, 8, '{9}', '{Ms. Flo Orr,Deal}', false, null, '{Ms. Flo Orr,Deal}');
  insert into charge (wedding_id, wasted_id, lettering_id, old_wording, caused_by) values
    (1, 4, 5, '{Ms. Flo Orr,Rye}', 8);
  end $$
  `

fn old_clients() -> Clients {
  token = calligrapher().post("/weddings/1/token", "").text_at("token")
  Clients { couple: with_token("old", token), path: "/weddings/1" }
}

test "an old wedding keeps its causes, and its later edits are blamed by the rule" {
  test_db.run(main, database.Migrations.steps[..12], inserts: [old_wedding], () => {
    ann = old_clients()
    expect ann.causes() == [8, 5, 7]

    _ = ann.send(`{"type":"set_format","style":"full_names","line_width":36}`)
    _ = ann.rename(10, "Ms. Dee Ray")
    corrected = ann.rename(7, "Mr. Eddy Day").int_at("edit_id")
    _ = ann.readdress(HouseholdId(1), "Bath")
    _ = ann.send(`{"type":"set_format","style":"formal","line_width":36}`)
    expect ann.causes() == [8, 6, 7, corrected]
  })
}

test "an old wedding's letterings can be ruined, in use or set aside" {
  test_db.run(main, database.Migrations.steps[..12], inserts: [old_wedding], () => {
    ann = old_clients()
    for id in [1, 3, 4] { ann.ruin(id) }
    expect ann.statuses() == [:to_letter, :to_redo, :to_letter, :started]
    expect ann.causes() == [8, 7] and ann.set_aside() == [2]
  })
}

// ## A wedding from before an address was followed line by line

// Cy's street was changed (2), after her envelope was finished.
const wedding_with_whole_address: Sql = `
  do $$
  declare draft jsonb = '{"names": [[2, {"given_name": "Cy", "is_child": false}]],
    "address": ["2 Oak Rd", "York"], "format": {"style": "formal", "line_width": 36}}';
  begin
  insert into wedding (name, redo_fee_cents, last_id, last_lettering_id) values ('Old', 450, 2, 1);
  insert into past_edit (wedding_id, id, summary) select 1, n, 'An edit' from generate_series(1, 2) n;
  insert into household (wedding_id, id, address) values (1, 1, '{3 Oak Rd,York}');
  insert into guest (wedding_id, id, household_id, given_name, is_child) values (1, 2, 1, 'Cy', false);
  insert into envelope (wedding_id, id, guest_ids, wording, version) values
    (1, 1, '{2}', '{Cy,3 Oak Rd,York}', 2);
  insert into lettering
      (wedding_id, id, household_id, guest_ids, wording, is_finished, spoiled_by, inked, spoilage) values
    (1, 1, 1, '{2}', '{Cy,2 Oak Rd,York}', true, 2, draft, jsonb_build_object('right', draft, 'heirs',
      '[[1, {"changes": [["address", {"edit_id": 2}]], "cause": 2}]]'::jsonb));
  end $$
  `

test "a saved change to a whole address is the cause until its lines are put back" {
  test_db.run(main, database.Migrations.steps[..14], inserts: [wedding_with_whole_address], () => {
    ann = old_clients()
    expect ann.causes() == [2]
    _ = ann.readdress(HouseholdId(1), "3 Oak Rd/Hull")
    expect ann.causes() == [2]
    _ = ann.readdress(HouseholdId(1), "2 Oak Rd/Hull")
    expect ann.causes() == [3]
  })
}

// ## A wedding from before a duplicate gave a lettering back

// Cy's inked household joined Di's (3), and that was redone. Then they were typed in again (4). The
// joined household was edited (5) and put back (6), and the duplicate kept its lettering.
const wedding_with_duplicate: Sql = `
  do $$
  declare
    draft jsonb = '{"address": ["York"], "format": {"style": "formal", "line_width": 36}}';
    di jsonb = draft || '{"names": [[2, {"given_name": "Di", "is_child": false}]]}';
    cy jsonb = draft || '{"names": [[4, {"given_name": "Cy", "is_child": false}]]}';
  begin
  insert into wedding (name, redo_fee_cents, last_id, last_lettering_id) values ('Old', 450, 7, 3);
  insert into past_edit (wedding_id, id, summary) select 1, n, 'An edit' from generate_series(1, 6) n;
  insert into household (wedding_id, id, address) values (1, 1, '{York}'), (1, 5, '{York}');
  insert into guest (wedding_id, id, household_id, given_name, is_child) values
    (1, 2, 1, 'Di', false), (1, 4, 1, 'Cy', false), (1, 6, 5, 'Di', false), (1, 7, 5, 'Cy', false);
  insert into envelope (wedding_id, id, guest_ids, wording, version) values
    (1, 1, '{2,4}', '{Cy and Di,York}', 6), (1, 5, '{6,7}', '{Cy and Di,York}', 4);
  insert into lettering
      (wedding_id, id, household_id, guest_ids, wording, is_finished, spoiled_by, inked, spoilage) values
    (1, 1, 1, '{2}', '{Di,York}', true, 3, di, jsonb_build_object('right', di, 'heirs',
      '[[1, {"changes": [[{"coming": 4}, {"edit_id": 3}]], "cause": 3}]]'::jsonb)),
    (1, 2, 3, '{4}', '{Cy,York}', true, 3, cy, jsonb_build_object('right', cy, 'heirs',
      '[[1, {"changes": [[{"coming": 2}, {"edit_id": 3}]], "cause": 3}]]'::jsonb)),
    (1, 3, 5, '{6,7}', '{Cy and Di,York}', true, null,
      jsonb_set(di, '{names}', (di -> 'names') || (cy -> 'names')), null);
  insert into charge (wedding_id, wasted_id, lettering_id, old_wording, caused_by) values
    (1, 1, 3, '{Di,York}', 3);
  end $$
  `

test "a saved wedding keeps its charge, and loses the redo that a duplicate had left pending" {
  test_db.run(main, database.Migrations.steps[..14], inserts: [wedding_with_duplicate], () => {
    ann = old_clients()
    expect ann.envelopes().map(view => view.status) == [:finished, :to_letter]
    ann.ink_next()
    expect ann.bill() is Bill { charged_cents: 450, pending_cents: 0, .. }
    expect ann.causes() == [3]
  })
}

// Di's address was changed (3), and then Cy's household joined hers (4). Both were finished.
const wedding_with_join: Sql = `
  do $$
  declare
    draft jsonb = '{"format": {"style": "formal", "line_width": 36}}';
    di jsonb = draft || '{"names": [[2, {"given_name": "Di", "is_child": false}]], "address": ["Bath"]}';
    cy jsonb = draft || '{"names": [[4, {"given_name": "Cy", "is_child": false}]], "address": ["York"]}';
  begin
  insert into wedding (name, redo_fee_cents, last_id, last_lettering_id) values ('Old', 450, 4, 2);
  insert into past_edit (wedding_id, id, summary) select 1, n, 'An edit' from generate_series(1, 4) n;
  insert into household (wedding_id, id, address) values (1, 1, '{Hull}');
  insert into guest (wedding_id, id, household_id, given_name, is_child) values
    (1, 2, 1, 'Di', false), (1, 4, 1, 'Cy', false);
  insert into envelope (wedding_id, id, guest_ids, wording, version) values
    (1, 1, '{2,4}', '{Cy and Di,Hull}', 4);
  insert into lettering
      (wedding_id, id, household_id, guest_ids, wording, is_finished, spoiled_by, inked, spoilage) values
    (1, 1, 1, '{2}', '{Di,Bath}', true, 3, di, jsonb_build_object('right', di, 'heirs',
      '[[1, {"changes": [["address", {"edit_id": 3}], [{"coming": 4}, {"edit_id": 4}]],
        "cause": 3}]]'::jsonb)),
    (1, 2, 3, '{4}', '{Cy,York}', true, 4, cy, jsonb_build_object('right', cy, 'heirs',
      '[[1, {"changes": [["address", {"edit_id": 4}], [{"coming": 2}, {"edit_id": 4}]],
        "cause": 4}]]'::jsonb));
  end $$
  `

// A build in between took Cy's lettering for the joined household's, and saved that.
const saved_guess: Sql = `
  update lettering set custody = '{"holders":
    [{"household_id": 1, "guest_ids": [4], "envelopes_alike": 1, "last_lettering_id": 2}]}'
  where id = 2
  `

test "ruining one lettering of a saved join leaves the redo for the other" {
  inserts: List<Sql> = each([wedding_with_join], [wedding_with_join, saved_guess])
  migrations = if inserts.size == 1 { 14 } else { 24 }
  test_db.run(main, database.Migrations.steps[..migrations], inserts: inserts, () => {
    ann = old_clients()
    expect ann.totals() == (0, 450)
    ann.ruin(2)
    expect ann.statuses() == [:to_redo] and ann.totals() == (0, 450) and ann.causes() == [3]
    ann.ink_next()
    expect ann.totals() == (450, 0)
  })
}

// ## A wedding from before a waiver listed its starts

// Cy joined Di (3), which was redone as lettering 3. Their address was changed (4), that redo was
// started as lettering 4, and then 3 was ruined.
const wedding_with_ruin: Sql = `
  do $$
  declare
    draft jsonb = '{"address": ["York"], "format": {"style": "formal", "line_width": 36}}';
    di jsonb = draft || '{"names": [[2, {"given_name": "Di", "is_child": false}]]}';
    cy jsonb = draft || '{"names": [[4, {"given_name": "Cy", "is_child": false}]]}';
    joined jsonb = jsonb_set(di, '{names}', (di -> 'names') || (cy -> 'names'));
  begin
  insert into wedding (name, redo_fee_cents, last_id, last_lettering_id) values ('Old', 450, 4, 4);
  insert into past_edit (wedding_id, id, summary) select 1, n, 'An edit' from generate_series(1, 4) n;
  insert into household (wedding_id, id, address) values (1, 1, '{Hull}');
  insert into guest (wedding_id, id, household_id, given_name, is_child) values
    (1, 2, 1, 'Di', false), (1, 4, 1, 'Cy', false);
  insert into envelope (wedding_id, id, guest_ids, wording, version) values
    (1, 1, '{2,4}', '{Cy and Di,Hull}', 4);
  insert into lettering (wedding_id, id, household_id, guest_ids, wording, is_finished, is_ruined,
      spoiled_by, inked, spoilage) values
    (1, 1, 1, '{2}', '{Di,York}', true, false, 3, di, jsonb_build_object('right', di, 'heirs',
      '[[1, {"changes": [[{"coming": 4}, {"edit_id": 3}]], "cause": 3}]]'::jsonb)),
    (1, 2, 3, '{4}', '{Cy,York}', true, false, 3, cy, jsonb_build_object('right', cy, 'heirs',
      '[[1, {"changes": [[{"coming": 2}, {"edit_id": 3}]], "cause": 3}]]'::jsonb)),
    (1, 3, 1, '{2,4}', '{Cy and Di,York}', true, true, 4, joined, null),
    (1, 4, 1, '{2,4}', '{Cy and Di,Hull}', false, false, null, joined || '{"address": ["Hull"]}', null);
  insert into charge (wedding_id, wasted_id, lettering_id, old_wording, caused_by) values
    (1, 1, 3, '{Di,York}', 3), (1, 3, 4, '{Cy and Di,York}', 4);
  end $$
  `

// With this, 3 was ruined before 4 was started.
const used_waiver: Sql = `
  do $$ begin
  delete from charge where lettering_id = 4;
  insert into waiver values (1, 3, 1, '{2,4}', false, '{1,2}', '[]', 4);
  end $$
  `

test "a saved ruin is free once the start in its place is withdrawn, and not before" {
  inserts: List<Sql> = each([wedding_with_ruin], [wedding_with_ruin, used_waiver])
  test_db.run(main, database.Migrations.steps[..24], inserts: inserts, () => {
    ann = old_clients()
    _ = ann.readdress(HouseholdId(1), "York")
    expect ann.statuses() == [:to_redo]
    ann.withdraw(4)
    expect ann.statuses() == [:to_letter] and ann.totals() == (450, 0)
    _ = ann.readdress(HouseholdId(1), "Ely")
    expect ann.statuses() == [:to_letter]
  })
}

// ## Every route

// The proofs take a wedding as it's loaded, so this checks that it's loaded as it was saved.
test "the server agrees with a wedding that's never saved, after each kind of edit" {
  with_server(() => {
    ann = add_wedding()
    _ = ann.invite(["Di Lee"], "Bath")
    var it = Studio { list: GuestList(Format { style: :formal, line_width: 36 }) }
    it.invite(["Di Lee"], "Bath")

    for change in each_kind_of_edit {
      if ann.queue().items.first_where(view => view.lettering_id is none) is some(view) {
        expect ann.start(view).int_at("lettering_id")
          == Int(it.desk.start(it.list, view.household_id, view.version))
      }

      expect ann.send(change).status() == 201
      it.edit_list(list => { _ = decoded<Edit>(change).apply(edit list) })
      expect ann.queue() == progress.queue(it.desk, it.list.format.line_width)
      expect ann.causes().sorted()
        == (
          it.desk.charges.map((_, charge) => Int(charge.caused_by))
            + redos.pending(it.desk).map((_, redo) => Int(redo.caused_by))
        ).sorted()
    }
  })
}

// Unicode's own list.
fn invisible_marks() -> List<Char> {
  var marks = List<Char>()
  for code in 0..0xe1000 {
    c = Char.of(u32(code)) else continue
    if unicode.is_default_ignorable(c) { marks.push(c) }
  }

  marks
}

test "no invisible mark spoils ink in the Latin, Greek or Cyrillic alphabet" {
  with_server(() => {
    ann = add_wedding()
    lee = ann.invite_and_ink("Di Lee", "1 Zoë St./Αθήνα/Київ")
    for chunk in invisible_marks().chunks(28) {
      m = chunk.map(c => "{c}").join("")
      _ = ann.readdress(lee, "{m}1 Zoe{m}\u{308} St./Αθ{m}ήνα{m}/{m}Київ {m}")
    }

    // Its version is that of the last edit to change its wording.
    expect ann.envelopes()[0] is EnvelopeView { status: :finished, version: EditId(1), .. }
  })
}

test "an invisible mark is dropped from each part and line of each kind of edit" {
  with_server(() => {
    (plain, marked) = (add_wedding("ann"), add_wedding("cy"))
    for clients in [plain, marked] { _ = clients.invite(["Di Lee"], "Bath") }
    for example in each_kind_of_edit {
      change = example
        .replace(`[4,6]`, `[4,6],"address":["Ely"],"family_name":"Fox"`)
        .replace(`"guests"`, `"family_name":"Fox","guests"`)
        .replace(`"suffix"`, `"family_name":"Fox","suffix"`)
      var pasted = change
      for text in ["York", "Ed", "Flo", "Al", "Hull", "Dr.", "Di", "Fox", "Jr.", "Ely"] {
        pasted = pasted.replace("\"{text}\"", "\"{text}\u{fe0f}\"")
      }

      expect plain.send(change).status() == 201 and marked.send(pasted).status() == 201
      expect marked.get("list").body == plain.get("list").body
    }
  })
}

test "no kind of edit reaches another couple's wedding, though it has the same ids" {
  with_server(() => {
    (ann, cy) = (add_wedding("ann"), add_wedding("cy"))
    for clients in [ann, cy] {
      _ = clients.readdress(clients.invite_and_ink("Di Lee", "Bath"), "Ely")
      expect clients.start(clients.queue().items[0]).status() == 201
    }

    for at, change in each_kind_of_edit {
      expect place_in_list(decoded<Edit>(change)) == at
      before = rows_of_first_wedding()
      refusal = cy.couple.post("{ann.path}/edits", change)
      expect refusal.status() == 404
      expect refusal.body == cy.couple.post("/weddings/99/edits", change).body
      expect calligrapher().post("{ann.path}/edits", change).status() == 403
      expect anonymous().post("{ann.path}/edits", change).status() == 401
      expect cy.send(change).status() == 201
      expect rows_of_first_wedding() == before

      expect ann.send(change).status() == 201
      expect rows_of_first_wedding() != before
    }
  })
}

// Sends a request while its token is replaced, and then again with the next token.
fn Clients.expect_token_ends(edit self, method: Str, part: Str, body: Str) {
  path = @path + part
  expect @race_new_token(couple => couple.call(method, path, body)).status() == 401
  @couple = with_token("ann", calligrapher().post("{@path}/token", "").text_at("token"))
  expect @couple.call(method, path, body).status() == if method == "GET" { 200 } else { 201 }
}

test "a token that's replaced during a request can't read anything, or make any kind of edit" {
  with_server(() => {
    var ann = add_wedding()
    _ = ann.invite_and_ink("Di Lee", "Bath")
    for part in ["", "/list", "/edits", "/envelopes", "/redos"] {
      ann.expect_token_ends("GET", part, `{}`)
    }

    for change in each_kind_of_edit { ann.expect_token_ends("POST", "/edits", change) }
  })
}

test "edits that are waiting their turn end with their token" {
  with_server(() => {
    ann = add_wedding()
    replacer = each(0, 4, 8)
    counts = tasks.map_index(24, i => if i == replacer {
      expect calligrapher().post("{ann.path}/token", "").status() == 201
      test_db.rows("select id from past_edit").size
    } else {
      if ann.send(each_kind_of_edit[0]).status() == 201 { 1 } else { 0 }
    })

    // Each one that was made had been saved by the time that she had the new token.
    saved = test_db.rows("select id from past_edit").size
    expect counts[replacer] == saved and counts.sum() == 2 * saved
  })
}

test "a couple can't tell what another has edited, or what that has cost them" {
  set_time_limit(5m)
  two_worlds.run(with_server, worlds => {
    (ann, cy) = (add_wedding("ann"), add_wedding("cy"))
    for clients in [ann, cy] { _ = clients.invite_and_ink("Di Lee", "Bath") }
    _ = worlds.secretly(owner: ann.couple, outsiders: [cy.couple, anonymous()], () => {
      _ = ann.invite(["Ed Fox"], "York")
      _ = ann.readdress(HouseholdId(1), "Hull")
      ann.start(ann.queue().items[0])
    })

    // Their ids are counted apart, and one that only Ann has is no different from any other.
    _ = cy.send(`{"type":"remove_guest","guest_id":4}`)
    _ = cy.invite(["Flo Orr"], "Rye")
  })
}

fn set_up_couple(name: Str) -> Customer {
  clients = add_wedding(name)
  id = clients.invite_and_ink("{name} Lee", "{name} Street")
  _ = clients.readdress(id, "{name} Road")
  _ = clients.start(clients.queue().items[0])
  _ = clients.readdress(id, "{name} Lane")

  (home, guests) = clients.invite(["{name} Fox", "Al Fox", "Bo Fox"], "{name} Hill")
  divided = clients.make(:divide_household(edits.DivideHousehold {
    household_id: home,
    guest_ids: [guests[0]],
  }))

  other = HouseholdId(divided.int_at("household_id"))
  _ = clients.make(:move_guest(edits.MoveGuest { guest_id: guests[1], into_household_id: other }))
  _ = clients.join(other, home)
  _ = clients.pair(guests[0], guests[1], :shared)
  _ = clients.unpair(guests[0])
  _ = clients.pair(guests[1], guests[2], :separate)
  _ = clients.make(:set_family_name(edits.SetFamilyName {
    household_id: home,
    family_name: phrase_of("{name} Fox"),
  }))

  ruined = clients.start(clients.queue().items[1]).int_at("lettering_id")
  clients.finish(ruined)
  clients.ruin(ruined)

  _ = clients.get("edits?after={clients.get("edits?limit=1").text_at("next")}")
  Customer {
    people: [clients.couple],
    staff: [calligrapher()],
    staff_only: [
      "GET POST /weddings", "/weddings/:wedding_id/token", "/weddings/:wedding_id/queue",
      "/weddings/:wedding_id/letterings/*",
    ],
    never_changes: [
      ([clients.couple], "select * from charge"),
      (
        [clients.couple],
        "select wedding_id, id, wording, is_finished, is_ruined from lettering order by 1, 2",
      ),
    ],
  }
}

// This finds each route by itself, including any that's added later. It also makes up an edit of
// each kind, and notes that it can't where two ids have to agree: a move, a join or a divide. It
// copies those from the set-up instead, and the scene above sends every kind.
test "each route keeps couples apart" {
  set_time_limit(5m)
  access_test.run(with_server, set_up_couple, read_rows: test_db.rows)
}

test "no request panics or breaks one of the database's rules" (seed: request_search.Seed) {
  set_time_limit(5m)
  request_search.run(with_server, seed, set_up_couple, requests: 250)
}

test "the database itself refuses to lose a guest or to change ink" {
  with_server(() => {
    ann = add_wedding()
    _ = ann.invite_and_ink("Di Lee", "Bath")
    bad: sql.Statement = match each(0..4) {
      0 => "delete from envelope"
      1 => "update envelope set guest_ids = guest_ids || guest_ids"
      2 => "delete from guest"
      else => "update lettering set wording = array['Someone else']"
    }

    with db.Pool = db.new_pool(), db.Db = test_db.of_scene() {
      expect db.transaction(tx => tx.execute(bad)) fails error.Error { status: 500, .. }
    }
  })
}

test "the database itself keeps a finished lettering finished, with its charge" {
  with_server(() => {
    ann = add_wedding()
    _ = ann.invite_and_ink("Cy Fox", "York")
    _ = ann.readdress(ann.invite_and_ink("Di Lee", "Bath"), "Hull")
    ann.ink_next()
    bad: sql.Statement = match each(0..3) {
      0 => "delete from lettering where id = 1"
      1 => "update lettering set is_finished = false"
      else => "delete from charge"
    }

    with db.Pool = db.new_pool(), db.Db = test_db.of_scene() {
      expect db.transaction(tx => tx.execute(bad)) fails error.Error { status: 500, .. }
    }
  })
}

test "the database itself keeps a ruined lettering ruined" {
  with_server(() => {
    di_and_cy().ruin(1)
    bad: sql.Statement = "update lettering set is_ruined = false"
    with db.Pool = db.new_pool(), db.Db = test_db.of_scene() {
      expect db.transaction(tx => tx.execute(bad)) fails error.Error { status: 500, .. }
    }
  })
}

test "the database itself refuses to have a guest in two pairs, or twice in one" {
  with_server(() => {
    _ = john_and_jane().pair(john, jane, :shared)
    bad: sql.Statement = match each(0..2) {
      0 => "insert into pair values (1, 3, 2, 'shared')"
      else => "update pair set second_guest_id = first_guest_id"
    }

    with db.Pool = db.new_pool(), db.Db = test_db.of_scene() {
      expect db.transaction(tx => tx.execute(bad)) fails error.Error { status: 500, .. }
    }
  })
}
