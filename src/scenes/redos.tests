// What a couple is charged for, and what they see of it.
import tasks
import server/scenarios { becomes_true, kill, start }
import ../bill { Bill }
import ../edits
import ../ids { HouseholdId }
import ../main { with_server }
import ../samples { address_of, named }
import ./clients { add_wedding, calligrapher, conflict, start_request }
import ./openings { di_and_cy, dis, lees_and_fox }

with main

test "the couple sees a redo with its edit, and it's theirs to cancel until it's started" {
  with_server(() => {
    ann = add_wedding()
    _ = ann.invite(["Ed Fox"], "York")
    lee = ann.invite_and_ink("Di Lee", "Bath")
    _ = ann.readdress(lee, "Hull")
    expect ann.queue().items.map(view => view.status) == [:to_redo, :to_letter]
    expect ann.bill() is Bill { charged_cents: 0, pending_cents: 450, .. }
    [pending] = ann.bill().items else panic("there's one redo")
    expect pending.status == :pending and pending.household_id == lee
    expect pending.old_wording == ["Di Lee", "Bath"] and pending.new_wording == ["Di Lee", "Hull"]
    expect pending.caused_by.summary
      == "Changed the address of the household of Di Lee from Bath to Hull"

    _ = ann.readdress(lee, "Bath")
    expect ann.bill() == Bill { items: [], fee_cents: 450, charged_cents: 0, pending_cents: 0 }

    edit_id = ann.readdress(lee, "Ely").int_at("edit_id")
    id = ann.start(ann.queue().items[0]).int_at("lettering_id")
    _ = ann.readdress(lee, "Bath")
    expect ann.bill().items[0].status == :started
    ann.finish(id)
    expect ann.bill() is Bill { charged_cents: 450, pending_cents: 0, .. }
    [charged] = ann.bill().items else panic("there's one redo")
    expect charged.status == :finished and Int(charged.caused_by.id) == edit_id
    expect charged.old_wording == ["Di Lee", "Bath"] and charged.new_wording == ["Di Lee", "Ely"]
  })
}

test "a wedding with no fee has its redos listed all the same" {
  with_server(() => {
    ann = di_and_cy(fee_cents: 0)
    _ = ann.readdress(dis, "9 Ash Way/Hull")
    expect ann.statuses() == [:to_redo, :finished]
    expect ann.bill().items.map(item => item.status) == [:pending]
    expect ann.causes() == [3] and ann.totals() == (0, 0)

    ann.ink_next()
    expect ann.bill().items.map(item => item.status) == [:finished]
    expect ann.causes() == [3] and ann.totals() == (0, 0)
  })
}

test "a redo's cause is followed through a join, a correction, a kill and a divide" {
  with_server(() => {
    ann = add_wedding()
    (lee, fox) = (ann.invite_and_ink("Di Lee", "Bath"), ann.invite_and_ink("Cy Fox", "York"))
    guest_id = ann.envelopes()[1].guest_ids[0]
    _ = ann.join(fox, lee)
    _ = ann.make(:correct_name(edits.CorrectName { guest_id, name: named("Cyd Fox") }))

    kill()
    start([])
    _ = ann.make(:divide_household(edits.DivideHousehold {
      household_id: lee,
      guest_ids: [guest_id],
      address: address_of("York"),
    }))

    expect ann.bill().items.map(item => item.caused_by.summary) == ["Changed Cy Fox to Cyd Fox"]
  })
}

test "a reversed edit costs nothing, though a duplicate household had the ink in between" {
  with_server(() => {
    (ann, lee, fox) = lees_and_fox()
    _ = ann.join(fox, lee)
    ann.ink_next()
    (twin, guests) = ann.invite(["Dr. Ann Lee", "Mr. Bo Lee", "Ms. Cy Fox"], "1 Elm St/Bath")
    bill = ann.bill()
    expect bill is Bill { charged_cents: 450, pending_cents: 0, .. }

    match each(0..3) {
      0 => for address in ["9 Ash Way/Hull", "1 Elm St/Bath"] { _ = ann.readdress(lee, address) }
      1 => for name in ["Mr. Bob Lee", "Mr. Bo Lee"] { _ = ann.rename(3, name) }
      else => {
        divided = ann.make(:divide_household(edits.DivideHousehold {
          household_id: twin,
          guest_ids: [guests[2]],
          address: address_of("2 Oak Rd/York"),
        }))

        _ = ann.join(HouseholdId(divided.int_at("household_id")), twin)
      }
    }

    expect ann.envelopes().map(view => view.status) == [:finished, :to_letter]
    expect ann.bill() == bill
    ann.ink_next()
    expect ann.envelopes().map(view => view.status) == [:finished, :finished]
    expect ann.bill() == bill
  })
}

// ## Races and retries

test "when a start races the reversal, the couple is charged only if the start won" {
  with_server(() => {
    ann = add_wedding()
    lee = ann.invite_and_ink("Di Lee", "Bath")
    _ = ann.readdress(lee, "Hull")
    (view, editor) = (ann.queue().items[0], each(0..3))
    replies = tasks.map_index(3, i => if i == editor {
      ann.readdress(lee, "Bath")
    } else {
      ann.start(view)
    })

    started = replies.count(reply => reply.contains("lettering_id"))
    expect started <= 1 and ann.bill().charged_cents == started * 450
    expect ann.bill().pending_cents == 0 and ann.envelopes()[0].status == :finished
  })
}

test "a redo is charged once, whatever fails while she starts it" {
  set_time_limit(5m)
  with_server(() => {
    ann = add_wedding()
    _ = ann.readdress(ann.invite_and_ink("Di Lee", "Bath"), "Hull")
    view = ann.queue().items[0]
    _ = simulate(() => ann.start(view))
    expect becomes_true(2m, () => ann.get("redos").end is :status(200))
    _ = ann.start(view)
    expect ann.bill() is Bill { charged_cents: 450, pending_cents: 0, .. }
    expect ann.envelopes()[0].status == :started and ann.queue().set_aside.size == 1
  })
}

test "a redo's start that's sent again is charged once, with or without its key" {
  with_server(() => {
    ann = di_and_cy()
    _ = ann.readdress(dis, "9 Ash Way/Hull")
    (view, with_key) = (ann.queue().items[0], calligrapher().with_header("idempotency-key", "k"))
    for _ in 0..2 {
      started = with_key.post("{ann.path}/letterings", start_request(view))
      expect started.status() == 201 and started.int_at("lettering_id") == 3
    }

    expect conflict(ann.start(view)) == "already_lettered"
    expect ann.totals() == (450, 0)
  })
}

// ## Withdrawals

test "withdrawing a start takes back its charge, and puts the redo back in the queue" {
  with_server(() => {
    ann = add_wedding()
    _ = ann.readdress(ann.invite_and_ink("Di Lee", "Bath"), "Hull")
    (queue, bill) = (ann.queue(), ann.bill())
    path = "{ann.path}/letterings/{ann.start(queue.items[0]).int_at("lettering_id")}"
    expect ann.couple.delete(path).status() == 403
    expect calligrapher().delete(path).status() == 204
    expect ann.queue() == queue and ann.bill() == bill

    // Sending it again mustn't take back her second try.
    _ = ann.start(queue.items[0])
    expect calligrapher().delete(path).status() == 404
    expect ann.bill().charged_cents == 450
  })
}

test "a start that has been redone can be withdrawn only after its redo, and no id is used again" {
  with_server(() => {
    ann = di_and_cy()
    (eds, _) = ann.invite(["Mr. Ed Roe"], "4 Yew Ln/Ely")
    _ = ann.start(ann.queue().items[0])
    _ = ann.readdress(eds, "9 Ash Way/Hull")
    _ = ann.start(ann.queue().items[0])
    expect ann.totals() == (450, 0)
    expect conflict(calligrapher().delete("{ann.path}/letterings/3")) == "already_redone"

    ann.withdraw(4)
    expect ann.statuses() == [:finished, :finished, :to_redo] and ann.totals() == (0, 450)
    ann.withdraw(3)
    expect ann.statuses() == [:finished, :finished, :to_letter]
    expect ann.has_no_redos() and ann.set_aside().is_empty()
    expect ann.start(ann.queue().items[0]).int_at("lettering_id") == 5
  })
}

test "a finished lettering can't be withdrawn while it's spare, and is there when it's wanted again" {
  with_server(() => {
    (ann, _, fox) = lees_and_fox()
    _ = ann.make(:remove_household(edits.RemoveHousehold { household_id: fox }))
    expect calligrapher().delete("{ann.path}/letterings/2").text_at("code") == "already_finished"
    _ = ann.invite(["Ms. Cy Fox"], "2 Oak Rd/York")
    expect ann.envelopes().map(view => view.status) == [:finished, :finished]
    expect ann.bill() == Bill { items: [], fee_cents: 450, charged_cents: 0, pending_cents: 0 }
  })
}
