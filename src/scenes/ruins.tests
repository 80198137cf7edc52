// Letterings that are smudged, torn or lost.
import tasks
import server/scenarios { kill, start }
import server/test_db
import ../ids { GuestId, LetteringId }
import ../main { with_server }
import ../progress { EnvelopeView, Queue }
import ./clients { Clients, calligrapher, conflict, rows_of_first_wedding }
import ./openings { cys, di_and_cy, dis, lees_and_fox }

with main

test "a ruined envelope is back in the queue, and is lettered again free" {
  with_server(() => {
    ann = di_and_cy()
    before = ann.envelopes()
    ann.ruin(1)
    waiting = EnvelopeView { ..before[0], status: :to_letter, lettering_id: none }
    expect ann.envelopes() == [waiting, before[1]]
    expect ann.queue() == Queue { items: [waiting], set_aside: [] }

    ann.ink_next()
    expect ann.envelopes()
      == [EnvelopeView { ..before[0], lettering_id: LetteringId(3) }, before[1]]
    expect ann.has_no_redos()
  })
}

test "an edit neither wastes a ruined lettering nor brings it back" {
  with_server(() => {
    ann = di_and_cy()
    ann.ruin(1)
    for address in ["9 Ash Way/Hull", "1 Elm St/Bath"] {
      _ = ann.readdress(dis, address)
      expect ann.statuses() == [:to_letter, :finished] and ann.has_no_redos()
    }
  })
}

test "the lettering that replaces a ruined one can be wasted like any other" {
  with_server(() => {
    ann = di_and_cy()
    ann.ruin(1)
    ann.ink_next()
    moved = ann.readdress(dis, "9 Ash Way/Hull").int_at("edit_id")
    expect ann.bill().pending_cents == 450 and ann.causes() == [moved] and ann.set_aside() == [3]

    _ = ann.readdress(dis, "1 Elm St/Bath")
    expect ann.envelopes()[0]
      is EnvelopeView { status: :finished, lettering_id: some(LetteringId(3)), .. }
    expect ann.has_no_redos()
  })
}

test "ruining a lettering that's set aside cancels its pending redo" {
  with_server(() => {
    ann = di_and_cy()
    _ = ann.readdress(dis, "9 Ash Way/Hull")
    expect ann.bill().pending_cents == 450 and ann.set_aside() == [1]
    ann.ruin(1)
    expect ann.statuses() == [:to_letter, :finished]
    expect ann.has_no_redos() and ann.set_aside().is_empty()
    _ = ann.readdress(dis, "1 Elm St/Bath")
    expect ann.statuses() == [:to_letter, :finished]
  })
}

test "a duplicate household keeps its own lettering when the other's is ruined" {
  with_server(() => {
    ann = di_and_cy()
    _ = ann.invite_and_ink("Dr. Di Lee", "1 Elm St/Bath")
    ann.ruin(1)
    expect ann.statuses() == [:to_letter, :finished, :finished]
    expect ann.envelopes()[2].lettering_id == LetteringId(3)
  })
}

test "only the calligrapher ruins a lettering, and only one that's finished" {
  with_server(() => {
    ann = di_and_cy()
    _ = ann.invite(["Mr. Ed Roe"], "4 Yew Ln/Hull")
    _ = ann.start(ann.queue().items[0])
    expect conflict(ann.try_ruin(3)) == "not_finished"
    unknown = ann.try_ruin(99)
    expect unknown.status() == 404 and unknown.text_at("code") == "no_such_lettering"
    expect ann.couple.post("{ann.path}/letterings/1/ruin", "").status() == 403
    expect ann.statuses() == [:finished, :finished, :started]
  })
}

test "a ruin outlasts a kill, isn't an edit, and can't be repeated or undone" {
  with_server(() => {
    ann = di_and_cy()
    (list, history) = (ann.get("list").body, ann.get("edits").body)
    ann.ruin(1)
    rows = rows_of_first_wedding()

    kill()
    start([])
    ann.ruin(1)
    ann.finish(1)
    expect conflict(calligrapher().delete("{ann.path}/letterings/1")) == "already_finished"
    expect rows_of_first_wedding() == rows
    expect ann.statuses() == [:to_letter, :finished] and ann.set_aside().is_empty()
    expect ann.get("list").body == list and ann.get("edits").body == history
    expect ann.get("edits").int_at("items.size") == 2
  })
}

test "a redo stays charged once when it's ruined, and so does the lettering that it was for" {
  with_server(() => {
    ann = di_and_cy()
    _ = ann.readdress(dis, "9 Ash Way/Hull")
    ann.ink_next()
    bill = ann.bill()
    for id in each([1, 3], [3, 1]) { ann.ruin(id) }
    expect ann.statuses() == [:to_letter, :finished] and ann.bill() == bill
    ann.ink_next()
    expect ann.bill() == bill and bill.charged_cents == 450
  })
}

test "a ruined envelope is free though its guests have an unpaid spare, even after a false start" {
  with_server(() => {
    (ann, lee, fox) = lees_and_fox()
    _ = ann.join(fox, lee)
    ann.ink_next()
    bill = ann.bill()
    ann.ruin(3)
    expect ann.statuses() == [:to_letter] and ann.bill() == bill

    _ = ann.start(ann.queue().items[0])
    expect calligrapher().delete("{ann.path}/letterings/4").status() == 204
    expect ann.statuses() == [:to_letter] and ann.bill() == bill
    ann.ink_next()
    expect ann.statuses() == [:finished] and ann.bill() == bill

    // Cy's spare is still chargeable, as it would be if nothing had been ruined.
    _ = ann.divide(lee, [GuestId(3), GuestId(5)])
    expect ann.bill().pending_cents == 900
  })
}

test "a spare that replaced a ruined envelope is wasted by a new edit, and not by going back" {
  with_server(() => {
    ann = di_and_cy()
    _ = ann.readdress(dis, "9 Ash Way/Hull")
    ann.ink_next()
    _ = ann.readdress(dis, "1 Elm St/Bath")
    ann.ruin(1)

    steps: List<(Str, progress.Status)> = [
      ("Rye", :to_letter),
      ("9 Ash Way/Hull", :finished),
      ("Ely", :to_redo),
      ("Rye", :to_letter),
    ]
    for (address, status) in steps {
      _ = ann.readdress(dis, address)
      expect ann.statuses() == [status, :finished]
    }
  })
}

test "when a ruin that's sent twice races an edit, the couple has nothing pending" {
  with_server(() => {
    (ann, lee, fox) = lees_and_fox()
    _ = ann.join(fox, lee)
    ann.ink_next()
    (bill, editor) = (ann.bill(), each(0..3))
    _ = tasks.map_index(3, i => if i == editor {
      _ = ann.readdress(lee, "Hull")
    } else {
      ann.ruin(3)
    })

    expect ann.statuses() == [:to_letter] and ann.bill() == bill and ann.set_aside() == [1, 2]
  })
}

test "when a ruin races the start of its redo, the couple is charged only if the start won" {
  with_server(() => {
    ann = di_and_cy()
    _ = ann.readdress(dis, "9 Ash Way/Hull")
    (view, starter) = (ann.queue().items[0], each(0..2))
    _ = tasks.map_index(2, i => if i == starter {
      expect ann.start(view).status() == 201
    } else {
      ann.ruin(1)
    })

    // Whichever came second was the last to write the waiver.
    has_ruin_won = not test_db.rows(`
      select id from lettering, waiver where id = 3 and lettering.xmin = waiver.xmin
      `)
      .is_empty()
    expect ann.bill().charged_cents == if has_ruin_won { 0 } else { 450 }
    expect ann.bill().pending_cents == 0 and ann.statuses() == [:started, :finished]
  })
}

// ## A start that's withdrawn after a ruin

// Cy has joined Di, which is finished as lettering 3. Its redo for Hull is started as 4.
fn joined_and_moved() -> Clients {
  ann = di_and_cy()
  _ = ann.join(cys, dis)
  ann.ink_next()
  _ = ann.readdress(dis, "9 Ash Way/Hull")
  expect ann.start(ann.queue().items[0]).int_at("lettering_id") == 4
  ann
}

test "a ruined envelope is free once its redo is withdrawn, until it's inked again" {
  with_server(() => {
    ann = joined_and_moved()
    ann.ruin(3)
    ann.withdraw(4)
    expect ann.statuses() == [:to_letter] and ann.totals() == (450, 0)
    _ = ann.readdress(dis, "1 Elm St/Bath")
    expect ann.statuses() == [:to_letter] and ann.totals() == (450, 0)
    ann.ink_next()
    expect ann.totals() == (450, 0)
    moved = ann.readdress(dis, "4 Yew Ln/Ely").int_at("edit_id")
    expect ann.totals() == (450, 450) and ann.causes().last() == moved
  })
}

test "a redo stays charged through a ruin, and is free if it's withdrawn after another edit" {
  with_server(() => {
    ann = joined_and_moved()
    ann.ruin(3)
    expect ann.statuses() == [:started] and ann.totals() == (900, 0)
    _ = ann.readdress(dis, "4 Yew Ln/Ely")
    ann.withdraw(4)
    expect ann.statuses() == [:to_letter] and ann.totals() == (450, 0)
  })
}

test "a spare from a change of mind doesn't get a ruin charged when its redo is withdrawn" {
  with_server(() => {
    ann = di_and_cy()
    _ = ann.readdress(dis, "9 Ash Way/Hull")
    ann.ink_next()
    for address in ["1 Elm St/Bath", "4 Yew Ln/Ely"] { _ = ann.readdress(dis, address) }
    _ = ann.start(ann.queue().items[0])
    ann.ruin(1)
    ann.withdraw(4)
    expect ann.statuses() == [:to_letter, :finished] and ann.totals() == (450, 0)
    _ = ann.readdress(dis, "1 Elm St/Bath")
    expect ann.statuses() == [:to_letter, :finished] and ann.totals() == (450, 0)
  })
}

test "a join whose redo is withdrawn is still a redo, if only one of its letterings is ruined" {
  with_server(() => {
    ann = di_and_cy()
    joined = ann.join(cys, dis).int_at("edit_id")
    _ = ann.start(ann.queue().items[0])
    ann.ruin(1)
    ann.withdraw(3)
    expect ann.statuses() == [:to_redo] and ann.totals() == (0, 450)
    expect ann.causes() == [joined] and ann.set_aside() == [2]
  })
}

test "when a ruin, a withdrawal and an edit race, the couple has nothing pending" {
  with_server(() => {
    (ann, first) = (joined_and_moved(), each(0..3))
    _ = tasks.map_index(3, i => match (first + i) % 3 {
      0 => ann.ruin(3)
      1 => ann.withdraw(4)
      else => { _ = ann.readdress(dis, "4 Yew Ln/Ely") }
    })

    expect ann.statuses() == [:to_letter] and ann.totals() == (450, 0)
  })
}
