// The calligrapher works through her queue.
import tasks
import ../ids { EditId, LetteringId }
import ../main { with_server }
import ../progress { EnvelopeView }
import ./clients { add_wedding, conflict }
import ./openings { di_and_cy }

with main

test "an envelope goes from the queue to finished, and is set aside while it's wrong" {
  with_server(() => {
    ann = add_wedding()
    _ = ann.invite(["Ed Fox"], "York")
    (lee, _) = ann.invite(["Di Lee", "Al Lee"], "1 Elm St/Bath")
    expect ann.queue().items[1].wording == ["Al Lee and Di Lee", "1 Elm St", "Bath"]

    id = ann.start(ann.queue().items[1]).int_at("lettering_id")
    expect ann.queue().items.map(view => view.status) == [:started, :to_letter]
    ann.finish(id)
    expect ann.queue().items.size == 1
    expect ann.envelopes().map(view => view.status) == [:to_letter, :finished]

    _ = ann.readdress(lee, "Hull")
    expect ann.queue().set_aside.map(spare => Int(spare.lettering_id)) == [id]
    _ = ann.readdress(lee, "1 Elm St/Bath")
    expect ann.queue().set_aside.is_empty() and ann.envelopes()[1].status == :finished
  })
}

test "a name that doesn't fit waits until the calligrapher accepts it" {
  with_server(() => {
    ann = add_wedding()
    _ = ann.invite(["Di van der Berg"], "Bath")
    _ = ann.send(`{"type":"set_format","style":"formal","line_width":14}`)
    view = ann.queue().items[0]
    expect view.is_too_wide and view.wording == ["Di van der Berg", "Bath"]
    expect ann.start(view).text_at("code") == "too_wide"
    expect ann.start(view, accepts_too_wide: true).status() == 201
  })
}

test "an envelope that's put back has a new version, and can only be started at that" {
  with_server(() => {
    ann = di_and_cy()
    (eds, _) = ann.invite(["Mr. Ed Roe"], "4 Yew Ln/Ely")
    seen = ann.queue().items[0]
    expect seen.version == EditId(3)
    for address in ["9 Ash Way/Hull", "4 Yew Ln/Ely"] { _ = ann.readdress(eds, address) }
    current = ann.queue().items[0]
    expect current == EnvelopeView { ..seen, version: EditId(5) }

    expect conflict(ann.start(seen)) == "wording_changed"
    started = ann.start(current)
    expect started.status() == 201 and started.int_at("lettering_id") == 3
  })
}

test "she can finish a lettering that an edit has set aside, and it's used when that's reversed" {
  with_server(() => {
    ann = di_and_cy()
    (eds, _) = ann.invite(["Mr. Ed Roe"], "4 Yew Ln/Ely")
    _ = ann.start(ann.queue().items[0])
    _ = ann.readdress(eds, "9 Ash Way/Hull")
    expect ann.statuses() == [:finished, :finished, :to_redo] and ann.totals() == (0, 450)
    (views, bill, spare) = (ann.envelopes(), ann.bill(), ann.queue().set_aside[0])
    expect ann.set_aside() == [3] and not spare.is_finished

    ann.finish(3)
    expect ann.envelopes() == views and ann.bill() == bill
    expect ann.queue().set_aside == [progress.SpareView { ..spare, is_finished: true }]

    _ = ann.readdress(eds, "4 Yew Ln/Ely")
    expect ann.envelopes()[2]
      is EnvelopeView { status: :finished, lettering_id: some(LetteringId(3)), .. }
    expect ann.has_no_redos() and ann.set_aside().is_empty()
  })
}

test "when two starts race an edit, at most one is inked, and it doesn't pass for the new wording" {
  with_server(() => {
    ann = add_wedding()
    (lee, _) = ann.invite(["Di Lee"], "Bath")
    (view, editor) = (ann.queue().items[0], each(0..3))
    replies = tasks.map_index(3, i => if i == editor {
      ann.readdress(lee, "York")
    } else {
      ann.start(view)
    })

    started = replies.count(reply => reply.contains("lettering_id"))
    expect started <= 1 and replies.count(reply => reply.status() == 409) == 2 - started
    expect ann.queue().set_aside.size == started and ann.envelopes()[0].lettering_id is none
  })
}
