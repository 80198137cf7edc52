// The calligrapher works through her queue. She and the couple can both see how each envelope
// stands.
import error
import json { Json }
import server/db { Tx }
import server/http { Created }
import server/verbs { Verbs }
import ./access { Calligrapher, Identity, Party }
import ./bill
import ./desk { Refusal }
import ./ids { EditId, HouseholdId, LetteringId }
import ./progress { EnvelopeView, Queue }
import ./storage

pub fn add_routes(edit router: http.Router<Identity>) {
  router.query("GET /weddings/:wedding_id/envelopes", list_envelopes)
  router.query("GET /weddings/:wedding_id/queue", show_queue)
  router.query("GET /weddings/:wedding_id/redos", bill.show)
  router.change("POST /weddings/:wedding_id/letterings", start)
  router.change("POST /weddings/:wedding_id/letterings/:id/finish", finish)
  router.change("POST /weddings/:wedding_id/letterings/:id/ruin", ruin)
  router.change("DELETE /weddings/:wedding_id/letterings/:id", withdraw)
}

data Envelopes is Json { items: List<EnvelopeView> }

fn list_envelopes(party: Party, edit tx: Tx) -> Envelopes {
  claim if succeeds {
    any storage.load(_, _) returned loaded {
      progress.shows_envelopes(result.items, loaded.desk, loaded.list.format.line_width)
    }
  }

  job = storage.load(edit tx, party)
  Envelopes { items: progress.envelopes(job.desk, job.list.format.line_width) }
}

fn show_queue(calligrapher: Calligrapher, edit tx: Tx) -> Queue {
  claim if succeeds {
    any storage.load(_, _) returned loaded {
      result.shows_work(loaded.desk, loaded.list.format.line_width)
        and result.shows_spares(loaded.desk)
    }
  }

  job = storage.load(edit tx, calligrapher.party)
  progress.queue(job.desk, job.list.format.line_width)
}

data Start is Json { household_id: HouseholdId, version: EditId, accepts_too_wide: Bool = false }
data Started is Json { lettering_id: LetteringId }

fn start(calligrapher: Calligrapher, edit tx: Tx, sent: Start) -> Created<Started> {
  Created(storage.change(edit tx, calligrapher.party, (_, job) => {
    width_limit = if sent.accepts_too_wide { none } else { some(job.list.format.line_width) }
    lettering_id = job.desk.start(
      job.list, sent.household_id, sent.version, width_limit,
    ) catch refusal {
      fail refused(refusal)
    }

    Started { lettering_id }
  }))
}

fn finish(calligrapher: Calligrapher, edit tx: Tx, id: Int) {
  storage.change(edit tx, calligrapher.party, (_, job) => {
    job.desk.finish(LetteringId(id)) catch refusal { fail refused(refusal) }
  })
}

fn ruin(calligrapher: Calligrapher, edit tx: Tx, id: Int) {
  storage.change(edit tx, calligrapher.party, (_, job) => {
    job.desk.ruin(LetteringId(id)) catch refusal { fail refused(refusal) }
  })
}

fn withdraw(calligrapher: Calligrapher, edit tx: Tx, id: Int) {
  storage.change(edit tx, calligrapher.party, (_, job) => {
    job.desk.withdraw(LetteringId(id)) catch refusal { fail refused(refusal) }
  })
}

table refused(refusal: Refusal) -> error.Error {
  :no_such_envelope  => error.new(404, "That household isn't on the list.", "no_such_household")
  :no_such_lettering => error.new(404, "There's no such lettering.", "no_such_lettering")
  :wording_changed   => error.conflict("The wording has changed since then.", "wording_changed")
  :already_lettered  => error.conflict("That envelope is inked already.", "already_lettered")
  :too_wide          => error.conflict("A name or a word is wider than the line.", "too_wide")
  :already_finished  => error.conflict("That lettering is finished.", "already_finished")
  :already_redone    => error.conflict("Its redo has been started.", "already_redone")
  :not_finished      => error.conflict("That lettering isn't finished.", "not_finished")
}
