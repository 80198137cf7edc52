// Who may call what, and what they can learn from it.
import tasks
import server/scenarios { Reply, TestClient, anonymous, wait }
import server/test_db
import server/two_worlds
import ../edits { Edit }
import ../ids { HouseholdId }
import ../main { with_server }
import ./clients {
  Clients, add_wedding, calligrapher, decoded, rows_of_first_wedding, start_request, with_token,
}
import ./openings { each_kind_of_edit, place_in_list }

with main

test "only the calligrapher takes on a wedding" {
  with_server(() => {
    wedding = `{"name":"Ann and Bo","redo_fee_cents":450}`
    expect calligrapher().post("/weddings", wedding).status() == 201
    expect anonymous().post("/weddings", wedding).status() == 401
    expect with_token("stranger", "a guess").post("/weddings", wedding).status() == 401
    expect calligrapher().post("/weddings", wedding.replace("450", "-1")).status() == 400
  })
}

test "a couple sees only their own wedding, and the calligrapher sees them all" {
  with_server(() => {
    (ann, cy) = (add_wedding("ann"), add_wedding("cy"))
    expect ann.couple.get(ann.path).text_at("name") == "ann"
    expect ann.couple.get(cy.path).status() == 404
    expect ann.couple.get("/weddings").status() == 403
    expect calligrapher().get(cy.path).text_at("name") == "cy"
    expect calligrapher().get("/weddings").int_at("items.size") == 2
    expect calligrapher().get("/weddings/99").status() == 404
  })
}

test "only the calligrapher says what's inked" {
  with_server(() => {
    ann = add_wedding()
    _ = ann.invite(["Di Lee"], "Bath")
    view = ann.queue().items[0]
    expect ann.couple.post("{ann.path}/letterings", start_request(view)).status() == 403
    id = ann.start(view).int_at("lettering_id")
    expect ann.couple.post("{ann.path}/letterings/{id}/finish", "").status() == 403
    expect ann.get("queue").status() == 403
  })
}

// ## Replacing a token

// Has the calligrapher replace the couple's token while `send` is still sending its body.
fn Clients.race_new_token(self, send: fn(TestClient) -> Reply) -> Reply {
  replies = tasks.map_index(2, i => if i == 0 {
    send(@couple.with_slow_body(2s))
  } else {
    wait(500ms)
    calligrapher().post("{@path}/token", "")
  })

  expect replies[1].status() == 201
  replies[0]
}

// Sends a request while its token is replaced, and then again with the next token.
fn Clients.expect_token_ends(edit self, method: Str, part: Str, body: Str) {
  path = @path + part
  expect @race_new_token(couple => couple.call(method, path, body)).status() == 401
  @couple = with_token("ann", calligrapher().post("{@path}/token", "").text_at("token"))
  expect @couple.call(method, path, body).status() == if method == "GET" { 200 } else { 201 }
}

test "only the calligrapher hands out tokens, and a new token ends the last one" {
  with_server(() => {
    ann = add_wedding()
    expect ann.couple.post("{ann.path}/token", "").status() == 403
    expect calligrapher().post("{ann.path}/token", "").status() == 201
    expect ann.couple.get(ann.path).status() == 401
  })
}

test "an edit that's on its way when its token is replaced isn't made" {
  with_server(() => {
    ann = add_wedding()
    change = `{"type":"set_format","style":"first_names","line_width":20}`
    expect ann.race_new_token(couple => couple.post("{ann.path}/edits", change)).status() == 401
    expect calligrapher().get("{ann.path}/edits").int_at("items.size") == 0
  })
}

test "a token that's replaced during a request can't read anything, or make any kind of edit" {
  with_server(() => {
    var ann = add_wedding()
    _ = ann.invite_and_ink("Di Lee", "Bath")
    for part in ["", "/list", "/edits", "/envelopes", "/redos"] {
      ann.expect_token_ends("GET", part, `{}`)
    }

    for change in each_kind_of_edit { ann.expect_token_ends("POST", "/edits", change) }
  })
}

test "edits that are waiting their turn end with their token" {
  with_server(() => {
    ann = add_wedding()
    replacer = each(0, 4, 8)
    counts = tasks.map_index(24, i => if i == replacer {
      expect calligrapher().post("{ann.path}/token", "").status() == 201
      test_db.rows("select id from past_edit").size
    } else {
      if ann.send(each_kind_of_edit[0]).status() == 201 { 1 } else { 0 }
    })

    // Each one that was made had been saved by the time that she had the new token.
    saved = test_db.rows("select id from past_edit").size
    expect counts[replacer] == saved and counts.sum() == 2 * saved
  })
}

// ## Other couples

test "no kind of edit reaches another couple's wedding, though it has the same ids" {
  with_server(() => {
    (ann, cy) = (add_wedding("ann"), add_wedding("cy"))
    for clients in [ann, cy] {
      _ = clients.readdress(clients.invite_and_ink("Di Lee", "Bath"), "Ely")
      expect clients.start(clients.queue().items[0]).status() == 201
    }

    for at, change in each_kind_of_edit {
      expect place_in_list(decoded<Edit>(change)) == at
      before = rows_of_first_wedding()
      refusal = cy.couple.post("{ann.path}/edits", change)
      expect refusal.status() == 404
      expect refusal.body == cy.couple.post("/weddings/99/edits", change).body
      expect calligrapher().post("{ann.path}/edits", change).status() == 403
      expect anonymous().post("{ann.path}/edits", change).status() == 401
      expect cy.send(change).status() == 201
      expect rows_of_first_wedding() == before

      expect ann.send(change).status() == 201
      expect rows_of_first_wedding() != before
    }
  })
}

test "a couple can't tell what another has edited, or what that has cost them" {
  set_time_limit(5m)
  two_worlds.run(with_server, worlds => {
    (ann, cy) = (add_wedding("ann"), add_wedding("cy"))
    for clients in [ann, cy] { _ = clients.invite_and_ink("Di Lee", "Bath") }
    _ = worlds.secretly(owner: ann.couple, outsiders: [cy.couple, anonymous()], () => {
      _ = ann.invite(["Ed Fox"], "York")
      _ = ann.readdress(HouseholdId(1), "Hull")
      ann.start(ann.queue().items[0])
    })

    // Their ids are counted apart, and one that only Ann has is no different from any other.
    _ = cy.send(`{"type":"remove_guest","guest_id":4}`)
    _ = cy.invite(["Flo Orr"], "Rye")
  })
}
