// A couple edits their list, and reads it back.
import json
import tasks
import server/scenarios { kill, start }
import ../edits { Edit }
import ../main { with_server }
import ./clients { add_wedding, calligrapher }

with main

test "the list outlasts a kill" {
  with_server(() => {
    ann = add_wedding()
    ((lee, _), (fox, _)) = (ann.invite(["Di Lee"], "Bath"), ann.invite(["Ed Fox"], "2 Oak Rd/York"))
    _ = ann.join(lee, fox)
    _ = ann.send(`{"type":"set_format","style":"first_names","line_width":20}`)

    kill()
    start([])
    list = ann.get("list")
    expect list.json_at("format") == `{"style":"first_names","line_width":20}`
    expect list.int_at("households.size") == 1
    expect list.json_at("households.0.address") == `["2 Oak Rd","York"]`
    expect list.text_at("households.0.guests.0.name.family_name") == "Lee"
    expect list.text_at("households.0.guests.1.name.family_name") == "Fox"
  })
}

test "a bad edit is refused, and so is one that isn't the couple's" {
  with_server(() => {
    (ann, cy) = (add_wedding("ann"), add_wedding("cy"))
    (_, guests) = ann.invite(["Di Lee"], "Bath")
    before = ann.get("list").body
    removal = `{"type":"remove_guest","guest_id":ID}`.replace("ID", "{Int(guests[0])}")
    expect calligrapher().post("{ann.path}/edits", removal).status() == 403
    expect cy.couple.post("{ann.path}/edits", removal).status() == 404
    expect cy.send(removal).text_at("code") == "no_such_guest"

    for bad in [
      `{"type":"elope"}`,
      `{"type":"set_format","style":"formal","line_width":2}`,
      `{"type":"add_household","address":[],"guests":[{"given_name":"Ed"}]}`,
      `{"type":"add_household","address":["York"],"guests":[]}`,
      `{"type":"add_household","address":["York"],"guests":[{"given_name":" "}]}`,
    ] {
      expect ann.send(bad).status() == 400
    }

    expect ann.get("list").body == before
  })
}

test "when both partners join the same households at once, nobody is lost" {
  with_server(() => {
    ann = add_wedding()
    ids = [ann.invite(["Di Lee"], "Bath").0, ann.invite(["Ed Fox"], "York").0]
    statuses = tasks.map_index(2, i => {
      join = edits.JoinHouseholds { household_id: ids[i], into_household_id: ids[1 - i] }
      ann.send(json.encode(Edit.join_households(join))).status()
    })

    expect statuses.sorted() == [201, 404]
    expect ann.get("list").int_at("households.0.guests.size") == 2
  })
}

// This runs many times, and loses a different reply inside `simulate` each time.
test "a retry doesn't invite a guest twice, even if a reply is lost" {
  with_server(() => {
    ann = add_wedding()
    couple = ann.couple.with_header("idempotency-key", "k")
    change = `{"type":"add_household","address":["York"],"guests":[{"given_name":"Ed"}]}`
    _ = simulate(only: [:lost_reply], () => couple.post("{ann.path}/edits", change))
    expect couple.post("{ann.path}/edits", change).status() == 201
    expect ann.get("list").int_at("households.size") == 1
  })
}

test "the history has each edit that was made, in order" {
  with_server(() => {
    ann = add_wedding()
    (lee, _) = ann.invite(["Di Lee"], "Bath")
    expect ann.send(`{"type":"remove_guest","guest_id":99}`).status() == 404
    expect ann.make(:remove_household(edits.RemoveHousehold { household_id: lee }))
        .int_at("edit_id")
      == 2

    first = ann.get("edits?limit=1")
    expect first.text_at("items.0.summary") == "Added Di Lee at Bath"
    rest = ann.get("edits?after={first.text_at("next")}")
    expect rest.int_at("items.size") == 1 and rest.is_time_near("items.0.made_at", 0s)
    expect rest.text_at("items.0.summary") == "Removed the household of Di Lee"
    expect calligrapher().get("/weddings/99/edits").status() == 404
  })
}
