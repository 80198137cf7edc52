// These tests run the real server beside an empty database, on a simulated network and clock.
import json
import keys { FakeKeys }
import server/db { Schema }
import server/scenarios { TestClient, anonymous, as_user }
import server/test_db

with scenarios

const calligrapher_token: Str = "the calligrapher's token for tests"

// The test database accepts any client, so its password is empty.
with Keys, KeyChecks =
  FakeKeys.with_keys([("DATABASE_URL", "".bytes), ("CALLIGRAPHER_TOKEN", calligrapher_token.bytes)])

fn with_server(scene: fn()) { test_db.run(main, database.Migrations.steps, scene) }

fn with_token(name: Str, token: Str) -> TestClient {
  as_user(name).with_header("authorization", "Bearer {token}")
}

fn calligrapher() -> TestClient { with_token("calligrapher", calligrapher_token) }

test "only the calligrapher takes on a wedding" {
  with_server(() => {
    wedding = `{"name":"Ann and Bo","redo_fee_cents":450}`
    expect calligrapher().post("/weddings", wedding).status() == 201
    expect anonymous().post("/weddings", wedding).status() == 401
    expect with_token("stranger", "a guess").post("/weddings", wedding).status() == 401
    expect calligrapher().post("/weddings", wedding.replace("450", "-1")).status() == 400
  })
}

data Clients { couple: TestClient, path: Text }

fn add_wedding(name: Str = "ann") -> Clients {
  body = json.object().put("name", name).put("redo_fee_cents", 450).finish()
  path = "/weddings/{calligrapher().post("/weddings", body).int_at("id")}"
  Clients {
    couple: with_token(name, calligrapher().post("{path}/token", "").text_at("token")),
    path,
  }
}

test "a couple sees only their own wedding, and the calligrapher sees them all" {
  with_server(() => {
    (ann, cy) = (add_wedding("ann"), add_wedding("cy"))
    expect ann.couple.get(ann.path).text_at("name") == "ann"
    expect ann.couple.get(cy.path).status() == 404
    expect ann.couple.get("/weddings").status() == 403
    expect calligrapher().get(cy.path).text_at("name") == "cy"
    expect calligrapher().get("/weddings").int_at("items.size") == 2
    expect calligrapher().get("/weddings/99").status() == 404
  })
}

test "only the calligrapher hands out tokens, and a new token ends the last one" {
  with_server(() => {
    ann = add_wedding()
    expect ann.couple.post("{ann.path}/token", "").status() == 403
    expect calligrapher().post("{ann.path}/token", "").status() == 201
    expect ann.couple.get(ann.path).status() == 401
  })
}
