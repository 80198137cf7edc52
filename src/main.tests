// These tests run the real server beside an empty database, on a simulated network and clock.
import keys { FakeKeys }
import server/db { Schema }
import server/scenarios { TestClient, anonymous, as_user }
import server/test_db

with scenarios

const calligrapher_token: Str = "the calligrapher's token for tests"

// The test database accepts any client, so its password is empty.
with Keys, KeyChecks =
  FakeKeys.with_keys([("DATABASE_URL", "".bytes), ("CALLIGRAPHER_TOKEN", calligrapher_token.bytes)])

fn with_server(scene: fn()) { test_db.run(main, database.Migrations.steps, scene) }

fn with_token(name: Str, token: Str) -> TestClient {
  as_user(name).with_header("authorization", "Bearer {token}")
}

fn calligrapher() -> TestClient { with_token("calligrapher", calligrapher_token) }

test "only the calligrapher takes on a wedding" {
  with_server(() => {
    wedding = `{"name":"Ann and Bo","redo_fee_cents":450}`
    expect calligrapher().post("/weddings", wedding).status() == 201
    expect anonymous().post("/weddings", wedding).status() == 401
    expect with_token("stranger", "a guess").post("/weddings", wedding).status() == 401
    expect calligrapher().post("/weddings", wedding.replace("450", "-1")).status() == 400
  })
}
