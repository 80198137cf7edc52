// Runs the real server beside a database, on a simulated network and clock. A file of scenes begins
// with `with main`.
import keys { FakeKeys }
import sql
import server/db { Schema }
import server/scenarios
import server/test_db

pub const calligrapher_token: Str = "the calligrapher's token for tests"

with scenarios

// The test database accepts any client, so its password is empty.
with Keys, KeyChecks =
  FakeKeys.with_keys([("DATABASE_URL", "".bytes), ("CALLIGRAPHER_TOKEN", calligrapher_token.bytes)])

pub fn with_server(scene: fn()) { test_db.run(main, database.Migrations.steps, scene) }

// The database has had only the first `migration_count` migrations, and then the `inserts`.
pub fn with_old_database(migration_count: Int, inserts: [Sql], scene: fn()) {
  test_db.run(main, database.Migrations.steps[..migration_count], inserts: inserts, scene)
}
