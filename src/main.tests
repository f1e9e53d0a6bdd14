// Runs the real server beside a database, on a simulated network and clock. The tests that do so
// are in scenes/, with a file for each subject. They share the helpers in scenes/newsroom.tests,
// and the setups in scenes/setups.tests.
import sql
import server/db { Schema }
import server/test_db

pub const admin_token: Str = "the-admin-token-for-tests"

// The database has its tables, and no rows but the admin's account.
pub fn with_server(scene: fn()) { with_server_on(database.Migrations.steps, [], scene) }

// The database has had these migrations, and then these inserts.
pub fn with_server_on(migrations: [db.Step], inserts: [Sql], scene: fn()) {
  test_db.run(main, migrations, settings: ["ADMIN_TOKEN={admin_token}"], inserts: inserts, scene)
}
