// Runs the real server beside an empty database, on a simulated network and clock. The tests that
// do so are in scenes/, with a file for each subject, and their helpers are in fixtures/.
import sql
import server/db { Schema }
import server/test_db

pub fn with_server(scene: fn()) { test_db.run(main, database.Migrations.steps, scene) }

// The database has had only its first steps, and then `inserts`. The server runs the other steps.
pub fn with_upgraded_server(steps_run: Int, inserts: [Sql], scene: fn()) {
  test_db.run(main, database.Migrations.steps[..steps_run], inserts: inserts, scene)
}
