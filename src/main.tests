// Starts the real server beside a database, on a simulated network and clock. The tests that do so
// are called scenes. They're in scenes/, with a file for each subject.
import sql { Sql }
import server/db { Schema }
import server/test_db

// The smallest minimum keeps the scenes short, and with none it's left unset. For the database of
// an older build, give the migrations that it had, and its rows.
pub fn with_server(
  minimum: Int? = 2,
  migrations: [db.Step] = database.Migrations.steps,
  rows: [Sql] = [],
  scene: fn(),
) {
  settings: List<Text> = if minimum is some(size) { ["MIN_GROUP_SIZE={size}"] } else { [] }
  test_db.run(main, migrations, settings: settings.map(each => each[..]), inserts: rows, scene)
}

// Starts on the rows of a build that had only the first nine migrations, and laxer rules.
pub fn with_old_database(rows: Sql, scene: fn()) {
  with_server(migrations: database.Migrations.steps[..9], rows: [rows], scene)
}
