// A flight school's service that measures how much aircraft time each simulator exercise saves.
// Any number of copies can share the database. NOTES.md lists the rules that must always hold.

import cores
import keys
import settings
import system
import server/config
import server/db { Db, Tx }
import server/http
import server/tables
import ./access { Role }
import ./accounts
import ./database
import ./maneuvers
import ./simulators
import ./students
import ./attempts
import ./progress
import ./report
import ./exercises
import ./savings

// A request reaches the students' names only once its own caller has been let in as an instructor
// or an admin. This covers every route, including those that are added later.
claim before access.students(_) inside http.run_route {
  any access.Instructor.admit(caller, _, _) returned _ { caller.role > Int(Role.builder) }
}

// There's no other way to them. Apart from `students`, these return rows that have no such name.
claim never uses tables.Shared.rows except [
  access.maneuvers,
  access.editable_maneuvers,
  access.simulator_versions,
  access.editable_simulator_versions,
  access.attempts,
  access.nameless_attempts,
  access.students,
]

fn add_routes(edit router: http.Router<access.Token>) {
  accounts.add_routes(edit router)
  maneuvers.add_routes(edit router)
  simulators.add_routes(edit router)
  students.add_routes(edit router)
  attempts.add_routes(edit router)
  progress.add_routes(edit router)

  // These replies aren't paged, and each saving in them has a margin to work out.
  router.with(http.Options { cpu: 2s, memory: 512 << 20 }, reports => {
    report.add_routes(edit reports)
    exercises.add_routes(edit reports)
  })

  router.health("/healthz", () => true)
}

// HOSTS lists the names that the server answers to, and DATABASE_URL names the database.
fn main() {
  system.private_file_modes()  // so that this machine's other users can't read what it saves
  host = settings.host("HOST") else "127.0.0.1"
  port = settings.port("PORT") else 8080
  admin_token = Keys.get("ADMIN_TOKEN") else fail config.invalid("ADMIN_TOKEN", "it isn't set")
  if not keys.has_min_size(admin_token, 16) {
    fail config.invalid("ADMIN_TOKEN", "it's under 16 bytes, so it could be guessed")
  }

  policy = savings.Policy { minimum_group_size: settings.int("MIN_GROUP_SIZE", min: 2) else 5 }
  http_config = http.Config { max_body: 65_536, staff_role: Int(Role.admin) }

  // Check the settings first, since a migration can't be undone.
  http_config.validate(host)

  // Transactions behave as if they ran one at a time, across all copies of the server. So what a
  // handler has checked is still true when it commits.
  var opened = db.open_from_settings(db.all_serializable())
  opened.migrate<database.Migrations>()

  // Up to four cores serve requests. They share what's created above, and the database's
  // connections. Each has its own copy of anything that's created inside this call.
  cores.each(config.core_count(port), _ => {
    with Db = opened, settings.Given = settings.give(policy) {
      http.serve(
        host,
        port,
        http_config,
        request => access.sign_in(request, admin_token),
        http.json_errors,
        add_routes,
      )
    }
  })
}
