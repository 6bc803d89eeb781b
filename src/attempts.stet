// The logbook, where instructors record each attempt at a maneuver with its minutes and its grade.
import error
import json { Json }
import sql { Row }
import server/db { Page, Tx }
import server/http { Created }
import server/owned
import server/row
import server/verbs { Verbs }
import ./access { Instructor }
import ./maneuvers { Maneuver }
import ./proficiency { Grade, Minutes }
import ./queries
import ./simulators { SimulatorVersion }
import ./students

pub fn add_routes(edit router: http.Router<access.Token>) {
  router.query("GET /students/:student_id/attempts", list_attempts)
  router.change("POST /students/:student_id/attempts", log_attempt)
  router.change("POST /attempts/:id/void", void_attempt)
}

// A client has to name the device, so that a forgotten version can't pass for aircraft time.
type Device = aircraft | simulator
Device is Json
Device is Row

data NewAttempt is Json {
  maneuver_id: Int,
  device: Device,
  simulator_version_id: Int? = none,
  started_at: Moment,
  minutes: Minutes,
  grade: Grade,
}

data Entry is Row {
  id: Int,
  student_id: Int,
  maneuver_id: Int,
  device: Device,
  simulator_version_id: Int?,
  started_at: Moment,
  minutes: Minutes,
  grade: Grade,
  logged_by: Int,
  voided_by: Int?,
}

Entry is Json { writes_null = true }

data Filter is http.Query { maneuver_id: Int? = none }

fn list_attempts(
  instructor: Instructor,
  edit tx: Tx,
  request: http.Request,
  student_id: Int,
  filter: Filter,
  paging: owned.Wanted<100>,
) -> Page<Entry> {
  queries.check_names(request, ["maneuver_id", "after", "limit"])
  if not students.exists(edit tx, instructor, student_id) { fail error.not_found() }
  var rows = access.attempts(instructor).where("student_id = {student_id}")
  if filter.maneuver_id is some(id) { rows = rows.where("maneuver_id = {id}") }
  tx.page<Entry>(rows, "started_at, id", paging.page())
}

fn log_attempt(
  instructor: Instructor,
  edit tx: Tx,
  student_id: Int,
  new: NewAttempt,
) -> Created<Entry> {
  if not students.exists(edit tx, instructor, student_id) { fail error.not_found() }
  check_attempt(edit tx, new)
  check_time_is_free(edit tx, instructor, student_id, new)

  Created(row.required(tx.execute_one<Entry>("""
    insert into {access.attempts(instructor)}
      (student_id, maneuver_id, device, simulator_version_id, started_at, minutes, grade, logged_by)
    values ({student_id}, {new.maneuver_id}, {new.device}, {new.simulator_version_id},
      {new.started_at}, {new.minutes}, {new.grade}, {instructor.account_id})
    returning *
    """)))
}

// This can't be a constraint, since an older database may hold attempts that overlap. It's still
// true at the commit because transactions are serializable.
fn check_time_is_free(edit tx: Tx, instructor: Instructor, student_id: Int, new: NewAttempt) {
  // No attempt that started by then can still be going, so the index needn't be read further back.
  long_before = new.started_at - 1m * proficiency.max_minutes
  in_the_way = tx.one<Entry>("""
    select * from {access.attempts(instructor)}
    where student_id = {student_id} and maneuver_id = {new.maneuver_id} and voided_by is null
      and started_at > {long_before} and started_at < {new.started_at + 1m * new.minutes}
      and started_at + minutes * interval '1 minute' > {new.started_at}
    order by started_at <> {new.started_at}, started_at limit 1
    """)
    else return

  if in_the_way.started_at == new.started_at {
    fail error.conflict(
      "The student already has an attempt at this maneuver that started then.",
      code: "already_logged",
    )
  }

  fail error.conflict(
    "This overlaps the student's attempt {in_the_way.id} at this maneuver.",
    code: "overlaps",
  )
}

// 2000-01-01T00:00:00Z. Anything earlier is taken for a mistyped year.
const earliest_start = Moment.from_seconds(946_684_800)

fn check_attempt(edit tx: Tx, new: NewAttempt) {
  if new.started_at < earliest_start {
    fail invalid("started_at", "is before 2000-01-01T00:00:00Z")
  }

  if new.started_at > Clock.now() { fail invalid("started_at", "is in the future") }
  if tx.find<Maneuver>(access.maneuvers(), new.maneuver_id) is none {
    fail invalid("maneuver_id", "isn't a maneuver")
  }

  match (new.device, new.simulator_version_id) {
    (:aircraft, none) => {}
    (:aircraft, some(_)) => fail invalid("simulator_version_id", "isn't allowed for an aircraft")
    (:simulator, none) => fail invalid("simulator_version_id", "is needed for a simulator")
    (:simulator, some(id)) => if tx.find<SimulatorVersion>(access.simulator_versions(), id)
        is none {
      fail invalid("simulator_version_id", "isn't a simulator version")
    }
  }
}

fn invalid(field: Literal, reason: Literal) -> error.Error { error.bad_request("{field} {reason}") }

// A mistake stays in the logbook, and stops counting. Voiding it again changes nothing.
fn void_attempt(instructor: Instructor, edit tx: Tx, id: Int) -> Entry {
  error.found(tx.execute_one<Entry>("""
    update {access.attempts(instructor)} set voided_by = coalesce(voided_by, {instructor.account_id})
    where id = {id} returning *
    """))
}
