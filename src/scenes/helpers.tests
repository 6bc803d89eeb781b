// The helpers that several files of scenes share. One that serves a single subject is in its file.
import json
import time
import server/scenarios { Reply, TestClient, as_user }
import /src/access { Role }
import /src/main { admin_token, with_server }
import /src/model { Flight }

// ## Callers

pub fn with_token(name: Str, token: Str) -> TestClient {
  as_user(name).with_header("authorization", "Bearer {token}")
}

pub fn admin() -> TestClient { with_token("admin", admin_token) }

// Returns a client with the account's token. A scene's first new account has the id 2.
pub fn add_account(name: Str, role: Role) -> TestClient {
  body = json.object().put("name", name).put("role", role).finish()
  id = admin().post("/accounts", body).int_at("id")
  with_token(name, admin().post("/accounts/{id}/token", "").text_at("token"))
}

// ## Requests

pub fn post_maneuver(
  client: TestClient,
  name: Str,
  passing_grade: Int,
  required_run: Int,
) -> Reply {
  body = json.object()
    .put("name", name)
    .put("passing_grade", passing_grade)
    .put("required_run", required_run)
  client.post("/maneuvers", body.finish())
}

pub fn post_version(client: TestClient, name: Str) -> Reply {
  client.post("/simulator-versions", json.object().put("name", name).finish())
}

pub fn rename(client: TestClient, path: Str, name: Str) -> Reply {
  client.patch(path, json.object().put("name", name).finish())
}

pub fn post_student(client: TestClient, name: Str, prior_hours: Int) -> Reply {
  client.post("/students", json.object().put("name", name).put("prior_hours", prior_hours).finish())
}

pub fn attempt_json(started_at: Str, flight: Flight) -> Text {
  json.object()
    .put("maneuver_id", flight.maneuver)
    .put("device", if flight.version is none { "aircraft" } else { "simulator" })
    .put("simulator_version_id", flight.version)
    .put("started_at", started_at)
    .put("minutes", flight.minutes)
    .put("grade", flight.grade)
    .finish()
}

pub fn post_attempt(client: TestClient, student: Int, started_at: Str, flight: Flight) -> Reply {
  client.post("/students/{student}/attempts", attempt_json(started_at, flight))
}

// For an attempt that has to be accepted.
pub fn log_attempt(client: TestClient, student: Int, started_at: Str, flight: Flight) {
  expect post_attempt(client, student, started_at, flight).status() == 201
}

// A transaction that's held up for too long is rolled back with 503, and the client tries again.
pub fn retried(send: fn() -> Reply) -> Reply {
  loop {
    reply = send()
    if reply.status() != 503 { return reply }
  }
}

// ## Flights

// These are at maneuver 1, whose passing grade is 3. A flight has no date until it's logged.

pub fn pass_in(minutes: Int) -> Flight { Flight { minutes, grade: 3 } }
pub fn fail_in(minutes: Int) -> Flight { Flight { minutes, grade: 2 } }
pub fn hour_on(version: Int) -> Flight { Flight { minutes: 60, version } }

// A run of two, which takes these minutes in all.
pub fn two_passes(minutes: Int) -> List<Flight> { [pass_in(minutes - 10), pass_in(10)] }

// 08:00 on that day. Day 0 is 2027-01-01, and a scene's clock starts on day 59.
pub fn on_day(day: Int) -> Text { time.format(model.morning_of(day)) }

// ## Students

// Enrolls a student, and logs their flights in this order, one a day. Returns the student's id.
pub fn enroll(
  instructor: TestClient,
  flights: [Flight] = [],
  prior_hours: Int = 0,
  from: Str = on_day(0),
) -> Int {
  id = post_student(instructor, "Amelia Earhart", prior_hours).int_at("id")
  first_start = time.parse(from) else panic("`from` is a time")
  for n, flight in flights {
    log_attempt(instructor, id, time.format(first_start + 24h * n), flight)
  }

  id
}

// Enrolls a student for each of `flown`, who has the flights `before` and then a pass of that many
// minutes. All of those are logged at `maneuver`.
pub fn add_group(
  before: [Flight],
  flown: [Int],
  prior_hours: Int = 0,
  from: Str = on_day(0),
  maneuver: Int = 1,
) {
  for minutes in flown {
    flights = (before + [pass_in(minutes)]).map(each => Flight { ..each, maneuver })
    _ = enroll(admin(), flights, prior_hours, from)
  }
}

// The aircraft minutes of five students, whose mean is 100.
pub const usual_five: List<Int> = [80, 90, 100, 110, 120]

// Five beginners with no simulator, and five whom an hour on version 1 spares 30 minutes.
pub fn add_first_ten(maneuver: Int = 1) {
  add_group([], usual_five, maneuver: maneuver)
  add_group([hour_on(1)], [50, 60, 70, 80, 90], maneuver: maneuver)
}

// With a minimum of five, version 1 has a saving in the first two of these bands.
pub fn add_three_bands() {
  add_first_ten()
  add_group([hour_on(1)], [30, 30, 40, 40, 50, 50], prior_hours: 50)
  add_group([], [35, 40, 45, 50, 55, 60, 65], prior_hours: 50)
  add_group([hour_on(1)], [10, 20, 30, 400], prior_hours: 250)
  add_group([], [30; 3], prior_hours: 250)
}

// ## Schools

// Adds the maneuver 1, whose passing grade is 3, and the simulator versions 1 and 2. Returns an
// instructor.
pub fn open_school(required_run: Int = 2) -> TestClient {
  _ = post_maneuver(admin(), "Stall", 3, required_run)
  for name in ["v1", "v2"] { _ = post_version(admin(), name) }
  add_account("ann", :instructor)
}

// Student 1 has the attempts 1 and 2, which make a run.
pub fn with_one_student(scene: fn()) {
  with_server(() => {
    _ = enroll(open_school(), [pass_in(10), pass_in(10)])
    scene()
  })
}

// The maneuvers 1 and 2 each take one grade of 3, and the versions are 1 to 6.
pub fn with_one_pass_school(minimum: Int, scene: fn()) {
  with_server(minimum: minimum, () => {
    for name in ["Stall", "Spin"] { _ = post_maneuver(admin(), name, 3, 1) }
    for id in 1..=6 { _ = post_version(admin(), "v{id}") }
    scene()
  })
}

// ## Replies

// The status, and a conflict's code too, as in "409 name_taken".
pub fn outcome(reply: Reply) -> Text {
  if reply.status() == 409 { "409 {reply.text_at("code")}" } else { "{reply.status()}" }
}

// A field of the student's progress at their first maneuver, as JSON.
pub fn standing_of(student: Int, field: Str) -> Text {
  admin().get("/students/{student}/progress").json_at("maneuvers.0.{field}")
}

// The report on maneuver 1.
pub fn savings() -> Reply { admin().get("/maneuvers/1/savings") }

// The list of exercises.
pub fn ranking() -> Reply { admin().get("/exercises") }

// A headcount is written by hand only where a test spells out the whole entry that it's in.
pub fn headcount(proficient: Int, still_learning: Int) -> Text {
  json.object().put("proficient", proficient).put("still_learning", still_learning).finish()
}

// The saving at this path, as in "0.500 ± 0.381, 8 against 12, 1 moved on". That's its figure per
// simulator minute, its margin, the sizes of its two groups, and each other count that isn't zero.
pub fn saving_at(reply: Reply, path: Str) -> Text {
  ratio = reply.json_at("{path}.saved_per_simulator_minute")
  margin = reply.json_at("{path}.margin")
  sizes = "{reply.int_at("{path}.students")} against {reply.int_at("{path}.compared_with")}"
  var described = "{ratio} ± {margin}, {sizes}"
  for (field, label) in [
    ("remedial_students", "remedial"),
    ("moved_on", "moved on"),
    ("remedial_elsewhere", "remedial elsewhere"),
  ] {
    count = reply.int_at("{path}.{field}")
    if count != 0 { described += ", {count} {label}" }
  }

  described
}

// A line for each entry: its maneuver's id and its version's, and then either its saving and its
// verdict, or how many students it needs.
pub fn lines_of(list: Reply) -> List<Text> {
  List.filled_by(list.int_at("exercises.size"), i => {
    at = "exercises.{i}"
    ids = "{list.int_at("{at}.maneuver.id")} on {list.int_at("{at}.version.id")}"
    (verdict, needed) = (list.text_at("{at}.verdict"), list.json_at("{at}.students_needed"))
    if list.json_at("{at}.saving") == "null" { return "{ids}: {verdict}, needs {needed}" }
    expect needed == "0"
    "{ids}: {saving_at(list, "{at}.saving")}, {verdict}"
  })
}

// The whole list has just these lines, and each of its savings is the one in the maneuver's report.
pub fn expect_list(lines: List<Text>) {
  list = ranking()
  expect lines_of(list) == lines
  for i in 0..lines.size {
    reported = admin().get("/maneuvers/{list.int_at("exercises.{i}.maneuver.id")}/savings")
    place = list.int_at("exercises.{i}.version.id") - 1  // A scene's versions count from 1.
    expect list.json_at("exercises.{i}.saving") == reported.json_at("versions.{place}.saving")
  }
}
