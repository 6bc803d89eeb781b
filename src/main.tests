// These tests run the real server beside an empty database, on a simulated network and clock.
import json
import random
import sql { Sql }
import tasks
import time
import server/db { Schema }
import server/scenarios { TestClient, fill_in_path, served_routes, wait }
import server/test_db
import ./model { DatedFlight, Flight, School }
import ./scenes/helpers {
  add_account, add_group, admin, enroll, headcount, hour_on, on_day, open_school, outcome, pass_in,
  post_attempt, post_maneuver, post_version, ranking, rename, retried, savings, standing_of,
  two_passes, with_one_student,
}

with main

// The smallest minimum keeps the scenes short, and with none it's left unset. For the database of
// an older build, give the migrations that it had, and its rows.
pub fn with_server(
  minimum: Int? = 2,
  migrations: [db.Step] = database.Migrations.steps,
  rows: [Sql] = [],
  scene: fn(),
) {
  settings: List<Text> = if minimum is some(size) { ["MIN_GROUP_SIZE={size}"] } else { [] }
  test_db.run(main, migrations, settings: settings.map(each => each[..]), inserts: rows, scene)
}

// Starts on the rows of a build that had only the first nine migrations, and laxer rules.
pub fn with_old_database(rows: Sql, scene: fn()) {
  with_server(migrations: database.Migrations.steps[..9], rows: [rows], scene)
}

// ## Savings

// Under the old standard the second group is one flight short, and under the new one nobody is
// proficient. The flight is logged after the change, so there's never a saving.
test "a slow report doesn't judge a new attempt by a standard that was replaced before it" {
  with_server(() => {
    ann = open_school()
    for minutes in [90, 110] { _ = enroll(admin(), two_passes(minutes)) }
    _ = enroll(admin(), [hour_on(1)] + two_passes(70))
    learner = enroll(ann, [hour_on(1), pass_in(10)])
    (report, _) = simulate(
      only: [:slow],
      () => tasks.all(
        () => retried(savings),
        () => {
          wait(1ms)
          expect retried(() => admin().patch("/maneuvers/1", `{"required_run":3}`)).status() == 200
          expect retried(() => post_attempt(ann, learner, on_day(2), pass_in(10))).status() == 201
        },
      ),
    )

    expect report.json_at("versions.0.saving") == "null"
  })
}

const corrections: List<(Text, Text, Text)> = [
  ("PATCH", "/maneuvers/1", `{"required_run":1}`),
  ("PATCH", "/students/1", `{"prior_hours":10}`),
  ("POST", "/attempts/1/void", ""),
]

// The first server shows what each page is before and after each correction. Any page that more
// than one of them changes is then read from a second server, while they're being made.
test "whatever is held up, a page shows the school as it was at one moment" {
  set_time_limit(5m)
  var seen = Map<Text, Set<Text>>()
  with_one_student(() => {
    pages = served_routes().filter(((method, _)) => method == "GET")
    paths = pages.flat_map(((_, pattern)) => fill_in_path(pattern, ["1"]))
    for path in paths { seen[path] = Set.of([admin().get(path).body]) }
    for (method, target, body) in corrections {
      expect admin().call(method, target, body).status() == 200
      for path in paths { seen[path].add(admin().get(path).body) }
    }
  })

  mixable = seen.keys().filter(path => seen[path].size > 2)
  expect mixable.has("/maneuvers/1/savings")
  path = mixable[each(0..mixable.size)]
  with_one_student(() => {
    (page, _) = simulate(
      only: [:slow],
      () => tasks.all(
        () => retried(() => admin().get(path)),
        () => for (method, target, body) in corrections {
          wait(1ms)
          expect retried(() => admin().call(method, target, body)).status() == 200
        },
      ),
    )

    expect seen[path].has(page.body)
  })
}

// ## How sure a saving is, and the list of exercises

fn with_two_exercises(scene: fn()) {
  with_server(() => {
    for name in ["Stall", "Spin"] { _ = post_maneuver(admin(), name, 3, 1) }
    _ = post_version(admin(), "v1")
    for maneuver in [1, 2] { add_group([hour_on(1)], [70], maneuver: maneuver) }
    add_group([], [100])
    scene()
  })
}

// The changes go from one maneuver to the other and back, so a list that read them apart, in either
// order, could show a school that never was. Returns the version that's added, as JSON.
fn change_both_exercises(after_each: fn()) -> Text {
  changes: List<(Text, Text, Text)> = [
    ("PATCH", "/students/3", `{"prior_hours":10}`),
    ("PATCH", "/maneuvers/2", `{"required_run":2}`),
    ("POST", "/attempts/1/void", ""),
  ]

  for (method, target, body) in changes {
    wait(1ms)
    expect retried(() => admin().call(method, target, body)).status() == 200
    after_each()
  }

  added = retried(() => post_version(admin(), "v2"))
  practice = hour_on(added.int_at("id"))
  before_their_run = on_day(-1)
  expect retried(() => post_attempt(admin(), 3, before_their_run, practice)).status() == 201
  after_each()
  added.body
}

test "whatever is held up, the list shows all of its maneuvers as they were at one moment" {
  set_time_limit(5m)
  var seen = Set<Text>()
  with_two_exercises(() => {
    seen.add(ranking().body)
    _ = change_both_exercises(() => { seen.add(ranking().body) })
  })

  expect seen.size == 5
  with_two_exercises(() => {
    (list, added) = simulate(
      only: [:slow],
      () => tasks.all(() => retried(ranking), () => change_both_exercises(() => {})),
    )

    // A try that's rolled back uses up an id, so here the new version's may be higher.
    expect seen.has(list.body.replace(added, `{"id":2,"name":"v2"}`))
  })
}

// ## Random schools against the plain model

// Either limit of one of these bands, or anything between.
fn draw_hours(edit rng: random.Rng, bands: [Int]) -> Int {
  (_, fewest, most) = model.bands[bands[rng.below(bands.size)]]
  [fewest, most, fewest + rng.below(most - fewest)][rng.below(3)]
}

fn draw_standard(edit rng: random.Rng, edit maneuver: model.Maneuver) {
  maneuver.passing_grade = [0, 3, 3, 4, 70][rng.below(5)]
  maneuver.required_run = 1 + rng.below(3)
  body = json.object()
    .put("passing_grade", maneuver.passing_grade)
    .put("required_run", maneuver.required_run)
  expect admin().patch("/maneuvers/{maneuver.id}", body.finish()).status() == 200
}

// Logs the flight with the server, and with the model's student.
fn log_in_both(edit student: model.Student, day: Int, flight: Flight) {
  id = post_attempt(admin(), student.id, on_day(day), flight).int_at("id")
  student.flights_by_id[id] = DatedFlight { day, flight }
}

// Logs up to six flights, in a random order. The earliest is on one of the days 0 to 3.
fn log_at_random(edit rng: random.Rng, edit student: model.Student, maneuver: Int) {
  first_day = (student.id + maneuver) % 4
  usual_version = [none, some(1), some(1), none, some(2)][rng.below(5)]
  var days = List.filled_by([0, 1, 4, 5, 6, 6, 6, 6][rng.below(8)], day => day)
  rng.shuffle(edit days)
  for day in days {
    version = if rng.below(12) == 0 {
      some(1 + rng.below(2))
    } else if day == 0 {
      usual_version
    } else {
      none
    }

    minutes = if rng.below(30) == 0 { 1440 } else { 1 + rng.below(90) }
    grade = [0, 2, 3, 4, 69, 70, 70, 100, 100, 100][rng.below(10)]
    log_in_both(edit student, first_day + day, Flight { version, minutes, grade, maneuver })
  }
}

// The flights above seldom make a student who leaves a group. These begin with any mix of failures
// and versions, and most go on to pass.
fn add_strugglers(seed: u64, edit school: School, bands: [Int]) {
  var rng = random.new(seed)
  for _ in 0..2 * bands.size {
    prior_hours = draw_hours(edit rng, bands)
    var student = model.Student { id: enroll(admin(), [], prior_hours), prior_hours }
    first_day = rng.below(4)
    for n in 0..6 {
      flight = Flight {
        version: if n < 3 { [none, some(1), some(2)][rng.below(3)] } else { none },
        grade: if n < 3 or rng.below(8) == 0 { 0 } else { 100 },
      }

      log_in_both(edit student, first_day + n, flight)
    }

    school.students.push(student)
  }
}

// Voids some attempts, and corrects some students' hours and one maneuver's standard.
fn correct_at_random(edit rng: random.Rng, edit school: School, bands: [Int]) {
  draw_standard(edit rng, edit school.maneuvers[0])
  for edit student in school.students {
    for attempt in student.flights_by_id.keys() {
      if rng.below(10) > 0 { continue }
      expect admin().post("/attempts/{attempt}/void", "").status() == 200
      _ = student.flights_by_id.swap_remove(attempt)
    }

    if rng.below(4) > 0 { continue }
    student.prior_hours = draw_hours(edit rng, bands)
    body = json.object().put("prior_hours", student.prior_hours).finish()
    expect admin().patch("/students/{student.id}", body).status() == 200
  }
}

fn expect_reports_since(builder: TestClient, school: School, day: Int) {
  (recent, date) = (school.since(day), time.date(model.morning_of(day)))
  for maneuver in school.maneuvers {
    expect builder.get("/maneuvers/{maneuver.id}/savings?since={date}").body
      == recent.report(maneuver)
  }

  expect builder.get("/exercises?since={date}").body == recent.exercises(none)
  for (band, _, _) in model.bands {
    expect builder.get("/exercises?experience={band}&since={date}").body == recent.exercises(band)
  }
}

fn expect_reports(builder: TestClient, school: School) {
  for maneuver in school.maneuvers {
    expect builder.get("/maneuvers/{maneuver.id}/savings").body == school.report(maneuver)
  }

  expect builder.get("/exercises").body == school.exercises(none)
  for (band, _, _) in model.bands {
    expect builder.get("/exercises?experience={band}").body == school.exercises(band)
  }

  for day in [1, 3] { expect_reports_since(builder, school, day) }
}

// Fills a school and then corrects it, and compares it with the model both times. It has about
// enough students for the groups of these bands to fall on either side of the minimum.
fn play_school(seed: u64, minimum: Int, bands: [Int], afterward: fn()) {
  with_server(minimum: minimum, () => {
    (ann, bo) = (open_school(), add_account("bo", :builder))
    _ = post_maneuver(admin(), "Spin", 3, 2)
    var rng = random.new(seed), school = School { minimum }
    for (id, name) in [(1, "Stall"), (2, "Spin")] {
      var maneuver = model.Maneuver { id, name, passing_grade: 3, required_run: 2 }
      draw_standard(edit rng, edit maneuver)
      school.maneuvers.push(maneuver)
    }

    for _ in 0..6 * minimum * bands.size {
      prior_hours = draw_hours(edit rng, bands)
      var student = model.Student { id: enroll(ann, [], prior_hours), prior_hours }
      for maneuver in school.maneuvers { log_at_random(edit rng, edit student, maneuver.id) }
      school.students.push(student)
    }

    add_strugglers(seed, edit school, bands)
    expect_reports(bo, school)
    correct_at_random(edit rng, edit school, bands)
    expect_reports(bo, school)
    for student in school.students {
      expect ann.get("/students/{student.id}/progress").body == school.progress(student)
    }

    afterward()
  })
}

type SmallMinimum = Int where 2 <= it <= 4
type Band = Int where 0 <= it <= 3

test "reports and progress agree with a plain model of a random school" (
  seed: u64,
  minimum: SmallMinimum,
  bands: [Band; 2],
) {
  set_time_limit(10m)
  play_school(seed, minimum, bands, () => {})
}

// The last lines make sure that the two don't agree just by having no savings.
test "they agree on a school that has a saving in all four bands" {
  set_time_limit(2m)
  play_school(1, 3, [0, 1, 2, 3], () => {
    for band in 0..4 {
      expect savings().int_at("versions.0.by_experience.{band}.saving.students") >= 3
    }

    for count in ["moved_on", "remedial_elsewhere"] {
      expect savings().int_at("versions.0.saving.{count}") > 0
    }

    recent =
      admin().get("/maneuvers/1/savings?since=2027-01-02").int_at("versions.0.saving.students")
    expect 3 <= recent < savings().int_at("versions.0.saving.students")
  })
}

// ## Older databases

const old_school: Sql = """
  insert into maneuver (name, passing_grade, required_run) values ('Stall', 3, 2), ('stall', 3, 2);
  insert into simulator_version (name) values ('v1'), ('V1');
  insert into student (name, prior_hours) values ('Amelia', 0), ('Bessie', 0);
  insert into attempt (student_id, maneuver_id, device, started_at, minutes, grade, logged_by)
  values (1, 1, 'aircraft', '2026-06-01 09:00Z', 30, 4, 1),
    (1, 1, 'aircraft', '2026-06-01 09:01Z', 30, 4, 1),
    (2, 1, 'aircraft', '0026-06-02 09:00Z', 30, 4, 1);
  update account set token_hash = sha256('issued for account 1')
  """

test "overlapping and ancient attempts count until they're voided" {
  with_old_database(old_school, () => {
    expect standing_of(1, "proficient_at") == `"2026-06-01T09:01:00.000Z"`
    expect standing_of(1, "aircraft_minutes") == "60"
    expect standing_of(2, "aircraft_minutes") == "30"
    expect savings().json_at("without_simulator") == headcount(1, 1)
    expect admin().get("/students/1/attempts").int_at("items.size") == 2
    expect admin().get("/students/2/attempts").contains("0026-06-02T09:00:00.000Z")

    for id in [2, 3] {
      expect admin().post("/attempts/{id}/void", "").status() == 200
    }

    expect standing_of(1, "status") == `"still_learning"`
    expect standing_of(1, "aircraft_minutes") == "30"
    expect savings().json_at("without_simulator") == headcount(0, 1)
  })
}

test "alike names stay, and a correction may leave one exactly as it is" {
  with_old_database(old_school, () => {
    expect admin().patch("/maneuvers/2", `{"passing_grade":4}`).body
      == `{"id":2,"name":"stall","passing_grade":4,"required_run":2}`
    expect rename(admin(), "/maneuvers/2", "stall").status() == 200
    expect outcome(rename(admin(), "/maneuvers/2", "STALL")) == "409 name_taken"

    expect admin().get("/simulator-versions").json_at("items")
      == `[{"id":1,"name":"v1"},{"id":2,"name":"V1"}]`
    expect outcome(post_version(admin(), "v1 ")) == "409 name_taken"
    expect outcome(rename(admin(), "/simulator-versions/2", "V1 ")) == "409 name_taken"
    for name in ["V1", "v2"] {
      expect rename(admin(), "/simulator-versions/2", name).status() == 200
    }
  })
}
