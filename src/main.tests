// These tests run the real server beside an empty database, on a simulated network and clock.
import json
import random
import sql { Sql }
import tasks
import time
import server/db { Schema }
import server/scenarios { Reply, TestClient, anonymous, fill_in_path, served_routes, wait }
import server/test_db
import ./model { DatedFlight, Flight, School }
import ./scenes/helpers {
  add_account, add_group, admin, enroll, expect_list, fail_in, headcount, hour_on, lines_of,
  log_attempt, on_day, open_school, outcome, pass_in, post_attempt, post_maneuver, post_version,
  ranking, rename, retried, saving_at, savings, standing_of, two_passes, usual_five,
  with_one_pass_school, with_one_student,
}

with main

// The smallest minimum keeps the scenes short, and with none it's left unset. For the database of
// an older build, give the migrations that it had, and its rows.
pub fn with_server(
  minimum: Int? = 2,
  migrations: [db.Step] = database.Migrations.steps,
  rows: [Sql] = [],
  scene: fn(),
) {
  settings: List<Text> = if minimum is some(size) { ["MIN_GROUP_SIZE={size}"] } else { [] }
  test_db.run(main, migrations, settings: settings.map(each => each[..]), inserts: rows, scene)
}

// Starts on the rows of a build that had only the first nine migrations, and laxer rules.
pub fn with_old_database(rows: Sql, scene: fn()) {
  with_server(migrations: database.Migrations.steps[..9], rows: [rows], scene)
}

// ## Savings

// Under the old standard the second group is one flight short, and under the new one nobody is
// proficient. The flight is logged after the change, so there's never a saving.
test "a slow report doesn't judge a new attempt by a standard that was replaced before it" {
  with_server(() => {
    ann = open_school()
    for minutes in [90, 110] { _ = enroll(admin(), two_passes(minutes)) }
    _ = enroll(admin(), [hour_on(1)] + two_passes(70))
    learner = enroll(ann, [hour_on(1), pass_in(10)])
    (report, _) = simulate(
      only: [:slow],
      () => tasks.all(
        () => retried(savings),
        () => {
          wait(1ms)
          expect retried(() => admin().patch("/maneuvers/1", `{"required_run":3}`)).status() == 200
          expect retried(() => post_attempt(ann, learner, on_day(2), pass_in(10))).status() == 201
        },
      ),
    )

    expect report.json_at("versions.0.saving") == "null"
  })
}

const corrections: List<(Text, Text, Text)> = [
  ("PATCH", "/maneuvers/1", `{"required_run":1}`),
  ("PATCH", "/students/1", `{"prior_hours":10}`),
  ("POST", "/attempts/1/void", ""),
]

// The first server shows what each page is before and after each correction. Any page that more
// than one of them changes is then read from a second server, while they're being made.
test "whatever is held up, a page shows the school as it was at one moment" {
  set_time_limit(5m)
  var seen = Map<Text, Set<Text>>()
  with_one_student(() => {
    pages = served_routes().filter(((method, _)) => method == "GET")
    paths = pages.flat_map(((_, pattern)) => fill_in_path(pattern, ["1"]))
    for path in paths { seen[path] = Set.of([admin().get(path).body]) }
    for (method, target, body) in corrections {
      expect admin().call(method, target, body).status() == 200
      for path in paths { seen[path].add(admin().get(path).body) }
    }
  })

  mixable = seen.keys().filter(path => seen[path].size > 2)
  expect mixable.has("/maneuvers/1/savings")
  path = mixable[each(0..mixable.size)]
  with_one_student(() => {
    (page, _) = simulate(
      only: [:slow],
      () => tasks.all(
        () => retried(() => admin().get(path)),
        () => for (method, target, body) in corrections {
          wait(1ms)
          expect retried(() => admin().call(method, target, body)).status() == 200
        },
      ),
    )

    expect seen[path].has(page.body)
  })
}

// ## How sure a saving is, and the list of exercises

fn with_two_exercises(scene: fn()) {
  with_server(() => {
    for name in ["Stall", "Spin"] { _ = post_maneuver(admin(), name, 3, 1) }
    _ = post_version(admin(), "v1")
    for maneuver in [1, 2] { add_group([hour_on(1)], [70], maneuver: maneuver) }
    add_group([], [100])
    scene()
  })
}

// The changes go from one maneuver to the other and back, so a list that read them apart, in either
// order, could show a school that never was. Returns the version that's added, as JSON.
fn change_both_exercises(after_each: fn()) -> Text {
  changes: List<(Text, Text, Text)> = [
    ("PATCH", "/students/3", `{"prior_hours":10}`),
    ("PATCH", "/maneuvers/2", `{"required_run":2}`),
    ("POST", "/attempts/1/void", ""),
  ]

  for (method, target, body) in changes {
    wait(1ms)
    expect retried(() => admin().call(method, target, body)).status() == 200
    after_each()
  }

  added = retried(() => post_version(admin(), "v2"))
  practice = hour_on(added.int_at("id"))
  before_their_run = on_day(-1)
  expect retried(() => post_attempt(admin(), 3, before_their_run, practice)).status() == 201
  after_each()
  added.body
}

test "whatever is held up, the list shows all of its maneuvers as they were at one moment" {
  set_time_limit(5m)
  var seen = Set<Text>()
  with_two_exercises(() => {
    seen.add(ranking().body)
    _ = change_both_exercises(() => { seen.add(ranking().body) })
  })

  expect seen.size == 5
  with_two_exercises(() => {
    (list, added) = simulate(
      only: [:slow],
      () => tasks.all(() => retried(ranking), () => change_both_exercises(() => {})),
    )

    // A try that's rolled back uses up an id, so here the new version's may be higher.
    expect seen.has(list.body.replace(added, `{"id":2,"name":"v2"}`))
  })
}

// ## Recent training

const june_2024: Str = "2024-06-01T09:00:00Z"
const june_2025: Str = "2025-06-01T09:00:00Z"

// The teaching got better between the two years, and the new version 2 is useless.
fn with_improved_school(new_without_simulator: [Int], scene: fn()) {
  with_server(minimum: none, () => {
    _ = post_maneuver(admin(), "Stall", 3, 1)
    for name in ["v1", "v2"] { _ = post_version(admin(), name) }
    for _ in 0..2 { add_group([], [160, 170, 180, 190, 200], from: june_2024) }
    add_group([hour_on(1)], [130, 140, 150, 160, 170], from: june_2024)
    add_group([], new_without_simulator, from: june_2025)
    add_group([hour_on(2)], usual_five, from: june_2025)
    scene()
  })
}

fn savings_since(date: Str) -> Reply { admin().get("/maneuvers/1/savings?since={date}") }
fn ranking_since(date: Str) -> Reply { admin().get("/exercises?since={date}") }

test "on recent training alone, a version gets no credit for better teaching" {
  with_improved_school(usual_five, () => {
    for list in [ranking(), ranking_since("2024-01-01")] {
      expect lines_of(list) == [
        "1 on 2: 0.889 ± 0.684, 5 against 15, saves_time",
        "1 on 1: 0.056 ± 0.684, 5 against 15, unclear",
      ]
    }

    (recent, listed) = (savings_since("2025-01-01"), ranking_since("2025-01-01"))
    expect lines_of(listed) == ["1 on 2: 0.000 ± 0.381, 5 against 5, unclear"]
    expect recent.json_at("versions.1.saving") == listed.json_at("exercises.0.saving")
    expect recent.json_at("without_simulator") == headcount(5, 0)
    expect recent.json_at("versions.0.with_simulator") == headcount(0, 0)
    expect recent.json_at("versions.0.saving") == "null"

    for caller in [add_account("bo", :builder), add_account("ann", :instructor)] {
      expect caller.get("/maneuvers/1/savings?since=2025-01-01").body == recent.body
      expect caller.get("/exercises?since=2025-01-01").body == listed.body
    }
  })
}

test "older students don't fill a recent group" {
  with_improved_school([80, 90, 100], () => {
    expect lines_of(ranking_since("2025-01-01")) == ["1 on 2: too_few, needs 2"]
    expect savings_since("2025-01-01").json_at("versions.1.saving") == "null"
    expect saving_at(savings(), "versions.1.saving") == "0.987 ± 0.692, 5 against 13"
  })
}

test "only recent learners and recent students of several versions are counted" {
  with_improved_school(usual_five, () => {
    for from in [june_2024, june_2025] {
      _ = enroll(admin(), [fail_in(30)], from: from)
      _ = enroll(admin(), [hour_on(2)], from: from)
      _ = enroll(admin(), [hour_on(1), hour_on(2), pass_in(70)], from: from)
    }

    for (shown, count) in [(savings_since("2025-01-01"), 1), (savings(), 2)] {
      expect shown.int_at("without_simulator.still_learning") == count
      expect shown.int_at("versions.1.with_simulator.still_learning") == count
      expect shown.int_at("several_versions.proficient") == count
    }

    expect lines_of(ranking_since("2025-01-01")) == ["1 on 2: 0.000 ± 0.381, 5 against 5, unclear"]
    expect_list([
      "1 on 2: 0.889 ± 0.684, 5 against 15, saves_time",
      "1 on 1: 0.056 ± 0.684, 5 against 15, 2 moved on, unclear",
    ])
  })
}

test "recent training begins at midnight in UTC, and includes that moment" {
  with_improved_school(usual_five, () => {
    for at in ["2025-01-01T00:00:00Z", "2025-01-01T01:00:00+03:00"] {
      log_attempt(admin(), enroll(admin()), at, pass_in(100))
    }

    cases = [("2025-01-01", 6, "0.342"), ("2024-12-31", 7, "0.318"), ("2025-01-02", 5, "0.381")]
    for (date, proficient, margin) in cases {
      shown = savings_since(date)
      expect shown.int_at("without_simulator.proficient") == proficient
      expect saving_at(shown, "versions.1.saving") == "0.000 ± {margin}, 5 against {proficient}"
    }
  })
}

test "the list can be made from one band's recent training" {
  with_improved_school(usual_five, () => {
    add_group([], [300], prior_hours: 50, from: june_2024)
    add_group([], usual_five, prior_hours: 50, from: june_2025)
    add_group([hour_on(2)], [50, 60, 70, 80, 90], prior_hours: 50, from: june_2025)

    whole = ranking_since("2025-01-01")
    expect whole.int_at("exercises.0.with_simulator.proficient") == 10
    expect lines_of(whole) == ["1 on 2: 0.250 ± 0.251, 10 against 10, unclear"]

    band = admin().get("/exercises?since=2025-01-01&experience=hours_50_to_249")
    expect band.int_at("exercises.0.with_simulator.proficient") == 5
    expect lines_of(band) == ["1 on 2: 0.500 ± 0.381, 5 against 5, saves_time"]
  })
}

test "everyone is recent for a date before all training, and nobody for one after it" {
  with_improved_school(usual_five, () => {
    for date in ["1999-01-01", "2024-02-29", "0000-01-01"] {
      expect savings_since(date).body == savings().body
      expect ranking_since(date).body == ranking().body
    }

    stall = model.Maneuver { id: 1, name: "Stall", passing_grade: 3, required_run: 1 }
    for date in ["2025-07-01", "2999-01-01", "9999-12-31"] {
      expect savings_since(date).body == School { minimum: 5 }.report(stall)
      expect ranking_since(date).body == `{"minimum_group_size":5,"exercises":[]}`
    }

    expect admin().get("/maneuvers/2/savings?since=2999-01-01").status() == 404
  })
}

test "recent training is asked for by a real date as YYYY-MM-DD, and nothing else" {
  with_server(() => {
    _ = open_school()
    values = [
      "2025-02-29", "2025-1-1", "2025-01-01T00:00:00Z", "yesterday", "", "2100-02-29", "2025-13-01",
      "2025-01-00", "20250101", "20089", "2025/01/01", "2025-01-01%20", "%202025-01-01",
      "-025-01-01", "2025-%2B1-01", "%ff", "null", "2025-01-01&since=2024-01-01",
    ]

    for path in ["/maneuvers/1/savings", "/exercises"] {
      for value in values {
        reply = admin().get("{path}?since={value}")
        expect reply.status() == 400 and reply.contains("since")
      }

      expect anonymous().get("{path}?since=yesterday").status() == 401
    }
  })
}

test "a student who began before the date is left out, whatever they did after it" {
  with_improved_school(usual_five, () => {
    before = (savings_since("2025-01-01").body, ranking_since("2025-01-01").body)
    earlier_and_later = [
      (pass_in(200), pass_in(5)),   // A refresher isn't a whole training.
      (pass_in(200), fail_in(30)),  // A failure doesn't take proficiency away.
      (pass_in(200), hour_on(1)),   // Practice after the run adds no exercise.
      (hour_on(2), pass_in(5)),     // They did use a simulator.
      (fail_in(30), pass_in(5)),    // It took them longer than that.
      (fail_in(30), hour_on(2)),    // A learner is left out too.
    ]

    // The earlier attempt is still under way at midnight, and is logged last.
    for (earlier, later) in earlier_and_later {
      id = enroll(admin())
      log_attempt(admin(), id, "2025-01-02T09:00:00Z", later)
      log_attempt(admin(), id, "2024-12-31T23:59:59.999999Z", earlier)
      expect (savings_since("2025-01-01").body, ranking_since("2025-01-01").body) == before
    }
  })
}

test "an old attempt doesn't leave a student out if it's voided, or at another maneuver" {
  with_one_pass_school(5, () => {
    id = enroll(admin())
    log_attempt(admin(), id, june_2024, fail_in(30))
    log_attempt(admin(), id, june_2024, Flight { ..fail_in(30), maneuver: 2 })
    log_attempt(admin(), id, june_2025, pass_in(80))

    page = "/students/{id}/progress"
    expect admin().get("{page}?since=2025-01-01").body == admin().get(page).body
    expect_unknown_name(admin().get("/students/{id}/attempts?since=2025-01-01"), "since")

    expect savings_since("2025-01-01").json_at("without_simulator") == headcount(0, 0)
    expect admin().post("/attempts/1/void", "").status() == 200
    expect savings_since("2025-01-01").json_at("without_simulator") == headcount(1, 0)
  })
}

// ## Query names

fn expect_unknown_name(reply: Reply, name: Str) {
  expect reply.status() == 400
  if name.is_empty() {
    expect reply.text_at("error") == "A value in the query has no name."
  } else {
    expect reply.text_at("field") == name
  }
}

test "a misspelt filter is refused by name, once the caller has been let in" {
  with_one_student(() => {
    cases = [
      ("/exercises?sinse=2025-01-01", "sinse"),
      ("/exercises?Since=2025-01-01", "Since"),
      ("/exercises?since=2025-01-01&limit=1", "limit"),
      ("/maneuvers/1/savings?experience=hours_0_to_9", "experience"),
      ("/students/1/attempts?maneuver=1", "maneuver"),
    ]

    for (target, name) in cases {
      expect_unknown_name(admin().get(target), name)
      expect anonymous().get(target).status() == 401
    }

    expect add_account("bo", :builder).get("/students/1/attempts?maneuver=1").status() == 403

    for path in ["/maneuvers/9/savings", "/students/9/attempts"] {
      expect_unknown_name(admin().get("{path}?sinse"), "sinse")
    }

    first_page = "/students/1/attempts?maneuver_id=1&limit=1"
    for target in [
      "/exercises?",
      "/exercises?since=2025-01-01&experience=hours_0_to_9",
      first_page,
      "{first_page}&after={admin().get(first_page).text_at("next")}",
    ] {
      expect admin().get(target).status() == 200
    }
  })
}

// Each route that filters, and all that it takes. An empty `after` asks for the first page.
const filters: List<(Text, List<Text>)> = [
  ("/exercises", ["since=2025-01-01", "experience=hours_0_to_9"]),
  ("/maneuvers/1/savings", ["since=2025-01-01"]),
  ("/students/1/attempts", ["maneuver_id=1", "limit=1", "after="]),
]

// Some route's name for a filter, as it is or with a slip in it.
fn draw_name(edit rng: random.Rng, typed: Str) -> Text {
  names = filters.flat_map(((_, taken)) => taken.map(pair => copy pair.cut('=').0))
  name = names[rng.below(names.size)]
  at = rng.below(name.size)
  match rng.below(5) {
    0 => name
    1 => name[..at] + name[at + 1..]
    2 => name[..at] + name[at..].upper_ascii()
    3 => name + ["[]", ".x", " ", "s", ";", "=", "&", typed][rng.below(8)]
    else => typed
  }
}

test "no name in a filter is ignored, wherever it stands and however it's written" (
  seed: u64,
  typed: Text,
) {
  set_time_limit(5m)
  with_one_student(() => {
    var rng = random.new(seed)
    for (path, taken) in filters {
      for _ in 0..10 {
        name = draw_name(edit rng, typed)
        if taken.any(pair => pair.cut('=').0 == name) { continue }

        // A name means the same if its first letter is escaped.
        var pairs = taken.filter(_ => rng.below(2) == 0)
        escaped = pairs.map(pair => "%{Int(pair[0]).hex(2)}{pair[1..]}")
        plain = admin().get("{path}?{pairs.join("&")}")
        expect plain.status() == 200
        expect admin().get("{path}?&{escaped.join("&&")}").body == plain.body

        value = ["=1", "=", "=2025-01-01", ""][rng.below(if name.is_empty() { 3 } else { 4 })]
        pairs.insert(rng.below(pairs.size + 1), name.percent_encode() + value)
        expect_unknown_name(admin().get("{path}?{pairs.join("&")}"), name)
      }
    }
  })
}

test "the other routes ignore a name that they don't take" {
  with_one_student(() => {
    pages = served_routes().filter(((method, _)) => method == "GET")
    for path in pages.flat_map(((_, pattern)) => fill_in_path(pattern, ["1"])) {
      if filters.any(((filtered, _)) => filtered == path) { continue }
      expect admin().get("{path}?sinse=2025-01-01").body == admin().get(path).body
    }
  })
}

// ## Random schools against the plain model

// Either limit of one of these bands, or anything between.
fn draw_hours(edit rng: random.Rng, bands: [Int]) -> Int {
  (_, fewest, most) = model.bands[bands[rng.below(bands.size)]]
  [fewest, most, fewest + rng.below(most - fewest)][rng.below(3)]
}

fn draw_standard(edit rng: random.Rng, edit maneuver: model.Maneuver) {
  maneuver.passing_grade = [0, 3, 3, 4, 70][rng.below(5)]
  maneuver.required_run = 1 + rng.below(3)
  body = json.object()
    .put("passing_grade", maneuver.passing_grade)
    .put("required_run", maneuver.required_run)
  expect admin().patch("/maneuvers/{maneuver.id}", body.finish()).status() == 200
}

// Logs the flight with the server, and with the model's student.
fn log_in_both(edit student: model.Student, day: Int, flight: Flight) {
  id = post_attempt(admin(), student.id, on_day(day), flight).int_at("id")
  student.flights_by_id[id] = DatedFlight { day, flight }
}

// Logs up to six flights, in a random order. The earliest is on one of the days 0 to 3.
fn log_at_random(edit rng: random.Rng, edit student: model.Student, maneuver: Int) {
  first_day = (student.id + maneuver) % 4
  usual_version = [none, some(1), some(1), none, some(2)][rng.below(5)]
  var days = List.filled_by([0, 1, 4, 5, 6, 6, 6, 6][rng.below(8)], day => day)
  rng.shuffle(edit days)
  for day in days {
    version = if rng.below(12) == 0 {
      some(1 + rng.below(2))
    } else if day == 0 {
      usual_version
    } else {
      none
    }

    minutes = if rng.below(30) == 0 { 1440 } else { 1 + rng.below(90) }
    grade = [0, 2, 3, 4, 69, 70, 70, 100, 100, 100][rng.below(10)]
    log_in_both(edit student, first_day + day, Flight { version, minutes, grade, maneuver })
  }
}

// The flights above seldom make a student who leaves a group. These begin with any mix of failures
// and versions, and most go on to pass.
fn add_strugglers(seed: u64, edit school: School, bands: [Int]) {
  var rng = random.new(seed)
  for _ in 0..2 * bands.size {
    prior_hours = draw_hours(edit rng, bands)
    var student = model.Student { id: enroll(admin(), [], prior_hours), prior_hours }
    first_day = rng.below(4)
    for n in 0..6 {
      flight = Flight {
        version: if n < 3 { [none, some(1), some(2)][rng.below(3)] } else { none },
        grade: if n < 3 or rng.below(8) == 0 { 0 } else { 100 },
      }

      log_in_both(edit student, first_day + n, flight)
    }

    school.students.push(student)
  }
}

// Voids some attempts, and corrects some students' hours and one maneuver's standard.
fn correct_at_random(edit rng: random.Rng, edit school: School, bands: [Int]) {
  draw_standard(edit rng, edit school.maneuvers[0])
  for edit student in school.students {
    for attempt in student.flights_by_id.keys() {
      if rng.below(10) > 0 { continue }
      expect admin().post("/attempts/{attempt}/void", "").status() == 200
      _ = student.flights_by_id.swap_remove(attempt)
    }

    if rng.below(4) > 0 { continue }
    student.prior_hours = draw_hours(edit rng, bands)
    body = json.object().put("prior_hours", student.prior_hours).finish()
    expect admin().patch("/students/{student.id}", body).status() == 200
  }
}

fn expect_reports_since(builder: TestClient, school: School, day: Int) {
  (recent, date) = (school.since(day), time.date(model.morning_of(day)))
  for maneuver in school.maneuvers {
    expect builder.get("/maneuvers/{maneuver.id}/savings?since={date}").body
      == recent.report(maneuver)
  }

  expect builder.get("/exercises?since={date}").body == recent.exercises(none)
  for (band, _, _) in model.bands {
    expect builder.get("/exercises?experience={band}&since={date}").body == recent.exercises(band)
  }
}

fn expect_reports(builder: TestClient, school: School) {
  for maneuver in school.maneuvers {
    expect builder.get("/maneuvers/{maneuver.id}/savings").body == school.report(maneuver)
  }

  expect builder.get("/exercises").body == school.exercises(none)
  for (band, _, _) in model.bands {
    expect builder.get("/exercises?experience={band}").body == school.exercises(band)
  }

  for day in [1, 3] { expect_reports_since(builder, school, day) }
}

// Fills a school and then corrects it, and compares it with the model both times. It has about
// enough students for the groups of these bands to fall on either side of the minimum.
fn play_school(seed: u64, minimum: Int, bands: [Int], afterward: fn()) {
  with_server(minimum: minimum, () => {
    (ann, bo) = (open_school(), add_account("bo", :builder))
    _ = post_maneuver(admin(), "Spin", 3, 2)
    var rng = random.new(seed), school = School { minimum }
    for (id, name) in [(1, "Stall"), (2, "Spin")] {
      var maneuver = model.Maneuver { id, name, passing_grade: 3, required_run: 2 }
      draw_standard(edit rng, edit maneuver)
      school.maneuvers.push(maneuver)
    }

    for _ in 0..6 * minimum * bands.size {
      prior_hours = draw_hours(edit rng, bands)
      var student = model.Student { id: enroll(ann, [], prior_hours), prior_hours }
      for maneuver in school.maneuvers { log_at_random(edit rng, edit student, maneuver.id) }
      school.students.push(student)
    }

    add_strugglers(seed, edit school, bands)
    expect_reports(bo, school)
    correct_at_random(edit rng, edit school, bands)
    expect_reports(bo, school)
    for student in school.students {
      expect ann.get("/students/{student.id}/progress").body == school.progress(student)
    }

    afterward()
  })
}

type SmallMinimum = Int where 2 <= it <= 4
type Band = Int where 0 <= it <= 3

test "reports and progress agree with a plain model of a random school" (
  seed: u64,
  minimum: SmallMinimum,
  bands: [Band; 2],
) {
  set_time_limit(10m)
  play_school(seed, minimum, bands, () => {})
}

// The last lines make sure that the two don't agree just by having no savings.
test "they agree on a school that has a saving in all four bands" {
  set_time_limit(2m)
  play_school(1, 3, [0, 1, 2, 3], () => {
    for band in 0..4 {
      expect savings().int_at("versions.0.by_experience.{band}.saving.students") >= 3
    }

    for count in ["moved_on", "remedial_elsewhere"] {
      expect savings().int_at("versions.0.saving.{count}") > 0
    }

    recent = savings_since("2027-01-02").int_at("versions.0.saving.students")
    expect 3 <= recent < savings().int_at("versions.0.saving.students")
  })
}

// ## Older databases

const old_school: Sql = """
  insert into maneuver (name, passing_grade, required_run) values ('Stall', 3, 2), ('stall', 3, 2);
  insert into simulator_version (name) values ('v1'), ('V1');
  insert into student (name, prior_hours) values ('Amelia', 0), ('Bessie', 0);
  insert into attempt (student_id, maneuver_id, device, started_at, minutes, grade, logged_by)
  values (1, 1, 'aircraft', '2026-06-01 09:00Z', 30, 4, 1),
    (1, 1, 'aircraft', '2026-06-01 09:01Z', 30, 4, 1),
    (2, 1, 'aircraft', '0026-06-02 09:00Z', 30, 4, 1);
  update account set token_hash = sha256('issued for account 1')
  """

test "overlapping and ancient attempts count until they're voided" {
  with_old_database(old_school, () => {
    expect standing_of(1, "proficient_at") == `"2026-06-01T09:01:00.000Z"`
    expect standing_of(1, "aircraft_minutes") == "60"
    expect standing_of(2, "aircraft_minutes") == "30"
    expect savings().json_at("without_simulator") == headcount(1, 1)
    expect admin().get("/students/1/attempts").int_at("items.size") == 2
    expect admin().get("/students/2/attempts").contains("0026-06-02T09:00:00.000Z")

    for id in [2, 3] {
      expect admin().post("/attempts/{id}/void", "").status() == 200
    }

    expect standing_of(1, "status") == `"still_learning"`
    expect standing_of(1, "aircraft_minutes") == "30"
    expect savings().json_at("without_simulator") == headcount(0, 1)
  })
}

test "alike names stay, and a correction may leave one exactly as it is" {
  with_old_database(old_school, () => {
    expect admin().patch("/maneuvers/2", `{"passing_grade":4}`).body
      == `{"id":2,"name":"stall","passing_grade":4,"required_run":2}`
    expect rename(admin(), "/maneuvers/2", "stall").status() == 200
    expect outcome(rename(admin(), "/maneuvers/2", "STALL")) == "409 name_taken"

    expect admin().get("/simulator-versions").json_at("items")
      == `[{"id":1,"name":"v1"},{"id":2,"name":"V1"}]`
    expect outcome(post_version(admin(), "v1 ")) == "409 name_taken"
    expect outcome(rename(admin(), "/simulator-versions/2", "V1 ")) == "409 name_taken"
    for name in ["V1", "v2"] {
      expect rename(admin(), "/simulator-versions/2", name).status() == 200
    }
  })
}
