// Whole replies for random schools, compared with the plain model in src/model.tests.
import json
import random
import time
import server/scenarios { TestClient }
import /src/main { with_server }
import /src/model { DatedFlight, Flight, School }
import ./helpers {
  add_account, admin, enroll, on_day, open_school, post_attempt, post_maneuver, savings,
}

with main

// ## Making a school

// Either limit of one of these bands, or anything between.
fn draw_hours(edit rng: random.Rng, bands: [Int]) -> Int {
  (_, fewest, most) = model.bands[bands[rng.below(bands.size)]]
  [fewest, most, fewest + rng.below(most - fewest)][rng.below(3)]
}

fn draw_standard(edit rng: random.Rng, edit maneuver: model.Maneuver) {
  maneuver.passing_grade = [0, 3, 3, 4, 70][rng.below(5)]
  maneuver.required_run = 1 + rng.below(3)
  body = json.object()
    .put("passing_grade", maneuver.passing_grade)
    .put("required_run", maneuver.required_run)
  expect admin().patch("/maneuvers/{maneuver.id}", body.finish()).status() == 200
}

// Logs the flight with the server, and with the model's student.
fn log_in_both(edit student: model.Student, day: Int, flight: Flight) {
  id = post_attempt(admin(), student.id, on_day(day), flight).int_at("id")
  student.flights_by_id[id] = DatedFlight { day, flight }
}

// Logs up to six flights, in a random order. The earliest is on one of the days 0 to 3.
fn log_at_random(edit rng: random.Rng, edit student: model.Student, maneuver: Int) {
  first_day = (student.id + maneuver) % 4
  usual_version = [none, some(1), some(1), none, some(2)][rng.below(5)]
  var days = List.filled_by([0, 1, 4, 5, 6, 6, 6, 6][rng.below(8)], day => day)
  rng.shuffle(edit days)
  for day in days {
    version = if rng.below(12) == 0 {
      some(1 + rng.below(2))
    } else if day == 0 {
      usual_version
    } else {
      none
    }

    minutes = if rng.below(30) == 0 { 1440 } else { 1 + rng.below(90) }
    grade = [0, 2, 3, 4, 69, 70, 70, 100, 100, 100][rng.below(10)]
    log_in_both(edit student, first_day + day, Flight { version, minutes, grade, maneuver })
  }
}

// The flights above seldom make a student who leaves a group. These begin with any mix of failures
// and versions, and most go on to pass.
fn add_strugglers(seed: u64, edit school: School, bands: [Int]) {
  var rng = random.new(seed)
  for _ in 0..2 * bands.size {
    prior_hours = draw_hours(edit rng, bands)
    var student = model.Student { id: enroll(admin(), [], prior_hours), prior_hours }
    first_day = rng.below(4)
    for n in 0..6 {
      flight = Flight {
        version: if n < 3 { [none, some(1), some(2)][rng.below(3)] } else { none },
        grade: if n < 3 or rng.below(8) == 0 { 0 } else { 100 },
      }

      log_in_both(edit student, first_day + n, flight)
    }

    school.students.push(student)
  }
}

// Voids some attempts, and corrects some students' hours and one maneuver's standard.
fn correct_at_random(edit rng: random.Rng, edit school: School, bands: [Int]) {
  draw_standard(edit rng, edit school.maneuvers[0])
  for edit student in school.students {
    for attempt in student.flights_by_id.keys() {
      if rng.below(10) > 0 { continue }
      expect admin().post("/attempts/{attempt}/void", "").status() == 200
      _ = student.flights_by_id.swap_remove(attempt)
    }

    if rng.below(4) > 0 { continue }
    student.prior_hours = draw_hours(edit rng, bands)
    body = json.object().put("prior_hours", student.prior_hours).finish()
    expect admin().patch("/students/{student.id}", body).status() == 200
  }
}

// ## Comparing it

fn expect_reports_since(builder: TestClient, school: School, day: Int) {
  (recent, date) = (school.since(day), time.date(model.morning_of(day)))
  for maneuver in school.maneuvers {
    expect builder.get("/maneuvers/{maneuver.id}/savings?since={date}").body
      == recent.report(maneuver)
  }

  expect builder.get("/exercises?since={date}").body == recent.exercises(none)
  for (band, _, _) in model.bands {
    expect builder.get("/exercises?experience={band}&since={date}").body == recent.exercises(band)
  }
}

fn expect_reports(builder: TestClient, school: School) {
  for maneuver in school.maneuvers {
    expect builder.get("/maneuvers/{maneuver.id}/savings").body == school.report(maneuver)
  }

  expect builder.get("/exercises").body == school.exercises(none)
  for (band, _, _) in model.bands {
    expect builder.get("/exercises?experience={band}").body == school.exercises(band)
  }

  for day in [1, 3] { expect_reports_since(builder, school, day) }
}

// Fills a school and then corrects it, and compares it with the model both times. It has about
// enough students for the groups of these bands to fall on either side of the minimum.
fn play_school(seed: u64, minimum: Int, bands: [Int], afterward: fn()) {
  with_server(minimum: minimum, () => {
    (ann, bo) = (open_school(), add_account("bo", :builder))
    _ = post_maneuver(admin(), "Spin", 3, 2)
    var rng = random.new(seed), school = School { minimum }
    for (id, name) in [(1, "Stall"), (2, "Spin")] {
      var maneuver = model.Maneuver { id, name, passing_grade: 3, required_run: 2 }
      draw_standard(edit rng, edit maneuver)
      school.maneuvers.push(maneuver)
    }

    for _ in 0..6 * minimum * bands.size {
      prior_hours = draw_hours(edit rng, bands)
      var student = model.Student { id: enroll(ann, [], prior_hours), prior_hours }
      for maneuver in school.maneuvers { log_at_random(edit rng, edit student, maneuver.id) }
      school.students.push(student)
    }

    add_strugglers(seed, edit school, bands)
    expect_reports(bo, school)
    correct_at_random(edit rng, edit school, bands)
    expect_reports(bo, school)
    for student in school.students {
      expect ann.get("/students/{student.id}/progress").body == school.progress(student)
    }

    afterward()
  })
}

type SmallMinimum = Int where 2 <= it <= 4
type Band = Int where 0 <= it <= 3

test "reports and progress agree with a plain model of a random school" (
  seed: u64,
  minimum: SmallMinimum,
  bands: [Band; 2],
) {
  set_time_limit(10m)
  play_school(seed, minimum, bands, () => {})
}

// The last lines make sure that the two don't agree just by having no savings.
test "they agree on a school that has a saving in all four bands" {
  set_time_limit(2m)
  play_school(1, 3, [0, 1, 2, 3], () => {
    for band in 0..4 {
      expect savings().int_at("versions.0.by_experience.{band}.saving.students") >= 3
    }

    for count in ["moved_on", "remedial_elsewhere"] {
      expect savings().int_at("versions.0.saving.{count}") > 0
    }

    recent =
      admin().get("/maneuvers/1/savings?since=2027-01-02").int_at("versions.0.saving.students")
    expect 3 <= recent < savings().int_at("versions.0.saving.students")
  })
}
