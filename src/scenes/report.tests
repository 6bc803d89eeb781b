// A maneuver's report: who is compared, and the saving and margin that they get.
import server/scenarios { anonymous }
import /src/main { with_server }
import /src/model { Flight }
import ./helpers {
  add_account, add_first_ten, add_group, add_three_bands, admin, enroll, expect_list, fail_in,
  headcount, hour_on, log_attempt, on_day, open_school, pass_in, post_attempt, post_maneuver,
  ranking, saving_at, savings, two_passes, with_one_pass_school,
}

with main

// ## Savings

fn half_hour_on(version: Int) -> Flight { Flight { minutes: 30, version } }

test "a builder gets the aircraft minutes saved per simulator minute, for each version" {
  with_server(() => {
    _ = open_school()
    for minutes in [90, 110] { _ = enroll(admin(), two_passes(minutes)) }
    for minutes in [80, 90] {
      _ = enroll(admin(), [half_hour_on(1)] + two_passes(minutes), prior_hours: 9)
    }

    for minutes in [100, 120] {
      _ = enroll(admin(), [half_hour_on(2)] + two_passes(minutes), prior_hours: 5)
    }

    bo = add_account("bo", :builder)
    report = bo.get("/maneuvers/1/savings")
    expect report.json_at("versions.0.version") == `{"id":1,"name":"v1"}`
    expect report.json_at("versions.0.saving")
      == `{"students":2,"simulator_minutes":60,"aircraft_minutes":170,`
        + `"aircraft_minutes_saved":30.000,"saved_per_simulator_minute":0.500,`
        + `"margin":1.491,"remedial_students":0,"moved_on":0,"compared_with":2,"remedial_elsewhere":0}`
    expect report.json_at("versions.1.saving.saved_per_simulator_minute") == "-0.333"
    expect bo.get("/maneuvers/2/savings").status() == 404
    expect anonymous().get("/maneuvers/1/savings").status() == 401
  })
}

test "learners, students of several versions and other bands don't fill a group" {
  with_server(() => {
    ann = open_school()
    for minutes in [90, 110] { _ = enroll(admin(), two_passes(minutes)) }
    _ = enroll(admin(), [half_hour_on(1)] + two_passes(70))
    _ = enroll(admin(), [half_hour_on(1), half_hour_on(2)] + two_passes(70))
    _ = enroll(admin(), [half_hour_on(1)] + two_passes(70), prior_hours: 10)
    learner = enroll(ann, [half_hour_on(1), pass_in(10)])

    report = savings()
    expect report.json_at("versions.0.saving") == "null" and not report.contains("minutes")
    expect report.json_at("several_versions") == headcount(1, 0)
    expect report.json_at("versions.0.by_experience.0")
      == `{"experience":"hours_0_to_9","with_simulator":{"proficient":1,"still_learning":1},`
        + `"without_simulator":{"proficient":2,"still_learning":0},"saving":null}`

    _ = post_attempt(ann, learner, on_day(2), pass_in(10))
    expect savings().json_at("versions.0.saving.aircraft_minutes_saved") == "110.000"
  })
}

test "what students do once they're proficient, or on another maneuver, leaves the report alone" {
  with_server(() => {
    ann = open_school()
    _ = post_maneuver(admin(), "Spin", 3, 2)
    ids = [
      enroll(admin(), two_passes(90)),
      enroll(admin(), two_passes(99)),
      enroll(admin(), [half_hour_on(1)] + two_passes(70)),
      enroll(admin(), [half_hour_on(1)] + two_passes(75)),
    ]
    before = savings().body
    for id in ids {
      log_attempt(ann, id, on_day(20), fail_in(10))
      log_attempt(ann, id, on_day(21), hour_on(2))
      log_attempt(ann, id, on_day(-1), Flight { version: 2, maneuver: 2 })
    }

    expect savings().body == before
  })
}

test "the minimum is five unless it's set" {
  with_server(minimum: none, () => {
    _ = open_school()
    for _ in 0..5 { _ = enroll(admin(), [half_hour_on(1)] + two_passes(70)) }
    for _ in 0..4 { _ = enroll(admin(), two_passes(100)) }
    expect savings().json_at("versions.0.saving") == "null"
    _ = enroll(admin(), two_passes(100))
    expect savings().json_at("versions.0.saving.saved_per_simulator_minute") == "1.000"
  })
}

test "a student of three versions moved on from just the first, and is remedial elsewhere for all" {
  with_one_pass_school(2, () => {
    add_group([], [60; 2])
    for version in 1..=4 { add_group([hour_on(version)], [60; 2]) }
    add_group([fail_in(60), hour_on(2), hour_on(3), hour_on(1), hour_on(2)], [60])
    for i, moved_on in [0, 1, 0, 0] {
      expect savings().int_at("versions.{i}.saving.moved_on") == moved_on
      expect savings().int_at("versions.{i}.saving.remedial_elsewhere") == 1
    }
  })
}

// ## Margins

test "a saving says how far chance may have moved it" {
  with_one_pass_school(5, () => {
    add_first_ten()
    for path in ["versions.0.saving", "versions.0.by_experience.0.saving"] {
      expect saving_at(savings(), path) == "0.500 ± 0.381, 5 against 5"
    }

    expect_list(["1 on 1: 0.500 ± 0.381, 5 against 5, saves_time"])
  })
}

test "a version's margin comes from just the bands that have a saving" {
  with_one_pass_school(5, () => {
    add_three_bands()
    expect ranking().int_at("exercises.0.with_simulator.proficient") == 15
    expect saving_at(savings(), "versions.0.saving") == "0.318 ± 0.192, 11 against 12"
    expect_list(["1 on 1: 0.318 ± 0.192, 11 against 12, saves_time"])
  })
}
