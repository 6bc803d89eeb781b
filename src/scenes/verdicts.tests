// When an exercise is said to save or cost time, and what mustn't pass for either.
import /src/main { with_server }
import /src/model { Flight }
import ./helpers {
  add_first_ten, add_group, admin, enroll, expect_list, fail_in, headcount, hour_on, lines_of,
  log_attempt, on_day, open_school, pass_in, ranking, saving_at, savings, usual_five,
  with_one_pass_school,
}

with main

// ## Chance

test "the same saving from two students a group may be chance" {
  with_one_pass_school(2, () => {
    add_group([], [90, 110])
    add_group([hour_on(1)], [60, 80])
    expect_list(["1 on 1: 0.500 ± 0.943, 2 against 2, unclear"])
  })
}

test "a range that just touches zero, once it's rounded, is unclear" {
  with_one_pass_school(5, () => {
    add_group([], [86, 93, 100, 107, 114])
    add_group([hour_on(1)], [70, 77, 84, 91, 98])
    add_group([hour_on(2)], [69, 76, 83, 90, 97])
    add_group([hour_on(3)], [102, 109, 116, 123, 130])

    expect_list([
      "1 on 2: 0.283 ± 0.267, 5 against 5, saves_time",
      "1 on 1: 0.267 ± 0.267, 5 against 5, unclear",
      "1 on 3: -0.267 ± 0.267, 5 against 5, unclear",
    ])
  })
}

// Seven in ten of a hundred students need one lesson, and so do all of the other five.
fn add_lucky_school(hundred_begin_with: [Flight], five_begin_with: [Flight]) {
  add_group(hundred_begin_with, [60; 70])
  add_group(hundred_begin_with, [120; 30])
  add_group(five_begin_with, [60; 5])
}

test "five lucky students don't make a version save time" {
  with_one_pass_school(5, () => {
    add_lucky_school([], [hour_on(1)])
    expect_list(["1 on 1: 0.300 ± 0.418, 5 against 100, unclear"])
  })
}

test "five lucky students with no simulator don't make a version cost time" {
  with_one_pass_school(5, () => {
    add_lucky_school([hour_on(1)], [])
    expect_list(["1 on 1: -0.300 ± 0.418, 100 against 5, unclear"])
  })
}

test "a lucky band takes its wider margin before the bands are added up" {
  with_one_pass_school(5, () => {
    add_lucky_school([], [hour_on(1)])
    for (count, minutes) in [(4, 95), (12, 100), (4, 105)] {
      add_group([], List.filled(count, minutes), prior_hours: 50)
    }

    add_group([hour_on(1)], [30, 50, 70, 90, 110], prior_hours: 50)
    expect saving_at(savings(), "versions.0.by_experience.2.saving")
      == "0.500 ± 0.493, 5 against 20"
    expect_list(["1 on 1: 0.400 ± 0.316, 10 against 120, saves_time"])
  })
}

// ## Students who moved on

test "a useless version doesn't save time because its slower students moved on" {
  with_one_pass_school(5, () => {
    add_group([], [60; 10])
    add_group([fail_in(60)], [60; 10])
    add_group([hour_on(1)], [60; 10])
    add_group([hour_on(1), fail_in(60), hour_on(2)], [60; 10])
    expect_list(["1 on 1: 0.500 ± 0.339, 10 against 20, 10 moved on, unclear"])
  })
}

test "a version saves time until a quarter as many have moved on as have stayed" {
  with_one_pass_school(5, () => {
    add_group([hour_on(1)], [70; 8])
    add_group([], [100; 12])
    add_group([hour_on(1), hour_on(2)], [60])
    expect_list(["1 on 1: 0.500 ± 0.000, 8 against 12, 1 moved on, saves_time"])

    before = savings().json_at("versions.0.saving")
    others: List<(Int, List<Flight>)> = [
      (0, [hour_on(2), hour_on(1), pass_in(60)]),   // They began on the other version.
      (0, [hour_on(1), hour_on(2), fail_in(60)]),   // They're still learning.
      (50, [hour_on(1), hour_on(2), pass_in(60)]),  // Their band has no saving.
    ]

    for (prior_hours, flights) in others {
      _ = enroll(admin(), flights, prior_hours)
      expect savings().json_at("versions.0.saving") == before
    }

    log_attempt(admin(), 1, on_day(2), hour_on(2))  // That's after their run.
    expect savings().json_at("versions.0.saving") == before
    expect_list(["1 on 1: 0.500 ± 0.000, 8 against 12, 1 moved on, saves_time"])

    add_group([hour_on(1), hour_on(2)], [60])
    expect_list(["1 on 1: 0.500 ± 0.000, 8 against 12, 2 moved on, unclear"])
  })
}

// Five beginners use no simulator, five use each version, and two move on from the first.
fn with_upgraded_school(scene: fn()) {
  with_server(minimum: 5, () => {
    _ = open_school(required_run: 1)
    add_group([], [100; 5])
    add_group([hour_on(1)], [70; 5])
    add_group([hour_on(2)], [85; 5])
    add_group([hour_on(1), hour_on(2)], [60; 2])
    scene()
  })
}

fn add_ten_with_50_hours() {
  add_group([], [100; 5], prior_hours: 50)
  add_group([hour_on(1)], [70; 5], prior_hours: 50)
}

test "a version that's unclear because students moved on still ranks by its low end" {
  with_upgraded_school(() => {
    expect_list([
      "1 on 1: 0.500 ± 0.000, 5 against 5, 2 moved on, unclear",
      "1 on 2: 0.250 ± 0.000, 5 against 5, saves_time",
    ])
  })
}

test "those who moved on are weighed against all who stayed, in the bands that were asked for" {
  with_upgraded_school(() => {
    add_ten_with_50_hours()
    second = "1 on 2: 0.250 ± 0.000, 5 against 5, saves_time"
    expect_list(["1 on 1: 0.500 ± 0.000, 10 against 10, 2 moved on, saves_time", second])
    expect lines_of(admin().get("/exercises?experience=hours_0_to_9"))
      == ["1 on 1: 0.500 ± 0.000, 5 against 5, 2 moved on, unclear", second]
    expect lines_of(admin().get("/exercises?experience=hours_50_to_249"))
      == ["1 on 1: 0.500 ± 0.000, 5 against 5, saves_time"]
  })
}

// ## Remedial practice

test "a student is remedial if they failed in an aircraft before any practice, until that's voided" {
  with_one_pass_school(5, () => {
    add_group([fail_in(30), hour_on(1)], [100, 100])
    add_group([hour_on(1)], [130; 5])
    add_group([], usual_five)
    _ = enroll(admin(), [
      Flight { minutes: 30, version: 1, grade: 1 },
      fail_in(30),
      Flight { minutes: 30, version: 1 },
      pass_in(100),
    ])

    expect_list(["1 on 1: -0.500 ± 0.259, 8 against 5, 2 remedial, unclear"])
    expect admin().post("/attempts/1/void", "").status() == 200
    expect_list(["1 on 1: -0.438 ± 0.293, 8 against 5, 1 remedial, costs_time"])
  })
}

test "remedial students stay in the figures" {
  with_one_pass_school(5, () => {
    add_group([], usual_five)
    add_group([fail_in(30), hour_on(1)], [20, 30, 40, 50, 60])
    expect_list(["1 on 1: 0.500 ± 0.381, 5 against 5, 5 remedial, saves_time"])
  })
}

test "remedial practice on one version doesn't make another cost time" {
  with_one_pass_school(5, () => {
    add_group([], [60; 10])
    add_group([fail_in(60), hour_on(2)], [60; 10])
    add_group([hour_on(1)], [60; 10])
    add_group([hour_on(1), fail_in(60)], [60; 10])
    expect_list([
      "1 on 1: -0.500 ± 0.339, 20 against 10, 10 remedial elsewhere, unclear",
      "1 on 2: -1.000 ± 0.000, 10 against 10, 10 remedial, unclear",
    ])
  })
}

test "a version costs time until those remedial elsewhere are a quarter of its comparison group" {
  with_one_pass_school(5, () => {
    add_group([], [70; 12])
    add_group([hour_on(1)], [100; 8])
    add_group([fail_in(60), hour_on(2)], [60])
    add_group([fail_in(60), hour_on(2), hour_on(1)], [60])
    costs_time = "1 on 1: -0.500 ± 0.000, 8 against 12, 2 remedial elsewhere, costs_time"
    expect_list([costs_time, "1 on 2: too_few, needs 4"])

    before = savings().json_at("versions.0.saving")
    others: List<(Int, List<Flight>)> = [
      (0, [hour_on(2), fail_in(60), pass_in(60)]),   // They practiced before they failed.
      (0, [fail_in(60), hour_on(2)]),                // They're still learning.
      (50, [fail_in(60), hour_on(2), pass_in(60)]),  // Their band has no saving.
    ]

    for (prior_hours, flights) in others {
      _ = enroll(admin(), flights, prior_hours)
      expect savings().json_at("versions.0.saving") == before
      expect_list([costs_time, "1 on 2: too_few, needs 3"])
    }

    add_group([fail_in(60), hour_on(1), hour_on(2)], [60])
    expect_list([
      "1 on 1: -0.500 ± 0.000, 8 against 12, 1 moved on, 3 remedial elsewhere, unclear",
      "1 on 2: too_few, needs 3",
    ])
  })
}

// ## Learners and later attempts

test "learners and later attempts move no verdict, until a run is voided" {
  with_one_pass_school(5, () => {
    add_first_ten()
    before = ranking().body
    for id in 1..=10 {
      log_attempt(admin(), id, on_day(11), Flight { minutes: 500, version: 2 })
      log_attempt(admin(), id, on_day(12), fail_in(500))
    }

    _ = enroll(admin(), [fail_in(500), hour_on(1)])
    _ = enroll(admin(), [fail_in(500)])
    expect ranking().body == before.replace(headcount(5, 0), headcount(5, 1))

    expect admin().post("/attempts/1/void", "").int_at("minutes") == 80
    expect_list(["1 on 1: too_few, needs 1", "1 on 2: too_few, needs 6"])
  })
}

test "the list shows who is still learning with no simulator, though they move no verdict" {
  with_one_pass_school(5, () => {
    add_group([], [50, 60, 70, 80, 90])
    for _ in 0..20 { _ = enroll(admin(), [fail_in(60)]) }
    add_group([], [60], prior_hours: 50)
    add_group([hour_on(1)], usual_five)
    expect_list(["1 on 1: -0.500 ± 0.381, 5 against 5, costs_time"])

    at = "exercises.0.without_simulator"
    expect ranking().json_at(at) == headcount(6, 20)
    expect admin().get("/exercises?experience=hours_0_to_9").json_at(at) == headcount(5, 20)
  })
}

test "a longer run turns past students back into learners, until it's changed back" {
  with_upgraded_school(() => {
    add_ten_with_50_hours()
    before = ranking().body

    expect admin().patch("/maneuvers/1", `{"required_run":2}`).status() == 200
    expect_list(["1 on 1: too_few, needs 10", "1 on 2: too_few, needs 10"])
    for i in 0..2 {
      expect ranking().json_at("exercises.{i}.without_simulator") == headcount(0, 10)
    }

    expect admin().patch("/maneuvers/1", `{"required_run":1}`).status() == 200
    expect ranking().body == before
  })
}
