// The list of exercises: what it has, and in which order. Its verdicts are in verdicts.tests.
import server/scenarios { anonymous }
import /src/main { with_server }
import ./helpers {
  add_account, add_first_ten, add_group, add_three_bands, admin, enroll, expect_list, hour_on,
  lines_of, ranking, with_one_pass_school,
}

with main

// ## Entries and their order

test "every role gets the same list, which has no student's name" {
  with_one_pass_school(5, () => {
    (bo, ann) = (add_account("bo", :builder), add_account("ann", :instructor))
    expect ranking().body == `{"minimum_group_size":5,"exercises":[]}`

    add_first_ten()
    for caller in [bo, ann, admin()] {
      expect caller.get("/exercises").body
        == `{"minimum_group_size":5,"exercises":[{`
          + `"maneuver":{"id":1,"name":"Stall","passing_grade":3,"required_run":1},`
          + `"version":{"id":1,"name":"v1"},"with_simulator":{"proficient":5,"still_learning":0},`
          + `"without_simulator":{"proficient":5,"still_learning":0},`
          + `"saving":{"students":5,"simulator_minutes":300,"aircraft_minutes":350,`
          + `"aircraft_minutes_saved":150.000,"saved_per_simulator_minute":0.500,`
          + `"margin":0.381,"remedial_students":0,"moved_on":0,"compared_with":5,`
          + `"remedial_elsewhere":0},"verdict":"saves_time","students_needed":0}]}`
    }
  })
}

test "exercises are ranked by their low ends, and then by the students that they need" {
  with_one_pass_school(5, () => {
    for maneuver in [2, 1] { add_first_ten(maneuver) }
    add_group([hour_on(2)], [10, 20, 60, 100, 110])
    add_group([hour_on(3)], [110, 120, 130, 140, 150])
    add_group([hour_on(5)], [70; 3])
    for version in [4, 5, 5] { _ = enroll(admin(), [hour_on(version)]) }
    add_group([hour_on(1), hour_on(6)], [70])

    expect_list([
      "1 on 1: 0.500 ± 0.381, 5 against 5, 1 moved on, saves_time",
      "2 on 1: 0.500 ± 0.381, 5 against 5, saves_time",
      "1 on 2: 0.667 ± 0.817, 5 against 5, unclear",
      "1 on 3: -0.500 ± 0.381, 5 against 5, costs_time",
      "1 on 5: too_few, needs 2",
      "1 on 4: too_few, needs 5",
    ])
  })
}

test "the students needed are for the nearest band, even if nobody in it has used the version" {
  with_one_pass_school(5, () => {
    add_group([hour_on(1)], [70])
    add_group([], [100; 6], prior_hours: 50)
    expect_list(["1 on 1: too_few, needs 5"])
  })
}

test "the largest minimum still gets a list" {
  with_one_pass_school(Int.max_value(), () => {
    _ = enroll(admin(), [hour_on(1)])
    expect_list(["1 on 1: too_few, needs 18446744073709551614"])
  })
}

// ## One band

test "the list can be made from one band alone" {
  with_one_pass_school(5, () => {
    add_three_bands()
    middle = admin().get("/exercises?experience=hours_50_to_249")
    expect middle.int_at("exercises.0.with_simulator.proficient") == 6
    expect lines_of(middle) == ["1 on 1: 0.167 ± 0.204, 6 against 7, unclear"]

    top = admin().get("/exercises?experience=hours_250_and_up")
    expect top.int_at("exercises.0.with_simulator.proficient") == 4
    expect lines_of(top) == ["1 on 1: too_few, needs 3"]
    expect lines_of(admin().get("/exercises?experience=hours_10_to_49")) == []
  })
}

test "an experience that isn't one band's name is refused" {
  with_server(() => {
    for value in [
      "beginner", "", "0", "HOURS_0_TO_9", "hours_0_to_9%20", "%ff", "hours_0_to_9&experience=x",
    ] {
      reply = admin().get("/exercises?experience={value}")
      expect reply.status() == 400 and reply.contains("experience")
    }

    expect anonymous().get("/exercises?experience=beginner").status() == 401
  })
}
