import ./proficiency { Attempt, Grade, Minutes, Standard }

test experience_of {
  0       => :hours_0_to_9
  9       => :hours_0_to_9
  10      => :hours_10_to_49
  49      => :hours_10_to_49
  50      => :hours_50_to_249
  249     => :hours_50_to_249
  250     => :hours_250_and_up
  100_000 => :hours_250_and_up
}

// The student practices for 30 minutes on each version, and then flies once. A grade of 3 passes.
fn flew(prior_hours: PriorHours, version_ids: [Int], minutes: Minutes, grade: Grade) -> Outcome {
  var attempts = version_ids.map(id => Attempt {
    started_at: Moment.epoch() + 1h * id,
    simulator_version_id: id,
    minutes: 30,
    grade,
  })

  attempts.push(Attempt {
    started_at: Moment.epoch() + 24h,
    simulator_version_id: none,
    minutes,
    grade,
  })

  Outcome(prior_hours, proficiency.assess(attempts, Standard { passing_grade: 3, required_run: 1 }))
}

fn finished(prior_hours: PriorHours, version_ids: [Int], aircraft_minutes: Minutes) -> Outcome {
  flew(prior_hours, version_ids, aircraft_minutes, 3)
}

test "students are grouped by their experience and the version that they used" {
  groups = tally([
    finished(0, [], 100),
    finished(9, [], 120),
    finished(10, [], 70),
    finished(0, [1], 80),
    finished(0, [2], 90),
    finished(0, [1, 2], 50),
  ])

  expect groups.get(:no_simulator, :hours_0_to_9)
    == Group { proficient: 2, aircraft_minutes: 220, squared_aircraft_minutes: 24_400 }
  expect groups.get(:no_simulator, :hours_10_to_49)
    == Group { proficient: 1, aircraft_minutes: 70, squared_aircraft_minutes: 4900 }
  expect groups.get(:one_version(1), :hours_0_to_9) == Group {
    proficient: 1,
    aircraft_minutes: 80,
    squared_aircraft_minutes: 6400,
    simulator_minutes: 30,
  }

  expect groups.get(:several_versions, :hours_0_to_9).proficient == 1
  expect groups.get(:one_version(1), :hours_10_to_49) == Group {}
}

test "a student who is still learning is counted, but their minutes aren't" {
  groups = tally([flew(0, [1], 500, 2)])
  expect groups.get(:one_version(1), :hours_0_to_9) == Group { still_learning: 1 }
}
