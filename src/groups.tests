test experience_of {
  0       => :hours_0_to_9
  9       => :hours_0_to_9
  10      => :hours_10_to_49
  49      => :hours_10_to_49
  50      => :hours_50_to_249
  249     => :hours_50_to_249
  250     => :hours_250_and_up
  100_000 => :hours_250_and_up
}

fn finished(prior_hours: PriorHours, version_ids: [Int], aircraft_minutes: Int) -> Outcome {
  progress = Progress {
    proficient_at: Moment.epoch(),
    aircraft_minutes,
    simulator_minutes: 30 * version_ids.size,
    simulator_version_ids: Set.of(version_ids),
  }

  Outcome(prior_hours, progress)
}

test "students are grouped by their experience and the version that they used" {
  groups = tally([
    finished(0, [], 100),
    finished(9, [], 120),
    finished(10, [], 70),
    finished(0, [1], 80),
    finished(0, [2], 90),
    finished(0, [1, 2], 50),
  ])

  expect groups.get(:no_simulator, :hours_0_to_9) == Group { proficient: 2, aircraft_minutes: 220 }
  expect groups.get(:no_simulator, :hours_10_to_49) == Group { proficient: 1, aircraft_minutes: 70 }
  expect groups.get(:one_version(1), :hours_0_to_9)
    == Group { proficient: 1, aircraft_minutes: 80, simulator_minutes: 30 }
  expect groups.get(:several_versions, :hours_0_to_9).proficient == 1
  expect groups.get(:one_version(1), :hours_10_to_49) == Group {}
}

test "a student who is still learning is counted, but their minutes aren't" {
  groups = tally([Outcome { ..finished(0, [1], 500), is_proficient: false }])
  expect groups.get(:one_version(1), :hours_0_to_9) == Group { still_learning: 1 }
}
