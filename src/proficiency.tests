const two_passes = Standard { passing_grade: 3, required_run: 2 }

data Try { version: Int?, minutes: Minutes, grade: Grade }

fn air(minutes: Minutes, grade: Grade) -> Try { Try { version: none, minutes, grade } }
fn sim(version: Int, minutes: Minutes, grade: Grade) -> Try { Try { version, minutes, grade } }
fn day(n: Int) -> Moment { Moment.epoch() + 24h * n }

// The tries are flown a day apart, from day 0.
fn progress_of(tries: [Try], standard: Standard = two_passes) -> Progress {
  var attempts = List<Attempt>()
  for n, each in tries {
    attempts.push(Attempt {
      started_at: day(n),
      simulator_version_id: each.version,
      minutes: each.minutes,
      grade: each.grade,
    })
  }

  assess(attempts, standard)
}

test "a student with no attempts is still learning" {
  progress = progress_of([])
  expect progress.proficient_at is none and progress.aircraft_minutes == 0
}

test "the passing grade itself passes, and the run's own minutes count" {
  progress = progress_of([air(30, 2), air(20, 3), air(10, 3)])
  expect progress.proficient_at == day(2) and progress.aircraft_minutes == 60
}

test "a failing grade in an aircraft starts the run again" {
  expect progress_of([air(10, 5), air(10, 2), air(10, 5)]).proficient_at is none
  expect progress_of([air(10, 5), air(10, 2), air(10, 5), air(10, 4)]).proficient_at == day(3)
}

test "simulator grades neither add to a run nor break it" {
  expect progress_of([sim(1, 10, 5), sim(1, 10, 5), air(10, 5)]).proficient_at is none
  expect progress_of([air(10, 5), sim(1, 10, 0), air(10, 5)]).proficient_at == day(2)
}

test "nothing after the run counts, even a failing grade or another simulator" {
  progress = progress_of([sim(1, 45, 3), air(10, 4), air(15, 4), air(99, 1), sim(2, 99, 5)])
  expect progress == Progress {
    proficient_at: day(2),
    aircraft_minutes: 25,
    simulator_minutes: 45,
    simulator_version_ids: Set.of([1]),
    first_version_id: 1,
    is_remedial: false,
  }
}

test "a run of one ends at the first pass in an aircraft" {
  one_pass = Standard { passing_grade: 70, required_run: 1 }
  expect progress_of([air(10, 69), sim(1, 5, 90), air(10, 70)], one_pass).proficient_at == day(2)
}

test "practice is remedial if a failure in an aircraft came before all of it" {
  expect progress_of([air(10, 2), sim(1, 10, 5)]).is_remedial
  expect progress_of([air(10, 2), air(10, 3), sim(1, 10, 5)]).is_remedial
  expect not progress_of([air(10, 3), sim(1, 10, 5)]).is_remedial
  expect not progress_of([sim(1, 10, 1), air(10, 2), sim(1, 10, 5)]).is_remedial
  expect not progress_of([air(10, 2), air(10, 3), air(10, 3), sim(1, 10, 5)]).is_remedial
}
