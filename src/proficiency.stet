// Finds when a student became proficient at a maneuver, and what it took them to get there.

// Higher is better. The range fits a scale of 1 to 5 as well as a percentage.
pub type Grade = Int where 0 <= it <= 100

pub type RunLength = Int where 1 <= it <= 100

pub const max_minutes = 24 * 60
pub type Minutes = Int where 1 <= it <= max_minutes

pub data Standard { passing_grade: Grade, required_run: RunLength }

// One graded go at a maneuver. It has no simulator version if it was flown in an aircraft.
pub data Attempt { started_at: Moment, simulator_version_id: Int?, minutes: Minutes, grade: Grade }

fn Attempt.is_in_aircraft(self) -> Bool { @simulator_version_id is none }

pub type Progress {
  pub readonly proficient_at: Moment?,  // When the attempt that completed the run started.
  pub readonly aircraft_minutes: Int,
  pub readonly simulator_minutes: Int,
  pub readonly simulator_version_ids: Set<Int>,
  pub readonly first_version_id: Int?,
  pub readonly is_remedial: Bool,
}
  claim @simulator_version_ids.is_empty() or @simulator_minutes >= 1

// The definition of proficiency: the latest aircraft attempts are a full run of passing grades.
pub spec fn ends_with_run(attempts: [Attempt], standard: Standard) -> Bool {
  flights = attempts.filter(attempt => attempt.simulator_version_id is none)
  flights.size >= standard.required_run
    and every i in flights.size - standard.required_run..flights.size {
      flights[i].grade >= standard.passing_grade
    }
}

// The attempts that count. An attempt doesn't if a run was completed before it.
pub spec fn until_proficient(attempts: [Attempt], standard: Standard) -> [Attempt] {
  claim result.size <= attempts.size and result == attempts[..result.size]
  claim every n in 0..result.size { not ends_with_run(attempts[..n], standard) }
  claim result.size == attempts.size or ends_with_run(result, standard)

  if any n in 0..attempts.size { ends_with_run(attempts[..n], standard) } {
    until_proficient(attempts[..attempts.size - 1], standard)
  } else {
    attempts
  }
}

// Returns how many attempts it took to complete the first run, or none if there's no run yet.
fn attempts_to_proficiency(attempts: [Attempt], standard: Standard) -> Size? {
  claim if result is some(n) {
    1 <= n <= attempts.size and ends_with_run(attempts[..n], standard)
  }

  claim every n in 0..=attempts.size {
    if ends_with_run(attempts[..n], standard) { result is some(first) and first <= n }
  }

  var run = 0
  for at, attempt in attempts {
    spec flights = attempts[..at].filter(each => each.simulator_version_id is none)

    // `run` counts the passes since the last failing grade in an aircraft.
    invariant every i in flights.size - run..flights.size {
      flights[i].grade >= standard.passing_grade
    }

    invariant run == flights.size or flights[flights.size - run - 1].grade < standard.passing_grade

    // No run has been completed yet, so the one that's returned is the first.
    invariant every n in 0..=at { not ends_with_run(attempts[..n], standard) }

    if not attempt.is_in_aircraft() { continue }
    run = if attempt.grade >= standard.passing_grade { run + 1 } else { 0 }
    if run == standard.required_run { return at + 1 }
  }

  none
}

pub spec fn minutes_in_aircraft(attempts: [Attempt]) -> Int {
  attempts.sum(each => if each.simulator_version_id is none { each.minutes } else { 0 })
}

pub spec fn minutes_in_simulators(attempts: [Attempt]) -> Int {
  attempts.sum(each => if each.simulator_version_id is none { 0 } else { each.minutes })
}

// The definition of remedial practice: a failure in an aircraft, with no simulator attempt before
// it and some after it.
pub spec fn failed_before_practice(attempts: [Attempt], standard: Standard) -> Bool {
  any i, attempt in attempts {
    attempt.grade < standard.passing_grade
      and (every earlier in 0..=i { attempts[earlier].simulator_version_id is none })
      and any later in i..attempts.size { attempts[later].simulator_version_id is not none }
  }
}

fn is_remedial(attempts: [Attempt], standard: Standard) -> Bool {
  claim result == failed_before_practice(attempts, standard)

  first_practice = attempts.find_where(each => not each.is_in_aircraft()) else return false
  attempts[..first_practice].any(each => each.grade < standard.passing_grade)
}

// Whether `progress` has the minutes and the simulator versions of just these attempts.
spec fn adds_up(progress: Progress, counted: [Attempt]) -> Bool {
  progress.aircraft_minutes == minutes_in_aircraft(counted)
    and progress.simulator_minutes == minutes_in_simulators(counted)
    and every id: Int {
      progress.simulator_version_ids.has(id)
        == counted.any(each => each.simulator_version_id == some(id))
    }
}

// Takes all of one student's attempts at one maneuver, oldest first.
pub fn assess(attempts: [Attempt], standard: Standard) -> Progress {
  require every i in 1..attempts.size { attempts[i - 1].started_at < attempts[i].started_at }

  // Only the attempts up to the end of the first run count. With no run, the student is still
  // learning, and everything so far counts.
  spec counting = until_proficient(attempts, standard)
  claim adds_up(result, counting)
  claim result.first_version_id == counting.filter_map(each => each.simulator_version_id).first()
  claim result.is_remedial == failed_before_practice(counting, standard)
  claim result.proficient_at
    == if ends_with_run(counting, standard) { counting.last()?.started_at } else { none }

  // Nobody is called proficient on the strength of a simulator.
  claim if result.proficient_at is not none {
    attempts.count(
      each => each.simulator_version_id is none and each.grade >= standard.passing_grade
    ) >= standard.required_run
  }

  needed = attempts_to_proficiency(attempts, standard)
  counted = attempts[..needed else attempts.size]
  proof run_has_passes(attempts, counted.size, standard)
  version_ids = counted.filter_map(each => each.simulator_version_id)
  Progress {
    proficient_at: needed.map(n => attempts[n - 1].started_at),
    aircraft_minutes: counted.sum(each => if each.is_in_aircraft() { each.minutes } else { 0 }),
    simulator_minutes: counted.sum(each => if each.is_in_aircraft() { 0 } else { each.minutes }),
    simulator_version_ids: Set.of(version_ids),
    first_version_id: version_ids.first(),
    is_remedial: is_remedial(counted, standard),
  }
}

proof fn run_has_passes(attempts: [Attempt], n: Size, standard: Standard) {
  require n <= attempts.size
  claim if ends_with_run(attempts[..n], standard) {
    attempts.count(each => {
      each.simulator_version_id is none and each.grade >= standard.passing_grade
    }) >= standard.required_run
  }

  if not ends_with_run(attempts[..n], standard) { return }
  flights = attempts[..n].filter(each => each.simulator_version_id is none)
  start = flights.size - standard.required_run
  prove flights[start..].count(each => each.grade >= standard.passing_grade)
    == standard.required_run
  prove flights.count(each => each.grade >= standard.passing_grade) >= standard.required_run
  prove attempts == attempts[..n] + attempts[n..]
}

// Nothing that a student does once they're proficient can change their figures.
pub proof fn later_attempts_never_count(attempts: [Attempt], so_far: Size, standard: Standard) {
  require so_far <= attempts.size
  require every i in 1..attempts.size { attempts[i - 1].started_at < attempts[i].started_at }

  claim if assess(attempts[..so_far], standard).proficient_at is not none {
    assess(attempts, standard) == assess(attempts[..so_far], standard)
  }
}
