// Sorts the students of one maneuver into comparison groups, by their prior experience and their
// simulator practice. Nothing here says who a student is.
import json { Json }
import ./proficiency { Progress }

// Whole hours of flight before the student enrolled.
pub type PriorHours = Int where 0 <= it <= 100_000

// Students count as similar if they're in the same band.
pub type Experience = hours_0_to_9 | hours_10_to_49 | hours_50_to_249 | hours_250_and_up
pub Experience is Json

pub table experience_of(hours: PriorHours) -> Experience {
  0..=9    => :hours_0_to_9
  10..=49  => :hours_10_to_49
  50..=249 => :hours_50_to_249
  else     => :hours_250_and_up
}

pub spec fn Experience.covers(self, hours: Int) -> Bool {
  match self {
    :hours_0_to_9 => hours < 10
    :hours_10_to_49 => 10 <= hours < 50
    :hours_50_to_249 => 50 <= hours < 250
    :hours_250_and_up => 250 <= hours
  }
}

// What a student used before they were proficient. If that was several versions, there's no telling
// which one helped.
pub type Practice = no_simulator | one_version(Int) | several_versions

fn practice_of(version_ids: Set<Int>) -> Practice {
  claim (result is :no_simulator) == version_ids.is_empty()
  claim (result is :several_versions) == (version_ids.size > 1)
  claim if result is :one_version(id) { version_ids.has(id) }

  match version_ids.keys() {
    [] => :no_simulator
    [id] => :one_version(id)
    else => :several_versions
  }
}

// How one student did at the maneuver.
pub type Outcome {
  pub readonly experience: Experience,
  pub readonly practice: Practice,
  pub readonly moved_on_from: Int?,  // The first version that they used, if they used several.
  pub readonly is_proficient: Bool,
  pub readonly is_remedial: Bool,
  pub readonly aircraft_minutes: Int,
  pub readonly simulator_minutes: Int,
}
  claim @practice is :no_simulator or @simulator_minutes >= 1

pub fn Outcome.new(prior_hours: PriorHours, progress: Progress) -> Outcome {
  claim every band: Experience { (result.experience == band) == band.covers(prior_hours) }
  claim result.is_proficient == (progress.proficient_at is not none)
  claim result.is_remedial == progress.is_remedial
  claim result.aircraft_minutes == progress.aircraft_minutes
  claim result.simulator_minutes == progress.simulator_minutes

  // A version gets the credit just when the student used it and no other.
  spec used = progress.simulator_version_ids
  claim match result.practice {
    :no_simulator => every id: Int { not used.has(id) }
    :one_version(only) => every id: Int { used.has(id) == (id == only) }
    :several_versions => any one in used {
      any other in used { one != other }
    }
  }

  claim result.moved_on_from
    == if result.practice is :several_versions { progress.first_version_id } else { none }

  practice = practice_of(progress.simulator_version_ids)
  Outcome {
    experience: experience_of(prior_hours),
    practice,
    moved_on_from: if practice is :several_versions { progress.first_version_id } else { none },
    is_proficient: progress.proficient_at is not none,
    is_remedial: progress.is_remedial,
    aircraft_minutes: progress.aircraft_minutes,
    simulator_minutes: progress.simulator_minutes,
  }
}

// Apart from `still_learning`, these are totals for the proficient students alone.
pub data Group {
  proficient: Int = 0,
  still_learning: Int = 0,
  remedial: Size = 0,
  aircraft_minutes: Int = 0,
  squared_aircraft_minutes: i128 = 0,  // Each student's are squared before they're added.
  simulator_minutes: Int = 0,
}

fn Group.add(edit self, outcome: Outcome) {
  if not outcome.is_proficient {
    @still_learning += 1
    return
  }

  @proficient += 1
  if outcome.is_remedial { @remedial += 1 }
  @aircraft_minutes += outcome.aircraft_minutes
  @squared_aircraft_minutes += i128(outcome.aircraft_minutes) * outcome.aircraft_minutes
  @simulator_minutes += outcome.simulator_minutes
}

// A band's proficient students who are in neither of a version's two groups, and whose absence may
// tilt its saving.
pub data Absentees { moved_on: Int = 0, remedial_elsewhere: Int = 0 }

pub type Groups {
  by_kind: Map<(Practice, Experience), Group> = Map(),
  whole_bands: Map<Experience, Group> = Map(),    // Everyone in a band, whatever their practice.
  moved_on: Map<(Int, Experience), Int> = Map(),  // Proficient students, by the version they left.
}
  // Everyone who practiced did so for at least a minute, so a saving never divides by zero.
  claim every kind, group in @by_kind {
    kind.0 is :no_simulator or group.simulator_minutes >= group.proficient
  }

pub fn Groups.get(self, practice: Practice, experience: Experience) -> Group {
  claim practice is :no_simulator or result.simulator_minutes >= result.proficient

  @by_kind.get((practice, experience)) else Group {}
}

pub fn Groups.absentees(self, version_id: Int, experience: Experience) -> Absentees {
  // Every remedial student practiced, so those who aren't in this version's group did so elsewhere.
  // Adding up the other versions' groups instead would be slow in a school with many versions.
  whole_band = @whole_bands.get(experience) else Group {}
  here = @get(:one_version(version_id), experience)
  Absentees {
    moved_on: @moved_on.get((version_id, experience)) else 0,
    remedial_elsewhere: whole_band.remedial - here.remedial,
  }
}

pub spec fn Groups.same_absentees(self, other: Groups) -> Bool {
  every id: Int {
    every band: Experience { @absentees(id, band) == other.absentees(id, band) }
  }
}

pub spec fn Groups.same_as(self, other: Groups) -> Bool {
  @same_absentees(other) and every practice: Practice {
    every band: Experience { @get(practice, band) == other.get(practice, band) }
  }
}

pub spec fn Groups.same_but_for_learners(self, other: Groups) -> Bool {
  @same_absentees(other) and every practice: Practice {
    every band: Experience {
      Group { ..@get(practice, band), still_learning: 0 }
        == Group { ..other.get(practice, band), still_learning: 0 }
    }
  }
}

// Whether `group` describes exactly the students who had this practice and this experience.
spec fn describes(
  group: Group,
  outcomes: [Outcome],
  practice: Practice,
  experience: Experience,
) -> Bool {
  group.proficient
      == outcomes.count(each => each.is_in(practice, experience) and each.is_proficient)
    and group.still_learning
      == outcomes.count(each => each.is_in(practice, experience) and not each.is_proficient)
    and group.remedial == outcomes.count(each => {
      each.is_in(practice, experience) and each.is_proficient and each.is_remedial
    })
    and group.aircraft_minutes
      == outcomes.sum(each => if each.is_in(practice, experience) and each.is_proficient {
        each.aircraft_minutes
      } else {
        0
      })
    and group.squared_aircraft_minutes
      == outcomes.sum(each => if each.is_in(practice, experience) and each.is_proficient {
        square(each.aircraft_minutes)
      } else {
        0
      })
    and group.simulator_minutes
      == outcomes.sum(each => if each.is_in(practice, experience) and each.is_proficient {
        each.simulator_minutes
      } else {
        0
      })
}

spec fn describes_absentees(
  absentees: Absentees,
  outcomes: [Outcome],
  version_id: Int,
  experience: Experience,
) -> Bool {
  absentees.moved_on == outcomes.count(each => each.counts_as_moved_on(version_id, experience))
    and absentees.remedial_elsewhere
      == outcomes.count(each => each.counts_as_remedial_elsewhere(version_id, experience))
}

pub spec fn Outcome.counts_as_moved_on(self, version_id: Int, experience: Experience) -> Bool {
  @is_proficient and @experience == experience and @moved_on_from == some(version_id)
}

pub spec fn Outcome.counts_as_remedial_elsewhere(
  self,
  version_id: Int,
  experience: Experience,
) -> Bool {
  @is_proficient
    and @experience == experience
    and @is_remedial
    and @practice != :one_version(version_id)
}

pub spec fn square(n: Int) -> Int { n * n }

pub spec fn Outcome.is_in(self, practice: Practice, experience: Experience) -> Bool {
  @practice == practice and @experience == experience
}

pub fn tally(outcomes: [Outcome]) -> Groups {
  claim every practice: Practice {
    every experience: Experience {
      describes(result.get(practice, experience), outcomes, practice, experience)
    }
  }

  claim every id: Int {
    every experience: Experience {
      describes_absentees(result.absentees(id, experience), outcomes, id, experience)
    }
  }

  var groups = Groups {}
  for at, outcome in outcomes {
    invariant every practice: Practice {
      every experience: Experience {
        describes(groups.get(practice, experience), outcomes[..at], practice, experience)
      }
    }

    invariant every id: Int {
      every experience: Experience {
        describes_absentees(groups.absentees(id, experience), outcomes[..at], id, experience)
      }
    }

    groups.by_kind.get_or_insert((outcome.practice, outcome.experience), Group {}).add(outcome)
    groups.whole_bands.get_or_insert(outcome.experience, Group {}).add(outcome)
    if outcome.is_proficient and outcome.moved_on_from is some(id) {
      groups.moved_on.increment((id, outcome.experience))
    }
  }

  groups
}
