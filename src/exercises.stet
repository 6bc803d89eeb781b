// The builders' ranking of the exercises, each of which is one maneuver on one simulator version.
// It's made from the maneuvers' reports, so that it can't disagree with them.
part exercise_rules, proofs/exercises

import error
import json { Json }
import settings
import tasks
import time
import server/http
import server/verbs { Verbs }
import ./access { Builder }
import ./cohorts { Cohort }
import ./evidence { ManeuverCohort }
import ./groups { Experience, Groups }
import ./maneuvers { Maneuver }
import ./queries
import ./report { BandReport, Headcount, VersionReport, report_version }
import ./savings { Figure, GroupSize, Policy, Saving }
import ./simulators { SimulatorVersion }

pub fn add_routes(edit router: http.Router<access.Token>) {
  router.read("GET /exercises", list_exercises)
}

data Ranking is Json { minimum_group_size: Int, exercises: List<Exercise> }

data Exercise {
  maneuver: Maneuver,
  version: SimulatorVersion,
  with_simulator: Headcount,
  without_simulator: Headcount,
  saving: Saving?,
  verdict: Verdict,
  students_needed: u64,  // Up to twice the minimum, which may be any Int.
}

Exercise is Json { writes_null = true }

type Verdict = too_few | saves_time | costs_time | unclear

data Filter { experience: Experience? = none, since: time.Date? = none }
Filter is http.Query { null_is_none = false }

fn list_exercises(_: Builder, request: http.Request, filter: Filter) -> Ranking {
  claim before Cohort.new(_, date) { date == filter.since }

  queries.check_names(request, ["experience", "since"])
  minimum = settings.Given<Policy>.get().minimum_group_size
  gathered = evidence.read(none, filter.since)
  versions_by_id = Map.of(gathered.versions, version => (version.id.value, version))
  var exercises = List<Exercise>()
  for _, students in gathered.by_maneuver {
    used = students.cohort.version_ids().map(id => versions_by_id[id])
    exercises.append(exercises_of(students, used, filter.experience, minimum))
    if not tasks.yield_now() {
      fail error.unavailable("The request ended before the list did.")
    }
  }

  Ranking { minimum_group_size: minimum, exercises: ranked(exercises) }
}

fn exercises_of(
  students: ManeuverCohort,
  versions: [SimulatorVersion],
  experience: Experience?,
  minimum: GroupSize,
) -> List<Exercise> {
  // Each entry is made from its version's part of the maneuver's report.
  claim every entry in result {
    entry == Exercise(
      students.maneuver,
      report_version(students.cohort.groups(), entry.version, minimum),
      experience,
      minimum,
    )
  }

  all = students.cohort.groups()
  versions
    .map(version => report_version(all, version, minimum))
    .map(reported => Exercise(students.maneuver, reported, experience, minimum))
    .filter(each => each.with_simulator.proficient + each.with_simulator.still_learning > 0)
}

// With an `experience`, it's made from that band alone.
fn Exercise.new(
  maneuver: Maneuver,
  reported: VersionReport,
  experience: Experience?,
  minimum: GroupSize,
) -> Exercise {
  claim result.maneuver == maneuver and result.version == reported.version
  claim if experience is some(asked) {
    result.with_simulator == reported.by_experience[Int(asked)].with_simulator
  } else {
    result.with_simulator == reported.with_simulator
  }

  claim if experience is some(asked) {
    result.without_simulator == reported.by_experience[Int(asked)].without_simulator
  } else {
    result.without_simulator.proficient
        == reported.by_experience.sum(band => band.without_simulator.proficient)
      and result.without_simulator.still_learning
        == reported.by_experience.sum(band => band.without_simulator.still_learning)
  }

  claim result.saving == saving_in(reported, experience)
  claim result.verdict == verdict_on(result.saving)

  (with_simulator, without_simulator, saving, students_needed) = if experience is some(chosen) {
    band = reported.by_experience[Int(chosen)]
    (band.with_simulator, band.without_simulator, band.saving, shortfall(band, minimum))
  } else {
    bands = reported.by_experience
    control = Headcount {
      proficient: bands.sum(band => band.without_simulator.proficient),
      still_learning: bands.sum(band => band.without_simulator.still_learning),
    }

    fewest = bands.map(band => shortfall(band, minimum)).min() else panic("a report has every band")
    (reported.with_simulator, control, reported.saving, fewest)
  }

  Exercise {
    maneuver,
    version: reported.version,
    with_simulator,
    without_simulator,
    saving,
    verdict: verdict_on(saving),
    students_needed,
  }
}

spec fn saving_in(reported: VersionReport, experience: Experience?) -> Saving? {
  asked = experience else return reported.saving
  try reported.by_experience.map(band => band.saving).get(Int(asked))
}

// How many more proficient students would give this band a saving.
fn shortfall(band: BandReport, minimum: GroupSize) -> u64 {
  u64(max(minimum - band.with_simulator.proficient, 0))
    + u64(max(minimum - band.without_simulator.proficient, 0))
}

fn verdict_on(measured: Saving?) -> Verdict {
  claim (result is :too_few) == (measured is none)
  claim if measured is some(shown) {
    (ratio, margin) = (shown.saved_per_simulator_minute.units, shown.margin.units)
    (result is :saves_time) == (ratio > margin and 4 * shown.moved_on < shown.students)
      and (result is :costs_time)
        == (-ratio > margin
          and 4 * shown.remedial_students < shown.students
          and 4 * shown.remedial_elsewhere < shown.compared_with)
  }

  saving = measured else return :too_few

  // Those who moved on to another version may well have been this one's slower students.
  if saving.low_end() > 0 and 4 * saving.moved_on < saving.students { return :saves_time }

  // Students who were sent to practice because they were failing would have flown longer anyway.
  // Those who were sent here slow this group down, and those sent elsewhere speed the other one up.
  is_seldom_remedial = 4 * saving.remedial_students < saving.students
    and 4 * saving.remedial_elsewhere < saving.compared_with
  if saving.high_end() < 0 and is_seldom_remedial { :costs_time } else { :unclear }
}

fn ranked(take exercises: List<Exercise>) -> List<Exercise> {
  claim is_permutation(result, old exercises)

  exercises.sort_by(
    each => (
      each.saving is none,
      if each.saving is some(saving) { -saving.low_end().units } else { 0 },
      each.students_needed,
      each.maneuver.id.value,
      each.version.id.value,
    )
  )

  exercises
}
