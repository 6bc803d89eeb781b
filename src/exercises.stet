// The builders' ranking of the exercises, each of which is one maneuver on one simulator version.
// Its figures come from the same functions as the maneuvers' reports, and are proved to agree with
// them in exercise_rules.stet.
part exercise_rules, proofs/exercises

import error
import json { Json }
import settings
import tasks
import time
import server/http
import server/verbs { Verbs }
import ./access { Builder }
import ./cohorts { Cohort }
import ./evidence { ManeuverCohort }
import ./groups { Experience, Groups, Practice }
import ./maneuvers { Maneuver }
import ./queries
import ./report { BandReport, Headcount, headcount, report_version }
import ./savings { Figure, GroupSize, Policy, Saving }
import ./simulators { SimulatorVersion }

pub fn add_routes(edit router: http.Router<access.Token>) {
  router.read("GET /exercises", list_exercises)
}

data Ranking is Json { minimum_group_size: Int, exercises: List<Exercise> }

data Exercise {
  maneuver: Maneuver,
  version: SimulatorVersion,
  with_simulator: Headcount,
  without_simulator: Headcount,
  saving: Saving?,
  verdict: Verdict,
  students_needed: u64,  // Up to twice the minimum, which may be any Int.
}

Exercise is Json { writes_null = true }

type Verdict = too_few | saves_time | costs_time | unclear

data Filter { experience: Experience? = none, since: time.Date? = none }
Filter is http.Query { null_is_none = false }

fn list_exercises(_: Builder, request: http.Request, filter: Filter) -> Ranking {
  claim before Cohort.new(_, date) { date == filter.since }

  queries.check_names(request, ["experience", "since"])
  minimum = settings.Given<Policy>.get().minimum_group_size
  gathered = evidence.read(none, filter.since)
  versions_by_id = Map.of(gathered.versions, version => (version.id.value, version))
  var exercises = List<Exercise>()
  for _, students in gathered.by_maneuver {
    used = students.cohort.version_ids().map(id => versions_by_id[id])
    exercises.append(exercises_of(students, used, filter.experience, minimum))
    if not tasks.yield_now() {
      fail error.unavailable("The request ended before the list did.")
    }
  }

  Ranking { minimum_group_size: minimum, exercises: ranked(exercises) }
}

fn exercises_of(
  students: ManeuverCohort,
  versions: [SimulatorVersion],
  experience: Experience?,
  minimum: GroupSize,
) -> List<Exercise> {
  claim every entry in result {
    entry
      == Exercise(students.maneuver, students.cohort.groups(), entry.version, experience, minimum)
  }

  all = students.cohort.groups()
  versions
    .map(version => Exercise(students.maneuver, all, version, experience, minimum))
    .filter(each => each.with_simulator.proficient + each.with_simulator.still_learning > 0)
}

// With an `experience`, it's made from that band alone.
fn Exercise.new(
  maneuver: Maneuver,
  all: Groups,
  version: SimulatorVersion,
  experience: Experience?,
  minimum: GroupSize,
) -> Exercise {
  claim result.maneuver == maneuver and result.version == version
  claim result.saving == saving_of(all, version, experience, minimum)
  claim result.verdict == verdict_on(result.saving)

  practice = Practice.one_version(version.id.value)
  bands: List<Experience> = if experience is some(band) { [band] } else { Experience.all }
  saving = saving_of(all, version, experience, minimum)
  Exercise {
    maneuver,
    version,
    with_simulator: headcount(all, practice, bands),
    without_simulator: headcount(all, :no_simulator, bands),
    saving,
    verdict: verdict_on(saving),
    students_needed: bands.map(band => shortfall(all, practice, band, minimum)).min()
      else panic("there's always a band"),
  }
}

fn saving_of(
  all: Groups,
  version: SimulatorVersion,
  experience: Experience?,
  minimum: GroupSize,
) -> Saving? {
  band = experience else return report_version(all, version, minimum).saving
  savings.in_band(all, version.id.value, band, minimum)
}

// How many more proficient students would give this band a saving.
fn shortfall(all: Groups, practice: Practice, band: Experience, minimum: GroupSize) -> u64 {
  u64(max(minimum - all.get(practice, band).proficient, 0))
    + u64(max(minimum - all.get(:no_simulator, band).proficient, 0))
}

fn verdict_on(measured: Saving?) -> Verdict {
  // This is README.md's table. It spells the quarter out, so that it checks `is_under_a_quarter`.
  claim (result is :too_few) == (measured is none)
  claim if measured is some(shown) {
    (ratio, margin) = (shown.saved_per_simulator_minute.units, shown.margin.units)
    (result is :saves_time) == (ratio > margin and 4 * shown.moved_on < shown.students)
      and (result is :costs_time)
        == (-ratio > margin
          and 4 * shown.remedial_students < shown.students
          and 4 * shown.remedial_elsewhere < shown.compared_with)
  }

  saving = measured else return :too_few

  // Those who moved on to another version may well have been this one's slower students.
  if saving.low_end() > 0 and is_under_a_quarter(saving.moved_on, saving.students) {
    return :saves_time
  }

  // Students who were sent to practice because they were failing would have flown longer anyway.
  // Those who were sent here slow this group down, and those sent elsewhere speed the other one up.
  is_seldom_remedial = is_under_a_quarter(saving.remedial_students, saving.students)
    and is_under_a_quarter(saving.remedial_elsewhere, saving.compared_with)
  if saving.high_end() < 0 and is_seldom_remedial { :costs_time } else { :unclear }
}

fn is_under_a_quarter(count: Int, group_size: Int) -> Bool { 4 * count < group_size }

fn ranked(take exercises: List<Exercise>) -> List<Exercise> {
  claim is_permutation(result, old exercises)

  exercises.sort_by(
    each => (
      each.saving is none,
      if each.saving is some(saving) { -saving.low_end().units } else { 0 },
      each.students_needed,
      each.maneuver.id.value,
      each.version.id.value,
    )
  )

  exercises
}
