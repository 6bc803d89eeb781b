// The rules about verdicts, proved all the way from the students' attempts to a maneuver's entries.
part of exercises

// No exercise is said to save or cost time unless the logbook has enough proficient students on
// both sides of it, in a band that was asked for, and its whole range is on that side of zero.
pub proof fn verdicts_need_evidence(
  students: ManeuverCohort,
  versions: [SimulatorVersion],
  experience: Experience?,
  minimum: GroupSize,
) {
  claim every entry in exercises_of(students, versions, experience, minimum) {
    if entry.verdict is not :too_few {
      has_full_groups(students.cohort, entry.version, experience, minimum)
    }
  }

  claim every entry in exercises_of(students, versions, experience, minimum) {
    every thousandths: Int {
      if may_be(entry.saving, thousandths) {
        (entry.verdict is not :saves_time or thousandths > 0)
          and (entry.verdict is not :costs_time or thousandths < 0)
      }
    }
  }

  prove every entry in exercises_of(students, versions, experience, minimum) {
    if entry.saving is not none {
      has_full_groups(students.cohort, entry.version, experience, minimum)
    }
  } by {
    saving_has_full_groups(students.cohort, entry.version, experience, minimum)
  }
}

spec fn has_full_groups(
  cohort: Cohort,
  version: SimulatorVersion,
  experience: Experience?,
  minimum: GroupSize,
) -> Bool {
  not compared_bands(cohort, version, experience, minimum).is_empty()
}

spec fn compared_bands(
  cohort: Cohort,
  version: SimulatorVersion,
  experience: Experience?,
  minimum: GroupSize,
) -> [Experience] {
  Experience.all.filter(band => is_compared(band, cohort, version, experience, minimum))
}

// Whether the band was asked for, and has enough proficient students on both sides.
spec fn is_compared(
  band: Experience,
  cohort: Cohort,
  version: SimulatorVersion,
  experience: Experience?,
  minimum: GroupSize,
) -> Bool {
  (experience is none or experience == some(band))
    and cohort.proficient_in(:one_version(version.id.value), band) >= minimum
    and cohort.proficient_in(:no_simulator, band) >= minimum
}

// A saving counts just the logbook's proficient students, in the bands that are compared.
pub proof fn counts_come_from_the_logbook(
  students: ManeuverCohort,
  versions: [SimulatorVersion],
  experience: Experience?,
  minimum: GroupSize,
) {
  claim every entry in exercises_of(students, versions, experience, minimum) {
    if entry.saving is some(saving) {
      has_right_counts(saving, students.cohort, entry.version, experience, minimum)
    }
  } by {
    saving_has_right_counts(students.cohort, entry.version, experience, minimum)
  }
}

spec fn has_right_counts(
  saving: Saving,
  cohort: Cohort,
  version: SimulatorVersion,
  experience: Experience?,
  minimum: GroupSize,
) -> Bool {
  id = version.id.value
  bands = compared_bands(cohort, version, experience, minimum)
  saving.students == bands.sum(band => cohort.proficient_in(:one_version(id), band))
    and saving.compared_with == bands.sum(band => cohort.proficient_in(:no_simulator, band))
    and saving.moved_on == bands.sum(band => cohort.count_moved_on(id, band))
    and saving.remedial_elsewhere == bands.sum(band => cohort.count_remedial_elsewhere(id, band))
}

// However the students are grouped, no version is praised on a figure that many of its own students
// are missing from. In the bands that are compared, over four stayed for each one who moved on.
pub proof fn praise_needs_students_who_stayed(
  students: ManeuverCohort,
  versions: [SimulatorVersion],
  experience: Experience?,
  minimum: GroupSize,
) {
  claim every entry in exercises_of(students, versions, experience, minimum) {
    if entry.verdict is :saves_time {
      few_moved_on(students.cohort, entry.version, experience, minimum)
    }
  }

  counts_come_from_the_logbook(students, versions, experience, minimum)
}

spec fn few_moved_on(
  cohort: Cohort,
  version: SimulatorVersion,
  experience: Experience?,
  minimum: GroupSize,
) -> Bool {
  bands = compared_bands(cohort, version, experience, minimum)
  bands.sum(band => cohort.proficient_in(:one_version(version.id.value), band))
    > 4 * bands.sum(band => cohort.count_moved_on(version.id.value, band))
}

// Nor is one condemned against a comparison group that many of its strugglers are missing from. In
// those bands, over four used no simulator for each one who was sent to another for remedial
// practice.
pub proof fn blame_needs_a_fair_comparison(
  students: ManeuverCohort,
  versions: [SimulatorVersion],
  experience: Experience?,
  minimum: GroupSize,
) {
  claim every entry in exercises_of(students, versions, experience, minimum) {
    if entry.verdict is :costs_time {
      few_remedial_elsewhere(students.cohort, entry.version, experience, minimum)
    }
  }

  counts_come_from_the_logbook(students, versions, experience, minimum)
}

spec fn few_remedial_elsewhere(
  cohort: Cohort,
  version: SimulatorVersion,
  experience: Experience?,
  minimum: GroupSize,
) -> Bool {
  bands = compared_bands(cohort, version, experience, minimum)
  bands.sum(band => cohort.proficient_in(:no_simulator, band))
    > 4 * bands.sum(band => cohort.count_remedial_elsewhere(version.id.value, band))
}

// Whether the minutes saved per simulator minute may really be this. With no saving, they may be
// anything.
spec fn may_be(measured: Saving?, thousandths: Int) -> Bool {
  saving = measured else return true
  -saving.margin.units
    <= thousandths - saving.saved_per_simulator_minute.units
    <= saving.margin.units
}

// An entry has the saving and both headcounts that the report shows, for the whole version or for
// the band that was asked for. So no learner in the comparison group is hidden.
pub proof fn entries_agree_with_the_report(
  students: ManeuverCohort,
  versions: [SimulatorVersion],
  experience: Experience?,
  minimum: GroupSize,
) {
  spec all = students.cohort.groups()
  claim every entry in exercises_of(students, versions, experience, minimum) {
    reported = report_version(all, entry.version, minimum)
    if experience is some(asked) {
      any band in reported.by_experience {
        band.experience == asked
          and entry.saving == band.saving
          and entry.with_simulator == band.with_simulator
          and entry.without_simulator == band.without_simulator
      }
    } else {
      entry.saving == reported.saving
        and entry.with_simulator == reported.with_simulator
        and entry.without_simulator == headcount(all, :no_simulator, Experience.all)
    }
  } by {
    if experience is some(asked) { prove Experience.all[Int(asked)] == asked }
  }
}

// Two cohorts that differ only in who is still learning, and in what was logged after a run, give
// an exercise the same verdict and the same saving, which has its margin and its counts.
pub proof fn only_graduates_move_a_verdict(
  maneuver: Maneuver,
  ours: Cohort,
  theirs: Cohort,
  version: SimulatorVersion,
  experience: Experience?,
  minimum: GroupSize,
) {
  require ours.standard == theirs.standard
  require is_permutation(
    cohorts.graduates(ours.counted(), ours.standard),
    cohorts.graduates(theirs.counted(), theirs.standard),
  )

  claim if Exercise(maneuver, ours.groups(), version, experience, minimum) returns our_entry {
    if Exercise(maneuver, theirs.groups(), version, experience, minimum) returns their_entry {
      our_entry.saving == their_entry.saving and our_entry.verdict == their_entry.verdict
    }
  }

  cohorts.only_graduates_matter(ours, theirs)
  if experience is none {
    report.same_graduates_same_savings(ours.groups(), theirs.groups(), version, minimum)
  }
}
