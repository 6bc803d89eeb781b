// The spec's rules, proved all the way from the students' attempts to the report. The database
// returns students in no particular order, so the rules that compare two cohorts allow any.
part of report

// Two cohorts that differ only in what students did once they were proficient get the same report.
pub proof fn later_minutes_never_move_the_report(
  maneuver: Maneuver,
  ours: Cohort,
  theirs: Cohort,
  versions: [SimulatorVersion],
  minimum: GroupSize,
) {
  require ours.standard == maneuver.standard() and theirs.standard == maneuver.standard()
  require is_permutation(ours.counted(), theirs.counted())

  claim Report(maneuver, ours, versions, minimum) == Report(maneuver, theirs, versions, minimum)

  cohorts.only_counted_attempts_matter(ours, theirs)
  prove every version in versions {
    report_version(ours.groups(), version, minimum)
      == report_version(theirs.groups(), version, minimum)
  } by {
    same_groups_same_report(ours.groups(), theirs.groups(), version, minimum)
  }
}

// If they also differ in who is still learning, or in what those students logged, they still get
// the same savings.
pub proof fn learners_never_move_a_saving(
  maneuver: Maneuver,
  ours: Cohort,
  theirs: Cohort,
  versions: [SimulatorVersion],
  minimum: GroupSize,
) {
  require ours.standard == maneuver.standard() and theirs.standard == maneuver.standard()
  require is_permutation(
    cohorts.graduates(ours.counted(), ours.standard),
    cohorts.graduates(theirs.counted(), theirs.standard),
  )

  spec our_report = Report(maneuver, ours, versions, minimum)
  spec their_report = Report(maneuver, theirs, versions, minimum)
  claim every i in 0..versions.size {
    same_savings(our_report.versions[i], their_report.versions[i])
  }

  cohorts.only_graduates_matter(ours, theirs)
  prove every i in 0..versions.size {
    same_savings(our_report.versions[i], their_report.versions[i])
  } by {
    same_graduates_same_savings(ours.groups(), theirs.groups(), versions[i], minimum)
  }
}

pub spec fn same_savings(ours: VersionReport, theirs: VersionReport) -> Bool {
  ours.saving == theirs.saving
    and ours.by_experience.map(band => band.saving) == theirs.by_experience.map(band => band.saving)
}

// A saving is shown just when the logbook has enough proficient students on both sides of it. So no
// report shows the minutes of fewer students than the minimum.
pub proof fn savings_need_two_full_groups(
  maneuver: Maneuver,
  cohort: Cohort,
  versions: [SimulatorVersion],
  minimum: GroupSize,
) {
  require cohort.standard == maneuver.standard()

  spec report = Report(maneuver, cohort, versions, minimum)
  claim every entry in report.versions {
    every band in entry.by_experience {
      (band.saving is not none)
        == (cohort.proficient_in(:one_version(entry.version.id.value), band.experience) >= minimum
          and cohort.proficient_in(:no_simulator, band.experience) >= minimum)
    }
  }

  claim every entry in report.versions {
    if entry.saving is some(total) { total.students >= minimum }
  }

  prove every entry in report.versions {
    if entry.saving is some(total) { total.students >= minimum }
  } by {
    total_reaches_the_minimum(cohort.groups(), entry.version, minimum)
  }
}
