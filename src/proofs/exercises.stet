// Steps toward the claims in exercise_rules.stet.
part of exercises

proof fn saving_has_full_groups(
  cohort: Cohort,
  version: SimulatorVersion,
  experience: Experience?,
  minimum: GroupSize,
) {
  claim if saving_in(report_version(cohort.groups(), version, minimum), experience) is not none {
    has_full_groups(cohort, version, experience, minimum)
  }

  prove every band: Experience {
    cohort.groups().get(:no_simulator, band).proficient == cohort.proficient_in(:no_simulator, band)
      and cohort.groups().get(:one_version(version.id.value), band).proficient
        == cohort.proficient_in(:one_version(version.id.value), band)
  }

  if experience is some(asked) { prove Experience.all[Int(asked)] == asked }
}

proof fn same_saving_in(ours: VersionReport, theirs: VersionReport, experience: Experience?) {
  require report.same_savings(ours, theirs)

  claim saving_in(ours, experience) == saving_in(theirs, experience)
}
