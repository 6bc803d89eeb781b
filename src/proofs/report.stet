// Steps toward the claims in report_rules.stet and exercise_rules.stet.
part of report

pub proof fn same_graduates_same_savings(
  ours: Groups,
  theirs: Groups,
  version: SimulatorVersion,
  minimum: GroupSize,
) {
  require ours.same_but_for_learners(theirs)

  claim same_savings(
    report_version(ours, version, minimum),
    report_version(theirs, version, minimum),
  )

  our_bands = report_version(ours, version, minimum).by_experience
  their_bands = report_version(theirs, version, minimum).by_experience
  prove every i in 0..our_bands.size { our_bands[i].saving == their_bands[i].saving }
  prove our_bands.filter_map(band => band.saving) == their_bands.filter_map(band => band.saving)
}

proof fn same_groups_same_report(
  ours: Groups,
  theirs: Groups,
  version: SimulatorVersion,
  minimum: GroupSize,
) {
  require ours.same_as(theirs)

  claim report_version(ours, version, minimum) == report_version(theirs, version, minimum)

  same_graduates_same_savings(ours, theirs, version, minimum)
}

proof fn total_reaches_the_minimum(all: Groups, version: SimulatorVersion, minimum: GroupSize) {
  spec reported = report_version(all, version, minimum)
  claim if reported.saving is some(total) { total.students >= minimum }

  shown = reported.by_experience.filter_map(band => band.saving)
  prove every saving in shown { saving.students >= minimum }
}
