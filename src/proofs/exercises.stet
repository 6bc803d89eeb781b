// Steps toward the claims in exercise_rules.stet.
part of exercises

proof fn saving_has_full_groups(
  cohort: Cohort,
  version: SimulatorVersion,
  experience: Experience?,
  minimum: GroupSize,
) {
  claim if saving_of(cohort.groups(), version, experience, minimum) is not none {
    has_full_groups(cohort, version, experience, minimum)
  }

  prove every band: Experience {
    cohort.groups().get(:no_simulator, band).proficient == cohort.proficient_in(:no_simulator, band)
      and cohort.groups().get(:one_version(version.id.value), band).proficient
        == cohort.proficient_in(:one_version(version.id.value), band)
  }
}

proof fn saving_has_right_counts(
  cohort: Cohort,
  version: SimulatorVersion,
  experience: Experience?,
  minimum: GroupSize,
) {
  claim if saving_of(cohort.groups(), version, experience, minimum) is some(saving) {
    has_right_counts(saving, cohort, version, experience, minimum)
  }

  prove every band: Experience {
    cohort.groups().get(:no_simulator, band).proficient == cohort.proficient_in(:no_simulator, band)
      and cohort.groups().get(:one_version(version.id.value), band).proficient
        == cohort.proficient_in(:one_version(version.id.value), band)
  }

  if experience is none {
    reported = report_version(cohort.groups(), version, minimum)
    counts_add_up(reported.by_experience, Experience.all, cohort, version, minimum)
  }
}

proof fn counts_add_up(
  reported: [BandReport],
  bands: [Experience],
  cohort: Cohort,
  version: SimulatorVersion,
  minimum: GroupSize,
) {
  spec id = version.id.value

  require reported.size == bands.size
  require every i, band in bands {
    (reported[i].saving is not none) == is_compared(band, cohort, version, none, minimum)
  }

  require every i, band in bands {
    if reported[i].saving is some(saving) {
      saving.students == cohort.proficient_in(:one_version(id), band)
        and saving.compared_with == cohort.proficient_in(:no_simulator, band)
        and saving.moved_on == cohort.count_moved_on(id, band)
        and saving.remedial_elsewhere == cohort.count_remedial_elsewhere(id, band)
    }
  }

  spec shown = reported.filter_map(band => band.saving)
  spec compared = bands.filter(band => is_compared(band, cohort, version, none, minimum))
  claim shown.sum(each => each.students)
    == compared.sum(band => cohort.proficient_in(:one_version(id), band))
  claim shown.sum(each => each.compared_with)
    == compared.sum(band => cohort.proficient_in(:no_simulator, band))
  claim shown.sum(each => each.moved_on) == compared.sum(band => cohort.count_moved_on(id, band))
  claim shown.sum(each => each.remedial_elsewhere)
    == compared.sum(band => cohort.count_remedial_elsewhere(id, band))

  if bands.is_empty() { return }
  n = bands.size - 1
  counts_add_up(reported[..n], bands[..n], cohort, version, minimum)
  prove reported == reported[..n] + [reported[n]]
  prove bands == bands[..n] + [bands[n]]
}
