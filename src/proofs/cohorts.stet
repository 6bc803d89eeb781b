// Steps toward the claims in cohorts.stet and report_rules.stet.
part of cohorts

proof fn outcomes_stand_for_attempts(
  outcomes: [Outcome],
  counted: [Training],
  standard: Standard,
  practice: Practice,
  band: Experience,
) {
  require outcomes.size == counted.size
  require every i, outcome in outcomes { is_outcome_of(outcome, counted[i], standard) }

  spec members = counted.filter(each => each.is_in(practice, band))
  spec finished = graduates(members, standard)
  claim finished.size == outcomes.count(each => each.is_in(practice, band) and each.is_proficient)
  claim members.size - finished.size
    == outcomes.count(each => each.is_in(practice, band) and not each.is_proficient)
  claim finished.count(each => failed_before_practice(each.attempts, standard)) == outcomes.count(
    each => each.is_in(practice, band) and each.is_proficient and each.is_remedial
  )
  claim finished.sum(each => minutes_in_aircraft(each.attempts))
    == outcomes.sum(each => if each.is_in(practice, band) and each.is_proficient {
      each.aircraft_minutes
    } else {
      0
    })

  claim finished.sum(each => square(minutes_in_aircraft(each.attempts)))
    == outcomes.sum(each => if each.is_in(practice, band) and each.is_proficient {
      square(each.aircraft_minutes)
    } else {
      0
    })

  claim finished.sum(each => minutes_in_simulators(each.attempts))
    == outcomes.sum(each => if each.is_in(practice, band) and each.is_proficient {
      each.simulator_minutes
    } else {
      0
    })

  if outcomes.is_empty() { return }
  n = outcomes.size - 1
  outcomes_stand_for_attempts(outcomes[..n], counted[..n], standard, practice, band)
  prove outcomes[n].is_in(practice, band) == counted[n].is_in(practice, band)
  prove counted == counted[..n] + [counted[n]]
}

proof fn outcomes_stand_for_absentees(
  outcomes: [Outcome],
  counted: [Training],
  standard: Standard,
  id: Int,
  band: Experience,
) {
  require outcomes.size == counted.size
  require every i, outcome in outcomes { is_outcome_of(outcome, counted[i], standard) }

  spec finished = graduates(counted, standard)
  claim finished.count(each => band.covers(each.prior_hours) and each.moved_on_from() == some(id))
    == outcomes.count(each => each.counts_as_moved_on(id, band))
  claim finished.count(
    each => band.covers(each.prior_hours) and each.is_remedial_elsewhere(id, standard)
  ) == outcomes.count(each => each.counts_as_remedial_elsewhere(id, band))

  if outcomes.is_empty() { return }
  n = outcomes.size - 1
  outcomes_stand_for_absentees(outcomes[..n], counted[..n], standard, id, band)
  prove (outcomes[n].experience == band) == band.covers(counted[n].prior_hours)
  prove counted == counted[..n] + [counted[n]]
}

pub proof fn only_graduates_matter(ours: Cohort, theirs: Cohort) {
  require ours.standard == theirs.standard
  require is_permutation(
    graduates(ours.counted(), ours.standard),
    graduates(theirs.counted(), theirs.standard),
  )

  claim ours.groups().same_but_for_learners(theirs.groups())

  prove every practice: Practice {
    every band: Experience {
      Group { ..ours.groups().get(practice, band), still_learning: 0 }
        == Group { ..theirs.groups().get(practice, band), still_learning: 0 }
    }
  } by {
    same_totals(ours.counted(), theirs.counted(), ours.standard, practice, band)
  }
}

pub proof fn only_counted_attempts_matter(ours: Cohort, theirs: Cohort) {
  require ours.standard == theirs.standard
  require is_permutation(ours.counted(), theirs.counted())

  claim ours.groups().same_as(theirs.groups())

  only_graduates_matter(ours, theirs)
  prove every practice: Practice {
    every band: Experience {
      ours.groups().get(practice, band) == theirs.groups().get(practice, band)
    }
  } by {
    permutation_filter(ours.counted(), theirs.counted(), each => each.is_in(practice, band))
  }
}

proof fn same_totals(
  ours: [Training],
  theirs: [Training],
  standard: Standard,
  practice: Practice,
  band: Experience,
) {
  require is_permutation(graduates(ours, standard), graduates(theirs, standard))

  spec a = graduates(ours.filter(each => each.is_in(practice, band)), standard)
  spec b = graduates(theirs.filter(each => each.is_in(practice, band)), standard)
  claim a.size == b.size
  claim a.count(each => failed_before_practice(each.attempts, standard))
    == b.count(each => failed_before_practice(each.attempts, standard))
  claim a.sum(each => minutes_in_aircraft(each.attempts))
    == b.sum(each => minutes_in_aircraft(each.attempts))
  claim a.sum(each => square(minutes_in_aircraft(each.attempts)))
    == b.sum(each => square(minutes_in_aircraft(each.attempts)))
  claim a.sum(each => minutes_in_simulators(each.attempts))
    == b.sum(each => minutes_in_simulators(each.attempts))

  // Leaving the learners out first gives the same group, so `a` is `b` in another order.
  filters_commute(ours, standard, practice, band)
  filters_commute(theirs, standard, practice, band)
  permutation_filter(
    graduates(ours, standard),
    graduates(theirs, standard),
    each => each.is_in(practice, band),
  )
}

proof fn filters_commute(
  counted: [Training],
  standard: Standard,
  practice: Practice,
  band: Experience,
) {
  claim graduates(counted.filter(each => each.is_in(practice, band)), standard)
    == graduates(counted, standard).filter(each => each.is_in(practice, band))
}
