// The students who are compared at one maneuver. The claims here tie each comparison group to the
// attempts that its students logged, though the program only keeps an Outcome for each of them.
part proofs/cohorts

import time
import ./groups { Experience, Group, Groups, Outcome, Practice, PriorHours, square }
import ./histories { History }
import ./proficiency {
  Attempt, Standard, ends_with_run, failed_before_practice, minutes_in_aircraft,
  minutes_in_simulators, until_proficient,
}

// One student's attempts at the maneuver, oldest first.
pub spec data Training { prior_hours: PriorHours, attempts: List<Attempt> }

pub type Cohort {
  pub readonly standard: Standard,
  pub readonly since: time.Date?,
  outcomes: List<Outcome> = [],
  logged: ProofOnly<List<Training>> = proof_only([]),
}
  claim @outcomes.size == @logged.size
  claim every i, outcome in @outcomes {
    is_outcome_of(outcome, @logged[i].counted(@standard), @standard)
  }

  // No group rests on older training.
  claim every training in @logged { training.is_recent(@since) }

pub fn Cohort.new(standard: Standard, since: time.Date?) -> Cohort {
  claim result.standard == standard and result.since == since and result.logged.is_empty()

  Cohort { standard, since }
}

// A student who began before `since` is left out altogether. Their later attempts alone would pass
// for a whole training, with too few minutes and perhaps in the wrong group.
pub fn Cohort.add(edit self, history: History) {
  spec training = Training { prior_hours: history.prior_hours, attempts: history.attempts() }
  claim @standard == old @standard and @since == old @since
  claim @logged == if training.is_recent(@since) { old @logged + [training] } else { old @logged }

  attempts = history.attempts()
  if @since is some(date) {
    cutoff = date.start_of_day()
    if attempts.any(each => each.started_at < cutoff) { return }
  }

  outcome = Outcome(history.prior_hours, proficiency.assess(attempts, @standard))

  // This spares the prover a long search for the Cohort's claim.
  prove is_outcome_of(outcome, training.counted(@standard), @standard)
  @outcomes.push(outcome)
  @logged = proof_only(@logged + [Training { prior_hours: history.prior_hours, attempts }])
}

// Nothing that a student does once they're proficient decides whether they're in a cohort.
pub proof fn later_attempts_never_decide_who_is_recent(
  training: Training,
  standard: Standard,
  since: time.Date?,
) {
  require every attempt in training.attempts {
    training.attempts[0].started_at <= attempt.started_at
  }

  claim training.is_recent(since) == training.counted(standard).is_recent(since)
}

// The versions whose groups have anyone in them.
pub fn Cohort.version_ids(self) -> Set<Int> {
  Set.of(@outcomes.filter_map(each => if each.practice is :one_version(id) {
    some(id)
  } else {
    none
  }))
}

pub fn Cohort.groups(self) -> Groups {
  claim every practice: Practice {
    every band: Experience {
      is_group_of(
        result.get(practice, band),
        @counted().filter(each => each.is_in(practice, band)),
        @standard,
      )
    }
  }

  claim every id: Int {
    every band: Experience {
      result.absentees(id, band).moved_on == @count_moved_on(id, band)
        and result.absentees(id, band).remedial_elsewhere == @count_remedial_elsewhere(id, band)
    }
  }

  all = groups.tally(@outcomes)
  prove every practice: Practice {
    every band: Experience {
      is_group_of(
        all.get(practice, band),
        @counted().filter(each => each.is_in(practice, band)),
        @standard,
      )
    }
  } by {
    outcomes_stand_for_attempts(@outcomes, @counted(), @standard, practice, band)
  }

  prove every id: Int {
    every band: Experience {
      all.absentees(id, band).moved_on == @count_moved_on(id, band)
        and all.absentees(id, band).remedial_elsewhere == @count_remedial_elsewhere(id, band)
    }
  } by {
    outcomes_stand_for_absentees(@outcomes, @counted(), @standard, id, band)
  }

  all
}

// ## The terms of the claims

// Whether all of it took place on that day in UTC, or later.
spec fn Training.is_recent(self, since: time.Date?) -> Bool {
  date = since else return true
  every attempt in @attempts { attempt.started_at >= date.start_of_day() }
}

spec fn Training.counted(self, standard: Standard) -> Training {
  Training { ..self, attempts: until_proficient(@attempts, standard) }
}

// Everyone's training, without what they did once they were proficient.
pub spec fn Cohort.counted(self) -> [Training] { @logged.map(each => each.counted(@standard)) }

spec fn Training.practice(self) -> Practice {
  used = @attempts.filter_map(each => each.simulator_version_id)
  first = used.first() else return :no_simulator
  if used.all(id => id == first) { :one_version(first) } else { :several_versions }
}

pub spec fn Training.is_in(self, practice: Practice, band: Experience) -> Bool {
  @practice() == practice and band.covers(@prior_hours)
}

// The version of their first practice, if they also used another.
spec fn Training.moved_on_from(self) -> Int? {
  used = @attempts.filter_map(each => each.simulator_version_id)
  first = try used.first()
  if used.all(id => id == first) { none } else { first }
}

// Whether their practice was remedial, and was on another version alone or on several.
spec fn Training.is_remedial_elsewhere(self, version_id: Int, standard: Standard) -> Bool {
  failed_before_practice(@attempts, standard) and @practice() != :one_version(version_id)
}

spec fn is_outcome_of(outcome: Outcome, counted: Training, standard: Standard) -> Bool {
  outcome.experience.covers(counted.prior_hours)
    and outcome.practice == counted.practice()
    and outcome.moved_on_from == counted.moved_on_from()
    and outcome.is_proficient == ends_with_run(counted.attempts, standard)
    and outcome.is_remedial == failed_before_practice(counted.attempts, standard)
    and outcome.aircraft_minutes == minutes_in_aircraft(counted.attempts)
    and outcome.simulator_minutes == minutes_in_simulators(counted.attempts)
}

// Leaves out the students who are still learning.
pub spec fn graduates(counted: [Training], standard: Standard) -> [Training] {
  counted.filter(each => ends_with_run(each.attempts, standard))
}

pub spec fn Cohort.proficient_in(self, practice: Practice, band: Experience) -> Int {
  graduates(@counted().filter(each => each.is_in(practice, band)), @standard).size
}

pub spec fn Cohort.count_moved_on(self, version_id: Int, band: Experience) -> Int {
  graduates(@counted(), @standard)
    .count(each => band.covers(each.prior_hours) and each.moved_on_from() == some(version_id))
}

pub spec fn Cohort.count_remedial_elsewhere(self, version_id: Int, band: Experience) -> Int {
  graduates(@counted(), @standard).count(
    each => band.covers(each.prior_hours) and each.is_remedial_elsewhere(version_id, @standard)
  )
}

spec fn is_group_of(group: Group, members: [Training], standard: Standard) -> Bool {
  finished = graduates(members, standard)
  group.proficient == finished.size
    and group.still_learning == members.size - finished.size
    and group.remedial == finished.count(each => failed_before_practice(each.attempts, standard))
    and group.aircraft_minutes == finished.sum(each => minutes_in_aircraft(each.attempts))
    and group.squared_aircraft_minutes
      == finished.sum(each => square(minutes_in_aircraft(each.attempts)))
    and group.simulator_minutes == finished.sum(each => minutes_in_simulators(each.attempts))
}
