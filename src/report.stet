// The builders' report: what each simulator version saves on a maneuver. It's worked out afresh
// from the logbook, and has only counts and totals.
part report_rules, proofs/report

import json { Json }
import settings
import time
import server/http
import server/verbs { Verbs }
import ./access { Builder }
import ./cohorts { Cohort }
import ./evidence
import ./groups { Experience, Groups, Practice }
import ./maneuvers { Maneuver }
import ./queries
import ./savings { GroupSize, Policy, Saving }
import ./simulators { SimulatorVersion }

pub fn add_routes(edit router: http.Router<access.Token>) {
  router.read("GET /maneuvers/:id/savings", show_savings)
}

data Report is Json {
  maneuver: Maneuver,
  minimum_group_size: Int,
  without_simulator: Headcount,
  several_versions: Headcount,
  versions: List<VersionReport>,
}

pub data VersionReport {
  version: SimulatorVersion,
  with_simulator: Headcount,
  saving: Saving?,
  by_experience: List<BandReport>,
}

pub data BandReport {
  experience: Experience,
  with_simulator: Headcount,
  without_simulator: Headcount,
  saving: Saving?,
}

VersionReport is Json { writes_null = true }
BandReport is Json { writes_null = true }

// A group's minutes are only shown in a Saving, so those of a small group never are.
pub data Headcount { proficient: Int, still_learning: Int }

data Filter { since: time.Date? = none }
Filter is http.Query { null_is_none = false }

fn show_savings(_: Builder, request: http.Request, id: Int, filter: Filter) -> Report {
  // The reply is the report on what was read, under the school's minimum.
  claim if succeeds { last Report.new returned made and result == made }
  claim before Report.new(shown, cohort, versions, least) {
    (last evidence.read(some(id), filter.since) returned found
        and shown == found.by_maneuver[id].maneuver
        and identical(cohort, found.by_maneuver[id].cohort)
        and versions == found.versions)
      and (last settings.Given<Policy>.get returned policy and least == policy.minimum_group_size)
  }

  claim before Cohort.new(_, date) { date == filter.since }

  queries.check_names(request, ["since"])
  minimum = settings.Given<Policy>.get().minimum_group_size
  gathered = evidence.read(id, filter.since)
  students = gathered.by_maneuver[id]
  Report(students.maneuver, students.cohort, gathered.versions, minimum)
}

fn Report.new(
  maneuver: Maneuver,
  cohort: Cohort,
  versions: [SimulatorVersion],
  minimum: GroupSize,
) -> Report {
  // The students were judged by the standard that the report shows.
  proved require cohort.standard == maneuver.standard()

  claim result.maneuver == maneuver and result.minimum_group_size == minimum
  claim result.without_simulator == headcount(cohort.groups(), :no_simulator, Experience.all)
  claim result.several_versions == headcount(cohort.groups(), :several_versions, Experience.all)
  claim result.versions.size == versions.size
  claim every i, version in versions {
    result.versions[i] == report_version(cohort.groups(), version, minimum)
  }

  all = cohort.groups()
  Report {
    maneuver,
    minimum_group_size: minimum,
    without_simulator: headcount(all, :no_simulator, Experience.all),
    several_versions: headcount(all, :several_versions, Experience.all),
    versions: versions.map(version => report_version(all, version, minimum)),
  }
}

pub fn report_version(all: Groups, version: SimulatorVersion, minimum: GroupSize) -> VersionReport {
  spec practice = Practice.one_version(version.id.value)
  claim result.version == version
  claim result.with_simulator == headcount(all, practice, Experience.all)

  // Each band is listed once, and compares its own two groups.
  claim result.by_experience.size == Experience.all.size
  claim every i, band in result.by_experience {
    band.experience == Experience.all[i]
      and band.with_simulator == headcount(all, practice, [band.experience])
      and band.without_simulator == headcount(all, :no_simulator, [band.experience])
      and band.saving == savings.in_band(all, version.id.value, band.experience, minimum)
  }

  claim result.saving == savings.combine(result.by_experience.filter_map(band => band.saving))

  // The version has a saving just when some band has enough students in both of its groups.
  claim (result.saving is not none) == Experience.all.any(band => {
    all.get(:one_version(version.id.value), band).proficient >= minimum
      and all.get(:no_simulator, band).proficient >= minimum
  })

  id = version.id.value
  bands = Experience.all.map(experience => BandReport {
    experience,
    with_simulator: headcount(all, :one_version(id), [experience]),
    without_simulator: headcount(all, :no_simulator, [experience]),
    saving: savings.in_band(all, id, experience, minimum),
  })

  VersionReport {
    version,
    with_simulator: headcount(all, :one_version(id), Experience.all),
    saving: savings.combine(bands.filter_map(band => band.saving)),
    by_experience: bands,
  }
}

pub fn headcount(all: Groups, practice: Practice, bands: [Experience]) -> Headcount {
  claim result.proficient == bands.sum(band => all.get(practice, band).proficient)
  claim result.still_learning == bands.sum(band => all.get(practice, band).still_learning)

  Headcount {
    proficient: bands.sum(band => all.get(practice, band).proficient),
    still_learning: bands.sum(band => all.get(practice, band).still_learning),
  }
}
