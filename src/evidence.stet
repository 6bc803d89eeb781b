// Reads what the report and the list of exercises are both worked out from.
import error
import time
import server/db
import ./access
import ./cohorts { Cohort }
import ./histories { Attempted, History }
import ./maneuvers { Maneuver }
import ./simulators { SimulatorVersion }

pub data Evidence {
  by_maneuver: Map<Int, ManeuverCohort>,
  versions: List<SimulatorVersion>,  // All of them, in the order of their ids.
}

// A maneuver, and the students who are compared at it.
pub type ManeuverCohort { pub readonly maneuver: Maneuver, pub readonly cohort: Cohort }
  claim @cohort.standard == @maneuver.standard()

fn ManeuverCohort.new(maneuver: Maneuver, since: time.Date?) -> ManeuverCohort {
  ManeuverCohort { maneuver, cohort: Cohort(maneuver.standard(), since) }
}

fn ManeuverCohort.add(edit self, history: History) { @cohort.add(history) }

// With an id, it has just that maneuver, or fails with 404. Otherwise it has each one that anyone
// has attempted.
pub fn read(maneuver_id: Int?, since: time.Date?) -> Evidence {
  var attempted = histories.with_maneuvers()
  if maneuver_id is some(id) { attempted = attempted.where("maneuver_id = {id}") }

  // One statement reads the standards and the attempts, so that they're from the same moment. It's
  // read in batches, so the attempts never have to fit in memory.
  var by_maneuver = Map<Int, ManeuverCohort>()
  db.each_batch<Attempted>(
    "select * from {attempted} as attempted",
    batch => for each in batch {
      edit students = by_maneuver.get_or_insert_by(
        each.maneuver.id.value,
        () => ManeuverCohort(each.maneuver, since),
      )
      students.add(each.history)
    },
  )

  // With no attempts there's nobody to judge, so the maneuver can be read by itself.
  if maneuver_id is some(id) and by_maneuver.is_empty() {
    by_maneuver[id] = ManeuverCohort(error.found(db.find<Maneuver>(access.maneuvers(), id)), since)
  }

  // Versions are never deleted, so reading them last finds each one that the attempts mention.
  versions = db.all<SimulatorVersion>("select * from {access.simulator_versions()} order by id")
  Evidence { by_maneuver, versions }
}
