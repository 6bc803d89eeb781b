// Shows instructors where a student stands on each maneuver that they've attempted.
import error
import json { Json }
import server/db { Tx }
import server/http
import server/verbs { Verbs }
import ./access { Instructor }
import ./histories { Attempted, History }
import ./maneuvers { Maneuver }
import ./proficiency { ends_with_run, minutes_in_aircraft, minutes_in_simulators, until_proficient }
import ./students

pub fn add_routes(edit router: http.Router<access.Token>) {
  router.query("GET /students/:student_id/progress", show_progress)
}

type Status = still_learning | proficient

data Standing {
  maneuver: Maneuver,
  status: Status,
  proficient_at: Moment?,
  aircraft_minutes: Int,
  simulator_minutes: Int,
  simulator_version_ids: List<Int>,
}

Standing is Json { writes_null = true }

data Standings is Json { maneuvers: List<Standing> }

fn show_progress(instructor: Instructor, edit tx: Tx, student_id: Int) -> Standings {
  if not students.exists(edit tx, instructor, student_id) { fail error.not_found() }
  attempted = tx.all<Attempted>("""
    select * from {histories.with_maneuvers()} as attempted
    where student_id = {student_id} order by maneuver_id
    """)

  Standings { maneuvers: attempted.map(each => standing(each.maneuver, each.history)) }
}

fn standing(maneuver: Maneuver, history: History) -> Standing {
  spec counted = until_proficient(history.attempts(), maneuver.standard())
  spec is_proficient = ends_with_run(counted, maneuver.standard())
  claim result.maneuver == maneuver
  claim (result.status is :proficient) == is_proficient
  claim result.proficient_at == if is_proficient { counted.last()?.started_at } else { none }
  claim result.aircraft_minutes == minutes_in_aircraft(counted)
  claim result.simulator_minutes == minutes_in_simulators(counted)
  claim every id: Int {
    result.simulator_version_ids.has(id)
      == counted.any(each => each.simulator_version_id == some(id))
  }

  progress = proficiency.assess(history.attempts(), maneuver.standard())
  version_ids = progress.simulator_version_ids.keys().sorted()
  prove every id: Int {
    version_ids.has(id) == progress.simulator_version_ids.has(id)
  }

  Standing {
    maneuver,
    status: if progress.proficient_at is none { :still_learning } else { :proficient },
    proficient_at: progress.proficient_at,
    aircraft_minutes: progress.aircraft_minutes,
    simulator_minutes: progress.simulator_minutes,
    simulator_version_ids: version_ids,
  }
}
