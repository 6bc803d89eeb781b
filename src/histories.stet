// Reads the logbook as one history for each student and maneuver, without the students' names.
import sql { Row }
import ./groups { PriorHours }
import ./maneuvers { Maneuver }
import ./proficiency { Attempt, Grade, Minutes }
import ./access

// The lists have one item for each attempt that isn't void. They're all in the same order, which
// may be any.
pub data History is Row {
  student_id: Int,
  maneuver_id: Int,
  prior_hours: PriorHours,
  started_at: List<Moment>,
  simulator_version_ids: List<Int?>,
  minutes: List<Minutes>,
  grades: List<Grade>,
}

// With an `order by` in each list, Postgres would sort every history four times.
fn all() -> sql.Rows<History> {
  """
    select student_id, maneuver_id, prior_hours,
      array_agg(started_at) as started_at,
      array_agg(simulator_version_id) as simulator_version_ids,
      array_agg(minutes) as minutes,
      array_agg(grade) as grades
    from {access.nameless_attempts()} as logged
    group by maneuver_id, student_id, prior_hours
    """
}

pub data Attempted is Row { maneuver: Maneuver, history: History }

// Each history comes with the standard that it has to be judged by.
pub fn with_maneuvers() -> sql.Rows<Attempted> {
  """
    select maneuver.*, history.* from {all()} as history
    join {access.maneuvers()} on maneuver.id = history.maneuver_id
    """
}

// Oldest first.
pub fn History.attempts(self) -> List<Attempt> {
  claim is_permutation(result, @unsorted_attempts())
  claim every i in 1..result.size { result[i - 1].started_at <= result[i].started_at }

  @unsorted_attempts().sorted_by(each => each.started_at)
}

fn History.unsorted_attempts(self) -> List<Attempt> {
  claim result.size == @started_at.size
  claim every i, attempt in result {
    attempt.started_at == @started_at[i]
      and attempt.simulator_version_id == @simulator_version_ids[i]
      and attempt.minutes == @minutes[i]
      and attempt.grade == @grades[i]
  }

  List.filled_by(@started_at.size, i => Attempt {
    started_at: @started_at[i],
    simulator_version_id: @simulator_version_ids[i],
    minutes: @minutes[i],
    grade: @grades[i],
  })
}
