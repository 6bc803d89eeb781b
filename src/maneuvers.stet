// The maneuvers that the school teaches, each with its standard for proficiency.
import error
import json { Json }
import sql { Row }
import server/db { Page, Tx }
import server/http { Created }
import server/owned
import server/row
import server/row_ids { Id }
import server/verbs { Verbs }
import ./access { Admin, Builder, Maneuvers }
import ./names { Name }
import ./proficiency { Grade, RunLength, Standard }

pub fn add_routes(edit router: http.Router<access.Token>) {
  router.read("GET /maneuvers", list_maneuvers)
  router.change("POST /maneuvers", add_maneuver)
  router.change("PATCH /maneuvers/:id", correct_maneuver)
}

pub data Maneuver is Json, Row {
  id: Id<Maneuvers>,
  name: Name,
  passing_grade: Grade,
  required_run: RunLength,
}

pub fn Maneuver.standard(self) -> Standard {
  claim result.passing_grade == @passing_grade and result.required_run == @required_run

  Standard { passing_grade: @passing_grade, required_run: @required_run }
}

data Details is Json { name: Name, passing_grade: Grade, required_run: RunLength }

fn list_maneuvers(_: Builder, paging: owned.Wanted<100>) -> Page<Maneuver> {
  db.page<Maneuver>(access.maneuvers(), "id", paging.page())
}

fn add_maneuver(admin: Admin, edit tx: Tx, new: Details) -> Created<Maneuver> {
  names.check_is_free(edit tx, new.name, access.maneuvers())
  Created(row.required(tx.execute_one<Maneuver>("""
    insert into {access.editable_maneuvers(admin)} (name, passing_grade, required_run)
    values ({new.name}, {new.passing_grade}, {new.required_run}) returning *
    """)))
}

// Proficiency is never stored, so a new standard applies to every student, past and present.
fn correct_maneuver(admin: Admin, edit tx: Tx, id: Int, patch: http.Patch<Details>) -> Maneuver {
  rows = access.editable_maneuvers(admin)
  before = error.found(tx.find<Maneuver>(rows, id))
  Details { name, passing_grade, required_run } = patch.applied_to(Details {
    name: before.name,
    passing_grade: before.passing_grade,
    required_run: before.required_run,
  })

  if name != before.name {
    names.check_is_free(edit tx, name, access.maneuvers().where("id <> {id}"))
  }

  after = Maneuver { id: before.id, name, passing_grade, required_run }
  tx.save(rows, before, after)
  after
}
