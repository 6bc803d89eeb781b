// The maneuvers that the school teaches, each with its standard for proficiency.
import error
import json { Json }
import sql { Row }
import server/db { Tx }
import server/http { Created }
import server/row_ids { Id }
import server/verbs { Verbs }
import ./access { Admin, Maneuvers }
import ./names { Name }
import ./proficiency { Grade, RunLength }

pub fn add_routes(edit router: http.Router<Text>) { router.change("POST /maneuvers", add_maneuver) }

pub data Maneuver is Json, Row {
  id: Id<Maneuvers>,
  name: Name,
  passing_grade: Grade,
  required_run: RunLength,
}

data Details is Json { name: Name, passing_grade: Grade, required_run: RunLength }

fn add_maneuver(admin: Admin, edit tx: Tx, new: Details) -> Created<Maneuver> {
  added = tx.execute_one<Maneuver>("""
    insert into {access.editable_maneuvers(admin)} (name, passing_grade, required_run)
    values ({new.name}, {new.passing_grade}, {new.required_run})
    on conflict (name) do nothing returning *
    """)

  Created(added else fail error.conflict("A maneuver has that name already.", code: "name_taken"))
}
