// Instructors enroll students. No other module can read a student's name.
import error
import json { Json }
import sql { Row }
import server/db { Page, Tx }
import server/http { Created }
import server/owned
import server/row
import server/row_ids { Id }
import server/verbs { Verbs }
import ./access { Instructor, Students }
import ./groups { PriorHours }
import ./names { Name }

pub fn add_routes(edit router: http.Router<access.Token>) {
  router.read("GET /students", list_students)
  router.change("POST /students", add_student)
  router.read("GET /students/:id", show_student)
  router.change("PATCH /students/:id", correct_student)
}

data Student is Json, Row { id: Id<Students>, name: Name, prior_hours: PriorHours }
data Details is Json { name: Name, prior_hours: PriorHours }

fn list_students(instructor: Instructor, paging: owned.Wanted<100>) -> Page<Student> {
  db.page<Student>(access.students(instructor), "id", paging.page())
}

fn add_student(instructor: Instructor, edit tx: Tx, new: Details) -> Created<Student> {
  Created(row.required(tx.execute_one<Student>("""
    insert into {access.students(instructor)} (name, prior_hours)
    values ({new.name}, {new.prior_hours}) returning *
    """)))
}

fn show_student(instructor: Instructor, id: Int) -> Student {
  error.found(db.find<Student>(access.students(instructor), id))
}

fn correct_student(
  instructor: Instructor,
  edit tx: Tx,
  id: Int,
  patch: http.Patch<Details>,
) -> Student {
  rows = access.students(instructor)
  before = error.found(tx.find<Student>(rows, id))
  details = patch.applied_to(Details { name: before.name, prior_hours: before.prior_hours })
  after = Student { id: before.id, name: details.name, prior_hours: details.prior_hours }
  tx.save(rows, before, after)
  after
}

pub fn exists(edit tx: Tx, instructor: Instructor, id: Int) -> Bool {
  tx.one<Int>("select id from {access.students(instructor)} where id = {id}") is not none
}
