// What each role may do, and that a builder never learns a student's name.
import json
import server/access_test { Customer }
import server/scenarios { Reply, TestClient, anonymous }
import server/test_db
import server/two_worlds
import /src/main { with_server }
import /src/model { Flight }
import ./helpers {
  add_account, admin, enroll, hour_on, log_attempt, on_day, open_school, post_maneuver,
  post_student, post_version, two_passes,
}

with main

// ## Roles

fn set_up_roles(name: Str) -> Customer {
  instructor = add_account("{name} the instructor", :instructor)
  builder = add_account("{name} the builder", :builder)
  maneuver = post_maneuver(admin(), "{name}'s stall", 3, 1).int_at("id")
  version = post_version(admin(), "{name}'s simulator").int_at("id")
  student = post_student(instructor, "{name} the student", 0).int_at("id")
  log_attempt(instructor, student, on_day(0), Flight { maneuver, version })
  log_attempt(instructor, student, on_day(1), Flight { maneuver })
  Customer {
    people: [admin(), instructor, builder],
    refused: [
      (builder, "GET /* except /healthz /exercises /maneuvers/* /simulator-versions"),
      (builder, "POST PUT PATCH DELETE /*"),
      (instructor, "/accounts/*"),
      (instructor, "POST PUT PATCH DELETE /* except /students/* /attempts/*"),
    ],
    never_sees: [([builder], "select name from student")],
  }
}

// This finds each route by itself, including any that are added later. There's one school, so only
// the roles keep anything apart.
test "each route holds builders and instructors to their roles" {
  set_time_limit(5m)
  access_test.run(with_server, set_up_roles, [:shared("/*")], read_rows: test_db.rows)
}

test "a builder can't reach students" {
  with_server(() => {
    bo = add_account("bo", :builder)
    _ = post_student(admin(), "Amelia", 0)
    for path in ["/students", "/students/1", "/students/2"] { expect bo.get(path).status() == 403 }
    expect bo.patch("/students/1", `{"prior_hours":1}`).status() == 403
    expect post_student(bo, "Bessie", 0).status() == 403
  })
}

// ## Students' names

// The scene is played with each name, and the builder then tries every route in both worlds.
test "nothing that a builder is sent depends on a student's name" {
  set_time_limit(5m)
  two_worlds.run(with_server, worlds => {
    (ann, bo) = (open_school(), add_account("bo", :builder))
    ids = [
      enroll(admin(), two_passes(90)),
      enroll(admin(), two_passes(99)),
      enroll(admin(), [hour_on(1)] + two_passes(70)),
      enroll(admin(), [hour_on(1)] + two_passes(75)),
    ]
    _ = worlds.secretly_either(
      owner: ann,
      outsiders: [bo, anonymous()],
      () => ann.patch("/students/{ids[2]}", `{"name":"Bessie Coleman"}`),
      () => ann.patch("/students/{ids[2]}", `{"name":"Jean Batten"}`),
    )
  })
}

fn rename_all(instructor: TestClient, ids: [Int], name: Str) -> Reply {
  for n, id in ids {
    body = json.object().put("name", "{name} {n}").finish()
    expect instructor.patch("/students/{id}", body).status() == 200
  }

  instructor.get("/students")
}

// Here every student has another name, and the names sort the other way round.
test "a builder learns no name of any kind of student, nor their order" {
  set_time_limit(5m)
  two_worlds.run(with_server, worlds => {
    (ann, bo) = (open_school(), add_account("bo", :builder))
    ids = [
      enroll(admin(), two_passes(90)),
      enroll(admin(), two_passes(99)),
      enroll(admin(), [hour_on(1)] + two_passes(70)),
      enroll(admin(), [hour_on(1)] + two_passes(75)),
      enroll(admin(), [hour_on(1), hour_on(2)] + two_passes(80), prior_hours: 50),
      enroll(ann, [hour_on(2)]),
      enroll(ann, prior_hours: 250),
    ]

    _ = worlds.secretly_either(
      owner: ann,
      outsiders: [bo, anonymous()],
      () => rename_all(ann, ids, "Bessie Coleman"),
      () => rename_all(ann, ids.reversed(), "Jean Batten"),
    )
  })
}

// The library keeps that reply, so the proof about who reaches the students doesn't cover it.
test "a builder can't get a name by repeating an instructor's request" {
  with_server(() => {
    ann = add_account("ann", :instructor).with_header("idempotency-key", "k")
    bo = add_account("bo", :builder).with_header("idempotency-key", "k")
    for _ in 0..2 { expect post_student(ann, "Amelia", 0).contains("Amelia") }
    repeated = post_student(bo, "Amelia", 0)
    expect repeated.status() == 403 and not repeated.contains("Amelia")
  })
}
