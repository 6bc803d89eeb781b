// Logging and voiding attempts, each of which counts once and is never lost.
import sql { Sql }
import tasks
import server/db { Db }
import server/scenarios { kill, start }
import server/test_db
import /src/main { with_server }
import /src/model { Flight }
import ./helpers {
  add_account, admin, attempt_json, enroll, fail_in, hour_on, log_attempt, on_day, open_school,
  pass_in, post_attempt, post_maneuver, standing_of,
}

with main

test "attempts are listed in the order that they were flown, with who logged them" {
  with_server(() => {
    ann = open_school()
    _ = post_maneuver(admin(), "Spin", 3, 2)
    id = enroll(ann)
    log_attempt(ann, id, on_day(2), Flight { maneuver: 2 })
    log_attempt(ann, id, on_day(1), Flight { version: 2, grade: 5 })
    _ = enroll(ann, [pass_in(10)])

    listed = ann.get("/students/{id}/attempts")
    expect listed.int_at("items.size") == 2
    expect listed.json_at("items.0")
      == `{"id":2,"student_id":1,"maneuver_id":1,"device":"simulator",`
        + `"simulator_version_id":2,"started_at":"2027-01-02T08:00:00.000Z","minutes":10,"grade":5,`
        + `"logged_by":2,"voided_by":null}`
    expect ann.get("/students/{id}/attempts?maneuver_id=2").int_at("items.size") == 1
    expect ann.get("/students/9/attempts").status() == 404
  })
}

test "an attempt that makes no sense is refused" {
  with_server(() => {
    ann = open_school()
    id = enroll(ann)
    bodies = [
      attempt_json(on_day(60), pass_in(10)),
      attempt_json(on_day(1), Flight { minutes: 0 }),
      attempt_json(on_day(1), Flight { minutes: 1441 }),
      attempt_json(on_day(1), Flight { grade: 101 }),
      attempt_json(on_day(1), Flight { maneuver: 9 }),
      attempt_json(on_day(1), Flight { version: 9 }),
      attempt_json(on_day(1), pass_in(10)).replace("aircraft", "simulator"),
      attempt_json(on_day(1), Flight { version: 1 }).replace(`"simulator"`, `"aircraft"`),
    ]

    for body in bodies {
      expect ann.post("/students/{id}/attempts", body).status() == 400
    }

    expect post_attempt(ann, id, on_day(60), pass_in(10)).contains("started_at is in the future")
    expect post_attempt(ann, 9, on_day(1), pass_in(10)).status() == 404
    expect ann.get("/students/{id}/attempts").int_at("items.size") == 0
  })
}

test "a voided attempt stays in the logbook, and makes room for its correction" {
  with_server(() => {
    ann = open_school()
    id = enroll(ann, [fail_in(10)], from: on_day(1))
    expect post_attempt(ann, id, on_day(1), pass_in(10)).status() == 409
    expect ann.post("/attempts/1/void", "").int_at("voided_by") == 2
    expect admin().post("/attempts/1/void", "").int_at("voided_by") == 2
    expect ann.post("/attempts/9/void", "").status() == 404
    expect post_attempt(ann, id, on_day(1), pass_in(10)).status() == 201
    expect ann.get("/students/{id}/attempts").int_at("items.size") == 2
  })
}

test "when instructors log at once, the same attempt is kept once and the others all are" {
  with_server(() => {
    instructors = [open_school(), add_account("cy", :instructor)]
    id = enroll(admin())
    days = [1, 1, 2, 3]
    statuses = tasks.map_index(
      4,
      i => post_attempt(instructors[i % 2], id, on_day(days[i]), pass_in(10)).status(),
    )
    expect statuses.sorted() == [201, 201, 201, 409]
    expect admin().get("/students/{id}/attempts").int_at("items.size") == 3
  })
}

test "a retry after a lost reply logs the attempt once, and it outlasts a crash" {
  with_server(() => {
    ann = open_school().with_header("idempotency-key", "k")
    id = enroll(admin())
    _ = simulate(only: [:lost_reply], () => post_attempt(ann, id, on_day(1), pass_in(10)))
    expect post_attempt(ann, id, on_day(1), pass_in(10)).status() == 201
    kill()
    start([])
    expect ann.get("/students/{id}/attempts").int_at("items.size") == 1
  })
}

test "a voided attempt that's sent again is logged afresh, unless it has its first key" {
  with_server(() => {
    ann = open_school(required_run: 1)
    (id, with_key) = (enroll(ann), ann.with_header("idempotency-key", "k"))
    first = post_attempt(with_key, id, on_day(1), pass_in(70))
    expect ann.post("/attempts/{first.int_at("id")}/void", "").status() == 200

    repeated = post_attempt(with_key, id, on_day(1), pass_in(70))
    expect repeated.status() == 201 and repeated.body == first.body
    expect ann.get("/students/{id}/progress").body == `{"maneuvers":[]}`

    afresh = post_attempt(ann, id, on_day(1), pass_in(70))
    expect afresh.status() == 201 and afresh.int_at("id") != first.int_at("id")
    expect ann.get("/students/{id}/attempts").int_at("items.size") == 2
  })
}

test "when instructors correct the same attempt at once, one correction counts" {
  with_server(() => {
    instructors = [open_school(), add_account("cy", :instructor), admin()]
    id = enroll(admin(), [pass_in(500)], from: on_day(1))
    replies = simulate(only: [], () => tasks.map_index(3, i => {
      voided_by = instructors[i].post("/attempts/1/void", "").int_at("voided_by")
      (voided_by, post_attempt(instructors[i], id, on_day(1), pass_in(50 + i)))
    }))

    expect replies.all(each => each.0 == replies[0].0)
    statuses = replies.map(each => each.1.status())
    expect statuses.sorted() == [201, 409, 409]
    expect standing_of(id, "aircraft_minutes").to_int() == statuses.find(201).map(i => 50 + i)
  })
}

// No route sends these statements, but one that's added later might.
test "the database refuses to lose, rewrite, restore or double an attempt" {
  with_server(() => {
    ann = open_school()
    _ = post_maneuver(admin(), "Spin", 3, 2)
    id = enroll(ann, [hour_on(1), pass_in(10)])
    _ = enroll(ann)
    _ = ann.post("/attempts/2/void", "")
    logbook = ann.get("/students/{id}/attempts").body

    statements: List<Sql> = [
      "delete from attempt where id = 1",
      "delete from attempt where id = 2",
      "delete from student where id = 1",
      "update attempt set id = 9 where id = 1",
      "update attempt set student_id = 2 where id = 1",
      "update attempt set maneuver_id = 2 where id = 1",
      "update attempt set simulator_version_id = 2 where id = 1",
      "update attempt set device = 'aircraft', simulator_version_id = null where id = 1",
      "update attempt set started_at = '2020-01-01Z' where id = 1",
      "update attempt set minutes = 11 where id = 1",
      "update attempt set grade = 4 where id = 1",
      "update attempt set logged_by = 1 where id = 1",
      "update attempt set voided_by = null where id = 2",
      "update attempt set voided_by = 1 where id = 2",
      """
        insert into attempt (student_id, maneuver_id, device, started_at, minutes, grade, logged_by)
        select student_id, maneuver_id, 'aircraft', started_at, 1, 1, 1 from attempt where id = 1
        """,
    ]

    with db.Pool = db.new_pool(), Db = test_db.of_scene() {
      for statement in statements { expect db.execute(db.unchecked(statement)) fails }
      expect ann.get("/students/{id}/attempts").body == logbook
      expect db.execute(db.unchecked("update attempt set voided_by = 1 where id = 1")) == 1
    }
  })
}
