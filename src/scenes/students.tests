// Enrolling students, and showing their progress.
import /src/main { with_server }
import /src/model { Flight }
import ./helpers {
  add_account, admin, enroll, fail_in, hour_on, log_attempt, on_day, open_school, pass_in,
  post_attempt, post_maneuver, post_student, standing_of,
}

with main

// ## Enrolling

test "an instructor enrolls a student, and corrects their details" {
  with_server(() => {
    ann = add_account("ann", :instructor)
    expect post_student(ann, "Amelia", 12).status() == 201
    expect post_student(ann, "Bessie", -1).status() == 400
    expect ann.patch("/students/1", `{"prior_hours":120}`).status() == 200
    expect ann.get("/students/1").body == `{"id":1,"name":"Amelia","prior_hours":120}`
    expect ann.get("/students/2").status() == 404
    expect admin().get("/students").int_at("items.size") == 1
  })
}

test "a student's name has up to 200 characters, and they have up to 100,000 prior hours" {
  with_server(() => {
    ann = add_account("ann", :instructor)
    expect post_student(ann, "é".repeat(200), 100_000).status() == 201
    expect post_student(ann, "é".repeat(201), 100_000).status() == 400
    expect post_student(ann, "é".repeat(200), 100_001).status() == 400
  })
}

// ## Progress

test "progress shows when each maneuver was mastered, and the minutes until then" {
  with_server(() => {
    ann = open_school()
    _ = post_maneuver(admin(), "Spin", 3, 2)
    id = enroll(ann, [
      Flight { version: 2, minutes: 45 },
      pass_in(20),
      Flight { maneuver: 2, grade: 1 },
      pass_in(15),
      fail_in(99),
      hour_on(1),
    ])

    shown = ann.get("/students/{id}/progress")
    expect shown.json_at("maneuvers.0")
      == `{"maneuver":{"id":1,"name":"Stall","passing_grade":3,"required_run":2},`
        + `"status":"proficient","proficient_at":"2027-01-04T08:00:00.000Z",`
        + `"aircraft_minutes":35,"simulator_minutes":45,"simulator_version_ids":[2]}`
    expect shown.text_at("maneuvers.1.status") == "still_learning"
    expect ann.get("/students/{enroll(ann)}/progress").body == `{"maneuvers":[]}`
    expect ann.get("/students/9/progress").status() == 404
  })
}

test "progress follows a late entry, a voided one and a new standard" {
  with_server(() => {
    ann = open_school()
    id = enroll(ann)
    for day in [1, 3] { log_attempt(ann, id, on_day(day), pass_in(10)) }
    expect standing_of(id, "status") == `"proficient"`

    late = post_attempt(ann, id, on_day(2), fail_in(10)).int_at("id")
    expect standing_of(id, "status") == `"still_learning"`
    _ = ann.post("/attempts/{late}/void", "")
    expect standing_of(id, "aircraft_minutes") == "20"
    _ = admin().patch("/maneuvers/1", `{"required_run":1}`)
    expect standing_of(id, "aircraft_minutes") == "10"
  })
}
