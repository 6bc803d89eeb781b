// A database from before the rules about times and names. Its tokens are in tokens.tests, and the
// order of its attempts is in attempt_times.tests.
import sql { Sql }
import /src/main { with_old_database }
import ./helpers { admin, headcount, outcome, post_version, rename, savings, standing_of }

with main

const old_school: Sql = """
  insert into maneuver (name, passing_grade, required_run) values ('Stall', 3, 2), ('stall', 3, 2);
  insert into simulator_version (name) values ('v1'), ('V1');
  insert into student (name, prior_hours) values ('Amelia', 0), ('Bessie', 0);
  insert into attempt (student_id, maneuver_id, device, started_at, minutes, grade, logged_by)
  values (1, 1, 'aircraft', '2026-06-01 09:00Z', 30, 4, 1),
    (1, 1, 'aircraft', '2026-06-01 09:01Z', 30, 4, 1),
    (2, 1, 'aircraft', '0026-06-02 09:00Z', 30, 4, 1);
  update account set token_hash = sha256('issued for account 1')
  """

test "overlapping and ancient attempts count until they're voided" {
  with_old_database(old_school, () => {
    expect standing_of(1, "proficient_at") == `"2026-06-01T09:01:00.000Z"`
    expect standing_of(1, "aircraft_minutes") == "60"
    expect standing_of(2, "aircraft_minutes") == "30"
    expect savings().json_at("without_simulator") == headcount(1, 1)
    expect admin().get("/students/1/attempts").int_at("items.size") == 2
    expect admin().get("/students/2/attempts").contains("0026-06-02T09:00:00.000Z")

    for id in [2, 3] {
      expect admin().post("/attempts/{id}/void", "").status() == 200
    }

    expect standing_of(1, "status") == `"still_learning"`
    expect standing_of(1, "aircraft_minutes") == "30"
    expect savings().json_at("without_simulator") == headcount(0, 1)
  })
}

test "alike names stay, and a correction may leave one exactly as it is" {
  with_old_database(old_school, () => {
    expect admin().patch("/maneuvers/2", `{"passing_grade":4}`).body
      == `{"id":2,"name":"stall","passing_grade":4,"required_run":2}`
    expect rename(admin(), "/maneuvers/2", "stall").status() == 200
    expect outcome(rename(admin(), "/maneuvers/2", "STALL")) == "409 name_taken"

    expect admin().get("/simulator-versions").json_at("items")
      == `[{"id":1,"name":"v1"},{"id":2,"name":"V1"}]`
    expect outcome(post_version(admin(), "v1 ")) == "409 name_taken"
    expect outcome(rename(admin(), "/simulator-versions/2", "V1 ")) == "409 name_taken"
    for name in ["V1", "v2"] {
      expect rename(admin(), "/simulator-versions/2", name).status() == 200
    }
  })
}
