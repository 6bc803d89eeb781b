// These tests run the real server beside an empty database, on a simulated network and clock.
import json
import keys { FakeKeys }
import server/db { Schema }
import server/scenarios { Reply, TestClient, anonymous, as_user }
import server/test_db

with scenarios

const admin_token: Str = "the admin's token for tests"

// The test database accepts any client, so its password is empty.
with Keys, KeyChecks =
  FakeKeys.with_keys([("DATABASE_URL", "".bytes), ("ADMIN_TOKEN", admin_token.bytes)])

fn with_server(scene: fn()) { test_db.run(main, database.Migrations.steps, scene) }

fn with_token(name: Str, token: Str) -> TestClient {
  as_user(name).with_header("authorization", "Bearer {token}")
}

fn admin() -> TestClient { with_token("admin", admin_token) }

fn add_account(name: Str, role: Role) -> TestClient {
  body = json.object().put("name", name).put("role", role).finish()
  id = admin().post("/accounts", body).int_at("id")
  with_token(name, admin().post("/accounts/{id}/token", "").text_at("token"))
}

// ## Accounts

test "only an admin hands out tokens, and a new token ends the last one" {
  with_server(() => {
    ann = add_account("ann", :instructor)
    expect anonymous().post("/accounts/2/token", "").status() == 401
    expect ann.post("/accounts/2/token", "").status() == 403
    expect admin().post("/accounts/2/token", "").status() == 201
    expect ann.post("/accounts/2/token", "").status() == 401
  })
}

// ## Maneuvers

fn post_maneuver(client: TestClient, name: Str, passing_grade: Int, required_run: Int) -> Reply {
  body = json.object()
    .put("name", name)
    .put("passing_grade", passing_grade)
    .put("required_run", required_run)
  client.post("/maneuvers", body.finish())
}

test "an admin adds a maneuver with its standard" {
  with_server(() => {
    added = post_maneuver(admin(), "Stall", 3, 2)
    expect added.status() == 201
    expect added.body == `{"id":1,"name":"Stall","passing_grade":3,"required_run":2}`
    expect post_maneuver(admin(), "Stall", 4, 1).status() == 409
    expect post_maneuver(admin(), "Spin", 3, 0).status() == 400
    expect post_maneuver(admin(), "Spin", 101, 2).status() == 400
    expect post_maneuver(admin(), " ", 3, 2).status() == 400
    expect post_maneuver(add_account("ann", :instructor), "Spin", 3, 2).status() == 403
  })
}

test "an admin corrects a maneuver, and everyone can list them" {
  with_server(() => {
    bo = add_account("bo", :builder)
    for name in ["Stall", "Spin"] { _ = post_maneuver(admin(), name, 3, 2) }
    expect admin().patch("/maneuvers/1", `{"required_run":4}`).status() == 200
    expect admin().patch("/maneuvers/1", `{"required_run":0}`).status() == 400
    expect admin().patch("/maneuvers/1", `{"name":"Spin"}`).status() == 409
    expect admin().patch("/maneuvers/3", `{"name":"Loop"}`).status() == 404
    expect bo.patch("/maneuvers/1", `{"required_run":1}`).status() == 403

    first = bo.get("/maneuvers?limit=1")
    expect first.json_at("items") == `[{"id":1,"name":"Stall","passing_grade":3,"required_run":4}]`
    expect bo.get("/maneuvers?after={first.text_at("next")}").text_at("items.0.name") == "Spin"
  })
}

// ## Simulator versions

fn post_version(client: TestClient, name: Str) -> Reply {
  client.post("/simulator-versions", json.object().put("name", name).finish())
}

test "an admin adds simulator versions, and everyone can list them" {
  with_server(() => {
    bo = add_account("bo", :builder)
    expect post_version(admin(), "C172 2.0").status() == 201
    expect post_version(admin(), "C172 2.0").status() == 409
    expect post_version(bo, "C172 2.1").status() == 403
    expect bo.get("/simulator-versions").json_at("items") == `[{"id":1,"name":"C172 2.0"}]`
  })
}

// ## Students

fn post_student(client: TestClient, name: Str, prior_hours: Int) -> Reply {
  client.post("/students", json.object().put("name", name).put("prior_hours", prior_hours).finish())
}

test "an instructor enrolls a student, and corrects their details" {
  with_server(() => {
    ann = add_account("ann", :instructor)
    expect post_student(ann, "Amelia", 12).status() == 201
    expect post_student(ann, "Bessie", -1).status() == 400
    expect ann.patch("/students/1", `{"prior_hours":120}`).status() == 200
    expect ann.get("/students/1").body == `{"id":1,"name":"Amelia","prior_hours":120}`
    expect ann.get("/students/2").status() == 404
    expect admin().get("/students").int_at("items.size") == 1
  })
}

test "a builder can't reach students" {
  with_server(() => {
    bo = add_account("bo", :builder)
    _ = post_student(admin(), "Amelia", 0)
    for path in ["/students", "/students/1", "/students/2"] { expect bo.get(path).status() == 403 }
    expect bo.patch("/students/1", `{"prior_hours":1}`).status() == 403
    expect post_student(bo, "Bessie", 0).status() == 403
  })
}
