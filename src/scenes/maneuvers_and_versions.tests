// Adding and correcting maneuvers and simulator versions, whose names mustn't be alike.
import random
import tasks
import server/scenarios { Reply }
import /src/main { with_server }
import ./helpers {
  add_account, admin, enroll, expect_list, hour_on, open_school, outcome, pass_in, post_maneuver,
  post_version, rename, saving_at, savings,
}

with main

// ## Adding and correcting

test "an admin adds a maneuver with its standard" {
  with_server(() => {
    added = post_maneuver(admin(), "Stall", 3, 2)
    expect added.status() == 201
    expect added.body == `{"id":1,"name":"Stall","passing_grade":3,"required_run":2}`
    expect post_maneuver(admin(), "Stall", 4, 1).status() == 409
    expect post_maneuver(admin(), "Spin", 3, 0).status() == 400
    expect post_maneuver(admin(), "Spin", 101, 2).status() == 400
    expect post_maneuver(admin(), " ", 3, 2).status() == 400
    expect post_maneuver(add_account("ann", :instructor), "Spin", 3, 2).status() == 403
  })
}

test "an admin corrects a maneuver, and everyone can list them" {
  with_server(() => {
    bo = add_account("bo", :builder)
    for name in ["Stall", "Spin"] { _ = post_maneuver(admin(), name, 3, 2) }
    expect admin().patch("/maneuvers/1", `{"required_run":4}`).status() == 200
    expect admin().patch("/maneuvers/1", `{"required_run":0}`).status() == 400
    expect admin().patch("/maneuvers/1", `{"name":"Spin"}`).status() == 409
    expect admin().patch("/maneuvers/3", `{"name":"Loop"}`).status() == 404
    expect bo.patch("/maneuvers/1", `{"required_run":1}`).status() == 403

    first = bo.get("/maneuvers?limit=1")
    expect first.json_at("items") == `[{"id":1,"name":"Stall","passing_grade":3,"required_run":4}]`
    expect bo.get("/maneuvers?after={first.text_at("next")}").text_at("items.0.name") == "Spin"
  })
}

test "an admin adds simulator versions, and everyone can list them" {
  with_server(() => {
    bo = add_account("bo", :builder)
    expect post_version(admin(), "C172 2.0").status() == 201
    expect post_version(admin(), "C172 2.0").status() == 409
    expect post_version(bo, "C172 2.1").status() == 403
    expect bo.get("/simulator-versions").json_at("items") == `[{"id":1,"name":"C172 2.0"}]`
  })
}

test "a correction with no name leaves a version as it was" {
  with_server(() => {
    _ = open_school()
    unchanged = admin().patch("/simulator-versions/1", `{}`)
    expect unchanged.status() == 200 and unchanged.body == `{"id":1,"name":"v1"}`
    expect admin().get("/simulator-versions").json_at("items.0") == unchanged.body
  })
}

// This is README.md's school of ten beginners.
test "a student's name is taken out of a version's, whose id and figures stay" {
  with_server(minimum: none, () => {
    (ann, bo) = (add_account("ann", :instructor), add_account("bo", :builder))
    (slip, name) = ("C172 for Amelia", "C172 trainer 2.1")
    _ = post_maneuver(admin(), "Steep turn", 3, 2)
    _ = post_version(admin(), slip)
    for _ in 0..5 {
      _ = enroll(ann, [hour_on(1), pass_in(35), pass_in(35)])
      _ = enroll(ann, [pass_in(50), pass_in(50)])
    }

    (before, logbook) = (savings().body, ann.get("/students/1/attempts").body)
    renamed = rename(admin(), "/simulator-versions/1", name)
    expect renamed.status() == 200 and renamed.body == `{"id":1,"name":"C172 trainer 2.1"}`
    for caller in [ann, bo] {
      expect rename(caller, "/simulator-versions/1", "v2").status() == 403
    }

    expect rename(admin(), "/simulator-versions/999", name).status() == 404
    expect rename(admin(), "/simulator-versions/1", " ").status() == 400

    expect bo.get("/simulator-versions").json_at("items") == "[{renamed.body}]"
    after = bo.get("/maneuvers/1/savings")
    expect after.body == before.replace(slip, name)
    expect saving_at(after, "versions.0.saving") == "0.500 ± 0.000, 5 against 5"
    expect_list(["1 on 1: 0.500 ± 0.000, 5 against 5, saves_time"])
    expect ann.get("/students/1/attempts").body == logbook
  })
}

// ## Alike names

test "a name that differs from another only in case or outer spaces is taken" {
  with_server(() => {
    expect post_version(admin(), "v1").status() == 201
    for name in ["V1", " v1 "] {
      expect outcome(post_version(admin(), name)) == "409 name_taken"
    }

    expect post_version(admin(), "v 1").status() == 201
    expect outcome(rename(admin(), "/simulator-versions/2", "V1")) == "409 name_taken"
    expect rename(admin(), "/simulator-versions/1", "V1").status() == 200

    for name in ["Steep turn", "Stall"] {
      expect post_maneuver(admin(), name, 3, 2).status() == 201
    }

    expect outcome(post_maneuver(admin(), "steep turn ", 3, 2)) == "409 name_taken"
    expect outcome(rename(admin(), "/maneuvers/2", "STEEP TURN")) == "409 name_taken"
    expect post_maneuver(admin(), "V1", 3, 2).status() == 201
  })
}

fn post_named(list: Str, name: Str) -> Reply {
  if list == "/maneuvers" {
    post_maneuver(admin(), name, 3, 2)
  } else {
    post_version(admin(), name)
  }
}

// Names are alike just when they're in the same row.
const spellings: List<List<Text>> = [
  ["az 1", "AZ 1", "aZ 1 ", "  Az 1", " az 1  "],
  ["az  1", "AZ  1"],
  ["az 1\t", "AZ 1\t "],
  ["\u{a0}az 1", " \u{a0}AZ 1"],
  ["éa", "éA"],
  ["Éa", " ÉA"],
  ["@[", "@[ "],
  ["`\{"],
]

test "a name is added or changed, as it was typed, just when no other is alike" (seed: u64) {
  set_time_limit(5m)
  with_server(() => {
    var rng = random.new(seed)
    for list in ["/maneuvers", "/simulator-versions"] {
      var names_by_id = Map<Int, Text>()
      for _ in 0..15 {
        alike = spellings[rng.below(spellings.size)]
        name = alike[rng.below(alike.size)]
        renamed: Int? = names_by_id.keys().get(rng.below(8))
        reply = if renamed is some(id) {
          rename(admin(), "{list}/{id}", name)
        } else {
          post_named(list, name)
        }

        if names_by_id.any((id, other) => renamed != id and alike.has(other)) {
          expect outcome(reply) == "409 name_taken"
        } else {
          expect reply.status() == if renamed is none { 201 } else { 200 }
          names_by_id[renamed else reply.int_at("id")] = name
        }
      }

      listed = admin().get(list)
      expect List.filled_by(listed.int_at("items.size"), i => listed.text_at("items.{i}.name"))
        == names_by_id.values()
    }
  })
}

test "when requests race to add or rename to alike names, one of them wins" {
  set_time_limit(5m)
  list = each("/maneuvers", "/simulator-versions")
  wanted = ["new", each("new", " NEW")]
  renames = each(0..3)
  with_server(() => {
    for name in ["a", "b"] { _ = post_named(list, name) }
    outcomes = simulate(only: [], () => tasks.map_index(2, i => {
      if i < renames { return outcome(rename(admin(), "{list}/{i + 1}", wanted[i])) }
      outcome(post_named(list, wanted[i]))
    }))

    expect outcomes.sorted() is ["200" | "201", "409 name_taken"]
  })
}
