// Leaving older training out of the report and the list, with `?since=`.
import server/scenarios { Reply, anonymous }
import /src/main { with_server }
import /src/model { Flight, School }
import ./helpers {
  add_account, add_group, admin, enroll, expect_list, fail_in, headcount, hour_on, lines_of,
  log_attempt, open_school, pass_in, ranking, saving_at, savings, usual_five, with_one_pass_school,
}

with main

const june_2024: Str = "2024-06-01T09:00:00Z"
const june_2025: Str = "2025-06-01T09:00:00Z"

// The teaching got better between the two years, and the new version 2 is useless.
fn with_improved_school(new_without_simulator: [Int], scene: fn()) {
  with_server(minimum: none, () => {
    _ = open_school(required_run: 1)
    for _ in 0..2 { add_group([], [160, 170, 180, 190, 200], from: june_2024) }
    add_group([hour_on(1)], [130, 140, 150, 160, 170], from: june_2024)
    add_group([], new_without_simulator, from: june_2025)
    add_group([hour_on(2)], usual_five, from: june_2025)
    scene()
  })
}

fn savings_since(date: Str) -> Reply { admin().get("/maneuvers/1/savings?since={date}") }
fn ranking_since(date: Str) -> Reply { admin().get("/exercises?since={date}") }

test "on recent training alone, a version gets no credit for better teaching" {
  with_improved_school(usual_five, () => {
    for list in [ranking(), ranking_since("2024-01-01")] {
      expect lines_of(list) == [
        "1 on 2: 0.889 ± 0.684, 5 against 15, saves_time",
        "1 on 1: 0.056 ± 0.684, 5 against 15, unclear",
      ]
    }

    (recent, listed) = (savings_since("2025-01-01"), ranking_since("2025-01-01"))
    expect lines_of(listed) == ["1 on 2: 0.000 ± 0.381, 5 against 5, unclear"]
    expect recent.json_at("versions.1.saving") == listed.json_at("exercises.0.saving")
    expect recent.json_at("without_simulator") == headcount(5, 0)
    expect recent.json_at("versions.0.with_simulator") == headcount(0, 0)
    expect recent.json_at("versions.0.saving") == "null"

    for caller in [add_account("bo", :builder), add_account("ann", :instructor)] {
      expect caller.get("/maneuvers/1/savings?since=2025-01-01").body == recent.body
      expect caller.get("/exercises?since=2025-01-01").body == listed.body
    }
  })
}

test "older students don't fill a recent group" {
  with_improved_school([80, 90, 100], () => {
    expect lines_of(ranking_since("2025-01-01")) == ["1 on 2: too_few, needs 2"]
    expect savings_since("2025-01-01").json_at("versions.1.saving") == "null"
    expect saving_at(savings(), "versions.1.saving") == "0.987 ± 0.692, 5 against 13"
  })
}

test "only recent learners and recent students of several versions are counted" {
  with_improved_school(usual_five, () => {
    for from in [june_2024, june_2025] {
      _ = enroll(admin(), [fail_in(30)], from: from)
      _ = enroll(admin(), [hour_on(2)], from: from)
      _ = enroll(admin(), [hour_on(1), hour_on(2), pass_in(70)], from: from)
    }

    for (shown, count) in [(savings_since("2025-01-01"), 1), (savings(), 2)] {
      expect shown.int_at("without_simulator.still_learning") == count
      expect shown.int_at("versions.1.with_simulator.still_learning") == count
      expect shown.int_at("several_versions.proficient") == count
    }

    expect lines_of(ranking_since("2025-01-01")) == ["1 on 2: 0.000 ± 0.381, 5 against 5, unclear"]
    expect_list([
      "1 on 2: 0.889 ± 0.684, 5 against 15, saves_time",
      "1 on 1: 0.056 ± 0.684, 5 against 15, 2 moved on, unclear",
    ])
  })
}

test "recent training begins at midnight in UTC, and includes that moment" {
  with_improved_school(usual_five, () => {
    for at in ["2025-01-01T00:00:00Z", "2025-01-01T01:00:00+03:00"] {
      log_attempt(admin(), enroll(admin()), at, pass_in(100))
    }

    cases = [("2025-01-01", 6, "0.342"), ("2024-12-31", 7, "0.318"), ("2025-01-02", 5, "0.381")]
    for (date, proficient, margin) in cases {
      shown = savings_since(date)
      expect shown.int_at("without_simulator.proficient") == proficient
      expect saving_at(shown, "versions.1.saving") == "0.000 ± {margin}, 5 against {proficient}"
    }
  })
}

test "the list can be made from one band's recent training" {
  with_improved_school(usual_five, () => {
    add_group([], [300], prior_hours: 50, from: june_2024)
    add_group([], usual_five, prior_hours: 50, from: june_2025)
    add_group([hour_on(2)], [50, 60, 70, 80, 90], prior_hours: 50, from: june_2025)

    whole = ranking_since("2025-01-01")
    expect whole.int_at("exercises.0.with_simulator.proficient") == 10
    expect lines_of(whole) == ["1 on 2: 0.250 ± 0.251, 10 against 10, unclear"]

    band = admin().get("/exercises?since=2025-01-01&experience=hours_50_to_249")
    expect band.int_at("exercises.0.with_simulator.proficient") == 5
    expect lines_of(band) == ["1 on 2: 0.500 ± 0.381, 5 against 5, saves_time"]
  })
}

test "everyone is recent for a date before all training, and nobody for one after it" {
  with_improved_school(usual_five, () => {
    for date in ["1999-01-01", "2024-02-29", "0000-01-01"] {
      expect savings_since(date).body == savings().body
      expect ranking_since(date).body == ranking().body
    }

    stall = model.Maneuver { id: 1, name: "Stall", passing_grade: 3, required_run: 1 }
    for date in ["2025-07-01", "2999-01-01", "9999-12-31"] {
      expect savings_since(date).body == School { minimum: 5 }.report(stall)
      expect ranking_since(date).body == `{"minimum_group_size":5,"exercises":[]}`
    }

    expect admin().get("/maneuvers/2/savings?since=2999-01-01").status() == 404
  })
}

test "recent training is asked for by a real date as YYYY-MM-DD, and nothing else" {
  with_server(() => {
    _ = open_school()
    values = [
      "2025-02-29", "2025-1-1", "2025-01-01T00:00:00Z", "yesterday", "", "2100-02-29", "2025-13-01",
      "2025-01-00", "20250101", "20089", "2025/01/01", "2025-01-01%20", "%202025-01-01",
      "-025-01-01", "2025-%2B1-01", "%ff", "null", "2025-01-01&since=2024-01-01",
    ]

    for path in ["/maneuvers/1/savings", "/exercises"] {
      for value in values {
        reply = admin().get("{path}?since={value}")
        expect reply.status() == 400 and reply.contains("since")
      }

      expect anonymous().get("{path}?since=yesterday").status() == 401
    }
  })
}

test "a student who began before the date is left out, whatever they did after it" {
  with_improved_school(usual_five, () => {
    before = (savings_since("2025-01-01").body, ranking_since("2025-01-01").body)
    earlier_and_later = [
      (pass_in(200), pass_in(5)),   // A refresher isn't a whole training.
      (pass_in(200), fail_in(30)),  // A failure doesn't take proficiency away.
      (pass_in(200), hour_on(1)),   // Practice after the run adds no exercise.
      (hour_on(2), pass_in(5)),     // They did use a simulator.
      (fail_in(30), pass_in(5)),    // It took them longer than that.
      (fail_in(30), hour_on(2)),    // A learner is left out too.
    ]

    // The earlier attempt is still under way at midnight, and is logged last.
    for (earlier, later) in earlier_and_later {
      id = enroll(admin())
      log_attempt(admin(), id, "2025-01-02T09:00:00Z", later)
      log_attempt(admin(), id, "2024-12-31T23:59:59.999999Z", earlier)
      expect (savings_since("2025-01-01").body, ranking_since("2025-01-01").body) == before
    }
  })
}

test "an old attempt doesn't leave a student out if it's voided, or at another maneuver" {
  with_one_pass_school(5, () => {
    id = enroll(admin())
    log_attempt(admin(), id, june_2024, fail_in(30))
    log_attempt(admin(), id, june_2024, Flight { ..fail_in(30), maneuver: 2 })
    log_attempt(admin(), id, june_2025, pass_in(80))

    expect savings_since("2025-01-01").json_at("without_simulator") == headcount(0, 0)
    expect admin().post("/attempts/1/void", "").status() == 200
    expect savings_since("2025-01-01").json_at("without_simulator") == headcount(1, 0)
  })
}
