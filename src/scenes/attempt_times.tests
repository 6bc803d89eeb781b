// When an attempt may start, and the order in which attempts count.
import random
import sql { Sql }
import tasks
import time
import server/scenarios { Reply }
import /src/main { with_old_database, with_server }
import /src/model { Flight }
import ./helpers {
  add_account, admin, enroll, fail_in, open_school, outcome, pass_in, post_attempt, post_maneuver,
  standing_of,
}

with main

// ## Overlaps

fn june_1(time_of_day: Str) -> Text { "2026-06-01T{time_of_day}Z" }

fn expect_overlap(reply: Reply, attempt: Int) {
  expect outcome(reply) == "409 overlaps"
  expect reply.text_at("error") == "This overlaps the student's attempt {attempt} at this maneuver."
}

test "a flight that's logged again with another start counts once" {
  with_server(() => {
    ann = open_school()
    id = enroll(ann)
    expect post_attempt(ann, id, june_1("09:00:00"), pass_in(30)).status() == 201
    for at in ["09:01:00", "09:29:59", "08:31:00"] {
      expect_overlap(post_attempt(ann, id, june_1(at), pass_in(30)), 1)
    }

    expect outcome(post_attempt(ann, id, june_1("09:00:00"), pass_in(30))) == "409 already_logged"
    expect standing_of(id, "status") == `"still_learning"`
    expect standing_of(id, "aircraft_minutes") == "30"

    for at in ["09:30:00", "08:30:00"] {
      expect post_attempt(ann, id, june_1(at), pass_in(30)).status() == 201
    }

    expect standing_of(id, "proficient_at") == `"2026-06-01T09:00:00.000Z"`
    expect standing_of(id, "aircraft_minutes") == "60"
  })
}

test "an overlap is refused on any device, but only for that student and maneuver" {
  with_server(() => {
    ann = open_school()
    _ = post_maneuver(admin(), "Spin", 3, 2)
    id = enroll(ann)
    expect post_attempt(ann, id, june_1("09:00:00"), pass_in(30)).status() == 201

    during = june_1("09:10:00")
    all_day = pass_in(1440)
    expect_overlap(post_attempt(ann, id, during, Flight { minutes: 5, version: 1 }), 1)
    expect_overlap(post_attempt(ann, id, june_1("08:00:00"), pass_in(120)), 1)
    expect_overlap(post_attempt(ann, id, "2026-05-31T09:01:00Z", all_day), 1)
    expect post_attempt(ann, id, "2026-05-31T09:00:00Z", all_day).status() == 201
    expect_overlap(post_attempt(ann, id, june_1("08:59:59.999999"), pass_in(30)), 2)

    expect post_attempt(ann, id, during, Flight { minutes: 30, grade: 101 }).status() == 400
    expect post_attempt(ann, id, during, Flight { minutes: 30, version: 9 }).status() == 400
    expect post_attempt(ann, id, during, Flight { minutes: 30, maneuver: 2 }).status() == 201
    expect post_attempt(ann, enroll(ann), during, pass_in(30)).status() == 201

    expect ann.post("/attempts/1/void", "").status() == 200
    expect post_attempt(ann, id, june_1("09:01:00"), pass_in(30)).status() == 201
  })
}

// An unvoided attempt, with each half hour that it takes up.
data Booking { id: Int, student: Int, maneuver: Int, slots: List<Int> }

test "an attempt is logged just when its student has all of its time free at that maneuver" (
  seed: u64,
) {
  set_time_limit(5m)
  with_server(() => {
    ann = open_school()
    _ = post_maneuver(admin(), "Spin", 3, 2)
    for _ in 0..2 { _ = enroll(ann) }

    var rng = random.new(seed), booked = List<Booking>()
    for _ in 0..30 {
      (student, maneuver) = (1 + rng.below(2), 1 + rng.below(2))
      start_slot = rng.below(6) + 46 * rng.below(2)  // Near either end of a whole day's attempt.
      slots = List.filled_by([1, 1, 2, 3, 48][rng.below(5)], i => start_slot + i)
      version = [none, some(1), some(2)][rng.below(3)]
      flight = Flight { minutes: 30 * slots.size, version, maneuver }
      started_at = time.format(model.morning_of(0) + 30m * start_slot)
      reply = post_attempt(ann, student, started_at, flight)

      in_the_way = booked
        .filter(each => each.student == student and each.maneuver == maneuver)
        .filter(each => slots.any(slot => each.slots.has(slot)))
      if in_the_way.any(each => each.slots[0] == start_slot) {
        expect outcome(reply) == "409 already_logged"
      } else if in_the_way.min_by(each => each.slots[0]) is some(earliest) {
        expect_overlap(reply, earliest.id)
      } else if rng.below(4) == 0 {
        expect ann.post("/attempts/{reply.int_at("id")}/void", "").status() == 200
      } else {
        booked.push(Booking { id: reply.int_at("id"), student, maneuver, slots })
      }
    }
  })
}

test "of twenty overlapping attempts that are sent at once, one is logged" {
  with_server(() => {
    instructors = [open_school(), add_account("cy", :instructor)]
    id = enroll(admin())
    outcomes = tasks.map_index(20, i => {
      outcome(post_attempt(instructors[i % 2], id, june_1("09:{i.zero_pad(2)}:00"), pass_in(30)))
    })

    expect outcomes.filter(each => each != "409 overlaps") == ["201"]
    expect standing_of(id, "aircraft_minutes") == "30"
  })
}

// ## The earliest and latest starts

test "a failure whose year is typed as 0026 doesn't join the passes around it into a run" {
  with_server(() => {
    ann = open_school()
    id = enroll(ann)
    for at in ["2026-06-01T09:00:00Z", "2026-06-03T09:00:00Z"] {
      expect post_attempt(ann, id, at, pass_in(30)).status() == 201
    }

    expect post_attempt(ann, id, "0026-06-02T09:00:00Z", fail_in(30)).status() == 400
    expect post_attempt(ann, id, "2026-06-02T09:00:00Z", fail_in(30)).status() == 201
    expect standing_of(id, "status") == `"still_learning"`
  })
}

fn expect_too_early(reply: Reply) {
  expect reply.status() == 400
  expect reply.text_at("error") == "started_at is before 2000-01-01T00:00:00Z"
}

test "the earliest start is the first instant of 2000 in UTC" {
  with_server(() => {
    ann = open_school()
    id = enroll(ann)
    times = [
      "0026-06-02T09:00:00Z", "1999-12-31T23:59:59Z", "2000-01-01T00:30:00+01:00",
      "1999-12-31T23:59:59.999999Z", "0001-01-01T00:00:00Z", "0000-01-01T00:00:00+23:00",
    ]

    for at in times { expect_too_early(post_attempt(ann, id, at, pass_in(30))) }
    expect ann.get("/students/{id}/attempts").int_at("items.size") == 0
    expect post_attempt(ann, id, "2000-01-01T00:00:00Z", pass_in(30)).status() == 201

    // It overlaps too.
    expect_too_early(post_attempt(ann, id, "1999-12-31T23:59:59Z", pass_in(30)))
  })
}

type PastYear = Int where 0 <= it <= 2026
type Hour = Int where 0 <= it <= 23

test "a past start is refused just when it's before 2000, whatever its offset" (
  year: PastYear,
  hour: Hour,
  offset: Hour,
) {
  (clock, zone) = ("{hour.zero_pad(2)}:00:00", "{offset.zero_pad(2)}:00")
  cases = [
    ("{year.zero_pad(4)}-06-02T{clock}+{zone}", year >= 2000),
    ("2000-01-01T{clock}+{zone}", hour >= offset),
    ("1999-12-31T{clock}-{zone}", hour + offset >= 24),
  ]

  with_server(() => {
    ann = open_school()
    for (at, is_allowed) in cases {
      reply = post_attempt(ann, enroll(ann), at, pass_in(30))
      if is_allowed { expect reply.status() == 201 } else { expect_too_early(reply) }
    }
  })
}

test "an attempt that can't have ended yet counts at once, in full" {
  with_server(() => {
    ann = open_school(required_run: 1)
    id = enroll(ann)
    expect post_attempt(ann, id, time.format(Clock.now() - 1m), pass_in(1440)).status() == 201
    expect standing_of(id, "status") == `"proficient"`
    expect standing_of(id, "aircraft_minutes") == "1440"
  })
}

// ## Order

// Student 1 has four attempts of 10 minutes, whose grades rise from 2 to 5 as time passes.
fn expect_grades_in_order() {
  expect standing_of(1, "aircraft_minutes") == "30"
  first = admin().get("/students/1/attempts?limit=1")
  rest = admin().get("/students/1/attempts?after={first.text_at("next")}")
  expect rest.int_at("items.size") == 3
  for i in 0..3 { expect rest.int_at("items.{i}.grade") == 3 + i }
}

test "attempts are ordered by the instant, whatever its offset, fraction or year" {
  with_server(() => {
    ann = open_school()
    id = enroll(ann)
    times = [
      "2027-01-01T23:10:00.000001Z", "2027-01-02T01:00:00.000001+02:00", "2001-01-01T00:00:00Z",
      "2000-01-01T23:00:00+23:00",
    ]

    for i, at in times {
      expect post_attempt(ann, id, at, Flight { grade: 5 - i }).status() == 201
    }

    expect_grades_in_order()
  })
}

test "old attempts are in order, even if they're a microsecond or centuries apart" {
  rows: Sql = """
    insert into maneuver (name, passing_grade, required_run) values ('Stall', 3, 2);
    insert into student (name, prior_hours) values ('Amelia', 0);
    insert into attempt (student_id, maneuver_id, device, started_at, minutes, grade, logged_by)
    values (1, 1, 'aircraft', '2027-01-01 23:00:00.000002Z', 10, 5, 1),
      (1, 1, 'aircraft', '2027-01-02 01:00:00.000001+02', 10, 4, 1),
      (1, 1, 'aircraft', '0001-01-01 00:00Z', 10, 3, 1),
      (1, 1, 'aircraft', '0002-12-31 01:00Z BC', 10, 2, 1)
    """

  with_old_database(rows, () => {
    expect_grades_in_order()

    // The same start wins, though an earlier attempt is in the way too.
    expect outcome(post_attempt(admin(), 1, "2027-01-01T23:00:00.000002Z", pass_in(30)))
      == "409 already_logged"
    expect_overlap(post_attempt(admin(), 1, "2027-01-01T23:00:00.000003Z", pass_in(30)), 2)
  })
}
