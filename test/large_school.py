#!/usr/bin/env python3
"""Runs the built program on a school far larger than a real one, while instructors log at once."""
from concurrent.futures import ThreadPoolExecutor
from statistics import variance

from service import call, run_sql, serving, start, timed

# 20,000 students have 50 attempts each at one maneuver. The odd ones begin with 2 x 10 minutes in a
# simulator, which spares them 1 x 10 in an aircraft. One more student has 50,000 attempts.
LOGBOOK = """
insert into student (name, prior_hours)
  select 'Student ' || n, (array[0, 10, 50, 250])[n / 2 % 4 + 1] from generate_series(1, 20001) n;
insert into simulator_version (name) select 'v' || n from generate_series(1, 500) n;
insert into attempt
    (student_id, maneuver_id, device, simulator_version_id, started_at, minutes, grade, logged_by)
  select s, 1, case when in_simulator then 'simulator' else 'aircraft' end,
    case when in_simulator then 1 end, timestamptz '2020-01-01Z' + n * interval '1 hour', 10,
    case when n > 40 + s % 2 then 4 else 1 end, 1
  from generate_series(1, 50) n, generate_series(1, 20000) s,
    lateral (select s % 2 = 1 and n <= 2 as in_simulator) device;
insert into attempt (student_id, maneuver_id, device, started_at, minutes, grade, logged_by)
  select 20001, 1, 'aircraft', timestamptz '2000-01-01Z' + n * interval '1 hour', 1440, 1, 1
  from generate_series(1, 50000) n;
analyze student, attempt;
"""


def log_attempts(student):
    for day in range(1, 26):
        call("POST", f"/students/{student}/attempts", {
            "maneuver_id": 2, "device": "aircraft", "started_at": f"2021-01-{day:02}T08:00:00Z",
            "minutes": 10, "grade": 1,
        })


def check_school():
    for name in ["Landing", "Stall"]:
        call("POST", "/maneuvers", {"name": name, "passing_grade": 3, "required_run": 3})
    run_sql(LOGBOOK)

    with ThreadPoolExecutor(8) as pool:
        logging = pool.map(log_attempts, range(1, 9))
        report = timed("GET", "/maneuvers/1/savings")
        list(logging)

    assert report["without_simulator"] == {"proficient": 10000, "still_learning": 1}
    assert len(report["versions"]) == 500
    assert report["versions"][0]["saving"] == {
        "students": 10000, "simulator_minutes": 200000, "aircraft_minutes": 4200000,
        "aircraft_minutes_saved": 100000, "saved_per_simulator_minute": 0.5,
        "margin": 0, "remedial_students": 0, "moved_on": 0,
        "compared_with": 10000, "remedial_elsewhere": 0,
    }

    # Only the student with 50,000 attempts began before 2020. The rest began on its first day.
    recent = timed("GET", "/maneuvers/1/savings?since=2020-01-01")
    assert recent["without_simulator"] == {"proficient": 10000, "still_learning": 0}
    assert recent["versions"][0]["saving"] == report["versions"][0]["saving"]
    assert timed("GET", "/exercises?since=2020-01-02")["exercises"] == []

    for student in range(1, 9):
        standings = call("GET", f"/students/{student}/progress")["maneuvers"]
        assert standings[1]["aircraft_minutes"] == 250

    standings = timed("GET", "/students/20001/progress")["maneuvers"]
    assert standings[0]["aircraft_minutes"] == 1440 * 50000
    assert len(timed("GET", "/students/20001/attempts")["items"]) == 100
    assert len(timed("GET", "/students")["items"]) == 100

    # Each of these is checked against the rows that are there already. A refusal raises an error.
    timed("POST", "/students/20001/attempts", {
        "maneuver_id": 1, "device": "aircraft", "started_at": "2021-01-01T08:00:00Z",
        "minutes": 1440, "grade": 1,
    })
    timed("POST", "/simulator-versions", {"name": "a" * 200})
    timed("PATCH", "/simulator-versions/1", {"name": "b" * 200})


def check_huge_margin():
    """The student with 50,000 attempts passes at last, so the margin's products outgrow 64 bits."""
    for day in range(1, 4):
        call("POST", "/students/20001/attempts", {
            "maneuver_id": 1, "device": "aircraft", "started_at": f"2021-02-{day:02}T08:00:00Z",
            "minutes": 1440, "grade": 4,
        })

    # No other group's minutes vary. This one is the larger of its two, so pooling gives a larger V.
    control = [430] * 2500 + [1440 * 50004]
    p = 2500 * variance(control) / (2500 + 2501 - 2)
    v, d = 2500 * p + 2500 * 2500 * p / 2501, 20001 - 8
    saving = timed("GET", "/maneuvers/1/savings")["versions"][0]["saving"]
    assert saving["margin"] == round(2 * d / (d - 1) * v**0.5 / 200000, 3)
    assert [each["saving"] for each in timed("GET", "/exercises")["exercises"]] == [saving]


def check_minimum_of_one():
    server = start(MIN_GROUP_SIZE="1")
    try:
        assert server.wait(timeout=30) == 2, "a minimum of one student has to be refused"
    finally:
        server.kill()


check_minimum_of_one()
with serving():
    check_school()
    check_huge_margin()
