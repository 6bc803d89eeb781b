#!/usr/bin/env python3
"""Times the built program's list of exercises, for 30 maneuvers with 2,000 students at each."""
from service import run_sql, serving, timed

# Students 1 to 1,000 begin with an hour on version 1. Everyone then passes on their tenth flight.
SCHOOL = """
insert into maneuver (name, passing_grade, required_run)
  select 'Maneuver ' || n, 3, 1 from generate_series(1, 30) n;
insert into simulator_version (name) values ('v1');
insert into student (name, prior_hours) select 'Student ' || n, 0 from generate_series(1, 2000) n;
insert into attempt
    (student_id, maneuver_id, device, simulator_version_id, started_at, minutes, grade, logged_by)
  select s, m, 'simulator', 1, '2020-01-01Z', 60, 3, 1
  from generate_series(1, 1000) s, generate_series(1, 30) m;
insert into attempt (student_id, maneuver_id, device, started_at, minutes, grade, logged_by)
  select s, m, 'aircraft', timestamptz '2020-01-01Z' + n * interval '1 day',
    (case when s <= 1000 then array[8, 130] else array[10, 140] end)[s % 2 + 1],
    case when n = 10 then 4 else 2 end, 1
  from generate_series(1, 10) n, generate_series(1, 2000) s, generate_series(1, 30) m;
"""


def check_list():
    run_sql(SCHOOL)
    listed = timed("GET", "/exercises", limit=10)["exercises"]
    assert timed("GET", "/exercises?since=2020-01-01", limit=10)["exercises"] == listed
    assert [each["maneuver"]["id"] for each in listed] == list(range(1, 31))
    for each in listed:
        assert each["verdict"] == "saves_time"
        assert each["saving"] == {
            "students": 1000, "simulator_minutes": 60000, "aircraft_minutes": 690000,
            "aircraft_minutes_saved": 60000, "saved_per_simulator_minute": 1,
            "margin": 0.941, "remedial_students": 0, "moved_on": 0,
            "compared_with": 1000, "remedial_elsewhere": 0,
        }


with serving():
    check_list()
