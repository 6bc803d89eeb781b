# Simulator Hours That Transfer

An HTTP service on Postgres that measures how much aircraft time each simulator exercise saves.
Instructors log minutes and grades for each maneuver. The service finds when each student became
proficient, and compares similar students with and without simulator practice. Builders get the
aircraft minutes saved per simulator minute, by maneuver and version, and never a student's name.

## Running it

Build it with `stet build`, and give it a database on Postgres 14 or later. It makes its own tables.

    export ADMIN_TOKEN=$(openssl rand -hex 16)
    DATABASE_URL='postgres://app@localhost/school?sslmode=disable' tmp/main

| Setting | Meaning |
|-|-|
| `DATABASE_URL` | The database. Several copies can share one, if their settings are the same |
| `ADMIN_TOKEN` | The first admin's token, of at least 16 bytes |
| `MIN_GROUP_SIZE` | How many proficient students each comparison group needs: 5 by default, at least 2 |
| `HOST`, `PORT` | Where it listens: 127.0.0.1 and 8080 by default |
| `HOSTS` | The names that it answers to, once it's deployed |

This fills a new school with ten beginners. Five of them practice for an hour, and then need 70
minutes in an aircraft where the others need 100.

```sh
api() { path=$1; shift; curl -s "127.0.0.1:8080$path" -H "Authorization: Bearer $ADMIN_TOKEN" "$@"; echo; }
api /maneuvers --json '{"name": "Steep turn", "passing_grade": 3, "required_run": 2}'
api /simulator-versions --json '{"name": "C172 trainer 2.0"}'
for n in $(seq 10); do
  api /students --json '{"name": "Student '$n'", "prior_hours": 0}'
  minutes=50
  if [ $n -le 5 ]; then
    minutes=35
    api /students/$n/attempts --json '{"maneuver_id": 1, "device": "simulator",
      "simulator_version_id": 1, "started_at": "2026-06-01T09:00:00Z", "minutes": 60, "grade": 3}'
  fi
  for day in 02 03; do
    api /students/$n/attempts --json '{"maneuver_id": 1, "device": "aircraft",
      "started_at": "2026-06-'$day'T09:00:00Z", "minutes": '$minutes', "grade": 4}'
  done
done
api /students/1/progress
api /accounts --json '{"name": "Bo", "role": "builder"}'
api /accounts/2/token -X POST
api /maneuvers/1/savings
```

The last reply, which Bo's token also gets, has this under `versions[0].saving`:

    {"students":5,"simulator_minutes":300,"aircraft_minutes":350,
     "aircraft_minutes_saved":150.000,"saved_per_simulator_minute":0.500}

## Routes

Send `Authorization: Bearer TOKEN`. An instructor may do all that a builder may, and an admin may do
everything. A list takes `limit` (up to 100) and `after` (the last page's `next`). A write that's
repeated with the same `Idempotency-Key` header is done once, apart from issuing a token.

| Role | Route | Body, or what it does |
|-|-|-|
| none | `GET /healthz` | Says whether the server is up |
| builder | `GET /maneuvers/:id/savings` | The report, below |
| builder | `GET /maneuvers`, `GET /simulator-versions` | Lists |
| instructor | `POST /students`, `PATCH /students/:id` | `name`, `prior_hours` (whole hours flown before enrolling) |
| instructor | `GET /students`, `GET /students/:id` | |
| instructor | `POST /students/:id/attempts` | `maneuver_id`, `device` (`aircraft` or `simulator`), `simulator_version_id` (for a simulator), `started_at`, `minutes` (1 to 1440), `grade` (0 to 100) |
| instructor | `GET /students/:id/attempts` | Oldest first. It takes `?maneuver_id=` |
| instructor | `POST /attempts/:id/void` | Stops a mistaken attempt from counting |
| instructor | `GET /students/:id/progress` | For each maneuver attempted: whether and when they became proficient, and their minutes until then |
| admin | `POST /maneuvers`, `PATCH /maneuvers/:id` | `name`, `passing_grade` (the lowest that passes, on any scale within 0 to 100), `required_run` (1 to 100) |
| admin | `POST /simulator-versions` | `name` |
| admin | `POST /accounts`, `GET /accounts` | `name`, `role` (`builder`, `instructor` or `admin`) |
| admin | `POST`, `DELETE /accounts/:id/token` | Replaces or revokes the account's token |

## Reading the report

For each version, `by_experience` has four bands of prior hours. In each, the students who used only
that version before they were proficient are compared with those who used no simulator:

    aircraft_minutes_saved     = students × the other group's mean aircraft minutes − aircraft_minutes
    saved_per_simulator_minute = aircraft_minutes_saved / simulator_minutes

The minutes are totals for the version's proficient students. Each figure is rounded to three places,
and is negative if practice cost time. A band's `saving` is null unless both of its groups reach the
minimum size. The version's own `saving` adds up the bands that have one.

Each group also has a count of those `still_learning`, and `several_versions` counts the students who
used more than one. Look at these before you trust a saving: if one group has many still learning,
only its quicker students are in the figure. Students aren't assigned to groups at random, so a
saving doesn't by itself show that the simulator caused it.

## What's proved, and what's tested

Proved, for every input on which the calculation returns:

- Given a student's attempts in order, they're proficient at the end of their first run of
  consecutive passes in an aircraft, and never without that many such passes (src/proficiency.stet).
- Their minutes and versions are exactly those up to the end of that run, and no later attempt
  changes them.
- Each group has exactly the students with its band and its kind of practice. Those still learning
  are counted separately, and never move a saving (src/groups.stet, src/savings.stet).
- A band has a saving just when both of its groups reach the minimum size, and a version just when
  one of its bands does (src/savings.stet, src/report.stet).
- A band's figures follow the formulas above, and show no gain if the simulator's students flew as
  long as the others on average. Combining bands gives their sums, and the ratio of those.

Checked at run time: that attempts arrive in order and that no total overflows, on every call, and by
the database that an attempt isn't logged twice.

Only tested: reading the right attempts from the database, the bands' limits, and passing each result
on to the next step and into the reply, which is compared with a plain model on random schools. So
are the roles, retries, simultaneous logging, and that nothing a builder is sent depends on a
student's name. A script runs the built program on a million attempts.
