# Simulator Hours That Transfer

This is an HTTP service for a flight school. It tells the people who build the school's simulators,
called builders here, which exercises save time in an aircraft. An exercise is one maneuver on one
version of a simulator.

Instructors log the minutes and the grade of each attempt at a maneuver. A student is proficient once
they have the required run of consecutive passes in an aircraft. The service compares the aircraft
minutes that similar students needed, with and without simulator practice. Builders get the minutes
saved per simulator minute, with how sure that is, and never see a student's name.

## Running it

Run these in the project's folder. They build the service, and start it in the background.

```sh
stet build
export ADMIN_TOKEN=$(openssl rand -hex 16)
kit/bin/with-database tmp/main &
until curl -s 127.0.0.1:8080/healthz; do sleep 1; done
```

`with-database` gives it a development database, which is kept between runs. For a real school, set
`DATABASE_URL` and run `tmp/main` by itself. The service makes its own tables.

Next, in the same shell, the admin fills the empty school with ten beginners. Five of them practice for
an hour, and then need 70 minutes in an aircraft where the others need 100. Bo, a builder, is given a
token and asks which exercises help.

```sh
token=$ADMIN_TOKEN
api() { route=$1; shift; curl -s "127.0.0.1:8080$route" -H "Authorization: Bearer $token" "$@"; echo; }
api /maneuvers --json '{"name": "Steep turn", "passing_grade": 3, "required_run": 2}'
api /simulator-versions --json '{"name": "C172 trainer 2.0"}'
for n in $(seq 10); do
  api /students --json '{"name": "Student '$n'", "prior_hours": 0}'
  minutes=50
  if [ $n -le 5 ]; then
    minutes=35
    api /students/$n/attempts --json '{"maneuver_id": 1, "device": "simulator",
      "simulator_version_id": 1, "started_at": "2026-06-01T09:00:00Z", "minutes": 60, "grade": 3}'
  fi
  for day in 02 03; do
    api /students/$n/attempts --json '{"maneuver_id": 1, "device": "aircraft",
      "started_at": "2026-06-'$day'T09:00:00Z", "minutes": '$minutes', "grade": 4}'
  done
done

api /accounts --json '{"name": "Bo", "role": "builder"}'
token=$(api /accounts/2/token -X POST | cut -d '"' -f 4)
api /exercises
```

Bo gets this reply, on one line. Each minute in the simulator saved half a minute in an aircraft.

```json
{"minimum_group_size":5,"exercises":[
  {"maneuver":{"id":1,"name":"Steep turn","passing_grade":3,"required_run":2},
   "version":{"id":1,"name":"C172 trainer 2.0"},
   "with_simulator":{"proficient":5,"still_learning":0},
   "without_simulator":{"proficient":5,"still_learning":0},
   "saving":{"students":5,"simulator_minutes":300,"aircraft_minutes":350,
     "aircraft_minutes_saved":150.000,"saved_per_simulator_minute":0.500,
     "margin":0.000,"remedial_students":0,"moved_on":0,"compared_with":5,"remedial_elsewhere":0},
   "verdict":"saves_time","students_needed":0}]}
```

`api /maneuvers/1/savings` gives Bo that maneuver's whole report, and `kill %%` stops the service.

### Settings

| Setting | Meaning |
|-|-|
| `DATABASE_URL` | A database on Postgres 14 or later, as in `postgres://app@localhost/school?sslmode=disable`. Several copies can share one, if their settings are the same |
| `ADMIN_TOKEN` | The first admin's token, of at least 16 bytes. One that ends in a newline, as a secret's file may, starts the server but gets 401 |
| `MIN_GROUP_SIZE` | How many proficient students each comparison group needs: 5 by default, at least 2 |
| `HOST`, `PORT` | Where it listens: 127.0.0.1 and 8080 by default |
| `HOSTS` | The names that it answers to, once it's deployed |

## Routes

Send `Authorization: Bearer TOKEN`. An instructor may do all that a builder may, and an admin may do
everything. A list takes `limit` (up to 100) and `after` (the last page's `next`). A write that's
repeated within a day with the same `Idempotency-Key` header is done once, apart from issuing a
token.

| Role | Route | Body, or what it does |
|-|-|-|
| none | `GET /healthz` | Says whether the server is up |
| builder | `GET /maneuvers/:id/savings` | The report, below. It takes `?since=` |
| builder | `GET /exercises` | The ranked list, below. It isn't paged, and takes `?experience=` and `?since=` |
| builder | `GET /maneuvers`, `GET /simulator-versions` | Lists the maneuvers, or the versions |
| instructor | `POST /students`, `PATCH /students/:id` | `name`, `prior_hours` (whole hours flown before enrolling, 0 to 100,000) |
| instructor | `GET /students`, `GET /students/:id` | Lists the students, or shows one |
| instructor | `POST /students/:id/attempts` | `maneuver_id`, `device` (`aircraft` or `simulator`), `simulator_version_id` (for a simulator), `started_at`, `minutes` (1 to 1440), `grade` (0 to 100) |
| instructor | `GET /students/:id/attempts` | Oldest first. It takes `?maneuver_id=` |
| instructor | `POST /attempts/:id/void` | Stops a mistaken attempt from counting |
| instructor | `GET /students/:id/progress` | For each maneuver attempted: whether and when they became proficient, and their minutes until then |
| admin | `POST /maneuvers`, `PATCH /maneuvers/:id` | `name`, `passing_grade` (the lowest that passes, on any scale within 0 to 100), `required_run` (1 to 100) |
| admin | `POST /simulator-versions`, `PATCH /simulator-versions/:id` | `name`. A renamed version keeps its id, attempts and figures. Versions can't be merged |
| admin | `POST /accounts`, `GET /accounts` | `name`, `role` (`builder`, `instructor` or `admin`) |
| admin | `POST`, `DELETE /accounts/:id/token` | Replaces or revokes the account's token |

### Standards

A maneuver's passing grade and required run are its standard. Changing it rejudges past students too,
and can turn them back into learners.

### Query names

The report, the list of exercises and a student's attempts answer 400 to any query name that they
don't take, and give it as the reply's `field`. Names are case-sensitive, and a 401 or 403 comes first.
The other routes ignore such a name.

### Attempts' times

An attempt lasts from `started_at` for its `minutes`. If it overlaps an unvoided attempt by the same
student at the same maneuver, on any device, it gets 409 `overlaps`, and the message gives the id of
the earliest-starting one in the way. The very same start gets 409 `already_logged` instead. One
attempt may start just as another ends, and attempts at different maneuvers may overlap.

A `started_at` that's before 2000-01-01T00:00:00Z, or in the future, gets 400. Other wrong years in
the past can't be caught, and can make or break a run. Void such an attempt, and log it again. An
attempt may be logged before it could have ended, and then counts at once, in full.

### Names

Names are kept as they're typed. Two are alike if they differ only in the case of A to Z, or in
spaces (U+0020) at either end. Adding or renaming a version gets 409 `name_taken` if another
version's name is alike, and the same goes for maneuvers.

Names that differ by other white space, such as a tab, or by the case of letters beyond A to Z, such as
`école` and `École`, aren't alike. So they can split one version's students between two versions.

### Tokens

Only the current `ADMIN_TOKEN` signs in as account 1, so both token routes answer 409
`set_by_admin_token` for that account. To end that token, change the setting and restart every copy.

Revoking an admin doesn't end the tokens that they issued. They saw each of those, and nothing shows
which tokens those are, so replace every token.

Restoring a backup brings back the tokens that were revoked since it was made. Revoke them again.

### Older databases

A database from before these rules gives the same reports. Its overlapping or ancient attempts count
until they're voided. Its alike names stay, and a correction may leave one exactly as it is. A token
that was issued for account 1 gets 401. Upgrade every copy, since one that's still on an older build
doesn't check times or names in these ways.

## Reading the report

`GET /maneuvers/:id/savings` has an entry for each version. Its `by_experience` has four bands of prior
hours: under 10, 10 to 49, 50 to 249, and 250 or more. In each, the students who used only that version
before they were proficient are compared with those who used no simulator. A student who used several
versions is in neither group.

    aircraft_minutes_saved     = students × the other group's mean aircraft minutes − aircraft_minutes
    saved_per_simulator_minute = aircraft_minutes_saved / simulator_minutes

The minutes are totals for the version's proficient students. Each figure is rounded to three places,
and is negative if practice cost time. A band's `saving` is null unless both of its groups reach the
minimum size. The version's own `saving` adds up the bands that have one.

`margin` is how far chance may have moved `saved_per_simulator_minute`. In a band, take the version's
n proficient students, and the m who used no simulator. Let s and c be the variances of their aircraft
minutes: the squared differences from the group's mean, summed, and divided by n − 1 and m − 1.

    d      = n + m − 2
    p      = ((n − 1) × s + (m − 1) × c) / d
    V      = the larger of  n × s + n × n × c / m  and  n × p + n × n × p / m
    margin = 2d / (d − 1) × √V / simulator_minutes

The second V keeps a small group whose minutes are alike by luck from getting a narrow margin. For a
version, each band chooses its V, and then V, d and the simulator minutes are added up over the bands
that have a saving.

`remedial_students` counts the saving's `students` who had a failing aircraft grade at the maneuver
before their first simulator attempt at it. They stay in all the figures.

`compared_with` is the saving's number of proficient students with no simulator. Two more counts show
proficient students who are in neither group, and whose absence may tilt it:

- `moved_on`: their first practice at the maneuver was on this version, and they also used another.
- `remedial_elsewhere`: they failed in an aircraft before their first practice at the maneuver, and
  used another version alone, or several versions.

A student can be in both. A band's saving counts that band's students, and a version's adds up the
bands that have a saving.

Each group also has a count of those `still_learning`, and `several_versions` counts the students who
used more than one.

## Reading the list of exercises

`GET /exercises` has an entry for each exercise whose `with_simulator` group has anyone in it,
proficient or still learning.

An entry's first five fields are as in the maneuver's report. Its `verdict` goes by the rounded
figures. The low end is `saved_per_simulator_minute` minus `margin`, and the high end is their sum.

| Verdict | When |
|-|-|
| `too_few` | There's no saving |
| `saves_time` | The low end is above zero, and `moved_on` is under a quarter of `students` |
| `costs_time` | The high end is below zero, `remedial_students` is under a quarter of `students`, and `remedial_elsewhere` is under a quarter of `compared_with` |
| `unclear` | Anything else |

`students_needed` is the fewest further proficient students, in the two groups together, that would
give some one band a saving. It's 0 if there's a saving already.

Entries with a saving come first, highest low end first. The rest follow, fewest `students_needed`
first. Ties go to the lower maneuver id, and then the lower version id.

With `?experience=` and one of `hours_0_to_9`, `hours_10_to_49`, `hours_50_to_249` and
`hours_250_and_up`, the whole list is made from that band alone. Any other value gets 400.

## Comparing only recent training

If the teaching has improved, a new version can get the credit for that, since it's compared with
everyone who ever trained without a simulator. To leave older training out, give the report or the
list a date:

    GET /maneuvers/1/savings?since=2025-01-01
    GET /exercises?since=2025-01-01&experience=hours_0_to_9

The date stands for 00:00:00 UTC on that day. A student counts at a maneuver only if their first
unvoided attempt at it started at that moment or later, whenever it was logged. One who began earlier
is left out of all of that maneuver's groups, headcounts and figures, even if they flew it later too.

The replies keep their form, and a date after all training gives one with nobody in it. Anything but
a real date written as YYYY-MM-DD gets 400.

## What the figures can't tell

- Students aren't assigned to groups at random, so a saving doesn't by itself show that the simulator
  caused it. The margin is roughly a 95% range, and covers only chance. It says nothing about who was
  sent to the simulator, or about those who are still learning.
- Learners move no saving or verdict. If a group has many, only its quicker students are in the figure.
  So look at both headcounts, and at `several_versions`, before you trust a saving.
- A very recent `since` understates a saving, because only the quicker students have finished by now.
- Up to about one useless exercise in twenty will still seem to save or cost time. With only two
  students in each group, and minutes that come in whole lessons, it can be one in eight.
- Remedial practice understates a saving, since those students were struggling already. A helpful
  simulator that goes only to them can look harmful.
- Fewer than a quarter can still tilt a verdict, whether they moved on, or had remedial practice here
  or elsewhere. Look at those counts whenever they aren't zero.

## What a builder can learn of one student

The service sends a builder no student's name. But builders see maneuvers' and versions' names, and
nothing stops an admin from typing a student's name into one. If one slips in, rename the maneuver or
the version.

Reports and lists are live, and their counts are exact, down to one. So they can show what one unnamed
student did:

- Comparing two readings, from before and after a student becomes proficient, gives their minutes.
- Comparing two dates for `since` can give those minutes too. It can also show on which day the student
  began the maneuver, and that they failed a flight.
- `moved_on` and `remedial_elsewhere` have no minimum. They can show which version a student began on,
  or that they failed a flight before they practiced.
- In very small groups, a margin narrows down what each student flew.

## What's proved, and what's tested

`stet prove --thorough` proves the rules below for every input, and `stet test --thorough --scripts`
runs the tests. Whatever is only tested is listed at the end.

### Proved, about the figures

These rules cover the calculation, from the attempts that it's given to the figures that it returns.
They hold whenever it gives an answer (see "Checked at run time" for when it doesn't), and they take a
margin as it's shown.

**Each student** (src/histories.stet, src/proficiency.stet, src/progress.stet)

- Their attempts are put in the order of their starts, with none lost or added.
- They're proficient once they first have the required run of consecutive passes in an aircraft, and
  never without it. `proficient_at` is the start of the attempt that completed the run.
- Their minutes and simulator versions are exactly those up to the end of that run, or all so far if
  they're still learning.

**Who is compared** (src/cohorts.stet, src/groups.stet, src/report.stet, src/exercises.stet)

- With `since`, a student is left out of a maneuver if any of their attempts at it started before that
  day, and otherwise they're kept. Without it, everyone is kept. The report and the list both go by
  the date that was asked for.
- Each student who is kept is in exactly one group. That goes by their band of prior hours, and by
  whether they used no simulator, one version alone, or several.
- A group's minutes are those of its proficient students. The rest are counted as still learning.

**The report** (src/savings.stet, src/report.stet, src/report_rules.stet)

- The reply is what was calculated, by the standard and the minimum that it gives.
- Each version has all four bands, and each headcount and saving comes from its own groups.
- A band has a saving if both of its groups reach the minimum size, and never otherwise. A version has
  one if any of its bands does, and never otherwise.
- A band's minutes saved, in all and per simulator minute, follow the formulas above, to the nearest
  thousandth. They show no gain if the simulator's students flew at least as long as the others on
  average.
- A version's minutes saved are the sum of its bands'. Its figure per simulator minute divides that by
  those bands' simulator minutes, which are never zero.
- Each group's sum of squared minutes, which a margin needs, is exact. The function that takes a
  margin's square root rounds to the nearest.
- A saving's remedial students are exactly those of its students who failed in an aircraft before
  their first practice.
- Its `compared_with`, `moved_on` and `remedial_elsewhere` count exactly the proficient students that
  are described above, in its band, or for a version in the bands that have a saving.
- Students still learning never move a saving, its margin or any of its counts, or decide whether
  there is one.
- An attempt that starts after a student's run changes nothing in the report. One that started
  earlier still counts, however late it's logged.
- The order in which students are read changes nothing.

**The list's entries** (src/exercises.stet, src/exercise_rules.stet)

- An entry has both headcounts and the saving that the report gives the same students, for the whole
  version or for the chosen band. Its verdict follows the table above.
- No exercise is said to save or cost time unless both groups reach the minimum size in some band
  (the chosen one, if any), and its whole range is on that side of zero.
- No exercise is said to save time unless, in the bands that are compared, over four proficient students
  stayed on the version for each who moved on. None is said to cost time unless over four used no
  simulator for each who had remedial practice elsewhere.
- Students still learning, and attempts that start after a student's run, never move an entry's saving
  or its verdict. A learner can add an entry, as `too_few`.

### Proved, about students' names

On every route, only a caller who signed in as an instructor or an admin can use `access.students`,
the function that gives the students' rows with their names (src/main.stet). The compiler also checks
that only src/access.stet gives out tables.

### Checked at run time

- Every call checks that no two attempts in a student's history have the same start, and that no total
  overflows. Otherwise the request fails.
- The database checks, whichever route writes, that no two of a student's unvoided attempts at a
  maneuver have the same start, that an attempt isn't deleted or rewritten, that a voided one stays
  void, and that no token is stored for account 1.

### Only tested

**Around the calculation.** Whole reports, lists and progress pages are compared exactly with a plain
model (src/model.tests). That's done on random schools with all four bands, two maneuvers, various
standards and minimums of 2 to 4, and again after attempts are voided, and hours and a standard are
corrected. It tests that:

- The right students, attempts, maneuvers and versions are read from the database, all of them are
  handed to the calculation, and the JSON is written correctly.
- `MIN_GROUP_SIZE`, `?experience=` and `?since=` are read correctly, and the list agrees with the
  reports for the same date. Two dates are tried, which fall in the middle of some students' training.
- The list and the progress page show just what was calculated, and the list goes by the school's
  minimum and the band that was asked for.
- The right exercises are listed, in the right order, with the right `students_needed`.

**The figures**

- A margin follows its formula, on those schools and on groups with up to a trillion minutes a student.
  It's never narrower than the first V alone would make it.
- A useless exercise seems to save or cost time in at most 7% of 2,000 made-up exercises, for groups of
  5, 20 or 100 on either side, and five ways in which minutes may vary.
- A figure that's exactly halfway is rounded as NOTES.md says.
- A report, the list or a progress page takes its standards, attempts and hours from one moment, even
  while they're being corrected.

**Access**

- Nothing that a builder is sent depends on a student's name, including an order, a refusal and the
  reply to a repeated request. A proof can't see what SQL returns, so this is what shows that the other
  functions in src/access.stet give out no name. One of them, `nameless_attempts`, reads the students'
  table for the prior hours.
- A token signs in with its account's role, and each route lets in just the roles above.
- A token works until it's replaced or revoked, or for account 1, until `ADMIN_TOKEN` changes. Every
  route refuses one that ended while the request was arriving, and a revocation holds when it races
  with the account's own requests.

**Requests and stored data**

- Overlapping attempts and alike names are refused, and no others. Random requests are compared with
  plain models, and a script races requests through two copies of the built program. The routes make
  these checks, so they don't cover rows that are written to the database by hand.
- `started_at` is held to its limits.
- The three routes that filter refuse any query name but their own, which is tried with drawn names.
- An attempt counts once, through retries, a crash, and instructors who log or correct at the same time.
- An older database opens, and its attempts and names still count and can be corrected.
- The built program copes with a million attempts. It gets the list for 30 maneuvers with 2,000 students
  at each within 10 seconds. Both are also asked with `since`.
