# Reviews

## 2027-01-07, at e297f1e

**No bug found.** All of this was tried on the built program, with Postgres.

- Reports, lists and progress pages matched a separate model in exact fractions. The school had 260
  students, 6 maneuvers and 5,929 attempts, logged out of order through three copies. It was asked
  with minimums of 2, 3 and 5, each band and six dates, and again after voids, corrections and a kill.
- Odd input: NUL, invisible and 200-emoji names; nanoseconds, a leap second and extreme offsets;
  `since` from year 0 to 9999, malformed and repeated; huge ids, wrong cursors and null patches.
- Strangers, lower roles, tokens revoked while a request arrived, and reused `Idempotency-Key`s.
- Forty callers on two copies raced overlapping attempts, alike names and one key, and two raced
  patches. 4,000 retried attempts were each stored once, through three kills and cut connections.
- Size: the list took 1.6 s on 600,000 attempts, and twenty at once took 4 s. On 4.5 million it took
  15 s, where one maneuver's report took 0.3 s.

### For the owner to decide

Each of these was seen, and could hurt a user. README.md or NOTES.md allows all but the fifth.

In "the small school", the required run is 1. Five students with no simulator fly 80, 90, 100, 110 and
120. Five practice for 60 minutes and fly 50, 60, 70, 80 and 90. It gets 0.500 ± 0.381, `saves_time`.

1. **Two dates give a builder more than one student's minutes.** Add a student who begins on
   2025-03-01, fails a 40-minute flight, practices for 60, and passes in 97. The lists for
   `since=2025-03-01` and `2025-03-02` differ by 1 student, 137 aircraft minutes, 60 simulator minutes
   and 1 remedial student. So the builder also learns that they failed a flight, which README.md's
   warning leaves out. This works for past students too, and someone who knows who began that day has
   the name.
2. **A verdict ignores any number of learners.** Add twenty who practice and then fail a 300-minute
   flight: it's still 0.500 ± 0.381 and `saves_time`. The reverse is worse. Swap the two groups'
   flights, and add twenty such learners with no simulator. The list says `costs_time`, and shows
   `still_learning: 0`, since an entry has no headcount for those without a simulator.
3. **Raising a standard rejudges past students.** Changing the required run to 2 turns all of the small
   school back into learners, and the verdict into `too_few`.
4. **Someone who began before `since` is left out altogether** (the open question in NOTES.md). If the
   five practice on 2024-12-31 and fly the next day, `since=2025-01-01` gives an empty list.
5. **A misspelt filter is ignored without a word.** `?Since=2025-01-01` and `?sinse=2025-01-01` get
   200 and the answer for all time. `?experience=` on a maneuver's report is ignored too. No reply says
   which filter it used.
6. **A revoked admin can stay in.** Before the revocation, they issue a token for another admin account
   and keep it. It still works afterwards, and can issue a new token for their own account.
7. **Some mistyped attempts count.** With a required run of 2, a failure between two passes that's
   dated 2015 for 2025 makes the student proficient. A pass of 1,440 minutes that began a minute ago
   counts at once, in full. One student can be in a simulator and an aircraft for the same hour, if the
   maneuvers differ.
8. **Names that look the same can still split a version.** `v1` is accepted again with a tab, a newline
   or a no-break space after it, and so is `école` beside `École`. Versions can't be merged.

### Wording in NOTES.md

Rule 14 says that "whatever is logged after a student's run" never moves a margin or a verdict. That
holds for what's *flown* after it. In the small school, a late entry of a failed 200-minute flight
before one student's run gives −0.167 ± 1.746 and `unclear`, as its "Other rules" intend.

## 2027-01-07, again, at 7a79ee1

**No bug found.** This review looked where the one above didn't, on the built program with Postgres.

- A database filled by the build at 4b30cf1, with overlaps, alike names and years back to 0000, gave
  the same reports, logbooks and progress pages after the upgrade, with the old copy still running.
  A school also came back whole from `pg_dump`.
- Settings: other time zones, date styles and isolation levels in Postgres, a pool of 2, and odd values
  of `MIN_GROUP_SIZE` and `ADMIN_TOKEN`. README.md's example ran as it's written.
- Paging through tied and microsecond starts; odd JSON numbers, times, repeated fields, methods and
  paths; one `Idempotency-Key` across accounts and replaced tokens. The log had no name or token.
- Lists that were cancelled in Postgres, abandoned by the caller or cut off by SIGTERM never gave a
  partial answer. With 150 lists at once, 62 timed out, but logging an attempt took about 0.1 s at most.
  Up to 128 writers logged 29,000 attempts with no refusal.
- Other shapes of size each took under 3 s: 20,000 exercises with a saving, 20,000 versions, 500,000
  students at one maneuver, and 2 million attempts by one student.
- How often a useless version gets a verdict, in thousands of made-up exercises (9, below).

### For the owner to decide

Each of these was seen, and could hurt a user. In 9 to 11 the program follows the owner's formulas and
rules exactly, and the verdict still misleads.

9. **"One useless exercise in twenty" can be one in ten, or one in six.** README.md says that, and that
   the margin is roughly a 95% range. Both fail when one group is small and the other is large, as
   with any new version. Each row is 2,000 exercises whose two groups' minutes were drawn alike.

   | On the version | No simulator | Aircraft minutes | `saves_time` | `costs_time` |
   |-|-|-|-|-|
   | 5 | 5 | Normal, mean 100, deviation 15 | 2.7% | 2.1% |
   | 30 | 100 | The same | 2.6% | 2.4% |
   | 5 | 100 | The same | 5.4% | 4.8% |
   | 100 | 5 | The same | 4.8% | 5.2% |
   | 5 | 100 | 60 a lesson, and each has a 60% chance of a pass | 15.0% | 0.8% |

   For example, of 100 with no simulator, 70 need 60 minutes and 30 need 120. Five who practice for 60
   all need 60, which luck alone would do one time in six. That gets 0.300 ± 0.093 and `saves_time`.
10. **Remedial practice on one version can condemn another.** The required run is 1, and every attempt
    takes 60 minutes. Twenty students use no simulator, and twenty practice once on version 1. In each
    twenty, ten pass at once, and ten fail once and then pass. That gets 0.000 ± 0.333 and `unclear`.
    Now let the ten who failed with no simulator practice on version 2 before their pass, so that they
    leave the comparison group. Nobody's aircraft minutes change, but version 1 gets −0.500 ± 0.238
    and `costs_time`, with `remedial_students: 0`.
11. **A version looks good if its slower students move on to another.** In the same school, let
    version 1's ten who failed practice on version 2 instead, as they would after an upgrade. They drop
    out of its group, and it gets 0.500 ± 0.238 and `saves_time`, with `still_learning: 0`. The report
    shows `several_versions`, but the list gives no sign of them.
12. **Restoring a backup brings revoked tokens back.** Dump the database, revoke an admin, and restore
    the dump: their token reads students' names again. README.md doesn't say to repeat revocations.
13. **Nothing shows which tokens a revoked admin issued,** though README.md says to replace those (see
    6). `GET /accounts` doesn't say who issued a token, or whether there is one. The log has a line for
    `POST /accounts/:id/token`, but without the id.
14. **An `ADMIN_TOKEN` that ends in a newline locks the admin out,** as one read from a secret's file
    may. The server starts with no warning and `/healthz` says `ok`, but the token gets 401.
