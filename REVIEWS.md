# Reviews

## 2027-01-07, at e297f1e

**No bug found.** All of this was tried on the built program, with Postgres.

- Reports, lists and progress pages matched a separate model in exact fractions. The school had 260
  students, 6 maneuvers and 5,929 attempts, logged out of order through three copies. It was asked
  with minimums of 2, 3 and 5, each band and six dates, and again after voids, corrections and a kill.
- Odd input: NUL, invisible and 200-emoji names; nanoseconds, a leap second and extreme offsets;
  `since` from year 0 to 9999, malformed and repeated; huge ids, wrong cursors and null patches.
- Strangers, lower roles, tokens revoked while a request arrived, and reused `Idempotency-Key`s.
- Forty callers on two copies raced overlapping attempts, alike names and one key, and two raced
  patches. 4,000 retried attempts were each stored once, through three kills and cut connections.
- Size: the list took 1.6 s on 600,000 attempts, and twenty at once took 4 s. On 4.5 million it took
  15 s, where one maneuver's report took 0.3 s.

### For the owner to decide

Each of these was seen, and could hurt a user. README.md or NOTES.md allows all but the fifth.

In "the small school", the required run is 1. Five students with no simulator fly 80, 90, 100, 110 and
120. Five practice for 60 minutes and fly 50, 60, 70, 80 and 90. It gets 0.500 ± 0.381, `saves_time`.

1. **Two dates give a builder more than one student's minutes.** Add a student who begins on
   2025-03-01, fails a 40-minute flight, practices for 60, and passes in 97. The lists for
   `since=2025-03-01` and `2025-03-02` differ by 1 student, 137 aircraft minutes, 60 simulator minutes
   and 1 remedial student. So the builder also learns that they failed a flight, which README.md's
   warning leaves out. This works for past students too, and someone who knows who began that day has
   the name.
2. **A verdict ignores any number of learners.** Add twenty who practice and then fail a 300-minute
   flight: it's still 0.500 ± 0.381 and `saves_time`. The reverse is worse. Swap the two groups'
   flights, and add twenty such learners with no simulator. The list says `costs_time`, and shows
   `still_learning: 0`, since an entry has no headcount for those without a simulator.
3. **Raising a standard rejudges past students.** Changing the required run to 2 turns all of the small
   school back into learners, and the verdict into `too_few`.
4. **Someone who began before `since` is left out altogether** (the open question in NOTES.md). If the
   five practice on 2024-12-31 and fly the next day, `since=2025-01-01` gives an empty list.
5. **A misspelt filter is ignored without a word.** `?Since=2025-01-01` and `?sinse=2025-01-01` get
   200 and the answer for all time. `?experience=` on a maneuver's report is ignored too. No reply says
   which filter it used.
6. **A revoked admin can stay in.** Before the revocation, they issue a token for another admin account
   and keep it. It still works afterwards, and can issue a new token for their own account.
7. **Some mistyped attempts count.** With a required run of 2, a failure between two passes that's
   dated 2015 for 2025 makes the student proficient. A pass of 1,440 minutes that began a minute ago
   counts at once, in full. One student can be in a simulator and an aircraft for the same hour, if the
   maneuvers differ.
8. **Names that look the same can still split a version.** `v1` is accepted again with a tab, a newline
   or a no-break space after it, and so is `école` beside `École`. Versions can't be merged.

### Wording in NOTES.md

Rule 14 says that "whatever is logged after a student's run" never moves a margin or a verdict. That
holds for what's *flown* after it. In the small school, a late entry of a failed 200-minute flight
before one student's run gives −0.167 ± 1.746 and `unclear`, as its "Other rules" intend.
