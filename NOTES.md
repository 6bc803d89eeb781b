# Notes

## Open questions for the owner

None.

## Rules that must always hold

1. A student is proficient once they first have the required run of consecutive passing grades in an
   aircraft. Simulator grades neither add to that run nor break it.
2. Minutes after that run never count, in an aircraft or in a simulator.
3. Students who are still learning are counted separately, and never move a saving.
4. No saving is claimed unless both comparison groups reach the minimum size.
5. A saving compares only students with similar experience, on one maneuver and one version.
6. A builder never sees a student's name. It's the admin who keeps those out of maneuvers' and
   versions' names, which builders see as they were typed.
7. A logged attempt counts once, and isn't lost. It's never edited or deleted, and voiding it is
   final.
8. A token that's been revoked or replaced is refused, even for a request that had begun to arrive.
   A write that races with the revocation either counts as the earlier of the two, or gets 401. A
   read that was already being worked out is still answered.
9. No attempt is accepted that overlaps an unvoided one by the same student at the same maneuver,
   even when instructors log at once through different copies of the service.
10. Only the current `ADMIN_TOKEN` signs in as account 1.
11. No request makes two versions' names, or two maneuvers' names, newly alike, even when requests
    race.
12. No exercise is said to save or cost time unless both groups reach the minimum size, and its whole
    range is on that side of zero.
13. The list of exercises agrees with the maneuvers' reports for the same `since`, in its savings and
    both groups' headcounts. All of it comes from the standards, attempts and prior hours of one
    moment.
14. Students still learning, and attempts that start after a student's run, never move a margin, a
    count in a saving or a verdict.
15. With `since`, no group, headcount or figure rests on training from before 00:00:00 UTC on that
    day. Without it, no training is left out for its age.
16. No margin is narrower than each group's own variance would make it. Pooling only widens one.
17. No exercise is said to save time if a quarter as many of its students moved on to another version
    as stayed, or more.
18. No exercise is said to cost time if a quarter as many students had remedial practice elsewhere as
    are in its comparison group, or more.
19. The report, the list of exercises and a student's attempts never ignore a query name.

## Other rules

- The minimum group size is 5 proficient students, unless the school sets another of at least 2.
- Students are similar if they're in the same band of flight hours before enrolment: under 10, 10 to
  49, 50 to 249, and 250 or more.
- No version gets the credit for a student who used several. They're counted separately, and are in
  neither group.
- The school sets each maneuver's passing grade and required run.
- A simulator exercise is one maneuver on one version. Practice of one maneuver gets no credit for
  helping with another.
- Reports are live, and their headcounts are exact, down to one.
- Attempts count in the order of `started_at`, whenever they were logged. So a late entry, a voided
  one, or a change to a standard or to prior hours can move a student's proficiency or group.
- An attempt can't start in the future, but it may be logged before it could have ended.
- An attempt with bad input gets its 400 before any 409.
- Any instructor may void an attempt, and log the right one. Sending the voided one again logs it
  afresh, unless it has its first `Idempotency-Key`.
- A failing grade after the run doesn't take proficiency away.
- A student with no attempt at a maneuver isn't in its report, even as still learning.
- A report's students are judged by the standard, attempts and prior hours of one moment. It lists
  every simulator version, including those that nobody has used and any that was added just after.
- A saving that's halfway between two thousandths goes to the even one, and a margin to the larger.
  Each band's minutes saved are rounded before they're added up or divided by the simulator minutes.
  A margin is rounded only once, at the end.
- `students_needed` may come from a band in which nobody has used the version yet.
- `since` goes by the start of a student's first unvoided attempt at each maneuver, on any device. So
  one that starts before midnight is old even if it ends after it, and a student can be recent at one
  maneuver and not at another.
- An empty `?experience=` isn't a band's name, so it gets 400.
- An unknown query name gets its 400 even if it has no value, and before the 404 for a maneuver or a
  student that doesn't exist.
- A name has 1 to 200 characters. Students' names needn't be unique.
- Every instructor reaches every student, since the service holds one school.
- A `PATCH` keeps the fields that it leaves out, so a version's with no `name` changes nothing.
- Revoking an admin doesn't end the tokens that they issued.
