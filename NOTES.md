# Notes

## Rules that must always hold

1. A student is proficient once they first have the required run of consecutive passing grades in an
   aircraft, and a later failure doesn't take that away. Simulator grades neither add to the run nor
   break it.
2. Attempts that start after that run never count, in an aircraft or in a simulator, and students who
   are still learning are counted separately. Neither moves a saving, its margin, its counts or a
   verdict.
3. No saving is claimed unless both comparison groups reach the minimum size. No exercise is said to
   save or cost time unless it has a saving, whose whole range is on that side of zero.
4. A saving compares only students with similar experience, on one maneuver and one version. Practice
   of one maneuver gets no credit for helping with another.
5. No margin is narrower than each group's own variance would make it. Pooling only widens one.
6. No exercise is said to save time if those who moved on to another version are a quarter as many as
   those who stayed, or more. None is said to cost time if those who had remedial practice elsewhere
   are a quarter as many as its comparison group, or more.
7. The list of exercises agrees with the maneuvers' reports for the same `since`, in its savings and
   both groups' headcounts. All of it comes from the standards, attempts and prior hours of one
   moment.
8. Training is left out for its age only with `since`, and then no group, headcount or figure rests on
   training from before 00:00:00 UTC on that day.
9. The report, the list of exercises and a student's attempts never ignore a query name.
10. A builder never sees a student's name. It's the admin who keeps those out of maneuvers' and
    versions' names, which builders see as they were typed.
11. A logged attempt counts once, and isn't lost. It's never edited or deleted, and voiding it is
    final.
12. No attempt is accepted that overlaps an unvoided one by the same student at the same maneuver,
    even when instructors log at once through different copies of the service.
13. No request makes two versions' names, or two maneuvers' names, newly alike, even when requests
    race.
14. Only the current `ADMIN_TOKEN` signs in as account 1. Any other token is refused once it's been
    revoked or replaced, even for a request that had begun to arrive. A write that races with the
    revocation either counts as the earlier of the two, or gets 401. A read that was already being
    worked out is still answered.

## Other rules

- A late entry, a voided one or a change to prior hours can move a student's proficiency or group.
- An attempt with bad input gets its 400 before any 409.
- Every instructor reaches every student, and may void any attempt, since the service holds one school.
- Sending a voided attempt again logs it afresh, unless it has its first `Idempotency-Key`.
- A student with no attempt at a maneuver isn't in its report, even as still learning.
- A report lists every simulator version, including those that nobody has used and any that was added
  just after its attempts were read.
- A saving that's halfway between two thousandths goes to the even one, and a margin to the larger.
  Each band's minutes saved are rounded before they're added up or divided by the simulator minutes.
  A margin is rounded only once, at the end.
- `students_needed` may come from a band in which nobody has used the version yet.
- An unknown query name gets its 400 even if it has no value, and before the 404 for a maneuver or a
  student that doesn't exist.
- A name has 1 to 200 characters. Students' names needn't be unique.
- A `PATCH` keeps the fields that it leaves out.
