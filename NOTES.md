# Notes

## Open questions for the owner

SPEC.md is silent on these. Each says what the service does until you decide otherwise.

- **What is the minimum group size?** It's 5 proficient students, unless the school sets another.
  It can't be under 2, since a group of one would show one student's minutes.
- **Which students are similar?** Those in the same band of flight hours before enrolment: under 10,
  10 to 49, 50 to 249, and 250 or more.
- **Which version gets the credit if a student used several?** None. The student is counted
  separately, and is in neither group. A school that upgrades often will have many of these.
- **What's a passing grade, and how long is the run?** The school sets both for each maneuver.
- **What's a simulator exercise?** One maneuver on one simulator version. Practice of one maneuver
  gets no credit for helping with another.
- **Is it enough that builders get no names?** The report is live, so a builder who reads it before
  and after one student finishes gets that student's exact minutes, in either group. Its headcounts
  also go down to one, so a builder who knows the school's only 250-hour student can see whether
  they're proficient yet. Stopping that would mean publishing only now and then, and hiding small
  counts.
- **Who keeps students' names out of maneuvers' and versions' names?** The admin. Builders see those
  as they were typed. Checking them against the students' would refuse some innocent names.
- **Should revoking an admin end the tokens that they issued?** It doesn't. An admin sees each token
  that they issue, so when one leaves, replace those too. Ending them would sign their holders out.

## Rules that must always hold

1. A student is proficient once they first have the required run of consecutive passing grades in an
   aircraft. Simulator grades neither add to that run nor break it.
2. Minutes after that run never count, in an aircraft or in a simulator.
3. Students who are still learning are counted separately, and never move a saving.
4. No saving is claimed unless both comparison groups reach the minimum size.
5. A saving compares only students with similar experience, on one maneuver and one version.
6. A builder never sees a student's name.
7. A logged attempt counts once, and isn't lost. It's never edited or deleted, and voiding it is
   final.
8. A token that's been revoked or replaced is refused, even for a request that had begun to arrive.
   A write that races with the revocation either counts as the earlier of the two, or gets 401. A
   read that was already being worked out is still answered.
9. No attempt is accepted that overlaps an unvoided one by the same student at the same maneuver,
   even when instructors log at once through different copies of the service.
10. Only the current `ADMIN_TOKEN` signs in as account 1.
11. No request makes two versions' names, or two maneuvers' names, newly alike, even when requests
    race.

## Other rules

- Attempts count in the order of `started_at`, whenever they were logged. So a late entry, a voided
  one, or a change to a standard or to prior hours can move a student's proficiency or group.
- An attempt can't start in the future, but it may be logged before it could have ended.
- An attempt with bad input gets its 400 before any 409.
- Any instructor may void an attempt, and log the right one. Sending the voided one again logs it
  afresh, unless it has its first `Idempotency-Key`.
- A failing grade after the run doesn't take proficiency away.
- A student with no attempt at a maneuver isn't in its report, even as still learning.
- A report's students are judged by the standard, attempts and prior hours of one moment. It lists
  every simulator version, including those that nobody has used and any that was added just after.
- A figure that's halfway between two thousandths goes to the even one. Each band's minutes saved are
  rounded before they're added up or divided by the simulator minutes.
- A name has 1 to 200 characters. Students' names needn't be unique.
- Every instructor reaches every student, since the service holds one school.
