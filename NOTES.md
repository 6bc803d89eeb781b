# Notes

## Open questions for the owner

SPEC.md is silent on these. Each says what the service does until you decide otherwise.

- **What is the minimum group size?** It's 5 proficient students, unless the school sets another.
  It can't be under 2, since a group of one would show one student's minutes.
- **Which students are similar?** Those in the same band of flight hours before enrolment: under 10,
  10 to 49, 50 to 249, and 250 or more.
- **Which version gets the credit if a student used several?** None. The student is counted
  separately, and is in neither group. A school that upgrades often will have many of these.
- **What's a passing grade, and how long is the run?** The school sets both for each maneuver.
- **What's a simulator exercise?** One maneuver on one simulator version. Practice of one maneuver
  gets no credit for helping with another.
- **Is it enough that builders get no names?** The report is live, so a builder who reads it before
  and after one student finishes can work out that unnamed student's minutes. Stopping that would
  mean publishing only now and then.

## Rules that must always hold

1. A student is proficient once they first have the required run of consecutive passing grades in an
   aircraft. Simulator grades neither add to that run nor break it.
2. Minutes after that run never count, in an aircraft or in a simulator.
3. Students who are still learning are counted separately, and never move a saving.
4. No saving is claimed unless both comparison groups reach the minimum size.
5. A saving compares only students with similar experience, on one maneuver and one version.
6. A builder never sees a student's name.
7. A logged attempt counts once, and isn't lost. It's never edited or deleted, and voiding it is
   final.
8. A token that's been revoked or replaced does nothing more, even by a request that had begun to
   arrive. A write that races with the revocation either counts as the earlier of the two, or gets 401.

## Other rules

- Attempts count in the order of `started_at`, whenever they were logged. So a late entry, a voided
  one, or a change to a standard or to prior hours can move a student's proficiency or group.
- An attempt can't start in the future. A second one for the same student, maneuver and instant gets
  409, so several attempts in one lesson each need their own start time.
- Any instructor may void an attempt, and log the right one.
- A failing grade after the run doesn't take proficiency away.
- A student with no attempt at a maneuver isn't in its report, even as still learning.
- A report takes the standard, the attempts and the prior hours from one moment. It lists every
  simulator version, including those that nobody has used and any that was added just after.
- A figure that's halfway between two thousandths goes to the even one. Each band's minutes saved are
  rounded before they're added up or divided by the simulator minutes.
- A name has 1 to 200 characters. Maneuvers' and versions' names are unique, and students' needn't be.
- Every instructor reaches every student, since the service holds one school.
- `ADMIN_TOKEN` signs in as account 1, and only changing that setting ends it.
