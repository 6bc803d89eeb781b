# Notes

## Open questions for the owner

SPEC.md is silent on these. Each says what the service does until you decide otherwise.

- **What is the minimum group size?** It's 5 proficient students, unless the school sets another.
  It can't be under 2, since a group of one would show one student's minutes.
- **Which students are similar?** Those in the same band of flight hours before enrolment: under 10,
  10 to 49, 50 to 249, and 250 or more.
- **Which version gets the credit if a student used several?** None. The student is counted
  separately, and is in neither group. A school that upgrades often will have many of these.
- **What's a passing grade, and how long is the run?** The school sets both for each maneuver.
- **What's a simulator exercise?** One maneuver on one simulator version. Practice of one maneuver
  gets no credit for helping with another.

## Rules that must always hold

1. A student is proficient once they first have the required run of consecutive passing grades in an
   aircraft. Simulator grades neither add to that run nor break it.
2. Minutes after that run never count, in an aircraft or in a simulator.
3. Students who are still learning are counted separately, and never move a saving.
4. No saving is claimed unless both comparison groups reach the minimum size.
5. A saving compares only students with similar experience, on one maneuver and one version.
6. A builder never sees a student's name.
7. A logged attempt counts once, and isn't lost.
