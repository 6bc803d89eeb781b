// A plain model of a school, which says exactly what its reports, lists of exercises and progress
// pages have to be. It's written from the words of SPEC.md, NOTES.md and README.md, and calls none
// of the program's code.
import big { Integer }
import json { Json }
import time

pub data Flight { minutes: Int = 10, grade: Int = 3, version: Int? = none, maneuver: Int = 1 }
pub data DatedFlight { day: Int, flight: Flight }

// Days count from 2027-01-01. A scene's clock starts on day 59.
pub fn morning_of(day: Int) -> Moment {
  (time.parse("2027-01-01T08:00:00Z") else panic("that's a time")) + 24h * day
}

pub data Maneuver { id: Int, name: Text, passing_grade: Int, required_run: Int }
pub data Student { id: Int, prior_hours: Int, flights_by_id: Map<Int, DatedFlight> = Map() }

// Its simulator versions are 1 and 2, named v1 and v2.
pub data School { minimum: Int, maneuvers: List<Maneuver> = [], students: List<Student> = [] }

// ## One student at one maneuver

// `flights` has only those that count: oldest first, and none after the run.
data Course {
  prior_hours: Int,
  flights: List<Flight>,
  last_day: Int,
  is_proficient: Bool,
  is_remedial: Bool,
}

fn Student.course(self, maneuver: Maneuver) -> Course? {
  logged = @flights_by_id.values().filter(each => each.flight.maneuver == maneuver.id)
  if logged.is_empty() { return none }

  run = "P".repeat(maneuver.required_run)
  var flights = List<Flight>(), last_day = 0, marks = "", marks_before_practice: Text? = none
  for dated in logged.sorted_by(each => each.day) {
    flight = dated.flight
    flights.push(flight)
    last_day = dated.day
    if flight.version is none {
      marks += if flight.grade >= maneuver.passing_grade { "P" } else { "F" }
    } else if marks_before_practice is none {
      marks_before_practice = marks
    }

    if marks.ends_with(run) { break }
  }

  Course {
    prior_hours: @prior_hours,
    flights,
    last_day,
    is_proficient: marks.ends_with(run),
    is_remedial: marks_before_practice is some(early) and early.contains("F"),
  }
}

fn Course.versions(self) -> List<Int> {
  [1, 2].filter(version => @flights.any(each => each.version == version))
}

fn Course.moved_on_from(self, version: Int) -> Bool {
  @flights.first_where(each => each.version is not none)?.version == version
    and @versions().size > 1
}

fn Course.is_remedial_elsewhere(self, version: Int) -> Bool {
  @is_remedial and @versions().any(used => used != version)
}

fn Course.minutes_on(self, version: Int?) -> Int {
  @flights.filter(each => each.version == version).sum(each => each.minutes)
}

data Standing {
  maneuver: Maneuver,
  status: Text,
  proficient_at: Moment?,
  aircraft_minutes: Int,
  simulator_minutes: Int,
  simulator_version_ids: List<Int>,
}

Standing is Json { writes_null = true }

pub fn School.progress(self, student: Student) -> Text {
  standings = @maneuvers.filter_map(maneuver => {
    course = try student.course(maneuver)
    some(Standing {
      maneuver,
      status: if course.is_proficient { "proficient" } else { "still_learning" },
      proficient_at: if course.is_proficient { morning_of(course.last_day) } else { none },
      aircraft_minutes: course.minutes_on(none),
      simulator_minutes: course.minutes_on(1) + course.minutes_on(2),
      simulator_version_ids: course.versions(),
    })
  })

  json.object().put("maneuvers", standings).finish()
}

// ## Recent training

// The school as `?since=` sees it, for this day's date. Whoever had begun a maneuver on an earlier
// day has never attempted it.
pub fn School.since(self, day: Int) -> School {
  students = @students.map(student => {
    begun = student.flights_by_id.values()
      .filter(each => each.day < day)
      .map(each => each.flight.maneuver)
    var recent = student
    recent.flights_by_id.retain((_, dated) => not begun.has(dated.flight.maneuver))
    recent
  })

  School { ..self, students }
}

// ## The report

pub type Thousandths = Decimal(3)

// To the nearest whole number, and to the even one in a tie.
fn rounded(numerator: Int, denominator: Int) -> Int {
  below = numerator.floor_div(denominator)
  excess = 2 * (numerator - below * denominator) - denominator
  if excess < 0 or (excess == 0 and below % 2 == 0) { below } else { below + 1 }
}

data Fraction { above: Integer, below: Integer }

fn fraction(above: Int, below: Int) -> Fraction {
  Fraction { above: Integer.from_int(above), below: Integer.from_int(below) }
}

fn Fraction.plus(self, other: Fraction) -> Fraction {
  Fraction {
    above: @above.mul(other.below).add(other.above.mul(@below)),
    below: @below.mul(other.below),
  }
}

fn Fraction.times(self, other: Fraction) -> Fraction {
  Fraction { above: @above.mul(other.above), below: @below.mul(other.below) }
}

fn Fraction.squared(self) -> Fraction { @times(self) }

fn Fraction.is_at_most(self, other: Fraction) -> Bool {
  @above.mul(other.below).compare(other.above.mul(@below)) <= 0
}

fn variance(minutes: [Int]) -> Fraction {
  var total = fraction(0, 1)
  for each in minutes {
    from_mean = fraction(each, 1).plus(fraction(-minutes.sum(), minutes.size))
    total = total.plus(from_mean.squared())
  }

  total.times(fraction(1, minutes.size - 1))
}

// The aircraft minutes of each proficient student in a band's two groups.
pub data Flown { practiced: List<Int>, control: List<Int> }

fn Flown.v(self, may_pool: Bool) -> Fraction {
  (n, m) = (@practiced.size, @control.size)
  (s, c) = (variance(@practiced), variance(@control))
  p = s.times(fraction(n - 1, 1)).plus(c.times(fraction(m - 1, 1))).times(fraction(1, n + m - 2))
  first = s.times(fraction(n, 1)).plus(c.times(fraction(n * n, m)))
  second = p.times(fraction(n, 1)).plus(p.times(fraction(n * n, m)))
  if may_pool and first.is_at_most(second) { second } else { first }
}

pub fn margin(compared: [Flown], simulator_minutes: Int, may_pool: Bool = true) -> Thousandths {
  var v = fraction(0, 1), d = 0
  for band in compared {
    v = v.plus(band.v(may_pool))
    d += band.practiced.size + band.control.size - 2
  }

  // Digit by digit, find the largest figure that's at most half a thousandth over the margin.
  margin_squared = v.times(fraction(2 * d, (d - 1) * simulator_minutes).squared())
  var units = 0
  for place in reverse 0..17 {
    step = 10.pow(place)
    while fraction(2 * (units + step) - 1, 2000).squared().is_at_most(margin_squared) {
      units += step
    }
  }

  Thousandths.units(units)
}

data Saving {
  students: Int = 0,
  simulator_minutes: Int = 0,
  aircraft_minutes: Int = 0,
  aircraft_minutes_saved: Thousandths = 0,
  saved_per_simulator_minute: Thousandths = 0,
  margin: Thousandths = 0,
  remedial_students: Int = 0,
  moved_on: Int = 0,
  compared_with: Int = 0,
  remedial_elsewhere: Int = 0,
  compared: List<Flown> = [],
}

Saving is Json { skip compared }

// Adds one band's proficient students to a saving.
fn Saving.plus(self, proficient: [Course], version: Int) -> Saving {
  practiced = proficient.filter(each => each.versions() == [version])
  control = proficient.filter(each => each.versions().is_empty())
  flown = practiced.sum(each => each.minutes_on(none))
  usual = control.sum(each => each.minutes_on(none))
  saved = @aircraft_minutes_saved.units
    + rounded(1000 * usual * practiced.size, control.size)
    - 1000 * flown
  simulator_minutes = @simulator_minutes + practiced.sum(each => each.minutes_on(version))
  compared = @compared + [
    Flown {
      practiced: practiced.map(each => each.minutes_on(none)),
      control: control.map(each => each.minutes_on(none)),
    },
  ]

  Saving {
    students: @students + practiced.size,
    simulator_minutes,
    aircraft_minutes: @aircraft_minutes + flown,
    aircraft_minutes_saved: Thousandths.units(saved),
    saved_per_simulator_minute: Thousandths.units(rounded(saved, simulator_minutes)),
    margin: margin(compared, simulator_minutes),
    remedial_students: @remedial_students + practiced.count(each => each.is_remedial),
    moved_on: @moved_on + proficient.count(each => each.moved_on_from(version)),
    compared_with: @compared_with + control.size,
    remedial_elsewhere: @remedial_elsewhere
      + proficient.count(each => each.is_remedial_elsewhere(version)),
    compared,
  }
}

data Headcount { proficient: Int, still_learning: Int }

fn headcount(courses: [Course]) -> Headcount {
  Headcount {
    proficient: courses.count(each => each.is_proficient),
    still_learning: courses.count(each => not each.is_proficient),
  }
}

// Each band's name, and its fewest and most hours.
pub const bands: List<(Text, Int, Int)> = [
  ("hours_0_to_9", 0, 9),
  ("hours_10_to_49", 10, 49),
  ("hours_50_to_249", 50, 249),
  ("hours_250_and_up", 250, 100_000),
]

data BandEntry {
  experience: Text,
  with_simulator: Headcount,
  without_simulator: Headcount,
  saving: Saving?,
}

data Version { id: Int, name: Text }

data VersionEntry {
  version: Version,
  with_simulator: Headcount,
  saving: Saving? = none,
  by_experience: List<BandEntry> = [],
}

BandEntry is Json { writes_null = true }
VersionEntry is Json { writes_null = true }

fn School.version_entry(self, courses: [Course], id: Int) -> VersionEntry {
  var entry = VersionEntry {
    version: Version { id, name: "v{id}" },
    with_simulator: headcount(courses.filter(each => each.versions() == [id])),
  }

  for (experience, fewest, most) in bands {
    similar = courses.filter(each => fewest <= each.prior_hours <= most)
    var band = BandEntry {
      experience,
      with_simulator: headcount(similar.filter(each => each.versions() == [id])),
      without_simulator: headcount(similar.filter(each => each.versions().is_empty())),
      saving: none,
    }

    if min(band.with_simulator.proficient, band.without_simulator.proficient) >= @minimum {
      proficient = similar.filter(each => each.is_proficient)
      band.saving = Saving {}.plus(proficient, id)
      entry.saving = (entry.saving else Saving {}).plus(proficient, id)
    }

    entry.by_experience.push(band)
  }

  entry
}

data Report is Json {
  maneuver: Maneuver,
  minimum_group_size: Int,
  without_simulator: Headcount,
  several_versions: Headcount,
  versions: List<VersionEntry>,
}

pub fn School.report(self, maneuver: Maneuver) -> Text {
  courses = @students.filter_map(student => student.course(maneuver))
  json.encode(Report {
    maneuver,
    minimum_group_size: @minimum,
    without_simulator: headcount(courses.filter(each => each.versions().is_empty())),
    several_versions: headcount(courses.filter(each => each.versions().size > 1)),
    versions: [1, 2].map(id => @version_entry(courses, id)),
  })
}

// ## The list of exercises

data Exercise {
  maneuver: Maneuver,
  version: Version,
  with_simulator: Headcount,
  without_simulator: Headcount,
  saving: Saving?,
  verdict: Text,
  students_needed: Int,
}

Exercise is Json { writes_null = true }

fn Saving.low_end(self) -> Int { @saved_per_simulator_minute.units - @margin.units }

fn Saving.verdict(self) -> Text {
  if @low_end() > 0 and 100 * @moved_on / @students < 25 { return "saves_time" }
  if @saved_per_simulator_minute + @margin >= 0 { return "unclear" }
  if 100 * @remedial_elsewhere / @compared_with >= 25 { return "unclear" }
  if 100 * @remedial_students / @students < 25 { "costs_time" } else { "unclear" }
}

// Adds a student to the smaller group until there would be a saving.
fn School.students_needed(self, band: BandEntry) -> Int {
  var sizes = [band.with_simulator.proficient, band.without_simulator.proficient], added = 0
  loop {
    sizes.sort()
    if sizes[0] >= @minimum { return added }
    sizes[0] += 1
    added += 1
  }
}

// With a band's name, it's as if the school had no other band, and none of their students.
pub fn School.exercises(self, only: Text?) -> Text {
  chosen = bands.filter(band => only is none or only == band.0)
  students = @students.filter(each => chosen.any(band => band.1 <= each.prior_hours <= band.2))
  var measured = List<Exercise>(), waiting = List<Exercise>()
  for maneuver in @maneuvers {
    courses = students.filter_map(student => student.course(maneuver))
    for id in [1, 2] {
      if not courses.any(each => each.versions() == [id]) { continue }
      entry = @version_entry(courses, id)
      in_chosen = entry.by_experience.filter(each => chosen.any(band => band.0 == each.experience))
      exercise = Exercise {
        maneuver,
        version: entry.version,
        with_simulator: entry.with_simulator,
        without_simulator: headcount(courses.filter(each => each.versions().is_empty())),
        saving: entry.saving,
        verdict: entry.saving?.verdict() else "too_few",
        students_needed: in_chosen.map(band => @students_needed(band)).sorted()[0],
      }

      if entry.saving is none { waiting.push(exercise) } else { measured.push(exercise) }
    }
  }

  // They were added in the order of their ids, which ties keep.
  measured.sort_by(each => -(each.saving?.low_end() else panic("it has a saving")))
  waiting.sort_by(each => each.students_needed)
  json.object().put("minimum_group_size", @minimum).put("exercises", measured + waiting).finish()
}
