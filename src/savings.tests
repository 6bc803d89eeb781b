import random

// The students' aircraft minutes are as equal as they can be.
fn group(proficient: Int, aircraft_minutes: Int, simulator_minutes: Int = 0) -> Group {
  flown = List.filled_by(proficient, i => (aircraft_minutes + i) / proficient)
  squared_aircraft_minutes = flown.sum(minutes => minutes * minutes)
  Group { proficient, aircraft_minutes, squared_aircraft_minutes, simulator_minutes }
}

fn saving_of(practiced: Group, control: Group) -> Saving {
  compare(practiced, control, Absentees {}, 2) else panic("both groups are large enough")
}

test "flying 70 minutes in place of 100, after 60 in a simulator, saves half a minute for each" {
  saving = saving_of(group(2, 140, 120), group(3, 300))
  expect saving == Saving {
    students: 2,
    simulator_minutes: 120,
    aircraft_minutes: 140,
    aircraft_minutes_saved: 60,
    saved_per_simulator_minute: 0.5,
    margin: 0,
    remedial_students: 0,
    moved_on: 0,
    compared_with: 3,
    remedial_elsewhere: 0,
    spread: saving.spread,
  }
}

test "a simulator that slows students down has a negative saving" {
  saving = saving_of(group(2, 220, 30), group(3, 301))
  expect saving.aircraft_minutes_saved == -19.333 and saving.saved_per_simulator_minute == -0.644
}

test "both groups have to reach the minimum, and those still learning don't help" {
  expect compare(group(5, 50, 50), group(5, 90), Absentees {}, 5) is not none
  expect compare(Group { ..group(4, 40, 40), still_learning: 9 }, group(50, 900), Absentees {}, 5)
    is none
  expect compare(group(50, 500, 500), Group { ..group(4, 90), still_learning: 9 }, Absentees {}, 5)
    is none
}

test "a simulator gets no credit for attracting experienced students" {
  // In each band both groups fly the same, though the simulator's students fly far less overall.
  beginners = saving_of(group(2, 400, 60), group(20, 4000))
  veterans = saving_of(group(20, 1000, 600), group(2, 100))
  expect combine([beginners, veterans])?.saved_per_simulator_minute == 0
}

test "bands are combined in proportion to their simulator minutes" {
  bands = [
    saving_of(group(2, 100, 100), group(2, 200)),
    saving_of(group(2, 200, 300), group(2, 200)),
  ]
  expect combine(bands)?.saved_per_simulator_minute == 0.25
  expect combine([]) is none
}

test "a figure that's halfway between two thousandths goes to the even one" {
  expect saving_of(group(2, 199, 2000), group(2, 200)).saved_per_simulator_minute == 0
  expect saving_of(group(2, 203, 2000), group(2, 200)).saved_per_simulator_minute == -0.002
  expect saving_of(group(2, 200, 2), group(32, 3201)).aircraft_minutes_saved == 0.062
  expect saving_of(group(2, 200, 2), group(32, 3203)).aircraft_minutes_saved == 0.188
}

// ## Useless exercises

// How a school's aircraft minutes vary. With `lessons`, each has that chance in ten of a pass.
type Minutes = bell_curve | one_lesson_or_two | lessons(Int)

fn Minutes.draw(self, edit rng: random.Rng) -> Int {
  match self {
    :bell_curve => 55 + rng.below(31) + rng.below(31) + rng.below(31)
    :one_lesson_or_two => if rng.below(10) < 7 { 60 } else { 120 }
    :lessons(chance) => {
      var flown = 60
      while rng.below(10) >= chance { flown += 60 }
      flown
    }
  }
}

fn draw_group(edit rng: random.Rng, minutes: Minutes, proficient: Int) -> Group {
  flown = List.filled_by(proficient, _ => minutes.draw(edit rng))
  Group {
    proficient,
    aircraft_minutes: flown.sum(),
    squared_aircraft_minutes: flown.sum(each => each * each),
    simulator_minutes: 60 * proficient,
  }
}

// Both groups' minutes are drawn alike. One in twenty would be 100, and the rest is room for the
// luck of the draw, and for whole lessons, with which five against five comes to 6%.
test "about one useless exercise in twenty seems to matter, whatever the groups' sizes" {
  (practiced, control) = (each(5, 20, 100), each(5, 20, 100))
  minutes: Minutes = each(:bell_curve, :one_lesson_or_two, :lessons(3), :lessons(6), :lessons(9))
  var rng = random.new(1), fooled = 0
  for _ in 0..2000 {
    ours = draw_group(edit rng, minutes, practiced)
    saving = saving_of(ours, draw_group(edit rng, minutes, control))
    if saving.low_end() > 0 or saving.high_end() < 0 { fooled += 1 }
  }

  expect fooled <= 140
}
