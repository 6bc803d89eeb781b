// Works out how much aircraft time a simulator version saved on one maneuver.
import json { Json }
import ./groups { Experience, Group, Groups, Absentees }
import ./margins { Spread }

// A group of one would give away that student's minutes.
pub type GroupSize = Int where it >= 2

// What the school has set, for every report and list.
pub data Policy { minimum_group_size: GroupSize }

pub type Figure = Decimal(3)

// The minutes are totals for the proficient students who practiced on the version. A saving is
// negative if they needed more aircraft time than similar students who didn't practice.
pub data Saving {
  students: Int,
  simulator_minutes: Int,
  aircraft_minutes: Int,
  aircraft_minutes_saved: Figure,
  saved_per_simulator_minute: Figure,
  margin: Figure,  // How far chance may have moved `saved_per_simulator_minute`.
  remedial_students: Int,
  moved_on: Int,  // They began on this version and also used another, so they aren't in `students`.
  compared_with: Int,  // The proficient students who used no simulator.
  remedial_elsewhere: Int,  // Their practice was remedial, on another version alone or on several.
  spread: Spread = Spread.zero(),  // Margins can't be added up, so `combine` adds these.
} where margin >= 0

pub Saving is Json { skip spread }

pub fn Saving.low_end(self) -> Figure { @saved_per_simulator_minute - @margin }
pub fn Saving.high_end(self) -> Figure { @saved_per_simulator_minute + @margin }

// Whether `figure` is `numerator / denominator`, to the nearest thousandth.
spec fn is_nearest(figure: Figure, numerator: Int, denominator: Int) -> Bool {
  -denominator <= 2 * (figure.units * denominator - 1000 * numerator) <= denominator
}

fn per_simulator_minute(saved: Figure, simulator_minutes: Int) -> Figure {
  proved require simulator_minutes >= 1

  saved.div(simulator_minutes, :half_even)
}

spec fn has_right_ratio(saving: Saving) -> Bool {
  is_nearest(
    saving.saved_per_simulator_minute,
    saving.aircraft_minutes_saved.units,
    1000 * saving.simulator_minutes,
  )
}

// Without the simulator, each of its students would be expected to fly the control group's mean.
// The saving is that, less what they really flew.
spec fn is_saving_of(
  saving: Saving,
  practiced: Group,
  control: Group,
  absentees: Absentees,
) -> Bool {
  saving.students == practiced.proficient
    and saving.remedial_students == practiced.remedial
    and saving.moved_on == absentees.moved_on
    and saving.compared_with == control.proficient
    and saving.remedial_elsewhere == absentees.remedial_elsewhere
    and saving.simulator_minutes == practiced.simulator_minutes
    and saving.aircraft_minutes == practiced.aircraft_minutes
    and is_nearest(
      saving.aircraft_minutes_saved,
      control.aircraft_minutes * practiced.proficient
        - practiced.aircraft_minutes * control.proficient,
      control.proficient,
    )
    and has_right_ratio(saving)
}

fn compare(practiced: Group, control: Group, absentees: Absentees, minimum: GroupSize) -> Saving? {
  proved require practiced.simulator_minutes >= practiced.proficient

  claim if result is some(saving) { is_saving_of(saving, practiced, control, absentees) }

  if practiced.proficient < minimum or control.proficient < minimum { return none }

  // Each group's minutes are scaled by the other's size, so that this is exact until it's divided.
  difference = control.aircraft_minutes * practiced.proficient
    - practiced.aircraft_minutes * control.proficient
  saved = Figure.units(difference * 1000).div(control.proficient, :half_even)
  spread = Spread(practiced, control)
  Saving {
    students: practiced.proficient,
    simulator_minutes: practiced.simulator_minutes,
    aircraft_minutes: practiced.aircraft_minutes,
    aircraft_minutes_saved: saved,
    saved_per_simulator_minute: per_simulator_minute(saved, practiced.simulator_minutes),
    margin: Figure.units(spread.margin_in_thousandths(practiced.simulator_minutes)),
    remedial_students: practiced.remedial,
    moved_on: absentees.moved_on,
    compared_with: control.proficient,
    remedial_elsewhere: absentees.remedial_elsewhere,
    spread,
  }
}

// The saving for students with this experience, or none if either group is too small.
pub fn in_band(
  all: Groups,
  version_id: Int,
  experience: Experience,
  minimum: GroupSize,
) -> Saving? {
  spec practiced = all.get(:one_version(version_id), experience)
  spec control = all.get(:no_simulator, experience)
  spec absentees = all.absentees(version_id, experience)
  claim (result is not none) == (practiced.proficient >= minimum and control.proficient >= minimum)
  claim if result is some(saving) { is_saving_of(saving, practiced, control, absentees) }
  claim if result is some(saving) { saving.simulator_minutes >= 1 }

  // The margin, which `is_saving_of` doesn't cover, comes from the same two groups.
  claim result == compare(practiced, control, absentees, minimum)

  compare(
    all.get(:one_version(version_id), experience),
    all.get(:no_simulator, experience),
    all.absentees(version_id, experience),
    minimum,
  )
}

// Adds up the bands that have a saving. Pooling their students instead would credit the simulator
// with its users' experience.
pub fn combine(bands: [Saving]) -> Saving? {
  proved require every band in bands { band.simulator_minutes >= 1 }

  claim (result is none) == bands.is_empty()
  claim if result is some(total) {
    total.students == bands.sum(band => band.students)
      and total.remedial_students == bands.sum(band => band.remedial_students)
      and total.moved_on == bands.sum(band => band.moved_on)
      and total.compared_with == bands.sum(band => band.compared_with)
      and total.remedial_elsewhere == bands.sum(band => band.remedial_elsewhere)
      and total.simulator_minutes == bands.sum(band => band.simulator_minutes)
      and total.aircraft_minutes == bands.sum(band => band.aircraft_minutes)
      and total.aircraft_minutes_saved == bands.sum(band => band.aircraft_minutes_saved)
      and has_right_ratio(total)
  }

  if bands.is_empty() { return none }
  saved = bands.sum(band => band.aircraft_minutes_saved)
  simulator_minutes = bands.sum(band => band.simulator_minutes)
  var spread = Spread.zero()
  for band in bands { spread = spread.plus(band.spread) }
  Saving {
    students: bands.sum(band => band.students),
    simulator_minutes,
    aircraft_minutes: bands.sum(band => band.aircraft_minutes),
    aircraft_minutes_saved: saved,
    saved_per_simulator_minute: per_simulator_minute(saved, simulator_minutes),
    margin: Figure.units(spread.margin_in_thousandths(simulator_minutes)),
    remedial_students: bands.sum(band => band.remedial_students),
    moved_on: bands.sum(band => band.moved_on),
    compared_with: bands.sum(band => band.compared_with),
    remedial_elsewhere: bands.sum(band => band.remedial_elsewhere),
    spread,
  }
}

// A simulator is never credited with a saving if its students flew as long as the others on
// average.
pub proof fn saving_is_never_invented(
  all: Groups,
  version_id: Int,
  experience: Experience,
  minimum: GroupSize,
) {
  spec practiced = all.get(:one_version(version_id), experience)
  spec control = all.get(:no_simulator, experience)
  claim if in_band(all, version_id, experience, minimum) is some(saving)
      and practiced.aircraft_minutes * control.proficient
        >= control.aircraft_minutes * practiced.proficient {
    saving.aircraft_minutes_saved <= 0 and saving.saved_per_simulator_minute <= 0
  }
}
