import random
import ./model

fn group_of(minutes: [Int]) -> Group {
  Group {
    proficient: minutes.size,
    aircraft_minutes: minutes.sum(),
    squared_aircraft_minutes: minutes.sum(each => i128(each) * each),
  }
}

fn margin_of(practiced: [Int], control: [Int], simulator_minutes: Int) -> Int {
  Spread(group_of(practiced), group_of(control)).margin_in_thousandths(simulator_minutes)
}

// V is 25 and d is 2, so the margin is 20 / simulator_minutes.
test "a margin goes to the nearest thousandth, and a half goes up" {
  for (simulator_minutes, margin) in [(3, 6667), (6, 3333), (64, 313), (40_000, 1), (40_001, 0)] {
    expect margin_of([10, 13], [10, 14], simulator_minutes) == margin
  }
}

test "small differences between huge totals aren't lost" {
  huge = 1_000_000_000_000
  expect margin_of([huge, huge + 3], [huge, huge + 4], 2) == 10_000
  expect margin_of([huge; 3], [huge + 1; 7], 3) == 0
}

type GroupSize = Int where 2 <= it <= 40
type Magnitude = Int where 0 <= it <= 12
type BandCount = Int where 1 <= it <= 4

data Shape { practiced: GroupSize, control: GroupSize, digits: Magnitude }

test "a margin agrees with the plain model, for one band or several, and minutes of any size" (
  seed: u64,
  shapes: [Shape; 4],
  band_count: BandCount,
  simulator_digits: Magnitude,
) {
  var rng = random.new(seed), spread = Spread.zero(), bands = List<model.Flown>()
  for shape in shapes[..band_count] {
    practiced = List.filled_by(shape.practiced, _ => 1 + rng.below(10.pow(shape.digits)))
    control = List.filled_by(shape.control, _ => 1 + rng.below(10.pow(shape.digits)))
    spread = spread.plus(Spread(group_of(practiced), group_of(control)))
    bands.push(model.Flown { practiced, control })
  }

  simulator_minutes = 2 + rng.below(10.pow(simulator_digits))
  margin = spread.margin_in_thousandths(simulator_minutes)
  expect margin == model.margin(bands, simulator_minutes).units

  // Pooling never narrows a margin, and leaves those of equal groups alone.
  unpooled = model.margin(bands, simulator_minutes, may_pool: false).units
  expect margin >= unpooled
  if bands.all(band => band.practiced.size == band.control.size) { expect margin == unpooled }
}
