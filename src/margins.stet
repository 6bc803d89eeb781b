// Works out how far chance may have moved a saving. The products outgrow an Int long before a
// school's totals do, so they're big integers, and nothing is rounded until the end.
import big { Integer }
import ./groups { Group, square }

// README.md's V and d, for one band or several. V is `numerator / denominator`.
pub type Spread { numerator: Integer, denominator: Integer, degrees_of_freedom: Int }

pub fn Spread.zero() -> Spread {
  Spread { numerator: Integer.from_int(0), denominator: Integer.from_int(1), degrees_of_freedom: 0 }
}

// A small group's minutes may be alike by luck, and then its own variance is too low. But it may
// also really vary more than the other group, and then the pooled one is. So the larger V counts.
pub fn Spread.new(practiced: Group, control: Group) -> Spread {
  apart = share_of(practiced, practiced.proficient).plus(share_of(control, practiced.proficient))
  together = pooled(practiced, control)
  if apart.is_below(together) { together } else { apart }
}

// The group's variance, times size × (size − 1).
fn scatter(group: Group) -> Integer {
  Integer.from_i128(group.squared_aircraft_minutes)
    .mul_int(group.proficient)
    .sub(squared(group.aircraft_minutes))
}

// The minutes saved count each group's mean `students` times. So a group adds
// students² × variance / size to V.
fn share_of(group: Group, students: Int) -> Spread {
  size = group.proficient
  Spread {
    numerator: squared(students).mul(scatter(group)),
    denominator: squared(size).mul_int(size - 1),
    degrees_of_freedom: size - 1,
  }
}

// With one variance p for both groups, V = p × n × (n + m) / m, where
//   p = (m × the first group's scatter + n × the second's) / (n × m × (n + m − 2))
fn pooled(practiced: Group, control: Group) -> Spread {
  (n, m) = (practiced.proficient, control.proficient)
  Spread {
    numerator: scatter(practiced).mul_int(m).add(scatter(control).mul_int(n)).mul_int(n + m),
    denominator: squared(m).mul_int(n + m - 2),
    degrees_of_freedom: n + m - 2,
  }
}

fn Spread.is_below(self, other: Spread) -> Bool {
  @numerator.mul(other.denominator).compare(other.numerator.mul(@denominator)) < 0
}

pub fn Spread.plus(self, other: Spread) -> Spread {
  Spread {
    numerator: @numerator.mul(other.denominator).add(other.numerator.mul(@denominator)),
    denominator: @denominator.mul(other.denominator),
    degrees_of_freedom: @degrees_of_freedom + other.degrees_of_freedom,
  }
}

// 2d / (d − 1) × √V / simulator_minutes, to the nearest thousandth.
pub fn Spread.margin_in_thousandths(self, simulator_minutes: Int) -> Int {
  claim result >= 0

  d = @degrees_of_freedom
  nearest_root(
    @numerator.mul(squared(1000 * 2 * d)),
    @denominator.mul(squared(d - 1)).mul(squared(simulator_minutes)),
  )
}

// The whole number that's nearest to √(above / below). A half goes up.
fn nearest_root(above: Integer, below: Integer) -> Int {
  claim result >= 0
  claim result == 0 or square(2 * result - 1) * below.value() <= 4 * above.value()
  claim 4 * above.value() < square(2 * result + 1) * below.value()

  var low = 0, high = 1
  while rounds_to_at_least(high, above, below) {
    invariant 0 <= low < high and (low == 0 or rounds_to_at_least(low, above, below))
    decreases Int.max_value() - high

    low = high
    high *= 2
  }

  while high - low > 1 {
    // The answer is at least `low`.
    invariant 0 <= low < high and (low == 0 or rounds_to_at_least(low, above, below))

    // And it's less than `high`.
    invariant not rounds_to_at_least(high, above, below)
    decreases high - low

    middle = low + (high - low) / 2
    if rounds_to_at_least(middle, above, below) { low = middle } else { high = middle }
  }

  low
}

fn rounds_to_at_least(n: Int, above: Integer, below: Integer) -> Bool {
  claim result == (square(2 * n - 1) * below.value() <= 4 * above.value())

  squared(2 * n - 1).mul(below).compare(above.mul_int(4)) <= 0
}

fn squared(n: Int) -> Integer { Integer.from_int(n).mul_int(n) }
