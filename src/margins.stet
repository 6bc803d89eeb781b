// Works out how far chance may have moved a saving. The products outgrow an Int long before a
// school's totals do, so they're big integers, and nothing is rounded until the end.
import big { Integer }
import ./groups { Group }

// README.md's V and d, for one band or several. V is `numerator / denominator`.
pub type Spread { numerator: Integer, denominator: Integer, degrees_of_freedom: Int }

pub fn Spread.zero() -> Spread {
  Spread { numerator: Integer.from_int(0), denominator: Integer.from_int(1), degrees_of_freedom: 0 }
}

pub fn Spread.new(practiced: Group, control: Group) -> Spread {
  share_of(practiced, practiced.proficient).plus(share_of(control, practiced.proficient))
}

// The minutes saved count each group's mean `students` times. So a group adds
// students² × variance / size to V, where
//   variance = (size × the sum of the squares − the sum²) / (size × (size − 1))
fn share_of(group: Group, students: Int) -> Spread {
  size = group.proficient
  scatter = Integer.from_i128(group.squared_aircraft_minutes)
    .mul_int(size)
    .sub(squared(group.aircraft_minutes))
  Spread {
    numerator: squared(students).mul(scatter),
    denominator: squared(size).mul_int(size - 1),
    degrees_of_freedom: size - 1,
  }
}

pub fn Spread.plus(self, other: Spread) -> Spread {
  Spread {
    numerator: @numerator.mul(other.denominator).add(other.numerator.mul(@denominator)),
    denominator: @denominator.mul(other.denominator),
    degrees_of_freedom: @degrees_of_freedom + other.degrees_of_freedom,
  }
}

// 2d / (d − 1) × √V / simulator_minutes, to the nearest thousandth.
pub fn Spread.margin_in_thousandths(self, simulator_minutes: Int) -> Int {
  // With everything under the root, rounding down gives the exact number of whole half thousandths.
  d = @degrees_of_freedom
  square = @numerator.mul(squared(2000 * 2 * d))
      .div_rem_floor(@denominator.mul(squared(d - 1)).mul(squared(simulator_minutes)))
    else panic("a saving has simulator minutes, and at least two students in each group")
  halves = square.quotient.magnitude.sqrt().to_u64()
    else panic("a margin is at most a few times one student's minutes")
  Int((halves + 1) / 2)
}

fn squared(n: Int) -> Integer { Integer.from_int(n).mul_int(n) }
