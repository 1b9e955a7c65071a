// Phases as whole numbers, so that every controller adds them up alike, and how to get them from
// floats.

// A phase in units of 2^-32 of a turn.
pub type Phase = u32

// Every float this large is a whole number.
const two_to_the_52 = 4_503_599_627_370_496.0

pub fn phase_of(turns: F64) -> Phase? {
  // What's left after the whole turns, in units of 2^-33.
  spec half_units = (turns - turns.trunc()) * 8_589_934_592.0

  // The limit is written out, so that it doesn't follow a slip in the code's constant.
  spec can_have_fraction = turns.abs() < F64(1 << 52)

  claim (result is not none) == turns.is_finite()
  claim if can_have_fraction {
    every units in -(1 << 32)..=1 << 32 {
      if F64(2 * units - 1) <= half_units < F64(2 * units + 1) { result == u32.wrap(units) }
    }
  }

  claim if turns.is_finite() and not can_have_fraction { result == 0 }

  if not turns.is_finite() { return none }
  if turns.abs() >= two_to_the_52 { return 0 }

  // Subtracting `trunc` is exact, but subtracting `floor` would round a small negative number.
  u32.wrap(try nearest_units(turns - turns.trunc()))
}

// Rounds a fraction from -1 to 1 to a number of 2^-32ths, and a tie to the larger.
fn nearest_units(fraction: F64) -> Int? {
  claim if -1.0 <= fraction <= 1.0 { result is not none }
  claim if result is some(units) {
    F64(2 * units - 1) <= fraction * 8_589_934_592.0 < F64(2 * units + 1)
  }

  half_units = fraction * 8_589_934_592.0

  // This rounds down in whole numbers, because the prover doesn't know that `floor` is exact.
  truncated = try half_units.to_int(-(1 << 33), 1 << 33)
  halves = truncated - Int(F64(truncated) > half_units)
  (halves + 1).floor_div(2)
}

// A beam's phase per unit of distance along each axis.
pub data Slopes { x: Phase = 0, y: Phase = 0, z: Phase = 0 }

pub fn slope_of(cosine: F64, wavelength: F64) -> Phase? {
  if not -1.0 <= cosine <= 1.0 { return none }
  if not (wavelength.is_finite() and wavelength > 0.0) { return none }

  // This refuses a quotient that isn't finite.
  phase_of(-cosine / wavelength)
}
