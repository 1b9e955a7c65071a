// Turns floats into amplitudes and phases, which are both whole numbers of 2^-32ths. The claims
// write out their limits and their scale, so that they don't follow a slip in the code's constants.

import ./rule { Amplitude, full_amplitude }
import ./steering { Phase }

// 2^-20, which covers the rounding error of a window that's worked out in 32-bit floats.
const rounding_allowance = 1.0 / 1_048_576.0

pub inline fn amplitude_of(fraction: F64) -> Amplitude? {
  claim (result is not none) == (-1.0 / 1_048_576.0 <= fraction <= 1.0 + 1.0 / 1_048_576.0)
  claim if result is some(amplitude) {
    if fraction <= 0.0 {
      amplitude == 0
    } else if fraction >= 1.0 {
      amplitude == 1 << 32
    } else {
      rounds_to(fraction, amplitude)
    }
  }

  if 0.0 < fraction < 1.0 {
    return Amplitude(try nearest_units(fraction, can_be_negative: false))
  }

  if not -rounding_allowance <= fraction <= 1.0 + rounding_allowance { return none }
  if fraction <= 0.0 { 0 } else { full_amplitude }
}

// Every float this large is a whole number.
const two_to_the_52 = 4_503_599_627_370_496.0

pub fn phase_of(turns: F64) -> Phase? {
  spec can_have_fraction = turns.abs() < F64(1 << 52)

  claim (result is not none) == turns.is_finite()
  claim if can_have_fraction {
    every units in -(1 << 32)..=1 << 32 {
      if rounds_to(turns - turns.trunc(), units) { result == u32.wrap(units) }
    }
  }

  claim if turns.is_finite() and not can_have_fraction { result == 0 }

  if not turns.is_finite() { return none }
  if turns.abs() >= two_to_the_52 { return 0 }

  // Subtracting `trunc` is exact, but subtracting `floor` would round a small negative number.
  u32.wrap(try nearest_units(turns - turns.trunc(), can_be_negative: true))
}

pub fn slope_of(cosine: F64, wavelength: F64) -> Phase? {
  if not -1.0 <= cosine <= 1.0 { return none }
  if not (wavelength.is_finite() and wavelength > 0.0) { return none }

  // This refuses a quotient that isn't finite.
  phase_of(-cosine / wavelength)
}

// A half unit is 2^-33. Multiplying by a power of two doesn't round.
const half_units_in_one = 1 << 33

// Rounds a fraction from -1 to 1 to a number of 2^-32ths, and a tie to the larger. It works in
// whole numbers, because the prover doesn't know that `floor` is exact, or which way `round` takes
// a half.
inline fn nearest_units(fraction: F64, can_be_negative: Bool) -> Int? {
  proved require can_be_negative or fraction >= 0.0
  claim if -1.0 <= fraction <= 1.0 { result is not none }
  claim if result is some(units) { rounds_to(fraction, units) }

  half_units = fraction * F64(half_units_in_one)
  truncated = try half_units.to_int(-half_units_in_one, half_units_in_one)

  // Truncating takes a negative number up. Checking for that would slow `amplitude_of` by a fifth.
  halves = truncated - Int(can_be_negative and F64(truncated) > half_units)
  (halves + 1).floor_div(2)
}

// Whether `units` is the number of 2^-32ths that's nearest to a fraction, or the larger of two that
// are equally near.
pub spec fn rounds_to(fraction: F64, units: Int) -> Bool {
  F64(2 * units - 1) <= fraction * F64(1 << 33) < F64(2 * units + 1)
}
