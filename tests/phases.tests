// How `phase_of` turns a number of turns into a phase, and `slopes_of` an aim into slopes.
import thinning { Phase, Slopes, phase_of, slopes_of }

const half_unit = 1.0 / 8_589_934_592.0

test phase_of {
  0.25            => 0x4000_0000
  -0.25           => 0xc000_0000
  3.5             => 0x8000_0000
  5.25            => 0x4000_0000
  -5.25           => 0xc000_0000
  half_unit       => 1
  -half_unit      => 0
  1.0 - half_unit => 0
  1e300           => 0
}

test "NaN and the infinities have no phase" {
  expect phase_of(each(F64.nan(), F64.infinity(), -F64.infinity())) is none
}

test "a float just beside a tie goes to its own side" {
  expect phase_of(half_unit.nextafter(0.0)) == 0
  expect phase_of((-half_unit).nextafter(-1.0)) == 0xffff_ffff
}

test "the largest floats with a fraction keep it" {
  expect phase_of(2_251_799_813_685_247.75) == 0xc000_0000
  expect phase_of(-2_251_799_813_685_247.75) == 0x4000_0000
  expect phase_of(each(4_503_599_627_370_495.5, -4_503_599_627_370_495.5)) == 0x8000_0000
}

test "floats from 2^52 up are whole turns" {
  expect phase_of(each(4_503_599_627_370_496.0, -4_503_599_627_370_496.0)) == 0
  expect phase_of(4_503_599_627_370_497.0) == 0
}

// Works from the float's bits, with no float arithmetic that could round.
fn exact_phase(turns: F64) -> Phase? {
  exponent = Int((turns.bits() >> 52) & 0x7ff)
  if exponent == 0x7ff { return none }

  // The float is `significand * 2^shift` units. It's whole turns above these shifts, and far less
  // than half a unit below them.
  shift = exponent - 1075 + 32
  if not -60 <= shift < 32 { return 0 }
  magnitude = Int(turns.bits() & 0xf_ffff_ffff_ffff) + (1 << 52)
  significand = if turns < 0.0 { -magnitude } else { magnitude }

  if shift >= 0 { return u32.wrap(significand) <<% shift }
  u32.wrap((significand + (1 << (-shift - 1))).floor_div(1 << -shift))
}

test "any float gets its exact phase" (turns: F64) { expect phase_of(turns) == exact_phase(turns) }

test "floats at and beside a tie get their exact phase, at every scale" (units: i32, turns: i16) {
  tie = F64(2 * Int(units) + 1) * half_unit + F64(turns)
  for power in -64..=64 {
    scaled = tie.ldexp(power)
    for near in [scaled, scaled.nextafter(F64.infinity()), scaled.nextafter(-F64.infinity())] {
      expect phase_of(near) == exact_phase(near)
    }
  }
}

test "each slope is minus its cosine over the wavelength" {
  expect slopes_of(0.6, -0.8, 0.0, 10_000.0) == Slopes { x: 0xfffc_115e, y: 0x0005_3e2d }
  expect slopes_of(0.1875, 0.0, 0.0, 2.0) == Slopes { x: 0xe800_0000 }
  expect slopes_of(1.0, -1.0, 0.5, 4.0) == Slopes { x: 0xc000_0000, y: 0x4000_0000, z: 0xe000_0000 }
}

test "a slope is negated before it's rounded" {
  expect slopes_of(1.0, -1.0, 0.0, 8_589_934_592.0) == Slopes { x: 0, y: 1 }
}

test "a cosine that isn't from -1 to 1 is refused, on any axis" {
  bad = each(1.5, 1.0 + F64.epsilon(), -1.0 - F64.epsilon(), F64.infinity(), F64.nan())
  expect slopes_of(bad, 0.0, 0.0, 1.0) is none
  expect slopes_of(0.0, bad, 0.0, 1.0) is none
  expect slopes_of(0.0, 0.0, bad, 1.0) is none
}

test "a wavelength that isn't finite and above zero is refused" {
  wavelength = each(0.0, -0.0, -1.0, F64.infinity(), F64.nan())
  expect slopes_of(each(1.0, 0.0), 0.0, 0.0, wavelength) is none
}

test "a tiny wavelength is refused only if a quotient overflows" {
  expect slopes_of(1.0, 0.0, 0.0, 5e-324) is none
  expect slopes_of(0.0, 0.0, 0.0, 5e-324) == Slopes {}
  expect slopes_of(1.0, 0.0, 0.0, 1e-300) == Slopes {}
}
