// How `amplitude_of` turns a taper's fractions into amplitudes.
import math { tau }
import thinning { Amplitude, Setting, Thinner, amplitude_of, full_amplitude }
import ./samples { key, pattern }

fn two_to_the(power: Int) -> F64 { (1.0).ldexp(power) }

fn fraction_of(units: F64) -> F64 { units / 4_294_967_296.0 }

test "an amplitude is from 0 to 2^32" {
  expect Amplitude.of(0) == 0 and Amplitude.of(1 << 32) == full_amplitude
  expect Amplitude.of(each(-1, (1 << 32) + 1)) is none
}

test "a fraction from 0 to 1 becomes the nearest amplitude" {
  (fraction, amplitude) = each(
    (0.0, 0),
    (1e-14, 0),
    (two_to_the(-33), 1),
    (two_to_the(-26), 64),
    (0.1, 429_496_730),  // From 429,496,729.6.
    (0.2, 858_993_459),  // From 858,993,459.2.
    (0.5, 1 << 31),
    (1.0 - two_to_the(-24), 0xffff_ff00),
    (1.0, 1 << 32),
  )
  expect amplitude_of(fraction) == amplitude
}

test "every amplitude survives a trip through a float" (amplitude: Amplitude) {
  expect amplitude_of(fraction_of(F64(amplitude))) == amplitude
}

test "a fraction that's halfway between two amplitudes gets the larger" {
  // Rounding halves to even would differ for each even one.
  below = each(0, 1, 2, 1 << 31, 0xffff_fffe, 0xffff_ffff)
  halfway = fraction_of(F64(below) + 0.5)
  expect amplitude_of(halfway) == below + 1
  expect amplitude_of(halfway.nextafter(0.0)) == below
}

test "a fraction that's up to 2^-20 out of range gives zero or full amplitude" {
  excess =
    each(F64.epsilon(), two_to_the(-33), 1e-9, two_to_the(-26), two_to_the(-25), two_to_the(-20))
  expect amplitude_of(-excess) == 0
  expect amplitude_of(1.0 + excess) == full_amplitude
}

test "the floats on either side of a limit are accepted and refused" {
  (limit, nearest) = each((-two_to_the(-20), 0), (1.0 + two_to_the(-20), full_amplitude))
  expect amplitude_of(limit.nextafter(0.0)) == nearest
  expect amplitude_of(limit.nextafter(2.0 * limit)) is none
}

test "a fraction that's more than 2^-20 out of range is refused, and so is NaN" {
  expect amplitude_of(each(-0.0004, -0.07, -1.0, 50.0)) is none
  expect amplitude_of(each(F64.infinity(), -F64.infinity(), F64.nan())) is none
}

fn plain_amplitude(fraction: F64) -> Int? {
  if -two_to_the(-20) <= fraction <= 0.0 { return 0 }
  if 1.0 <= fraction <= 1.0 + two_to_the(-20) { return 1 << 32 }
  (fraction * 4_294_967_296.0).round().to_int(0, 1 << 32)
}

test "a fraction is rounded as F64.round does it" (any_float: F64, whole: Amplitude) {
  // A generated float is seldom in range, and almost never near a half.
  halfway = fraction_of(F64(whole) + 0.5)
  for fraction in [any_float, halfway, halfway.nextafter(0.0), fraction_of(F64(whole) - 0.25)] {
    expect amplitude_of(fraction) == plain_amplitude(fraction)
  }
}

// The usual sum of cosines, with its coefficients and its arithmetic in 32-bit floats.
fn window_in_32_bits(coefficients: [F32], size: Size) -> List<F64> {
  List.filled_by(size, x => {
    var sum: F32 = 0.0
    for k, coefficient in coefficients {
      sum += coefficient * (F32(tau) * F32(k * x) / F32(size - 1)).cos()
    }

    F64(sum)
  })
}

const blackman: List<F32> = [0.42, -0.5, 0.08]
const nuttall: List<F32> = [0.355768, -0.487396, 0.144232, -0.012604]

test "a window that's worked out in 32-bit floats is accepted, with its ends at zero" {
  window = window_in_32_bits(each(blackman, nuttall), 1024)
  expect window[0] < 0.0 and amplitude_of(window[0]) == 0
  expect window.all(fraction => amplitude_of(fraction) is not none)
}

test "the center of a Hamming window with 32-bit coefficients is full" {
  center = F64(F32(0.54)) + F64(F32(0.46))
  expect center > 1.0 and amplitude_of(center) == full_amplitude
}

test "the end of a Blackman window in 64-bit floats is zero" {
  end = 0.42 - 0.5 + 0.08
  expect end < 0.0 and amplitude_of(end) == 0
}

test "a 32-bit window's ends stay off at any floor, and its center is on" {
  (floor, steps) = each(
    (0, [Setting.off, :off, :on(6), :off, :off]),
    (full_amplitude, [Setting.off, :on(7), :on(6), :on(6), :off]),
  )
  window = [-two_to_the(-26), 0.34, 1.0 + two_to_the(-25), 0.34, -two_to_the(-26)]
  amplitudes = window.map(fraction => amplitude_of(fraction) else panic("refused"))
  expect pattern(Thinner(key, 7, 3), 42, amplitudes, floor: floor) == steps[..]
}

test "a floor raises a window's end that's just above zero, but not one that rounds to zero" {
  ends = [two_to_the(-26), -0.0, -two_to_the(-26), two_to_the(-34)]
  amplitudes = ends.map(fraction => amplitude_of(fraction) else panic("refused"))
  thinner = Thinner(key, 7, 3)
  expect pattern(thinner, 42, amplitudes) == [:off, :off, :off, :off]
  expect pattern(thinner, 42, amplitudes, floor: full_amplitude) == [:on(7), :off, :off, :off]
}
