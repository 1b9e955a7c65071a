// The beam that the codes form, and the figures in README.md's "Choosing a rounding".
import math { tau }
import thinning { Drive, PhaseBits, Rounding, Thinner, amplitude_of, slopes_of }
import ./samples { key, line_of, steered }

// The field of a line at half-wavelength spacing, in a direction, in dB against a perfect beam from
// the same live elements. This comes from the physics, so it would show a slope's wrong sign.
fn level_toward(cosine: F64, drives: [Drive], phase_bits: PhaseBits) -> F64 {
  var real = 0.0, imaginary = 0.0
  for x, drive in drives {
    :on(code) = drive else continue
    angle = tau * (F64(u32(code)) / F64(1 << phase_bits) + F64(x) * cosine / 2.0)
    real += angle.cos()
    imaginary += angle.sin()
  }

  20.0 * (real.hypot(imaginary) / F64(drives.count(drive => drive is :on(_)))).log10()
}

// A 1,024-element Hamming line, aimed at a cosine of 0.1875.
fn hamming_line(phase_bits: PhaseBits, rounding: Rounding) -> List<Drive> {
  window = List.filled_by(1024, x => 0.54 - 0.46 * (tau * F64(x) / 1023.0).cos())
  taper = window.map(fraction => amplitude_of(fraction) else panic("out of range"))
  slopes = slopes_of(0.1875, 0.0, 0.0, 2.0) else panic("refused")
  steered(Thinner(key, 7, phase_bits), 42, slopes, line_of(taper), 0, rounding)
}

test "on a Hamming line, each rounding costs what README.md says toward the aim" {
  (phase_bits, dithered, nearest) =
    each((1, "-7.7", "-3.7"), (2, "-1.9", "-0.9"), (3, "-0.4", "-0.2"))
  expect level_toward(0.1875, hamming_line(phase_bits, :dithered), phase_bits).to_fixed(1)
    == dithered
  expect level_toward(0.1875, hamming_line(phase_bits, :nearest), phase_bits).to_fixed(1) == nearest
}

test "on a Hamming line, dither lowers the rounding lobe at 2 and 3 bits" {
  (phase_bits, rounding_lobe) = each((2, -11.0), (3, -17.0))
  dithered = hamming_line(phase_bits, :dithered)
  nearest = hamming_line(phase_bits, :nearest)

  // The main lobe is within 0.004 of the aim.
  elsewhere = List
    .filled_by(1024, i => F64(i) / 512.0 - 1.0)
    .filter(cosine => (cosine - 0.1875).abs() > 0.005)
  expect elsewhere.all(cosine => level_toward(cosine, dithered, phase_bits) < -20.0)
  expect elsewhere.any(cosine => level_toward(cosine, nearest, phase_bits) > rounding_lobe)
}

test "1-bit shifters leave a mirror lobe as high as the beam, with either rounding" {
  drives = hamming_line(1, each(Rounding.all))
  expect (level_toward(-0.1875, drives, 1) - level_toward(0.1875, drives, 1)).abs() < 1e-6
}
