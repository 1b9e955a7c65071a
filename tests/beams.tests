// The beam that the codes form, and the figures in README.md's "Choosing a rounding".
import math { tau }
import thinning { Drive, PhaseBits, Rounding, Thinner, amplitude_of, slopes_of }
import ./samples { key, line_of, steered }

// The field of a line at half-wavelength spacing, in a direction, in dB against a perfect beam from
// the same live elements. This comes from the physics, so it would show a slope's wrong sign.
fn level_toward(cosine: F64, drives: [Drive], phase_bits: PhaseBits) -> F64 {
  var real = 0.0, imaginary = 0.0
  for x, drive in drives {
    :on(code) = drive else continue
    angle = tau * (F64(u32(code)) / F64(1 << phase_bits) + F64(x) * cosine / 2.0)
    real += angle.cos()
    imaginary += angle.sin()
  }

  20.0 * (real.hypot(imaginary) / F64(drives.count(drive => drive is :on(_)))).log10()
}

// A 1,024-element Hamming line, aimed at a cosine of 0.1875.
fn hamming_line(phase_bits: PhaseBits, rounding: Rounding, beam: u64 = 42) -> List<Drive> {
  window = List.filled_by(1024, x => 0.54 - 0.46 * (tau * F64(x) / 1023.0).cos())
  taper = window.map(fraction => amplitude_of(fraction) else panic("out of range"))
  slopes = slopes_of(0.1875, 0.0, 0.0, 2.0) else panic("refused")
  steered(Thinner(key, 7, phase_bits), beam, slopes, line_of(taper), 0, rounding)
}

test "on a Hamming line, each rounding costs what README.md says toward the aim" {
  (phase_bits, dithered, nearest) =
    each((1, "-7.7", "-3.7"), (2, "-1.9", "-0.9"), (3, "-0.4", "-0.2"))
  expect level_toward(0.1875, hamming_line(phase_bits, :dithered), phase_bits).to_fixed(1)
    == dithered
  expect level_toward(0.1875, hamming_line(phase_bits, :nearest), phase_bits).to_fixed(1) == nearest
}

// The highest level outside the main lobe, which is within 0.004 of the aim, among this many evenly
// spaced directions.
fn worst_lobe(drives: [Drive], phase_bits: PhaseBits, directions: Size) -> F64 {
  var worst = -F64.infinity()
  for i in 0..directions {
    cosine = 2.0 * F64(i) / F64(directions) - 1.0
    if (cosine - 0.1875).abs() > 0.005 {
      worst = max(worst, level_toward(cosine, drives, phase_bits))
    }
  }

  worst
}

// Dither's lobes can peak between the directions that find rounding's, so they take more.
const fine_directions = 4096

test "on a Hamming line, dither lowers the rounding lobe at 2 and 3 bits" {
  (phase_bits, rounding_lobe) = each((2, -11.0), (3, -17.0))
  expect worst_lobe(hamming_line(phase_bits, :dithered), phase_bits, fine_directions) < -20.0
  expect worst_lobe(hamming_line(phase_bits, :nearest), phase_bits, 1024) > rounding_lobe
}

test "at 2 bits, dither keeps every lobe 20 dB down for only half of beams 0 to 39" {
  set_time_limit(120s)
  lobes = List.filled_by(
    40,
    beam => worst_lobe(hamming_line(2, :dithered, u64(beam)), 2, fine_directions),
  )
  expect lobes.count(lobe => lobe < -20.0) == 20
  expect lobes.max()?.to_fixed(1) == "-17.3"
}

test "1-bit shifters leave a mirror lobe as high as the beam, with either rounding" {
  drives = hamming_line(1, each(Rounding.all))
  expect (level_toward(-0.1875, drives, 1) - level_toward(0.1875, drives, 1)).abs() < 1e-6
}
