// Fills patterns for many keys, arrays, beams, floors and phase shifters, and compares every
// setting with the one that `Thinner.setting` gives. Then does the same for steering.
import random { Rng }
import thinning {
  Amplitude, Drive, PhaseBits, Position, Rounding, Setting, Slopes, Thinner, full_amplitude,
}

// Each size up to this is tried, which gives several whole groups of lanes with every remainder.
const max_size = 70

fn main() {
  var rng = random.new(1)
  for _ in 0..100 {
    for phase_bits in 0..=32 {
      for size in 0..=max_size {
        compare(edit rng, phase_bits, size, floor: 0)
        compare(edit rng, phase_bits, size, floor: number_up_to(edit rng, full_amplitude))
      }
    }
  }

  // README.md's largest array, in one call and with a remainder.
  compare(edit rng, 6, 1_000_003, floor: 0)
  compare(edit rng, 6, 1_000_003, floor: 1 << 30)
}

fn compare(edit rng: Rng, phase_bits: PhaseBits, size: Size, floor: Amplitude) {
  var key = [u8(0); 16]
  key[..].copy_from(rng.bytes(16))
  thinner = Thinner(key, array_id: rng.next(), phase_bits: phase_bits)
  beam = rng.next()
  first = number_up_to(edit rng, (1 << 32) - max(size, 1))
  amplitudes = List.filled_by(size, _ => Amplitude(number_up_to(edit rng, full_amplitude)))

  // This step is all but never right, so it shows up if an element is skipped.
  var settings = List.filled(size, Setting.on(0xdead_beef))
  thinner.fill_pattern(beam, amplitudes, edit settings, u32(first), floor)

  for i, amplitude in amplitudes {
    if settings[i] != thinner.setting(beam, u32(first + i), amplitude, floor) {
      panic("element {first + i} of array {thinner.array_id} differs for beam {beam}")
    }
  }

  compare_steering(edit rng, thinner, beam, first, amplitudes, floor)
}

fn compare_steering(
  edit rng: Rng,
  thinner: Thinner,
  beam: u64,
  first: Int,
  amplitudes: [Amplitude],
  floor: Amplitude,
) {
  slopes = Slopes { x: phase(edit rng), y: phase(edit rng), z: phase(edit rng) }
  positions = amplitudes.map(_ => Position {
    x: coordinate(edit rng),
    y: coordinate(edit rng),
    z: coordinate(edit rng),
  })

  calibrations = amplitudes.map(_ => phase(edit rng))

  for rounding in Rounding.all {
    var drives = List.filled(amplitudes.size, Drive.on(0xdead_beef))
    thinner.steer(
      beam,
      slopes,
      amplitudes,
      positions,
      calibrations,
      edit drives,
      u32(first),
      rounding,
      floor,
    )

    for i, amplitude in amplitudes {
      element = u32(first + i)
      alone = thinner.steer_element(
        beam,
        slopes,
        element,
        amplitude,
        positions[i],
        calibrations[i],
        rounding,
        floor,
      )
      if drives[i] != alone {
        panic(
          "element {element} of array {thinner.array_id} is steered differently for beam {beam}"
        )
      }
    }
  }
}

fn phase(edit rng: Rng) -> u32 { u32(number_up_to(edit rng, 0xffff_ffff)) }

fn coordinate(edit rng: Rng) -> i32 { i32(number_up_to(edit rng, 0xffff_ffff) - (1 << 31)) }

// Half of these are at an end of the range.
fn number_up_to(edit rng: Rng, limit: Int) -> Int {
  match rng.below(4) {
    0 => 0
    1 => limit
    else => rng.below(limit + 1)
  }
}
