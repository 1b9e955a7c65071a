// Calls the package as a user would, for the proofs alone. A function's own claims only cover the
// calls that meet its `require` lines, so these show that it turns no valid call away. The limits
// are written out, so that they don't follow a change to the package's types.
import ./thinning { Amplitude, Drive, Position, Rounding, Setting, Slopes, Thinner }

pub fn set_up(key: [u8; 16], array_id: u64, phase_bits: Int) -> Thinner {
  require 0 <= phase_bits <= 32
  claim never panics
  claim terminates

  Thinner(key, array_id, phase_bits)
}

pub fn convert(fraction: F64) -> Amplitude? {
  claim never panics
  claim terminates

  thinning.amplitude_of(fraction)
}

pub fn set_element(
  thinner: Thinner,
  beam: u64,
  element: u32,
  amplitude: Int,
  floor: Int,
) -> Setting {
  require 0 <= amplitude <= 1 << 32, 0 <= floor <= 1 << 32
  claim never panics
  claim terminates

  thinner.setting(beam, element, amplitude, floor)
}

pub fn fill_part(
  thinner: Thinner,
  beam: u64,
  amplitudes: [Amplitude],
  edit settings: [Setting],
  first_element: u32,
  floor: Int,
) {
  require 0 <= floor <= 1 << 32
  claim never panics
  claim terminates

  thinner.fill_pattern(beam, amplitudes, edit settings, first_element, floor)
}

// A caller that names neither a first element nor a floor gets the pattern from element 0, with a
// floor of zero.
pub fn fill_whole(thinner: Thinner, beam: u64, amplitudes: [Amplitude], edit settings: [Setting]) {
  claim succeeds == (settings.size == amplitudes.size and amplitudes.size <= 1 << 32)
  claim if succeeds {
    every i in 0..amplitudes.size {
      settings[i] == thinner.setting(beam, u32(i), amplitudes[i], 0)
    }
  }

  thinner.fill_pattern(beam, amplitudes, edit settings)
}

pub fn convert_turns(turns: F64) -> u32? {
  claim never panics
  claim terminates

  thinning.phase_of(turns)
}

pub fn aim(x: F64, y: F64, z: F64, wavelength: F64) -> Slopes? {
  claim never panics
  claim terminates

  thinning.slopes_of(x, y, z, wavelength)
}

pub fn steer_one(
  thinner: Thinner,
  beam: u64,
  slopes: [u32; 3],
  element: u32,
  amplitude: Int,
  position: [i32; 3],
  calibration: u32,
  rounding: Rounding,
  floor: Int,
) -> Drive {
  require 0 <= amplitude <= 1 << 32, 0 <= floor <= 1 << 32
  claim never panics
  claim terminates

  thinner.steer_element(
    beam,
    Slopes { x: slopes[0], y: slopes[1], z: slopes[2] },
    element,
    amplitude,
    Position { x: position[0], y: position[1], z: position[2] },
    calibration,
    rounding,
    floor,
  )
}

pub fn steer_part(
  thinner: Thinner,
  beam: u64,
  slopes: Slopes,
  amplitudes: [Amplitude],
  positions: [Position],
  calibrations: [u32],
  edit drives: [Drive],
  first_element: u32,
  rounding: Rounding,
  floor: Int,
) {
  require 0 <= floor <= 1 << 32
  claim never panics
  claim terminates

  thinner.steer(
    beam,
    slopes,
    amplitudes,
    positions,
    calibrations,
    edit drives,
    first_element,
    rounding,
    floor,
  )
}

// A caller that names no first element, rounding or floor gets dithered codes from element 0, with
// a floor of zero.
pub fn steer_whole(
  thinner: Thinner,
  beam: u64,
  slopes: Slopes,
  amplitudes: [Amplitude],
  positions: [Position],
  calibrations: [u32],
  edit drives: [Drive],
) {
  claim succeeds
    == (amplitudes.size == positions.size == calibrations.size == drives.size
      and drives.size <= 1 << 32)
  claim if succeeds {
    every i in 0..amplitudes.size {
      drives[i] == thinner.steer_element(
        beam,
        slopes,
        u32(i),
        amplitudes[i],
        positions[i],
        calibrations[i],
        :dithered,
        0,
      )
    }
  }

  thinner.steer(beam, slopes, amplitudes, positions, calibrations, edit drives)
}
