// Calls the package as a user would, for the proofs alone. A function's own claims only cover the
// calls that meet its `require` lines, so these show that it turns no valid call away. The limits
// are written out, so that they don't follow a change to the package's types.
import ./thinning { Amplitude, Setting, Thinner }

pub fn set_up(key: [u8; 16], array_id: u64, phase_bits: Int) -> Thinner {
  require 0 <= phase_bits <= 32
  claim never panics
  claim terminates

  Thinner(key, array_id, phase_bits)
}

pub fn convert(fraction: F64) -> Amplitude? {
  claim never panics
  claim terminates

  thinning.amplitude_of(fraction)
}

pub fn set_element(thinner: Thinner, beam: u64, element: u32, amplitude: Int) -> Setting {
  require 0 <= amplitude <= 1 << 32
  claim never panics
  claim terminates

  thinner.setting(beam, element, amplitude)
}

pub fn fill_part(
  thinner: Thinner,
  beam: u64,
  amplitudes: [Amplitude],
  edit settings: [Setting],
  first_element: u32,
) {
  claim never panics
  claim terminates

  thinner.fill_pattern(beam, amplitudes, edit settings, first_element)
}

// A caller that doesn't name a first element gets the pattern from element 0.
pub fn fill_whole(thinner: Thinner, beam: u64, amplitudes: [Amplitude], edit settings: [Setting]) {
  claim succeeds == (settings.size == amplitudes.size and amplitudes.size <= 1 << 32)
  claim if succeeds {
    every i in 0..amplitudes.size { settings[i] == thinner.setting(beam, u32(i), amplitudes[i]) }
  }

  thinner.fill_pattern(beam, amplitudes, edit settings)
}
