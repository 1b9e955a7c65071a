// The vector loops that fill a buffer at a beam switch, steered or not.

import ./hashing { BeamHasher }
import ./rule { Amplitude, PhaseBits, Setting }
import ./steering { Drive, Phase, Position, Rounding, Slopes }

// How many element numbers there are, since each is hashed as a u32.
pub const element_count = 1 << 32

// What all the elements share in one switch.
pub data Switch { hasher: BeamHasher, phase_bits: PhaseBits, floor: Amplitude }

// What they also share when it's steered.
pub data Aim { slopes: Slopes, rounding: Rounding }

inline fn Switch.raise(self, amplitude: Amplitude) -> Amplitude {
  // A floor of zero raises nothing, and skipping it saves up to a fifth of a switch's time. The
  // compiler moves this test out of the loops over lanes.
  if @floor == 0 { amplitude } else { rule.raise(amplitude, @floor) }
}

inline fn Switch.setting(self, hash: u64, amplitude: Amplitude) -> Setting {
  rule.setting_for(hash, @raise(amplitude), @phase_bits)
}

inline fn Switch.drive(
  self,
  aim: Aim,
  hash: u64,
  amplitude: Amplitude,
  position: Position,
  calibration: Phase,
) -> Drive {
  ideal = steering.ideal_phase(aim.slopes, position, calibration)
  steering.drive_for(hash, @raise(amplitude), @phase_bits, ideal, aim.rounding)
}

// Eight hashes fill one AVX-512 vector, or two of AVX2's. More at once was no faster.
const lanes = 8

pub simd fn fill_settings(
  switch: Switch,
  first_element: u32,
  amplitudes: [Amplitude],
  edit settings: [Setting],
) {
  require settings.size == amplitudes.size, Int(first_element) + amplitudes.size <= element_count
  claim every i in 0..amplitudes.size {
    settings[i] == fast_setting(switch, first_element + i, amplitudes[i])
  }

  var at: Size = 0
  while at + lanes <= amplitudes.size {
    invariant every i in 0..at {
      settings[i] == fast_setting(switch, first_element + i, amplitudes[i])
    }

    // Hashing has a loop of its own, because one that stores a Setting isn't vectorized.
    var hashes = [u64(0); lanes]
    for k in 0..lanes {
      hashes[k] = switch.hasher.hash(u32(Int(first_element) + at + k))
    }

    for k in 0..lanes {
      settings[at + k] = switch.setting(hashes[k], amplitudes[at + k])
    }

    at += lanes
  }

  for i in at..amplitudes.size {
    hash = switch.hasher.hash(u32(Int(first_element) + i))
    settings[i] = switch.setting(hash, amplitudes[i])
  }
}

pub simd fn fill_drives(
  switch: Switch,
  aim: Aim,
  first_element: u32,
  amplitudes: [Amplitude],
  positions: [Position],
  calibrations: [Phase],
  edit drives: [Drive],
) {
  require amplitudes.size == positions.size == calibrations.size == drives.size
  require Int(first_element) + amplitudes.size <= element_count
  claim every i in 0..amplitudes.size {
    drives[i]
      == fast_drive(switch, aim, first_element + i, amplitudes[i], positions[i], calibrations[i])
  }

  var at: Size = 0
  while at + lanes <= amplitudes.size {
    invariant every i in 0..at {
      drives[i]
        == fast_drive(switch, aim, first_element + i, amplitudes[i], positions[i], calibrations[i])
    }

    var hashes = [u64(0); lanes]
    for k in 0..lanes {
      hashes[k] = switch.hasher.hash(u32(Int(first_element) + at + k))
    }

    for k in 0..lanes {
      i = at + k
      drives[i] = switch.drive(aim, hashes[k], amplitudes[i], positions[i], calibrations[i])
    }

    at += lanes
  }

  for i in at..amplitudes.size {
    hash = switch.hasher.hash(u32(Int(first_element) + i))
    drives[i] = switch.drive(aim, hash, amplitudes[i], positions[i], calibrations[i])
  }
}

// An element's setting depends on nothing else, such as its lane or its place in the buffer. This
// doesn't call Switch's methods, so that it can check them.
pub spec fn fast_setting(switch: Switch, element: Int, amplitude: Amplitude) -> Setting {
  require 0 <= element < 1 << 32

  raised = rule.raise(amplitude, switch.floor)
  rule.setting_for(switch.hasher.hash(u32(element)), raised, switch.phase_bits)
}

// The same goes for its drive.
pub spec fn fast_drive(
  switch: Switch,
  aim: Aim,
  element: Int,
  amplitude: Amplitude,
  position: Position,
  calibration: Phase,
) -> Drive {
  require 0 <= element < 1 << 32

  hash = switch.hasher.hash(u32(element))
  raised = rule.raise(amplitude, switch.floor)
  ideal = steering.ideal_phase(aim.slopes, position, calibration)
  steering.drive_for(hash, raised, switch.phase_bits, ideal, aim.rounding)
}
