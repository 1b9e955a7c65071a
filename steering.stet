// How an element's ideal phase and its hash decide its shifter code. The hash's top half only says
// whether the element stays on, so dithering by its bottom half keeps the amplitude out of the aim.

import ./phases { Phase, Slopes }
import ./rule { Amplitude, PhaseBits }

pub data Position { x: i32 = 0, y: i32 = 0, z: i32 = 0 }

pub type Rounding = dithered | nearest

// This is distinct so that a dither step, which is a plain u32, can't stand in for it.
pub type Code = distinct u32

// An element is off, or on with a shifter code.
pub type Drive = off | on(Code)

const turn = 1 << 32

pub inline fn ideal_phase(slopes: Slopes, position: Position, calibration: Phase) -> Phase {
  claim result
    == (
      calibration + position.x * slopes.x + position.y * slopes.y + position.z * slopes.z
    ).floor_mod(turn)

  // Wrapping drops whole turns.
  calibration
    +% u32.wrap(Int(position.x) * Int(slopes.x))
    +% u32.wrap(Int(position.y) * Int(slopes.y))
    +% u32.wrap(Int(position.z) * Int(slopes.z))
}

pub inline fn decide(
  hash: u64,
  amplitude: Amplitude,
  phase_bits: PhaseBits,
  ideal: Phase,
  rounding: Rounding,
) -> Drive {
  claim (result is :on(_)) == (rule.decide(hash, amplitude, phase_bits) is :on(_))
  claim if result is :on(code) {
    Int(code) == published_code(hash, phase_bits, ideal, rounding)
  }

  code = round_phase(hash, phase_bits, ideal, rounding)
  if rule.decide(hash, amplitude, phase_bits) is :on(_) { :on(code) } else { :off }
}

inline fn round_phase(hash: u64, phase_bits: PhaseBits, ideal: Phase, rounding: Rounding) -> Code {
  scaled = u64(ideal) << phase_bits
  remainder = u32.wrap(scaled)
  goes_up = match rounding {
    :dithered => u32.wrap(hash) < remainder
    :nearest => remainder >= 1 << 31
  }

  // The mask takes the top code up to 0.
  Code(u32.wrap((scaled >> 32) + u64(goes_up)) & u32((1 << phase_bits) - 1))
}

// The code that README.md publishes for other implementations.
spec fn published_code(hash: u64, phase_bits: PhaseBits, ideal: Phase, rounding: Rounding) -> Int {
  remainder = (ideal << phase_bits) % turn
  goes_up = match rounding {
    :dithered => hash % turn < remainder
    :nearest => remainder >= turn / 2
  }

  ((ideal << phase_bits) / turn + Int(goes_up)) % (1 << phase_bits)
}
