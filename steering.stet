// How an element's ideal phase and its hash decide its shifter code. The hash's top half only says
// whether the element stays on, so dithering by its bottom half keeps the amplitude out of the aim.

import ./rule { Amplitude, PhaseBits, half_hash_count }

// A phase in units of 2^-32 of a turn. It's a whole number, so that every controller adds phases up
// alike.
pub type Phase = u32

// A beam's phase per unit of distance along each axis.
pub data Slopes { x: Phase = 0, y: Phase = 0, z: Phase = 0 }

pub data Position { x: i32 = 0, y: i32 = 0, z: i32 = 0 }

pub type Rounding = dithered | nearest

// This is distinct so that a dither step, which is a plain u32, can't stand in for it.
pub type Code = distinct u32

// An element is off, or on with a shifter code.
pub type Drive = off | on(Code)

// A whole turn, as a phase. Only claims use this and `gap`.
const turn = 1 << 32

// The gap between two codes, in a phase that's been multiplied by 2^phase_bits.
const gap = 1 << 32

pub inline fn ideal_phase(slopes: Slopes, position: Position, calibration: Phase) -> Phase {
  claim result
    == (
      calibration + position.x * slopes.x + position.y * slopes.y + position.z * slopes.z
    ).floor_mod(turn)

  // Wrapping drops whole turns.
  calibration
    +% u32.wrap(Int(position.x) * Int(slopes.x))
    +% u32.wrap(Int(position.y) * Int(slopes.y))
    +% u32.wrap(Int(position.z) * Int(slopes.z))
}

// `raised` is the amplitude that `rule.raise` gives.
pub inline fn drive_for(
  hash: u64,
  raised: Amplitude,
  phase_bits: PhaseBits,
  ideal: Phase,
  rounding: Rounding,
) -> Drive {
  claim (result is :on(_)) == (rule.setting_for(hash, raised, phase_bits) is :on(_))
  claim if result is :on(code) {
    Int(code) == published_code(hash, phase_bits, ideal, rounding)
  }

  code = round_phase(hash, phase_bits, ideal, rounding)
  if rule.setting_for(hash, raised, phase_bits) is :on(_) { :on(code) } else { :off }
}

inline fn round_phase(hash: u64, phase_bits: PhaseBits, ideal: Phase, rounding: Rounding) -> Code {
  scaled = u64(ideal) << phase_bits
  remainder = u32.wrap(scaled)
  goes_up = match rounding {
    :dithered => u32.wrap(hash) < remainder
    :nearest => remainder >= 1 << 31
  }

  // The mask takes the top code up to 0.
  Code(u32.wrap((scaled >> 32) + u64(goes_up)) & u32((1 << phase_bits) - 1))
}

// The code that README.md publishes for other implementations.
spec fn published_code(hash: u64, phase_bits: PhaseBits, ideal: Phase, rounding: Rounding) -> Int {
  remainder = (ideal << phase_bits) % gap
  goes_up = match rounding {
    :dithered => hash % half_hash_count < remainder
    :nearest => remainder >= gap / 2
  }

  ((ideal << phase_bits) / gap + Int(goes_up)) % (1 << phase_bits)
}

// How far a code is from a phase, the shorter way round, in 2^-32ths of the gap between two codes.
spec fn distance(code: Code, phase: Phase, phase_bits: PhaseBits) -> Int {
  one_way = (Int(code) * gap - (phase << phase_bits)).abs()
  min(one_way, (turn << phase_bits) - one_way)
}

// What the hardware and the beam rely on, whatever the hash is: a code fits the shifter, and is
// less than one gap from the ideal phase, or at most half a gap when it's the nearest.
pub proof fn codes_stay_on_aim(
  hash: u64,
  raised: Amplitude,
  phase_bits: PhaseBits,
  ideal: Phase,
  rounding: Rounding,
) {
  claim if drive_for(hash, raised, phase_bits, ideal, rounding) is :on(code) {
    Int(code) < 1 << phase_bits
  }

  claim if drive_for(hash, raised, phase_bits, ideal, rounding) is :on(code) {
    distance(code, ideal, phase_bits) < gap
  }

  claim if drive_for(hash, raised, phase_bits, ideal, :nearest) is :on(code) {
    distance(code, ideal, phase_bits) <= gap / 2
  }
}

// Counts the hashes below `end` that dither gives a drive.
spec fn hashes_giving(
  drive: Drive,
  end: Int,
  raised: Amplitude,
  phase_bits: PhaseBits,
  ideal: Phase,
) -> Int {
  require 0 <= end <= half_hash_count * half_hash_count
  decreases end

  if end == 0 { return 0 }
  hashes_giving(drive, end - 1, raised, phase_bits, ideal)
    + Int(drive_for(u64(end - 1), raised, phase_bits, ideal, :dithered) == drive)
}

// Of all 2^64 hashes, raised * 2^32 keep an element. Exactly remainder / 2^32 of those give the
// upper code, and the rest give the lower. With 0 bits, the two are the same code.
pub proof fn dither_is_unbiased(
  raised: Amplitude,
  phase_bits: PhaseBits,
  ideal: Phase,
  lower: Code,
  upper: Code,
) {
  spec remainder = (ideal << phase_bits) % gap

  require phase_bits > 0
  require Int(lower) == (ideal << phase_bits) / gap,
    Int(upper) == (Int(lower) + 1) % (1 << phase_bits)

  claim hashes_giving(:on(upper), half_hash_count * half_hash_count, raised, phase_bits, ideal)
    == raised * remainder
  claim hashes_giving(:on(lower), half_hash_count * half_hash_count, raised, phase_bits, ideal)
    == raised * (half_hash_count - remainder)

  count_by_halves(half_hash_count, 0, raised, phase_bits, ideal, lower, upper)
}

// The same counts, among the hashes below the one with these top and bottom halves.
proof fn count_by_halves(
  top: Int,
  bottom: Int,
  raised: Amplitude,
  phase_bits: PhaseBits,
  ideal: Phase,
  lower: Code,
  upper: Code,
) {
  spec remainder = (ideal << phase_bits) % gap
  spec end = top * half_hash_count + bottom
  spec going_up = if top < raised {
    top * remainder + min(bottom, remainder)
  } else {
    raised * remainder
  }

  require 0 <= top, 0 <= bottom <= half_hash_count, end <= half_hash_count * half_hash_count
  require phase_bits > 0
  require Int(lower) == (ideal << phase_bits) / gap,
    Int(upper) == (Int(lower) + 1) % (1 << phase_bits)
  decreases end + top

  claim hashes_giving(:on(upper), end, raised, phase_bits, ideal) == going_up
  claim hashes_giving(:on(lower), end, raised, phase_bits, ideal)
    == min(end, raised * half_hash_count) - going_up

  if bottom > 0 {
    count_by_halves(top, bottom - 1, raised, phase_bits, ideal, lower, upper)
  } else if top > 0 {
    count_by_halves(top - 1, half_hash_count, raised, phase_bits, ideal, lower, upper)
  }
}
