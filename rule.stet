// How one hash decides an element's setting. Its top half says whether the element stays on, and
// its bottom half gives the dither, so that the amplitude can't bias the dither.

// A fraction with 32 bits after the point. Full amplitude has to be above every 32-bit number to be
// always kept, so it's one more than a u32 can hold.
pub type Amplitude = Int where 0 <= it <= 1 << 32

pub const full_amplitude: Amplitude = 1 << 32

// A phase shifter's number of bits. More than 32 would reach into the top half of the hash.
pub type PhaseBits = Int where 0 <= it <= 32

// An element is off, or on with a dither step.
pub type Setting = off | on(u32)

// The amplitude that decides an element in a switch with this floor. Zero isn't raised, because
// callers rely on it to keep an element off, such as one that's broken or absent.
pub inline fn raise(amplitude: Amplitude, floor: Amplitude) -> Amplitude {
  claim if amplitude == 0 or amplitude >= floor { result == amplitude } else { result == floor }

  if amplitude == 0 { 0 } else { max(amplitude, floor) }
}

pub inline fn decide(hash: u64, amplitude: Amplitude, phase_bits: PhaseBits) -> Setting {
  claim (result is :on(_)) == (hash / 0x1_0000_0000 < amplitude)
  claim if result is :on(step) { step == hash % (1 << phase_bits) }
  claim is_safe(result, amplitude, phase_bits)

  step = u32.wrap(hash) & u32((1 << phase_bits) - 1)
  if Int(hash >> 32) < amplitude { :on(step) } else { :off }
}

// What the hardware relies on, whatever the hash is.
pub spec fn is_safe(setting: Setting, amplitude: Amplitude, phase_bits: PhaseBits) -> Bool {
  match setting {
    :off => amplitude != full_amplitude
    :on(step) => amplitude != 0 and step < 1 << phase_bits
  }
}

// Counts the hashes that keep an element, among those below `end`.
spec fn keeping_hashes(end: Int, amplitude: Amplitude, phase_bits: PhaseBits) -> Int {
  require 0 <= end <= 0x1_0000_0000 * 0x1_0000_0000
  decreases end

  if end == 0 { return 0 }
  keeping_hashes(end - 1, amplitude, phase_bits)
    + Int(decide(u64(end - 1), amplitude, phase_bits) is :on(_))
}

// Of all 2^64 hashes, the share that keep an element is exactly amplitude / 2^32.
pub proof fn keep_fraction_is_exact(amplitude: Amplitude, phase_bits: PhaseBits) {
  claim keeping_hashes(0x1_0000_0000 * 0x1_0000_0000, amplitude, phase_bits)
    == amplitude * 0x1_0000_0000

  keeping_hashes_come_first(0x1_0000_0000 * 0x1_0000_0000, amplitude, phase_bits)
}

proof fn keeping_hashes_come_first(end: Int, amplitude: Amplitude, phase_bits: PhaseBits) {
  require 0 <= end <= 0x1_0000_0000 * 0x1_0000_0000
  decreases end
  claim keeping_hashes(end, amplitude, phase_bits) == min(end, amplitude * 0x1_0000_0000)

  if end > 0 { keeping_hashes_come_first(end - 1, amplitude, phase_bits) }
}
