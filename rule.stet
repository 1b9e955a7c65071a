// How one hash decides an element's setting. Its top half says whether the element stays on, and
// its bottom half gives the dither, so that the amplitude can't bias the dither.

// A fraction with 32 bits after the point. Full amplitude has to be above every 32-bit number to be
// always kept, so it's one more than a u32 can hold.
pub type Amplitude = Int where 0 <= it <= 1 << 32

pub const full_amplitude: Amplitude = 1 << 32

// A phase shifter's number of bits. More than 32 would reach into the top half of the hash.
pub type PhaseBits = Int where 0 <= it <= 32

// An element is off, or on with a dither step.
pub type Setting = off | on(u32)

// How many values each half of a hash can have. Only claims use it, so it can't share a slip with
// the code.
pub const half_hash_count = 1 << 32

// The amplitude that decides an element in a switch with this floor. Zero isn't raised, because
// callers rely on it to keep an element off, such as one that's broken or absent.
pub inline fn raise(amplitude: Amplitude, floor: Amplitude) -> Amplitude {
  claim if amplitude == 0 or amplitude >= floor { result == amplitude } else { result == floor }

  if amplitude == 0 { 0 } else { max(amplitude, floor) }
}

// `raised` is the amplitude that `raise` gives.
pub inline fn setting_for(hash: u64, raised: Amplitude, phase_bits: PhaseBits) -> Setting {
  claim (result is :on(_)) == (hash / half_hash_count < raised)
  claim if result is :on(step) { step == hash % (1 << phase_bits) }
  claim is_safe(result, raised, phase_bits)

  step = u32.wrap(hash) & u32((1 << phase_bits) - 1)
  if Int(hash >> 32) < raised { :on(step) } else { :off }
}

// What the hardware relies on, whatever the hash is.
pub spec fn is_safe(setting: Setting, amplitude: Amplitude, phase_bits: PhaseBits) -> Bool {
  match setting {
    :off => amplitude != full_amplitude
    :on(step) => amplitude != 0 and step < 1 << phase_bits
  }
}

// Counts the hashes that keep an element, among those below `end`.
spec fn keeping_hashes(end: Int, raised: Amplitude, phase_bits: PhaseBits) -> Int {
  require 0 <= end <= half_hash_count * half_hash_count
  decreases end

  if end == 0 { return 0 }
  keeping_hashes(end - 1, raised, phase_bits)
    + Int(setting_for(u64(end - 1), raised, phase_bits) is :on(_))
}

// Of all 2^64 hashes, the share that keep an element is exactly raised / 2^32.
pub proof fn keep_fraction_is_exact(raised: Amplitude, phase_bits: PhaseBits) {
  claim keeping_hashes(half_hash_count * half_hash_count, raised, phase_bits)
    == raised * half_hash_count

  keeping_hashes_come_first(half_hash_count * half_hash_count, raised, phase_bits)
}

proof fn keeping_hashes_come_first(end: Int, raised: Amplitude, phase_bits: PhaseBits) {
  require 0 <= end <= half_hash_count * half_hash_count
  decreases end
  claim keeping_hashes(end, raised, phase_bits) == min(end, raised * half_hash_count)

  if end > 0 { keeping_hashes_come_first(end - 1, raised, phase_bits) }
}
