// The keyed hash of array, beam and element. Controllers in the field have to agree on it, so any
// change to its value is a change to every pattern.

part proofs/hashing

import siphash

const message_size = 20

// The hash that README.md publishes for other implementations.
pub spec fn published_hash(key: [u8; 16], array_id: u64, beam: u64, element: u32) -> u64 {
  siphash.siphash_spec(key[..], message_of(array_id, beam, element), 2, 4)
}

spec fn message_of(array_id: u64, beam: u64, element: u32) -> [u8] {
  array_id.le_bytes()[..] + beam.le_bytes()[..] + element.le_bytes()[..]
}

pub fn element_hash(key: [u8; 16], array_id: u64, beam: u64, element: u32) -> u64 {
  claim result == published_hash(key, array_id, beam, element)

  var message = [u8(0); message_size]
  message[..8].copy_from(array_id.le_bytes())
  message[8..16].copy_from(beam.le_bytes())
  message[16..].copy_from(element.le_bytes())
  siphash.siphash(key, message)
}

// The fast way to hash many elements of one beam. The array and the beam fill the message's first
// two words, so SipHash's state after those is worked out once. What's left for each element has no
// loop or branch, which lets a caller run elements side by side in a vector.
pub type BeamHasher { state: State }

pub inline fn BeamHasher.new(key: [u8; 16], array_id: u64, beam: u64) -> BeamHasher {
  BeamHasher { state: State.for_key(key).absorb(array_id).absorb(beam) }
}

pub inline fn BeamHasher.hash(self, element: u32) -> u64 {
  // SipHash's last word has the message's size in its top byte.
  @state.absorb((u64(message_size) << 56) | u64(element)).finish()
}

pub proof fn beam_hasher_is_published(key: [u8; 16], array_id: u64, beam: u64, element: u32) {
  claim BeamHasher(key, array_id, beam).hash(element)
    == published_hash(key, array_id, beam, element)

  beam_hasher_matches_model(key, array_id, beam, element)
  model_is_standard(key, array_id, beam, element)
}

// SipHash-2-4, with the names that Aumasson and Bernstein's paper uses.
type State { v0: u64, v1: u64, v2: u64, v3: u64 }

inline fn State.for_key(key: [u8; 16]) -> State {
  k0 = key.load_le64(0)
  k1 = key.load_le64(8)
  State {
    v0: k0 ^ 0x736f_6d65_7073_6575,
    v1: k1 ^ 0x646f_7261_6e64_6f6d,
    v2: k0 ^ 0x6c79_6765_6e65_7261,
    v3: k1 ^ 0x7465_6462_7974_6573,
  }
}

inline fn State.absorb(self, word: u64) -> State {
  mixed = State { ..self, v3: @v3 ^ word }.round().round()
  State { ..mixed, v0: mixed.v0 ^ word }
}

inline fn State.finish(self) -> u64 {
  mixed = State { ..self, v2: @v2 ^ 0xff }.round().round().round().round()
  mixed.v0 ^ mixed.v1 ^ mixed.v2 ^ mixed.v3
}

inline fn State.round(self) -> State {
  var v0 = @v0, v1 = @v1, v2 = @v2, v3 = @v3
  v0 = v0 +% v1
  v1 = v1.rotate_left(13) ^ v0
  v0 = v0.rotate_left(32)
  v2 = v2 +% v3
  v3 = v3.rotate_left(16) ^ v2
  v0 = v0 +% v3
  v3 = v3.rotate_left(21) ^ v0
  v2 = v2 +% v1
  v1 = v1.rotate_left(17) ^ v2
  v2 = v2.rotate_left(32)
  State { v0, v1, v2, v3 }
}
