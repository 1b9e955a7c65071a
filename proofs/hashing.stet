// Why BeamHasher computes std's specification of SipHash.
//
// std keeps that specification's inner steps private, so no lemma can compare the two a round at a
// time, and all ten rounds at once are too much for a search. So the proof goes by way of a model
// whose steps can be named. The prover sees that the model is std's specification by expanding both
// to the same expression, and the other lemmas tie each step of the code to the model's.
//
// That only works while the model has the same operations as std's, with `|` and shifts in place of
// `rotate_left` and `little_endian`. To change the code, mend its lemmas and leave the model alone.

part of hashing

spec fn model_hash(key: [u8], message: [u8]) -> u64 {
  require key.size == 16, message.size == 20

  var state = model_start(model_word(key[..8]), model_word(key[8..]))
  state = model_absorb(state, model_word(message[..8]))
  state = model_absorb(state, model_word(message[8..16]))
  state = model_absorb(state, model_word(message[16..]) | (20 << 56))
  model_finish(state)
}

spec fn model_word(bytes: [u8]) -> u64 {
  require bytes.size <= 8

  last = bytes.last() else return 0
  model_word(bytes[..bytes.size - 1]) | (u64(last) << (8 * (bytes.size - 1)))
}

spec fn model_start(k0: u64, k1: u64) -> State {
  State {
    v0: k0 ^ 0x736f_6d65_7073_6575,
    v1: k1 ^ 0x646f_7261_6e64_6f6d,
    v2: k0 ^ 0x6c79_6765_6e65_7261,
    v3: k1 ^ 0x7465_6462_7974_6573,
  }
}

spec fn model_absorb(state: State, word: u64) -> State {
  mixed = model_rounds(State { ..state, v3: state.v3 ^ word }, 2)
  State { ..mixed, v0: mixed.v0 ^ word }
}

spec fn model_finish(state: State) -> u64 {
  mixed = model_rounds(State { ..state, v2: state.v2 ^ 0xff }, 4)
  mixed.v0 ^ mixed.v1 ^ mixed.v2 ^ mixed.v3
}

spec fn model_rounds(state: State, count: Int) -> State {
  if count <= 0 { state } else { model_rounds(model_round(state), count - 1) }
}

spec fn model_round(state: State) -> State {
  v0 = state.v0 +% state.v1
  v1 = rotated(state.v1, 13) ^ v0
  v2 = state.v2 +% state.v3
  v3 = rotated(state.v3, 16) ^ v2
  next_v0 = rotated(v0, 32) +% v3
  next_v2 = v2 +% v1
  State {
    v0: next_v0,
    v1: rotated(v1, 17) ^ next_v2,
    v2: rotated(next_v2, 32),
    v3: rotated(v3, 21) ^ next_v0,
  }
}

spec fn rotated(word: u64, places: Int) -> u64 {
  require 0 < places < 64

  (word <<% places) | (word >> (64 - places))
}

proof fn model_is_standard(key: [u8; 16], array_id: u64, beam: u64, element: u32) {
  claim model_hash(key[..], message_of(array_id, beam, element))
    == published_hash(key, array_id, beam, element)
}

proof fn beam_hasher_matches_model(key: [u8; 16], array_id: u64, beam: u64, element: u32) {
  spec message = message_of(array_id, beam, element)

  claim BeamHasher(key, array_id, beam).hash(element) == model_hash(key[..], message)

  key_matches_model(key)
  words_of_message(array_id, beam, element)
  start = State.for_key(key)
  last_word = (u64(20) << 56) | u64(element)

  absorb_matches_model(start, array_id)                                 // The first word.
  absorb_matches_model(start.absorb(array_id), beam)                    // The second.
  absorb_matches_model(start.absorb(array_id).absorb(beam), last_word)  // The last.
  finish_matches_model(start.absorb(array_id).absorb(beam).absorb(last_word))
}

proof fn key_matches_model(key: [u8; 16]) {
  claim State.for_key(key) == model_start(model_word(key[..8]), model_word(key[8..]))
}

proof fn words_of_message(array_id: u64, beam: u64, element: u32) {
  spec message = message_of(array_id, beam, element)

  claim model_word(message[..8]) == array_id
  claim model_word(message[8..16]) == beam
  claim model_word(message[16..]) == element
}

proof fn absorb_matches_model(state: State, word: u64) {
  claim state.absorb(word) == model_absorb(state, word)

  two_rounds_match_model(State { ..state, v3: state.v3 ^ word })
}

proof fn finish_matches_model(state: State) {
  claim state.finish() == model_finish(state)

  marked = State { ..state, v2: state.v2 ^ 0xff }
  two_rounds_match_model(marked)
  two_rounds_match_model(marked.round().round())
  prove model_rounds(marked, 4) == model_rounds(model_rounds(marked, 2), 2)
}

proof fn two_rounds_match_model(state: State) {
  claim state.round().round() == model_rounds(state, 2)

  round_matches_model(state)
}

proof fn round_matches_model(state: State) {
  claim state.round() == model_round(state)

  // Once the lemma is cited, the prover applies it to the round's other rotations too.
  rotation_matches_model(state.v1, 13)
}

proof fn rotation_matches_model(word: u64, places: Int) {
  require 0 < places < 64
  claim word.rotate_left(places) == rotated(word, places)
}
