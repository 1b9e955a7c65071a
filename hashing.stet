// The keyed hash of array, beam and element. Controllers in the field have to agree on it, so any
// change to its value is a change to every pattern.

import siphash

const message_size = 20

pub fn element_hash(key: [u8; 16], array_id: u64, beam: u64, element: u32) -> u64 {
  claim result == siphash.siphash_spec(
    key[..],
    array_id.le_bytes()[..] + beam.le_bytes()[..] + element.le_bytes()[..],
    2,
    4,
  )

  var message = [u8(0); message_size]
  message[..8].copy_from(array_id.le_bytes())
  message[8..16].copy_from(beam.le_bytes())
  message[16..].copy_from(element.le_bytes())
  siphash.siphash(key, message)
}
