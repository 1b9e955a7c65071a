const key: [u8; 16] = [0, 1, 2, 3, 4, 5, 6, 7, 8, 9, 10, 11, 12, 13, 14, 15]

// These inputs make the message 00 01 02 … 13, whose hash SipHash's authors published.
test "the hash matches the reference vector for 20 bytes" {
  expect element_hash(key, 0x0706_0504_0302_0100, 0x0f0e_0d0c_0b0a_0908, 0x1312_1110)
    == 0xbed6_5cf2_1aa2_ee98
}

test "the hash matches OpenSSL's for the smallest and largest inputs" {
  expect element_hash(key, 0, 0, 0) == 0xfcc8_649c_0e32_bcd2
  expect element_hash(key, u64.max_value(), u64.max_value(), u32.max_value())
    == 0x4eee_e877_e22b_f727
}

test "the fast hash is the standard one" (
  any_key: [u8; 16],
  array_id: u64,
  beam: u64,
  element: u32,
) {
  expect BeamHasher(any_key, array_id, beam).hash(element)
    == element_hash(any_key, array_id, beam, element)
}
