const key: [u8; 16] = [0, 1, 2, 3, 4, 5, 6, 7, 8, 9, 10, 11, 12, 13, 14, 15]
const half: Amplitude = 1 << 31

// Array 7's beam 42, at half amplitude with six bits. It was worked out from OpenSSL's SipHash.
const known_pattern: List<Setting> = [
  :off,
  :off,
  :off,
  :off,
  :on(17),
  :on(27),
  :on(4),
  :on(37),
  :on(27),
  :off,
  :off,
  :off,
]

test "each element gets the setting that another implementation gave it" {
  thinner = Thinner(key, 7, 6)
  for element, expected in known_pattern {
    expect thinner.setting(42, u32(element), half) == expected
  }
}

test "the threshold is the top half of the element's own hash" {
  // Element 4's hash is 0x0fef_851f_394d_a5d1.
  thinner = Thinner(key, 7, 32)
  expect thinner.setting(42, 4, 0x0fef_851f) == :off
  expect thinner.setting(42, 4, 0x0fef_8520) == :on(0x394d_a5d1)
}

test "zero is off, and full is on with a step that fits" (
  thinner: Thinner,
  beam: u64,
  element: u32,
) {
  expect thinner.setting(beam, element, 0) == :off
  expect thinner.setting(beam, element, full_amplitude) is :on(step)
    and Int(step) < 1 << thinner.phase_bits
}
