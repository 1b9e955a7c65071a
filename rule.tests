test "an element stays on just below its amplitude, and not at it" {
  expect setting_for(0x7fff_ffff_ffff_ffff, 0x8000_0000, 0) == :on(0)
  expect setting_for(0x8000_0000_0000_0000, 0x8000_0000, 0) == :off
}

test "the lowest hash doesn't keep amplitude zero" {
  expect setting_for(0, 0, 6) == :off
  expect setting_for(0, 1, 6) == :on(0)
}

test "the highest hash keeps full amplitude, and nothing less" {
  expect setting_for(u64.max_value(), full_amplitude, 6) == :on(63)
  expect setting_for(u64.max_value(), 0xffff_ffff, 6) == :off
}

test "the dither is the hash's lowest bits" {
  (phase_bits, step) = each((0, 0), (1, 1), (6, 0x2f), (31, 0x09ab_cdef), (32, 0x89ab_cdef))
  expect setting_for(0x0123_4567_89ab_cdef, full_amplitude, phase_bits) == :on(u32(step))
}
