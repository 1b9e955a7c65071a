// The settings that `setting` and `fill_pattern` give, and the calls that `fill_pattern` refuses.
import thinning { Amplitude, PatternError, PhaseBits, Setting, Thinner, full_amplitude }
import ./samples { eighth, half, key, pattern }

// Array 7's beam 42, at half amplitude with six bits. It was worked out from OpenSSL's SipHash.
const known_pattern: List<Setting> = [
  :off,
  :off,
  :off,
  :off,
  :on(17),
  :on(27),
  :on(4),
  :on(37),
  :on(27),
  :off,
  :off,
  :off,
]

test "each element gets the setting that another implementation gave it" {
  thinner = Thinner(key, 7, 6)
  for element, expected in known_pattern {
    expect thinner.setting(42, u32(element), half) == expected
  }
}

test "a phase shifter has from 0 to 32 bits" {
  expect PhaseBits.of(0) == 0 and PhaseBits.of(32) == 32
  expect PhaseBits.of(each(-1, 33)) is none
}

test "zero is off, and full is on with a step that fits" (
  thinner: Thinner,
  beam: u64,
  element: u32,
) {
  expect thinner.setting(beam, element, 0) == :off
  expect thinner.setting(beam, element, full_amplitude) is :on(step)
    and Int(step) < 1 << thinner.phase_bits
}

test "a pattern is the one that another implementation gave" {
  expect pattern(Thinner(key, 7, 6), 42, [half; 12]) == known_pattern
}

test "controllers that divide up an array agree with one that drives it all" (
  thinner: Thinner,
  beam: u64,
  left: List<Amplitude>,
  right: List<Amplitude>,
  any_floor: Amplitude,
) {
  for floor in [0, any_floor] {
    expect pattern(thinner, beam, left, 0, floor)
        + pattern(thinner, beam, right, u32(left.size), floor)
      == pattern(thinner, beam, left + right, 0, floor)
  }
}

// These sizes give up to three whole groups of lanes, with every possible remainder.
test "a pattern has each element's own setting" (
  thinner: Thinner,
  beam: u64,
  first: u32,
  taper: [Amplitude; 32],
  any_floor: Amplitude,
) {
  for floor in [0, any_floor] {
    for size in 0..min(32, (1 << 32) - Int(first) + 1) {
      expected =
        List.filled_by(size, i => thinner.setting(beam, u32(Int(first) + i), taper[i], floor))
      expect pattern(thinner, beam, taper[..size], first, floor) == expected
    }
  }
}

test "filling part of a buffer leaves the rest alone" {
  var settings = List.filled(13, Setting.off)
  Thinner(key, 7, 3).fill_pattern(42, [full_amplitude; 9], edit settings[2..11], 2)
  expect settings[..2] == [:off, :off] and settings[11..] == [:off, :off]
  expect settings[2..11] == [6, 6, 1, 3, 4, 5, 3, 2, 5].map(step => Setting.on(u32(step)))
}

test "coming back to a beam restores its pattern" {
  thinner = Thinner(key, 7, 6)
  var settings = [Setting.off; 12]
  for beam in [42, 43, 42] { thinner.fill_pattern(u64(beam), [half; 12], edit settings) }
  expect settings[..] == known_pattern
}

test "a number after the buffer is the first element's, and a floor goes by its name" {
  thinner = Thinner(key, 7, 3)
  var settings = List.filled(8, Setting.on(1))
  thinner.fill_pattern(42, [eighth; 8], edit settings, 1 << 30)
  expect settings == List.filled(8, Setting.off)
  thinner.fill_pattern(42, [eighth; 8], edit settings, floor: 1 << 30)
  expect settings == [:off, :off, :off, :off, :on(1), :on(3), :on(4), :on(5)]
}

test "an empty array has an empty pattern" {
  expect pattern(Thinner(key, 7, 6), 42, [], each(0, u32.max_value())).is_empty()
}

test "a buffer of the wrong size is refused, and left alone, with or without a floor" {
  floor: Amplitude = each(0, 5 * eighth)
  before = List.filled(each(0, 11, 13, 4096), Setting.on(1))
  var settings = copy before
  expect Thinner(key, 7, 6)
    .fill_pattern(42, [half; 12], edit settings, floor: floor) fails :sizes_differ
  expect settings == before
}

test "element numbers reach the largest u32, and don't wrap around" {
  thinner = Thinner(key, u64.max_value(), 32)
  beam = u64.max_value()
  expect pattern(thinner, beam, [full_amplitude; 16], 0xffff_fff0).last() == :on(0xe22b_f727)
  expect pattern(thinner, beam, [full_amplitude; 16], 0xffff_fff1) fails :too_many_elements
}

test "too many elements are refused, and the buffer left alone" {
  var settings = List.filled(3, Setting.on(1))
  expect Thinner(key, 7, 3)
    .fill_pattern(42, [half; 3], edit settings, 0xffff_fffe) fails :too_many_elements
  expect settings == List.filled(3, Setting.on(1))
}

test "a call with both faults is refused for its sizes" {
  var settings = [Setting.off; 3]
  expect Thinner(key, 7, 6)
    .fill_pattern(42, [half; 2], edit settings, u32.max_value()) fails :sizes_differ
}

test "each error says what was wrong" {
  expect "{PatternError.sizes_differ}" == "a pattern needs exactly one setting for each amplitude"
  expect "{PatternError.too_many_elements}" == "an element's number can't be above 4294967295"
}
