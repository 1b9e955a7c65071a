// The exact points at which an element turns on and its code goes up, for array 7's beam 42.
import thinning {
  Amplitude, Code, Drive, Phase, PhaseBits, Position, Rounding, Setting, Slopes, Thinner,
  full_amplitude,
}
import ./samples { Element, eighth, half, key, line_of, line_slopes, pattern, steered }

// A search found the elements whose hashes have the lowest and the highest top half, and OpenSSL
// confirmed them.
const lowest_hash_element: u32 = 1_467_113_627   // Its hash is 0x0000_0000_afed_d4b0.
const highest_hash_element: u32 = 1_592_377_238  // Its hash is 0xffff_ffff_ac3c_756f.

// A switch of this many elements has whole groups of lanes, and a remainder after them.
const every_lane = 33

test "the threshold is the top half of the element's own hash" {
  // Element 4's hash is 0x0fef_851f_394d_a5d1.
  thinner = Thinner(key, 7, 32)
  expect thinner.setting(42, 4, 0x0fef_851f) == :off
  expect thinner.setting(42, 4, 0x0fef_8520) == :on(0x394d_a5d1)
}

test "a raised element stays on just below the floor, and not at it" {
  // The top half of element 6's hash is 0x333e_0307.
  thinner = Thinner(key, 7, 3)
  expect thinner.setting(42, 6, eighth, floor: 0x333e_0307) == :off
  expect thinner.setting(42, 6, eighth, floor: 0x333e_0308) == :on(4)
}

test "amplitude zero stays off at every floor, though the least amplitude above it is raised" {
  // The top half of this element's hash is 0, so any other amplitude keeps it.
  thinner = Thinner(key, 7, 3)
  floor: Amplitude = each(1, half, full_amplitude)
  expect thinner.setting(42, lowest_hash_element, 0, floor) == :off
  expect thinner.steer_element(
    42,
    Slopes {},
    lowest_hash_element,
    0,
    Position {},
    0,
    each(Rounding.all),
    floor,
  ) == :off
  expect thinner.setting(42, 6, 1, floor: half) == :on(4)
}

test "the threshold for staying on is exact in every lane, steered or not, at any floor" {
  (element, amplitude, floor, expected) = each(
    (lowest_hash_element, 0, 0, Setting.off),
    (lowest_hash_element, 0, 1 << 32, Setting.off),
    (lowest_hash_element, 1, 0, Setting.on(0xafed_d4b0)),
    (highest_hash_element, 0xffff_ffff, 0, Setting.off),
    (highest_hash_element, 1, 0xffff_ffff, Setting.off),
    (highest_hash_element, 1 << 32, 0, Setting.on(0xac3c_756f)),
    (highest_hash_element, 1 << 32, 1, Setting.on(0xac3c_756f)),
    (highest_hash_element, 1, 1 << 32, Setting.on(0xac3c_756f)),
  )
  taper = List.filled(every_lane, Amplitude(amplitude))

  for place in 0..every_lane {
    first = element - u32(place)
    expect pattern(Thinner(key, 7, 32), 42, taper, first, floor)[place] == expected

    for thinner in [Thinner(key, 7, 1), Thinner(key, 7, 3)] {
      settings = pattern(thinner, 42, taper, first, floor)
      drives = steered(thinner, 42, line_slopes, line_of(taper), first, :dithered, floor)
      expect (settings[place] is :on(_)) == (expected is :on(_))
      expect (drives[place] is :on(_)) == (expected is :on(_))
    }
  }
}

// Steers an element whose ideal phase is just its calibration.
fn drive_at(phase_bits: PhaseBits, element: u32, calibration: Phase, rounding: Rounding) -> Drive {
  Thinner(key, 7, phase_bits)
    .steer_element(42, Slopes {}, element, full_amplitude, Position {}, calibration, rounding)
}

test "dither goes up only when the hash's bottom half is below the remainder" {
  // The bottom half of element 6's hash is 0x434c_9a84.
  expect drive_at(2, 6, 0xd0d3_26a1, :dithered) == :on(3)
  expect drive_at(2, 6, 0xd0d3_26a2, :dithered) == :on(0)
}

test "nearest goes up from halfway, and from the top code to 0" {
  expect drive_at(3, 2, 0xefff_ffff, :nearest) == :on(7)
  expect drive_at(3, 2, 0xf000_0000, :nearest) == :on(0)
}

test "the threshold for going up is exact in every lane" {
  (calibration, code) = each((0xd61e_3ab7, 1), (0xd61e_3ab8, 0))
  element = Element {
    amplitude: full_amplitude,
    position: Position {},
    calibration: u32(calibration),
  }

  elements = List.filled(every_lane, element)

  for place in 0..every_lane {
    first = highest_hash_element - u32(place)
    drives = steered(Thinner(key, 7, 1), 42, Slopes {}, elements, first, :dithered)
    expect drives[place] == :on(Code(code))
  }
}
