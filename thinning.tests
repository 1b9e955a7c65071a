import ./tests/samples {
  Element, eighth, half, key, line_of, line_slopes, pattern, steered, unset_drive,
}

// Array 7's beam 42, at half amplitude with six bits. It was worked out from OpenSSL's SipHash.
const known_pattern: List<Setting> = [
  :off,
  :off,
  :off,
  :off,
  :on(17),
  :on(27),
  :on(4),
  :on(37),
  :on(27),
  :off,
  :off,
  :off,
]

test "each element gets the setting that another implementation gave it" {
  thinner = Thinner(key, 7, 6)
  for element, expected in known_pattern {
    expect thinner.setting(42, u32(element), half) == expected
  }
}

test "zero is off, and full is on with a step that fits" (
  thinner: Thinner,
  beam: u64,
  element: u32,
) {
  expect thinner.setting(beam, element, 0) == :off
  expect thinner.setting(beam, element, full_amplitude) is :on(step)
    and Int(step) < 1 << thinner.phase_bits
}

fn two_to_the(power: Int) -> F64 { (1.0).ldexp(power) }

test "a 32-bit window's ends stay off at any floor, and its center is on" {
  (floor, steps) = each(
    (0, [Setting.off, :off, :on(6), :off, :off]),
    (full_amplitude, [Setting.off, :on(7), :on(6), :on(6), :off]),
  )
  window = [-two_to_the(-26), 0.34, 1.0 + two_to_the(-25), 0.34, -two_to_the(-26)]
  amplitudes = window.map(fraction => amplitude_of(fraction) else panic("refused"))
  expect pattern(Thinner(key, 7, 3), 42, amplitudes, floor: floor) == steps[..]
}

test "a pattern is the one that another implementation gave" {
  expect pattern(Thinner(key, 7, 6), 42, [half; 12]) == known_pattern
}

test "controllers that divide up an array agree with one that drives it all" (
  thinner: Thinner,
  beam: u64,
  left: List<Amplitude>,
  right: List<Amplitude>,
  any_floor: Amplitude,
) {
  for floor in [0, any_floor] {
    expect pattern(thinner, beam, left, 0, floor)
        + pattern(thinner, beam, right, u32(left.size), floor)
      == pattern(thinner, beam, left + right, 0, floor)
  }
}

// These sizes give up to three whole groups of lanes, with every possible remainder.
test "a pattern has each element's own setting" (
  thinner: Thinner,
  beam: u64,
  first: u32,
  taper: [Amplitude; 32],
  any_floor: Amplitude,
) {
  for floor in [0, any_floor] {
    for size in 0..min(32, (1 << 32) - Int(first) + 1) {
      expected =
        List.filled_by(size, i => thinner.setting(beam, u32(Int(first) + i), taper[i], floor))
      expect pattern(thinner, beam, taper[..size], first, floor) == expected
    }
  }
}

test "coming back to a beam restores its pattern" {
  thinner = Thinner(key, 7, 6)
  var settings = [Setting.off; 12]
  for beam in [42, 43, 42] { thinner.fill_pattern(u64(beam), [half; 12], edit settings) }
  expect settings[..] == known_pattern
}

test "an empty array has an empty pattern" {
  expect pattern(Thinner(key, 7, 6), 42, [], each(0, u32.max_value())).is_empty()
}

test "a buffer of the wrong size is refused, and left alone, with or without a floor" {
  floor: Amplitude = each(0, 5 * eighth)
  before = List.filled(each(0, 11, 13, 4096), Setting.on(1))
  var settings = copy before
  expect Thinner(key, 7, 6)
    .fill_pattern(42, [half; 12], edit settings, floor: floor) fails :sizes_differ
  expect settings == before
}

test "element numbers reach the largest u32, and don't wrap around" {
  thinner = Thinner(key, u64.max_value(), 32)
  beam = u64.max_value()
  expect pattern(thinner, beam, [full_amplitude; 16], 0xffff_fff0).last() == :on(0xe22b_f727)
  expect pattern(thinner, beam, [full_amplitude; 16], 0xffff_fff1) fails :too_many_elements
}

test "a call with both faults is refused for its sizes" {
  var settings = [Setting.off; 3]
  expect Thinner(key, 7, 6)
    .fill_pattern(42, [half; 2], edit settings, u32.max_value()) fails :sizes_differ
}

test "each error says what was wrong" {
  expect "{PatternError.sizes_differ}" == "a pattern needs exactly one setting for each amplitude"
  expect "{PatternError.too_many_elements}" == "an element's number can't be above 4294967295"
}

test "the farthest positions and steepest slopes give an exact phase" {
  (phase_bits, code) = each((32, 0x4000_0013), (0, 0))
  slopes = Slopes { x: 0xffff_ffff, y: 0xffff_fffd, z: 0x4000_0000 }
  position = Position { x: -(1 << 31), y: (1 << 31) - 1, z: -3 }
  expect Thinner(key, 7, phase_bits)
      .steer_element(42, slopes, 3, full_amplitude, position, 0x10, each(Rounding.all))
    == :on(Code(code))
}

// README.md's words, in numbers wide enough that nothing wraps.
fn plain_drive(
  hash: u64,
  phase_bits: PhaseBits,
  slopes: Slopes,
  element: Element,
  rounding: Rounding,
  floor: Amplitude,
) -> Drive {
  turn = i128(1 << 32)
  threshold = if 0 < element.amplitude < floor { floor } else { element.amplitude }
  if i128(hash) / turn >= i128(threshold) { return :off }

  sum = i128(element.calibration)
    + i128(element.position.x) * i128(slopes.x)
    + i128(element.position.y) * i128(slopes.y)
    + i128(element.position.z) * i128(slopes.z)
  code_count = i128(1 << phase_bits)
  scaled = (sum % turn + turn) % turn * code_count
  (lower, remainder) = (scaled / turn, scaled % turn)

  goes_up = if rounding is :nearest { 2 * remainder >= turn } else { i128(hash) % turn < remainder }
  :on(Code(u32(if not goes_up { lower } else if lower == code_count - 1 { 0 } else { lower + 1 })))
}

// These sizes give up to three whole groups of lanes, with every possible remainder.
test "each element is steered as a plain version says" (
  thinner: Thinner,
  beam: u64,
  slopes: Slopes,
  elements: [Element; 32],
  first: u32,
  rounding: Rounding,
  any_floor: Amplitude,
) {
  for floor in [0, any_floor] {
    expected = List.filled_by(min(32, (1 << 32) - Int(first)), i => {
      hash = hashing.element_hash(thinner.key, thinner.array_id, beam, u32(Int(first) + i))
      plain_drive(hash, thinner.phase_bits, slopes, elements[i], rounding, floor)
    })

    for size in 0..=expected.size {
      expect steered(thinner, beam, slopes, elements[..size], first, rounding, floor)
        == expected[..size]
    }
  }
}

const next_to_last_element: u32 = 0xffff_fffe

// Steers with lists of the given sizes, which needn't match.
fn steer_lists(
  amplitudes: Size,
  positions: Size,
  calibrations: Size,
  edit drives: [Drive],
  first_element: u32,
  floor: Amplitude = 0,
) {
  Thinner(key, 7, 3).steer(
    42,
    Slopes {},
    List.filled(amplitudes, full_amplitude),
    List.filled(positions, Position {}),
    List.filled(calibrations, Phase(0)),
    edit drives,
    first_element,
    floor: floor,
  )
}

test "a list of the wrong size is refused before too many elements, and the buffer left alone" {
  first: u32 = each(0, next_to_last_element)
  floor: Amplitude = each(0, 5 * eighth)
  var sizes = [Size(3); 4]
  sizes[each(0..4)] = each(0, 2, 4)
  var drives = List.filled(sizes[3], unset_drive)
  expect steer_lists(sizes[0], sizes[1], sizes[2], edit drives, first, floor) fails :sizes_differ
  expect drives == List.filled(sizes[3], unset_drive)
}

test "too many elements to steer are refused, and the buffer left alone" {
  var drives = List.filled(3, unset_drive)
  expect steer_lists(3, 3, 3, edit drives, next_to_last_element) fails :too_many_elements
  expect drives == List.filled(3, unset_drive)
}

test "the last two elements can be steered, and so can none" {
  size: Size = each(2, 0)
  var drives = List.filled(size, unset_drive)
  steer_lists(size, size, size, edit drives, next_to_last_element)
  expect drives == List.filled(size, Drive.on(0))
}

test "each steering error says what was wrong" {
  expect "{SteeringError.sizes_differ}"
    == "steering needs exactly one position, calibration and drive for each amplitude"
  expect "{SteeringError.too_many_elements}" == "an element's number can't be above 4294967295"
}

test "a number after the buffer is the first element's, and a floor goes by its name" {
  thinner = Thinner(key, 7, 3)
  var settings = List.filled(8, Setting.on(1))
  thinner.fill_pattern(42, [eighth; 8], edit settings, 1 << 30)
  expect settings == List.filled(8, Setting.off)
  thinner.fill_pattern(42, [eighth; 8], edit settings, floor: 1 << 30)
  expect settings == [:off, :off, :off, :off, :on(1), :on(3), :on(4), :on(5)]
}
