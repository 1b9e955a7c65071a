// The codes that `steer` and `steer_element` give, and the calls that `steer` refuses.
import siphash
import thinning {
  Amplitude, Code, Drive, Phase, PhaseBits, Position, Rounding, Slopes, SteeringError, Thinner,
  full_amplitude, phase_of, slopes_of,
}
import ./samples { Element, eighth, half, key, line_of, steered, unset_drive }

test "aiming a line elsewhere changes its codes, and keeps the same elements on" {
  (cosine, codes) = each(
    (0.1875, [Drive.on(5), :on(4), :on(4), :on(3), :on(2)]),
    (-0.5, [Drive.on(0), :on(2), :on(4), :on(6), :on(0)]),
  )
  slopes = slopes_of(cosine, 0.0, 0.0, 2.0) else panic("refused")
  drives = steered(Thinner(key, 7, 3), 42, slopes, line_of([half; 12]), 0, :dithered)
  expect drives == List.filled(4, Drive.off) + codes[..] + List.filled(3, Drive.off)
}

test "a tilted, calibrated grid with a floor gets its codes, and its zero stays off" {
  (rounding, expected) = each(
    (Rounding.dithered, [Drive.off, :on(15), :off, :on(6), :off, :on(15), :on(9), :off, :on(3)]),
    (Rounding.nearest, [Drive.off, :on(15), :off, :on(6), :off, :on(15), :on(10), :off, :on(3)]),
  )
  grid = List.filled_by(9, i => Element {
    amplitude: if i == 4 { 0 } else { eighth },
    position: Position { x: i32(15 * (i % 3 - 1)), y: i32(15 * (i / 3 - 1)), z: i32(i) },
    calibration: phase_of(F64(i) / 16.0) else panic("refused"),
  })

  slopes = slopes_of(0.5, -0.25, 0.75, 30.0) else panic("refused")
  expect steered(Thinner(key, 7, 4), 42, slopes, grid, 100, rounding, 6 * eighth) == expected[..]
}

test "the farthest positions and steepest slopes give an exact phase" {
  (phase_bits, code) = each((32, 0x4000_0013), (0, 0))
  slopes = Slopes { x: 0xffff_ffff, y: 0xffff_fffd, z: 0x4000_0000 }
  position = Position { x: -(1 << 31), y: (1 << 31) - 1, z: -3 }
  expect Thinner(key, 7, phase_bits)
      .steer_element(42, slopes, 3, full_amplitude, position, 0x10, each(Rounding.all))
    == :on(Code(code))
}

// README.md's words, in numbers wide enough that nothing wraps.
fn plain_drive(
  hash: u64,
  phase_bits: PhaseBits,
  slopes: Slopes,
  element: Element,
  rounding: Rounding,
  floor: Amplitude,
) -> Drive {
  turn = i128(1 << 32)
  threshold = if 0 < element.amplitude < floor { floor } else { element.amplitude }
  if i128(hash) / turn >= i128(threshold) { return :off }

  sum = i128(element.calibration)
    + i128(element.position.x) * i128(slopes.x)
    + i128(element.position.y) * i128(slopes.y)
    + i128(element.position.z) * i128(slopes.z)
  code_count = i128(1 << phase_bits)
  scaled = (sum % turn + turn) % turn * code_count
  (lower, remainder) = (scaled / turn, scaled % turn)

  goes_up = if rounding is :nearest { 2 * remainder >= turn } else { i128(hash) % turn < remainder }
  :on(Code(u32(if not goes_up { lower } else if lower == code_count - 1 { 0 } else { lower + 1 })))
}

// These sizes give up to three whole groups of lanes, with every possible remainder.
test "each element is steered as a plain version says" (
  any_key: [u8; 16],
  array_id: u64,
  phase_bits: PhaseBits,
  beam: u64,
  slopes: Slopes,
  elements: [Element; 32],
  first: u32,
  rounding: Rounding,
  any_floor: Amplitude,
) {
  thinner = Thinner(any_key, array_id, phase_bits)
  for floor in [0, any_floor] {
    expected = List.filled_by(min(32, (1 << 32) - Int(first)), i => {
      element = first + u32(i)
      message = array_id.le_bytes()[..] + beam.le_bytes()[..] + element.le_bytes()[..]
      hash = siphash.siphash(any_key, message)
      plain_drive(hash, phase_bits, slopes, elements[i], rounding, floor)
    })

    for size in 0..=expected.size {
      expect steered(thinner, beam, slopes, elements[..size], first, rounding, floor)
        == expected[..size]
    }
  }
}

const next_to_last_element: u32 = 0xffff_fffe

// Steers with lists of the given sizes, which needn't match.
fn steer_lists(
  amplitudes: Size,
  positions: Size,
  calibrations: Size,
  edit drives: [Drive],
  first_element: u32,
  floor: Amplitude = 0,
) {
  Thinner(key, 7, 3).steer(
    42,
    Slopes {},
    List.filled(amplitudes, full_amplitude),
    List.filled(positions, Position {}),
    List.filled(calibrations, Phase(0)),
    edit drives,
    first_element,
    floor: floor,
  )
}

test "a list of the wrong size is refused before too many elements, and the buffer left alone" {
  first: u32 = each(0, next_to_last_element)
  floor: Amplitude = each(0, 5 * eighth)
  var sizes = [Size(3); 4]
  sizes[each(0..4)] = each(0, 2, 4)
  var drives = List.filled(sizes[3], unset_drive)
  expect steer_lists(sizes[0], sizes[1], sizes[2], edit drives, first, floor) fails :sizes_differ
  expect drives == List.filled(sizes[3], unset_drive)
}

test "too many elements to steer are refused, and the buffer left alone" {
  var drives = List.filled(3, unset_drive)
  expect steer_lists(3, 3, 3, edit drives, next_to_last_element) fails :too_many_elements
  expect drives == List.filled(3, unset_drive)
}

test "the last two elements can be steered, and so can none" {
  size: Size = each(2, 0)
  var drives = List.filled(size, unset_drive)
  steer_lists(size, size, size, edit drives, next_to_last_element)
  expect drives == List.filled(size, Drive.on(0))
}

test "each steering error says what was wrong" {
  expect "{SteeringError.sizes_differ}"
    == "steering needs exactly one position, calibration and drive for each amplitude"
  expect "{SteeringError.too_many_elements}" == "an element's number can't be above 4294967295"
}
