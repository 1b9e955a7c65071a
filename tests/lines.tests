// Short lines whose steps and codes are known, through each of the four calls that give them.
import thinning { Amplitude, Drive, Phase, Setting, Thinner, full_amplitude }
import ./samples {
  Element, eighth, key, line_of, line_slopes, pattern, steered, unset_drive, unset_setting,
}

// What a taper gets at a floor, as array 7's beam 42 with 3 bits, when it's aimed by `line_slopes`.
data Line {
  taper: List<Amplitude>,
  floor: Amplitude,
  steps: List<Setting>,
  dithered: List<Drive>,
  nearest: List<Drive>,
}

const readme_line = Line {
  taper: [0, 4, 8, 8, 4, 8, 8, 8].map(eighths => Amplitude(eighths * eighth)),
  floor: 0,
  steps: [:off, :off, :on(6), :on(6), :on(1), :on(3), :on(4), :on(5)],
  dithered: [:off, :off, :on(6), :on(6), :on(5), :on(4), :on(4), :on(3)],
  nearest: [:off, :off, :on(7), :on(6), :on(5), :on(4), :on(4), :on(3)],
}

const thin_line = Line {
  taper: [1, 4, 8, 6, 1, 1, 1, 2].map(eighths => Amplitude(eighths * eighth)),
  floor: 0,
  steps: [:off, :off, :on(6), :on(6), :on(1), :off, :off, :on(5)],
  dithered: [:off, :off, :on(6), :on(6), :on(5), :off, :off, :on(3)],
  nearest: [:off, :off, :on(7), :on(6), :on(5), :off, :off, :on(3)],
}

const low_floor_line = Line {
  taper: thin_line.taper,
  floor: 3 << 28,
  steps: [:off, :off, :on(6), :on(6), :on(1), :on(3), :off, :on(5)],
  dithered: [:off, :off, :on(6), :on(6), :on(5), :on(4), :off, :on(3)],
  nearest: [:off, :off, :on(7), :on(6), :on(5), :on(4), :off, :on(3)],
}

const high_floor_line = Line {
  taper: thin_line.taper,
  floor: 5 * eighth,
  steps: [:on(7), :on(7), :on(6), :on(6), :on(1), :on(3), :on(4), :on(5)],
  dithered: [:on(0), :on(7), :on(6), :on(6), :on(5), :on(4), :on(4), :on(3)],
  nearest: [:on(0), :on(7), :on(7), :on(6), :on(5), :on(4), :on(4), :on(3)],
}

const lines: List<Line> = [
  readme_line,
  thin_line,
  low_floor_line,
  high_floor_line,
  Line { ..high_floor_line, floor: full_amplitude },
]

const thinner = Thinner(key, 7, 3)

test "a line's elements get their steps and codes one at a time, dithered by default" {
  line = each(lines)
  for i, Element { amplitude, position, .. } in line_of(line.taper) {
    expect thinner.setting(42, u32(i), amplitude, line.floor) == line.steps[i]
    expect thinner.steer_element(42, line_slopes, u32(i), amplitude, position, 0, floor: line.floor)
      == line.dithered[i]
    expect thinner.steer_element(
      42,
      line_slopes,
      u32(i),
      amplitude,
      position,
      0,
      :nearest,
      line.floor,
    ) == line.nearest[i]
  }
}

test "a line gets its steps and codes whole or in part" {
  line = each(lines)
  first: u32 = each(0, 5)
  elements = line_of(line.taper)
  expect pattern(thinner, 42, line.taper[first..], first, line.floor) == line.steps[first..]
  expect steered(thinner, 42, line_slopes, elements[first..], first, :dithered, line.floor)
    == line.dithered[first..]
  expect steered(thinner, 42, line_slopes, elements[first..], first, :nearest, line.floor)
    == line.nearest[first..]
}

test "an element has no floor unless it's given one" {
  line = each(readme_line, thin_line)
  for i, Element { amplitude, position, .. } in line_of(line.taper) {
    expect thinner.setting(42, u32(i), amplitude) == line.steps[i]
    expect thinner.steer_element(42, line_slopes, u32(i), amplitude, position, 0)
      == line.dithered[i]
    expect thinner.steer_element(42, line_slopes, u32(i), amplitude, position, 0, :nearest)
      == line.nearest[i]
  }
}

test "by default a switch starts at element 0, dithers and has no floor, whatever came before" {
  line = each(readme_line, thin_line)
  var settings = List.filled(8, unset_setting)
  thinner.fill_pattern(42, line.taper, edit settings, floor: full_amplitude)
  thinner.fill_pattern(42, line.taper, edit settings)
  expect settings == line.steps

  positions = line_of(line.taper).map(element => element.position)
  zeros = [Phase(0); 8]
  var drives = List.filled(8, unset_drive)
  thinner.steer(42, line_slopes, line.taper, positions, zeros, edit drives, floor: full_amplitude)
  thinner.steer(42, line_slopes, line.taper, positions, zeros, edit drives)
  expect drives == line.dithered
  thinner.steer(42, line_slopes, line.taper, positions, zeros, edit drives, rounding: :nearest)
  expect drives == line.nearest

  var part = List.filled(3, unset_drive)
  thinner.steer(42, line_slopes, line.taper[5..], positions[5..], zeros[5..], edit part, 5)
  expect part == line.dithered[5..]
}
