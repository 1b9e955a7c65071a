// The values and helpers that the tests of several subjects share.
import thinning { Amplitude, Drive, Phase, Position, Rounding, Setting, Slopes, Thinner }

pub const key: [u8; 16] = [0, 1, 2, 3, 4, 5, 6, 7, 8, 9, 10, 11, 12, 13, 14, 15]

pub const half: Amplitude = 1 << 31
pub const eighth: Amplitude = 1 << 29

// No test expects this step or this code, so they show up if an element is skipped.
pub const unset_setting = Setting.on(0xdead_beef)
pub const unset_drive = Drive.on(0xdead_beef)

// Returns what `fill_pattern` puts in a new buffer.
pub fn pattern(
  thinner: Thinner,
  beam: u64,
  amplitudes: [Amplitude],
  first_element: u32 = 0,
  floor: Amplitude = 0,
) -> List<Setting> {
  var settings = List.filled(amplitudes.size, unset_setting)
  thinner.fill_pattern(beam, amplitudes, edit settings, first_element, floor)
  settings
}

pub data Element { amplitude: Amplitude, position: Position, calibration: Phase }

// Puts a taper's elements at x = 0, 1, 2 and so on, with no calibration.
pub fn line_of(taper: [Amplitude]) -> List<Element> {
  List.filled_by(taper.size, x => Element {
    amplitude: taper[x],
    position: Position { x: i32(x) },
    calibration: 0,
  })
}

// These aim a line at a cosine of 0.1875, with a wavelength of 2.
pub const line_slopes = Slopes { x: 0xe800_0000 }

// Returns what `steer` puts in a new buffer.
pub fn steered(
  thinner: Thinner,
  beam: u64,
  slopes: Slopes,
  elements: [Element],
  first_element: u32,
  rounding: Rounding,
  floor: Amplitude = 0,
) -> List<Drive> {
  amplitudes = elements.map(element => element.amplitude)
  positions = elements.map(element => element.position)
  calibrations = elements.map(element => element.calibration)
  var drives = List.filled(elements.size, unset_drive)
  thinner.steer(
    beam,
    slopes,
    amplitudes,
    positions,
    calibrations,
    edit drives,
    first_element,
    rounding,
    floor,
  )
  drives
}
