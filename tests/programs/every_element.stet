// Fills a pattern and steers a beam for every element number in one half of the range, and compares
// a sample of the answers with those that the calls for one element give.
import thinning { Amplitude, Drive, Position, Setting, Slopes, Thinner }

// This is odd, so that a call has a remainder after its last whole group of lanes.
const part_size = 65_537
const element_count = 1 << 32

// The halves meet where a part ends, so that one call crosses element 2^31.
const middle = (element_count / 2).round_up(part_size)

fn main() {
  (start, end) = match Env.args() {
    ["lower"] => (0, middle)
    ["upper"] => (middle, element_count)
    else => panic("say which half to check: lower or upper")
  }

  thinner = Thinner([9; 16], array_id: 7, phase_bits: 6)
  beam: u64 = 42
  slopes = Slopes { x: 0xfffc_115e, y: 0x0005_3e2d, z: 0x0001_7a31 }

  // The taper rises from zero to full across each part.
  taper = List.filled_by(part_size, i => Amplitude(i << 16))
  positions = List.filled_by(part_size, i => Position { x: i32(i), y: i32(-i), z: i32(i % 7) })
  calibrations = List.filled_by(part_size, i => u32.wrap(i * 0x9e37_79b9))
  var settings = List.filled(part_size, Setting.off)
  var drives = List.filled(part_size, Drive.off)

  for first in start..end by part_size {
    size = min(part_size, end - first)
    thinner.fill_pattern(beam, taper[..size], edit settings[..size], u32(first))
    thinner.steer(
      beam,
      slopes,
      taper[..size],
      positions[..size],
      calibrations[..size],
      edit drives[..size],
      u32(first),
    )

    // Counting back from the end by an odd step visits the remainder and every lane.
    for back in 0..size by 257 {
      i = size - 1 - back
      element = u32(first + i)
      setting = thinner.setting(beam, element, taper[i])
      drive = thinner.steer_element(beam, slopes, element, taper[i], positions[i], calibrations[i])
      if settings[i] != setting { panic("element {element}'s setting differs") }
      if drives[i] != drive { panic("element {element}'s drive differs") }
    }
  }
}
