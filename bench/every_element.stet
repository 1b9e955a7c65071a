// Fills a pattern for every element number that there is, and compares a sample of its settings
// with those that `Thinner.setting` gives.
import thinning { Amplitude, Setting, Thinner }

// This is odd, so that a call has a remainder after its last whole group of lanes.
const part_size = 65_537
const element_count = 1 << 32

fn main() {
  thinner = Thinner([9; 16], array_id: 7, phase_bits: 6)
  beam: u64 = 42

  // The taper rises from zero to full across each part.
  taper = List.filled_by(part_size, i => Amplitude(i << 16))
  var settings = List.filled(part_size, Setting.off)

  for first in 0..element_count by part_size {
    size = min(part_size, element_count - first)
    thinner.fill_pattern(beam, taper[..size], edit settings[..size], u32(first))

    // Counting back from the end by an odd step visits the remainder and every lane.
    for back in 0..size by 257 {
      i = size - 1 - back
      if settings[i] != thinner.setting(beam, u32(first + i), taper[i]) {
        panic("element {first + i} differs")
      }
    }
  }
}
