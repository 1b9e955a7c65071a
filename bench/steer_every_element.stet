// Steers every element number that there is, and compares a sample of the drives with those that
// `Thinner.steer_element` gives.
import thinning { Amplitude, Drive, Position, Slopes, Thinner }

// This is odd, so that a call has a remainder after its last whole group of lanes.
const part_size = 65_537
const element_count = 1 << 32

fn main() {
  thinner = Thinner([9; 16], array_id: 7, phase_bits: 6)
  beam: u64 = 42
  slopes = Slopes { x: 0xfffc_115e, y: 0x0005_3e2d, z: 0x0001_7a31 }

  // The taper rises from zero to full across each part.
  taper = List.filled_by(part_size, i => Amplitude(i << 16))
  positions = List.filled_by(part_size, i => Position { x: i32(i), y: i32(-i), z: i32(i % 7) })
  calibrations = List.filled_by(part_size, i => u32.wrap(i * 0x9e37_79b9))
  var drives = List.filled(part_size, Drive.off)

  for first in 0..element_count by part_size {
    size = min(part_size, element_count - first)
    thinner.steer(
      beam,
      slopes,
      taper[..size],
      positions[..size],
      calibrations[..size],
      edit drives[..size],
      u32(first),
    )

    // Counting back from the end by an odd step visits the remainder and every lane.
    for back in 0..size by 257 {
      i = size - 1 - back
      alone =
        thinner.steer_element(beam, slopes, u32(first + i), taper[i], positions[i], calibrations[i])
      if drives[i] != alone { panic("element {first + i} differs") }
    }
  }
}
