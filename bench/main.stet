// Times a beam switch, plain and steered, with and without a floor, for arrays of several sizes,
// beside a loop that asks for each setting singly.
import thinning { Amplitude, Drive, Position, Rounding, Setting, Slopes, Thinner }
import extra/timing

fn main() {
  thinner = Thinner([1; 16], array_id: 7, phase_bits: 6)
  beams = timing.inputs(List.filled_by(64, beam => u64(beam)))
  slopes = Slopes { x: 0xfffc_115e, y: 0x0005_3e2d, z: 0x0001_7a31 }
  floor: Amplitude = 5 << 29

  for size in [7, 100, 4096, 1_000_000] {
    // Half amplitude makes it hardest for the processor to guess which elements stay on.
    amplitudes = List.filled(size, Amplitude(1 << 31))
    var settings = List.filled(size, Setting.off)
    positions = List.filled_by(size, i => Position {
      x: i32(i % 64 * 5000),
      y: i32(i / 64 * 5000),
      z: i32(i % 7),
    })

    calibrations = List.filled_by(size, i => u32.wrap(i * 0x9e37_79b9))
    var drives = List.filled(size, Drive.off)

    report = timing.run((edit bench) => {
      bench.time("setting", beams, beam => {
        for i, amplitude in amplitudes { settings[i] = thinner.setting(beam, u32(i), amplitude) }
        settings[size - 1]
      })

      bench.time("fill_pattern", beams, beam => {
        thinner.fill_pattern(beam, amplitudes, edit settings) catch e { panic("{e}") }
        settings[size - 1]
      })

      for rounding in Rounding.all {
        bench.time("steer, {rounding}", beams, beam => {
          thinner.steer(
            beam,
            slopes,
            amplitudes,
            positions,
            calibrations,
            edit drives,
            0,
            rounding,
          ) catch e {
            panic("{e}")
          }

          drives[size - 1]
        })
      }

      bench.time("fill_pattern, floor", beams, beam => {
        thinner.fill_pattern(beam, amplitudes, edit settings, floor: floor) catch e { panic("{e}") }
        settings[size - 1]
      })

      bench.time("steer, floor", beams, beam => {
        thinner.steer(
          beam,
          slopes,
          amplitudes,
          positions,
          calibrations,
          edit drives,
          floor: floor,
        ) catch e {
          panic("{e}")
        }

        drives[size - 1]
      })
    })

    Console.print("{size.with_commas()} elements\n{report.comparison_text("setting")}\n")
  }
}
