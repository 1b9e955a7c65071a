// Times a beam switch for arrays of several sizes, beside a loop that asks for each setting singly.
import thinning { Amplitude, Setting, Thinner }
import extra/timing

fn main() {
  thinner = Thinner([1; 16], array_id: 7, phase_bits: 6)
  beams = timing.inputs(List.filled_by(64, beam => u64(beam)))

  for size in [7, 100, 4096, 1_000_000] {
    // Half amplitude makes it hardest for the processor to guess which elements stay on.
    amplitudes = List.filled(size, Amplitude(1 << 31))
    var settings = List.filled(size, Setting.off)

    report = timing.run((edit bench) => {
      bench.time("setting", beams, beam => {
        for i, amplitude in amplitudes { settings[i] = thinner.setting(beam, u32(i), amplitude) }
        settings[size - 1]
      })

      bench.time("fill_pattern", beams, beam => {
        thinner.fill_pattern(beam, amplitudes, edit settings) catch e { panic("{e}") }
        settings[size - 1]
      })
    })

    Console.print("{size.with_commas()} elements\n{report.comparison_text("setting")}\n")
  }
}
