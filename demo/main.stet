// Thins a round array for two beams and draws each pattern. A digit is a live element's dither
// step, and a dot is an element that's off.
import thinning { Amplitude, Setting, Thinner }

const side = 21

// This key is only a sample. Give your controllers 16 random bytes of your own.
const sample_key: [u8; 16] = [0, 1, 2, 3, 4, 5, 6, 7, 8, 9, 10, 11, 12, 13, 14, 15]

// A parabolic taper, which is full at the center, and zero from the rim out to the grid's corners.
fn taper(element: Int) -> Amplitude {
  x = element % side - side / 2
  y = element / side - side / 2
  radius = F64(side) / 2.0
  fraction = max(1.0 - F64(x * x + y * y) / (radius * radius), 0.0)
  thinning.amplitude_of(fraction) else panic("a parabolic taper stays within 0 to 1")
}

fn draw(settings: [Setting]) {
  for row in settings.chunks(side) {
    symbols = row.map(setting => if setting is :on(step) { "{step}" } else { "." })
    Console.print(symbols.join(" "))
  }
}

fn main() {
  // Set these up once.
  thinner = Thinner(sample_key, array_id: 7, phase_bits: 3)
  amplitudes = List.filled_by(side * side, element => taper(element))
  var settings = List.filled(amplitudes.size, Setting.off)

  average = F64(amplitudes.sum()) / F64(thinning.full_amplitude)
  Console.print("The taper keeps {average.to_fixed(1)} of {amplitudes.size} elements on average.")

  for beam in u64(0)..2 {
    // This is all that a beam switch takes.
    thinner.fill_pattern(beam, amplitudes, edit settings)

    Console.print("\nBeam {beam} keeps {settings.count(setting => setting is :on(_))}:")
    draw(settings)
  }
}
