# thinning
Decides which elements of an antenna or sonar array stay on, and which phase dither each one gets, from a keyed hash of array, beam and element. The density of live elements follows your taper, and any controller with the same key can recompute the same pattern at every beam switch, with no stored patterns.

## Using it
Add the package with `stet add PATH/TO/THIS/FOLDER arrays/thinning`.

```stet
import arrays/thinning { Setting, Thinner }

fn main() {
  // Set these up once. Give your controllers 16 random bytes in place of this sample key.
  key: [u8; 16] = [0, 1, 2, 3, 4, 5, 6, 7, 8, 9, 10, 11, 12, 13, 14, 15]
  thinner = Thinner(key, array_id: 7, phase_bits: 6)
  taper = [0.0, 0.5, 1.0, 1.0, 0.5, 0.0]
  amplitudes = taper.map(fraction => thinning.amplitude_of(fraction) else panic("not from 0 to 1"))
  var settings = List.filled(amplitudes.size, Setting.off)

  // Do this at each beam switch.
  thinner.fill_pattern(beam: 42, amplitudes: amplitudes, settings: edit settings)
  Console.print("{settings}")  // [off, off, on(46), on(14), on(17), off]
}
```

| Call | What it does |
|-|-|
| `Thinner(key, array_id, phase_bits)` | Describes an array whose phase shifters have 0 to 32 bits. |
| `fill_pattern(beam, amplitudes, edit settings, first_element = 0)` | Sets each element to `:off` or `:on(step)`. A controller that drives part of an array passes the number of that part's first element. It fails with `:sizes_differ` if the two lists differ in size, and otherwise with `:too_many_elements` if an element's number wouldn't fit in 32 bits. |
| `setting(beam, element, amplitude)` | Returns one element's setting. |
| `amplitude_of(fraction)` | Rounds a float to the nearest amplitude, or to the larger of two that are equally near. It returns none for NaN, or for a float that's 2^-33 or more outside 0 to 1. |

An amplitude is a whole number of 2^-32ths, from 0 to `full_amplitude`, which is **2^32 and not `0xffff_ffff`**. If your controllers' math libraries differ, work out the taper once and give them all the same whole numbers.

A dither step is drawn evenly from 0 to 2^phase_bits - 1, and turning it into a phase is your job. Scale it down first, since adding it straight to the shifter's phase word would leave no main beam.

`stet build demo/main.stet -o tmp/demo && tmp/demo` draws a thinned round array. bench/main.stet times a beam switch: on one Xeon core, 4,096 elements take 14 µs with AVX-512 or 24 µs with AVX2, and a million take 3.7 ms with AVX-512.

## The pattern, for other implementations
    hash = SipHash-2-4(key, array_id ‖ beam ‖ element)   8, 8 and 4 bytes, each little-endian
    on   = (hash >> 32) < amplitude
    step = hash mod 2^phase_bits

## What's proved
- An element stays on exactly when the top 32 bits of its hash are below its amplitude, so the share of all 2^64 hashes that keep it is exactly its amplitude.
- Amplitude zero is never on, full amplitude is never off, and a dither step always fits the phase shifter's bits.
- An element's setting depends only on the key, array, beam, element number, amplitude and phase bits, and not on what the buffer held or how the array is divided among calls of `fill_pattern`.
- `setting` and `fill_pattern` give the same settings, and both follow the three formulas above. If you leave out `first_element`, the pattern starts at element 0.
- Raising an element's amplitude never turns it off or changes its dither.
- `fill_pattern` fails exactly when the table above says, with the error that it names, and then leaves the buffer as it was.
- `amplitude_of` rounds and refuses exactly as the table says. So 0.0 gives zero, 1.0 gives full amplitude, and a larger fraction never gets a smaller amplitude.
- For any arguments that their types allow, all four calls finish and don't panic (proved.stet).
- `fill_pattern` and `setting` never allocate or free memory. That's checked on this package's own native build, and never for JavaScript. To have it checked in your program too, put `claim never allocates` and `claim never frees` on the function that calls them.

The proofs are about the source, and take the claims of Stet's standard library as given. In them, "SipHash-2-4" means that library's specification of it.

## What's only tested
- That this specification is the SipHash that others implement. It's tested on its authors' reference vector and on answers from OpenSSL.
- That the built program's vector instructions do what the proved source says. That's tested on random inputs with AVX-512 and AVX2, where the machine has them, on a million elements in one call, and on a sample from a run of all 2^32 element numbers. The tests also run optimized and as Wasm. None runs the version for an x86 processor without AVX2, or a build for ARM or JavaScript.
- That real hashes behave like random ones: the share of live elements follows the amplitude, dither steps are even, and another key, array or beam gives an unrelated pattern.
- The wording of the errors.

## What's checked at run time
An amplitude or a number of phase bits that's out of range panics where your code makes it. For a number from outside, use `Amplitude.of(n)` or `PhaseBits.of(n)`, which return none instead.
