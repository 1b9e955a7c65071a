# thinning
This Stet package thins and steers an antenna or sonar array of any shape.

An array forms a beam by combining the signals of many small elements. To keep the beam from leaking in other directions, designers make the elements weaker toward the edges. That profile of strengths is called a *taper*, and an element's strength is its *amplitude*. *Thinning* gets much the same effect by switching elements off at random, so that one whose amplitude is a half has an even chance of staying on. The live elements then all run at full strength, and fewer of them have to be driven.

To aim the beam, each live element has a *phase shifter*, which can only be set to a few evenly spaced phases. The number that chooses one is its *code*. Always rounding to the nearest code makes a regular error, which sends false beams, or *quantization lobes*, in other directions. *Dither* rounds up or down at random, which spreads those lobes out and doesn't bias the aim.

You give the package each element's amplitude and position. At each beam switch, it says which elements stay on, and gives each of those its code. Its random choices come from a keyed hash of array, beam and element, so any controller with the same key works out the same codes, with no stored patterns.

## Seeing a thinned array
Run this command in the package's folder. It draws a round array for two beams, with a digit for each live element and a dot for each that's off.

```sh
stet run demo/main.stet
```

## Steering a beam
Create a program, and add the package to it.

```sh
stet new my_array tool empty
cd my_array
stet add PATH/TO/THIS/FOLDER arrays/thinning
```

Save this as src/main.stet, and run it with `stet run`. It steers a line of eight elements that stand half a wavelength apart and have 3-bit shifters, and prints the line in its last comment.

```stet
import arrays/thinning { Drive, Phase, Position, Thinner }

fn main() {
  // Set these up once. Give your controllers 16 random bytes in place of this sample key.
  key: [u8; 16] = [0, 1, 2, 3, 4, 5, 6, 7, 8, 9, 10, 11, 12, 13, 14, 15]
  thinner = Thinner(key, array_id: 7, phase_bits: 3)
  taper = [0.0, 0.5, 1.0, 1.0, 0.5, 1.0, 1.0, 1.0]
  amplitudes = taper.map(fraction => thinning.amplitude_of(fraction) else panic("not from 0 to 1"))
  positions = List.filled_by(taper.size, i => Position { x: i32(i), y: 0, z: 0 })
  calibrations = List.filled(taper.size, Phase(0))
  var drives = List.filled(taper.size, Drive.off)

  // Do this at each beam switch.
  beam: u64 = 42
  slopes = thinning.slopes_of(0.1875, 0.0, 0.0, wavelength: 2.0) else panic("not a valid aim")
  thinner.steer(beam, slopes, amplitudes, positions, calibrations, edit drives)
  Console.print("{drives}")  // [off, off, on(6), on(6), on(5), on(4), on(4), on(3)]
}
```

The first two elements are off, and the others are on with the codes shown. The aim is given as its *direction cosines*, which are the cosines of its angles to the x, y and z axes. The beam number is yours to choose, and only serves to draw the random choices.

| Call | What it does |
|-|-|
| `Thinner(key, array_id, phase_bits)` | Describes an array whose phase shifters have 0 to 32 bits. |
| `steer(beam, slopes, amplitudes, positions, calibrations, edit drives, first_element = 0, rounding = :dithered, floor = 0)` | Sets each element to `:off` or `:on(code)`. The other rounding is `:nearest`. A controller that drives part of an array passes the number of that part's first element. It fails with a `SteeringError`: `:sizes_differ` if any of the four lists differ in size, and otherwise `:too_many_elements` if an element's number wouldn't fit in 32 bits. |
| `steer_element(beam, slopes, element, amplitude, position, calibration, rounding = :dithered, floor = 0)` | Returns one element's drive. |
| `slopes_of(cosine_x, cosine_y, cosine_z, wavelength)` | Returns the slopes for three direction cosines, which needn't have length 1, and a wavelength in the positions' unit. It returns none if a cosine isn't from -1 to 1, if the wavelength isn't finite and above zero, or if a cosine divided by the wavelength isn't finite. You can also write `Slopes { x, y, z }` yourself. |
| `phase_of(turns)` | Rounds a float to the nearest phase, or to the larger of two that are equally near, and then drops whole turns. It returns none only for NaN and the infinities. |
| `amplitude_of(fraction)` | Rounds a float to the nearest amplitude, or to the larger of two that are equally near. A float that's below 0 or above 1 by at most 2^-20 (about 1e-6) gives zero or full amplitude. It returns none for any that's farther out, and for NaN. |

- A phase is a whole number of 2^-32ths of a turn. An element's calibration is a phase that's added to correct it, as for the length of its cable. A slope is the beam's phase per unit along one axis.
- A position is three `i32`s, in a unit of your choice. A slope can be rounded by 2^-33 of a turn per unit, so it can move the phase of an element 2^24 units from the origin by 0.7°. Put the origin near the array, and choose a unit no finer than you need.
- An amplitude is a whole number of 2^-32ths, from 0 to `full_amplitude`, which is **2^32 and not `0xffff_ffff`**.
- `amplitude_of`'s limit of 2^-20 allows for the rounding in a window (a taper's formula) that's worked out in 32-bit floats. A taper that really goes negative, such as a flat-top window, can't be had by thinning, and is refused.
- `slopes_of` makes no such allowance, and refuses a cosine that's even just beyond -1 or 1. If your directions have rounding error, clamp them first, as in `cosine.clamp(-1.0, 1.0)`.
- A `Code` is already dithered, so send `u32(code)` to the shifter as it is. Have your driver take a `Code`, and it can't be given a dither step by mistake.

If your controllers' math libraries differ, work out the taper and the cosines once, and give them all the same numbers.

## Choosing a rounding
Dither lowers the lobes that rounding makes, but costs more toward the aim. This is how far the beam is below a perfect one from the same live elements, on a 1,024-element Hamming line at half-wavelength spacing, aimed at a cosine of 0.1875. The figures are for one key and one beam, which are the example's, and others will differ.

| Phase bits | `:dithered`, the default | `:nearest` |
|-|-|-|
| 1 | 7.7 dB | 3.7 dB |
| 2 | 1.9 dB | 0.9 dB |
| 3 | 0.4 dB | 0.2 dB |

- **At 1 bit, both roundings leave a mirror lobe as high as the beam,** at a cosine of -0.1875. So there dither costs more without lowering the worst lobe, and you may prefer `rounding: :nearest`.
- At 2 and 3 bits, `:nearest` leaves a lobe only about 11 dB and 17 dB below a perfect beam, and dither keeps every lobe more than 20 dB below.
- **That 20 dB isn't guaranteed.** At 2 bits it holds for beam 42, but for only half of beams 0 to 39. The worst of those has a lobe that's 17.3 dB down.

## Thinning without steering
These calls keep the same elements on, but give each a dither step in place of a code.

| Call | What it does |
|-|-|
| `fill_pattern(beam, amplitudes, edit settings, first_element = 0, floor = 0)` | Sets each element to `:off` or `:on(step)`. It fails with a `PatternError`: `:sizes_differ` if the two lists differ in size, and otherwise `:too_many_elements` if an element's number wouldn't fit in 32 bits. |
| `setting(beam, element, amplitude, floor = 0)` | Returns one element's setting. |

A dither step is drawn evenly from 0 to 2^phase_bits - 1. Don't send it to a shifter or add it to a code, which would leave no main beam.

## Filling in thin edges
A deep taper leaves the edges of an array nearly empty. To fill them in and narrow the beam, give a switch a floor, as in `thinner.fill_pattern(beam, amplitudes, edit settings, floor: thinning.full_amplitude / 4)`. `steer`, `steer_element` and `setting` take one too.

- **Give the floor by its name, as `floor:`.** In `fill_pattern` and `steer`, the argument after the buffer is `first_element`. So `fill_pattern(beam, amplitudes, edit settings, 1 << 30)` gives the pattern of elements 2^30 and up, with no floor and no warning.
- The floor is an amplitude. An element whose amplitude is below it is raised to it for that switch, and your amplitudes aren't changed.
- **Amplitude zero isn't raised, and stays off at any floor.** A Hann or Blackman window is zero at its ends, and `amplitude_of` gives zero for any fraction below 2^-33, as in a steep Gaussian's tails. If a floor should fill in such elements, give them an amplitude of 1 (2^-32).
- **To keep an element off, give it exactly zero.** Rounding can leave a window's end just above zero, such as 2^-26, and a floor raises that like any other amplitude.
- The floor isn't hashed, so raising it only adds elements. Those that were on keep their steps and codes.
- Give the same floor to all the controllers of an array.

## The time that a switch takes
bench/main.stet measured these on one Xeon core, with no floor. A floor adds about 5% to 25%. Both roundings take the same time.

| Elements | `steer`, AVX-512 | `steer`, AVX2 | `fill_pattern`, AVX-512 | `fill_pattern`, AVX2 |
|-|-|-|-|-|
| 4,096 | 22 µs | 32 µs | 13 µs | 23 µs |
| 1,000,000 | 5.4 ms | 7.8 ms | 3.3 ms | 5.7 ms |

## The formulas, for other implementations
    hash      = SipHash-2-4(key, array_id ‖ beam ‖ element)   8, 8 and 4 bytes, each little-endian
    raised    = 0                                             if amplitude = 0
    raised    = max(amplitude, floor)                         otherwise
    on        = (hash >> 32) < raised

    phase_of  = ⌊turns × 2^32 + 1/2⌋ mod 2^32
    slope     = phase_of(-cosine / wavelength)                divided as 64-bit floats

    ideal     = (calibration + x × slope_x + y × slope_y + z × slope_z) mod 2^32
    lower     = (ideal × 2^phase_bits) >> 32
    remainder = (ideal × 2^phase_bits) mod 2^32
    up        = (hash mod 2^32) < remainder                   if dithered
    up        = remainder ≥ 2^31                              if nearest
    code      = (lower + 1 if up, else lower) mod 2^phase_bits

    step      = hash mod 2^phase_bits

Apart from that one division, the arithmetic is exact, and `mod` is never negative. Working out `phase_of` as it's written in floats would round the sum, or overflow.

## What's proved
`stet prove --thorough` proves these for every input.

Which elements stay on:
- An element stays on exactly when the top 32 bits of its hash are below its `raised` amplitude, so the share of hashes that keep it is exactly that. With no floor, that's its own amplitude.
- Amplitude zero is never on, and full amplitude is never off, at any floor.
- Steering never changes which elements are on.
- Raising an element's amplitude or the floor never turns it off, or changes its step or its code.

Steps and codes:
- A step or a code always fits the shifter's bits. With 0 bits, it's always 0.
- A code is one of the two on either side of the ideal phase. With `:nearest`, it's at most half their gap away.
- Dither is unbiased. If the ideal phase is a quarter of the way from the lower to the upper, exactly a quarter of the hashes that keep the element give the upper. The same goes for any other fraction, at any amplitude and floor.

Controllers agree:
- `steer`, `steer_element`, `fill_pattern` and `setting` follow the formulas above. So an element gets the same answer alone, in a part or in the whole array, whatever the buffer held.
- If you leave them out, `floor` and `first_element` are 0, and `steer` dithers.

Converting floats:
- `amplitude_of`, `phase_of` and `slopes_of` return none exactly when the table says.
- `amplitude_of` rounds as the table says. So a larger fraction never gets a smaller amplitude. At any floor, steered or not, a fraction of zero or below never gives an element that's on, and one of 1 or above never gives one that's off.
- For any number of turns below 2^52 in size, `phase_of` drops the whole turns, as the standard library's `trunc` finds them, and rounds what's left as the table says. Any other finite number gives 0.
- Each slope is `phase_of(-cosine / wavelength)`.

Failures and memory:
- `steer` and `fill_pattern` fail exactly when the tables say, with the errors that they name, and then leave the buffer as it was.
- Every call in the tables finishes without a panic, for any arguments that its types allow.
- `steer`, `steer_element`, `slopes_of`, `phase_of`, `fill_pattern` and `setting` never allocate or free memory. That's checked on this package's own native build, and never for JavaScript. To have it checked in your program too, put `claim never allocates` and `claim never frees` on the function that calls them.

The exact shares are among all 2^64 possible hashes, so a real array only comes close to them. The proofs are about the source, and take the claims of Stet's standard library as given. In them, "SipHash-2-4" means that library's specification of it.

## What's only tested
`stet test --thorough --scripts` checks these on some inputs.

- The standard library's specification is the SipHash that others implement. That's tested on its authors' reference vector and on answers from OpenSSL.
- The built program's vector instructions do what the proved source says. That's tested on random inputs with AVX-512 and AVX2, where the machine has them, and on a million elements in one call, both with and without a floor. With no floor, it's also tested on a sample from a run of all 2^32 element numbers. The tests also run optimized and as Wasm. None runs the version for an x86 processor without AVX2, or a build for ARM or JavaScript.
- Real hashes behave like random ones: the share of live elements follows the raised amplitude, dither steps are even, and another key, array or beam gives an unrelated pattern.
- The limit of 2^-20 is enough for a window in 32-bit floats. That's tested on 1,024-element Blackman and Nuttall windows, and on a Hamming window's center.
- Dropping whole turns loses nothing else: `trunc` and subtracting it are exact, and no float of 2^52 or more has a fraction. For floats of every size, `phase_of` is compared with a version that works from the float's bits.
- The codes form a beam. The figures in "Choosing a rounding" are tested on that one line, with one key, and only for the beams that it names.
- `steer_element` dithers unless you say otherwise.
- The compiler refuses a dither step, or a buffer of them, where codes are wanted.
- Each error's message says what was wrong, and the example above prints what it says.

## What's checked at run time
An amplitude, a floor or a number of phase bits that's out of range panics where your code makes it. For a number from outside, use `Amplitude.of(n)` or `PhaseBits.of(n)`, which return none instead.
