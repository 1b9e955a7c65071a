# Reviews

## 2027-01-07, at ad0e0b9: no bug found

### For the owner to decide
**A floor leaves amplitude zero off, and that reaches further than NOTES.md's open question says.** `amplitude_of` rounds any fraction below 2^-33 to zero, so a taper that's above zero everywhere can still have edges that no floor fills in. With the key of bytes 0 to 15, array 7, beam 42 and a full floor:

| Taper, through `amplitude_of` | Elements | Left off |
|-|-|-|
| Hann | 1,024 | 2 |
| Hann | 1,000,000 | 8 |
| Gaussian, σ = 0.2 of the half-length | 1,024 | 0 |
| Gaussian, σ = 0.125 of the half-length | 1,024 | 160 |
| Gaussian, σ = 0.1 of the half-length | 1,024 | 332 |

TICKET.md's words would turn all of these on, and SPEC.md's "amplitude zero is never kept" leaves them off. The program follows SPEC.md and README.md, so I don't count it as a bug. Only very deep tapers lose more than their ends, but the caller gets no warning.

### What I tried
- I added the package to a separate program, and compared it with an exact Python model of README.md's formulas, which has its own SipHash. Every answer matched.
  - 12,001 switches, with 610,660 elements in all, went through `steer`, `fill_pattern` and the one-element calls. They had 0 to 32 bits, both roundings, amplitudes and floors at and beside each element's own hash, remainders at and beside both rounding thresholds, the extreme positions and slopes, and element numbers across 2^31 and up to 2^32. Each buffer was a slice of a longer list, whose other items stayed as they were. Calls with too many elements failed and changed nothing.
  - 100,900 floats went through `amplitude_of` and `phase_of`, and 40,000 aims through `slopes_of`. They included ties and their neighbors, subnormals, huge numbers, infinities and NaN.
- That comparison ran on a release, on AVX-512, AVX2, `--dev` and `--min` builds, and as Wasm. It also ran on two builds that the gate leaves out: JavaScript, and the code for an x86 processor without AVX2, which I forced by patching the processor check in a copy of the binary. The ARM build compiles, but I had nothing to run it on.
- A caller's own `claim never allocates` and `claim never frees` pass a release, around all six calls that README.md names.
- Misuse is stopped. The compiler refuses a floor passed in `first_element`'s place, a list of plain Ints as amplitudes, and reading or printing the key. An amplitude, a floor or a number of bits that's out of range is refused or panics in the caller.
- README.md's example prints what it says. With AVX-512, the times are close to its table, and grow in step with the array.

### What's called proved
I made slips in a scratch copy, to see which ones the claims let through. README.md already lists one as only tested, which is `steer_element`'s default rounding. The other is that `phase_of`'s claims take their limit from the code's own constant, `two_to_the_52`. With that set to 4.0, `phase_of(5.25)` is 0 and `stet prove --thorough` still passes, though three tests fail. The committed constant is right.

## 2027-01-07, at c4daa0c: no bug found in a second review

### For the owner to decide
Each of these follows README.md's formulas and tables, so I don't count it as a bug.

- **The default rounding is a poor choice for 1-bit shifters, and README.md only gives its cost at 3 bits.** On the tests' Hamming line, aimed at 0.1875, dither at 1 bit loses 3.9 dB more than `:nearest`, and leaves the mirror lobe as high as the beam, as any rounding does there. From 2 bits it does its job. The levels are against a perfect beam:

  | Bits | Beam, dithered | Worst lobe, dithered | Beam, nearest | Worst lobe, nearest |
  |-|-|-|-|-|
  | 1 | -7.7 dB | -7.7 dB | -3.7 dB | -3.7 dB |
  | 2 | -1.9 dB | -21.9 dB | -0.9 dB | -10.6 dB |
  | 3 | -0.4 dB | -23.7 dB | -0.2 dB | -16.5 dB |

- **A floor that's written as a plain number can still be taken for `first_element`.** The compiler refuses `full_amplitude / 4` in that place, as the last review found, but accepts `fill_pattern(42, amplitudes, edit settings, 1 << 30)`. That gives the pattern of elements 2^30 and up, with no floor and no warning.
- **A window that's worked out in 32-bit floats can be refused.** A Blackman window's end comes to -1.5e-8, and `amplitude_of` returns none for it, since it only allows 2^-33. The caller sees that, and has to clamp.

### What I tried
- **Physics on another shape.** I steered 4,096 elements on a sphere, each with a cable error that its calibration cancels, in 200 random directions, with and without a floor. For 1 to 6 bits and both roundings, the mean gain was within 0.02 dB of theory, and the beam's mean phase within 0.2° of zero. The floor's figures in TICKET.md hold too: the longest gap went from 32 to 16, and the beam was 9% narrower, for 6% more elements.
- **Several callers at once.** One `Thinner` filled 2,000,003 elements on four cores, in parts of 1 to 500,001, and matched a single call. So did 50 tasks with the two roundings, and patterns that the compiler worked out as constants.
- **A C host,** through a wrapper that I didn't commit, against a model in C with its own SipHash.
  - 69,168 switches of 0 to 130 elements matched, with AVX-512 and with AVX2. Each list lay against an unmapped page, and the inputs were read-only. Nothing faulted, and nothing called `malloc` or `free`.
  - `amplitude_of` and `phase_of` matched on all 2^32 32-bit floats.
  - 200,000 aims gave the right slopes under each of the host's four rounding modes, with subnormals flushed to zero.
- **Callers from before the floor.** Two programs built unchanged against 187d4a5 and against today's package gave the same checksums. Their times were within about 10% of each other, which is this machine's noise. With 7 to 1,000,000 elements, a floor stayed within README.md's cost, even with zeros scattered at random through the amplitudes.
- **The gap in slopes that README.md names.** By its formulas, a 3.8 m line at a wavelength of 30 mm loses nothing with positions in micrometers, and up to 3.1 dB toward the aim with them in nanometers. README.md already warns against so fine a unit.
- `stet release` passes on the package. A caller can't call into its private `rule` module, or get the key out through `trace` or JSON.
