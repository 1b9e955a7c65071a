# Reviews

## 2027-01-07, at ad0e0b9: no bug found

### For the owner to decide
**A floor leaves amplitude zero off, and that reaches further than NOTES.md's open question says.** `amplitude_of` rounds any fraction below 2^-33 to zero, so a taper that's above zero everywhere can still have edges that no floor fills in. With the key of bytes 0 to 15, array 7, beam 42 and a full floor:

| Taper, through `amplitude_of` | Elements | Left off |
|-|-|-|
| Hann | 1,024 | 2 |
| Hann | 1,000,000 | 8 |
| Gaussian, σ = 0.2 of the half-length | 1,024 | 0 |
| Gaussian, σ = 0.125 of the half-length | 1,024 | 160 |
| Gaussian, σ = 0.1 of the half-length | 1,024 | 332 |

TICKET.md's words would turn all of these on, and SPEC.md's "amplitude zero is never kept" leaves them off. The program follows SPEC.md and README.md, so I don't count it as a bug. Only very deep tapers lose more than their ends, but the caller gets no warning.

### What I tried
- I added the package to a separate program, and compared it with an exact Python model of README.md's formulas, which has its own SipHash. Every answer matched.
  - 12,001 switches, with 610,660 elements in all, went through `steer`, `fill_pattern` and the one-element calls. They had 0 to 32 bits, both roundings, amplitudes and floors at and beside each element's own hash, remainders at and beside both rounding thresholds, the extreme positions and slopes, and element numbers across 2^31 and up to 2^32. Each buffer was a slice of a longer list, whose other items stayed as they were. Calls with too many elements failed and changed nothing.
  - 100,900 floats went through `amplitude_of` and `phase_of`, and 40,000 aims through `slopes_of`. They included ties and their neighbors, subnormals, huge numbers, infinities and NaN.
- That comparison ran on a release, on AVX-512, AVX2, `--dev` and `--min` builds, and as Wasm. It also ran on two builds that the gate leaves out: JavaScript, and the code for an x86 processor without AVX2, which I forced by patching the processor check in a copy of the binary. The ARM build compiles, but I had nothing to run it on.
- A caller's own `claim never allocates` and `claim never frees` pass a release, around all six calls that README.md names.
- Misuse is stopped. The compiler refuses a floor passed in `first_element`'s place, a list of plain Ints as amplitudes, and reading or printing the key. An amplitude, a floor or a number of bits that's out of range is refused or panics in the caller.
- README.md's example prints what it says. With AVX-512, the times are close to its table, and grow in step with the array.

### What's called proved
I made slips in a scratch copy, to see which ones the claims let through. README.md already lists one as only tested, which is `steer_element`'s default rounding. The other is that `phase_of`'s claims take their limit from the code's own constant, `two_to_the_52`. With that set to 4.0, `phase_of(5.25)` is 0 and `stet prove --thorough` still passes, though three tests fail. The committed constant is right.
