# Notes

## Open questions
- **Which number is full amplitude?** SPEC.md calls amplitudes 32-bit fractions, keeps an element exactly when 32 bits of its hash are below its amplitude, and always keeps full amplitude. If full were `0xffff_ffff`, the last two would disagree on one hash in 2^32. So an amplitude here has 32 bits *after the point*, and runs from 0 to 2^32 inclusive, which makes all three true. The cost is that full amplitude doesn't fit a 32-bit word, and that `0xffff_ffff` from such a table is just short of full.
- **Is there a controller whose patterns these must match?** SPEC.md doesn't say which bytes are hashed, or which bits give the dither, so they were chosen here. Changing either changes every pattern.
- **How large should the dither be?** SPEC.md only says that a step fits the phase shifter's bits, so it's drawn evenly from the whole range, 0 to 2^bits - 1. A caller has to scale it down, usually to less than one of the shifter's own steps, since adding it straight to a phase word makes every phase random and leaves no main beam. If it's meant to be added directly, the dither needs a width of its own, which would change every step.

## Rules that must always hold
1. An element stays on exactly when the top 32 bits of its hash are below its amplitude, so the share of hashes that keep it is exactly its amplitude.
2. An element of amplitude zero is never on, and one of full amplitude is never off.
3. A phase shifter is never given a step that doesn't fit its bits.
4. Controllers with the same key and inputs get the same pattern, on any processor, whatever they computed before, whichever of `setting` and `fill_pattern` they call, and however they divide up the array.
5. A beam switch never touches the heap, crashes or hangs.

## Other rules
- Each beam draws its own pattern, so an element may be on for one beam and off for the next.
- The number of live elements varies from beam to beam. Only its average follows the taper.
- With 0 phase bits, every dither step is 0.
