# Notes

## Rules that must always hold
1. Steered or not, an element stays on exactly when the top 32 bits of its hash are below its raised amplitude, so the share of hashes that keep it is exactly that. Its raised amplitude is the larger of its own and the switch's floor, except that zero stays zero.
2. Whatever the floor, an element is never on if its amplitude is zero, and never off if its amplitude is full. A fraction of zero or below can only give the first, and a fraction of 1 or above only the second.
3. A phase shifter is never given a step or a code that doesn't fit its bits.
4. Controllers with the same key and inputs, including the floor, get the same pattern and the same codes, on any processor, whatever they computed before, whether they ask for one element or many, and however they divide up the array. So the hashed bytes are fixed.
5. A beam switch, steered or not, never touches the heap, crashes or hangs.
6. Dither never biases the aim. A code is always one of the two on either side of the ideal phase. Among the hashes that keep an element, whatever its amplitude and the floor, the share that go up is exactly the remainder over 2^32.
7. A dither step can't be passed by mistake where a code is wanted.
8. Raising the floor never turns an element off, and never changes the step or the code of one that was already on.
9. A fraction within 2^-20 of the range from 0 to 1, including both limits, is never refused, and any other always is.
10. A larger fraction never gets a smaller amplitude.

## Other rules
- The number of live elements varies from beam to beam. Only its average follows the taper.
- The slopes aren't hashed, so two aims with the same beam number keep the same elements on.
