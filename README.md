# thinning
Decides which elements of an antenna or sonar array stay on, and which phase dither each one gets, from a keyed hash of array, beam and element.
