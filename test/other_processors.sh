#!/bin/sh
set -e

# Controllers have to agree whatever they run on, but a build only runs the widest vector code that
# this machine has. Leaving out AVX-512 runs the AVX2 version too.
stet build tests/programs/mixed_inputs.stet -o tmp/mixed_inputs
tmp/mixed_inputs
stet build tests/programs/mixed_inputs.stet --no-avx512 -o tmp/mixed_inputs_avx2
tmp/mixed_inputs_avx2

# Those compare a build with itself, and all but never put an amplitude at its element's threshold.
# The tests do, and have OpenSSL's answers.
stet test --optimized

# Wasm stands in for another kind of processor.
stet test --wasm
