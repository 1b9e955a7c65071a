#!/bin/sh
set -e

# Only an optimized build has the real vector instructions. Other tests run a lane at a time.
stet build tests/programs/every_element.stet -o tmp/every_element

# Running the two halves side by side keeps this well under a minute.
tmp/every_element lower &
lower=$!
tmp/every_element upper || { kill $lower; exit 1; }
wait $lower
