#!/bin/sh
set -e

# Only an optimized build has the real vector instructions. Other tests run a lane at a time.
stet build bench/every_element.stet -o tmp/every_element
tmp/every_element
