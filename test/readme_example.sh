#!/bin/sh
set -e
mkdir -p tmp

# Runs README.md's example, which has to print what its last comment says.
sed -e '1,/^```stet$/d' -e '/^```$/,$d' -e 's|arrays/thinning|thinning|' README.md > tmp/readme.stet
expected=$(sed -n 's|.*Console.print.*// ||p' tmp/readme.stet)
printed=$(stet run tmp/readme.stet)
[ -n "$expected" ] && [ "$printed" = "$expected" ] || { echo "printed: $printed"; exit 1; }
