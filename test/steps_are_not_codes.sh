#!/bin/sh
set -e
mkdir -p tmp

# Checks a caller's function that ends with the given line.
check() {
  cat > tmp/misuse.stet <<END
import thinning { Code, Drive, Setting, Slopes, Thinner }

pub fn send(code: Code) { Console.print("{u32(code)}") }

pub fn switch(thinner: Thinner, code: Code, step: u32, edit settings: [Setting], edit drives: [Drive]) {
  $1
}
END
  stet check tmp/misuse.stet > tmp/misuse.log 2>&1
}

# The first line has to compile, so that only the mistake can be why the second doesn't.
accepts_and_refuses() {
  check "$1" || { echo "refused: $1"; cat tmp/misuse.log; exit 1; }
  if check "$2"; then echo "accepted: $2"; exit 1; fi
}

accepts_and_refuses 'if drives[0] is :on(n) { send(n) }' 'if settings[0] is :on(n) { send(n) }'
accepts_and_refuses 'send(code)' 'send(code + step)'
accepts_and_refuses 'drives[0] = :on(code)' 'drives[0] = :on(step)'
accepts_and_refuses 'drives[0] = drives[1]' 'drives[0] = thinner.setting(42, 0, 1)'
accepts_and_refuses 'thinner.steer(42, Slopes {}, [], [], [], edit drives)' \
  'thinner.steer(42, Slopes {}, [], [], [], edit settings)'
accepts_and_refuses 'thinner.fill_pattern(42, [], edit settings)' \
  'thinner.fill_pattern(42, [], edit drives)'
