#!/bin/sh
# The outcome of a large roster takes seconds. Every unit is used here, so the nodes settle quickly.
set -e

expect_recognized() {
  timeout 60 "$PROGRAM" run roster > out || { echo "$1: no outcome within a minute"; exit 1; }
  grep -q "^Recognized $2 editors" out || { echo "$1: $(head -n 1 out)"; exit 1; }
}

awk -v w=1000 -v d=50 'BEGIN {
  print "founder f@en", w * d * 0.9
  for (i = 0; i < w; i++) print "endorse f@en e" i "@en", d
  for (i = w; i < w * d; i++) for (k = 0; k < 4; k++)
    print "endorse e" i - i % w - w + (i * 4 + k) % w "@en e" i "@en", d
}' > roster
expect_recognized '50 generations' '45,000 of 50,000'

awk 'BEGIN {
  print "founder f@en 100000"
  for (i = 0; i < 50000; i++)
    printf "endorse f@en e%d@en 2\nendorse e%d@en hub@en 1\nendorse hub@en n%d@en 1\n", i, i, i
}' > roster
expect_recognized 'a hub' '100,000 of 100,001'
