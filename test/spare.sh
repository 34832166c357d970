#!/bin/sh
# Having units to spare is ordinary, so it mustn't make a large roster take minutes.
set -e
. "$(dirname "$0")/helpers.sh"

star() {
  awk -v supply="$1" 'BEGIN {
    print "founder f@en", supply
    for (i = 0; i < 20000; i++) printf "endorse f@en e%d@c%d 2\n", i, i % 7
  }' > star
}

star 20000
printf 'step a\nwithdraw f@en e0@c0\n' > changes
run_within_a_minute follow star changes
expect_line 'Units: 20,000 supplied, 19,999 used, 1 left with founders'
star 100000
run_within_a_minute run star
expect_line 'Units: 100,000 supplied, 20,000 used, 80,000 left with founders'

# Each editor endorses seven others, and nobody endorses the last.
awk 'BEGIN {
  print "founder f@en 10001\nendorse f@en e0@c0 10001\neditor alone@en"
  for (i = 0; i < 10000; i++) for (k = 1; k <= 7; k++) {
    to = (i * 7 + k) % 10000
    if (to != i) printf "endorse e%d@c%d e%d@c%d 10000\n", i, i % 5, to, to % 5
  }
}' > web
run_within_a_minute run web
expect_line 'Units: 10,001 supplied, 10,000 used, 1 left with founders'

"$PROGRAM" invent --editors 6000 --fakes 6000 > invented
run_within_a_minute run invented
expect_line 'Units: 12,000 supplied, 5,981 used, 6,019 left with founders'
