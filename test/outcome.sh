#!/bin/sh
# The outcome of a large roster takes seconds. Every unit is used here, so the nodes settle quickly.
set -e
. "$(dirname "$0")/helpers.sh"

awk -v w=1000 -v d=50 'BEGIN {
  print "founder f@en", w * d * 0.9
  for (i = 0; i < w; i++) print "endorse f@en e" i "@en", d
  for (i = w; i < w * d; i++) for (k = 0; k < 4; k++)
    print "endorse e" i - i % w - w + (i * 4 + k) % w "@en e" i "@en", d
}' > generations
run_within_a_minute run generations
expect_line 'Recognized 45,000 of 50,000 editors'

awk 'BEGIN {
  print "founder f@en 100000"
  for (i = 0; i < 50000; i++)
    printf "endorse f@en e%d@en 2\nendorse e%d@en hub@en 1\nendorse hub@en n%d@en 1\n", i, i, i
}' > hub
run_within_a_minute run hub
expect_line 'Recognized 100,000 of 100,001 editors'

# Generations of any widths, from a single hub to a crowd, each endorsed by the one before it.
for seed in 1 2 3 4; do
  awk -v seed=$seed '
    function below(n) { state = state * 48271 % 2147483647; return state % n }
    function account(i) { return "e" i "@c" i % communities }
    function endorse(from, to) {
      if (!given[from, to]++) print "endorse", account(from), account(to), 60000
    }
    BEGIN {
      state = seed * 7919; communities = 1 + below(7); endorsers = 2 + below(4)
      print "founder", account(0), 50000
      first = 0; width = 1
      for (start = 1; start <= 60000; start += width) {
        next_width = width > 1 && below(8) == 0 ? 1 : 1000 + below(3000)
        if (start + next_width > 60001) next_width = 60001 - start
        for (i = 0; i < next_width; i++) for (k = 0; k < endorsers; k++)
          endorse(first + below(width), start + i)
        for (i = 0; i < width; i++) endorse(first + i, start + below(next_width))
        first = start; width = next_width
      }
    }' > seed$seed
  echo "seed $seed"
  run_within_a_minute run seed$seed
  expect_line 'Recognized 50,000 of 60,000 editors'
done
