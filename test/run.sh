#!/bin/sh
# Runs the built program on large rosters.
set -e
. "$(dirname "$0")/helpers.sh"

# A huge crowd gains only what its one endorsement carries.
"$PROGRAM" invent --founders 1 --editors 0 --fakes 100000 --careless 3 > crowd
"$PROGRAM" run crowd > out
expect_line 'Bottleneck: 3 units for 100,000 editors'
expect_line '  full endorsement: founder1@en -> fake1@de, capacity 3'
expect_line 'Units: 100,000 supplied, 3 used, 99,997 left with founders'

# A bad network ends with the same totals and bottlenecks as a perfect one.
summary() { grep -E '^(Recognized|Bottleneck|Units|  full|  spent)' "$1" | sort; }
"$PROGRAM" invent --communities 30 --editors 1000 --fakes 1000 > mixed
"$PROGRAM" run mixed --loss 0 --duplicates 0 --delay 1 --restarts 0 > perfect
"$PROGRAM" run - --loss 50 --duplicates 30 --restarts 2000 < mixed > out
summary perfect > expected
grep -q '^Bottleneck' expected
summary out | diff expected -

# Spare units find their way back along a long chain.
awk 'BEGIN {
  print "founder u0@c0 5000"
  for (i = 1; i <= 1000; i++) printf "endorse u%d@c%d u%d@c%d 5000\n", i - 1, (i - 1) % 7, i, i % 7
}' > line
"$PROGRAM" run line > out
expect_line 'Units: 5,000 supplied, 1,000 used, 4,000 left with founders'

# A step that cuts the chain in the middle loses just its far half, and the next wins it back.
printf 'step cut\nwithdraw u500@c3 u501@c4\nstep mend\nendorse u500@c3 u501@c4 500\n' > changes
sed 's/^founder u0@c0 5000/founder u0@c0 1000/' line | "$PROGRAM" follow - changes > out
expect_line 'Step cut: 500 of 1,000 recognized'
expect_line '  lost: u501@c4 (no chain)'
expect_line 'Step mend: 1,000 of 1,000 recognized'

# Withdrawing the careless endorsement unseats none of the honest editors.
"$PROGRAM" invent --editors 150 --fakes 150 --careless 20 > careless
awk '$1 == "endorse" && $2 !~ /^fake/ && $3 ~ /^fake/ { print "step undo\nwithdraw", $2, $3 }' careless |
  "$PROGRAM" follow careless - --loss 50 --duplicates 30 --restarts 200 > out
grep -q '^  lost: fake' out
if grep '^  lost: editor' out; then exit 1; fi

# Every unit comes back from a huge crowd that was recognized.
"$PROGRAM" invent --founders 1 --editors 0 --fakes 30000 --careless 30000 > crowd
printf 'step undo\nwithdraw founder1@en fake1@de\n' | "$PROGRAM" follow crowd - > out
expect_line 'Start: 30,000 of 30,000 recognized'
expect_line 'Units: 30,000 supplied, 0 used, 30,000 left with founders'

# A supply that's in use can be lowered only as far as another founder takes over.
(sed 's/^founder u0@c0 5000/founder u0@c0 1000/' line; echo 'founder heir@c0 500') > two
handover() { printf 'step hand\nfounder u0@c0 %d\nendorse heir@c0 u501@c4 500\n' "$1"; }
handover 500 | "$PROGRAM" follow two - > out
expect_line 'Units: 1,000 supplied, 1,000 used, 0 left with founders'

# A refusal prints nothing, even if the trace would have outgrown any buffer.
status=0
handover 499 | "$PROGRAM" follow two - --trace > out 2> error || status=$?
test "$status" = 1
test ! -s out
grep -q '^vouch: standard input: line 2: ' error

# A huge crowd behind a lowered endorsement gives way to a lowered supply.
printf 'step cut\nendorse founder1@en fake1@de 29999\nfounder founder1@en 10\n' |
  "$PROGRAM" follow crowd - > out
expect_line 'Units: 10 supplied, 10 used, 0 left with founders'
