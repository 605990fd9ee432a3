#!/bin/sh
# Runs large scenarios with closes through the built program, $PROGRAM, and checks their totals.
set -eu
. "$(dirname "$0")/helpers.sh"

# A long history: 50,000 requests on alternate sides of one dispute, each closed before the next.
history() {
  awk -v setting="$1" 'BEGIN {
    print "offices o0 o1 o2\n" setting
    for (i = 0; i < 50000; i++) {
      printf "at %ds request r%d in o%d for P%d against P%d\n", i, i, i % 3, i % 2, 1 - i % 2
      printf "at %d500ms close r%d\n", i, i
    }
  }' > "history, $1"
  expect_totals 60 "history, $1" "0 accepted, $2"
}

history 'cooling 500ms' '0 refused, 0 waiting, 50000 closed, 0 withdrawn'
history 'cooling 365d' '25000 refused, 0 waiting, 25000 closed, 0 withdrawn'
history 'crash o2' '0 refused, 16666 waiting, 0 closed, 33334 withdrawn'

# 50,000 engagements for one client are open at once, and then all close.
awk 'BEGIN {
  print "offices a b\nat 2d request last in b for Y against X"
  for (i = 0; i < 50000; i++) printf "at %ds request r%d in a for X against Y\nat 1d close r%d\n", i, i, i
}' > loyal
expect_totals 60 loyal '1 accepted, 0 refused, 0 waiting, 50000 closed, 0 withdrawn'

"$PROGRAM" generate --offices 5 --requests 5000 --faults 100 --closes 5000 > brief
expect_totals 60 brief '0 accepted, [0-9]+ refused, 0 waiting, [0-9]+ closed, [0-9]+ withdrawn'

# Two rivals take turns to be reopened and closed, 50,000 times in all.
reopens() {
  awk -v unit="$1" -v setting="$2" 'BEGIN {
    print "offices o0 o1 o2\n" setting
    print "request r0 in o0 for P0 against P1\nat 1s close r0"
    print "at 2s request r1 in o1 for P1 against P0\nat 3s close r1"
    for (i = 0; i < 50000; i++) {
      printf "at %dms reopen r%d\n", 10000 + 2 * i * unit, i % 2
      printf "at %dms close r%d\n", 10000 + (2 * i + 1) * unit, i % 2
    }
    print "at 300d reopen r0"
  }' > "reopens, $1, $2"
  expect_totals 60 "reopens, $1, $2" "$3, 1 closed, 0 withdrawn"
}

reopens 500 'cooling 500ms' '1 accepted, 0 refused, 0 waiting'
reopens 1 'cooling 0s' '1 accepted, 0 refused, 0 waiting'  # Each is closed before it's decided.
reopens 500 'at 5s crash o2' '0 accepted, 0 refused, 1 waiting'
