#!/bin/sh
# Runs scenarios with many requests, offices, parents or parties, and with the worst links, through
# the built program, $PROGRAM. Backlogs are in waiting.sh, and closes and reopens in history.sh.
set -eu
. "$(dirname "$0")/helpers.sh"

"$PROGRAM" generate --offices 5 --requests 5000 --faults 100 > busy
expect_totals 60 busy '[0-9]+ accepted, [0-9]+ refused, 0 waiting'

"$PROGRAM" generate --offices 40 --requests 50 > wide
expect_totals 60 wide '[0-9]+ accepted, [0-9]+ refused, 0 waiting'

# Each request is a rival of the one before it, on the slowest and worst links that are allowed.
awk 'BEGIN {
  print "offices o0 o1 o2\ndelay 0ms to 365d\nloss 99%"
  for (i = 0; i < 1000; i++) printf "at %dms request r%d in o%d for P%d against P%d\n", i, i, i % 3, i, i + 1
}' > chain
expect_totals 60 chain '500 accepted, 500 refused, 0 waiting'

# The only conflict is through 50,000 levels of parents.
awk 'BEGIN {
  print "offices a b\nrequest one in a for C0 against X\nrequest two in b for Y against C50000"
  for (i = 0; i < 50000; i++) printf "parent C%d owns C%d\n", i + 1, i
}' > deep
expect_totals 60 deep '1 accepted, 1 refused, 0 waiting'

# The same, with its parties among 500,000 that are listed on one line, and then one that isn't.
awk 'BEGIN { printf "parties X and Y"; for (i = 0; i <= 500000; i++) printf " and c-%d.", i; print "" }' |
  cat deep - > listed
expect_totals 60 listed '1 accepted, 1 refused, 0 waiting'
echo 'parent C500001 owns C50000' >> listed
if "$PROGRAM" run listed > out 2> err; then echo "listed: an unlisted party was let in"; exit 1; fi
grep -qF "line 50005: C500001 isn't on the list" err || { cat err; exit 1; }
