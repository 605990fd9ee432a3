#!/bin/sh
# Runs large scenarios through the built program, $PROGRAM, and checks their totals.
set -eu

expect_totals() {
  timeout 60 "$PROGRAM" run "$1" > out || { echo "$1: failed, or took over a minute"; exit 1; }
  tail -n 1 out | grep -qE "$2" || { echo "$1: expected '$2', but got: $(tail -n 1 out)"; exit 1; }
}

"$PROGRAM" generate --offices 5 --requests 5000 --faults 100 > busy
expect_totals busy ' refused, 0 waiting$'

"$PROGRAM" generate --offices 40 --requests 50 > wide
expect_totals wide ' refused, 0 waiting$'

# One silent office holds up everything, until it comes back a year later.
"$PROGRAM" generate --offices 5 --requests 5000 --faults 0 > outage
echo 'crash tokyo' >> outage
expect_totals outage '^0 accepted, 0 refused, 5000 waiting$'
echo 'at 365d restart tokyo' >> outage
expect_totals outage ' refused, 0 waiting$'

# Each request is a rival of the one before it, on the slowest and worst links that are allowed.
awk 'BEGIN {
  print "offices o0 o1 o2\ndelay 0ms to 365d\nloss 99%"
  for (i = 0; i < 1000; i++) printf "at %dms request r%d in o%d for P%d against P%d\n", i, i, i % 3, i, i + 1
}' > chain
expect_totals chain '^500 accepted, 500 refused, 0 waiting$'

# The only conflict is through 50,000 levels of parents.
awk 'BEGIN {
  print "offices a b\nrequest one in a for C0 against X\nrequest two in b for Y against C50000"
  for (i = 0; i < 50000; i++) printf "parent C%d owns C%d\n", i + 1, i
}' > deep
expect_totals deep '^1 accepted, 1 refused, 0 waiting$'

# The same, with its parties among 500,000 that are listed on one line, and then one that isn't.
awk 'BEGIN { printf "parties X and Y"; for (i = 0; i <= 500000; i++) printf " and c-%d.", i; print "" }' |
  cat deep - > listed
expect_totals listed '^1 accepted, 1 refused, 0 waiting$'
echo 'parent C500001 owns C50000' >> listed
if "$PROGRAM" run listed > out 2> err; then echo "listed: an unlisted party was let in"; exit 1; fi
grep -qF "line 50005: C500001 isn't on the list" err || { cat err; exit 1; }

# Both sides of one dispute pile up in b, behind a request that a cut keeps undecided.
awk 'BEGIN {
  print "offices a b c\ncut a c\nrequest first in a for P0 against P1\nat 1d heal a c"
  for (i = 1; i <= 4000; i++) printf "at %ds request r%d in b for P%d against P%d\n", i, i, i % 2, 1 - i % 2
}' > backlog
expect_totals backlog '^2001 accepted, 2000 refused, 0 waiting$'

# Checking a request mustn't cost more for each rival that it has, whether those were decided long
# ago, are waiting ahead of it or are waiting behind it. The last 2,000 come after the fault.
for fault in 'heal a c' 'cut a c' 'crash c' 'delay 1h between a c'; do
  awk -v fault="$fault" 'BEGIN {
    print "offices b d a c\nat 148000s " fault "\nat 148000s request first in a for P0 against P1"
    print "at 2d heal a c\nat 2d restart c"
    for (i = 0; i < 150000; i++)
      printf "at %ds request r%d in %s for P%d against P%d\n", i, i, i < 149000 ? "d" : "b", i % 2, 1 - i % 2
  }' > "dispute, $fault"
  expect_totals "dispute, $fault" '^75001 accepted, 75000 refused, 0 waiting$'
done
