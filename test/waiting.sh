#!/bin/sh
# Checks that backlogs of waiting requests don't slow the built program, $PROGRAM.
set -eu
. "$(dirname "$0")/helpers.sh"

# One silent office holds up everything, until it comes back a year later.
"$PROGRAM" generate --offices 5 --requests 5000 --faults 0 > outage
echo 'crash tokyo' >> outage
expect_totals 60 outage '0 accepted, 0 refused, 5000 waiting'
echo 'at 365d restart tokyo' >> outage
expect_totals 60 outage '[0-9]+ accepted, [0-9]+ refused, 0 waiting'

# Both sides of one dispute pile up in b, behind a request that a cut keeps undecided.
awk 'BEGIN {
  print "offices a b c\ncut a c\nrequest first in a for P0 against P1\nat 1d heal a c"
  for (i = 1; i <= 4000; i++) printf "at %ds request r%d in b for P%d against P%d\n", i, i, i % 2, 1 - i % 2
}' > backlog
expect_totals 60 backlog '2001 accepted, 2000 refused, 0 waiting'

# Checking a request mustn't cost more for each rival that it has, whether those were decided long
# ago, are waiting ahead of it or are waiting behind it. The last 2,000 come after the fault.
for fault in 'heal a c' 'cut a c' 'crash c' 'delay 1h between a c'; do
  awk -v fault="$fault" 'BEGIN {
    print "offices b d a c\nat 148000s " fault "\nat 148000s request first in a for P0 against P1"
    print "at 2d heal a c\nat 2d restart c"
    for (i = 0; i < 150000; i++)
      printf "at %ds request r%d in %s for P%d against P%d\n", i, i, i < 149000 ? "d" : "b", i % 2, 1 - i % 2
  }' > "dispute, $fault"
  expect_totals 60 "dispute, $fault" '75001 accepted, 75000 refused, 0 waiting'
done

# Each of the rest takes a second or two. Here one cut link holds up most of a busy firm.
"$PROGRAM" generate --offices 5 --requests 20000 --faults 0 > busy

echo 'cut london paris' | cat busy - > cut
expect_totals 30 cut '3648 accepted, 4460 refused, 11892 waiting' --summary
echo 'at 1h heal london paris' | cat cut - > healed
expect_totals 30 healed '8873 accepted, 11127 refused, 0 waiting' --summary

# Two rivals take turns to be reopened and closed, while an outage keeps them all undecided.
awk 'BEGIN {
  print "offices a b c\ncooling 1s\nat 5s crash c\nat 1d restart c"
  print "request r0 in a for P0 against P1\nat 1s close r0"
  print "at 3s request r1 in b for P1 against P0\nat 4s close r1"
  for (i = 0; i < 8000; i++) printf "at %ds reopen r%d\nat %d500ms close r%d\n", 10 + i, i % 2, 10 + i, i % 2
}' > reopens
expect_totals 30 reopens '0 accepted, 0 refused, 0 waiting, 2 closed, 0 withdrawn' --summary

awk 'BEGIN {
  print "offices rome kyiv\ncut rome kyiv\nrequest first in rome for Zed against Yon"
  printf "at 1ms request class in london for C1"
  for (i = 2; i <= 10000; i++) printf " and C%d", i
  print " against Zed"
}' | cat busy - > class
expect_totals 30 class '8873 accepted, 11127 refused, 2 waiting' --summary

# Each kind of backlog builds up in a, behind a request that each kind of fault keeps undecided.
# Meanwhile b files 20,000 requests that have nothing to do with it. A day later, all is mended.
for fault in 'cut c d' 'delay 10h between c d'; do
  for backlog in one-side both-sides chain class reopens; do
    awk -v fault="$fault" -v backlog="$backlog" 'BEGIN {
      print "offices a b c d\ncooling 1s\nat 1d heal c d"
      print "request again in a for P1 against P0\nat 1s close again"
      print "at 5s " fault "\nat 5s request stuck in d for P0 against P1"
      for (i = 1; i <= 20000; i++) printf "at %ds request u%d in b for U%d against V%d\n", 10 + i, i, i, i
      if (backlog == "class") printf "at 6s request class in a for C0"
      for (i = 1; i <= 10000; i++) {
        start = sprintf("at %dms request r%d in a", 6000 + i, i)
        if (backlog == "one-side") printf "%s for P1 against P0\n", start
        if (backlog == "both-sides") printf "%s for P%d against P%d\n", start, i % 2, 1 - i % 2
        if (backlog == "chain") printf "%s for P%d against P%d\n", start, i, i + 1
        if (backlog == "class") printf " and C%d", i
        if (backlog == "reopens") printf "at %dms reopen again\nat %dms close again\n", 6000 + i, 6000 + i
      }
      if (backlog == "class") print " against P0"
    }' > "$backlog, $fault"
    case $backlog in
      one-side) totals='20001 accepted, 10000 refused' ;;
      both-sides | chain) totals='25001 accepted, 5000 refused' ;;
      class) totals='20001 accepted, 1 refused' ;;
      reopens) totals='20001 accepted, 0 refused' ;;
    esac
    expect_totals 30 "$backlog, $fault" "$totals, 0 waiting, 1 closed, 0 withdrawn" --summary
  done
done
