#!/bin/sh
# Checks that requests which wait behind rivals don't slow the built program, $PROGRAM.
set -eu

# Each of these takes a second or two.
expect_totals() {
  timeout 30 "$PROGRAM" run --summary "$1" > out || { echo "$1: failed, or took over 30 s"; exit 1; }
  tail -n 1 out | grep -qxF "$2" || { echo "$1: expected '$2', but got: $(tail -n 1 out)"; exit 1; }
}

"$PROGRAM" generate --offices 5 --requests 20000 --faults 0 > busy

echo 'cut london paris' | cat busy - > cut
expect_totals cut '3648 accepted, 4460 refused, 11892 waiting'
echo 'at 1h heal london paris' | cat cut - > healed
expect_totals healed '8873 accepted, 11127 refused, 0 waiting'

# Two rivals take turns to be reopened and closed, while an outage keeps them all undecided.
awk 'BEGIN {
  print "offices a b c\ncooling 1s\nat 5s crash c\nat 1d restart c"
  print "request r0 in a for P0 against P1\nat 1s close r0"
  print "at 3s request r1 in b for P1 against P0\nat 4s close r1"
  for (i = 0; i < 8000; i++) printf "at %ds reopen r%d\nat %d500ms close r%d\n", 10 + i, i % 2, 10 + i, i % 2
}' > reopens
expect_totals reopens '0 accepted, 0 refused, 0 waiting, 2 closed, 0 withdrawn'

awk 'BEGIN {
  print "offices rome kyiv\ncut rome kyiv\nrequest first in rome for Zed against Yon"
  printf "at 1ms request class in london for C1"
  for (i = 2; i <= 10000; i++) printf " and C%d", i
  print " against Zed"
}' | cat busy - > class
expect_totals class '8873 accepted, 11127 refused, 2 waiting'

# Each kind of backlog builds up in a, behind a request that each kind of fault keeps undecided.
# Meanwhile b files 20,000 requests that have nothing to do with it. A day later, all is mended.
for fault in 'cut c d' 'delay 10h between c d'; do
  for backlog in one-side both-sides chain class reopens; do
    awk -v fault="$fault" -v backlog="$backlog" 'BEGIN {
      print "offices a b c d\ncooling 1s\nat 1d heal c d"
      print "request again in a for P1 against P0\nat 1s close again"
      print "at 5s " fault "\nat 5s request stuck in d for P0 against P1"
      for (i = 1; i <= 20000; i++) printf "at %ds request u%d in b for U%d against V%d\n", 10 + i, i, i, i
      if (backlog == "class") printf "at 6s request class in a for C0"
      for (i = 1; i <= 10000; i++) {
        start = sprintf("at %dms request r%d in a", 6000 + i, i)
        if (backlog == "one-side") printf "%s for P1 against P0\n", start
        if (backlog == "both-sides") printf "%s for P%d against P%d\n", start, i % 2, 1 - i % 2
        if (backlog == "chain") printf "%s for P%d against P%d\n", start, i, i + 1
        if (backlog == "class") printf " and C%d", i
        if (backlog == "reopens") printf "at %dms reopen again\nat %dms close again\n", 6000 + i, 6000 + i
      }
      if (backlog == "class") print " against P0"
    }' > "$backlog, $fault"
    case $backlog in
      one-side) totals='20001 accepted, 10000 refused' ;;
      both-sides | chain) totals='25001 accepted, 5000 refused' ;;
      class) totals='20001 accepted, 1 refused' ;;
      reopens) totals='20001 accepted, 0 refused' ;;
    esac
    expect_totals "$backlog, $fault" "$totals, 0 waiting, 1 closed, 0 withdrawn"
  done
done
