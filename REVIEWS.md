# Reviews

## 2027-01-09, of commit 62dca00
One bug, of speed. No wrong verdict, lost reopen or panic was found.

### Bug: one cut link turns a run of a second into minutes

    (tmp/main generate --offices 5 --requests 20000 --faults 0; echo 'cut london paris') |
      tmp/main run --summary

**Right answer:** the summary within seconds. The same requests take 0.9 s with no cut, and 0.6 s with
`crash london` instead. README.md says that time grows with the square of the requests that wait
behind rivals, and that 5,000 of those take about 5 s. Here only 3,894 do.

**What it did:** it took 133 s, and 147 s a second time, and printed nothing until the end. With
`at 1h heal london paris` added it took 144 s, and gave the totals of the run with no cut. A cut from
`5m` to `15m` took 2.6 s.

| `--requests` | Left waiting behind a rival | Time with the cut |
|-|-|-|
| 5,000 | 1,019 | 4 s |
| 10,000 | 1,976 | 24 s |
| 20,000 | 3,894 | 133 s |
| 50,000 | not known | stopped after 500 s (2.4 s with no cut) |

### For the owner to decide
README.md or NOTES.md allows each of these, but each could hurt a user. The first five start from
`offices london paris tokyo`, `request claim in london for Acme against Bolt` and `at 2s close claim`.

1. **A close doesn't always start a cooling,** though the ticket says that each does. With
   `cooling 10s`, paris takes a request for Bolt at 3s, so a reopen at 5s is refused. After another
   close at 20s, a request against Acme at 21s is accepted. This follows from NOTES.md's open question.
2. **The output can accept a reopen while its rival is open.** Cut london from tokyo from 4s to 30s,
   reopen at 5s and close at 6s. Paris's request for Bolt against Acme is accepted at 7.102s. At
   30.097s comes `ACCEPTS the reopen of claim`, which doesn't say that it has already closed. The
   summary is right.
3. **A refusal can give a cooling that no longer applies.** With `cooling 10s`, the same cut and the
   reopen at 5s, a request against Acme at 7s is told that claim's `cooling ends at 12.000s`. The
   summary calls Acme `a former client`, just below `claim  london  accepted  reopened`.
4. **A row can give a close that's later taken back.** In case 1, cut london from paris at 4s. The row
   reads `closed  at 20.000s`, with no word of the waiting reopen. If the link heals, it reads
   `closed  at 2.000s; reopen refused`.
5. **A held reopen loses to a rival that's asked for later.** London is down from 3s to 9s, and is asked
   to reopen at 4s. Paris's request against Acme at 5s is accepted, and the reopen is refused.
6. **With no `parties` list, a slip in a name hides a conflict.** While the firm acts for Acme, requests
   against `Acme in paris`, `Acme or Bolt`, `"Acme, Bolt"` and `"Acme™"` are all accepted with no
   warning. So is one in a file that's cut short at `against Ac`. `"A & B"` isn't `"A and B"` either.

### What was tried
- 30,000 random scenarios against a separate model, with 1 to 4 offices, parents, cooling, repeated
  closes and reopens, ties, and faults that were or weren't mended. The verdicts, rivals, parties and
  rows agreed, taking the withdrawals from the program. Every reopen was explained, and leaving out
  later closes and reopens changed no earlier refusal.
- Closes and reopens out of order, the units and limits of times, and about 30 pairs of spellings.
- A byte order mark, CR LF, an empty file, a link, a folder, a scenario given twice, the output piped
  back in, and a full disk.
- A year of 20,000 requests with closes, reopens and long faults, 50,000 reopens of one engagement,
  100 offices, 2,000 levels of parents, and 50,000 clients in one request. The slowest took 13 s.

## 2027-01-09, a second review, of commit 3b84ac1
Three more bugs: one missed conflict, and two of speed. The code is the same as above, so that bug is
still open too. `delay 1h between london paris` sets it off just as the cut does (123 s).

### Bug 1: a Hebrew quote or an Armenian apostrophe hides a conflict

    offices london paris
    request claim in london for "טבע בע\"מ" against Bolt
    at 1s request reply in paris for Crux against "טבע בע״מ"

Both lines name Teva Ltd. The first has the keyboard's `"`, and the second has `״` (U+05F4), which is
how that quote is typeset in Hebrew. It's in the usual word for "Ltd".

**Right answer:** `reply` is refused. README.md says that quotes and apostrophes are left out of a
match, and NOTES.md says that typesetting doesn't count. With `”` in place of `״`, it is refused.

**What it did:** it accepted both, with no warning. It does the same for `'` against the Hebrew `׳`
(U+05F3) or the Armenian apostrophe `՚` (U+055A), and for an Arabic name that's stretched with `ـ`
(U+0640). README.md's "all other marks count" might be read to cover the Hebrew and Arabic ones, but
not the Armenian. A `parties` list turns the example into a mistake, so it's safe there.

### Bug 2: with a cooling, a few thousand undecided reopens take minutes

    awk -v n=6000 'BEGIN {
      print "offices a b c\ncooling 1s\nat 5s crash c\nat 1d restart c"
      print "request r0 in a for P0 against P1\nat 1s close r0"
      print "at 3s request r1 in b for P1 against P0\nat 4s close r1"
      for (i = 0; i < n; i++) printf "at %ds reopen r%d\nat %d500ms close r%d\n", 10+i, i%2, 10+i, i%2
    }' | tmp/main run --summary

**Right answer:** the summary within seconds. README.md gives about 10 s for 50,000 reopens in this
very case, where two rivals take turns during an outage, and says that the time grows with the square.

**What it did:** 6,000 took 221 s, and the time grows with the cube: 1 s for 1,000, 8 s for 2,000 and
66 s for 4,000. With `cooling 0s`, or with no crash, 6,000 take 0.1 s. With `cooling 0s`, 50,000 take
7.5 s. A cut link in place of the crash is slow too, whether or not it heals.

### Bug 3: one waiting request with many clients slows the whole run

    (tmp/main generate --offices 5 --requests 50000 --faults 0
     printf 'offices rome kyiv\ncut rome kyiv\nrequest first in rome for Zed against Yon\n'
     echo "at 1ms request class in london for $(seq -s ' and ' -f 'C%g' 10000) against Zed") |
      tmp/main run --summary

This is a class action for 10,000 people that waits behind a rival. The other 50,000 requests share no
party with it, and don't use the cut link.

**Right answer:** the summary in about 4 s, as when `class` has one client, or when there's no cut.
The first review's bug has thousands of requests stuck behind rivals, and here there's only one.

**What it did:** it took 214 s, or 75 s with `--requests 20000`. The totals were the same as with one
client.

### For the owner to decide
The documents allow each of these, but each could hide a conflict with no warning.

1. **`cooling 6m` is six minutes,** though a firm that also writes `90d` may mean months. `6M` and `6mo`
   are refused. A `--summary` doesn't show the cooling.
2. **A word beside a quoted name becomes part of it.** With no `parties` list, while the firm acts for
   Acme, requests against `"Acme" or Dyna` and `"Acme" Dyna` are accepted. So is one against `Acme`
   that's followed by two tabs and a note with no `#`.
3. **Some everyday spellings are different parties:** `Fund 2020-1` and `"Fund 2020 - 1"`,
   `"1,000 Islands"` and `1000 Islands`, `"Acme (UK) Ltd"` and `Acme UK Ltd`, and a Japanese name with
   `・` or a space between its words.

### What was tried
- The full output of 20,000 random scenarios with crashes, restarts, cuts, closes and reopens, against
  a separate check of its timing. No verdict came before every acknowledgment could have arrived, or
  from an office that was down. Each request, close and reopen was carried out at its time, or in order
  after a restart. Only undecided requests were withdrawn, and each wait or refusal for a rival named a
  real one. Mended runs ended promptly, and `--summary` matched the end of the full output.
- The punctuation up to U+FFFF that Unicode names as a quote, apostrophe, full stop, comma or dash.
  Beyond bug 1, only rare marks still count. 6,000 Latin, Greek and Cyrillic names all matched
  themselves in another case or Unicode form.
- Companies that own each other or themselves, wrong and extreme options, UTF-16, and a closed input
  or output.
- 30 offices with 5,000 requests, 99% loss, slow links, 50,000 requests through an outage, 10,000
  rivals of a class action, and a year of one client's 30,000 engagements. The slowest took 33 s, with
  every office restarted daily. README.md's figures for 50,000 requests with 1,000 faults were about
  right.
