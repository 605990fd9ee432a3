# Reviews

## 2027-01-09, of commit 62dca00
One bug, of speed. No wrong verdict, lost reopen or panic was found.

### Bug: one cut link turns a run of a second into minutes

    (tmp/main generate --offices 5 --requests 20000 --faults 0; echo 'cut london paris') |
      tmp/main run --summary

**Right answer:** the summary within seconds. The same requests take 0.9 s with no cut, and 0.6 s with
`crash london` instead. README.md says that time grows with the square of the requests that wait
behind rivals, and that 5,000 of those take about 5 s. Here only 3,894 do.

**What it did:** it took 133 s, and 147 s a second time, and printed nothing until the end. With
`at 1h heal london paris` added it took 144 s, and gave the totals of the run with no cut. A cut from
`5m` to `15m` took 2.6 s.

| `--requests` | Left waiting behind a rival | Time with the cut |
|-|-|-|
| 5,000 | 1,019 | 4 s |
| 10,000 | 1,976 | 24 s |
| 20,000 | 3,894 | 133 s |
| 50,000 | not known | stopped after 500 s (2.4 s with no cut) |

### For the owner to decide
README.md or NOTES.md allows each of these, but each could hurt a user. The first five start from
`offices london paris tokyo`, `request claim in london for Acme against Bolt` and `at 2s close claim`.

1. **A close doesn't always start a cooling,** though the ticket says that each does. With
   `cooling 10s`, paris takes a request for Bolt at 3s, so a reopen at 5s is refused. After another
   close at 20s, a request against Acme at 21s is accepted. This follows from NOTES.md's open question.
2. **The output can accept a reopen while its rival is open.** Cut london from tokyo from 4s to 30s,
   reopen at 5s and close at 6s. Paris's request for Bolt against Acme is accepted at 7.102s. At
   30.097s comes `ACCEPTS the reopen of claim`, which doesn't say that it has already closed. The
   summary is right.
3. **A refusal can give a cooling that no longer applies.** With `cooling 10s`, the same cut and the
   reopen at 5s, a request against Acme at 7s is told that claim's `cooling ends at 12.000s`. The
   summary calls Acme `a former client`, just below `claim  london  accepted  reopened`.
4. **A row can give a close that's later taken back.** In case 1, cut london from paris at 4s. The row
   reads `closed  at 20.000s`, with no word of the waiting reopen. If the link heals, it reads
   `closed  at 2.000s; reopen refused`.
5. **A held reopen loses to a rival that's asked for later.** London is down from 3s to 9s, and is asked
   to reopen at 4s. Paris's request against Acme at 5s is accepted, and the reopen is refused.
6. **With no `parties` list, a slip in a name hides a conflict.** While the firm acts for Acme, requests
   against `Acme in paris`, `Acme or Bolt`, `"Acme, Bolt"` and `"Acme™"` are all accepted with no
   warning. So is one in a file that's cut short at `against Ac`. `"A & B"` isn't `"A and B"` either.

### What was tried
- 30,000 random scenarios against a separate model, with 1 to 4 offices, parents, cooling, repeated
  closes and reopens, ties, and faults that were or weren't mended. The verdicts, rivals, parties and
  rows agreed, taking the withdrawals from the program. Every reopen was explained, and leaving out
  later closes and reopens changed no earlier refusal.
- Closes and reopens out of order, the units and limits of times, and about 30 pairs of spellings.
- A byte order mark, CR LF, an empty file, a link, a folder, a scenario given twice, the output piped
  back in, and a full disk.
- A year of 20,000 requests with closes, reopens and long faults, 50,000 reopens of one engagement,
  100 offices, 2,000 levels of parents, and 50,000 clients in one request. The slowest took 13 s.
