# Conflict checks across offices

A law firm's offices must never take opposite sides. This program has the rules by which each office
decides its own requests from the logs that the offices exchange, and a simulator that plays them
over a bad network and explains every acceptance, refusal, wait, close and reopen.

    stet build                                  # writes tmp/main
    tmp/main run scenarios/race.txt             # two rivals cross in flight
    tmp/main run scenarios/race.txt --seed 2    # the same, with other delays
    tmp/main run scenarios/outage.txt           # an office goes silent, with an unseen rival
    tmp/main generate --offices 5 --requests 40 --faults 9 --closes 12 --seed 7 | tmp/main run --summary

`run` prints what happens as it happens, in lines such as this one, and then how each request ended.
`--summary` prints only the ending.

    0.181s  paris   REFUSES air-claim: rail-claim in london was accepted. They conflict over Acme: rail-claim is for Acme Rail (owned by Acme), and air-claim is against Acme Air (owned by Acme)

It exits with 0 after any run, even if requests are left waiting, with 1 for a mistake in the
scenario, with 2 for a wrong option or a file that can't be read, with 3 if its output can't be
written, and with 141 if that goes to a pipe which closes.

## How an office decides
Two engagements conflict if one acts for a party and the other opposes it, counting every listed
company above a party as that party too.

1. An office writes each new request in its own log, stamped with the time, or later if need be to
   come after all that it has filed, closed or acknowledged. Requests and closes take turns by their
   stamps.
2. It keeps sending its log to each peer. When it reads a new request, it logs an acknowledgment.
3. A request waits until every peer's log has acknowledged it. Whatever a peer files or closes after
   that has a later turn, so the office has now seen all that's ahead of this one.
4. It's refused if a rival ahead of it was accepted and, at its turn, hadn't closed or was still
   cooling. Otherwise it waits if an undecided rival ahead of it could refuse it, and else is
   accepted.

A reopen goes through the same steps as a new request, since a rival may have been accepted while the
engagement was closed.

A request that waits behind a rival is only checked again when that rival has an outcome, or another
is accepted that refuses it (src/backlog.stet).

An office keeps only its own log through a restart. The price of never guessing is that one silent
office holds up every new request in the firm.

## Scenarios
    offices london paris tokyo                  # A comment starts with #.
    parties Acme and Acme Rail and Acme Air and Bolt and Crux and "Marks and Sparks"
    parent Acme owns Acme Rail and Acme Air
    cooling 90d
    delay 10ms to 300ms
    loss 20% between paris tokyo
    request claim in london for Acme Rail and Crux against Bolt
    at 50ms request reply in paris for "Marks and Sparks" against Acme Air
    at 100ms crash tokyo
    at 1s cut london paris
    at 2s restart tokyo
    at 1m heal london paris
    at 30d close claim
    at 45d reopen claim

Any line but `offices`, `parties`, `parent` and `cooling` may begin with `at TIME`, and happens at 0
otherwise. `delay` takes one time or a range, and is 20ms to 80ms at first. `delay` and `loss` apply
to every link unless they end with `between`. NOTES.md has the finer points.

`close NAME` goes to that request's office, and needs no acknowledgment. An accepted request is
**closed**, a waiting one is **withdrawn**, and a refused one stays refused. It's a mistake to close
an unknown request, to close one twice with no reopen between, or to close one before it's requested.

`reopen NAME` asks that office to take a closed engagement up again, with the same name and parties.
It waits for every acknowledgment, and is refused if a new request with those parties would be, which
leaves the engagement closed. An engagement may be closed and reopened any number of times, and each
close starts a full cooling, unless it follows a reopen that's refused. Reopening a refused or
withdrawn request changes nothing, and nor does closing it again. A request's `close` and `reopen`
lines are taken by time and then by line. It's a mistake to reopen an unknown request, or for a
reopen not to come next after a close.

`cooling TIME` may appear once, anywhere, and is 0 by default. A closed engagement still refuses a
request against one of its clients that's filed less than that long after the close was carried out.
Merely acting for its former opponent is free at once, and a withdrawn request has no cooling.

    claim  london  closed     at 2.000s
    bid    paris   withdrawn  at 3.000s
    reply  paris   refused    conflicts with claim in london over Acme, a former client
    lease  tokyo   accepted   to be closed, as its office is down
    audit  london  accepted   reopened
    loan   paris   closed     at 4.000s; reopen refused: conflicts with audit in london over Crux
    sale   tokyo   closed     at 5.000s; reopen undecided
    2 accepted, 1 refused, 0 waiting, 3 closed, 1 withdrawn

Each request has one row, which reads `waiting` while its latest reopen waits. If that reopen has
been closed too, the row reads `closed`, and ends with `reopen undecided`. A closed row's time is that
of the latest close whose request or reopen has been accepted. If a reopen is accepted after its
close, the line that accepts it says that it has already closed, and when.

The last two totals are only printed if the scenario has a `close` line. `generate --closes N` adds
closes for N different requests, a third of them soon enough to withdraw them if there's more than
one office.

There may be any number of `parties` lines, anywhere, and together they make one list. If there's a
list, a party in a `request` or `parent` line that isn't on it is a mistake, and each party is
printed as the list first spells it. The list makes no parties related.

**With no list, any party may be named. A misspelling or a missing accent then makes a different
party, whose conflicts go unseen.** So does `Bolt or Acme`, which is read as one name.

Without quotes, a name may have letters, digits, full stops, and a `-` or an `&` inside a word, as in
`Coca-Cola Inc.` and `AT&T`. Put it in plain double quotes if it has any other mark, or one of the
words `and`, `against` and `owns`, as in `"Macy's" and "Fund #2" and "Smith & Sons"`. Inside them, a
quote is written `\"`. A comment that follows a party needs a space after its `#`, and can't begin
with a number. Unless that party is in quotes, it also needs two spaces or a tab before it.

When parties' names are matched, case doesn't count, and full stops, commas, apostrophes, quotes,
dashes and spaces are left out, except between two digits. So `J. P. Crux`, `JP Crux` and `JPCrux`
are one party, but `Fund 1.5` and `Fund 15` are two. Accents and all other marks count. A name with
nothing left, such as `"..."`, is a mistake.

Some rarer marks look like quotes or dashes but still count in a name, such as ʹ, ˮ and ❜. So
`"Macy❜s"` isn't `"Macy's"`, and a conflict between them goes unseen. A `parties` list catches them,
because the odd spelling isn't on it.

## What's proved
These rules are proved of what the offices write in their logs (src/firm.stet). They hold for any
number of offices, with any messages delayed, lost, repeated or reordered, any restarts and any clock
readings. They assume that offices don't lie, and that an office's log is on its disk before it's
sent. Each reopen counts here as a request of its own, with its own turn, verdict and close.

- Two conflicting engagements are never open at the same time. If both have been accepted, one was
  closed before the other's turn.
- A request against a closed engagement's client is never accepted if its turn is after that
  engagement's and it was filed before the cooling ended. That goes by the two offices' own clocks.
  A refused reopen has no cooling.
- No request is accepted or refused until every other office has acknowledged it.
- Every refusal names a rival that was accepted, and a party that's on opposite sides of the two. If
  the rival had closed before the request's turn, it was still cooling, and the request is against
  its former client.
- Closing an open engagement or a reopen ends it. Closing a new request that's still waiting withdraws
  it. Nothing else ends a request.
- Reopening a closed engagement files it again with the same name and parties. Reopening anything
  else files nothing.
- Nothing is taken out of an office's own log, and no verdict changes. So a restart loses no request,
  close, withdrawal or reopen that was logged, and a withdrawn request is never accepted or refused.
- Nothing that happens later changes a refusal's rival or party, or whether it was for a former client.

None of them says that a request ever gets an answer, or that a cooling isn't too long. Those are
only tested.

These are proved of the scenario as it's written (src/guarantee.stet, src/scenario.stet). The proofs
start once its lines are split into words, take the rule for matching two spellings as given, and
stop at the offices' logs.

- Two `request` lines that conflict, directly or through `parent` lines, are only both accepted if one
  was closed before the other's turn. That counts every party that they name, and their reopens too.
- A request is only closed or withdrawn if some `close` line names it. The proof doesn't say when, or
  how often, so it's only tested that a reopened engagement stays open until its next `close` line.
- An accepted reopen has just the parties in its `request` line.
- A scenario with a list of parties only runs if every party in its `request` and `parent` lines is on
  the list.

And these are proved of the program's parts:

- A scenario that's read has every ownership and every request in its lines, and no other request.
  Each side names just the parties that its line gives (src/meaning.stet, src/scenario.stet).
- The simulator runs all of the scenario's offices, and files only its requests, unchanged
  (src/simulator.stet).
- The function that words a closed row is only given a request or reopen that was accepted
  (src/story.stet). That it's the latest one, and what the row then says, is only tested.
- A side of an engagement counts the parties that it names, every listed company above them, and no
  others (src/parties.stet).
- An office reads all of a message, unless it has missed an earlier part of that log. It acknowledges
  every request that it reads, and no other (src/office.stet).
- A request is only told to wait for acknowledgments that its office hasn't read, or for a rival ahead
  of it whose outcome its office hasn't read. A wait names every office whose acknowledgment is
  missing (src/decision.stet).

## What's only tested
- That every request is filed and gets an answer or is withdrawn once the faults are mended, and that
  the printed answers are those of one clerk who takes the requests, closes and reopens in turn
  (src/clerk.tests).
- That an office checks a waiting request again as soon as its answer or its wait changes
  (src/simulator.tests), and that a backlog doesn't slow other requests (test/waiting.sh).
- That an office takes up its waiting requests and reopens again after a restart.
- That every `close` and `reopen` line is carried out, at its time or in order after a restart, and
  that nothing else reopens an engagement.
- That the offices are given the scenario's cooling and the right time, and that a cooling starts no
  later than its close.
- Splitting a line into words and a comment, matching the spellings of a name, and refusing what
  could be misread (src/lexer.tests, src/names.tests).
- That adding a list of all the parties changes no verdict, which spelling is printed, and what's
  said of a party that isn't listed.
- The rest of the reader: that it accepts a sound scenario, adds no ownership of its own, refuses a
  wrong close or reopen, and reads offices, times, the cooling and faults.
- What the simulator does for a delay, a loss, a cut, a crash or a restart, and how it stamps
  requests, closes and reopens.
- The generator, and the printed explanations and summary. The proofs about refusals are of what's
  logged, so it's only tested that the printed line gives the same reason.

That each entry may come next in its log is checked as it's added. It isn't proved that the program
never panics, and the proofs are about runs that finish.

## Size
With 5 offices, 20,000 generated requests take about a second, and 50,000 about 3 s and 300 MB. A cut
or slow link adds little, and nor does a waiting request with 10,000 clients. 150,000 requests on the
two sides of one dispute take a few seconds, and so do 50,000 that are each closed before the next,
or 50,000 reopens.

These are still slow:

- **Many restarts.** An office reads every log again after each one. With 1,000 faults, 50,000
  requests take about 30 s.
- **Many offices.** Each acknowledges every request, and reads all the others' acknowledgments. 5,000
  requests take 7 s in 30 offices, and 500 take 25 s in 100.
- **Rivals' reopens that are closed while they're undecided,** as when two take turns during an
  outage. Time grows with the square of their number: 4,000 take 0.1 s, and 50,000 take 8 s, or 15 s
  with a cooling.
- **Many requests whose waits keep changing.** Each new wait is recorded, even with `--summary`. So
  5,000 requests behind 5,000 rivals that are withdrawn one by one take 5 s and 2 GB, and twice as many
  of each take four times that.
- **A very long backlog.** Clearing it takes time that grows with its square, which only shows past
  50,000 requests. Those take about a second, and 200,000 take 12 s.
