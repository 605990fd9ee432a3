# Conflict checks across offices

A law firm must never act for a party in one office while it opposes that party in another. That's
hard to ensure when two offices are asked at nearly the same moment, or when one of them can't be
reached.

This program shows how the offices can still decide safely. You write a scenario, which lists the
offices, the work that they're asked to take on, and what goes wrong with the network. The program
plays it, and explains each acceptance, refusal and wait. It's a simulator, so it doesn't connect real
offices or keep any records.

## A first run
The file scenarios/rivals.txt has this scenario. London is asked to act for Acme Rail, and five
milliseconds later Paris is asked to oppose its sister company.

    offices london paris
    parent Acme owns Acme Rail and Acme Air
    delay 100ms
    request claim in london for Acme Rail against Bolt
    at 5ms request reply in paris for Crux against Acme Air

These commands build the program, as tmp/main, and play the scenario.

    stet build
    tmp/main run scenarios/rivals.txt

The run prints what happens as it happens, and then a summary of how each request ended.

    0.000s  -       every link takes 0.100s
    0.000s  london  files claim, for Acme Rail against Bolt
    0.000s  london  claim waits for acknowledgment from paris
    0.005s  paris   files reply, for Crux against Acme Air
    0.005s  paris   reply waits for acknowledgment from london
    0.205s  london  ACCEPTS claim: every office has acknowledged it, and no rival ahead of it was accepted
    0.205s  paris   reply waits for the outcome of claim in london, which is ahead of it. They conflict over Acme: claim is for Acme Rail (owned by Acme), and reply is against Acme Air (owned by Acme)
    0.305s  paris   REFUSES reply: claim in london was accepted. They conflict over Acme: claim is for Acme Rail (owned by Acme), and reply is against Acme Air (owned by Acme)

    claim  london  accepted
    reply  paris   refused   conflicts with claim in london over Acme
    1 accepted, 1 refused, 0 waiting

With `--summary`, it prints only the summary. With `--seed N`, it draws other delays and losses, and
the same seed always gives the same run. If you name no file, it reads standard input.

There are two more samples. In scenarios/race.txt two rivals cross in flight, and in
scenarios/outage.txt an office goes silent with a rival that nobody has seen. The `generate` command
makes up a scenario, and mends every fault in it by the end.

    tmp/main generate --offices 5 --requests 40 --faults 9 --closes 12 --seed 7 | tmp/main run --summary

Its `--closes N` adds closes for N different requests. A third of them come soon enough to withdraw
their requests, if there's more than one office.

The program exits with 0 after any run, even if requests are left waiting. It exits with 1 for a
mistake in the scenario, with 2 for a wrong option or a file that can't be read, with 3 if its output
can't be written, and with 141 if that goes to a pipe which closes.

## Writing a scenario
This scenario has every kind of line.

    offices london paris tokyo                  # A comment starts with #.
    parties Acme and Acme Rail and Acme Air and Bolt and Crux and "Marks and Sparks"
    parent Acme owns Acme Rail and Acme Air
    cooling 90d
    delay 10ms to 300ms
    loss 20% between paris tokyo
    request claim in london for Acme Rail and Crux against Bolt
    at 50ms request reply in paris for "Marks and Sparks" against Acme Air
    at 100ms crash tokyo
    at 1s cut london paris
    at 2s restart tokyo
    at 1m heal london paris
    at 30d close claim
    at 45d reopen claim

The first four kinds describe the firm. They may stand anywhere, and hold for the whole run. Any
other line may begin with `at TIME`, and happens at 0 otherwise. Lines with the same time happen in
the order in which they're written. NOTES.md has the finer points.

### The firm
- `offices` names the firm's offices, with spaces alone between them. Every scenario needs it.
- `parties` lists the parties that the scenario may name, so that a misspelling is caught. It's
  optional, and is described under "Parties' names" below.
- `parent` says that one or more companies own one or more others. Two parties are related if one is
  above the other at any distance, or if some company is above both. So sister companies are related,
  and the two owners of a joint venture aren't.
- `cooling` says how long a closed engagement still protects its clients. It may appear once, and is
  0 by default. A request against one of those clients is refused if it's filed less than that long
  after the close was carried out. Merely acting for the former opponent is free at once, and a
  withdrawn request has no cooling.

### Requests
- `request NAME in OFFICE for CLIENTS against OPPONENTS` asks an office to take on an engagement. It
  needs a name of its own, and at least one party on each side. Two requests conflict, and are called
  rivals, if one acts for a party and the other opposes that party or a related one, whatever the
  matter. It's a mistake for a request's own two sides to be related.
- `close NAME` ends a request. It goes to that request's office, and needs no acknowledgment from the
  others. An accepted request is **closed**, a waiting one is **withdrawn**, and a refused one stays
  refused.
- `reopen NAME` asks that office to take a closed engagement up again, with the same name and parties.
  It waits for every acknowledgment, and is refused if a new request with those parties would be, which
  leaves the engagement closed. Reopening a refused or withdrawn request changes nothing, and nor does
  closing it again.

An engagement may be closed and reopened any number of times. Each close starts a full cooling, unless
it follows a reopen that's refused. Taken by time and then by line, a request has to come first, and
then a close, a reopen, a close and so on. Any other order is a mistake, and so is closing or
reopening an unknown request.

### Faults and the network
Each pair of offices has a link, which carries messages both ways.

- `crash OFFICE` takes an office down. It decides, sends and receives nothing, though what it has
  already sent still arrives. It holds any requests, closes and reopens that come for it.
- `restart OFFICE` brings it back, and it carries out what it held, in order. It keeps only its own
  log, so its undecided requests wait until it has read their acknowledgments again. Restarting an
  office that's up is a crash and a restart at once.
- `cut OFFICE OFFICE` breaks a link, so that its messages are lost. Offices don't pass on each other's
  logs, so a cut holds up the requests at both of its ends.
- `heal OFFICE OFFICE` mends a link that was cut.
- `delay` sets how long a message takes, as one time or as a range. It's 20ms to 80ms at first.
- `loss` sets the share of messages that are lost and have to be sent again. It's 0% at first, and may
  be up to 99%.

`delay` and `loss` apply to every link, unless they end with `between OFFICE OFFICE`.

### Times
A time is a number with a unit. The units are `ms` for milliseconds, `s` for seconds, `m` for minutes,
`h` for hours, `d` for days of 24 hours, `w` for weeks and `y` for a year of 365 days. You can write a
fraction, as in `1.5s`, or several units with the largest first, as in `1h30m`. Every time, delay and
cooling has to come to a whole number of milliseconds, and at most 365 days.

**There's no unit for months, and `cooling 6m` is six minutes.** For six months, write the days, as in
`cooling 183d`.

The output gives every time in seconds from the start of the run.

### Parties' names
There may be any number of `parties` lines, and together they make one list. If there's a list, a
party in a `request` or `parent` line that isn't on it is a mistake, and each party is printed as the
list first spells it. The list makes no parties related.

**With no list, any party may be named. A misspelling or a missing accent then makes a different
party, whose conflicts go unseen.** So does `Bolt or Acme`, which is read as one name.

Without quotes, a name may have letters, digits, full stops, and a `-` or an `&` inside a word, as in
`Coca-Cola Inc.` and `AT&T`. Put it in plain double quotes if it has any other mark, or one of the
words `and`, `against` and `owns`, as in `"Macy's" and "Fund #2" and "Smith & Sons"`. Inside them, a
quote is written `\"`. A comment that follows a party needs a space after its `#`, and can't begin
with a number. Unless that party is in quotes, it also needs two spaces or a tab before it.

When parties' names are matched, case doesn't count, and full stops, commas, apostrophes, quotes,
dashes and spaces are left out, except between two digits. So `J. P. Crux`, `JP Crux` and `JPCrux`
are one party, but `Fund 1.5` and `Fund 15` are two. Accents and all other marks count. A name with
nothing left, such as `"..."`, is a mistake.

Some rarer marks look like quotes or dashes but still count in a name, such as ʹ, ˮ and ❜. So
`"Macy❜s"` isn't `"Macy's"`, and a conflict between them goes unseen. A `parties` list catches them,
because the odd spelling isn't on it.

## Reading the summary
Each request has one row, which gives its name, its office, its state and any reason.

    claim  london  closed     at 2.000s
    bid    paris   withdrawn  at 3.000s
    reply  paris   refused    conflicts with claim in london over Acme, a former client
    lease  tokyo   accepted   to be closed, as its office is down
    audit  london  accepted   reopened
    loan   paris   closed     at 4.000s; reopen refused: conflicts with audit in london over Crux
    sale   tokyo   closed     at 5.000s; reopen undecided
    2 accepted, 1 refused, 0 waiting, 3 closed, 1 withdrawn

A row reads `waiting` while its request or its latest reopen waits. If that reopen has been closed
too, the row reads `closed`, and ends with `reopen undecided`. A closed row's time is that of the
latest close whose request or reopen has been accepted. If a reopen is accepted after its close, the
line that accepts it says that it has already closed, and when.

The last two totals are only printed if the scenario has a `close` line.

## How an office decides
There's no head office. Each office decides its own requests, from the logs that they all exchange.

1. An office writes each new request in its own log, stamped with the time, or later if need be to
   come after all that it has filed, closed or acknowledged. Requests and closes take turns by their
   stamps.
2. It keeps sending its log to each peer. When it reads a new request, it logs an acknowledgment.
3. A request waits until every peer's log has acknowledged it. Whatever a peer files or closes after
   that has a later turn, so the office has now seen all that's ahead of this one.
4. It's refused if a rival ahead of it was accepted and, at its turn, hadn't closed or was still
   cooling. Otherwise it waits if an undecided rival ahead of it could refuse it, and else is
   accepted.

A reopen goes through the same steps as a new request, since a rival may have been accepted while the
engagement was closed.

A request that waits behind a rival is only checked again when that rival has an outcome, or another
is accepted that refuses it (src/backlog.stet).

The price of never guessing is that one silent office holds up every new request in the firm.

## What's proved
A firm relies on these four rules, and each is proved of what the offices write in their logs.

- Two conflicting engagements are never open at the same time, even if they only conflict through
  listed parent companies.
- Silence is never consent. No request is accepted or refused until every other office has
  acknowledged it.
- Every refusal names a rival that was really accepted, and the party that they conflict over.
- Once an engagement has closed, no later request against its client is accepted if it's filed during
  the cooling.

It's only tested that every request gets an answer, that a cooling isn't too long, that two spellings
of a name match, and that what's printed agrees with the logs. The rest of this section gives each
proof exactly, with its limits.

### Of the offices' logs
These rules hold for any number of offices, with any messages delayed, lost, repeated or reordered,
any restarts and any clock readings (src/firm.stet). They assume that offices don't lie, and that an
office's log is on its disk before it's sent. Each reopen counts here as a request of its own, with
its own turn, verdict and close.

- Two conflicting engagements are never open at the same time. If both have been accepted, one was
  closed before the other's turn.
- A request against a closed engagement's client is never accepted if its turn is after that
  engagement's and it was filed before the cooling ended. That goes by the two offices' own clocks.
  A refused reopen has no cooling.
- No request is accepted or refused until every other office has acknowledged it.
- Every refusal names a rival that was accepted, and a party that's on opposite sides of the two. If
  the rival had closed before the request's turn, it was still cooling, and the request is against
  its former client.
- Closing an open engagement or a reopen ends it. Closing a new request that's still waiting withdraws
  it. Nothing else ends a request.
- Reopening a closed engagement files it again with the same name and parties. Reopening anything
  else files nothing.
- Nothing is taken out of an office's own log, and no verdict changes. So a restart loses no request,
  close, withdrawal or reopen that was logged, and a withdrawn request is never accepted or refused.
- Nothing that happens later changes a refusal's rival or party, or whether it was for a former client.

### Of the scenario as it's written
These proofs start once the scenario's lines are split into words, take the rule for matching two
spellings as given, and stop at the offices' logs (src/guarantee.stet, src/scenario.stet).

- Two `request` lines that conflict, directly or through `parent` lines, are only both accepted if one
  was closed before the other's turn. That counts every party that they name, and their reopens too.
- A request is only closed or withdrawn if some `close` line names it. The proof doesn't say when, or
  how often, so it's only tested that a reopened engagement stays open until its next `close` line.
- An accepted reopen has just the parties in its `request` line.
- A scenario with a list of parties only runs if every party in its `request` and `parent` lines is on
  the list.

### Of the program's parts
- A scenario that's read has every ownership and every request in its lines, and no other request.
  Each side names just the parties that its line gives (src/meaning.stet, src/scenario.stet).
- The simulator runs all of the scenario's offices, and files only its requests, unchanged
  (src/simulator.stet).
- The function that words a closed row is only given a request or reopen that was accepted
  (src/summary.stet). That it's the latest one, and what the row then says, is only tested.
- A side of an engagement counts the parties that it names, every listed company above them, and no
  others (src/parties.stet).
- An office reads all of a message, unless it has missed an earlier part of that log. It acknowledges
  every request that it reads, and no other (src/office.stet).
- A request is only told to wait for acknowledgments that its office hasn't read, or for a rival ahead
  of it whose outcome its office hasn't read. A wait names every office whose acknowledgment is
  missing (src/decision.stet).

It isn't proved that the program never panics, and the proofs are about runs that finish. The program
checks that each entry may come next in its log as it's added.

## What's only tested
- Once the faults are mended, every request is filed, and gets an answer or is withdrawn. The printed
  answers are those of one clerk who takes the requests, closes and reopens in turn (src/clerk.tests).
- An office checks a waiting request again as soon as its answer or its wait changes
  (src/simulator.tests), and a backlog doesn't slow other requests (test/waiting.sh).
- An office takes up its waiting requests and reopens again after a restart.
- Every `close` and `reopen` line is carried out, at its time or in order after a restart, and nothing
  else reopens an engagement.
- The offices are given the scenario's cooling and the right time, and a cooling starts no later than
  its close.
- A line is split correctly into words and a comment, the spellings of a name match, and what could be
  misread is refused (src/lexer.tests, src/names.tests).
- Adding a list of all the parties changes no verdict, the right spelling is printed, and the message
  for a party that isn't listed names it.
- The reader accepts a sound scenario, adds no ownership of its own, refuses a wrong close or reopen,
  and reads offices, times, the cooling and faults as they're written.
- The simulator carries out each delay, loss, cut, crash and restart as described above, and stamps
  requests, closes and reopens in the right order.
- The generator makes sound scenarios, and the printed explanations and summary are right. The proofs
  about refusals are of what's logged, so it's only tested that the printed line gives the same reason.

`stet prove` checks the proofs, and `stet test --scripts` runs the tests. Those in src/end_to_end/
run the whole command, with a file for each subject, and the scripts in test/ run large scenarios.

## Speed and size
With 5 offices, 20,000 generated requests take about a second, and 50,000 about 3 s and 300 MB. A cut
or slow link adds little, and nor does a waiting request with 10,000 clients. 150,000 requests on the
two sides of one dispute take a few seconds, and so do 50,000 that are each closed before the next,
or 50,000 reopens.

These are still slow:

- **Many restarts.** An office reads every log again after each one. With 1,000 faults, 50,000
  requests take about 30 s.
- **Many offices.** Each acknowledges every request, and reads all the others' acknowledgments. 5,000
  requests take 7 s in 30 offices, and 500 take 25 s in 100.
- **Rivals' reopens that are closed while they're undecided,** as when two take turns during an
  outage. Time grows with the square of their number: 4,000 take 0.1 s, and 50,000 take 8 s, or 15 s
  with a cooling.
- **Many requests whose waits keep changing.** Each new wait is recorded, even with `--summary`. So
  5,000 requests behind 5,000 rivals that are withdrawn one by one take 5 s and 2 GB, and twice as many
  of each take four times that.
- **A very long backlog.** Clearing it takes time that grows with its square, which only shows past
  50,000 requests. Those take about a second, and 200,000 take 12 s.
