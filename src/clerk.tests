// Checks a scenario's printed answers against one clerk, who takes its requests in turn. The clerk
// shares no code with the reader, the offices or the simulator.
import unicode
import ./samples { parse_text }
import ./scenario
import ./simulator
import ./story { Story }
import ./summary

table Company | written: Str         | respelled: Str       | repunctuated: Str {
  acme        | "Acme"               | "ACME"               | "A.C.M.E."
  rail        | "Acme Rail"          | "acme \t rail"       | "Acme-Rail"
  macy        | `"Macy's"`           | `" MACY'S "`         | "Macys"
  kohl        | `"Kohl's"`           | `"kohl's"`           | `"‘Kohl s’"`
  fund        | `"Fund #2"`          | `Fund "#2"`          | `"Fund# 2."`
  marks       | `"Marks and Sparks"` | `Marks "AND" Sparks` | "Marks-and-Sparks"
  sparks      | "Sparks"             | `"Sparks"`           | `"Spark's"`
  cafe        | `"Café, Inc."`       | `"CAFÉ,  INC."`      | "CaféInc"
}

type Spelling = written | respelled | repunctuated
data Mention { company: Company, spelling: Spelling }
type Mentions = List<Mention> where 1 <= it.size <= 3

fn Mention.text(self) -> Str {
  match @spelling {
    :written => @company.written
    :respelled => @company.respelled
    :repunctuated => @company.repunctuated
  }
}

fn write(mentions: Mentions) -> Text { mentions.map(one => one.text()).join(" and ") }

// How each company is printed, which is as it was first read.
type Names { printed: Map<Company, Text> = Map() }

fn Names.read(edit self, mentions: [Mention]) {
  for one in mentions {
    _ = @printed.get_or_insert(one.company, plain(one.text().replace(`"`, "")))
  }
}

fn Names.joined(self, mentions: Mentions) -> Text {
  Set.of(mentions.map(one => one.company)).map(company => copy @printed[company]).join(" and ")
}

data Ownership { owners: Mentions, owned: Mentions }
type Ownerships = List<Ownership> where it.size <= 3  // With more, nearly everyone is related.

type Place = a | b | c

type Step =
  | request(Place, Mentions, Mentions)
  | close(u8)
  | reopen(u8)
  | pause(u8)
  | long_pause
  | crash(Place)
  | restart(Place)

// The companies that are mentioned, and all that are above them.
fn family(mentions: Mentions, ownerships: Ownerships) -> Set<Company> {
  var found = Set.of(mentions.map(one => one.company))
  for _ in ownerships {
    for Ownership { owners, owned } in ownerships {
      if owned.any(one => found.has(one.company)) { found.extend(owners.map(one => one.company)) }
    }
  }

  found
}

// A request, or one of its reopens, which are numbered from 1.
data Case {
  name: Text,
  place: Place,
  clients: Set<Company>,
  opponents: Set<Company>,
  reopen: Int = 0,
}

fn Case.title(self) -> Text {
  if @reopen == 0 { @name } else { "the reopen of {@name}" }
}

fn Case.contested(self, other: Case) -> Set<Company> {
  @clients.intersection(other.opponents).union(@opponents.intersection(other.clients))
}

type Errand = file(Case) | close(Case)
data Done { time: Int, errand: Errand }

fn Errand.case(self) -> read Case {
  match self {
    :file(case) | :close(case) => case
  }
}

type Clerk {
  cooling: Int,
  now: Int = 0,
  held: Map<Place, List<Errand>> = Map(),
  done: List<Done> = [],
}

fn Clerk.ask(edit self, errand: Errand) {
  if edit @held.get(errand.case().place) is some(errands) { return errands.push(errand) }
  @done.push(Done { time: @now, errand })
}

fn Clerk.restart(edit self, place: Place) {
  errands = @held.swap_remove(place) else return
  for errand in errands { @ask(errand) }
}

fn Clerk.close_time(self, case: Case) -> Int? {
  @done.first_where(one => one.errand is :close(closed) and closed == case)?.time
}

// What a close finds depends on the network, so the clerk reads that from the output, and then
// checks it against its own answer.
fn is_told(told: [Text], verb: Str, case: Case) -> Bool {
  told.any(line => line.contains("s {case.place.name} {verb} {case.name}: "))
}

// What takes a turn, in order. An errand's rank counts its office's earlier turns in that
// millisecond.
fn Clerk.turns(self, told: [Text]) -> List<Done> {
  var turns = List<(Int, Done)>()
  for one in @done {
    case = one.errand.case()
    if (one.errand is :close(_) or case.reopen > 0) and not is_told(told, "closes", case) {
      continue
    }

    rank = turns.count(
      ((_, other)) => other.time == one.time
        and other.errand.case().place == one.errand.case().place
    )
    turns.push((rank, one))
  }

  turns.sort_by(((rank, one)) => (one.time, rank, Int(one.errand.case().place)))
  turns.map(turn => copy turn.1)
}

// An accepted rival, and a company that it's on the other side of.
data Cause { rival: Case, company: Company, cooling_end: Int? = none }

// Each request that isn't withdrawn and each reopen of an accepted one, and the causes that its
// refusal may name. If it has none, it's accepted.
fn Clerk.answers(self, told: [Text]) -> List<(Case, List<Cause>)> {
  var open = List<Case>(), closed = List<(Case, Int)>(), answers = List<(Case, List<Cause>)>()
  for Done { time, errand } in @turns(told) {
    case = errand.case()
    if errand is :close(_) {
      if not open.has(case) { continue }  // It's a reopen that was refused.
      open.retain(other => other.name != case.name)
      closed.push((case, time + @cooling))
      continue
    }

    if is_told(told, "withdraws", case) { continue }
    var causes = List<Cause>()
    for rival in open {
      for company in case.contested(rival) { causes.push(Cause { rival, company }) }
    }

    for (rival, cooling_end) in closed {
      if time >= cooling_end { continue }
      for company in rival.clients.intersection(case.opponents) {
        causes.push(Cause { rival, company, cooling_end })
      }
    }

    if causes.is_empty() { open.push(case) }
    answers.push((case, causes))
  }

  answers
}

fn seconds(millis: Int) -> Text { "{(F64(millis) / 1000.0).to_fixed(3)}s" }

fn Cause.reason(self, names: Names) -> Text {
  "conflicts with {@rival.name} in {@rival.place.name} over {names.printed[@company]}"
    + if @cooling_end is none { "" } else { ", a former client" }
}

// What the refusal says of the rival, if it's told at this time.
fn Cause.standing(self, clerk: Clerk, time: Int) -> Text {
  taken = if @rival.reopen == 0 { "was accepted" } else { "was reopened" }
  closed = clerk.close_time(@rival) else return taken
  if @cooling_end is some(end) {
    return "closed at {seconds(closed)}, and its cooling ends at {seconds(end)}"
  }

  if time < closed { taken } else { "{taken}, and was still open at this request's turn" }
}

// Whether the line tells the refusal, and ties the right side of each request to the company.
fn Cause.is_told(self, case: Case, names: Names, clerk: Clerk, line: Str) -> Bool {
  party = names.printed[@company]
  (pro, con) = if case.clients.has(@company) { (case, @rival) } else { (@rival, case) }
  (first, some(second)) = line.cut_text(", and {con.name} is against ") else return false
  time = line.cut('s').0.replace(".", "").to_int() else panic("an event begins with its time")
  start = "s {case.place.name} refuses {case.title()}: {@rival.name} in {@rival.place.name} "
    + "{@standing(clerk, time)}. they conflict over {party}: {pro.name} is for "
  first.contains(start) and [first, second].all(tie => tie.trim_suffix(")").ends_with(party))
}

fn plain(line: Str) -> Text { unicode.lower(line).words().list().join(" ") }
fn plain_lines(text: Str) -> List<Text> { text.lines().map(line => plain(line)) }

// The lines of the events and of the summary, with single spaces and in lower case.
fn output(text: Str, seed: u64) -> (List<Text>, List<Text>) {
  script = parse_text(text)
  simulation = simulator.run(script, seed)
  story = Story { scenario: script, simulation }
  var told = ""
  story.tell(line => told.add("{line}\n"))
  (plain_lines(told), plain_lines(summary.write(story)))
}

// The drawn lines, and then every company. The list may change how they're printed, but no answer.
fn party_list(lines: [Mentions], edit names: Names) -> Text {
  var text = ""
  for line in lines + Company.all.map(company => [Mention { company, spelling: :written }]) {
    names.read(line)
    text.add("parties {write(line)}  # a comment\n")
  }

  text
}

test "from a scenario's text to its output, every answer is the clerk's" (
  ownerships: Ownerships,
  listed: List<Mentions>?,
  cooling: u8,
  steps: List<Step>,
  seed: u64,
) {
  var names = Names {}
  declarations = "offices a b c\n"
    + ownerships.map(one => "parent {write(one.owners)} owns {write(one.owned)}\n").join("")
    + (if listed is some(lines) { party_list(lines, edit names) } else { "" })
  for one in ownerships { names.read(one.owned + one.owners) }

  var clerk = Clerk { cooling: Int(cooling) * 8 }, unclosed = List<Case>(), closed = List<Case>()
  var text = "delay 0ms to 200ms\nloss 30%\ncooling {clerk.cooling}ms\n"
  var filing_lines = List<Text>()
  for index, step in steps + Place.all.map(place => Step.restart(place)) {
    match step {
      :request(place, ours, theirs) => {
        line = "request r{index} in {place.name} for {write(ours)} against {write(theirs)}"
        (clients, opponents) = (family(ours, ownerships), family(theirs, ownerships))
        if not clients.intersection(opponents).is_empty() {
          expect parse_text(declarations + line) fails scenario.Mistake { .. }
          continue
        }

        text.add("at {clerk.now}ms {line}  # a comment\n")
        names.read(ours + theirs)
        filing_lines.push(
          "s {place.name} files r{index}, for {names.joined(ours)} against {names.joined(theirs)}"
        )
        case = Case { name: "r{index}", place, clients, opponents }
        clerk.ask(:file(case))
        unclosed.push(case)
      }
      :close(choice) => if not unclosed.is_empty() {
        case = unclosed.remove(Int(choice) % unclosed.size)
        text.add("at {clerk.now}ms close {case.name}\n")
        clerk.ask(:close(case))
        closed.push(case)
      }
      :reopen(choice) => if not closed.is_empty() {
        var case = closed.remove(Int(choice) % closed.size)
        case.reopen += 1
        text.add("at {clerk.now}ms reopen {case.name}\n")
        clerk.ask(:file(case))
        unclosed.push(case)
      }
      :pause(length) => clerk.now += length
      :long_pause => clerk.now += 1000  // Most requests are decided in this time.
      :crash(place) => {
        text.add("at {clerk.now}ms crash {place.name}\n")
        _ = clerk.held.get_or_insert(place, [])
      }
      :restart(place) => {
        text.add("at {clerk.now}ms restart {place.name}\n")
        clerk.restart(place)
      }
    }
  }

  (told, rows) = output(text + declarations, seed)
  answers = clerk.answers(told)
  expect rows.size == filing_lines.size + 1
  expect told.count(line => line.words().get(2) is some("accepts" | "refuses")) == answers.size
  for filing in filing_lines { expect told.any(line => line.ends_with(filing)) }
  for Done { errand, .. } in clerk.done {
    case = errand.case()
    if case.reopen > 0 or not is_told(told, "withdraws", case) { continue }
    time = clerk.close_time(case) else panic("only a close withdraws a request")
    expect rows.has("{case.name} {case.place.name} withdrawn at {seconds(time)}")
  }

  // Every reopen is either answered, or said to change nothing.
  expect told.count(line => line.contains(" the reopen of ") and line.contains(" changes nothing"))
    == clerk.done.count(one => one.errand is :file(case) and case.reopen > 0)
      - answers.count(((case, _)) => case.reopen > 0)

  var accepted = List<Case>()
  for (case, causes) in answers {
    close_time = clerk.close_time(case)
    if case.reopen == 0 {
      expect is_told(told, "closes", case) == (causes.is_empty() and close_time is not none)
    }

    // A request's row is that of its last answer.
    has_row = answers.all(((other, _)) => other.name != case.name or other.reopen <= case.reopen)
    start = "{case.name} {case.place.name}"
    if causes.is_empty() {
      state = match close_time {
        some(time) => "closed at {seconds(time)}"
        none => if case.reopen == 0 { "accepted" } else { "accepted reopened" }
      }

      if has_row { expect rows.has("{start} {state}") }
      is_first = accepted.all(rival => case.contested(rival).is_empty())
      expect told.any(
        line => line.contains("s {case.place.name} accepts {case.title()}: ")
          and line.cut_text(". it has already closed, at ").0
              .ends_with("no rival ahead of it was accepted")
            == is_first
      )
      accepted.push(case)
    } else {
      state = match accepted.last_where(other => other.name == case.name) {
        some(last) => "closed at {seconds(clerk.close_time(last) else panic("it was reopened"))}; reopen refused:"
        none => "refused"
      }

      expect causes.any(
        cause => (not has_row or rows.has("{start} {state} {cause.reason(names)}"))
          and told.any(line => cause.is_told(case, names, clerk, line))
      )
      if case.reopen == 0 {
        expect told.any(line => line.contains("the close of {case.name} changes nothing"))
          == (close_time is not none)
      }
    }
  }
}
