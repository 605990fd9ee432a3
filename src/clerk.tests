// Checks a scenario's printed answers against one clerk, who takes its requests in turn. The clerk
// shares no code with the reader, the offices or the simulator.
import unicode
import ./scenario
import ./simulator
import ./story { Story }

table Company | written: Str         | respelled: Str       | printed: Str {
  acme        | "Acme"               | "ACME"               | "acme"
  rail        | "Acme Rail"          | "acme \t rail"       | "acme rail"
  macy        | `"Macy's"`           | `" MACY'S "`         | "macy's"
  kohl        | `"Kohl's"`           | `"kohl's"`           | "kohl's"
  fund        | `"Fund #2"`          | `Fund "#2"`          | "fund #2"
  marks       | `"Marks and Sparks"` | `Marks "AND" Sparks` | "marks and sparks"
  sparks      | "Sparks"             | `"Sparks"`           | "sparks"
  cafe        | `"Café, Inc."`       | `"CAFÉ,  INC."`      | "café, inc."
}

data Mention { company: Company, is_respelled: Bool }
type Mentions = List<Mention> where 1 <= it.size <= 3

fn write(mentions: Mentions) -> Text {
  mentions
    .map(one => if one.is_respelled { one.company.respelled } else { one.company.written })
    .join(" and ")
}

data Ownership { owners: Mentions, owned: Mentions }
type Ownerships = List<Ownership> where it.size <= 3  // With more, nearly everyone is related.

type Place = a | b | c

type Step = request(Place, Mentions, Mentions) | pause(u8) | crash(Place) | restart(Place)

// The companies that are mentioned, and all that are above them.
fn family(mentions: Mentions, ownerships: Ownerships) -> Set<Company> {
  var found = Set.of(mentions.map(one => one.company))
  for _ in ownerships {
    for Ownership { owners, owned } in ownerships {
      if owned.any(one => found.has(one.company)) { found.extend(owners.map(one => one.company)) }
    }
  }

  found
}

data Case { name: Text, place: Place, clients: Set<Company>, opponents: Set<Company> }

fn Case.contested(self, other: Case) -> Set<Company> {
  @clients.intersection(other.opponents).union(@opponents.intersection(other.clients))
}

// `rank` counts the requests that its office had already filed in that millisecond.
data Filing { time: Int, rank: Int, case: Case }

type Clerk { now: Int = 0, held: Map<Place, List<Case>> = Map(), filings: List<Filing> = [] }

fn Clerk.file(edit self, case: Case) {
  if edit @held.get(case.place) is some(cases) { return cases.push(case) }
  rank = @filings.count(other => other.time == @now and other.case.place == case.place)
  @filings.push(Filing { time: @now, rank, case })
}

fn Clerk.restart(edit self, place: Place) {
  cases = @held.swap_remove(place) else return
  for case in cases { @file(case) }
}

// The summary's rows that would be right for each request. A refusal may name any accepted rival.
fn Clerk.right_rows(self) -> List<List<Text>> {
  var accepted = List<Case>(), rows = List<List<Text>>()
  for Filing { case, .. } in @filings.sorted_by(one => (one.time, one.rank, Int(one.case.place))) {
    start = "{case.name} {case.place.name}"
    var refusals = List<Text>()
    for rival in accepted {
      for company in case.contested(rival) {
        cause = "{rival.name} in {rival.place.name} over {company.printed}"
        refusals.push("{start} refused conflicts with {cause}")
      }
    }

    if refusals.is_empty() {
      accepted.push(case)
      rows.push(["{start} accepted"])
    } else {
      rows.push(refusals)
    }
  }

  rows
}

fn parse(text: Str) -> scenario.Scenario { scenario.parse(text.lines().map(line => copy line)) }

// The summary's lines, with single spaces and in lower case.
fn summary_rows(text: Str, seed: u64) -> List<Text> {
  script = parse(text)
  simulation = simulator.run(script, seed)
  summary = Story { scenario: script, simulation }.summary()
  unicode.lower(summary).lines().map(line => line.words().list().join(" "))
}

test "from a scenario's text to its summary, every answer is the clerk's" (
  ownerships: Ownerships,
  steps: List<Step>,
  seed: u64,
) {
  declarations = "offices a b c\n"
    + ownerships.map(one => "parent {write(one.owners)} owns {write(one.owned)}\n").join("")
  var clerk = Clerk {}, text = "delay 0ms to 200ms\nloss 30%\n"
  for index, step in steps + Place.all.map(place => Step.restart(place)) {
    match step {
      :request(place, ours, theirs) => {
        line = "request r{index} in {place.name} for {write(ours)} against {write(theirs)}"
        (clients, opponents) = (family(ours, ownerships), family(theirs, ownerships))
        if not clients.intersection(opponents).is_empty() {
          expect parse(declarations + line) fails scenario.Mistake { .. }
          continue
        }

        text.add("at {clerk.now}ms {line}  # a comment\n")
        clerk.file(Case { name: "r{index}", place, clients, opponents })
      }
      :pause(length) => clerk.now += length
      :crash(place) => {
        text.add("at {clerk.now}ms crash {place.name}\n")
        _ = clerk.held.get_or_insert(place, [])
      }
      :restart(place) => {
        text.add("at {clerk.now}ms restart {place.name}\n")
        clerk.restart(place)
      }
    }
  }

  rows = summary_rows(text + declarations, seed)
  expect rows.size == clerk.filings.size + 1
  for choices in clerk.right_rows() { expect choices.any(row => rows.has(row)) }
}
