// Checks a scenario's printed answers against one clerk, who takes its requests in turn. The clerk
// shares no code with the reader, the offices or the simulator.
import unicode
import ./scenario
import ./simulator
import ./story { Story }

table Company | written: Str         | respelled: Str       | repunctuated: Str {
  acme        | "Acme"               | "ACME"               | "A.C.M.E."
  rail        | "Acme Rail"          | "acme \t rail"       | "Acme-Rail"
  macy        | `"Macy's"`           | `" MACY'S "`         | "Macys"
  kohl        | `"Kohl's"`           | `"kohl's"`           | `"‘Kohl s’"`
  fund        | `"Fund #2"`          | `Fund "#2"`          | `"Fund# 2."`
  marks       | `"Marks and Sparks"` | `Marks "AND" Sparks` | "Marks-and-Sparks"
  sparks      | "Sparks"             | `"Sparks"`           | `"Spark's"`
  cafe        | `"Café, Inc."`       | `"CAFÉ,  INC."`      | "CaféInc"
}

type Spelling = written | respelled | repunctuated
data Mention { company: Company, spelling: Spelling }
type Mentions = List<Mention> where 1 <= it.size <= 3

fn Mention.text(self) -> Str {
  match @spelling {
    :written => @company.written
    :respelled => @company.respelled
    :repunctuated => @company.repunctuated
  }
}

fn write(mentions: Mentions) -> Text { mentions.map(one => one.text()).join(" and ") }

// How each company is printed, which is as it was first read.
type Names { printed: Map<Company, Text> = Map() }

fn Names.read(edit self, mentions: [Mention]) {
  for one in mentions {
    _ = @printed.get_or_insert(one.company, plain(one.text().replace(`"`, "")))
  }
}

fn Names.joined(self, mentions: Mentions) -> Text {
  Set.of(mentions.map(one => one.company)).map(company => copy @printed[company]).join(" and ")
}

data Ownership { owners: Mentions, owned: Mentions }
type Ownerships = List<Ownership> where it.size <= 3  // With more, nearly everyone is related.

type Place = a | b | c

type Step = request(Place, Mentions, Mentions) | pause(u8) | crash(Place) | restart(Place)

// The companies that are mentioned, and all that are above them.
fn family(mentions: Mentions, ownerships: Ownerships) -> Set<Company> {
  var found = Set.of(mentions.map(one => one.company))
  for _ in ownerships {
    for Ownership { owners, owned } in ownerships {
      if owned.any(one => found.has(one.company)) { found.extend(owners.map(one => one.company)) }
    }
  }

  found
}

data Case { name: Text, place: Place, clients: Set<Company>, opponents: Set<Company> }

fn Case.contested(self, other: Case) -> Set<Company> {
  @clients.intersection(other.opponents).union(@opponents.intersection(other.clients))
}

// `rank` counts the requests that its office had already filed in that millisecond.
data Filing { time: Int, rank: Int, case: Case }

type Clerk { now: Int = 0, held: Map<Place, List<Case>> = Map(), filings: List<Filing> = [] }

fn Clerk.file(edit self, case: Case) {
  if edit @held.get(case.place) is some(cases) { return cases.push(case) }
  rank = @filings.count(other => other.time == @now and other.case.place == case.place)
  @filings.push(Filing { time: @now, rank, case })
}

fn Clerk.restart(edit self, place: Place) {
  cases = @held.swap_remove(place) else return
  for case in cases { @file(case) }
}

// An accepted rival, and a company that it's on the other side of.
data Cause { rival: Case, company: Company }

// Each request, and the causes that its refusal may name. If it has none, it's accepted.
fn Clerk.answers(self) -> List<(Case, List<Cause>)> {
  var accepted = List<Case>(), answers = List<(Case, List<Cause>)>()
  for Filing { case, .. } in @filings.sorted_by(one => (one.time, one.rank, Int(one.case.place))) {
    var causes = List<Cause>()
    for rival in accepted {
      for company in case.contested(rival) { causes.push(Cause { rival, company }) }
    }

    if causes.is_empty() { accepted.push(case) }
    answers.push((case, causes))
  }

  answers
}

fn Cause.row(self, case: Case, names: Names) -> Text {
  "{case.name} {case.place.name} refused conflicts with "
    + "{@rival.name} in {@rival.place.name} over {names.printed[@company]}"
}

// Whether the line tells the refusal, and ties the right side of each request to the company.
fn Cause.is_told(self, case: Case, names: Names, line: Str) -> Bool {
  party = names.printed[@company]
  (pro, con) = if case.clients.has(@company) { (case, @rival) } else { (@rival, case) }
  (first, some(second)) = line.cut_text(", and {con.name} is against ") else return false
  start = "s {case.place.name} refuses {case.name}: {@rival.name} in {@rival.place.name} "
    + "was accepted. they conflict over {party}: {pro.name} is for "
  first.contains(start) and [first, second].all(tie => tie.trim_suffix(")").ends_with(party))
}

fn parse(text: Str) -> scenario.Scenario { scenario.parse(text.lines().map(line => copy line)) }

fn plain(line: Str) -> Text { unicode.lower(line).words().list().join(" ") }
fn plain_lines(text: Str) -> List<Text> { text.lines().map(line => plain(line)) }

// The lines of the events and of the summary, with single spaces and in lower case.
fn output(text: Str, seed: u64) -> (List<Text>, List<Text>) {
  script = parse(text)
  simulation = simulator.run(script, seed)
  story = Story { scenario: script, simulation }
  var told = ""
  story.tell(line => told.add("{line}\n"))
  (plain_lines(told), plain_lines(story.summary()))
}

// The drawn lines, and then every company. The list may change how they're printed, but no answer.
fn party_list(lines: [Mentions], edit names: Names) -> Text {
  var text = ""
  for line in lines + Company.all.map(company => [Mention { company, spelling: :written }]) {
    names.read(line)
    text.add("parties {write(line)}  # a comment\n")
  }

  text
}

test "from a scenario's text to its output, every answer is the clerk's" (
  ownerships: Ownerships,
  listed: List<Mentions>?,
  steps: List<Step>,
  seed: u64,
) {
  var names = Names {}
  declarations = "offices a b c\n"
    + ownerships.map(one => "parent {write(one.owners)} owns {write(one.owned)}\n").join("")
    + (if listed is some(lines) { party_list(lines, edit names) } else { "" })
  for one in ownerships { names.read(one.owned + one.owners) }

  var clerk = Clerk {}, text = "delay 0ms to 200ms\nloss 30%\n", filing_lines = List<Text>()
  for index, step in steps + Place.all.map(place => Step.restart(place)) {
    match step {
      :request(place, ours, theirs) => {
        line = "request r{index} in {place.name} for {write(ours)} against {write(theirs)}"
        (clients, opponents) = (family(ours, ownerships), family(theirs, ownerships))
        if not clients.intersection(opponents).is_empty() {
          expect parse(declarations + line) fails scenario.Mistake { .. }
          continue
        }

        text.add("at {clerk.now}ms {line}  # a comment\n")
        names.read(ours + theirs)
        filing_lines.push(
          "s {place.name} files r{index}, for {names.joined(ours)} against {names.joined(theirs)}"
        )
        clerk.file(Case { name: "r{index}", place, clients, opponents })
      }
      :pause(length) => clerk.now += length
      :crash(place) => {
        text.add("at {clerk.now}ms crash {place.name}\n")
        _ = clerk.held.get_or_insert(place, [])
      }
      :restart(place) => {
        text.add("at {clerk.now}ms restart {place.name}\n")
        clerk.restart(place)
      }
    }
  }

  (told, rows) = output(text + declarations, seed)
  expect rows.size == clerk.filings.size + 1
  expect told.count(line => line.words().get(2) is some("accepts" | "refuses"))
    == clerk.filings.size
  for filing in filing_lines { expect told.any(line => line.ends_with(filing)) }
  for (case, causes) in clerk.answers() {
    if causes.is_empty() {
      expect rows.has("{case.name} {case.place.name} accepted")
      expect told.any(line => line.contains("s {case.place.name} accepts {case.name}: "))
    } else {
      expect causes.any(
        cause => rows.has(cause.row(case, names))
          and told.any(line => cause.is_told(case, names, line))
      )
    }
  }
}
