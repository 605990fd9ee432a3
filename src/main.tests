// These tests run the real main on a simulated machine.
import server/scenarios { CommandResult, run_command }

const race: Str = embed "../scenarios/race.txt"
const outage: Str = embed "../scenarios/outage.txt"

fn with_tool(scene: fn()) {
  scenarios.run(main, autostart: false, files: [("race", race), ("outage", outage)], scene)
}

fn printed(lines: [Str]) -> CommandResult { CommandResult { stdout: lines.join("\n") + "\n" } }

test "each wait, acceptance and refusal is explained" with scenarios {
  input = """
    offices london paris
    parent Acme owns Rail and Air
    parent Rail owns Tram
    delay 10ms
    request one in london for Tram against Bolt
    request two in paris for Crux and Dyna against Air
    """
  cause = "They conflict over Acme: one is for Tram (owned by Rail, owned by Acme), "
    + "and two is against Air (owned by Acme)"
  with_tool(() => {
    expect run_command("run", input: input) == printed([
      "0.000s  -       every link takes 0.010s",
      "0.000s  london  files one, for Tram against Bolt",
      "0.000s  london  one waits for acknowledgment from paris",
      "0.000s  paris   files two, for Crux and Dyna against Air",
      "0.000s  paris   two waits for acknowledgment from london",
      "0.020s  paris   two waits for the outcome of one in london, which is ahead of it. {cause}",
      "0.020s  london  ACCEPTS one: every office has acknowledged it, and no rival ahead of it was accepted",
      "0.030s  paris   REFUSES two: one in london was accepted. {cause}",
      "",
      "one  london  accepted",
      "two  paris   refused   conflicts with one in london over Acme",
      "1 accepted, 1 refused, 0 waiting",
    ])
  })
}

test "each fault is told, and so is each wait that it causes" with scenarios {
  input = """
    offices a b c d
    delay 10ms
    delay 30ms between a c
    request one in a for X against Y
    at 25ms crash a
    at 26ms request two in a for P against Q
    at 1s crash b
    at 1s cut c a
    at 2s restart a
    at 3s delay 1s to 1m between b d
    at 3s loss 5%
    at 10s heal b c
    """
  with_tool(() => {
    expect run_command("run", input: input) == printed([
      " 0.000s  -  every link takes 0.010s",
      " 0.000s  -  the link between a and c takes 0.030s",
      " 0.000s  a  files one, for X against Y",
      " 0.000s  a  one waits for acknowledgment from b, c and d",
      " 0.020s  a  one waits for acknowledgment from c and d",
      " 0.020s  a  one waits for acknowledgment from c",
      " 0.025s  a  goes down, and decides nothing until it restarts",
      " 0.026s  a  two waits to be filed until a restarts",
      " 1.000s  b  goes down, and decides nothing until it restarts",
      " 1.000s  -  the link between c and a is cut",
      " 2.000s  a  restarts with only its own log, and has to read the others again",
      " 2.000s  a  one waits for acknowledgment from b, c and d",
      " 2.000s  a  files two, for P against Q",
      " 2.000s  a  two waits for acknowledgment from b, c and d",
      " 2.020s  a  one waits for acknowledgment from b and c",
      " 2.020s  a  two waits for acknowledgment from b and c",
      " 3.000s  -  the link between b and d takes 1.000s to 60.000s",
      " 3.000s  -  every link loses 5% of its messages",
      "10.000s  -  the link between b and c is healed",
      "",
      "one  a  waiting  for acknowledgment from b (down) and c (cut off)",
      "two  a  waiting  for acknowledgment from b (down) and c (cut off)",
      "0 accepted, 0 refused, 2 waiting",
    ])
  })
}

test "a refusal says which of the two requests acts for the party" with scenarios {
  input = "offices a\nrequest one in a for X against Y\nrequest two in a for Y against Z"
  with_tool(() => {
    expect run_command("run", input: input).stdout.contains(
      "REFUSES two: one in a was accepted. They conflict over Y: two is for Y, and one is against Y\n"
    )
  })
}

test "every client, opponent, owner and subsidiary counts, wherever it is in its list"
    with scenarios {
  list = each("P and X and Y", "X and P and Y", "X and Y and P")
  (parent, first, second, party) = each(
    ("", "for {list} against A", "for B against P", "P"),
    ("", "for A against {list}", "for P against B", "P"),
    ("parent {list} owns J", "for J against A", "for B against P", "P"),
    ("parent H owns {list}", "for P against A", "for B against H", "H"),
  )
  input = "offices a b\n{parent}\nrequest one in a {first}\nrequest two in b {second}"
  with_tool(() => {
    expect run_command("run --summary", input: input) == printed([
      "one  a  accepted",
      "two  b  refused   conflicts with one in a over {party}",
      "1 accepted, 1 refused, 0 waiting",
    ])
  })
}

test "the summary says what each undecided request is still waiting for" with scenarios {
  input = """
    offices a b c
    at 0s request first in a for X against Y
    at 0s request second in b for Y against X
    at 0s cut a c
    at 1s request third in c for P against Q
    at 2s crash c
    at 3s request fourth in c for R against S
    at 3s request fifth in b for T against U
    """
  with_tool(() => {
    expect run_command("run --summary", input: input) == printed([
      "first   a  waiting  for acknowledgment from c (down)",
      "second  b  waiting  for the outcome of first in a, its rival over X",
      "third   c  waiting  for its own office, which is down",
      "fifth   b  waiting  for acknowledgment from c (down)",
      "fourth  c  waiting  to be filed, as its office is down",
      "0 accepted, 0 refused, 5 waiting",
    ])

    mended = run_command("run --summary", input: "{input}\nat 4s restart c")
    expect mended.stdout.starts_with("first   a  waiting   for acknowledgment from c (cut off)\n")
  })
}

test "the sample scenarios end the same way under any delays" (seed: u64) with scenarios {
  with_tool(() => {
    expect run_command("run race --summary --seed {seed}") == printed([
      "rail-claim  london  accepted",
      "air-claim   paris   refused   conflicts with rail-claim in london over Acme",
      "1 accepted, 1 refused, 0 waiting",
    ])

    expect run_command("run outage --summary --seed {seed}") == printed([
      "patent   tokyo   accepted",
      "defence  london  refused   conflicts with patent in tokyo over Bolt",
      "supply   paris   accepted",
      "2 accepted, 1 refused, 0 waiting",
    ])
  })
}

test "each command follows its seed" with scenarios {
  command = each("run race", "generate")
  with_tool(() => {
    expect run_command("{command} --seed 7") == run_command("{command} --seed 7")
    expect run_command("{command} --seed 7") != run_command("{command} --seed 8")
  })
}

test "each exit code" with scenarios {
  with_tool(() => {
    expect run_command("run --summary", input: "offices a")
      == printed(["0 accepted, 0 refused, 0 waiting"])
    expect run_command("run", input: "offices a\ncrash b")
      == CommandResult { exit_code: 1, stderr: "conflicts: line 2: b isn't one of the offices\n" }
    expect run_command("run x")
      == CommandResult { exit_code: 2, stderr: "conflicts: \"x\": no such file or folder\n" }
    expect run_command("run race --seed soon").exit_code == 2
    expect run_command("generate --offices 0").exit_code == 2
  })
}

type FewOffices = Int where 1 <= it <= 5
type Few = Int where 0 <= it <= 20

// A generated request, with the groups that its parties belong to. A company's name begins with its
// group's, so this needs none of the program's reasoning about parents.
data Case { office: Text, client: Text, opponent: Text }

fn cases_in(scenario_text: Str) -> Map<Text, Case> {
  var cases = Map<Text, Case>()
  for line in scenario_text.lines() {
    words = line.words().list()
    ["at", _, "request", name, "in", office, "for", client, ..] = words else continue
    against = words.find("against") else panic("a request has an opponent")
    cases[name] = Case { office, client, opponent: words[against + 1] }
  }

  cases
}

// The groups that the two cases are on opposite sides of.
fn Case.contested_groups(self, other: Case) -> List<Text> {
  var groups = List<Text>()
  if @client == other.opponent { groups.push(@client) }
  if @opponent == other.client { groups.push(@opponent) }
  groups
}

test "in a generated scenario, every request is answered and every printed answer is right" (
  offices: FewOffices,
  requests: Few,
  faults: Few,
  seed: u64,
) with scenarios {
  with_tool(() => {
    recipe = "--offices {offices} --requests {requests} --faults {faults} --seed {seed}"
    input = run_command("generate {recipe}").stdout
    cases = cases_in(input)
    output = run_command("run --summary --seed {seed}", input: input).stdout
    rows = output.lines().map(line => line.words().list())
    expect cases.size == requests and rows.size == requests + 1
    expect input.lines()[0].words().count() == offices + 1
    expect input.count("\nat ") == requests + 2 * faults

    var accepted = Set<Text>()
    for row in rows {
      [name, _, "accepted"] = row else continue
      for other in accepted { expect cases[name].contested_groups(cases[other]).is_empty() }
      accepted.add(name)
    }

    for row in rows[..requests] {
      expect row[1] == cases[row[0]].office
      if accepted.has(row[0]) { continue }
      expect row
          is [name, _, "refused", "conflicts", "with", rival, "in", office, "over", group, ..]
        and accepted.has(rival)
        and cases[rival].office == office
        and cases[name].contested_groups(cases[rival]).has(group)
    }

    expect output.ends_with(
      "{accepted.size} accepted, {requests - accepted.size} refused, 0 waiting\n"
    )
  })
}

test "a full stop, a comma, a dash or a space hides no conflict" with scenarios {
  in_requests = """
    offices london paris
    request claim in london for Acme Inc against Bolt
    at 1s request reply in paris for Crux against Acme Inc.
    at 2s request third in paris for Dyna against "Acme, Inc."
    """
  in_parents = """
    offices london paris
    parent J. P. Crux owns Sky-Line and "Tilly's"
    request loan in london for JPCrux against Bolt
    at 1s request crash-claim in paris for Dyna against Sky Line
    at 2s request lease in paris for Echo against Tillys
    """
  with_tool(() => {
    expect run_command("run --summary", input: in_requests) == printed([
      "claim  london  accepted",
      "reply  paris   refused   conflicts with claim in london over Acme Inc",
      "third  paris   refused   conflicts with claim in london over Acme Inc",
      "1 accepted, 2 refused, 0 waiting",
    ])

    expect run_command("run --summary", input: in_parents) == printed([
      "loan         london  accepted",
      "crash-claim  paris   refused   conflicts with loan in london over J. P. Crux",
      "lease        paris   refused   conflicts with loan in london over J. P. Crux",
      "1 accepted, 2 refused, 0 waiting",
    ])
  })
}

test "a Hebrew quote, an Armenian apostrophe or an Arabic stretch hides no conflict"
    with scenarios {
  teva = """
    offices london paris
    request claim in london for "טבע בע\\"מ" against Bolt
    at 1s request reply in paris for Crux against "טבע בע\u{05f4}מ"
    """
  others = """
    offices london paris
    request one in london for "ג'ורג'" and "Ժաննա դ'Արկ" and أرامكو and "Fund 1'5" against Bolt
    at 1s request two in paris for Crux against "ג׳ורג׳"
    at 2s request three in paris for Crux against "Ժաննա դ՚Արկ"
    at 3s request four in paris for Crux against أرامـــكو
    at 4s request five in paris for Crux against "Fund 1\u{5f3}5"
    at 5s request six in paris for Crux against "Fund 1\u{640}5"
    """
  with_tool(() => {
    expect run_command("run --summary", input: teva) == printed([
      "claim  london  accepted",
      "reply  paris   refused   conflicts with claim in london over טבע בע\"מ",
      "1 accepted, 1 refused, 0 waiting",
    ])

    expect run_command("run --summary", input: others) == printed([
      "one    london  accepted",
      "two    paris   refused   conflicts with one in london over ג'ורג'",
      "three  paris   refused   conflicts with one in london over Ժաննա դ'Արկ",
      "four   paris   refused   conflicts with one in london over أرامكو",
      "five   paris   refused   conflicts with one in london over Fund 1'5",
      "six    paris   accepted",
      "2 accepted, 4 refused, 0 waiting",
    ])
  })
}

test "accents, other marks and what's between two digits still tell parties apart" with scenarios {
  input = """
    offices london paris
    request one in london for Fund 1.5 and Café Rouge and AT&T against Bolt
    at 1s request two in paris for Crux against Fund 15 and Cafe Rouge and ATT
    at 2s request three in paris for Dyna against Fund-1.5
    """
  with_tool(() => {
    expect run_command("run --summary", input: input) == printed([
      "one    london  accepted",
      "two    paris   accepted",
      "three  paris   refused   conflicts with one in london over Fund 1.5",
      "2 accepted, 1 refused, 0 waiting",
    ])
  })
}

fn mistake(message: Str) -> CommandResult {
  CommandResult { exit_code: 1, stderr: "conflicts: {message}\n" }
}

test "with a list of parties, a misspelling hides no conflict" with scenarios {
  name = each("Acmee Inc", "Bolt or Acme Inc")
  input = """
    offices london paris
    parties Acme Inc and Bolt and Crux
    request claim in london for Acme Inc against Bolt
    at 1s request reply in paris for Crux against {name}
    """
  with_tool(() => {
    expect run_command("run --summary", input: input)
      == mistake("line 4: {name} isn't on the list of parties")
  })
}

test "a list that comes last still catches a missing accent in a parent line" with scenarios {
  input = """
    offices london paris
    parent Nestor owns Acme Air
    request claim in london for Néstor against Bolt
    at 1s request reply in paris for Crux against Acme Air
    parties Néstor and Acme Air and Bolt and Crux
    """
  with_tool(() => {
    expect run_command("run --summary", input: input)
      == mistake("line 2: Nestor isn't on the list of parties")
  })
}

test "the parties lines make one list, whose first spellings are printed" with scenarios {
  input = """
    offices london paris
    parent acme inc owns Acme Air
    parties Acme Inc. and Acme Air and Bolt
    request claim in london for ACME AIR against Bolt
    at 1s request reply in paris for "Smith & Sons" against ACME INC
    at 2s request supply in paris for "Smith & Sons" against Bolt
    parties "Smith & Sons" and ACME INC and Unused Ltd
    """
  with_tool(() => {
    expect run_command("run --summary", input: input) == printed([
      "claim   london  accepted",
      "reply   paris   refused   conflicts with claim in london over Acme Inc.",
      "supply  paris   accepted",
      "2 accepted, 1 refused, 0 waiting",
    ])
  })
}

test "adding a list of a generated scenario's parties changes nothing that's printed" (
  offices: FewOffices,
  requests: Few,
  faults: Few,
  seed: u64,
) with scenarios {
  with_tool(() => {
    recipe = "--offices {offices} --requests {requests} --faults {faults} --seed {seed}"
    input = run_command("generate {recipe}").stdout

    // Every generated company is in a parent line.
    list = input.lines()
      .filter_map(line => line.strip_prefix("parent "))
      .map(companies => "parties {companies.replace(" owns ", " and ")}\n")
      .reversed()
      .join("")
    unlisted = run_command("run --seed {seed}", input: input)
    expect unlisted.exit_code == 0
    expect run_command("run --seed {seed}", input: input + list) == unlisted
  })
}

test "'and' between two offices doesn't make a third" with scenarios {
  input = "offices london and paris\nrequest claim in london for Acme against Bolt\n"
  with_tool(() => {
    expect run_command("run --summary", input: input)
      == mistake("line 1: offices are separated by spaces alone, without \"and\"")
  })
}

test "a comma between two offices doesn't become part of a name" with scenarios {
  input = "offices london, paris\nrequest claim in paris for Acme against Bolt\n"
  with_tool(() => {
    expect run_command("run --summary", input: input)
      == mistake("line 1: offices are separated by spaces alone, without commas")
  })
}

test "a close frees later rivals, outlasts a restart and leaves a refusal alone" with scenarios {
  input = """
    offices london paris
    request claim in london for Acme against Bolt
    at 1s request early in paris for Bolt against Flint
    at 1500ms request lease in paris for Acme against Dyna
    at 2s close claim
    at 2s close early
    at 3s request next in paris for Echo against Acme
    at 4s close lease
    at 5s restart london
    at 5s restart paris
    at 6s request late in paris for Crux against Acme
    """
  with_tool(() => {
    expect run_command("run --summary", input: input) == printed([
      "claim  london  closed    at 2.000s",
      "early  paris   refused   conflicts with claim in london over Bolt",
      "lease  paris   closed    at 4.000s",
      "next   paris   refused   conflicts with lease in paris over Acme",
      "late   paris   accepted",
      "1 accepted, 2 refused, 0 waiting, 2 closed, 0 withdrawn",
    ])
  })
}

test "a rival whose turn comes before a close is refused, however late it's decided"
    with scenarios {
  input = """
    offices london paris tokyo
    request claim in paris for Acme against Bolt
    at 1s cut london paris
    at 2s request before in london for Crux against Acme
    at 3s close claim
    at 3s request tied in london for Dyna against Acme
    at 3s request after in tokyo for Echo against Acme
    at 1m heal london paris
    """
  with_tool(() => {
    expect run_command("run --summary", input: input) == printed([
      "claim   paris   closed    at 3.000s",
      "before  london  refused   conflicts with claim in paris over Acme",
      "tied    london  refused   conflicts with claim in paris over Acme",
      "after   tokyo   accepted",
      "1 accepted, 2 refused, 0 waiting, 1 closed, 0 withdrawn",
    ])
  })
}

test "an office that's down holds its closes and requests in order" with scenarios {
  input = """
    offices london paris
    request claim in london for Acme against Bolt
    at 1s crash london
    at 2s request first in london for Crux against Acme
    at 3s close claim
    at 4s request second in london for Dyna against Acme
    at 5s request meanwhile in paris for Echo against Acme
    at 6s request dropped in london for Flint against Gale
    at 7s close dropped
    at 10s restart london
    at 20s crash london
    at 21s close second
    """
  with_tool(() => {
    expect run_command("run --summary", input: input) == printed([
      "claim      london  closed     at 10.000s",
      "meanwhile  paris   refused    conflicts with claim in london over Acme",
      "first      london  refused    conflicts with claim in london over Acme",
      "second     london  accepted   to be closed, as its office is down",
      "dropped    london  withdrawn  at 10.000s",
      "1 accepted, 2 refused, 0 waiting, 1 closed, 1 withdrawn",
    ])
  })
}

test "a wrong close is given with its own line" with scenarios {
  early = """
    offices london paris
    at 3s close lease
    at 1s request lease in paris for Crux against Dyna
    at 2s request claim in london for Acme against Bolt
    at 1s close claim
    """
  twice = """
    offices london paris
    request claim in london for Acme against Bolt
    at 1s close claim
    at 2s close claim
    """
  with_tool(() => {
    expect run_command("run --summary", input: early)
      == mistake("line 5: claim is closed before it's requested")
    expect run_command("run --summary", input: twice) == mistake("line 4: claim is closed twice")
  })
}

test "each close is explained, whatever it does" with scenarios {
  input = """
    offices a b
    delay 10ms
    request one in a for X against Y
    at 1s request two in b for Y against X
    at 1005ms close one
    at 2s request three in b for Y against X
    at 3s close two
    at 4s crash b
    at 5s request four in a for P against Q
    at 6s close four
    at 7s close three
    """
  with_tool(() => {
    expect run_command("run", input: input) == printed([
      "0.000s  -  every link takes 0.010s",
      "0.000s  a  files one, for X against Y",
      "0.000s  a  one waits for acknowledgment from b",
      "0.020s  a  ACCEPTS one: every office has acknowledged it, and no rival ahead of it was accepted",
      "1.000s  b  files two, for Y against X",
      "1.000s  b  two waits for acknowledgment from a",
      "1.005s  a  CLOSES one: it only counts against rivals that are ahead of this close",
      "1.021s  b  REFUSES two: one in a was accepted, and was still open at this request's turn. "
        + "They conflict over X: one is for X, and two is against X",
      "2.000s  b  files three, for Y against X",
      "2.000s  b  three waits for acknowledgment from a",
      "2.020s  b  ACCEPTS three: every office has acknowledged it, and each accepted rival ahead of it has closed",
      "3.000s  b  the close of two changes nothing, as it was refused",
      "4.000s  b  goes down, and decides nothing until it restarts",
      "5.000s  a  files four, for P against Q",
      "5.000s  a  four waits for acknowledgment from b",
      "6.000s  a  WITHDRAWS four: it was still waiting, and now counts against no request",
      "7.000s  b  the close of three is held until b restarts",
      "",
      "one    a  closed     at 1.005s",
      "two    b  refused    conflicts with one in a over X",
      "three  b  accepted   to be closed, as its office is down",
      "four   a  withdrawn  at 6.000s",
      "1 accepted, 1 refused, 0 waiting, 1 closed, 1 withdrawn",
    ])
  })
}

test "a held close leaves a waiting or refused row as it is" with scenarios {
  input = """
    offices a b
    request open in b for X against Y
    request lost in b for Y against X
    at 1s request filed in b for P against Q
    at 1s crash b
    at 2s request unfiled in b for R against S
    """
  closes = ["lost", "filed", "unfiled"].map(name => "\nat 3s close {name}").join("")
  with_tool(() => {
    expect run_command("run --summary", input: input + closes).stdout
      == run_command("run --summary", input: input).stdout
        .replace("2 waiting\n", "2 waiting, 0 closed, 0 withdrawn\n")
  })
}

test "a withdrawn request holds up nobody, and has no cooling" with scenarios {
  input = """
    offices london paris tokyo
    cooling 90d
    cut london tokyo
    request bid in london for Acme against Bolt
    at 1s request reply in paris for Crux against Acme
    at 2s request stuck in london for Dyna against Echo
    at 3s close bid
    """
  with_tool(() => {
    expect run_command("run --summary", input: input) == printed([
      "bid    london  withdrawn  at 3.000s",
      "reply  paris   accepted",
      "stuck  london  waiting    for acknowledgment from tokyo (cut off)",
      "1 accepted, 0 refused, 1 waiting, 0 closed, 1 withdrawn",
    ])
  })
}

test "cooling covers a former client's relatives, but not its former opponent" with scenarios {
  input = """
    offices london paris
    parent Acme owns Acme Rail and Acme Air
    request claim in london for Acme Rail against Bolt
    at 2s close claim
    at 3s request sister in paris for Crux against Acme Air
    at 4s request switch in paris for Bolt against Acme
    at 5s request other in paris for Bolt against Dyna
    cooling 90d
    """
  with_tool(() => {
    expect run_command("run --summary", input: input) == printed([
      "claim   london  closed    at 2.000s",
      "sister  paris   refused   conflicts with claim in london over Acme, a former client",
      "switch  paris   refused   conflicts with claim in london over Acme, a former client",
      "other   paris   accepted",
      "1 accepted, 2 refused, 0 waiting, 1 closed, 0 withdrawn",
    ])
  })
}

test "a request that's filed just as the cooling ends is free" with scenarios {
  input = """
    offices london paris
    cooling 10s
    request claim in london for Acme against Bolt
    at 2s request lease in london for Flint against Gale
    at 2s close claim
    at 11999ms request soon in paris for Crux against Acme
    at 12s request free in paris for Dyna against Acme
    """
  with_tool(() => {
    expect run_command("run --summary", input: input) == printed([
      "claim  london  closed    at 2.000s",
      "lease  london  accepted",
      "soon   paris   refused   conflicts with claim in london over Acme, a former client",
      "free   paris   accepted",
      "2 accepted, 1 refused, 0 waiting, 1 closed, 0 withdrawn",
    ])
  })
}

test "a close and a refusal each say when the cooling ends" with scenarios {
  input = """
    offices a
    cooling 10s
    request one in a for X against Y
    at 1s crash a
    at 1s close one
    at 2s restart a
    at 3s request two in a for Y against X
    at 4s request three in a for Y against Z
    """
  with_tool(() => {
    expect run_command("run", input: input).stdout.lines()[5..10] == [
      "2.000s  a  CLOSES one: it only counts against rivals that are ahead of this close, "
        + "and against requests that oppose its clients and are filed before 12.000s",
      "3.000s  a  files two, for Y against X",
      "3.000s  a  REFUSES two: one in a closed at 2.000s, and its cooling ends at 12.000s. "
        + "They conflict over X: one is for X, and two is against X",
      "4.000s  a  files three, for Y against Z",
      "4.000s  a  ACCEPTS three: each accepted rival ahead of it has closed, with no cooling that applies to it",
    ]
  })
}

test "generate adds closes of different requests, and leaves its other lines alone" (
  offices: FewOffices,
  closes: Few,
  unclosed: Few,
  faults: Few,
  seed: u64,
) with scenarios {
  with_tool(() => {
    recipe = "--offices {offices} --requests {closes + unclosed} --faults {faults} --seed {seed}"
    input = run_command("generate {recipe} --closes {closes}").stdout
    expect input.count(" close ") == closes
    expect input.lines().filter(line => not line.contains(" close "))
      == run_command("generate {recipe}").stdout.lines()

    // The reader would refuse a close that's early, repeated or of an unknown request.
    output = run_command("run --summary --seed {seed}", input: input)
    expect output.exit_code == 0 and output.stdout.contains(" 0 waiting")
    if offices > 1 {
      expect output.stdout.count("withdrawn  at") >= closes.ceil_div(3)
    }
  })
}

test "generate closes some requests late enough, and no more than it has" with scenarios {
  with_tool(() => {
    input = run_command("generate --closes 8").stdout
    expect run_command("run", input: input).stdout.contains("CLOSES")
    expect run_command("generate --closes {each("9", "-1", "1 --requests 0")}").exit_code == 2
  })
}

test "a reopened engagement keeps its row and its parties, and blocks rivals" with scenarios {
  input = """
    offices london paris
    parent Acme owns Acme Rail and Acme Air
    request claim in london for Acme Rail against Bolt
    at 2s close claim
    at 3s request lease in paris for Flint against Gale
    at 5s reopen claim
    at 8s request reply in paris for Bolt against Dyna
    at 9s request sister in paris for Crux against Acme Air
    """
  with_tool(() => {
    expect run_command("run --summary", input: input) == printed([
      "claim   london  accepted  reopened",
      "lease   paris   accepted",
      "reply   paris   refused   conflicts with claim in london over Bolt",
      "sister  paris   refused   conflicts with claim in london over Acme",
      "2 accepted, 2 refused, 0 waiting, 0 closed, 0 withdrawn",
    ])
  })
}

test "each close starts a full cooling, and leaves the reasons for earlier refusals alone"
    with scenarios {
  input = """
    offices london paris
    cooling 10s
    request claim in london for Acme against Bolt
    at 20s close claim
    at 2s close claim
    at 5s reopen claim
    at 3s request first in paris for Crux against Acme
    at 8s request second in paris for Dyna against Acme
    at 29999ms request third in paris for Echo against Acme
    at 30s request fourth in paris for Flint against Acme
    """
  with_tool(() => {
    expect run_command("run --summary", input: input) == printed([
      "claim   london  closed    at 20.000s",
      "first   paris   refused   conflicts with claim in london over Acme, a former client",
      "second  paris   refused   conflicts with claim in london over Acme",
      "third   paris   refused   conflicts with claim in london over Acme, a former client",
      "fourth  paris   accepted",
      "1 accepted, 3 refused, 0 waiting, 1 closed, 0 withdrawn",
    ])
  })
}

test "reopening a refused or withdrawn request changes nothing, nor does closing it again"
    with scenarios {
  input = """
    offices london paris
    request claim in london for Acme against Bolt
    at 1s request reply in paris for Crux against Acme
    at 2s request bid in paris for Flint against Gale
    at 2s close bid
    at 3s close reply
    at 4s close claim
    at 5s reopen reply
    at 5s reopen bid
    at 7s request late in london for Gale against Echo
    at 9s close bid
    """
  with_tool(() => {
    expect run_command("run --summary", input: input) == printed([
      "claim  london  closed     at 4.000s",
      "reply  paris   refused    conflicts with claim in london over Acme",
      "bid    paris   withdrawn  at 2.000s",
      "late   london  accepted",
      "1 accepted, 1 refused, 0 waiting, 1 closed, 1 withdrawn",
    ])
  })
}

test "an office that's down holds its reopens in order, and a restart loses none" with scenarios {
  input = """
    offices london paris
    request claim in london for Acme against Bolt
    at 1s request lease in london for Flint against Gale
    at 2s request audit in london for Dyna against Echo
    at 3s close lease
    at 3s close audit
    at 4s reopen audit
    at 6s crash london
    at 7s close claim
    at 8s reopen claim
    at 10s restart london
    at 13s restart london
    at 15s request reply in paris for Crux against Acme
    at 20s crash london
    at 21s reopen lease
    at 22s close audit
    """
  with_tool(() => {
    expect run_command("run --summary", input: input) == printed([
      "claim  london  accepted  reopened",
      "lease  london  closed    at 3.000s",
      "audit  london  accepted  to be closed, as its office is down",
      "reply  paris   refused   conflicts with claim in london over Acme",
      "2 accepted, 1 refused, 0 waiting, 1 closed, 0 withdrawn",
    ])
  })
}

test "a wrong reopen is given with its own line, and so is a second close after one"
    with scenarios {
  (lines, message) = each(
    ("at 3s close claim\nat 2s reopen claim", "line 4: claim is reopened when it isn't closed"),
    (
      "at 1s close claim\nat 2s reopen claim\nat 4s reopen claim",
      "line 5: claim is reopened twice with no close between",
    ),
    (
      "at 1s close claim\nat 2s request other in paris for Bolt against Dyna\n"
        + "at 3s reopen claim\nat 5s close other\nat 6s reopen claim",
      "line 7: claim is reopened twice with no close between",
    ),
    (
      "at 1s close claim\nat 2s reopen claim\nat 4s close claim\nat 5s close claim",
      "line 6: claim is closed twice",
    ),
    (
      "at 1s close claim\nat 2s reopen claim\nat 3s reopen lease",
      "line 5: lease isn't one of the requests",
    ),
  )
  input = "offices london paris\nrequest claim in london for Acme against Bolt\n{lines}\n"
  with_tool(() => {
    expect run_command("run --summary", input: input) == mistake(message)
  })
}

test "each reopen is explained, whatever it does" with scenarios {
  input = """
    offices a b
    delay 10ms
    request one in a for X against Y
    at 1s close one
    at 2s request two in b for Y against X
    at 3s reopen one
    at 4s close one
    at 5s close two
    at 6s reopen one
    at 6s request three in b for Z against X
    at 7s close three
    at 8s reopen three
    at 9s crash b
    at 10s reopen two
    at 11s close two
    at 12s request four in a for P against Q
    at 13s close four
    at 14s reopen four
    at 15s close four
    at 16s close one
    at 17s reopen one
    at 18s close one
    """
  cause = "They conflict over X: one is for X, and three is against X"
  with_tool(() => {
    expect run_command("run", input: input).stdout.lines()[8..] == [
      " 3.000s  a  files the reopen of one, for X against Y",
      " 3.000s  a  the reopen of one waits for acknowledgment from b",
      " 3.020s  a  REFUSES the reopen of one: two in b was accepted. "
        + "They conflict over Y: two is for Y, and one is against Y",
      " 4.000s  a  the close of one changes nothing, as its reopen was refused",
      " 5.000s  b  CLOSES two: it only counts against rivals that are ahead of this close",
      " 6.000s  a  files the reopen of one, for X against Y",
      " 6.000s  a  the reopen of one waits for acknowledgment from b",
      " 6.000s  b  files three, for Z against X",
      " 6.000s  b  three waits for acknowledgment from a",
      " 6.020s  b  three waits for the outcome of the reopen of one in a, which is ahead of it. {cause}",
      " 6.020s  a  ACCEPTS the reopen of one: every office has acknowledged it, "
        + "and each accepted rival ahead of it has closed",
      " 6.030s  b  REFUSES three: one in a was reopened. {cause}",
      " 7.000s  b  the close of three changes nothing, as it was refused",
      " 8.000s  b  the reopen of three changes nothing, as it was refused",
      " 9.000s  b  goes down, and decides nothing until it restarts",
      "10.000s  b  the reopen of two is held until b restarts",
      "11.000s  b  the close of two is held until b restarts",
      "12.000s  a  files four, for P against Q",
      "12.000s  a  four waits for acknowledgment from b",
      "13.000s  a  WITHDRAWS four: it was still waiting, and now counts against no request",
      "14.000s  a  the reopen of four changes nothing, as it was withdrawn",
      "15.000s  a  the close of four changes nothing, as it was withdrawn",
      "16.000s  a  CLOSES one: it only counts against rivals that are ahead of this close",
      "17.000s  a  files the reopen of one, for X against Y",
      "17.000s  a  the reopen of one waits for acknowledgment from b",
      "18.000s  a  CLOSES one: if its waiting reopen is accepted, "
        + "it only counts against rivals that are ahead of this close",
      "",
      "one    a  closed     at 16.000s; reopen undecided",
      "two    b  closed     at 5.000s",
      "three  b  refused    conflicts with one in a over X",
      "four   a  withdrawn  at 13.000s",
      "0 accepted, 1 refused, 0 waiting, 2 closed, 1 withdrawn",
    ]
  })
}

const closed_claim = """
  offices london paris
  cooling 10s
  request claim in london for Acme against Bolt
  at 2s close claim
  """

test "an engagement stays closed if a rival is open or cooling when it's reopened" with scenarios {
  (rival_close, rival_row, note, totals) = each(
    ("", "accepted", "", "1 accepted, 0 refused, 0 waiting, 1 closed"),
    (
      "at 4s close reply",
      "closed  at 4.000s",
      ", a former client",
      "0 accepted, 0 refused, 0 waiting, 2 closed",
    ),
  )
  again = each("", "at 6s close claim", "at 5s close claim\nat 7s reopen claim")
  input = """
    {closed_claim}
    at 3s request reply in paris for Bolt against Crux
    {rival_close}
    at 5s reopen claim
    {again}
    """
  state = if note == "" { "closed  " } else { "closed" }
  with_tool(() => {
    expect run_command("run --summary", input: input) == printed([
      "claim  london  {state}  at 2.000s; reopen refused: conflicts with reply in paris over Bolt{note}",
      "reply  paris   {rival_row}",
      "{totals}, 0 withdrawn",
    ])
  })
}

test "a reopen waits for an office that's silent" with scenarios {
  input = "{closed_claim}\nat 3s crash paris\nat 4s reopen claim"
  with_tool(() => {
    expect run_command("run --summary", input: input) == printed([
      "claim  london  waiting  for acknowledgment from paris (down)",
      "0 accepted, 0 refused, 1 waiting, 0 closed, 0 withdrawn",
    ])

    mended = "{input}\nat 5s restart london\nat 6s restart paris"
    expect run_command("run --summary", input: mended).stdout
      .starts_with("claim  london  accepted  reopened\n")
  })
}

test "a close that's held behind a reopen starts a full cooling" with scenarios {
  input = """
    {closed_claim}
    at 3s crash london
    at 4s reopen claim
    at 5s request between in london for Bolt against Crux
    at 6s close claim
    at 20s restart london
    at 29999ms request soon in paris for Dyna against Acme
    at 30s request free in paris for Echo against Acme
    """
  with_tool(() => {
    expect run_command("run --summary", input: input) == printed([
      "claim    london  closed    at 20.000s",
      "between  london  refused   conflicts with claim in london over Bolt",
      "soon     paris   refused   conflicts with claim in london over Acme, a former client",
      "free     paris   accepted",
      "1 accepted, 2 refused, 0 waiting, 1 closed, 0 withdrawn",
    ])
  })
}

test "rivals that are reopened in turn during an outage are decided in turn" with scenarios {
  input = """
    offices london paris tokyo
    cooling 1s
    request claim in london for Acme against Bolt
    at 1s close claim
    at 3s request reply in paris for Bolt against Acme
    at 4s close reply
    at 5s crash tokyo
    at 1d restart tokyo
    at 10s reopen claim
    at 10500ms close claim
    at 11s reopen reply
    at 11500ms close reply
    at 12s reopen claim
    at 12500ms close claim
    at 13s reopen reply
    at 13500ms close reply
    """
  with_tool(() => {
    expect run_command("run --summary", input: input) == printed([
      "claim  london  closed  at 12.500s",
      "reply  paris   closed  at 4.000s; reopen refused: "
        + "conflicts with claim in london over Acme, a former client",
      "0 accepted, 0 refused, 0 waiting, 2 closed, 0 withdrawn",
    ])
  })
}

test "a row doesn't give the close of a reopen that's undecided" with scenarios {
  beside_a_rival = """
    offices london paris
    request claim in london for Acme against Bolt
    at 2s close claim
    at 3s request other in paris for Bolt against Dyna
    at 4s cut london paris
    at 5s reopen claim
    at 20s close claim
    """
  several = """
    offices london paris tokyo
    request claim in london for Acme against Bolt
    at 1s request lease in paris for Flint against Gale
    at 2s close claim
    at 2s close lease
    at 3s reopen claim
    at 5s close claim
    at 6s cut london tokyo
    at 7s reopen claim
    at 8s close claim
    at 9s reopen claim
    at 10s close claim
    at 11s cut paris tokyo
    at 12s reopen lease
    at 13s close lease
    at 30s heal paris tokyo
    """
  with_tool(() => {
    expect run_command("run --summary", input: beside_a_rival) == printed([
      "claim  london  closed    at 2.000s; reopen undecided",
      "other  paris   accepted",
      "1 accepted, 0 refused, 0 waiting, 1 closed, 0 withdrawn",
    ])

    expect run_command("run --summary", input: several) == printed([
      "claim  london  closed  at 5.000s; reopen undecided",
      "lease  paris   closed  at 13.000s",
      "0 accepted, 0 refused, 0 waiting, 2 closed, 0 withdrawn",
    ])
  })
}

test "a refused reopen's row skips an earlier reopen that's undecided" with scenarios {
  // The first reopen waits behind stuck, which the cut keeps undecided.
  input = """
    offices a b c d
    request claim in a for Acme against Bolt
    at 1s close claim
    at 2s cut c d
    at 3s request stuck in c for Crux against Acme
    at 4s reopen claim
    at 5s close claim
    at 6s request other in b for Bolt against Dyna
    at 7s reopen claim
    """
  with_tool(() => {
    expect run_command("run --summary", input: input).stdout.lines()[0]
      == "claim  a  closed    at 1.000s; reopen refused: conflicts with other in b over Bolt"
  })
}

test "a reopen that's accepted after its close is said to have closed" with scenarios {
  // The acceptance comes at 3.020s, after a close that's written for that time.
  (close, note) = each(
    ("3010ms", ". It has already closed, at 3.010s"),
    ("3020ms", ". It has already closed, at 3.020s"),
    ("3021ms", ""),
  )
  input = "{closed_claim}\ndelay 10ms\nat 3s reopen claim\nat {close} close claim"
  acceptance = "ACCEPTS the reopen of claim: "
  with_tool(() => {
    expect run_command("run", input: input).stdout.contains(
      "3.020s  london  {acceptance}every office has acknowledged it, "
        + "and no rival ahead of it was accepted{note}\n"
    )

    // With one office, it's accepted and then closed within a millisecond.
    alone = "offices a\nrequest claim in a for X against Y\nclose claim\nreopen claim\nclose claim"
    expect run_command("run", input: alone).stdout
      .contains("{acceptance}no rival ahead of it was accepted\n")
  })
}
