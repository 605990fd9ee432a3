// The scenarios that `generate` makes, and what `run` answers to them.
import server/scenarios { run_command }
import ../main { with_tool }

type FewOffices = Int where 1 <= it <= 5
type Few = Int where 0 <= it <= 20

// A generated request, with the groups that its parties belong to. A company's name begins with its
// group's, so this needs none of the program's reasoning about parents.
data Case { office: Text, client: Text, opponent: Text }

fn cases_in(scenario_text: Str) -> Map<Text, Case> {
  var cases = Map<Text, Case>()
  for line in scenario_text.lines() {
    words = line.words().list()
    ["at", _, "request", name, "in", office, "for", client, ..] = words else continue
    against = words.find("against") else panic("a request has an opponent")
    cases[name] = Case { office, client, opponent: words[against + 1] }
  }

  cases
}

// The groups that the two cases are on opposite sides of.
fn Case.contested_groups(self, other: Case) -> List<Text> {
  var groups = List<Text>()
  if @client == other.opponent { groups.push(@client) }
  if @opponent == other.client { groups.push(@opponent) }
  groups
}

test "in a generated scenario, every request is answered and every printed answer is right" (
  offices: FewOffices,
  requests: Few,
  faults: Few,
  seed: u64,
) with scenarios {
  with_tool(() => {
    recipe = "--offices {offices} --requests {requests} --faults {faults} --seed {seed}"
    input = run_command("generate {recipe}").stdout
    cases = cases_in(input)
    output = run_command("run --summary --seed {seed}", input: input).stdout
    rows = output.lines().map(line => line.words().list())
    expect cases.size == requests and rows.size == requests + 1
    expect input.lines()[0].words().count() == offices + 1
    expect input.count("\nat ") == requests + 2 * faults

    var accepted = Set<Text>()
    for row in rows {
      [name, _, "accepted"] = row else continue
      for other in accepted { expect cases[name].contested_groups(cases[other]).is_empty() }
      accepted.add(name)
    }

    for row in rows[..requests] {
      expect row[1] == cases[row[0]].office
      if accepted.has(row[0]) { continue }
      expect row
          is [name, _, "refused", "conflicts", "with", rival, "in", office, "over", group, ..]
        and accepted.has(rival)
        and cases[rival].office == office
        and cases[name].contested_groups(cases[rival]).has(group)
    }

    expect output.ends_with(
      "{accepted.size} accepted, {requests - accepted.size} refused, 0 waiting\n"
    )
  })
}

test "adding a list of a generated scenario's parties changes nothing that's printed" (
  offices: FewOffices,
  requests: Few,
  faults: Few,
  seed: u64,
) with scenarios {
  with_tool(() => {
    recipe = "--offices {offices} --requests {requests} --faults {faults} --seed {seed}"
    input = run_command("generate {recipe}").stdout

    // Every generated company is in a parent line.
    list = input.lines()
      .filter_map(line => line.strip_prefix("parent "))
      .map(companies => "parties {companies.replace(" owns ", " and ")}\n")
      .reversed()
      .join("")
    unlisted = run_command("run --seed {seed}", input: input)
    expect unlisted.exit_code == 0
    expect run_command("run --seed {seed}", input: input + list) == unlisted
  })
}

test "generate adds closes of different requests, and leaves its other lines alone" (
  offices: FewOffices,
  closes: Few,
  unclosed: Few,
  faults: Few,
  seed: u64,
) with scenarios {
  with_tool(() => {
    recipe = "--offices {offices} --requests {closes + unclosed} --faults {faults} --seed {seed}"
    input = run_command("generate {recipe} --closes {closes}").stdout
    expect input.count(" close ") == closes
    expect input.lines().filter(line => not line.contains(" close "))
      == run_command("generate {recipe}").stdout.lines()

    // The reader would refuse a close that's early, repeated or of an unknown request.
    output = run_command("run --summary --seed {seed}", input: input)
    expect output.exit_code == 0 and output.stdout.contains(" 0 waiting")
    if offices > 1 {
      expect output.stdout.count("withdrawn  at") >= closes.ceil_div(3)
    }
  })
}

test "generate closes some requests late enough, and no more than it has" with scenarios {
  with_tool(() => {
    input = run_command("generate --closes 8").stdout
    expect run_command("run", input: input).stdout.contains("CLOSES")
    expect run_command("generate --closes {each("9", "-1", "1 --requests 0")}").exit_code == 2
  })
}
