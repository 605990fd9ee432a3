// Each pair is a company and its parent.
fn parents_of(pairs: [(Str, Str)]) -> Parents {
  var parents = Parents.new()
  for (child, parent) in pairs { parents.add(child, parent) }
  parents
}

fn Parents.suit(self, client: Str, opponent: Str) -> Engagement {
  Engagement { name: "suit", clients: @side([client]), opponents: @side([opponent]) }
}

test "acting for a party conflicts with opposing it" {
  firm = Parents.new()
  expect contested_party(firm.suit("Acme", "Bolt"), firm.suit("Bolt", "Acme")) == "Acme"
  expect contested_party(firm.suit("Acme", "Bolt"), firm.suit("Crux", "Acme")) == "Acme"
  expect contested_party(firm.suit("Acme", "Bolt"), firm.suit("Bolt", "Crux")) == "Bolt"
}

test "sharing a client or an opponent is no conflict" {
  firm = Parents.new()
  expect contested_party(firm.suit("Acme", "Bolt"), firm.suit("Acme", "Crux")) is none
  expect contested_party(firm.suit("Acme", "Bolt"), firm.suit("Crux", "Bolt")) is none
}

test "sister companies conflict through their nearest common parent" {
  firm = parents_of([("Tram", "Rail"), ("Rail", "Acme"), ("Air", "Acme"), ("Acme", "Fund")])
  ours = firm.suit("Tram", "Bolt")
  expect contested_party(ours, firm.suit("Crux", "Air")) == "Acme"
  expect firm.chain(ours.clients, "Acme") == ["Tram", "Rail", "Acme"]
}

test "a joint venture is related to both owners, who aren't related to each other" {
  firm = parents_of([("Venture", "Acme"), ("Venture", "Bolt")])
  expect contested_party(firm.suit("Venture", "X"), firm.suit("Y", "Acme")) == "Acme"
  expect contested_party(firm.suit("Venture", "X"), firm.suit("Y", "Bolt")) == "Bolt"
  expect contested_party(firm.suit("Acme", "X"), firm.suit("Y", "Bolt")) is none
}

type Company = a | b | c | d | e

// The model relaxes every pair until the distances settle. The pairs often form cycles.
test "a family is exactly what's above the named parties, by the shortest chains" (
  pairs: List<(Company, Company)>,
  named: List<Company>,
) {
  var distance = Map.of(named, company => (company, 0))
  for _ in Company.all {
    for (child, parent) in pairs {
      steps = (distance.get(child) else continue) + 1
      distance[parent] = min(steps, distance.get(parent) else steps)
    }
  }

  parents = parents_of(pairs.map(((child, parent)) => (child.name, parent.name)))
  side = parents.side(named.map(company => copy company.name))
  expect side.family.size == distance.size
  for company, steps in distance {
    chain = parents.chain(side, company.name)
    expect chain.size == steps + 1 and side.named.has(chain[0]) and chain[steps] == company.name
    for i in 0..steps { expect parents.listed[chain[i]].has(chain[i + 1]) }
  }
}
