// Who is related to whom, and when two engagements conflict.

pub type Party = Text

// The firm's list of parent companies. A company may have several, and two may own each other.
pub type Parents { listed: Map<Party, List<Party>> = Map() }

pub fn Parents.new() -> Parents { Parents {} }

pub spec fn Parents.lists(self, child: Party, parent: Party) -> Bool {
  @listed.get(child) is some(parents) and parents.has(parent)
}

pub fn Parents.add(edit self, take child: Party, take parent: Party) {
  claim @lists(old child, old parent)
  claim every below: Party, above: Party {
    @lists(below, above)
      == ((old self).lists(below, above) or (below == old child and above == old parent))
  }

  @listed.get_or_insert(child, []).push(parent)
}

pub spec fn Parents.grows_into(self, later: Parents) -> Bool {
  every child: Party, parent: Party {
    if @lists(child, parent) { later.lists(child, parent) }
  }
}

pub fn Parents.add_all(edit self, children: [Party], parents: [Party]) {
  claim every below: Party, above: Party {
    @lists(below, above)
      == ((old self).lists(below, above) or (children.has(below) and parents.has(above)))
  }

  for parent in parents {
    spec before = self
    for j, child in children {
      invariant every below: Party, above: Party {
        @lists(below, above)
          == (before.lists(below, above) or (children[..j].has(below) and above == parent))
      }

      @add(child, parent)
    }
  }
}

// One side of an engagement.
pub type Side {
  pub readonly named: List<Party>,
  // The named parties and every company above them, nearest first.
  pub readonly family: Set<Party>,
}

// Whether the set has the named parties, and the listed parents of everything in it.
pub spec fn Parents.covers(self, named: [Party], family: Set<Party>) -> Bool {
  (every party in named { family.has(party) })
    and (every child, parents in @listed {
      if family.has(child) {
        every parent in parents { family.has(parent) }
      }
    })
}

pub fn Parents.side(self, named: [Party]) -> Side {
  claim result.named == named

  // The family has every company above the named parties, and no others.
  claim @covers(named, result.family)
  claim every other: Set<Party> {
    if @covers(named, other) {
      every party in result.family { other.has(party) }
    }
  }

  var family = Set<Party>(), queue = copy named, next = 0
  while next < queue.size {
    invariant every at in 0..next { family.has(queue[at]) }
    invariant every child, parents in @listed {
      if family.has(child) {
        every parent in parents { queue.has(parent) }
      }
    }

    invariant every other: Set<Party> {
      if @covers(named, other) {
        every party in queue { other.has(party) }
      }
    }

    party = copy queue[next]
    next += 1
    if family.has(party) { continue }
    if @listed.get(party) is some(parents) { queue.extend(parents) }
    family.add(party)
  }

  Side { named, family }
}

// The shortest line of owners from one of the side's named parties up to `top`, with both ends.
pub fn Parents.chain(self, side: Side, top: Party) -> List<Party> {
  require side.family.has(top)

  // The family is in order of distance, so the first child that's seen is the nearest.
  var nearest_child = Map<Party, Party>()
  for child in side.family {
    parents = @listed.get(child) else continue
    for parent in parents { _ = nearest_child.get_or_insert(parent, child) }
  }

  var chain: List<Party> = [top]
  while not side.named.has(chain[chain.size - 1]) {
    chain.push(nearest_child[chain[chain.size - 1]])
  }

  chain.reversed()
}

pub fn Side.shared_party(self, other: Side) -> Party? {
  claim (result is none) == every party in @family { not other.family.has(party) }
  claim if result is some(party) { @family.has(party) and other.family.has(party) }

  for party in @family {
    if other.family.has(party) { return party }
  }

  none
}

pub data Engagement { name: Text, clients: Side, opponents: Side }

// Whether taking both engagements would put the firm both for and against this party.
pub spec fn is_on_both_sides(party: Party, a: Engagement, b: Engagement) -> Bool {
  (a.clients.family.has(party) and b.opponents.family.has(party))
    or (a.opponents.family.has(party) and b.clients.family.has(party))
}

// Whether the second engagement is against one of the first one's clients.
pub spec fn turns_on_client(a: Engagement, b: Engagement) -> Bool {
  any party in a.clients.family { b.opponents.family.has(party) }
}

pub spec fn conflict(a: Engagement, b: Engagement) -> Bool {
  (any party in a.clients.family { b.opponents.family.has(party) })
    or (any party in b.clients.family { a.opponents.family.has(party) })
}

// A party that causes a conflict between the two, or none if the firm can take both.
pub fn contested_party(a: Engagement, b: Engagement) -> Party? {
  claim (result is not none) == conflict(a, b)
  claim if result is some(party) { is_on_both_sides(party, a, b) }

  a.clients.shared_party(b.opponents) else a.opponents.shared_party(b.clients)
}
