// Finds a log's requests by the parties on one of their sides.
import ./log { Position }
import ./parties { Party, Side }

pub type PartyIndex { positions: Map<Party, List<Position>> = Map() }

pub fn PartyIndex.new() -> PartyIndex { PartyIndex {} }

pub spec fn PartyIndex.has(self, party: Party, position: Position) -> Bool {
  @positions.get(party) is some(positions) and positions.has(position)
}

pub spec fn PartyIndex.has_side(self, side: Side, position: Position) -> Bool {
  every party in side.family { @has(party, position) }
}

pub fn PartyIndex.add(edit self, side: Side, position: Position) {
  claim @has_side(side, position)
  claim every party: Party, earlier: Position {
    if (old self).has(party, earlier) { @has(party, earlier) }
  }

  for party in side.family { @positions.get_or_insert(party, []).push(position) }
}

// The positions of the requests that share a party with the side. One may come more than once.
pub fn PartyIndex.find(self, side: Side) -> List<Position> {
  claim every party in side.family {
    every position: Position {
      if @has(party, position) { result.has(position) }
    }
  }

  var found = List<Position>()
  for party in side.family {
    if @positions.get(party) is some(positions) { found.extend(positions) }
  }

  found
}
