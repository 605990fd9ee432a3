// Finds a log's requests by the parties on their sides.
import ./log { Position }
import ./parties { Engagement, Party, Side }

type SideIndex { positions: Map<Party, List<Position>> = Map() }
  claim every _, positions in @positions { positions.is_sorted() }

spec fn SideIndex.has(self, party: Party, position: Position) -> Bool {
  @positions.get(party) is some(positions) and positions.has(position)
}

fn SideIndex.add(edit self, party: Party, position: Position) {
  claim every other: Party, at: Position {
    @has(other, at) == ((old self).has(other, at) or (other == party and at == position))
  }

  edit positions = @positions.get_or_insert(party, [])
  positions.insert(positions.partition_point(at => at < position), position)
}

fn SideIndex.remove(edit self, party: Party, position: Position) {
  claim every other: Party, at: Position {
    @has(other, at) == ((old self).has(other, at) and not (other == party and at == position))
  }

  edit positions = @positions[party]
  start = positions.partition_point(at => at < position)
  positions.remove_range(start, positions.partition_point(at => at <= position))
  if positions.is_empty() { @positions.swap_remove(party) }
}

// For each of the side's parties, the first position that's listed under it and counts.
fn SideIndex.firsts(self, side: Side, counts: fn(Position) -> Bool) -> List<Position> {
  claim every first in result {
    counts(first) and any party in side.family { @has(party, first) }
  }

  claim every party in side.family {
    every position: Position {
      if @has(party, position) and counts(position) {
        any first in result { first <= position }
      }
    }
  }

  var found = List<Position>()
  for party in side.family {
    positions = @positions.get(party) else continue
    if positions.find_where(counts) is some(index) { found.push(positions[index]) }
  }

  found
}

// For each of the side's parties, the last position that's listed under it and counts.
fn SideIndex.lasts(self, side: Side, counts: fn(Position) -> Bool) -> List<Position> {
  claim every last in result {
    counts(last) and any party in side.family { @has(party, last) }
  }

  claim every party in side.family {
    every position: Position {
      if @has(party, position) and counts(position) {
        any last in result { last >= position }
      }
    }
  }

  var found = List<Position>()
  for party in side.family {
    positions = @positions.get(party) else continue
    if positions.find_last_where(counts) is some(index) { found.push(positions[index]) }
  }

  found
}

// The positions that are listed under the side's parties, past those at the start that are skipped.
fn SideIndex.tails(self, side: Side, is_skipped: fn(Position) -> Bool) -> List<Position> {
  var found = List<Position>()
  for party in side.family {
    positions = @positions.get(party) else continue
    found.extend(positions[positions.partition_point(is_skipped)..])
  }

  found
}

pub type PartyIndex { by_client: SideIndex = SideIndex {}, by_opponent: SideIndex = SideIndex {} }

pub fn PartyIndex.new() -> PartyIndex { PartyIndex {} }

// Whether the position is listed under just this engagement's parties.
pub spec fn PartyIndex.lists(self, position: Position, engagement: Engagement) -> Bool {
  every party: Party {
    @by_client.has(party, position) == engagement.clients.family.has(party)
      and @by_opponent.has(party, position) == engagement.opponents.family.has(party)
  }
}

pub spec fn PartyIndex.omits(self, position: Position) -> Bool {
  every party: Party {
    not @by_client.has(party, position) and not @by_opponent.has(party, position)
  }
}

pub spec fn PartyIndex.differs_only_at(self, position: Position, before: PartyIndex) -> Bool {
  every party: Party, at: Position {
    if at != position {
      @by_client.has(party, at) == before.by_client.has(party, at)
        and @by_opponent.has(party, at) == before.by_opponent.has(party, at)
    }
  }
}

pub fn PartyIndex.add(edit self, position: Position, engagement: Engagement) {
  claim if (old self).omits(position) { @lists(position, engagement) }
  claim @differs_only_at(position, old self)

  for party in engagement.clients.family { @by_client.add(party, position) }
  for party in engagement.opponents.family { @by_opponent.add(party, position) }
}

pub fn PartyIndex.remove(edit self, position: Position, engagement: Engagement) {
  claim if (old self).lists(position, engagement) { @omits(position) }
  claim @differs_only_at(position, old self)

  for party in engagement.clients.family { @by_client.remove(party, position) }
  for party in engagement.opponents.family { @by_opponent.remove(party, position) }
}

// Whether the position is listed under a party that's on the engagement's other side.
pub spec fn PartyIndex.opposes(self, position: Position, engagement: Engagement) -> Bool {
  (any party in engagement.opponents.family { @by_client.has(party, position) })
    or (any party in engagement.clients.family { @by_opponent.has(party, position) })
}

// For each of the engagement's parties, the first position on its other side that counts.
pub fn PartyIndex.first_opposing(
  self,
  engagement: Engagement,
  counts: fn(Position) -> Bool,
) -> List<Position> {
  claim every first in result { @opposes(first, engagement) and counts(first) }
  claim every position: Position {
    if @opposes(position, engagement) and counts(position) {
      any first in result { first <= position }
    }
  }

  @by_client.firsts(engagement.opponents, counts) + @by_opponent.firsts(engagement.clients, counts)
}

// Whether the position is listed with a client that's one of the side's parties.
pub spec fn PartyIndex.acts_for(self, position: Position, side: Side) -> Bool {
  any party in side.family { @by_client.has(party, position) }
}

// For each of the side's parties, the last position that has it as a client and counts.
pub fn PartyIndex.last_acting_for(
  self,
  side: Side,
  counts: fn(Position) -> Bool,
) -> List<Position> {
  claim every last in result { @acts_for(last, side) and counts(last) }
  claim every position: Position {
    if @acts_for(position, side) and counts(position) {
      any last in result { last >= position }
    }
  }

  @by_client.lasts(side, counts)
}

// For each of the engagement's parties, the last position on its other side that counts.
pub fn PartyIndex.last_opposing(
  self,
  engagement: Engagement,
  counts: fn(Position) -> Bool,
) -> List<Position> {
  claim every last in result { @opposes(last, engagement) and counts(last) }
  claim every position: Position {
    if @opposes(position, engagement) and counts(position) {
      any last in result { last >= position }
    }
  }

  @by_client.lasts(engagement.opponents, counts) + @by_opponent.lasts(engagement.clients, counts)
}

// For each of the engagement's parties, all the positions on its other side that aren't skipped.
// If a position is skipped, all that are lower have to be.
pub fn PartyIndex.all_opposing(
  self,
  engagement: Engagement,
  is_skipped: fn(Position) -> Bool,
) -> List<Position> {
  @by_client.tails(engagement.opponents, is_skipped)
    + @by_opponent.tails(engagement.clients, is_skipped)
}
