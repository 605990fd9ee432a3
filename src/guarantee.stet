// The main rule, stated of the words of a scenario and not of the engagements that are built from
// them. It joins the proofs of the reader, the simulator and the firm.
import ./lexer { Word }
import ./log { RequestId }
import ./meaning {
  action_in, asks_for, asks_to_close, is_side, ownership_lists, request_lists, request_name,
}
import ./names { mentions }
import ./parties { Side }
import ./scenario { Scenario }
import ./simulator { Simulation }
import ./firm

pub spec fn says_owns(lines: [List<Word>], parent: Text, child: Text) -> Bool {
  any line in lines {
    ownership_lists(line) is [owners, owned] and mentions(owners, parent) and mentions(owned, child)
  }
}

// Whether the chain of keys starts at a name in the list, and goes up through the parent lines.
pub spec fn leads_up(lines: [List<Word>], list: [Word], chain: [Text]) -> Bool {
  chain.size > 0
    and mentions(list, chain[0])
    and every i in 1..chain.size { says_owns(lines, chain[i], chain[i - 1]) }
}

// Whether the request or reopen with this id was accepted, under the name that the line gives.
pub spec fn accepts(simulation: Simulation, id: RequestId, line: [Word]) -> Bool {
  simulation.firm.verdict(id) is some(:accepted)
    and simulation.firm.request(id) is some(request)
    and request_name(line) == request.engagement.name
}

// Say that two lines' requests were both accepted, and that a client of the one is an opponent of
// the other, or leads up to the same company through any number of parent lines. Then one of them
// was closed before the other's turn.
pub proof fn written_rivals_are_never_both_open(
  lines: [List<Word>],
  script: Scenario,
  simulation: Simulation,
  ours: (Size, RequestId),  // a line's index, and the id that its request was given
  theirs: (Size, RequestId),
  from_client: [Text],
  from_opponent: [Text],
) {
  // scenario.parse and simulator.run claim these.
  require script.agrees_with(lines), identical(simulation.cues, script.cues)

  require ours.0 < lines.size, theirs.0 < lines.size, ours.0 != theirs.0
  require accepts(simulation, ours.1, lines[ours.0]), accepts(simulation, theirs.1, lines[theirs.0])
  require request_lists(action_in(lines[ours.0])) is [clients, _]
    and leads_up(lines, clients, from_client)
  require request_lists(action_in(lines[theirs.0])) is [_, opponents]
    and leads_up(lines, opponents, from_opponent)

  claim if from_client.last() == from_opponent.last() {
    simulation.firm.is_closed_before(ours.1, theirs.1)
      or simulation.firm.is_closed_before(theirs.1, ours.1)
  }

  // Our engagement is the one that its line asks for.
  is_filed_as_written(lines, script, simulation, ours.0, ours.1)

  // So is theirs.
  is_filed_as_written(lines, script, simulation, theirs.0, theirs.1)

  // Each one's side has the top of its chain, so the two conflict.
  firm.rivals_are_never_both_open(simulation.firm, ours.1, theirs.1)
  if simulation.firm.request(ours.1) is some(request) {
    list = request_lists(action_in(lines[ours.0]))[0]
    side_has_chain(
      lines,
      script,
      list,
      request.engagement.clients,
      from_client,
      from_client.size - 1,
    )
  }

  if simulation.firm.request(theirs.1) is some(request) {
    list = request_lists(action_in(lines[theirs.0]))[1]
    side_has_chain(
      lines,
      script,
      list,
      request.engagement.opponents,
      from_opponent,
      from_opponent.size - 1,
    )
  }
}

// A request is only closed or withdrawn if a close line names it. So with no such line for either
// of two rivals, they're never both accepted.
pub proof fn only_written_closes_end_a_request(
  lines: [List<Word>],
  script: Scenario,
  simulation: Simulation,
  id: RequestId,
) {
  require script.agrees_with(lines), identical(simulation.cues, script.cues)
  require simulation.firm.has_ended(id)

  claim simulation.firm.request(id) is some(request)
    and any line in lines { asks_to_close(action_in(line), request.engagement.name) }
}

// The request came from some line, and no other line has its name. A reopen has that name too, so
// it has just the parties that the line gives.
pub proof fn is_filed_as_written(
  lines: [List<Word>],
  script: Scenario,
  simulation: Simulation,
  at: Size,
  id: RequestId,
) {
  require script.agrees_with(lines), identical(simulation.cues, script.cues)
  require at < lines.size, accepts(simulation, id, lines[at])

  claim simulation.firm.request(id) is some(request)
    and asks_for(action_in(lines[at]), request.engagement.value, script.spellings, script.parents)
}

proof fn side_has_chain(
  lines: [List<Word>],
  script: Scenario,
  list: [Word],
  side: Side,
  chain: [Text],
  at: Int,
) {
  require list.size <= Size.max_items(), every line in lines { line.size <= Size.max_items() }
  require script.agrees_with(lines), is_side(list, side, script.spellings, script.parents)
  require leads_up(lines, list, chain), 0 <= at < chain.size

  claim script.spellings.party_with_key(chain[at]) is some(party) and side.family.has(party)

  if at > 0 {
    side_has_chain(lines, script, list, side, chain, at - 1)

    // The line that gives this step of the chain is in the list of parents.
    prove script.spellings.party_with_key(chain[at]) is some(parent)
      and script.spellings.party_with_key(chain[at - 1]) is some(child)
      and script.parents.lists(child, parent)
  }
}
