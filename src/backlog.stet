// Keeps track of which of an office's pending requests are worth checking.
//
// A request that waits behind a rival has been acknowledged by every office, so all that's ahead of
// it has been read, apart from some outcomes. Only two of those can change its standing: that of
// the rival that it waits for, and the acceptance of one that refuses it. Until then it sleeps.
import ./decision { Cooling, lasts_until }
import ./log { Log, Position, Request, RequestId }
import ./party_index { PartyIndex }

// Its positions are in the office's own log.
pub type Backlog {
  pub readonly start_of_new: Position = 0,  // No request from here on has been behind a rival yet.
  woken: List<Position> = [],               // newest first
  behind: Set<Position> = Set(),            // those that have been behind a rival, and may be still
  behind_by_party: PartyIndex = PartyIndex.new(),
  waiting_for: Map<RequestId, List<Position>> = Map(),  // by rival, with some that have since left
}

pub fn Backlog.new() -> Backlog { Backlog {} }

// The oldest pending request that isn't asleep. If it was woken, it's only given once.
pub fn Backlog.next_to_check(edit self, pending: [Position]) -> Position? {
  @woken.pop() else pending.get(pending.partition_point(position => position < @start_of_new))
}

pub fn Backlog.put_to_sleep(edit self, request: Request, rival: RequestId) {
  position = request.id.position
  @start_of_new = max(@start_of_new, position + 1)
  if @behind.add(position) { @behind_by_party.add(position, request.engagement.value) }
  @waiting_for.get_or_insert(rival, []).push(position)
}

// Forgets a request that has its outcome, or is about to.
pub fn Backlog.remove(edit self, request: Request) {
  position = request.id.position
  if @behind.swap_remove(position) { @behind_by_party.remove(position, request.engagement.value) }
}

// Wakes the requests whose standing is changed by the outcomes in a log from `start` on.
pub fn Backlog.read_outcomes(edit self, own: Log, log: Log, start: Position, cooling: Cooling) {
  for entry in log.entries[start..] {
    :outcome(position, verdict) = entry else continue
    decided = log.request_at(position)

    // These lists are mostly oldest first, so going backward moves less of `woken`.
    waiting = @waiting_for.swap_remove(decided.id) else []
    for at in reverse waiting { @wake(at) }
    if verdict is not :accepted or @behind.is_empty() { continue }

    later_rivals = @behind_by_party.all_opposing(
      decided.engagement.value,
      at => own.request_at(at).precedes(decided),
    )
    for at in reverse later_rivals {
      request = own.request_at(at)
      if not lasts_until(log, position, request, cooling) { continue }
      @wake(at)
      @remove(request)  // Otherwise each further acceptance in the log would find it again.
    }
  }
}

fn Backlog.wake(edit self, position: Position) {
  index = @woken.partition_point(other => other > position)
  if @behind.has(position) and @woken.get(index) != position { @woken.insert(index, position) }
}
