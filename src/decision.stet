// The rule that decides a request, from as much of each office's log as one office has read.
//
// Requests take their turns in the order of their stamps. An office that has acknowledged a request
// stamps all of its later requests and closes after it. So once every log has acknowledged it,
// those logs already hold all whose turn comes first, and it only has to be checked against them.
import ./log { Blocking, Close, Log, OfficeId, Position, Request, Rival, Verdict }
import ./parties

pub type Wait =
  | unacknowledged(List<OfficeId>)  // by these offices, which may have rivals that are still unseen
  | behind(Rival)                   // whose turn comes first, and whose outcome isn't known yet

pub type Standing = waiting(Wait) | decided(Verdict)

// How long a closed engagement still protects its clients, by the offices' clocks.
pub type Cooling = Int where it >= 0

// Whether the request was filed before the close's cooling ended. One whose turn comes after the
// close can have been filed just before it, and with no cooling that's free too.
fn is_cooling(close: Close, request: Request, cooling: Cooling) -> Bool {
  cooling > 0 and i128(request.time) - close.time < cooling
}

// Whether there's one log for each office, in the offices' order.
pub spec fn in_office_order(logs: [Log]) -> Bool {
  every office, log in logs { log.office == office }
}

// Whether the log has a request at this position that conflicts with `request` and comes first.
pub spec fn has_rival_at(log: Log, position: Position, request: Request) -> Bool {
  log.request(position) is some(other)
    and other.precedes(request)
    and parties.conflict(other.engagement.value, request.engagement.value)
}

// Whether the request at this position was closed before the turn of `request`.
pub spec fn is_closed_before(log: Log, position: Position, request: Request) -> Bool {
  log.close_of(position) is some(close) and close.precedes(request)
}

// Whether the request at this position has closed, and is still cooling for a client that `request`
// is against.
pub spec fn cools(log: Log, position: Position, request: Request, cooling: Cooling) -> Bool {
  log.close_of(position) is some(close)
    and log.closes_client(close, request.engagement.value)
    and cooling > 0
    and request.time < close.time + cooling
}

// Whether the request at this position was closed before the turn of `request`, and isn't cooling.
pub spec fn is_past(log: Log, position: Position, request: Request, cooling: Cooling) -> Bool {
  is_closed_before(log, position, request) and not cools(log, position, request, cooling)
}

// Whether the log shows that each of the request's rivals in it was refused or withdrawn, or has
// closed and isn't cooling.
pub spec fn clears(log: Log, request: Request, cooling: Cooling) -> Bool {
  every position in 0..log.entries.size {
    if has_rival_at(log, position, request) {
      log.verdict(position) is some(:refused(_) | :withdrawn)
        or is_past(log, position, request, cooling)
    }
  }
}

// Whether the rival is a real request that comes first, and its party is on both sides of the two.
pub spec fn is_rival(logs: [Log], rival: Rival, request: Request) -> Bool {
  rival.id.office < logs.size
    and logs[rival.id.office].request(rival.id.position) is some(other)
    and other.precedes(request)
    and parties.is_on_both_sides(rival.party, other.engagement.value, request.engagement.value)
}

// Whether the rival is still cooling, and its party is a client of it that the request is against.
pub spec fn is_former_client(log: Log, rival: Rival, request: Request, cooling: Cooling) -> Bool {
  cools(log, rival.id.position, request, cooling)
    and log.request(rival.id.position) is some(other)
    and other.engagement.clients.family.has(rival.party)
    and request.engagement.opponents.family.has(rival.party)
}

// Whether the logs hold the evidence that a verdict needs.
pub spec fn justifies(logs: [Log], request: Request, verdict: Verdict, cooling: Cooling) -> Bool {
  is_acknowledged = every log in logs { log.vouches_for(request) }
  match verdict {
    :accepted => is_acknowledged and every log in logs { clears(log, request, cooling) }
    :refused(rival) => is_acknowledged
      and is_rival(logs, rival, request)
      and logs[rival.id.office].verdict(rival.id.position) is some(:accepted)
      and if is_closed_before(logs[rival.id.office], rival.id.position, request) {
        is_former_client(logs[rival.id.office], rival, request, cooling)
      }
    :withdrawn => true
  }
}

// Whether the request at this position, if it's accepted, is still open or cooling at the turn of
// `request`. A reopen can be closed before it's decided, and then only holds up such requests.
// It's inline because `find_rival` may call it for each of thousands of such reopens.
pub inline fn lasts_until(
  log: Log,
  position: Position,
  request: Request,
  cooling: Cooling,
) -> Bool {
  claim never panics
  claim result != is_past(log, position, request, cooling)

  close = log.close_of(position) else return true
  not close.precedes(request)
    or (is_cooling(close, request, cooling)
      and log.request(position) is some(other)
      and other.engagement.clients.shared_party(request.engagement.opponents) is not none)
}

// The request at this position, which an index has found to conflict with `request`. If `request`
// is against one of its clients, that's the party that's named.
fn rival_at(log: Log, position: Position, request: Request) -> Rival {
  other = log.request_at(position)
  party = parties.contested_party(other.engagement.value, request.engagement.value)
    else panic("the indexes only find rivals")
  Rival { id: other.id, party }
}

// A rival whose turn is ahead of a request's can stand in its way for four reasons. The three
// functions below each look for one such rival in one log, in this order:
//
//   The rival                                   Found by                   The request
//   is open                                     find_rival(:open)          is refused
//   closed, but after the request's turn        find_rival_closed_late     is refused
//   closed, and is still cooling                find_rival_cooling         is refused
//   is undecided, and would refuse if accepted  find_rival(:undecided)     waits

// Stamps rise through a log, so if a party's first request doesn't come ahead of this one, none of
// its others do.
fn find_rival(log: Log, request: Request, state: Blocking, cooling: Cooling) -> Rival? {
  claim match result {
    some(rival) => rival.id.office == log.office
      and log.is_in_state(rival.id.position, state)
      and not is_past(log, rival.id.position, request, cooling)
      and log.request(rival.id.position) is some(other)
      and other.precedes(request)
      and parties.is_on_both_sides(rival.party, other.engagement.value, request.engagement.value)
    none => every position in 0..log.entries.size {
      if has_rival_at(log, position, request) and log.is_in_state(position, state) {
        is_past(log, position, request, cooling)
      }
    }
  }

  // The only rivals here that can have closed are undecided reopens. Skipping the test where there
  // are none saves about a fifth of the time when a backlog's rivals are withdrawn one by one.
  engagement = request.engagement.value
  firsts = if state is :undecided and log.has_closes() {
    log.opposing(engagement, state, position => lasts_until(log, position, request, cooling))
  } else {
    log.opposing(engagement, state, _ => true)
  }

  first = try firsts.first_where(position => log.request_at(position).precedes(request))
  rival_at(log, first, request)
}

// If any of a party's closes comes after the request's turn, its last one does.
fn find_rival_closed_late(log: Log, request: Request) -> Rival? {
  claim match result {
    some(rival) => rival.id.office == log.office
      and log.verdict(rival.id.position) is some(:accepted)
      and not is_closed_before(log, rival.id.position, request)
      and log.request(rival.id.position) is some(other)
      and other.precedes(request)
      and parties.is_on_both_sides(rival.party, other.engagement.value, request.engagement.value)
    none => every position in 0..log.entries.size {
      if has_rival_at(log, position, request)
          and log.verdict(position) is some(:accepted)
          and log.close_of(position) is some(close) {
        close.precedes(request)
      }
    }
  }

  if not log.has_closes() { return none }
  closes = log.last_rival_closes(request)
  late = try closes.first_where(close => not close.precedes(request))
  rival_at(log, late.id.position, request)
}

// Only a client that the request is against counts, and a client's last close cools the longest.
fn find_rival_cooling(log: Log, request: Request, cooling: Cooling) -> Rival? {
  claim match result {
    some(rival) => rival.id.office == log.office
      and log.verdict(rival.id.position) is some(:accepted)
      and is_former_client(log, rival, request, cooling)
      and log.request(rival.id.position) is some(other)
      and other.precedes(request)
    none => every position in 0..log.entries.size {
      if log.accepts_ahead_of(position, request) { not cools(log, position, request, cooling) }
    }
  }

  if not log.has_closes() { return none }
  closes = log.last_client_closes(request)
  recent = try closes.first_where(close => is_cooling(close, request, cooling))
  rival_at(log, recent.id.position, request)
}

// The request is one that its own office hasn't decided.
pub fn standing(logs: [Log], request: Request, cooling: Cooling) -> Standing {
  proved require in_office_order(logs)

  claim if result is :decided(verdict) {
    verdict is not :withdrawn and justifies(logs, request, verdict, cooling)
  }

  // A request only waits for an office that hasn't acknowledged it, or for an undecided rival.
  claim if result is :waiting(:unacknowledged(silent)) {
    silent.size > 0
      and every office in silent { office < logs.size and not logs[office].vouches_for(request) }
  }

  // A wait names every office that hasn't acknowledged the request.
  claim every office, log in logs {
    if not log.vouches_for(request) {
      result is :waiting(:unacknowledged(silent)) and silent.has(office)
    }
  }

  claim if result is :waiting(:behind(rival)) {
    is_rival(logs, rival, request)
      and logs[rival.id.office].verdict(rival.id.position) is none
      and not is_past(logs[rival.id.office], rival.id.position, request, cooling)
  }

  var silent = List<OfficeId>()
  for done, log in logs {
    invariant every office in 0..done { logs[office].vouches_for(request) or silent.has(office) }

    if not log.has_seen(request) { silent.push(log.office) }
  }

  if not silent.is_empty() { return :waiting(:unacknowledged(silent)) }

  for done, log in logs {
    // Each accepted rival in the logs so far closed before the request's turn.
    invariant every office in 0..done {
      every position in 0..logs[office].entries.size {
        if has_rival_at(logs[office], position, request)
            and logs[office].verdict(position) is some(:accepted) {
          is_closed_before(logs[office], position, request)
        }
      }
    }

    if find_rival(log, request, :open, cooling) is some(rival) { return :decided(:refused(rival)) }
    if find_rival_closed_late(log, request) is some(rival) { return :decided(:refused(rival)) }
  }

  for done, log in logs {
    invariant every office in 0..done {
      every position in 0..logs[office].entries.size {
        if logs[office].accepts_ahead_of(position, request) {
          not cools(logs[office], position, request, cooling)
        }
      }
    }

    if find_rival_cooling(log, request, cooling) is some(rival) { return :decided(:refused(rival)) }
  }

  for done, log in logs {
    // That leaves no rival in the logs so far that could stand in its way.
    invariant every office in 0..done { clears(logs[office], request, cooling) }

    if find_rival(log, request, :undecided, cooling) is some(rival) {
      return :waiting(:behind(rival))
    }
  }

  :decided(:accepted)
}

// Whether each of the later logs is the same office's log, with none or more entries added.
pub spec fn all_grow_into(logs: [Log], later: [Log]) -> Bool {
  logs.size == later.size
    and every office in 0..logs.size { logs[office].grows_into(later[office]) }
}

// No entry that's added later, or that hasn't been read yet, can undo the evidence for a verdict.
pub proof fn evidence_lasts(
  logs: [Log],
  later: [Log],
  request: Request,
  verdict: Verdict,
  cooling: Cooling,
) {
  require all_grow_into(logs, later), justifies(logs, request, verdict, cooling)

  claim justifies(later, request, verdict, cooling)
}
