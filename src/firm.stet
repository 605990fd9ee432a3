// All of the offices, and the messages between them. A caller may take these steps in any order and
// with any clock readings, so what's proved here holds for every delay, loss and restart.
import ./decision { Cooling }
import ./log { Close, Log, OfficeId, Request, RequestId, Time, Verdict }
import ./office { Filing, Message, NewWaits, Office }
import ./parties { Engagement }

// Names a message that's on its way.
pub type Ticket = Int

pub type Firm {
  pub readonly offices: List<Office>,
  pub readonly cooling: Cooling,
  in_flight: Map<Ticket, Message> = Map(),
  next_ticket: Ticket = 0,
}
  claim every id, office in @offices { office.id == id and office.logs.size == @offices.size }
  claim every office in @offices { office.cooling == @cooling }

  // What an office has read of a log, and what a message carries, is really in that log.
  claim every office in @offices { decision.all_grow_into(office.logs, own_logs(@offices)) }
  claim every _, message in @in_flight {
    message.from < @offices.size and message.quotes(@offices[message.from].own_log())
  }

  // Each verdict is justified by the offices' whole logs, and not only by what its office had read.
  claim every log in own_logs(@offices) { is_justified(log, own_logs(@offices), @cooling) }

  claim every method { @cooling == old @cooling }

  // Nothing is ever taken out of an office's own log, even by a restart.
  claim every method { (old self).grows_into(self) }

// Whether each office's own log in `later` is the same, with none or more entries added.
pub spec fn Firm.grows_into(self, later: Firm) -> Bool {
  decision.all_grow_into(own_logs(@offices), own_logs(later.offices))
}

spec fn own_logs(offices: [Office]) -> [Log] { offices.map(office => office.own_log()) }

spec fn is_justified(log: Log, logs: [Log], cooling: Cooling) -> Bool {
  every entry in log.entries {
    if entry is :outcome(position, verdict) {
      log.request(position) is some(request) and decision.justifies(logs, request, verdict, cooling)
    }
  }
}

// Whether every request but `added` was already in the firm, just as it is now.
pub spec fn Firm.adds_only(self, before: Firm, added: RequestId?) -> Bool {
  every id: RequestId {
    if id != added and @request(id) is some(request) {
      before.request(id) is some(earlier) and identical(earlier, request)
    }
  }
}

// Whether the request has been closed or withdrawn.
pub spec fn Firm.has_ended(self, id: RequestId) -> Bool {
  @close_of(id) is not none or @verdict(id) is some(:withdrawn)
}

// Whether every request that has ended, other than `ended`, had already done so.
pub spec fn Firm.ends_only(self, before: Firm, ended: RequestId?) -> Bool {
  every id: RequestId {
    if id != ended and @has_ended(id) { before.has_ended(id) }
  }
}

pub fn Firm.new(office_count: Size, cooling: Cooling) -> Firm {
  claim result.offices.size == office_count and result.cooling == cooling
  claim every id: RequestId { result.request(id) is none }

  var offices = List<Office>()
  for id in 0..office_count {
    offices.push(Office.start(Log.new(id), office_count, cooling))
  }

  Firm { offices, cooling }
}

pub fn Firm.file(edit self, at: OfficeId, engagement: Frozen<Engagement>, now: Time) -> Filing {
  claim @request(result.id) is some(request)
    and identical(request.engagement, engagement)
    and request.time == now
  claim result.id.office == at and @adds_only(old self, result.id) and @ends_only(old self, none)

  spec before = @offices
  filing = @offices[at].file(engagement, now)
  proof step_keeps_verdicts_justified(before, @offices, at, @cooling)
  filing
}

pub fn Firm.close(edit self, id: RequestId, now: Time) -> ignorable NewWaits {
  claim @adds_only(old self, none) and @ends_only(old self, id)

  // An open request or a reopen closes, no earlier than now. Any other that waits is withdrawn.
  claim if (old self).is_open(id)
      or ((old self).is_reopen(id) and (old self).close_of(id) is none) {
    @close_of(id) is some(close) and close.time >= now
  }

  claim if (old self).verdict(id) is none and not (old self).is_reopen(id) {
    @verdict(id) is some(:withdrawn)
  }

  spec before = @offices
  new_waits = @offices[id.office].close(id.position, now)
  proof step_keeps_verdicts_justified(before, @offices, id.office, @cooling)
  new_waits
}

// The reopen gets an id of its own, under which it's decided and later closed.
pub fn Firm.reopen(edit self, id: RequestId, now: Time) -> Filing? {
  claim @adds_only(old self, result?.id) and @ends_only(old self, none)

  // Only a closed request is filed again, and with just the engagement that it had.
  claim (result is none) == ((old self).close_of(id) is none)
  claim if result is some(again) {
    again.id.office == id.office
      and (old self).request(id) is some(closed)
      and @request(again.id) is some(request)
      and identical(request.engagement, closed.engagement)
      and request.time == now
      and request.reopens == id.position
  }

  spec before = @offices
  again = @offices[id.office].reopen(id.position, now)
  proof step_keeps_verdicts_justified(before, @offices, id.office, @cooling)
  again
}

pub fn Firm.send(edit self, from: OfficeId, to: OfficeId) -> Ticket {
  require from != to

  ticket = @next_ticket
  @next_ticket += 1
  @in_flight[ticket] = @offices[from].message_for(to)
  ticket
}

// The message stays in flight until it's discarded, so it can be delivered more than once.
pub fn Firm.deliver(edit self, ticket: Ticket) -> ignorable NewWaits {
  claim @adds_only(old self, none) and @ends_only(old self, none)

  message = @in_flight[ticket]
  spec before = @offices
  new_waits = @offices[message.to].receive(message)
  proof step_keeps_verdicts_justified(before, @offices, message.to, @cooling)
  new_waits
}

pub fn Firm.discard(edit self, ticket: Ticket) { @in_flight.swap_remove(ticket) }

// The office forgets everything but its own log, so each pending request waits for every peer.
pub fn Firm.restart(edit self, id: OfficeId) -> ignorable NewWaits {
  claim every peer, log in @offices[id].logs { peer == id or log.entries.size == 0 }
  claim @adds_only(old self, none) and @ends_only(old self, none)

  @offices[id] = Office.start(@offices[id].own_log(), @offices.size, @cooling)
  @offices[id].waits(@offices[id].pending)
}

pub fn Firm.request(self, id: RequestId) -> read Request? {
  (try @offices.get(id.office)).own_log().request(id.position)
}

pub fn Firm.verdict(self, id: RequestId) -> read Verdict? {
  (try @offices.get(id.office)).own_log().verdict(id.position)
}

pub fn Firm.is_open(self, id: RequestId) -> Bool {
  @verdict(id) is some(:accepted) and @close_of(id) is none
}

pub fn Firm.is_reopen(self, id: RequestId) -> Bool {
  @request(id) is some(request) and request.reopens is not none
}

pub fn Firm.close_of(self, id: RequestId) -> Close? {
  (try @offices.get(id.office)).own_log().close_of(id.position)
}

// Whether one request was closed before another's turn.
pub fn Firm.is_closed_before(self, closed: RequestId, id: RequestId) -> Bool {
  @close_of(closed) is some(close) and @request(id) is some(request) and close.precedes(request)
}

// Whether one request was filed before the cooling after another's close had ended.
pub spec fn Firm.is_filed_while_cooling(self, closed: RequestId, id: RequestId) -> Bool {
  @cooling > 0
    and @close_of(closed) is some(close)
    and @request(id) is some(request)
    and request.time < close.time + @cooling
}

// Two conflicting engagements are only both accepted if one was closed before the other's turn.
// That holds after every step, so they're never open at the same time.
pub proof fn rivals_are_never_both_open(firm: Firm, a: RequestId, b: RequestId) {
  require a != b, firm.verdict(a) is some(:accepted), firm.verdict(b) is some(:accepted)

  claim firm.request(a) is some(first)
    and firm.request(b) is some(second)
    and if parties.conflict(first.engagement.value, second.engagement.value) {
      firm.is_closed_before(a, b) or firm.is_closed_before(b, a)
    }

  // One of the two takes its turn first, and accepting the other needed it to be out of the way.
  earlier_rivals_were_cleared(firm, a, b.office)
  earlier_rivals_were_cleared(firm, b, a.office)
}

// A request that's against a closed engagement's client, and has a later turn than the engagement,
// is never accepted if it was filed before the cooling ended.
pub proof fn former_clients_are_protected(firm: Firm, closed: RequestId, id: RequestId) {
  require firm.request(closed) is some(former)
    and firm.request(id) is some(request)
    and former.precedes(request)
    and parties.turns_on_client(former.engagement.value, request.engagement.value)
  require firm.verdict(closed) is none | some(:accepted)  // A refused reopen has no cooling.
  require firm.verdict(id) is some(:accepted)

  claim not firm.is_filed_while_cooling(closed, id)

  earlier_rivals_were_cleared(firm, id, closed.office)
}

// A request isn't accepted or refused until each other office has logged an acknowledgment of it.
pub proof fn silence_is_never_consent(firm: Firm, id: RequestId, peer: OfficeId) {
  require firm.verdict(id) is some(:accepted | :refused(_))
  require peer < firm.offices.size, peer != id.office

  claim firm.request(id) is some(request) and any entry in firm.offices[peer].own_log().entries {
    entry is :acknowledgment(office, through) and office == id.office and through >= request.stamp
  }

  // The peer's log vouches for the request, and can't do so by having filed it.
  prove firm.request(id) is some(request)
    and request.id.office == id.office
    and own_logs(firm.offices)[peer].vouches_for(request)
}

// A refusal names an accepted request, and a party that's on opposite sides of the two. If that
// request had closed by then, it was still cooling, and the party was its client.
pub proof fn refusals_name_their_cause(firm: Firm, id: RequestId) {
  claim if firm.verdict(id) is some(:refused(rival)) {
    firm.verdict(rival.id) is some(:accepted)
      and firm.request(rival.id) is some(winner)
      and firm.request(id) is some(loser)
      and parties.is_on_both_sides(rival.party, winner.engagement.value, loser.engagement.value)
      and if firm.is_closed_before(rival.id, id) {
        firm.is_filed_while_cooling(rival.id, id)
          and winner.engagement.clients.family.has(rival.party)
          and loser.engagement.opponents.family.has(rival.party)
      }
  }
}

// No later step, such as a reopen or another close, changes a refusal's rival or party, whether
// that rival was a former client, or the close from which it was cooling.
pub proof fn refusals_keep_their_reason(firm: Firm, later: Firm, id: RequestId) {
  require firm.grows_into(later)

  claim if firm.verdict(id) is some(:refused(rival)) {
    later.verdict(id) == firm.verdict(id)
      and later.is_closed_before(rival.id, id) == firm.is_closed_before(rival.id, id)
      and if firm.is_closed_before(rival.id, id) {
        later.close_of(rival.id) == firm.close_of(rival.id)
      }
  }

  if firm.verdict(id) is some(:refused(rival)) and firm.request(id) is some(request) {
    prove own_logs(firm.offices)[id.office].grows_into(own_logs(later.offices)[id.office])
    prove own_logs(firm.offices)[rival.id.office]
      .grows_into(own_logs(later.offices)[rival.id.office])
    prove own_logs(firm.offices)[rival.id.office].vouches_for(request)
  }
}

// When one office takes a step, the evidence for the old verdicts lasts, and the evidence that it
// had in its copies for the new ones is in the whole logs too.
proof fn step_keeps_verdicts_justified(
  before: [Office],
  after: [Office],
  id: OfficeId,
  cooling: Cooling,
) {
  require id < before.size,
    after.size == before.size,
    after[id].id == id,
    after[id].cooling == cooling
  require every other in 0..before.size { other == id or identical(after[other], before[other]) }
  require after[id].follows(before[id]), decision.all_grow_into(after[id].logs, own_logs(after))
  require every log in own_logs(before) { is_justified(log, own_logs(before), cooling) }

  claim every log in own_logs(after) { is_justified(log, own_logs(after), cooling) }

  logs = own_logs(after)
  prove decision.all_grow_into(own_logs(before), logs)
  prove every office in 0..logs.size { is_justified(logs[office], logs, cooling) } by {
    prove every at, entry in logs[office].entries {
      if entry is :outcome(position, verdict) {
        logs[office].request(position) is some(request)
          and decision.justifies(logs, request, verdict, cooling)
      }
    } by {
      if entry is :outcome(position, verdict) and logs[office].request(position) is some(request) {
        if at < before[office].own_log().entries.size {
          // An old verdict was justified by the logs before the step.
          decision.evidence_lasts(own_logs(before), logs, request, verdict, cooling)
        } else {
          // A new one was justified by the office's copies.
          decision.evidence_lasts(after[id].logs, logs, request, verdict, cooling)
        }
      }
    }
  }
}

proof fn earlier_rivals_were_cleared(firm: Firm, id: RequestId, office: OfficeId) {
  require firm.verdict(id) is some(:accepted), office < firm.offices.size

  claim firm.request(id) is some(request)
    and decision.clears(firm.offices[office].own_log(), request, firm.cooling)
}
