// An office's log of requests, outcomes, closes and acknowledgments. It only ever grows.
import ./parties { Engagement, Party }
import ./party_index { PartyIndex }

// An office's place in the firm's list of offices.
pub type OfficeId = Size

// An entry's place in its log.
pub type Position = Size

// A reading of an office's clock.
pub type Time = Int

// A time, moved forward if need be to come after all that its log has seen.
pub type Stamp = Int

pub data RequestId { office: OfficeId, position: Position }

// A reopen is logged as a request of its own, since rivals may have been accepted since the close.
// It gets its own outcome and close, so all that was logged of the earlier one stays true.
pub data Request {
  id: RequestId,
  stamp: Stamp,
  time: Time,
  engagement: Frozen<Engagement>,
  reopens: Position? = none,  // the engagement's previous request in the same log
}

// The order in which requests take their turn. Every office agrees on it.
pub fn Request.precedes(self, other: Request) -> Bool {
  @stamp < other.stamp or (@stamp == other.stamp and @id.office < other.id.office)
}

// The end of an accepted engagement, which takes a turn just as a request does. A reopen can be
// closed whatever its outcome, or before it has one, and the close counts if the reopen is
// accepted.
pub data Close { id: RequestId, stamp: Stamp, time: Time }

pub fn Close.precedes(self, request: Request) -> Bool {
  @stamp < request.stamp or (@stamp == request.stamp and @id.office < request.id.office)
}

// A request that stands in another's way, and the party that they would be on opposite sides of.
pub data Rival { id: RequestId, party: Party }

// A request that's withdrawn was taken back while it waited.
pub type Verdict = accepted | refused(Rival) | withdrawn

pub type Entry =
  | request(Request)
  | outcome(Position, Verdict)       // of the request at that position in the same log
  | close(Close)                     // of a request in the same log
  | acknowledgment(OfficeId, Stamp)  // of all that office's requests up to that stamp

// Whether the entry shows that its writer had seen an office's requests up to a stamp.
pub spec fn Entry.vouches_for(self, office: OfficeId, stamp: Stamp) -> Bool {
  match self {
    :request(request) => request.id.office == office and request.stamp >= stamp
    :outcome(_, _) | :close(_) => false
    :acknowledgment(peer, through) => peer == office and through >= stamp
  }
}

spec fn Entry.is_stamped_by(self, limit: Stamp) -> Bool {
  match self {
    :request(request) => request.stamp <= limit
    :outcome(_, _) => true
    :close(close) => close.stamp <= limit
    :acknowledgment(_, through) => through <= limit
  }
}

pub type Log {
  pub readonly office: OfficeId,
  pub readonly entries: List<Entry> = [],

  // The rest are worked out from the entries.
  pub readonly clock: Stamp = -1,  // the highest stamp
  pub readonly last_close_time: Time = 0,
  seen_through: Map<OfficeId, Stamp> = Map(),   // the highest stamp for each office
  outcome_at: Map<Position, Position> = Map(),  // where each decided request's outcome is
  close_at: Map<Position, Position> = Map(),    // where each closed request's close is
  undecided: PartyIndex = PartyIndex.new(),
  open: PartyIndex = PartyIndex.new(),
  closes: PartyIndex = PartyIndex.new(),  // of accepted requests, by the positions of the closes
}
  // A request is stamped after everything that its log had already filed or acknowledged.
  claim every later, entry in @entries {
    if entry is :request(request) {
      request.id.office == @office
        and request.id.position == later
        and every earlier in 0..later { @entries[earlier].is_stamped_by(request.stamp - 1) }
    }
  }

  // An outcome follows its request, which has no other outcome.
  claim every at, entry in @entries {
    if entry is :outcome(position, _) {
      position < at and @entries[position] is :request(_) and @outcome_at.get(position) == at
    }
  }

  claim every position, at in @outcome_at {
    at < @entries.size and @entries[at] is :outcome(decided, _) and decided == position
  }

  // A close is stamped as a request is. It ends an accepted request or a reopen, which has no other
  // close.
  claim every later, entry in @entries {
    if entry is :close(close) {
      close.id.office == @office
        and @close_at.get(close.id.position) == later
        and close.id.position < later
        and @entries[close.id.position] is :request(request)
        and (request.reopens is not none
          or (@outcome_at.get(close.id.position) is some(at)
            and at < later
            and @entries[at] is :outcome(_, :accepted)))
        and every earlier in 0..later { @entries[earlier].is_stamped_by(close.stamp - 1) }
    }
  }

  // The closes' times never go back, so a party's last close is the one that cools last.
  claim every later, entry in @entries {
    if entry is :close(close) {
      close.time <= @last_close_time and every earlier in 0..later {
        if @entries[earlier] is :close(other) { other.time <= close.time }
      }
    }
  }

  claim every position, at in @close_at {
    at < @entries.size and @entries[at] is :close(close) and close.id.position == position
  }

  claim every entry in @entries { entry.is_stamped_by(@clock) }
  claim every office, stamp in @seen_through {
    any entry in @entries { entry.vouches_for(office, stamp) }
  }

  claim every entry in @entries {
    match entry {
      :request(request) => @seen_through.get(@office) is some(seen) and seen >= request.stamp
      :outcome(_, _) | :close(_) => true
      :acknowledgment(peer, through) => @seen_through.get(peer) is some(seen) and seen >= through
    }
  }

  // Each index has just the requests that it's named for.
  claim every position: Position {
    if @entries.get(position) is some(:request(request)) and not @outcome_at.has(position) {
      @undecided.lists(position, request.engagement.value)
    } else {
      @undecided.omits(position)
    }
  }

  claim every position: Position {
    if @entries.get(position) is some(:request(request))
        and @outcome_at.get(position) is some(at)
        and @entries.get(at) is some(:outcome(_, :accepted))
        and not @close_at.has(position) {
      @open.lists(position, request.engagement.value)
    } else {
      @open.omits(position)
    }
  }

  claim every at: Position {
    if @entries.get(at) is some(:close(close))
        and @entries.get(close.id.position) is some(:request(request))
        and @outcome_at.get(close.id.position) is some(decided_at)
        and @entries.get(decided_at) is some(:outcome(_, :accepted)) {
      @closes.lists(at, request.engagement.value)
    } else {
      @closes.omits(at)
    }
  }

pub fn Log.new(office: OfficeId) -> Log {
  claim result.office == office and result.entries.size == 0

  Log { office }
}

pub fn Log.request(self, position: Position) -> read Request? {
  if @entries.get(position) is some(:request(request)) { request } else { none }
}

// For a position that has to be a request's, as one in an outcome, a close or an index does.
pub fn Log.request_at(self, position: Position) -> read Request {
  @request(position) else panic("there's no request at this position")
}

pub spec fn Log.has_request_stamped(self, stamp: Stamp) -> Bool {
  any entry in @entries { entry is :request(request) and request.stamp == stamp }
}

// The verdict on the request at a position, if the log has one yet.
pub fn Log.verdict(self, position: Position) -> read Verdict? {
  at = try @outcome_at.get(position)
  if @entries[at] is :outcome(_, verdict) { verdict } else { none }
}

// The close of the request at a position, if the log has one yet.
pub fn Log.close_of(self, position: Position) -> Close? {
  @close_entry(try @close_at.get(position))
}

fn Log.close_entry(self, at: Position) -> Close {
  :close(close) = @entries[at] else panic("only closes are indexed as closes")
  close
}

// Whether the request at a position was closed while it waited, and has been decided since.
pub fn Log.is_decided_after_close(self, position: Position) -> Bool {
  @close_at.get(position) is some(closed) and @outcome_at.get(position) is some(at) and closed < at
}

pub fn Log.has_closes(self) -> Bool { not @close_at.is_empty() }

// Whether the request at a position was accepted, and hasn't closed.
pub fn Log.is_open(self, position: Position) -> Bool {
  @verdict(position) is some(:accepted) and @close_of(position) is none
}

// Whether the request at a position is open, or is a reopen that hasn't closed.
pub fn Log.can_close(self, position: Position) -> Bool {
  @close_of(position) is none
    and (@verdict(position) is some(:accepted)
      or @request(position) is some(Request { reopens: some(_), .. }))
}

// The states in which a request stands in the way of later rivals.
pub type Blocking = undecided | open

pub spec fn Log.is_in_state(self, position: Position, state: Blocking) -> Bool {
  match state {
    :undecided => @verdict(position) is none
    :open => @is_open(position)
  }
}

pub spec fn Log.opposes(self, position: Position, engagement: Engagement, state: Blocking) -> Bool {
  @request(position) is some(request)
    and parties.conflict(request.engagement.value, engagement)
    and @is_in_state(position, state)
}

// The positions of requests in this state that conflict with an engagement: the first that counts
// for each of its parties.
pub fn Log.opposing(
  self,
  engagement: Engagement,
  state: Blocking,
  counts: fn(Position) -> Bool,
) -> List<Position> {
  claim every first in result { @opposes(first, engagement, state) and counts(first) }
  claim every position in 0..@entries.size {
    if @opposes(position, engagement, state) and counts(position) {
      any first in result { first <= position }
    }
  }

  prove every position: Position {
    if @undecided.opposes(position, engagement) { @opposes(position, engagement, :undecided) }
  }

  prove every position: Position {
    if @open.opposes(position, engagement) { @opposes(position, engagement, :open) }
  }

  match state {
    :undecided => @undecided.first_opposing(engagement, counts)
    :open => @open.first_opposing(engagement, counts)
  }
}

// Whether this is one of the log's closes, and its request conflicts with the engagement.
pub spec fn Log.closes_rival(self, close: Close, engagement: Engagement) -> Bool {
  @close_of(close.id.position) == close
    and @request(close.id.position) is some(request)
    and parties.conflict(request.engagement.value, engagement)
}

// Whether the request at a position was accepted, and its turn is ahead of this one's.
pub spec fn Log.accepts_ahead_of(self, position: Position, request: Request) -> Bool {
  @verdict(position) is some(:accepted)
    and @request(position) is some(other)
    and other.precedes(request)
}

// Whether the entry closes a request whose turn is ahead of this one's. One with a later turn can
// be accepted and closed first, if this is a reopen that was closed while it waited.
fn Log.closes_one_ahead_of(self, at: Position, request: Request) -> Bool {
  @entries.get(at) is some(:close(close))
    and @request(close.id.position) is some(other)
    and other.precedes(request)
}

// Closes of the accepted rivals ahead of a request: the last for each of its parties.
pub fn Log.last_rival_closes(self, request: Request) -> List<Close> {
  claim every last in result {
    @closes_rival(last, request.engagement.value) and @accepts_ahead_of(last.id.position, request)
  }

  claim every position in 0..@entries.size {
    if @close_of(position) is some(close)
        and @closes_rival(close, request.engagement.value)
        and @accepts_ahead_of(position, request) {
      any last in result { last.stamp >= close.stamp }
    }
  }

  @closes
    .last_opposing(request.engagement.value, at => @closes_one_ahead_of(at, request))
    .map(at => @close_entry(at))
}

// Whether this is one of the log's closes, and the engagement is against a client of its request.
pub spec fn Log.closes_client(self, close: Close, engagement: Engagement) -> Bool {
  @close_of(close.id.position) == close
    and @request(close.id.position) is some(request)
    and parties.turns_on_client(request.engagement.value, engagement)
}

// Closes of the accepted rivals ahead of a request whose clients it's against: the last for each of
// its opponents.
pub fn Log.last_client_closes(self, request: Request) -> List<Close> {
  claim every last in result {
    @closes_client(last, request.engagement.value) and @accepts_ahead_of(last.id.position, request)
  }

  claim every position in 0..@entries.size {
    if @close_of(position) is some(close)
        and @closes_client(close, request.engagement.value)
        and @accepts_ahead_of(position, request) {
      any last in result { last.time >= close.time }
    }
  }

  @closes
    .last_acting_for(request.engagement.opponents, at => @closes_one_ahead_of(at, request))
    .map(at => @close_entry(at))
}

// Whether the log closed any of the request's rivals before its turn.
pub fn Log.closes_rival_before(self, request: Request) -> Bool {
  @closes
    .first_opposing(request.engagement.value, _ => true)
    .any(at => @close_entry(at).precedes(request))
}

// Whether the log has acknowledged the request, or filed it itself.
pub spec fn Log.vouches_for(self, request: Request) -> Bool {
  any entry in @entries { entry.vouches_for(request.id.office, request.stamp) }
}

pub fn Log.has_seen(self, request: Request) -> Bool {
  claim result == @vouches_for(request)

  @seen_through.get(request.id.office) is some(through) and through >= request.stamp
}

// Whether the entry may come next.
pub fn Log.admits(self, entry: Entry) -> Bool {
  match entry {
    :request(request) => request.id.office == @office
      and request.id.position == @entries.size
      and request.stamp > @clock
    :outcome(position, _) => @request(position) is not none and @verdict(position) is none
    :close(close) => close.id.office == @office
      and @can_close(close.id.position)
      and close.stamp > @clock
      and close.time >= @last_close_time
    :acknowledgment(peer, _) => peer != @office
  }
}

pub fn Log.append(edit self, take entry: Entry) {
  require @admits(entry)

  claim @office == old @office and identical(@entries, old @entries + [old entry])

  var seen: (OfficeId, Stamp)? = none
  match entry {
    :request(request) => {
      seen = (@office, request.stamp)
      @undecided.add(@entries.size, request.engagement.value)
    }
    :outcome(position, verdict) => {
      engagement = copy @request_at(position).engagement
      @outcome_at[position] = @entries.size
      @undecided.remove(position, engagement.value)
      if verdict is :accepted {
        match @close_at.get(position) {
          none => @open.add(position, engagement.value)
          some(at) => @closes.add(at, engagement.value)
        }
      }
    }
    :close(close) => {
      position = close.id.position
      engagement = copy @request_at(position).engagement
      if @is_open(position) {
        @open.remove(position, engagement.value)
        @closes.add(@entries.size, engagement.value)
      }

      @close_at[position] = @entries.size
      @clock = close.stamp
      @last_close_time = close.time
    }
    :acknowledgment(peer, through) => seen = (peer, through)
  }

  if seen is some((office, stamp)) {
    @clock = max(@clock, stamp)
    @seen_through[office] = max(stamp, @seen_through.get(office) else stamp)
  }

  @entries.push(entry)
}

// Whether `later` is this log, with none or more entries added.
pub spec fn Log.grows_into(self, later: Log) -> Bool {
  @office == later.office and @entries.is_prefix_of(later.entries)
}

// A verdict never changes as its log grows.
pub proof fn verdicts_are_final(log: Log, later: Log, position: Position) {
  require log.grows_into(later), log.verdict(position) is not none

  claim later.verdict(position) == log.verdict(position)
}

// Once a log has acknowledged a request, nothing that it files later can take its turn first.
pub proof fn no_earlier_request_is_unseen(log: Log, later: Log, request: Request, at: Position) {
  require log.grows_into(later), log.vouches_for(request)

  claim if later.request(at) is some(other) and other.precedes(request) { at < log.entries.size }
}
