// The rules that each office follows. They use no clock, disk or network of their own.
//
// An office's own log is all that it keeps on disk, and each step's entries are there before the
// office sends anything more. Everything else is lost in a restart, and learned again from peers.
import ./backlog { Backlog }
import ./decision { Cooling, Wait }
import ./log { Close, Entry, Log, OfficeId, Position, Request, RequestId, Stamp, Time }
import ./parties { Engagement }

// A stretch of the sender's log. It may be lost, repeated or overtaken.
pub data Message {
  from: OfficeId,
  to: OfficeId,
  start: Position,
  entries: List<Entry>,
  wants: Position,  // where the sender's copy of the receiver's log ends
}

// Whether the message carries just what the log has at those positions.
pub spec fn Message.quotes(self, log: Log) -> Bool {
  @start + @entries.size <= log.entries.size
    and every i in 0..@entries.size { identical(@entries[i], log.entries[@start + i]) }
}

// Why each pending request now waits, for those whose reason a step has changed, oldest first.
pub type NewWaits = List<(Position, Wait)>

// What filing a request or a reopen gives back.
pub data Filing { id: RequestId, new_waits: NewWaits }

pub type Office {
  pub readonly id: OfficeId,
  pub readonly cooling: Cooling,
  pub readonly logs: List<Log>,          // its own log, and as much of each peer's as it has read
  pub readonly wanted: List<Position>,   // where each peer last asked it to send its log from
  pub readonly pending: List<Position>,  // its undecided requests, oldest first
  backlog: Backlog = Backlog.new(),      // which of those are worth checking
}
  claim @id < @logs.size and decision.in_office_order(@logs)

// Starts an office from its own log, which is empty the first time.
pub fn Office.start(take own: Log, office_count: Size, cooling: Cooling) -> Office {
  require own.office < office_count

  claim result.id == old own.office
    and result.logs.size == office_count
    and result.cooling == cooling
  claim identical(result.own_log(), old own)
  claim every log in result.logs { log.office == result.id or log.entries.size == 0 }

  var pending = List<Position>()
  for position, entry in own.entries {
    if entry is :request(_) and own.verdict(position) is none { pending.push(position) }
  }

  var logs = List<Log>()
  for office in 0..office_count { logs.push(Log.new(office)) }
  id = own.office
  logs[id] = own
  Office { id, cooling, logs, wanted: List.filled(office_count, 0), pending }
}

pub fn Office.own_log(self) -> read Log { @logs[@id] }

// Whether every outcome from `start` on in the office's own log is justified by what it has read.
pub spec fn Office.has_evidence_from(self, start: Int) -> Bool {
  every at, entry in @own_log().entries {
    if at >= start and entry is :outcome(position, verdict) {
      @own_log().request(position) is some(request)
        and decision.justifies(@logs, request, verdict, @cooling)
    }
  }
}

// Whether the office only added to its logs since `before`, and decided nothing without evidence.
pub spec fn Office.follows(self, before: Office) -> Bool {
  @id == before.id
    and @cooling == before.cooling
    and decision.all_grow_into(before.logs, @logs)
    and @has_evidence_from(before.own_log().entries.size)
}

// Whether its copies of its peers' logs are as they were.
pub spec fn Office.has_copies_of(self, before: Office) -> Bool {
  every office, log in @logs { office == @id or identical(log, before.logs[office]) }
}

// Whether its own log has nothing but acceptances and refusals from `start` on.
pub spec fn Office.only_decides_from(self, start: Int) -> Bool {
  every at, entry in @own_log().entries {
    at < start or entry is :outcome(_, :accepted | :refused(_))
  }
}

fn Office.next_stamp(self, now: Time) -> Stamp { max(now, @own_log().clock + 1) }

// Files a request. `now` only sets its turn and whether it's in a cooling, so a wrong clock is
// unfair but never lets two rivals be open at once.
pub fn Office.file(
  edit self,
  take engagement: Frozen<Engagement>,
  now: Time,
  reopens: Position? = none,
) -> Filing {
  claim @follows(old self) and @has_copies_of(old self)
  claim result.id.office == @id and result.id.position == (old self).own_log().entries.size
  claim @only_decides_from(result.id.position + 1)
  claim @own_log().request(result.id.position) is some(request)
    and identical(request.engagement, old engagement)
    and request.time == now
    and request.reopens == reopens

  id = RequestId { office: @id, position: @own_log().entries.size }
  stamp = @next_stamp(now)
  @logs[@id].append(:request(Request { id, stamp, time: now, engagement, reopens }))
  @pending.push(id.position)
  _ = @decide_pending()  // An office with no peers has nobody to wait for.
  is_pending = @own_log().verdict(id.position) is none
  Filing { id, new_waits: if is_pending { @waits([id.position]) } else { [] } }
}

// Files the engagement of a closed request again. Any other stays as it is.
pub fn Office.reopen(edit self, position: Position, now: Time) -> Filing? {
  if @own_log().close_of(position) is none { return none }
  @file(@own_log().request_at(position).engagement, now, reopens: position)
}

// Closes one of its requests if it's open or is a reopen, or else withdraws it if it's still
// waiting. Any other stays as it is. A reopen isn't withdrawn, since each close has to start a full
// cooling.
pub fn Office.close(edit self, position: Position, now: Time) -> ignorable NewWaits {
  require @own_log().request(position) is not none

  claim @follows(old self) and @has_copies_of(old self)
  claim not @own_log().is_open(position)
  claim every at in (old self).own_log().entries.size..@own_log().entries.size {
    match @own_log().entries[at] {
      :outcome(decided, verdict) => decided == position or verdict is not :withdrawn
      :close(close) => close.id.position == position and close.time >= now
      :request(_) | :acknowledgment(_, _) => false
    }
  }

  claim if (old self).own_log().request(position) is some(request) {
    if request.reopens is not none {
      @own_log().close_of(position) is not none
    } else if (old self).own_log().verdict(position) is none {
      @own_log().verdict(position) is some(:withdrawn)
    }
  }

  if @own_log().can_close(position) {
    // Every pending request has an earlier turn, so this frees none of them.
    id = RequestId { office: @id, position }
    time = max(now, @own_log().last_close_time)  // The clock may have been set back.
    @logs[@id].append(:close(Close { id, stamp: @next_stamp(now), time }))
  } else if @own_log().verdict(position) is none and @own_log().close_of(position) is none {
    @logs[@id].append(:outcome(position, :withdrawn))
    @retire(position)
    return @decide_pending()  // Some may have been waiting behind it.
  }

  []
}

// What to send a peer next: all that it isn't known to have. An office sends these again and again.
pub fn Office.message_for(self, peer: OfficeId) -> Message {
  claim result.from == @id and result.to == peer and result.quotes(@own_log())

  start = @wanted[peer]
  entries = copy @own_log().entries[start..]
  Message { from: @id, to: peer, start, entries, wants: @logs[peer].entries.size }
}

pub fn Office.receive(edit self, message: Message) -> ignorable NewWaits {
  require message.to == @id, message.from != @id

  claim @follows(old self)
  claim every office, log in @logs {
    office == @id or office == message.from or identical(log, (old @logs)[office])
  }

  claim is_read_from(message, (old @logs)[message.from], @logs[message.from])

  // It reads all of a message that leaves no gap, and acknowledges every request that it reads.
  claim if message.start <= (old @logs)[message.from].entries.size {
    @logs[message.from].entries.size >= message.start + message.entries.size
  }

  claim every at in (old @logs)[message.from].entries.size..@logs[message.from].entries.size {
    if @logs[message.from].request(at) is some(request) { @own_log().vouches_for(request) }
  }

  // It files, closes and withdraws nothing, and only acknowledges a request that it has read.
  claim every at in (old self).own_log().entries.size..@own_log().entries.size {
    match @own_log().entries[at] {
      :request(_) | :close(_) => false
      :outcome(_, verdict) => verdict is not :withdrawn
      :acknowledgment(peer, stamp) =>
        peer == message.from and @logs[peer].has_request_stamped(stamp)
    }
  }

  // This goes down when the peer has restarted. If the message is just stale, the next corrects it.
  @wanted[message.from] = message.wants

  size_before = @logs[message.from].entries.size
  first_unacknowledged =
    @pending.get(@count_acknowledged(message.from)) else @own_log().entries.size
  newest = read_into(edit @logs[message.from], message)
  if @logs[message.from].entries.size == size_before { return [] }

  if newest is some(request) and not @own_log().has_seen(request) {
    @logs[@id].append(:acknowledgment(message.from, request.stamp))
  }

  @backlog.read_outcomes(@logs[@id], @logs[message.from], size_before, @cooling)
  var new_waits = @decide_pending()
  new_waits.append(@waits_for_other_peers(message.from, first_unacknowledged))
  new_waits
}

// The waits of the pending requests from `first` on that this peer has acknowledged and some other
// hasn't. Leaving the rest alone keeps a long backlog cheap.
fn Office.waits_for_other_peers(self, peer: OfficeId, first: Position) -> NewWaits {
  start = @count_pending_before(max(first, @backlog.start_of_new))  // Skip those behind a rival.
  @waits(@pending[start..@count_acknowledged(peer)])
}

// Whether `after` is the copy `before`, with nothing added but the message's entries, in place.
pub spec fn is_read_from(message: Message, before: Log, after: Log) -> Bool {
  before.grows_into(after) and every at in before.entries.size..after.entries.size {
    message.start <= at < message.start + message.entries.size
      and identical(after.entries[at], message.entries[at - message.start])
  }
}

// Adds the entries that carry on from the end of the copy, and returns the last request among them.
// A copy never has a gap, since a request could hide in it.
fn read_into(edit peer_log: Log, message: Message) -> Request? {
  claim is_read_from(message, old peer_log, peer_log)
  claim if result is some(request) {
    peer_log.request(request.id.position)?.stamp == request.stamp
  }

  claim if message.start <= (old peer_log).entries.size {
    peer_log.entries.size >= message.start + message.entries.size
  }

  claim every at in (old peer_log).entries.size..peer_log.entries.size {
    if peer_log.request(at) is some(request) {
      result is some(last) and last.id.office == peer_log.office and last.stamp >= request.stamp
    }
  }

  var newest: Request? = none
  for offset, entry in message.entries {
    if message.start + offset != peer_log.entries.size { continue }
    peer_log.append(entry)
    if entry is :request(request) { newest = request }
  }

  newest
}

fn Office.standing(self, position: Position) -> decision.Standing {
  decision.standing(@logs, @own_log().request_at(position), @cooling)
}

// Why one of the pending requests hasn't been decided.
pub fn Office.wait(self, position: Position) -> Wait {
  :waiting(wait) = @standing(position) else panic("each step decides all that it can")
  wait
}

pub fn Office.waits(self, positions: [Position]) -> NewWaits {
  positions.map(position => (position, @wait(position)))
}

fn Office.count_pending_before(self, position: Position) -> Int {
  @pending.partition_point(earlier => earlier < position)
}

// How many of the pending requests a peer has acknowledged. They're always the oldest ones.
fn Office.count_acknowledged(self, peer: OfficeId) -> Int {
  @pending.partition_point(position => @logs[peer].has_seen(@own_log().request_at(position)))
}

// Follows up the outcome that the office has just logged for one of its pending requests.
fn Office.retire(edit self, position: Position) {
  _ = @pending.remove(@count_pending_before(position))
  @backlog.remove(@own_log().request_at(position))
  @backlog.read_outcomes(@logs[@id], @logs[@id], @logs[@id].entries.size - 1, @cooling)
}

// A request only depends on earlier ones, so one pass decides all that can be decided. It returns
// the waits of those that it puts behind a rival.
fn Office.decide_pending(edit self) -> NewWaits {
  claim @follows(old self) and @has_copies_of(old self)
  claim @only_decides_from((old self).own_log().entries.size)

  var new_waits: NewWaits = []
  while @backlog.next_to_check(@pending) is some(position) {
    match @standing(position) {
      :decided(verdict) => {
        spec before = self
        @logs[@id].append(:outcome(position, verdict))
        proof outcome_keeps_evidence(before, self, (old self).own_log().entries.size)
        @retire(position)
      }
      :waiting(:behind(rival)) => {
        @backlog.put_to_sleep(@own_log().request_at(position), rival.id)
        new_waits.push((position, :behind(rival)))
      }
      :waiting(:unacknowledged(_)) => break  // The later ones are unacknowledged too.
    }
  }

  new_waits
}

// Adding an outcome that's justified leaves the earlier ones justified too.
proof fn outcome_keeps_evidence(before: Office, after: Office, start: Int) {
  require after.id == before.id, after.cooling == before.cooling
  require decision.all_grow_into(before.logs, after.logs)
  require before.has_evidence_from(start)
  require after.own_log().entries.size == before.own_log().entries.size + 1
  require after.own_log().entries.last() is some(:outcome(position, verdict))
    and before.own_log().request(position) is some(request)
    and decision.justifies(before.logs, request, verdict, before.cooling)

  claim after.has_evidence_from(start)

  prove every at, entry in after.own_log().entries {
    if at >= start and entry is :outcome(position, verdict) {
      after.own_log().request(position) is some(request)
        and decision.justifies(after.logs, request, verdict, after.cooling)
    }
  } by {
    if entry is :outcome(position, verdict) and after.own_log().request(position) is some(request) {
      decision.evidence_lasts(before.logs, after.logs, request, verdict, after.cooling)
    }
  }
}
