// Tells the events of a finished simulation in words. The table that follows them is in
// summary.stet.
import unicode
import ./decision { Wait }
import ./log { OfficeId, Request, RequestId, Rival, Verdict }
import ./parties { Engagement, Party, Side }
import ./scenario { Fault, Pair, Scenario }
import ./simulator { Event, Simulation }

pub data Story { scenario: read Scenario, simulation: read Simulation }

// Passes on a line for each event, in order.
pub fn Story.tell<E>(self, add_line: fn(Str) fails E) {
  last = @simulation.events.last() else return
  time_width = seconds(last.time).size
  office_width = @scenario.offices.map(name => unicode.display_width(name)).max() else 0
  for event in @simulation.events {
    (at, text) = @describe(event)
    place = unicode.pad_end(if at is some(office) { @office(office) } else { "-" }, office_width)
    add_line("{seconds(event.time).pad_start(time_width)}  {place}  {text}")
  }
}

// The office where the event happened, unless it happened to the network, and what to say of it.
fn Story.describe(self, event: Event) -> (OfficeId?, Text) {
  match event.happening {
    :fault(fault) => @describe_fault(fault)
    :held(at, :request(_, engagement)) =>
      (at, "{engagement.name} waits to be filed until {@office(at)} restarts")
    :held(at, :close(name)) => (at, "the close of {name} is held until {@office(at)} restarts")
    :held(at, :reopen(name)) => (at, "the reopen of {name} is held until {@office(at)} restarts")
    :filed(id) => {
      Engagement { clients, opponents, .. } = @engagement(id)
      (
        id.office,
        "files {@title(id)}, for {clients.named.join(" and ")} against {opponents.named.join(" and ")}",
      )
    }
    :waits(id, wait) => (id.office, "{@title(id)} waits {@explain_wait(id, wait)}")
    :decided(id, verdict) => {
      verb = match verdict {
        :accepted => "ACCEPTS"
        :refused(_) => "REFUSES"
        :withdrawn => "WITHDRAWS"
      }

      (id.office, "{verb} {@title(id)}: {@explain_verdict(id, verdict, event.time)}")
    }
    :closed(id) => (id.office, "CLOSES {@engagement(id).name}: {@explain_close(id)}")
    :closed_undecided(id) => (
      id.office,
      "CLOSES {@engagement(id).name}: if its waiting reopen is accepted, {@explain_close(id)}",
    )
    :not_closed(id) => (id.office, "the close of {@explain_no_change(id)}")
    :not_reopened(id) => (id.office, "the reopen of {@explain_no_change(id)}")
  }
}

fn Story.describe_fault(self, fault: Fault) -> (OfficeId?, Text) {
  match fault {
    :crash(at) => (at, "goes down, and decides nothing until it restarts")
    :restart(at) => (at, "restarts with only its own log, and has to read the others again")
    :cut(pair) => (none, "{@links(pair)} is cut")
    :heal(pair) => (none, "{@links(pair)} is healed")
    :delay(delay, scope) => {
      up_to = if delay.longest > delay.shortest { " to {seconds(delay.longest)}" } else { "" }
      (none, "{@links(scope)} takes {seconds(delay.shortest)}{up_to}")
    }
    :loss(loss, scope) => (none, "{@links(scope)} loses {loss}% of its messages")
  }
}

fn Story.explain_wait(self, id: RequestId, wait: Wait) -> Text {
  match wait {
    :unacknowledged(silent) =>
      "for acknowledgment from {in_words(silent.map(peer => @office(peer)))}"
    :behind(rival) =>
      "for the outcome of {@title(rival.id)} in {@office(rival.id.office)}, which is ahead of it. "
        + @explain_conflict(id, rival)
  }
}

fn Story.explain_verdict(self, id: RequestId, verdict: Verdict, time: Int) -> Text {
  match verdict {
    :accepted if @scenario.offices.size == 1 => @explain_rivals(id)
    :accepted => "every office has acknowledged it, and {@explain_rivals(id)}{@earlier_close(id)}"
    :refused(rival) =>
      "{@rival(rival)} {@explain_standing(id, rival, time)}. {@explain_conflict(id, rival)}"
    :withdrawn => "it was still waiting, and now counts against no request"
  }
}

// Why no rival stands in the way of an accepted request.
fn Story.explain_rivals(self, id: RequestId) -> Text {
  request = @request(id)
  if @simulation.firm.offices.any(office => office.own_log().closes_rival_before(request)) {
    "each accepted rival ahead of it has closed"
      + if @scenario.cooling > 0 { ", with no cooling that applies to it" } else { "" }
  } else {
    "no rival ahead of it was accepted"
  }
}

// A reopen can be accepted after its close, when a rival may already be open.
fn Story.earlier_close(self, id: RequestId) -> Text {
  own_log = @simulation.firm.offices[id.office].own_log()
  if not own_log.is_decided_after_close(id.position) { return "" }
  ". It has already closed, at {@close_time(id)}"
}

// Why a rival counts against a request that's refused at this time.
fn Story.explain_standing(self, id: RequestId, rival: Rival, time: Int) -> Text {
  taken = if @simulation.firm.is_reopen(rival.id) { "was reopened" } else { "was accepted" }
  if @simulation.firm.is_closed_before(rival.id, id) {
    "closed at {@close_time(rival.id)}, and its cooling ends at {@cooling_end(rival.id)}"
  } else if @simulation.close_times.get(rival.id) is some(closed) and closed <= time {
    "{taken}, and was still open at this request's turn"
  } else {
    taken
  }
}

fn Story.explain_close(self, id: RequestId) -> Text {
  "it only counts against rivals that are ahead of this close"
    + if @scenario.cooling > 0 {
      ", and against requests that oppose its clients and are filed before {@cooling_end(id)}"
    } else {
      ""
    }
}

fn Story.explain_no_change(self, id: RequestId) -> Text {
  what = if @simulation.firm.is_reopen(id) { "its reopen" } else { "it" }
  fate = if @simulation.firm.verdict(id) is some(:withdrawn) { "withdrawn" } else { "refused" }
  "{@engagement(id).name} changes nothing, as {what} was {fate}"
}

// Says how each of the two requests is tied to the party that they're on opposite sides of.
fn Story.explain_conflict(self, id: RequestId, rival: Rival) -> Text {
  (ours, theirs, party) = (@engagement(id), @engagement(rival.id), rival.party)
  (pro, con) = if theirs.clients.family.has(party) and ours.opponents.family.has(party) {
    (theirs, ours)
  } else {
    (ours, theirs)
  }

  "They conflict over {party}: {pro.name} is for {@tie(pro.clients, party)}, "
    + "and {con.name} is against {@tie(con.opponents, party)}"
}

// Such as "Tram (owned by Rail, owned by Acme)".
fn Story.tie(self, side: Side, party: Party) -> Text {
  chain = @scenario.parents.chain(side, party)
  if chain.size == 1 { chain[0] } else { "{chain[0]} (owned by {chain[1..].join(", owned by ")})" }
}

pub fn Story.office(self, id: OfficeId) -> Text { @scenario.offices[id] }

pub fn Story.request(self, id: RequestId) -> read Request {
  @simulation.firm.offices[id.office].own_log().request_at(id.position)
}

pub fn Story.engagement(self, id: RequestId) -> read Engagement { @request(id).engagement.value }

fn Story.title(self, id: RequestId) -> Text {
  name = @engagement(id).name
  if @simulation.firm.is_reopen(id) { "the reopen of {name}" } else { name }
}

pub fn Story.close_time(self, id: RequestId) -> Text { seconds(@simulation.close_times[id]) }

fn Story.cooling_end(self, id: RequestId) -> Text {
  seconds(@simulation.close_times[id] + @scenario.cooling)
}

pub fn Story.rival(self, rival: Rival) -> Text {
  "{@engagement(rival.id).name} in {@office(rival.id.office)}"
}

fn Story.links(self, scope: Pair?) -> Text {
  pair = scope else return "every link"
  "the link between {@office(pair.a)} and {@office(pair.b)}"
}

fn seconds(millis: Int) -> Text { "{millis / 1000}.{(millis % 1000).zero_pad(3)}s" }

// Such as "a, b and c".
pub fn in_words(names: [Text]) -> Text {
  last = names.size - 1
  if last == 0 { names[0] } else { "{names[..last].join(", ")} and {names[last]}" }
}
