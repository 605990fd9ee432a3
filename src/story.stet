// Explains a finished simulation in words.
import unicode
import ./decision { Wait }
import ./log { OfficeId, Request, RequestId, Rival, Verdict }
import ./parties { Engagement, Party, Side }
import ./scenario { Fault, Pair, Scenario }
import ./simulator { Event, Simulation }

pub data Story { scenario: read Scenario, simulation: read Simulation }

// Passes on a line for each event, in order.
pub fn Story.tell<E>(self, add_line: fn(Str) fails E) {
  last = @simulation.events.last() else return
  time_width = seconds(last.time).size
  office_width = @scenario.offices.map(name => unicode.display_width(name)).max() else 0
  for event in @simulation.events {
    (at, text) = @describe(event)
    place = unicode.pad_end(if at is some(office) { @office(office) } else { "-" }, office_width)
    add_line("{seconds(event.time).pad_start(time_width)}  {place}  {text}")
  }
}

// The office where the event happened, unless it happened to the network, and what to say of it.
fn Story.describe(self, event: Event) -> (OfficeId?, Text) {
  match event.happening {
    :fault(fault) => @describe_fault(fault)
    :held(at, :request(_, engagement)) =>
      (at, "{engagement.name} waits to be filed until {@office(at)} restarts")
    :held(at, :close(name)) => (at, "the close of {name} is held until {@office(at)} restarts")
    :held(at, :reopen(name)) => (at, "the reopen of {name} is held until {@office(at)} restarts")
    :filed(id) => {
      Engagement { clients, opponents, .. } = @engagement(id)
      (
        id.office,
        "files {@title(id)}, for {clients.named.join(" and ")} against {opponents.named.join(" and ")}",
      )
    }
    :waits(id, wait) => (id.office, "{@title(id)} waits {@explain_wait(id, wait)}")
    :decided(id, verdict) => {
      verb = match verdict {
        :accepted => "ACCEPTS"
        :refused(_) => "REFUSES"
        :withdrawn => "WITHDRAWS"
      }

      (id.office, "{verb} {@title(id)}: {@explain_verdict(id, verdict, event.time)}")
    }
    :closed(id) => (id.office, "CLOSES {@engagement(id).name}: {@explain_close(id)}")
    :closed_undecided(id) => (
      id.office,
      "CLOSES {@engagement(id).name}: if its waiting reopen is accepted, {@explain_close(id)}",
    )
    :not_closed(id) => (id.office, "the close of {@explain_no_change(id)}")
    :not_reopened(id) => (id.office, "the reopen of {@explain_no_change(id)}")
  }
}

fn Story.describe_fault(self, fault: Fault) -> (OfficeId?, Text) {
  match fault {
    :crash(at) => (at, "goes down, and decides nothing until it restarts")
    :restart(at) => (at, "restarts with only its own log, and has to read the others again")
    :cut(pair) => (none, "{@links(pair)} is cut")
    :heal(pair) => (none, "{@links(pair)} is healed")
    :delay(delay, scope) => {
      up_to = if delay.longest > delay.shortest { " to {seconds(delay.longest)}" } else { "" }
      (none, "{@links(scope)} takes {seconds(delay.shortest)}{up_to}")
    }
    :loss(loss, scope) => (none, "{@links(scope)} loses {loss}% of its messages")
  }
}

fn Story.explain_wait(self, id: RequestId, wait: Wait) -> Text {
  match wait {
    :unacknowledged(silent) =>
      "for acknowledgment from {in_words(silent.map(peer => @office(peer)))}"
    :behind(rival) =>
      "for the outcome of {@title(rival.id)} in {@office(rival.id.office)}, which is ahead of it. "
        + @explain_conflict(id, rival)
  }
}

fn Story.explain_verdict(self, id: RequestId, verdict: Verdict, time: Int) -> Text {
  match verdict {
    :accepted if @scenario.offices.size == 1 => @explain_rivals(id)
    :accepted => "every office has acknowledged it, and {@explain_rivals(id)}{@earlier_close(id)}"
    :refused(rival) =>
      "{@rival(rival)} {@explain_standing(id, rival, time)}. {@explain_conflict(id, rival)}"
    :withdrawn => "it was still waiting, and now counts against no request"
  }
}

// Why no rival stands in the way of an accepted request.
fn Story.explain_rivals(self, id: RequestId) -> Text {
  request = @request(id)
  if @simulation.firm.offices.any(office => office.own_log().closes_rival_before(request)) {
    "each accepted rival ahead of it has closed"
      + if @scenario.cooling > 0 { ", with no cooling that applies to it" } else { "" }
  } else {
    "no rival ahead of it was accepted"
  }
}

// A reopen can be accepted after its close, when a rival may already be open.
fn Story.earlier_close(self, id: RequestId) -> Text {
  own_log = @simulation.firm.offices[id.office].own_log()
  if not own_log.is_decided_after_close(id.position) { return "" }
  ". It has already closed, at {@close_time(id)}"
}

// Why a rival counts against a request that's refused at this time.
fn Story.explain_standing(self, id: RequestId, rival: Rival, time: Int) -> Text {
  taken = if @simulation.firm.is_reopen(rival.id) { "was reopened" } else { "was accepted" }
  if @simulation.firm.is_closed_before(rival.id, id) {
    "closed at {@close_time(rival.id)}, and its cooling ends at {@cooling_end(rival.id)}"
  } else if @simulation.close_times.get(rival.id) is some(closed) and closed <= time {
    "{taken}, and was still open at this request's turn"
  } else {
    taken
  }
}

fn Story.explain_close(self, id: RequestId) -> Text {
  "it only counts against rivals that are ahead of this close"
    + if @scenario.cooling > 0 {
      ", and against requests that oppose its clients and are filed before {@cooling_end(id)}"
    } else {
      ""
    }
}

fn Story.explain_no_change(self, id: RequestId) -> Text {
  what = if @simulation.firm.is_reopen(id) { "its reopen" } else { "it" }
  fate = if @simulation.firm.verdict(id) is some(:withdrawn) { "withdrawn" } else { "refused" }
  "{@engagement(id).name} changes nothing, as {what} was {fate}"
}

// Says how each of the two requests is tied to the party that they're on opposite sides of.
fn Story.explain_conflict(self, id: RequestId, rival: Rival) -> Text {
  (ours, theirs, party) = (@engagement(id), @engagement(rival.id), rival.party)
  (pro, con) = if theirs.clients.family.has(party) and ours.opponents.family.has(party) {
    (theirs, ours)
  } else {
    (ours, theirs)
  }

  "They conflict over {party}: {pro.name} is for {@tie(pro.clients, party)}, "
    + "and {con.name} is against {@tie(con.opponents, party)}"
}

// Such as "Tram (owned by Rail, owned by Acme)".
fn Story.tie(self, side: Side, party: Party) -> Text {
  chain = @scenario.parents.chain(side, party)
  if chain.size == 1 { chain[0] } else { "{chain[0]} (owned by {chain[1..].join(", owned by ")})" }
}

// A table of how each request ended up, in the order in which they came, and then the totals.
pub fn Story.summary(self) -> Text {
  var rows = List<List<Text>>(), held_rows = List<List<Text>>(), to_close = Set<Text>()
  for at, errands in @simulation.held {
    for errand in errands {
      match errand {
        :request(_, engagement) => held_rows.push([
          engagement.name,
          @office(at),
          "waiting",
          "to be filed, as its office is down",
        ])
        :close(name) => to_close.add(name)
        :reopen(_) => {}
      }
    }
  }

  for event in @simulation.events {
    if event.happening is :filed(id) and not @simulation.firm.is_reopen(id) {
      name = @engagement(id).name
      (state, reason) = @final_state(@simulation.ids[name], to_close)
      rows.push([name, @office(id.office), state, reason])
    }
  }

  rows.append(held_rows)
  var states: List<Text> = ["accepted", "refused", "waiting"]
  if @scenario.cues.any(cue => cue.action is :errand(:close(_))) {
    states += ["closed", "withdrawn"]
  }

  totals = states.map(state => "{rows.count(row => row[2] == state)} {state}")
  "{unicode.format_table(rows, [])}{totals.join(", ")}\n"
}

// `id` is a request, or its latest reopen. `to_close` names those whose closes are still held.
fn Story.final_state(self, id: RequestId, to_close: Set<Text>) -> (Text, Text) {
  claim (result.0 == "accepted") == @simulation.firm.is_open(id)

  match @simulation.firm.verdict(id) {
    some(:accepted) if @simulation.firm.close_of(id) is not none => @closed_state(id, "")
    some(:accepted) if to_close.has(@engagement(id).name) =>
      ("accepted", "to be closed, as its office is down")
    some(:accepted) => ("accepted", if @simulation.firm.is_reopen(id) { "reopened" } else { "" })
    some(:refused(rival)) => {
      note = if @simulation.firm.is_closed_before(rival.id, id) { ", a former client" } else { "" }
      reason = "conflicts with {@rival(rival)} over {rival.party}{note}"
      if not @simulation.firm.is_reopen(id) { return ("refused", reason) }
      @closed_state(@last_accepted(id), "; reopen refused: {reason}")
    }
    some(:withdrawn) => ("withdrawn", "at {@close_time(id)}")
    none if @simulation.firm.close_of(id) is not none =>
      @closed_state(@last_accepted(id), "; reopen undecided")
    none => ("waiting", @final_wait(id))
  }
}

// A close only counts if its request or reopen is accepted, so a row gives no other.
fn Story.closed_state(self, id: RequestId, note: Str) -> (Text, Text) {
  proved require @simulation.firm.verdict(id) is some(:accepted)

  ("closed", "at {@close_time(id)}{note}")
}

// Goes back past an engagement's reopens that are refused or undecided.
fn Story.last_accepted(self, latest: RequestId) -> RequestId {
  var id = latest
  while @simulation.firm.verdict(id) is not some(:accepted) {
    id.position = @request(id).reopens else panic("only an accepted request is ever reopened")
  }

  id
}

fn Story.final_wait(self, id: RequestId) -> Text {
  if not @simulation.is_up[id.office] { return "for its own office, which is down" }
  match @simulation.firm.offices[id.office].wait(id.position) {
    :unacknowledged(silent) => {
      // The run would have gone on if the peer could be reached, so it's either down or cut off.
      peers = silent.map(
        peer => "{@office(peer)} ({if @simulation.is_up[peer] { "cut off" } else { "down" }})"
      )
      "for acknowledgment from {in_words(peers)}"
    }
    :behind(rival) => "for the outcome of {@rival(rival)}, its rival over {rival.party}"
  }
}

fn Story.office(self, id: OfficeId) -> Text { @scenario.offices[id] }

fn Story.request(self, id: RequestId) -> read Request {
  @simulation.firm.request(id) else panic("events and rivals name filed requests")
}

fn Story.engagement(self, id: RequestId) -> read Engagement { @request(id).engagement.value }

fn Story.title(self, id: RequestId) -> Text {
  name = @engagement(id).name
  if @simulation.firm.is_reopen(id) { "the reopen of {name}" } else { name }
}

fn Story.close_time(self, id: RequestId) -> Text { seconds(@simulation.close_times[id]) }

fn Story.cooling_end(self, id: RequestId) -> Text {
  seconds(@simulation.close_times[id] + @scenario.cooling)
}

fn Story.rival(self, rival: Rival) -> Text {
  "{@engagement(rival.id).name} in {@office(rival.id.office)}"
}

fn Story.links(self, scope: Pair?) -> Text {
  pair = scope else return "every link"
  "the link between {@office(pair.a)} and {@office(pair.b)}"
}

fn seconds(millis: Int) -> Text { "{millis / 1000}.{(millis % 1000).zero_pad(3)}s" }

// Such as "a, b and c".
fn in_words(names: [Text]) -> Text {
  last = names.size - 1
  if last == 0 { names[0] } else { "{names[..last].join(", ")} and {names[last]}" }
}
