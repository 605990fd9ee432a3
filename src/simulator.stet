// Plays a scenario on a simulated clock and network, and records what happens.
//
// The simulator only chooses when the firm's steps are taken. It has no say in any verdict.
import random
import ./decision { Wait }
import ./firm { Firm, Ticket }
import ./log { Close, OfficeId, Position, RequestId, Verdict }
import ./office { Filing, NewWaits }
import ./parties { Engagement }
import ./scenario { Action, Cue, Delay, Errand, Fault, Loss, Pair, Scenario }

pub type Happening =
  | fault(Fault)
  | held(OfficeId, Errand)  // as the office is down
  | filed(RequestId)
  | waits(RequestId, Wait)  // for a new reason
  | decided(RequestId, Verdict)
  | closed(RequestId)
  | closed_undecided(RequestId)  // a reopen that's still waiting
  | not_closed(RequestId)        // as it was refused or withdrawn
  | not_reopened(RequestId)      // for the same reasons

pub data Event { time: Int, happening: Happening }  // The time is in milliseconds.

// One direction between two offices.
type Link {
  delay: Delay = Delay { shortest: 20, longest: 80 },
  loss: Loss = 0,
  is_cut: Bool = false,
  last_sent: Int? = none,
  next_send: Int? = none,
}

// Tying this to the delay keeps only a few messages on a link at once, however slow it is.
fn Link.send_interval(self) -> Int { max(@delay.longest / 4, 1) }

type Job = play(Action) | send(OfficeId, OfficeId) | arrive(OfficeId, OfficeId, Ticket)
type Appointment { time: Int, order: Int, job: Job }

fn is_sooner(a: Appointment, b: Appointment) -> Bool { (a.time, a.order) < (b.time, b.order) }

pub type Simulation {
  pub readonly firm: Firm,
  pub readonly events: List<Event> = [],
  pub readonly is_up: List<Bool>,
  pub readonly held: List<List<Errand>>,  // for each office, until it restarts
  pub readonly close_times: Map<RequestId, Int> = Map(),  // when each close was carried out
  pub readonly ids: Map<Text, RequestId> = Map(),  // by name: the request, or its latest reopen
  links: List<List<Link>>,  // by sender, and then by receiver
  request_offices: Map<Text, OfficeId>,  // by the request's name
  last_waits: Map<RequestId, Wait> = Map(),
  agenda: Heap<Appointment> = Heap(),
  appointments_made: Int = 0,
  now: Int = 0,
  rng: random.Rng,
  pub readonly cues: ProofOnly<List<Cue>>,
}
  // Every request, whether it's filed, held or still to come, is one of the scenario's, unchanged.
  claim every id: RequestId {
    if @firm.request(id) is some(request) {
      is_requested(@cues, id.office, request.engagement.value)
    }
  }

  // A request is only closed or withdrawn if the scenario says so.
  claim every id: RequestId {
    if @firm.has_ended(id) {
      @firm.request(id) is some(request) and is_to_close(@cues, request.engagement.name)
    }
  }

  claim every name, id in @ids {
    @firm.request(id) is some(request) and request.engagement.name == name
  }

  claim every at, errands in @held {
    every errand in errands {
      is_asked_for(@cues, errand) and if errand is :request(office, _) { office == at }
    }
  }

  claim every appointment in @agenda.items() { appointment.job.is_from(@cues) }
  claim every method { identical(@cues, old @cues) }

  // No office is left out of the firm, where its silence would count for nothing.
  claim every method { @firm.offices.size == (old @firm).offices.size }

pub spec fn is_requested(cues: [Cue], at: Int, engagement: Engagement) -> Bool {
  any cue in cues {
    cue.action is :errand(:request(office, asked))
      and office == at
      and identical(asked.value, engagement)
  }
}

pub spec fn is_to_close(cues: [Cue], name: Text) -> Bool {
  any cue in cues { cue.action is :errand(:close(closed)) and closed == name }
}

spec fn is_asked_for(cues: [Cue], errand: Errand) -> Bool {
  match errand {
    :request(at, engagement) => is_requested(cues, at, engagement.value)
    :close(name) => is_to_close(cues, name)
    :reopen(_) => true
  }
}

spec fn Job.is_from(self, cues: [Cue]) -> Bool {
  if self is :play(:errand(errand)) { is_asked_for(cues, errand) }
}

// Runs until the scenario is over and no message could change anything more.
pub fn run(scenario: Scenario, seed: u64) -> Simulation {
  claim identical(result.cues, scenario.cues) and result.firm.offices.size == scenario.offices.size

  var simulation = Simulation.new(scenario, seed)
  while simulation.do_next_job() {}
  simulation
}

fn Simulation.new(scenario: Scenario, seed: u64) -> Simulation {
  claim identical(result.cues, scenario.cues) and result.firm.offices.size == scenario.offices.size

  count = scenario.offices.size
  var simulation = Simulation {
    firm: Firm.new(count, micros(scenario.cooling)),
    is_up: List.filled(count, true),
    held: List.filled(count, []),
    links: List.filled(count, List.filled(count, Link {})),
    request_offices: request_offices(scenario.cues),
    rng: random.new(seed),
    cues: proof_only(scenario.cues),
  }

  for cue in scenario.cues { simulation.schedule(cue.time, :play(cue.action)) }
  simulation
}

fn request_offices(cues: [Cue]) -> Map<Text, OfficeId> {
  var offices = Map<Text, OfficeId>()
  for cue in cues {
    if cue.action is :errand(:request(at, engagement)) { offices[engagement.name] = at }
  }

  offices
}

// Returns false if there was nothing left to do.
fn Simulation.do_next_job(edit self) -> Bool {
  appointment = @agenda.pop(is_sooner) else return false
  @now = appointment.time
  match appointment.job {
    :play(:errand(errand)) => @ask(errand)
    :play(:fault(fault)) => @apply(fault)
    :send(from, to) => @send(from, to)
    :arrive(from, to, ticket) => @arrive(from, to, ticket)
  }

  true
}

fn Simulation.schedule(edit self, time: Int, take job: Job) {
  proved require job.is_from(@cues)

  @agenda.push(Appointment { time, order: @appointments_made, job }, is_sooner)
  @appointments_made += 1
}

fn Simulation.record(edit self, take happening: Happening) {
  @events.push(Event { time: @now, happening })
}

fn Simulation.apply(edit self, fault: Fault) {
  @record(:fault(fault))
  match fault {
    :crash(at) => @is_up[at] = false
    :restart(at) => @restart(at)
    :cut(pair) => @change_links(pair, (edit link) => link.is_cut = true)
    :heal(pair) => @change_links(pair, (edit link) => link.is_cut = false)
    :delay(delay, scope) => @change_links(scope, (edit link) => link.delay = delay)
    :loss(loss, scope) => @change_links(scope, (edit link) => link.loss = loss)
  }
}

fn Simulation.change_links(edit self, scope: Pair?, change: fn(edit Link)) {
  for from in 0..@links.size {
    for to in 0..@links.size {
      if scope is some(Pair { a, b }) and (from, to) != (a, b) and (from, to) != (b, a) { continue }
      change(edit @links[from][to])
      @plan_send(from, to)
    }
  }
}

// A close or a reopen goes to the office that has its request.
fn Simulation.office_for(self, errand: Errand) -> OfficeId {
  match errand {
    :request(at, _) => at
    :close(name) | :reopen(name) => @request_offices[name]
  }
}

fn Simulation.ask(edit self, errand: Errand) {
  proved require is_asked_for(@cues, errand)

  at = @office_for(errand)
  if not @is_up[at] {
    @held[at].push(errand)
    @record(:held(at, errand))
    return
  }

  match errand {
    :request(_, engagement) => @file(at, engagement)
    :close(name) => @close(name)
    :reopen(name) => @reopen(name)
  }
}

// The offices' clocks count microseconds, so that a burst of requests doesn't run ahead of them.
fn micros(millis: Int) -> Int { millis * 1000 }

fn Simulation.file(edit self, at: OfficeId, engagement: Frozen<Engagement>) {
  proved require is_requested(@cues, at, engagement.value)

  Filing { id, new_waits } = @firm.file(at, engagement, micros(@now))
  @ids[engagement.name] = id
  @record_step(at, id.position, new_waits)
  @plan_office_sends(at)
}

fn Simulation.reopen(edit self, name: Text) {
  previous = @ids[name]
  Filing { id, new_waits } =
    @firm.reopen(previous, micros(@now)) else return @record(:not_reopened(previous))
  @ids[name] = id
  @record_step(id.office, id.position, new_waits)
  @plan_office_sends(id.office)
}

fn Simulation.close(edit self, name: Text) {
  proved require is_to_close(@cues, name)

  id = @ids[name]
  own_size = @log_size(id.office)
  changes_nothing = @firm.verdict(id) is some(:refused(_) | :withdrawn)
  new_waits = @firm.close(id, micros(@now))
  if changes_nothing {
    @record(:not_closed(id))
  } else {
    @close_times[id] = @now
    @record_step(id.office, own_size, new_waits)
  }

  @plan_office_sends(id.office)
}

fn Simulation.restart(edit self, at: OfficeId) {
  own_size = @log_size(at)
  new_waits = @firm.restart(at)
  @is_up[at] = true
  @record_step(at, own_size, new_waits)
  @plan_office_sends(at)
  for errand in replace(edit @held[at], []) { @ask(errand) }
}

fn Simulation.log_size(self, at: OfficeId) -> Size { @firm.offices[at].own_log().entries.size }

// Records what one of an office's steps has logged from `start` on, and the waits that it gave.
fn Simulation.record_step(edit self, at: OfficeId, start: Position, take new_waits: NewWaits) {
  for position in start..@log_size(at) {
    match @firm.offices[at].own_log().entries[position] {
      :request(request) => @record(:filed(request.id))
      :outcome(decided, verdict) => {
        id = RequestId { office: at, position: decided }
        @last_waits.swap_remove(id)
        @record(:decided(id, verdict))
      }
      :close(Close { id, .. }) =>
        @record(if @firm.verdict(id) is none { :closed_undecided(id) } else { :closed(id) })
      :acknowledgment(_, _) => {}
    }
  }

  // A restart can give a request the same wait that it had.
  for (position, wait) in take new_waits {
    id = RequestId { office: at, position }
    if @last_waits.put(id, wait) != wait { @record(:waits(id, wait)) }
  }
}

// Schedules the messages that are worth sending to or from an office.
fn Simulation.plan_office_sends(edit self, at: OfficeId) {
  for peer in 0..@links.size {
    @plan_send(at, peer)
    @plan_send(peer, at)
  }
}

fn Simulation.is_cut(self, from: OfficeId, to: OfficeId) -> Bool { @links[from][to].is_cut }

// Offices send their logs all the time. The simulator skips the messages that are sure to be lost
// or to change nothing, so that a long quiet spell costs nothing and a run comes to an end.
fn Simulation.is_worth_sending(self, from: OfficeId, to: OfficeId) -> Bool {
  if from == to or not @is_up[from] or not @is_up[to] or @is_cut(from, to) { return false }
  sender = @firm.offices[from]
  receiver = @firm.offices[to]
  receiver.logs[from].entries.size != sender.own_log().entries.size
    or receiver.wanted[from] != sender.logs[to].entries.size
}

// Schedules the link's next message, if one is worth sending.
fn Simulation.plan_send(edit self, from: OfficeId, to: OfficeId) {
  if not @is_worth_sending(from, to) { return }
  edit link = @links[from][to]
  time = if link.last_sent is some(last) { max(@now, last + link.send_interval()) } else { @now }
  if link.next_send is some(planned) and planned <= time { return }
  link.next_send = time
  @schedule(time, :send(from, to))
}

fn Simulation.send(edit self, from: OfficeId, to: OfficeId) {
  if @links[from][to].next_send != @now { return }  // It was brought forward.
  @links[from][to].next_send = none
  if not @is_worth_sending(from, to) { return }

  @links[from][to].last_sent = @now
  Link { delay, loss, .. } = @links[from][to]
  if @rng.below(100) >= loss {
    arrival = @now + @rng.between(delay.shortest, delay.longest)
    ticket = @firm.send(from, to)
    @schedule(arrival, :arrive(from, to, ticket))
  }

  @plan_send(from, to)
}

fn Simulation.arrive(edit self, from: OfficeId, to: OfficeId, ticket: Ticket) {
  if @is_up[to] and not @is_cut(from, to) { @deliver(from, to, ticket) }
  @firm.discard(ticket)
}

fn Simulation.deliver(edit self, from: OfficeId, to: OfficeId, ticket: Ticket) {
  own_size = @log_size(to)
  new_waits = @firm.deliver(ticket)
  @record_step(to, own_size, new_waits)
  if @log_size(to) > own_size {
    @plan_office_sends(to)
  } else {
    @plan_send(to, from)
    @plan_send(from, to)
  }
}
