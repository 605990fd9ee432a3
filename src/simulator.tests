import ./drafts { Draft }
import ./samples { parse_text }

// Runs a scenario, and checks after each job that every pending request's wait has been recorded,
// and that every link with something to say has a message due.
fn simulate_text(text: Str, seed: u64 = 1) -> Simulation {
  var simulation = Simulation.new(parse_text(text), seed)
  while simulation.do_next_job() {
    for office in simulation.firm.offices {
      for position in office.pending {
        id = RequestId { office: office.id, position }
        expect simulation.last_waits.get(id) == office.wait(position)
      }

      for peer, link in simulation.links[office.id] {
        if simulation.is_worth_sending(office.id, peer) { expect link.next_send is not none }
      }
    }
  }

  simulation
}

// The time, the request's name and whether it was accepted, for each decision.
fn Simulation.decisions(self) -> List<(Int, Text, Bool)> {
  var found = List<(Int, Text, Bool)>()
  for Event { time, happening } in @events {
    :decided(id, verdict) = happening else continue
    request = @firm.request(id) else panic("it was filed")
    found.push((time, request.engagement.name, verdict is :accepted))
  }

  found
}

const one_request = "offices a b c\ndelay 10ms\nrequest r in a for X against Y\n"

test "a request takes one round trip to the farthest office" {
  expect simulate_text(one_request).decisions() == [(20, "r", true)]
  expect simulate_text("{one_request}delay 30d between c a").decisions()
    == [(60 * 24 * 60 * 60 * 1000, "r", true)]
}

test "a request waits for an office that's down or cut off, however long that takes" {
  (fault, repair) = each(("crash c", "restart c"), ("cut a c", "heal c a"))
  expect simulate_text("{one_request}at 5ms {fault}").decisions() == []
  expect simulate_text("{one_request}at 5ms {fault}\nat 1h {repair}").decisions()
    == [(3_600_020, "r", true)]
}

test "a request that comes to an office that's down takes its turn at the restart" {
  simulation = simulate_text("""
    offices a b
    crash a
    at 1s request early in a for X against Y
    at 2s request late in b for Y against X
    at 3s restart a
    """)
  expect simulation.decisions() is [(_, "late", true), (_, "early", false)]
}

test "a restart forgets an acknowledgment, which has to be read again" {
  // Office a hears from b at 20ms, and from c at 200ms.
  before = "{one_request}delay 100ms between a c\nat 50ms cut a b\n"
  expect simulate_text(before).decisions() == [(200, "r", true)]

  restarted = "{before}{each("", "at 55ms crash a\n")}at 60ms restart a\n"
  simulation = simulate_text(restarted)
  expect simulation.decisions() == []
  expect simulation.firm.offices[0].wait(0) == :unacknowledged([1])
  expect simulate_text("{restarted}at 1s heal a b").decisions() == [(1020, "r", true)]
}

// The request reaches b at 10ms, and its acknowledgment is back at 20ms.
const two_offices = "offices a b\ndelay 10ms\nrequest r in a for X against Y\n"

test "an office that's down sends neither its request nor its acknowledgment again" {
  unheard = simulate_text("{two_offices}at 5ms cut a b\nat 5ms crash a\nat 1s heal a b")
  expect unheard.firm.offices[1].logs[0].entries.is_empty()

  unanswered = simulate_text("{two_offices}at 15ms cut a b\nat 15ms crash b\nat 1s heal a b")
  expect unanswered.firm.offices[1].own_log().entries == [:acknowledgment(0, 0)]
  expect unanswered.decisions() == []
}

test "a message outlives its sender's crash, but not its receiver's or a cut" {
  expect simulate_text("{two_offices}at 15ms crash b").decisions() == [(20, "r", true)]
  expect simulate_text("{two_offices}at 15ms {each("crash a", "cut a b", "cut b a")}").decisions()
    == []
}

test "a message that's sent during a fault is lost, even if that ends before it would arrive" {
  (fault, repair) =
    each(("crash a", "restart a"), ("crash b", "restart b"), ("cut a b", "heal a b"))
  expect simulate_text("{two_offices}{fault}\nat 5ms {repair}").decisions() == [(25, "r", true)]
}

fn Simulation.accepted(self) -> List<Text> {
  @decisions().filter(decision => decision.2).map(decision => copy decision.1).sorted()
}

// Requests in office a that are refused for a rival of their own, and so block nobody.
fn burst(count: Int) -> Text {
  "request first in a for P against Q\n"
    + List.filled_by(count - 1, n => "request n{n} in a for Q against P\n").join("")
}

test "within a millisecond, every office's first request goes before any office's second" {
  rivals = "request in-b in b for X against Y\nrequest in-a in a for Y against X"
  expect simulate_text("offices a b\n{rivals}").accepted() == ["in-a"]
  expect simulate_text("offices b a\n{rivals}").accepted() == ["in-b"]
  expect simulate_text("offices a b\n{burst(1)}{rivals}").accepted() == ["first", "in-b"]
}

test "up to 1,000 requests in one millisecond all go before those of the next" {
  (ahead, winner) = each((2, "in-a"), (999, "in-a"), (1000, "in-b"))
  rivals = "request in-a in a for Y against X\nat 1ms request in-b in b for X against Y"
  expect run(parse_text("offices b a\n{burst(ahead)}{rivals}"), 1).accepted() == ["first", winner]
}

test "a link sends again after each quarter of its longest delay" {
  var simulation = Simulation.new(parse_text("{two_offices}delay 390ms to 400ms"), 1)
  var times = List<Int>()
  while simulation.do_next_job() and simulation.now < 390 {
    if simulation.links[0][1].last_sent is some(time) { times.push_unique(time) }
  }

  expect times == [0, 100, 200, 300]
}

test "delays cover their whole range, and stay inside it" {
  var times = Set<Int>()
  for seed in 0..100 {
    times.add(simulate_text("{two_offices}delay 40ms to 42ms", u64(seed)).decisions()[0].0)
  }

  expect times.keys().sorted() == [80, 81, 82, 83, 84]
}

test "a link loses about its share of the messages in each direction" {
  // A request only takes 20ms if neither the first message nor the first reply is lost.
  (loss, fewest, most) = each((0, 400, 400), (50, 70, 130))
  var on_time = 0
  for seed in 0..400 {
    if simulate_text("{two_offices}loss {loss}%", u64(seed)).decisions()[0].0 == 20 { on_time += 1 }
  }

  expect fewest <= on_time <= most
}

test "a link that speeds up doesn't wait for its slow messages" {
  expect simulate_text("{one_request}delay 1h\nat 1s delay 10ms").decisions() == [(1020, "r", true)]
}

test "a link that has gone quiet sends again when a stale message misleads its receiver" {
  // The first message arrives after an hour, and asks for b's log from its start.
  simulation = simulate_text("{two_offices}delay 1h\nat 1s delay 10ms")
  expect simulation.firm.offices[1].wanted[0] == simulation.log_size(1)
}

test "a seed repeats its run, and other seeds vary the delays" {
  text = "{one_request}delay 1ms to 1m"
  expect simulate_text(text, 7).events == simulate_text(text, 7).events
  expect simulate_text(text, 7).decisions() != simulate_text(text, 8).decisions()
}

test "lost messages are sent again" {
  expect simulate_text("{one_request}loss 99%").decisions() is [(time, "r", true)] and time > 20
}

table Place | other: Str {
  a         | "b"
  b         | "c"
  c         | "a"
}

type Company = p | q | r | s
type Short = Int where 0 <= it <= 40

type Step =
  | request(Place, Company, Company)
  | close(u8)
  | reopen(u8)
  | pause(Short)
  | crash(Place)
  | restart(Place)
  | cut(Place)
  | heal(Place)
  | delay(Place, Short, Short)
  | loss(Place, Loss)

fn write_steps(steps: [Step]) -> Draft {
  var draft = Draft.new("offices a b c")
  for index, step in steps {
    match step {
      // The reader refuses a party on both sides.
      :request(at, client, opponent) => if client != opponent {
        draft.request("r{index}", "in {at.name} for {client.name} against {opponent.name}")
      }
      :close(choice) | :reopen(choice) => {
        names = draft.names.filter(name => draft.is_closed(name) == (step is :reopen(_)))
        if not names.is_empty() { draft.close_or_reopen(names[Int(choice) % names.size]) }
      }
      :pause(length) => draft.pause(length)
      :crash(at) => draft.add("crash {at.name}")
      :restart(at) => draft.add("restart {at.name}")
      :cut(at) => draft.add("cut {at.name} {at.other}")
      :heal(at) => draft.add("heal {at.name} {at.other}")
      :delay(at, low, more) =>
        draft.add("delay {low}ms to {low + more}ms between {at.name} {at.other}")
      :loss(at, percent) => draft.add("loss {percent}% between {at.name} {at.other}")
    }
  }

  draft
}

// Mending a fault gets its links sending, which would hide one that had wrongly gone quiet. So this
// test mends nothing.
test "a run only ends once every office has read all of each log that can reach it" (
  steps: List<Step>,
  seed: u64,
) {
  simulation = simulate_text(write_steps(steps).text, seed)
  var down = Set<Place>(), cuts = Set<Place>()
  for step in steps {
    match step {
      :crash(at) => down.add(at)
      :restart(at) => down.swap_remove(at)
      :cut(at) => cuts.add(at)
      :heal(at) => cuts.swap_remove(at)
      else => {}
    }
  }

  for at in Place.all {
    other = Place.from_name(at.other) else panic("it's one of the places")
    if down.has(at) or down.has(other) or cuts.has(at) { continue }
    (one, two) = (simulation.firm.offices[Int(at)], simulation.firm.offices[Int(other)])
    expect one.logs[two.id].entries == two.own_log().entries
    expect two.logs[one.id].entries == one.own_log().entries
  }
}

test "while an office is down, it doesn't change and it sends nothing" (
  steps: List<Step>,
  seed: u64,
) {
  var simulation = Simulation.new(parse_text(write_steps(steps).text), seed)
  loop {
    down = simulation.firm.offices.filter(office => not simulation.is_up[office.id])
    made_before = simulation.appointments_made
    if not simulation.do_next_job() { break }
    for office in down {
      if simulation.is_up[office.id] { continue }
      expect simulation.firm.offices[office.id] == office
      expect not simulation.agenda.unordered().any(
        next => next.order >= made_before and next.job is :arrive(from, _, _) and from == office.id
      )
    }
  }
}

test "once the faults are mended, each request gets one outcome, and each wait was explained" (
  steps: List<Step>,
  seed: u64,
) {
  var draft = write_steps(steps)
  for at in Place.all {
    draft.add("restart {at.name}")
    draft.add("heal {at.name} {at.other}")
  }

  request_count = draft.names.size
  simulation = simulate_text(draft.text, seed)
  decided = simulation.events.filter_map(event => if event.happening is :decided(id, _) {
    some(id)
  } else {
    none
  })

  firsts = decided.filter(id => not simulation.firm.is_reopen(id))
  names = firsts.map(id => copy simulation.firm.request(id)?.engagement.name)
  expect names.size == request_count and Set.of(names).size == request_count

  // So does each reopen, unless it changes nothing.
  unchanged = simulation.events.count(event => event.happening is :not_reopened(_))
  expect Set.of(decided).size == decided.size
  expect decided.size - request_count + unchanged == draft.text.count(" reopen ")

  // A request's last wait is for the last thing that it lacked: one office, or one rival.
  var last_wait = Map<RequestId, Wait>()
  for event in simulation.events {
    if event.happening is :waits(id, wait) { expect last_wait.put(id, wait) != wait }
    if event.happening is :decided(id, :accepted | :refused(_)) {
      expect last_wait.get(id) is some(:unacknowledged([_]) | :behind(_))
    }
  }
}

test "only a close of an accepted request takes a turn" {
  // If the close in office a takes a turn, its request goes after the one in b.
  (name, winner) = each(("open", "in-b"), ("lost", "in-a"), ("waiting", "in-a"))
  simulation = simulate_text("""
    offices a b
    request open in a for P against Q
    request lost in a for Q against P
    at 999ms request waiting in a for R against S
    at 1s close {name}
    at 1s request in-a in a for Y against X
    at 1s request in-b in b for X against Y
    """)
  expect simulation.accepted().filter(one => one.starts_with("in-")) == [winner]
}

test "a withdrawal is recorded with the new wait of a request that was behind it" {
  simulation = simulate_text("""
    offices a b c
    cut b c
    request first in b for X against Y
    at 1s request second in a for Y against Z
    at 2s request third in a for Z against X
    at 3s close second
    """)
  expect simulation.events.last()
      is some(Event { time: 3000, happening: :waits(_, :behind(rival)) })
    and rival.id.office == 1
}

type Companies = List<Company> where 1 <= it.size <= 2

// Office d is the far end of every cut, so the others go on acknowledging each other's requests.
type Jam =
  | request(Place, Companies, Companies)
  | close_or_reopen(u8)
  | pause(Short)
  | cut(Place)
  | heal(Place)
  | restart(Place)

// It takes a long run for a request to be behind two undecided rivals at once.
type Jams = List<Jam> where 60 <= it.size <= 100

test "in a backlog, each wait and verdict comes as soon as a check from scratch would give it" (
  steps: Jams,
  first_cut: Place,
  cooling: Short,
  seed: u64,
) {
  // Three engagements have closed, so that there's something to reopen from the start.
  var draft = Draft.new("offices a b c d\ndelay 1ms to 9ms\ncooling {cooling * 4}ms")
  for number, at in Place.all {
    sides = "for {Company.all[number].name} against {Company.all[(number + 1) % 3].name}"
    draft.request("r{number}", "in {at.name} {sides}")
    draft.pause(100)
    draft.close_or_reopen("r{number}")
    draft.pause(200)
  }

  draft.pause(100)
  for step in [Jam.cut(first_cut)] + steps + Place.all.map(at => Jam.heal(at)) {
    draft.pause(if step is :pause(length) { length } else { 5 })
    match step {
      :request(at, clients, opponents) => {
        others = opponents.filter(company => not clients.has(company))
        if others.is_empty() { continue }  // The reader refuses a party on both sides.
        sides = [clients, others].map(side => side.map(company => company.name).join(" and "))
        draft.request("r{draft.names.size}", "in {at.name} for {sides[0]} against {sides[1]}")
      }
      :close_or_reopen(choice) => draft.close_or_reopen(draft.names[Int(choice) % draft.names.size])
      :pause(_) => {}
      :cut(at) => draft.add("cut {at.name} d")
      :heal(at) => draft.add("heal {at.name} d")
      :restart(at) => draft.add("restart {at.name}")
    }
  }

  expect simulate_text(draft.text, seed).firm.offices.all(office => office.pending.is_empty())
}

test "a request that's behind one rival is refused as soon as another is accepted that counts" {
  // The request is for X against Y, and is behind stuck for good. The reopen is decided at 9s.
  (sides, close, is_refused) = each(
    ("Y against Z", "", true),
    ("Z against X", "", true),
    ("Z against X", "at 7s close other", true),      // It was still open at the request's turn.
    ("Y against Z", "at 5500ms close other", true),  // It's still cooling.
    ("Y against Z", "at 5000ms close other", false),
    ("Z against X", "at 5500ms close other", false),
  )
  simulation = simulate_text("""
    offices a b c d
    cooling 1s
    request other in b for {sides}
    at 1s close other
    at 3s cut a d
    at 3s cut b d
    at 4s reopen other
    at 4500ms request stuck in a for Y against W
    at 6s request ours in c for X against Y
    {close}
    at 9s heal b d
    """)
  later = simulation.decisions()[2..]
  expect if is_refused { later is [(_, "ours", false)] } else { later.is_empty() }
}

test "requests that one message frees are decided oldest first" {
  simulation = simulate_text("""
    offices a b c
    cut b c
    request left in b for P against X
    request right in b for Q against X
    at 1s request one in a for Y against Q
    at 2s request two in a for Y against P
    at 3s request three in a for Y against Q
    at 4s heal b c
    """)
  expect simulation.decisions().map(decision => copy decision.1)
    == ["left", "right", "one", "two", "three"]
}
