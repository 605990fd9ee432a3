// Runs a scenario, and checks after each job that every pending request's wait has been recorded.
fn simulate_text(text: Str, seed: u64 = 1) -> Simulation {
  var simulation = Simulation.new(scenario.parse(text.lines().map(line => copy line)), seed)
  while simulation.do_next_job() {
    for office in simulation.firm.offices {
      for position in office.pending {
        id = RequestId { office: office.id, position }
        expect simulation.last_waits.get(id) == office.wait(position)
      }
    }
  }

  simulation
}

// The time, the request's name and whether it was accepted, for each decision.
fn Simulation.decisions(self) -> List<(Int, Text, Bool)> {
  var found = List<(Int, Text, Bool)>()
  for Event { time, happening } in @events {
    :decided(id, verdict) = happening else continue
    request = @firm.request(id) else panic("it was filed")
    found.push((time, request.engagement.name, verdict is :accepted))
  }

  found
}

const one_request = "offices a b c\ndelay 10ms\nrequest r in a for X against Y\n"

test "a request takes one round trip to the farthest office" {
  expect simulate_text(one_request).decisions() == [(20, "r", true)]
  expect simulate_text("{one_request}delay 30d between c a").decisions()
    == [(60 * 24 * 60 * 60 * 1000, "r", true)]
}

test "a request waits for an office that's down or cut off, however long that takes" {
  (fault, repair) = each(("crash c", "restart c"), ("cut a c", "heal c a"))
  expect simulate_text("{one_request}at 5ms {fault}").decisions() == []
  expect simulate_text("{one_request}at 5ms {fault}\nat 1h {repair}").decisions()
    == [(3_600_020, "r", true)]
}

test "a request that comes to an office that's down takes its turn at the restart" {
  simulation = simulate_text("""
    offices a b
    crash a
    at 1s request early in a for X against Y
    at 2s request late in b for Y against X
    at 3s restart a
    """)
  expect simulation.decisions() is [(_, "late", true), (_, "early", false)]
}

test "a link that speeds up doesn't wait for its slow messages" {
  expect simulate_text("{one_request}delay 1h\nat 1s delay 10ms").decisions() == [(1020, "r", true)]
}

test "a seed repeats its run, and other seeds vary the delays" {
  text = "{one_request}delay 1ms to 1m"
  expect simulate_text(text, 7).events == simulate_text(text, 7).events
  expect simulate_text(text, 7).decisions() != simulate_text(text, 8).decisions()
}

test "lost messages are sent again" {
  expect simulate_text("{one_request}loss 99%").decisions() is [(time, "r", true)] and time > 20
}

table Place | other: Str {
  a         | "b"
  b         | "c"
  c         | "a"
}

type Company = p | q | r | s
type Short = Int where 0 <= it <= 40

type Step =
  | request(Place, Company, Company)
  | pause(Short)
  | crash(Place)
  | restart(Place)
  | cut(Place)
  | heal(Place)
  | delay(Place, Short, Short)
  | loss(Place, Loss)

test "once the faults are mended, each request is decided once, and each wait was explained" (
  steps: List<Step>,
  seed: u64,
) {
  var text = "offices a b c\n", time = 0, request_count = 0
  for step in steps {
    line = match step {
      :request(at, client, opponent) => {
        if client == opponent { continue }  // The reader refuses this.
        request_count += 1
        "request r{request_count} in {at.name} for {client.name} against {opponent.name}"
      }
      :pause(length) => {
        time += length
        continue
      }
      :crash(at) => "crash {at.name}"
      :restart(at) => "restart {at.name}"
      :cut(at) => "cut {at.name} {at.other}"
      :heal(at) => "heal {at.name} {at.other}"
      :delay(at, low, more) => "delay {low}ms to {low + more}ms between {at.name} {at.other}"
      :loss(at, percent) => "loss {percent}% between {at.name} {at.other}"
    }

    text.add("at {time}ms {line}\n")
  }

  for at in Place.all {
    text.add("at {time}ms restart {at.name}\nat {time}ms heal {at.name} {at.other}\n")
  }

  simulation = simulate_text(text, seed)
  names = simulation.decisions().map(((_, name, _)) => copy name)
  expect names.size == request_count and Set.of(names).size == request_count

  // A request's last wait is for the last thing that it lacked: one office, or one rival.
  var last_wait = Map<RequestId, Wait>()
  for event in simulation.events {
    if event.happening is :waits(id, wait) { expect last_wait.put(id, wait) != wait }
    if event.happening is :decided(id, _) {
      expect last_wait.get(id) is some(:unacknowledged([_]) | :behind(_))
    }
  }
}
