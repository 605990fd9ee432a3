import ./log { RequestId, Stamp }
import ./samples { suit }

fn Log.file(edit self, stamp: Stamp, client: Str, opponent: Str) -> ignorable Request {
  id = RequestId { office: @office, position: @entries.size }
  request = Request { id, stamp, time: stamp, engagement: Frozen.of(suit(client, opponent)) }
  @append(:request(request))
  request
}

test "a request waits for each office that hasn't acknowledged it" {
  var logs = [Log.new(0), Log.new(1), Log.new(2)]
  ours = logs[0].file(5, "Acme", "Bolt")
  expect standing(logs, ours, 0) == :waiting(:unacknowledged([1, 2]))

  logs[1].append(:acknowledgment(0, 5))
  logs[2].append(:acknowledgment(0, 4))
  logs[2].file(9, "Crux", "Dyna")  // A log that's merely busy hasn't consented.
  expect standing(logs, ours, 0) == :waiting(:unacknowledged([2]))

  logs[2].append(:acknowledgment(0, 5))
  expect standing(logs, ours, 0) == :decided(:accepted)
}

test "of two rivals, the later waits for the earlier and then follows from its outcome" {
  var logs = [Log.new(0), Log.new(1)]
  later = logs[0].file(6, "Acme", "Bolt")
  earlier = logs[1].file(5, "Crux", "Acme")
  logs[0].append(:acknowledgment(1, 5))
  logs[1].append(:acknowledgment(0, 6))
  rival = Rival { id: earlier.id, party: "Acme" }
  expect standing(logs, earlier, 0) == :decided(:accepted)
  expect standing(logs, later, 0) == :waiting(:behind(rival))

  if each(true, false) {
    logs[1].append(:outcome(0, :accepted))
    expect standing(logs, later, 0) == :decided(:refused(rival))
  } else {
    logs[1].append(:outcome(0, :refused(rival)))  // It doesn't matter what for.
    expect standing(logs, later, 0) == :decided(:accepted)
  }
}

test "an accepted rival refuses a request without waiting for an undecided one" {
  var logs = [Log.new(0)]
  logs[0].file(1, "Crux", "Acme")
  accepted = logs[0].file(2, "Bolt", "Dyna")
  logs[0].append(:outcome(1, :accepted))
  ours = logs[0].file(3, "Acme", "Bolt")
  expect standing(logs, ours, 0) == :decided(:refused(Rival { id: accepted.id, party: "Bolt" }))
}
