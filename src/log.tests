import ./samples { suit }

fn request_at(office: OfficeId, position: Position, stamp: Stamp) -> Request {
  Request {
    id: RequestId { office, position },
    stamp,
    time: stamp,
    engagement: Frozen.of(suit("Acme", "Bolt")),
  }
}

test "the lower stamp goes first, and then the office that's listed first" {
  expect request_at(1, 0, 5).precedes(request_at(0, 0, 6))
  expect request_at(0, 0, 5).precedes(request_at(1, 0, 5))
  expect not request_at(1, 0, 5).precedes(request_at(0, 0, 5))
  expect not request_at(0, 0, 5).precedes(request_at(0, 0, 5))
}

test "a request gets one outcome" {
  var log = Log.new(0)
  expect not log.admits(:outcome(0, :accepted))
  log.append(:request(request_at(0, 0, 5)))
  expect log.verdict(0) is none
  log.append(:outcome(0, :accepted))
  expect log.verdict(0) is some(:accepted)
  expect not log.admits(:outcome(0, :accepted)) and not log.admits(:outcome(1, :accepted))
}

test "an acknowledgment covers one office's requests, up to its stamp" {
  var log = Log.new(0)
  log.append(:acknowledgment(1, 7))
  expect log.has_seen(request_at(1, 0, 6)) and log.has_seen(request_at(1, 1, 7))
  expect not log.has_seen(request_at(1, 2, 8)) and not log.has_seen(request_at(2, 0, 6))
}

test "a request can't be stamped at or before one that the log has acknowledged" {
  var log = Log.new(0)
  log.append(:acknowledgment(1, 7))
  expect not log.admits(:request(request_at(0, 1, 7)))
  expect log.admits(:request(request_at(0, 1, 8)))
}

test "a log finds the requests that oppose an engagement, on either side" {
  var log = Log.new(0)
  log.append(:request(request_at(0, 0, 5)))
  state = each(Blocking.all)
  if state is :open { log.append(:outcome(0, :accepted)) }
  expect log.opposing(suit("Crux", "Acme"), state, _ => true) == [0]
  expect log.opposing(suit("Bolt", "Crux"), state, _ => true) == [0]
  expect log.opposing(suit("Acme", "Bolt"), state, _ => true).is_empty()
}

test "a log finds only a party's first request in each state, whatever order they're decided in" {
  var log = Log.new(0)
  for position in 0..4 { log.append(:request(request_at(0, position, position))) }
  rival = suit("Crux", "Acme")
  expect log.opposing(rival, :undecided, _ => true) == [0]
    and log.opposing(rival, :open, _ => true).is_empty()

  log.append(:outcome(3, :accepted))
  log.append(:outcome(1, :accepted))
  log.append(:outcome(0, :refused(Rival { id: request_at(1, 0, 0).id, party: "Acme" })))
  expect log.opposing(rival, :undecided, _ => true) == [2]
    and log.opposing(rival, :open, _ => true) == [1]
}

fn close_of(position: Position, stamp: Stamp) -> Close {
  Close { id: RequestId { office: 0, position }, stamp, time: stamp }
}

test "only an open request can close, and its close takes a turn" {
  var log = Log.new(0)
  log.append(:request(request_at(0, 0, 5)))
  expect not log.admits(:close(close_of(0, 6)))
  log.append(:outcome(0, :accepted))
  expect not log.admits(:close(close_of(0, 5)))
  log.append(:close(close_of(0, 6)))
  expect log.close_of(0) == close_of(0, 6) and log.verdict(0) is some(:accepted)
  expect not log.admits(:close(close_of(0, 7))) and not log.admits(:request(request_at(0, 3, 6)))
}

test "a log finds a party's last close, whatever order its requests were filed in" {
  var log = Log.new(0)
  for position in 0..3 { log.append(:request(request_at(0, position, position))) }
  for position in 0..3 { log.append(:outcome(position, :accepted)) }
  log.append(:close(close_of(2, 8)))
  log.append(:close(close_of(0, 9)))
  rival = each(suit("Crux", "Acme"), suit("Bolt", "Crux"))
  request = Request { ..request_at(1, 0, 10), engagement: Frozen.of(rival) }
  expect log.last_rival_closes(request) == [close_of(0, 9)]
    and log.opposing(rival, :open, _ => true) == [1]
  expect log.last_rival_closes(request_at(1, 0, 10)).is_empty()
}
