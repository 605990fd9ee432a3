import ./samples { suit }

fn request_at(office: OfficeId, position: Position, stamp: Stamp) -> Request {
  Request { id: RequestId { office, position }, stamp, engagement: Frozen.of(suit("Acme", "Bolt")) }
}

test "the lower stamp goes first, and then the office that's listed first" {
  expect request_at(1, 0, 5).precedes(request_at(0, 0, 6))
  expect request_at(0, 0, 5).precedes(request_at(1, 0, 5))
  expect not request_at(1, 0, 5).precedes(request_at(0, 0, 5))
  expect not request_at(0, 0, 5).precedes(request_at(0, 0, 5))
}

test "a request gets one outcome" {
  var log = Log.new(0)
  expect not log.admits(:outcome(0, :accepted))
  log.append(:request(request_at(0, 0, 5)))
  expect log.verdict(0) is none
  log.append(:outcome(0, :accepted))
  expect log.verdict(0) is some(:accepted)
  expect not log.admits(:outcome(0, :accepted)) and not log.admits(:outcome(1, :accepted))
}

test "an acknowledgment covers one office's requests, up to its stamp" {
  var log = Log.new(0)
  log.append(:acknowledgment(1, 7))
  expect log.has_seen(request_at(1, 0, 6)) and log.has_seen(request_at(1, 1, 7))
  expect not log.has_seen(request_at(1, 2, 8)) and not log.has_seen(request_at(2, 0, 6))
}

test "a request can't be stamped at or before one that the log has acknowledged" {
  var log = Log.new(0)
  log.append(:acknowledgment(1, 7))
  expect not log.admits(:request(request_at(0, 1, 7)))
  expect log.admits(:request(request_at(0, 1, 8)))
}

test "a log finds the requests that oppose an engagement, on either side" {
  var log = Log.new(0)
  log.append(:request(request_at(0, 0, 5)))
  expect log.opposing(suit("Crux", "Acme")) == [0] and log.opposing(suit("Bolt", "Crux")) == [0]
  expect log.opposing(suit("Acme", "Bolt")).is_empty()
}
