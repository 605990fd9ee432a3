import ./log { Rival, Verdict }
import ./samples { suit }

fn two_offices() -> (Office, Office) {
  (Office.start(Log.new(0), 2, 0), Office.start(Log.new(1), 2, 0))
}

fn Office.ask(edit self, client: Str, opponent: Str, now: Time) -> ignorable RequestId {
  @file(Frozen.of(suit(client, opponent)), now).id
}

fn Office.hear(edit self, peer: Office) { @receive(peer.message_for(@id)) }
fn Office.restarted(self) -> Office { Office.start(@own_log(), @logs.size, @cooling) }
fn Office.verdict(self, id: RequestId) -> Verdict? { @own_log().verdict(id.position) }

test "an office with no peers decides at once" {
  var only = Office.start(Log.new(0), 1, 0)
  first = only.ask("Acme", "Bolt", 0)
  second = only.ask("Crux", "Acme", 0)
  expect only.verdict(first) == :accepted
  expect only.verdict(second) == :refused(Rival { id: first, party: "Acme" })
}

test "hearing from a peer that hasn't seen the request isn't consent" {
  var (london, paris) = two_offices()
  id = london.ask("Acme", "Bolt", 0)
  for _ in 0..3 { london.hear(paris) }
  expect london.wait(id.position) == :unacknowledged([1])

  paris.hear(london)
  london.hear(paris)
  expect london.verdict(id) == :accepted and london.pending.is_empty()
}

test "of two rivals filed at the same instant, the first office's is accepted" {
  var (london, paris) = two_offices()
  ours = london.ask("Acme", "Bolt", 7)
  theirs = paris.ask("Bolt", "Acme", 7)
  london.hear(paris)
  paris.hear(london)
  expect paris.wait(theirs.position) == :behind(Rival { id: ours, party: "Acme" })

  london.hear(paris)
  paris.hear(london)
  expect london.verdict(ours) == :accepted
  expect paris.verdict(theirs) == :refused(Rival { id: ours, party: "Acme" })
}

test "each step hands back the waits that it has changed, and no others" {
  var offices = List.filled_by(3, id => Office.start(Log.new(id), 3, 0))
  rival = offices[1].ask("Bolt", "Crux", 0)
  first = offices[0].file(Frozen.of(suit("Acme", "Bolt")), 1)
  expect first.new_waits == [(0, :unacknowledged([1, 2]))]

  offices[2].receive(offices[0].message_for(2))
  expect offices[0].receive(offices[2].message_for(0)) == [(0, :unacknowledged([1]))]
  expect offices[0].receive(offices[2].message_for(0)).is_empty()

  // One message is the last acknowledgment of the first request, and the first of another.
  offices[0].ask("Dyna", "Echo", 2)
  offices[1].receive(offices[0].message_for(1))
  expect offices[0].receive(offices[1].message_for(0))
    == [(0, :behind(Rival { id: rival, party: "Bolt" })), (1, :unacknowledged([2]))]
}

test "an acknowledgment binds an office that restarts with its clock set back" {
  var (london, paris) = two_offices()
  ours = london.ask("Acme", "Bolt", 100)
  paris.hear(london)
  london.hear(paris)
  expect london.verdict(ours) == :accepted

  paris = paris.restarted()
  theirs = paris.ask("Bolt", "Acme", 0)
  london.hear(paris)
  paris.hear(london)
  expect paris.verdict(theirs) == :refused(Rival { id: ours, party: "Acme" })
}

test "a restarted office ignores a message that leaves a gap, and asks for the rest" {
  var (london, paris) = two_offices()
  london.ask("Acme", "Bolt", 0)
  paris.hear(london)
  london.hear(paris)

  paris = paris.restarted()
  paris.hear(london)
  expect paris.logs[0].entries.is_empty()

  london.hear(paris)
  paris.hear(london)
  expect paris.logs[0].entries == london.own_log().entries
  expect paris.own_log().entries == [:acknowledgment(0, 0)]  // It doesn't acknowledge twice.
}

test "a restart keeps the undecided requests, and a repeated message changes nothing" {
  var (london, paris) = two_offices()
  id = london.ask("Acme", "Bolt", 0)
  message = london.message_for(1)
  london = london.restarted()
  expect london.pending == [id.position]

  paris.receive(message)
  paris.receive(message)
  expect paris.logs[0].entries.size == 1 and paris.own_log().entries.size == 1
  london.hear(paris)
  expect london.verdict(id) == :accepted
}

test "a withdrawn request is never decided, even after a restart" {
  var (london, paris) = two_offices()
  id = london.ask("Acme", "Bolt", 0)
  london.close(id.position, 9)
  if each(false, true) { london = london.restarted() }
  paris.hear(london)
  london.hear(paris)
  expect london.verdict(id) == :withdrawn and london.pending.is_empty()
}

test "a withdrawal frees the requests that wait behind it, in its own office and in others" {
  var (london, paris) = two_offices()
  first = paris.ask("Acme", "Bolt", 0)
  second = london.ask("Bolt", "Crux", 1)
  third = london.ask("Crux", "Dyna", 2)
  fourth = london.ask("Echo", "Acme", 3)
  paris.hear(london)
  london.hear(paris)
  expect london.pending.size == 3

  london.close(second.position, 9)
  expect london.verdict(third) == :accepted and london.pending == [fourth.position]

  paris.close(first.position, 9)
  london.hear(paris)
  expect london.verdict(fourth) == :accepted
}

test "closing a refused request changes nothing" {
  var only = Office.start(Log.new(0), 1, 0)
  only.ask("Acme", "Bolt", 0)
  refused = only.ask("Crux", "Acme", 0)
  before = copy only
  only.close(refused.position, 9)
  expect only == before
}

test "a close only frees the rivals whose turn comes after it, however late they're decided" {
  var (london, paris) = two_offices()
  ours = london.ask("Acme", "Bolt", 0)
  paris.hear(london)
  london.hear(paris)
  before = paris.ask("Crux", "Acme", 4)
  london.close(ours.position, 5)
  after = paris.ask("Crux", "Acme", 5)
  if each(false, true) { london = london.restarted() }
  for _ in 0..2 {
    london.hear(paris)
    paris.hear(london)
  }

  expect paris.verdict(before) == :refused(Rival { id: ours, party: "Acme" })
  expect paris.verdict(after) == :accepted
}

test "cooling runs from a client's last close, and outlasts a restart" {
  var only = Office.start(Log.new(0), 1, 10)
  first = only.ask("Acme", "Bolt", 0)
  second = only.ask("Acme", "Crux", 0)
  only.close(second.position, 3)
  only.close(first.position, 5)
  only = only.restarted()
  soon = only.ask("Dyna", "Acme", 14)
  for_opponent = only.ask("Bolt", "Dyna", 14)
  free = only.ask("Echo", "Acme", 15)
  expect only.verdict(soon) == :refused(Rival { id: first, party: "Acme" })
  expect only.verdict(for_opponent) == :accepted and only.verdict(free) == :accepted
}

test "cooling goes by the clock, even when the stamps have run ahead of it" {
  // The close is stamped 101, and the request 102.
  (cooling, filed, is_free) = each((10, 59, false), (10, 60, true), (0, 49, true), (1, 49, false))
  var only = Office.start(Log.new(0), 1, cooling)
  only.close(only.ask("Acme", "Bolt", 100).position, 50)
  id = only.ask("Crux", "Acme", filed)
  expect (only.verdict(id) == :accepted) == is_free
}

test "a cooling rival refuses a request without waiting for an undecided one" {
  var london = Office.start(Log.new(0), 2, 10), paris = Office.start(Log.new(1), 2, 10)
  former = london.ask("Acme", "Bolt", 0)
  paris.hear(london)
  london.hear(paris)
  london.close(former.position, 1)
  undecided = london.ask("Acme", "Crux", 2)
  reply = paris.ask("Dyna", "Acme", 3)
  london.hear(paris)
  paris.hear(london)
  expect london.verdict(undecided) is none
  expect paris.verdict(reply) == :refused(Rival { id: former, party: "Acme" })
}

fn Office.ask_again(edit self, id: RequestId, now: Time) -> ignorable RequestId {
  @reopen(id.position, now)?.id else panic("it was closed")
}

// Two offices, the first of which has accepted Acme against Bolt, and closed it at 1.
fn after_a_close(cooling: Cooling) -> (Office, Office, RequestId) {
  var london = Office.start(Log.new(0), 2, cooling), paris = Office.start(Log.new(1), 2, cooling)
  id = london.ask("Acme", "Bolt", 0)
  paris.hear(london)
  london.hear(paris)
  london.close(id.position, 1)
  (london, paris, id)
}

fn settle(edit london: Office, edit paris: Office) {
  for _ in 0..4 {
    paris.hear(london)
    london.hear(paris)
  }
}

test "a reopen waits for acknowledgment, outlasts a restart, and then blocks rivals" {
  var (london, paris, closed) = after_a_close(0)
  again = london.ask_again(closed, 2)
  if each(false, true) { london = london.restarted() }
  expect london.wait(again.position) == :unacknowledged([1])

  reply = paris.ask("Bolt", "Crux", 3)
  settle(edit london, edit paris)
  expect london.own_log().is_open(again.position)
  expect paris.verdict(reply) == :refused(Rival { id: again, party: "Bolt" })
}

test "a reopen is refused for a rival that its office hadn't seen" {
  var (london, paris, closed) = after_a_close(0)
  reply = paris.ask("Crux", "Acme", 2)
  again = london.ask_again(closed, 3)
  settle(edit london, edit paris)
  expect paris.verdict(reply) == :accepted
  expect london.verdict(again) == :refused(Rival { id: reply, party: "Acme" })
}

test "a reopen is refused while its opponent is a former client" {
  var only = Office.start(Log.new(0), 1, 10)
  closed = only.ask("Acme", "Bolt", 0)
  only.close(closed.position, 1)
  lease = only.ask("Bolt", "Crux", 2)
  only.close(lease.position, 3)
  (now, verdict) = each((12, Verdict.refused(Rival { id: lease, party: "Bolt" })), (13, :accepted))
  again = only.ask_again(closed, now)
  expect only.verdict(again) == verdict
}

test "reopening a request that isn't closed changes nothing" {
  var (london, paris) = two_offices()
  open = london.ask("Acme", "Bolt", 0)
  refused = london.ask("Crux", "Acme", 1)
  withdrawn = london.ask("Dyna", "Echo", 2)
  london.close(withdrawn.position, 3)
  settle(edit london, edit paris)
  waiting = london.ask("Flint", "Gale", 4)
  before = copy london
  expect london.reopen(each(open, refused, withdrawn, waiting).position, 9) is none
  expect london == before
}

test "a reopen that's closed while it waits counts between its two turns, and then cools" {
  var (london, paris, closed) = after_a_close(10)
  again = london.ask_again(closed, 20)
  london.close(again.position, 22)
  if each(false, true) { london = london.restarted() }
  between = paris.ask("Bolt", "Crux", 21)
  after = paris.ask("Bolt", "Dyna", 23)
  soon = paris.ask("Echo", "Acme", 31)
  free = paris.ask("Flint", "Acme", 32)

  // Only those that it would refuse wait for its outcome.
  london.hear(paris)
  paris.hear(london)
  expect london.verdict(again) is none and paris.pending == [between.position, soon.position]
  expect paris.verdict(after) == :accepted and paris.verdict(free) == :accepted

  settle(edit london, edit paris)
  expect london.verdict(again) == :accepted and not london.own_log().is_open(again.position)
  expect paris.verdict(between) == :refused(Rival { id: again, party: "Bolt" })
  expect paris.verdict(soon) == :refused(Rival { id: again, party: "Acme" })
}

test "a refused reopen starts no cooling when it's closed, and can be tried again" {
  var (london, paris, closed) = after_a_close(10)
  reply = paris.ask("Crux", "Acme", 20)
  refused = london.ask_again(closed, 21)
  if each(false, true) { settle(edit london, edit paris) }
  london.close(refused.position, 22)
  free = paris.ask("Dyna", "Acme", 23)
  settle(edit london, edit paris)
  expect paris.verdict(free) == :accepted

  for id in [reply, free] { paris.close(id.position, 24) }
  again = london.ask_again(refused, 30)
  settle(edit london, edit paris)
  expect london.verdict(again) == :accepted
  expect london.verdict(refused) == :refused(Rival { id: reply, party: "Acme" })
}

test "a later rival that has come and gone neither refuses a waiting reopen nor hides one that does" {
  var (london, paris, closed) = after_a_close(10)
  (client, opponent, closed_at, party) = each(
    ("Crux", "Dyna", 21, none),
    ("Bolt", "Dyna", 21, some("Bolt")),  // It's cooling at the reopen's turn.
    ("Crux", "Acme", 23, some("Acme")),  // It's open at the reopen's turn.
  )
  earlier = paris.ask(client, opponent, 20)
  settle(edit london, edit paris)
  paris.close(earlier.position, closed_at)
  again = london.ask_again(closed, 22)
  london.close(again.position, 24)
  later = paris.ask("Bolt", "Acme", 40)
  london.hear(paris)
  paris.hear(london)
  paris.close(later.position, 41)
  expect paris.verdict(later) == :accepted and london.verdict(again) is none

  london.hear(paris)
  expect london.verdict(again) == match party {
    some(name) => Verdict.refused(Rival { id: earlier, party: name })
    none => :accepted
  }
}
