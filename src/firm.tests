import ./samples { suit }

// With so few of each, most runs have conflicts, ties between stamps and crossing messages.
type Place = Int where 0 <= it <= 2
type Company = a | b | c | d
type Reading = Int where 0 <= it <= 5

type Step =
  | file(Place, Company, Company, Reading)
  | close(u8, Reading)   // any request, even one that has been closed
  | reopen(u8, Reading)  // any request, even one that hasn't been closed
  | send(Place, Place)
  | deliver(u8)  // any message that hasn't been lost, even a stale one or one that came before
  | lose(u8)
  | exchange(Place, Place)
  | consult(Place)  // exchanges both ways with each peer, which lets it decide
  | restart(Place)

data Filed {
  id: RequestId,
  client: Company,
  opponent: Company,
  time: Time,
  is_withdrawn: Bool = false,
  is_reopen: Bool = false,
}

fn Filed.opposes(self, other: Filed) -> Bool {
  @client == other.opponent or @opponent == other.client
}

fn Firm.exchange(edit self, from: OfficeId, to: OfficeId) {
  if from != to { @deliver(@send(from, to)) }
}

fn Firm.exchange_all(edit self) {
  for from in 0..@offices.size {
    for to in 0..@offices.size { @exchange(from, to) }
  }
}

fn Firm.any_ticket(self, choice: u8) -> Ticket? {
  if @in_flight.is_empty() { none } else { @in_flight.key_at(Int(choice) % @in_flight.size) }
}

fn Firm.take_step(edit self, step: Step, edit filed: List<Filed>) {
  match step {
    :file(at, client, opponent, now) => {
      id = @file(at, Frozen.of(suit(client.name, opponent.name)), now).id
      filed.push(Filed { id, client, opponent, time: now })
    }
    :close(choice, now) => if not filed.is_empty() {
      edit one = filed[Int(choice) % filed.size]
      if @verdict(one.id) is none and not one.is_reopen { one.is_withdrawn = true }
      @close(one.id, now)
      expect (@close_of(one.id) is not none)
        == (one.is_reopen or @verdict(one.id) is some(:accepted))
    }
    :reopen(choice, now) => if not filed.is_empty() {
      one = copy filed[Int(choice) % filed.size]
      again = @reopen(one.id, now)?.id
      expect (again is none) == (@close_of(one.id) is none)
      if again is some(id) { filed.push(Filed { ..one, id, time: now, is_reopen: true }) }
    }
    :send(from, to) => if from != to { _ = @send(from, to) }
    :deliver(choice) => if @any_ticket(choice) is some(ticket) { @deliver(ticket) }
    :lose(choice) => if @any_ticket(choice) is some(ticket) { @discard(ticket) }
    :exchange(from, to) => @exchange(from, to)
    :consult(at) => for peer in 0..3 {
      @exchange(at, peer)
      @exchange(peer, at)
    }
    :restart(at) => @restart(at)
  }
}

fn Firm.turn(self, id: RequestId) -> (log.Stamp, OfficeId) {
  (@request(id)?.stamp else panic("it was filed"), id.office)
}

fn Firm.is_in_the_way(self, accepted: Filed, next: Filed) -> Bool {
  close = @close_of(accepted.id) else return accepted.opposes(next)
  if @turn(next.id) < (close.stamp, accepted.id.office) { return accepted.opposes(next) }
  accepted.client == next.opponent and max(next.time - close.time, 0) < @cooling
}

test "whatever happens, the firm ends up where one clerk taking requests in turn would" (
  steps: List<Step>,
  cooling: Reading,
) {
  var firm = Firm.new(3, cooling), filed = List<Filed>()
  for step in steps {
    firm.take_step(step, edit filed)

    // Each request is decided, or else is pending for a reason.
    for Filed { id, .. } in filed {
      office = firm.offices[id.office]
      expect office.pending.has(id.position) == (firm.verdict(id) is none)
      if firm.verdict(id) is none { _ = office.wait(id.position) }
    }

    open = filed.filter(one => firm.is_open(one.id))
    for one in open {
      expect not open.any(other => other.id != one.id and other.opposes(one))
    }
  }

  // It takes a few rounds to catch up, and then each round decides at least the next in turn.
  for _ in 0..filed.size + 3 { firm.exchange_all() }

  filed.sort_by(one => firm.turn(one.id))
  var accepted = List<Filed>()
  for one in filed {
    rivals = accepted.filter(other => firm.is_in_the_way(other, one))
    if one.is_withdrawn {
      expect firm.verdict(one.id) is some(:withdrawn)
    } else if not rivals.is_empty() {
      expect firm.verdict(one.id) is some(:refused(rival))
        and rivals.any(other => other.id == rival.id)
    } else {
      expect firm.verdict(one.id) is some(:accepted)
      accepted.push(one)
    }
  }
}

test "nothing is decided while one office says nothing" (steps: List<Step>) {
  var firm = Firm.new(4, 0), filed = List<Filed>()  // The steps only involve the first three.
  for step in steps {
    firm.take_step(step, edit filed)
    for from in 0..3 { firm.exchange(from, 3) }
  }

  for one in filed {
    expect firm.verdict(one.id) == if one.is_withdrawn { Verdict.withdrawn } else { none }
  }
}

test "three offices that each oppose the next one's client accept only the first" {
  var firm = Firm.new(3, 0)
  first = firm.file(0, Frozen.of(suit("Acme", "Bolt")), 0).id
  second = firm.file(1, Frozen.of(suit("Bolt", "Crux")), 0).id
  third = firm.file(2, Frozen.of(suit("Crux", "Acme")), 0).id
  for _ in 0..3 { firm.exchange_all() }
  expect firm.verdict(first) is some(:accepted)
  expect firm.verdict(second) is some(:refused(rival)) and rival.party == "Bolt"
  expect firm.verdict(third) is some(:refused(rival)) and rival.party == "Acme"
}
