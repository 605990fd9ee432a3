// What a reopen does, how it's told, and what it leaves in the summary.
import server/scenarios { run_command }
import ../main { printed, with_tool }

const closed_claim = """
  offices london paris
  cooling 10s
  request claim in london for Acme against Bolt
  at 2s close claim
  """

test "each reopen is explained, whatever it does" with scenarios {
  input = """
    offices a b
    delay 10ms
    request one in a for X against Y
    at 1s close one
    at 2s request two in b for Y against X
    at 3s reopen one
    at 4s close one
    at 5s close two
    at 6s reopen one
    at 6s request three in b for Z against X
    at 7s close three
    at 8s reopen three
    at 9s crash b
    at 10s reopen two
    at 11s close two
    at 12s request four in a for P against Q
    at 13s close four
    at 14s reopen four
    at 15s close four
    at 16s close one
    at 17s reopen one
    at 18s close one
    """
  cause = "They conflict over X: one is for X, and three is against X"
  with_tool(() => {
    expect run_command("run", input: input).stdout.lines()[8..] == [
      " 3.000s  a  files the reopen of one, for X against Y",
      " 3.000s  a  the reopen of one waits for acknowledgment from b",
      " 3.020s  a  REFUSES the reopen of one: two in b was accepted. "
        + "They conflict over Y: two is for Y, and one is against Y",
      " 4.000s  a  the close of one changes nothing, as its reopen was refused",
      " 5.000s  b  CLOSES two: it only counts against rivals that are ahead of this close",
      " 6.000s  a  files the reopen of one, for X against Y",
      " 6.000s  a  the reopen of one waits for acknowledgment from b",
      " 6.000s  b  files three, for Z against X",
      " 6.000s  b  three waits for acknowledgment from a",
      " 6.020s  b  three waits for the outcome of the reopen of one in a, which is ahead of it. {cause}",
      " 6.020s  a  ACCEPTS the reopen of one: every office has acknowledged it, "
        + "and each accepted rival ahead of it has closed",
      " 6.030s  b  REFUSES three: one in a was reopened. {cause}",
      " 7.000s  b  the close of three changes nothing, as it was refused",
      " 8.000s  b  the reopen of three changes nothing, as it was refused",
      " 9.000s  b  goes down, and decides nothing until it restarts",
      "10.000s  b  the reopen of two is held until b restarts",
      "11.000s  b  the close of two is held until b restarts",
      "12.000s  a  files four, for P against Q",
      "12.000s  a  four waits for acknowledgment from b",
      "13.000s  a  WITHDRAWS four: it was still waiting, and now counts against no request",
      "14.000s  a  the reopen of four changes nothing, as it was withdrawn",
      "15.000s  a  the close of four changes nothing, as it was withdrawn",
      "16.000s  a  CLOSES one: it only counts against rivals that are ahead of this close",
      "17.000s  a  files the reopen of one, for X against Y",
      "17.000s  a  the reopen of one waits for acknowledgment from b",
      "18.000s  a  CLOSES one: if its waiting reopen is accepted, "
        + "it only counts against rivals that are ahead of this close",
      "",
      "one    a  closed     at 16.000s; reopen undecided",
      "two    b  closed     at 5.000s",
      "three  b  refused    conflicts with one in a over X",
      "four   a  withdrawn  at 13.000s",
      "0 accepted, 1 refused, 0 waiting, 2 closed, 1 withdrawn",
    ]
  })
}

test "the close of a waiting reopen says when its cooling would end" with scenarios {
  input = """
    offices london paris
    delay 100ms
    cooling 1m
    request claim in london for Acme against Bolt
    at 1s close claim
    at 2s reopen claim
    at 2100ms close claim
    """
  with_tool(() => {
    expect run_command("run", input: input) == printed([
      "0.000s  -       every link takes 0.100s",
      "0.000s  london  files claim, for Acme against Bolt",
      "0.000s  london  claim waits for acknowledgment from paris",
      "0.200s  london  ACCEPTS claim: every office has acknowledged it, "
        + "and no rival ahead of it was accepted",
      "1.000s  london  CLOSES claim: "
        + "it only counts against rivals that are ahead of this close, "
        + "and against requests that oppose its clients and are filed before 61.000s",
      "2.000s  london  files the reopen of claim, for Acme against Bolt",
      "2.000s  london  the reopen of claim waits for acknowledgment from paris",
      "2.100s  london  CLOSES claim: if its waiting reopen is accepted, "
        + "it only counts against rivals that are ahead of this close, "
        + "and against requests that oppose its clients and are filed before 62.100s",
      "2.200s  london  ACCEPTS the reopen of claim: every office has acknowledged it, "
        + "and no rival ahead of it was accepted. It has already closed, at 2.100s",
      "",
      "claim  london  closed  at 2.100s",
      "0 accepted, 0 refused, 0 waiting, 1 closed, 0 withdrawn",
    ])
  })
}

test "a reopened engagement keeps its row and its parties, and blocks rivals" with scenarios {
  input = """
    offices london paris
    parent Acme owns Acme Rail and Acme Air
    request claim in london for Acme Rail against Bolt
    at 2s close claim
    at 3s request lease in paris for Flint against Gale
    at 5s reopen claim
    at 8s request reply in paris for Bolt against Dyna
    at 9s request sister in paris for Crux against Acme Air
    """
  with_tool(() => {
    expect run_command("run --summary", input: input) == printed([
      "claim   london  accepted  reopened",
      "lease   paris   accepted",
      "reply   paris   refused   conflicts with claim in london over Bolt",
      "sister  paris   refused   conflicts with claim in london over Acme",
      "2 accepted, 2 refused, 0 waiting, 0 closed, 0 withdrawn",
    ])
  })
}

test "an engagement stays closed if a rival is open or cooling when it's reopened" with scenarios {
  (rival_close, rival_row, note, totals) = each(
    ("", "accepted", "", "1 accepted, 0 refused, 0 waiting, 1 closed"),
    (
      "at 4s close reply",
      "closed  at 4.000s",
      ", a former client",
      "0 accepted, 0 refused, 0 waiting, 2 closed",
    ),
  )
  again = each("", "at 6s close claim", "at 5s close claim\nat 7s reopen claim")
  input = """
    {closed_claim}
    at 3s request reply in paris for Bolt against Crux
    {rival_close}
    at 5s reopen claim
    {again}
    """
  state = if note == "" { "closed  " } else { "closed" }
  with_tool(() => {
    expect run_command("run --summary", input: input) == printed([
      "claim  london  {state}  at 2.000s; reopen refused: conflicts with reply in paris over Bolt{note}",
      "reply  paris   {rival_row}",
      "{totals}, 0 withdrawn",
    ])
  })
}

test "a reopen waits for an office that's silent" with scenarios {
  input = "{closed_claim}\nat 3s crash paris\nat 4s reopen claim"
  with_tool(() => {
    expect run_command("run --summary", input: input) == printed([
      "claim  london  waiting  for acknowledgment from paris (down)",
      "0 accepted, 0 refused, 1 waiting, 0 closed, 0 withdrawn",
    ])

    mended = "{input}\nat 5s restart london\nat 6s restart paris"
    expect run_command("run --summary", input: mended).stdout
      .starts_with("claim  london  accepted  reopened\n")
  })
}

test "reopening a refused or withdrawn request changes nothing, nor does closing it again"
    with scenarios {
  input = """
    offices london paris
    request claim in london for Acme against Bolt
    at 1s request reply in paris for Crux against Acme
    at 2s request bid in paris for Flint against Gale
    at 2s close bid
    at 3s close reply
    at 4s close claim
    at 5s reopen reply
    at 5s reopen bid
    at 7s request late in london for Gale against Echo
    at 9s close bid
    """
  with_tool(() => {
    expect run_command("run --summary", input: input) == printed([
      "claim  london  closed     at 4.000s",
      "reply  paris   refused    conflicts with claim in london over Acme",
      "bid    paris   withdrawn  at 2.000s",
      "late   london  accepted",
      "1 accepted, 1 refused, 0 waiting, 1 closed, 1 withdrawn",
    ])
  })
}

test "an office that's down holds its reopens in order, and a restart loses none" with scenarios {
  input = """
    offices london paris
    request claim in london for Acme against Bolt
    at 1s request lease in london for Flint against Gale
    at 2s request audit in london for Dyna against Echo
    at 3s close lease
    at 3s close audit
    at 4s reopen audit
    at 6s crash london
    at 7s close claim
    at 8s reopen claim
    at 10s restart london
    at 13s restart london
    at 15s request reply in paris for Crux against Acme
    at 20s crash london
    at 21s reopen lease
    at 22s close audit
    """
  with_tool(() => {
    expect run_command("run --summary", input: input) == printed([
      "claim  london  accepted  reopened",
      "lease  london  closed    at 3.000s",
      "audit  london  accepted  to be closed, as its office is down",
      "reply  paris   refused   conflicts with claim in london over Acme",
      "2 accepted, 1 refused, 0 waiting, 1 closed, 0 withdrawn",
    ])
  })
}

test "a held reopen leaves the row of a held close as it is" with scenarios {
  input = """
    offices london paris
    request claim in london for Acme against Bolt
    at 1s crash london
    at 2s close claim
    at 3s reopen claim
    """
  with_tool(() => {
    expect run_command("run --summary", input: input) == printed([
      "claim  london  accepted  to be closed, as its office is down",
      "1 accepted, 0 refused, 0 waiting, 0 closed, 0 withdrawn",
    ])
  })
}

test "a close that's held behind a reopen starts a full cooling" with scenarios {
  input = """
    {closed_claim}
    at 3s crash london
    at 4s reopen claim
    at 5s request between in london for Bolt against Crux
    at 6s close claim
    at 20s restart london
    at 29999ms request soon in paris for Dyna against Acme
    at 30s request free in paris for Echo against Acme
    """
  with_tool(() => {
    expect run_command("run --summary", input: input) == printed([
      "claim    london  closed    at 20.000s",
      "between  london  refused   conflicts with claim in london over Bolt",
      "soon     paris   refused   conflicts with claim in london over Acme, a former client",
      "free     paris   accepted",
      "1 accepted, 2 refused, 0 waiting, 1 closed, 0 withdrawn",
    ])
  })
}

test "rivals that are reopened in turn during an outage are decided in turn" with scenarios {
  input = """
    offices london paris tokyo
    cooling 1s
    request claim in london for Acme against Bolt
    at 1s close claim
    at 3s request reply in paris for Bolt against Acme
    at 4s close reply
    at 5s crash tokyo
    at 1d restart tokyo
    at 10s reopen claim
    at 10500ms close claim
    at 11s reopen reply
    at 11500ms close reply
    at 12s reopen claim
    at 12500ms close claim
    at 13s reopen reply
    at 13500ms close reply
    """
  with_tool(() => {
    expect run_command("run --summary", input: input) == printed([
      "claim  london  closed  at 12.500s",
      "reply  paris   closed  at 4.000s; reopen refused: "
        + "conflicts with claim in london over Acme, a former client",
      "0 accepted, 0 refused, 0 waiting, 2 closed, 0 withdrawn",
    ])
  })
}

test "a reopen that's accepted after its close is said to have closed" with scenarios {
  // The acceptance comes at 3.020s, after a close that's written for that time.
  (close, note) = each(
    ("3010ms", ". It has already closed, at 3.010s"),
    ("3020ms", ". It has already closed, at 3.020s"),
    ("3021ms", ""),
  )
  input = "{closed_claim}\ndelay 10ms\nat 3s reopen claim\nat {close} close claim"
  acceptance = "ACCEPTS the reopen of claim: "
  with_tool(() => {
    expect run_command("run", input: input).stdout.contains(
      "3.020s  london  {acceptance}every office has acknowledged it, "
        + "and no rival ahead of it was accepted{note}\n"
    )

    // With one office, it's accepted and then closed within a millisecond.
    alone = "offices a\nrequest claim in a for X against Y\nclose claim\nreopen claim\nclose claim"
    expect run_command("run", input: alone).stdout
      .contains("{acceptance}no rival ahead of it was accepted\n")
  })
}

test "a row doesn't give the close of a reopen that's undecided" with scenarios {
  beside_a_rival = """
    offices london paris
    request claim in london for Acme against Bolt
    at 2s close claim
    at 3s request other in paris for Bolt against Dyna
    at 4s cut london paris
    at 5s reopen claim
    at 20s close claim
    """
  several = """
    offices london paris tokyo
    request claim in london for Acme against Bolt
    at 1s request lease in paris for Flint against Gale
    at 2s close claim
    at 2s close lease
    at 3s reopen claim
    at 5s close claim
    at 6s cut london tokyo
    at 7s reopen claim
    at 8s close claim
    at 9s reopen claim
    at 10s close claim
    at 11s cut paris tokyo
    at 12s reopen lease
    at 13s close lease
    at 30s heal paris tokyo
    """
  with_tool(() => {
    expect run_command("run --summary", input: beside_a_rival) == printed([
      "claim  london  closed    at 2.000s; reopen undecided",
      "other  paris   accepted",
      "1 accepted, 0 refused, 0 waiting, 1 closed, 0 withdrawn",
    ])

    expect run_command("run --summary", input: several) == printed([
      "claim  london  closed  at 5.000s; reopen undecided",
      "lease  paris   closed  at 13.000s",
      "0 accepted, 0 refused, 0 waiting, 2 closed, 0 withdrawn",
    ])
  })
}

test "a refused reopen's row skips an earlier reopen that's undecided" with scenarios {
  // The first reopen waits behind stuck, which the cut keeps undecided.
  input = """
    offices a b c d
    request claim in a for Acme against Bolt
    at 1s close claim
    at 2s cut c d
    at 3s request stuck in c for Crux against Acme
    at 4s reopen claim
    at 5s close claim
    at 6s request other in b for Bolt against Dyna
    at 7s reopen claim
    """
  with_tool(() => {
    expect run_command("run --summary", input: input).stdout.lines()[0]
      == "claim  a  closed    at 1.000s; reopen refused: conflicts with other in b over Bolt"
  })
}
