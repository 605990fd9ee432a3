// How long a closed engagement protects its clients, and from what.
import server/scenarios { run_command }
import ../main { printed, with_tool }

test "cooling covers a former client's relatives, but not its former opponent" with scenarios {
  input = """
    offices london paris
    parent Acme owns Acme Rail and Acme Air
    request claim in london for Acme Rail against Bolt
    at 2s close claim
    at 3s request sister in paris for Crux against Acme Air
    at 4s request switch in paris for Bolt against Acme
    at 5s request other in paris for Bolt against Dyna
    cooling 90d
    """
  with_tool(() => {
    expect run_command("run --summary", input: input) == printed([
      "claim   london  closed    at 2.000s",
      "sister  paris   refused   conflicts with claim in london over Acme, a former client",
      "switch  paris   refused   conflicts with claim in london over Acme, a former client",
      "other   paris   accepted",
      "1 accepted, 2 refused, 0 waiting, 1 closed, 0 withdrawn",
    ])
  })
}

test "a request that's filed just as the cooling ends is free" with scenarios {
  input = """
    offices london paris
    cooling 10s
    request claim in london for Acme against Bolt
    at 2s request lease in london for Flint against Gale
    at 2s close claim
    at 11999ms request soon in paris for Crux against Acme
    at 12s request free in paris for Dyna against Acme
    """
  with_tool(() => {
    expect run_command("run --summary", input: input) == printed([
      "claim  london  closed    at 2.000s",
      "lease  london  accepted",
      "soon   paris   refused   conflicts with claim in london over Acme, a former client",
      "free   paris   accepted",
      "2 accepted, 1 refused, 0 waiting, 1 closed, 0 withdrawn",
    ])
  })
}

test "a cooling of 6m is six minutes, and a time may have several units or a fraction"
    with scenarios {
  input = """
    offices london paris
    cooling 6m
    request claim in london for Acme against Bolt
    at 1h30m close claim
    at 5759999ms request soon in paris for Crux against Acme
    at 1.6h request free in paris for Dyna against Acme
    at 1w close free
    """
  with_tool(() => {
    expect run_command("run --summary", input: input) == printed([
      "claim  london  closed   at 5400.000s",
      "soon   paris   refused  conflicts with claim in london over Acme, a former client",
      "free   paris   closed   at 604800.000s",
      "0 accepted, 1 refused, 0 waiting, 2 closed, 0 withdrawn",
    ])
  })
}

test "a close and a refusal each say when the cooling ends" with scenarios {
  input = """
    offices a
    cooling 10s
    request one in a for X against Y
    at 1s crash a
    at 1s close one
    at 2s restart a
    at 3s request two in a for Y against X
    at 4s request three in a for Y against Z
    """
  with_tool(() => {
    expect run_command("run", input: input).stdout.lines()[5..10] == [
      "2.000s  a  CLOSES one: it only counts against rivals that are ahead of this close, "
        + "and against requests that oppose its clients and are filed before 12.000s",
      "3.000s  a  files two, for Y against X",
      "3.000s  a  REFUSES two: one in a closed at 2.000s, and its cooling ends at 12.000s. "
        + "They conflict over X: one is for X, and two is against X",
      "4.000s  a  files three, for Y against Z",
      "4.000s  a  ACCEPTS three: each accepted rival ahead of it has closed, with no cooling that applies to it",
    ]
  })
}

test "a withdrawn request holds up nobody, and has no cooling" with scenarios {
  input = """
    offices london paris tokyo
    cooling 90d
    cut london tokyo
    request bid in london for Acme against Bolt
    at 1s request reply in paris for Crux against Acme
    at 2s request stuck in london for Dyna against Echo
    at 3s close bid
    """
  with_tool(() => {
    expect run_command("run --summary", input: input) == printed([
      "bid    london  withdrawn  at 3.000s",
      "reply  paris   accepted",
      "stuck  london  waiting    for acknowledgment from tokyo (cut off)",
      "1 accepted, 0 refused, 1 waiting, 0 closed, 1 withdrawn",
    ])
  })
}

test "each close starts a full cooling, and leaves the reasons for earlier refusals alone"
    with scenarios {
  input = """
    offices london paris
    cooling 10s
    request claim in london for Acme against Bolt
    at 20s close claim
    at 2s close claim
    at 5s reopen claim
    at 3s request first in paris for Crux against Acme
    at 8s request second in paris for Dyna against Acme
    at 29999ms request third in paris for Echo against Acme
    at 30s request fourth in paris for Flint against Acme
    """
  with_tool(() => {
    expect run_command("run --summary", input: input) == printed([
      "claim   london  closed    at 20.000s",
      "first   paris   refused   conflicts with claim in london over Acme, a former client",
      "second  paris   refused   conflicts with claim in london over Acme",
      "third   paris   refused   conflicts with claim in london over Acme, a former client",
      "fourth  paris   accepted",
      "1 accepted, 3 refused, 0 waiting, 1 closed, 0 withdrawn",
    ])
  })
}
