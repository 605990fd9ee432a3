// What a close or a withdrawal does, and how it's told.
import server/scenarios { run_command }
import ../main { printed, with_tool }

test "each close is explained, whatever it does" with scenarios {
  input = """
    offices a b
    delay 10ms
    request one in a for X against Y
    at 1s request two in b for Y against X
    at 1005ms close one
    at 2s request three in b for Y against X
    at 3s close two
    at 4s crash b
    at 5s request four in a for P against Q
    at 6s close four
    at 7s close three
    """
  with_tool(() => {
    expect run_command("run", input: input) == printed([
      "0.000s  -  every link takes 0.010s",
      "0.000s  a  files one, for X against Y",
      "0.000s  a  one waits for acknowledgment from b",
      "0.020s  a  ACCEPTS one: every office has acknowledged it, and no rival ahead of it was accepted",
      "1.000s  b  files two, for Y against X",
      "1.000s  b  two waits for acknowledgment from a",
      "1.005s  a  CLOSES one: it only counts against rivals that are ahead of this close",
      "1.021s  b  REFUSES two: one in a was accepted, and was still open at this request's turn. "
        + "They conflict over X: one is for X, and two is against X",
      "2.000s  b  files three, for Y against X",
      "2.000s  b  three waits for acknowledgment from a",
      "2.020s  b  ACCEPTS three: every office has acknowledged it, and each accepted rival ahead of it has closed",
      "3.000s  b  the close of two changes nothing, as it was refused",
      "4.000s  b  goes down, and decides nothing until it restarts",
      "5.000s  a  files four, for P against Q",
      "5.000s  a  four waits for acknowledgment from b",
      "6.000s  a  WITHDRAWS four: it was still waiting, and now counts against no request",
      "7.000s  b  the close of three is held until b restarts",
      "",
      "one    a  closed     at 1.005s",
      "two    b  refused    conflicts with one in a over X",
      "three  b  accepted   to be closed, as its office is down",
      "four   a  withdrawn  at 6.000s",
      "1 accepted, 1 refused, 0 waiting, 1 closed, 1 withdrawn",
    ])
  })
}

test "a close frees later rivals, outlasts a restart and leaves a refusal alone" with scenarios {
  input = """
    offices london paris
    request claim in london for Acme against Bolt
    at 1s request early in paris for Bolt against Flint
    at 1500ms request lease in paris for Acme against Dyna
    at 2s close claim
    at 2s close early
    at 3s request next in paris for Echo against Acme
    at 4s close lease
    at 5s restart london
    at 5s restart paris
    at 6s request late in paris for Crux against Acme
    """
  with_tool(() => {
    expect run_command("run --summary", input: input) == printed([
      "claim  london  closed    at 2.000s",
      "early  paris   refused   conflicts with claim in london over Bolt",
      "lease  paris   closed    at 4.000s",
      "next   paris   refused   conflicts with lease in paris over Acme",
      "late   paris   accepted",
      "1 accepted, 2 refused, 0 waiting, 2 closed, 0 withdrawn",
    ])
  })
}

test "a rival whose turn comes before a close is refused, however late it's decided"
    with scenarios {
  input = """
    offices london paris tokyo
    request claim in paris for Acme against Bolt
    at 1s cut london paris
    at 2s request before in london for Crux against Acme
    at 3s close claim
    at 3s request tied in london for Dyna against Acme
    at 3s request after in tokyo for Echo against Acme
    at 1m heal london paris
    """
  with_tool(() => {
    expect run_command("run --summary", input: input) == printed([
      "claim   paris   closed    at 3.000s",
      "before  london  refused   conflicts with claim in paris over Acme",
      "tied    london  refused   conflicts with claim in paris over Acme",
      "after   tokyo   accepted",
      "1 accepted, 2 refused, 0 waiting, 1 closed, 0 withdrawn",
    ])
  })
}

test "an office that's down holds its closes and requests in order" with scenarios {
  input = """
    offices london paris
    request claim in london for Acme against Bolt
    at 1s crash london
    at 2s request first in london for Crux against Acme
    at 3s close claim
    at 4s request second in london for Dyna against Acme
    at 5s request meanwhile in paris for Echo against Acme
    at 6s request dropped in london for Flint against Gale
    at 7s close dropped
    at 10s restart london
    at 20s crash london
    at 21s close second
    """
  with_tool(() => {
    expect run_command("run --summary", input: input) == printed([
      "claim      london  closed     at 10.000s",
      "meanwhile  paris   refused    conflicts with claim in london over Acme",
      "first      london  refused    conflicts with claim in london over Acme",
      "second     london  accepted   to be closed, as its office is down",
      "dropped    london  withdrawn  at 10.000s",
      "1 accepted, 2 refused, 0 waiting, 1 closed, 1 withdrawn",
    ])
  })
}

test "a held close leaves a waiting or refused row as it is" with scenarios {
  input = """
    offices a b
    request open in b for X against Y
    request lost in b for Y against X
    at 1s request filed in b for P against Q
    at 1s crash b
    at 2s request unfiled in b for R against S
    """
  closes = ["lost", "filed", "unfiled"].map(name => "\nat 3s close {name}").join("")
  with_tool(() => {
    expect run_command("run --summary", input: input + closes).stdout
      == run_command("run --summary", input: input).stdout
        .replace("2 waiting\n", "2 waiting, 0 closed, 0 withdrawn\n")
  })
}
