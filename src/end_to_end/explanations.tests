// How requests, waits, verdicts and faults are told, as they happen and in the summary.
import server/scenarios { run_command }
import ../main { printed, with_tool }

test "each wait, acceptance and refusal is explained" with scenarios {
  input = """
    offices london paris
    parent Acme owns Rail and Air
    parent Rail owns Tram
    delay 10ms
    request one in london for Tram against Bolt
    request two in paris for Crux and Dyna against Air
    """
  cause = "They conflict over Acme: one is for Tram (owned by Rail, owned by Acme), "
    + "and two is against Air (owned by Acme)"
  with_tool(() => {
    expect run_command("run", input: input) == printed([
      "0.000s  -       every link takes 0.010s",
      "0.000s  london  files one, for Tram against Bolt",
      "0.000s  london  one waits for acknowledgment from paris",
      "0.000s  paris   files two, for Crux and Dyna against Air",
      "0.000s  paris   two waits for acknowledgment from london",
      "0.020s  paris   two waits for the outcome of one in london, which is ahead of it. {cause}",
      "0.020s  london  ACCEPTS one: every office has acknowledged it, and no rival ahead of it was accepted",
      "0.030s  paris   REFUSES two: one in london was accepted. {cause}",
      "",
      "one  london  accepted",
      "two  paris   refused   conflicts with one in london over Acme",
      "1 accepted, 1 refused, 0 waiting",
    ])
  })
}

test "sister companies in two offices are told from filing to refusal" with scenarios {
  input = """
    offices london paris
    parent Acme owns Acme Rail and Acme Air
    delay 100ms
    request claim in london for Acme Rail against Bolt
    at 5ms request reply in paris for Crux against Acme Air
    """
  with_tool(() => {
    expect run_command("run", input: input) == printed([
      "0.000s  -       every link takes 0.100s",
      "0.000s  london  files claim, for Acme Rail against Bolt",
      "0.000s  london  claim waits for acknowledgment from paris",
      "0.005s  paris   files reply, for Crux against Acme Air",
      "0.005s  paris   reply waits for acknowledgment from london",
      "0.205s  london  ACCEPTS claim: every office has acknowledged it, "
        + "and no rival ahead of it was accepted",
      "0.205s  paris   reply waits for the outcome of claim in london, which is ahead of it. "
        + "They conflict over Acme: claim is for Acme Rail (owned by Acme), "
        + "and reply is against Acme Air (owned by Acme)",
      "0.305s  paris   REFUSES reply: claim in london was accepted. They conflict over Acme: "
        + "claim is for Acme Rail (owned by Acme), and reply is against Acme Air (owned by Acme)",
      "",
      "claim  london  accepted",
      "reply  paris   refused   conflicts with claim in london over Acme",
      "1 accepted, 1 refused, 0 waiting",
    ])
  })
}

test "each fault is told, and so is each wait that it causes" with scenarios {
  input = """
    offices a b c d
    delay 10ms
    delay 30ms between a c
    request one in a for X against Y
    at 25ms crash a
    at 26ms request two in a for P against Q
    at 1s crash b
    at 1s cut c a
    at 2s restart a
    at 3s delay 1s to 1m between b d
    at 3s loss 5%
    at 10s heal b c
    """
  with_tool(() => {
    expect run_command("run", input: input) == printed([
      " 0.000s  -  every link takes 0.010s",
      " 0.000s  -  the link between a and c takes 0.030s",
      " 0.000s  a  files one, for X against Y",
      " 0.000s  a  one waits for acknowledgment from b, c and d",
      " 0.020s  a  one waits for acknowledgment from c and d",
      " 0.020s  a  one waits for acknowledgment from c",
      " 0.025s  a  goes down, and decides nothing until it restarts",
      " 0.026s  a  two waits to be filed until a restarts",
      " 1.000s  b  goes down, and decides nothing until it restarts",
      " 1.000s  -  the link between c and a is cut",
      " 2.000s  a  restarts with only its own log, and has to read the others again",
      " 2.000s  a  one waits for acknowledgment from b, c and d",
      " 2.000s  a  files two, for P against Q",
      " 2.000s  a  two waits for acknowledgment from b, c and d",
      " 2.020s  a  one waits for acknowledgment from b and c",
      " 2.020s  a  two waits for acknowledgment from b and c",
      " 3.000s  -  the link between b and d takes 1.000s to 60.000s",
      " 3.000s  -  every link loses 5% of its messages",
      "10.000s  -  the link between b and c is healed",
      "",
      "one  a  waiting  for acknowledgment from b (down) and c (cut off)",
      "two  a  waiting  for acknowledgment from b (down) and c (cut off)",
      "0 accepted, 0 refused, 2 waiting",
    ])
  })
}

test "a refusal says which of the two requests acts for the party" with scenarios {
  input = "offices a\nrequest one in a for X against Y\nrequest two in a for Y against Z"
  with_tool(() => {
    expect run_command("run", input: input).stdout.contains(
      "REFUSES two: one in a was accepted. They conflict over Y: two is for Y, and one is against Y\n"
    )
  })
}

test "the summary says what each undecided request is still waiting for" with scenarios {
  input = """
    offices a b c
    at 0s request first in a for X against Y
    at 0s request second in b for Y against X
    at 0s cut a c
    at 1s request third in c for P against Q
    at 2s crash c
    at 3s request fourth in c for R against S
    at 3s request fifth in b for T against U
    """
  with_tool(() => {
    expect run_command("run --summary", input: input) == printed([
      "first   a  waiting  for acknowledgment from c (down)",
      "second  b  waiting  for the outcome of first in a, its rival over X",
      "third   c  waiting  for its own office, which is down",
      "fifth   b  waiting  for acknowledgment from c (down)",
      "fourth  c  waiting  to be filed, as its office is down",
      "0 accepted, 0 refused, 5 waiting",
    ])

    mended = run_command("run --summary", input: "{input}\nat 4s restart c")
    expect mended.stdout.starts_with("first   a  waiting   for acknowledgment from c (cut off)\n")
  })
}

test "every kind of wait has its own row, and a held request's comes last" with scenarios {
  input = """
    offices london paris tokyo
    cut london tokyo
    request claim in london for Acme against Bolt
    at 1s request reply in paris for Crux against Acme
    at 2s request lease in tokyo for Dyna against Echo
    at 3s crash tokyo
    at 4s request audit in tokyo for Flint against Gale
    at 5s request loan in paris for Helix against Gale
    """
  with_tool(() => {
    expect run_command("run --summary", input: input) == printed([
      "claim  london  waiting  for acknowledgment from tokyo (down)",
      "reply  paris   waiting  for the outcome of claim in london, its rival over Acme",
      "lease  tokyo   waiting  for its own office, which is down",
      "loan   paris   waiting  for acknowledgment from tokyo (down)",
      "audit  tokyo   waiting  to be filed, as its office is down",
      "0 accepted, 0 refused, 5 waiting",
    ])
  })
}
