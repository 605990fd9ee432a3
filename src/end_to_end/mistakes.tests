// What's said of a scenario that's wrong, and on which line.
import server/scenarios { run_command }
import ../main { mistake, with_tool }

test "'and' between two offices doesn't make a third" with scenarios {
  input = "offices london and paris\nrequest claim in london for Acme against Bolt\n"
  with_tool(() => {
    expect run_command("run --summary", input: input)
      == mistake("line 1: offices are separated by spaces alone, without \"and\"")
  })
}

test "a comma between two offices doesn't become part of a name" with scenarios {
  input = "offices london, paris\nrequest claim in paris for Acme against Bolt\n"
  with_tool(() => {
    expect run_command("run --summary", input: input)
      == mistake("line 1: offices are separated by spaces alone, without commas")
  })
}

test "a request conflicts with itself even through a parent line that's below it" with scenarios {
  input = """
    offices london paris
    request claim in london for Acme Rail against Acme Air
    parent Acme owns Acme Rail and Acme Air
    """
  with_tool(() => {
    expect run_command("run --summary", input: input)
      == mistake("line 2: claim conflicts with itself, as Acme is on both of its sides")
  })
}

test "a wrong close is given with its own line" with scenarios {
  early = """
    offices london paris
    at 3s close lease
    at 1s request lease in paris for Crux against Dyna
    at 2s request claim in london for Acme against Bolt
    at 1s close claim
    """
  twice = """
    offices london paris
    request claim in london for Acme against Bolt
    at 1s close claim
    at 2s close claim
    """
  with_tool(() => {
    expect run_command("run --summary", input: early)
      == mistake("line 5: claim is closed before it's requested")
    expect run_command("run --summary", input: twice) == mistake("line 4: claim is closed twice")
  })
}

test "a wrong reopen is given with its own line, and so is a second close after one"
    with scenarios {
  (lines, message) = each(
    ("at 3s close claim\nat 2s reopen claim", "line 4: claim is reopened when it isn't closed"),
    (
      "at 1s close claim\nat 2s reopen claim\nat 4s reopen claim",
      "line 5: claim is reopened twice with no close between",
    ),
    (
      "at 1s close claim\nat 2s request other in paris for Bolt against Dyna\n"
        + "at 3s reopen claim\nat 5s close other\nat 6s reopen claim",
      "line 7: claim is reopened twice with no close between",
    ),
    (
      "at 1s close claim\nat 2s reopen claim\nat 4s close claim\nat 5s close claim",
      "line 6: claim is closed twice",
    ),
    (
      "at 1s close claim\nat 2s reopen claim\nat 3s reopen lease",
      "line 5: lease isn't one of the requests",
    ),
  )
  input = "offices london paris\nrequest claim in london for Acme against Bolt\n{lines}\n"
  with_tool(() => {
    expect run_command("run --summary", input: input) == mistake(message)
  })
}
