// Which parties conflict, however they're related, spelled or listed.
import server/scenarios { run_command }
import ../main { mistake, printed, with_tool }

test "every client, opponent, owner and subsidiary counts, wherever it is in its list"
    with scenarios {
  list = each("P and X and Y", "X and P and Y", "X and Y and P")
  (parent, first, second, party) = each(
    ("", "for {list} against A", "for B against P", "P"),
    ("", "for A against {list}", "for P against B", "P"),
    ("parent {list} owns J", "for J against A", "for B against P", "P"),
    ("parent H owns {list}", "for P against A", "for B against H", "H"),
  )
  input = "offices a b\n{parent}\nrequest one in a {first}\nrequest two in b {second}"
  with_tool(() => {
    expect run_command("run --summary", input: input) == printed([
      "one  a  accepted",
      "two  b  refused   conflicts with one in a over {party}",
      "1 accepted, 1 refused, 0 waiting",
    ])
  })
}

test "a joint venture conflicts with each of its owners, who don't conflict with each other"
    with scenarios {
  input = """
    offices london paris
    parent Acme and Bolt owns Venture
    request claim in london for Acme against Crux
    at 1s request other in paris for Dyna against Bolt
    at 2s request joint in paris for Echo against Venture
    at 3s request defence in london for Venture against Flint
    """
  with_tool(() => {
    expect run_command("run --summary", input: input) == printed([
      "claim    london  accepted",
      "other    paris   accepted",
      "joint    paris   refused   conflicts with claim in london over Acme",
      "defence  london  refused   conflicts with other in paris over Bolt",
      "2 accepted, 2 refused, 0 waiting",
    ])
  })
}

test "a full stop, a comma, a dash or a space hides no conflict" with scenarios {
  in_requests = """
    offices london paris
    request claim in london for Acme Inc against Bolt
    at 1s request reply in paris for Crux against Acme Inc.
    at 2s request third in paris for Dyna against "Acme, Inc."
    """
  in_parents = """
    offices london paris
    parent J. P. Crux owns Sky-Line and "Tilly's"
    request loan in london for JPCrux against Bolt
    at 1s request crash-claim in paris for Dyna against Sky Line
    at 2s request lease in paris for Echo against Tillys
    """
  with_tool(() => {
    expect run_command("run --summary", input: in_requests) == printed([
      "claim  london  accepted",
      "reply  paris   refused   conflicts with claim in london over Acme Inc",
      "third  paris   refused   conflicts with claim in london over Acme Inc",
      "1 accepted, 2 refused, 0 waiting",
    ])

    expect run_command("run --summary", input: in_parents) == printed([
      "loan         london  accepted",
      "crash-claim  paris   refused   conflicts with loan in london over J. P. Crux",
      "lease        paris   refused   conflicts with loan in london over J. P. Crux",
      "1 accepted, 2 refused, 0 waiting",
    ])
  })
}

test "a Hebrew quote, an Armenian apostrophe or an Arabic stretch hides no conflict"
    with scenarios {
  teva = """
    offices london paris
    request claim in london for "טבע בע\\"מ" against Bolt
    at 1s request reply in paris for Crux against "טבע בע\u{05f4}מ"
    """
  others = """
    offices london paris
    request one in london for "ג'ורג'" and "Ժաննա դ'Արկ" and أرامكو and "Fund 1'5" against Bolt
    at 1s request two in paris for Crux against "ג׳ורג׳"
    at 2s request three in paris for Crux against "Ժաննա դ՚Արկ"
    at 3s request four in paris for Crux against أرامـــكو
    at 4s request five in paris for Crux against "Fund 1\u{5f3}5"
    at 5s request six in paris for Crux against "Fund 1\u{640}5"
    """
  with_tool(() => {
    expect run_command("run --summary", input: teva) == printed([
      "claim  london  accepted",
      "reply  paris   refused   conflicts with claim in london over טבע בע\"מ",
      "1 accepted, 1 refused, 0 waiting",
    ])

    expect run_command("run --summary", input: others) == printed([
      "one    london  accepted",
      "two    paris   refused   conflicts with one in london over ג'ורג'",
      "three  paris   refused   conflicts with one in london over Ժաննա դ'Արկ",
      "four   paris   refused   conflicts with one in london over أرامكو",
      "five   paris   refused   conflicts with one in london over Fund 1'5",
      "six    paris   accepted",
      "2 accepted, 4 refused, 0 waiting",
    ])
  })
}

test "accents, other marks and what's between two digits still tell parties apart" with scenarios {
  input = """
    offices london paris
    request one in london for Fund 1.5 and Café Rouge and AT&T against Bolt
    at 1s request two in paris for Crux against Fund 15 and Cafe Rouge and ATT
    at 2s request three in paris for Dyna against Fund-1.5
    """
  with_tool(() => {
    expect run_command("run --summary", input: input) == printed([
      "one    london  accepted",
      "two    paris   accepted",
      "three  paris   refused   conflicts with one in london over Fund 1.5",
      "2 accepted, 1 refused, 0 waiting",
    ])
  })
}

test "with a list of parties, a misspelling hides no conflict" with scenarios {
  name = each("Acmee Inc", "Bolt or Acme Inc")
  input = """
    offices london paris
    parties Acme Inc and Bolt and Crux
    request claim in london for Acme Inc against Bolt
    at 1s request reply in paris for Crux against {name}
    """
  with_tool(() => {
    expect run_command("run --summary", input: input)
      == mistake("line 4: {name} isn't on the list of parties")
  })
}

test "a list that comes last still catches a missing accent in a parent line" with scenarios {
  input = """
    offices london paris
    parent Nestor owns Acme Air
    request claim in london for Néstor against Bolt
    at 1s request reply in paris for Crux against Acme Air
    parties Néstor and Acme Air and Bolt and Crux
    """
  with_tool(() => {
    expect run_command("run --summary", input: input)
      == mistake("line 2: Nestor isn't on the list of parties")
  })
}

test "a list catches a rare mark that looks like an apostrophe" with scenarios {
  input = """
    offices london paris
    parties "Macy's" and Bolt and Crux
    request claim in london for "Macy's" against Bolt
    at 1s request reply in paris for Crux against "Macy❜s"
    """
  with_tool(() => {
    expect run_command("run --summary", input: input)
      == mistake("line 4: Macy❜s isn't on the list of parties")
  })
}

test "the parties lines make one list, whose first spellings are printed" with scenarios {
  input = """
    offices london paris
    parent acme inc owns Acme Air
    parties Acme Inc. and Acme Air and Bolt
    request claim in london for ACME AIR against Bolt
    at 1s request reply in paris for "Smith & Sons" against ACME INC
    at 2s request supply in paris for "Smith & Sons" against Bolt
    parties "Smith & Sons" and ACME INC and Unused Ltd
    """
  with_tool(() => {
    expect run_command("run --summary", input: input) == printed([
      "claim   london  accepted",
      "reply   paris   refused   conflicts with claim in london over Acme Inc.",
      "supply  paris   accepted",
      "2 accepted, 1 refused, 0 waiting",
    ])
  })
}
