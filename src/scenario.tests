import ./samples { parse_text }

fn Scenario.engagement(self, cue: Int) -> Engagement {
  :errand(:request(_, engagement)) = @cues[cue].action else panic("it isn't a request")
  engagement.value
}

// The message for a mistake in a scenario's second line.
fn complaint(line: Str) -> Text {
  _ = parse_text("offices london paris\n{line}") catch mistake {
    expect mistake.line == 2
    return mistake.message
  }

  "no complaint"
}

test "cues are put in order of time, and ties stay in the order of their lines" {
  scenario = parse_text("""
    offices london paris  # Comments and blank lines are skipped.

    at 1.5s restart paris
    at 1s cut paris london
    at 1s crash paris
    at 1m heal london paris
    delay 5ms to 2s
    delay 7ms between london paris
    loss 20%
    """)
  expect scenario.offices == ["london", "paris"]
  expect scenario.cues == [
    Cue { time: 0, line: 7, action: :fault(:delay(Delay { shortest: 5, longest: 2000 }, none)) },
    Cue {
      time: 0,
      line: 8,
      action: :fault(:delay(Delay { shortest: 7, longest: 7 }, Pair { a: 0, b: 1 })),
    },
    Cue { time: 0, line: 9, action: :fault(:loss(20, none)) },
    Cue { time: 1000, line: 4, action: :fault(:cut(Pair { a: 1, b: 0 })) },
    Cue { time: 1000, line: 5, action: :fault(:crash(1)) },
    Cue { time: 1500, line: 3, action: :fault(:restart(1)) },
    Cue { time: 60_000, line: 6, action: :fault(:heal(Pair { a: 0, b: 1 })) },
  ]
}

test "a party is the same however it's spelled, and a parent counts wherever it's listed" {
  scenario = parse_text("""
    request claim in london for ACME  rail and "Marks and Sparks" against "O'Neil, Inc."
    parent Acme owns " Acme  Rail" and Acme Air
    parent Bank of Oz owns acme
    offices london
    """)
  expect scenario.engagement(0).clients.family.keys()
    == ["Acme Rail", "Marks and Sparks", "Acme", "Bank of Oz"]
  expect scenario.engagement(0).opponents.named == ["O'Neil, Inc."]
}

test "each mistake is reported with its line" {
  expect parse_text("") fails Mistake { line: none, .. }
  expect complaint("offices paris") == "the office paris is listed twice"
  expect complaint("crash rome") == "rome isn't one of the offices"
  expect complaint("crash") == "expected: crash OFFICE"
  expect complaint("cut paris paris") == "a link needs two different offices"
  expect complaint("at 1s") == "expected: at TIME ACTION"
  expect complaint("at 1s parent A owns B") == "parent can't be given a time"
  expect complaint("parent A B").starts_with("expected: parent")
  expect complaint("parent A owns") == "a party's name is missing"
  expect complaint("delay 2s to 1s") == "2s is longer than 1s"
  expect complaint("delay 1s 2s").starts_with("expected: the end of the line")
  expect complaint("loss {each("100%", "-1%", "5")}").contains("isn't from 0% to 99%")
  expect complaint("explode").starts_with("expected: offices, parent")
}

test "a time is a whole number of milliseconds, up to a year" {
  expect complaint("at {each("-1s", "1.5ms", "366d", "soon")} crash paris").contains("isn't a time")
  expect complaint("at 365d crash paris") == "no complaint"
}

test "a request that could be misread is a mistake" {
  expect complaint("request r in paris for A agianst B").starts_with("expected: request")
  expect complaint("request r in paris for A against B against C").starts_with("expected: request")
  expect complaint("request r in paris for A and against B") == "a party's name is missing"
  expect complaint("request r in paris for A, B against C").starts_with("join parties with")
  expect complaint("request r in paris for O'Neil against B").starts_with("put a name with an apos")
  expect complaint("request r in paris for \"A against B") == "a quote is left open"
  expect complaint("request r in paris for \"\" against B").starts_with("a name is blank")
  expect complaint("request r in paris for A\u{1b} against B").starts_with("a name is blank")
  expect complaint("request r in paris for A against B\nparent P owns A and B")
    == "r conflicts with itself, as P is on both of its sides"

  twice = "request r in paris for A against B\n".repeat(2)
  expect parse_text("offices paris\n{twice}") fails Mistake {
    line: some(3),
    message: "r is requested twice",
  }
}

test "no party is dropped for an apostrophe, a comma or a #" {
  start = each(
    "parent A owns",
    "request r in paris for A against",
    "at 1s request r in paris for A against",
  )
  expect complaint("{start} Macy's and Kohl's").starts_with("put a name with an apostrophe")
  expect complaint("{start} Fund {each("#2", "# 2")} and Y").starts_with("put a name with a #")
  expect complaint("{start} X,Y").starts_with("join parties with")
}

test "quotes make anything part of a name" {
  scenario = parse_text("""
    offices paris #1 has no party to cut short
    request r in paris for "Macy's" and Marks "and" Sparks against "Fund #2" and "against" # a note
    """)
  expect scenario.engagement(0).clients.named == ["Macy's", "Marks and Sparks"]
  expect scenario.engagement(0).opponents.named == ["Fund #2", "against"]
}

const vocabulary: List<Text> = [
  "at", "1s", "request", "in", "x", "y", "for", "against", "and", "parent", "owns", "crash",
  "parties", "restart", "cut", "heal", "delay", "to", "between", "loss", "5%", "offices", "'", "\n",
  "\"", "#", "close", "reopen", "cooling",
]

test "no jumble of words makes the reader panic" (choices: List<u8>) {
  line = choices.map(choice => copy vocabulary[Int(choice) % vocabulary.size]).join(" ")
  _ = parse_text("offices x y\n{line}") catch _ { return }
}

test "a comment hides no party and no line" {
  expect complaint("request r in paris for A against Fund # B and Y") != "no complaint"
  expect complaint("parent H owns Fund # B") != "no complaint"
  expect complaint("# a note{each("\r", "\u{2028}")}parent H owns X") != "no complaint"
}

type Piece = word | number | hash | hash_word

test "a list with a # anywhere in a name is refused, or else keeps every party" (
  pieces: List<Piece>,
) {
  name = "Fund" + pieces.map(piece => [" B", " 2", " #", " #B"][Int(piece)]).join("")
  opponents: List<Text> = each([name], [name, "Y"], ["Y", name])
  line = "request r in a for X against {opponents.join(" and ")}"
  scenario = parse_text("offices a\n{line}") catch _ {
    expect name.has('#')
    return
  }

  expect scenario.engagement(0).opponents.named == opponents
}

test "a listed name isn't split in two where its quotes were forgotten" {
  text = "request r in paris for Marks and Sparks against X\nparent H owns \"Marks and Sparks\""
  expect complaint(text) != "no complaint"
}

test "wherever a name with 'and' is written, it's one party or the scenario is refused" {
  name = each("Marks and Sparks", "J and J", "Big Tom and Dick and Old Harry")
  list = each(name, "P and {name}", "{name} and P", "P and {name} and Q")
  line = each(
    "parent {list} owns X",
    "parent X owns {list}",
    "request r in a for {list} against X",
    "at 1s request r in a for {list} against X",
    "at 1s request r in a for X against {list}",
  )
  quoted = "\"{name.upper_ascii()}\""
  other = each("parent H owns {quoted}", "request s in a for Y against {quoted}")
  text = each("offices a\n{line}\n{other}", "{other}\n{line}\noffices a")
  expect parse_text(text) fails Mistake { line: some(2), .. }
}

test "the parts of a name with 'and' can still be parties of their own" {
  list = each(`"Marks" and "Sparks"`, "Sparks and Marks", "Karl Marks and Sparks")
  expect complaint("parent G owns {list}\nparent H owns \"Marks and Sparks\"") == "no complaint"
}

test "a name with 'and' isn't split, whichever of its spellings each line has" {
  whole =
    each(`"Marks and Sparks."`, `"Marks, and Sparks"`, "Marks-and-Sparks", `Marks "and" Sparks`)
  split = each("Marks and Sparks", "Mark-s and S. Parks.", `"Mark's" and Sparks`)
  first = each("", "parent G owns MarksandSparks")
  expect complaint("request r in paris for {split} against X\n{first}\nparent H owns {whole}")
    .ends_with("in quotes here too, or each of its parts in its own")
}

test "two parties need no quotes for a name that only has 'and' inside a word" {
  expect complaint("parent H owns S and Y\nparent G owns Sandy and \"P and Q\"") == "no complaint"
}

type Firm = acme | bolt | crux | dyna

fn listing(firms: [Firm]) -> Text { firms.map(firm => "parties {firm.name}\n").join("") }

test "with a list, a line is read just if all of its parties are on it, wherever they stand" (
  before: List<Firm>,
  after: List<Firm>,
  firm: Firm,
) {
  name = "{firm.name.upper_ascii()}."
  list = each(name, "P and {name}", "\"{name}\" and P", "P and {name} and Q")
  line = each(
    "parent {list} owns X",
    "parent X owns {list}",
    "request r in a for {list} against X",
    "at 1s request r in a for X against {list}",
  )
  text = "offices a\n{listing(before)}{line}\n{listing(after)}parties P and Q and X"
  _ = parse_text(text) catch mistake {
    expect not before.has(firm) and not after.has(firm)
    expect mistake.line == before.size + 2
    expect mistake.message == "{name} isn't on the list of parties"
    return
  }

  expect before.has(firm) or after.has(firm)
}

test "a parties line has the same mistakes as a request's list" {
  list = each(
    "A and",
    "A, B",
    "A & B",
    "A AND B",
    `"A" "B"`,
    "A owns B",
    "A and for B",
    "A at 5s",
    "O'Neil",
    `"..."`,
    "Fund #2",
    "Fund # B and Y",
    `Marks and Sparks and "Marks and Sparks"`,
  )
  expect complaint("parties {list}") != "no complaint"
  expect complaint("parties {list}") == complaint("request r in paris for X against {list}")
}

test "a parties line names a party, and has no time" {
  expect complaint(each("parties", "parties  # none yet")).starts_with("expected: parties")
  expect complaint("at 1s parties A") == "parties can't be given a time"
  expect complaint(each("parties A and a.", "parties A  # a note", `parties "A" # a note`))
    == "no complaint"
}

test "no office is called 'and', in any case or place, with or without quotes" {
  word = each("a", "A", "Ａ") + each("n", "N", "\u{ad}n") + each("d", "D")
  office = each(word, "\"{word}\"")
  list = each(office, "{office} rome", "rome {office}", "rome {office} oslo {office} lima")
  expect complaint("offices {list}").contains("separated by spaces alone")
}

test "no office has a comma in its name, in any place or script, with or without quotes" {
  comma = each(",，﹐︐、､\u{60c}՝፣".char_list())
  word = each("{comma}", "{comma}oslo", "oslo{comma}", "oslo{comma}lima")
  office = each(word, "\"{word}\"")
  list = each(office, "{office} rome", "rome {office}")
  expect complaint("offices {list}") == "offices are separated by spaces alone, without commas"
}

test "an office may have 'and' in its name" {
  expect complaint(`offices andorra poland a.n.d "trinidad and tobago"`) == "no complaint"
}

const one_request = "at 2s request r in paris for A against B"

test "a close names one request, exactly, and doesn't come before it" {
  expect complaint(each("close", "close r s")) == "expected: close REQUEST"
  expect complaint("at 3s close R\n{one_request}") == "R isn't one of the requests"
  expect complaint("at {each("1s", "2s")} close r\n{one_request}")
    == "r is closed before it's requested"
  expect complaint("at 2001ms close r\n{one_request}") == "no complaint"
  expect complaint("{one_request}\nat 2s close r") == "no complaint"
}

test "a second close is a mistake on the later line" {
  second = "at {each("2s", "3s", "4s")} close r"
  expect parse_text("{one_request}\nat 3s close r\n\noffices paris\n{second}") fails Mistake {
    line: some(5),
    message: "r is closed twice",
  }
}

test "a close that's both early and a second one is said to be a second one" {
  (first, second) = each(("0s", "1s"), ("1s", "0s"), ("3s", "1s"))
  closes = "at 4s close r\nat {second} close r\nat {first} close r"
  expect parse_text("offices paris\n{one_request}\n{closes}") fails Mistake {
    line: some(4),
    message: "r is closed twice",
  }
}

test "cooling is given once, anywhere, with no time of its own" {
  expect parse_text("offices a").cooling == 0
  expect parse_text(each("cooling 1.5s\noffices a", "offices a\ncooling 1500ms")).cooling == 1500
  expect complaint(each("cooling", "cooling 90 d")) == "expected: cooling TIME"
  expect complaint("cooling {each("soon", "-1s", "366d")}").contains("isn't a time")
  expect complaint("at 1s cooling 90d") == "cooling can't be given a time"
  expect parse_text("cooling 0s\noffices a\ncooling 0s") fails Mistake {
    line: some(3),
    message: "cooling is given twice",
  }
}

test "a reopen names one request, exactly, and comes next after a close by time and then by line" {
  closed = "{one_request}\nat 3s close r"
  expect complaint(each("reopen", "reopen r s")) == "expected: reopen REQUEST"
  expect complaint("at 4s reopen R\n{closed}") == "R isn't one of the requests"
  expect complaint("at 4s reopen r\n{one_request}") == "r is reopened when it isn't closed"
  expect complaint("at {each("1s", "3s")} reopen r\n{closed}")
    == "r is reopened when it isn't closed"
  expect complaint("at 5s reopen r\n{closed}\nat 4s reopen r")
    == "r is reopened twice with no close between"
  expect complaint("at 3001ms reopen r\n{closed}") == "no complaint"
  expect complaint("{closed}\nat 3s reopen r\nat 3s close r\nat 3s reopen r") == "no complaint"
}

type Verb = close | reopen
type Second = Int where 2 <= it <= 6

test "closes and reopens are read if they alternate, and else the first line at fault is given" (
  lines: List<(Second, Verb)>,
) {
  turns = List.filled_by(lines.size, at => (lines[at].0, at))
  reopens_before =
    turns.map(turn => turns.count(other => other < turn and lines[other.1].1 is :reopen))

  // A close is at fault if there's one above it with as many reopens before it, and a reopen if
  // there's no such close anywhere.
  fault = turns.find_where(((_, at)) => {
    closes = turns.filter(
      ((_, other)) => lines[other].1 is :close and reopens_before[other] == reopens_before[at]
    )
    if lines[at].1 is :close { closes[0].1 < at } else { closes.is_empty() }
  })

  text = "offices paris\n{one_request}\n"
    + lines.map(((time, verb)) => "at {time}s {verb.name} r\n").join("")
  _ = parse_text(text) catch mistake {
    at = fault else panic("no line is at fault")
    expect mistake.line == at + 3
    expect mistake.message == match lines[at].1 {
      :close => "r is closed twice"
      :reopen if reopens_before[at] > 0 => "r is reopened twice with no close between"
      :reopen => "r is reopened when it isn't closed"
    }

    return
  }

  expect fault is none
}
