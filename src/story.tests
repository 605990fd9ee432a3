// Checks what's printed of closes and reopens in runs whose faults may never be mended.
import ./drafts { Draft }
import ./samples { parse_text }
import ./summary

// Each is the rival of the next, and has an office of its own.
table Matter | request: Str {
  first      | "in a for P against Q"
  second     | "in b for Q against R"
  third      | "in c for R against P"
}

table Link | ends: Str {
  a_to_d   | "a d"
  b_to_d   | "b d"
  c_to_d   | "c d"
}

type Step = close_or_reopen(Matter) | cut(Link) | heal(Link) | pause

test "a close is only given as final once its request or reopen has been accepted" (
  steps: List<Step>,
  has_cooling: Bool,
  seed: u64,
) {
  // Each matter is accepted and closed before the steps begin.
  var draft = Draft.new("offices a b c d\ncooling {if has_cooling { 500 } else { 0 }}ms")
  for matter in Matter.all {
    draft.request(matter.name, matter.request)
    draft.pause(1000)
    draft.close_or_reopen(matter.name)
    draft.pause(1000)
  }

  for step in steps {
    draft.pause(10)
    match step {
      :close_or_reopen(matter) => draft.close_or_reopen(matter.name)
      :cut(link) => draft.add("cut {link.ends}")
      :heal(link) => draft.add("heal {link.ends}")
      :pause => draft.pause(300)
    }
  }

  script = parse_text(draft.text)
  simulation = simulator.run(script, seed)
  story = Story { scenario: script, simulation }
  var told = List<Text>(), attempts = Map<Text, List<RequestId>>()
  story.tell(line => told.push(line))
  for at, Event { time, happening } in simulation.events {
    if happening is :filed(id) {
      attempts.get_or_insert(story.engagement(id).name, []).push(id)
    }

    :decided(id, :accepted) = happening else continue

    // A close that's written for the same millisecond is carried out first.
    name = story.engagement(id).name
    close = draft.close_times[name].get(attempts[name].find(id) else panic("it was filed"))
    expect told[at].cut_text(". It has already closed, at ").1
      == if close is some(closed) and closed <= time { some(seconds(closed)) } else { none }
  }

  for matter in Matter.all {
    row = summary.write(story).lines()[Int(matter)].words().list()[2..].join(" ")
    verdicts = attempts[matter.name].map(id => copy simulation.firm.verdict(id))
    latest = verdicts[verdicts.size - 1]
    if not draft.is_closed(matter.name) and latest is not some(:refused(_)) {
      expect row.starts_with(if latest is none { "waiting" } else { "accepted" })
      continue
    }

    last_accepted = verdicts.find_last_where(verdict => verdict is some(:accepted))
      else panic("its request was accepted")
    start = "closed at {seconds(draft.close_times[matter.name][last_accepted])}"
    match latest {
      none => expect row == "{start}; reopen undecided"
      some(:refused(_)) => expect row.starts_with("{start}; reopen refused: ")
      else => expect row == start
    }
  }
}
