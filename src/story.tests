// Checks what's printed of closes and reopens in runs whose faults may never be mended.
import ./samples { parse_text }

// Each is the rival of the next, and has an office of its own.
table Matter | request: Str {
  first      | "in a for P against Q"
  second     | "in b for Q against R"
  third      | "in c for R against P"
}

table Link | ends: Str {
  a_to_d   | "a d"
  b_to_d   | "b d"
  c_to_d   | "c d"
}

type Step = close_or_reopen(Matter) | cut(Link) | heal(Link) | pause

test "a close is only given as final once its request or reopen has been accepted" (
  steps: List<Step>,
  has_cooling: Bool,
  seed: u64,
) {
  // Each matter is accepted and closed before the steps begin.
  var text = "offices a b c d\ncooling {if has_cooling { 500 } else { 0 }}ms\n", now = 0
  var closes = Map<Text, List<Int>>(), unclosed = Set<Matter>()
  for matter in Matter.all {
    text.add("at {now}ms request {matter.name} {matter.request}\n")
    text.add("at {now + 1000}ms close {matter.name}\n")
    closes[matter.name] = [now + 1000]
    now += 2000
  }

  for step in steps {
    now += 10
    match step {
      :close_or_reopen(matter) => if unclosed.add(matter) {
        text.add("at {now}ms reopen {matter.name}\n")
      } else {
        text.add("at {now}ms close {matter.name}\n")
        closes[matter.name].push(now)
        unclosed.swap_remove(matter)
      }
      :cut(link) => text.add("at {now}ms cut {link.ends}\n")
      :heal(link) => text.add("at {now}ms heal {link.ends}\n")
      :pause => now += 300
    }
  }

  script = parse_text(text)
  simulation = simulator.run(script, seed)
  story = Story { scenario: script, simulation }
  var told = List<Text>(), attempts = Map<Text, List<RequestId>>()
  story.tell(line => told.push(line))
  for at, Event { time, happening } in simulation.events {
    if happening is :filed(id) {
      attempts.get_or_insert(story.engagement(id).name, []).push(id)
    }

    :decided(id, :accepted) = happening else continue

    // A close that's written for the same millisecond is carried out first.
    name = story.engagement(id).name
    close = closes[name].get(attempts[name].find(id) else panic("it was filed"))
    expect told[at].cut_text(". It has already closed, at ").1
      == if close is some(closed) and closed <= time { some(seconds(closed)) } else { none }
  }

  for matter in Matter.all {
    row = story.summary().lines()[Int(matter)].words().list()[2..].join(" ")
    verdicts = attempts[matter.name].map(id => copy simulation.firm.verdict(id))
    latest = verdicts[verdicts.size - 1]
    if unclosed.has(matter) and latest is not some(:refused(_)) {
      expect row.starts_with(if latest is none { "waiting" } else { "accepted" })
      continue
    }

    last_accepted = verdicts.find_last_where(verdict => verdict is some(:accepted))
      else panic("its request was accepted")
    start = "closed at {seconds(closes[matter.name][last_accepted])}"
    match latest {
      none => expect row == "{start}; reopen undecided"
      some(:refused(_)) => expect row.starts_with("{start}; reopen refused: ")
      else => expect row == start
    }
  }
}
