// Makes up a scenario with many conflicts and faults, as text that a person can read and edit.
import random

pub type OfficeCount = Int where it >= 1, "must be at least 1"

pub data Recipe { offices: OfficeCount, requests: Size, faults: Size, closes: Size, seed: u64 }

const cities: List<Text> = [
  "london", "paris", "tokyo", "lagos", "sydney", "toronto", "lima", "oslo",
]

const groups: List<Text> = ["Acme", "Bolt", "Crux", "Dyna", "Echo", "Flint", "Gale", "Helix"]

// The companies in each group. The first owns the next two, and the second owns the last.
const endings: List<Text> = ["", " Rail", " Air", " Tram"]

// Takes the names in turn, and numbers them once they run out.
fn nth_name(names: [Text], n: Int) -> Text {
  if n < names.size { names[n] } else { "{names[n % names.size]}{n / names.size + 1}" }
}

fn two_different(edit rng: random.Rng, count: Int) -> (Int, Int) {
  first = rng.below(count)
  (first, (first + rng.between(1, count - 1)) % count)
}

fn company(edit rng: random.Rng, group: Int) -> Text {
  nth_name(groups, group) + endings[rng.below(endings.size)]
}

// A fault, and the line that mends it.
fn fault(edit rng: random.Rng, office_count: OfficeCount) -> (Text, Text) {
  if office_count == 1 or rng.chance(0.5) {
    office = nth_name(cities, rng.below(office_count))
    return ("crash {office}", "restart {office}")
  }

  (a, b) = two_different(edit rng, office_count)
  link = "{nth_name(cities, a)} {nth_name(cities, b)}"
  match rng.below(3) {
    0 => ("cut {link}", "heal {link}")
    1 => ("loss 60% between {link}", "loss 0% between {link}")
    else => ("delay 200ms to 2s between {link}", "delay 20ms to 80ms between {link}")
  }
}

// The time from a request to its close. The first of every three is withdrawn if the firm has
// another office, since no acknowledgment comes back in under 40ms.
fn lifetime(edit rng: random.Rng, nth_close: Int) -> Int {
  if nth_close % 3 == 0 { rng.below(40) } else { rng.between(200, 3000) }
}

// Every fault is mended in the end, so every request gets an answer unless it's withdrawn.
pub fn generate(recipe: Recipe) -> Text {
  require recipe.closes <= recipe.requests

  var rng = random.new(recipe.seed), text = "offices"
  for office in 0..recipe.offices { text.add(" {nth_name(cities, office)}") }
  text.add("\n")

  group_count = recipe.requests / 2 + 2
  for group in 0..group_count {
    name = nth_name(groups, group)
    text.add("parent {name} owns {name} Rail and {name} Air\n")
    text.add("parent {name} Rail owns {name} Tram\n")
  }

  // Ten requests a second is often enough for rivals to cross in flight.
  span = (recipe.requests + 1) * 100
  var cues = List<(Int, Text)>()
  for _ in 0..recipe.faults {
    (start, end) = fault(edit rng, recipe.offices)
    time = rng.below(span)
    cues.push((time, start))
    cues.push((time + rng.between(1, 1000), end))
  }

  var requests = List<(Int, Text)>()
  for index in 0..recipe.requests {
    office = nth_name(cities, rng.below(recipe.offices))
    (ours, theirs) = two_different(edit rng, group_count)
    sides = "for {company(edit rng, ours)} against {company(edit rng, theirs)}"
    (time, name) = (index * 100 + rng.below(100), "case-{index + 1}")
    cues.push((time, "request {name} in {office} {sides}"))
    requests.push((time, name))
  }

  // The closes are drawn last, so that they change no other line.
  rng.shuffle(edit requests)
  for nth, (time, name) in requests[..recipe.closes] {
    cues.push((time + lifetime(edit rng, nth), "close {name}"))
  }

  cues.sort_by(cue => cue.0)
  for (time, action) in cues { text.add("at {time}ms {action}\n") }
  text
}
