// Builds the table of how each request ended up.
import unicode
import ./log { RequestId, Rival }
import ./story { Story, in_words }

// These are printed by name, and totaled in this order.
type State = accepted | refused | waiting | closed | withdrawn

type Ending { state: State, note: Text }
type Row { name: Text, office: Text, ending: Ending }

// A row for each request, in the order in which they were filed, and then the totals.
pub fn write(story: Story) -> Text {
  rows = filed_rows(story) + held_rows(story)
  cells = rows.map(row => row.cells())
  "{unicode.format_table(cells, [])}{totals(story, rows)}\n"
}

fn Row.cells(self) -> List<Text> { [@name, @office, @ending.state.name, @ending.note] }

fn totals(story: Story, rows: [Row]) -> Text {
  has_closes = story.scenario.cues.any(cue => cue.action is :errand(:close(_)))
  State.all
    .filter(state => has_closes or state is not :closed | :withdrawn)
    .map(state => "{rows.count(row => row.ending.state == state)} {state.name}")
    .join(", ")
}

fn filed_rows(story: Story) -> List<Row> {
  simulation = story.simulation
  held_closes = names_of_held_closes(story)
  var rows = List<Row>()
  for event in simulation.events {
    :filed(id) = event.happening else continue
    if simulation.firm.is_reopen(id) { continue }

    name = story.engagement(id).name
    (latest, is_close_held) = (simulation.ids[name], held_closes.has(name))
    ending = if simulation.firm.is_reopen(latest) {
      reopen_ending(story, latest, is_close_held)
    } else {
      request_ending(story, latest, is_close_held)
    }

    rows.push(Row { name, office: story.office(id.office), ending })
  }

  rows
}

fn names_of_held_closes(story: Story) -> Set<Text> {
  var names = Set<Text>()
  for errands in story.simulation.held {
    for errand in errands {
      if errand is :close(name) { names.add(name) }
    }
  }

  names
}

fn held_rows(story: Story) -> List<Row> {
  var rows = List<Row>()
  for errands in story.simulation.held {
    for errand in errands {
      :request(at, engagement) = errand else continue
      ending = Ending { state: :waiting, note: "to be filed, as its office is down" }
      rows.push(Row { name: engagement.name, office: story.office(at), ending })
    }
  }

  rows
}

fn request_ending(story: Story, id: RequestId, is_close_held: Bool) -> Ending {
  claim (result.state is :accepted) == story.simulation.firm.is_open(id)

  firm = story.simulation.firm
  match firm.verdict(id) {
    some(:accepted) if firm.close_of(id) is not none => closed_ending(story, id, "")
    some(:accepted) => Ending {
      state: :accepted,
      note: if is_close_held { "to be closed, as its office is down" } else { "" },
    }
    some(:refused(rival)) => Ending { state: :refused, note: refusal(story, id, rival) }
    some(:withdrawn) => Ending { state: :withdrawn, note: "at {story.close_time(id)}" }
    none => Ending { state: :waiting, note: final_wait(story, id) }
  }
}

// The latest reopen ends as a request would, except in these three cases.
fn reopen_ending(story: Story, id: RequestId, is_close_held: Bool) -> Ending {
  claim (result.state is :accepted) == story.simulation.firm.is_open(id)

  firm = story.simulation.firm
  match firm.verdict(id) {
    some(:accepted) if firm.is_open(id) and not is_close_held => Ending {
      state: :accepted,
      note: "reopened",
    }
    some(:refused(rival)) => closed_ending(
      story,
      last_accepted(story, id),
      "; reopen refused: {refusal(story, id, rival)}",
    )
    none if firm.close_of(id) is not none =>
      closed_ending(story, last_accepted(story, id), "; reopen undecided")
    else => request_ending(story, id, is_close_held)
  }
}

// A close only counts if its request or reopen is accepted, so a row gives no other.
fn closed_ending(story: Story, id: RequestId, remark: Str) -> Ending {
  proved require story.simulation.firm.verdict(id) is some(:accepted)

  Ending { state: :closed, note: "at {story.close_time(id)}{remark}" }
}

// Goes back past an engagement's reopens that are refused or undecided.
fn last_accepted(story: Story, latest: RequestId) -> RequestId {
  var id = latest
  while story.simulation.firm.verdict(id) is not some(:accepted) {
    id.position = story.request(id).reopens else panic("only an accepted request is ever reopened")
  }

  id
}

fn refusal(story: Story, id: RequestId, rival: Rival) -> Text {
  "conflicts with {story.rival(rival)} over {rival.party}"
    + if story.simulation.firm.is_closed_before(rival.id, id) { ", a former client" } else { "" }
}

fn final_wait(story: Story, id: RequestId) -> Text {
  is_up = story.simulation.is_up
  if not is_up[id.office] { return "for its own office, which is down" }
  match story.simulation.firm.offices[id.office].wait(id.position) {
    :unacknowledged(silent) => {
      // The run would have gone on if the peer could be reached, so it's either down or cut off.
      peers =
        silent.map(peer => "{story.office(peer)} ({if is_up[peer] { "cut off" } else { "down" }})")
      "for acknowledgment from {in_words(peers)}"
    }
    :behind(rival) => "for the outcome of {story.rival(rival)}, its rival over {rival.party}"
  }
}
