// Checks the order of a scenario's closes and reopens. Taken by time and then by line, a request
// comes first, and then a close, a reopen, a close and so on.
import ./scenario { Cue, Mistake }

// How far one request has got.
type Progress {
  is_requested: Bool = false,
  close_line: Int? = none,  // if it's closed: the topmost of the closes since any reopen
  has_been_reopened: Bool = false,
}

// What's wrong with each line that's at fault, by its number.
type Messages = Map<Int, Text>

// The cues are in order of time and then of line. It fails with the topmost line that's at fault.
pub fn check(cues: [Cue]) {
  var requests = Map<Text, Progress>(), messages = Messages()
  for cue in cues {
    if cue.action is :errand(:request(_, engagement)) { requests[engagement.name] = Progress {} }
  }

  for Cue { line, action, .. } in cues {
    :errand(errand) = action else continue
    edit progress = requests.get(errand.request_name()) else {
      messages[line] = "{errand.request_name()} isn't one of the requests"
      continue
    }

    match errand {
      :request(_, _) => progress.is_requested = true
      :close(name) => progress.close(name, line, edit messages)
      :reopen(name) => progress.reopen(name, line, edit messages)
    }
  }

  if messages.keys().min() is some(line) { fail Mistake { line, message: messages[line] } }
}

fn Progress.close(edit self, name: Str, line: Int, edit messages: Messages) {
  if not @is_requested { messages[line] = "{name} is closed before it's requested" }

  // Of two closes, the later line is at fault, whatever their times. This message replaces the one
  // above, if that line has both.
  if @close_line is some(other) { messages[max(line, other)] = "{name} is closed twice" }
  @close_line = min(line, @close_line else line)
}

fn Progress.reopen(edit self, name: Str, line: Int, edit messages: Messages) {
  if @close_line is none {
    messages[line] = if @has_been_reopened {
      "{name} is reopened twice with no close between"
    } else {
      "{name} is reopened when it isn't closed"
    }
  }

  @close_line = none
  @has_been_reopened = true
}
