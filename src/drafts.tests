// Writes a scenario for a test that draws its steps, so that each request's closes and reopens
// alternate, as the reader requires.

pub type Draft {
  pub readonly text: Text,
  pub readonly now: Int = 0,                               // in milliseconds
  pub readonly names: List<Text> = [],                     // of the requests, in order
  pub readonly close_times: Map<Text, List<Int>> = Map(),  // by name
  closed: Set<Text> = Set(),
}

pub fn Draft.new(take first_lines: Text) -> Draft { Draft { text: first_lines + "\n" } }

pub fn Draft.pause(edit self, millis: Int) { @now += millis }

pub fn Draft.add(edit self, action: Str) { @text.add("at {@now}ms {action}\n") }

// `details` is such as "in a for X against Y".
pub fn Draft.request(edit self, name: Str, details: Str) {
  @names.push(name)
  @add("request {name} {details}")
}

// Whether the last line about the request is a close, whatever that will do.
pub fn Draft.is_closed(self, name: Str) -> Bool { @closed.has(name) }

// Writes whichever of the two may come next.
pub fn Draft.close_or_reopen(edit self, name: Str) {
  if @closed.swap_remove(name) {
    @add("reopen {name}")
  } else {
    @closed.add(name)
    @close_times.get_or_insert(name, []).push(@now)
    @add("close {name}")
  }
}
