// Reads a scenario: the firm's offices, its lists of parties and parent companies, and what happens
// when.
import time
import ./lexer { Problem, Word }
import ./log { OfficeId }
import ./meaning {
  action_in, asks_for, asks_to_close, begins_with, has_distinct_names, has_party_list, is_listed,
  keeps_to_party_list, knows_only_listed_parties, request_name,
}
import ./names { Spellings }
import ./parties { Engagement, Parents }
import ./sequence

// The limit keeps the simulator's sums of times far from overflowing.
pub type Millis = Int where 0 <= it <= 365 * 24 * 60 * 60 * 1000

// A link that loses everything is written as a cut.
pub type Loss = Int where 0 <= it <= 99

pub data Delay { shortest: Millis, longest: Millis } where shortest <= longest
pub data Pair { a: OfficeId, b: OfficeId } where a != b

// What an office is asked to do. It has to be up to do it.
pub type Errand =
  | request(OfficeId, Frozen<Engagement>)
  | close(Text)  // the request with this name
  | reopen(Text)

pub fn Errand.request_name(self) -> Str {
  match self {
    :request(_, engagement) => engagement.name
    :close(name) | :reopen(name) => name
  }
}

// Something that goes wrong with an office or the network, or is put right.
pub type Fault =
  | crash(OfficeId)
  | restart(OfficeId)
  | cut(Pair)
  | heal(Pair)
  | delay(Delay, Pair?)  // on every link, if there's no pair
  | loss(Loss, Pair?)

pub type Action = errand(Errand) | fault(Fault)

pub data Cue { time: Millis, line: Int, action: Action }  // Lines are numbered from 1.

pub data Scenario {
  offices: List<Text>,
  spellings: Spellings,
  parents: Parents,
  cooling: Millis,
  cues: List<Cue>,  // in order of time, and then of line
}

// Whether the cue is the request that the line makes.
pub spec fn Cue.is_from(self, line: [Word], spellings: Spellings, parents: Parents) -> Bool {
  @action is :errand(:request(_, engagement))
    and asks_for(action_in(line), engagement.value, spellings, parents)
}

// Whether some line asks for each of the closes.
pub spec fn has_only_written_closes(cues: [Cue], lines: [List<Word>]) -> Bool {
  every cue in cues {
    if cue.action is :errand(:close(name)) {
      any line in lines { asks_to_close(action_in(line), name) }
    }
  }
}

// Whether the scenario has every parent and request in the lines, and no request or close that
// isn't in them, and each request has a name of its own.
pub spec fn Scenario.agrees_with(self, lines: [List<Word>]) -> Bool {
  has_distinct_names(lines)
    and has_only_written_closes(@cues, lines)
    and (every line in lines {
      if begins_with(line, "parent") { is_listed(line, @spellings, @parents) }
    })
    and (every line in lines {
      if begins_with(action_in(line), "request") {
        any cue in @cues { cue.is_from(line, @spellings, @parents) }
      }
    })
    and (every cue in @cues {
      if cue.action is :errand(:request(_, _)) {
        any line in lines { cue.is_from(line, @spellings, @parents) }
      }
    })
}

pub data Mistake { line: Int?, message: Text }

type Reader {
  offices: List<Text> = [],
  parents: Parents = Parents.new(),
  spellings: Spellings,
  cooling: Millis? = none,
}

pub fn parse(text: [Text]) -> Scenario {
  claim if succeeds and split_lines(text) returns lines { result.agrees_with(lines) }
  claim if succeeds and split_lines(text) returns lines and has_party_list(lines) {
    keeps_to_party_list(lines)
  }

  lines = split_lines(text)
  scenario = read_lines(lines, read_party_list(lines))
  prove if has_party_list(lines) { keeps_to_party_list(lines) } by {
    every_name_is_on_the_list(scenario, lines)
  }

  scenario
}

proof fn every_name_is_on_the_list(scenario: Scenario, lines: [List<Word>]) {
  require scenario.agrees_with(lines), knows_only_listed_parties(scenario.spellings, lines)

  claim keeps_to_party_list(lines)

  // Each name stands for one of the scenario's parties, and those all came from the list.
  prove every line in lines {
    every list in meaning.ownership_lists(line) + meaning.request_lists(action_in(line)) {
      every name in names.names_in(list) { scenario.spellings.party(name) is not none }
    }
  }
}

pub fn split_lines(text: [Text]) -> List<List<Word>> {
  claim if succeeds {
    result.size == text.size and every at, words in result { words == lexer.split(text[at]).words }
  }

  var lines = List<List<Word>>()
  for index, line in text {
    lines.push(words_of_line(line) catch problem { fail mistake_at(index, problem) })
  }

  lines
}

fn read_lines(lines: [List<Word>], take spellings: Spellings) -> Scenario {
  claim if succeeds { result.agrees_with(lines) }
  claim if succeeds { (old spellings).grows_into(result.spellings) }

  // The declarations are read first, since they hold from the start wherever they're listed.
  var reader = Reader { spellings }
  reader.read_declarations(lines)
  if reader.offices.is_empty() {
    fail Mistake { line: none, message: "there's no line such as: offices london paris" }
  }

  var cues = reader.read_cues(lines)
  check_splits_no_name(lines, reader.spellings)
  cues.sort_by(cue => cue.time)
  sequence.check(cues)
  Scenario {
    offices: reader.offices,
    spellings: reader.spellings,
    parents: reader.parents,
    cooling: reader.cooling else 0,
    cues,
  }
}

// If there's no parties line, the spellings are left open to any party.
fn read_party_list(lines: [List<Word>]) -> Spellings {
  claim if succeeds {
    knows_only_listed_parties(result, lines) and if has_party_list(lines) { result.is_closed }
  }

  var spellings = Spellings.new(), has_list = false
  for index, line in lines {
    invariant has_list == has_party_list(lines[..index])
    invariant knows_only_listed_parties(spellings, lines)

    if texts(line) is not ["parties", ..] { continue }
    if line.size == 1 {
      fail mistake_at(index, expected("parties PARTY [and PARTY]..."))
    }

    _ = spellings.read_parties(line[1..]) catch problem { fail mistake_at(index, problem) }
    has_list = true
  }

  if has_list { spellings.close() }
  spellings
}

fn Reader.read_declarations(edit self, lines: [List<Word>]) {
  claim (old @spellings).grows_into(@spellings)
  claim if succeeds {
    every line in lines {
      if begins_with(line, "parent") { is_listed(line, @spellings, @parents) }
    }
  }

  for index, line in lines {
    invariant (old @spellings).grows_into(@spellings)
    invariant every at in 0..index {
      if begins_with(lines[at], "parent") { is_listed(lines[at], @spellings, @parents) }
    }

    @read_declaration(line) catch problem { fail mistake_at(index, problem) }
  }
}

fn Reader.read_cues(edit self, lines: [List<Word>]) -> List<Cue> {
  claim (old @spellings).grows_into(@spellings) and identical(@parents, old @parents)
  claim if succeeds {
    every line in lines {
      if begins_with(action_in(line), "request") {
        any cue in result { cue.is_from(line, @spellings, @parents) }
      }
    }
  }

  claim if succeeds {
    every cue in result {
      if cue.action is :errand(:request(_, _)) {
        any line in lines { cue.is_from(line, @spellings, @parents) }
      }
    }
  }

  claim if succeeds {
    has_distinct_names(lines) and has_only_written_closes(result, lines)
  }

  var cues = List<Cue>(), request_names = Set<Text>()
  for index, line in lines {
    invariant has_distinct_names(lines[..index])
    invariant has_only_written_closes(cues, lines)
    invariant every at in 0..index {
      if request_name(lines[at]) is some(name) { request_names.has(name) }
    }

    invariant (old @spellings).grows_into(@spellings) and identical(@parents, old @parents)
    invariant every at in 0..index {
      if begins_with(action_in(lines[at]), "request") {
        any cue in cues { cue.is_from(lines[at], @spellings, @parents) }
      }
    }

    invariant every cue in cues {
      if cue.action is :errand(:request(_, _)) {
        any at in 0..index { cue.is_from(lines[at], @spellings, @parents) }
      }
    }

    if not is_cue(line) { continue }
    cue = @read_cue(line, index + 1) catch problem { fail mistake_at(index, problem) }
    if cue.action is :errand(:request(_, engagement)) and not request_names.add(engagement.name) {
      fail mistake_at(index, Problem { message: "{engagement.name} is requested twice" })
    }

    cues.push(cue)
  }

  cues
}

// This comes last, since the line that has a name in quotes may follow the one that splits it.
fn check_splits_no_name(lines: [List<Word>], spellings: Spellings) {
  most_pieces = spellings.most_pieces()
  for index, line in lines {
    for list in party_lists(line) {
      spellings.check_splits_no_name(list, most_pieces) catch problem {
        fail mistake_at(index, problem)
      }
    }
  }
}

fn party_lists(line: [Word]) -> List<[Word]> {
  match texts(line) {
    ["at", _, ..] => party_lists(line[2..])
    ["parties", ..] => [line[1..]]
    ["parent", ..] => line[1..].split_where(word => word.is_keyword("owns"))
    ["request", _, _, _, _, ..] => line[5..].split_where(word => word.is_keyword("against"))
    else => []
  }
}

fn mistake_at(index: Int, problem: Problem) -> Mistake {
  Mistake { line: index + 1, message: problem.message }
}

fn words_of_line(text: Str) -> List<Word> {
  line = lexer.split(text)
  if line.has_doubtful_comment and ends_with_party(line.words) {
    fail Problem {
      message: "put a name with a # in quotes, or begin a comment with two spaces, \"# \" and a word",
    }
  }

  line.words
}

fn texts(words: [Word]) -> List<Str> { words.map(word => word.text[..]) }

fn ends_with_party(words: [Word]) -> Bool {
  texts(words) is ["parties" | "parent" | "request", ..] | ["at", _, "request", ..]
}

fn expected(form: Str) -> Problem { Problem { message: "expected: {form}" } }

// A declaration holds for the whole run, so it has no time.
fn is_declaration(words: [Word]) -> Bool {
  texts(words) is ["offices" | "parent" | "parties" | "cooling", ..]
}

fn is_cue(words: [Word]) -> Bool { not words.is_empty() and not is_declaration(words) }

fn Reader.read_declaration(edit self, words: [Word]) {
  claim if succeeds and begins_with(words, "parent") { is_listed(words, @spellings, @parents) }
  claim (old @spellings).grows_into(@spellings) and (old @parents).grows_into(@parents)

  match texts(words) {
    ["offices"] => fail expected("offices NAME...")
    ["offices", ..] => for word in words[1..] { @add_office(word) }
    ["parent", ..] => @read_ownership(words)
    ["cooling", length] => {
      if @cooling is not none { fail Problem { message: "cooling is given twice" } }
      @cooling = read_time(length)
    }
    ["cooling", ..] => fail expected("cooling TIME")
    else => {}
  }
}

fn Reader.add_office(edit self, name: Word) {
  check_office_name(name)
  if @offices.has(name.text) {
    fail Problem { message: "the office {name.text} is listed twice" }
  }

  @offices.push(name.text)
}

// "london and paris" would otherwise be three offices, and "london, paris" would have no london.
fn check_office_name(name: Word) {
  folded = names.fold([name])
  if folded == "and" {
    fail Problem { message: "offices are separated by spaces alone, without \"and\"" }
  }

  if folded.chars.any(names.is_comma) {
    fail Problem { message: "offices are separated by spaces alone, without commas" }
  }
}

fn Reader.read_ownership(edit self, words: [Word]) {
  proved require begins_with(words, "parent")

  claim if succeeds { is_listed(words, @spellings, @parents) }
  claim (old @spellings).grows_into(@spellings) and (old @parents).grows_into(@parents)

  form = "parent COMPANY owns COMPANY [and COMPANY]..."
  [owners, owned] = words[1..].split_where(word => word.is_keyword("owns")) else fail expected(form)
  children = @spellings.read_parties(owned)
  parents = @spellings.read_parties(owners)
  @parents.add_all(children, parents)
}

fn Reader.read_cue(edit self, words: [Word], line: Int) -> Cue {
  claim (old @spellings).grows_into(@spellings)
  claim if succeeds and result.action is :errand(:close(name)) {
    asks_to_close(action_in(words), name)
  }

  claim if succeeds
      and (begins_with(action_in(words), "request") or result.action is :errand(:request(_, _))) {
    result.is_from(words, @spellings, @parents)
  }

  match texts(words) {
    ["at", when, _, ..] => Cue { time: read_time(when), line, action: @read_action(words[2..]) }
    ["at", ..] => fail expected("at TIME ACTION")
    else => Cue { time: 0, line, action: @read_action(words) }
  }
}

fn Reader.read_action(edit self, words: [Word]) -> Action {
  claim (old @spellings).grows_into(@spellings)
  claim if succeeds and result is :errand(:close(name)) { asks_to_close(words, name) }
  claim if succeeds and (begins_with(words, "request") or result is :errand(:request(_, _))) {
    result is :errand(:request(_, engagement))
      and asks_for(words, engagement.value, @spellings, @parents)
  }

  match texts(words) {
    ["request", ..] => :errand(@read_request(words))
    ["close", name] => :errand(:close(name))
    ["reopen", name] => :errand(:reopen(name))
    ["close" | "reopen", ..] => fail expected("{words[0].text} REQUEST")
    _ if is_declaration(words) => fail Problem { message: "{words[0].text} can't be given a time" }
    else => :fault(@read_fault(words))
  }
}

fn Reader.read_fault(self, words: [Word]) -> Fault {
  match texts(words) {
    ["crash", office] => :crash(@office(office))
    ["restart", office] => :restart(@office(office))
    ["crash" | "restart", ..] => fail expected("{words[0].text} OFFICE")
    ["cut", a, b] => :cut(@pair(a, b))
    ["heal", a, b] => :heal(@pair(a, b))
    ["cut" | "heal", ..] => fail expected("{words[0].text} OFFICE OFFICE")
    ["delay", low, "to", high, ..] => :delay(read_delay(low, high), @scope(words[4..]))
    ["delay", fixed, ..] => :delay(read_delay(fixed, fixed), @scope(words[2..]))
    ["loss", share, ..] => :loss(read_loss(share), @scope(words[2..]))
    ["delay"] => fail expected("delay TIME [to TIME]")
    ["loss"] => fail expected("loss PERCENT")
    else => fail expected(
      "offices, parent, parties, cooling, request, close, reopen, crash, restart, cut, heal, "
        + "delay or loss"
    )
  }
}

fn Reader.read_request(edit self, words: [Word]) -> Errand {
  proved require begins_with(words, "request")

  claim if succeeds {
    result is :request(_, engagement) and asks_for(words, engagement.value, @spellings, @parents)
  }

  claim (old @spellings).grows_into(@spellings)

  form = "request NAME in OFFICE for PARTY against PARTY"
  [_, name, "in", office, "for", ..] = texts(words) else fail expected(form)
  [ours, theirs] =
    words[5..].split_where(word => word.is_keyword("against")) else fail expected(form)

  client_names = @spellings.read_parties(ours)
  opponent_names = @spellings.read_parties(theirs)
  clients = @parents.side(client_names)
  opponents = @parents.side(opponent_names)
  if clients.shared_party(opponents) is some(party) {
    fail Problem { message: "{name} conflicts with itself, as {party} is on both of its sides" }
  }

  :request(@office(office), Frozen.of(Engagement { name, clients, opponents }))
}

fn Reader.office(self, name: Text) -> OfficeId {
  @offices.find(name) else fail Problem { message: "{name} isn't one of the offices" }
}

fn Reader.pair(self, first: Text, second: Text) -> Pair {
  (a, b) = (@office(first), @office(second))
  if a == b {
    fail Problem { message: "a link needs two different offices" }
  }

  Pair { a, b }
}

fn Reader.scope(self, words: [Word]) -> Pair? {
  match texts(words) {
    [] => none
    ["between", a, b] => @pair(a, b)
    else => fail expected("the end of the line, or between OFFICE OFFICE")
  }
}

fn read_time(word: Str) -> Millis {
  if time.parse_duration(word) is some(length) and length.micros() % 1000 == 0 {
    if Millis.of(length.ms()) is some(millis) { return millis }
  }

  fail Problem { message: "{word} isn't a time in whole milliseconds from 0ms to 365d" }
}

fn read_delay(low: Str, high: Str) -> Delay {
  (shortest, longest) = (read_time(low), read_time(high))
  if shortest > longest { fail Problem { message: "{low} is longer than {high}" } }
  Delay { shortest, longest }
}

fn read_loss(word: Str) -> Loss {
  if word.strip_suffix("%") is some(digits) and digits.to_int() is some(percent) {
    if Loss.of(percent) is some(loss) { return loss }
  }

  fail Problem { message: "{word} isn't from 0% to 99% (to lose everything, cut the link)" }
}
