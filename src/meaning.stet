// What a scenario's words say about its parties. The reader is proved to agree with this, so it
// mustn't call the reader's helpers.
import ./lexer { Word }
import ./names { Spellings, mentions, names_in }
import ./parties { Engagement, Parents, Side }

pub spec fn begins_with(words: [Word], first: Str) -> Bool {
  words.size > 0 and words[0].text == first
}

// The line without any "at TIME".
pub spec fn action_in(line: [Word]) -> [Word] {
  if line.size > 2 and begins_with(line, "at") { line[2..] } else { line }
}

// The lists in: parent OWNERS owns OWNED
pub spec fn ownership_lists(line: [Word]) -> List<List<Word>> {
  if not begins_with(line, "parent") { return [] }
  line[1..].split_where(word => not word.is_quoted and word.text == "owns")
}

// The lists in: request NAME in OFFICE for CLIENTS against OPPONENTS
pub spec fn request_lists(action: [Word]) -> List<List<Word>> {
  if action.size < 5 or not begins_with(action, "request") { return [] }
  action[5..].split_where(word => not word.is_quoted and word.text == "against")
}

// The name of the request that the line makes, if it makes one.
pub spec fn request_name(line: [Word]) -> Text? {
  action = action_in(line)
  if action.size > 1 and begins_with(action, "request") { action[1].text } else { none }
}

// Whether the words are: close NAME
pub spec fn asks_to_close(action: [Word], name: Text) -> Bool {
  action.size == 2 and begins_with(action, "close") and action[1].text == name
}

pub spec fn has_distinct_names(lines: [List<Word>]) -> Bool {
  every later in 0..lines.size {
    every earlier in 0..later {
      request_name(lines[later]) is none
        or request_name(lines[earlier]) != request_name(lines[later])
    }
  }
}

pub spec fn has_party_list(lines: [List<Word>]) -> Bool {
  any line in lines { begins_with(line, "parties") }
}

pub spec fn is_on_party_list(lines: [List<Word>], key: Text) -> Bool {
  any line in lines { begins_with(line, "parties") and mentions(line[1..], key) }
}

pub spec fn knows_only_listed_parties(spellings: Spellings, lines: [List<Word>]) -> Bool {
  every key: Text {
    if spellings.party_with_key(key) is not none { is_on_party_list(lines, key) }
  }
}

// Whether every name in every parent line and request is also in some parties line.
pub spec fn keeps_to_party_list(lines: [List<Word>]) -> Bool {
  every line in lines {
    every list in ownership_lists(line) + request_lists(action_in(line)) {
      every name in names_in(list) { is_on_party_list(lines, names.key(name)) }
    }
  }
}

// Whether each of the line's owners is listed as a parent of each company that it owns.
pub spec fn is_listed(line: [Word], spellings: Spellings, parents: Parents) -> Bool {
  ownership_lists(line) is [owners, owned] and every above in names_in(owners) {
    every below in names_in(owned) {
      spellings.party(above) is some(parent)
        and spellings.party(below) is some(child)
        and parents.lists(child, parent)
    }
  }
}

// Whether the side names just the parties in the list, and counts every company above them.
pub spec fn is_side(list: [Word], side: Side, spellings: Spellings, parents: Parents) -> Bool {
  spellings.resolves(list, side.named) and parents.covers(side.named, side.family)
}

// Whether the words are a request for this engagement.
pub spec fn asks_for(
  action: [Word],
  engagement: Engagement,
  spellings: Spellings,
  parents: Parents,
) -> Bool {
  request_lists(action) is [clients, opponents]
    and engagement.name == action[1].text
    and is_side(clients, engagement.clients, spellings, parents)
    and is_side(opponents, engagement.opponents, spellings, parents)
}
