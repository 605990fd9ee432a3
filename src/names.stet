// Reads a list of parties' names, and tells which spellings are the same party.
import unicode
import ./lexer { Problem, Word }
import ./parties { Party }

// The name that some words spell, with single spaces.
fn spell(words: [Word]) -> Text {
  unicode.words(words.map(word => word.text[..]).join(" ")).join(" ")
}

fn visible(text: Str) -> Text {
  unicode.split_where(text, unicode.is_default_ignorable).join("")
}

// Two names are the same party if they have the same key.
pub fn key(name: [Word]) -> Text { without_separators(fold(name)) }

// Words fold to the same text if they differ only in case, spacing, typesetting or what doesn't
// show.
pub fn fold(name: [Word]) -> Text {
  // An accent that's typed for an apostrophe goes first, since NFKC would put a space before it.
  spelling = visible(spell(name)).replace("´", "'")
  plain = unicode.nfkc(spelling).char_list().map(c => "{plain_form(c)}").join("")

  // The lower case of the Turkish İ is an i with a second dot.
  unicode.name_key(unicode.words(plain).join(" ")).replace("i\u{307}", "i")
}

// The one character that stands for all those that people and word processors type in its place.
fn plain_form(c: Char) -> Char {
  match c {
    '"' | '`' | 'ʻ' | 'ʼ' | '′' | '\u{2018}'..='\u{201f}' | '«' | '»' | '‹' | '›' | '⹂' => '\''
    '「'..='』' | '\u{301d}'..='\u{301f}' => '\''
    '\u{5f3}' | '\u{5f4}' | '\u{55a}' => '\''  // Hebrew and Armenian
    '−' | '⁓' => '-'
    '\u{640}' => '-'  // It stretches an Arabic word.
    'ı' => 'i'
    else => if unicode.category(c) is :dash_punctuation { '-' } else { c }
  }
}

// Whether a character of a folded name is a space, a dash, a quote, a full stop or a comma.
fn is_separator(c: Char) -> Bool { c is ' ' | '-' | '\'' or is_full_stop(c) or is_comma(c) }

// Latin, Chinese and Japanese, Arabic, Armenian, Ethiopic and Indic.
fn is_full_stop(c: Char) -> Bool { c is '.' | '。' | '\u{6d4}' | '։' | '።' | '।' }

// The same scripts' commas, once a name is folded.
pub fn is_comma(c: Char) -> Bool { c is ',' | '、' | '\u{60c}' | '՝' | '፣' }

// Those between two digits are kept, so that Fund 1.5 isn't Fund 15.
fn without_separators(folded: Str) -> Text {
  var kept = "", gap = "", is_after_digit = false
  for c in folded.chars {
    if is_separator(c) {
      gap.push_char(c)
      continue
    }

    is_digit = unicode.is_digit(c)
    if is_after_digit and is_digit { kept.add(gap) }
    kept.push_char(c)
    gap.clear()
    is_after_digit = is_digit
  }

  // Characters that were apart may now make up one letter.
  unicode.nfc(kept)
}

pub type Spellings {
  by_key: Map<Text, Party> = Map(),      // the first spelling of each party
  keys_with_and: Set<Text> = Set(),      // of those that any spelling gives the word "and"
  pub readonly is_closed: Bool = false,  // whether a new party is a mistake
}

pub fn Spellings.new() -> Spellings { Spellings {} }

// Takes the parties that have been read as the firm's whole list.
pub fn Spellings.close(edit self) { @is_closed = true }

pub spec fn Spellings.party_with_key(self, name_key: Text) -> Party? { @by_key.get(name_key) }

// The party that a name stands for, once it has been read in any spelling.
pub spec fn Spellings.party(self, name: [Word]) -> Party? {
  opaque
  @party_with_key(key(name))
}

// Whether each name that had been read still stands for the same party in `later`, and no
// party has been added to a list that's closed.
pub spec fn Spellings.grows_into(self, later: Spellings) -> Bool {
  (every name_key, party in @by_key { later.by_key.get(name_key) == party })
    and if @is_closed { later.is_closed and identical(later.by_key, @by_key) }
}

// The names in a list such as: Acme Rail and "Marks and Sparks".
pub spec fn names_in(list: [Word]) -> List<List<Word>> {
  list.split_where(word => not word.is_quoted and word.text == "and")
}

// Whether the list has a name with this key.
pub spec fn mentions(list: [Word], name_key: Text) -> Bool {
  any name in names_in(list) { key(name) == name_key }
}

// Whether `named` has the party for each name in the list, and no others.
pub spec fn Spellings.resolves(self, list: [Word], named: [Party]) -> Bool {
  (every name in names_in(list) { @party(name) is some(party) and named.has(party) })
    and (every party in named {
      any name in names_in(list) { @party(name) == party }
    })
}

// Reads names that are joined by "and".
pub fn Spellings.read_parties(edit self, list: [Word]) -> List<Party> {
  claim (old self).grows_into(self)
  claim if succeeds { @resolves(list, result) }
  claim every name_key: Text {
    if @party_with_key(name_key) is not none {
      (old self).party_with_key(name_key) is not none or mentions(list, name_key)
    }
  }

  var named = Set<Party>()
  names = list.split_where(word => word.is_keyword("and"))
  for done, name in names {
    invariant every at in 0..done { @party(names[at]) is some(party) and named.has(party) }
    invariant every party in named {
      any at in 0..done { @party(names[at]) == party }
    }

    named.add(@read_party(name))
  }

  named.keys()
}

fn Spellings.read_party(edit self, name: [Word]) -> Party {
  claim (old self).grows_into(self)
  claim if succeeds { @party(name) == result }
  claim every name_key: Text {
    if @party_with_key(name_key) != (old self).party_with_key(name_key) { name_key == key(name) }
  }

  folded = fold(name)
  if folded.is_empty() { fail Problem { message: "a party's name is missing" } }
  check_is_one_name(name)
  check_has_no_stray_words(name)

  name_key = without_separators(folded)
  if name_key.is_empty() {
    fail Problem { message: "\"{spell(name)}\" isn't a name, as it's only punctuation" }
  }

  if @is_closed and not @by_key.has(name_key) {
    fail Problem { message: "{spell(name)} isn't on the list of parties" }
  }

  if unicode.split_where(folded, is_separator).has("and") { @keys_with_and.add(name_key) }
  @by_key.get_or_insert_by(name_key, () => spell(name))
}

// The most pieces that a party's name would fall into without its quotes.
pub fn Spellings.most_pieces(self) -> Int {
  @keys_with_and.map(name_key => name_key.count("and") + 1).max() else 1
}

// Without its quotes, "Marks and Sparks" would be two parties that have nothing to do with it.
pub fn Spellings.check_splits_no_name(self, list: [Word], most_pieces: Int) {
  pieces = list.split_where(word => word.is_keyword("and"))
  for start in 0..pieces.size {
    for end in start + 2..=min(start + most_pieces, pieces.size) {
      run = pieces[start..end]
      if run.all(piece => piece.all(word => word.is_quoted)) { continue }
      joined = without_separators(run.map(piece => fold(piece)).join(" and "))
      if not @keys_with_and.has(joined) { continue }
      party = @by_key[joined]
      fail Problem { message: "put {party} in quotes here too, or each of its parts in its own" }
    }
  }
}

// "for Y" and "Y at 5s" would each be a party that has nothing to do with Y.
fn check_has_no_stray_words(name: [Word]) {
  words = name.map(word => Word { ..word, text: fold([word]) }).filter(word => word.text != "")
  if words is [first, _, ..] and first.is_keyword("for") {
    fail Problem { message: "write \"for\" once, and put a name that begins with it in quotes" }
  }

  for at in 1..words.size {
    if words[at - 1].is_keyword("at") and words[at].text.chars.any(c => c.is_digit()) {
      fail Problem { message: "put the time at the start of the line, or the name in quotes" }
    }
  }
}

// Two parties that were read as one name would both go unchecked.
fn check_is_one_name(name: [Word]) {
  if name.count(word => word.is_quoted) > 1 {
    fail Problem { message: "join parties with \"and\", and put each in one pair of quotes" }
  }

  for word in name {
    if word.is_quoted { continue }
    if not is_plain(word.text) or fold([word]) is "and" | "against" | "owns" {
      fail Problem {
        message: "join parties with \"and\", and put a name with \"{word.text}\" in quotes",
      }
    }
  }
}

// Whether a word is like Acme, Inc., Coca-Cola or AT&T. Any other mark may be meant to quote a
// name, to join two, or to begin a note.
fn is_plain(word: Str) -> Bool {
  text = visible(word)
  text.is_empty() or unicode.split_where(text, c => c is '-' | '&').all(part => {
    not part.is_empty()
      and not part.starts_with(".")
      and part.chars.all(c => c == '.' or is_letter_or_number(c))
  })
}

// Category M has the accents and vowel signs that are written on a letter.
fn is_letter_or_number(c: Char) -> Bool { unicode.category(c).label[0] is 'L' | 'M' | 'N' }
