// Splits a line of a scenario into words.
//
// A party that's misread goes unchecked, so whatever could be read in two ways is refused.
import scan { Scanner }
import unicode

pub data Word { text: Text, is_quoted: Bool = false }

pub data Line {
  words: List<Word>,
  has_doubtful_comment: Bool = false,  // It may be meant as more of the last word's name.
}

// What's wrong with a line.
pub data Problem { message: Text }

// A word in quotes is always part of a name.
pub fn Word.is_keyword(self, keyword: Str) -> Bool { not @is_quoted and @text == keyword }

pub fn split(line: Str) -> Line {
  // What looks like the next line would become part of a name, or of a comment.
  if line.chars.any(c => c.is_space() and not is_gap(c)) {
    fail Problem { message: "it has a line break other than LF or CR LF" }
  }

  var scanner = scan.new(line), words = List<Word>()
  loop {
    gap = scanner.eat_chars_while(is_gap)
    if scanner.is_at_end() { return Line { words } }
    if scanner.eat("#") {
      // As in "Fund # B", it's spaced just as the name's next word would be.
      is_close = gap.char_count() == 1 and gap != "\t" and words.last()?.is_quoted == false
      return Line { words, has_doubtful_comment: is_close or is_like_a_label(scanner.rest) }
    }

    word = if scanner.eat("\"") { read_quoted(edit scanner) } else { read_bare(edit scanner) }
    if unicode.trim(word.text).is_empty() or word.text.chars.any(c => c.is_unsafe_to_print()) {
      fail Problem { message: "a name is blank, or has a control character" }
    }

    words.push(word)
  }
}

// Any space but a line break.
fn is_gap(c: Char) -> Bool { c == '\t' or (c.is_space() and not c.is_unsafe_to_print()) }

fn read_bare(edit scanner: Scanner) -> Word {
  text = scanner.eat_chars_while(c => not is_gap(c))
  if text.chars.any(c => c is '\'' | '"' | '“' | '”' | '\\') {
    fail Problem {
      message: "put a name with an apostrophe, a quote or a backslash in plain double quotes",
    }
  }

  Word { text }
}

// Reads on from an opening quote. Inside, \" stands for a quote, and \\ for a backslash.
fn read_quoted(edit scanner: Scanner) -> Word {
  var text = ""
  loop {
    text.add(scanner.eat_chars_while(c => c is not '"' | '\\'))
    if scanner.eat(`\"`) {
      text.push('"')
    } else if scanner.eat(`\\`) or scanner.eat(`\`) {
      text.push('\\')
    } else {
      break
    }
  }

  if not scanner.eat("\"") { fail Problem { message: "a quote is left open" } }
  if scanner.peek() is some(next) and not is_gap(next) {
    fail Problem { message: "a closing quote needs a space after it" }
  }

  Word { text, is_quoted: true }
}

// Whether what follows a # is like that of "Fund #B" or "Fund # 2".
fn is_like_a_label(comment: Str) -> Bool {
  (_, after_marks) = unicode.split_prefix_where(comment, c => c == '#')
  (gap, text) = unicode.split_prefix_where(after_marks, is_gap)
  text.get(0) is some(first) and (gap.is_empty() or first.is_digit())
}
