// Splits a line of a scenario into words.
//
// A party that's misread goes unchecked, so whatever could be read in two ways is refused.
import scan { Scanner }
import unicode

pub data Word { text: Text, is_quoted: Bool = false }
pub data Line { words: List<Word>, comment: Text = "" }  // The comment is what follows its #.

// What's wrong with a line.
pub data Problem { message: Text }

// A word in quotes is always part of a name.
pub fn Word.is_keyword(self, keyword: Str) -> Bool { not @is_quoted and @text == keyword }

pub fn split(line: Str) -> Line {
  var scanner = scan.new(line), words = List<Word>()
  loop {
    _ = scanner.eat_chars_while(is_gap)
    if scanner.is_at_end() or scanner.eat("#") { return Line { words, comment: scanner.rest } }

    word = if scanner.eat("\"") { read_quoted(edit scanner) } else { read_bare(edit scanner) }
    if unicode.trim(word.text).is_empty() or word.text.chars.any(c => c.is_unsafe_to_print()) {
      fail Problem { message: "a name is blank, or has a control character" }
    }

    words.push(word)
  }
}

// A stray carriage return isn't a gap, or the line after it would become part of a name.
fn is_gap(c: Char) -> Bool { c == '\t' or (c.is_space() and not c.is_unsafe_to_print()) }

fn read_bare(edit scanner: Scanner) -> Word {
  text = scanner.eat_chars_while(c => not is_gap(c))
  if text.chars.any(c => c is '\'' | '"' | '“' | '”' | '\\') {
    fail Problem {
      message: "put a name with an apostrophe, a quote or a backslash in plain double quotes",
    }
  }

  Word { text }
}

// Reads on from an opening quote. Inside, \" stands for a quote, and \\ for a backslash.
fn read_quoted(edit scanner: Scanner) -> Word {
  var text = ""
  loop {
    text.add(scanner.eat_chars_while(c => c is not '"' | '\\'))
    if scanner.eat(`\"`) {
      text.push('"')
    } else if scanner.eat(`\\`) or scanner.eat(`\`) {
      text.push('\\')
    } else {
      break
    }
  }

  if not scanner.eat("\"") { fail Problem { message: "a quote is left open" } }
  if scanner.peek() is some(next) and not is_gap(next) {
    fail Problem { message: "a closing quote needs a space after it" }
  }

  Word { text, is_quoted: true }
}

// Whether the comment may be meant as more of a name, as in "Fund #2" or "Fund # 2".
pub fn Line.has_doubtful_comment(self) -> Bool {
  (_, after_marks) = unicode.split_prefix_where(@comment, c => c == '#')
  (gap, text) = unicode.split_prefix_where(after_marks, is_gap)
  text.get(0) is some(first) and (gap.is_empty() or first.is_digit())
}
