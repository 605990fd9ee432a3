fn texts(line: Str) -> List<Text> { split(line).words.map(word => copy word.text) }

test "any kind of space separates words, and a # only begins a comment at the start of one" {
  expect texts(" a\tb\u{a0}c\u{3000} Fund#2 # it's \"skipped") == ["a", "b", "c", "Fund#2"]
  expect texts(each("", " ", "#note")).is_empty()
}

test "double quotes keep all that's between them" {
  expect texts(`"Macy's, #2 and Co" "Toys \"R\" Us" "a\b\\"`)
    == ["Macy's, #2 and Co", `Toys "R" Us`, `a\b\`]
}

test "marks that could pair up and swallow the words between them are refused" {
  line = each(
    "Macy's and Kohl's",
    "'t Hooft and Workers'",
    `12" Records and 7" Singles`,
    `"Acme and "Bolt"`,
    "“Marks and Sparks”",
    `Acme\ and Bolt`,
    `"Acme`,
    `"Acme\"`,
    "Acme\rcrash paris",
  )
  expect split(line) fails Problem { .. }
}

test "a comment is doubtful unless a space follows its #, and then something other than a number" {
  expect split("Fund{each(" ", "  ")}{each("#2", "#B", "# 2", "##2")}").has_doubtful_comment
  expect not split("Fund  {each("", "#", "# ", "# no 2", "## note")}").has_doubtful_comment
}

test "a comment is doubtful if only one space parts it from a word that isn't in quotes" {
  expect split("Fund{each(" ", "\u{a0}")}{each("#", "# B", "## note")}").has_doubtful_comment
  expect not split(each("Fund ", "Fund\t# B", `"Fund" # B`, " # B")).has_doubtful_comment
}

const pieces: List<Text> = ["a", " ", "and", "#", "'", "\"", "\\", ",", "é", "“"]

test "any names read back the same from between quotes" (choices: List<List<u8>>) {
  names = choices.map(name => "x" + name.map(n => copy pieces[Int(n) % pieces.size]).join(""))
  line = names.map(name => `"` + name.replace(`\`, `\\`).replace(`"`, `\"`) + `"`).join(" ")
  expect split(line) == Line { words: names.map(text => Word { text, is_quoted: true }) }
}

test "whatever Unicode counts as a line break is refused, wherever in a line it is" {
  line_break = each("\n", "\u{b}", "\u{c}", "\r", "\u{85}", "\u{2028}", "\u{2029}")
  line = `ab "c d"  # e f`
  at = each(0..line.size)
  expect split("{line[..at]}{line_break}{line[at..]}") fails Problem { .. }
}
