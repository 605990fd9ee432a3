fn parties_in(text: Str) -> List<Party> {
  var spellings = Spellings.new()
  spellings.read_parties(lexer.split(text).words)
}

test "names that differ only in case, spacing or what doesn't show are one party" {
  again = each(
    "CAFÉ  rail",
    "\" Café\u{a0}Rail \"",
    "Cafe\u{301} Rail",
    "Ca\u{ad}fé \u{200b} Rail\u{feff}",
  )
  expect parties_in("Café Rail and Bolt and {again}") == ["Café Rail", "Bolt"]
  expect parties_in("Bolt and BOLT and bolt\u{200b}") == ["Bolt"]
}

test "accents and other marks tell parties apart, but a full stop or a space doesn't" {
  expect parties_in(`Cafe and Café and Cafe. and Ca fe and "Cafe!"`) == ["Cafe", "Café", "Cafe!"]
}

test "what may be two parties is never read as one" {
  text = each("X AND Y", "X And Y", "X and\u{200b} Y", "X,Y", `"X" "Y"`, "X against Y", "X owns Y")
  expect parties_in(text) fails Problem { .. }
}

test "a misplaced time or a second 'for' doesn't become part of a name" {
  expect parties_in(each("Y at 5s", "Y at 5s and Z", "X and for Y")) fails Problem { .. }
  expect parties_in(`Inn at Bath and Food for All and "Tea at 5s"`)
    == ["Inn at Bath", "Food for All", "Tea at 5s"]
}

test "a name has to have something that shows" {
  expect parties_in(each("", "X and", "and X", "X and \u{200b}")) fails Problem {
    message: "a party's name is missing",
  }
}

test "a name is the same party however its apostrophe, hyphen or letters were typed" {
  (first, again) = each(
    ("Macy's", "Macy’s"),
    ("Coca-Cola", "Coca\u{2011}Cola"),
    ("Coca-Cola", "Coca–Cola"),
    (`Toys \"R\" Us`, "Toys “R” Us"),
    ("NTT", "ＮＴＴ"),
    ("Işık", "IŞIK"),
    ("İpek", "ipek"),
  )
  expect parties_in("\"{first}\" and \"{again}\"").size == 1
}

fn key_around(middle: Str) -> Text { key([Word { text: "a{middle}z" }]) }

// Every character that has one of Unicode's properties.
fn chars_with(property: Str) -> List<Char> {
  ranges = unicode.property_ranges(property) else panic("it's a property")
  var chars = List<Char>()
  for range in ranges.chunks(2) {
    for code in range[0]..=range[1] { chars.push(Char.of(u32(code)) else continue) }
  }

  chars
}

test "no letter's case or typeset form makes another party" {
  for c in chars_with("Cased_Letter") {
    letter = "{c}"
    for form in [unicode.upper(letter), unicode.lower(letter), unicode.nfkd(letter)] {
      expect key_around(form) == key_around(letter)
    }
  }
}

test "every dash matches a hyphen, and every quotation mark an apostrophe" {
  (property, plain) = each(("Dash", "-"), ("Quotation_Mark", "'"))
  for c in chars_with(property) {
    expect key_around("{c}") == key_around(plain)
    expect key_around("1{c}5") == key_around("1{plain}5")
  }
}

test "other ways to quote, join or annotate names are refused" {
  text = each(
    "‘Marks and Sparks’",
    "«Y»",
    "`Y`",
    "X & Y",
    `"X" & "Y"`,
    "X; Y",
    "X / Y",
    "X and/or Y",
    "X、Y",
    "Y# note",
    "Y // note",
    "Y -- note",
    "Y (the defendant)",
  )
  expect parties_in(text) fails Problem { .. }
}

test "outside quotes, no punctuation or symbol beside a party can hide it" {
  (before, after) = each(("X ", " Y"), ("X ", "Y"), ("X", " Y"), ("X", "Y"))
  for c in chars_with("Punctuation") + chars_with("Symbol") {
    // These are the marks of St. Ives, Booking.com, Coca-Cola and AT&T.
    if before == "X" and (c == '.' or (after == "Y" and c is '-' | '&')) { continue }
    if before == "X " and c == '#' { continue }  // It begins a comment.
    expect parties_in("{before}{c}{after}") fails Problem { .. }
  }
}

test "a plain name needs no quotes, in any script" {
  name = each("3M Co.", "S.A. Booking.com", "Coca-Cola", "AT&T", "ソニー", "टाटा", "أرامكو", "ปตท.")
  expect parties_in(name) == [name]
}

test "a misplaced keyword or time is refused in capitals too, or with its unit apart" {
  text = each("X and For Y", "Y AT 5s", "Y at 5 s", "X AGAINST Y", "X Owns Y", `"X" or "Y"`)
  expect parties_in(text) fails Problem { .. }
}

type Respelling = same | capitals | invisible_inside | invisible_before

test "a list that's refused is refused in every spelling" (respellings: [Respelling; 4]) {
  list =
    each("X and for Y", "Y at 5s", "Y at 5 s", "X against Y", "X owns Y", `"X" "Y"`, `"X" or "Y"`)
  var text = ""
  for at, word in list.words().list() {
    text.add(match respellings[at] {
      :same => "{word} "
      :capitals => "{word.upper_ascii()} "
      :invisible_inside => "{word[..1]}\u{ad}{word[1..]} "
      :invisible_before => "\u{200b} {word} "
    })
  }

  expect parties_in(text) fails Problem { .. }
}

// A character of a name, as one office types it and as another does.
table Sign     | typed: Str | retyped: Str | is_left_out: Bool {
  letter       | "e"        | "Ｅ"         | false
  accented     | "é"        | "E\u{301}"   | false
  digit        | "1"        | "１"         | false
  arabic_digit | "٥"        | "٥"          | false
  ampersand    | "&"        | "＆"         | false
  full_stop    | "."        | "．"         | true
  comma        | ","        | "，"         | true
  apostrophe   | "'"        | "”"          | true
  dash         | "-"        | "—"          | true
  space        | " "        | "\u{a0}"     | true
}

// The signs that count: a run of spaces is one, and what's left out counts between two digits.
fn counted(name: [Sign]) -> List<Sign> {
  var signs = List<Sign>()
  for at, sign in name {
    if sign is :space and name.get(at - 1) is some(:space) { continue }
    neighbors = [
      name[..at].last_where(other => not other.is_left_out),
      name[at..].first_where(other => not other.is_left_out),
    ]
    if not sign.is_left_out or neighbors.all(other => other is some(:digit | :arabic_digit)) {
      signs.push(sign)
    }
  }

  signs
}

test "two names match just if the same signs count in both" (name: List<Sign>) {
  typed = key([Word { text: name.map(sign => sign.typed).join("") }])
  var others = [copy name, counted(name)].map(other => copy other)
  for at in 0..=name.size {
    for sign in Sign.all { others.push(name[..at] + [sign] + name[at..]) }
  }

  for other in others {
    retyped = key([Word { text: other.map(sign => sign.retyped).join("") }])
    expect (retyped == typed) == (counted(other) == counted(name))
  }
}

test "every dash, quotation mark and space is left out, as are other scripts' stops and commas" {
  marks = chars_with("Dash") + chars_with("Quotation_Mark") + chars_with("White_Space")
  for c in marks + ".,…´。、｡､۔،։՝።፣।".char_list() {
    expect key_around("{c}") == key_around("")
    expect key_around("1{c}5") != key_around("15")
  }

  // What stood on the two sides of the mark is then read together.
  expect key_around("ㄱ ㅏ") == key_around("ㄱㅏ")
}

// The punctuation and the modifiers of these scripts that aren't quotes, dashes, stops or commas.
table Script | marks_that_count: Str {
  hebrew     | "\u{5c0}\u{5c3}\u{5c6}"
  armenian   | "\u{559}\u{55b}\u{55c}\u{55e}\u{55f}"
  arabic     | "\u{609}\u{60a}\u{60d}\u{61b}\u{61d}\u{61e}\u{61f}\u{66a}\u{66b}\u{66c}\u{66d}\u{6e5}\u{6e6}\u{8c9}\u{204f}\u{2e41}\u{fd3e}\u{fd3f}\u{10ec5}\u{10ed0}"
}

test "each mark of Hebrew, Armenian and Arabic writing is left out, unless it's known to count" {
  script = each(Script.all)
  counting = chars_with("scx={script.name}").filter(c => {
    category = unicode.category(c).label
    (category.starts_with("P") or category == "Lm") and key_around("{c}") != key_around("")
  })

  expect counting == script.marks_that_count.char_list()
}

test "anywhere in any name, another script's mark matches as the keyboard's does" (
  before: List<Sign>,
  after: List<Sign>,
) {
  (start, end) = (before.map(sign => sign.typed).join(""), after.map(sign => sign.typed).join(""))
  (mark, plain) = each(("\u{5f3}", "'"), ("\u{5f4}", `"`), ("\u{55a}", "'"), ("\u{640}", "-"))
  expect key([Word { text: "{start}{mark}{end}" }]) == key([Word { text: "{start}{plain}{end}" }])
}

test "a name that's all left out is a mistake" {
  name = each(`"..."`, `"-"`, `"', '"`, `"\"—\""`, "ʼ")
  expect parties_in(each(name, "X and {name}")) fails Problem { .. }
}

test "a word isn't taken for a keyword just because it matches one as a name" {
  name = each("A.N.D. Ltd", "X an-d Y", "X Against. Y", "Own-s", "F.O.R. Y", "Y A.T. 5")
  expect parties_in(name) == [name]
}
