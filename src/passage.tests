pub fn tags_of(text: Str) -> List<List<Text>> { parse(text).lines.map(line => line.tags) }

test "reads a title, lines and tags, and skips comments and blank rows" {
  text = "\u{feff}# a note\r\nTitle: Genesis 9:6\r\n\r\n6a Whoever sheds\r\n  tags: shed, who\r\n6b\tblood"
  expect parse(text) == Passage {
    title: "Genesis 9:6",
    lines: [
      Line { number: "6a", wording: "Whoever sheds", tags: ["shed", "who"] },
      Line { number: "6b", wording: "blood" },
    ],
  }
}

test "lines keep the file's order, whatever their numbers" {
  expect parse("9 c\n1 a\n\u{200f}٥ b").lines.map(line => line.number) == ["9", "1", "٥"]
}

test "no character of the wording is special" {
  wording = each("a | b ||", "tags: x", "# y", "\{פ} [ka]  <i>&amp;\tz", "e\u{301}\u{200f}")
  expect parse("1 {wording}").lines == [Line { number: "1", wording }]
}

expect parse("") fails :no_lines
expect parse("title: Nothing\n# yet") fails :no_lines
expect parse(['1', ' ', 0xff]) fails :bad_row(1, :not_utf8)
expect parse("1 a\n2 b\u{1b}") fails :bad_row(2, :unprintable)
expect parse("1 a\r2 b") fails :bad_row(1, :unprintable)
expect parse(each("1 a\u{2028}tags: x", "# a\u{2029}1 b")) fails :bad_row(1, :soft_break)
expect parse("1 a\u{ffff}") fails :bad_row(1, :unprintable)
expect parse("1 a\nand more") fails :bad_row(2, :unknown_row)
expect parse("1 a\ntag: x") fails :bad_row(2, :unknown_row)
expect parse("\n12  ") fails :bad_row(2, :no_wording)
expect parse(each("1בְּרֵאשִׁית בָּרָא", "1Ἐν ἀρχῇ", "4aαβ a")) fails :bad_row(1, :joined_word)
expect parse("1O Lord\n4aα a").lines.map(line => line.number) == ["1O", "4aα"]
expect parse("1 a\n1 b") fails :bad_row(2, :repeated_number)
expect parse("1 a\n1\u{200f} b") fails :bad_row(2, :repeated_number)
expect parse("tags: x\n1 a") fails :bad_row(1, :early_tags)
expect parse("# 1 a\ntags: x") fails :bad_row(2, :early_tags)
expect parse("1 a\ntags: x\n# 2 Kings\ntags:") fails :bad_row(4, :stray_tags)
expect parse("title: a\ntitle: b") fails :bad_row(2, :second_title)

test "a line that follows a soft line break isn't taken for part of a tag" {
  expect parse("1 a\ntags: x\u{2028}2 b\n3 c") fails :bad_row(2, :soft_break)
}

test "any wording is read back exactly, or refused" (middle: Text) {
  wording = "<{middle.replace("\n", "")}>"
  read = parse("1 {wording}\n") catch :bad_row(1, mistake) {
    if wording.chars.any(c => Int(c) is 0..=8 | 10..=31 | 127..=159 | 0xfffe | 0xffff) {
      expect mistake == :unprintable
    } else {
      expect mistake == :soft_break and wording.chars.any(c => Int(c) is 0x2028 | 0x2029)
    }

    return
  }

  expect read.lines == [Line { number: "1", wording }]
}

// One tag, in several of the ways that it could be typed.
table Typed | text: Str             | tag: Str {
  plain     | "café au lait"        | "coffee"
  loud      | "CAFÉ AU LAIT"        | "coffee"
  combining | "cafe\u{301} au lait" | "coffee"
  marked    | "caf\u{ad}é au lait"  | "coffee"
  bare      | "cafe au lait"        | "no accent"
  pointed   | "דָּם"                  | "pointed"
  unpointed | "דם"                  | "unpointed"
  flagged   | "דם\u{200f}"          | "unpointed"
}

type Row = line | tags(List<Typed>) | comment | blank

table Padding | text: Str {
  bare        | ""
  spaces      | " \t"
  wide        | "\u{a0}\u{3000}"
}

test "a file of any rows is read back, with each tag on its own line" (
  rows: List<(Row, Padding)>,
  ends_in_cr: Bool,
) {
  var file = "0 first\n", expected = List<Line>(), spellings = Map<Text, Text>()
  expected.push(Line("0", "first"))
  for at, (row, padding) in rows {
    pad = padding.text
    file.add("{pad}\u{200e}")
    match row {
      :line => {
        file.add("{at % 3}:{at}a {pad}word{pad}{at}")
        expected.push(Line("{at % 3}:{at}a", "word{pad}{at}"))
      }
      :tags(tags) => {
        file.add("tags:")
        for typed in tags {
          file.add("{pad}{typed.text.replace(" ", " {pad}")}{pad},")
          spelling = spellings.get_or_insert(typed.tag, typed.text)
          edit above = expected[expected.size - 1].tags
          if not above.has(spelling) { above.push(spelling) }
        }
      }
      :comment => file.add("# v1 tags: x")
      :blank => {}
    }

    file.add(if ends_in_cr { "{pad}\r\n" } else { "{pad}\n" })
  }

  expect parse(file) == Passage { title: none, lines: expected }
}

// What may follow a number's first digit, and what a reader sees of it.
table Suffix | text: Str  | seen: Str {
  digit      | "2"        | "2"
  small      | "a"        | "a"
  capital    | "A"        | "A"
  composed   | "\u{e9}"   | "é"
  combining  | "e\u{301}" | "é"
  rtl_mark   | "\u{200f}" | ""
  joiner     | "\u{2060}" | ""
}

test "a number is refused just when it looks like an earlier one" (
  numbers: List<(Suffix, Suffix)>,
) {
  var file = "0 first\n", seen = Set<Text>()
  for at, (middle, last) in numbers {
    // A dot keeps two letters from being taken for a word.
    dot = if [middle, last].all(suffix => suffix.seen is "a" | "A" | "é") { "." } else { "" }
    number = "1{middle.text}{dot}{last.text}"
    file.add("{number} word\n")
    if not seen.add("1{middle.seen}{last.seen}") {
      expect parse(file) fails ReadError.bad_row(at + 2, :repeated_number)
      return
    }

    expect parse(file).lines[at + 1].number == number
  }
}

// What may be typed before a row to comment it out.
table Hiding | text: Str {
  hash       | "#"
  spaced     | "# "
  doubled    | "##\t"
  twice      | " # # "
  marked     | "\u{200f}#\u{200f}\u{3000}#\u{feff}"
}

table Digit | text: Str {
  latin     | "1"
  arabic    | "٥"
  wide      | "７"
}

// A row that doesn't part a line from its tags.
table Aside | text: Str {
  blank     | ""
  bare      | "##"
  note      | "# Compare 2 Kings."
  dashed    | "# - 2"
  untitled  | "title:"
}

// A line and its rows of tags, any of which may be commented out.
data Verse { hiding: Hiding?, digit: Digit, tag_rows: List<(Aside, Hiding?)> }

test "whichever rows are commented out, a line has just its own tags, or the file is refused" (
  verses: List<Verse>,
) {
  var rows: List<Text> = ["0 first"], expected: List<List<Text>> = [[]]
  for at, verse in verses {
    rows.push("{verse.hiding?.text else ""}{verse.digit.text}:{at} word")
    if verse.hiding is none { expected.push([]) }
    for (aside, hiding) in verse.tag_rows {
      rows.push(aside.text)
      tag = "tag {rows.size}"
      rows.push("{hiding?.text else ""} tags: {tag}")
      if hiding is not none { continue }
      if verse.hiding is none {
        expected[expected.size - 1].push(tag)
      } else {
        // These tags have lost their line. Following the message's advice mends the file.
        expect parse(rows.join("\n")) fails ReadError.bad_row(rows.size, :stray_tags)
        rows[rows.size - 1].insert(0, "#")
      }
    }
  }

  expect tags_of(rows.join("\n")) == expected
}

// What may follow a number's first digit. A reader sees a Latin letter (L), a Greek one (G), one of
// another script (O), something else (-), or nothing that parts two letters.
table Piece  | text: Str          | seen: Str {
  latin      | "a"                | "L"
  accented   | "É"                | "L"
  greek      | "α"                | "G"
  breathed   | "Ἐ"                | "G"
  hebrew     | "ב"                | "O"
  arabic     | "ف"                | "O"
  cyrillic   | "а"                | "O"
  devanagari | "क"                | "O"
  chinese    | "道"               | "O"
  hangul     | "\u{1110}\u{1162}" | "O"
  gothic     | "𐌰"                | "O"
  digit      | "2"                | "-"
  colon      | ":"                | "-"
  accent     | "\u{301}"          | ""
  subscript  | "\u{345}"          | ""
  point      | "\u{5b0}"          | ""
  vowel_sign | "\u{93f}"          | ""
  circle     | "\u{20dd}"         | ""
  rtl_mark   | "\u{200f}"         | ""
  filler     | "\u{3164}"         | ""
}

fn expect_read_as_seen(pieces: [Piece]) {
  number = "1" + pieces.map(piece => piece.text).join("")
  seen = pieces.map(piece => piece.seen).join("")
  if ["LL", "LO", "GL", "GG", "GO", "OL", "OG", "OO"].any(pair => seen.contains(pair)) {
    expect parse("{number} word") fails :bad_row(1, :joined_word)
  } else {
    expect parse("{number} word").lines == [Line(number, "word")]
  }
}

test "a number is refused just when it could hold a word, in any script" (pieces: List<Piece>) {
  expect_read_as_seen(pieces)
}

test "every short number is refused just when it could hold a word" {
  for first in Piece.all {
    for second in Piece.all {
      for third in Piece.all { expect_read_as_seen([first, second, third]) }
    }
  }
}
