import ./characters { is_invisible }
import ./passage { Line, Passage, ReadError, parse, tags_of }

// Which spellings are the same tag.

test "a tag is the same however it was typed, and counts once on a line" {
  expect tags_of(
    "1 a\ntags: Holy  Café,, holy café\n2 b\ntags: \u{200f}HOLY cafe\u{301}\ntags: cafe"
  ) == [["Holy Café"], ["Holy Café", "cafe"]]
  expect tags_of("1 a\ntags: ليل، نهار\n2 b\ntags: 信、美，言\n3 c\ntags:")
    == [["ليل", "نهار"], ["信", "美", "言"], []]
}

expect tags_of("1 a\ntags: Maße, Masse, İman, iman") == [["Maße", "İman", "iman"]]
expect tags_of("1 a\ntags: 信\u{ff64}美") == [["信", "美"]]

// A Greek letter, and what a reader sees of it apart from case. A subscript is written as |.
table Greek       | text: Str          | seen: Str {
  alpha           | "α"                | "a"
  capital         | "Α"                | "a"
  iota            | "ι"                | "i"
  capital_iota    | "Ι"                | "i"
  acute           | "\u{3ac}"          | "a/"
  acute_iota      | "\u{3af}"          | "i/"
  under           | "\u{1fb3}"         | "a|"
  under_typed     | "α\u{345}"         | "a|"
  under_joined    | "α\u{200d}\u{345}" | "a|"
  under_capital   | "\u{1fbc}"         | "a|"
  under_spaced    | "\u{1fb3} α"       | "a| a"
  both            | "\u{1fb4}"         | "a/|"
  accent_first    | "Α\u{301}\u{345}"  | "a/|"
  subscript_first | "α\u{345}\u{301}"  | "a/|"
  accent_added    | "\u{1fb3}\u{301}"  | "a/|"
}

test "two Greek words are one tag just when their letters, accents and subscripts agree" {
  var words = List<List<Greek>>()
  for first in Greek.all {
    words.push([first])
    for second in Greek.all { words.push([first, second]) }
  }

  var file = "", expected = List<List<Text>>(), spellings = Map<Text, Text>()
  for at, word in words {
    typed = word.map(letter => letter.text).join("")
    file.add("{at} word\ntags: {typed}\n")
    expected.push([spellings.get_or_insert(word.map(letter => letter.seen).join(""), typed)])
  }

  for at, tags in tags_of(file) { expect tags == expected[at] }
}

// What may be typed in a word that has apostrophes, and what a reader takes it for.
table Stroke | text: Str          | seen: Str {
  letter     | "a"                | "a"
  capital    | "A"                | "a"
  straight   | "'"                | "apostrophe"
  curly      | "\u{2019}"         | "apostrophe"
  marked     | "\u{2019}\u{200e}" | "apostrophe"
  turned     | "\u{2018}"         | "turned comma"
  aleph      | "\u{2be}"          | "aleph"
  ayin       | "\u{2bf}"          | "ayin"
  modifier   | "\u{2bc}"          | "modifier letter"
  prime      | "\u{2032}"         | "prime"
  geresh     | "\u{5f3}"          | "geresh"
}

test "two words are one tag just when they differ only in case or in ' and ’" (
  words: List<List<Stroke>>,
) {
  pairs = Stroke.all.flat_map(first => Stroke.all.map(second => copy [first, second][..]))
  var file = "", expected = List<List<Text>>(), spellings = Map<Text, Text>()
  for at, word in words.filter(word => not word.is_empty()) + pairs {
    typed = word.map(stroke => stroke.text).join("")
    file.add("{at} word\ntags: {typed}\n")
    expected.push([spellings.get_or_insert(word.map(stroke => stroke.seen).join(" "), typed)])
  }

  for at, tags in tags_of(file) { expect tags == expected[at] }
}

test "only tags take the two apostrophes for one" {
  expect parse("1' a'\n1’ a’").lines == [Line("1'", "a'"), Line("1’", "a’")]
}

test "every letter keeps its iota subscript, and any other but ’ is matched by Unicode's rules" {
  for code in 0x21..=0x1ffff {
    c = Char.of(u32(code)) else continue
    if is_invisible(c) { continue }
    parts = unicode.nfd("{c}")
    expect key_of("{c}") == key_of(parts)
    if parts.contains("\u{345}") {
      for other in ["ι", ""] {
        expect key_of("{c}") != key_of(parts.replace("\u{345}", other))
      }
    } else {
      expect key_of("{c}") == if c == '\u{2019}' { "'" } else { unicode.name_key("{c}") }
    }
  }
}

// Where a row is cut into tags, and when it is refused.

test "tags are separated by every form that Unicode has of the three commas, and nothing else" {
  for code in 0..=0xffff {
    c = Char.of(u32(code)) else continue
    is_form_of_comma = unicode.nfkc("{c}") is "," | "،" | "、"
    expect (code, is_comma(c)) == (code, is_form_of_comma)
  }
}

// What may be typed on a tags: row, and what a reader sees of it. Any digit is seen as 0, and
// anything else that has no special meaning as x.
table Glyph    | text: Str   | seen: Str {
  letter       | "a"         | "x"
  raised       | "²"         | "x"
  digit        | "4"         | "0"
  arabic_digit | "٥"         | "0"
  brahmi_digit | "\u{11067}" | "0"
  hash         | "#"         | "#"
  comma        | ","         | ","
  arabic_comma | "،"         | ","
  wide_comma   | "，"        | ","
  open_round   | "("         | "("
  close_round  | ")"         | ")"
  open_square  | "["         | "["
  close_square | "]"         | "]"
  space        | " "         | " "
  rtl_mark     | "\u{200f}"  | ""
  joiner       | "\u{2060}"  | ""
}

fn text_of(glyphs: [Glyph]) -> Text { glyphs.map(glyph => glyph.text).join("") }

// README.md's rules for a tags: row.
fn mistake_in(glyphs: [Glyph]) -> Mistake? {
  seen = glyphs.map(glyph => glyph.seen).join("")
  if seen.count("#") > seen.count("#0") { return :note_in_tags }
  if seen.contains("0,0") { return :cut_number }
  for start in 0..seen.size {
    if partner_of(seen, start) is some(end) and seen[start..end].has(',') { return :cut_brackets }
  }

  none
}

// A bracket is closed at the first place where as many of its kind have been closed as opened.
fn partner_of(seen: Str, start: Size) -> Size? {
  (opening, closing) = match seen[start] {
    '(' => ("(", ")")
    '[' => ("[", "]")
    else => return none
  }

  for end in start + 1..seen.size {
    if seen[start..end + 1].count(opening) == seen[start..end + 1].count(closing) { return end }
  }

  none
}

fn expect_tags_as_seen(glyphs: [Glyph]) {
  // These rows may hold anything.
  row = text_of(glyphs)
  opening = "title: <{row}>\n# tags: {row}\n1 <{row}>\n"
  expect parse(opening) == Passage { title: "<{row}>", lines: [Line("1", "<{row}>")] }

  file = "{opening}tags:{row}"
  if mistake_in(glyphs) is some(mistake) {
    expect parse(file) fails ReadError.bad_row(4, mistake)
    return
  }

  var spellings = Map<Text, Text>()
  for part in glyphs.split_where(glyph => glyph.seen == ",") {
    visible = text_of(part.filter(glyph => glyph.seen != "")).words().list().join(" ")
    if visible != "" {
      _ = spellings.get_or_insert(visible, text_of(part).words().list().join(" "))
    }
  }

  expect tags_of(file) == [spellings.values()]
}

test "a tags: row is read as its writer meant it, or refused" (glyphs: List<Glyph>) {
  expect_tags_as_seen(glyphs)
}

test "the tags that are read can be joined and found again, since none holds a comma" (
  glyphs: List<Glyph>,
) {
  found = read("first, {text_of(glyphs)}") catch _ { return }
  spellings = found.map(tag => tag.spelling)
  expect spellings.all(spelling => not spelling.chars.any(c => is_comma(c)))
  expect split(join(spellings)).map(piece => copy piece) == spellings
}

fn expect_every_row_as_seen(glyphs: [Glyph], max_size: Size) {
  var rows: List<List<Glyph>> = [[]]
  for _ in 0..max_size {
    rows = rows.flat_map(row => glyphs.map(glyph => row + [glyph]))
    for row in rows { expect_tags_as_seen(row) }
  }
}

test "every short tags: row is read as its writer meant it, or refused" {
  set_time_limit(120s)
  expect_every_row_as_seen(Glyph.all, 4)
}

test "brackets that nest, overlap or have no partner are read as their writer meant them" {
  set_time_limit(120s)
  expect_every_row_as_seen([:comma, :open_round, :close_round, :open_square, :close_square], 7)
}

test "no form of comma cuts a number or a pair of brackets" {
  comma = each(",", "،", "、", "，", "､", "﹐", "﹑", "︐", "︑")
  expect parse("1 a\ntags: 12\u{200f}{comma}\u{200e}000") fails :bad_row(2, :cut_number)
  expect parse("1 a\ntags: go [qal{comma} impv]") fails :bad_row(2, :cut_brackets)
}

// A bracket's partner has to be on its own row.
expect tags_of("1 a\ntags: (a, b\ntags: c, d)") == [["(a", "b", "c", "d)"]]
