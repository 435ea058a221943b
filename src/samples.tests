// Passages for the tests of other modules.
import ./passage { Line, Passage }
import ./patterns { Shape }
import ./study { Study }

pub fn tagged_line(number: Str, wording: Str, tags: [Text]) -> Line {
  var line = Line(number, wording)
  for tag in tags { line.add_tag(tag) }
  line
}

// Makes a line from each word of `scheme`, with a tag for each of the word's letters. A dot is a
// line with no tags.
pub fn lines_of(scheme: Str) -> List<Line> {
  var lines = List<Line>()
  for word in scheme.words() {
    number = "{lines.size + 1}"
    tags: List<Text> = word.char_list().filter(c => c != '.').map(c => "{c}")
    lines.push(tagged_line(number, "line {number}", tags))
  }

  lines
}

// Different tags for a long scheme. A tag there is one character, and a to z are too few, so these
// are the Chinese characters from U+4E00 on.
pub fn distinct_tags(count: Size) -> List<Text> {
  List.filled_by(count, at => "{Char.of(u32(0x4e00 + at)) else panic("that's too many tags")}")
}

// The lines as a scholar would type them.
pub fn file_of(lines: [Line]) -> Text {
  lines.map(line => "{line.number} {line.wording}\n  tags: {line.tags.join(", ")}\n").join("")
}

pub fn study_of_lines(lines: [Line], wanted: Shape? = none, title: Text? = none) -> Study {
  Study.new(Passage { title, lines }, wanted)
}

pub fn study_of(scheme: Str, wanted: Shape? = none) -> Study {
  study_of_lines(lines_of(scheme), wanted)
}

// A generated line. With so few tags, echoes often compete for a line.
pub table Tagging | letters: Str {
  untagged        | "."
  a               | "a"
  b               | "b"
  c               | "c"
  d               | "d"
  e               | "e"
  ab              | "ab"
  cb              | "cb"
  ade             | "ade"
}

pub type Scheme = List<Tagging> where 1 <= it.size <= 12

pub fn generated_lines(scheme: Scheme) -> List<Line> {
  lines_of(scheme.map(tagging => tagging.letters).join(" "))
}

// Every passage of up to five lines and two tags. Ties are common in them.
pub fn small_schemes() -> List<Text> {
  var schemes = List<Text>(), longest: List<Text> = [""]
  for _ in 0..5 {
    longest = longest.flat_map(scheme => [".", "a", "b", "ab"].map(word => "{scheme} {word}"))
    schemes.extend(longest)
  }

  schemes
}

// The same passage with tags so long that a bracket's label or a list's row has to wrap.
pub fn with_long_tags(lines: [Line]) -> List<Line> {
  lines.map(line => tagged_line(line.number, line.wording, line.tags.map(tag => lengthened(tag))))
}

fn lengthened(tag: Str) -> Text {
  match tag {
    "a" => "the theme of a covenant that is made and broken and renewed"
    "b" => "b".repeat(40)
    "c" => "ברית עולם בין אלהים ובין כל נפש חיה"
    else => tag
  }
}

// The same passage with numbers that can't be worked out from a line's position, and that go down.
pub fn with_own_numbers(lines: [Line]) -> List<Line> {
  List.filled_by(
    lines.size,
    at => tagged_line("{99 - at}:{at % 3}a", lines[at].wording, lines[at].tags),
  )
}
