// Reads a scholar's file of numbered lines and their tags.
//
//     title: Genesis 9:6
//     6a Whoever sheds
//        tags: shed
//
// Tags have a row of their own, so that no character in a line's wording has a special meaning.
import unicode
import ./characters { as_seen, is_invisible, is_mark, is_unprintable }
import ./mistakes { Mistake }
import ./tags

pub type Line {
  // A label such as 12 or 9:6a. It plays no part in the order of the lines.
  pub readonly number: Text,
  pub readonly wording: Text,
  pub readonly tags: List<Text> = [],  // Each is spelled as it was on its first use in the passage.
}
  // A tag that was typed twice would be counted as two lines, and scored twice.
  claim every tag in @tags { @tags.count_of(tag) == 1 }

pub fn Line.new(number: Str, wording: Str) -> Line { Line { number, wording } }

pub fn Line.add_tag(edit self, tag: Str) { @tags.push_unique(tag) }

pub data Passage { title: Text?, lines: List<Line> }

// `row` counts the rows of the file from 1.
pub type ReadError = bad_row(row: Int, mistake: Mistake) | no_lines

type Reader {
  passage: Passage = Passage { title: none, lines: [] },
  numbers: Set<Text> = Set(),           // Each as a reader sees it.
  spellings: Map<Text, Text> = Map(),   // From a tag's key to its first spelling.
  is_line_commented_out: Bool = false,  // Of the latest line, whose tags may still follow.
}

pub fn parse(input: [u8]) -> Passage {
  // Each numbered row becomes one line, in the file's order, and nothing else does.
  claim if succeeds { written(result.lines) == lines_in(input) }

  // What looks like two rows in an editor is never read as one.
  claim if succeeds {
    every row in input.parts('\n') { is_one_row(row) }
  }

  var reader = Reader {}
  rows = input.split('\n').list()
  for index, row in rows {
    invariant written(reader.passage.lines) == rows[..index].flat_map(done => lines_on(done))
    invariant every done in rows[..index] { is_one_row(done) }

    reader.read_row(row) catch mistake { fail ReadError.bad_row(index + 1, mistake) }
  }

  if reader.passage.lines.is_empty() { fail ReadError.no_lines }
  take reader.passage
}

fn Reader.read_row(edit self, bytes: [u8]) {
  claim if succeeds {
    written(@passage.lines) == written(old @passage.lines) + lines_on(bytes)
  }

  claim if succeeds { is_one_row(bytes) }

  text = (bytes.strip_suffix("\r") else bytes).utf8() else fail Mistake.not_utf8
  if text.chars.any(c => is_unprintable(c)) { fail Mistake.unprintable }
  if text.chars.any(c => c is '\u{2028}' | '\u{2029}') { fail Mistake.soft_break }

  // Editors put byte-order marks and direction marks at the start of a row, where nobody sees them.
  (_, row) = split_run(text, :invisible)
  first = row.chars.first() else return
  if first == '#' { return @note_comment(row) }
  if unicode.is_digit(first) { return @add_line(row) }

  (keyword, some(value)) = row.cut(':') else fail Mistake.unknown_row
  match keyword.lower_ascii() {
    "tags" => @add_tags(value)
    "title" => @set_title(value)
    else => fail Mistake.unknown_row
  }
}

fn Reader.note_comment(edit self, row: Str) {
  first = row.chars.first_where(c => c != '#' and not is_invisible(c)) else return
  if unicode.is_digit(first) { @is_line_commented_out = true }
}

fn Reader.add_line(edit self, row: Str) {
  claim if succeeds {
    written(@passage.lines) == written(old @passage.lines) + [cut_up(row)]
  }

  (number, rest) = split_run(row, :unspaced)
  wording = unicode.trim(rest)
  if wording.is_empty() { fail Mistake.no_wording }
  if holds_word(number) { fail Mistake.joined_word }
  if not @numbers.add(as_seen(number)) { fail Mistake.repeated_number }
  @passage.lines.push(Line(number, wording))
  @is_line_commented_out = false
}

fn Reader.add_tags(edit self, list: Str) {
  claim written(@passage.lines) == written(old @passage.lines)

  edit line = @passage.lines.last() else fail Mistake.early_tags
  if @is_line_commented_out { fail Mistake.stray_tags }
  for tag in take tags.read(list) {
    line.add_tag(@spellings.get_or_insert(tag.key, tag.spelling))
  }
}

fn Reader.set_title(edit self, value: Str) {
  if @passage.title is not none { fail Mistake.second_title }
  title = unicode.trim(value)
  if not title.is_empty() { @passage.title = title }
}

type Run = invisible | unspaced

// Splits `text` after the run of characters that it starts with. The library's split_prefix_where
// would do, but it has no claim about the characters that it takes.
fn split_run(text: Str, run: Run) -> (Str, Str) {
  claim result.0.bytes + result.1.bytes == text.bytes and result.1 == after_run(text, run)

  var size = 0
  for c in text.chars {
    invariant 0 <= size <= text.size and text.is_boundary(size) and _rest == text[size..]
    invariant after_run(_rest, run) == after_run(text, run)

    is_in_run = match run {
      :invisible => is_invisible(c)
      :unspaced => not c.is_space()
    }

    if not is_in_run { break }
    size += c.utf8_size()
  }

  (text[..size], text[size..])
}

// Two letters in a row are taken for a word, unless they name a part of a verse, as in 4aα.
fn holds_word(number: Str) -> Bool {
  bare = as_seen(number).char_list().filter(c => not is_mark(c))
  any at in 1..bare.size {
    unicode.is_letter(bare[at - 1])
      and unicode.is_letter(bare[at])
      and (unicode.script(bare[at - 1]), unicode.script(bare[at])) is not (:latin, :greek)
  }
}

// The rest of this file says what lines a file has, for the claims.

pub spec data Written { number: List<u8>, wording: List<u8> }

pub spec fn written(lines: [Line]) -> [Written] {
  lines.map(line => Written { number: line.number.bytes, wording: line.wording.bytes })
}

pub spec fn lines_in(input: [u8]) -> [Written] { input.parts('\n').flat_map(row => lines_on(row)) }

// These are all the characters that Unicode says must end a row.
spec fn is_one_row(bytes: [u8]) -> Bool {
  text = (bytes.strip_suffix("\r") else bytes).utf8() else return false
  every c in text.chars { c is not '\n'..='\r' | '\u{85}' | '\u{2028}' | '\u{2029}' }
}

// A row has a line if the first thing to be seen on it is a digit.
spec fn lines_on(bytes: [u8]) -> [Written] {
  text = (bytes.strip_suffix("\r") else bytes).utf8() else return []
  row = after_run(text, :invisible)
  if row.chars.first() is some(first) and unicode.is_digit(first) { [cut_up(row)] } else { [] }
}

// The number runs to the first space, and the wording is all the rest, but for the space around it.
spec fn cut_up(row: Str) -> Written {
  rest = after_run(row, :unspaced)
  Written { number: row.bytes[..row.size - rest.size], wording: unicode.trim(rest).bytes }
}

spec fn after_run(text: Str, run: Run) -> Str {
  claim result.size <= text.size
  decreases text.size

  first = text.chars.first() else return text
  is_in_run = match run {
    :invisible => first.is_space() or unicode.is_default_ignorable(first)
    :unspaced => not first.is_space()
  }

  if is_in_run { after_run(text[first.utf8_size()..], run) } else { text }
}
